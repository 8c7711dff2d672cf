import server/scenarios
import ./form { Form }
import ./helpers { asked, filled }
import ./main { expect_asked, expect_filled }

test "Y / N and Yes / No are lists after a colon or a question mark, in either case" {
  (label, spoken) = each(("Aware?", "Aware?"), ("Aware:", "Aware"), ("知？", "知？"))
  names = each("Y/N", "y/n", "Yes/No", "YES/NO")
  (gap, printed) = (each(" ", "  ", "\t", " ".repeat(12)), names.replace("/", " / "))
  expect asked("{label}{gap}{printed}") == "{spoken}=({names})"
  expect asked("{label}{gap}{printed} / N/A") == "{spoken}=({names}/N/A)"
}

test "other words aren't a list" {
  text = each(
    "Aware Y / N",
    "Aware? Y / No",
    "Aware? Yes / Not yet",
    "Aware? Yes / No / Maybe",
    "? Y / N",
  )
  expect Form(text).questions().is_empty()
}

test "a list needs an empty column on either side" {
  text = each("Aware?Y / N", "Aware? Y / N.", "|Aware? Y / N|", "Aware? Y / N \u{301}")
  expect Form(text).questions().is_empty()
  expect asked("| Aware? Y / N |") == "Aware?=(Y/N)"
}

test "a list that has been circled isn't asked" {
  text = each("Aware? (Y)/ N", "Aware?(Y)/ N", "Aware? Y /(N)", "Aware? Yes / No /(N/A)")
  expect Form(text).questions().is_empty()
}

test "a list's label is read whole, and what follows the list is read by itself" {
  expect asked("Have you ever worked for us\nbefore? Y / N")
    == "Have you ever worked for us before?=(Y/N)"
  expect asked("Have you ever worked for this firm?  Y / N")
    == "Have you ever worked for this firm?=(Y/N)"
  expect asked("Car? Y / N Van? Y / N (or lorry)") == "Car?=(Y/N); Van?=(Y/N); [(or lorry)]"
  expect asked("Car?  Y / N   Make: ____") == "Car?=(Y/N); Make=4"
  expect asked("Car?          Y / N Make:\n\n\n\n") == "Car?=(Y/N); Make=54"
  expect asked("Car? Y / N Make:\n\n\n\n") == "Car?=(Y/N); Make=63"
  expect asked("Name:          Car? Y / N") == "Name=7; Car?=(Y/N)"
}

test "a list is no heading or caption, and has a section as checkboxes do" {
  expect asked("CAR: Y / N\nMake: ___") == "CAR=(Y/N); Make=3"
  expect asked("Name: ____________\nCar?   Y / N") == "Name=12; Car?=(Y/N)"
  expect asked("About you\n\nCar? Y / N") == "<About you>; Car?=(Y/N)"
}

test "a label over an indented list is open" {
  expect asked("Name:\n  Car? Y / N") == "Name=74; Car?=(Y/N)"
}

test "each name that's picked gets parentheses, and nothing else changes" {
  expect filled("Aware?  Y / N\n", ["y"]) == "Aware? (Y)/ N\n"
  expect filled("Aware? Y / N\r\n", ["2"]) == "Aware? Y /(N)\r\n"
  expect filled("Aware?\tY / N\tWhy:", ["Y, N", ""]) == "Aware? (Y)/(N)  Why:"
  expect filled("Aware?\tY / N\tWhy:", ["y", ""]) == "Aware? (Y)/ N\tWhy:"
  expect filled("Aware?\tY / N\t", [each("", "none")]) == "Aware?\tY / N\t"
}

test "after the word circle, any two or more names that are set apart are a list" {
  gap = each(" / ", "  ", "     ", "  /  ", "\t\t")
  expect asked("Go by (circle one): Car{gap}Own bike{gap}Air")
    == "Go by (circle one)=(Car/Own bike/Air)"
  expect asked("CIRCLE: 9:00{gap}🙂{gap}+") == "CIRCLE=(9:00/🙂/+)"
  expect asked("Circle the days that\nyou work: Mon{gap}Tue")
    == "Circle the days that you work=(Mon/Tue)"
}

test "a tab only sets names apart if it has a column for each one's parenthesis" {
  expect asked("Circle:\tCar\tPrivate\tjet") == "Circle=(Car/Private jet)"
  expect filled("Circle:\tCar\tAir\tSea", ["car, air"]) == "Circle:(Car)   (Air)    Sea"
}

test "names aren't a list unless their own label has the word circle" {
  label = each(
    "Go by:",
    "Circled:",
    "Semicircle:",
    "Circle one",
    "Circle one.\nGo by:",
    "Circle one   Go by:",
  )
  expect Form("{label}  Car  Air").questions().is_empty()
  expect Form(each("Circle one:  Car", "Circle one:  Car Air", "Circle: Car/Air"))
    .questions()
    .is_empty()
  expect asked("Circle: A / B  Go by: Car  Air") == "Circle=(A/B); [Go by: Car Air]"
}

test "a list ends at the next label, drawn space or frame" {
  expect asked("Circle: A  B  Fare: ___") == "Circle=(A/B); Fare=3"
  expect asked("Circle: A  B  Fare ___") == "Circle=(A/B); Fare=3"
  expect asked("Circle: A  B     Fare  ___") == "Circle=(A/B); Fare=3"
  expect asked("Circle: A   B   C  ___") == "Circle=(A/B/C); Circle, A / B / C=3"
  expect asked("Circle: A  B  Fare (USD):") == "Circle=(A/B); Fare (USD)=54"
  expect asked("Circle: A / B / Other:") == "Circle=(A/B); Other=57"
  expect asked("Circle: A  B  [ ] C") == "Circle=(A/B); C=C"
  expect asked("| Circle: A  B | C  D |") == "Circle=(A/B); [C D]"
  expect asked("Circle: A  B  *") == "Circle=(A/B)"
  expect asked("Circle: Y / N If so, why:") == "Circle=(Y/N); If so, why=54"
}

test "an aside is part of a name, and doesn't mean that the list has been circled" {
  expect asked("Circle:  Day(s)  Car (own)  Other") == "Circle=(Day(s)/Car (own)/Other)"
  expect asked("Circle: Y / N  (See note)") == "Circle=(Y/N); [(See note)]"
  expect Form(each("Circle: A  B  (other)", "Circle: A  B  C (D) Fare: 5")).questions().is_empty()
}

table Name   | text: Str {
  word       | "Car"
  words      | "Own bike"
  number     | "5"
  wide       | "電車"
  accented   | "Ze\u{301}ro"
  with_comma | "Sick, child"
}

table Gap | text: Str {
  slash   | " / "
  two     | "  "
  three   | "   "
}

data Entry { name: Name, gap: Gap, is_picked: Bool }
type Entries = List<Entry> where 2 <= it.size <= 6

// Draws a list between other fields. Each name has its position after it, so that it's unique.
fn drawn(entries: Entries, is_filled: Bool, end: Str) -> Text {
  var text = "Go by (circle):"
  for at, entry in entries {
    if at > 0 { text.add(entry.gap.text[1..entry.gap.text.size - 1]) }
    name = "{entry.name.text}{at}"
    text.add(if is_filled and entry.is_picked { "({name})" } else { " {name} " })
  }

  (text + end).trim_end() + "\n"
}

test "each name is circled where it stands, and a list that's been circled isn't asked again" (
  entries: Entries,
) {
  end = each("", "  Fare: ____")
  (text, circled) = (drawn(entries, false, end), drawn(entries, true, end))
  var names = List<Text>(), picks = List<Text>()
  for at, entry in entries {
    names.push("{entry.name.text}{at}")
    if entry.is_picked { picks.push(names[at]) }
  }

  expect (text, asked(text).cut(';').0) == (text, "Go by (circle)=({names.join("/")})")
  var answers: List<Text> = [if picks.is_empty() { "none" } else { picks.join(", ") }]
  if not end.is_empty() { answers.push("") }
  expect filled(text, answers) == circled
  expect (circled, asked(circled).contains("=(")) == (circled, picks.is_empty())
}

test "a drawn space that has no other label is still asked by the list's words" {
  expect asked("Ill? Y / N{each(" ", "\n", "\n\n", "\n     ")}_____") == "Ill?=(Y/N); Ill? Y / N=5"
  expect asked("Ill? Y / N\n_____\n_____") == "Ill?=(Y/N); Ill? Y / N=5+5"
  expect asked("Circle: Car / Other ____") == "Circle=(Car/Other); Circle, Car / Other=4"
  expect asked("| Ill? Y / N |     |") == "Ill?=(Y/N); Ill? Y / N=5"
  expect asked("Car? Y / N{each("  ", "\n")}[ ] Own  [ ] Hired")
    == "Car?=(Y/N); Car? Y / N=Own/Hired"
  expect asked("Fill in all of this with care.\nIll? Y / N {each("_____", "[ ] A  [ ] B")}")
    .contains("; Ill? Y / N=")
}

test "a drawn space keeps its own label beside a list" {
  expect asked("Ill? Y / N\n_____\nSigned") == "Ill?=(Y/N); Signed=5"
  expect asked("Ill? Y / N\n[ ] I agree") == "Ill?=(Y/N); I agree=I agree"
  expect asked("Home: ____  Own? Y / N\n{"_".repeat(22)}") == "Home=4+22; Own?=(Y/N)"
  expect asked("[ ] Car  [ ] Insured? Y / N").ends_with("=Car/Insured?; Insured?=(Y/N)")
}

test "the headings of a table of checkboxes aren't a list" {
  expect asked("Tick or circle:  Yes   No\nCar              [ ]   [ ]")
    == "[Tick or circle:]; Car=Yes/No"
}

test "what takes no room after a wide character or a tab is no empty column" {
  expect filled("Circle: A  名\u{c}  B", ["2"]) == "Circle: A (名\u{c}) B"
  expect Form("Name:\t\u{c}").questions().is_empty()
}

test "a list that only happens to reach over a row of checkboxes is still a list" {
  expect asked(
    "Circle one: Red  Unpaid\n\nFood         [ ]          [ ]\n             Bad          Good"
  ) == "Circle one=(Red/Unpaid); Food=Bad/Good"
}

test "a list isn't the headings of checkboxes that are an empty line above it" {
  expect asked("   Poor      ☐     ☐     Great\n\nCircle one: Red  Unpaid")
    == "Poor to Great=Poor/Great; Circle one=(Red/Unpaid)"
}

test "words are circled by their names or their numbers" with scenarios {
  form = """
    Rating (circle one):  5  4  3  2  1

    Days (circle all that apply): Mon / Tue / Wed

    Driver?  Yes / No / N/A

    Insured?  Yes / No   Policy: ________

    """

  with_crlf = form.replace("\n", "\r\n")
  questions = """
    Question 1 of 5: Rating (circle one)
    Room: 5 choices. Type the name of each one to circle, with commas between.
    Choice 1: 5
    Choice 2: 4
    Choice 3: 3
    Choice 4: 2
    Choice 5: 1
    Answer 1:

    Question 2 of 5: Days (circle all that apply)
    Room: 3 choices. Type the number or name of each one to circle, with commas between.
    Choice 1: Mon
    Choice 2: Tue
    Choice 3: Wed
    Answer 2:

    Question 3 of 5: Driver?
    Room: 3 choices. Type the number or name of each one to circle, with commas between.
    Choice 1: Yes
    Choice 2: No
    Choice 3: N/A
    Answer 3:

    Question 4 of 5: Insured?
    Room: 2 choices. Type the number or name of each one to circle, with commas between.
    Choice 1: Yes
    Choice 2: No
    Answer 4:

    Question 5 of 5: Policy
    Room: up to 8 characters.
    Answer 5:
    """

  expect_asked(with_crlf, questions, code: "2a52a673c0")
  expected = """
    Rating (circle one): (5) 4  3  2  1

    Days (circle all that apply):(Mon)/ Tue /(Wed)

    Driver?  Yes / No / N/A

    Insured?  Yes /(No)  Policy: ________

    """

  expect_filled(with_crlf, ["5", "mon, 3", "none", "no", ""], expected.replace("\n", "\r\n"))
}
