// Draws questions that have "Y/N" after them, in each place that a label can be.
import server/scenarios
import ./form { Form }
import ./helpers { asked }
import ./main { expect_asked, expect_filled }

// Each Q is a question and its "Y/N".
const layouts: List<Text> = [
  "Q",
  "Q\nQ",
  "Q\n\n\n\nThanks",
  "Q          Q",
  "Name:          Q",
  "Have you ever\nbeen Q",
  "1.  Q",
  "Q ___",
  "Q___",
  "Q     [_][_]",
  "Q ___  Q ___",
  "Name: ___  Q ___",
  "___  Q",
  "Q\n___",
  "Q\n{"_".repeat(70)}",
  "___\nQ",
  "| Q |      |",
  "Q  [ ] Now  [ ] Once",
  "Q\nIf so, how many:  {"_".repeat(40)}",
  "Ref: ___\nQ          Q\nShift:  [ ] Day  [ ] Night  [ ] Weekend  [ ] Holiday",
]

test "a Y/N may have a colon or an aside after it" {
  expect asked("Drive?   (Y/N): ___") == "Drive? (Y/N)=3"
  expect asked("Drive?   Y/N (in ink) ___") == "Drive? Y/N (in ink)=3"
}

test "a Y/N is only part of a question that's directly before it" {
  expect asked("Drive   Y/N ___") == "[Drive]; Y/N=3"
  expect asked("Drive? ___  Y/N ___") == "Drive?=3; Y/N=3"
  expect asked("| Drive? | Y/N ___ |") == "[Drive?]; Y/N=3"
  expect asked("Drive?   Y/N/Maybe ___") == "[Drive?]; Y/N/Maybe=3"
}

test "a question keeps the room after its Y/N when a drawn space comes next" {
  expect asked("Smoker?   Y/N\n{each("", "\n")}How many? ___") == "Smoker? Y/N=66; How many?=3"
}

test "a Y/N that heads a column isn't part of the heading before it" {
  headings = "Item:        Y/N    Comments"
  expect asked("{headings}\n{each("", "\n")}Fire exits   ___    ________")
    == "[Item:]; Fire exits, Y/N=3; Fire exits, Comments=8"
  expect asked("Item:        Y/N\n----------   ---\nFire exits   ___")
    == "[Item:]; Fire exits, Y/N=3"
  expect asked("_______   ___\nSmoker?   Y/N") == "Smoker?=7; Y/N=3"
}

type Gap = Int where 2 <= it <= 30

fn drawn(layout: Str, label: Str) -> Text { layout.replace("Q", label) }

test "a question and its Y/N are one label with no note, however far apart they are" (
  gap: Gap,
  has_tab: Bool,
) {
  (question, hint) = (each("Ill?", "Do you smoke:", "喫煙？"), each("Y/N", "(Y/N)", "Yes/No"))
  for layout in layouts {
    text = drawn(layout, question + " ".repeat(gap) + (if has_tab { "\t" } else { "" }) + hint)
    wording = asked(text)
    expect (text, wording.count("{question} {hint}"), wording.count(hint))
      == (text, layout.count("Q"), layout.count("Q"))
    expect (text, Form(text).questions().count(own => own.label.contains(hint)))
      == (text, layout.count("Q"))
  }
}

// The rows over a question, and what's before it in its own. A Q here is another such question.
const lead_ins: List<Text> = [
  "",
  "1. ",
  "HEALTH\n\n2.  ",
  "Part A: ",
  "Name: ______\n",
  "Name: ______\n      ",
  "Name: ______  ",
  "Name: ______        ",
  "Answer in ink.\n",
  "Q\n",
  "Q\n   If so, when: ______\n",
  "Q            ",
]

// The rows under a question. None of them needs it for a label.
const follow_ups: List<Text> = [
  "If yes, how many? ______",
  "if yes, how many? ______",
  "if yes: [ ] Daily  [ ] Weekly",
  "How many: ______________________________________________",
  "If yes, when: __/__/__",
  "Kind: [ ] Cigars  [ ] Pipe  [ ] Other",
  "[ ] I agree",
  "If yes, give details:\n__________",
  "If yes, give details:",
  "(See the notes.)",
  "--------------------------------------------------\nHow many? ______",
  "==================================================",
  "          Yes  No\nCigars    [ ]  [ ]",
  "+--------------+\n| Kind: ______ |\n+--------------+",
]

// Draws the usual room after each "Y/N" of a form.
fn with_blanks(text: Str, hint: Str) -> Text {
  rows = text.lines().map(row => {
    (start, some(rest)) = row.cut_text(hint) else return Text(row)
    gap = rest.size - rest.trim_start().size
    var own = start + hint
    if not rest.is_empty() { own.add(" {"_".repeat(gap - 3)}  {rest.trim_start()}") }
    if own.ends_with(hint) { "{own} {"_".repeat(max(79 - own.size, 20))}" } else { own }
  })

  rows.join("\n")
}

data Placing {
  gap: Int where 1 <= it <= 30,
  indent: Int where 0 <= it <= 8,
  empty_lines: Int where 0 <= it <= 2,
  question: Int where 0 <= it <= 3,
  hint: Int where 0 <= it <= 2,
  follow_up: Int where 0 <= it <= 13,
}

test "a Y/N question and the rows around it are asked as if a blank were drawn after it" (
  placing: Placing,
) {
  hint = spellings[placing.hint]
  question = ["Ill?", "Do you smoke?", "DO YOU SMOKE?", "Smoker:"][placing.question]
  under = follow_ups[placing.follow_up].lines().map(row => " ".repeat(placing.indent) + row)
  for lead_in in lead_ins {
    // See the README: a question that begins partway along a row of checkboxes may label some.
    if lead_in.starts_with("Q ") and under.any(row => row.contains("[ ]")) { continue }

    layout = "{lead_in}Q\n{"\n".repeat(placing.empty_lines)}{under.join("\n")}"
    text = drawn(layout, question + " ".repeat(placing.gap) + hint)
    expect (text, asked(text)) == (text, asked(with_blanks(text, hint)))
  }
}

const rows_of_spaces: List<Text> = [
  "Start:    ____________  [ ] AM  [ ] PM",
  "Start:    ____________  [ ] Late",
  "       In            Out\nMon    ____________  ____________",
  "       Low   Mid   Top\nPay    [ ]   [ ]   [ ]",
]

test "a Y/N question is asked as it is by itself, whatever spaces are further up" (
  placing: Placing,
) {
  question = "Smoker?{" ".repeat(placing.gap)}{spellings[placing.hint]}"
  for follow_up in follow_ups {
    alone = question + "\n{follow_up}".replace("\n", "\n" + " ".repeat(placing.indent))
    for upper in rows_of_spaces {
      text = upper + "\n".repeat(placing.empty_lines + 2) + alone
      expect (text, asked(text)) == (text, "{asked(upper)}; {asked(alone)}")
    }
  }
}

test "follow-ups that are lined up under a Y/N aren't a table" {
  question = "Do you smoke?    Y/N"
  expect asked("{question}\n   How many?     ___\n   Since when?   ___")
    == "Do you smoke? Y/N=59; How many?=3; Since when?=3"
  expect asked("{question}\n   Packs a day   ___") == "Do you smoke? Y/N=59; Packs a day=3"
}

test "a heading isn't asked because of the Y/N question under it" {
  follow_up = "Smoker? Y/N\n      How many? ___"
  expect asked("Health:\n\n{follow_up}") == "<Health>; Smoker? Y/N=68; How many?=3"
  expect asked("Health:\n   {follow_up}") == "<Health>; Smoker? Y/N=65; How many?=3"
}

test "the label after a Y/N question keeps its room" {
  expect asked("Smoker? Y/N          Since{each(":", "?")}\n-----------").replace("Since?", "Since")
    == "Smoker? Y/N=7; Since=52"
}

test "a form of open labels loses none to a Y/N question among them" {
  expect asked("Name:\nSmoker? Y/N\nTown:") == "Name=74; Smoker? Y/N=68; Town=74"
}

test "a question mark that's left over from a list is no label" {
  expect asked("Car? Y / N ?   Y/N\n   How: ___") == "Car?=(Y/N); Y/N=61; How=3"
}

test "a Y/N question in a frame has no room" {
  expect asked("| Smoker? Y/N            Pipe? Y/N |\n| How many? ___                    |")
    == "[Smoker? Y/N Pipe? Y/N]; How many?=3"
}

test "a Y/N question that labels a drawn space has no other room" {
  label = "Smoker?{" ".repeat(each(1, 6))}Y/N"
  expect asked("{label}\n{each("", "\n", "  ")}______") == "Smoker? Y/N=6"
  expect asked("______\n{label}") == "Smoker? Y/N=6"
  expect asked("______\n{label}\nif so, since when: ___") == "Smoker? Y/N=6; if so, since when=3"
  expect asked("{label}\n  [ ] Cigars\n  [ ] Pipe") == "Smoker? Y/N=Cigars/Pipe"
  expect asked("Have you ever  ______\nsmoked? Y/N") == "Have you ever smoked? Y/N=6"
}

test "a Y/N that heads a table's column has no room" {
  (sign, spoken) = each((" ", ","), ("?", "?"))
  expect asked("Item:          Y/N\n  Exits{sign}       ___\n  Alarm{sign}       ___")
    == "[Item:]; Exits{spoken} Y/N=3; Alarm{spoken} Y/N=3"
  expect asked("[ ]   [ ]\nLost? Y/N\nif so, when: ___").ends_with("=Lost?/Y/N; if so, when=3")
  expect asked("Item     Lost? Y/N\nLaptop   ______") == "[Item]; Laptop, Lost? Y/N=6"
  expect asked("Item     Lost? Y/N   Found? Y/N\nLaptop   [ ]         [ ]")
    == "[Item]; Laptop=Lost? Y/N/Found? Y/N"
}

test "a question is asked by its words, however far away its Y/N is" with scenarios {
  form = """
    Do you smoke?                    Y/N
    Do you wear glasses?             Y/N
    Do you swim?  Yes/No
    Do you drive?  (Y/N) ___

    """

  questions = """
    Question 1 of 4: Do you smoke? Y/N
    Room: up to 43 characters.
    Answer 1:

    Question 2 of 4: Do you wear glasses? Y/N
    Room: up to 43 characters.
    Answer 2:

    Question 3 of 4: Do you swim? Yes/No
    Room: up to 59 characters.
    Answer 3:

    Question 4 of 4: Do you drive? (Y/N)
    Room: up to 3 characters.
    Answer 4:
    """

  expect_asked(form, questions, code: "a8c9be4756")
}

test "a Y/N question is asked when a follow-up is indented under it" with scenarios {
  form = """
    HEALTH

    1. Do you smoke? Y/N
       If yes, how many a day? ______

    2. Do you take any medicine? Y/N
       If yes, which? ______________________

    """

  questions = """
    Section: HEALTH

    Question 1 of 4: 1. Do you smoke? Y/N
    Room: up to 59 characters.
    Answer 1:

    Question 2 of 4: If yes, how many a day?
    Room: up to 6 characters.
    Answer 2:

    Question 3 of 4: 2. Do you take any medicine? Y/N
    Room: up to 47 characters.
    Answer 3:

    Question 4 of 4: If yes, which?
    Room: up to 22 characters.
    Answer 4:
    """

  expect_asked(form, questions, code: "99b92ef4d7")
  expected = """
    HEALTH

    1. Do you smoke? Y/N N
       If yes, how many a day? ______

    2. Do you take any medicine? Y/N Y
       If yes, which? Insulin_______________

    """

  expect_filled(form, ["N", "", "Y", "Insulin"], expected)
}

test "a Y/N question is asked when a blank or a checkbox comes next" with scenarios {
  form = """
    Name: __________

    Do you have a car? Y/N
    If yes, registration: __________

    Is it insured? Yes/No

    Fuel: [ ] Petrol  [ ] Diesel

    May we phone you?     Y/N
    [ ] I agree to the rules

    """

  questions = """
    Question 1 of 7: Name
    Room: up to 10 characters.
    Answer 1:

    Question 2 of 7: Do you have a car? Y/N
    Room: up to 57 characters.
    Answer 2:

    Question 3 of 7: If yes, registration
    Room: up to 10 characters.
    Answer 3:

    Question 4 of 7: Is it insured? Yes/No
    Room: up to 58 characters.
    Answer 4:

    Question 5 of 7: Fuel
    Room: 2 checkboxes. Type the number or name of each one to tick, with commas between.
    Choice 1: Petrol
    Choice 2: Diesel
    Answer 5:

    Question 6 of 7: May we phone you? Y/N
    Room: up to 54 characters.
    Answer 6:

    Question 7 of 7: I agree to the rules
    Room: one checkbox. Type yes or no.
    Answer 7:
    """

  expect_asked(form, questions, code: "a4e1f27937")
}

test "a Y/N question that labels the line under it is only asked once" with scenarios {
  form = """
    Do you have a car? Y/N
    __________

    Job details:
    Title: __________

    """

  questions = """
    Question 1 of 2: Do you have a car? Y/N
    Room: up to 10 characters.
    Answer 1:

    Section: Job details

    Question 2 of 2: Title
    Room: up to 10 characters.
    Answer 2:
    """

  expect_asked(form, questions, code: "cb805f4519")
}

test "a Y/N question is asked two empty lines under a blank and its checkboxes" with scenarios {
  form = """
    Start:    ____________  [ ] AM  [ ] PM


    Smoker?              Y/N
       If yes, brand: ____________

    """

  questions = """
    Question 1 of 4: Start
    Room: up to 12 characters.
    Answer 1:

    Question 2 of 4: Start
    Room: 2 checkboxes. Type the number or name of each one to tick, with commas between.
    Choice 1: AM
    Choice 2: PM
    Answer 2:

    Question 3 of 4: Smoker? Y/N
    Room: up to 55 characters.
    Answer 3:

    Question 4 of 4: If yes, brand
    Room: up to 12 characters.
    Answer 4:
    """

  expect_asked(form, questions, code: "a57b19544c")
}
