import server/scenarios
import ./filling
import ./form { Form }
import ./helpers { asked, filled }
import ./main { expect_asked, expect_filled, expect_refused }
import ./question_file
import ./sheet { Span }

test "a label at the end of its row has room through column 80, or else 20 columns" {
  expect asked(each("Name:", "Name:  \r\n", "Name:\t\n", "Name:\u{a0}")) == "Name=74"
  expect asked("Why?\n1.  Town  :\n姓名：") == "Why?=75; 1. Town=68; 姓名=73"
  (length, room) = each((57, 21), (58, 20), (59, 20), (90, 20))
  expect asked("{"a".repeat(length)}:") == "{"a".repeat(length)}={room}"
}

test "a label may have Y/N after it" {
  hint = each("Y/N", "(Y/N)", "Yes/No")
  expect asked("Smoker? {hint}") == "Smoker? {hint}={71 - hint.size}"
  expect asked("Smoker?   {hint}") == "Smoker? {hint}={69 - hint.size}"
  expect asked("Smoker {hint}") == "[Smoker {hint}]"
}

test "a label has room before another that's ten or more columns away" {
  expect asked("Room:          Floor:") == "Room=7; Floor=58"
  expect asked("Room:         Floor:") == "[Room:]; Floor=59"
  expect asked("Room:\t\tFloor:") == "Room=8; Floor=57"
  expect asked("Room:          Floor{each(":", "")} ___") == "Room=7; Floor=3"
  expect asked("Room:          Floor: 3") == "Room (Floor: 3)=7"
  expect asked("Room:          Lift? (Y/N)") == "Room=7; Lift? (Y/N)=53"
}

test "a label that has anything else after it isn't open" {
  text = each("Name: Ann", "Name:           Ann", "Start:          9:30", "Fee: $", "Name:   *")
  expect Form(each(text, "Name: \u{301}")).questions().is_empty()
}

test "only a label that's between walls is in a frame" {
  expect asked("| Name:            Date:     |") == "[Name:]; Date=4"
  expect asked("| Photo |  Name:") == "[Photo]; Name=63"
  expect asked("A |_|_|  Name:           ID: |_|_|") == "A=1+1; Name=8; ID=1+1"
}

test "what labels, names or captions a drawn space isn't open" {
  expect asked(each("Notes:\n______", "Notes:\n\n\n______")) == "Notes=6"
  expect asked("Shift:\n[ ] Day\n[ ] Night") == "Shift=Day/Night"
  expect asked("[ ] Yes  [ ] No  Married?") == "Married?=Yes/No"
  expect asked("[ ] Married?") == "Married?=Married?"
  expect asked("Signed: ____  Sure?") == "Signed (Sure?)=4"
  expect asked("______  Date:") == "No label, on line 1 of the form (Date:)=6"
}

test "a label with a colon is open after a checkbox or a labeled blank" {
  expect asked("Reason:  [ ] Sick  [ ] Other:") == "Reason=Sick/Other; Reason, Other=50"
  expect asked("Signed: ____  Date:") == "Signed=4; Date=60"
  expect asked("Signed: ____  Why:\n{"_".repeat(30)}") == "Signed=4; Why=61+30"
}

test "a heading isn't open" {
  heading = each("PART B:", "# Job:", "== Job: ==", "Job:\n----", "PART A:           PART B:")
  question = "Why do you want to take this course?\n===================================="
  expect Form(each(heading, question)).questions().is_empty()
  expect asked("NAME:") == "NAME=74"
}

test "a section stays one if a drawn space comes next" {
  expect asked("Job:\n{each("", "\n")}Title: ___") == "<Job>; Title=3"
  expect asked("Job:\n\n+-------------+\n| Title: ___  |") == "<Job>; Title=3"
  expect asked("Job:\n\n\nTitle: ___") == "Job=75; Title=3"
  expect asked("Job:\nSite:\nTitle: ___") == "Job=75; Site=74; Title=3"
}

test "a label that introduces an indented row isn't open, unless that row has an open label" {
  expect asked("Send to:\n{each("  ", "\t")}Payroll") == "[Send to: Payroll]"
  expect asked("  Name:\n  Thank you.") == "Name=72; [Thank you.]"
  expect asked("Home:\n  Town:") == "Home=74; Town=72"
  expect asked("Home:\n  Town:\n    Leeds") == "[Home: Town: Leeds]"
}

test "an answer is written one space after its label, and a skipped one changes nothing" {
  expect filled("A:\t\tB:  \r\nC:", ["", "x", "山"]) == "A:\t\tB: x\r\nC: 山"
  expect filled("A:\t\tB:  \r\nC:", ["Ann Lee", "", ""]) == "A: Ann Lee      B:  \r\nC:"
  expect filled("Room:          Floor:", ["12345678", ""]) fails filling.Rejections {
    all: [filling.Rejected { question: 0, misfit: :too_long(8) }],
  }
}

test "all but the last of three or more empty lines are more room for a label that's alone" {
  expect asked("Why?\n\n\nThanks") == "Why?=75; [Thanks]"
  expect asked("Why?\n\n \t\n\nThanks") == "Why?=75+80+80; [Thanks]"
  expect asked("    {"a".repeat(65)}?\n\n\n\n\nB:") == "{"a".repeat(65)}?=20+87+87+87; B=77"
  expect asked("A: __  Why:\n\n\n\nThanks") == "A=2; Why=68; [Thanks]"
  expect asked("Why?\n\n\n* *\nThanks") == "Why?=75; [Thanks]"
}

test "the empty lines at the end of a form are room too, and no row is added" {
  expect asked("Why?\n\n\n") == "Why?=75"
  expect asked(each("Why?\n\n\n\n", "Why?\n\n\n ")) == "Why?=75+80+80"
  expect filled("  Why?\r\n\r\n\t\r\n\r\n", ["One\nTwo"]) == "  Why? One\r\n  Two\r\n\t\r\n\r\n"
}

test "a blank with its own label isn't more of the room above it" {
  line = "_".repeat(each(20, 80))
  expect asked("Why?\n\n\n\n{line}\nSigned") == "Why?=75+80+80; Signed={line.size}"
}

fn code_of(text: Str) -> Text {
  question_file.code_line(Form(text)).trim_prefix(question_file.code_prefix)
}

test "labels over labeled checkboxes aren't sections, or part of a checkbox's label" {
  direct = """
    Dept:                                  Phone:
    Do you need a parking space?   [ ] Yes   [ ] No

    """

  expect asked(direct) == "Dept=31; Phone=34; Do you need a parking space?=Yes/No"
  expect code_of(direct) == "4cb28a5d58"

  apart = """
    Dept:                      Phone:

    Leave type:  Annual [ ]  Sick [ ]  Unpaid [ ]  Other [ ]

    Manager:                   Office:

    I agree to the terms:      [ ]

    """

  expect asked(apart)
    == "Dept=19; Phone=46; Leave type=Annual/Sick/Unpaid/Other; "
      + "Manager=16; Office=45; I agree to the terms=I agree to the terms"
  expect code_of(apart) == "2e77ccf180"
}

test "labels over checkboxes with no label, or with a second one, aren't open" {
  text = """
    Title:                    Marital status:
    [ ] Mr  [ ] Mrs           [ ] Single  [ ] Married

    Bill to:                     Ship to:
    Pay: [ ] Cash [ ] Card       Send: [ ] Post [ ] Courier

    """

  expect asked(text)
    == "Title=Mr/Mrs; Marital status=Single/Married; "
      + "<Bill to>; Pay=Cash/Card; <Ship to>; Send=Post/Courier"
  expect code_of(text) == "e4aac60060"
}

test "a row of checkboxes only frees the labels over it if it's one label and different names" {
  lower = each(
    " Leave:  [ ] Annual        [ ] Sick",
    "Leave:  [ ] Yes  [ ] No    [ ] yes  [ ] no",
    "Mr [ ]  Mrs [ ]            Ms [ ]  Dr [ ]",
    "1.  [ ] Mr  [ ] Mrs        [ ] Ms  [ ] Dr",
    "Name:          Title: Mr [ ]  Mrs [ ]",
    "Pay: [ ] Cash [ ] Card Send: [ ] Post [ ] Van",
    "Pay:  [ ] Cash  [ ] Card   [ ] Cheque   Ref: ___",
    "Car? Y / N  [ ] Own        [ ] Hired",
    "I agree to the terms       [ ]",
    "* * *\nLeave:  [ ] Annual         [ ] Sick",
  )

  expect not asked("Dept:                      Phone:\n{lower}").contains("Phone=46")
}

test "a row only stays open over labeled checkboxes if it has nothing but two or more open labels" {
  upper = each(
    "Dept                       Phone:",
    "Dept:    Site:             Phone:",
    "PART A:    PART B:         Phone:",
    "Car? Y / N                 Phone:",
    "Dept:                      Phone:\n-----                      ------",
  )

  checkboxes = "Leave:  [ ] Annual         [ ] Sick"
  expect not asked("{upper}\n{checkboxes}").contains("Phone=46")
  expect asked("Dept:                      PART B:\n{checkboxes}").ends_with("PART B, Sick=Sick")
  expect asked("Dept:\n{checkboxes}") == "<Dept>; Leave=Annual/Sick"
}

test "checkboxes don't take a label from beyond the open labels over them" {
  text = """
    Name:                      Staff no:
    Dept:                                                       Phone:
    Leave:  [ ] Annual         [ ] Sick
    """

  expect asked(text) == "Name=19; Staff no=43; Dept=52; Phone=20; Leave=Annual/Sick"
}

test "labels over labeled checkboxes are open, unless each is the only label of its own blank" {
  rest = "Signed:                Date:\n\nApproved:  [ ] Yes  [ ] No"
  undrawn = "Signed=13; Date=51; Approved=Yes/No"
  expect asked("____________________   __________\n{rest}") == "Signed=20; Date=10; Approved=Yes/No"
  expect asked("____________________\n{rest}") == "Signed=20; {undrawn}"
  expect asked("____________________   __________\n\n{rest}").ends_with(undrawn)
  expect asked("Employee\n____________________   __________\n{rest}")
    == "Employee=20; Date=10; {undrawn}"
  expect asked("____________________   On: ______\n{rest}") == "Signed=20; On=6; {undrawn}"
  expect asked("{"_".repeat(40)}\n{rest}") == "No label, on line 1 of the form=40; {undrawn}"
  expect asked("A: ____________________________\n{rest}") == "A=28; {undrawn}"
}

table Ending | text: Str          | spoken: Str {
  colon      | ":"                | ""
  question   | "?"                | "?"
  hinted     | "? (Y/N)"          | "? (Y/N)"
  far_hinted | ":            Y/N" | ": Y/N"
}

data Field { ending: Ending, length: Int where 0 <= it <= 40, gap: Int where 10 <= it <= 30 }
type Fields = List<Field> where 1 <= it.size <= 3

data Line { indent: Int where 0 <= it <= 9, fields: Fields, empty_lines: Int where 0 <= it <= 5 }

type Lines = List<Line> where it.size <= 5

// Draws a form of open labels, and works out its questions from the rules.
fn model(lines: Lines) -> (List<Text>, List<(Text, List<Span>)>) {
  var rows = List<Text>(), expected = List<(Text, List<Span>)>()
  for line in lines {
    var text = " ".repeat(line.indent)
    for at, field in line.fields {
      label = "Item{expected.size}{"s".repeat(field.length)}"
      text.add(label + field.ending.text)
      start = text.size + 1
      is_last = at == line.fields.size - 1
      if not is_last { text.add(" ".repeat(field.gap)) }

      end = if is_last { max(80, start + 20) } else { text.size - 2 }
      var slots: List<Span> = [Span { row: rows.size, start, end }]
      if line.fields.size == 1 and line.empty_lines >= 3 {
        for down in 1..line.empty_lines {
          slots.push(Span { row: rows.size + down, start: line.indent, end })
        }
      }

      expected.push((label + field.ending.spoken, slots))
    }

    rows.push(text)
    for _ in 0..line.empty_lines { rows.push("") }
  }

  (rows, expected)
}

// Puts a tab in place of the spaces that lead up to each tab stop.
fn with_tabs(row: Str) -> Text {
  var text = ""
  for start in 0..row.size by 8 {
    piece = row[start..min(start + 8, row.size)]
    text.add(
      if piece.size == 8 and piece.ends_with("  ") { "{piece.trim_end()}\t" } else { Text(piece) }
    )
  }

  text
}

fn without_tabs(row: Str) -> Text {
  var text = ""
  for char in row.chars {
    text.add(if char == '\t' { " ".repeat(8 - text.size % 8) } else { "{char}" })
  }

  text
}

test "each open label is asked with its own room, and its answer is written there" (
  lines: Lines,
  has_tabs: Bool,
  skipped: u16,
) {
  var (rows, expected) = model(lines)
  text = rows.map(row => "{if has_tabs { with_tabs(row) } else { row }}\n").join("")
  expect (text, labels_and_slots(text)) == (text, expected)

  var answers = List<Text>()
  for at, (_, slots) in expected {
    used = if (skipped >> at) % 2 == 1 { slots[..0] } else { slots[..] }
    answers.push(used.map(slot => "@".repeat(slot.width())).join(" "))
    for slot in used {
      row = rows[slot.row].pad_end(slot.end)
      rows[slot.row] = row[..slot.start] + "@".repeat(slot.width()) + row[slot.end..]
    }
  }

  expect filled(text, answers).lines().map(without_tabs) == rows
}

type Gap = Int where 2 <= it <= 20

// Each ~ is a gap.
const labeled_checkboxes: List<Text> = [
  "Leave type:~[ ] Annual~[ ] Sick~[ ] Unpaid~[ ] Other",
  "Leave type~( ) Annual~( ) Sick~( ) Unpaid",
  "Leave type: ☐ Annual ☐ Sick ☐ Unpaid ☐ Study ☐ Other",
  "Leave type:~Annual [ ]~Sick [ ]~Unpaid [ ]~Other [ ]",
  "Leave type: Annual [ ]~Sick [ ]~Unpaid [ ]",
  "Leave type:~[ ] Annual~[ ] Sick~[ ] Other: ________",
  "Leave type:~Annual [ ]~Other [ ] ________",
  "2. Do you need a parking space?~___ Yes~___ No",
  "Leave type~[ ] Annual",
  "On leave?~(Y/N)~[ ] Annual~[ ] Sick~[ ] Unpaid",
  "Leave type:~[ ] Annual?~[ ] Sick?~[ ] Unpaid?",
  "I agree to the terms:~[ ]",
  "Do you agree?~[ ]",
]

fn labels_and_slots(text: Str) -> List<(Text, List<Span>)> {
  Form(text).questions().map(question => (question.label, question.space.slots))
}

test "open labels and the labeled checkboxes under them are each asked as if alone" (
  above: Lines,
  upper: Line,
  one_more: Field,
  gap: Gap,
) {
  (rows, expected) = model(
    above.first_items(4) + [Line { ..upper, fields: upper.fields.first_items(2) + [one_more] }]
  )
  labels = rows.join("\n") + "\n"
  for pattern in labeled_checkboxes {
    lower = " ".repeat(upper.indent) + pattern.replace("~", " ".repeat(gap))
    text = labels + lower
    expect (text, asked(text)) == (text, "{asked(labels)}; {asked(lower)}")
    expect (text, labels_and_slots(text))
      == (text, expected + labels_and_slots("\n".repeat(rows.size) + lower))
  }
}

// A blank, and how far in its caption begins.
data Signature { width: Int where 20 <= it <= 30, inset: Int where 0 <= it <= 12, ending: Ending }
type Signatures = List<Signature> where 2 <= it.size <= 3

test "captioned blanks and the labeled checkboxes under them are each asked as if alone" (
  signatures: Signatures,
  gap: Gap,
) {
  var lines = "", captions = "", expected = List<Text>()
  for at, signature in signatures {
    captions = captions.pad_end(lines.size + signature.inset) + "By{at}{signature.ending.text}"
    lines = (lines + "_".repeat(signature.width)).pad_end(captions.size + 8) + "  "
    expected.push("By{at}{signature.ending.spoken}={signature.width}")
  }

  (above, said) = each(("", ""), ("Name: ___\n\n", "Name=3; "))
  between = "\n".repeat(each(0..=2))
  for pattern in labeled_checkboxes {
    lower = " ".repeat(signatures[0].inset) + pattern.replace("~", " ".repeat(gap))
    text = "{above}{lines}\n{captions}\n{between}{lower}"
    expect (text, asked(text)) == (text, "{said}{expected.join("; ")}; {asked(lower)}")
  }
}

test "checkboxes don't take a caption that's nearer to them than to its blank's beginning" {
  text = """
    I confirm this is true.

    ______________________        ______________
    Signed:                               Date:
    Approved:  [ ] Yes                    [ ] No
    """

  expect asked(text) == "[I confirm this is true.]; Signed=22; Date=14; Approved=Yes/No"
}

test "a form with nothing drawn is asked and filled" with scenarios {
  form = """
    TRAINING REQUEST

    Name:
    Department:
    Dates:                    Cost:

    Is your manager aware?  Y / N

    Travel (circle one):  Car   Train   Air

    Why do you need this course?



    Signature:                Date:

    """

  expect_refused(
    form,
    ["Ann Lee", "", "13 to 15 March 2027", "$450"],
    `Answer 3, to "Dates": It doesn't fit. It takes 19 characters, `
      + "and the room is up to 17 characters.",
  )

  questions = """
    Section: TRAINING REQUEST

    Question 1 of 9: Name
    Room: up to 74 characters.
    Answer 1:

    Question 2 of 9: Department
    Room: up to 68 characters.
    Answer 2:

    Question 3 of 9: Dates
    Room: up to 17 characters.
    Answer 3:

    Question 4 of 9: Cost
    Room: up to 48 characters.
    Answer 4:

    Question 5 of 9: Is your manager aware?
    Room: 2 choices. Type the number or name of each one to circle, with commas between.
    Choice 1: Y
    Choice 2: N
    Answer 5:

    Question 6 of 9: Travel (circle one)
    Room: 3 choices. Type the number or name of each one to circle, with commas between.
    Choice 1: Car
    Choice 2: Train
    Choice 3: Air
    Answer 6:

    Question 7 of 9: Why do you need this course?
    Room: 1 line of up to 51 characters, then 2 lines of up to 80 characters.
    Answer 7:

    Question 8 of 9: Signature
    Room: up to 13 characters.
    Answer 8:

    Question 9 of 9: Date
    Room: up to 48 characters.
    Answer 9:
    """

  expect_asked(form, questions, code: "46ff611e7b")
  expected = """
    TRAINING REQUEST

    Name: Ann Lee
    Department:
    Dates: 3 to 5 March 2027  Cost: $450

    Is your manager aware? (Y)/ N

    Travel (circle one):  Car   Train  (Air)

    Why do you need this course? Our team moves to the new payroll system in April,
    and I will be the one who trains the others.


    Signature: A. Lee         Date: 7 Jan 2027

    """

  expect_filled(
    form,
    [
      "Ann Lee",
      "",
      "3 to 5 March 2027",
      "$450",
      "y",
      "3",
      "Our team moves to the new payroll system in April, and I will be the one who trains the others.",
      "A. Lee",
      "7 Jan 2027",
    ],
    expected,
  )
}

test "open labels are asked among the spaces that are drawn" with scenarios {
  form = """
    Job details:

    Reason:  [ ] Sick  [ ] Other:

    Notes:
    ______________________________

    Title: ____________  Grade:

    Comments:


    Signed: ______________

    Return this form to:
        Payroll, Room 12.

    """

  questions = """
    Section: Job details

    Question 1 of 7: Reason
    Room: 2 checkboxes. Type the number or name of each one to tick, with commas between.
    Choice 1: Sick
    Choice 2: Other
    Answer 1:

    Question 2 of 7: Reason, Other
    Room: up to 50 characters.
    Answer 2:

    Question 3 of 7: Notes
    Room: up to 30 characters.
    Answer 3:

    Question 4 of 7: Title
    Room: up to 12 characters.
    Answer 4:

    Question 5 of 7: Grade
    Room: up to 52 characters.
    Answer 5:

    Question 6 of 7: Comments
    Room: up to 70 characters.
    Answer 6:

    Question 7 of 7: Signed
    Room: up to 14 characters.
    Answer 7:

    Note: Return this form to: Payroll, Room 12.
    """

  expect_asked(form, questions, code: "8e8cf60793")
  expected = """
    Job details:

    Reason:  [ ] Sick  [X] Other: Jury duty

    Notes:
    ______________________________

    Title: Clerk_______  Grade: 4

    Comments: Back on Monday


    Signed: A. Lee________

    Return this form to:
        Payroll, Room 12.

    """

  expect_filled(
    form,
    ["other", "Jury duty", "", "Clerk", "4", "Back on Monday", "A. Lee"],
    expected,
  )
}

test "a label with no room, or a list that's been circled, stays a note" with scenarios {
  form = """
    Do you smoke? (Y/N)

    If you have worked for this company before, in which year did you leave?

    Room:   Floor:

    Are you a first aider? (Y)/ N

    """

  questions = """
    Question 1 of 3: Do you smoke? (Y/N)
    Room: up to 60 characters.
    Answer 1:

    Question 2 of 3: If you have worked for this company before, in which year did you leave?
    Room: up to 20 characters.
    Answer 2:

    Note: Room:

    Question 3 of 3: Floor
    Room: up to 65 characters.
    Answer 3:

    Note: Are you a first aider? (Y)/ N
    """

  expect_asked(form, questions, code: "fa11eaf607")
}

test "labels over a row of checkboxes that has its own label are open" with scenarios {
  form = """
    Name:                      Staff no:
    Dept:                      Phone:

    Leave type:  [ ] Annual  [ ] Sick  [ ] Unpaid  [ ] Other

    """

  questions = """
    Question 1 of 5: Name
    Room: up to 19 characters.
    Answer 1:

    Question 2 of 5: Staff no
    Room: up to 43 characters.
    Answer 2:

    Question 3 of 5: Dept
    Room: up to 19 characters.
    Answer 3:

    Question 4 of 5: Phone
    Room: up to 46 characters.
    Answer 4:

    Question 5 of 5: Leave type
    Room: 4 checkboxes. Type the number or name of each one to tick, with commas between.
    Choice 1: Annual
    Choice 2: Sick
    Choice 3: Unpaid
    Choice 4: Other
    Answer 5:
    """

  expect_asked(form, questions, code: "d45f72abd0")
  expected = """
    Name: Ann Lee              Staff no: 4412
    Dept: Accounts             Phone: 555 0101

    Leave type:  [ ] Annual  [X] Sick  [ ] Unpaid  [ ] Other

    """

  expect_filled(form, ["Ann Lee", "4412", "Accounts", "555 0101", "sick"], expected)
}

test "captions under signature lines are asked once, over labeled checkboxes" with scenarios {
  form = """
    ______________________        ______________
    Signed:                       Date:

    Approved:  [ ] Yes  [ ] No

    """

  questions = """
    Question 1 of 3: Signed
    Room: up to 22 characters.
    Answer 1:

    Question 2 of 3: Date
    Room: up to 14 characters.
    Answer 2:

    Question 3 of 3: Approved
    Room: 2 checkboxes. Type the number or name of each one to tick, with commas between.
    Choice 1: Yes
    Choice 2: No
    Answer 3:
    """

  expect_asked(form, questions, code: "8f1d2d24a6")
}

test "captions under signature lines are asked once, under a labeled blank too" with scenarios {
  form = """
    Name: _______

    ______________________        ______________
    Signed:                       Date:

    Approved:  [ ] Yes  [ ] No

    """

  questions = """
    Question 1 of 4: Name
    Room: up to 7 characters.
    Answer 1:

    Question 2 of 4: Signed
    Room: up to 22 characters.
    Answer 2:

    Question 3 of 4: Date
    Room: up to 14 characters.
    Answer 3:

    Question 4 of 4: Approved
    Room: 2 checkboxes. Type the number or name of each one to tick, with commas between.
    Choice 1: Yes
    Choice 2: No
    Answer 4:
    """

  expect_asked(form, questions, code: "007df12790")
}
