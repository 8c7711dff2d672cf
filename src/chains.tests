// Draws rows in which Yes and No stand before their boxes, and something else follows the last.
import server/scenarios
import ./form { Form }
import ./helpers { Checkbox, asked, filled }
import ./main { expect_asked, expect_filled }

table Spelling  | yes: Str | no: Str {
  words         | "Yes"    | "No"
  capitals      | "YES"    | "NO"
  small         | "yes"    | "no"
  letters       | "Y"      | "N"
  small_letters | "y"      | "n"
}

table Colon | text: Str {
  missing   | ""
  plain     | ":"
  spaced    | " :"
  wide      | "："
}

const lead_ins: List<Text> = [
  "",
  "Ill? ",
  "Ill:   ",
  "Ill?\n",
  "1. Have you been ill at any time this year?  ",
  "Name: ____  Ill? ",
  "Date: ____ ",
  "Urgent [ ] Ill? ",
]

const endings: List<Text> = [
  "",
  "If yes, give details below.",
  "If yes, give details below.\n{"_".repeat(90)}",
  "Details: ____",
  "Details ____",
  "If so, why?",
  "(see over)",
  "No details are needed.",
  "N/A [ ] Details ____",
]

data Row {
  checkbox: Checkbox,
  spelling: Spelling,
  is_no_first: Bool,
  colons: [Colon; 2],
  before_box: Int where 0 <= it <= 2,
}

fn Row.names(self) -> List<Text> {
  if @is_no_first { [@spelling.no, @spelling.yes] } else { [@spelling.yes, @spelling.no] }
}

fn Row.drawn(self, after_box: Int, pick: Str = "") -> Text {
  var text = ""
  for at, name in @names() {
    box = if name == pick { @checkbox.ticked } else { @checkbox.clear }
    text.add("{name}{@colons[at].text}{" ".repeat(@before_box)}{box}{" ".repeat(after_box)}")
  }

  text
}

// Answers the question that offers a name, and skips the others.
fn picking(text: Str, name: Str) -> Text {
  filled(text, Form(text).questions().map(question => {
    is_offered = question.space.kind is :choices(all) and all.any(choice => choice.name == name)
    Text(if is_offered { name } else { "" })
  }))
}

type Gap = Int where 0 <= it <= 3

test "Yes or No ticks the box that it stands before" (row: Row, gap: Gap) {
  for lead_in in lead_ins {
    for ending in endings {
      for name in row.names() {
        expect picking(lead_in + row.drawn(gap) + ending, name)
          == lead_in + row.drawn(gap, name) + ending
      }
    }
  }
}

test "such a row is asked as it is with two spaces after each box" (row: Row) {
  for lead_in in lead_ins {
    // An open label's room would end at column 80, and so depend on the spaces, with nothing next.
    for ending in endings.map(own => own.replace("why?", "why?          Date: ____")) {
      text = lead_in + row.drawn(1) + ending
      spaced = lead_in.replace("] ", "]  ") + row.drawn(2) + ending.replace("] ", "]  ")
      expect (text, asked(text)) == (text, asked(spaced))
    }
  }
}

test "a pair that follows the boxes names them" {
  expect asked("Yes or No: [ ] Yes [ ] No") == "Yes or No=Yes/No"
  expect asked("Y or N: [ ] Y [ ] N [ ] N/A") == "Y or N=Y/N/N/A"
  expect asked("Yes or No: [ ] Yes [ ] No, never") == "Yes or No=Yes/No, never"
  expect asked("Yes/No: [ ] Yes [ ] Maybe") == "Yes/No=Yes/Maybe"
}

test "a box before the question of such a row has one name" {
  expect asked("Urgent [ ] Paid? Yes [ ] No [ ] Date ____") == "Urgent=Urgent; Paid?=Yes/No; Date=4"
}

test "a word after the last box doesn't carry a sentence on from it, as it would from a blank" {
  expect asked("Ill? No [ ] Yes [ ] since ____") == "Ill?=No/Yes; since=4"
}

test "an earlier group in the row keeps the names that follow its boxes" {
  label = each("Ill?", "Ill")
  expect filled("{label} [ ] Yes [ ] No Hurt? No [ ] Yes [ ] Say how.", ["Yes", "Yes"])
    == "{label} [X] Yes [ ] No Hurt? No [ ] Yes [X] Say how."
}

test "Yes and No name the boxes after them, even if text follows the last box" with scenarios {
  form = """
    Convicted? No [ ] Yes [ ] If yes, give details below.

    Ever bankrupt? Y [ ] N [ ] If so, say when.

    Any allergies?
    Yes: [ ] No: [ ] Details: ____

    Yes or No: [ ] Yes [ ] No

    """

  questions = """
    Question 1 of 5: Convicted?
    Room: 2 checkboxes. Type the number or name of each one to tick, with commas between.
    Choice 1: No
    Choice 2: Yes
    Answer 1:

    Note: If yes, give details below.

    Question 2 of 5: Ever bankrupt?
    Room: 2 checkboxes. Type the number or name of each one to tick, with commas between.
    Choice 1: Y
    Choice 2: N
    Answer 2:

    Note: If so, say when.

    Question 3 of 5: Any allergies?
    Room: 2 checkboxes. Type the number or name of each one to tick, with commas between.
    Choice 1: Yes
    Choice 2: No
    Answer 3:

    Question 4 of 5: Details
    Room: up to 4 characters.
    Answer 4:

    Question 5 of 5: Yes or No
    Room: 2 checkboxes. Type the number or name of each one to tick, with commas between.
    Choice 1: Yes
    Choice 2: No
    Answer 5:
    """

  expect_asked(form, questions, code: "e1b6a6b0f3")

  expected = """
    Convicted? No [ ] Yes [X] If yes, give details below.

    Ever bankrupt? Y [ ] N [X] If so, say when.

    Any allergies?
    Yes: [ ] No: [X] Details: none

    Yes or No: [X] Yes [ ] No

    """

  expect_filled(form, ["Yes", "N", "No", "none", "Yes"], expected)
}
