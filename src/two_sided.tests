// Draws rows that read as well with each name before its box as after it.
import server/scenarios
import ./form { Form }
import ./helpers { Checkbox, filled }
import ./main { expect_asked, expect_filled, expect_refused }
import ./question_file

table Blank | drawn: Str {
  line      | " ______"
  touching  | "______"
  prompted  | ": ______"
  date      | " __/__/__"
  boxes     | " |_|_|_|"
}

const wordings: List<List<Text>> = [
  ["Day", "Night", "Split", "Rota", "Other"],
  ["None", "One child", "Two, or more", "Not known", "Their ages"],
  ["$30", "$20", "$10", "$5", "Other sum"],
  ["4 days", "3 days", "2 days", "1 day", "Other"],
  ["If yes", "No", "Yes", "Maybe", "Why"],
]

data Row {
  checkbox: Checkbox,
  blank: Blank,
  wording: Int where 0 <= it <= 4,
  count: Int where 2 <= it <= 4,
  indent: Int where 0 <= it <= 4,
  has_heading: Bool,
  is_framed: Bool,
}

// The words before each box, and those after the last.
fn Row.words(self) -> List<Text> { wordings[@wording].first_items(@count + 1) }

fn Row.drawn(self, after_box: Str = " ", ticked: Int? = none) -> Text {
  var line = ""
  for at, name in @words()[..@count] {
    line.add("{name} {if at == ticked { @checkbox.ticked } else { @checkbox.clear }}{after_box}")
  }

  line.add(@words()[@count] + @blank.drawn)
  (if @has_heading { "Which one?\n" } else { "" })
    + " ".repeat(@indent)
    + if @is_framed { "| {line} |" } else { line }
}

fn lines_of(text: Str, start: Str) -> List<Text> {
  question_file.write(Form(text))
    .lines()
    .filter(line => line.starts_with(start))
    .map(line => Text(line))
}

test "no name ticks a box if it could be meant for the next one" (row: Row) {
  text = row.drawn()
  start = each("", "1, ")
  for name in row.words() { expect filled(text, [start + name, ""]) fails _ }
}

test "each box is offered with the words on both sides, and its number ticks it" (row: Row) {
  (text, words) = (row.drawn(), row.words())
  expect lines_of(text, "Choice ") == List.filled_by(row.count, at => {
    (before, after) = (words[at], words[at + 1])
    "Choice {at + 1}: Either \"{before}\" (before the box) or \"{after}\" (after the box)"
  })

  expect lines_of(text, "Room: ")[0].contains("Type the number of each one to tick")
  start = each("", "choice ")
  for at in 0..row.count {
    expect filled(text, ["{start}{at + 1}", ""]) == row.drawn(ticked: at)
  }
}

test "such a row is labeled as it is with two spaces after each box" (row: Row) {
  expect lines_of(row.drawn(), "Question ") == lines_of(row.drawn(after_box: "  "), "Question ")
}

test "other rows have one name for each box" {
  text = each(
    "Yes [ ] No [ ] Details ____",
    "1. Yes [ ] No [ ] Details ____",
    "Shift: [ ] Day [ ] Other ____",
    "Shift： [ ] Day [ ] Other ____",
    "Title: Mr [ ] Mrs [ ] Other ____",
    "Ill? Cold [ ] Flu [ ] Other ____",
    "| Title: | Mr [ ] Mrs [ ] Other ____ |",
    "1. [ ] Day [ ] Other ____",
    "➜ [ ] Day [ ] Other ____",
    "Away ____ days [ ] Paid [ ] Other ____",
    "Shift [ ] Day [ ] Night",
    "Shift [ ] Day [ ] ____",
    "Shift [ ] Other ____",
    "Shift  [ ] Day [ ] Other ____",
    "Shift [ ] Day  [ ] Other ____",
    "Day [ ]  Night [ ]  Other ____",
    "Shift  Day [ ] Night [ ] Other ____",
    "Shift [ ] Day [ ] Other  ____",
  )

  expect not question_file.write(Form(text)).contains("before the box")
}

test "such a row may follow another field, or a label in another cell" {
  text = each("Name: ____  ", "| Shift | ", "2. ") + "Day [ ] Night [ ] Other ____"
  expect lines_of(text, "Choice 2")
    == [`Choice 2: Either "Night" (before the box) or "Other" (after the box)`]
}

test "a number is a position even if it's also a name, as the Room line says" {
  expect filled("2 [ ] 1 [ ] Other ____", ["2", ""]) == "2 [ ] 1 [X] Other ____"
}

test "none clears the boxes, unless it's on either side of one" {
  expect filled("Day [x] Night [ ] Other ____", ["none", ""]) == "Day [ ] Night [ ] Other ____"
  expect filled("Day [x] Night [ ] None ____", ["none", ""]) fails _
}

test "a group that goes on from such a row is all picked by number" {
  text = "Day [ ] Night [ ] Other ____\nSplit [ ]  Rota [ ]"
  expect filled(text, ["4", ""]) == "Day [ ] Night [ ] Other ____\nSplit [ ]  Rota [X]"
  expect filled(text, ["Rota", ""]) fails _
}

test "a box that's asked by itself has both names in its label, and only takes yes or no" {
  text = "Urgent [ ] Paid? Cash [ ] Card [ ] Date ____"
  label = Form(text).questions()[0].label
  expect label == `Either "Urgent" (before the box) or "Paid? Cash" (after the box)`
  expect filled(text, ["urgent", "", ""]) fails _
}

test "a box whose name could be on either side is asked with both" with scenarios {
  site = "Site: [ ] Leeds [ ] Other ________\n"
  form = "Which shift?\nDay [ ] Night [ ] Other ________\n\n{site}"
  expect_refused(
    form,
    ["Night"],
    `Answer 1, to "Which shift?": "Night" isn't a choice. There are 2 checkboxes. `
      + "Type the number of each one to tick, with commas between.",
  )

  questions = """
    Question 1 of 4: Which shift?
    Room: 2 checkboxes. Type the number of each one to tick, with commas between.
    Choice 1: Either "Day" (before the box) or "Night" (after the box)
    Choice 2: Either "Night" (before the box) or "Other" (after the box)
    Answer 1:

    Question 2 of 4: Other
    Room: up to 8 characters.
    Answer 2:

    Question 3 of 4: Site
    Room: 2 checkboxes. Type the number or name of each one to tick, with commas between.
    Choice 1: Leeds
    Choice 2: Other
    Answer 3:

    Question 4 of 4: Site, Other
    Room: up to 8 characters.
    Answer 4:
    """

  expect_asked(form, questions, code: "d5f83f6d82")
  expect_filled(
    form,
    ["2", "", "leeds"],
    "Which shift?\nDay [ ] Night [X] Other ________\n\nSite: [X] Leeds [ ] Other ________\n",
  )
}
