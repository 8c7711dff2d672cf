// Draws tables that have open labels or words to circle near their headings. Whatever those gain,
// each drawn space has to be asked under its own row's label and its own column's heading.
import server/scenarios
import ./form { Form }
import ./helpers { Ending, asked }
import ./main { expect_asked, expect_filled }

table Cell   | drawn: Str {
  line       | "________"
  short_line | "___"
  date       | "__/__/__"
  boxes      | "[_][_]"
}

// What's over the rows' labels.
table Corner | text: Str {
  word       | "Day"
  open       | "Day:"
  hinted     | "Day? Y/N"
  list       | "Day? Y / N"
}

// What's directly over the headings.
table Above   | text: Str {
  nothing     | ""
  open_label  | "Name:\n"
  open_labels | "Name:          Team:\n"
  list        | "Nights? Y / N\n"
}

data Grid {
  above: Above,
  corner: Corner,
  ending: Ending,
  cell: Cell,
  column_count: Int where 2 <= it <= 4,
  label_width: Int where 18 <= it <= 24,
  pitch: Int where 11 <= it <= 22,
  has_row_labels: Bool,
}

const days: List<Text> = ["Monday", "Tuesday"]

fn Grid.names(self) -> [Text] { shifts[..@column_count] }

const shifts: List<Text> = ["Morning", "Noon", "Evening", "Night"]

fn Grid.row(self, label: Str, cell: fn(Str) -> Text) -> Text {
  (
    label.pad_end(@label_width) + @names().map(name => cell(name).pad_end(@pitch)).join("")
  ).trim_end() + "\n"
}

fn Grid.headings(self) -> Text {
  @above.text + @row(@corner.text, name => name + @ending.text)
}

fn Grid.body(self) -> Text {
  days.map(day => @row(if @has_row_labels { day } else { "" }, _ => Text(@cell.drawn))).join("")
}

// The labels of the questions that are under the headings and the empty lines.
fn labels_under(top: Str, body: Str) -> List<Text> {
  Form(top + body).questions().filter(own => own.at.row >= top.count("\n")).map(own => own.label)
}

test "a blank is asked under its column's heading, whatever is open near it" (grid: Grid) {
  var expected = List<Text>()
  for at, day in days {
    for name in grid.names() {
      heading = name + grid.ending.spoken
      expected.push(
        if grid.has_row_labels { "{day}, {heading}" } else { "{heading}, row {at + 1}" }
      )
    }
  }

  // See the README: across two empty lines, the first column has no heading on any form.
  for empty_lines in 0..=1 {
    top = grid.headings() + "\n".repeat(empty_lines)
    expect (top + grid.body(), labels_under(top, grid.body())) == (top + grid.body(), expected)

    // With no labels the rows are indented, and a corner that's directly over those isn't open.
    if grid.has_row_labels {
      expect asked(top + grid.body()) == asked(grid.headings() + grid.body())
    }
  }
}

test "checkboxes are asked under their column's heading, whatever is open near it" (grid: Grid) {
  wide = Grid { ..grid, ending: :colon, pitch: max(grid.pitch, 16) }
  top = wide.headings() + "\n".repeat(each(0..=2))
  body = wide.row("", _ => "[ ] Yes [ ] No")
  expect (top + body, labels_under(top, body)) == (top + body, copy grid.names())
}

test "a bare checkbox is named by its column's heading, whatever is open near it" (grid: Grid) {
  plain = Grid { ..grid, corner: each(Corner.word, :open) }
  text =
    plain.headings() + "\n".repeat(each(0..=2)) + plain.row("Monday", _ => "{" ".repeat(3)}[ ]")
  expect (text, asked(text).cut_text("Monday=").1) == (text, grid.names().join("/"))
}

// Each ~ is where a heading may have a sign, which otherwise is a space.
const checkbox_tables: List<Text> = [
  """
    Item      Sent~             Paid~             Lost~
    Laptop    [ ]               [ ]               [ ]
    """,
  """
    Item      Sent~  Paid~  Lost~
    -------   ----   ----   ----
    Laptop    [ ]    [ ]    [ ]
    Badge     [ ]    [ ]    [ ]
    """,
  """
    Sent~ Paid~ Lost~
    [ ]   [ ]   [ ]   Laptop
    [ ]   [ ]   [ ]   Badge
    """,
  """
    Item     Not yet sent~ Fully paid~ Lost~
    Laptop   [ ]           [ ]         [ ]
    """,
  """
             Fully   Partly  Not
             paid~   paid~   paid~
    Laptop   ( )     ( )     ( )
    """,
  """
    | Item   | Sent~ | Paid~ | Lost~ |
    |--------|-------|-------|-------|
    | Laptop |  [ ]  |  [ ]  |  [ ]  |
    """,
  """
             Sent~   Paid~   Lost~
    Laptop   [ ]     [ ]
    Badge            [ ]     [ ]
    Keys     [ ]
    """,
  """
             Sent~   Paid~   Why
    Laptop   [ ]     [ ]     ______

             Lost~   Kept
    Badge    [ ]     [ ]
    """,
  """
             Sent~   Paid~   Lost~

    Laptop   ☐       ☐       ☐   in its bag
    """,
  """
    ID: ___  Sent~           Paid~           Lost~
    Laptop   [ ]             [ ]             [ ]
    """,
  """
    Name: ________________________

             SENT~   PAID~   LOST~
    Laptop   [ ]     [ ]     [ ]
    """,
]

test "a table of checkboxes is asked as it is without the signs after its headings" {
  signs = [each(" ", ":", "?"), each(" ", ":", "?"), each(" ", ":", "?")]
  for pattern in checkbox_tables {
    var text = ""
    for at, piece in pattern.split('~').list() {
      text.add(if at == 0 { Text(piece) } else { "{signs[at - 1]}{piece}" })
    }

    expect (text, asked(text)) == (text, asked(pattern.replace("~", " ")))
    expect not asked(text).contains("No label")
  }
}

test "a heading may end in a wide sign, or have a space before it" {
  expect asked("         受取？   返却：\nLaptop   [ ]      [ ]") == "Laptop=受取/返却"
  expect asked("         Sent ?   Paid :\nLaptop   [ ]      [ ]") == "Laptop=Sent/Paid"
}

test "a blank's own label isn't taken for the heading of a checkbox under it" {
  gap = " ".repeat(each(1, 4))
  expect asked("Dept:     Room:{gap}___\n[ ]       [ ]   Laptop").contains("Room=3")
}

test "a question isn't cut into headings, and nor are labels that are under checkboxes" {
  expect asked("Do you agree?\n[ ]     [ ]") == "Do you agree?=/"
  expect asked("Smoker?   Y/N\n\n[ ]       [ ]\nNow       Once").ends_with("=Now/Once")
  expect asked("Laptop   [ ]     [ ]\n         Sent:   Paid:") == "Laptop=/; [Sent:]; Paid=57"
}

test "a Y/N that heads a column has no room after it" {
  headings = "Item:            Y/N          Comments:"
  expect asked("{headings}\n{each("", "\n")}Fire exits       ___          __________")
    == "[Item:]; Fire exits, Y/N=3; Fire exits, Comments=10"
}

test "a table keeps its headings when an open label is beside them" with scenarios {
  form = """
    Day:             Morning:           Evening:

    Monday           ________           ________
    Tuesday          ________           ________

    """

  questions = """
    Question 1 of 5: Day
    Room: up to 10 characters.
    Answer 1:

    Question 2 of 5: Monday, Morning
    Room: up to 8 characters.
    Answer 2:

    Question 3 of 5: Monday, Evening
    Room: up to 8 characters.
    Answer 3:

    Question 4 of 5: Tuesday, Morning
    Room: up to 8 characters.
    Answer 4:

    Question 5 of 5: Tuesday, Evening
    Room: up to 8 characters.
    Answer 5:
    """

  expect_asked(form, questions, code: "63f38151ad")
}

test "checkboxes are named by headings that end in a question mark" with scenarios {
  form = """
    Item            Received?   Returned?
    Laptop          [ ]         [ ]
    Badge           [ ]         [ ]

    """

  questions = """
    Note: Item

    Question 1 of 2: Laptop
    Room: 2 checkboxes. Type the number or name of each one to tick, with commas between.
    Choice 1: Received
    Choice 2: Returned
    Answer 1:

    Question 2 of 2: Badge
    Room: 2 checkboxes. Type the number or name of each one to tick, with commas between.
    Choice 1: Received
    Choice 2: Returned
    Answer 2:
    """

  expect_asked(form, questions, code: "a5819eda58")
}

test "headings that end in a colon name checkboxes, and aren't open labels" with scenarios {
  form = """
    Day:             Morning:           Evening:

    Monday           [ ]                [ ]
    Tuesday          [ ]                [ ]

    """

  questions = """
    Question 1 of 3: Day
    Room: up to 10 characters.
    Answer 1:

    Question 2 of 3: Monday
    Room: 2 checkboxes. Type the number or name of each one to tick, with commas between.
    Choice 1: Morning
    Choice 2: Evening
    Answer 2:

    Question 3 of 3: Tuesday
    Room: 2 checkboxes. Type the number or name of each one to tick, with commas between.
    Choice 1: Morning
    Choice 2: Evening
    Answer 3:
    """

  expect_asked(form, questions, code: "5084408769")
  expected = """
    Day:             Morning:           Evening:

    Monday           [ ]                [X]
    Tuesday          [X]                [X]

    """

  expect_filled(form, ["", "evening", "morning, evening"], expected)
}
