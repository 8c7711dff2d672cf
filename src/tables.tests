// Draws framed tables that have values printed in some of their cells.
import unicode
import server/scenarios
import ./form { Form }
import ./helpers { asked }
import ./main { expect_asked, expect_filled }

type Frame = unruled | markdown | boxed | ruled

table Value | text: Str | note: Str {
  time      | "09:00"   | "09:00"
  amount    | "$5"      | "$5"
  small     | "off"     | "off"
  capital   | "Sick"    | "Sick"
  spaced    | "1  2"    | "1 2"
  tick      | "✓"       | "✓"
  dash      | "-"       | ""
  dashes    | "-----"   | ""
}

data Grid {
  frame: Frame,
  has_labels: Bool,
  row_count: Int where 2 <= it <= 4,
  column_count: Int where 2 <= it <= 3,
}

const days: List<Text> = ["Mon", "Tue", "Wed", "Thu"]
const headings: List<Text> = ["In", "Out", "Paid?"]

// `printed` gives the text of a cell, by its row and its column.
fn Grid.drawn(self, printed: fn(Int, Int) -> Text) -> Text {
  rule = "+-------".repeat(@column_count + if @has_labels { 1 } else { 0 }) + "+\n"
  edge = if @frame is :boxed | :ruled { rule[..] } else { "" }
  var text = edge + @line("Day", headings[..@column_count])
  if @frame != :unruled {
    text.add(if @frame == :markdown { rule.replace("+", "|") } else { rule })
  }

  body = List.filled_by(@row_count, row => {
    @line(days[row], List.filled_by(@column_count, column => printed(row, column)))
  })

  text + body.join(if @frame == :ruled { rule[..] } else { "" }) + edge
}

fn Grid.line(self, label: Str, texts: [Text]) -> Text {
  cells = texts.map(text => "| {unicode.pad_end(text, 6)}").join("")
  if @has_labels { "| {label}   {cells}|\n" } else { "{cells}|\n" }
}

fn Grid.expect_empty_cells_asked(self, printed: fn(Int, Int) -> Text) {
  var expected = List<Text>()
  for row in 0..@row_count {
    for column, heading in headings[..@column_count] {
      if not printed(row, column).is_empty() { continue }

      expected.push(if @has_labels { "{days[row]}, {heading}" } else { "{heading}, row {row + 1}" })
    }
  }

  text = @drawn(printed)
  expect (text, Form(text).questions().map(question => question.label)) == (text, expected)
}

test "a value is a note, and every other cell is asked by its row and its heading" (
  grid: Grid,
  value: Value,
) {
  for row in 0..grid.row_count {
    // What's printed in a row's first cell is its label.
    for column in (if grid.has_labels { 0 } else { 1 })..grid.column_count {
      grid.expect_empty_cells_asked((r, c) => if (r, c) == (row, column) { value.text } else { "" })

      text = grid.drawn((r, c) => if (r, c) == (row, column) { value.text } else { "" })
      expect value.note.is_empty() or asked(text).contains("{value.note}]")
    }
  }
}

type Printed = [[Value?; 3]; 4]

test "any number of values leave the other cells their labels" (grid: Grid, printed: Printed) {
  // Words are only values among empty cells, so each column keeps one.
  Grid { ..grid, has_labels: true }.expect_empty_cells_asked((r, c) => {
    is_full = printed[..grid.row_count].all(row => row[c] is not none)
    if is_full and r == c % grid.row_count { "" } else { printed[r][c]?.text else "" }
  })
}

test "every empty cell is asked, whatever is printed in the others" (grid: Grid, printed: Printed) {
  // A row that's all long dashes would be a rule.
  text = grid
    .drawn((r, c) => printed[r][c]?.text else "")
    .replace("\n| ----- | -----", "\n| ----- | -    ")
  expect (text, Form(text).questions().sum(question => question.space.slots.size))
    == (text, text.count("|       "))
}

test "what's printed in the first column labels its row, and hides nothing" {
  expect asked("| Item | Paid? |\n|------|-------|\n| Pens |       |\n|      |       |")
    == "Pens, Paid?=7; Item, row 2=6; Paid?, row 2=7"
  expect asked(
    "| Name | Town |\n|------|------|\n|      |      |\n| Ann  | Bath |\n|      |      |"
  ) == "Name, row 1=6; Town, row 1=6; [Ann Bath]; Name, row 3=6; Town, row 3=6"
}

test "dashes in a column that has no empty cell aren't the edge of a frame" {
  expect asked("| Day | In | Out |\n| Mon | 9  |     |\n| Tue | -- |     |")
    == "[Day In 9]; Mon, Out=5; Tue, Out=5"
}

test "a table keeps its headings from a scale that's an empty line above its frame" {
  expect asked("""
    Poor     ( )    ( )    Great

    +-------+------+-----+
    |       | In   | Out |
    +-------+------+-----+
    | Mon   |      |     |
    """)
    == "Poor to Great=Poor/Great; Mon, In=6; Mon, Out=5"
}

test "a rule over a total doesn't make one tall row of those above it" {
  rule = "|------|-----|\n"
  expect asked("| Item | Qty |\n{rule}| Pens |     |\n|      |     |\n{rule}| Sum  |     |")
    == "Pens, Qty=5; Item, row 2=6; Qty, row 2=5; Sum, Qty=5"
}

test "a row's label may be outside the walls" {
  expect asked("Day | In | Out |\nMon | 9  |     |\nTue |    |     |")
    == "[Day 9]; Mon, Out=5; Tue, In=4; Tue, Out=5"
}

test "in a column with no empty cell, a number is a value and words are labels" {
  expect asked("| Day | In | Out |\n| Mon | 9  |     |") == "[Day In 9]; Mon, Out=5"
  expect asked("| Ref | Item | Qty |\n| A1  | Pens |     |") == "[Ref Item A1]; Pens, Qty=5"
}

test "headings outside the frame reach past a value" {
  expect asked("        In      Out\n| Mon | 09:00 |     |\n| Tue |       |     |")
    == "[09:00]; Mon, Out=5; Tue, In=7; Tue, Out=5"
}

test "a value doesn't part checkboxes from their row's label" {
  expect asked("""
    | Day | In | Paid | Late | Out | Why |
    | Mon | 9  | [ ]  | [ ]  | 5   |     |
    """)
    == "[Day In Out 9]; Mon=Paid/Late; [5]; Mon, Why=5"
}

test "a second row of labels or headings isn't taken for values" {
  rule = "+------+------+\n"
  empty = "|      |      |\n"
  expect asked(["| Name | Town |\n", empty, "| Age  | Job  |\n", empty].join(rule))
    == "Name=6; Town=6; Age=6; Job=6"
  expect asked("| Name | Town |\n| Ann  | Bath |\n{rule}| Age  | Job  |\n{empty}")
    .ends_with("Age=6; Job=6")
  expect asked("""
    | Day  | In   | Out  |
    +------+------+------+
    | Mon  |      |      |
    +------+------+------+
    | Item | Qty  | Cost |
    +------+------+------+
    | Pens |      |      |
    | Ink  |      |      |
    """)
    .ends_with("Pens, Qty=6; Pens, Cost=6; Ink, Qty=6; Ink, Cost=6")
}

test "a row of values may come just under headings of two rows" {
  expect asked("""
    | Day | Start | End  |
    |     | time  | time |
    +-----+-------+------+
    | Mon | off   | off  |
    | Tue |       |      |
    """)
    == "[Day]; [Mon off off]; Tue, Start time=7; Tue, End time=6"
}

test "values in labeled boxes aren't taken for a second row of headings" {
  expect asked("""
    | Name | Town | Zip |
    |      | Bath |     |
    +------+------+-----+
    | Age  | Job  | Pay |
    | 41   |      |     |
    """)
      .count("=")
    == 4
}

test "a tall cell is still one answer, between rules or after a prompt" {
  (top, rule) = ("| Item | Text |\n", "+------+------+\n")
  expect asked("{top}{rule}| Town |      |\n{rule}| Road |      |\n|      |      |")
    == "[Item]; Town, Text=6; Road, Text=6+6"
  expect asked("{top}{rule}| Why? |      |\n|      |      |") == "[Item]; Why? Text=6+6"
}

test "a value in a table's cell is a note, and hides no other cell" with scenarios {
  form = """
    | Day | In    | Out   |
    |-----|-------|-------|
    | Mon | 09:00 |       |
    | Tue |       | 16:00 |
    | Wed |       |       |

    """

  questions = """
    Note: Day

    Note: 09:00

    Question 1 of 4: Mon, Out
    Room: up to 7 characters.
    Answer 1:

    Question 2 of 4: Tue, In
    Room: up to 7 characters.
    Answer 2:

    Note: 16:00

    Question 3 of 4: Wed, In
    Room: up to 7 characters.
    Answer 3:

    Question 4 of 4: Wed, Out
    Room: up to 7 characters.
    Answer 4:
    """

  expect_asked(form, questions, code: "8c5e423bcf")

  expected = """
    | Day | In    | Out   |
    |-----|-------|-------|
    | Mon | 09:00 | 17:00 |
    | Tue | 08:30 | 16:00 |
    | Wed | 10:00 | 18:15 |

    """

  expect_filled(form, ["17:00", "08:30", "10:00", "18:15"], expected)
}
