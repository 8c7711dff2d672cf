// Draws rows of labeled fields, some of which are as small as a checkbox.
import ./filling
import ./form { Form }
import ./room

table Field  | drawn: Str | room: Str                          | answer: Str | written: Str {
  underlined | "[_]"      | "up to 1 character"                | "N"         | "[N]"
  two_wide   | "[  ]"     | "up to 2 characters"               | "42"        | "[42]"
  three_wide | "[   ]"    | "up to 3 characters"               | "no"        | "[no ]"
  underscore | "_"        | "up to 1 character"                | "y"         | "y"
  four_wide  | "[    ]"   | "up to 4 characters"               | "Ann"       | "[Ann ]"
  line       | "_____"    | "up to 5 characters"               | "Silva"     | "Silva"
  boxes      | "[_][_]"   | "up to 2 characters, one to a box" | "42"        | "[4][2]"
}

table Wording   | text: Str {
  initials      | "MI"
  words         | "Age last May"
  with_aside    | "Age (years)"
  ending_in_no  | "Room No"
  ending_in_yes | "If yes"
  wide          | "名"
}

data Labeled {
  wording: Wording,
  field: Field,
  before: Int where 0 <= it <= 3,
  after: Int where 1 <= it <= 3,
}

type Row = List<Labeled> where 1 <= it.size <= 4

fn drawn(row: Row, frame: Str, space: fn(Field) -> Text) -> Text {
  frame
    + row
      .map(one => {
        " {one.wording.text}:{" ".repeat(one.before)}{space(one.field)}{" ".repeat(one.after - 1)}{frame}"
      })
      .join("")
}

// Shows each question as its label and its room.
fn asked(text: Str) -> List<Text> {
  Form(text).questions().map(question => "{question.label}: {room.describe(question.space)}")
}

test "each labeled space takes text in all of its room, however small it is" (row: Row) {
  frame = each("", " |", " │")
  text = drawn(row, frame, field => field.drawn)
  expect (text, asked(text)) == (text, row.map(one => "{one.wording.text}: {one.field.room}"))

  form = Form(text)
  filled = filling.fill(form.sheet, form.questions(), row.map(one => Text(one.field.answer)))
  expect filled.text() == drawn(row, frame, field => field.written)
}
