// Draws rows of labeled fields, some of which are as small as a checkbox.
import server/scenarios
import ./form { Form }
import ./helpers { filled }
import ./main { expect_asked, expect_filled }
import ./room

table Field  | drawn: Str | room: Str                          | answer: Str | written: Str {
  underlined | "[_]"      | "up to 1 character"                | "N"         | "[N]"
  two_wide   | "[  ]"     | "up to 2 characters"               | "42"        | "[42]"
  three_wide | "[   ]"    | "up to 3 characters"               | "no"        | "[no ]"
  underscore | "_"        | "up to 1 character"                | "y"         | "y"
  four_wide  | "[    ]"   | "up to 4 characters"               | "Ann"       | "[Ann ]"
  line       | "_____"    | "up to 5 characters"               | "Silva"     | "Silva"
  boxes      | "[_][_]"   | "up to 2 characters, one to a box" | "42"        | "[4][2]"
}

table Wording   | text: Str {
  initials      | "MI"
  words         | "Age last May"
  with_aside    | "Age (years)"
  ending_in_no  | "Room No"
  ending_in_yes | "If yes"
  wide          | "名"
}

data Labeled {
  wording: Wording,
  field: Field,
  before: Int where 0 <= it <= 3,
  after: Int where 1 <= it <= 3,
}

type Row = List<Labeled> where 1 <= it.size <= 4

fn drawn(row: Row, frame: Str, space: fn(Field) -> Text) -> Text {
  frame
    + row
      .map(one => {
        " {one.wording.text}:{" ".repeat(one.before)}{space(one.field)}{" ".repeat(one.after - 1)}{frame}"
      })
      .join("")
}

test "each labeled space takes text in all of its room, however small it is" (row: Row) {
  frame = each("", " |", " │")
  text = drawn(row, frame, field => field.drawn)
  stated = Form(text).questions().map(own => "{own.label}: {room.describe(own.space)}")
  expect (text, stated) == (text, row.map(one => "{one.wording.text}: {one.field.room}"))
  expect filled(text, row.map(one => Text(one.field.answer)))
    == drawn(row, frame, field => field.written)
}

// Shows each space of a form as a B if it's a blank, or a C if it's a checkbox.
fn kinds(text: Str) -> Text {
  Form(text)
    .questions()
    .map(question => match question.space.kind {
      :choices(choices) => "C".repeat(choices.size)
      else => "B"
    })
    .join("")
}

test kinds {
  "Approved: [ ]"                                 => "C"
  "Approved: (_)"                                 => "C"
  "Approved? [_]"                                 => "C"
  "Approved [_]"                                  => "C"
  ": [_]"                                         => "C"
  "| Approved: | [_] |"                           => "C"
  "Age: [   ] years"                              => "C"
  "Shift: [_] Day  [_] Night"                     => "CC"
  "Shift: [_] Day  Hours: ___"                    => "CB"
  "Shift: [_] Day [_] Other: ___"                 => "CCB"
  "Shift: [   ] Day [ X ] Other: ___"             => "CCB"
  "Start: [_] 9:00  [_] 10:00"                    => "CC"
  "Smoker: [_]  [_]"                              => "CC"
  "Smoker: [_] |_|_|"                             => "CB"
  "Yes: [_]  No: [_]"                             => "CC"
  "YES : [   ]\nNO  : [   ]"                      => "CC"
  "Married? Yes: [_]\n         No:  [_]"          => "CC"
  "Married:  Yes: [  ]  No: [  ]"                 => "CC"
  "Married Yes: [_] No: [_]"                      => "CC"
  "Married No: [_] Yes: [_]"                      => "CC"
  "Yes: [ X ] No: [   ]"                          => "CC"
  "Yes/No: [_]"                                   => "B"
  "Married?: [_]"                                 => "B"
  "MI   : [_]  Name   : ____"                     => "BB"
  "MI:\t[_]\tFee: $____"                          => "BB"
  "姓：[_]  名：[_]"                              => "BB"
  "Age: [   ]  Title: Mr [ ] Mrs [ ]"             => "BCC"
  "Age: [   ]  Mark one (X): ( ) Tea  ( ) Coffee" => "BCC"
  "Age: [   ]\nSex: [ X ]"                        => "B"
  "Yes: _  No: _"                                 => "BB"
  "Grade _"                                       => ""
  "Grade: _ of 5"                                 => ""
  "Key: _id: 5"                                   => ""
}

test "a small blank's label isn't the name of the checkbox before it" {
  expect filled("Yes: [_] No: [_] N/A: [_]", ["no", ""]) == "Yes: [_] No: [X] N/A: [_]"
  expect filled("Smoker: [ ] Driver: [ ] Age: [   ]", ["driver", ""])
    == "Smoker: [ ] Driver: [X] Age: [   ]"
}

type Count = Int where 1 <= it <= 3
type Gap = Int where 1 <= it <= 3

test "a small blank at the end of a row leaves each name with its own box" (
  count: Count,
  gap: Gap,
) {
  field = each(Field.underlined, Field.two_wide, Field.three_wide, Field.underscore)
  (prompt, is_name_first, end) =
    each(("", true, ":"), ("Job: ", true, ""), ("Job: ", false, ""), ("Job  ", false, ""))
  names =
    ["Smoker", "Driver", "Carer"].first_items(if is_name_first { count } else { max(count, 2) })
  for pick in names {
    forms = ["[ ]", "[X]"].map(picked => {
      choices = names.map(name => {
        box = if name == pick { picked } else { "[ ]" }
        if is_name_first { "{name}{end} {box}" } else { "{box} {name}" }
      })

      last = if is_name_first { "Age: {field.drawn}" } else { "[ ] Other: {field.drawn}" }
      prompt + (choices + [last]).join(" ".repeat(gap))
    })

    expect filled(forms[0], [pick, ""]) == forms[1]
  }
}

test "a small blank that's exactly under a table's blank is its next row, as any blank is" {
  text = "      In     Out\nMon   _____  _____\n\nAge:  " + each("[   ]", "_____")
  expect Form(text).questions()[2].label == "Age, In"
}

test "a small space after a label takes text" with scenarios {
  form = """
    First name: __________  MI: [_]  Last name: __________

    Age: [   ]  Grade: _

    Approved: [ ]

    Shift: [_] Day  [_] Night

    """

  expect_filled(form, ["Ana", "N", "Silva", "42", "B", "yes", "night"], """
    First name: Ana_______  MI: [N]  Last name: Silva_____

    Age: [42 ]  Grade: B

    Approved: [X]

    Shift: [_] Day  [X] Night

    """)

  questions = """
    Question 1 of 7: First name
    Room: up to 10 characters.
    Answer 1:

    Question 2 of 7: MI
    Room: up to 1 character.
    Answer 2:

    Question 3 of 7: Last name
    Room: up to 10 characters.
    Answer 3:

    Question 4 of 7: Age
    Room: up to 3 characters.
    Answer 4:

    Question 5 of 7: Grade
    Room: up to 1 character.
    Answer 5:

    Question 6 of 7: Approved
    Room: one checkbox. Type yes or no.
    Answer 6:

    Question 7 of 7: Shift
    Room: 2 checkboxes. Type the number or name of each one to tick, with commas between.
    Choice 1: Day
    Choice 2: Night
    Answer 7:
    """

  expect_asked(form, questions, code: "75c180795e")
}
