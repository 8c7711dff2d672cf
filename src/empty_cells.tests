import ./form { Form }
import ./helpers { asked }

test "the empty cells of a table are blanks, apart from its corner" {
  expect asked("""
    +-----+------+-----+
    |     | In   | Out |
    +-----+------+-----+
    | Mon |      |     |
    +-----+------+-----+
    | Tue |      |     |
    +-----+------+-----+
    """)
    == "Mon, In=6; Mon, Out=5; Tue, In=6; Tue, Out=5"
  expect asked("| Y | N |\n|---|---|\n|   |   |\n|   |   |")
    == "Y, row 1=3; N, row 1=3; Y, row 2=3; N, row 2=3"
}

test "a box may have its label inside it, above the answer or before it" {
  expect asked("""
    ┌───────────┬───────────┐
    │ Name      │ Town      │
    │           │           │
    ├───────────┼───────────┤
    │ Age:      │ Job:      │
    └───────────┴───────────┘
    """)
    == "Name=11; Town=11; Age=5; Job=5"
}

test "a tall box is several lines" {
  expect asked("Notes\n+-----+\n|     |\n|     |\n+-----+") == "Notes=5+5"
  expect asked("| Address |     |\n|         |     |\n| Town    |     |") == "Address=5+5; Town=5"
}

test "narrow cells are character boxes, and the room between two rows of them is nothing" {
  expect asked("PIN      Code\n+-+-+    +-+-+\n| | |    | | |\n+-+-+    +-+-+")
    == "PIN=1+1; Code=1+1"
  expect asked("| PIN |_|_|      |") == "PIN=1+1"
}

test "the padding of a frame isn't a blank" {
  expect asked("""
    +------------+
    |            |
    |   LEAVE    |
    |            |
    +------------+
    | You:       |
    | Name: ____ |
    |            |
    +------------+
    """)
    == "<LEAVE>; <You>; Name=4"
}

test "empty rows under a prompt are for its answer, even in a frame that has drawn blanks" {
  expect asked("""
    | Name: ____ |
    |            |
    | Notes:     |
    |            |
    |            |
    """)
    == "Name=4; Notes=12+12"
}

test "a cell with only a currency sign or a checkbox is named by its column" {
  text = "| Cost  | Paid |\n|-------|------|\n| $     | [ ]  |\n| $     | [ ]  |"
  expect asked(text) == "Cost, row 1 ($)=5; Paid, row 1=; Cost, row 2 ($)=5; Paid, row 2="
  expect Form(text).questions().map(question => question.space.slots.map(slot => slot.width()))
    == [[5], [1], [5], [1]]
}
