// Draws tables whose headings take two rows.
import server/scenarios
import ./helpers { asked }
import ./main { expect_asked, expect_filled }

const days: List<Text> = ["Monday", "Tuesday"]

type Walls = open | underlined | framed

table Case    | upper: Str | lower: Str {
  capitalized | "Not"      | "Done"
  sentence    | "Not"      | "done"
  small       | "not"      | "done"
  capitals    | "NOT"      | "DONE"
}

table Filler | drawn: Str {
  line       | "______"
  date       | "__/__"
  checkbox   | "( )"
}

// The headings of three columns, of which at least one takes two rows.
data Tall {
  walls: Walls,
  case: Case,
  filler: Filler,
  has_upper_row: [Bool; 3] where it.has(true),
  corner_row: Int where 0 <= it <= 2,  // the last is for none
}

fn Tall.line(self, label: Str, cell: fn(Int) -> Text) -> Text {
  cells = ([Text(label)] + List.filled_by(3, at => cell(at))).map(text => text.pad_end(9))
  if @walls == :framed { "| {cells.join("| ")}|\n" } else { "{cells.join("")}\n" }
}

fn Tall.drawn(self) -> Text {
  corners = [0, 1].map(row => Text(if row == @corner_row { "Day" } else { "" }))
  rule = @line("-----", _ => "-----")
  @line(corners[0], at => if @has_upper_row[at] { @case.upper } else { "" })
    + @line(corners[1], at => "{@case.lower}{at}")
    + (if @walls == :open { "" } else { rule })
    + days.map(day => @line(day, _ => @filler.drawn)).join("")
}

test "a space is asked under the whole of its column's heading" (tall: Tall) {
  names = List.filled_by(3, at => {
    "{if tall.has_upper_row[at] { "{tall.case.upper} " } else { "" }}{tall.case.lower}{at}"
  })

  rows = days.map(day => if tall.filler == :checkbox {
    "{day}={names.join("/")}"
  } else {
    names.map(name => "{day}, {name}={if tall.filler == :date { "2+2" } else { "6" }}").join("; ")
  })

  note = if tall.corner_row < 2 { "[Day]; " } else { "" }
  expect (tall.drawn(), asked(tall.drawn())) == (tall.drawn(), note + rows.join("; "))
}

test "an upper row begins headings that have run together, or that a row leaves out" {
  expect asked("            Not\n     Passed Tested\nOil  ( )    ( )") == "Oil=Passed/Not Tested"
  expect asked("""
                         Not
         Passed  Failed  Tested
    Oil  ( )     ( )
    Gas  ( )     ( )     ( )
    """)
    == "Oil=Passed/Failed; Gas=Passed/Failed/Not Tested"
}

test "a table may mix checkboxes with blanks, or have a heading in its upper row alone" {
  expect asked("             Not     Next\n     Passed  Tested  Check\nOil  ( )     ( )     _____")
    == "Oil=Passed/Not Tested; Oil, Next Check=5"
  expect asked("     Start  End    Why\n     time   time\nMon  _____  _____  _____")
    == "Mon, Start time=5; Mon, End time=5; Mon, Why=5"
}

test "a title isn't the beginning of a heading" {
  (cells, questions) =
    each(("( )     ( )", "Oil=Good/Bad"), ("___     ___", "Oil, Good=3; Oil, Bad=3"))
  body = "        Good    Bad\nOil     {cells}"
  for title in [
    "Checks",
    "Daily checks",
    "        Daily checks",
    "             Car",
    "        Part A",
  ] {
    expect asked("{title}\n{body}") == "<{title.trim()}>; {questions}"
  }

  expect asked("Day checks      Not\n{body}")
    == "[Day checks]; {questions.replace("Bad", "Not Bad")}"
  expect asked("Checks\n{body.lower_ascii()}") == "[Checks]; {questions.lower_ascii()}"
  expect asked("Name:   ______\n        In ink\n{body}") == "Name (In ink)=6; {questions}"
  expect asked("        ______\n        Signed\n{body}") == "Signed=6; {questions}"
}

test "the heading of a column of checkboxes keeps its upper row" with scenarios {
  form = """
                           Not
                 Passed    Tested
    Brakes       ( )       ( )

               Strongly                         Strongly
               Agree      Agree      Disagree   Disagree
    Fair pay   ( )        ( )        ( )        ( )

    """

  questions = """
    Question 1 of 2: Brakes
    Room: 2 checkboxes. Type the number or name of each one to tick, with commas between.
    Choice 1: Passed
    Choice 2: Not Tested
    Answer 1:

    Question 2 of 2: Fair pay
    Room: 4 checkboxes. Type the number or name of each one to tick, with commas between.
    Choice 1: Strongly Agree
    Choice 2: Agree
    Choice 3: Disagree
    Choice 4: Strongly Disagree
    Answer 2:
    """

  expect_asked(form, questions, code: "98f9f49f5f")

  expected = """
                           Not
                 Passed    Tested
    Brakes       ( )       (X)

               Strongly                         Strongly
               Agree      Agree      Disagree   Disagree
    Fair pay   ( )        (X)        ( )        ( )

    """

  expect_filled(form, ["not tested", "Agree"], expected)
}

test "the heading of a column of blanks keeps its upper row" with scenarios {
  form = """
    Day    Start    End
           time     time
    Mon    _____    _____
    Tue    _____    _____

    """

  questions = """
    Note: Day

    Question 1 of 4: Mon, Start time
    Room: up to 5 characters.
    Answer 1:

    Question 2 of 4: Mon, End time
    Room: up to 5 characters.
    Answer 2:

    Question 3 of 4: Tue, Start time
    Room: up to 5 characters.
    Answer 3:

    Question 4 of 4: Tue, End time
    Room: up to 5 characters.
    Answer 4:
    """

  expect_asked(form, questions, code: "1ab325ab47")
}
