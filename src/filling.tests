import server/scenarios
import ./form { Form }
import ./helpers { filled }
import ./main { expect_asked, expect_filled }
import ./spaces

test "answers go at the start of their blanks, and a skipped blank is left as it was" {
  expect filled("\u{feff}Name:\t________ Age ... ___  \r\nTown [      ]", ["Zoë 林", "", "Bath"])
    == "\u{feff}Name:\tZoë 林__ Age ... ___  \r\nTown [Bath  ]"
}

test "an answer keeps clear of its label if there's room to" {
  expect filled("Name:____ Town____ 20___", ["Ann", "Bath", "27"]) == "Name:_Ann TownBath 2027_"
}

test "a number on dots follows neither a dot nor a digit, unless it needs the whole line" {
  label = each("", "Dose", "Dose:", "Dose: ", "Line 1", "Line １", "Line ٣", "No.", "|", "$", "量")
  for line in ["........", ". . . . .", "………", "… . . ..00", ". . . . ..00"] {
    width = Form(label + line).questions()[0].space.slots[0].width()
    for size in 1..=width {
      answer = "5".repeat(size)
      after = filled(label + line, [answer])
      expect after.contains(answer) and widths(after) == widths(label + line)

      is_misread = after.cut('5').0.chars.last() is some('.' | '…' | '1' | '１' | '٣')
      expect (after, is_misread and size < width) == (after, false)
    }
  }
}

test "each part or line of an answer on dots gets its space, unless nothing is written there" {
  expect filled("Born:../../....", ["1/2/99"]) == "Born: 1/2./99.."
  expect filled("Road:......\n    |......", ["Elm Road"]) == "Road: Elm..\n    | Road."
  expect filled("Road:......\n    |......", ["Elm"]) == "Road: Elm..\n    |......"
}

test "every answer that doesn't fit is reported" {
  expect filled("A: __ B: __ C: __", ["one", "2", "three"]) fails Rejections {
    all: [
      Rejected { question: 0, misfit: :too_long(3) },
      Rejected { question: 2, misfit: :too_long(5) },
    ],
  }
}

test "each character goes in a box of its own" {
  expect filled("ID [_][_][_][_]  Zip |__|__|__|", ["A é", "山1"])
    == "ID [A][ ][é][_]  Zip |山|_1|__|"
  expect filled("ID [_][_]", ["123"]) fails Rejections {
    all: [Rejected { question: 0, misfit: :too_long(3) }],
  }

  expect filled("ID [_][_]", ["山"]) fails Rejections {
    all: [Rejected { question: 0, misfit: :too_wide_for_a_box }],
  }
}

test "a checkbox is ticked or cleared in its own style" {
  form = "A: [ ]  B  [   ]  C: ☐  D: ○  E: []  F: [x]  G: [x]  H: |_|"
  expect filled(form, [""]) == form
  expect filled(form, ["A, B, C, D, E, G, H"])
    == "A: [X]  B  [ X ]  C: ☒  D: ●  E: X   F: [ ]  G: [x]  H: |X|"
}

table Piece    | text: Str {
  letter       | "a"
  space        | " "
  tab          | "\t"
  newline      | "\n"
  carriage     | "\r"
  slash        | "/"
  wide         | "名"
  accent       | "\u{301}"
  vowel_sign   | "\u{93e}"
  hangul_vowel | "\u{1161}"
  emoji        | "👩"
  skin_tone    | "🏽"
  joiner       | "\u{200d}"
  heart        | "❤"
  emoji_style  | "\u{fe0f}"
  flag_half    | "\u{1f1ec}"
  number_sign  | "\u{600}"
  next_line    | "\u{2028}"
}

type Pieces = List<Piece> where it.size <= 6

// The columns that each row of a text takes on a screen.
fn widths(text: Str) -> List<Int> { text.split('\n').map(line => unicode.display_width(line)) }

test "whatever is typed, it's refused or every row stays as wide on the screen" (pieces: Pieces) {
  answer = pieces.map(piece => piece.text).join("")
  for form in [
    "A: ______|\n   ______|",
    "A:_____|",
    "A [__][__][__]|",
    "A ____/____|",
    "1______|",
  ] {
    after = filled(form, [answer]) catch _ { continue }
    expect (answer, after, widths(after)) == (answer, after, widths(form))
  }
}

// Writes each answer in a slot of the first row, given by its first column and its end.
fn written_in(text: Str, answers: [(Size, Size, Text)]) -> Text {
  questions = answers.map(((start, end, _)) => {
    at = Span { row: 0, start, end }
    Question { at, label: "", space: spaces.line(at) }
  })

  fill(Sheet(text), questions, answers.map(answer => answer.2)).text()
}

test "a row grows only as far as the last character that's written on it" {
  expect written_in("A:\r\nB:", [(3, 20, "Ann")]) == "A: Ann\r\nB:"
  expect written_in("A:", [(3, 20, "山田  ")]) == "A: 山田"
  expect written_in("A:        \n", [(3, 20, "Ann")]) == "A: Ann    \n"
  expect written_in("A:\n", [(3, 20, each("", " "))]) == "A:\n"
}

test "only the tabs that are written on become spaces" {
  expect written_in("A:\t\tB:\t", [(3, 14, "Ann"), (19, 40, "")]) == "A: Ann  \tB:\t"
  expect written_in("A:\t\tB:\t", [(3, 14, ""), (19, 40, "Lee")]) == "A:\t\tB: Lee  "
  expect written_in("A:\t\tB:", [(3, 14, "Ann Lee")]) == "A: Ann Lee      B:"
  expect written_in("A:\tB", [(3, 5, "山"), (6, 7, "y")]) == "A: 山 y B"
  expect written_in("A:\u{3000}\u{3000}\u{3000}B", [(3, 7, "ab")]) == "A: ab \u{3000}B"
}

test "an answer that begins late on dots has a space before it" with scenarios {
  form = """
    Dose:........ mg
    Hours worked........
    Line 1........
    Name:..........
    Code:....
    Age: ......
    Room:______

    """

  questions = """
    Question 1 of 7: Dose (blank) mg
    Room: up to 8 characters.
    Answer 1:

    Question 2 of 7: Hours worked
    Room: up to 8 characters.
    Answer 2:

    Question 3 of 7: Line 1
    Room: up to 8 characters.
    Answer 3:

    Question 4 of 7: Name
    Room: up to 10 characters.
    Answer 4:

    Question 5 of 7: Code
    Room: up to 4 characters.
    Answer 5:

    Question 6 of 7: Age
    Room: up to 6 characters.
    Answer 6:

    Question 7 of 7: Room
    Room: up to 6 characters.
    Answer 7:
    """

  expect_asked(form, questions, code: "e5a015c55b")

  expected = """
    Dose: 5...... mg
    Hours worked 75.....
    Line 1 5......
    Name: Ann......
    Code:1234
    Age: 41....
    Room:_12___

    """

  expect_filled(form, ["5", "75", "5", "Ann", "1234", "41", "12"], expected)
}
