import server/scenarios
import ./filling { Rejected, Rejections }
import ./form { Form }
import ./helpers { filled }
import ./main { expect_asked, expect_filled }
import ./room

test filled {
  "ID [_][_]-[_]", ["12-3"]                  => "ID [1][2]-[3]"
  "Date __/__/____", ["7/01/2027"]           => "Date 7_/01/2027"
  "Date ../../....", ["07 / 01 / 27"]        => "Date 07/01/27.."
  "Date __ / __ / 20__", ["07/01/2027"]      => "Date 07 / 01 / 2027"
  "Date |_|_|-|_|_|", ["07-01"]              => "Date |0|7|-|0|1|"
  "Phone (___) ___-____", ["(555) 010-0199"] => "Phone (555) 010-0199"
  "Phone (   ) ___-____", ["555-010-0199"]   => "Phone (555) 010-0199"
  "Fee $__________.__", ["-1,250.50"]        => "Fee $____-1,250.50"
  "Card [_][_] [_][_] [_][_]", ["12 3"]      => "Card [1][2] [3][_] [_][_]"
}

test "an amount with no dot isn't spread over the dollars and the cents" {
  expect filled("Fee $___.__", ["12500"]) fails Rejections {
    all: [Rejected { question: 0, misfit: :missing_parts }],
  }
}

test "a part that's too long is named" {
  expect filled("Date __/__/__", ["07/01/2027"]) fails Rejections {
    all: [Rejected { question: 0, misfit: :part_too_long(3) }],
  }
}

test "the room spells out the separators" {
  expect room.describe(Form("Time __:[_][_]").questions()[0].space)
    == "2 parts, typed as up to 2 characters, a colon, up to 2 characters"
}

test "long blanks with a dash between them are separate answers" {
  expect Form("Away __________ - __________").questions().size == 2
}

test "rows of boxes that share a wall are separate answers" {
  expect Form("| | |_|_|").questions().size == 2
}

type Punctuation = Separator where it is :slash | :century | :dash | :dot | :colon

// A part, the separator before it, and how many of its characters are left unused.
data Drawn {
  separator: Punctuation,
  is_boxes: Bool,
  width: Int where 3 <= it <= 6,
  spare: Int where 0 <= it <= 3,
}

type Pattern = List<Drawn> where 2 <= it.size <= 4

fn Drawn.holding(self, piece: Str) -> Text {
  line = piece.pad_end(@width, '_')
  if @is_boxes { line.chars.map(char => "[{char}]").join("") } else { line }
}

test "pieces that fit are accepted, and each goes in its own part" (
  pattern: Pattern,
  is_spaced: Bool,
) {
  var form = "Code ", expected = "Code ", answer = ""
  for at, part in pattern {
    before = if at == 0 { "" } else { part.separator.text }
    piece = "{at + 1}abcde".first_bytes(part.width - part.spare)
    form.add("{before} {part.holding("")}")
    is_amount = at == 0 and pattern is [_, second] and second.separator == :dot
    expected.add(
      "{before} {part.holding(if is_amount { piece.pad_start(part.width, '_') } else { piece })}"
    )
    answer.add(if is_spaced { " {before} {piece}" } else { "{before}{piece}" })
  }

  expect filled(form, [answer]) == expected
}

test "the last piece keeps any separators that are left over" {
  expect filled("Ref ___-______", ["A1-B2-C"]) == "Ref A1_-B2-C__"
}

// How one character's room is drawn, and what's around the whole of a blank.
table Room | opener: Str | before: Str | filler: Str | after: Str | closer: Str {
  line     | ""          | ""          | "_"         | ""         | ""
  brackets | "["         | ""          | " "         | ""         | "]"
  boxes    | ""          | "["         | "_"         | "]"        | ""
  comb     | "|"         | ""          | "_"         | "|"        | ""
}

// Draws room for as many characters as a text has. A tilde is one that's left empty.
fn Room.holding(self, text: Str) -> Text {
  cells = text.chars.map(char => "{@before}{if char == '~' { @filler } else { "{char}" }}{@after}")
  "{@opener}{cells.join("")}{@closer}"
}

data Amount { width: Int where 4 <= it <= 8, length: Int where 1 <= it <= 8 }
type Amounts = List<Amount> where 1 <= it.size <= 3

test "no room is left between the digits of an amount and its point" (amounts: Amounts) {
  (style, has_cents, label) = (each(Room.all), each(true, false), each("Fee: $", "Fee:", "Fee "))
  var form = "", expected = "", answers = List<Text>()
  for amount in amounts {
    whole = "12345678".first_bytes(min(amount.length, amount.width))
    (cents, filled_cents) = if has_cents {
      (style.holding("~~~~"), style.holding("5~~~"))
    } else {
      ("00", "00")
    }

    form.add("{label}{style.holding("~".repeat(amount.width))}.{cents}\n")
    expected.add("{label}{style.holding(whole.pad_start(amount.width, '~'))}.{filled_cents}\n")
    answers.push(if has_cents { "{whole}.5" } else { whole })
  }

  expect filled(form, answers) == expected
}

test "only what leads up to a decimal point ends at the right" {
  (form, answer, expected) = each(
    ("Fee ____ . __", "1.5", "Fee ___1 . 5_"),
    ("Fee ____.__", ".5", "Fee ____.5_"),
    ("Fee [__][__][__].[__][__]", "山1.5", "Fee [__][山][1_].[5_][__]"),
    ("Fee | | | |.| | |", "1.5", "Fee | | |1|.|5| |"),
    ("Fee ____.00\n    _______", "1\n2", "Fee ___1.00\n    2______"),
    ("Day __.__.2027", "7.1", "Day _7.1_.2027"),
    ("Day __.__.____", "7.1.27", "Day 7_.1_.27__"),
    ("Ref ___-___.00", "1-2", "Ref 1__-2__.00"),
    ("Age ____. Thanks", "1", "Age 1___. Thanks"),
    ("Fee ____ .00", "1", "Fee 1___ .00"),
    ("Fee ____,00", "1", "Fee 1___,00"),
  )

  expect filled(form, [answer]) == expected
}

test "each line of an answer ends at its own decimal point" {
  expect filled("Fee ____.00  A: __\n    ____.00  B: __", ["1\n2", "", ""])
    == "Fee ___1.00  A: __\n    ___2.00  B: __"
}

test "an amount that's too long for the boxes before its point is reported" {
  expect filled("Fee [_][_].00", ["123"]) fails Rejections {
    all: [Rejected { question: 0, misfit: :too_long(3) }],
  }
}

test "an amount is written up against its decimal point" with scenarios {
  form =
    "Fare: $________.__\n\nHotel: $[_][_][_][_].[_][_]\n\nAdvance: $______.00\n\nDate: __.__.____\n"

  expect_filled(
    form,
    ["12.50", "98.5", "200", "7.1.2027"],
    "Fare: $______12.50\n\nHotel: $[_][_][9][8].[5][_]\n\nAdvance: $___200.00\n\nDate: 7_.1_.2027\n",
  )

  questions = """
    Question 1 of 4: Fare: $
    Room: 2 parts, typed as up to 8 characters, a dot, up to 2 characters.
    Answer 1:

    Question 2 of 4: Hotel: $
    Room: 2 parts, typed as up to 4 characters, a dot, up to 2 characters.
    Answer 2:

    Question 3 of 4: Advance: $ (.00)
    Room: up to 6 characters.
    Answer 3:

    Question 4 of 4: Date
    Room: 3 parts, typed as up to 2 characters, a dot, up to 2 characters, a dot, up to 4 characters.
    Answer 4:
    """

  expect_asked(form, questions, code: "9198f25d43")
}
