import server/scenarios
import ./filling
import ./form { Form }
import ./helpers { filled }
import ./main { expect_asked, expect_code, expect_in_capitals }
import ./sheet { Span }

fn in_capitals(text: Str, typed: [Text]) -> Text {
  filled(text, of_answers(Form(text).questions(), typed))
}

test "every alphabet gets its ordinary capitals, with no rules for a language" {
  expect of_text("Zoë Zoe\u{308} Strauß Иван") == "ZOË ZOE\u{308} STRAUSS ИВАН"
  expect of_text("ann.reid@example.org") == "ANN.REID@EXAMPLE.ORG"
  expect of_text("iı Οδός ǆ Oﬃce") == "II ΟΔΌΣ Ǆ OFFICE"
}

test "what has no capital stays as typed, and so does the micro sign" {
  expect of_text("12, 名前!\t½\n👩🏽") == "12, 名前!\t½\n👩🏽"
  expect of_text("\u{b5}50 \u{b5}\u{b5}g\u{b5}") == "\u{b5}50 \u{b5}\u{b5}G\u{b5}"
  expect of_text("\u{3bc}") == "\u{39c}"
}

test "capitals are wrapped and placed as if they'd been typed" {
  expect in_capitals("Road: ________\n________", ["Große 12"]) == "Road: GROSSE__\n12______"
  expect in_capitals("Name [_][_][_][_][_]", ["Maß"]) == "Name [M][A][S][S][_]"
  expect in_capitals("Name:_______", ["Strauß"]) == "Name:STRAUSS"
  expect in_capitals("Ref ____/___", ["aß/b"]) == "Ref ASS_/B__"
}

test "a choice is picked by what was typed, even if another has the same capitals" {
  expect in_capitals("Town: [ ] kır  [ ] kir", ["kır"]) == "Town: [X] kır  [ ] kir"
  expect in_capitals("Circle one:  kır / kir", ["kır"]) == "Circle one: (kır)/ kir"
  expect in_capitals("[ ] hayır", ["hayır"]) == "[X] hayır"
}

test "an answer that keeps to its room goes in, even if its usual capitals are too wide" {
  expect in_capitals("Name: _______", ["Strauß"]) == "Name: STRAUSS"
  expect in_capitals("Name: ______", ["Strauß"]) == "Name: STRAUẞ"
  expect in_capitals("Name [_][_][_]", ["Maß"]) == "Name [M][A][ẞ]"
  expect in_capitals("Ref __/___", ["aß/b"]) == "Ref Aẞ/B__"
  expect in_capitals("Road: _____\n      ______", ["Große Straße"]) == "Road: GROẞE\n      STRAẞE"
  expect in_capitals("Dept: ________", ["oﬃce ǰ \u{b5}"]) == "Dept: OﬃCE J\u{30c} \u{b5}"

  // Only the capital makes a wide emoji with the character after it.
  expect in_capitals("Line: __", ["ⓜ\u{fe0f}1"]) == "Line: ⓜ\u{fe0f}1"
}

test "an answer that's too long in any case is reported as it was typed" {
  expect in_capitals("Name: _____", ["Strauß"]) fails filling.Rejections {
    all: [filling.Rejected { question: 0, misfit: :too_long(6) }],
  }
}

test "every letter's capital goes in the room that the letter takes, unless it's wider" {
  for code in u32(0x21)..0x20000 {
    char = Char.of(code) else continue
    if of_text("{char}") == "{char}" { continue }

    typed = "a{char}"
    width = unicode.display_width(typed)
    space = spaces.line(Span { row: 0, start: 0, end: width })
    written = of_answer(space, typed)
    expect (typed, fits(space, written), written[0]) == (typed, true, 'A')
    expect written == of_text(typed) or unicode.display_width(of_text(typed)) > width
  }
}

test "a Greek mu stays small before a Latin letter, but not in a Greek word" {
  expect in_capitals("Dose: ________", ["50 \u{3bc}g"]) == "Dose: 50 \u{3bc}G___"
  expect in_capitals("Town: ________", ["Λαμία"]) == "Town: ΛΑΜΊΑ___"
}

test "either sign for micro is kept in any unit, and isn't reported, however tight the room is" {
  (micro, width) = (each("\u{b5}", "\u{3bc}"), each(8, 12))
  for (unit, capital) in [("g", "G"), ("L", "L"), ("m", "M"), ("å", "Å")] {
    space = spaces.line(Span { row: 0, start: 0, end: width })
    written = of_answer(space, "ﬁ 5{micro}{unit} μη")
    expect written == "{if width == 8 { "ﬁ" } else { "FI" }} 5{micro}{capital} ΜΗ"
    expect left_small(space, written) == (if width == 8 { "ﬁ" } else { "" }).char_list()
  }
}

test "capitals go in boxes, in the parts of a date and in a table's cells" with scenarios {
  form = """
    Postcode: |_|_|_|_|_|_|_|

    Start date: __/___/____

    +----------+----------+
    | Item     | Colour   |
    +----------+----------+
    | Laptop   |          |
    +----------+----------+

    """

  expect_code(form, "490e3a5256")

  expect_in_capitals(form, ["ls14ab", "18/jan/2027", "grey"], """
    Postcode: |L|S|1|4|A|B|_|

    Start date: 18/JAN/2027

    +----------+----------+
    | Item     | Colour   |
    +----------+----------+
    | Laptop   | GREY     |
    +----------+----------+

    """)
}

test "capitals go after open labels, and leave ticks and circled words alone" with scenarios {
  form = """
    Shift:  [x] day  [ ] night

    Leave:  [ ] Annual  [ ] Sick

    Driver?  Yes / No
    Smoker? Y/N
    Job title:

    """

  expect_code(form, "95bd9136f6")

  expect_in_capitals(form, ["", "sick", "yes", "n", "clerk"], """
    Shift:  [x] day  [ ] night

    Leave:  [ ] Annual  [X] Sick

    Driver? (Yes)/ No
    Smoker? Y/N N
    Job title: CLERK

    """)
}

test "capitals are written in every alphabet, but not for the micro sign" with scenarios {
  form = """
    Name: ____________________
    Contact: ____________
    Medicine: ____________________

    """

  expect_code(form, "791cfd8032")

  expect_in_capitals(form, ["Zoë Strauß", "Иван 名前", "thyroxine 50 µg"], """
    Name: ZOË STRAUSS_________
    Contact: ИВАН 名前___
    Medicine: THYROXINE 50 µG_____

    """)
}

test "capitals keep a mu before a Latin letter, beside cents and a wrapped name" with scenarios {
  form = """
    Dose: ________

    Town: ________

    Fee ____.00

    Name: _____
          _____

    """

  questions = """
    Question 1 of 4: Dose
    Room: up to 8 characters.
    Answer 1:

    Question 2 of 4: Town
    Room: up to 8 characters.
    Answer 2:

    Question 3 of 4: Fee (.00)
    Room: up to 4 characters.
    Answer 3:

    Question 4 of 4: Name
    Room: 2 lines of up to 5 characters.
    Answer 4:
    """

  expect_asked(form, questions, code: "73bbe1dad8")

  expected = """
    Dose: 50 μG___

    Town: ΛΑΜΊΑ___

    Fee __12.00

    Name: ABC__
          名前_

    """

  expect_in_capitals(form, ["50 \u{3bc}g", "Λαμία", "12", "abc 名前"], expected)
}
