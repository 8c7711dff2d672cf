import ./filling
import ./form { Form }

fn filled(text: Str, typed: [Text]) -> Text {
  form = Form(text)
  questions = form.questions()
  filling.fill(form.sheet, questions, of_answers(questions, typed)).text()
}

test "every alphabet gets its ordinary capitals, with no rules for a language" {
  expect of_text("Zoë Zoe\u{308} Strauß Иван") == "ZOË ZOE\u{308} STRAUSS ИВАН"
  expect of_text("ann.reid@example.org") == "ANN.REID@EXAMPLE.ORG"
  expect of_text("iı Οδός ǆ Oﬃce") == "II ΟΔΌΣ Ǆ OFFICE"
}

test "what has no capital stays as typed, and so does the micro sign" {
  expect of_text("12, 名前!\t½\n👩🏽") == "12, 名前!\t½\n👩🏽"
  expect of_text("\u{b5}50 \u{b5}\u{b5}g\u{b5}") == "\u{b5}50 \u{b5}\u{b5}G\u{b5}"
  expect of_text("\u{3bc}") == "\u{39c}"
}

test "capitals are wrapped and placed as if they'd been typed" {
  expect filled("Road: ________\n________", ["Große 12"]) == "Road: GROSSE__\n12______"
  expect filled("Name [_][_][_][_][_]", ["Maß"]) == "Name [M][A][S][S][_]"
  expect filled("Name:_______", ["Strauß"]) == "Name:STRAUSS"
  expect filled("Ref ____/___", ["aß/b"]) == "Ref ASS_/B__"
}

test "a choice is picked by what was typed, even if another has the same capitals" {
  expect filled("Town: [ ] kır  [ ] kir", ["kır"]) == "Town: [X] kır  [ ] kir"
  expect filled("Circle one:  kır / kir", ["kır"]) == "Circle one: (kır)/ kir"
  expect filled("[ ] hayır", ["hayır"]) == "[X] hayır"
}
