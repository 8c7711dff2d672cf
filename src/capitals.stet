// Puts answers in block capitals.
import unicode
import ./questions { Question }
import ./spaces { Space }

// Its capital looks like an M, which would turn 50 µg into 50 MG.
const micro_sign = "\u{b5}"

// Returns the answers to fill the form with, in place of those that were typed.
pub fn of_answers(questions: [Question], typed: [Text]) -> List<Text> {
  require typed.size == questions.size

  List.filled_by(typed.size, at => of_answer(questions[at].space, typed[at]))
}

fn of_answer(space: Space, typed: Str) -> Text {
  if not takes_text(space) { return typed }

  of_text(typed)
}

// Any other answer isn't written on the form, but picks among the form's own words.
fn takes_text(space: Space) -> Bool {
  match space.kind {
    :lines | :boxes | :parts(_) => true
    :choices(_) | :circles(_) => false
  }
}

fn of_text(text: Str) -> Text {
  text.split_text(micro_sign).map(unicode.upper).join(micro_sign)
}
