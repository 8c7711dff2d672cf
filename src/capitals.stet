// Puts answers in block capitals.
import unicode
import ./fitting
import ./questions { Question }
import ./spaces { Space }

// Their capital looks like an M, which would turn 50 µg into 50 MG.
const micro_sign: Char = '\u{b5}'
const greek_mu: Char = '\u{3bc}'

// Returns the answers to fill the form with, in place of those that were typed.
pub fn of_answers(questions: [Question], typed: [Text]) -> List<Text> {
  require typed.size == questions.size
  claim result.size == typed.size

  // The same boxes are ticked and the same words are circled.
  claim every at, question in questions {
    if question.space.kind is :choices(_) | :circles(_) { result[at] == typed[at] }
  }

  // A question that was skipped stays skipped.
  claim every at, answer in typed {
    if answer.is_empty() { result[at].is_empty() }
  }

  // Capitals never cause an answer to be refused.
  claim every at, question in questions {
    if fitting.fit(question.space, typed[at]) returns _ {
      fitting.fit(question.space, result[at]) returns _
    }
  }

  // Text gets its usual capitals whenever they fit.
  claim every at, question in questions {
    if question.space.kind is :lines | :boxes | :parts(_)
        and fitting.fit(question.space, of_text(typed[at])) returns _ {
      result[at] == of_text(typed[at])
    }
  }

  List.filled_by(typed.size, at => of_answer(questions[at].space, typed[at]))
}

fn of_answer(space: Space, typed: Str) -> Text {
  if not takes_text(space) { return typed }

  usual = of_text(typed)
  if fits(space, usual) { return usual }

  // Some capitals are wider than their letters, but an answer that keeps to its room has to go in.
  narrow = in_same_width(typed)
  if fits(space, narrow) { narrow } else { typed }
}

// Returns the letters of an answer that `of_answers` had no room to put in capitals.
pub fn left_small(space: Space, written: Str) -> List<Char> {
  if not takes_text(space) or of_text(written) == written { return [] }

  small = with_capitals(written).filter(((char, capital)) => capital != "{char}")
  Set.of(small.map(((char, _)) => char)).keys()
}

fn fits(space: Space, answer: Str) -> Bool {
  _ = fitting.fit(space, answer) catch _ { return false }
  true
}

// Any other answer isn't written on the form, but picks among the form's own words.
fn takes_text(space: Space) -> Bool {
  match space.kind {
    :lines | :boxes | :parts(_) => true
    :choices(_) | :circles(_) => false
  }
}

fn of_text(text: Str) -> Text { with_capitals(text).map(((_, capital)) => capital).join("") }

// Returns each character, and what's usually written for it.
fn with_capitals(text: Str) -> List<(Char, Text)> {
  chars = text.char_list()
  List.filled_by(chars.size, at => {
    typed = "{chars[at]}"
    (
      chars[at],
      if means_micro(chars[at], chars.get(at + 1)) { typed } else { unicode.upper(typed) },
    )
  })
}

fn means_micro(char: Char, next: Char?) -> Bool {
  char == micro_sign
    or (char == greek_mu
      and next is some(unit)
      and unicode.is_letter(unit)
      and unicode.script(unit) == :latin)
}

// Leaves a letter as it is if its capital is wider, apart from ß, which has a narrow capital too.
fn in_same_width(text: Str) -> Text {
  var narrow = ""
  for (char, capital) in with_capitals(text.replace("ß", "ẞ")) {
    is_as_wide = unicode.display_width(capital) == unicode.char_width(char)
    if is_as_wide { narrow.add(capital) } else { narrow.push_char(char) }
  }

  narrow
}
