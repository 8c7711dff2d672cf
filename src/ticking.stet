// Works out which checkboxes an answer picks.
import unicode
import ./spaces { Choice }

pub type Unclear = not_yes_or_no | unknown(Text) | ambiguous(Text)

// Returns whether each choice is to be ticked.
pub fn picks(choices: [Choice], answer: Str) -> List<Bool> {
  if choices.size == 1 { return [is_yes(choices[0], answer)] }

  var is_picked = List.filled(choices.size, false)
  if is_named(choices, answer) {
    is_picked[position(choices, answer)] = true
  } else if key(answer) != "none" {
    for word in listed(choices, answer) { is_picked[position(choices, word)] = true }
  }

  is_picked
}

// Cuts an answer at its line breaks and commas, apart from the commas that are in a choice's name.
fn listed(choices: [Choice], answer: Str) -> List<Text> {
  most_pieces = 1 + (choices.map(choice => choice.name.count(",")).max() else 0)
  var words = List<Text>()
  for line in answer.split('\n') {
    pieces = line.split(',').list()
    var start = 0
    while start < pieces.size {
      var end = min(start + most_pieces, pieces.size)
      while end > start + 1 and not is_named(choices, pieces[start..end].join(",")) { end -= 1 }
      words.push(unicode.trim(pieces[start..end].join(",")))
      start = end
    }
  }

  words
}

fn is_yes(only: Choice, answer: Str) -> Bool {
  typed = key(answer)
  match (typed[..], is_called(only, typed)) {
    ("no", _) | ("n" | "none", false) => false

    // This could be meant to pick it by its name, or to leave it clear.
    ("n" | "none", true) => fail Unclear.not_yes_or_no
    ("yes" | "y" | "x", _) | (_, true) => true
    else => fail Unclear.not_yes_or_no
  }
}

fn key(text: Str) -> Text { unicode.name_key(unicode.trim(text).trim_suffix(".")) }

fn is_named(choices: [Choice], word: Str) -> Bool {
  typed = key(word)
  choices.any(choice => is_called(choice, typed))
}

fn is_called(choice: Choice, typed: Str) -> Bool {
  not typed.is_empty() and key(choice.name) == typed
}

// On a scale from 0 to 10, a bare 3 has to mean the box that's called 3, and not the third box.
pub fn has_numbers_as_names(choices: [Choice]) -> Bool {
  choices.any(choice => key(choice.name).to_int() is not none)
}

fn position(choices: [Choice], word: Str) -> Size {
  typed = key(word)
  if choices.find_where(choice => is_called(choice, typed)) is some(at) {
    if choices[at + 1..].any(choice => is_called(choice, typed)) { fail Unclear.ambiguous(word) }
    return at
  }

  digits = typed.strip_prefix("choice ") else if has_numbers_as_names(choices) { "" } else { typed }
  if digits.to_int() is some(number) and 1 <= number <= choices.size { return number - 1 }

  fail Unclear.unknown(word)
}
