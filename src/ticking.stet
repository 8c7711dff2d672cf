// Works out which checkboxes an answer picks.
import unicode
import ./spaces { Choice }

pub type Unclear = not_yes_or_no | unknown(Text) | ambiguous(Text)

// Returns whether each choice is to be ticked.
pub fn picks(choices: [Choice], answer: Str) -> List<Bool> {
  if choices.size == 1 { return [is_yes(choices[0], answer)] }

  var is_picked = List.filled(choices.size, false)
  if is_named(choices, answer) {
    // A name may have commas in it.
    is_picked[position(choices, answer)] = true
  } else if key(answer) != "none" {
    for word in answer.replace("\n", ",").split(',') {
      is_picked[position(choices, unicode.trim(word))] = true
    }
  }

  is_picked
}

fn is_yes(only: Choice, answer: Str) -> Bool {
  typed = key(answer)
  if typed is "no" | "n" | "none" { return false }
  if typed is "yes" | "y" | "x" or typed == key(only.name) { return true }

  fail Unclear.not_yes_or_no
}

fn key(text: Str) -> Text { unicode.name_key(unicode.trim(text).trim_suffix(".")) }

fn is_named(choices: [Choice], word: Str) -> Bool {
  typed = key(word)
  choices.any(choice => key(choice.name) == typed)
}

// On a scale from 0 to 10, a bare 3 has to mean the box that's called 3, and not the third box.
pub fn has_numbers_as_names(choices: [Choice]) -> Bool {
  choices.any(choice => key(choice.name).to_int() is not none)
}

fn position(choices: [Choice], word: Str) -> Size {
  typed = key(word)
  if choices.find_where(choice => key(choice.name) == typed) is some(at) {
    if choices[at + 1..].any(choice => key(choice.name) == typed) { fail Unclear.ambiguous(word) }
    return at
  }

  digits = typed.strip_prefix("choice ") else if has_numbers_as_names(choices) { "" } else { typed }
  if digits.to_int() is some(number) and 1 <= number <= choices.size { return number - 1 }

  fail Unclear.unknown(word)
}
