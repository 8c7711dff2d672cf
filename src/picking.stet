// Works out which checkboxes an answer picks.
import unicode
import ./spaces { Choice }

pub type Unclear = not_yes_or_no | unknown(Text) | ambiguous(Text)

// What may be typed to pick one of a group's choices, besides "choice 2".
pub table PickedBy | words: Str {
  either           | "number or name"
  name             | "name"
  number           | "number"
}

pub fn picked_by(choices: [Choice]) -> PickedBy {
  if choices.any(choice => choice.name_after is not none) { return :number }

  if has_misleading_numbers(choices) { :name } else { :either }
}

// Returns whether each choice is to be ticked.
pub fn picks(choices: [Choice], answer: Str) -> List<Bool> {
  if choices.size == 1 { return [is_yes(choices[0], answer)] }

  var is_picked = List.filled(choices.size, false)
  if is_named(choices, answer) {
    is_picked[position(choices, answer)] = true
  } else if key(answer) != "none" {
    for word in listed(choices, answer) { is_picked[position(choices, word)] = true }
  }

  is_picked
}

// Cuts an answer at its line breaks and commas, apart from the commas that are in a choice's name.
fn listed(choices: [Choice], answer: Str) -> List<Text> {
  most_pieces = 1 + (choices.map(choice => choice.name.count(",")).max() else 0)
  var words = List<Text>()
  for line in answer.split('\n') {
    pieces = line.split(',').list()
    var start = 0
    while start < pieces.size {
      var end = min(start + most_pieces, pieces.size)
      while end > start + 1 and not is_named(choices, pieces[start..end].join(",")) { end -= 1 }
      words.push(unicode.trim(pieces[start..end].join(",")))
      start = end
    }
  }

  words
}

fn is_yes(only: Choice, answer: Str) -> Bool {
  typed = key(answer)
  match (typed[..], is_called(only, typed)) {
    ("no", _) | ("n" | "none", false) => false

    // This could be meant to pick it by its name, or to leave it clear.
    ("n" | "none", true) => fail Unclear.not_yes_or_no
    ("yes" | "y" | "x", _) => true
    (_, true) if only.name_after is none => true
    else => fail Unclear.not_yes_or_no
  }
}

fn key(text: Str) -> Text { unicode.name_key(unicode.trim(text).trim_suffix(".")) }

fn is_named(choices: [Choice], word: Str) -> Bool {
  typed = key(word)
  choices.any(choice => is_called(choice, typed))
}

fn is_called(choice: Choice, typed: Str) -> Bool {
  not typed.is_empty()
    and (key(choice.name) == typed or (choice.name_after is some(name) and key(name) == typed))
}

// On a scale from 0 to 10, a bare 3 has to mean the box that's called 3, and not the third box. Nor
// can 5 mean the fifth box, if the first is called "5 Excellent".
fn has_misleading_numbers(choices: [Choice]) -> Bool {
  claim result or begin_with_no_others_position(choices, choices.size)

  for at, choice in choices {
    name = key(choice.name)
    is_others_position =
      leading_number(name) is some(number) and 1 <= number <= choices.size and number != at + 1
    if name.to_int() is not none or is_others_position { return true }
  }

  false
}

spec fn begin_with_no_others_position(choices: [Choice], count: Int) -> Bool {
  every at, choice in choices {
    if leading_number(key(choice.name)) is some(number) and 1 <= number <= count {
      number == at + 1
    }
  }
}

fn leading_number(name: Str) -> Int? { name[..name.skip(0, ascii_digits)].to_int() }

const ascii_digits = ascii_set("0123456789")

fn position(choices: [Choice], word: Str) -> Size {
  spec has_two_sided = any choice in choices { choice.name_after is not none }
  spec is_its_name = not has_two_sided and key(choices[result].name) == key(word)
  spec is_its_number = key(word).to_int() == result + 1

  // A word only picks the choice whose name or position it is, and no name does if any box has two.
  claim if succeeds {
    is_its_name or is_its_number or key(word).strip_prefix("choice ")?.to_int() == result + 1
  }

  // Where names may be typed, a number isn't a position if another choice's name begins with it.
  claim if succeeds
      and not has_two_sided
      and not is_its_name
      and not key(word).starts_with("choice ") {
    every at, other in choices {
      at == result or leading_number(key(other.name)) != result + 1
    }
  }

  (typed, way) = (key(word), picked_by(choices))
  if way != :number and choices.find_where(choice => is_called(choice, typed)) is some(at) {
    if choices[at + 1..].any(choice => is_called(choice, typed)) { fail Unclear.ambiguous(word) }
    return at
  }

  digits = typed.strip_prefix("choice ") else if way == :name { "" } else { typed }
  if digits.to_int() is some(number) and 1 <= number <= choices.size { return number - 1 }

  fail Unclear.unknown(word)
}
