// Tells the user what to change in a question file.
import ./answers { Damage }
import ./capitals
import ./fitting { Misfit }
import ./questions { Question }
import ./room

pub fn of_damage(damage: Damage) -> Text {
  match damage {
    :no_form_code => "This isn't a whole question file: its last line, the form code, is missing."
    :other_form => "These questions were made from another form, or the form has changed since."
    :stray_text(line_number) => "Line {line_number} was changed, or isn't part of an answer. "
      + "An answer begins on its Answer line, and ends at the first empty line."
    :repeated_answer(number) => "More than one line begins with \"Answer {number}:\"."
    :missing_answer(number) => "The line that begins with \"Answer {number}:\" is missing."
  }
}

pub fn of_misfit(number: Int, question: Question, misfit: Misfit) -> Text {
  reason = match misfit {
    :too_long(length) => too_long(question, length)
    :too_wide_for_a_box => "It has a character that's too wide for its box."
    :missing_parts => "It isn't in parts. The room is {room.describe(question.space)}."
    :part_too_long(part) => "Part {part} doesn't fit. The room is {room.describe(question.space)}."
    :unclear(:not_yes_or_no) => "Type yes or no."
    :unclear(:unknown(word)) =>
      "\"{word}\" isn't a choice. There are {room.describe(question.space)}."
    :unclear(:ambiguous(word)) =>
      "Several choices are called \"{word}\". Type a number, as in \"choice 2\"."
    :unprintable(char) =>
      "It has a character that can't be printed, U+{Int(char).hex(4).upper_ascii()}."
  }

  about_answer(number, question, reason)
}

fn about_answer(number: Int, question: Question, remark: Str) -> Text {
  "Answer {number}, to \"{question.label}\": {remark}"
}

fn too_long(question: Question, length: Size) -> Text {
  slots = question.space.slots
  is_word_wrap = question.space.kind is :lines and length <= slots.sum(slot => slot.width())
  "It doesn't fit{if is_word_wrap { " without splitting a word" } else { "" }}. "
    + "It takes {room.characters(length)}, and the room is {room.describe(question.space)}."
}

// Names each letter that isn't in capitals, since a screen reader may not say so.
pub fn of_small_letters(questions: [Question], written: [Text]) -> List<Text> {
  var messages = List<Text>()
  for at, question in questions {
    for letter in capitals.left_small(question.space, written[at]) {
      remark = "\"{letter}\" stays as typed, since there's no room for its capital."
      messages.push(about_answer(at + 1, question, remark))
    }
  }

  messages
}

// Names the skipped questions, since their empty blanks can't be noticed at a glance.
pub fn of_success(answers: [Text]) -> Text {
  var skipped = List<Text>()
  for at, answer in answers {
    if answer.is_empty() { skipped.push("{at + 1}") }
  }

  total = answers.size.with_noun("question", "questions")
  summary = "Filled in {answers.size - skipped.size} of {total}."
  if skipped.is_empty() { summary } else { "{summary} Skipped: {skipped.join(", ")}." }
}
