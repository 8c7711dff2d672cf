// Writes the question file. It has no columns, rules or symbols, so that it reads well aloud.
import codec
import sha256 { Sha256 }
import ./form { Form }
import ./questions { Question }
import ./room
import ./spaces { Choice }

pub const code_prefix = "Form code: "

pub fn write(form: Form) -> Text {
  count = form.question_count()
  var paragraphs: List<Text> = [introduction(count)], number = 0
  for entry in form.entries {
    match entry {
      :section(title) => paragraphs.push("Section: {title}")
      :note(text) => paragraphs.push("Note: {text}")
      :question(question) => {
        number += 1
        paragraphs.push(ask(question, number, count))
      }
    }
  }

  paragraphs.push("That's the end of the form.\n{code_line(form)}")
  paragraphs.join("\n\n") + "\n"
}

fn introduction(count: Int) -> Text {
  """
    This form has {count.with_noun("question", "questions")}.
    Type each answer on its Answer line, after the colon. To skip a question, type nothing.
    Leave all the other lines as they are.
    """
}

fn ask(question: Question, number: Int, count: Int) -> Text {
  var text = "Question {number} of {count}: {question.label}\n"
  text.add("Room: {room.describe(question.space)}.\n")
  if question.space.kind is :choices(choices) | :circles(choices) and choices.size > 1 {
    for at, choice in choices { text.add("Choice {at + 1}: {describe(choice)}\n") }
  }

  text + "Answer {number}: "
}

fn describe(choice: Choice) -> Text {
  wording = choice.wording()
  name = if wording.is_empty() { "No label" } else { wording[..] }
  if choice.was_ticked { "{name} (already ticked)" } else { name }
}

// The code ties a question file to its form. It also covers the slots that each question stands
// for, in case a later version of this program reads the same form differently.
pub fn code_line(form: Form) -> Text {
  var hash = Sha256()
  hash.add(form.sheet.text())
  for question in form.questions() { hash.add("\n{question.space.slots}") }
  code_prefix + codec.hex(hash.digest()[..5])
}
