// Writes the question file. It has no columns, rules or symbols, so that it reads well aloud.
import codec
import sha256 { Sha256 }
import ./form { Form }
import ./questions { Question }
import ./room

pub const code_prefix = "Form code: "

pub fn write(form: Form) -> Text {
  count = form.questions().size
  var paragraphs: List<Text> = [introduction(count)], number = 0
  for entry in form.entries {
    match entry {
      :section(title) => paragraphs.push("Section: {title}")
      :note(text) => paragraphs.push("Note: {text}")
      :question(question) => {
        number += 1
        paragraphs.push(ask(question, number, count))
      }
    }
  }

  paragraphs.push("That's the end of the form.\n{code_line(form)}")
  paragraphs.join("\n\n") + "\n"
}

fn introduction(count: Int) -> Text {
  """
    This form has {count.with_noun("question", "questions")}.
    Type each answer on its Answer line, after the colon. To skip a question, type nothing.
    Leave all the other lines as they are.
    """
}

fn ask(question: Question, number: Int, count: Int) -> Text {
  """
    Question {number} of {count}: {question.label}
    Room: {room.describe(question.space)}.
    Answer {number}:{" "}
    """
}

// The code ties a question file to its form. It also covers the slots that each question stands
// for, in case a later version of this program reads the same form differently.
pub fn code_line(form: Form) -> Text {
  var hash = Sha256()
  hash.add(form.sheet.text())
  for question in form.questions() { hash.add("\n{question.space.slots}") }
  code_prefix + codec.hex(hash.digest()[..5])
}
