// What the tests of several subjects share.
import ./filling
import ./form { Form }

pub table Checkbox | clear: Str | ticked: Str {
  square           | "[ ]"      | "[X]"
  round            | "( )"      | "(X)"
  symbol           | "☐"        | "☒"
}

// How a label ends on the form, and in its question.
pub table Ending | text: Str | spoken: Str {
  question       | "?"       | "?"
  colon          | ":"       | ""
  bare           | ""        | ""
}

// Shows each question as its label, and then the widths of its lines or the names of its choices.
pub fn asked(text: Str) -> Text {
  Form(text).entries
    .map(entry => match entry {
      :section(title) => "<{title}>"
      :note(note) => "[{note}]"
      :question(question) => match question.space.kind {
        :choices(choices) => "{question.label}={choices.map(choice => choice.name).join("/")}"
        :circles(choices) => "{question.label}=({choices.map(choice => choice.name).join("/")})"
        else => "{question.label}={question.space.slots.map(slot => "{slot.width()}").join("+")}"
      }
    })
    .join("; ")
}

pub fn filled(text: Str, answers: [Text]) -> Text {
  form = Form(text)
  filling.fill(form.sheet, form.questions(), answers).text()
}
