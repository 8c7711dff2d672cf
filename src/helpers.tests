// What the tests of several subjects share.
import ./filling
import ./form { Form }
import ./questions { Question }
import ./spaces { Choice }

pub table Checkbox | clear: Str | ticked: Str {
  square           | "[ ]"      | "[X]"
  round            | "( )"      | "(X)"
  symbol           | "☐"        | "☒"
}

// How a label ends on the form, and in its question.
pub table Ending | text: Str | spoken: Str {
  question       | "?"       | "?"
  colon          | ":"       | ""
  bare           | ""        | ""
}

// Shows all that a form is asked as: <a section>, [a note], and each question as `questions_of`
// does. A blank also has the widths of its lines, as in "Address=20+28".
pub fn asked(text: Str) -> Text {
  Form(text).entries
    .map(entry => match entry {
      :section(title) => "<{title}>"
      :note(note) => "[{note}]"
      :question(question) if question.space.kind is :choices(_) | :circles(_) => shown(question)
      :question(question) =>
        "{question.label}={question.space.slots.map(slot => "{slot.width()}").join("+")}"
    })
    .join("; ")
}

// Shows only a form's questions: a blank as "Name", checkboxes as "Shift=Day/Night", and words to
// circle as "Ill?=(Y/N)". A box that came ticked has a star after its name.
pub fn questions_of(text: Str) -> List<Text> { Form(text).questions().map(shown) }

fn shown(question: Question) -> Text {
  match question.space.kind {
    :choices(choices) => "{question.label}={names_of(choices)}"
    :circles(choices) => "{question.label}=({names_of(choices)})"
    else => question.label
  }
}

fn names_of(choices: [Choice]) -> Text {
  choices.map(choice => choice.name + if choice.was_ticked { "*" } else { "" }).join("/")
}

pub fn filled(text: Str, answers: [Text]) -> Text {
  form = Form(text)
  filling.fill(form.sheet, form.questions(), answers).text()
}
