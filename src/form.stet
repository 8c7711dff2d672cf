// Reads a form: finds its spaces, and pairs each with its label.
import ./blanks
import ./candidates
import ./layout { Layout }
import ./pairing
import ./questions { Question }
import ./sheet { Sheet }

pub type Form { pub readonly sheet: Sheet, pub readonly questions: List<Question> }

pub fn Form.new(text: Str) -> Form {
  sheet = Sheet(text)
  layout = Layout(sheet)

  // This says, for each item, whether its text has been put in a question.
  var is_used = List.filled(layout.items.size, false)
  possible = List.filled_by(layout.items.size, id => {
    if layout.is_text(id) { [] } else { candidates.for_blank(layout, id) }
  })

  labels = pairing.pair(possible, edit is_used)
  Form { sheet, questions: blanks.ask(layout, labels, edit is_used) }
}
