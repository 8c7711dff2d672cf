// Reads a form: finds its spaces, and pairs each with its label.
import ./blanks
import ./candidates
import ./layout { Layout }
import ./pairing
import ./questions { Question }
import ./sheet { Sheet }
import ./stacks

pub type Form { pub readonly sheet: Sheet, pub readonly questions: List<Question> }

pub fn Form.new(text: Str) -> Form {
  sheet = Sheet(text)
  layout = Layout(sheet)

  // This says, for each item, whether its text has been put in a question.
  var is_used = List.filled(layout.items.size, false)
  for id in 0..layout.items.size {
    if layout.is_blank(id) and stacks.row_label(layout, id) is some(phrase) {
      is_used[phrase] = true
    }
  }

  possible = List.filled_by(layout.items.size, id => {
    if layout.is_blank(id) { candidates.for_blank(layout, id) } else { [] }
  })

  labels = pairing.pair(possible, edit is_used)
  Form { sheet, questions: blanks.ask(layout, labels, edit is_used) }
}
