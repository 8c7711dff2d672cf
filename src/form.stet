// Reads a form: finds its spaces, and pairs each with its label and its section.
import ./blanks
import ./candidates
import ./layout { Layout }
import ./outline { Entry }
import ./pairing
import ./questions { Question }
import ./sections
import ./sheet { Sheet }
import ./stacks

pub type Form { pub readonly sheet: Sheet, pub readonly entries: List<Entry> }

pub fn Form.new(text: Str) -> Form {
  sheet = Sheet(text)
  layout = Layout(sheet)

  // This says, for each item, whether its text has been used as a label or a heading.
  var is_used = List.filled(layout.items.size, false)
  for id in 0..layout.items.size {
    if layout.is_blank(id) and stacks.row_label(layout, id) is some(phrase) {
      is_used[phrase] = true
    }
  }

  possible = List.filled_by(layout.items.size, id => {
    if layout.is_blank(id) { candidates.for_blank(layout, id) } else { [] }
  })

  labels = pairing.pair(possible, edit is_used)
  found = sections.find(layout, labels, edit is_used)
  asked = blanks.ask(layout, labels, edit is_used)
  Form { sheet, entries: outline.arrange(layout, is_used, found, asked) }
}

pub fn Form.questions(self) -> List<Question> {
  @entries.filter_map(entry => if entry is :question(question) { question } else { none })
}
