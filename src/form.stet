// Reads a form: finds its spaces, and pairs each with its label and its section.
import ./circles
import ./layout { Layout }
import ./open_labels
import ./outline { Entry }
import ./questions { Question }
import ./reading { Reading }
import ./sheet { Sheet }
import ./yes_no

pub type Form { pub readonly sheet: Sheet, pub readonly entries: List<Entry> }

// It takes a reading of the spaces that are drawn to tell where there are others. A form that has
// any is read again, as if they were drawn too. So is one that has a label in two pieces.
pub fn Form.new(text: Str) -> Form {
  sheet = Sheet(text)
  drawn = Reading(Layout(sheet))
  lists = circles.find(sheet, drawn)
  rooms = open_labels.find(sheet, drawn, lists)
  label_ends = yes_no.set_apart(drawn, rooms)
  undrawn = rooms + lists
  entries = if undrawn.is_empty() and label_ends.is_empty() {
    drawn.entries()
  } else {
    Reading(drawn.layout.with_marks(sheet, undrawn, label_ends)).entries()
  }

  Form { sheet, entries }
}

pub fn Form.questions(self) -> List<Question> {
  @entries.filter_map(entry => if entry is :question(question) { question } else { none })
}
