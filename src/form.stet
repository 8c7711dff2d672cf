// Reads a form: finds its spaces, and pairs each with its label and its section.
import ./circles
import ./layout { Layout }
import ./open_labels
import ./outline { Entry }
import ./questions { Question }
import ./reading { Reading }
import ./sheet { Sheet }

pub type Form { pub readonly sheet: Sheet, pub readonly entries: List<Entry> }

// It takes a reading of the spaces that are drawn to tell where there are others. A form that has
// any is read again, as if they were drawn too.
pub fn Form.new(text: Str) -> Form {
  sheet = Sheet(text)
  drawn = Reading(Layout(sheet))
  lists = circles.find(sheet, drawn)
  undrawn = open_labels.find(sheet, drawn, lists) + lists
  entries = if undrawn.is_empty() {
    drawn.entries()
  } else {
    Reading(drawn.layout.with_marks(sheet, undrawn)).entries()
  }

  Form { sheet, entries }
}

pub fn Form.questions(self) -> List<Question> {
  @entries.filter_map(entry => if entry is :question(question) { question } else { none })
}
