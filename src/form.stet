// Reads a form: finds its spaces, and pairs each with its label and its section.
import ./circles
import ./layout { Layout }
import ./open_labels
import ./outline { Entry }
import ./questions { Question }
import ./reading { Reading }
import ./sheet { Sheet }
import ./spaces { Mark }
import ./yes_no

pub type Form { pub readonly sheet: Sheet, pub readonly entries: List<Entry> }

// It takes a reading of the spaces that are drawn to tell where there are others. A form that has
// any is read again, as if they were drawn too. So is one that has a label in two pieces, or
// captions that the checkboxes under them might take.
pub fn Form.new(text: Str) -> Form {
  sheet = Sheet(text)
  var drawn = Reading(Layout(sheet))
  lists = circles.find(sheet, drawn)
  captions = open_labels.caption_rows(sheet, drawn, lists)
  if not captions.is_empty() { drawn = Reading(drawn.layout.with_caption_rows(captions)) }

  rooms = open_labels.find(sheet, drawn, lists)
  entries = if read_again(sheet, drawn, rooms, lists) is some(whole) {
    with_every_yes_no(sheet, drawn, lists, whole)
  } else {
    with_every_yes_no(sheet, drawn, lists, drawn)
  }

  Form { sheet, entries }
}

// It's none if there's nothing to add.
fn read_again(sheet: Sheet, drawn: Reading, rooms: [Mark], lists: [Mark]) -> Reading? {
  label_ends = yes_no.set_apart(drawn, rooms)
  if rooms.is_empty() and lists.is_empty() and label_ends.is_empty() { return none }

  Reading(drawn.layout.with_marks(sheet, rooms + lists, label_ends))
}

// Returns the entries of `whole`, unless that has missed a "Y/N" question. Then the question is
// given its room, and the other labels are judged again as if a blank were drawn there.
fn with_every_yes_no(sheet: Sheet, drawn: Reading, lists: [Mark], whole: Reading) -> List<Entry> {
  missed = open_labels.missed_yes_no(sheet, drawn, lists, whole)
  if missed.is_empty() { return whole.entries() }

  as_if_drawn =
    Reading(drawn.layout.with_marks(sheet, missed, yes_no.before_rooms(drawn.layout, missed)))
  questions = open_labels.given_yes_no(sheet, drawn, lists, whole) + missed
  taken = Set.of(questions.map(room => room.outline))
  others = open_labels.find(sheet, as_if_drawn, lists).filter(room => not taken.has(room.outline))
  (read_again(sheet, drawn, questions + others, lists) else panic("a room was added")).entries()
}

pub fn Form.questions(self) -> List<Question> {
  @entries.filter_map(entry => if entry is :question(question) { question } else { none })
}
