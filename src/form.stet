// Reads a form: finds its spaces, and pairs each with its label and its section.
import ./circles
import ./layout { Layout }
import ./open_labels
import ./outline { Entry }
import ./questions { Question }
import ./reading { Reading }
import ./sheet { Sheet }
import ./spaces { Mark }
import ./upper_rows
import ./yes_no_questions

pub type Form { pub readonly sheet: Sheet, pub readonly entries: List<Entry> }

pub fn Form.new(text: Str) -> Form {
  sheet = Sheet(text)
  entries = read_in_steps(sheet)
  Form { sheet, entries }
}

pub fn Form.questions(self) -> List<Question> {
  @entries.filter_map(entry => if entry is :question(question) { question } else { none })
}

pub fn Form.question_count(self) -> Size { @entries.count(entry => entry is :question(_)) }

// Whether "Name:" needs room for an answer depends on what else it might be for, and that takes a
// reading to tell. So each step looks at an earlier reading, and only reads the form again if it
// finds something. A form that has all of its spaces drawn usually needs only the first.
fn read_in_steps(sheet: Sheet) -> List<Entry> {
  // 1. Read the spaces that are drawn. Words that don't head their columns may be lists to circle.
  var drawn = read_with_upper_rows(Layout(sheet))
  lists = circles.find(sheet, drawn)

  // 2. Keep captions such as "Signed:" and "Date:" for the lines over them. Otherwise the
  // checkboxes under them might take them, or the next step give them room of their own.
  captions = open_labels.caption_rows(sheet, drawn, lists)
  if not captions.is_empty() {
    drawn = read_with_upper_rows(drawn.layout.with_caption_rows(captions))
  }

  // 3. Give room to the labels that no drawn space needs, and read the form with it and the lists.
  with_undrawn = read_with_undrawn(sheet, drawn, open_labels.find(sheet, drawn, lists), lists)
  whole = with_undrawn else drawn

  // 4. "Smoker? Y/N" needs room even where it was passed over as a heading or a note. Only now that
  // it's one phrase can that be told from its being the label of a drawn space.
  yes_no_rooms = yes_no_questions.find_rooms(sheet, drawn, whole, lists)
  missed = yes_no_rooms.filter(room => not whole.layout.has_undrawn(room.outline))
  if missed.is_empty() { return whole.entries() }

  with_missed = read_with_upper_rows(
    drawn.layout.with_marks(sheet, missed, yes_no_questions.before_rooms(drawn.layout, missed))
  )

  // 5. Do step 3 again, with the missed room counting as drawn, since that changes what the labels
  // near it are for. "Health:" over such a question is a section, and not an open label.
  taken = Set.of(yes_no_rooms.map(room => room.outline))
  others = open_labels.find(sheet, with_missed, lists).filter(room => not taken.has(room.outline))
  last =
    read_with_undrawn(sheet, drawn, yes_no_rooms + others, lists) else panic("a room was added")
  last.entries()
}

// Reads a form as if these rooms and lists were drawn, and each "Y/N" were joined to its question.
// It's none if that would change nothing.
fn read_with_undrawn(sheet: Sheet, drawn: Reading, rooms: [Mark], lists: [Mark]) -> Reading? {
  label_ends = yes_no_questions.set_apart(drawn, rooms)
  if rooms.is_empty() and lists.is_empty() and label_ends.is_empty() { return none }

  read_with_upper_rows(drawn.layout.with_marks(sheet, rooms + lists, label_ends))
}

// It takes one reading to tell where the headings are, and another if any has an upper row. Every
// step does this anew, since the spaces that it adds may change which text is a heading.
fn read_with_upper_rows(take layout: Layout) -> Reading {
  plain = Reading(layout)
  starts = upper_rows.by_position(plain)
  if starts.is_empty() { plain } else { Reading(plain.layout.with_heading_starts(starts)) }
}
