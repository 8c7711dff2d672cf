// Finds the later rows of a checkbox's name, or of a question after checkboxes, that was wrapped.
import ./checkbox_tables { is_in_table_row }
import ./layout { Id, Layout }
import ./phrases { is_mid_sentence, is_prompt }
import ./stacks
import ./wording

// Returns the phrase that begins a name, and then each row that it goes on to.
pub fn rows_of_name(layout: Layout, phrase: Id) -> List<Id> {
  var rows: List<Id> = [phrase]
  while wrapped_onto(layout, rows[rows.size - 1]) is some(next) { rows.push(next) }
  rows
}

// Returns the next row of a name that's too long for one.
fn wrapped_onto(layout: Layout, phrase: Id) -> Id? {
  next = try text_under(layout, phrase)
  text = layout.phrase_text(next)
  is_rest = layout.span(next).start == layout.span(phrase).start
    and (is_mid_sentence(text) or not is_prompt(text))
    and not is_over_table_row(layout, next)
    and (is_mid_sentence(text) or not is_needed_below(layout, next))
  if is_rest { next } else { none }
}

// Says whether a phrase is directly over a checkbox that has another beside it.
fn is_over_table_row(layout: Layout, phrase: Id) -> Bool {
  below = layout.neighbors(layout.span(phrase), :down) else return false
  below.rows_between == 0 and below.ids.any(box => is_in_table_row(layout, box))
}

// Says whether a phrase is directly over a table's column of blanks, or is a space's only label.
fn is_needed_below(layout: Layout, phrase: Id) -> Bool {
  below = layout.neighbors(layout.span(phrase), :down) else return false
  below.rows_between == 0 and below.ids.any(id => {
    span = layout.span(id)
    has_caption = layout.neighbors(span, :down) is some(under)
      and under.rows_between == 0
      and layout.is_text(under.ids[0])
    if layout.is_blank(id) {
      stacks.is_in_run(layout, id) or not (layout.is_labeled_row(span.row) or has_caption)
    } else {
      layout.is_checkbox(id) and layout.before(id) is none
    }
  })
}

// Returns a sentence with the rows that it's wrapped onto, and marks those as used. They may be
// indented past its number.
pub fn take_sentence(layout: Layout, phrase: Id, edit is_used: [Bool]) -> Text {
  var rows: List<Id> = [phrase]
  while text_under(layout, rows[rows.size - 1]) is some(next)
      and is_mid_sentence(layout.phrase_text(next)) {
    is_used[next] = true
    rows.push(next)
  }

  wording.without_colon(layout.texts(rows, " "))
}

// Returns the one phrase that's directly under this one, in a row that has only text.
fn text_under(layout: Layout, phrase: Id) -> Id? {
  span = layout.span(phrase)
  below = try layout.neighbors(span, :down)
  [next] = below.ids else return none
  is_only_text = layout.row(span.row + 1).all(item => item.content is :text(_))
  if below.rows_between == 0 and is_only_text { next } else { none }
}
