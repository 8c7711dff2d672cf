// How blanks line up with each other, as lines of one answer or as the rows of a table.
import ./layout { Id, Layout }
import ./phrases { is_item_number }

// Returns the blank that this one is directly under.
pub fn blank_above(layout: Layout, id: Id) -> Id? {
  neighbors = try layout.neighbors_in_column(layout.span(id), :up)
  if neighbors.rows_between > 1 { return none }

  neighbors.ids.last_where(other => layout.is_blank(other))
}

// Returns the line that this one would carry on from, if it had no label of its own.
pub fn previous_line(layout: Layout, id: Id) -> Id? {
  upper = try blank_above(layout, id)
  if not is_lone_line(layout, id) or not is_lone_line(layout, upper) { return none }

  (top, bottom) = (layout.span(upper), layout.span(id))
  is_double_spaced = top.end == bottom.end and not layout.is_ruled(top.row + 1, bottom)
  if bottom.row == top.row + 1 or is_double_spaced { upper } else { none }
}

// Returns the line in the very next row that would carry on from this one.
pub fn next_line(layout: Layout, id: Id) -> Id? {
  below = try layout.neighbors(layout.span(id), :down)
  if below.rows_between > 0 { return none }

  below.ids.first_where(lower => layout.is_blank(lower) and previous_line(layout, lower) == id)
}

// Says whether there's a blank below this one in the very same columns.
pub fn is_over_another(layout: Layout, id: Id) -> Bool {
  below = layout.neighbors(layout.span(id), :down) else return false
  below.ids.any(lower => layout.is_blank(lower) and is_aligned(layout, id, lower))
}

fn is_lone_line(layout: Layout, id: Id) -> Bool {
  layout.space(id)?.kind is some(:lines) and not is_in_run(layout, id)
}

// Says whether a blank has another or a value beside it, with nothing printed between them.
pub fn is_in_run(layout: Layout, id: Id) -> Bool {
  [layout.before(id), layout.after(id)].any(
    side => side is some(other) and (layout.is_blank(other) or layout.is_value(other))
  )
}

// Returns the phrase before a blank if that only names its row, and so leaves room for a column's
// heading. That's one at the head of a run of blanks, one that's printed among a table's empty
// first cells, or the number of an item in a list.
pub fn row_label(layout: Layout, id: Id) -> Id? {
  phrase = try layout.before(layout.back_over_values(id))
  text = try layout.text(phrase)
  if is_in_run(layout, id) or layout.is_printed_row_label(phrase) or is_item_number(text) {
    phrase
  } else {
    none
  }
}

pub fn is_aligned(layout: Layout, upper: Id, lower: Id) -> Bool {
  layout.span(upper).start == layout.span(lower).start
    and layout.span(upper).end == layout.span(lower).end
}
