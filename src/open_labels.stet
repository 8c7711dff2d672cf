// Finds the room after labels that have nothing drawn for their answers, such as "Name:".
import ./candidates
import ./layout { Id, Layout }
import ./phrases { ends_in_colon, ends_in_prompt_sign, is_section_number }
import ./picture { is_wall }
import ./reading { Reading }
import ./sections
import ./sheet { Sheet, Span }
import ./spaces { Mark }
import ./yes_no_questions

// The fewest empty columns between an open label and the next label.
const min_gap = 10

// The columns that are left empty before the next label.
const margin = 2

// At the end of a row, the room runs to the edge of the page, and is never narrower than this.
const page_width = 80
const min_last_width = 20

// The fewest empty lines under a label that are meant for its answer. The last is only spacing.
const min_empty_lines = 3

// Returns the lines of room that open labels have. A label isn't open if `reading` needs it for one
// of its spaces, which are the drawn ones and perhaps the rooms of some Y/N questions. `lists` has
// the words to circle, in reading order.
pub fn find(sheet: Sheet, reading: Reading, lists: [Mark]) -> List<Mark> {
  // The room is only in empty columns, of rows that the form already has.
  claim every mark in result {
    every slot in mark.space.slots { sheet.is_clear(slot) }
  }

  var rooms = List<Span>(), asks_below = false

  // The nearest row, from this one down, whose labels are open whatever they were taken for.
  var open_row: Size? = none

  // A row can't be judged until it's known whether the one under it asks for anything.
  for row in reverse 0..sheet.rows.size {
    own_lists = lists_in(lists, row)
    if reading.layout.is_caption_row(row) {
      asks_below = false
      continue
    }

    if is_over_labeled_choice(sheet, reading, row, lists) { open_row = row }
    var own = in_row(sheet, reading, row, own_lists, (first, last) => {
      open_row == row
        or not (is_spoken_for(sheet, reading, first, open_row)
          or yes_no_questions.is_before_heading(reading, last))
    })

    if not own.is_empty() and not asks_below and is_over_indented(sheet, row) { own.clear() }
    asks_below = not own.is_empty() or not own_lists.is_empty()
    rooms.append(own)
  }

  rooms.map(mark_of)
}

pub fn mark_of(room: Span) -> Mark { Mark { outline: room, space: spaces.line(room) } }

pub fn lists_in(lists: [Mark], row: Size) -> [Mark] {
  lists[first_from(lists, row)..first_from(lists, row + 1)]
}

fn first_from(lists: [Mark], row: Size) -> Size {
  lists.partition_point(list => list.outline.row < row)
}

fn is_over_indented(sheet: Sheet, row: Size) -> Bool {
  row + 1 < sheet.rows.size
    and sheet.next_printed(row, 0) is some(own)
    and sheet.next_printed(row + 1, 0) is some(lower)
    and lower > own
}

// Says whether a row has only labels, and the next one with anything in it begins in the same
// column, with checkboxes that have a label of their own and so need none of these.
fn is_over_labeled_choice(sheet: Sheet, reading: Reading, row: Size, lists: [Mark]) -> Bool {
  layout = reading.layout
  if layout.row(row).size < 2 or layout.has_space(row) { return false }

  var lower = row + 1
  while sheet.is_empty_line(lower) { lower += 1 }
  start = layout.row(row)[0].span.start
  reading.is_labeled_choice(lower)
    and [row, lower].all(
      own => layout.row(own)[0].span.start == start and sheet.next_printed(own, 0) == start
    )
    and first_from(lists, row) == first_from(lists, lower + 1)
    and only_labels(sheet, reading, row).size >= 2
}

// Returns the first and last phrases of each label in a row, if it has nothing but labels that are
// worded and spaced as open ones are.
fn only_labels(sheet: Sheet, reading: Reading, row: Size) -> List<(Id, Id)> {
  layout = reading.layout
  var next: Id? = layout.first_in(row), labels = List<(Id, Id)>()
  while next is some(first) {
    last = last_phrase(layout, first) else return []
    if room_after(sheet, reading, layout.span(last)) is none or is_heading(layout, first) {
      return []
    }

    next = layout.after(last)
    labels.push((first, last))
  }

  labels
}

// Returns the rows that the labeled checkboxes under them would make open, but in which each label
// is the only one of its own blank, as "Signed:" and "Date:" are under two lines.
pub fn caption_rows(sheet: Sheet, reading: Reading, lists: [Mark]) -> Set<Size> {
  var rows = Set<Size>()
  for row in 1..sheet.rows.size {
    if reading.layout.has_space(row - 1)
        and is_over_labeled_choice(sheet, reading, row, lists)
        and only_labels(sheet, reading, row)
          .all(((first, last)) => is_only_label(reading, first, last, lists)) {
      rows.add(row)
    }
  }

  rows
}

// Says whether the phrases `first` to `last` are directly under a blank that has no other label.
// The blank may have been given a less likely one, if they were taken by something further down.
// Nor does a list count, since that only passes for a label until it's been found.
fn is_only_label(reading: Reading, first: Id, last: Id, lists: [Mark]) -> Bool {
  layout = reading.layout
  span = Span { ..layout.span(first), end: layout.span(last).end }
  if layout.is_text(layout.first_in(span.row - 1)) { return false }

  layout.overlapping(span.row - 1, span).filter(id => layout.is_blank(id)).any(blank => {
    caption = candidates.for_blank(layout, blank).first_where(label => label.side == :below)
      else return false
    caption.ids.all(id => first <= id <= last) and reading.labels_of(blank).all(label => {
      row = layout.span(label.ids[0]).row
      label == caption or label.doubt > caption.doubt or not lists_in(lists, row).is_empty()
    })
  })
}

// Returns the lines of room of a row's open labels. `lists` has the row's words to circle, and
// `is_open` is given the first and last phrases of each label that has room and isn't in a list.
pub fn in_row(
  sheet: Sheet,
  reading: Reading,
  row: Size,
  lists: [Mark],
  is_open: fn(Id, Id) -> Bool,
) -> List<Span> {
  claim every room in result { sheet.is_clear(room) }

  layout = reading.layout
  var rooms = List<Span>()
  for first in layout.row_ids(row) {
    last = last_phrase(layout, first) else continue
    room = room_after(sheet, reading, layout.span(last)) else continue
    if is_before_list(room, lists) or not is_open(first, last) { continue }

    rooms.push(room)
    if layout.before(first) is none and layout.after(last) is none and lists.is_empty() {
      rooms.append(lines_under(sheet, Span { ..room, start: layout.span(first).start }))
    }
  }

  if not rooms.is_empty() and framed_columns(layout, row) is some(framed) {
    rooms.retain(room => not room.overlaps(framed))
  }

  rooms
}

// Returns the phrase that a label ends with, which is another if its "Y/N" is set apart. It's none
// if the item isn't worded as a label.
fn last_phrase(layout: Layout, id: Id) -> Id? {
  text = try layout.text(id)
  if ends_in_prompt_sign(text) {
    has_hint = layout.text_after(id) is some(next)
      and yes_no_questions.spellings.has(layout.phrase_text(next))
    return if has_hint { id + 1 } else { id }
  }

  if yes_no_questions.is_whole_question(text) { id } else { none }
}

fn room_after(sheet: Sheet, reading: Reading, label: Span) -> Span? {
  claim if result is some(room) { sheet.is_clear(room) }

  (row, start) = (label.row, label.end + 1)
  next = sheet.next_printed(row, label.end)
    else return Span { row, start, end: max(page_width, start + min_last_width) }

  if next - label.end >= min_gap and is_label_at(reading, row, next) {
    Span { row, start, end: next - margin }
  } else {
    none
  }
}

// Returns these columns of each empty line under them, if that's more room for an answer.
fn lines_under(sheet: Sheet, columns: Span) -> List<Span> {
  claim every line in result { sheet.is_clear(line) }

  var count = 0
  while sheet.is_empty_line(columns.row + count + 1) { count += 1 }
  if count < min_empty_lines { return [] }

  List.filled_by(count - 1, at => Span { ..columns, row: columns.row + at + 1 })
}

// An answer that's already there, as in "Name:   Ann", isn't one.
fn is_label_at(reading: Reading, row: Size, column: Size) -> Bool {
  layout = reading.layout
  id = layout.item_at(row, column) else return false
  text = layout.text(id) else return false
  text.words().any(word => ends_in_prompt_sign(word))
    or last_phrase(layout, id) is not none
    or (reading.role(id).is_for_a_space
      and layout.after(id) is some(next)
      and not layout.is_text(next))
}

// What looked like the next label may be words to circle, as in "Y / N If so, why:".
fn is_before_list(room: Span, lists: [Mark]) -> Bool {
  next = lists.get(lists.partition_point(list => list.outline.end <= room.start)) else return false
  next.outline.start <= room.end + margin
}

// Says whether a phrase is a heading, or is there for a space that's drawn. It can't be there for
// one that's under `open_row`, whose room comes between them.
fn is_spoken_for(sheet: Sheet, reading: Reading, id: Id, open_row: Size?) -> Bool {
  layout = reading.layout
  is_cut_off = open_row is some(row) and reading.reaches_past(id, row)
  (reading.role(id).is_for_a_space and not is_cut_off and not asks_for_more(reading, id))
    or is_heading(layout, id)
    or (reading.role(id) == :section and is_space_next(sheet, layout, layout.span(id).row))
}

// Says whether a phrase is underlined, or is marked as a heading.
fn is_heading(layout: Layout, id: Id) -> Bool {
  sections.is_underlined(layout, layout.span(id))
    or sections.is_declared(layout, id)
    or is_section_number(layout.phrase_text(id))
}

// As in "[ ] Other:" and "Signed: ____  Date:". After a room, it has to be that room's caption, and
// not some column's heading.
fn asks_for_more(reading: Reading, id: Id) -> Bool {
  left = reading.layout.before(id) else return false
  if reading.layout.is_undrawn(left) { return reading.role(id) == :caption }

  ends_in_colon(reading.layout.phrase_text(id))
    and not reading.purposes[id].heads_checkboxes()
    and (reading.layout.is_checkbox(left) or reading.is_labeled_blank(left))
}

// Says whether a row with a space comes next, after at most one empty line and the top of a frame.
fn is_space_next(sheet: Sheet, layout: Layout, row: Size) -> Bool {
  var empty_lines = 0
  for next in row + 1..sheet.rows.size {
    if not layout.row(next).is_empty() { return layout.has_space(next) }
    if sheet.is_empty_line(next) { empty_lines += 1 }
    if empty_lines > 1 { break }
  }

  false
}

// Returns the columns from a row's first wall to its last. A character box's sides don't count.
fn framed_columns(layout: Layout, row: Size) -> Span? {
  var walls = List<Size>()
  for column, shape in layout.picture.rows[row] {
    if is_wall(shape) and layout.item_at(row, column) is none { walls.push(column) }
  }

  Span { row, start: try walls.first(), end: try walls.last() }
}
