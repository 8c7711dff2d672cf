// Everything on a form in reading order, and what's beside, above and below each thing.
import ./chains
import ./marks
import ./phrases { is_prompt }
import ./picture { Picture, is_rule }
import ./sheet { Sheet, Span }
import ./spaces { Mark, Space }
import ./tables { Tables }

// The most rows, of rules or of nothing, that may lie between a space and its label.
const max_rows_between = 2

// A value is printed in a table's cell, in place of an answer. It's neither a label nor a space.
pub type Content = text(Text) | space(Space) | value(Text)

pub data Item { span: Span, content: Content }

// An item's position in the layout's list.
pub type Id = Size

pub type Layout {
  pub readonly picture: Picture,
  pub readonly items: List<Item>,
  tables: Tables,
  row_starts: List<Id>,
  space_counts: List<Size>,  // for each row, including its values
  undrawn: Set<Span> = Set(),  // the outlines of open labels' rooms, and of lists to circle
  caption_rows: Set<Size> = Set(),  // known to be for the blanks over them, and nothing else
  pub readonly heading_starts: Set<Id> = Set(),  // phrases that begin the heading under them
  parted_boxes: Set<Id> = Set(),  // the checkboxes of rows such as "No [ ] Yes [ ] If so, why?"
}

pub table Direction | step: Int {
  up                | -1
  down              | 1
}

// Items that are side by side in another row.
pub data Neighbors { ids: List<Id>, rows_between: Size }

pub fn Layout.new(sheet: Sheet) -> Layout {
  picture = Picture(sheet)
  (all_marks, printed) = marks.find(picture)
  laid_out(sheet, picture, printed, all_marks, label_ends: Set())
}

// Returns the layout that a sheet would have if `more` were drawn on it too, and each of
// `label_ends` were part of the phrase before it.
pub fn Layout.with_marks(self, sheet: Sheet, more: [Mark], label_ends: Set<Span>) -> Layout {
  var picture = @picture, all_marks = List.filled(sheet.rows.size, List<Mark>())
  for item in @items {
    if item.content is :space(space) {
      all_marks[item.span.row].push(Mark { outline: item.span, space })
    }
  }

  for mark in more {
    if mark.space.kind is :lines { picture.draw_line(mark.outline) }
    all_marks[mark.outline.row].push(mark)
  }

  for edit row in all_marks { row.sort_by(mark => mark.outline.start) }
  Layout {
    ..laid_out(sheet, picture, @tables, all_marks, label_ends),
    undrawn: Set.of(more.map(mark => mark.outline)),
    caption_rows: @caption_rows,
  }
}

// Returns a layout in which nothing under these rows has a neighbor in them or beyond them.
pub fn Layout.with_caption_rows(self, take rows: Set<Size>) -> Layout {
  Layout { ..copy self, caption_rows: rows, heading_starts: Set() }
}

pub fn Layout.with_heading_starts(self, take starts: Set<Id>) -> Layout {
  Layout { ..copy self, heading_starts: starts }
}

// Returns the phrases in a heading's upper row, which are none for any other text.
pub fn Layout.starts_over(self, heading: Span) -> List<Id> {
  if @heading_starts.is_empty() { return [] }

  @overlapping(heading.row - 1, heading).filter(id => @heading_starts.has(id))
}

// Puts any upper row that some text has in front of it.
pub fn Layout.with_start(self, span: Span, text: Str) -> Text {
  starts = @starts_over(span)
  if starts.is_empty() { text } else { "{@texts(starts, " ")} {text}" }
}

// Joins some phrases with commas, each after any upper row that it has.
pub fn Layout.whole_texts(self, ids: [Id]) -> Text {
  ids.map(id => @with_start(@span(id), @phrase_text(id))).join(", ")
}

pub fn Layout.is_caption_row(self, row: Size) -> Bool { @caption_rows.has(row) }

fn laid_out(
  sheet: Sheet,
  take picture: Picture,
  take tables: Tables,
  all_marks: [List<Mark>],
  label_ends: Set<Span>,
) -> Layout {
  var values = List.filled(all_marks.size, List<Item>())
  for span in tables.values.keys().sorted_by(span => span.start) {
    values[span.row].push(Item { span, content: :value(phrases.of_value(sheet, span)) })
  }

  var items = List<Item>(), row_starts: List<Id> = [0], space_counts = List<Size>()
  for row, found in all_marks {
    printed = phrases.find(sheet, picture, row, all_marks, label_ends)
      .filter(phrase => not overlaps_any(values[row], phrase.span))
    row_items = printed.map(phrase => Item { span: phrase.span, content: :text(phrase.text) })
      + found.map(mark => Item { span: mark.outline, content: :space(mark.space) })
      + values[row]

    items.extend(row_items.sorted_by(item => item.span.start))
    row_starts.push(items.size)
    space_counts.push(found.size + values[row].size)
  }

  var layout = Layout { picture, items, tables, row_starts, space_counts }
  for chain in chains.find(layout) {
    if chains.find_pair_before_boxes(layout, chain) is not none {
      layout.parted_boxes.extend(chain)
    }
  }

  layout
}

fn overlaps_any(items: [Item], span: Span) -> Bool {
  items.get(items.partition_point(item => item.span.end <= span.start))?.span.overlaps(span) == true
}

pub fn Layout.span(self, id: Id) -> Span { @items[id].span }

pub fn Layout.text(self, id: Id) -> Str? {
  :text(text) = @items[id].content else return none
  text
}

// Returns the text of an item that's known to be a phrase.
pub fn Layout.phrase_text(self, id: Id) -> Str { @text(id) else panic("a space has no text") }

pub fn Layout.space(self, id: Id) -> read Space? {
  :space(space) = @items[id].content else return none
  space
}

pub fn Layout.is_text(self, id: Id) -> Bool { @items[id].content is :text(_) }

pub fn Layout.is_blank(self, id: Id) -> Bool {
  @items[id].content is :space(_) and not @is_checkbox(id) and not @is_list(id)
}

pub fn Layout.is_value(self, id: Id) -> Bool { @items[id].content is :value(_) }

// Says whether a phrase is printed among the empty cells of a table's first column. It labels its
// own row, and nothing over it or under it.
pub fn Layout.is_printed_row_label(self, id: Id) -> Bool {
  @tables.row_labels.get(@span(id).row) is some(cell) and cell.overlaps(@span(id))
}

// Returns which of a table's rows this is, if values may keep its blanks from being counted.
pub fn Layout.row_number(self, row: Size) -> Size? { @tables.row_numbers.get(row) }

// Returns the first of the values that are directly before an item, or else that item.
pub fn Layout.back_over_values(self, id: Id) -> Id {
  var first = id
  while @before(first) is some(left) and @is_value(left) { first = left }
  first
}

// Says whether an item is an open label's room, or a list to circle.
pub fn Layout.is_undrawn(self, id: Id) -> Bool { @has_undrawn(@span(id)) }

pub fn Layout.has_undrawn(self, outline: Span) -> Bool { @undrawn.has(outline) }

// Says whether an item is a list of words to circle.
pub fn Layout.is_list(self, id: Id) -> Bool { @space(id)?.kind is some(:circles(_)) }

pub fn Layout.is_after_list(self, id: Id) -> Bool { @before(id) is some(left) and @is_list(left) }

// A checkbox that has no text or other checkbox beside it, as in a table's column, doesn't count,
// since it's labeled as a blank is.
pub fn Layout.is_checkbox(self, id: Id) -> Bool {
  @is_ticked_space(id)
    and [@before(id), @after(id)].any(
      side => side is some(other) and (@is_text(other) or @is_ticked_space(other))
    )
}

fn Layout.is_ticked_space(self, id: Id) -> Bool { @space(id)?.kind is some(:choices(_)) }

// Says whether a row has a horizontal line across the middle of these columns.
pub fn Layout.is_ruled(self, row: Int, columns: Span) -> Bool {
  is_rule(@picture.at(row, columns.middle()))
}

// Says whether there's an empty line, and not just a rule, between a span and another row.
pub fn Layout.is_parted(self, span: Span, other_row: Size) -> Bool {
  for row in min(span.row, other_row) + 1..max(span.row, other_row) {
    if @row(row).is_empty() and not @is_ruled(row, span) { return true }
  }

  false
}

// Joins the text of these items, which all have to be text.
pub fn Layout.texts(self, ids: [Id], separator: Str) -> Text {
  ids.map(id => @phrase_text(id)).join(separator)
}

pub fn Layout.row(self, row: Int) -> [Item] {
  if not 0 <= row < @picture.rows.size { return [] }

  @items[@row_starts[row]..@row_starts[row + 1]]
}

// Returns the item that covers a column.
pub fn Layout.item_at(self, row: Size, column: Size) -> Id? {
  @overlapping(row, Span { row, start: column, end: column + 1 }).first()
}

pub fn Layout.has_space(self, row: Size) -> Bool { @space_counts[row] > 0 }

pub fn Layout.has_drawn_space(self, row: Size) -> Bool {
  @has_space(row)
    and @row(row).any(item => item.content is :space(_) and not @undrawn.has(item.span))
}

// Says whether a row has both text and a space.
pub fn Layout.is_labeled_row(self, row: Size) -> Bool { 0 < @space_counts[row] < @row(row).size }

// The row mustn't be empty.
pub fn Layout.first_in(self, row: Size) -> Id { @row_starts[row] }

pub fn Layout.row_ids(self, row: Size) -> List<Id> {
  List.filled_by(@row(row).size, at => @row_starts[row] + at)
}

pub fn Layout.before(self, id: Id) -> Id? {
  if id > @row_starts[@span(id).row] { id - 1 } else { none }
}

pub fn Layout.after(self, id: Id) -> Id? {
  if id + 1 < @row_starts[@span(id).row + 1] { id + 1 } else { none }
}

pub fn Layout.text_before(self, id: Id) -> Id? {
  left = try @before(id)
  if @is_text(left) { left } else { none }
}

pub fn Layout.text_after(self, id: Id) -> Id? {
  right = try @after(id)
  if @is_text(right) { right } else { none }
}

pub fn Layout.is_alone(self, id: Id) -> Bool { @row(@span(id).row).size == 1 }

// The number of columns between two items of a row.
pub fn Layout.gap(self, left: Id, right: Id) -> Int { @span(right).start - @span(left).end }

// Says whether an item is a checkbox in a row such as "No [ ] Yes [ ] If so, why?". The words after
// such a box don't go with it just by being next to it.
pub fn Layout.is_parted_from_next(self, id: Id) -> Bool { @parted_boxes.has(id) }

// Returns the nearest items that are over or under a span.
pub fn Layout.neighbors(self, span: Span, direction: Direction) -> Neighbors? {
  for rows_between in 0..=max_rows_between {
    row = span.row + direction.step * (rows_between + 1)
    if direction == :up and Size.of(row) is some(upper) and @is_caption_row(upper) { return none }

    ids = @overlapping(row, span)
    if not ids.is_empty() { return Neighbors { ids, rows_between } }

    // A prompt on a row of its own also introduces what's indented past its end.
    if direction == :up
        and @row(row) is [Item { content: :text(text), span: prompt }]
        and is_prompt(text)
        and prompt.start <= span.start {
      return Neighbors { ids: [@row_starts[row]], rows_between }
    }
  }

  none
}

// Returns a blank's neighbors. Going up, that's past what's printed in the cells of its column.
pub fn Layout.neighbors_in_column(self, span: Span, direction: Direction) -> Neighbors? {
  var top = span
  while direction == :up and @printed_row_over(top) is some(row) { top.row = row }
  @neighbors(top, direction)
}

// Returns the previous row of a table, if something is printed there in these columns.
fn Layout.printed_row_over(self, span: Span) -> Size? {
  row = try @tables.lines_above.get(span.row)
  is_printed = @tables.row_labels.get(row)?.overlaps(span) == true
    or @overlapping(row, span).any(id => @is_value(id))
  if is_printed { row } else { none }
}

// Returns the items of a row that share any columns with a span.
pub fn Layout.overlapping(self, row: Int, span: Span) -> List<Id> {
  items = @row(row)
  var ids = List<Id>()
  for at in items.partition_point(item => item.span.end <= span.start)..items.size {
    if not items[at].span.overlaps(span) { break }
    ids.push(@row_starts[row] + at)
  }

  ids
}

test "items come in reading order, and know their neighbors" {
  layout = Layout(Sheet("Name   Age\n\n_____  ___ years\nWhy?\n      ____"))
  expect layout.texts([0, 1, 4, 5], "/") == "Name/Age/years/Why?"
  expect layout.before(2) is none and layout.after(3) == 4 and layout.gap(2, 3) == 2
  expect layout.neighbors(layout.span(3), :up) == Neighbors { ids: [1], rows_between: 1 }
  expect layout.neighbors(layout.span(2), :down) == Neighbors { ids: [5], rows_between: 0 }
  expect layout.neighbors(layout.span(6), :up) == Neighbors { ids: [5], rows_between: 0 }
  expect layout.neighbors(layout.span(6), :down) is none
}
