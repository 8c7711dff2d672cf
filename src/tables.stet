// Tells the values that are printed in framed tables from their headings and their rows' labels.
import unicode
import ./boxes
import ./cells { Cell, Holds }
import ./picture { Picture, is_rule, is_word_char }
import ./sheet { Span }

pub data Tables {
  values: Set<Span> = Set(),  // the cells that have one
  // for a row, its first cell, if that's printed among empty ones
  row_labels: Map<Size, Span> = Map(),
  heading_rows: Set<Size> = Set(),  // of headings that take two rows, which they needn't fill
  body_rows: Set<Size> = Set(),  // that are under headings, and aren't the rest of a tall row
  row_numbers: Map<Size, Size> = Map(),  // in the tables that have values or row labels
  lines_above: Map<Size, Size> = Map(),  // for each line of their bodies, apart from the first
}

// In a table, it takes a letter to make a prompt. "1:" may be a value as any other figure may.
fn is_plain_text(cell: Cell) -> Bool { cell.holds == :words or cell.holds.is_figure }

// It has at least two cells. It `is_ruled` if a rule parts it from a next row with the same walls.
data Row { cells: List<Cell>, is_ruled: Bool = false }

fn Row.line(self) -> Size { @cells[0].span.row }

fn Row.has(self, holds: Holds) -> Bool { @cells[1..].any(cell => cell.holds == holds) }

fn Row.has_figure(self) -> Bool { @cells[1..].any(cell => cell.holds.is_figure) }

fn Row.is_full(self) -> Bool { @cells[1..].all(cell => cell.holds.is_text) }

fn Row.is_blank(self) -> Bool { @cells.all(cell => cell.holds.is_blank) }

fn Row.is_unlabeled(self) -> Bool { @cells[0].holds == :nothing }

// Takes the cells in each line of the form.
pub fn Tables.new(picture: Picture, all_cells: [List<Cell>]) -> Tables {
  var tables = Tables {}
  for rows in stacked_rows(picture, all_cells) {
    var top: Size = 0
    while top < rows.size {
      body = top + count_heading_rows(rows[top..])
      end = body + count_body_rows(picture, rows[top..body], rows[body..])
      tables.add(picture, rows[top..body], rows[body..end])
      if body == 2 and end > body and has_tall_headings(rows) {
        tables.heading_rows.extend([rows[0].line(), rows[1].line()])
      }

      top = end
    }
  }

  tables
}

// Gathers the rows that have the same walls, and at most a rule between each and the next.
fn stacked_rows(picture: Picture, all_cells: [List<Cell>]) -> List<List<Row>> {
  var all = List<List<Row>>()
  for line, cells in all_cells {
    row = as_row(picture, cells) else continue
    if edit all.last() is some(rows) and is_next(picture, rows[rows.size - 1], row) {
      edit upper = rows[rows.size - 1]
      upper.is_ruled = upper.line() + 1 < line
      rows.push(row)
    } else {
      all.push([row])
    }
  }

  all
}

// Dashes may be a value, unless they run from wall to wall or make a line across the whole row.
fn as_row(picture: Picture, cells: [Cell]) -> Row? {
  if cells.size < 2 { return none }

  dashes = cells.filter(cell => cell.is_dashes).map(cell => picture.text(cell.span))
  is_line = dashes.size == cells.size
    and dashes.all(text => text.count(" ") <= 2 or text.trim().char_count() > 1)
  if is_line or dashes.any(text => not text.has(' ')) { none } else { Row { cells } }
}

fn is_next(picture: Picture, upper: Row, lower: Row) -> Bool {
  under = picture.rows[upper.line() + 1]
  has_rule = upper.line() + 2 == lower.line() and under.any(is_rule) and not under.any(is_word_char)
  (has_rule or upper.line() + 1 == lower.line())
    and upper.cells.size == lower.cells.size
    and every at, cell in upper.cells { cell.has_same_walls(lower.cells[at]) }
}

// A row in which labels and blanks take turns, as in "| Name |   | Age |   |", heads nothing.
fn Row.may_be_headings(self) -> Bool {
  @is_full() or any at in 1..@cells.size {
    @cells[at - 1].holds == :words and @cells[at].holds == :words
  }
}

fn count_heading_rows(rows: [Row]) -> Size {
  if not rows[0].may_be_headings() { return 0 }

  var count = 1
  while not rows[count - 1].is_ruled
      and rows.get(count) is some(next)
      and (next.is_full() or (next.is_unlabeled() and next.has(:words)))
      and (count == 1 or not next.has_figure()) {
    count += 1
  }

  if rows[count - 1].is_ruled { return count }

  // With no rule under them, a second row is known by the empty cell over the rows' labels.
  [upper, lower, next, ..] = rows else return 1
  is_drawn = next.has(:line) or next.has(:marks)
  is_second = lower.cells.size > 2
    and lower.is_full()
    and not lower.has_figure()
    and (upper.is_unlabeled() or (lower.is_unlabeled() and is_drawn))
  if is_second { 2 } else { 1 }
}

fn has_tall_headings(rows: [Row]) -> Bool {
  [upper, lower, next, ..] = rows else return false
  not upper.is_ruled
    and upper.has(:words)
    and (upper.is_unlabeled() or lower.is_unlabeled())
    and (upper.cells.size > 2 or next.is_blank())
}

// Counts the rows up to the next table that has the same walls.
fn count_body_rows(picture: Picture, headings: [Row], rows: [Row]) -> Size {
  for at in 0..rows.size {
    is_end = if headings.is_empty() {
      at > 0 and are_first_headings(rows, at)
    } else {
      ends_body(picture, headings, rows, at)
    }

    if is_end { return at }
  }

  rows.size
}

fn Row.may_be_later_headings(self) -> Bool { @may_be_headings() and not @has_figure() }

fn are_first_headings(rows: [Row], at: Size) -> Bool {
  rows[at].may_be_later_headings()
    and rows[at - 1..at + 1].any(row => row.is_ruled or row.is_unlabeled())
}

// A row of words has been filled in, unless it's laid out as headings are.
fn ends_body(picture: Picture, headings: [Row], rows: [Row], at: Size) -> Bool {
  (row, last) = (rows[at], headings[headings.size - 1])
  previous = if at == 0 { last } else { rows[at - 1] }

  // Labels that are in their boxes, over the room for their answers, end with those boxes.
  if previous.is_ruled and not last.is_ruled {
    return previous.is_unlabeled() or row.may_be_later_headings()
  }

  // What looked like a second row of headings may be the answers in such boxes.
  if at == 0 and are_labeled_boxes(headings, rows) { return true }
  if not row.is_full() or row.has_figure() { return false }

  is_ruled_off =
    previous.is_ruled and row.is_ruled and at + 2 < rows.size and not rows[at + 1].is_ruled

  // Labels that each have a cell under them take turns with those cells.
  are_labels = (if at == 0 { headings.size > 1 } else { not previous.is_full() })
    and not row.is_unlabeled()
    and row.is_ruled == headings[0].is_ruled
    and rows.get(at + 1)?.is_blank() == true
    and not (rows[at + 1].is_ruled and rows[at + 2].is_blank())
  is_ruled_off or are_labels or not row.has(:words) or row.texts(picture) == last.texts(picture)
}

fn are_labeled_boxes(headings: [Row], rows: [Row]) -> Bool {
  ([_, _], [labels, room, ..]) = (headings, rows) else return false
  labels.may_be_later_headings()
    and not labels.is_ruled
    and (room.is_ruled or rows.size == 2)
    and (labels.is_full() or room.is_unlabeled())
    and (room.cells[0].holds != :words or not headings.any(row => row.is_unlabeled()))
}

fn Row.texts(self, picture: Picture) -> List<Text> {
  @cells[1..].map(cell => picture.text(cell.span))
}

fn Tables.add(edit self, picture: Picture, headings: [Row], lines: [Row]) {
  rows = without_tall_lines(lines, has_headings: not headings.is_empty())
  if not headings.is_empty() { @body_rows.extend(rows.map(row => row.line())) }

  printed = printed_cells(picture, headings, rows)
  for (column, span) in printed {
    if column == 0 and is_row_label(picture, span) {
      @row_labels[span.row] = span
    } else {
      @values.add(span)
    }
  }

  if not printed.is_empty() and lines.size > 1 { @number_rows(lines) }
}

// Returns the column and the span of each cell whose text stands where an answer would.
fn printed_cells(picture: Picture, headings: [Row], rows: [Row]) -> List<(Size, Span)> {
  if not rows.any(row => row.cells.any(cell => cell.holds.is_blank)) { return [] }

  var printed = List<(Size, Span)>()
  for column in 0..rows[0].cells.size {
    has_blank = rows.any(row => row.cells[column].holds.is_blank)
    has_heading = headings.any(row => row.cells[column].holds.is_text)
    for row in rows {
      cell = row.cells[column]
      if not is_plain_text(cell) { continue }

      is_printed = if has_heading {
        has_blank or row.has_number(picture, column) or cell.is_dashes
      } else {
        has_blank and row.has_value_without_heading(column)
      }

      if is_printed { printed.push((column, cell.span)) }
    }
  }

  printed
}

// With no outer wall, a row's label is before its first cell.
fn is_row_label(picture: Picture, first_cell: Span) -> Bool {
  picture.text(first_cell).chars.any(is_word_char)
    and not picture.rows[first_cell.row][..first_cell.start].any(is_word_char)
}

fn Tables.number_rows(edit self, lines: [Row]) {
  for at, row in lines {
    @row_numbers[row.line()] = at + 1
    if at > 0 { @lines_above[row.line()] = lines[at - 1].line() }
  }
}

// Leaves out the lines that are only more room for the label over them. Under headings, a line with
// no label is a row of its own, unless it's under a prompt or the rows have rules between them.
// One over the last line doesn't count, since that may only set a total apart.
fn without_tall_lines(lines: [Row], has_headings: Bool) -> List<Row> {
  may_be_tall = not has_headings or any at in 0..lines.size - 2 { lines[at].is_ruled }
  var rows = List<Row>(), is_tall = false
  for at, line in lines {
    first = line.cells[0]
    is_top = at == 0 or lines[at - 1].is_ruled
    if is_tall and line.is_unlabeled() and not is_top { continue }

    is_tall = first.holds is :worded_prompt | :marks
      or (is_plain_text(first) and may_be_tall and (is_top or is_tall))
    rows.push(line)
  }

  rows
}

// A number doesn't replace a row's label, even in a column that has no empty cell left.
fn Row.has_number(self, picture: Picture, column: Size) -> Bool {
  @cells[0].holds is :words | :worded_prompt
    and @cells[column].holds.is_figure
    and picture.text(@cells[column].span).chars.any(unicode.is_digit)
}

// With no heading, words may be a second label or a unit, and a narrow cell a character's box.
fn Row.has_value_without_heading(self, column: Size) -> Bool {
  may_be_label = column % 2 == 0 and @cells.size % 2 == 0
  may_be_unit = column > 1 and column == @cells.size - 1
  column > 0
    and @cells[0].holds is :words | :worded_prompt
    and @cells[column].span.width() > boxes.max_width
    and (@cells[column].holds.is_figure or not (may_be_label or may_be_unit))
}
