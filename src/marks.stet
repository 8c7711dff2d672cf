// Finds the answer spaces that are drawn on a form.
import ./boxes
import ./cells
import ./checkboxes
import ./empty_cells
import ./parts
import ./picture { Picture, is_currency, is_dot, is_wall, is_word_char }
import ./sheet { Span }
import ./small_blanks
import ./spaces { Mark }
import ./tables { Tables }
import ./printed_ticks

// Returns each row's marks, from left to right, and what's printed in the tables among them.
pub fn find(picture: Picture) -> (List<List<Mark>>, Tables) {
  var drawn = List.filled_by(picture.rows.size, row => scan_row(picture, row))
  printed_ticks.add(picture, edit drawn)
  for edit marks in drawn {
    if marks.any(mark => is_dotted(picture, mark)) { marks = without_leaders(picture, marks) }
  }

  all_cells = cells.find(picture, drawn)
  printed = Tables(picture, all_cells)
  framed = empty_cells.find(picture, all_cells, printed)
  all = List.filled_by(picture.rows.size, row => {
    parts.join(picture, (drawn[row] + framed[row]).sorted_by(mark => mark.outline.start))
  })

  (all, printed)
}

fn scan_row(picture: Picture, row: Size) -> List<Mark> {
  var marks = List<Mark>(), column: Size = 0
  while column < picture.rows[row].size {
    found = boxes.row_at(picture, row, column)
      else checkboxes.at(picture, row, column)
      else blank_at(picture, row, column)
    if found is some(mark) {
      column = mark.outline.end
      marks.push(mark)
    } else {
      column += 1
    }
  }

  checkboxes.convert_short_blanks(picture, edit marks)
  small_blanks.convert(picture, row, marks)
}

fn blank_at(picture: Picture, row: Size, start: Size) -> Mark? {
  match picture.at(row, start) {
    '_' => underscores(picture, row, start)
    '.' | '…' => dots(picture, row, start)
    '-' => dashes(picture, row, start)
    ' ' => after_currency(picture, row, start)
    '[' => brackets(picture, row, start, ']')
    '(' => brackets(picture, row, start, ')')
    else => none
  }
}

fn blank(slot: Span) -> Mark { Mark { outline: slot, space: spaces.line(slot) } }

// One underscore, or two inside a word, are more likely to be part of a name.
fn underscores(picture: Picture, row: Size, start: Size) -> Mark? {
  end = picture.run_end(row, start, shape => shape == '_')
  is_in_word = is_word_char(picture.at(row, start - 1)) and is_word_char(picture.at(row, end))
  if end - start < if is_in_word { 3 } else { 2 } { return none }

  blank(Span { row, start, end })
}

// A dotted line has to be longer than an ellipsis, unless it's part of a date such as ../../....
fn dots(picture: Picture, row: Size, start: Size) -> Mark? {
  var end = picture.run_end(row, start, is_dot)
  if end == start + 1 {
    while picture.at(row, end) == ' ' and picture.at(row, end + 1) == '.' { end += 2 }
  }

  count = picture.rows[row][start..end].sum(dots_in)
  before = picture.at(row, start - 1)
  is_in_date = before == '/' or picture.at(row, end) == '/'
  needed = if is_in_date { 2 } else if is_word_char(before) { 5 } else { 4 }
  if count < needed { return none }

  blank(Span { row, start, end })
}

table dots_in(shape: Char) -> Int {
  '…'  => 3
  '.'  => 1
  else => 0
}

// Dashes are a rule or an underline, except straight after a label's colon.
fn dashes(picture: Picture, row: Size, start: Size) -> Mark? {
  if picture.at(row, start - 1) != ' ' or picture.ink_before(row, start) != ':' { return none }

  end = picture.run_end(row, start, shape => shape == '-')
  if end - start < 4 { return none }

  blank(Span { row, start, end })
}

// A table's cell that has nothing in it but a currency sign.
fn after_currency(picture: Picture, row: Size, start: Size) -> Mark? {
  if not is_currency(picture.at(row, start - 1)) { return none }

  end = picture.run_end(row, start, shape => shape == ' ')
  is_in_cell = is_wall(picture.ink_before(row, start - 1)) and is_wall(picture.at(row, end))
  if is_in_cell and end - start >= 3 { blank(Span { row, start, end }) } else { none }
}

fn brackets(picture: Picture, row: Size, start: Size, closer: Char) -> Mark? {
  filler = picture.at(row, start + 1)
  if filler is not (' ' | '_') { return none }

  end = picture.run_end(row, start + 1, shape => shape == filler)
  inside = Span { row, start: start + 1, end }
  if picture.at(row, end) != closer or inside.width() < 2 { return none }

  Mark { outline: Span { row, start, end: end + 1 }, space: spaces.line(inside) }
}

// Drops the dots that only lead the eye from a label to its space, as in "Total ...... $____".
fn without_leaders(picture: Picture, marks: [Mark]) -> List<Mark> {
  var kept = List<Mark>()
  for at, mark in marks {
    if marks.get(at + 1) is some(next) and is_leader(picture, mark, next) { continue }
    kept.push(mark)
  }

  kept
}

fn is_leader(picture: Picture, mark: Mark, next: Mark) -> Bool {
  if not is_dotted(picture, mark) or is_dotted(picture, next) { return false }

  between = picture.rows[mark.outline.row][mark.outline.end..next.outline.start]
  if next.space.kind is not :choices(_) {
    return between.size <= 4 and not between.any(is_word_char)
  }

  // In "Name ...... [ ] Unknown", the dots are a blank.
  if between.any(is_word_char) { return checkboxes.word_after(picture, mark.outline) == "yes" }

  checkboxes.word_after(picture, next.outline) is "yes" | ""
}

fn is_dotted(picture: Picture, mark: Mark) -> Bool {
  is_dot(picture.at(mark.outline.row, mark.outline.start))
}
