// Decides which of the empty room inside frames is for answers, and which is only layout.
import ./boxes
import ./cells { Cell }
import ./panels { Frames }
import ./picture { Picture, is_rule }
import ./sheet { Span }
import ./spaces { Mark, Space }
import ./tables { Tables }

// The least room after a prompt in its cell that counts as a blank.
const min_room_after_prompt = 4

// Takes each row's cells, and returns each row's marks for the spaces that are only framed.
pub fn find(
  picture: Picture,
  take all_cells: List<List<Cell>>,
  tables: Tables,
) -> List<List<Mark>> {
  frames = Frames(picture, all_cells, tables.values)
  frames.rows.map(row => in_row(picture, frames, tables, row))
}

fn in_row(picture: Picture, frames: Frames, tables: Tables, row: [Cell]) -> List<Mark> {
  if is_padding(frames, row) { return [] }

  has_frames = row.any(cell => is_framed(picture, frames, cell))
  var marks = List<Mark>(), at: Size = 0
  while at < row.size {
    box_count = count_boxes(frames, row[at..])
    if box_count >= 2 {
      marks.push(as_boxes(row[at..at + box_count]))
      at += box_count
      continue
    }

    is_between_frames = has_frames and not is_framed(picture, frames, row[at])
    slot = match row[at].holds {
      :nothing if not is_between_frames and is_for_answer(frames, tables, row, at) => row[at].span
      holds if holds.is_prompt => room_after_prompt(picture, frames, row[at], row.get(at + 1))
      else => none
    }

    if slot is some(span) { marks.push(Mark { outline: span, space: spaces.line(span) }) }
    at += 1
  }

  marks
}

// An empty row only spaces things out if it's among drawn blanks, or is around or between texts.
fn is_padding(frames: Frames, row: [Cell]) -> Bool {
  if row.any(cell => cell.holds != :nothing or is_room_under_prompt(frames, cell)) { return false }
  if row.any(cell => frames.panel_of(cell).is_marked) { return true }

  [only] = row else return false
  panel = frames.panel_of(only)
  (some(first), some(last)) = (panel.first_text_row, panel.last_text_row) else return false
  first < only.span.row < last or (panel.top < first and last < panel.bottom())
}

// A single empty row between a prompt and what follows it is only spacing.
fn is_room_under_prompt(frames: Frames, cell: Cell) -> Bool {
  panel = frames.panel_of(cell)
  at = cell.span.row - panel.top
  panel.is_under_prompt[at]
    and (panel.holds[at - 1] == :nothing or panel.holds.get(at + 1) is none | some(:nothing))
}

fn is_framed(picture: Picture, frames: Frames, cell: Cell) -> Bool {
  panel = frames.panel_of(cell)
  [panel.top - 1, panel.bottom() + 1].any(row => is_rule(picture.at(row, cell.span.middle())))
}

// Counts the character boxes that these cells begin with. Under a heading, they'd be a table.
fn count_boxes(frames: Frames, cells: [Cell]) -> Size {
  width = cells[0].span.width()
  cells.find_where(cell => {
    not is_box_sized(cell)
      or cell.holds != :nothing
      or cell.span.width() != width
      or frames.panel_of(cell).has_heading()
  }) else cells.size
}

fn is_box_sized(cell: Cell) -> Bool { cell.span.width() <= boxes.max_width }

fn as_boxes(cells: [Cell]) -> Mark {
  slots = cells.map(cell => cell.span)
  outline = Span { ..slots[0], start: slots[0].start - 1, end: slots[slots.size - 1].end + 1 }
  Mark { outline, space: Space { slots, kind: :boxes } }
}

fn is_for_answer(frames: Frames, tables: Tables, row: [Cell], at: Size) -> Bool {
  cell = row[at]
  if tables.heading_rows.has(cell.span.row) { return false }

  panel = frames.panel_of(cell)
  is_after_text = row.get(at - 1)?.holds is some(left) and (left.is_text or left == :value)
  is_under_row_label = panel.row_label_row is some(label) and label < cell.span.row
  is_beside_boxes = [at - 1, at + 1].any(side => {
    row.get(side) is some(other) and is_box_sized(other) and other.holds is :nothing | :marks
  })

  (tables.body_rows.has(cell.span.row) or not (is_under_row_label or is_corner(frames, row, at)))
    and (is_after_text or is_room_under_prompt(frames, cell) or not panel.is_marked)
    and (panel.has_heading() or not is_beside_boxes)
}

// The cell over a table's row labels, beside its column headings.
fn is_corner(frames: Frames, row: [Cell], at: Size) -> Bool {
  at == 0
    and row.size > 1
    and not frames.panel_of(row[0]).is_under_heading
    and frames.panel_of(row[0]).top == row[0].span.row
    and row[1..].all(cell => cell.holds.is_text)
    and cell_below(frames, row[0])?.holds.is_text == true
}

fn cell_below(frames: Frames, cell: Cell) -> Cell? {
  frames.with_same_walls(cell, cell.span.row + 1)
    else frames.with_same_walls(cell, cell.span.row + 2)
}

// The rest of "| Name:      |" is a blank, unless the prompt is for what's beside it or below it.
fn room_after_prompt(picture: Picture, frames: Frames, cell: Cell, on_right: Cell?) -> Span? {
  span = cell.span
  is_answered_elsewhere = on_right?.holds is some(:nothing | :line)
    or frames.panel_of(cell).is_marked
    or cell_below(frames, cell)?.holds is some(:nothing | :line | :value)
    or frames.with_same_walls(cell, span.row + 1)?.holds is some(:words | :figure)
    or (on_right is some(right) and right.holds == :marks and not has_own_label(picture, right))
  if is_answered_elsewhere { return none }

  var start = span.end
  while picture.at(span.row, start - 2) == ' ' and picture.at(span.row, start - 1) == ' ' {
    start -= 1
  }

  if span.end - start >= min_room_after_prompt { Span { ..span, start } } else { none }
}

fn has_own_label(picture: Picture, cell: Cell) -> Bool { picture.text(cell.span).has(':') }
