// Divides the framed parts of a form into cells, and says what each one holds.
import ./phrases { is_prompt }
import ./picture { Picture, is_rule, is_wall }
import ./sheet { Sheet, Span }
import ./spaces { Mark }

pub type Holds =
  | nothing
  | line  // one blank, from wall to wall
  | marks
  | text
  | prompt
  | value  // text that stands where an answer would

// What's between two walls of a row.
pub data Cell {
  span: Span,
  holds: Holds,
  panel: Size,
  is_under_prompt: Bool,  // with only empty cells between
}

// Cells with the same walls that are stacked with no rule between them.
pub data Panel {
  top: Size,
  holds: List<Holds>,  // from the top down
  is_marked: Bool = false,
  first_text_row: Size? = none,
  last_text_row: Size? = none,
  row_label_row: Size? = none,  // the first in which it names the space to its right
  is_under_heading: Bool,       // there's text between the same walls, above a rule
}

pub data Frames { rows: List<List<Cell>>, panels: List<Panel> }

pub fn Frames.new(picture: Picture, marks: [List<Mark>], values: Set<Span>) -> Frames {
  var frames = Frames { rows: [], panels: [] }
  for row, own_marks in marks {
    insides =
      between_walls(picture, row).filter(span => values.has(span) or not is_ruled(picture, span))
    holds = insides.map(span => {
      if values.has(span) { Holds.value } else { contents(picture, span, own_marks) }
    })

    var cells = List<Cell>()
    for at, span in insides {
      panel = frames.panel_for(picture, span)
      frames.panels[panel].add(holds[at], holds.get(at + 1))
      is_under_prompt = frames.with_same_walls(span, row - 1) is some(above)
        and (above.holds == :prompt or (above.holds == :nothing and above.is_under_prompt))
      cells.push(Cell { span, holds: holds[at], panel, is_under_prompt })
    }

    frames.rows.push(cells)
  }

  frames
}

pub fn between_walls(picture: Picture, row: Size) -> List<Span> {
  var spans = List<Span>(), start: Size? = none
  for end, shape in picture.rows[row] {
    if not is_wall(shape) { continue }

    if start is some(left) and left < end { spans.push(Span { row, start: left, end }) }
    start = end + 1
  }

  spans
}

// Such as |-----| or |:---:|.
pub fn is_ruled(picture: Picture, span: Span) -> Bool {
  shapes = picture.rows[span.row][span.start..span.end]
  shapes.any(is_rule) and shapes.all(shape => is_rule(shape) or shape is ' ' | ':')
}

pub fn contents(picture: Picture, span: Span, marks: [Mark]) -> Holds {
  if marks.get(marks.partition_point(mark => mark.outline.end <= span.start)) is some(mark)
      and mark.outline.overlaps(span) {
    is_wide_line = mark.space.kind is :lines and mark.outline.width() + 2 >= span.width()
    return if is_wide_line { :line } else { :marks }
  }

  text = picture.text(span)
  if text.bytes.all(byte => byte == ' ') {
    :nothing
  } else if is_prompt(text) {
    :prompt
  } else {
    :text
  }
}

fn Frames.panel_for(edit self, picture: Picture, span: Span) -> Size {
  if @with_same_walls(span, span.row - 1) is some(above) { return above.panel }

  is_under_heading = is_rule(picture.at(span.row - 1, span.middle()))
    and @with_same_walls(span, span.row - 2) is some(above)
    and @panels[above.panel].has_heading()
  @panels.push(Panel { top: span.row, holds: [], is_under_heading })
  @panels.size - 1
}

pub fn Frames.with_same_walls(self, span: Span, row: Int) -> Cell? {
  cells = try @rows.get(row)
  cell = try cells.get(cells.partition_point(cell => cell.span.start < span.start))
  if cell.span.start == span.start and cell.span.end == span.end { cell } else { none }
}

fn Panel.add(edit self, holds: Holds, on_right: Holds?) {
  row = @top + @holds.size
  @holds.push(holds)
  if holds == :marks { @is_marked = true }
  if holds is not (:text | :prompt) { return }

  @first_text_row = @first_text_row else row
  @last_text_row = row
  if on_right is some(:nothing | :line | :marks) { @row_label_row = @row_label_row else row }
}

pub fn Panel.has_heading(self) -> Bool { @is_under_heading or @first_text_row is not none }

pub fn Panel.bottom(self) -> Int { @top + @holds.size - 1 }

test "cells with the same walls make a panel, up to a rule" {
  picture = Picture(Sheet("| A: | B |\n|----|---|\n| C  |   |\n|    |   |"))
  frames = Frames(picture, [[], [], [], []], Set())
  expect frames.panels.map(panel => panel.holds)
    == [[:prompt], [:text], [:text, :nothing], [:nothing, :nothing]]
  expect frames.panels[2].row_label_row == 2 and frames.panels[3].is_under_heading
}
