// Divides the framed parts of a form into cells, and says what each one holds.
import unicode
import ./phrases { is_prompt }
import ./picture { Picture, is_rule, is_wall }
import ./sheet { Sheet, Span }
import ./spaces { Mark }

// A line is one blank, from wall to wall. A figure is any text that has no letter, and may end as a
// prompt does, as in "1:". A value is text that `tables` has found to stand where an answer would.
pub table Holds | is_blank: Bool | is_text: Bool | is_prompt: Bool | is_figure: Bool {
  nothing       | true           | false         | false           | false
  line          | true           | false         | false           | false
  marks         | false          | false         | false           | false
  words         | false          | true          | false           | false
  worded_prompt | false          | true          | true            | false
  figure        | false          | true          | false           | true
  figure_prompt | false          | true          | true            | true
  value         | false          | false         | false           | false
}

// What's between two walls of a row.
pub data Cell {
  span: Span,
  holds: Holds,
  is_dashes: Bool,  // such as |-----| or |:---:|, which may be part of a rule
}

pub fn Cell.has_same_walls(self, other: Cell) -> Bool {
  @span.start == other.span.start and @span.end == other.span.end
}

// Takes the marks that are drawn in each row, and returns each row's cells. None holds a value yet.
pub fn find(picture: Picture, drawn: [List<Mark>]) -> List<List<Cell>> {
  List.filled_by(drawn.size, row => cell_spans(picture, row).map(span => {
    shapes = picture.rows[row][span.start..span.end]
    is_dashes = shapes.any(is_rule) and shapes.all(shape => is_rule(shape) or shape is ' ' | ':')
    holds = marks_in(span, drawn[row]) else if is_dashes { :figure } else { text_in(picture, span) }
    Cell { span, holds, is_dashes }
  }))
}

fn cell_spans(picture: Picture, row: Size) -> List<Span> {
  var spans = List<Span>(), start: Size? = none
  for end, shape in picture.rows[row] {
    if not is_wall(shape) { continue }

    if start is some(left) and left < end { spans.push(Span { row, start: left, end }) }
    start = end + 1
  }

  spans
}

fn marks_in(span: Span, marks: [Mark]) -> Holds? {
  mark = try marks.get(marks.partition_point(mark => mark.outline.end <= span.start))
  if not mark.outline.overlaps(span) { return none }

  is_wide_line = mark.space.kind is :lines and mark.outline.width() + 2 >= span.width()
  if is_wide_line { :line } else { :marks }
}

fn text_in(picture: Picture, span: Span) -> Holds {
  if picture.rows[span.row][span.start..span.end].all(shape => shape == ' ') { return :nothing }

  text = picture.text(span)
  match (text.chars.any(unicode.is_letter), is_prompt(text)) {
    (true, false) => :words
    (true, true) => :worded_prompt
    (false, false) => :figure
    (false, true) => :figure_prompt
  }
}

test "a cell's text is told by whether it has a letter, and by how it ends" {
  row = find(Picture(Sheet("|  | Mon | Why? | 9 | 1: | -- |")), [[]])[0]
  expect row.map(cell => cell.holds)
    == [:nothing, :words, :worded_prompt, :figure, :figure_prompt, :figure]
  expect row.find_where(cell => cell.is_dashes) == 5
}
