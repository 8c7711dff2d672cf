// A sheet with one character for each column, in which lines and boxes are easy to look for.
import unicode
import ./sheet { Column, Sheet, Span }

// White space that can't be written on, such as a tab or what's beyond the end of a row.
pub const void: Char = '\t'

// The shapes of ： and ？. As with other wide signs, they aren't the signs themselves.
const wide_colon: Char = '\u{fe55}'
const wide_question_mark: Char = '\u{fe56}'

pub type Picture { pub readonly rows: List<List<Char>> }

pub fn Picture.new(sheet: Sheet) -> Picture {
  Picture { rows: sheet.rows.map(row => shapes_of(row.columns)) }
}

fn shapes_of(columns: [Column]) -> List<Char> {
  var shapes = List<Char>(), shape = void
  for at, column in columns {
    // An empty column keeps the shape of the wide character that covers it.
    if not column.is_empty() { shape = shape_of(column, is_wide: columns.get(at + 1) == "") }
    shapes.push(shape)
  }

  shapes
}

// A column only looks like a part of a blank if nothing else would be lost by writing over it.
fn shape_of(column: Column, is_wide: Bool) -> Char {
  var rest = column[..]
  first = rest.next_char() else panic("an empty column has no shape of its own")
  is_plain = rest.is_empty() and not is_wide
  if first.is_space() {
    return if is_plain and first != '\t' { ' ' } else { void }
  }

  if is_plain or is_word_char(first) { return first }

  match first {
    '：' => wide_colon
    '？' => wide_question_mark
    else => '\u{fffd}'
  }
}

pub fn Picture.draw_line(edit self, span: Span) {
  edit shapes = @rows[span.row]
  shapes.grow_to(span.end, ' ')
  for column in span.start..span.end { shapes[column] = '_' }
}

pub fn Picture.at(self, row: Int, column: Int) -> Char {
  shapes = @rows.get(row) else return void
  shapes.get(column) else void
}

pub fn Picture.text(self, span: Span) -> Text {
  @rows[span.row][span.start..span.end].map(shape => "{shape}").join("")
}

// Returns the first column, from `start` on, whose shape doesn't pass the test.
pub fn Picture.run_end(self, row: Size, start: Size, belongs: fn(Char) -> Bool) -> Size {
  var end = start
  while end < @rows[row].size and belongs(@rows[row][end]) { end += 1 }
  end
}

// Returns the nearest shape to the left of a column that isn't white space.
pub fn Picture.ink_before(self, row: Size, column: Size) -> Char {
  @rows[row][..column].last_where(shape => not is_white(shape)) else void
}

// Returns the nearest shape that isn't white space, from a column on.
pub fn Picture.ink_from(self, row: Size, column: Size) -> Char {
  @at(row, @run_end(row, column, is_white))
}

pub fn is_white(shape: Char) -> Bool { shape == ' ' or shape == void }

pub fn is_word_char(shape: Char) -> Bool { unicode.is_letter(shape) or unicode.is_digit(shape) }

pub fn is_dot(shape: Char) -> Bool { shape is '.' | '…' }

pub fn is_colon(shape: Char) -> Bool { shape == ':' or shape == wide_colon }

pub fn is_question_mark(shape: Char) -> Bool { shape == '?' or shape == wide_question_mark }

pub fn is_currency(shape: Char) -> Bool { shape is '$' | '£' | '€' | '¥' | '₹' }

// The upright side of a box.
pub fn is_wall(shape: Char) -> Bool { shape is '|' | '│' | '┃' | '║' }

// A piece of a horizontal line, or a corner or a crossing on one.
pub fn is_rule(shape: Char) -> Bool {
  shape is '-' | '=' | '+' | '~' | '*' or (is_box_drawing(shape) and not is_wall(shape))
}

// Any of Unicode's characters for drawing boxes.
pub fn is_box_drawing(shape: Char) -> Bool { shape is '\u{2500}'..='\u{257f}' }
