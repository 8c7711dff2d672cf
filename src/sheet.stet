// A form as it's seen on a screen: rows of columns. This is the only module that can change one.
import unicode

const tab_stop = 8

// What one column shows. A tab or a wide character is kept in its first column, and the others
// that it covers are empty.
pub type Column = Text

// The columns start..end of one row.
pub data Span { row: Size, start: Size, end: Size } where start <= end

pub fn Span.width(self) -> Size { @end - @start }

pub fn Span.middle(self) -> Size { @start + @width() / 2 }

pub fn Span.overlaps(self, other: Span) -> Bool { @start < other.end and other.start < @end }

pub data Row {
  lead: Text = "",  // what takes no room before the first column, such as a byte-order mark
  columns: List<Column> = [],
  ending: Text = "",
}

pub type Sheet { pub readonly rows: List<Row> }

pub spec fn run_together(columns: [Column]) -> [u8] { columns.flat_map(column => column.bytes) }

pub spec fn Row.printed(self) -> [u8] { @lead.bytes + run_together(@columns) + @ending.bytes }

pub spec fn printed(rows: [Row]) -> [u8] { rows.flat_map(row => row.printed()) }

// Turning a text into columns and back gives the same text, byte for byte.
pub proof fn text_comes_back(text: Str) { claim Sheet(text).text() == text }

pub fn Sheet.new(text: Str) -> Sheet {
  claim printed(result.rows) == text.bytes

  var rows = List<Row>(), row = Row {}, rest = text
  while next_grapheme(edit rest) is some(grapheme) {
    invariant row.ending == "" and printed(rows) + row.printed() + rest.bytes == text.bytes

    if grapheme is "\n" | "\r\n" | "\r" {
      row.ending = grapheme
      rows.push(replace(edit row, Row {}))
    } else {
      row.add(grapheme)
    }
  }

  rows.push(row)
  Sheet { rows }
}

// This stands in for `unicode.graphemes`, which can't be proved to reach the end of its text.
pub fn next_grapheme(edit rest: Str) -> Str? {
  claim (result else "").bytes + rest.bytes == old rest.bytes
  claim (result is none) == (old rest).is_empty()

  if rest.is_empty() { return none }

  grapheme = unicode.first_graphemes(rest, 1)
  rest = rest[grapheme.size..]
  grapheme
}

fn Row.add(edit self, grapheme: Str) {
  claim @ending == old @ending
  claim @lead.bytes + run_together(@columns)
    == old @lead.bytes + run_together(old @columns) + grapheme.bytes

  width = if grapheme == "\t" {
    tab_stop - @columns.size % tab_stop
  } else {
    unicode.display_width(grapheme)
  }

  if width > 0 {
    push_grapheme(edit @columns, grapheme, width)
  } else if @columns.is_empty() {
    @lead.add(grapheme)
  } else {
    @columns[@columns.size - 1].add(grapheme)
  }
}

pub fn push_grapheme(edit columns: List<Column>, grapheme: Str, width: Int) {
  claim run_together(columns) == run_together(old columns) + grapheme.bytes

  columns.push(grapheme)
  for _ in 1..width { columns.push("") }
}

pub fn Sheet.text(self) -> Text {
  claim result.bytes == printed(@rows)

  var text = ""
  for row in @rows {
    proof joining_runs_together(row.columns)
    text.add(row.lead + row.columns.join("") + row.ending)
  }

  text
}

proof fn joining_runs_together(columns: [Column]) {
  claim columns.join("") == run_together(columns)
}

pub spec fn Span.covers(self, row: Int, column: Int) -> Bool {
  row == @row and @start <= column < @end
}

pub spec fn Span.shares_a_column(self, other: Span) -> Bool {
  any column in @start..@end { other.covers(@row, column) }
}

// The two have the same rows and line endings.
pub spec fn Sheet.has_rows_of(self, other: Sheet) -> Bool {
  @rows.size == other.rows.size and every row in 0..@rows.size {
    @rows[row].lead == other.rows[row].lead and @rows[row].ending == other.rows[row].ending
  }
}

// No row has lost a column.
pub spec fn Sheet.is_grown_from(self, other: Sheet) -> Bool {
  @has_rows_of(other)
    and every row in 0..@rows.size { @rows[row].columns.size >= other.rows[row].columns.size }
}

// Each row is as long as it was, or else ends in something other than a space.
pub spec fn Sheet.has_no_padding(self, other: Sheet) -> Bool {
  every row in 0..min(@rows.size, other.rows.size) {
    size = @rows[row].columns.size
    size == other.rows[row].columns.size or @shows(row, size - 1) != " "
  }
}

// What's past the end of a row shows as spaces.
pub spec fn Sheet.shows(self, row: Int, column: Int) -> Column? {
  if 0 <= row < @rows.size and 0 <= column { @rows[row].columns.get(column) else " " } else { none }
}

// One that's covered may not be empty, since it also keeps what comes next and takes no room.
fn is_covered(column: Column) -> Bool {
  not column.starts_with("\t") and unicode.display_width(column) == 0
}

// Returns all the columns of the character that covers this one.
fn Sheet.character_at(self, row: Size, column: Size) -> Span {
  columns = @rows[row].columns
  var start = column, end = column + 1
  while start > 0 and is_covered(columns[start]) { start -= 1 }
  while end < columns.size and is_covered(columns[end]) { end += 1 }
  Span { row, start, end }
}

// Says whether these columns hold one character of white space, and nothing else.
fn Sheet.is_white_space(self, span: Span) -> Bool {
  columns = @rows[span.row].columns
  var rest = columns[span.start][..]
  rest.next_char() is some(first)
    and first.is_space()
    and rest.is_empty()
    and columns[span.start + 1..span.end].all(column => column.is_empty())
}

// Says whether nothing is printed in a column, so that nothing is lost by writing there.
pub fn Sheet.is_empty_at(self, row: Size, column: Size) -> Bool {
  column >= @rows[row].columns.size or @is_white_space(@character_at(row, column))
}

pub spec fn Sheet.is_clear(self, span: Span) -> Bool {
  span.row < @rows.size and every column in span.start..span.end { @is_empty_at(span.row, column) }
}

// Returns the first column, from `start` on, that has something printed in it.
pub fn Sheet.next_printed(self, row: Size, start: Size) -> Size? {
  claim every column: Size {
    if start <= column and (result is none or column < (result else 0)) {
      @is_empty_at(row, column)
    }
  }

  for column in start..@rows[row].columns.size {
    if not @is_empty_at(row, column) { return column }
  }

  none
}

pub fn Sheet.is_empty_line(self, row: Size) -> Bool {
  line = @rows.get(row) else return false

  // What follows the last line ending is no line, unless there's something in it.
  not (line.ending.is_empty() and line.columns.is_empty()) and @next_printed(row, 0) is none
}

// Returns the tab that covers a column, if it covers others too. A wide space counts as a tab.
pub fn Sheet.tab_at(self, row: Size, column: Size) -> Span? {
  claim if result is some(tab) { tab.covers(row, column) and @is_white_space(tab) }

  if column >= @rows[row].columns.size { return none }

  span = @character_at(row, column)
  if span.width() > 1 and @is_white_space(span) { span } else { none }
}

// Writes over as many columns as it's given, beginning at `start`. The row grows if it has to.
pub fn Sheet.write(edit self, row: Size, start: Size, columns: [Column]) {
  require row < @rows.size
  claim @is_grown_from(old self)
  claim every r: Int, c: Int {
    @shows(r, c)
      == if r == row and start <= c < start + columns.size {
        columns[c - start]
      } else {
        (old self).shows(r, c)
      }
  }

  if columns.is_empty() { return }

  edit target = @rows[row].columns
  target.grow_to(start + columns.size, " ")
  for offset, column in columns { target[start + offset] = column }
}

// Drops the spaces that have been added to the ends of the rows.
pub fn Sheet.drop_padding(edit self, original: Sheet) {
  claim if (old self).is_grown_from(original) {
    @is_grown_from(original) and @has_no_padding(original)
  }

  claim every r: Int, c: Int { @shows(r, c) == (old self).shows(r, c) }

  for row in 0..@rows.size {
    edit columns = @rows[row].columns
    var size = columns.size
    while size > original.rows[row].columns.size and columns[size - 1] == " " { size -= 1 }
    columns.truncate(size)
  }
}
