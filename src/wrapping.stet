// Lays an answer out over lines of writing.
import ./sheet { Column, Span }

pub const line_break = "\n"

// Everything but the spaces and line breaks.
pub spec fn ink(columns: [Column]) -> [Column] {
  columns.filter(column => column != " " and column != line_break)
}

pub spec fn fits(written: [List<Column>], slots: [Span]) -> Bool {
  written.size == slots.size
    and every at in 0..slots.size { written[at].size <= slots[at].end - slots[at].start }
}

// Returns what goes on each line, or none if the lines run out first. Words are kept whole.
pub fn wrap(answer: [Column], lines: [Span]) -> List<List<Column>>? {
  claim if result is some(written) { fits(written, lines) }
  claim if result is some(written) { ink(written.flat_map(line => line)) == ink(answer) }

  // A line break would move the rest of its row down.
  claim if result is some(written) {
    every line in written { not line.has(line_break) }
  }

  // An answer that's no longer than the first line goes on it, as it was typed.
  claim if lines.size > 0 and answer.size <= lines[0].width() and not answer.has(line_break) {
    result is some(written) and written[0] == answer
  }

  var written = List<List<Column>>(), start: Size = 0
  for at, line in lines {
    invariant start <= answer.size
      and ink(written.flat_map(each_line => each_line)) == ink(answer[..start])

    invariant if at == 0 { start == 0 }

    end = line_end(answer, start, line.width())
    written.push(copy answer[start..end])
    start = next_line_start(answer, end)
  }

  if start == answer.size { written } else { none }
}

fn line_end(answer: [Column], start: Size, width: Size) -> Size {
  require start <= answer.size
  claim start <= result <= min(start + width, answer.size)
  claim not answer[start..result].has(line_break)
  claim if answer.size <= start + width and not answer.has(line_break) { result == answer.size }

  // No character is parted from the empty columns that it covers.
  claim result == start or answer.get(result) != ""

  // A line that has to be broken doesn't end in a space, which would rub out a column of its blank.
  claim if start < result < answer.size and answer[result] != line_break {
    answer[result - 1] != " "
  }

  var end = start
  for at in start..=min(start + width, answer.size) {
    if at == answer.size or answer[at] == line_break { return at }
    if can_break_before(answer, at) { end = at }
  }

  end
}

// Scripts with wide characters, such as Chinese, don't put spaces between their words. Where there
// are spaces, the break comes before the first.
fn can_break_before(answer: [Column], at: Size) -> Bool {
  if answer.get(at - 1) == " " { return false }

  answer[at] == " " or (not answer[at].is_empty() and answer.get(at + 1) == "")
}

fn next_line_start(answer: [Column], end: Size) -> Size {
  require end <= answer.size
  claim end <= result <= answer.size and ink(answer[..result]) == ink(answer[..end])

  var start = end
  while start < answer.size and answer[start] == " " { start += 1 }
  if start < answer.size and answer[start] == line_break { start + 1 } else { start }
}
