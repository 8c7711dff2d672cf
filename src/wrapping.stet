// Lays an answer out over lines of writing.
import ./sheet { Column, Span }

pub const line_break = "\n"

// Returns what goes on each line, or none if the lines run out first. Words are kept whole.
pub fn wrap(answer: [Column], lines: [Span]) -> List<List<Column>>? {
  var written = List<List<Column>>(), start: Size = 0
  for line in lines {
    end = line_end(answer, start, line.width())
    written.push(copy answer[start..end])
    start = next_line_start(answer, end)
  }

  if start == answer.size { written } else { none }
}

fn line_end(answer: [Column], start: Size, width: Size) -> Size {
  var end = start
  for at in start..=min(start + width, answer.size) {
    if at == answer.size or answer[at] == line_break { return at }
    if can_break_before(answer, at) { end = at }
  }

  end
}

// Scripts with wide characters, such as Chinese, don't put spaces between their words.
fn can_break_before(answer: [Column], at: Size) -> Bool {
  answer[at] == " " or answer.get(at + 1) == ""
}

fn next_line_start(answer: [Column], end: Size) -> Size {
  var start = end
  while start < answer.size and answer[start] == " " { start += 1 }
  if start < answer.size and answer[start] == line_break { start + 1 } else { start }
}
