// Decides what an answer puts in each slot of its space, or why it doesn't fit.
import unicode
import ./parts
import ./sheet { Column, Span, push_grapheme }
import ./spaces { Choice, Part, Space }
import ./ticking { Unclear }
import ./wrapping { fits, ink, line_break }

pub type Misfit =
  | too_long(length: Size)
  | too_wide_for_a_box
  | missing_parts
  | part_too_long(number: Size)
  | unprintable(Char)
  | unclear(Unclear)

// Returns the columns to write at the start of each slot.
pub fn fit(space: Space, answer: Str) -> List<List<Column>> {
  match space.kind {
    :lines => on_lines(columns_of(answer), space.slots)
    :boxes => in_boxes(on_one_line(columns_of(answer)), space.slots)
    :parts(pattern) => in_parts(answer, pattern, space.slots)
    :choices(choices) => in_checkboxes(answer, choices)
  }
}

// Refuses what would disturb the form around it: a control character, or one that takes no room.
fn columns_of(answer: Str) -> List<Column> {
  var columns = List<Column>()
  for grapheme in unicode.graphemes(answer.replace("\t", " ")) {
    if grapheme == line_break {
      columns.push(line_break)
      continue
    }

    width = unicode.display_width(grapheme)
    if grapheme.chars.first_where(char => width == 0 or char.is_unsafe_to_print()) is some(char) {
      fail Misfit.unprintable(char)
    }

    push_grapheme(edit columns, grapheme, width)
  }

  columns
}

// The answer's own line breaks are kept if there's room for them, and are spaces otherwise.
fn on_lines(answer: [Column], lines: [Span]) -> List<List<Column>> {
  claim if succeeds {
    fits(result, lines) and ink(result.flat_map(line => line)) == ink(answer)
  }

  claim if lines.size > 0 and answer.size <= lines[0].width() { succeeds }

  wrapping.wrap(answer, lines)
    else wrapping.wrap(on_one_line(answer), lines)
    else fail Misfit.too_long(answer.size)
}

// A wide character goes in one box along with the empty columns that follow it.
fn in_boxes(answer: [Column], boxes: [Span]) -> List<List<Column>> {
  claim if succeeds {
    fits(result, boxes) and result.flat_map(box => box) == answer
  }

  var written = List<List<Column>>(), start: Size = 0
  for box in boxes {
    var end = min(start + 1, answer.size)
    while end < answer.size and answer[end].is_empty() { end += 1 }
    if end - start > box.width() { fail Misfit.too_wide_for_a_box }

    written.push(copy answer[start..end])
    start = end
  }

  if start < answer.size {
    fail Misfit.too_long(answer.count(column => not column.is_empty()))
  }

  written
}

fn in_parts(answer: Str, pattern: [Part], slots: [Span]) -> List<List<Column>> {
  pieces = parts.split(answer.replace(line_break, " "), pattern) else fail Misfit.missing_parts
  var written = List<List<Column>>()
  for at, own in parts.slots_of(pattern, slots) {
    piece = columns_of(pieces[at])
    contents = (if pattern[at].is_boxes {
      in_boxes(piece, own)
    } else {
      on_lines(piece, own)
    }) catch :too_long(_) {
      fail Misfit.part_too_long(at + 1)
    }

    written.append(contents)
  }

  written
}

fn in_checkboxes(answer: Str, choices: [Choice]) -> List<List<Column>> {
  is_picked = ticking.picks(choices, answer) catch unclear { fail Misfit.unclear(unclear) }
  List.filled_by(choices.size, at => if is_picked[at] {
    choices[at].ticked
  } else {
    choices[at].clear
  })
}

fn on_one_line(answer: [Column]) -> List<Column> {
  claim result.size == answer.size and not result.has(line_break) and ink(result) == ink(answer)

  answer.map(column => if column == line_break { " " } else { column })
}
