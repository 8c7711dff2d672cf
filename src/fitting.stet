// Decides what an answer puts in each slot of its space, or why it doesn't fit.
import unicode
import ./parts { substance }
import ./sheet { Column, Span, next_grapheme, push_grapheme, run_together }
import ./spaces { Choice, Part, Space }
import ./picking { Unclear }
import ./wrapping { fits, ink, line_break }

pub type Misfit =
  | too_long(length: Size)
  | too_wide_for_a_box
  | missing_parts
  | part_too_long(number: Size)
  | unprintable(Char)
  | unclear(Unclear)

// What's written in some slots is the whole of a text, in order, apart from white space.
pub spec fn spells(written: [List<Column>], text: [u8]) -> Bool {
  substance(run_together(written.flat_map(slot => slot)), false) == substance(text, false)
}

// Each of these pieces is written in the slots of its own part.
pub spec fn spells_by_parts(written: [List<Column>], pieces: [Text], pattern: [Part]) -> Bool {
  pieces.size <= pattern.size and every at in 0..pieces.size {
    start = parts.slot_count(pattern[..at])
    end = start + pattern[at].slot_count
    end <= written.size and spells(written[start..end], pieces[at])
  }
}

// Returns the columns to write in each slot.
pub fn fit(space: Space, answer: Str) -> List<List<Column>> {
  // The answer is never cut short, and only the boxes that it picks are ticked.
  claim if succeeds {
    match space.kind {
      :lines | :boxes => spells(result, answer)
      :parts(pattern) =>
        parts.split(answer, pattern) is some(pieces) and spells_by_parts(result, pieces, pattern)
      :choices(choices) | :circles(choices) =>
        are_marked_as_picked(result, choices, picking.picks(choices, answer))
    }
  }

  match space.kind {
    :lines => as_text(answer, space.slots, space.before_point, is_boxes: false)
    :boxes => as_text(answer, space.slots, space.before_point, is_boxes: true)
    :parts(pattern) => in_parts(answer, pattern, space.slots, space.before_point)
    :choices(choices) | :circles(choices) => in_checkboxes(answer, choices)
  }
}

pub spec fn are_marked_as_picked(
  written: [List<Column>],
  choices: [Choice],
  is_picked: [Bool],
) -> Bool {
  written.size == choices.size and every at, choice in choices {
    written[at] == if is_picked.get(at) == true { choice.ticked } else { choice.clear }
  }
}

fn as_text(
  answer: Str,
  slots: [Span],
  before_point: Set<Span>,
  is_boxes: Bool,
) -> List<List<Column>> {
  claim if succeeds { fits(result, slots) and spells(result, answer) }

  columns = columns_of(answer)
  written = if not is_boxes {
    on_lines(columns, slots)
  } else if slots.last() is some(last) and before_point.has(last) {
    in_last_boxes(on_one_line(columns), slots)
  } else {
    in_boxes(on_one_line(columns), slots)
  }

  proof ink_has_the_substance(columns)
  proof ink_has_the_substance(written.flat_map(slot => slot))
  proof parts.spacing_keeps_substance(answer, "\t", false)
  written
}

proof fn ink_has_the_substance(columns: [Column]) {
  claim substance(run_together(ink(columns)), false) == substance(run_together(columns), false)
}

// Refuses what would disturb the form around it: a control character, one that takes no room, or a
// mark that has no letter to go with.
fn columns_of(answer: Str) -> List<Column> {
  claim if succeeds { run_together(result) == answer.replace("\t", " ").bytes }

  spaced = answer.replace("\t", " ")
  var columns = List<Column>(), rest = spaced[..]
  while next_grapheme(edit rest) is some(grapheme) {
    invariant run_together(columns) + rest.bytes == spaced.bytes

    if grapheme == line_break {
      columns.push(line_break)
      continue
    }

    width = unicode.display_width(grapheme)
    is_loose = width == 0 or would_join_the_form(grapheme)
    if grapheme.chars.first_where(char => is_loose or char.is_unsafe_to_print()) is some(char) {
      fail Misfit.unprintable(char)
    }

    push_grapheme(edit columns, grapheme, width)
  }

  columns
}

fn would_join_the_form(grapheme: Str) -> Bool {
  not grapheme.is_ascii() and unicode.grapheme_count("_{grapheme}_") < 3
}

// The answer's own line breaks are kept if there's room for them, and are spaces otherwise.
fn on_lines(answer: [Column], lines: [Span]) -> List<List<Column>> {
  claim if succeeds {
    fits(result, lines) and ink(result.flat_map(line => line)) == ink(answer)
  }

  claim if succeeds {
    every line in result { not line.has(line_break) }
  }

  claim if lines.size > 0 and answer.size <= lines[0].width() {
    succeeds and (answer.has(line_break) or result[0] == answer)
  }

  wrapping.wrap(answer, lines)
    else wrapping.wrap(on_one_line(answer), lines)
    else fail Misfit.too_long(answer.size)
}

// A wide character goes in one box along with the empty columns that follow it.
fn in_boxes(answer: [Column], boxes: [Span]) -> List<List<Column>> {
  claim if succeeds {
    fits(result, boxes) and result.flat_map(box => box) == answer
  }

  // Narrow characters get a box each, and are never refused if there are enough boxes.
  spec is_narrow = every column in answer { not column.is_empty() }
  claim if is_narrow and answer.size <= boxes.size and every box in boxes { box.start < box.end } {
    succeeds and every at, column in answer { result[at] == [column] }
  }

  var written = List<List<Column>>(), start: Size = 0
  for at, box in boxes {
    invariant if is_narrow {
      start == min(at, answer.size) and every k in 0..start { written[k] == [answer[k]] }
    }

    var end = min(start + 1, answer.size)
    while end < answer.size and answer[end].is_empty() { end += 1 }
    if end - start > box.width() { fail Misfit.too_wide_for_a_box }

    written.push(copy answer[start..end])
    start = end
  }

  if start < answer.size {
    fail Misfit.too_long(answer.count(column => not column.is_empty()))
  }

  written
}

// Leaves the spare boxes at the beginning.
fn in_last_boxes(answer: [Column], boxes: [Span]) -> List<List<Column>> {
  claim if succeeds {
    fits(result, boxes) and result.flat_map(box => box) == answer
  }

  // Narrow characters get a box each, up to the last, and are never refused if there are enough.
  spec is_narrow = every column in answer { not column.is_empty() }
  claim if is_narrow and answer.size <= boxes.size and every box in boxes { box.start < box.end } {
    succeeds and every at, column in answer { result[boxes.size - answer.size + at] == [column] }
  }

  spare = max(boxes.size - answer.count(column => not column.is_empty()), 0)
  List.filled(spare, List<Column>()) + in_boxes(answer, boxes[spare..])
}

fn in_parts(
  answer: Str,
  pattern: [Part],
  slots: [Span],
  before_point: Set<Span>,
) -> List<List<Column>> {
  claim if succeeds {
    parts.split(answer, pattern) is some(pieces) and spells_by_parts(result, pieces, pattern)
  }

  pieces = parts.split(answer, pattern) else fail Misfit.missing_parts
  var written = List<List<Column>>()
  for at, own in parts.slots_of(pattern, slots) {
    invariant written.size == parts.slot_count(pattern[..at])
      and spells_by_parts(written, pieces[..at], pattern)

    contents = as_text(pieces[at], own, before_point, pattern[at].is_boxes) catch :too_long(_) {
      fail Misfit.part_too_long(at + 1)
    }

    written.append(contents)
  }

  written
}

fn in_checkboxes(answer: Str, choices: [Choice]) -> List<List<Column>> {
  is_picked = picking.picks(choices, answer) catch unclear { fail Misfit.unclear(unclear) }
  List.filled_by(choices.size, at => if is_picked[at] {
    choices[at].ticked
  } else {
    choices[at].clear
  })
}

fn on_one_line(answer: [Column]) -> List<Column> {
  claim result.size == answer.size and not result.has(line_break) and ink(result) == ink(answer)

  answer.map(column => if column == line_break { " " } else { column })
}
