// Finds the blanks that are as small as a checkbox, as in "MI: [_]", "Age: [   ]" and "Grade: _".
import ./picture {
  Picture, is_box_drawing, is_colon, is_question_mark, is_wall, is_white, is_word_char, void,
}
import ./sheet { Span }
import ./spaces { Mark }
import ./printed_ticks

// Stands for each column of a space, so that no label is read across one.
const in_space: Char = '\u{0}'

// Takes the marks that are drawn in a row, and returns them with its small blanks among them.
pub fn convert(picture: Picture, row: Size, take marks: List<Mark>) -> List<Mark> {
  if not picture.rows[row].any(is_colon) { return marks }

  shapes = printed_shapes(picture, row, marks)
  for edit mark in marks {
    if is_small(picture, mark.outline)
        and labels_around(shapes, mark.outline) is some((own, next))
        and not is_yes_or_no(own, next) {
      mark.space.kind = :lines
    }
  }

  for start, shape in shapes {
    slot = Span { row, start, end: start + 1 }
    if shape == '_'
        and not is_word_char(picture.at(row, slot.end))
        and labels_around(shapes, slot) is not none {
      marks.push(Mark { outline: slot, space: spaces.line(slot) })
    }
  }

  marks.sort_by(mark => mark.outline.start)
  marks
}

// Says whether a space is drawn as one of these.
pub fn is_small(picture: Picture, outline: Span) -> Bool {
  picture.rows[outline.row][outline.start..outline.end] is ['_']
    | ['[', '_', ']']
    | ['[', ' ', ' ', ']']
    | ['[', ' ', ' ', ' ', ']']
}

// A cross in brackets is blotted out too, as it may yet turn out to be a checkbox. A star is
// more often part of a label, so it takes a box of its width in the row.
fn printed_shapes(picture: Picture, row: Size, marks: [Mark]) -> List<Char> {
  var shapes = copy picture.rows[row]
  has_lined_box = marks.any(mark => shapes[mark.outline.start..mark.outline.end] is ['[', '_', ']'])
  crosses = printed_ticks.possible_in(picture, row).filter(outline => {
    match shapes[outline.start..] {
      ['[', '*', ..] => has_lined_box and not is_colon(picture.ink_from(row, outline.end))
      ['[', ..] => true
      else => false
    }
  })

  for outline in marks.map(mark => mark.outline) + crosses {
    for column in outline.start..outline.end { shapes[column] = in_space }
  }

  shapes
}

// Returns the label that a space directly follows, and the next one, which is empty if the row or
// the cell ends there. It's none if anything else is on either side of the space.
fn labels_around(shapes: [Char], space: Span) -> (Text, Text)? {
  own = try last_label(shapes[..space.start])
  rest = shapes[space.end..]
  next = rest.find_where(shape => not is_white(shape)) else return (own, "")
  if is_wall(rest[next]) or is_box_drawing(rest[next]) { return (own, "") }

  (own, try first_label(rest[next..]))
}

// Returns the words before the colon that these shapes end with, back to any earlier prompt.
fn last_label(shapes: [Char]) -> Text? {
  colon = try shapes.find_last_where(shape => not is_white(shape))
  if not is_colon(shapes[colon]) { return none }

  var start = 1 + try shapes[..colon].find_last_where(shape => {
    not (is_white(shape) or is_colon(shape) or is_question_mark(shape))
  })

  while start > 0
      and not ends_a_phrase(shapes, start - 1)
      and not (is_colon(shapes[start - 1]) or is_question_mark(shapes[start - 1])) {
    start -= 1
  }

  words_of(shapes[start..colon])
}

// Returns the words that these shapes begin with, if they end in a colon. One in "9:30" doesn't
// count, and one that's set apart, as in "Name   :", does.
fn first_label(shapes: [Char]) -> Text? {
  var end = 0
  while end < shapes.size and not ends_a_phrase(shapes, end) {
    if is_colon(shapes[end]) and not is_word_char(shapes.get(end + 1) else void) { break }
    end += 1
  }

  next = try shapes[end..].first_where(shape => not is_white(shape))
  if is_colon(next) { words_of(shapes[..end]) } else { none }
}

fn ends_a_phrase(shapes: [Char], at: Size) -> Bool {
  shape = shapes[at]
  shape == in_space or shape == void or is_wall(shape) or shapes[at..] is [' ', ' ', ..]
}

fn words_of(shapes: [Char]) -> Text? {
  if not shapes.any(is_word_char) { return none }

  shapes.map(shape => "{shape}").join("").trim().lower_ascii()
}

// "Room No:" asks for text, but "Married No:" doesn't if "Yes:" comes next.
fn is_yes_or_no(own: Str, next: Str) -> Bool {
  own is "yes" | "no"
    or (own.ends_with(" yes") and next == "no")
    or (own.ends_with(" no") and next == "yes")
}
