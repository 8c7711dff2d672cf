// Finds checkboxes, and knows how each kind is ticked.
import ./picture { Picture, is_wall, is_white, is_word_char }
import ./sheet { Column, Span }
import ./spaces { Choice, Mark, Space }

// The longest blank that's taken for a checkbox in "___ Yes ___ No".
const max_yes_no_width = 5

pub fn at(picture: Picture, row: Size, start: Size) -> Mark? {
  symbol(picture, row, start) else enclosed(picture, row, start)
}

fn symbol(picture: Picture, row: Size, start: Size) -> Mark? {
  slot = Span { row, start, end: start + 1 }
  shape = picture.at(row, start)
  match shape {
    '☐' | '□' | '▢' | '❑' => mark(slot, slot, Choice { ticked: ["☒"], clear: ["{shape}"] })
    '○' | '◯' => mark(slot, slot, Choice { ticked: ["●"], clear: ["{shape}"] })
    '☒' | '☑' => mark(slot, slot, Choice { ticked: ["{shape}"], clear: ["☐"], was_ticked: true })
    else => none
  }
}

// A printed (X) is left to `printed_ticks`, since forms also use it in their instructions.
fn enclosed(picture: Picture, row: Size, start: Size) -> Mark? {
  opener = picture.at(row, start)
  filler = picture.at(row, start + 1)

  // There's no room inside this one, so the X takes the place of its brackets.
  if opener == '[' and filler == ']' and not is_word_char(picture.at(row, start - 1)) {
    slot = Span { row, start, end: start + 2 }
    return mark(slot, slot, Choice { ticked: ["X", " "], clear: ["[", "]"] })
  }

  if opener is not ('[' | '(') and not is_wall(opener) { return none }

  inside = Span {
    row,
    start: start + 1,
    end: picture.run_end(row, start + 1, shape => shape == filler),
  }

  outline = Span { row, start, end: inside.end + 1 }
  is_closed = match (opener, filler, inside.width(), picture.at(row, inside.end)) {
    ('[', ' ', 1..=3, ']') | ('(', ' ', 1..=2, ')') | ('[', '_', 1, ']') | ('(', '_', 1, ')') =>
      true
    ('[', 'x' | 'X' | '✓' | '✔', 1, ']') => {
      return mark(outline, inside, Choice { ticked: ["{filler}"], clear: [" "], was_ticked: true })
    }
    (_, '_', 1, closer) => is_wall(opener) and is_wall(closer)
    else => false
  }

  if is_closed { mark(outline, inside, crossed(inside, filler)) } else { none }
}

fn mark(outline: Span, slot: Span, choice: Choice) -> Mark {
  Mark { outline, space: Space { slots: [slot], kind: :choices([choice]) } }
}

// A choice that's ticked by an X in the middle of its slot.
fn crossed(slot: Span, filler: Char) -> Choice {
  clear: List<Column> = List.filled(slot.width(), "{filler}")
  var ticked = clear
  ticked[(slot.width() - 1) / 2] = "X"
  Choice { ticked, clear }
}

// What may be offered along with yes and no.
const third_answers: List<Text> = [
  "n/a", "maybe", "unsure", "unknown", "not sure", "not known", "not applicable", "don't know",
]

// Turns the blanks of "___ Yes ___ No" and "Yes ___ No ___" into checkboxes, along with that of a
// third answer. "No" may also end a label, as in "Ref No ___", so it's tried second.
pub fn convert_short_blanks(picture: Picture, edit marks: [Mark]) {
  for (one, other) in [("yes", "no"), ("no", "yes")] {
    for at in 1..marks.size {
      if not marks[at - 1..at + 1].all(line => is_short_line(picture, line)) { continue }

      (first, second) = (marks[at - 1].outline, marks[at].outline)
      are_names_after = word_after(picture, first) == one and word_after(picture, second) == other
      if not are_names_after
          and not (word_before(picture, first) == one and word_before(picture, second) == other) {
        continue
      }

      has_third = is_third_answer(picture, marks, at + 1, are_names_after)
      for edit line in marks[at - 1..at + if has_third { 2 } else { 1 }] {
        line = mark(line.outline, line.outline, crossed(line.outline, '_'))
      }
    }
  }
}

fn is_third_answer(picture: Picture, marks: [Mark], at: Size, is_name_after: Bool) -> Bool {
  third = marks.get(at) else return false
  if not is_short_line(picture, third) { return false }

  (span, row_end) = (third.outline, picture.rows[third.outline.row].size)
  beside = if is_name_after {
    Span { ..span, start: span.end, end: marks.get(at + 1)?.outline.start else row_end }
  } else {
    Span { ..span, start: marks[at - 1].outline.end, end: span.start }
  }

  name = picture.text(beside).lower_ascii()
  third_answers.any(answer => name.trim().starts_with(answer))
}

fn is_short_line(picture: Picture, line: Mark) -> Bool {
  line.space.kind is :lines
    and line.outline.width() <= max_yes_no_width
    and picture.at(line.outline.row, line.outline.start) == '_'
}

pub fn word_after(picture: Picture, span: Span) -> Text {
  start = picture.run_end(span.row, span.end, is_white)
  end = picture.run_end(span.row, start, is_word_char)
  picture.text(Span { row: span.row, start, end }).lower_ascii()
}

fn word_before(picture: Picture, span: Span) -> Text {
  var end = span.start
  while end > 0 and is_white(picture.at(span.row, end - 1)) { end -= 1 }
  var start = end
  while is_word_char(picture.at(span.row, start - 1)) { start -= 1 }
  picture.text(Span { row: span.row, start, end }).lower_ascii()
}
