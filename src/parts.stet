// Answers that are written in parts with punctuation between, such as __/__/____ or (___) ____.
import unicode
import ./picture { Picture }
import ./sheet { Span }
import ./spaces { Choice, Mark, Part, Separator, Space }

// Longer blanks are separate answers, even with a dash or a slash between them.
const max_part_width = 8

// Joins each run of marks that are the parts of one answer.
pub fn join(picture: Picture, marks: [Mark]) -> List<Mark> {
  pieces = List.filled_by(marks.size, at => as_part(picture, marks, at))
  var joined = List<Mark>()
  for at, mark in pieces {
    if edit joined.last() is some(whole)
        and separator(picture, pieces[at - 1], mark) is some(between) {
      append(edit whole, between, mark)
    } else {
      joined.push(mark)
    }
  }

  for edit mark in joined {
    if slot_before_point(picture, mark) is some(slot) { mark.space.before_point.add(slot) }
  }

  joined
}

// Returns the slot at which the whole number ends, in "$____.__" or "$____.00".
fn slot_before_point(picture: Picture, mark: Mark) -> Span? {
  (slots, row, end) = (mark.space.slots, mark.outline.row, mark.outline.end)
  has_printed_fraction = picture.at(row, end) == '.' and unicode.is_digit(picture.at(row, end + 1))
  match mark.space.kind {
    :parts([whole, fraction]) if fraction.separator == :dot => slots[whole.slot_count - 1]
    :lines | :boxes if has_printed_fraction => slots[slots.size - 1]
    else => none
  }
}

// The single box in "[_][_]-[_]" looks like a checkbox, but is for a character.
fn as_part(picture: Picture, marks: [Mark], at: Size) -> Mark {
  mark = marks[at]
  :choices([Choice { was_ticked: false, .. }]) = mark.space.kind else return mark

  box = Mark { ..mark, space: Space { ..mark.space, kind: :boxes } }
  is_joined = (marks.get(at - 1) is some(left)
      and left.space.kind is :boxes
      and separator(picture, left, box) is some(:dash | :slash | :dot))
    or (marks.get(at + 1) is some(right)
      and right.space.kind is :boxes
      and separator(picture, box, right) is some(:dash | :slash | :dot))
  if is_joined { box } else { mark }
}

fn append(edit whole: Mark, between: Separator, next: Mark) {
  if whole.space.kind is not :parts(_) { whole.space.kind = :parts([part(whole.space, none)]) }
  if edit whole.space.kind is :parts(parts) { parts.push(part(next.space, between)) }
  whole.space.slots.extend(next.space.slots)
  whole.outline.end = next.outline.end
}

fn part(space: Space, separator: Separator?) -> Part {
  Part { separator, is_boxes: space.kind is :boxes, slot_count: space.slots.size }
}

fn separator(picture: Picture, left: Mark, right: Mark) -> Separator? {
  if left.space.kind is :choices(_) or right.space.kind is :choices(_) { return none }

  // Two rows of boxes may share a wall.
  if left.outline.overlaps(right.outline) { return none }

  row = left.outline.row
  gap = picture.text(Span { row, start: left.outline.end, end: right.outline.start })
  if gap == "." and is_short(right) { return :dot }
  if gap.size <= 1
      and gap.is_blank()
      and is_short(left)
      and picture.at(row, left.outline.start) == '(' {
    return :parenthesis
  }

  if gap == " " and left.space.kind is :boxes and right.space.kind is :boxes { return :space }
  if gap.size > 5 or not is_short(left) or not is_short(right) { return none }

  printed = gap.replace(" ", "")
  Separator.all.first_where(separator => separator.text == printed)
}

fn is_short(mark: Mark) -> Bool {
  mark.space.kind is :boxes or mark.outline.width() <= max_part_width
}

pub spec fn slot_count(parts: [Part]) -> Int { parts.sum(part => part.slot_count) }

// Returns each part's own slots.
pub fn slots_of(parts: [Part], slots: [Span]) -> List<List<Span>> {
  claim result.size == parts.size and every at, part in parts { result[at].size == part.slot_count }

  var each_part = List<List<Span>>(), start = 0
  for part in parts {
    each_part.push(copy slots[start..start + part.slot_count])
    start += part.slot_count
  }

  each_part
}

// Everything but white space. A phone number's brackets and dashes may be typed in several ways, so
// they don't count either.
pub spec fn substance(text: [u8], is_phone: Bool) -> [u8] {
  text.filter(
    byte => byte is not (' ' | '\t' | '\n' | '\r' | 12)
      and not (is_phone and byte is '(' | ')' | '-')
  )
}

pub spec fn has_area_code(parts: [Part]) -> Bool {
  any part in parts { part.separator == :parenthesis }
}

// The pieces as they're read off the form, each with the separator that's printed before it.
pub spec fn as_printed(pieces: [Text], parts: [Part]) -> [u8] {
  last = pieces.last() else return []
  at = pieces.size - 1
  if at == 0 { return last.bytes }

  as_printed(pieces[..at], parts) + printed_before(parts, at) + last.bytes
}

pub spec fn printed_before(parts: [Part], at: Int) -> [u8] {
  if parts.get(at) is some(part) and part.separator is some(separator) {
    separator.text.bytes
  } else {
    []
  }
}

// Cuts an answer into a piece for each part. Only the separators are left out, which the form has.
pub fn split(answer: Str, parts: [Part]) -> List<Text>? {
  spec is_phone = has_area_code(parts)
  claim if result is some(pieces) {
    pieces.size == parts.size
      and substance(as_printed(pieces, parts), is_phone) == substance(answer, is_phone)
  }

  var pieces = List<Text>()
  line = answer.replace("\n", " ")
  proof spacing_keeps_substance(answer, "\n", is_phone)
  var rest = if parts[1].separator == :parenthesis { line.trim_prefix("(") } else { line[..] }
  for at in 1..parts.size {
    invariant pieces.size == at - 1
    invariant substance(as_printed(pieces, parts), is_phone)
        + (if at == 1 { [] } else { substance(printed_before(parts, at - 1), is_phone) })
        + substance(rest, is_phone)
      == substance(answer, is_phone)

    separator = parts[at].separator else panic("only the first part has no separator")
    (piece, after) = try cut_at(rest, separator)
    pieces.push(piece)
    rest = after
  }

  pieces.push(rest)
  pieces
}

// Returns what comes before a separator, and what comes after it.
fn cut_at(text: Str, separator: Separator) -> (Str, Str)? {
  from text
  claim if result is some((piece, after)) {
    every is_phone: Bool {
      if is_phone or separator != :parenthesis {
        substance(piece, is_phone)
            + substance(separator.text, is_phone)
            + substance(after, is_phone)
          == substance(text, is_phone)
      }
    }
  }

  (piece, after) = match separator {
    // An area code may also be typed as in 555-0100 or 555 0100.
    :parenthesis if not text.contains(")") => text.cut_in(dash_or_space)
    else => text.cut_text(separator.text)
  }

  // Boxes that are only in groups to be easier to read needn't all be used.
  if after is none and separator != :space { return none }

  (piece.trim(), (after else "").trim())
}

proof fn trimming_keeps_substance(text: [u8], is_phone: Bool) {
  about substance(text.trim(), is_phone)
  claim substance(text.trim(), is_phone) == substance(text, is_phone)
}

pub proof fn spacing_keeps_substance(text: [u8], white: [u8], is_phone: Bool) {
  require white == "\t" or white == "\n"
  claim substance(text.replace(white, " "), is_phone) == substance(text, is_phone)
}

const dash_or_space = ascii_set("- ")
