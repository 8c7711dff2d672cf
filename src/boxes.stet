// Finds rows of character boxes, which take one character each.
import ./picture { Picture, is_wall, is_white, is_word_char }
import ./sheet { Span }
import ./spaces { Mark, Space }

// A wider box is a blank, or a cell of a table.
pub const max_width = 3

// A way of drawing boxes, as in [_][_], |__|__| or _ _. Each box has a slot, and `border` columns
// on either side of it. `pitch` is the distance from one box to the next.
data Style { border: Size, width: Size, pitch: Size, min_count: Size = 2 }

pub fn row_at(picture: Picture, row: Size, start: Size) -> Mark? {
  style = try style_at(picture, row, start)
  size = style.width + 2 * style.border
  var slots = List<Span>(), at = start
  while is_copy(picture, row, start, at, size)
      and (style.border > 0 or stands_apart(picture, row, at, style)) {
    slots.push(Span { row, start: at + style.border, end: at + style.border + style.width })
    if style.pitch > size and picture.at(row, at + size) != ' ' { break }
    at += style.pitch
  }

  if slots.size < style.min_count { return none }

  outline = Span { row, start, end: slots[slots.size - 1].end + style.border }
  Mark { outline, space: Space { slots, kind: :boxes } }
}

fn style_at(picture: Picture, row: Size, start: Size) -> Style? {
  first = picture.at(row, start)
  if first is '□' | '☐' { return Style { border: 0, width: 1, pitch: 1 } }

  filler = picture.at(row, start + 1)
  if first == '[' and filler is '_' | ' ' {
    width = picture.run_end(row, start + 1, shape => shape == filler) - start - 1
    if width > max_width or picture.at(row, start + width + 1) != ']' { return none }
    if picture.at(row, start + width + 2) == '[' {
      return Style { border: 1, width, pitch: width + 2 }
    }

    if width > 1 or is_in_scale(picture, row, start) { return none }

    // With fewer than three, these are more likely to be checkboxes.
    return Style { border: 1, width: 1, pitch: 4, min_count: 3 }
  }

  if first == '_' and not is_word_char(picture.at(row, start - 1)) {
    width = picture.run_end(row, start, shape => shape == '_') - start
    if width <= 2 {
      return Style { border: 0, width, pitch: width + 1, min_count: width + 1 }
    }
  }

  if is_wall(first) {
    width = picture.run_end(row, start + 1, shape => shape == '_') - start - 1
    if 1 <= width <= max_width and is_wall(picture.at(row, start + width + 1)) {
      return Style { border: 1, width, pitch: width + 1 }
    }
  }

  none
}

// Says whether "[ ] [ ] [ ]" is among other rows like it, or has a heading for each of its boxes.
fn is_in_scale(picture: Picture, row: Size, start: Size) -> Bool {
  boxes = [start, start + 4, start + 8]
  has_headings = boxes.all(box => {
    is_white(picture.at(row - 1, box + 3))
      and [0, 1, 2].any(offset => is_word_char(picture.at(row - 1, box + offset)))
  })

  has_headings or [-1, 1].any(step => boxes.all(box => picture.at(row + step, box) == '['))
}

fn is_copy(picture: Picture, row: Size, original: Size, at: Size, size: Size) -> Bool {
  shapes = picture.rows[row]
  at + size <= shapes.size and shapes[at..at + size] == shapes[original..original + size]
}

// An underscore is only a box if it isn't the start of a longer line.
fn stands_apart(picture: Picture, row: Size, at: Size, style: Style) -> Bool {
  style.pitch == style.width or picture.at(row, at + style.width) != '_'
}
