// Names the checkboxes that have no text beside them, from the headings of their columns.
import unicode
import ./layout { Direction, Id, Layout }
import ./phrases { is_mid_sentence, is_prompt }
import ./sheet { Span }

// Returns a name for every box of a row, or none if the nearest text isn't a row of headings.
pub fn names(
  layout: Layout,
  boxes: [Id],
  direction: Direction,
  edit is_used: [Bool],
) -> List<Text>? {
  extent = Span { ..layout.span(boxes[0]), end: layout.span(boxes[boxes.size - 1]).end }
  row = try headings(layout, extent, direction)
  var found = share_out(layout, row, boxes)
  if found.any(name => name.is_empty()) { return none }

  for id in row { is_used[id] = true }

  // A heading may take two rows, as "Strongly" over "agree" does.
  upper = Span { ..extent, row: layout.span(row[0]).row }
  if direction == :up
      and found.any(name => is_mid_sentence(name))
      and headings(layout, upper, :up) is some(more)
      and layout.span(more[0]).row + 1 == upper.row
      and layout.row(upper.row - 1)[0].span.start + max_overhang >= extent.start {
    for at, start in share_out(layout, more, boxes) {
      found[at] = "{start} {found[at]}".trim_start()
    }

    for id in more { is_used[id] = true }
  }

  found
}

// How far to the left of its checkbox a heading may begin.
const max_overhang = 5

fn headings(layout: Layout, extent: Span, direction: Direction) -> List<Id>? {
  neighbors = try layout.neighbors(extent, direction)
  are_headings = neighbors.ids.all(id => layout.text(id) is some(text) and not is_prompt(text))
  if are_headings { neighbors.ids } else { none }
}

// Gives each box its own phrase, or if they've run together, the words that are nearest to it.
fn share_out(layout: Layout, phrases: [Id], boxes: [Id]) -> List<Text> {
  if phrases.size == boxes.size { return phrases.map(id => layout.texts([id], "")) }

  var words = List.filled(boxes.size, List<Text>()), box = 0
  for id in phrases {
    var column: Int = layout.span(id).start
    for word in layout.texts([id], "").split(' ') {
      width = unicode.display_width(word)
      while box + 1 < boxes.size
          and is_nearer(layout, boxes[box + 1], boxes[box], column + width / 2) {
        box += 1
      }

      words[box].push(word)
      column += width + 1
    }
  }

  words.map(own => own.join(" "))
}

fn is_nearer(layout: Layout, box: Id, other: Id, column: Int) -> Bool {
  (layout.span(box).middle() - column).abs() < (layout.span(other).middle() - column).abs()
}
