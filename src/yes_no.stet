// Finds each "Y/N" that's set apart from its question, and tells it from a column's heading.
import ./layout { Direction, Id, Layout }
import ./phrases { ends_in_prompt_sign }
import ./reading { Reading }
import ./sheet { Span }
import ./spaces { Mark }

pub const spellings: List<Text> = ["Y/N", "(Y/N)", "Yes/No"]

// Returns the phrases that are the rest of the label before them. They're only joined once the open
// labels have been found, since "Smoker? Y/N" can pass for a section where "Smoker?" can't.
pub fn set_apart(drawn: Reading, rooms: [Mark]) -> Set<Span> {
  layout = drawn.layout
  var found = Set<Span>()
  hints = List.filled_by(layout.items.size, id => id).filter(id => follows_a_question(layout, id))
  if hints.is_empty() { return found }

  // A room begins one space after its label.
  open_ends = Set.of(rooms.map(room => (room.outline.row, room.outline.start - 1)))
  for hint in hints {
    span = layout.span(hint)
    is_label = open_ends.has((span.row, span.end))
      or ([hint - 1, hint].any(id => drawn.is_for_a_space(id)) and not heads_a_column(drawn, hint))
    if is_label { found.add(span) }
  }

  found
}

// Says whether a phrase is a "Y/N" with a question just before it. It may go on, as "(Y/N):" does.
pub fn follows_a_question(layout: Layout, id: Id) -> Bool {
  layout.text(id) is some(text)
    and spellings.has(text.cut(' ').0.trim_suffix(":"))
    and layout.text_before(id) is some(question)
    and ends_in_prompt_sign(layout.texts([question], ""))
}

// Headings that are underneath take several spaces side by side to tell them from captions.
fn heads_a_column(drawn: Reading, phrase: Id) -> Bool {
  layout = drawn.layout
  spaces_headed(drawn, phrase, :down).any(space => not layout.is_alone(space))
    or spaces_headed(drawn, phrase, :up).any(space => {
      [layout.before(space), layout.after(space)].any(
        side => side is some(other) and not layout.is_text(other)
      )
    })
}

// Returns the spaces over or under a phrase, if it's in a row of text and is used for a space.
fn spaces_headed(drawn: Reading, phrase: Id, direction: Direction) -> List<Id> {
  (layout, span) = (drawn.layout, drawn.layout.span(phrase))
  if layout.has_space(span.row) or not drawn.is_for_a_space(phrase) { return [] }

  near = layout.neighbors(span, direction) else return []
  near.ids.filter(id => not layout.is_text(id))
}

// Says whether a phrase and the next are over two columns that are side by side, as in
// "Item:  Y/N  Comments:". What's between those headings is no room for an answer.
pub fn is_before_heading(drawn: Reading, phrase: Id) -> Bool {
  layout = drawn.layout
  heading = layout.after(phrase) else return false
  spaces_headed(drawn, phrase, :down).any(space => {
    layout.after(space) is some(next)
      and not layout.is_text(next)
      and layout.span(heading).overlaps(layout.span(next))
  })
}
