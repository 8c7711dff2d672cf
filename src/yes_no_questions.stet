// Questions that end in "Y/N": finds their room, and joins each to a "Y/N" that's set apart from
// it. Both depend on telling that "Y/N" from a column's heading.
import ./candidates { near }
import ./layout { Direction, Id, Layout }
import ./open_labels
import ./phrases { ends_in_colon, ends_in_prompt_sign, is_prompt }
import ./reading { Reading }
import ./sheet { Sheet, Span }
import ./spaces { Mark }
import ./stacks

pub const spellings: List<Text> = ["Y/N", "(Y/N)", "Yes/No"]

// Returns the lines of room of every Y/N question that isn't there for a drawn space. `drawn` is
// how the sheet reads with only those spaces, and `whole` with its open labels and `lists` too.
pub fn find_rooms(sheet: Sheet, drawn: Reading, whole: Reading, lists: [Mark]) -> List<Mark> {
  // The room is only in empty columns, of rows that the form already has.
  claim every mark in result {
    every slot in mark.space.slots { sheet.is_clear(slot) }
  }

  layout = drawn.layout
  var lines = List<Span>()
  for row, shapes in layout.picture.rows {
    if not shapes.has('/') or layout.is_caption_row(row) { continue }

    own_lists = open_labels.lists_in(lists, row)
    lines.append(open_labels.in_row(sheet, drawn, row, own_lists, (first, last) => {
      ends_in_yes_no = not ends_in_prompt_sign(layout.phrase_text(last))
      ends_in_yes_no
        and (has_room(whole.layout, layout.span(last))
          or not is_for_drawn_space(drawn, whole, first, last))
    }))
  }

  lines.map(open_labels.mark_of)
}

// Says whether a layout has been given the room after a label.
fn has_room(layout: Layout, label: Span) -> Bool {
  layout.item_at(label.row, label.end + 1) is some(room) and layout.is_undrawn(room)
}

// Returns the phrases that are the rest of the label before them. They're only joined once the open
// labels have been found, since the label of a drawn space isn't known until the form is read.
pub fn set_apart(drawn: Reading, rooms: [Mark]) -> Set<Span> {
  layout = drawn.layout
  var found = before_rooms(layout, rooms)
  for hint in 0..layout.items.size {
    if follows_a_question(layout, hint)
        and [hint - 1, hint].any(id => drawn.role(id).is_for_a_space)
        and (layout.is_caption_row(layout.span(hint).row) or not is_column_heading(drawn, hint)) {
      found.add(layout.span(hint))
    }
  }

  found
}

// Returns those of them that end an open label. A room begins one space after its label.
pub fn before_rooms(layout: Layout, rooms: [Mark]) -> Set<Span> {
  ends =
    rooms.filter_map(room => layout.item_at(room.outline.row, try Size.of(room.outline.start - 2)))
  Set.of(ends.filter(id => follows_a_question(layout, id)).map(id => layout.span(id)))
}

// Says whether a phrase is a "Y/N" with a question just before it. It may go on, as "(Y/N):" does.
pub fn follows_a_question(layout: Layout, id: Id) -> Bool {
  layout.text(id) is some(text)
    and spellings.has(text.cut(' ').0.trim_suffix(":"))
    and layout.text_before(id) is some(question)
    and ends_in_prompt_sign(layout.phrase_text(question))
}

// Says whether a phrase's row is nothing but a question and its "Y/N".
pub fn fills_row(layout: Layout, phrase: Id) -> Bool {
  match layout.row_ids(layout.span(phrase).row) {
    [only] => is_whole_question(layout.phrase_text(only))
    [_, hint] => follows_a_question(layout, hint)
    else => false
  }
}

// Says whether some text is a question and its "Y/N".
pub fn is_whole_question(text: Str) -> Bool {
  spellings.any(
    hint => text.strip_suffix(hint) is some(label) and ends_in_prompt_sign(label.trim_end())
  )
}

fn is_column_heading(drawn: Reading, phrase: Id) -> Bool {
  spaces_headed(drawn, phrase, :down).any(space => not drawn.layout.is_alone(space))
    or is_under_a_column(drawn, phrase)
}

// Headings that are underneath take several spaces side by side to tell them from captions.
fn is_under_a_column(drawn: Reading, phrase: Id) -> Bool {
  if drawn.purposes[phrase].is_over_its_space() or drawn.is_over_its_checkboxes(phrase) {
    return false
  }

  spaces_headed(drawn, phrase, :up).any(space => is_beside_another(drawn.layout, space))
}

fn is_beside_another(layout: Layout, space: Id) -> Bool {
  [layout.before(space), layout.after(space)].any(
    side => side is some(other) and not layout.is_text(other)
  )
}

// Says whether a question, from the phrase `first` to its "Y/N", is the label of a drawn space or
// heads a table's column. `whole` is how the form reads once its labels have been joined.
fn is_for_drawn_space(drawn: Reading, whole: Reading, first: Id, last: Id) -> Bool {
  (same_phrase(drawn, first, whole) is some(question) and whole.role(question).is_label)
    or (same_phrase(drawn, last, whole) is some(hint) and heads_a_table(whole, hint))
    or is_before_heading(drawn, last)
    or (first != last and is_under_a_column(drawn, last))
}

// It's none if a list has taken the phrase's words, and left only its sign.
fn same_phrase(from: Reading, phrase: Id, to: Reading) -> Id? {
  span = from.layout.span(phrase)
  to.layout.item_at(span.row, span.end - 1)
}

// A follow-up's blank may be under the "Y/N" by chance, so it takes two signs of a table. It takes
// three if what's over the rows' labels is a question, as "Smoker?" is and "Item:" isn't.
fn heads_a_table(reading: Reading, phrase: Id) -> Bool {
  (layout, heading) = (reading.layout, reading.layout.span(phrase))
  if not reading.purposes[phrase].is_over_its_space() { return false }

  is_question =
    follows_a_question(layout, phrase) and not ends_in_colon(layout.phrase_text(phrase - 1))
  below = layout.neighbors(heading, :down) else return false
  below.ids.filter(id => not layout.is_text(id) and not layout.is_undrawn(id)).any(space => {
    span = layout.span(space)

    // A row that doesn't begin with a label has only this to go by.
    row_label = layout.text(layout.first_in(span.row)) else return true
    signs = [
      (heading.start - span.start).abs() <= near or (heading.middle() - span.middle()).abs() <= 1,
      is_beside_another(layout, space),
      stacks.is_over_another(layout, space),
      not is_prompt(row_label),
    ]

    signs.count(sign => sign) >= if is_question { 3 } else { 2 }
  })
}

// Returns the spaces over or under a phrase, if it's in a row of text and is used for a space.
fn spaces_headed(drawn: Reading, phrase: Id, direction: Direction) -> List<Id> {
  (layout, span) = (drawn.layout, drawn.layout.span(phrase))
  if layout.has_space(span.row) or not drawn.role(phrase).is_for_a_space { return [] }

  neighbors = layout.neighbors(span, direction) else return []
  neighbors.ids.filter(id => not layout.is_text(id))
}

// Says whether a phrase and the next are over two columns that are side by side, as in
// "Item:  Y/N  Comments:". What's between those headings is no room for an answer.
pub fn is_before_heading(drawn: Reading, phrase: Id) -> Bool {
  layout = drawn.layout
  heading = layout.after(phrase) else return false
  spaces_headed(drawn, phrase, :down).any(space => {
    layout.after(space) is some(next)
      and not layout.is_text(next)
      and layout.span(heading).overlaps(layout.span(next))
  })
}
