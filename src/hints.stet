// What's printed around a blank, besides its label, that helps to answer it.
import ./candidates { is_attached, near }
import ./layout { Direction, Id, Layout }
import ./phrases { is_in_parentheses, is_prompt, is_sentence }
import ./picture { is_currency, is_white }

pub const max_aside_gap = near + 1

// Returns the unused text after and under a blank, such as "(optional)" or "DD/MM/YYYY".
pub fn take_captions(layout: Layout, id: Id, edit is_used: [Bool]) -> List<List<Id>> {
  var hints = List<List<Id>>()
  if layout.text_after(id) is some(next)
      and not is_used[next]
      and layout.gap(id, next) <= max_aside_gap {
    is_used[next] = true
    hints.push([next])
  }

  if take_lined_up(layout, id, :down, edit is_used) is some(ids) { hints.push(ids) }
  hints
}

// Returns the unused text that's directly over or under a blank, and begins within its columns.
pub fn take_lined_up(
  layout: Layout,
  id: Id,
  direction: Direction,
  edit is_used: [Bool],
) -> List<Id>? {
  span = layout.span(id)
  neighbors = try layout.neighbors_in_column(span, direction)
  is_direct = neighbors.rows_between == 0
    or (neighbors.rows_between == 1
      and layout.is_ruled(layout.span(neighbors.ids[0]).row - direction.step, span))
  ids = neighbors.ids.filter(other => not is_used[other] and may_be_caption(layout, other, id))
  if not is_direct or ids.is_empty() { return none }

  for other in ids { is_used[other] = true }
  ids
}

// Returns the open label that's directly under a blank, if it's the only text there.
pub fn open_label_under(layout: Layout, blank: Id) -> Id? {
  span = layout.span(blank)
  [label] = layout.overlapping(span.row + 1, span).filter(id => layout.is_text(id)) else return none
  is_open = layout.after(label) is some(room) and layout.is_blank(room)
  if is_open and not layout.has_drawn_space(span.row + 1) { label } else { none }
}

// Says whether a phrase over or under a blank is placed and worded as its caption would be.
pub fn may_be_caption(layout: Layout, phrase: Id, blank: Id) -> Bool {
  layout.text(phrase) is some(text)
    and not is_attached(layout, phrase)
    and layout.span(phrase).start >= layout.span(blank).start - near
    and (is_in_parentheses(text) or not (is_prompt(text) or is_sentence(text)))
}

// Returns the currency sign on either side of a blank, or the percent sign after it.
pub fn unit(layout: Layout, id: Id) -> Char? {
  span = layout.span(id)
  sign_at = layout.picture.run_end(span.row, span.end, is_white)
  after = layout.picture.at(span.row, sign_at)
  is_apart_from_next = [1, 2].all(step => is_white(layout.picture.at(span.row, sign_at + step)))
  if is_currency(after) and sign_at <= span.end + 1 and is_apart_from_next { return after }

  before = layout.picture.ink_before(span.row, span.start)
  if is_currency(before) { return before }

  if after == '%' { '%' } else { none }
}
