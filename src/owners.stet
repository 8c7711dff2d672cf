// Which text goes with the spaces around it, and so isn't there to label those in other rows.
//
// A space that isn't drawn only has its own label. Whoever laid out the form put nothing there, so
// the text beside it or under it is still free to head the spaces that are drawn.
import ./candidates { near }
import ./hints { max_aside_gap, may_be_caption }
import ./layout { Id, Layout }
import ./phrases { is_item_number, is_prompt }
import ./picture { is_wall }
import ./stacks
import ./wording

// Says whether a phrase is in a space's row, or is the only label of a blank over it. A prompt that
// ends a row isn't that row's, since it asks for what comes next.
pub fn is_taken(layout: Layout, phrase: Id) -> Bool {
  if layout.after(phrase) is some(next) and layout.is_undrawn(next) { return true }

  if layout.has_drawn_space(layout.span(phrase).row) {
    layout.after(phrase) is not none or not is_prompt(layout.phrase_text(phrase))
  } else {
    blanks_over(layout, phrase).any(blank => not has_earlier_label(layout, blank))
  }
}

// Says whether a phrase that's between a blank and some checkboxes goes with the blank. It does
// unless it begins nearer to the checkboxes' column.
pub fn is_caption_rather(layout: Layout, phrase: Id, column: Size) -> Bool {
  start = layout.span(phrase).start
  blanks_over(layout, phrase)
    .any(blank => (start - layout.span(blank).start).abs() <= (start - column).abs())
}

// Says whether a phrase goes with other spaces, across an empty line from a space in this row. One
// that has no label in its row needs the text more, so it only does without what's surely taken.
pub fn is_out_of_reach(layout: Layout, phrase: Id, row: Size, has_label: Bool) -> Bool {
  if not layout.is_parted(layout.span(phrase), row) { return false }
  if not has_label { return is_asked_with_a_blank(layout, phrase) }

  // A number isn't much of a label, so a numbered list keeps the prompt over it.
  is_numbered = layout.text(layout.first_in(row)) is some(text) and is_item_number(text)
  is_prompt_above = layout.span(phrase).row < row and is_prompt(layout.phrase_text(phrase))
  if is_numbered and is_prompt_above and layout.is_alone(phrase) { return false }

  is_taken(layout, phrase) or is_in_caption(layout, phrase) or leads_on(layout, phrase, row)
}

fn is_asked_with_a_blank(layout: Layout, phrase: Id) -> Bool {
  is_after_blank = layout.before(phrase) is some(blank)
    and is_drawn_blank(layout, blank)
    and is_taken(layout, phrase)
    and (layout.gap(blank, phrase) <= max_aside_gap or layout.before(blank) is none)
  is_after_blank
    or heads_a_labeled_row(layout, phrase)
    or blanks_over(layout, phrase).any(blank => {
      may_be_caption(layout, phrase, blank)
        and (layout.is_labeled_row(layout.span(blank).row) or not has_earlier_label(layout, blank))
    })
}

// Says whether a phrase is the heading of a labeled blank, or begins a label that's wrapped.
fn heads_a_labeled_row(layout: Layout, phrase: Id) -> Bool {
  var last = phrase
  while last + 1 < layout.items.size and wording.wrapped_from(layout, last + 1) == last {
    last += 1
    if layout.has_space(layout.span(last).row) { return true }
  }

  row = layout.span(phrase).row
  layout.neighbors(layout.span(phrase), :down) is some(below)
    and below.rows_between == 0
    and layout.is_labeled_row(row + 1)
    and below.ids.any(blank => layout.is_blank(blank) and may_be_caption(layout, phrase, blank))
}

// A caption may take several rows.
fn is_in_caption(layout: Layout, phrase: Id) -> Bool {
  var top = phrase
  while not is_prompt(layout.phrase_text(top))
      and layout.neighbors(layout.span(top), :up) is some(above)
      and above.rows_between == 0
      and not layout.has_space(layout.span(top).row - 1) {
    top = above.ids[0]
  }

  (top != phrase and is_taken(layout, top)) or blanks_over(layout, top).any(blank => {
    span = layout.span(blank)
    may_be_caption(layout, top, blank)
      or (layout.is_labeled_row(span.row) and layout.span(top).start >= span.start - near)
  })
}

// Says whether a phrase introduces spaces below it, other than those of this row. It does if no
// empty line parts it from them, or if it's over a blank that has nothing in its row.
fn leads_on(layout: Layout, phrase: Id, row: Size) -> Bool {
  span = layout.span(phrase)
  var next = span.row + 1
  is_framed = is_wall(layout.picture.ink_before(span.row, span.start))
  while not layout.row(next).is_empty() or (is_framed and layout.is_ruled(next, span)) {
    if layout.has_space(next) { return true }
    next += 1
  }

  span.row > row and layout.neighbors(span, :down) is some(below) and below.ids.any(id => {
    layout.is_blank(id) and not layout.is_labeled_row(layout.span(id).row)
  })
}

fn is_drawn_blank(layout: Layout, id: Id) -> Bool {
  layout.is_blank(id) and not layout.is_undrawn(id)
}

// Returns the drawn blanks that a phrase is directly under, or under the bottom edge of.
fn blanks_over(layout: Layout, phrase: Id) -> List<Id> {
  span = layout.span(phrase)
  above = layout.neighbors(span, :up) else return []
  is_direct =
    above.rows_between == 0 or (above.rows_between == 1 and layout.is_ruled(span.row - 1, span))
  if is_direct { above.ids.filter(id => is_drawn_blank(layout, id)) } else { [] }
}

// Says whether a blank has something in its row or above it to be asked by.
fn has_earlier_label(layout: Layout, blank: Id) -> Bool {
  span = layout.span(blank)
  if layout.is_labeled_row(span.row) or stacks.previous_line(layout, blank) is not none {
    return true
  }

  above = layout.neighbors(span, :up) else return false
  above.rows_between == 0 or above.ids.any(id => {
    not layout.has_space(layout.span(id).row)
      and (is_prompt(layout.phrase_text(id)) or blanks_over(layout, id).is_empty())
  })
}
