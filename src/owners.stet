// Which text goes with the spaces around it, and so isn't there to label those in other rows.
import ./layout { Id, Layout }
import ./phrases { is_prompt }
import ./stacks

// Says whether a phrase is in a space's row, or is the only label of a blank over it. A prompt that
// ends a row isn't that row's, since it asks for what comes next.
pub fn is_taken(layout: Layout, phrase: Id) -> Bool {
  if layout.has_space(layout.span(phrase).row) {
    layout.after(phrase) is not none or not is_prompt(layout.texts([phrase], ""))
  } else {
    blanks_over(layout, phrase).any(blank => not has_earlier_label(layout, blank))
  }
}

// Returns the blanks that a phrase is directly under.
fn blanks_over(layout: Layout, phrase: Id) -> List<Id> {
  above = layout.neighbors(layout.span(phrase), :up) else return []
  if above.rows_between == 0 { above.ids.filter(id => layout.is_blank(id)) } else { [] }
}

// Says whether a blank has something in its row or above it to be asked by.
fn has_earlier_label(layout: Layout, blank: Id) -> Bool {
  span = layout.span(blank)
  if layout.is_labeled_row(span.row) or stacks.previous_line(layout, blank) is not none {
    return true
  }

  above = layout.neighbors(span, :up) else return false
  above.rows_between == 0 or above.ids.any(id => {
    not layout.has_space(layout.span(id).row)
      and (is_prompt(layout.texts([id], "")) or blanks_over(layout, id).is_empty())
  })
}
