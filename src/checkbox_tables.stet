// Reads the rows of a table of checkboxes. `scales` finds the headings that name their boxes.
import ./layout { Id, Layout }
import ./name_sides { has_names_at_ends }
import ./options { Option }
import ./owners
import ./phrases { is_item_number }
import ./prompts { free_phrase_before }
import ./scales { Headings, Scales }
import ./wording
import ./wrapped_text

pub fn is_in_table_row(layout: Layout, box: Id) -> Bool {
  layout.is_checkbox(box)
    and [layout.before(box), layout.after(box)].any(
      side => side is some(other) and layout.is_checkbox(other)
    )
}

// Returns the chain as the rows of one table, or of several that are side by side, if every box has
// another beside it. Text at both ends may be names, as in "Hot [ ] [ ] Cold", so then it also
// takes headings to tell. A box by itself is a row if it continues the table above it.
pub fn rows_of(
  layout: Layout,
  chain: [Id],
  scales_above: Scales,
  is_used: [Bool],
) -> List<List<Id>>? {
  var rows = List<List<Id>>()
  for box in chain {
    if edit rows.last() is some(row) and row.last() == layout.before(box) {
      row.push(box)
    } else {
      rows.push([box])
    }
  }

  if chain.size == 1 and scales_above.headings(layout, chain, is_used) is not none { return rows }
  if rows.any(row => row.size == 1) { return none }

  has_text_at_both_ends = layout.text_after(rows[0][rows[0].size - 1]) is not none
    and free_phrase_before(layout, chain[0], is_used) is some(phrase)
    and not is_item_number(layout.phrase_text(phrase))
  if not has_text_at_both_ends { return rows }

  // A scale that has its own names doesn't need those of another space.
  has_names = has_names_at_ends(layout, chain, is_used)
  for row in rows {
    headings = try scales_above.headings(layout, row, is_used)
    is_borrowed = headings.ids.any(id => {
      is_used[id] or owners.is_out_of_reach(layout, id, layout.span(row[0]).row, has_label: true)
    })

    if has_names and is_borrowed { return none }
  }

  rows
}

// The boxes are named by their columns, and prompted by the text on either side of them.
pub fn named_by_columns(
  layout: Layout,
  boxes: [Id],
  edit scales_above: Scales,
  edit is_used: [Bool],
) -> List<Option> {
  headings = scales_above.headings(layout, boxes, is_used)
    else Headings { names: boxes.map(_ => Text("")), side: :up }
  scales_above.add(layout, boxes, headings)
  for id in headings.ids { is_used[id] = true }

  var named = boxes.map(box => Option { box, span: layout.span(box), last: box })
  for at, name in headings.names { named[at].name = name }

  var prompt = ""
  if free_phrase_before(layout, layout.back_over_values(boxes[0]), is_used) is some(phrase) {
    is_used[phrase] = true
    prompt = wording.of_phrases(layout, [phrase], edit is_used)
  }

  if layout.text_after(boxes[boxes.size - 1]) is some(phrase) {
    next = layout.after(phrase)
    is_before_space = next is some(id) and not layout.is_text(id)
    if prompt.is_empty() or is_item_number(prompt) or not is_before_space {
      // A blank shares the label, as in "[ ] [ ] Other: ____".
      if not (next is some(id) and layout.is_blank(id)) { is_used[phrase] = true }
      prompt = wording.joined(prompt, wrapped_text.take_sentence(layout, phrase, edit is_used))
    }
  }

  (named[0].prompt, named[0].headings) = (prompt, headings.ids)
  named[0].heading_spans = headings.spans
  named
}
