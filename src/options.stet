// Makes an option of each checkbox, with its name and any prompt that comes before it in its row.
import ./candidates { near }
import ./chains
import ./checkbox_tables { is_in_table_row, named_by_columns }
import ./layout { Id, Layout }
import ./name_sides
import ./prompts { cut_after_prompt }
import ./scales { Scales }
import ./sheet { Span }
import ./wording
import ./wrapped_text

pub data Option {
  box: Id,
  name: Text = "",
  name_after: Text? = none,  // as in Choice
  prompt: Text = "",
  span: Span,                        // of the box and its name
  last: Id,                          // the box or its name, whichever comes later
  later_rows: List<Id> = [],         // of its name
  headings: List<Id> = [],           // that were read for its row, if it begins one
  heading_spans: List<Span> = [],    // as in Headings
  is_before_question: Bool = false,  // as in "[ ] Yes [ ] No  Married?"
}

// Returns the box or its name, whichever comes first.
pub fn Option.first(self, layout: Layout) -> Id {
  if @span.start < layout.span(@box).start { @box - 1 } else { @box }
}

pub fn Option.has_name_beside(self, layout: Layout) -> Bool { @span != layout.span(@box) }

pub fn Option.is_in_table(self, layout: Layout) -> Bool {
  not @has_name_beside(layout) and (not @name.is_empty() or is_in_table_row(layout, @box))
}

// Returns the blank that belongs to this option, as in "[ ] Other: ____".
pub fn Option.detail(self, layout: Layout) -> Id? {
  next = try layout.after(@last)
  if layout.is_blank(next) and layout.gap(@last, next) <= near { next } else { none }
}

// Returns all of the form's checkboxes, in reading order.
pub fn find(layout: Layout, edit is_used: [Bool]) -> List<Option> {
  var options = List<Option>(), scales_above = Scales()
  for chain in chains.find(layout) {
    named = if checkbox_tables.rows_of(layout, chain, scales_above, is_used) is some(rows) {
      rows.flat_map(boxes => named_by_columns(layout, boxes, edit scales_above, edit is_used))
    } else if name_sides.has_names_at_ends(layout, chain, is_used) {
      named_at_ends(layout, chain, edit is_used)
    } else {
      named_beside(layout, chain, edit is_used)
    }

    options.append(named)
  }

  options
}

fn named_beside(layout: Layout, chain: [Id], edit is_used: [Bool]) -> List<Option> {
  sides = name_sides.find(layout, chain, is_used)
  var named = List.filled_by(chain.size, at => match sides[at] {
    :before => named_on_left(layout, chain[at], edit is_used)
    :after => named_on_right(layout, chain[at], edit is_used)
    :either => named_on_both_sides(layout, chain[at], edit is_used)
  })

  prompts.add(layout, edit named, edit is_used)
  named
}

fn named_on_left(layout: Layout, box: Id, edit is_used: [Bool]) -> Option {
  span = layout.span(box)
  phrase = layout.text_before(box) else return Option { box, span, last: box }
  is_used[phrase] = true
  (prompt, name) = cut_after_prompt(wording.of_phrases(layout, [phrase], edit is_used))
  Option { box, name, prompt, span: Span { ..span, start: layout.span(phrase).start }, last: box }
}

fn named_on_right(layout: Layout, box: Id, edit is_used: [Bool]) -> Option {
  span = layout.span(box)
  phrase = layout.text_after(box) else return Option { box, span, last: box }
  rows = wrapped_text.rows_of_name(layout, phrase)
  for id in rows { is_used[id] = true }

  name = wording.without_colon(layout.texts(rows, " "))
  Option {
    box,
    name,
    span: Span { ..span, end: layout.span(phrase).end },
    last: phrase,
    later_rows: copy rows[1..],
  }
}

// The phrase after the last box is left to label its blank.
fn named_on_both_sides(layout: Layout, box: Id, edit is_used: [Bool]) -> Option {
  name_after = Text(wording.without_colon(layout.phrase_text(box + 1)))
  Option { ..named_on_left(layout, box, edit is_used), name_after }
}

fn named_at_ends(layout: Layout, chain: [Id], edit is_used: [Bool]) -> List<Option> {
  var scale: List<Option> = [named_on_left(layout, chain[0], edit is_used)]
  scale.append(chain[1..].map(box => named_on_right(layout, box, edit is_used)))
  ends = "{scale[0].name} to {scale[scale.size - 1].name}"
  scale[0].prompt = wording.joined(scale[0].prompt, ends)
  prompts.add(layout, edit scale, edit is_used)
  scale
}
