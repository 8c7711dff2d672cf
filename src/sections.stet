// Finds the headings that divide a form into sections.
import unicode
import ./candidates { near }
import ./layout { Id, Item, Layout }
import ./pairing { Candidate }
import ./phrases { is_in_capitals, is_mid_sentence, is_section_number, is_sentence }
import ./picture { is_rule, is_wall, is_white }
import ./sheet { Span }

// A section takes in what's below its heading, from the column `left_edge` on. That's only above
// zero for sections that are side by side.
pub data Section { title: Text, row: Size, left_edge: Int }

// Returns the sections in reading order, and marks their headings as used.
pub fn find(layout: Layout, labels: [List<Candidate>], edit is_used: [Bool]) -> List<Section> {
  do_capitals_stand_out = not are_labels_in_capitals(layout, labels)
  var sections = List<Section>(), columns: Columns? = none
  for row in 0..layout.picture.rows.size {
    ids = layout.row_ids(row)
    is_heading_row = match ids {
      [] => false
      [only] => is_declared(layout, only)
        or (not is_used[only] and looks_like_heading(layout, only))
        or (do_capitals_stand_out and is_capital_heading(layout, only))
      else => ids.all(id => not is_used[id] and is_side_by_side_heading(layout, id))
    }

    if not is_heading_row {
      if edit columns is some(open) and open.end_before(layout, row) is some(first_row) {
        sections.push(Section {
          title: "No heading, from line {first_row + 1} of the form",
          row: first_row,
          left_edge: 0,
        })

        columns = none
      }

      continue
    }

    columns = if ids.size > 1 { Columns { headings: copy ids } } else { none }
    for id in ids {
      is_used[id] = true
      title = layout.phrase_text(id).trim_prefix("# ").trim_suffix(":")
      sections.push(Section {
        title,
        row,
        left_edge: layout.span(id).start - indent_of(layout, id),
      })
    }
  }

  sections
}

// Sections that are side by side, as they're read down the form.
data Columns {
  headings: List<Id>,
  first_row: Size? = none,  // of spaces
  last_gap: Size? = none,   // an empty row or a rule, since the last row of spaces
}

// Takes each row in turn. The columns end at a gap, if the next row of spaces runs across them.
// Returns the row after that gap.
fn Columns.end_before(edit self, layout: Layout, row: Size) -> Size? {
  if layout.row(row).is_empty() and @first_row is not none { @last_gap = row }
  if not layout.has_space(row) { return none }

  first_row = @first_row else row
  @first_row = first_row
  gap = try @last_gap.take()
  if @headings[1..].any(id => runs_into(layout, id, row, first_row)) { gap + 1 } else { none }
}

// Says whether something in a row reaches well under a heading from outside its column. A column
// may begin further left than its heading suggests, which its first row shows.
fn runs_into(layout: Layout, heading: Id, row: Size, first_row: Size) -> Bool {
  span = layout.span(heading)
  edge = span.start - indent_of(layout, heading)
  first_start = layout.overlapping(first_row, Span { ..span, start: span.start - near })
    .first()
    .map(id => layout.span(id).start)
  layout.overlapping(row, Span { ..span, start: span.middle() })
    .any(id => layout.span(id).start + near < min(edge, first_start else edge))
}

// Returns the position of the section that a span is in, or none if it's above them all.
pub fn containing(sections: [Section], span: Span) -> Size? {
  var at = try Size.of(sections.partition_point(section => section.row <= span.row) - 1)
  while sections[at].left_edge > span.start { at -= 1 }
  at
}

// Says whether the form plainly marks a phrase as a heading, by a number or by ornament.
pub fn is_declared(layout: Layout, id: Id) -> Bool {
  text = layout.text(id) else return false
  if not layout.is_alone(id) { return false }

  span = layout.span(id)
  before = layout.picture.ink_before(span.row, span.start)
  is_section_number(text.words().list().first_items(2).join(" "))
    or text.starts_with("# ")
    or before == '#'
    or (is_rule(before) and is_rule(layout.picture.ink_from(span.row, span.end)))
    or (is_underlined(layout, span) and not is_sentence(text) and not is_caption(layout, id))
}

// The top of a box isn't an underline, and has corners.
pub fn is_underlined(layout: Layout, span: Span) -> Bool {
  layout.is_ruled(span.row + 1, span) and layout.picture.rows[span.row + 1].all(shape => {
    is_white(shape) or shape is '-' | '=' | '~' | '*' | '─' | '━' | '═'
  })
}

fn looks_like_heading(layout: Layout, id: Id) -> Bool {
  if heads_a_blank(layout, id) { return false }

  is_capital_heading(layout, id)
    or (is_set_apart(layout, id) and has_space_soon_after(layout, id, _ => true))
}

// Tells the heading of a table's column from a title that's centered over a long blank.
fn heads_a_blank(layout: Layout, id: Id) -> Bool {
  span = layout.span(id)
  below = layout.neighbors(span, :down) else return false
  below.ids is [blank]
    and layout.is_blank(blank)
    and layout.before(blank) is not none
    and layout.span(blank).start <= span.start
    and layout.span(blank).width() <= 2 * span.width()
}

fn is_capital_heading(layout: Layout, id: Id) -> Bool {
  text = layout.text(id) else return false
  is_in_capitals(text)
    and not text.ends_with(".")
    and not text.ends_with("?")
    and not is_caption(layout, id)
}

// Says whether a phrase is a short title with nothing just above it.
fn is_set_apart(layout: Layout, id: Id) -> Bool {
  text = layout.text(id) else return false
  first_letter = text.chars.first_where(unicode.is_letter) else return false
  row = layout.span(id).row
  runs_on = layout.row(row + 1).first()?.content is some(:text(next)) and is_mid_sentence(next)
  layout.row(row - 1).is_empty()
    and not runs_on
    and not is_caption(layout, id)
    and not unicode.is_lower(first_letter)
    and not is_sentence(text)
    and not [".", "?", ")", ","].any(end => text.ends_with(end))
}

// Says whether a phrase is written under a blank, or under the bottom edge of a row of boxes.
fn is_caption(layout: Layout, id: Id) -> Bool {
  span = layout.span(id)
  above = layout.neighbors(span, :up) else return false
  is_under_edge = above.rows_between == 1
    and layout.picture.ink_from(span.row - 1, 0) is '+' | '└'
    and not is_wall(layout.picture.ink_before(span.row, span.start))

  (above.rows_between == 0 or is_under_edge)
    and above.ids.any(
      blank => layout.is_blank(blank) and layout.span(blank).start <= span.start + 1
    )
}

// Headings may be centered over their columns, so each column's edge is as far to the left of its
// heading as the first heading is indented.
fn indent_of(layout: Layout, id: Id) -> Size { layout.row(layout.span(id).row)[0].span.start }

fn is_side_by_side_heading(layout: Layout, id: Id) -> Bool {
  indent = indent_of(layout, id)
  left = layout.span(id).start - indent
  right = layout.after(id).map(next => layout.span(next).start - indent) else Int.max_value()
  (is_capital_heading(layout, id) or is_set_apart(layout, id))
    and has_space_soon_after(layout, id, item => left <= item.span.start < right)
}

fn has_space_soon_after(layout: Layout, id: Id, is_wanted: fn(Item) -> Bool) -> Bool {
  [1, 2, 3].any(down => {
    layout.row(layout.span(id).row + down)
      .any(item => item.content is :space(_) and is_wanted(item))
  })
}

// On most forms, capitals mark a heading even when it's also the only label that a space has.
fn are_labels_in_capitals(layout: Layout, labels: [List<Candidate>]) -> Bool {
  all = labels.flat_map(own => own)
  2 * all.count(label => is_in_capitals(layout.texts(label.ids, " "))) >= all.size
}
