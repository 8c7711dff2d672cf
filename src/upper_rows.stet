// Finds the phrases that begin the headings of a table, as "Not" does over "Tested".
//
// There are two signs of such a row. `by_position` goes by each of its pieces being over exactly
// one heading, so it needs a whole reading first. `by_lower_case` goes by a heading that begins
// mid-sentence, even if the pieces aren't lined up, and is asked while checkboxes are being named.
import unicode
import ./candidates { near }
import ./layout { Id, Layout }
import ./owners
import ./phrases { Phrase, ends_in_prompt_sign, is_in_capitals, is_mid_sentence, is_sentence }
import ./reading { Reading }
import ./scales { Headings }
import ./sections
import ./sheet { Span }
import ./yes_no_questions

// How far a heading may stick out past its checkbox, or past the rest of itself.
const max_overhang = 5

// The phrases over a scale's headings, and the words of them that begin each box's name.
pub data UpperRow { ids: List<Id>, starts: List<Phrase> }

// `headings` were read from over `boxes`. It's none if `by_position` has already used their upper
// row.
pub fn by_lower_case(layout: Layout, boxes: [Id], headings: Headings) -> UpperRow? {
  if not headings.names.any(name => is_mid_sentence(name)) { return none }
  if headings.spans.any(span => not layout.starts_over(span).is_empty()) { return none }

  extent = scales.extent_of(layout, boxes)
  lower = layout.span(headings.ids[headings.ids.size - 1])
  ids = try scales.texts_across(layout, Span { ..extent, row: lower.row }, :up)
  upper = layout.span(ids[ids.size - 1])
  if upper.row + 1 != lower.row or scales.has_prompt(layout, ids) { return none }
  if ids.any(id => layout.heading_starts.has(id)) { return none }

  // A title or an instruction begins at the margin. If the boxes do too, it's known by being a
  // sentence, by running on past the headings, or by leaving one of them without its beginning.
  starts = scales.share_out(layout, ids, boxes)
  is_title = if scales.may_be_at_margin(layout, boxes) {
    is_sentence(layout.phrase_text(ids[0]))
      or upper.end > lower.end + max_overhang
      or any at, name in headings.names { is_mid_sentence(name) and starts[at].text.is_empty() }
  } else {
    layout.row(upper.row)[0].span.start + max_overhang < extent.start
  }

  if is_title { none } else { UpperRow { ids, starts } }
}

// `plain` is how the form reads without the phrases that this returns.
pub fn by_position(plain: Reading) -> Set<Id> {
  Set.of(plain.headings().chunks_by(heading => heading.row).flat_map(row => over(plain, row)))
}

// Takes the headings of one row, from left to right.
fn over(plain: Reading, headings: [Span]) -> List<Id> {
  layout = plain.layout
  all = Span { ..headings[0], end: headings[headings.size - 1].end }
  upper = Size.of(all.row - 1) else return []
  if layout.row(upper).is_empty() or layout.has_space(upper) { return [] }

  below = layout.neighbors(all, :down) else return []
  first_row = layout.span(below.ids[0]).row
  if headings.size < 2 and count_columns(layout, all.row, first_row) < 2 { return [] }

  var starts = List<Id>()
  for piece in layout.row_ids(upper) {
    span = layout.span(piece)
    (count, item_count) = (count_under(span, headings), layout.overlapping(all.row, span).size)
    if count <= 1 and begins_with_labels(layout, span, first_row) { continue }
    if count == 1 and item_count == 1 and not stands_alone(layout, piece, first_row) {
      starts.push(piece)
      continue
    }

    // The rest may be over the rows' labels or a printed column, or be a whole heading.
    is_apart = item_count > 0
      or is_over_labels(layout, span, all, first_row)
      or plain.purposes[piece].is_over_its_space()
    if count > 0 or not is_apart { return [] }
  }

  are_taken =
    starts.any(id => plain.role(id) == :chosen) or starts.all(id => is_for_row_above(plain, id))
  if are_taken { [] } else { starts }
}

// A lone checkbox is named by its row, so the words over it aren't known to be a heading.
fn count_columns(layout: Layout, heading_row: Size, first_row: Size) -> Int {
  layout.row(heading_row).count(item => {
    layout.overlapping(first_row, item.span).any(id => not layout.is_text(id))
  })
}

fn count_under(piece: Span, headings: [Span]) -> Int {
  headings.partition_point(heading => heading.start < piece.end)
    - headings.partition_point(heading => heading.end <= piece.start)
}

// Such text is a title, or heads the rows' labels, even if it reaches the first column.
fn begins_with_labels(layout: Layout, piece: Span, first_row: Size) -> Bool {
  label = layout.row(first_row)[0]
  label.content is :text(_)
    and piece.overlaps(label.span)
    and piece.start <= label.span.start + near
}

// Says whether a phrase is a question, or is plainly a title or an instruction.
fn stands_alone(layout: Layout, phrase: Id, first_row: Size) -> Bool {
  text = layout.phrase_text(phrase)
  text.words().any(word => ends_in_prompt_sign(word))
    or yes_no_questions.follows_a_question(layout, phrase)
    or sections.is_declared(layout, phrase)
    or (layout.is_alone(phrase)
      and (is_sentence(text) or is_capital_title(layout, phrase, first_row)))
}

// Such as "HEALTH" over the "yes" of a column that begins its rows.
fn is_capital_title(layout: Layout, phrase: Id, first_row: Size) -> Bool {
  span = layout.span(phrase)
  span.start <= layout.row(first_row)[0].span.start
    and is_in_capitals(layout.phrase_text(phrase))
    and layout.overlapping(span.row + 1, span)
      .any(id => layout.text(id) is some(heading) and heading.chars.any(unicode.is_lower))
}

// The labels may be on either side of the columns.
fn is_over_labels(layout: Layout, piece: Span, headings: Span, first_row: Size) -> Bool {
  items = layout.row(first_row)
  (piece.end <= headings.start and items[0].content is :text(_))
    or (piece.start >= headings.end and items[items.size - 1].content is :text(_))
}

// Says whether a phrase is the caption of a blank that it's under, or goes with a checkbox there.
fn is_for_row_above(plain: Reading, phrase: Id) -> Bool {
  (layout, span) = (plain.layout, plain.layout.span(phrase))
  above = layout.overlapping(span.row - 1, span)
  if above.is_empty() or not layout.has_drawn_space(span.row - 1) { return false }

  heading = layout.span(layout.overlapping(span.row + 1, span)[0])
  plain.role(phrase).is_for_a_space
    and (not above.any(id => layout.is_blank(id))
      or owners.is_caption_rather(layout, phrase, heading.start))
}
