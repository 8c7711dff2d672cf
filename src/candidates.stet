// Which phrases might be a space's label, and how much doubt there is about each.
import unicode
import ./layout { Direction, Id, Layout }
import ./owners
import ./pairing { Candidate, Doubt }
import ./phrases { is_in_capitals, is_in_parentheses, is_mid_sentence, is_prompt, is_sentence }
import ./sections
import ./sheet { Span }
import ./stacks

// The widest gap at which a phrase is attached to the space beside it.
pub const near = 2

const doubt_per_row_between = 2

// A blank that has something else to go by does without a label that's this doubtful.
pub const last_resort = 6

pub fn for_blank(layout: Layout, id: Id) -> List<Candidate> {
  var all = [
    on_left(layout, id),
    over_or_under_blank(layout, id, :up),
    over_or_under_blank(layout, id, :down),
    on_right(layout, id),
  ].filter_map(candidate => candidate)

  // A stacked blank can do without a caption, so the blank under that caption has the first claim.
  // And blanks that are side by side tend to be labeled on the same side.
  for edit candidate in all {
    is_less_likely = match candidate.side {
      :above => is_neighbor_only_labeled(layout, id, :down, :up)
      :below => is_stacked(layout, id) or is_neighbor_only_labeled(layout, id, :up, :down)
      :left | :right => false
    }

    if is_less_likely { candidate.doubt += 1 }
  }

  if is_stacked(layout, id)
      or stacks.row_label(layout, id) is not none
      or sentence_after(layout, id) is not none {
    all.retain(candidate => candidate.doubt < last_resort or sets_apart(layout, id, candidate))
  }

  all
}

// Says whether a doubtful label shows that a blank isn't more of the one an empty line above it.
fn sets_apart(layout: Layout, id: Id, label: Candidate) -> Bool {
  upper = stacks.blank_above(layout, id) else return false
  (span, upper_row, phrase) = (layout.span(id), layout.span(upper).row, label.ids[0])
  if not layout.is_parted(span, upper_row)
      or stacks.row_label(layout, id) is not none
      or sentence_after(layout, id) is not none {
    return false
  }

  is_aside = is_in_parentheses(layout.phrase_text(phrase))
  match label.side {
    :right => layout.before(id) is none and layout.after(phrase) is none and not is_aside
    :below => layout.span(phrase).row == span.row + 1
      and (is_aside or not layout.is_labeled_row(span.row))
      and (layout.is_labeled_row(span.row) or layout.is_labeled_row(upper_row))
    :left | :above => false
  }
}

fn is_neighbor_only_labeled(
  layout: Layout,
  id: Id,
  side: Direction,
  other_side: Direction,
) -> Bool {
  next = layout.after(id) else return false
  layout.is_blank(next)
    and over_or_under_blank(layout, next, side) is not none
    and over_or_under_blank(layout, next, other_side) is none
}

fn is_stacked(layout: Layout, id: Id) -> Bool {
  stacks.previous_line(layout, id) is not none
    or (stacks.blank_above(layout, id) is some(upper) and stacks.is_aligned(layout, upper, id))
}

fn on_left(layout: Layout, id: Id) -> Candidate? {
  phrase = try layout.before(id)
  text = try layout.text(phrase)
  if is_only_fraction(layout, phrase) { return none }

  Candidate { ids: [phrase], side: :left, doubt: if is_prompt(text) { 0 } else { 1 } }
}

fn on_right(layout: Layout, id: Id) -> Candidate? {
  // An open label's room ends at another label, which may be a column's heading.
  if layout.is_undrawn(id) { return none }

  phrase = try layout.after(id)
  text = try layout.text(phrase)
  if text.ends_with(":") or sentence_after(layout, id) is not none { return none }
  if is_only_fraction(layout, phrase) { return none }

  // As in "Fee ____.00 per day".
  is_after_amount = begins_with_fraction(layout, phrase)
    and layout.text_before(id) is some(left)
    and not begins_with_fraction(layout, left)

  // Where labels come after their blanks, the row ends with one.
  row_ends_in_text = layout.row(layout.span(id).row).last()?.content is some(:text(_))
  is_likely = row_ends_in_text and layout.gap(id, phrase) <= near and not is_in_parentheses(text)
  Candidate {
    ids: [phrase],
    side: :right,
    doubt: if is_likely and not is_after_amount { 1 } else { last_resort },
  }
}

// Says whether a phrase begins with the printed end of an amount, as in "____.00".
fn begins_with_fraction(layout: Layout, phrase: Id) -> Bool {
  layout.before(phrase) is some(blank)
    and layout.space(blank) is some(space)
    and space.kind is :lines | :boxes
    and not space.before_point.is_empty()
}

fn is_only_fraction(layout: Layout, phrase: Id) -> Bool {
  begins_with_fraction(layout, phrase)
    and not layout.phrase_text(phrase).chars.any(unicode.is_letter)
}

// Returns the words with which a sentence goes on after a blank, such as a unit.
pub fn sentence_after(layout: Layout, id: Id) -> Id? {
  phrase = try layout.after(id)
  text = try layout.text(phrase)
  goes_on = layout.gap(id, phrase) <= 1 and is_mid_sentence(text) and not text.ends_with(":")
  if goes_on { phrase } else { none }
}

fn over_or_under_blank(layout: Layout, id: Id, direction: Direction) -> Candidate? {
  span = layout.span(id)
  over_or_under(layout, span, direction, has_label: layout.is_labeled_row(span.row))
}

// `has_label` says that the space already has a label in its own row.
pub fn over_or_under(
  layout: Layout,
  span: Span,
  direction: Direction,
  has_label: Bool = false,
) -> Candidate? {
  neighbors = try layout.neighbors_in_column(span, direction)
  loose = neighbors.ids.filter(id => {
    layout.is_text(id)
      and not is_attached(layout, id)
      and not owners.is_out_of_reach(layout, id, span.row, has_label)
  })

  // The tail of a long label for the space next door may reach this far.
  own = loose.filter(id => layout.span(id).start >= span.start - near)
  ids = if own.is_empty() { loose } else { own }
  first = try ids.first()
  wording: Wording = if sections.is_declared(layout, first) {
    :heading
  } else {
    wording_of(try layout.text(first))
  }

  if wording == :heading and direction == :down { return none }

  Candidate {
    ids,
    side: if direction == :up { :above } else { :below },
    doubt: doubt_of(wording, direction) + doubt_per_row_between * neighbors.rows_between,
  }
}

// Says whether a phrase belongs to a space in its own row.
pub fn is_attached(layout: Layout, phrase: Id) -> Bool {
  layout.is_printed_row_label(phrase)
    or (layout.before(phrase) is some(left)
      and is_near_space(layout, left, layout.gap(left, phrase))
      and not layout.is_parted_from_next(left))
    or (layout.after(phrase) is some(right)
      and is_near_space(layout, right, layout.gap(phrase, right)))
}

fn is_near_space(layout: Layout, id: Id, gap: Int) -> Bool { not layout.is_text(id) and gap < near }

type Wording = prompt | plain | capitals | aside | sentence | heading

fn wording_of(text: Str) -> Wording {
  if is_prompt(text) { return :prompt }
  if is_in_parentheses(text) {
    return if text.words().count() > 3 { :sentence } else { :aside }
  }

  if is_sentence(text) { return :sentence }

  if is_in_capitals(text) { :capitals } else { :plain }
}

// Capitals may be a heading, and an aside in parentheses is usually about the line over it.
table doubt_of(wording: Wording, direction: Direction) -> Doubt {
  :prompt   | :up   => 2
  :prompt   | :down => 7
  :plain    | _     => 3
  :capitals | _     => 4
  :aside    | :up   => 5
  :aside    | :down => 4
  :sentence | :up   => 5
  :sentence | :down => 7
  :heading  | _     => 5
}
