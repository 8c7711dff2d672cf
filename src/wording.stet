// Turns the phrases that were chosen as labels into the words of a question.
import ./layout { Id, Item, Layout }
import ./pairing { Candidate }
import ./phrases { is_in_parentheses, is_item_number, is_mid_sentence, is_prompt }
import ./sheet { Span }
import ./stacks

// A label that may be the rest of a blank's, which isn't known until the blanks have been read.
pub data Label { after_blank: Id?, text: Text }

// Gives every label that's tied, and says where each one is. It's empty if there are no labels.
pub fn of_labels(layout: Layout, labels: [Candidate], edit is_used: [Bool]) -> Text {
  texts = labels.map(label => of_phrases(layout, label.ids, edit is_used))
  if labels.size < 2 { return texts.join("") }

  placed = List.filled_by(labels.size, at => "\"{texts[at]}\" ({labels[at].side.words} the blank)")
  "Either " + placed.join(" or ")
}

// Includes the other rows of a label that has been wrapped.
pub fn of_phrases(layout: Layout, ids: [Id], edit is_used: [Bool]) -> Text {
  var rows: List<Text> = [layout.whole_texts(ids)], first = ids[0]
  while wrapped_from(layout, first) is some(earlier) and not is_used[earlier] {
    is_used[earlier] = true
    rows.push(layout.phrase_text(earlier))
    first = earlier
  }

  rows.reverse()
  var last = ids[0]
  while wrapped_past_space(layout, ids[0], last) is some(later) and not is_used[later] {
    is_used[later] = true
    rows.push(layout.phrase_text(later))
    last = later
  }

  without_colon(rows.join(" ")).trim_prefix(", ")
}

// A label that begins a row of spaces may go on underneath, in its own columns. Returns its next
// row after `last`.
fn wrapped_past_space(layout: Layout, label: Id, last: Id) -> Id? {
  (span, beside) = (layout.span(label), layout.span(try layout.after(label)))
  if layout.before(label) is not none or not layout.has_space(span.row) { return none }
  if is_prompt(layout.phrase_text(last)) { return none }

  row = layout.span(last).row + 1
  [Item { content: :text(text), span: under }] = layout.row(row) else return none
  if is_mid_sentence(text) and under.start >= span.start and under.end < beside.start {
    layout.first_in(row)
  } else {
    none
  }
}

pub fn wrapped_from(layout: Layout, phrase: Id) -> Id? {
  is_cut_off = layout.before(phrase) is none and is_mid_sentence(try layout.text(phrase))
  row_above = layout.row(layout.span(phrase).row - 1)
  if not is_cut_off or row_above is not [Item { content: :text(_), .. }] { return none }

  if is_heading_under_title(layout, phrase, row_above[0].span) { none } else { phrase - 1 }
}

// Says whether a phrase heads a column of blanks, and the text above it begins over the rows'
// labels.
fn is_heading_under_title(layout: Layout, phrase: Id, title: Span) -> Bool {
  span = layout.span(phrase)
  below = layout.neighbors(span, :down) else return false
  not layout.is_alone(phrase)
    and not layout.has_space(span.row)
    and layout.is_blank(below.ids[0])
    and stacks.is_in_run(layout, below.ids[0])
    and stacks.row_label(layout, below.ids[0]) is some(label)
    and title.start < layout.span(label).end
}

pub fn without_colon(label: Str) -> Str { label.trim_suffix(":").trim_suffix("：").trim_end() }

pub fn no_label(at: Span) -> Text { "No label, on line {at.row + 1} of the form" }

// Joins a wider label and a narrower one, either of which may be empty.
pub fn joined(outer: Str, inner: Str) -> Text {
  if outer.is_empty() or inner.is_empty() { return "{outer}{inner}" }

  if is_item_number(outer) or outer.ends_with("?") or is_in_parentheses(inner) {
    "{outer} {inner}"
  } else {
    "{outer}, {inner}"
  }
}

pub fn with_hint(label: Str, hint: Str) -> Text {
  if label.is_empty() or hint.is_empty() { return "{label}{hint}" }

  if is_in_parentheses(hint) { "{label} {hint}" } else { "{label} ({hint})" }
}
