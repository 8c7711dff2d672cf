// Finds the prompt that checkboxes have in their own row.
import unicode
import ./candidates
import ./layout { Direction, Id, Layout }
import ./name_sides
import ./options { Option }
import ./phrases { ends_in_prompt_sign, is_item_number }
import ./wording
import ./wrapped_text
import ./yes_no_questions

// Returns the phrase before an item, unless it's been used or is the rest of a blank's sentence.
pub fn free_phrase_before(layout: Layout, id: Id, is_used: [Bool]) -> Id? {
  phrase = try layout.text_before(id)
  ends_a_sentence = layout.before(phrase) is some(blank)
    and layout.is_blank(blank)
    and candidates.sentence_after(layout, blank) is not none
  if is_used[phrase] or ends_a_sentence { none } else { phrase }
}

// One space is all that parts the prompt from the first name in "Married? Yes [ ]".
pub fn cut_after_prompt(text: Str) -> (Text, Text) {
  match (text.cut_last_text("? "), text.cut_last_text(": ")) {
    ((before, some(after)), _) => ("{before}?", after)
    (_, (before, some(after))) => (before, after)
    else => ("", text)
  }
}

// The prompt is what's before the chain, or else a question after it: "[ ] Yes [ ] No  Married?".
pub fn add(layout: Layout, edit chain: [Option], edit is_used: [Bool]) {
  start = layout.back_over_values(chain[0].first(layout))
  if free_phrase_before(layout, start, is_used) is some(phrase) {
    is_used[phrase] = true
    text = wording.of_phrases(layout, [phrase], edit is_used)
    if is_item_number(text) and chain.size == 1 {
      chain[0].name = wording.joined(text, chain[0].name)
    } else {
      chain[0].prompt = wording.joined(text, chain[0].prompt)
    }
  } else if chain.size > 1
      and chain[0].prompt.is_empty()
      and layout.text_after(chain[chain.size - 1].last) is some(phrase)
      and layout.after(phrase) is none
      and (layout.phrase_text(phrase).ends_with("?") or is_among_rows_like_it(layout, phrase)) {
    is_used[phrase] = true
    chain[0].prompt = wrapped_text.take_sentence(layout, phrase, edit is_used)
    for edit option in chain { option.is_before_question = true }
  }
}

// Says whether the row that a phrase ends is next to one that only differs in its last phrase. The
// rest of such a phrase, or an empty line, may come between them.
fn is_among_rows_like_it(layout: Layout, phrase: Id) -> Bool {
  span = layout.span(phrase)
  Direction.all.any(direction => {
    nearest = [1, 2, 3]
      .map(distance => span.row + direction.step * distance)
      .first_where(row => layout.row(row).any(item => item.span.start < span.start))
    nearest is some(row) and all_but_last(layout, row) == all_but_last(layout, span.row)
  })
}

// Where each item of a row begins, and what it says.
fn all_but_last(layout: Layout, row: Size) -> List<(Size, Text)> {
  ids = layout.row_ids(row)
  ids[..ids.size - 1].map(id => (layout.span(id).start, Text(layout.text(id) else "")))
}

// Takes all the options of a row, and says whether it has one label, then only them, each with a
// different name beside it, and perhaps a blank. A lone checkbox needs no name after a prompt.
pub fn have_own_label(layout: Layout, row: [Option]) -> Bool {
  [first, ..] = row else return false
  (start, last) = (layout.first_in(first.span.row), row[row.size - 1].last)
  label = layout.text(start) else return false
  if layout.row(first.span.row).size == 2 { return ends_in_prompt_sign(label) }

  // The label is a phrase by itself, with any "Y/N" after it. Or it shares one with the first name,
  // as in "Title: Mr [ ]".
  phrase_count = first.first(layout) - start
  has_hint = phrase_count == 2 and yes_no_questions.follows_a_question(layout, start + 1)
  label_count = (if has_hint { 1 } else { phrase_count })
    + row.count(option => has_label_in_name(layout, option))
  label_count == 1
    and not first.prompt.is_empty()
    and not is_item_number(label)
    and every at in 1..row.size { follows_directly(layout, row[at - 1], row[at]) }
    and row.all(option => option.has_name_beside(layout))
    and Set.of(row.map(option => unicode.name_key(option.name))).size == row.size
    and (layout.after(last).map(next => layout.is_blank(next) and layout.after(next) is none)
      else true)
}

fn has_label_in_name(layout: Layout, option: Option) -> Bool {
  layout.text(option.first(layout)) is some(text) and not cut_after_prompt(text).0.is_empty()
}

// The name in "[ ] Card Send: [ ] Post" ends with the next box's label.
fn follows_directly(layout: Layout, previous: Option, option: Option) -> Bool {
  is_label = layout.text(previous.last) is some(name)
    and ends_in_prompt_sign(name)
    and layout.gap(previous.last, option.box) <= name_sides.distance_after(layout, previous.box)
  option.first(layout) == previous.last + 1 and not is_label
}
