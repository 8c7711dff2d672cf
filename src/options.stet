// Finds the name of each checkbox, and the prompt that comes before it in its row.
import ./candidates { near }
import ./chains
import ./checkbox_tables { is_in_table_row }
import ./layout { Id, Layout }
import ./phrases {
  has_prompt_sign, is_in_parentheses, is_instruction, is_item_number, is_mid_sentence, is_prompt,
  is_question_number, without_item_number,
}
import ./picture { is_wall, is_word_char }
import ./prompts { cut_after_prompt, free_phrase_before }
import ./scales { Scales }
import ./sheet { Span }
import ./small_blanks
import ./wording
import ./wrapped_text

pub data Option {
  box: Id,
  name: Text = "",
  name_after: Text? = none,  // as in Choice
  prompt: Text = "",
  span: Span,                        // of the box and its name
  last: Id,                          // the box or its name, whichever comes later
  later_rows: List<Id> = [],         // of its name
  headings: List<Id> = [],           // that were read for its row, if it begins one
  heading_spans: List<Span> = [],    // as in Headings
  is_before_question: Bool = false,  // as in "[ ] Yes [ ] No  Married?"
}

// Returns the box or its name, whichever comes first.
pub fn Option.first(self, layout: Layout) -> Id {
  if @span.start < layout.span(@box).start { @box - 1 } else { @box }
}

pub fn Option.has_name_beside(self, layout: Layout) -> Bool { @span != layout.span(@box) }

pub fn Option.is_in_table(self, layout: Layout) -> Bool {
  not @has_name_beside(layout) and (not @name.is_empty() or is_in_table_row(layout, @box))
}

// Returns the blank that belongs to this option, as in "[ ] Other: ____".
pub fn Option.detail(self, layout: Layout) -> Id? {
  next = try layout.after(@last)
  if layout.is_blank(next) and layout.gap(@last, next) <= near { next } else { none }
}

// Returns all of the form's checkboxes, in reading order.
pub fn find(layout: Layout, edit is_used: [Bool]) -> List<Option> {
  var options = List<Option>(), scales_above = Scales()
  for chain in chains.find(layout) {
    if checkbox_tables.rows_of(layout, chain, scales_above, is_used) is some(rows) {
      for boxes in rows {
        options.append(
          checkbox_tables.named_by_columns(layout, boxes, edit scales_above, edit is_used)
        )
      }

      continue
    }

    if has_names_at_ends(layout, chain, is_used) {
      options.append(named_at_ends(layout, chain, edit is_used))
      continue
    }

    var named = named_beside(layout, chain, edit is_used)
    prompts.add(layout, edit named, edit is_used)
    options.append(named)
  }

  options
}

fn named_beside(layout: Layout, chain: [Id], edit is_used: [Bool]) -> List<Option> {
  if is_two_sided(layout, chain, is_used) {
    return chain.map(box => named_on_both_sides(layout, box, edit is_used))
  }

  at = first_named_on_left(layout, chain, is_used)
  chain[..at].map(box => named_on_right(layout, box, edit is_used))
    + chain[at..].map(box => named_on_left(layout, box, edit is_used))
}

// Returns the position from which a chain's boxes have their names before them.
fn first_named_on_left(layout: Layout, chain: [Id], is_used: [Bool]) -> Size {
  pair = chains.find_yes_no(layout, chain)
  if pair is some(at) and chains.has_pair_after(layout, chain[0], chain[1]) { return at }

  if are_names_on_left(layout, chain, is_used) { 0 } else { pair else chain.size }
}

// Says whether a chain's names could be on either side of its boxes. "Day [ ] Night [ ] Other ____"
// is laid out just like "Shift [ ] Day [ ] Other ____".
fn is_two_sided(layout: Layout, chain: [Id], is_used: [Bool]) -> Bool {
  is_single_spaced = chain.all(box => {
    layout.text_before(box) is some(left)
      and layout.text_after(box) is some(right)
      and layout.gap(left, box) == 1
      and layout.gap(box, right) == 1
  })

  chain.size > 1
    and is_single_spaced
    and free_phrase_before(layout, chain[0], is_used) is some(first_words)
    and leaves_side_open(layout, first_words)
    and layout.text_after(chain[chain.size - 1]) is some(last_words)
    and layout.after(last_words) is some(blank)
    and layout.is_blank(blank)
    and layout.gap(last_words, blank) <= 1
}

// Says whether the phrase before a chain could be its label or its first name. Text before that
// phrase is part of the same row, unless it's in another cell of a frame.
fn leaves_side_open(layout: Layout, phrase: Id) -> Bool {
  (span, earlier) = (layout.span(phrase), layout.text_before(phrase))
  text = layout.texts([phrase], "")
  words = without_item_number(text)
  (earlier is none or is_wall(layout.picture.ink_before(span.row, span.start)))
    and not has_prompt_sign(layout.texts([earlier, phrase].filter_map(id => id), " "))
    and words.chars.any(is_word_char)
    and not words.equals_no_case_ascii("yes")
}

// Tells "Yes [ ] No [ ]" from "[ ] Yes [ ] No". That takes care when there's text at both ends.
fn are_names_on_left(layout: Layout, chain: [Id], is_used: [Bool]) -> Bool {
  (first, last) = (chain[0], chain[chain.size - 1])
  if chain.size > 1 and chain[1] == first + 1 { return false }

  left = free_phrase_before(layout, first, is_used) else {
    // What looks like a blank's unit is a name in "____ am [ ] pm [ ]", or the last box has none.
    return chain.size > 1
      and layout.text_before(first) is some(word)
      and not is_used[word]
      and (layout.text_after(last).map(next => is_not_a_name(layout, last, next)) else true)
  }

  if layout.after(last) is none { return true }

  left_text = layout.texts([left], "")
  if left_text.lower_ascii().words().last() == "yes" { return true }
  if chain.size > 1 and is_prompt(left_text) and not is_prompt(layout.texts([first + 1], "")) {
    return false
  }

  right = layout.text_after(last) else return true
  if is_not_a_name(layout, last, right) { return true }

  // In "Smoker: [ ] Driver: [ ] Age: [_]", each label is for the space after it.
  if labels_a_small_blank(layout, right) and (chain.size == 1 or is_prompt(left_text)) {
    return true
  }

  // Otherwise, names are nearer to their own boxes than to the others.
  if chain.size > 1 {
    (to_first, to_second) = (layout.gap(first, first + 1), layout.gap(first + 1, chain[1]))
    if to_first != to_second { return to_second < to_first }

    // The phrase after the last box has a blank to name instead.
    is_before_blank = layout.after(right) is some(next) and layout.is_blank(next)
    if is_before_blank and begins_with_a_name(layout, left, chain) { return true }
  }

  not is_prompt(left_text)
    and not is_item_number(left_text)
    and layout.gap(last, right) > max(layout.gap(left, first), near)
}

// Says whether a chain follows a prompt and then a name like those between its boxes, as in
// "Title: Mr".
fn begins_with_a_name(layout: Layout, left: Id, chain: [Id]) -> Bool {
  (prompt, name) =
    cut_after_prompt(layout.texts([layout.text_before(left), left].filter_map(id => id), " "))
  others = chain[1..].map(box => layout.text(box - 1) else "")
  not prompt.is_empty()
    and not is_question_number(prompt)
    and not name.ends_with(")")
    and not is_instruction(name)
    and others.any(other => {
      name.words().count() <= other.words().count()
        and is_mid_sentence(name) == is_mid_sentence(other)
    })
}

// Says whether the phrase after a box is an aside, or the prompt of what comes next.
fn is_not_a_name(layout: Layout, box: Id, phrase: Id) -> Bool {
  text = layout.texts([phrase], "")
  is_in_parentheses(text) or (is_prompt(text) and layout.gap(box, phrase) >= near)
}

fn labels_a_small_blank(layout: Layout, phrase: Id) -> Bool {
  layout.after(phrase) is some(next)
    and layout.is_blank(next)
    and small_blanks.is_small(layout.picture, layout.span(next))
}

fn named_on_left(layout: Layout, box: Id, edit is_used: [Bool]) -> Option {
  span = layout.span(box)
  phrase = layout.text_before(box) else return Option { box, span, last: box }
  is_used[phrase] = true
  (prompt, name) = cut_after_prompt(wording.of_phrases(layout, [phrase], edit is_used))
  Option { box, name, prompt, span: Span { ..span, start: layout.span(phrase).start }, last: box }
}

fn named_on_right(layout: Layout, box: Id, edit is_used: [Bool]) -> Option {
  span = layout.span(box)
  phrase = layout.text_after(box) else return Option { box, span, last: box }
  rows = wrapped_text.rows_of_name(layout, phrase)
  for id in rows { is_used[id] = true }

  name = wording.without_colon(layout.texts(rows, " "))
  Option {
    box,
    name,
    span: Span { ..span, end: layout.span(phrase).end },
    last: phrase,
    later_rows: copy rows[1..],
  }
}

// The phrase after the last box is left to label its blank.
fn named_on_both_sides(layout: Layout, box: Id, edit is_used: [Bool]) -> Option {
  name_after = Text(wording.without_colon(layout.texts([box + 1], "")))
  Option { ..named_on_left(layout, box, edit is_used), name_after }
}

// Says whether a chain may be a scale such as "Poor ( ) ( ) ( ) Great".
pub fn has_names_at_ends(layout: Layout, chain: [Id], is_used: [Bool]) -> Bool {
  (first, last) = (chain[0], chain[chain.size - 1])
  chain.size > 1
    and last - first == chain.size - 1
    and free_phrase_before(layout, first, is_used) is some(left)
    and not is_prompt(layout.texts([left], ""))
    and layout.text_after(last) is some(right)
    and not is_not_a_name(layout, last, right)
    and layout.after(right) is none
}

fn named_at_ends(layout: Layout, chain: [Id], edit is_used: [Bool]) -> List<Option> {
  var scale: List<Option> = [named_on_left(layout, chain[0], edit is_used)]
  scale.append(chain[1..].map(box => named_on_right(layout, box, edit is_used)))
  ends = "{scale[0].name} to {scale[scale.size - 1].name}"
  scale[0].prompt = wording.joined(scale[0].prompt, ends)
  prompts.add(layout, edit scale, edit is_used)
  scale
}
