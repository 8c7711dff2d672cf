// Decides which side of its box each name is on, to tell "Yes [ ] No [ ]" from "[ ] Yes [ ] No".
import ./candidates { near }
import ./chains
import ./layout { Id, Layout }
import ./phrases {
  has_prompt_sign, is_in_parentheses, is_instruction, is_item_number, is_mid_sentence, is_prompt,
  is_question_number, without_item_number,
}
import ./picture { is_wall, is_word_char }
import ./prompts { cut_after_prompt, free_phrase_before }
import ./small_blanks

pub type NameSide = before | after | either

// Returns the side for each box of a chain.
pub fn find(layout: Layout, chain: [Id], is_used: [Bool]) -> List<NameSide> {
  // From "No [ ] Yes [ ]" on, names come first whatever the row looks like, or Yes could tick No.
  pair_at = chains.find_pair_before_boxes(layout, chain) else chain.size
  has_pair = pair_at < chain.size
  side: NameSide = if has_pair and chains.has_pair_after(layout, chain[0], chain[1]) {
    // An earlier group has a pair of its own, as in "Ill? [ ] Yes [ ] No Hurt? No [ ] Yes [ ]".
    :after
  } else if not has_pair and is_two_sided(layout, chain, is_used) {
    :either
  } else {
    likelier_side(layout, chain, is_used)
  }

  List.filled_by(chain.size, at => if at < pair_at { side } else { :before })
}

// Takes the surest evidence first: where there's text at all, then its wording, then its spacing.
fn likelier_side(layout: Layout, chain: [Id], is_used: [Bool]) -> NameSide {
  (first, last) = (chain[0], chain[chain.size - 1])

  // In "[ ] [ ] Other", the second box has no words before it.
  if chain.size > 1 and chain[1] == first + 1 { return :after }

  // In "[ ] Day [ ] Night", the first has none.
  left = free_phrase_before(layout, first, is_used) else {
    return if is_unit_a_name(layout, chain, is_used) { :before } else { :after }
  }

  // In "Day [ ] Night [ ]", the last has none after it.
  if layout.after(last) is none { return :before }

  side_by_first_words(layout, chain, left)
    else side_by_last_words(layout, chain, left)
    else side_by_spacing(layout, chain, left, right: last + 1)
}

// What looks like a blank's unit is a name in "____ am [ ] pm [ ]", or the last box would have
// none.
fn is_unit_a_name(layout: Layout, chain: [Id], is_used: [Bool]) -> Bool {
  chain.size > 1
    and layout.text_before(chain[0]) is some(word)
    and not is_used[word]
    and possible_name_after(layout, chain[chain.size - 1]) is none
}

// `left` is the phrase before the chain. It's none if that leaves the side open.
fn side_by_first_words(layout: Layout, chain: [Id], left: Id) -> NameSide? {
  text = layout.phrase_text(left)

  // "Yes" is far likelier to be a choice than the end of a label.
  if text.lower_ascii().words().last() == "yes" { return :before }

  // In "Shift: [ ] Day [ ] Night", the words that are a prompt aren't one of the names.
  is_label = chain.size > 1 and is_prompt(text) and not is_prompt(layout.phrase_text(chain[0] + 1))
  if is_label { :after } else { none }
}

// It's none if what follows the last box could be its name.
fn side_by_last_words(layout: Layout, chain: [Id], left: Id) -> NameSide? {
  right = possible_name_after(layout, chain[chain.size - 1]) else return :before

  // In "Smoker: [ ] Driver: [ ] Age: [_]", each label is for the space after it.
  are_all_labels =
    labels_a_small_blank(layout, right) and (chain.size == 1 or is_prompt(layout.phrase_text(left)))
  if are_all_labels { :before } else { none }
}

// `left` and `right` are the phrases at the chain's ends, and either could be a name.
fn side_by_spacing(layout: Layout, chain: [Id], left: Id, right: Id) -> NameSide {
  (first, last) = (chain[0], chain[chain.size - 1])
  if chain.size > 1 {
    // A name that's between two boxes is nearer to its own.
    (to_first, to_second) = (distance_after(layout, first), layout.gap(first + 1, chain[1]))
    if to_first != to_second {
      return if to_second < to_first { :before } else { :after }
    }

    // In "Title: Mr [ ] Mrs [ ] Other ____", the last phrase has a blank to name instead.
    is_before_blank = layout.after(right) is some(next) and layout.is_blank(next)
    if is_before_blank and begins_with_a_name(layout, left, chain) { return :before }
  }

  // Names usually follow their boxes, but not from as far off as in "Urgent [ ]    See over".
  text = layout.phrase_text(left)
  is_far_off = layout.gap(last, right) > max(layout.gap(left, first), near)
  if is_far_off and not is_prompt(text) and not is_item_number(text) { :before } else { :after }
}

// How far the phrase after a box counts as being, as a name for it. A row such as
// "No [ ] Yes [ ] If so, why?" is read as if it had at least two spaces after each box.
pub fn distance_after(layout: Layout, box: Id) -> Int {
  gap = layout.gap(box, box + 1)
  if layout.is_parted_from_next(box) { max(gap, near) } else { gap }
}

// Returns the phrase after a box, unless it's an aside, or the prompt of what comes next.
fn possible_name_after(layout: Layout, box: Id) -> Id? {
  phrase = try layout.text_after(box)
  text = layout.phrase_text(phrase)
  is_next_prompt = is_prompt(text) and distance_after(layout, box) >= near
  if is_in_parentheses(text) or is_next_prompt { none } else { phrase }
}

fn labels_a_small_blank(layout: Layout, phrase: Id) -> Bool {
  layout.after(phrase) is some(next)
    and layout.is_blank(next)
    and small_blanks.is_small(layout.picture, layout.span(next))
}

// Says whether a chain follows a prompt and then a name like those between its boxes, as in
// "Title: Mr".
fn begins_with_a_name(layout: Layout, left: Id, chain: [Id]) -> Bool {
  (prompt, name) =
    cut_after_prompt(layout.texts([layout.text_before(left), left].filter_map(id => id), " "))
  others = chain[1..].map(box => layout.text(box - 1) else "")
  not prompt.is_empty()
    and not is_question_number(prompt)
    and not name.ends_with(")")
    and not is_instruction(name)
    and others.any(other => {
      name.words().count() <= other.words().count()
        and is_mid_sentence(name) == is_mid_sentence(other)
    })
}

// Says whether a chain's names could be on either side of its boxes. "Day [ ] Night [ ] Other ____"
// is laid out just like "Shift [ ] Day [ ] Other ____".
fn is_two_sided(layout: Layout, chain: [Id], is_used: [Bool]) -> Bool {
  is_single_spaced = chain.all(box => {
    layout.text_before(box) is some(left)
      and layout.text_after(box) is some(right)
      and layout.gap(left, box) == 1
      and layout.gap(box, right) == 1
  })

  chain.size > 1
    and is_single_spaced
    and free_phrase_before(layout, chain[0], is_used) is some(first_words)
    and leaves_side_open(layout, first_words)
    and layout.text_after(chain[chain.size - 1]) is some(last_words)
    and layout.after(last_words) is some(blank)
    and layout.is_blank(blank)
    and layout.gap(last_words, blank) <= 1
}

// Says whether the phrase before a chain could be its label or its first name. Text before that
// phrase is part of the same row, unless it's in another cell of a frame.
fn leaves_side_open(layout: Layout, phrase: Id) -> Bool {
  (span, earlier) = (layout.span(phrase), layout.text_before(phrase))
  text = layout.phrase_text(phrase)
  words = without_item_number(text)
  (earlier is none or is_wall(layout.picture.ink_before(span.row, span.start)))
    and not has_prompt_sign(layout.texts([earlier, phrase].filter_map(id => id), " "))
    and words.chars.any(is_word_char)
    and not words.equals_no_case_ascii("yes")
}

// Says whether a chain may be a scale such as "Poor ( ) ( ) ( ) Great".
pub fn has_names_at_ends(layout: Layout, chain: [Id], is_used: [Bool]) -> Bool {
  (first, last) = (chain[0], chain[chain.size - 1])
  chain.size > 1
    and last - first == chain.size - 1
    and free_phrase_before(layout, first, is_used) is some(left)
    and not is_prompt(layout.phrase_text(left))
    and possible_name_after(layout, last) is some(right)
    and layout.after(right) is none
}
