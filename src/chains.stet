// A chain is the checkboxes of a row that have at most one phrase between each and the next.
import unicode
import ./layout { Id, Layout }
import ./phrases { ends_in_prompt_sign }
import ./picture { is_word_char }
import ./wording { without_colon }

pub fn find(layout: Layout) -> List<List<Id>> {
  var all = List<List<Id>>()
  for id in 0..layout.items.size {
    if not layout.is_checkbox(id) { continue }

    previous = if layout.text_before(id) is some(phrase) {
      layout.before(phrase)
    } else {
      layout.before(id)
    }

    if edit all.last() is some(chain) and chain.last() == previous {
      chain.push(id)
    } else {
      all.push([id])
    }
  }

  all
}

// Returns the position of the first group in a chain that begins as "No [ ] Yes [ ]" does. Only a
// prompt can begin a group partway along.
pub fn find_pair_before_boxes(layout: Layout, chain: [Id]) -> Size? {
  for at in 0..chain.size - 1 {
    (first, second) = (chain[at], chain[at + 1])
    before = text_of(layout, layout.before(first))
    if not end_as_a_pair(before, text_of(layout, layout.before(second))) { continue }

    lead_in = cut_last_word(before).0.trim_end()
    is_prompted = ends_in_prompt_sign(lead_in)
    if at > 0 and not is_prompted { continue }

    // The last No of "Ill? No [ ] Yes [ ] No details are needed." only begins a sentence.
    is_only_remark = (is_prompted or lead_in.is_empty())
      and cut_first_word(text_of(layout, layout.after(second))).1.chars.any(is_word_char)
    if is_only_remark or not has_pair_after(layout, first, second) { return at }
  }

  none
}

// Says whether Yes and No come just after two boxes.
pub fn has_pair_after(layout: Layout, first: Id, second: Id) -> Bool {
  are_a_pair(
    without_colon(text_of(layout, layout.after(first))),
    cut_first_word(text_of(layout, layout.after(second))).0,
  )
}

// Says whether one text ends in Yes or No, and the next is only the other. Either may have a colon.
pub fn end_as_a_pair(text: Str, next: Str) -> Bool {
  are_a_pair(cut_last_word(text).1, without_colon(next))
}

fn are_a_pair(one: Str, other: Str) -> Bool {
  [("yes", "no"), ("no", "yes"), ("y", "n"), ("n", "y")].any(
    ((first, second)) => one.equals_no_case_ascii(first) and other.equals_no_case_ascii(second)
  )
}

fn cut_first_word(text: Str) -> (Str, Str) { unicode.split_prefix_where(text, is_in_word) }

fn cut_last_word(text: Str) -> (Str, Str) {
  unicode.split_suffix_where(without_colon(text), is_in_word)
}

// "N/A" and "Yes/No" are one word each.
fn is_in_word(char: Char) -> Bool { is_word_char(char) or char == '/' }

// It's empty unless the item is a phrase.
fn text_of(layout: Layout, item: Id?) -> Str {
  id = item else return ""
  layout.text(id) else ""
}
