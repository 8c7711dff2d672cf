// Finds the name of each checkbox, and the prompt that comes before it in its row.
import ./candidates { near }
import ./layout { Id, Layout }
import ./phrases { is_in_parentheses, is_item_number, is_mid_sentence, is_prompt }
import ./scales
import ./sheet { Span }
import ./wording

pub data Option {
  box: Id,
  name: Text = "",
  prompt: Text = "",
  span: Span,  // of the box and its name
  last: Id,    // the box or its name, whichever comes later
}

// Returns the blank that belongs to this option, as in "[ ] Other: ____".
pub fn Option.detail(self, layout: Layout) -> Id? {
  next = try layout.after(@last)
  if layout.is_blank(next) and layout.gap(@last, next) <= near { next } else { none }
}

// Returns all of the form's checkboxes, in reading order.
pub fn find(layout: Layout, edit is_used: [Bool]) -> List<Option> {
  var options = List<Option>(), scale = List<Option>()
  for chain in chains(layout) {
    var named = if are_names_on_left(layout, chain, is_used) {
      chain.map(box => named_on_left(layout, box, edit is_used))
    } else {
      chain.map(box => named_on_right(layout, box, edit is_used))
    }

    if named.size > 1 and named.all(option => option.name.is_empty()) {
      name_by_columns(layout, edit named, scale, edit is_used)
      scale = named
    }

    add_prompt(layout, edit named, edit is_used)
    options.append(named)
  }

  options
}

// A chain is the checkboxes of a row that have at most one phrase between each and the next.
fn chains(layout: Layout) -> List<List<Id>> {
  var all = List<List<Id>>()
  for id in 0..layout.items.size {
    if not layout.is_checkbox(id) { continue }

    previous = if layout.text_before(id) is some(phrase) {
      layout.before(phrase)
    } else {
      layout.before(id)
    }

    if edit all.last() is some(chain) and chain.last() == previous {
      chain.push(id)
    } else {
      all.push([id])
    }
  }

  all
}

// Tells "Yes [ ] No [ ]" from "[ ] Yes [ ] No". That takes care when there's text at both ends.
fn are_names_on_left(layout: Layout, chain: [Id], is_used: [Bool]) -> Bool {
  (first, last) = (chain[0], chain[chain.size - 1])
  left = free_phrase_before(layout, first, is_used) else return false
  if chain.size > 1 and chain[1] == first + 1 { return false }

  right = layout.text_after(last) else return true
  (left_text, right_text) = (layout.texts([left], ""), layout.texts([right], ""))
  if left_text.lower_ascii().words().last() == "yes" { return true }
  if chain.size > 1 and is_prompt(left_text) and not is_prompt(layout.texts([first + 1], "")) {
    return false
  }

  right_gap = layout.gap(last, right)
  if is_in_parentheses(right_text) or (is_prompt(right_text) and right_gap >= near) { return true }

  // Otherwise, names are nearer to their own boxes than to the others.
  if chain.size > 1 {
    (to_first, to_second) = (layout.gap(first, first + 1), layout.gap(first + 1, chain[1]))
    if to_first != to_second { return to_second < to_first }
  }

  not is_prompt(left_text)
    and not is_item_number(left_text)
    and right_gap > max(layout.gap(left, first), near)
}

fn free_phrase_before(layout: Layout, id: Id, is_used: [Bool]) -> Id? {
  phrase = try layout.text_before(id)
  ends_a_sentence = layout.before(phrase) is some(blank)
    and layout.is_blank(blank)
    and candidates.sentence_after(layout, blank) is not none
  if is_used[phrase] or ends_a_sentence { none } else { phrase }
}

fn named_on_left(layout: Layout, box: Id, edit is_used: [Bool]) -> Option {
  span = layout.span(box)
  phrase = layout.text_before(box) else return Option { box, span, last: box }
  is_used[phrase] = true
  text = wording.of_phrases(layout, [phrase], edit is_used)

  // One space is all that parts the prompt from the first name in "Married? Yes [ ]".
  (prompt, name) = match (text.cut_last_text("? "), text.cut_last_text(": ")) {
    ((before, some(after)), _) => ("{before}?", after)
    (_, (before, some(after))) => (Text(before), after)
    else => ("", text[..])
  }

  Option { box, name, prompt, span: Span { ..span, start: layout.span(phrase).start }, last: box }
}

fn named_on_right(layout: Layout, box: Id, edit is_used: [Bool]) -> Option {
  span = layout.span(box)
  phrase = layout.text_after(box) else return Option { box, span, last: box }
  var rows: List<Id> = [phrase]
  while wrapped_onto(layout, rows[rows.size - 1]) is some(next) { rows.push(next) }
  for id in rows { is_used[id] = true }

  name = wording.without_colon(layout.texts(rows, " "))
  Option { box, name, span: Span { ..span, end: layout.span(phrase).end }, last: phrase }
}

// Returns the next row of a name that's too long for one.
fn wrapped_onto(layout: Layout, phrase: Id) -> Id? {
  span = layout.span(phrase)
  below = try layout.neighbors(span, :down)
  [next] = below.ids else return none
  text = try layout.text(next)
  is_rest = below.rows_between == 0
    and layout.span(next).start == span.start
    and layout.row(span.row + 1).all(item => item.content is :text(_))
    and (is_mid_sentence(text) or not is_prompt(text))
  if is_rest { next } else { none }
}

// `previous` is the last row of checkboxes that was named this way, which may be in the same table.
fn name_by_columns(layout: Layout, edit chain: [Option], previous: [Option], edit is_used: [Bool]) {
  is_same_table =
    chain.map(option => option.span.start) == previous.map(option => option.span.start)
  boxes = chain.map(option => option.box)
  names = scales.names(layout, boxes, :up, edit is_used)
    else (if is_same_table { previous.map(option => option.name) } else { none })
    else scales.names(layout, boxes, :down, edit is_used)
    else return
  for at, name in names { chain[at].name = name }
}

// The prompt is what's before the chain, or else a question after it: "[ ] Yes [ ] No  Married?".
fn add_prompt(layout: Layout, edit chain: [Option], edit is_used: [Bool]) {
  first = chain[0].box
  start = if chain[0].span.start < layout.span(first).start { first - 1 } else { first }
  if free_phrase_before(layout, start, is_used) is some(phrase) {
    is_used[phrase] = true
    text = wording.of_phrases(layout, [phrase], edit is_used)
    if is_item_number(text) and chain.size == 1 {
      chain[0].name = wording.joined(text, chain[0].name)
    } else {
      chain[0].prompt = wording.joined(text, chain[0].prompt)
    }
  } else if chain.size > 1
      and chain[0].prompt.is_empty()
      and layout.text_after(chain[chain.size - 1].last) is some(phrase)
      and layout.after(phrase) is none
      and layout.texts([phrase], "").ends_with("?") {
    is_used[phrase] = true
    chain[0].prompt = layout.texts([phrase], "")
  }
}
