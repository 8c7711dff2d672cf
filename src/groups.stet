// Gathers checkboxes into groups, and makes a question of each group.
import ./candidates { near }
import ./layout { Direction, Id, Layout }
import ./options { Option }
import ./owners
import ./pairing { Candidate }
import ./phrases { is_in_parentheses, is_prompt }
import ./questions { Question }
import ./sheet { Span }
import ./spaces { Choice, Space }
import ./stacks
import ./wording { Label, joined }

// It's never empty, and only its first option may have a prompt. `after_blank` is the blank whose
// label it takes, if it has none of its own.
pub data Group { options: List<Option>, after_blank: Id? }

// `is_used` says which phrases are already the name or the prompt of an option.
pub fn gather(layout: Layout, options: [Option], is_used: [Bool]) -> List<Group> {
  var groups = List<Group>(), group_of = List<Size>()

  // The latest option whose checkbox begins in each column.
  var latest = Map<Size, Size>()
  blanks = labeled_blanks_before(layout, options)
  for at, option in options {
    column = layout.span(option.box).start
    is_in_prompted_row = at > 0 and groups[group_of[at - 1]].is_prompted_on(option.span.row)
    is_first_of_several = options.get(at + 1) is some(next)
      and next.span.row == option.span.row
      and next.prompt.is_empty()
      and blanks[at + 1] is none
    is_repeated = [at - 1, at + 1].any(other => {
      options.get(other)?.name == option.name and blanks[other] is not none
    })

    after_blank = if is_first_of_several or is_repeated { blanks[at] } else { none }
    leader = if not option.prompt.is_empty() or after_blank is not none {
      none
    } else if not is_in_prompted_row
        and latest.get(column) is some(upper)
        and is_listed_under(layout, options[upper], option) {
      upper
    } else if at > 0 and follows(layout, options[at - 1], option, is_in_prompted_row, is_used) {
      at - 1
    } else {
      none
    }

    // A lone checkbox after a blank isn't one of another blank's.
    group = if leader is some(other)
        and (blanks[at] is none or groups[group_of[other]].after_blank is none) {
      group_of[other]
    } else {
      groups.size
    }

    if group == groups.size { groups.push(Group { options: [], after_blank }) }
    groups[group].options.push(option)
    group_of.push(group)
    latest[column] = at
  }

  groups
}

fn Group.is_prompted_on(self, row: Size) -> Bool {
  @options[0].span.row == row and (not @options[0].prompt.is_empty() or @after_blank is not none)
}

// Returns, for each option, the labeled blank that comes just before it, unless that's a choice's.
fn labeled_blanks_before(layout: Layout, options: [Option]) -> List<Id?> {
  var blanks = List<Id?>(), latest_row: Size? = none
  for at, option in options {
    blanks.push(none)
    blank = blank_before(layout, option) else continue
    head = first_blank_of_field(layout, blank)
    is_labeled = if options.get(at - 1) is some(previous) and comes_after(layout, head, previous) {
      // It's that choice's own, unless it's set apart and is plainly a field of its own.
      previous.detail(layout) is none
        and (latest_row == option.span.row or has_text_over_or_under(layout, head))
    } else {
      not candidates.for_blank(layout, head).is_empty()
        or stacks.blank_above(layout, head) is not none
        or candidates.sentence_after(layout, head) is not none
    }

    if is_labeled {
      blanks[at] = blank
      latest_row = option.span.row
    }
  }

  blanks
}

// Says whether there's nothing between an option and a blank, or only an aside.
fn comes_after(layout: Layout, blank: Id, option: Option) -> Bool {
  left = layout.before(blank) else return false
  left == option.last
    or (layout.before(left) == option.last
      and layout.text(left) is some(text)
      and is_in_parentheses(text))
}

// A unit or an aside may come between them.
fn blank_before(layout: Layout, option: Option) -> Id? {
  if not option.prompt.is_empty() and not is_in_parentheses(option.prompt) { return none }

  left = try layout.before(layout.back_over_values(option.first(layout)))
  if layout.is_blank(left) { return left }

  blank = try layout.before(left)
  is_between = candidates.sentence_after(layout, blank) == left or not option.prompt.is_empty()
  if layout.is_blank(blank) and is_between { blank } else { none }
}

// Goes back over blanks that are side by side, or in one sentence.
fn first_blank_of_field(layout: Layout, blank: Id) -> Id {
  var first = blank
  while layout.before(first) is some(left) {
    if layout.is_blank(left) {
      first = left
    } else if layout.before(left) is some(earlier)
        and layout.is_blank(earlier)
        and candidates.sentence_after(layout, earlier) == left {
      first = earlier
    } else {
      break
    }
  }

  first
}

fn has_text_over_or_under(layout: Layout, blank: Id) -> Bool {
  span = layout.span(blank)
  Direction.all.any(direction => {
    candidates.over_or_under(layout, span, direction) is some(text)
      and is_own(layout, text, span.row, span.start - near)
  })
}

// Says whether text is in the very next row, begins at a column or later, and is no other space's.
fn is_own(layout: Layout, text: Candidate, row: Size, column: Int) -> Bool {
  span = layout.span(text.ids[0])
  (span.row - row).abs() == 1
    and span.start >= column
    and (span.row > row or not owners.is_taken(layout, text.ids[0]))
}

// What's indented under an option may come between it and the next. So may one empty row, unless
// the upper row has ended with its question.
fn is_listed_under(layout: Layout, upper: Option, lower: Option) -> Bool {
  if upper.name == lower.name { return false }
  if is_after_table(layout, upper, lower) { return false }

  max_empty_rows = if upper.is_before_question { 0 } else { 1 }
  var empty_rows = 0
  for row in upper.span.row + 1..lower.span.row {
    match layout.row(row).first() {
      some(item) => if item.span.start <= layout.span(lower.box).start { return false }
      none => empty_rows += 1
    }

    if empty_rows > max_empty_rows { return false }
  }

  true
}

// A checkbox that has a name beside it isn't one more column of a table.
fn is_after_table(layout: Layout, upper: Option, lower: Option) -> Bool {
  upper.is_in_table(layout) and lower.has_name_beside(layout)
}

// A group goes on along its row, and may wrap onto the next.
fn follows(
  layout: Layout,
  previous: Option,
  option: Option,
  is_in_prompted_row: Bool,
  is_used: [Bool],
) -> Bool {
  if previous.span.row == option.span.row {
    return not has_own_heading(layout, previous, option, is_in_prompted_row, is_used)
  }

  previous.span.row + 1 == option.span.row
    and previous.name.lower_ascii() != "no"
    and not option.name.is_empty()
    and not is_after_table(layout, previous, option)
}

// Lists that are side by side each have their own heading.
fn has_own_heading(
  layout: Layout,
  previous: Option,
  option: Option,
  is_in_prompted_row: Bool,
  is_used: [Bool],
) -> Bool {
  above = candidates.over_or_under(layout, option.span, :up) else return false
  phrase = above.ids[0]
  if is_used[phrase] { return false }

  // A row that has a label, in it or nearer than this, is only split by text that's meant for it.
  heading = layout.span(phrase)
  is_parted = layout.is_parted(heading, option.span.row)
  has_label = is_in_prompted_row or (is_parted and not layout.row(option.span.row - 1).is_empty())
  is_meant = not has_label
    or (not owners.is_taken(layout, phrase)
      and not owners.is_caption_rather(layout, phrase, option.span.start)
      and (not is_parted or is_prompt(layout.phrase_text(phrase))))
  is_meant
    and option.last != option.box
    and heading.start > previous.span.end
    and heading.start <= option.span.start + near
}

// Returns the text above a group that has no prompt in its own row, or else the text after it.
pub fn Group.candidates(self, layout: Layout) -> List<Candidate> {
  first = @options[0]
  if not first.prompt.is_empty() { return [] }

  last = @options.last_where(option => option.span.row == first.span.row) else first
  above = candidates.over_or_under(layout, Span { ..first.span, end: last.span.end }, :up)
    else return @text_at_end(layout, last)

  if @after_blank is some(blank)
      and (not is_own(layout, above, first.span.row, layout.span(blank).end - near)
        or owners.is_caption_rather(layout, above.ids[0], first.span.start)) {
    return []
  }

  // A checkbox by itself is explained by its name.
  if @options.size == 1 and not is_prompt(layout.texts(above.ids, " ")) { [] } else { [above] }
}

fn Group.text_at_end(self, layout: Layout, last: Option) -> List<Candidate> {
  phrase = layout.text_after(last.last) else return []
  if @options.size == 1 or @after_blank is not none or layout.after(phrase) is not none {
    return []
  }

  [Candidate { ids: [phrase], side: :right, doubt: candidates.last_resort }]
}

// Also adds to `details` the label of each blank that belongs to an option.
pub fn Group.prompt(self, layout: Layout, label_above: Str, edit details: Map<Id, Label>) -> Label {
  after_blank = if label_above.is_empty() { @after_blank } else { none }
  text = joined(label_above, @options[0].prompt)
  for option in @options {
    if option.detail(layout) is some(blank) {
      name = if option.is_in_table(layout) { "" } else { option.name[..] }
      details[blank] = Label { after_blank, text: joined(text, name) }
    }
  }

  Label { after_blank, text }
}

// Returns the blank that's further along a group's row, if that's in a column of the same table or
// has no label. `labels` has the labels that were chosen for each item.
pub fn Group.blank_in_row(self, layout: Layout, labels: [List<Candidate>]) -> Id? {
  last = @options[@options.size - 1]
  var blank = try layout.after(last.last)
  while layout.is_value(blank) { blank = try layout.after(blank) }
  if not @is_prompted_on(last.span.row) or not layout.is_blank(blank) { return none }
  if last.detail(layout) is not none { return none }

  is_in_column = labels[blank] is [only]
    and only.side == :above
    and (last.is_in_table(layout) or stacks.is_over_another(layout, blank))
  if is_in_column or labels[blank].is_empty() { blank } else { none }
}

pub fn Group.ask(self, layout: Layout, prompt: Str) -> Question {
  first = @options[0]
  var slots = List<Span>(), choices = List<Choice>()
  for option in @options {
    some(Space { slots: [slot], kind: :choices([choice]), .. }) = layout.space(option.box) else {
      panic("an option is one checkbox")
    }

    slots.push(slot)
    choices.push(Choice { ..choice, name: option.name, name_after: option.name_after })
  }

  label = if choices is [only] { joined(prompt, only.wording()) } else { Text(prompt) }
  Question {
    at: first.span,
    label: if label.is_empty() { wording.no_label(first.span) } else { label },
    space: Space { slots, kind: :choices(choices) },
  }
}
