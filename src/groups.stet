// Gathers checkboxes into groups, and makes a question of each group.
import ./candidates { near }
import ./layout { Id, Layout }
import ./options { Option }
import ./pairing { Candidate }
import ./phrases { is_prompt }
import ./questions { Question }
import ./sheet { Span }
import ./spaces { Choice, Space }
import ./wording { joined }

// It's never empty, and only its first option may have a prompt.
pub data Group { options: List<Option> }

pub fn gather(layout: Layout, options: [Option]) -> List<Group> {
  var groups = List<Group>(), group_of = List<Size>()

  // The latest option whose checkbox begins in each column.
  var latest = Map<Size, Size>()
  for at, option in options {
    column = layout.span(option.box).start
    is_in_prompted_row = at > 0 and groups[group_of[at - 1]].is_prompted_on(option.span.row)
    leader = if not option.prompt.is_empty() {
      none
    } else if not is_in_prompted_row
        and latest.get(column) is some(upper)
        and is_listed_under(layout, options[upper], option) {
      upper
    } else if at > 0 and follows(layout, options[at - 1], option) {
      at - 1
    } else {
      none
    }

    group = if leader is some(other) { group_of[other] } else { groups.size }
    if group == groups.size { groups.push(Group { options: [] }) }
    groups[group].options.push(option)
    group_of.push(group)
    latest[column] = at
  }

  groups
}

fn Group.is_prompted_on(self, row: Size) -> Bool {
  @options[0].span.row == row and not @options[0].prompt.is_empty()
}

// What's indented under an option may come between it and the next, and so may one empty row.
fn is_listed_under(layout: Layout, upper: Option, lower: Option) -> Bool {
  if upper.name == lower.name { return false }

  var empty_rows = 0
  for row in upper.span.row + 1..lower.span.row {
    match layout.row(row).first() {
      some(item) => if item.span.start <= layout.span(lower.box).start { return false }
      none => empty_rows += 1
    }

    if empty_rows > 1 { return false }
  }

  true
}

// A group goes on along its row, and may wrap onto the next.
fn follows(layout: Layout, previous: Option, option: Option) -> Bool {
  if previous.span.row == option.span.row { return not has_own_heading(layout, previous, option) }

  previous.span.row + 1 == option.span.row
    and previous.name.lower_ascii() != "no"
    and not option.name.is_empty()
}

// Lists that are side by side each have their own heading.
fn has_own_heading(layout: Layout, previous: Option, option: Option) -> Bool {
  above = candidates.over_or_under(layout, option.span, :up) else return false
  heading = layout.span(above.ids[0])
  option.last != option.box
    and heading.start > previous.span.end
    and heading.start <= option.span.start + near
}

// Returns the text above a group that has no prompt in its own row.
pub fn Group.candidates(self, layout: Layout) -> List<Candidate> {
  first = @options[0]
  if not first.prompt.is_empty() { return [] }

  last = @options.last_where(option => option.span.row == first.span.row) else first
  above =
    candidates.over_or_under(layout, Span { ..first.span, end: last.span.end }, :up) else return []

  // A checkbox by itself is explained by its name.
  if @options.size == 1 and not is_prompt(layout.texts(above.ids, " ")) { [] } else { [above] }
}

// Also adds to `details` the label of each blank that belongs to an option.
pub fn Group.ask(self, layout: Layout, label_above: Str, edit details: Map<Id, Text>) -> Question {
  first = @options[0]
  prompt = joined(label_above, first.prompt)
  var slots = List<Span>(), choices = List<Choice>()
  for option in @options {
    some(Space { slots: [slot], kind: :choices([choice]) }) = layout.space(option.box) else {
      panic("an option is one checkbox")
    }

    slots.push(slot)
    choices.push(Choice { ..choice, name: option.name })
    if option.detail(layout) is some(blank) { details[blank] = joined(prompt, option.name) }
  }

  label = if choices.size == 1 { joined(prompt, first.name) } else { prompt }
  Question {
    at: first.span,
    label: if label.is_empty() { wording.no_label(first.span) } else { label },
    space: Space { slots, kind: :choices(choices) },
  }
}
