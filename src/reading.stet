// Pairs each space of a layout with its label and its section, and keeps what each phrase was for.
import ./blanks { Blanks }
import ./candidates
import ./circles
import ./groups { Group }
import ./layout { Id, Layout }
import ./options { Option }
import ./outline { Entry }
import ./pairing { Candidate }
import ./prompts
import ./purposes { Purpose, Role }
import ./questions { Question }
import ./sections { Section }
import ./sheet { Span }
import ./stacks
import ./wording { Label }

pub type Reading {
  pub readonly layout: Layout,
  pub readonly purposes: List<Purpose>,  // for each item, as are the next two
  labels: List<List<Candidate>>,
  is_labeled_blank: List<Bool>,
  checkboxes: List<Option>,
  sections: List<Section>,
  asked: List<Question>,
}

pub fn Reading.new(take layout: Layout) -> Reading {
  var is_used = List.filled(layout.items.size, false)
  for id in layout.heading_starts { is_used[id] = true }

  lists = circles.ask(layout, edit is_used)
  checkboxes = options.find(layout, edit is_used)
  checkbox_groups = groups.gather(layout, checkboxes, is_used)
  labels = choose_labels(layout, checkbox_groups, edit is_used)

  is_for_a_space = copy is_used
  found_sections = sections.find(layout, labels, edit is_used)
  is_only_section = List.filled_by(is_used.size, id => is_used[id] and not is_for_a_space[id])

  var details = Map<Id, Label>()
  group_labels = checkbox_groups.map(group => {
    first = group.options[0]
    var label_above = wording.of_labels(layout, labels[first.box], edit is_used)
    if label_above.is_empty() and first.prompt.is_empty() and group.options.size > 1 {
      label_above = circles.words_near(layout, lists, first.first(layout)) else ""
    }

    prompt = group.prompt(layout, label_above, edit details)
    if group.blank_in_row(layout, labels) is some(blank) { details[blank] = prompt }
    prompt
  })

  for id, own in labels {
    if own.is_empty()
        and layout.is_blank(id)
        and circles.words_near(layout, lists, id) is some(text) {
      details[id] = Label { after_blank: none, text }
    }
  }

  labeled = Blanks(layout, labels, details, edit is_used)
  var asked = labeled.questions() + lists.values()
  for at, group in checkbox_groups {
    asked.push(group.ask(layout, labeled.text_of(group_labels[at])))
  }

  is_labeled_blank =
    List.filled_by(is_used.size, id => layout.is_blank(id) and labeled.has_label(id))
  found_purposes = purposes.find(layout, is_used, is_only_section, labels, labeled, checkboxes)
  var reading = Reading {
    layout,
    purposes: found_purposes,
    labels,
    is_labeled_blank,
    checkboxes,
    sections: found_sections,
    asked,
  }

  reading.free_unasked_upper_rows()
  reading
}

// An upper row is left for a note if no question has ended up with its heading.
fn Reading.free_unasked_upper_rows(edit self) {
  if @layout.heading_starts.is_empty() { return }

  asked_starts = Set.of(@headings().flat_map(heading => @layout.starts_over(heading)))
  for id in @layout.heading_starts {
    if not asked_starts.has(id) { @purposes[id].role = :note }
  }
}

// Returns where the text is that spaces are asked under, in reading order.
pub fn Reading.headings(self) -> List<Span> {
  var spans = List<Span>()
  for id, purpose in @purposes {
    if purpose.is_over_its_space() { spans.push(@layout.span(id)) }
  }

  for option in @checkboxes { spans.extend(option.heading_spans) }

  // Several spaces may share a phrase, or parts of one.
  var headings = List<Span>()
  for span in spans.sorted_by(own => (own.row, own.start)) {
    if headings.last() is some(last) and last.row == span.row and last.overlaps(span) { continue }

    headings.push(span)
  }

  headings
}

// Returns the labels of each item. A group's are under its first checkbox.
fn choose_labels(
  layout: Layout,
  checkbox_groups: [Group],
  edit is_used: [Bool],
) -> List<List<Candidate>> {
  var possible = List.filled(layout.items.size, List<Candidate>())
  for id in 0..layout.items.size {
    if not layout.is_blank(id) or layout.is_after_list(id) { continue }

    if stacks.row_label(layout, id) is some(phrase) { is_used[phrase] = true }
    possible[id] = candidates.for_blank(layout, id)
  }

  for group in checkbox_groups {
    first = group.options[0]
    if not layout.is_after_list(first.first(layout)) {
      possible[first.box] = group.candidates(layout)
    }

    for blank in group.options.filter_map(option => option.detail(layout)) { possible[blank] = [] }
  }

  pairing.pair(possible, edit is_used)
}

pub fn Reading.entries(self) -> List<Entry> {
  is_used = @purposes.map(purpose => purpose.role != :note)
  outline.arrange(@layout, is_used, @sections, @asked)
}

pub fn Reading.role(self, phrase: Id) -> Role { @purposes[phrase].role }

pub fn Reading.labels_of(self, space: Id) -> [Candidate] { @labels[space] }

pub fn Reading.is_over_its_checkboxes(self, phrase: Id) -> Bool {
  @purposes[phrase].checkbox_row is some(row) and row > @layout.span(phrase).row
}

// Says whether a phrase is the label of a space that's further down than a row.
pub fn Reading.reaches_past(self, phrase: Id, row: Size) -> Bool {
  @purposes[phrase].space_row is some(own) and own > row
}

// Says whether a row is one label and its checkboxes.
pub fn Reading.is_labeled_choice(self, row: Size) -> Bool {
  (first, end) = (@first_checkbox_from(row), @first_checkbox_from(row + 1))
  prompts.have_own_label(@layout, @checkboxes[first..end])
}

fn Reading.first_checkbox_from(self, row: Size) -> Size {
  @checkboxes.partition_point(option => option.span.row < row)
}

pub fn Reading.is_labeled_blank(self, id: Id) -> Bool { @is_labeled_blank[id] }
