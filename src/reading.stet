// Pairs each space of a layout with its label and its section, and keeps what each phrase was for.
import ./blanks { Blanks, Extra }
import ./candidates
import ./circles
import ./groups { Group }
import ./layout { Id, Layout }
import ./options { Option }
import ./outline { Entry }
import ./pairing { Candidate }
import ./phrases { is_mid_sentence }
import ./prompts
import ./questions { Question }
import ./sections { Section }
import ./sheet { Span }
import ./stacks
import ./wording { Label }

pub type Reading {
  pub readonly layout: Layout,
  pub readonly headings: List<Span>,  // the text that spaces are asked under, in reading order
  is_used: List<Bool>,                // for each item, whether its text is a label or a heading
  is_only_heading: List<Bool>,
  is_labeled_blank: List<Bool>,
  labels: List<List<Candidate>>,
  is_chosen: List<Bool>,             // as the likeliest label of a space
  checkbox_headings: Map<Id, Size>,  // and the first row that each was read for
  extras: Map<Id, Extra>,            // the phrases that are only added to a label or a name
  headed_rows: Map<Id, Size>,        // for each label that's over its space, the row of that space
  checkboxes: List<Option>,
  sections: List<Section>,
  asked: List<Question>,
}

pub fn Reading.new(take layout: Layout) -> Reading {
  var is_used = List.filled(layout.items.size, false)
  for id in layout.heading_starts { is_used[id] = true }

  lists = circles.ask(layout, edit is_used)
  checkboxes = options.find(layout, edit is_used)
  checkbox_groups = groups.gather(layout, checkboxes, is_used)
  labels = choose_labels(layout, checkbox_groups, edit is_used)

  is_label = copy is_used
  found = sections.find(layout, labels, edit is_used)
  is_only_heading = List.filled_by(is_used.size, id => is_used[id] and not is_label[id])

  var details = Map<Id, Label>()
  group_labels = checkbox_groups.map(group => {
    first = group.options[0]
    var label_above = wording.of_labels(layout, labels[first.box], edit is_used)
    if label_above.is_empty() and first.prompt.is_empty() and group.options.size > 1 {
      label_above = circles.words_near(layout, lists, first.first(layout)) else ""
    }

    prompt = group.prompt(layout, label_above, edit details)
    if group.blank_in_row(layout, labels) is some(blank) { details[blank] = prompt }
    prompt
  })

  for id, own in labels {
    if own.is_empty()
        and layout.is_blank(id)
        and circles.words_near(layout, lists, id) is some(text) {
      details[id] = Label { after_blank: none, text }
    }
  }

  labeled = Blanks(layout, labels, details, edit is_used)
  var asked = labeled.questions() + lists.values()
  for at, group in checkbox_groups {
    asked.push(group.ask(layout, labeled.text_of(group_labels[at])))
  }

  is_labeled_blank =
    List.filled_by(is_used.size, id => layout.is_blank(id) and labeled.has_label(id))
  is_chosen = chosen(labels)
  checkbox_headings = rows_by_heading(checkboxes)
  extras = all_extras(layout, labeled, checkboxes)
  headed_rows = rows_under_labels(layout, labels)
  headings = all_headings(layout, checkboxes, headed_rows, extras)

  // An upper row is left for a note if no question has ended up with its heading.
  asked_starts = Set.of(headings.flat_map(heading => layout.starts_over(heading)))
  for id in layout.heading_starts { is_used[id] = asked_starts.has(id) }

  Reading {
    layout,
    headings,
    is_used,
    is_only_heading,
    is_labeled_blank,
    labels,
    is_chosen,
    checkbox_headings,
    extras,
    headed_rows,
    checkboxes,
    sections: found,
    asked,
  }
}

fn chosen(labels: [List<Candidate>]) -> List<Bool> {
  var is_chosen = List.filled(labels.size, false)
  for own in labels {
    for label in own {
      for id in label.ids { is_chosen[id] = true }
    }
  }

  is_chosen
}

// What's under a checkbox's name is a caption, unless it reads as the rest of that name.
fn all_extras(layout: Layout, labeled: Blanks, checkboxes: [Option]) -> Map<Id, Extra> {
  var extras = labeled.extras()
  for option in checkboxes {
    for id in option.later_rows {
      if not is_mid_sentence(layout.texts([id], "")) { extras[id] = :caption }
    }
  }

  extras
}

fn rows_by_heading(checkboxes: [Option]) -> Map<Id, Size> {
  var rows = Map<Id, Size>()
  for option in reverse checkboxes {
    for phrase in option.headings { rows[phrase] = option.span.row }
  }

  rows
}

fn all_headings(
  layout: Layout,
  checkboxes: [Option],
  headed_rows: Map<Id, Size>,
  extras: Map<Id, Extra>,
) -> List<Span> {
  phrases = headed_rows.keys() + extras.keys().filter(id => extras[id] == :heading)
  spans = phrases.map(id => layout.span(id)) + checkboxes.flat_map(option => option.heading_spans)

  // Several spaces may share a phrase, or parts of one.
  var headings = List<Span>()
  for span in spans.sorted_by(own => (own.row, own.start)) {
    if headings.last() is some(last) and last.row == span.row and last.overlaps(span) { continue }

    headings.push(span)
  }

  headings
}

fn rows_under_labels(layout: Layout, labels: [List<Candidate>]) -> Map<Id, Size> {
  var rows = Map<Id, Size>()
  for space, own in labels {
    for label in own {
      if label.side != :above { continue }

      for phrase in label.ids { rows[phrase] = layout.span(space).row }
    }
  }

  rows
}

// Returns the labels of each item. A group's are under its first checkbox.
fn choose_labels(
  layout: Layout,
  checkbox_groups: [Group],
  edit is_used: [Bool],
) -> List<List<Candidate>> {
  var possible = List.filled(layout.items.size, List<Candidate>())
  for id in 0..layout.items.size {
    if not layout.is_blank(id) or layout.is_after_list(id) { continue }

    if stacks.row_label(layout, id) is some(phrase) { is_used[phrase] = true }
    possible[id] = candidates.for_blank(layout, id)
  }

  for group in checkbox_groups {
    first = group.options[0]
    if not layout.is_after_list(first.first(layout)) {
      possible[first.box] = group.candidates(layout)
    }

    for blank in group.options.filter_map(option => option.detail(layout)) { possible[blank] = [] }
  }

  pairing.pair(possible, edit is_used)
}

pub fn Reading.entries(self) -> List<Entry> {
  outline.arrange(@layout, @is_used, @sections, @asked)
}

// Says whether a phrase labels, names or captions a space.
pub fn Reading.is_for_a_space(self, phrase: Id) -> Bool {
  @is_used[phrase] and not @is_only_heading[phrase]
}

// Says whether a phrase is a space's label or a checkbox's name. One that's only taken for the
// beginning of the label under it, because that begins in lower case, doesn't count.
pub fn Reading.is_label(self, phrase: Id) -> Bool {
  is_lead_in = phrase + 1 < @layout.items.size
    and wording.wrapped_from(@layout, phrase + 1) == phrase
    and not @is_chosen[phrase]
    and not @heads_checkboxes(phrase)
  @is_for_a_space(phrase) and not @extras.has(phrase) and not is_lead_in
}

pub fn Reading.is_chosen(self, phrase: Id) -> Bool { @is_chosen[phrase] }

pub fn Reading.labels_of(self, space: Id) -> [Candidate] { @labels[space] }

pub fn Reading.heads_checkboxes(self, phrase: Id) -> Bool { @checkbox_headings.has(phrase) }

pub fn Reading.is_over_its_checkboxes(self, phrase: Id) -> Bool {
  @checkbox_headings.get(phrase) is some(row) and row > @layout.span(phrase).row
}

pub fn Reading.is_caption(self, phrase: Id) -> Bool { @extras.get(phrase) == :caption }

// Says whether a phrase is taken for the label or the heading of a space under it.
pub fn Reading.is_over_its_space(self, phrase: Id) -> Bool {
  @headed_rows.has(phrase) or @extras.get(phrase) == :heading
}

// Says whether a phrase is the label of a space that's further down than a row.
pub fn Reading.reaches_past(self, phrase: Id, row: Size) -> Bool {
  @headed_rows.get(phrase) is some(own) and own > row
}

// Says whether a row is one label and its checkboxes.
pub fn Reading.is_labeled_choice(self, row: Size) -> Bool {
  (first, end) = (@first_checkbox_from(row), @first_checkbox_from(row + 1))
  prompts.have_own_label(@layout, @checkboxes[first..end])
}

fn Reading.first_checkbox_from(self, row: Size) -> Size {
  @checkboxes.partition_point(option => option.span.row < row)
}

// Says whether a phrase is a section's heading, and nothing else.
pub fn Reading.is_section(self, phrase: Id) -> Bool { @is_only_heading[phrase] }

pub fn Reading.is_labeled_blank(self, id: Id) -> Bool { @is_labeled_blank[id] }
