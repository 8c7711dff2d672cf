// Makes a question of each blank, or of each group of lines, once the labels have been chosen.
import ./candidates
import ./hints
import ./layout { Id, Layout }
import ./pairing { Candidate }
import ./phrases { is_in_parentheses, is_item_number, is_prompt }
import ./questions { Question }
import ./sheet { Span }
import ./spaces { Space }
import ./stacks
import ./wording { Label, joined, with_hint }

// The parts of a blank's question. Any of the texts may be empty.
data Draft {
  at: Span,
  space: Space,
  label: Text,         // from beside the blank or under it
  heading: Text = "",  // from over the blank, or over its column
  row_label: Text = "",
  rest_of_sentence: Text = "",
  hints: List<Text> = [],
  text_over: List<Id> = [],  // what was found over the blank, apart from its label
  captions: List<Id> = [],   // and after it or under it
  unit: Char?,
  row_number: Size = 1,       // in its column
  is_numbered: Bool = false,  // even in the first row
  run: Id,                    // the first of the blanks that are side by side with this one
}

// A form's blanks. The lines of one answer share a draft.
pub type Blanks { drafts: List<Draft>, draft_of: Map<Id, Size> }

// `labels` has the labels that were chosen for each item, and `details` those of the blanks that
// belong to a checkbox or to a row of them.
pub fn Blanks.new(
  layout: Layout,
  labels: [List<Candidate>],
  details: Map<Id, Label>,
  edit is_used: [Bool],
) -> Blanks {
  var blanks = Blanks { drafts: [], draft_of: Map() }
  for id in 0..layout.items.size {
    if not layout.is_blank(id) { continue }

    var draft = own_draft(layout, id, labels[id], edit is_used)
    if details.get(id) is some(option) { draft.row_label = blanks.text_of(option) }
    blanks.add(layout, id, draft, labels)
  }

  blanks
}

fn Blanks.add(edit self, layout: Layout, id: Id, take draft: Draft, labels: [List<Candidate>]) {
  if layout.before(layout.back_over_values(id)) is some(left) and layout.is_blank(left) {
    draft.run = @drafts[@draft_of[left]].run
    draft.row_label = @drafts[@draft_of[left]].row_label
  }

  is_new_field = @begins_new_field(layout, id, draft, labels)
  if not is_new_field
      and stacks.previous_line(layout, id) is some(upper)
      and not is_own_amount(layout, draft)
      and is_next_line(@drafts[@draft_of[upper]], draft, labels[id]) {
    @drafts[@draft_of[upper]].add_line(draft)
    @draft_of[id] = @draft_of[upper]
    return
  }

  if not is_new_field and stacks.blank_above(layout, id) is some(upper) {
    draft.join_column(edit @drafts[@draft_of[upper]], stacks.is_aligned(layout, upper, id))
  }

  if layout.row_number(draft.at.row) is some(number) {
    (draft.row_number, draft.is_numbered) = (number, true)
  }

  if draft.is_unlabeled() and hints.open_label_under(layout, id) is some(caption) {
    draft.label = wording.without_colon(layout.phrase_text(caption))
  }

  @draft_of[id] = @drafts.size
  @drafts.push(draft)
}

// Says whether a blank has nothing to do with the one that's an empty line above it. That's so if
// both are labeled, and either has text in its row, unless the upper one is in a row of a table.
fn Blanks.begins_new_field(
  self,
  layout: Layout,
  id: Id,
  draft: Draft,
  labels: [List<Candidate>],
) -> Bool {
  upper = stacks.blank_above(layout, id) else return false
  (span, upper_row) = (layout.span(id), layout.span(upper).row)
  if not layout.is_parted(span, upper_row) { return false }

  if not layout.is_labeled_row(upper_row) {
    return layout.is_labeled_row(span.row) and not draft.is_unlabeled()
  }

  // The rows of a table begin alike, with a label or with a blank.
  is_table = layout.is_labeled_row(span.row)
    and layout.is_text(layout.first_in(span.row)) == layout.is_text(layout.first_in(upper_row))
    and not @drafts[@draft_of[upper]].heading.is_empty()
    and not has_wrapped_label(layout, upper_row)
  not is_table and (not draft.is_unlabeled() or has_caption_further_down(layout, id, labels))
}

// The beginning of such a label is over the row's blanks, as a table's heading would be.
fn has_wrapped_label(layout: Layout, row: Size) -> Bool {
  first = layout.first_in(row)
  wording.wrapped_from(layout, first) is some(earlier)
    and not is_prompt(layout.phrase_text(earlier))
    and not is_item_number(layout.phrase_text(first))
}

// Says whether a line is the first of several that have their label under the last.
fn has_caption_further_down(layout: Layout, id: Id, labels: [List<Candidate>]) -> Bool {
  var line = id
  while labels[line].is_empty() { line = stacks.next_line(layout, line) else return false }

  labels[line] is [only] and only.side == :below
}

pub fn Blanks.questions(self) -> List<Question> {
  @drafts.chunks_by(draft => draft.run).flat_map(run => finish_run(run))
}

pub fn Blanks.has_label(self, blank: Id) -> Bool { not @drafts[@draft_of[blank]].is_unlabeled() }

// Returns the phrases over blanks that they're asked with as well as their labels.
pub fn Blanks.text_over(self) -> List<Id> { @drafts.flat_map(draft => draft.text_over) }

// Returns those that are after them or under them.
pub fn Blanks.captions(self) -> List<Id> { @drafts.flat_map(draft => draft.captions) }

// A run of blanks lends the label that they share. A blank's captions and unit stay with it.
pub fn Blanks.text_of(self, label: Label) -> Text {
  blank = label.after_blank else return label.text
  draft = @drafts[@draft_of[blank]]
  if draft.is_unlabeled() { return label.text }

  is_shared = draft.run != blank and not draft.row_label.is_empty()
  joined(if is_shared { draft.row_label } else { draft.name() }, label.text)
}

fn own_draft(layout: Layout, id: Id, labels: [Candidate], edit is_used: [Bool]) -> Draft {
  var draft = Draft {
    at: layout.span(id),
    space: layout.space(id) else panic("a blank is a space"),
    label: wording.of_labels(layout, labels, edit is_used),
    unit: hints.unit(layout, id),
    run: id,
  }

  if labels is [only] and only.side == :above { swap(edit draft.heading, edit draft.label) }
  if stacks.row_label(layout, id) is some(phrase) {
    draft.row_label = wording.of_phrases(layout, [phrase], edit is_used)
  }

  // The word after the blank is already a checkbox's name in "____ am [ ] pm [ ]".
  if candidates.sentence_after(layout, id) is some(phrase)
      and not (is_used[phrase] and layout.after(phrase) is some(box) and layout.is_checkbox(box)) {
    is_used[phrase] = true
    draft.rest_of_sentence = layout.phrase_text(phrase)
  }

  if labels is [only] and only.side == :left and start_of_sentence(layout, id) is some(start) {
    draft.label = "{start} (previous answer) {draft.label}"
  }

  for ids in hints.take_captions(layout, id, edit is_used) {
    draft.hints.push(layout.texts(ids, ", "))
    draft.captions.extend(ids)
  }

  if draft.heading.is_empty() and hints.take_lined_up(layout, id, :up, edit is_used) is some(ids) {
    text = layout.whole_texts(ids)
    draft.text_over = ids
    if is_in_parentheses(text) { draft.hints.push(text) } else { draft.heading = text }
  }

  draft
}

// A word or two that joins two blanks, as in "between ____ and ____", means little by itself.
fn start_of_sentence(layout: Layout, id: Id) -> Text? {
  link = try layout.text_before(id)
  previous = try layout.before(link)
  is_link = candidates.sentence_after(layout, previous) == link
    and not layout.is_parted_from_next(previous)
    and layout.phrase_text(link).words().count() <= 2
  if is_link {
    wording.without_colon(try layout.text(try layout.before(previous)))
  } else {
    none
  }
}

fn Draft.is_unlabeled(self) -> Bool {
  @label.is_empty()
    and @heading.is_empty()
    and @row_label.is_empty()
    and @rest_of_sentence.is_empty()
}

// Printed cents set a line apart from the one over it, unless its row goes on to end in a space.
fn is_own_amount(layout: Layout, line: Draft) -> Bool {
  not line.space.before_point.is_empty()
    and layout.row(line.at.row).last()?.content is some(:text(_))
}

// Several lines have their label before the first of them, or under the last.
fn is_next_line(upper: Draft, lower: Draft, lower_labels: [Candidate]) -> Bool {
  is_only_captioned = lower_labels is [only]
    and only.side == :below
    and lower.heading.is_empty()
    and lower.row_label.is_empty()
    and lower.rest_of_sentence.is_empty()
  lower.is_unlabeled() or (upper.is_unlabeled() and is_only_captioned)
}

fn Draft.add_line(edit self, line: Draft) {
  @space.slots.extend(line.space.slots)
  @space.before_point.add_all(line.space.before_point)
  @label.add(line.label)
  @hints.extend(line.hints)
  @text_over.extend(line.text_over)
  @captions.extend(line.captions)
}

// A blank with no heading of its own is in the same column as the one that it's under.
fn Draft.join_column(edit self, edit upper: Draft, is_aligned: Bool) {
  if not @heading.is_empty() or not (is_aligned or @is_unlabeled()) { return }

  @heading = if upper.heading.is_empty() and @is_unlabeled() { upper.label } else { upper.heading }

  @row_number = upper.row_number + 1
  upper.is_numbered = true
}

fn Draft.name(self) -> Text {
  var text = if @is_unlabeled() {
    wording.no_label(@at)
  } else {
    joined(@row_label, joined(@label, @heading))
  }

  if (@row_number > 1 or @is_numbered) and @row_label.is_empty() and @label.is_empty() {
    text.add(", row {@row_number}")
  }

  if not @rest_of_sentence.is_empty() {
    gap = if @rest_of_sentence.starts_with(",") { "" } else { " " }
    text = "{text} (blank){gap}{@rest_of_sentence}".trim_start()
  }

  text
}

fn Draft.wording(self) -> Text {
  var text = @name()
  for hint in @hints { text = with_hint(text, hint) }
  if @unit is some(sign) and not text.chars.has(sign) { with_hint(text, "{sign}") } else { text }
}

// Tells apart the blanks of a run that would be asked in the same words.
fn finish_run(run: [Draft]) -> List<Question> {
  var uses = Map<Text, Int>()
  for draft in run { uses.increment(draft.wording()) }

  List.filled_by(run.size, at => {
    label = run[at].wording()
    position = if uses[label] > 1 { "blank {at + 1} of {run.size}" } else { "" }
    Question { at: run[at].at, label: joined(label, position), space: run[at].space }
  })
}
