// Makes a question of each blank, or of each group of lines, once the labels have been chosen.
import ./candidates
import ./layout { Id, Layout }
import ./pairing { Candidate }
import ./questions { Question }
import ./stacks
import ./wording { joined }

// The parts of a blank's question. Any of the texts may be empty.
data Draft {
  question: Question,  // with only the blank's own label so far
  row_label: Text,
  heading: Text,         // of the table's column
  row_number: Size = 1,  // in that column
  has_row_below: Bool = false,
  run: Id,  // the first of the blanks that are side by side with this one
}

// `labels` has the labels that were chosen for each item.
pub fn ask(layout: Layout, labels: [List<Candidate>], edit is_used: [Bool]) -> List<Question> {
  var drafts = List<Draft>(), draft_of = Map<Id, Size>()
  for id in 0..layout.items.size {
    if not layout.is_blank(id) { continue }

    var draft = own_draft(layout, id, labels[id], edit is_used)
    if stacks.previous_line(layout, id) is some(upper)
        and is_next_line(drafts[draft_of[upper]], draft, labels[id]) {
      drafts[draft_of[upper]].add_line(draft)
      draft_of[id] = draft_of[upper]
      continue
    }

    if layout.before(id) is some(left) and layout.is_blank(left) {
      draft.run = drafts[draft_of[left]].run
      draft.row_label = drafts[draft_of[left]].row_label
    }

    if stacks.blank_above(layout, id) is some(upper) {
      draft.join_column(edit drafts[draft_of[upper]], stacks.is_aligned(layout, upper, id))
    }

    draft_of[id] = drafts.size
    drafts.push(draft)
  }

  var asked = List<Question>()
  for run in drafts.chunks_by(draft => draft.run) { asked.append(finish_run(run)) }
  asked
}

fn own_draft(layout: Layout, id: Id, labels: [Candidate], edit is_used: [Bool]) -> Draft {
  space = layout.space(id) else panic("a blank is a space")
  var label = wording.of_labels(layout, labels, edit is_used), heading = "", row_label = ""
  if labels is [only] and only.side == :above { heading = replace(edit label, "") }
  if stacks.row_label(layout, id) is some(phrase) {
    row_label = wording.of_phrases(layout, [phrase], edit is_used)
  }

  if candidates.sentence_after(layout, id) is some(phrase) {
    is_used[phrase] = true
    rest = layout.texts([phrase], "")
    label = "{label} (blank){if rest.starts_with(",") { "" } else { " " }}{rest}".trim_start()
  }

  Draft { question: Question { at: layout.span(id), label, space }, row_label, heading, run: id }
}

fn Draft.is_unlabeled(self) -> Bool {
  @question.label.is_empty() and @row_label.is_empty() and @heading.is_empty()
}

// Several lines have their label before the first of them, or under the last.
fn is_next_line(upper: Draft, lower: Draft, lower_labels: [Candidate]) -> Bool {
  lower.is_unlabeled() or (upper.is_unlabeled() and lower_labels is [only] and only.side == :below)
}

fn Draft.add_line(edit self, line: Draft) {
  @question.space.slots.extend(line.question.space.slots)
  @question.label.add(line.question.label)
}

// A blank with no heading of its own is in the same column as the one that it's under.
fn Draft.join_column(edit self, edit upper: Draft, is_aligned: Bool) {
  if not @heading.is_empty() or not (is_aligned or @is_unlabeled()) { return }

  @heading = if upper.heading.is_empty() and @is_unlabeled() {
    upper.question.label
  } else {
    upper.heading
  }

  @row_number = upper.row_number + 1
  upper.has_row_below = true
}

fn Draft.label(self) -> Text {
  label = joined(@row_label, joined(@heading, @question.label))
  if label.is_empty() { return wording.no_label(@question.at) }

  is_in_table = @row_number > 1 or @has_row_below
  is_row_named = not @row_label.is_empty() or not @question.label.is_empty()
  if is_in_table and not is_row_named { "{label}, row {@row_number}" } else { label }
}

// Tells apart the blanks of a run that would be asked in the same words.
fn finish_run(run: [Draft]) -> List<Question> {
  var uses = Map<Text, Int>()
  for draft in run { uses.increment(draft.label()) }

  List.filled_by(run.size, at => {
    label = run[at].label()
    position = if uses[label] > 1 { "blank {at + 1} of {run.size}" } else { "" }
    Question { ..run[at].question, label: joined(label, position) }
  })
}
