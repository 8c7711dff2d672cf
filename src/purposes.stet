// What each phrase of a form turned out to be for, in one reading.
import ./blanks { Blanks }
import ./layout { Layout }
import ./options { Option }
import ./pairing { Candidate }
import ./phrases { is_mid_sentence }
import ./wording

// A phrase is for a space if it was taken for a question. It's a label if the space is asked by it,
// and it isn't just added to other words.
// - note: nothing has used it.
// - section: it's a section's heading, and nothing else.
// - chosen: `pairing` picked it as the likeliest of a space's possible labels.
// - placed: it's a label by its place alone, as a checkbox's name or a row's label is.
// - lead_in: it's only taken to begin the label under it because that begins in lower case.
// - heading: it's lined up over a blank, but wasn't chosen as its label.
// - caption: it's added from after or under a blank, or from under a checkbox's name.
pub table Role | is_for_a_space: Bool | is_label: Bool {
  note         | false                | false
  section      | false                | false
  chosen       | true                 | true
  placed       | true                 | true
  lead_in      | true                 | false
  heading      | true                 | false
  caption      | true                 | false
}

pub data Purpose {
  role: Role,
  space_row: Size? = none,     // if it was chosen for a space under it, that space's row
  checkbox_row: Size? = none,  // if it names a column of checkboxes, the first row of them
}

pub fn Purpose.heads_checkboxes(self) -> Bool { @checkbox_row is not none }

// Says whether a phrase is taken for the label or the heading of a space under it.
pub fn Purpose.is_over_its_space(self) -> Bool { @space_row is not none or @role == :heading }

// Returns the purpose of each item. `is_only_section` says which were unused until they were taken
// for sections, and `labels` has the labels that were chosen for each item.
pub fn find(
  layout: Layout,
  is_used: [Bool],
  is_only_section: [Bool],
  labels: [List<Candidate>],
  blanks: Blanks,
  checkboxes: [Option],
) -> List<Purpose> {
  var all = List.filled_by(is_used.size, id => Purpose {
    role: if is_only_section[id] { :section } else if is_used[id] { :placed } else { :note },
  })

  mark_chosen(layout, labels, edit all)
  for id in blanks.text_over() { all[id].role = :heading }
  for id in blanks.captions() { all[id].role = :caption }
  mark_around_checkboxes(layout, checkboxes, edit all)
  mark_lead_ins(layout, edit all)
  all
}

fn mark_chosen(layout: Layout, labels: [List<Candidate>], edit all: [Purpose]) {
  for space, own in labels {
    for label in own {
      for id in label.ids {
        all[id].role = :chosen
        if label.side == :above { all[id].space_row = layout.span(space).row }
      }
    }
  }
}

fn mark_around_checkboxes(layout: Layout, checkboxes: [Option], edit all: [Purpose]) {
  for option in reverse checkboxes {
    for id in option.headings { all[id].checkbox_row = option.span.row }

    // What's under a checkbox's name is a caption, unless it reads as the rest of that name.
    for id in option.later_rows {
      if not is_mid_sentence(layout.phrase_text(id)) { all[id].role = :caption }
    }
  }
}

fn mark_lead_ins(layout: Layout, edit all: [Purpose]) {
  for id in 0..all.size - 1 {
    if all[id].role == :placed
        and not all[id].heads_checkboxes()
        and wording.wrapped_from(layout, id + 1) == id {
      all[id].role = :lead_in
    }
  }
}
