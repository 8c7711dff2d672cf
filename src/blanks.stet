// Words the question for each blank, once its label has been chosen.
import ./candidates
import ./layout { Id, Layout }
import ./pairing { Candidate }
import ./questions { Question, without_colon }

// `labels` has the labels that were chosen for each item.
pub fn ask(layout: Layout, labels: [List<Candidate>], edit is_used: [Bool]) -> List<Question> {
  var asked = List<Question>()
  for id, item in layout.items {
    :space(space) = item.content else continue
    label = wording(layout, id, labels[id], edit is_used)
    asked.push(Question { at: item.span, label, space })
  }

  asked
}

fn wording(layout: Layout, id: Id, labels: [Candidate], edit is_used: [Bool]) -> Text {
  var label = label_text(layout, labels)
  if candidates.sentence_after(layout, id) is some(rest) {
    is_used[rest] = true
    label = "{label} (blank) {layout.texts([rest], "")}".trim_start().replace(") , ", "), ")
  }

  if label.is_empty() { questions.no_label(layout.span(id)) } else { label }
}

// Gives every label that's tied, and says where each one is.
pub fn label_text(layout: Layout, labels: [Candidate]) -> Text {
  match labels {
    [] => ""
    [only] => without_colon(layout.texts(only.ids, ", ")).trim_prefix(", ")
    else => "Either " + labels.map(label => placed(layout, label)).join(" or ")
  }
}

fn placed(layout: Layout, label: Candidate) -> Text {
  "\"{without_colon(layout.texts(label.ids, ", "))}\" ({label.side.words} the blank)"
}
