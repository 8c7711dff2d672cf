// Reads a form: finds its spaces, and pairs each with its label and its section.
import ./blanks { Blanks }
import ./candidates
import ./groups { Group }
import ./layout { Id, Layout }
import ./options
import ./outline { Entry }
import ./pairing { Candidate }
import ./questions { Question }
import ./sections
import ./sheet { Sheet }
import ./stacks
import ./wording { Label }

pub type Form { pub readonly sheet: Sheet, pub readonly entries: List<Entry> }

pub fn Form.new(text: Str) -> Form {
  sheet = Sheet(text)
  layout = Layout(sheet)

  // This says, for each item, whether its text has been used as a label or a heading.
  var is_used = List.filled(layout.items.size, false)
  checkboxes = options.find(layout, edit is_used)
  checkbox_groups = groups.gather(layout, checkboxes, is_used)
  labels = choose_labels(layout, checkbox_groups, edit is_used)
  found = sections.find(layout, labels, edit is_used)

  var details = Map<Id, Label>()
  prompts = checkbox_groups.map(group => {
    label_above = wording.of_labels(layout, labels[group.options[0].box], edit is_used)
    prompt = group.prompt(layout, label_above, edit details)
    if group.blank_in_row(layout, labels) is some(blank) { details[blank] = prompt }
    prompt
  })

  labeled = Blanks(layout, labels, details, edit is_used)
  var asked = labeled.questions()
  for at, group in checkbox_groups { asked.push(group.ask(layout, labeled.text_of(prompts[at]))) }

  Form { sheet, entries: outline.arrange(layout, is_used, found, asked) }
}

// Returns the labels of each item. A group's are under its first checkbox.
fn choose_labels(
  layout: Layout,
  checkbox_groups: [Group],
  edit is_used: [Bool],
) -> List<List<Candidate>> {
  var possible = List.filled(layout.items.size, List<Candidate>())
  for id in 0..layout.items.size {
    if not layout.is_blank(id) { continue }

    if stacks.row_label(layout, id) is some(phrase) { is_used[phrase] = true }
    possible[id] = candidates.for_blank(layout, id)
  }

  for group in checkbox_groups {
    possible[group.options[0].box] = group.candidates(layout)
    for blank in group.options.filter_map(option => option.detail(layout)) { possible[blank] = [] }
  }

  pairing.pair(possible, edit is_used)
}

pub fn Form.questions(self) -> List<Question> {
  @entries.filter_map(entry => if entry is :question(question) { question } else { none })
}
