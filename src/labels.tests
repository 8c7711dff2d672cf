// Draws forms whose labels are known, and checks that each space is asked under its own.
import ./filling
import ./form { Form }

// Shows each question as its label, and its choices in brackets.
fn asked(text: Str) -> List<Text> {
  Form(text).questions().map(question => match question.space.kind {
    :choices(choices) => shown(question.label, choices.map(choice => choice.name))
    else => question.label
  })
}

fn shown(label: Str, choices: [Text]) -> Text { "{label} [{choices.join("/")}]" }

fn filled(text: Str, answers: [Text]) -> Text {
  form = Form(text)
  filling.fill(form.sheet, form.questions(), answers).text()
}

table Checkbox | clear: Str | ticked: Str {
  square       | "[ ]"      | "[X]"
  round        | "( )"      | "(X)"
  symbol       | "☐"        | "☒"
}

const heading_sets: List<List<Text>> = [
  ["Yes", "No"],
  ["Pass", "Fail", "N/A"],
  ["yes", "no", "maybe"],
  ["1", "2", "3", "4", "5"],
  ["Very bad", "Bad", "Good", "Very good"],
]

type Place = left | right | after_number | between
type Spacing = tight | double | ruled | subheaded
type Pick = Int where 0 <= it <= 59
type Picks = List<Pick> where 1 <= it.size <= 4

// A table of checkboxes, with a row for each pick. `place` is where its columns are.
data Grid {
  headings: Int where 0 <= it <= 4,
  gap: Int where 2 <= it <= 5,
  checkbox: Checkbox,
  place: Place,
  spacing: Spacing,
  is_doubled: Bool,  // Two tables stand side by side.
  picks: Picks,
}

fn Grid.names(self) -> List<Text> { heading_sets[@headings] }

fn Grid.line(self, number: Str, label: Str, cells: [Text]) -> Text {
  width = (@names().map(name => name.size).max() else 0) + 2 + @gap
  columns = cells.map(cell => cell.pad_end(width)).join("")
  match @place {
    :left => columns + label.pad_end(20)
    :right => label.pad_end(20) + columns
    :after_number => number.pad_end(4) + columns + label.pad_end(20)
    :between =>
      label.pad_end(20) + columns + (if label.is_empty() { "" } else { "(now)" }).pad_end(8)
  }
}

fn Grid.drawn(self, is_filled: Bool) -> Text {
  per_row = if @is_doubled { 2 } else { 1 }
  var text = "Tick a box in every row.\n" + @line("", "", @names()).repeat(per_row)
  for at, pick in @picks {
    if at % per_row == 0 {
      text.add(match @spacing {
        :tight => "\n"
        :double => "\n\n"
        :ruled => "\n{"-".repeat(140)}\n"
        :subheaded => if at == 0 { "\n" } else { "\n\nAbout your family\n" }
      })
    }

    boxes = List.filled_by(@names().size, column => {
      is_ticked = is_filled and column == pick % @names().size
      Text(if is_ticked { @checkbox.ticked } else { @checkbox.clear })
    })

    text.add(@line("{at + 1}.", "Is item {at} done?", boxes))
  }

  text
}

test "a table's box is asked and ticked by its own row's label and column's heading" (grid: Grid) {
  names = grid.names()
  expected = List.filled_by(grid.picks.size, at => match grid.place {
    :left | :right => shown("Is item {at} done?", names)
    :after_number => shown("{at + 1}. Is item {at} done?", names)
    :between => shown("Is item {at} done? (now)", names)
  })

  text = grid.drawn(false)
  expect (text, asked(text)) == (text, expected)
  expect filled(text, grid.picks.map(pick => names[pick % names.size])) == grid.drawn(true)
}
