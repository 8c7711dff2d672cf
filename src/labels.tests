// Draws forms whose labels are known, and checks that each space is asked under its own.
import unicode
import ./form { Form }
import ./helpers { Checkbox, filled, questions_of }

fn shown(label: Str, choices: [Text]) -> Text { "{label}={choices.join("/")}" }

const heading_sets: List<List<Text>> = [
  ["Yes", "No"],
  ["Pass", "Fail", "N/A"],
  ["yes", "no", "maybe"],
  ["1", "2", "3", "4", "5"],
  ["Very bad", "Bad", "Good", "Very good"],
]

type Place = left | right | after_number | between
type Spacing = tight | double | ruled | subheaded
type Pick = Int where 0 <= it <= 59
type Picks = List<Pick> where 1 <= it.size <= 4

// A table of checkboxes, with a row for each pick. `place` is where its columns are.
data Grid {
  headings: Int where 0 <= it <= 4,
  gap: Int where 2 <= it <= 5,
  checkbox: Checkbox,
  place: Place,
  spacing: Spacing,
  is_doubled: Bool,  // Two tables stand side by side.
  picks: Picks,
}

fn Grid.names(self) -> List<Text> { heading_sets[@headings] }

fn Grid.line(self, number: Str, label: Str, cells: [Text]) -> Text {
  width = (@names().map(name => name.size).max() else 0) + 2 + @gap
  columns = cells.map(cell => cell.pad_end(width)).join("")
  match @place {
    :left => columns + label.pad_end(20)
    :right => label.pad_end(20) + columns
    :after_number => number.pad_end(4) + columns + label.pad_end(20)
    :between =>
      label.pad_end(20) + columns + (if label.is_empty() { "" } else { "(now)" }).pad_end(8)
  }
}

fn Grid.drawn(self, is_filled: Bool) -> Text {
  per_row = if @is_doubled { 2 } else { 1 }
  var text = "Tick a box in every row.\n" + @line("", "", @names()).repeat(per_row)
  for at, pick in @picks {
    if at % per_row == 0 {
      text.add(match @spacing {
        :tight => "\n"
        :double => "\n\n"
        :ruled => "\n{"-".repeat(140)}\n"
        :subheaded => if at == 0 { "\n" } else { "\n\nAbout your family\n" }
      })
    }

    boxes = List.filled_by(@names().size, column => {
      is_ticked = is_filled and column == pick % @names().size
      Text(if is_ticked { @checkbox.ticked } else { @checkbox.clear })
    })

    text.add(@line("{at + 1}.", "Is item {at} done?", boxes))
  }

  text
}

test "a table's box is asked and ticked by its own row's label and column's heading" (grid: Grid) {
  names = grid.names()
  expected = List.filled_by(grid.picks.size, at => match grid.place {
    :left | :right => shown("Is item {at} done?", names)
    :after_number => shown("{at + 1}. Is item {at} done?", names)
    :between => shown("Is item {at} done? (now)", names)
  })

  text = grid.drawn(false)
  expect (text, questions_of(text)) == (text, expected)
  expect filled(text, grid.picks.map(pick => names[pick % names.size])) == grid.drawn(true)
  expect questions_of("{text}\n\n{grid.checkbox.clear} I agree") == expected + ["I agree=I agree"]
}

test "a row with its headings underneath is asked by those" (grid: Grid) {
  var text = "", expected = List<Text>()
  for at in 0..grid.picks.size {
    names = List.filled_by(grid.names().size, column => "R{at}{column}")
    row = Grid { ..grid, place: if grid.place == :left { :left } else { :right } }
    text.add(row.line("", "Is item {at} done?", names.map(_ => Text(grid.checkbox.clear))))
    text.add("\n" + row.line("", "", names) + (if grid.spacing == :tight { "\n" } else { "\n\n" }))
    expected.push(shown("Is item {at} done?", names))
  }

  expect (text, questions_of(text)) == (text, expected)
}

table Blank | drawn: Str | answer: Str | written: Str {
  line      | "______"   | "930"       | "930___"
  parts     | "__:__"    | "9:30"      | "9_:30"
  boxes     | "|_|_|_|"  | "930"       | "|9|3|0|"
}

type Naming = after_boxes | before_boxes | in_lower_case | by_columns
type Preamble = nothing | prompt | instruction | checkboxes

// Rows that each have a labeled blank and then checkboxes, with a row for each pick.
data Timesheet {
  preamble: Preamble,
  blank: Blank,
  checkbox: Checkbox,
  naming: Naming,
  gap: Int where 1 <= it <= 5,
  is_spaced: Bool,
  is_captioned: Bool,
  picks: Picks,
}

fn Timesheet.names(self) -> List<Text> {
  if @naming == :in_lower_case { ["am", "pm"] } else { ["AM", "PM"] }
}

fn Timesheet.drawn(self, is_filled: Bool) -> Text {
  var text: Text = match @preamble {
    :nothing => ""
    :prompt => "Times:\n"
    :instruction => "Write down when each of your shifts began.\n"
    :checkboxes => "Shifts:           [ ] Day  [ ] Night\n"
  }

  if @naming == :by_columns {
    text.add(" ".repeat(8 + @blank.drawn.size + @gap) + "AM    PM\n")
  }

  for at, pick in @picks {
    text.add("Time {at}: {if is_filled { @blank.written } else { @blank.drawn }}")
    text.add(" ".repeat(@gap))
    for column, name in @names() {
      box = if is_filled and column == pick % 2 { @checkbox.ticked } else { @checkbox.clear }
      text.add(match @naming {
        :after_boxes => "{box} {name}  "
        :before_boxes | :in_lower_case => "{name} {box}  "
        :by_columns => box.pad_end(6)
      })
    }

    if @is_captioned { text.add("\n        Hour and minute") }
    text.add(if @is_spaced { "\n\n" } else { "\n" })
  }

  text
}

test "a box after a blank is asked and ticked by its own row's label" (sheet: Timesheet) {
  var expected = List<Text>(), answers = List<Text>()
  if sheet.preamble == :checkboxes {
    expected.push("Shifts=Day/Night")
    answers.push("")
  }

  for at, pick in sheet.picks {
    caption = if sheet.is_captioned { " (Hour and minute)" } else { "" }
    expected.append(["Time {at}{caption}", shown("Time {at}", sheet.names())])
    answers.append([sheet.blank.answer, sheet.names()[pick % 2]])
  }

  text = sheet.drawn(false)
  expect (text, questions_of(text)) == (text, expected)
  expect filled(text, answers) == sheet.drawn(true)
}

// The ways to label blanks in their own row, and in other rows.
type InRow = plain | captioned | with_aside | with_note | wrapped | apart | labeled_after
type OtherRow = under | under_lines | under_wrapped | over | over_spaced
type Wording = plain | capitals | aside | long_aside | prompt | sentence
type Indent = Int where 0 <= it <= 12
type Widths = List<Int> where 1 <= it.size <= 3 and it.all(width => 4 <= width <= 20)

type Labeling = in_row(InRow) | other_row(OtherRow)
data Field { labeling: Labeling, wording: Wording, indent: Indent, widths: Widths }

fn Field.phrase(self, name: Str) -> Text {
  match @wording {
    :plain => name
    :capitals => name.upper_ascii()
    :aside => "({name})"
    :long_aside => "({name} in full if known)"
    :prompt => "{name}:"
    :sentence => "{name} goes here."
  }
}

// Every blank is wide enough for its caption. `name` is what its labels begin with.
fn Field.drawn(self, name: Str) -> Text {
  var blanks = "", captions = "", pairs = ""
  for at, width in @widths {
    caption = @phrase("{name}{at}")
    blank = "_".repeat(max(width, caption.size))
    blanks.add("{blank}  ")
    captions.add(caption.pad_end(blank.size + 2))
    pairs.add("{name}{at}:   {blank}   ")
  }

  label = "{name}: "
  hint = if @wording is :prompt | :sentence { "" } else { captions[..] }
  line = "_".repeat(@widths[0] + 8)
  lines: List<Text> = match @labeling {
    :in_row(:plain) => [label + blanks]
    :in_row(:captioned) => [label + blanks, " ".repeat(label.size) + hint]
    :in_row(:with_aside) => ["{label}{blanks}(optional)"]
    :in_row(:with_note) => ["{label}{line}      In ink"]
    :in_row(:wrapped) => ["{name} of the person who", "saw it: {blanks}"]
    :in_row(:apart) => [pairs]
    :in_row(:labeled_after) => [line + " ".repeat(2 * @widths.size) + name]
    :other_row(:under) => [blanks, captions]
    :other_row(:under_lines) => [line, line, name]
    :other_row(:under_wrapped) => [line, name, "of the applicant"]
    :other_row(:over) => [captions, blanks]
    :other_row(:over_spaced) => [captions, "", blanks]
  }

  lines
    .map(row => if row.is_blank() { "" } else { " ".repeat(@indent) + row })
    .join("\n")
    .trim_end()
}

// The questions that begin in some rows, each with its number of slots.
fn asked_in(text: Str, first_row: Int, row_count: Int) -> List<(Text, Int)> {
  (questions, words) = (Form(text).questions(), questions_of(text))
  var found = List<(Text, Int)>()
  for at, question in questions {
    if first_row <= question.at.row < first_row + row_count {
      found.push((words[at], question.space.slots.size))
    }
  }

  found
}

fn expect_asked_as_if_alone(part: Str, above: Field?, below: Field?) {
  before = above.map(field => field.drawn("Upper") + "\n\n") else ""
  text = before + part + (below.map(field => "\n\n" + field.drawn("Lower")) else "")
  row_count = part.lines().size
  expect (text, asked_in(text, before.count("\n"), row_count))
    == (text, asked_in(part, 0, row_count))
}

const checkbox_rows: List<Text> = [
  "Status:  [ ] Staff [ ] Agency [ ] Visitor",
  "Status   ( ) Staff    ( ) Agency\n         ( ) Visitor  ( ) Other",
  "Status:  Staff ☐  Agency ☐  Visitor ☐",
  "[ ] Yes  [ ] No   Are you staff?",
  "Food     ( )    ( )\n         Bad    Good",
  "Yes   No\n[ ]   [ ]   Are you staff?",
]

test "a labeled row of checkboxes is asked as if alone, whatever blanks are around it" (
  indent: Indent,
  above: Field?,
  below: Field?,
) {
  margin = " ".repeat(indent)
  for row in checkbox_rows {
    expect_asked_as_if_alone(margin + row.replace("\n", "\n{margin}"), above, below)
  }
}

test "a blank with its label in its row is asked as if alone, whatever blanks are around it" (
  field: Field,
  above: Field?,
  below: Field?,
) {
  for style in InRow.all {
    part = Field { ..field, labeling: :in_row(style) }.drawn("Middle")
    expect_asked_as_if_alone(part, above, below)
  }
}

type Gap = Int where 1 <= it <= 4

// A prompt, some named checkboxes, and then a blank.
data NamedRow {
  checkbox: Checkbox,
  count: Int where 2 <= it <= 4,
  after_prompt: Gap,
  between: Gap,
  pick: Pick,
}

fn NamedRow.names(self) -> List<Text> {
  ["Bad", "Fair", "Good", "Very good"].first_items(@count).map(name => Text(name))
}

fn NamedRow.drawn(self, prompt: Str, are_names_first: Bool, end: Str, is_filled: Bool) -> Text {
  choices = List.filled_by(@count, at => {
    box = if is_filled and at == @pick % @count { @checkbox.ticked } else { @checkbox.clear }
    if are_names_first { "{@names()[at]} {box}" } else { "{box} {@names()[at]}" }
  })

  prompt + " ".repeat(@after_prompt) + (choices + [end]).join(" ".repeat(@between))
}

test "a name ticks the box that it's printed with, however its row is spaced" (row: NamedRow) {
  (prompt, are_names_first, end) = each(
    ("Food:", true, ""),
    ("Food:", true, "Date: ____"),
    ("How was it?", true, "Other ____"),
    ("Food:", false, ""),
    ("Food:", false, "____"),
    ("Food:", false, "[ ] ____"),
    ("Q1: Food", false, "____"),
    ("Food? (optional)", false, "____"),
    ("Food? Tick just one", false, "____"),
  )

  text = row.drawn(prompt, are_names_first, end, false)
  var answers: List<Text> = [row.names()[row.pick % row.count]]
  if not end.is_empty() { answers.push("") }
  expect filled(text, answers) == row.drawn(prompt, are_names_first, end, true)
}

type Repeats = Picks where it.size >= 2

// The same checkboxes in each of several rows, with a row for each pick.
data Checklist {
  checkbox: Checkbox,
  headings: Int where 0 <= it <= 4,
  gap: Int where 2 <= it <= 5,
  has_instruction: Bool,
  is_spaced: Bool,
  picks: Repeats,
}

// `row` is given a row's number and its checkboxes.
fn Checklist.drawn(self, names: [Text], is_filled: Bool, row: fn(Int, Text) -> Text) -> Text {
  var text: Text = if @has_instruction { "Please fill in every one of these rows.\n\n" } else { "" }
  for at, pick in @picks {
    boxes = List.filled_by(names.size, column => {
      is_ticked = is_filled and column == pick % names.size
      "{if is_ticked { @checkbox.ticked } else { @checkbox.clear }} {names[column]}"
    })

    text.add(row(at, boxes.join(" ".repeat(@gap))) + if @is_spaced { "\n\n" } else { "\n" })
  }

  text
}

test "checkboxes that are repeated after each blank are asked row by row" (list: Checklist) {
  names = heading_sets[list.headings].first_items(each(1, 2))
  var expected = List<Text>()
  for at in 0..list.picks.size {
    label = if names is [only] { "Cost {at}, {only}" } else { "Cost {at}" }
    expected.append(["Cost {at}", shown(label, names)])
  }

  text = list.drawn(names, false, (at, boxes) => "Cost {at}: ______{" ".repeat(list.gap)}{boxes}")
  expect (text, questions_of(text)) == (text, expected)
}

test "checkboxes that are repeated before each label are asked and ticked row by row" (
  list: Checklist,
) {
  (names, end) = (heading_sets[list.headings], each("?", ".", ""))
  forms = [false, true].map(is_filled => {
    list.drawn(names, is_filled, (at, boxes) => "{boxes}{" ".repeat(list.gap)}Item {at}{end}")
  })

  expected = List.filled_by(list.picks.size, at => shown("Item {at}{end}", names))
  expect (forms[0], questions_of(forms[0])) == (forms[0], expected)
  expect filled(forms[0], list.picks.map(pick => names[pick % names.size])) == forms[1]
}

test "a blank after a row of checkboxes is asked and filled by that row's label" (list: Checklist) {
  (names, is_table) = (heading_sets[list.headings], each(true, false))

  // A blank that's any nearer to a name is that choice's own.
  gap = " ".repeat(if is_table { list.gap } else { list.gap + 1 })
  cells = names.map(name => if is_table {
    Text(list.checkbox.clear)
  } else {
    "{list.checkbox.clear} {name}"
  })

  boxes = cells.map(cell => cell.pad_end(15)).join("").trim_end()
  headings = if is_table { names.map(name => name.pad_end(15)).join("") } else { "" }
  top = " ".repeat(9) + headings.trim_end().pad_end(boxes.char_count() + gap.size + 8) + "Why\n"
  var text = copy top, answered = copy top, expected = List<Text>(), answers = List<Text>()
  for at in 0..list.picks.size {
    (row, end) = ("Item {at}?  {boxes}{gap}", if list.is_spaced { "\n\n" } else { "\n" })
    text.add("{row}______________{end}")
    answered.add("{row}a{at}____________{end}")
    expected.append([shown("Item {at}?", names), "Item {at}? Why"])
    answers.append(["", "a{at}"])
  }

  expect (text, questions_of(text)) == (text, expected)
  expect filled(text, answers) == answered
}

test "a box is asked by its own column's heading, whichever boxes its table leaves out" (
  grid: Grid,
) {
  var text = "", expected = List<Text>()

  // The second table has the same columns as the first, under other headings.
  for letter in ["A", "B"] {
    sparse = Grid { ..grid, headings: 3, place: if grid.place == :left { :left } else { :right } }
    names = sparse.names().map(name => "{letter}{name}")
    text.add("\n\n" + sparse.line("", "", names))
    for at, pick in if letter == "A" { grid.picks } else { grid.picks.reversed() } {
      // Each bit says whether a column has a box. See the README: the first row needs two.
      var own = [0, 1, 2, 3, 4].filter(column => ((pick % 31 + 1) >> column) % 2 == 1)
      if at == 0 and own is [only] { own = [only, (only + 2) % 5].sorted() }

      cells =
        List.filled_by(5, column => Text(if own.has(column) { grid.checkbox.clear } else { "" }))
      text.add(if grid.spacing == :double { "\n\n" } else { "\n" })
      text.add(sparse.line("", "Item {at}", cells))
      label = if own is [only] { "Item {at}, {names[only]}" } else { "Item {at}" }
      expected.push(shown(label, own.map(column => names[column])))
    }
  }

  expect (text, questions_of(text)) == (text, expected)
}

test "short blanks for yes, no and the like are one question, and other blanks aren't in it" {
  names: List<Text> = each(["Yes", "No"], ["No", "Yes"], ["YES", "NO"])
  third = each("", "N/A", "Maybe", "Not sure", "Don't know")
  all = if third.is_empty() { names } else { names + [third] }
  (blank, are_names_first, end) = ("_".repeat(each(3, 5)), each(true, false), each("", "Age: ___"))
  choices = all.map(name => if are_names_first { "{name} {blank}" } else { "{blank} {name}" })
  text = "Insured?  {choices.join(each(" ", "   "))}   {end}"

  var expected: List<Text> = [shown("Insured?", all)]
  if not end.is_empty() { expected.push("Age") }
  expect (text, questions_of(text)) == (text, expected)
}

table Heading | text: Str {
  word        | "Qty"
  initial     | "M."
  number      | "1."
  letter      | "(a)"
  part_number | "Part #"
  part        | "Part A"
  sentence    | "Days that you were away from work"
}

type HeadingRow = List<Heading> where 2 <= it.size <= 4

test "each column is asked by its own heading, however that's worded" (row: HeadingRow) {
  (names, between) = (row.map(heading => Text(heading.text)), " ".repeat(each(2, 4)))
  top = names.map(name => name.pad_end(4)).join(between)
  rule = each("", "-".repeat(top.size) + "\n")
  blanks = names.map(name => "_".repeat(max(name.size, 4))).join(between)
  boxes = names.map(name => "( )".pad_end(max(name.size, 4))).join(between)
  expect (
    top,
    questions_of("{top}\n{rule}{blanks}")
      .map(label => Text(label.cut_text(" blank").0.trim_suffix(","))),
  ) == (top, names)
  expect questions_of("      {top}\n{rule}Food  {boxes}") == [shown("Food", names)]
}

test "a row's label is apart from its first name, however it's worded" (row: NamedRow) {
  label = each("Food", "Food?", "It was good.", "The food that was served at the hotel was")
  text = NamedRow { ..row, after_prompt: max(row.after_prompt, 2) }.drawn(label, true, "", false)
  expect (text, questions_of(text)) == (text, [shown(label, row.names())])
}

const sign_sets: List<List<Text>> = [
  ["+", "-"],
  ["$", "£", "€"],
  ["✓", "✗"],
  ["🙂", "😐", "🙁"],
  ["%", "#", "Other"],
]

test "signs name their checkboxes as words do, wherever they're printed" {
  gap = each(2, 5)
  (names, box, between) = (each(sign_sets), each(Checkbox.all).clear, " ".repeat(gap))
  text = each(
    "Pick:{between}" + names.map(name => "{box} {name}").join(between),
    "Pick:{between}" + names.map(name => "{name} {box}").join(between),
    "Pick:\n" + names.map(name => "{between}{box} {name}").join("\n"),
    "       "
      + names.map(name => name + " ".repeat(6 + gap - unicode.display_width(name))).join("")
      + "\nPick:  "
      + names.map(_ => box.pad_end(6 + gap)).join(""),
  )

  expect (text, questions_of(text)) == (text, [shown("Pick", names)])
}

test "each blank is asked with its own currency, on whichever side that's printed" {
  (first, second, gap) = (each("$", "€"), "£", each("", " "))
  text = each(
    "Fee:  {first}{gap}______   {second}{gap}______",
    "Fee:  ______{gap}{first}   ______{gap}{second}",
  )

  expect (text, questions_of(text)) == (text, ["Fee ({first})", "Fee ({second})"])
}

test "the name at either end of a scale ticks the box at that end" (row: NamedRow) {
  (label, gap) = (each("", "Service   ", "Service: ", "1.  Service   "), " ".repeat(row.between))
  box = if row.checkbox == :square { Checkbox.round } else { row.checkbox }
  (answer, ticked) = each(("poor", 0), ("great", row.count - 1))
  forms = [-1, ticked].map(pick => {
    boxes = List.filled_by(row.count, at => if at == pick { box.ticked } else { box.clear })
    "{label}Poor{gap}{boxes.join(gap)}{gap}Great\n"
  })

  expect filled(forms[0].repeat(2), ["", answer]) == forms[0] + forms[1]
  expect label.is_empty() or questions_of(forms[0])[0].contains("Service")
}

test "punctuation between words stays in a label or a name" {
  mark = each("-", "--", "–", "—", "/", "+", "=", "*", "~", "#", "&", ".", "...", "_")
  between = each(Text(mark), " {mark} ")
  (low, high) = ("18{between}24", "25{between}34")
  expect questions_of("{low}: [ ] {low}  [ ] {high}") == [shown(low, [low, high])]
  expect questions_of("{low}: ______") == [low]
}

// How many rows of a label come before the row of its space, and how many after.
type RowCount = Int where 0 <= it <= 2
type Wrappings = List<(RowCount, RowCount)> where 1 <= it.size <= 4

test "a wrapped label is read whole, whichever of its rows has the space" (labels: Wrappings) {
  (headings, space, choices) = each(
    ("", "[ ] Yes  [ ] No", "=Yes/No"),
    ("", "Yes [ ]  No [ ]", "=Yes/No"),
    ("Yes   No", "[ ]   [ ]", "=Yes/No"),
    ("", "__________", ""),
  )

  var text = " ".repeat(20) + headings, expected = List<Text>()
  for at, (before, after) in labels {
    rows = List.filled_by(before + 1 + after, row => {
      (if row == 0 { "Item {at}" } else { "more {at}{row}" })
        + if row == before + after { "?" } else { "" }
    })

    for row, words in rows {
      text.add("\n" + words.pad_end(20) + if row == before { space } else { "" })
    }

    expected.push(rows.join(" ") + choices)
  }

  expect (text, questions_of(text)) == (text, expected)
}
