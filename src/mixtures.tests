// Draws forms that mix several layouts, an empty line apart. Each question is read from the
// question file, and answered there, as a user would.
import ./answers
import ./filling
import ./form { Form }
import ./helpers { Checkbox, Ending }
import ./question_file
import ./wording

type Kind =
  | blank
  | blank_with_caption
  | blank_before_label
  | blank_over_label
  | blank_under_label
  | blank_between_labels
  | blank_with_labels_around
  | two_lines
  | date
  | character_boxes
  | framed_cell
  | table_of_blanks
  | table_with_value
  | row
  | row_named_on_left
  | row_before_question
  | no_yes_before_blank
  | row_under_label
  | row_with_blank
  | row_after_blank
  | list
  | lone_checkbox
  | columns_on_left
  | columns_on_right
  | columns_with_signs
  | columns_with_upper_row
  | columns_after_number
  | columns_over_headings
  | columns_with_gaps
  | columns_before_blanks
  | rows_before_statements
  | blanks_with_checkboxes
  | scale_between_names
  | two_sided_row
  | row_already_ticked
  | small_blanks
  | open_label_over_lines
  | open_label_after_blank
  | row_with_open_label
  | row_under_open_labels
  | row_under_captions
  | open_label_with_hint
  | hint_over_follow_up
  | table_with_open_label
  | yes_or_no
  | words_to_circle

data Style {
  ending: Ending,
  checkbox: Checkbox,
  indent: Int where 0 <= it <= 12,
  gap: Int where 2 <= it <= 5,
  width: Int where 12 <= it <= 20,
  choice_count: Int where 2 <= it <= 4,
}

// A part of a form. Its labels and its answers have its number in them, so that each is unique.
data Block { kind: Kind, style: Style, number: Int, is_filled: Bool = false }

data Asked { label: Text, choices: List<Text> = [], answer: Text }

fn Block.names(self) -> List<Text> {
  ["Red", "Unpaid", "Mid", "Daily"].first_items(@style.choice_count).map(name => "{name}{@number}")
}

// Each row of a table picks another column.
fn Block.pick(self, row: Int) -> Text { @names()[(@number + row) % @style.choice_count] }

fn Block.box(self, name: Str, row: Int = 0) -> Str {
  if @is_filled and name == @pick(row) { @style.checkbox.ticked } else { @style.checkbox.clear }
}

fn Block.blank(self, answer: Str, width: Int, filler: Ascii = '_') -> Text {
  (if @is_filled { answer } else { "" }).pad_end(width, filler)
}

fn Block.written(self, answer: Str) -> Str {
  if @is_filled { answer } else { "" }
}

// A name, and the column on either side of it.
fn Block.circled(self, name: Str, pick: Str) -> Text {
  if @is_filled and name == pick { "({name})" } else { " {name} " }
}

fn Block.columns(self, cell: fn(Str) -> Text) -> Text {
  // See the README: in a table's own columns, the row would be given that table's headings.
  pitch = @style.gap + if @kind == :columns_over_headings { 11 } else { 7 }
  @names().map(name => cell(name).pad_end(pitch)).join("")
}

fn Block.lines(self) -> List<Text> {
  (n, gap, end) = (@number, " ".repeat(@style.gap), @style.ending.text)
  line = @blank("a{n}", @style.width)
  boxes = @names().map(name => "{@box(name)} {name}")
  row = boxes.join(gap)
  headings = @columns(name => name)
  ticks = [0, 1].map(at => @columns(name => @box(name, at)))
  (first, second) = ("Bank{n}{end}", "Is it item{n}{end}")
  match @kind {
    :blank => ["{first} {line}"]
    :blank_with_caption => ["Bank{n}: {line}", "       In ink"]
    :blank_before_label => ["{line}  Bank{n}"]
    :blank_over_label => [line, "Bank{n}"]
    :blank_under_label => [first, line]
    :blank_between_labels => ["Bank{n} {line} Town{n}"]
    :blank_with_labels_around => ["Bank{n}", line, "Town{n}"]
    :two_lines => ["Bank{n}: {line}", @blank("b{n}", @style.width + 7)]
    :date => ["{first} {@blank("1", 2)}/{@blank("{n}", 2)}/{@blank("27", 4)}"]
    :character_boxes => ["{first} [{@blank("a", 1)}][{@blank("{n}", 1)}][_]"]
    :framed_cell => [
      "+-------+----------+",
      "| Bank{n} |{@blank(" a{n}", 10, ' ')}|",
      "+-------+----------+",
    ]
    :table_of_blanks => ["        In     Out", "Bank{n}   {@blank("a{n}", 5)}  {@blank("b{n}", 5)}"]
    :table_with_value => [
      "+-------+-------+-------+",
      "|       | In    | Out   |",
      "+-------+-------+-------+",
      "| Bank{n} | 09:00 |{@blank(" a{n}", 7, ' ')}|",
      "| Town{n} |{@blank(" b{n}", 7, ' ')}| off   |",
      "+-------+-------+-------+",
    ]
    :row => [first + gap + row]
    :row_named_on_left => ["Bank{n}:{gap}" + @names().map(name => "{name} {@box(name)}").join(gap)]
    :no_yes_before_blank => ["Bank{n}? No: {@box("")} Yes: {@box(@pick(0))} Town{n}: {line}"]
    :row_before_question => ["{row}{gap}Is it item{n}?"]
    :row_under_label => [first, row]
    :row_with_blank => ["Bank{n}:{gap}{row}{gap}{@box("Other")} Other: {line}"]
    :row_after_blank => ["Bank{n}: {line}{gap}{row}"]
    :list => ["Bank{n}:"] + boxes.map(box => gap + box)
    :lone_checkbox => ["{@box(@pick(0))} I agree{n}"]
    :columns_on_left => [headings, ticks[0] + first, ticks[1] + second]
    :columns_on_right => [
      " ".repeat(16) + headings,
      first.pad_end(16) + ticks[0],
      second.pad_end(16) + ticks[1],
    ]
    :columns_with_signs => [
      " ".repeat(16) + @columns(name => name + if end == "" { ":" } else { "?" }),
      first.pad_end(16) + ticks[0],
      second.pad_end(16) + ticks[1],
    ]
    :columns_with_upper_row => [
      " ".repeat(16) + "Not",
      " ".repeat(16) + headings,
      first.pad_end(16) + @columns(name => @box(if name == "Red{n}" { @pick(0) } else { "" })),
    ]
    :columns_after_number => ["    {headings}", "1.  {ticks[0]}{first}", "2.  {ticks[1]}{second}"]
    :columns_over_headings => [first.pad_end(16) + ticks[0], " ".repeat(16) + headings]
    :columns_with_gaps => [
      " ".repeat(16) + headings,
      first.pad_end(16) + ticks[0],
      second.pad_end(16) + @columns(name => if name == @pick(0) { @box(name) } else { "" }),
    ]
    :columns_before_blanks => [
      " ".repeat(16) + headings + "Why",
      first.pad_end(16) + ticks[0] + line,
      second.pad_end(16) + ticks[1] + @blank("b{n}", @style.width),
    ]
    :rows_before_statements => ["{row}{gap}Bank{n}", "{row}{gap}Town{n}"]
    :blanks_with_checkboxes =>
      ["Bank", "Town"].map(label => { "{label}{n}: {line}{gap}{@box(@pick(0))} Paid{n}" })
    :scale_between_names => [
      "Poor{n}{gap}" + ["", @pick(0)].map(name => @box(name)).join(gap) + "{gap}Great{n}",
    ]
    :row_already_ticked => [
      first
        + gap
        + if @is_filled { "( ) Old{n}{gap}(X) New{n}" } else { "(X) Old{n}{gap}( ) New{n}" },
    ]
    :small_blanks => ["Bank{n}: [{@blank("a{n}", 3, ' ')}]{gap}Town{n}: {@blank("b", 1)}"]
    :two_sided_row => ["Bank{n}:", "Day{n} {@box("")} Night{n} {@box(@pick(0))} Other{n} {line}"]
    :open_label_over_lines => ["Bank{n}: {@written("a{n}")}", @written("b{n}"), "", ""]
    :open_label_after_blank => ["Bank{n}: {line}{gap}Town{n}: {@written("b{n}")}"]
    :row_with_open_label => ["Bank{n}:{gap}{row}{gap}{@box("Other")} Other: {@written("a{n}")}"]
    :row_under_open_labels => [
      "Town{n}: {@written("a{n}")}".pad_end(@style.width + 4) + "Road{n}: {@written("b{n}")}",
      first + gap + row,
    ]
    // See the README: with no row of its own over them, the lines could take another's label.
    :row_under_captions => [
      "Ref{n}: {@blank("c{n}", 24)}",
      "",
      "{line}      {@blank("b{n}", 8)}",
      "Town{n}:".pad_end(@style.width + 6) + "Road{n}:",
      first + gap + row,
    ]
    :open_label_with_hint => ["Is it item{n}?{gap}Y/N {@written("a{n}")}"]
    :hint_over_follow_up => ["Is it item{n}? Y/N {@written("b{n}")}", "{gap}Bank{n}: {line}"]
    :table_with_open_label => [
      "Town{n}: {@written("c{n}")}".pad_end(16) + "In:    Out:",
      "",
      "Bank{n}           {@blank("a{n}", 5)}  {@blank("b{n}", 5)}",
    ]
    :yes_or_no => ["Is it item{n}?{gap}{@circled("Y", "N")}/{@circled("N", "N")}"]
    :words_to_circle => [
      "Circle one{n}:" + @names().map(name => @circled(name, @pick(0))).join(gap[2..]),
    ]
  }
}

fn Block.blank_asked(self, label: Str) -> Asked { Asked { label, answer: "a{@number}" } }

fn Block.row_asked(self, label: Str, row: Int = 0) -> Asked {
  Asked { label, choices: @names(), answer: @pick(row) }
}

// A label that follows its checkboxes is also open, if it ends in a colon.
fn Block.before_label(self, number: Str, label: Str, row: Int) -> List<Asked> {
  boxes = @row_asked(number + label, row)
  if @style.ending == :colon { [boxes, Asked { label, answer: "" }] } else { [boxes] }
}

fn tied(n: Int, side: Str, other_side: Str) -> Text {
  "Either \"Bank{n}\" ({side} the blank) or \"Town{n}\" ({other_side} the blank)"
}

fn both(before: Str, after: Str) -> Text {
  "Either \"{before}\" (before the box) or \"{after}\" (after the box)"
}

fn Block.expected(self) -> List<Asked> {
  (n, end) = (@number, @style.ending.spoken)
  (label, first, second) = ("Bank{n}", "Bank{n}{end}", "Is it item{n}{end}")
  match @kind {
    :blank | :blank_under_label | :character_boxes => [@blank_asked(first)]
    :blank_with_caption => [@blank_asked("{label} (In ink)")]
    :blank_before_label | :blank_over_label | :framed_cell => [@blank_asked(label)]
    :blank_between_labels => [@blank_asked(tied(n, "before", "after"))]
    :blank_with_labels_around => [@blank_asked(tied(n, "above", "below"))]
    :two_lines | :open_label_over_lines => [Asked { label, answer: "a{n}\nb{n}" }]
    :date => [Asked { label: first, answer: "1/{n}/27" }]
    :table_of_blanks => [
      @blank_asked("{label}, In"),
      Asked { label: "{label}, Out", answer: "b{n}" },
    ]
    :table_with_value => [
      @blank_asked("{label}, Out"),
      Asked { label: "Town{n}, In", answer: "b{n}" },
    ]
    :row | :row_under_label | :columns_over_headings => [@row_asked(first)]
    :row_named_on_left | :list => [@row_asked(label)]
    :no_yes_before_blank => [
      Asked { label: "{label}?", choices: ["No", "Yes"], answer: "Yes" },
      @blank_asked("Town{n}"),
    ]
    :row_before_question => [@row_asked("Is it item{n}?")]
    :row_with_blank | :row_with_open_label => [
      Asked { ..@row_asked(label), choices: @names() + ["Other"] },
      @blank_asked("{label}, Other"),
    ]
    :row_after_blank => [@blank_asked(label), @row_asked(label)]
    :lone_checkbox => [Asked { label: "I agree{n}", answer: "yes" }]
    :columns_on_right | :columns_with_signs => [@row_asked(first), @row_asked(second, 1)]
    :columns_with_upper_row => [
      Asked { label: first, choices: ["Not Red{n}"] + @names()[1..], answer: "Not Red{n}" },
    ]
    :columns_on_left => @before_label("", first, 0) + @before_label("", second, 1)
    :columns_after_number => @before_label("1. ", first, 0) + @before_label("2. ", second, 1)
    :columns_with_gaps => [
      @row_asked(first),
      Asked { label: wording.joined(second, @pick(0)), answer: "yes" },
    ]
    :columns_before_blanks => [
      @row_asked(first),
      @blank_asked(wording.joined(first, "Why")),
      @row_asked(second, 1),
      Asked { label: wording.joined(second, "Why"), answer: "b{n}" },
    ]
    :rows_before_statements => [@row_asked(label), @row_asked("Town{n}")]
    :blanks_with_checkboxes => [label, "Town{n}"].flat_map(own => {
      [@blank_asked(own), Asked { label: "{own}, Paid{n}", answer: "yes" }]
    })
    :scale_between_names => [
      Asked { label: "Poor{n} to Great{n}", choices: ["Poor{n}", "Great{n}"], answer: "Great{n}" },
    ]
    :row_already_ticked => [
      Asked { label: first, choices: ["Old{n} (already ticked)", "New{n}"], answer: "New{n}" },
    ]
    :small_blanks => [@blank_asked(label), Asked { label: "Town{n}", answer: "b" }]
    :open_label_after_blank => [@blank_asked(label), Asked { label: "Town{n}", answer: "b{n}" }]
    :row_under_captions => [Asked { label: "Ref{n}", answer: "c{n}" }]
      + Block { ..self, kind: :row_under_open_labels }.expected()
    :row_under_open_labels => [
      @blank_asked("Town{n}"),
      Asked { label: "Road{n}", answer: "b{n}" },
      @row_asked(first),
    ]
    :open_label_with_hint => [@blank_asked("Is it item{n}? Y/N")]
    :hint_over_follow_up => [
      Asked { label: "Is it item{n}? Y/N", answer: "b{n}" },
      @blank_asked(label),
    ]
    :table_with_open_label => [
      Asked { label: "Town{n}", answer: "c{n}" },
      @blank_asked("{label}, In"),
      Asked { label: "{label}, Out", answer: "b{n}" },
    ]
    :yes_or_no => [Asked { label: "Is it item{n}?", choices: ["Y", "N"], answer: "n" }]
    :words_to_circle => [@row_asked("Circle one{n}")]
    :two_sided_row => [
      Asked {
        label,
        choices: [both("Day{n}", "Night{n}"), both("Night{n}", "Other{n}")],
        answer: "2",
      },
      @blank_asked("Other{n}"),
    ]
  }
}

// The column in which the first blank of a line begins.
fn Block.blank_start(self, line: Int) -> Int? {
  @style.indent + try Block { ..self, is_filled: false }.lines()[line].char_list().find('_')
}

// The README lists these as having two readings, so they're drawn two empty lines apart.
fn may_continue(upper: Block, lower: Block) -> Bool {
  column = lower.style.indent - upper.style.indent
  match (upper.kind, lower.kind) {
    (
      :row | :row_named_on_left | :row_under_label | :row_with_blank | :row_after_blank | :list
        | :lone_checkbox | :blanks_with_checkboxes | :scale_between_names | :two_sided_row
        | :row_already_ticked | :row_with_open_label | :row_under_open_labels | :row_under_captions
        | :no_yes_before_blank,
      :lone_checkbox,
    ) => Block { ..upper, is_filled: false }.lines()
      .any(line => line.char_list().get(column) is some('[' | '(' | '☐'))
    (:blank_under_label, :blank_over_label) =>
      column == 0 and upper.style.width == lower.style.width
    // These are the shifts that put the brackets exactly under one of the table's blanks.
    (:table_of_blanks, :small_blanks) => column is 1 | 8
    (:table_with_open_label, :small_blanks) => column == 9
    (:columns_before_blanks, _) => upper.blank_start(1) == lower.blank_start(0)
    else => false
  }
}

// See the README: a list is taken for the headings of bare boxes that it's lined up with, and a
// Y/N question for the label of the checkboxes under it, if it begins partway along their row.
fn may_head(upper: Block, lower: Block) -> Bool {
  match upper.kind {
    :yes_or_no | :words_to_circle => lower.kind is :columns_over_headings | :scale_between_names
    :open_label_with_hint => upper.style.indent > lower.style.indent
      and lower.expected().any(asked => not asked.choices.is_empty() or asked.answer == "yes")
    else => false
  }
}

fn drawn(blocks: [Block]) -> Text {
  var text = ""
  for at, block in blocks {
    if at > 0 {
      upper = blocks[at - 1]
      text.add(
        "\n".repeat(
          if may_head(upper, block) { 3 } else if may_continue(upper, block) { 2 } else { 1 }
        )
      )
    }

    for line in block.lines() {
      text.add((" ".repeat(block.style.indent) + line).trim_end() + "\n")
    }
  }

  text
}

// Returns what the file asks, and the file with the expected answer to each question that's known.
fn answered(file: Str, expected: [Asked]) -> (List<Asked>, Text) {
  var asked = List<Asked>(), completed = ""
  for line in file.lines() {
    completed.add(line)
    text = line.cut_text(": ").1 else ""
    if line.starts_with("Question ") { asked.push(Asked { label: text, answer: "" }) }
    if edit asked.last() is some(question) {
      if line.starts_with("Choice ") { question.choices.push(text) }
      if line.starts_with("Answer ")
          and expected.first_where(
            known => known.label == question.label and known.choices == question.choices
          ) is some(found) {
        question.answer = found.answer
        completed.add(found.answer)
      }
    }

    completed.add("\n")
  }

  (asked, completed)
}

fn expect_asked_and_filled(parts: [(Kind, Style)]) {
  blocks =
    List.filled_by(parts.size, at => Block { kind: parts[at].0, style: parts[at].1, number: at })
  (text, expected) = (drawn(blocks), blocks.flat_map(block => block.expected()))
  form = Form(text)
  (asked, completed) = answered(question_file.write(form), expected)
  expect (text, asked) == (text, expected)

  filled = filling.fill(form.sheet, form.questions(), answers.read(form, completed))
  expect filled.text() == drawn(blocks.map(block => Block { ..block, is_filled: true }))
}

test "each layout is asked and filled by its own labels, under each of the others" {
  style = Style {
    ending: each(Ending.all),
    checkbox: :square,
    indent: 0,
    gap: 3,
    width: 14,
    choice_count: 3,
  }

  upper = each(Kind.all)
  for lower in Kind.all {
    expect_asked_and_filled([(upper, Style { ..style, choice_count: 2 }), (lower, style)])
  }
}

type Parts = List<(Kind, Style)> where 2 <= it.size <= 8

test "any mixture of layouts is asked and filled by its own labels" (parts: Parts) {
  expect_asked_and_filled(parts)
}

test "each layout keeps its labels with a checkbox's name directly over it" (style: Style) {
  checkbox = Block { kind: :lone_checkbox, style: Style { ..style, indent: 0 }, number: 0 }
  for kind in Kind.all {
    // See the README: these may continue the checkbox's name, or its group.
    if kind is :blank_with_labels_around | :lone_checkbox { continue }

    block = Block { kind, style, number: 1 }
    (text, expected) = (drawn([checkbox]) + drawn([block]), checkbox.expected() + block.expected())
    expect (text, answered(question_file.write(Form(text)), expected).0) == (text, expected)
  }
}
