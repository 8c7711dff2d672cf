// Tries the rules in NOTES.md on forms that are made at random.
import random

import ./answers
import ./capitals
import ./filling
import ./fitting
import ./form { Form }
import ./question_file
import ./sheet { Column, Row, Sheet, Span }

// Each w becomes a word that's nowhere else on the form.
const pieces: List<Text> = [
  "w",
  "w",
  "W",
  "W:",
  "W?",
  "W w w.",
  "(w)",
  "W NAME",
  "Part A",
  "Yes",
  "No",
  "Y / N",
  "W circle:",
  "Circle: w / w",
  "W? Yes / No",
  "1.",
  ", w",
  "# W",
  "_",
  "__",
  "____",
  "________",
  "......",
  ". . . .",
  "-----",
  "====",
  "_ _",
  "[_]",
  "[_][_]",
  "|_|_|",
  "[ ]",
  "[ ]",
  "( )",
  "[x]",
  "(x)",
  "[   ]",
  "[ x ]",
  "○",
  "●",
  "■",
  "(✓)",
  "[*]",
  "[]",
  "[    ]",
  "(___)",
  "☐",
  "|",
  "|",
  "| |",
  "|      |",
  "+---+",
  "/",
  "-",
  ".",
  ".00",
  ":",
  "$",
  "\t",
  "\t\t",
  "名",
  "\u{301}",
  "\u{c}",
  "\n",
  "\n",
  "\n",
  "\n",
  "\r\n",
  "\n\n",
]

// Returns a jumble, and the words in it. Rows are often repeated, so that things line up.
fn jumble(seed: u64) -> (Text, List<Text>) {
  var rng = random.new(seed), pattern = ""
  for _ in 0..rng.below(80) {
    if rng.below(12) == 0 and pattern.lines().last() is some(row) { pattern.add("\n{row}\n") }
    pattern.add(pieces[rng.below(pieces.size)] + " ".repeat(rng.below(3)))
  }

  var text = "", words = List<Text>()
  for char in pattern.chars {
    if char is 'w' | 'W' { words.push("{char}{(words.size).zero_pad(4)}") }
    text.add(if char is 'w' | 'W' { words[words.size - 1] } else { "{char}" })
  }

  (text, words)
}

fn for_each_jumble(seed: u32, check: fn(Text, List<Text>)) {
  for variation in 0..10 {
    (text, words) = jumble(u64(seed) * 10 + u64(variation))
    check(text, words)
  }
}

test "every word on a form is in its question file" (seed: u32) {
  for_each_jumble(seed, (text, words) => {
    questions = question_file.write(Form(text))
    expect (text, words.filter(word => not questions.contains(word))) == (text, [])
  })
}

// What's seen in each column of a row. All of a tab is spaces, and so is what's past the end.
fn seen_in(row: Row, width: Int) -> List<Column> {
  var seen = List<Column>(), is_in_tab = false
  for column in row.columns {
    is_in_tab = column == "\t" or (is_in_tab and column.is_empty())
    seen.push(if is_in_tab { " " } else { column })
  }

  seen.grow_to(width, " ")
  seen
}

test "slots hold nothing printed but the names to circle, and no two of them overlap" (seed: u32) {
  for_each_jumble(seed, (text, _) => {
    form = Form(text)
    var seen = Set<(Int, Int)>()
    for question in form.questions() {
      for at, slot in question.space.slots {
        shown = seen_in(form.sheet.rows[slot.row], slot.end)
        for column in slot.start..slot.end {
          if question.space.kind is :circles(choices) {
            is_side = column == slot.start or column == slot.end - 1
            written = choices[at].ticked[column - slot.start]
            expect if is_side {
              shown[column] == " "
            } else {
              written == form.sheet.rows[slot.row].columns[column]
            }
          } else {
            expect shown[column] is " " | "_" | "." | "-" | "☐" | "○" | "●" | "■" | "✓" | "*" | "x"
              | "[" | "]"
          }

          expect not seen.has((slot.row, column))
          seen.add((slot.row, column))
        }
      }
    }
  })
}

// Reads the Room line as its user would, and makes the longest answer that it allows, out of @s.
fn longest_answer(room: Str) -> Text {
  if room.contains("checkbox") or room.contains("circle") {
    return if room.starts_with("one") { "yes" } else { "choice 2" }
  }

  var answer = ""
  for step in room.split_text(", ") {
    words = step.words().list()
    if words.find("to") is some(at) and words[at + 1].to_int() is some(length) {
      line_count = if step.contains(" line") { words[at - 4].to_int() } else { none }
      full = "@".repeat(length)
      answer.add(if line_count is some(count) { "{full} ".repeat(count) } else { full })
    }

    answer.add(typed_for(step))
  }

  answer
}

table typed_for(step: Str) -> Str {
  "a slash"               => "/"
  "a slash and 20"        => "/20"
  "a dash"                => "-"
  "a dot"                 => "."
  "a colon"               => ":"
  "a closing parenthesis" => ")"
  "a space"               => " "
  else                    => ""
}

// Types something on each Answer line, given the question's position and its Room line.
fn completed_with(form: Form, typed: fn(Int, Str) -> Text) -> Text {
  var completed = "", answer = "", count = 0
  for line in question_file.write(form).lines() {
    if line.strip_prefix("Room: ") is some(room) {
      answer = typed(count, room)
      count += 1
    }

    completed.add(if line.starts_with("Answer ") { "{line}{answer}\n" } else { "{line}\n" })
  }

  completed
}

test "the longest answers that the questions allow go in whole, and move nothing" (seed: u32) {
  for_each_jumble(seed, (text, _) => {
    form = Form(text)
    completed = completed_with(form, (_, room) => longest_answer(room))
    filled = filling.fill(form.sheet, form.questions(), answers.read(form, completed)).text()
    expect filled.count("@") == completed.count("@")

    expect_unmoved(form, filled, form.questions().flat_map(question => question.space.slots))
  })
}

// Expects a filled form to differ only in these slots, and in the tabs that reach into them.
fn expect_unmoved(form: Form, filled: Str, slots: [Span]) {
  rows = Sheet(filled).rows
  expect rows.size == form.sheet.rows.size
  for row, after in rows {
    (before, own) = (form.sheet.rows[row], slots.filter(slot => slot.row == row))
    expect (after.lead, after.ending) == (before.lead, before.ending)
    expect after.columns.size == before.columns.size
      or (after.columns.size > before.columns.size and after.columns.last() != " ")

    seen = seen_in(before, after.columns.size)
    for column, shown in after.columns {
      if own.any(slot => slot.start <= column < slot.end) { continue }

      // A tab ends at the next multiple of 8.
      may_be_space = column >= before.columns.size
        or own.any(slot => slot.start / 8 <= column / 8 <= (slot.end - 1) / 8)
      expect shown == before.columns.get(column)
        or (may_be_space and shown == " " and seen[column] == " ")
    }
  }
}

test "a question that's skipped changes nothing, whichever others are answered" (seed: u32) {
  for_each_jumble(seed, (text, _) => {
    form = Form(text)
    questions = form.questions()
    expect filling.fill(form.sheet, questions, questions.map(_ => Text(""))).text() == text

    var rng = random.new(u64(seed)), slots = List<Span>()
    var typed = answers.read(form, completed_with(form, (_, room) => longest_answer(room)))
    for at, question in questions {
      if rng.below(2) == 0 { typed[at] = "" } else { slots.extend(question.space.slots) }
      if question.space.kind is :lines { typed[at].truncate(1 + rng.below(12)) }
    }

    expect_unmoved(form, filling.fill(form.sheet, questions, typed).text(), slots)
  })
}

type Side = before | after | above | below
type Width = Int where 8 <= it <= 20
type Rows = List<List<Width>> where it.size <= 5 and it.all(row => 1 <= row.size <= 3)

// Draws a form with all of its labels on one side. The blank that's labeled L begins with
// `answer(L)`.
fn drawn(rows: Rows, side: Side, is_spaced: Bool, answer: fn(Str) -> Text) -> Text {
  var lines = List<Text>()
  for row, widths in rows {
    var labels = "", blanks = ""
    for at, width in widths {
      label = "Field {row}{at}"
      blank = answer(label).pad_end(width, '_')
      labels.add(label.pad_end(width + 3))
      blanks.add(match side {
        :before => "{label} {blank}   "
        :after => "{blank} {label}   "
        :above | :below => "{blank}   "
      })
    }

    if side == :above { lines.push(labels) }
    lines.push(blanks)
    if side == :below { lines.push(labels) }
    if is_spaced { lines.push("") }
  }

  lines.join("\n")
}

test "each answer lands at the label that it was asked by" (
  rows: Rows,
  side: Side,
  is_spaced: Bool,
) {
  form = Form(drawn(rows, side, is_spaced, _ => ""))
  questions = form.questions()
  filled = filling.fill(form.sheet, questions, questions.map(question => question.label))
  expect filled.text() == drawn(rows, side, is_spaced, label => label)
}

test "a question states all of its room, and one character more is reported" (seed: u32) {
  for_each_jumble(seed, (text, _) => {
    form = Form(text)
    questions = form.questions()
    longest = answers.read(form, completed_with(form, (_, room) => longest_answer(room)))
    for at, question in questions {
      if question.space.kind is :choices(_) | :circles(_) { continue }

      expect fitting.fit(question.space, longest[at] + "@") fails _
    }
  })
}

type Word = plain | with_colon | number | wide | accented | like_a_room | like_a_choice

table spelling(word: Word) -> Str {
  :plain         => "Ann"
  :with_colon    => "c/o: Lee"
  :number        => "12"
  :wide          => "山田"
  :accented      => "Zoe\u{308}"
  :like_a_room   => "Room: 4"
  :like_a_choice => "Choice 1:"
}

type Typed = List<List<Word>> where 1 <= it.size <= 4

test "each answer is read back whole, as the answer to its own question" (
  seed: u32,
  typed: Typed,
  is_crlf: Bool,
) {
  // The first answer may have a line that's the same as one of these choices.
  form = Form("Name: ______\nScore: [ ] 0  [ ] 1\n\n" + jumble(seed).0)
  expected = List.filled_by(form.questions().size, at => {
    typed[at % typed.size].map(word => "{spelling(word)} {at}").join("\n")
  })

  completed =
    completed_with(form, (at, _) => expected[at]).replace("\n", if is_crlf { "\r\n" } else { "\n" })
  if repeats_a_later_line(question_file.write(form), expected) {
    expect answers.read(form, completed) fails answers.Damaged { all: [:stray_text(_), ..] }
  } else {
    expect answers.read(form, completed) == expected
  }
}

// Such an answer can't be told from the file's own text, so it has to be reported.
fn repeats_a_later_line(file: Str, typed: [Text]) -> Bool {
  for at, answer in typed {
    later = (file.cut_text("\nAnswer {at + 1}: ").1 else "").lines()
    if (answer.cut('\n').1 else "").lines().any(line => later.has(line)) { return true }
  }

  false
}

test "a form with any one character changed refuses the answers" (seed: u32, place: u16) {
  text = jumble(seed).0 + "\nName: ____"
  var changed = text.char_list()
  changed[place % changed.size] = '@'
  expect answers.read(
    Form(changed.map(char => "{char}").join("")),
    question_file.write(Form(text)),
  ) fails answers.Damaged { all: [:other_form] }
}

// No jumble has any of these letters. The answers fill their room, so there's none for SS.
test "capitals change the letters of the longest answers, and nothing else" (seed: u32) {
  for_each_jumble(seed, (text, _) => {
    form = Form(text)
    questions = form.questions()
    for (small, capital) in [("q", "Q"), ("я", "Я"), ("ß", "ẞ"), ("\u{b5}", "\u{b5}")] {
      completed = completed_with(form, (_, room) => longest_answer(room).replace("@", small))
      typed = answers.read(form, completed)
      expect filling.fill(form.sheet, questions, capitals.of_answers(questions, typed)).text()
        == filling.fill(form.sheet, questions, typed).text().replace(small, capital)
    }
  })
}
