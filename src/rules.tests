// Tries the rules in NOTES.md on forms that are made at random.
import random

import ./answers
import ./filling
import ./form { Form }
import ./question_file
import ./sheet { Sheet }

// Each w becomes a word that's nowhere else on the form.
const pieces: List<Text> = [
  "w",
  "w",
  "W",
  "W:",
  "W?",
  "W w w.",
  "(w)",
  "W NAME",
  "Part A",
  "Yes",
  "No",
  "1.",
  ", w",
  "# W",
  "_",
  "__",
  "____",
  "________",
  "......",
  ". . . .",
  "-----",
  "====",
  "_ _",
  "[_]",
  "[_][_]",
  "|_|_|",
  "[ ]",
  "[ ]",
  "( )",
  "[x]",
  "[]",
  "[    ]",
  "(___)",
  "☐",
  "|",
  "|",
  "| |",
  "|      |",
  "+---+",
  "/",
  "-",
  ".",
  ":",
  "$",
  "\t",
  "名",
  "\u{301}",
  "\u{c}",
  "\n",
  "\n",
  "\n",
  "\n",
  "\r\n",
  "\n\n",
]

// Returns a jumble, and the words in it. Rows are often repeated, so that things line up.
fn jumble(seed: u64) -> (Text, List<Text>) {
  var rng = random.new(seed), pattern = ""
  for _ in 0..rng.below(80) {
    if rng.below(12) == 0 and pattern.lines().last() is some(row) { pattern.add("\n{row}\n") }
    pattern.add(pieces[rng.below(pieces.size)] + " ".repeat(rng.below(3)))
  }

  var text = "", words = List<Text>()
  for char in pattern.chars {
    if char is 'w' | 'W' { words.push("{char}{(words.size).zero_pad(4)}") }
    text.add(if char is 'w' | 'W' { words[words.size - 1] } else { "{char}" })
  }

  (text, words)
}

fn for_each_jumble(seed: u32, check: fn(Text, List<Text>)) {
  for variation in 0..10 {
    (text, words) = jumble(u64(seed) * 10 + u64(variation))
    check(text, words)
  }
}

test "every word on a form is in its question file" (seed: u32) {
  for_each_jumble(seed, (text, words) => {
    questions = question_file.write(Form(text))
    expect (text, words.filter(word => not questions.contains(word))) == (text, [])
  })
}

test "slots hold nothing that's printed, and no two of them overlap" (seed: u32) {
  for_each_jumble(seed, (text, _) => {
    form = Form(text)
    var seen = Set<(Int, Int)>()
    for slot in form.questions().flat_map(question => question.space.slots) {
      for column in slot.start..slot.end {
        shown = form.sheet.rows[slot.row].columns[column]
        expect shown is " " | "_" | "." | "-" | "☐" | "x" | "[" | "]"
        expect not seen.has((slot.row, column))
        seen.add((slot.row, column))
      }
    }
  })
}

// Reads the Room line as its user would, and makes the longest answer that it allows, out of @s.
fn longest_answer(room: Str) -> Text {
  if room.contains("checkbox") {
    return if room.starts_with("one") { "yes" } else { "choice 2" }
  }

  var answer = ""
  for step in room.split_text(", ") {
    words = step.words().list()
    if words.find("to") is some(at) and words[at + 1].to_int() is some(length) {
      line_count = if step.contains(" line") { words[at - 4].to_int() } else { none }
      full = "@".repeat(length)
      answer.add(if line_count is some(count) { "{full} ".repeat(count) } else { full })
    }

    answer.add(typed_for(step))
  }

  answer
}

table typed_for(step: Str) -> Str {
  "a slash"               => "/"
  "a slash and 20"        => "/20"
  "a dash"                => "-"
  "a dot"                 => "."
  "a colon"               => ":"
  "a closing parenthesis" => ")"
  "a space"               => " "
  else                    => ""
}

test "the longest answers that the questions allow go in whole, and move nothing" (seed: u32) {
  for_each_jumble(seed, (text, _) => {
    form = Form(text)
    var completed = "", answer = ""
    for line in question_file.write(form).lines() {
      if line.strip_prefix("Room: ") is some(room) { answer = longest_answer(room) }
      completed.add(if line.starts_with("Answer ") { "{line}{answer}\n" } else { "{line}\n" })
    }

    filled = filling.fill(form.sheet, form.questions(), answers.read(form, completed)).text()
    expect filled.count("@") == completed.count("@")

    // Every answer here has one character for each column, so the two line up character by
    // character.
    var slots = Set<(Int, Int)>()
    for slot in form.questions().flat_map(question => question.space.slots) {
      for column in slot.start..slot.end { slots.add((slot.row, column)) }
    }

    expect filled.char_count() == text.char_count()
    for row, after in Sheet(filled).rows {
      before = form.sheet.rows[row]
      expect (after.lead, after.ending, after.columns.size)
        == (before.lead, before.ending, before.columns.size)
      for column, shown in after.columns {
        expect slots.has((row, column)) or shown == before.columns[column]
      }
    }
  })
}

type Side = before | after | above | below
type Width = Int where 8 <= it <= 20
type Rows = List<List<Width>> where it.size <= 5 and it.all(row => 1 <= row.size <= 3)

// Draws a form with all of its labels on one side. The blank that's labeled L begins with
// `answer(L)`.
fn drawn(rows: Rows, side: Side, is_spaced: Bool, answer: fn(Str) -> Text) -> Text {
  var lines = List<Text>()
  for row, widths in rows {
    var labels = "", blanks = ""
    for at, width in widths {
      label = "Field {row}{at}"
      blank = answer(label).pad_end(width, '_')
      labels.add(label.pad_end(width + 3))
      blanks.add(match side {
        :before => "{label} {blank}   "
        :after => "{blank} {label}   "
        :above | :below => "{blank}   "
      })
    }

    if side == :above { lines.push(labels) }
    lines.push(blanks)
    if side == :below { lines.push(labels) }
    if is_spaced { lines.push("") }
  }

  lines.join("\n")
}

test "each answer lands at the label that it was asked by" (
  rows: Rows,
  side: Side,
  is_spaced: Bool,
) {
  form = Form(drawn(rows, side, is_spaced, _ => ""))
  questions = form.questions()
  filled = filling.fill(form.sheet, questions, questions.map(question => question.label))
  expect filled.text() == drawn(rows, side, is_spaced, label => label)
}
