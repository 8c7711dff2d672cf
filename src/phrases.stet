// Splits what's printed on a row into phrases, and judges a phrase by its wording.
import unicode
import ./picture {
  Picture, is_box_drawing, is_currency, is_dot, is_wall, is_white, is_word_char, void,
}
import ./sheet { Column, Sheet, Span }
import ./spaces { Mark }

pub data Phrase { span: Span, text: Text }

// A phrase ends at a mark, a line, a tab or two spaces. Punctuation by itself isn't a phrase, but a
// sign is if it names a checkbox or heads a column. `marks` has the marks of every row, and
// `label_ends` the phrases that are known to be the rest of the one before.
pub fn find(
  sheet: Sheet,
  picture: Picture,
  row: Size,
  marks: [List<Mark>],
  label_ends: Set<Span> = Set(),
) -> List<Phrase> {
  shapes = printed_shapes(picture, row, marks[row])
  runs = runs_of_words(shapes, row)
  are_headings = head_columns(picture, row, runs, marks)
  has_plus = [row - 1, row].any(near => has_plus_sign(picture, near))
  var phrases = List<Phrase>()
  for span in runs {
    text = readable(sheet.rows[row].columns[span.start..span.end])
    if (not are_headings or label_ends.has(span))
        and edit phrases.last() is some(last)
        and continues(last, Phrase { span, text }, shapes, marks[row], label_ends) {
      last.text.add(if text.starts_with(":") { text } else { " {text}" })
      last.span.end = span.end
    } else if text.chars.any(is_word_char)
        or (is_sign(text, has_plus)
          and (are_headings or names_a_checkbox(picture, span, marks[row]))) {
      phrases.push(Phrase { span, text })
    }
  }

  phrases
}

// Returns the row with walls in place of its marks, and with its rules and leaders rubbed out.
fn printed_shapes(picture: Picture, row: Size, marks: [Mark]) -> List<Char> {
  var shapes = List.filled_by(picture.rows[row].size, column => {
    if is_decoration(picture, row, column) { void } else { picture.at(row, column) }
  })

  for mark in marks {
    for column in mark.outline.start..mark.outline.end { shapes[column] = '|' }
  }

  shapes
}

fn is_decoration(picture: Picture, row: Size, column: Size) -> Bool {
  shape = picture.at(row, column)
  if is_box_drawing(shape) { return not is_wall(shape) }
  if shape == '+' {
    return [-1, 1].any(step => picture.at(row, column + step) is '-' | '=')
  }

  if is_dot(shape) {
    is_spaced = [-1, 1].any(step => {
      picture.at(row, column + step) == ' ' and is_dot(picture.at(row, column + 2 * step))
    })

    return is_spaced or is_in_run(picture, row, column, 4)
  }

  shape is '-' | '=' | '*' | '~' | '#'
    and is_in_run(picture, row, column, 2)
    and not [column - 1, column].any(start => is_typed_dash(picture, row, start))
}

// Two hyphens between words, as in "18--24" or "over 18 -- or not".
fn is_typed_dash(picture: Picture, row: Size, start: Int) -> Bool {
  gap = if picture.at(row, start - 1) == ' ' and picture.at(row, start + 2) == ' ' { 1 } else { 0 }
  [start, start + 1].all(column => picture.at(row, column) == '-')
    and [start - 1 - gap, start + 2 + gap].all(column => is_word_char(picture.at(row, column)))
}

// Says whether a column is among at least `length` of the same shape, side by side.
fn is_in_run(picture: Picture, row: Size, column: Size, length: Int) -> Bool {
  var run = 0
  for at in column - length + 1..column + length {
    run = if picture.at(row, at) == picture.at(row, column) { run + 1 } else { 0 }
    if run == length { return true }
  }

  false
}

fn runs_of_words(shapes: [Char], row: Size) -> List<Span> {
  var runs = List<Span>()
  for column, shape in shapes {
    if is_white(shape) or is_wall(shape) { continue }

    if edit runs.last() is some(run)
        and (run.end == column or (run.end + 1 == column and shapes[run.end] == ' ')) {
      run.end = column + 1
    } else {
      runs.push(Span { row, start: column, end: column + 1 })
    }
  }

  runs
}

// Text that means something without a letter or a digit. A dash only does as the opposite of a
// plus.
pub fn is_sign(text: Str, has_plus: Bool) -> Bool {
  if text == "-" { return has_plus }

  text.chars.any(char => {
    is_currency(char)
      or char is '+' | '−' | '±' | '%' | '#' | '\u{2600}'..='\u{27bf}' | '\u{1f300}'..='\u{1faff}'
  })
}

// The corner of a frame doesn't count.
fn has_plus_sign(picture: Picture, row: Int) -> Bool {
  shapes = picture.rows.get(row) else return false
  for column, shape in shapes {
    if shape == '+' and not is_decoration(picture, row, column) { return true }
  }

  false
}

// A sign that's just before a blank is its unit. One beside a box that has words for its name is
// only an ornament.
fn names_a_checkbox(picture: Picture, sign: Span, marks: [Mark]) -> Bool {
  at = marks.partition_point(mark => mark.outline.start < sign.end)
  if marks.get(at) is some(next) and next.outline.start <= sign.end + 1 {
    if next.space.kind is not :choices(_) { return false }

    are_names_after = is_word_char(picture.at(sign.row, marks[marks.size - 1].outline.end + 1))
    if marks.size > 1 and not are_names_after { return true }
  }

  marks.get(at - 1) is some(previous)
    and previous.space.kind is :choices(_)
    and sign.start <= previous.outline.end + 2
    and (marks.size > 1 or not is_word_char(picture.at(sign.row, sign.end + 2)))
}

// Says whether each of several spaces has a run to itself, over it or under it.
fn head_columns(picture: Picture, row: Size, runs: [Span], marks: [List<Mark>]) -> Bool {
  is_underlined = picture.rows.get(row + 1) is some(next) and not next.any(is_word_char)
  others: List<Int> = if is_underlined { [row - 1, row + 1, row + 2] } else { [row - 1, row + 1] }
  marks[row].is_empty()
    and others.any(
      other => marks.get(other) is some(spaces)
        and are_one_to_one(runs, spaces)
        and are_bare(picture, spaces)
    )
}

// Says whether there are no words between some spaces.
fn are_bare(picture: Picture, spaces: [Mark]) -> Bool {
  (first, last) = (spaces[0].outline, spaces[spaces.size - 1].outline)
  not picture.rows[first.row][first.start..last.start].any(is_word_char)
}

// The runs may begin with a heading for the rows' labels.
fn are_one_to_one(runs: [Span], spaces: [Mark]) -> Bool {
  if spaces.size < 2 or runs.size < spaces.size { return false }

  for at, run in runs.last_items(spaces.size) {
    overlaps = [at - 1, at, at + 1].map(near => spaces.get(near)?.outline.overlaps(run) == true)
    if overlaps != [false, true, false] { return false }
  }

  true
}

// Says whether a wide gap is only layout, as in "1.   Name" and "Name   :", or after a sentence.
fn continues(
  last: Phrase,
  next: Phrase,
  shapes: [Char],
  marks: [Mark],
  label_ends: Set<Span>,
) -> Bool {
  gap = shapes[last.span.end..next.span.start]
  if gap.any(is_wall) { return false }

  next.text.starts_with(":")
    or label_ends.has(next.span)
    or is_item_number(last.text)
    or (is_section_number(last.text) and not is_section_number(next.text))
    or (gap.size == 2 and is_sentence(last.text) and not is_first_name(next, marks))
}

// Says whether a phrase may be the name of the first of several checkboxes.
fn is_first_name(phrase: Phrase, marks: [Mark]) -> Bool {
  later = marks[marks.partition_point(mark => mark.outline.start < phrase.span.end)..]
  later.size > 1
    and later[0].space.kind is :choices(_)
    and not is_sentence(phrase.text)
    and not is_prompt(phrase.text)
}

// Leaves out what a terminal would act on, since the questions may be printed on one.
pub fn readable(columns: [Column]) -> Text {
  var text = ""
  for column in columns {
    for char in column.chars {
      if not char.is_unsafe_to_print() {
        text.push_char(if char.is_space() { ' ' } else { char })
      }
    }
  }

  unicode.trim(text)
}

// Returns what's printed in a table's cell. It's empty if that's only punctuation.
pub fn of_value(sheet: Sheet, cell: Span) -> Text {
  text = readable(
    sheet.rows[cell.row].columns[cell.start..cell.end].map(column => column.replace("\t", " "))
  )
  if text.chars.any(is_word_char) or is_sign(text, has_plus: false) {
    text.words().list().join(" ")
  } else {
    ""
  }
}

// Such as "1.", "12)" or "(b)".
pub fn is_item_number(text: Str) -> Bool {
  number = text.strip_suffix(".") else text.strip_suffix(")") else return false
  bare = number.trim_prefix("(")
  (bare.size == 1 and bare[0].is_letter()) or bare.to_u64() is not none
}

pub fn without_item_number(text: Str) -> Str {
  (first_word, rest) = text.cut(' ')
  if is_item_number(first_word) { rest else "" } else { text }
}

// Such as "Section 2:", "PART B" or "Part IV.".
pub fn is_section_number(text: Str) -> Bool {
  (word, some(rest)) = text.cut(' ') else return false
  number = rest.trim_suffix(":").trim_suffix(".")
  (word.equals_no_case_ascii("section") or word.equals_no_case_ascii("part"))
    and ((number.size == 1 and number[0].is_letter())
      or number.bytes.all(byte => byte is '0'..='9' | '.' | 'I' | 'V' | 'X'))
}

// Such as "3", "Q3" or "Question 3".
pub fn is_question_number(text: Str) -> Bool {
  is_section_number(text) or text.trim_end_chars(numerals).lower_ascii() is "" | "q" | "question"
}

const numerals = ascii_set("0123456789. ")

// Such as "Tick one".
pub fn is_instruction(text: Str) -> Bool {
  (verb, some(_)) = text.cut(' ') else return false
  verb.lower_ascii() is "tick" | "check" | "mark" | "select" | "choose" | "pick" | "please"
}

// Text that plainly asks for what comes after it.
pub fn is_prompt(text: Str) -> Bool {
  prompt_signs.any(end => text.trim_end_chars(after_prompt).ends_with(end))
}

pub fn ends_in_prompt_sign(text: Str) -> Bool { prompt_signs.any(sign => text.ends_with(sign)) }

pub fn without_prompt_sign(text: Str) -> Str {
  for sign in prompt_signs {
    if text.strip_suffix(sign) is some(words) { return words.trim_end() }
  }

  text
}

pub fn ends_in_colon(text: Str) -> Bool { text.ends_with(":") or text.ends_with("：") }

pub fn has_prompt_sign(text: Str) -> Bool { prompt_signs.any(sign => text.contains(sign)) }

const prompt_signs: List<Text> = [":", "?", "：", "？"]
const after_prompt = ascii_set(" $*(")

pub fn is_sentence(text: Str) -> Bool {
  count = text.words().count()
  count > 6 or (count > 2 and (text.ends_with(".") or text.ends_with("!")))
}

pub fn is_in_parentheses(text: Str) -> Bool { text.starts_with("(") and text.ends_with(")") }

pub fn is_in_capitals(text: Str) -> Bool {
  text.chars.filter(unicode.is_upper).size >= 3 and not text.chars.any(unicode.is_lower)
}

// Text that carries on from something before it, as "days" and ", agree that" do.
pub fn is_mid_sentence(text: Str) -> Bool {
  text.chars.first() is some(first) and (unicode.is_lower(first) or first is ',' | ';')
}
