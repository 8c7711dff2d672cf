// Puts answers into a form.
import unicode
import ./fitting { Misfit }
import ./overlaps
import ./picture { is_dot, is_wall }
import ./questions { Question }
import ./sheet { Column, Sheet, Span }
import ./spaces { Space }

pub data Rejected { question: Size, misfit: Misfit }

// Every answer that couldn't be put in.
pub data Rejections { all: List<Rejected> }

// Takes an answer for each question, which is empty if the question was skipped.
pub fn fill(blank: Sheet, questions: [Question], answers: [Text]) -> Sheet {
  require answers.size == questions.size

  // No row is added or shortened, and one only grows as far as the last character written on it.
  claim if succeeds { result.is_grown_from(blank) and result.has_no_padding(blank) }

  // Nothing changes outside the slots of the questions that were answered, except that a tab which
  // reaches into one of them may become spaces.
  claim if succeeds {
    every row: Int, column: Int {
      result.shows(row, column) == blank.shows(row, column) or any at in 0..questions.size {
        not answers[at].is_empty()
          and (is_in(questions[at].space.slots, row, column)
            or (result.shows(row, column) == " "
              and is_in_tab_of(blank, questions[at].space.slots, row, column)))
      }
    }
  }

  // Each answer is in its own question's slots, whole, and nothing else is written there.
  claim if succeeds {
    any opened: Sheet {
      is_alike(opened, blank) and every at, question in questions {
        answers[at].is_empty() or is_answered(result, opened, question.space, answers[at])
      }
    }
  }

  // The form is only filled if every answer fits.
  claim if succeeds { fitting.fit never failed }

  // Otherwise, the answers that are reported are exactly those that don't fit.
  claim if fails Rejections(rejections) {
    not rejections.all.is_empty() and every at, question in questions {
      is_reported(rejections.all, at) == is_misfit(question.space, answers[at])
    }
  }

  if overlaps.exist(blank, questions) { panic("two answers would go in the same place") }

  contents = fit_all(questions, answers)

  // Two answers may be written on one tab, so all the tabs come first.
  var filled = blank
  for at, question in questions {
    invariant filled.is_grown_from(blank)
    invariant every row: Int, column: Int {
      filled.shows(row, column) == blank.shows(row, column)
        or (filled.shows(row, column) == " " and any done in 0..at {
          not answers[done].is_empty()
            and is_in_tab_of(blank, questions[done].space.slots, row, column)
        })
    }

    if not answers[at].is_empty() {
      open_tabs(edit filled, blank, question.space.slots, contents[at])
    }
  }

  spec opened = filled
  prove is_alike(opened, blank)
  for at, question in questions {
    invariant filled.is_grown_from(blank)
    invariant every row: Int, column: Int {
      filled.shows(row, column) == opened.shows(row, column) or any done in 0..at {
        not answers[done].is_empty() and is_in(questions[done].space.slots, row, column)
      }
    }

    invariant every done in 0..at {
      answers[done].is_empty() or are_held(filled, opened, questions[done].space, contents[done])
    }

    if not answers[at].is_empty() { write_slots(edit filled, question.space, contents[at]) }
  }

  filled.drop_padding(blank)
  prove every at, question in questions {
    answers[at].is_empty() or is_answered(filled, opened, question.space, answers[at])
  }

  filled
}

// Returns what to write in each slot of each question.
fn fit_all(questions: [Question], answers: [Text]) -> List<List<List<Column>>> {
  require answers.size == questions.size
  claim if succeeds {
    result.size == questions.size and every at, question in questions {
      answers[at].is_empty()
        or (fitting.fit(question.space, answers[at]) returns own and own == result[at])
    }
  }

  claim if succeeds { fitting.fit never failed }
  claim if fails Rejections(rejections) {
    not rejections.all.is_empty() and every at, question in questions {
      is_reported(rejections.all, at) == is_misfit(question.space, answers[at])
    }
  }

  var contents = List.filled(questions.size, List<List<Column>>()), rejected = List<Rejected>()
  for at, question in questions {
    if answers[at].is_empty() { continue }

    contents[at] = fitting.fit(question.space, answers[at]) catch misfit {
      rejected.push(Rejected { question: at, misfit })
      continue
    }
  }

  if not rejected.is_empty() { fail Rejections { all: rejected } }
  contents
}

// Turns each tab that's about to be written on into spaces, so that what follows it doesn't move.
// Only a slot that isn't drawn has any, and there an answer begins at the first column.
fn open_tabs(edit sheet: Sheet, blank: Sheet, slots: [Span], contents: [List<Column>]) {
  claim sheet.is_grown_from(old sheet)
  claim every row: Int, column: Int {
    sheet.shows(row, column) == (old sheet).shows(row, column)
      or (sheet.shows(row, column) == " " and is_in_tab_of(blank, slots, row, column))
  }

  for at, slot in slots {
    for column in slot.start..min(slot.start + contents[at].size, slot.end) {
      if blank.tab_at(slot.row, column) is some(tab) {
        sheet.write(tab.row, tab.start, List.filled(tab.width(), Text(" ")))
      }
    }
  }
}

pub spec fn is_in(slots: [Span], row: Int, column: Int) -> Bool {
  any slot in slots { slot.covers(row, column) }
}

// The tab that covers one column of a row covers the other too.
pub spec fn is_in_tab(blank: Sheet, row: Int, inside: Size, column: Int) -> Bool {
  0 <= row < blank.rows.size and blank.tab_at(row, inside) is some(tab) and tab.covers(row, column)
}

pub spec fn is_in_tab_of(blank: Sheet, slots: [Span], row: Int, column: Int) -> Bool {
  any slot in slots {
    slot.row == row and any inside in slot.start..slot.end { is_in_tab(blank, row, inside, column) }
  }
}

// The only difference is that some of the form's tabs may have become spaces.
pub spec fn is_alike(opened: Sheet, blank: Sheet) -> Bool {
  every row: Int, column: Int {
    opened.shows(row, column) == blank.shows(row, column)
      or (opened.shows(row, column) == " "
        and any inside: Size { is_in_tab(blank, row, inside, column) })
  }
}

pub spec fn is_misfit(space: Space, answer: Str) -> Bool {
  not answer.is_empty() and fitting.fit(space, answer) fails _
}

pub spec fn is_reported(rejected: [Rejected], at: Int) -> Bool {
  any report in rejected { report.question == at }
}

// The slots of a space hold what `fit` makes of an answer.
pub spec fn is_answered(filled: Sheet, blank: Sheet, space: Space, answer: Str) -> Bool {
  fitting.fit(space, answer) returns contents and are_held(filled, blank, space, contents)
}

pub spec fn are_held(filled: Sheet, blank: Sheet, space: Space, contents: [List<Column>]) -> Bool {
  contents.size == space.slots.size
    and every k, slot in space.slots { holds(filled, blank, space, slot, contents[k]) }
}

// A slot shows these columns, and is otherwise as it was drawn. They end at its last column if it's
// flush right, and otherwise begin at its first or its second. None of the slot's dots is left
// directly before them, where it would read as a decimal point.
pub spec fn holds(
  filled: Sheet,
  blank: Sheet,
  space: Space,
  slot: Span,
  columns: [Column],
) -> Bool {
  if space.is_flush_right(slot) {
    return columns.size <= slot.width()
      and holds_from(filled, blank, slot, columns, slot.end - columns.size)
  }

  holds_from(filled, blank, slot, columns, slot.start)
    or holds_from(filled, blank, slot, columns, slot.start + 1)
}

pub spec fn holds_from(
  filled: Sheet,
  blank: Sheet,
  slot: Span,
  columns: [Column],
  first: Int,
) -> Bool {
  first + columns.size <= slot.end and every column in slot.start..slot.end {
    filled.shows(slot.row, column)
      == if first <= column < first + columns.size {
        columns[column - first]
      } else if column == first - 1
          and not columns.is_empty()
          and (blank.shows(slot.row, column) == "." or blank.shows(slot.row, column) == "…") {
            " "
          } else {
            blank.shows(slot.row, column)
          }
  }
}

fn write_slots(edit sheet: Sheet, space: Space, contents: [List<Column>]) {
  require contents.size == space.slots.size
  require every at in 0..space.slots.size { contents[at].size <= space.slots[at].width() }
  claim sheet.is_grown_from(old sheet)
  claim every row: Int, column: Int {
    sheet.shows(row, column) == (old sheet).shows(row, column) or is_in(space.slots, row, column)
  }

  spec is_apart = every k, slot in space.slots {
    every other in space.slots[..k] { not slot.shares_a_column(other) }
  }

  claim if is_apart {
    every k, slot in space.slots { holds(sheet, old sheet, space, slot, contents[k]) }
  }

  for at, slot in space.slots {
    invariant every row: Int, column: Int {
      sheet.shows(row, column) == (old sheet).shows(row, column)
        or is_in(space.slots[..at], row, column)
    }

    invariant if is_apart {
      every k in 0..at { holds(sheet, old sheet, space, space.slots[k], contents[k]) }
    }

    write_slot(edit sheet, space, slot, contents[at])
  }
}

fn write_slot(edit sheet: Sheet, space: Space, slot: Span, columns: [Column]) {
  require columns.size <= slot.width()
  claim sheet.is_grown_from(old sheet) and holds(sheet, old sheet, space, slot, columns)
  claim every row: Int, column: Int {
    sheet.shows(row, column) == (old sheet).shows(row, column) or slot.covers(row, column)
  }

  spare = slot.width() - columns.size
  margin = if space.is_flush_right(slot) {
    spare
  } else if spare > 0 and is_crowded(sheet, slot) {
    1
  } else {
    0
  }

  first = slot.start + margin
  if margin > 0 and not columns.is_empty() and has_dot(sheet, slot.row, first - 1) {
    sheet.write(slot.row, first - 1, [" "])
  }

  sheet.write(slot.row, first, columns)
}

// Says whether an answer would run into what's before its slot, as in "Name:Ann" or "Line 15....".
fn is_crowded(sheet: Sheet, slot: Span) -> Bool {
  columns = sheet.rows[slot.row].columns
  before = columns.get(slot.start - 1) else return false
  if before.chars.any(char => char == ':' or unicode.is_letter(char) or is_wall(char)) {
    return true
  }

  // A wide digit is kept in the first of its columns.
  has_dot(sheet, slot.row, slot.start)
    and columns[..slot.start].last_where(column => not column.is_empty()) is some(last)
    and last.chars.any(char => unicode.is_digit(char) or is_dot(char))
}

fn has_dot(sheet: Sheet, row: Size, column: Size) -> Bool {
  sheet.rows[row].columns.get(column) is some("." | "…")
}
