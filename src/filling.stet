// Puts answers into a form.
import unicode
import ./fitting { Misfit }
import ./picture { is_wall }
import ./questions { Question }
import ./sheet { Column, Sheet, Span }

pub data Rejected { question: Size, misfit: Misfit }

// Every answer that couldn't be put in.
pub data Rejections { all: List<Rejected> }

// Takes an answer for each question, which is empty if the question was skipped.
pub fn fill(blank: Sheet, questions: [Question], answers: [Text]) -> Sheet {
  require answers.size == questions.size

  // Nothing moves, and nothing changes outside the slots of the questions that were answered.
  claim if succeeds { result.is_shaped_like(blank) }
  claim if succeeds {
    every row: Int, column: Int {
      result.shows(row, column) == blank.shows(row, column) or any at in 0..questions.size {
        not answers[at].is_empty() and is_in(questions[at].space.slots, row, column)
      }
    }
  }

  // The form is only filled if every answer fits.
  claim if succeeds { fitting.fit never failed }

  var filled = blank, rejected = List<Rejected>()
  for at, question in questions {
    if answers[at].is_empty() { continue }

    contents = fitting.fit(question.space, answers[at]) catch misfit {
      rejected.push(Rejected { question: at, misfit })
      continue
    }

    write_slots(edit filled, question.space.slots, contents)
  }

  if not rejected.is_empty() { fail Rejections { all: rejected } }
  filled
}

pub spec fn is_in(slots: [Span], row: Int, column: Int) -> Bool {
  any slot in slots { slot.covers(row, column) }
}

fn write_slots(edit sheet: Sheet, slots: [Span], contents: [List<Column>]) {
  require contents.size == slots.size
  require every at in 0..slots.size { contents[at].size <= slots[at].width() }
  claim sheet.is_shaped_like(old sheet)
  claim every row: Int, column: Int {
    sheet.shows(row, column) == (old sheet).shows(row, column) or is_in(slots, row, column)
  }

  for at, slot in slots {
    has_margin = contents[at].size < slot.width() and is_crowded(sheet, slot)
    sheet.write(slot.row, slot.start + if has_margin { 1 } else { 0 }, contents[at])
  }
}

// Says whether an answer would run into what's before its slot, as in "Name:Ann".
fn is_crowded(sheet: Sheet, slot: Span) -> Bool {
  before = sheet.rows[slot.row].columns.get(slot.start - 1) else return false
  before.chars.any(char => char == ':' or unicode.is_letter(char) or is_wall(char))
}
