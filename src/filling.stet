// Puts answers into a form.
import unicode
import ./fitting { Misfit }
import ./picture { is_wall }
import ./questions { Question }
import ./sheet { Column, Sheet, Span }

pub data Rejected { question: Size, misfit: Misfit }

// Every answer that couldn't be put in.
pub data Rejections { all: List<Rejected> }

// Takes an answer for each question, which is empty if the question was skipped.
pub fn fill(blank: Sheet, questions: [Question], answers: [Text]) -> Sheet {
  require answers.size == questions.size

  var filled = blank, rejected = List<Rejected>()
  for at, question in questions {
    if answers[at].is_empty() { continue }

    contents = fitting.fit(question.space, answers[at]) catch misfit {
      rejected.push(Rejected { question: at, misfit })
      continue
    }

    write_slots(edit filled, question.space.slots, contents)
  }

  if not rejected.is_empty() { fail Rejections { all: rejected } }
  filled
}

fn write_slots(edit sheet: Sheet, slots: [Span], contents: [List<Column>]) {
  for at, slot in slots {
    has_margin = contents[at].size < slot.width() and is_crowded(sheet, slot)
    sheet.write(slot.row, slot.start + if has_margin { 1 } else { 0 }, contents[at])
  }
}

// Says whether an answer would run into what's before its slot, as in "Name:Ann".
fn is_crowded(sheet: Sheet, slot: Span) -> Bool {
  before = sheet.rows[slot.row].columns.get(slot.start - 1) else return false
  before.chars.any(char => char == ':' or unicode.is_letter(char) or is_wall(char))
}
