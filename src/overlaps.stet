// Checks that no answer can be written over another.
import ./questions { Question }
import ./sheet { Sheet, Span }
import ./spaces

// The position of a question, and that of one of its slots.
type Owner = (Size, Size)

// For each column of each row.
type Owners = List<List<Owner>>

// No column of the form is in two slots, whether of one question or of two.
pub spec fn are_apart(questions: [Question]) -> Bool {
  every at, question in questions {
    every k, slot in question.space.slots {
      every other_at, other in questions {
        every other_k, other_slot in other.space.slots {
          (at == other_at and k == other_k) or not slot.shares_a_column(other_slot)
        }
      }
    }
  }
}

// Gives each column to the last slot that covers it, and then sees whether any slot has lost one.
pub fn exist(sheet: Sheet, questions: [Question]) -> Bool {
  claim result or are_apart(questions)

  owners = last_slots(sheet, questions)
  for at, question in questions {
    invariant every done in 0..at { owns_all(owners, questions[done].space.slots, done) }

    for k, slot in question.space.slots {
      invariant owns_all(owners, question.space.slots[..k], at)

      if owners[slot.row][slot.start..slot.end].any(owner => owner != (at, k)) { return true }
    }
  }

  false
}

spec fn owns_all(owners: Owners, slots: [Span], at: Int) -> Bool {
  every k, slot in slots {
    every row: Int, column: Int {
      if slot.covers(row, column) {
        owners.get(row) is some(line)
          and line.get(column) is some(owner)
          and owner.0 == at
          and owner.1 == k
      }
    }
  }
}

fn last_slots(sheet: Sheet, questions: [Question]) -> Owners {
  var owners: Owners = sheet.rows.map(row => List.filled(row.columns.size, (0, 0)))
  for at, question in questions {
    for k, slot in question.space.slots {
      owners[slot.row].grow_to(slot.end, (0, 0))
      for column in slot.start..slot.end { owners[slot.row][column] = (at, k) }
    }
  }

  owners
}

test "slots overlap if they share a column, and not if they only touch" {
  sheet = Sheet("______\n______")
  first = Span { row: 0, start: 0, end: 3 }
  (second, is_overlap) = each(
    (Span { row: 0, start: 2, end: 6 }, true),
    (Span { row: 0, start: 3, end: 6 }, false),
    (Span { row: 1, start: 0, end: 3 }, false),
  )

  two = [first, second].map(at => Question { at, label: "", space: spaces.line(at) })
  one = Question { ..two[0], space: spaces.Space { slots: [first, second], kind: :lines } }
  expect exist(sheet, two) == is_overlap and exist(sheet, [one]) == is_overlap
}
