const form_text = "Name: ________\nTown: ________\n"

// Reads the question file after these replacements.
fn read_after(edits: [(Str, Str)]) -> List<Text> {
  form = Form(form_text)
  var text = question_file.write(form)
  for (before, after) in edits { text = text.replace(before, after) }
  read(form, text)
}

test "an answer is what follows the colon, and the lines just under it" {
  expect read_after([]) == ["", ""]
  expect read_after([("Answer 1: ", "Answer 1:Ann: Lee  ")]) == ["Ann: Lee", ""]
  expect read_after([("Answer 2: ", "Answer 2:\n 1 High St\nRoom: 4")])
    == ["", "1 High St\nRoom: 4"]
  expect read_after([("Answer 1: \n\n", "Answer 1: Ann\n")]) == ["Ann", ""]
}

test "an editor may add a byte-order mark, change line endings and trim lines" {
  edits: List<(Str, Str)> = [("This form", "\u{feff}This form"), (" \n", "\n"), ("\n", "\r\n")]
  expect read_after(edits + [("Answer 2:", "Answer 2: Bath")]) == ["", "Bath"]
}

test "text that's typed anywhere else is reported" {
  expect read_after([("Answer 1: ", "Answer 1: Ann\n\nLee")]) fails Damaged {
    all: [:stray_text(9)],
  }

  expect read_after([("\n\nQuestion 2 of 2: Town", "\nQuestion 2 of 2: Town Bath")]) fails Damaged {
    all: [:stray_text(8)],
  }
}

test "an answer isn't lost by looking like one of the file's own lines" {
  expect read_after([("Answer 1: ", "Answer 1: Ann\nRoom: up to 8 characters.")]) fails Damaged {
    all: [:stray_text(11)],
  }
}

test "each question needs exactly one Answer line" {
  expect read_after([("Answer 2", "Answer 1")]) fails Damaged {
    all: [:repeated_answer(1), :missing_answer(2)],
  }

  expect read_after([("Answer 2", "Answer 3")]) fails Damaged {
    all: [:stray_text(11), :missing_answer(2)],
  }
}

test "answers to another form are refused" {
  other = question_file.write(Form("Town: ________\nName: ________\n"))
  expect read(Form(form_text), other) fails Damaged { all: [:other_form] }
  expect read(Form(form_text), form_text) fails Damaged { all: [:no_form_code] }
}
