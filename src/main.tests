// Tests the command itself, by running the real main on a simulated machine. The tests of each
// layout are in that subject's file, and run the command through the `expect_` helpers here.
import server/scenarios { CommandResult, check_all_or_nothing, read_file, run_command, write_file }

const form_text = "Name: ________  Age: ___\r\n"

// Starts the machine with this text in the file called form.
fn with_form(form: Str, scene: fn()) {
  scenarios.run(main, autostart: false, files: [("form", form)], scene)
}

// Writes the form's questions to the file q, with these answers.
fn answer(typed: [Str]) {
  var text = run_command("ask form").stdout
  for at, answer in typed {
    text = text.replace("Answer {at + 1}: ", "Answer {at + 1}: {answer}")
  }

  write_file("q", text)
}

// Expects the question file to have these questions, and to end with this code.
pub fn expect_asked(form: Str, questions: Str, code: Str) {
  with_form(form, () => {
    expect run_command("ask form").stdout.cut_text("\n\n").1?.replace(": \n", ":\n")
      == "{questions}\n\nThat's the end of the form.\nForm code: {code}\n"
  })
}

pub fn expect_code(form: Str, code: Str) {
  with_form(form, () => {
    expect run_command("ask form").stdout.ends_with("Form code: {code}\n")
  })
}

pub fn expect_filled(form: Str, typed: [Str], filled: Str) {
  with_form(form, () => {
    answer(typed)
    outcome = run_command("fill form q")
    expect (outcome.exit_code, outcome.stdout) == (0, filled)
  })
}

pub fn expect_refused(form: Str, typed: [Str], message: Str) {
  with_form(form, () => {
    answer(typed)
    outcome = run_command("fill form q")
    expect (outcome.exit_code, outcome.stdout) == (1, "")
    expect outcome.stderr.lines()[1] == message
  })
}

pub fn expect_in_capitals(form: Str, typed: [Str], filled: Str) {
  with_form(form, () => {
    answer(typed)
    completed = read_file("q")
    outcome = run_command("fill --capitals form q")
    expect (outcome.exit_code, outcome.stdout) == (0, filled)
    expect run_command("fill form q -o out --capitals") == CommandResult { stderr: outcome.stderr }
    expect read_file("out") == filled and read_file("q") == completed
  })
}

fn refusal(message: Str) -> CommandResult {
  CommandResult { exit_code: 2, stderr: "formq: {message}\n" }
}

test "ask prints the questions, with the room for each answer" with scenarios {
  with_form(form_text, () => {
    stdout = """
      This form has 2 questions.
      Type each answer on its Answer line, after the colon. To skip a question, type nothing.
      Leave all the other lines as they are.

      Question 1 of 2: Name
      Room: up to 8 characters.
      Answer 1:{" "}

      Question 2 of 2: Age
      Room: up to 3 characters.
      Answer 2:{" "}

      That's the end of the form.
      {question_file.code_line(Form(form_text))}

      """

    expect run_command("ask form") == CommandResult { stdout }
    expect run_command("ask form -o q") == CommandResult { stderr: "Saved 2 questions in q.\n" }
    expect read_file("q") == stdout
  })
}

test "ask never replaces a file" with scenarios {
  with_form(form_text, () => {
    write_file("q", "my answers")
    name = each("q", "form")
    expect run_command("ask form -o {name}")
      == refusal("{name} already exists. Choose another name, or remove it first.")
    expect read_file("q") == "my answers" and read_file("form") == form_text
  })
}

test "ask says why it can't use a file" with scenarios {
  with_form(form_text, () => {
    write_file("letter", "Dear Ann,\n")
    write_file("latin", [0xe9, '_', '_', '_'])
    expect run_command("ask x") == refusal("\"x\": no such file or folder")
    expect run_command("ask letter") == refusal("found no blanks, boxes or checkboxes in letter.")
    expect run_command("ask latin")
      == refusal("latin isn't plain text in UTF-8. Save it that way, and try again.")
  })
}

test "fill prints or saves the form with its answers" with scenarios {
  with_form(form_text, () => {
    answer(["Ann Lee", "41"])
    expect run_command("fill form q") == CommandResult {
      stdout: "Name: Ann Lee_  Age: 41_\r\n",
      stderr: "Filled in 2 of 2 questions.\n",
    }

    answer(["", "41"])
    expect run_command("fill form q -o out")
      == CommandResult { stderr: "Filled in 1 of 2 questions. Skipped: 1.\n" }
    expect read_file("out") == "Name: ________  Age: 41_\r\n"
  })
}

test "fill reports every answer that won't fit, and writes nothing" with scenarios {
  with_form(form_text, () => {
    answer(["Annabel Lee", "4\u{7}"])
    stderr = """
      The form wasn't filled. The question file has 2 problems.
      Answer 1, to "Name": It doesn't fit. It takes 11 characters, and the room is up to 8 characters.
      Answer 2, to "Age": It has a character that can't be printed, U+0007.

      """

    expect run_command(each("fill form q", "fill form q -o out"))
      == CommandResult { exit_code: 1, stderr }
    expect read_file("out") is none
  })
}

test "fill refuses answers if the form has changed" with scenarios {
  with_form(form_text, () => {
    answer(["Ann", "41"])
    write_file("form", form_text.replace("Name", "Town"))
    stderr = """
      The form wasn't filled. The question file has 1 problem.
      These questions were made from another form, or the form has changed since.

      """

    expect run_command("fill form q") == CommandResult { exit_code: 1, stderr }
  })
}

test "fill never saves over the form or the answers" with scenarios {
  with_form(form_text, () => {
    answer(["Ann", "41"])
    completed = read_file("q")
    name = each("form", "./q")
    expect run_command("fill form q -o {name}")
      == refusal("{name} is the form or the question file. Choose another name.")
    expect read_file("form") == form_text and read_file("q") == completed
  })
}

test "whatever fails, a filled form is saved whole or not at all" with scenarios {
  with_form(form_text, () => {
    answer(["Ann", "41"])
    write_file("out", "an earlier attempt")
    check_all_or_nothing("fill form q -o out")
  })
}

test "a group of checkboxes is one question" with scenarios {
  with_form("Shift: [x] Day  [ ] Night\n", () => {
    expect run_command("ask form").stdout.contains("""
      Question 1 of 1: Shift
      Room: 2 checkboxes. Type the number or name of each one to tick, with commas between. That clears the others.
      Choice 1: Day (already ticked)
      Choice 2: Night
      Answer 1:
      """)

    answer(["night"])
    expect run_command("fill form q").stdout == "Shift: [ ] Day  [X] Night\n"
    answer(["evening"])
    expect run_command("fill form q").stderr
      .contains(`Answer 1, to "Shift": "evening" isn't a choice.`)
  })
}

test "fill says what's wrong with each kind of answer" with scenarios {
  (form, typed, reason) = each(
    ("A [_][_]", "山", "It has a character that's too wide for its box."),
    (
      "A __/__",
      "12",
      "It isn't in parts. The room is 2 parts, typed as up to 2 characters, a slash",
    ),
    ("A __/__", "1/234", "Part 2 doesn't fit. The room is 2 parts"),
    ("A ____\n  ____", "Annabel", "It doesn't fit without splitting a word. It takes 7 characters"),
    ("[ ] A", "maybe", "Type yes or no."),
    ("A: [ ] B  [ ] B", "b", `Several choices are called "b". Type a number, as in "choice 2".`),
  )

  with_form(form, () => {
    answer([typed])
    outcome = run_command("fill form q")
    expect outcome.exit_code == 1 and outcome.stdout == ""
    expect outcome.stderr.contains("\nAnswer 1, to \"A\": {reason}")
  })
}

test "fill says what's wrong with a question file that was damaged" with scenarios {
  (before, after, reason) = each(
    (
      "Form code",
      "",
      "This isn't a whole question file: its last line, the form code, is missing.",
    ),
    ("Answer 2", "Answer 1", `More than one line begins with "Answer 1:".`),
    ("Answer 2: ", "", `The line that begins with "Answer 2:" is missing.`),
    ("Room: up to 8", "Ann", "Line 6 was changed, or isn't part of an answer."),
  )

  with_form(form_text, () => {
    write_file("q", run_command("ask form").stdout.replace(before, after))
    outcome = run_command("fill form q")
    expect outcome.exit_code == 1 and outcome.stdout == ""
    expect outcome.stderr.lines()[1].starts_with(reason)
  })
}

test "answers on lines are written in capitals, but only when that's asked for" with scenarios {
  form = """
    Please complete in block capitals.

    Full name: ____________________
    E-mail: ________________________
    Phone: ____________
    Address: ________________
    _________________________

    """

  expect_code(form, "23fac5d6f6")

  typed = ["Ann O'Neil-Reid", "ann.reid@example.org", "", "Flat 2b, 14 Mill Lane, Leeds"]
  expect_in_capitals(form, typed, """
    Please complete in block capitals.

    Full name: ANN O'NEIL-REID_____
    E-mail: ANN.REID@EXAMPLE.ORG____
    Phone: ____________
    Address: FLAT 2B, 14 MILL
    LANE, LEEDS______________

    """)

  expect_filled(form, typed, """
    Please complete in block capitals.

    Full name: Ann O'Neil-Reid_____
    E-mail: ann.reid@example.org____
    Phone: ____________
    Address: Flat 2b, 14 Mill
    Lane, Leeds______________

    """)
}

test "an answer that's longer than its room is reported with --capitals too" with scenarios {
  with_form("Name: __________\nTown: ______\n", () => {
    expect run_command("ask form").stdout.ends_with("Form code: 7308ca90df\n")

    answer(["Ann", "Huddersfield"])
    stderr = """
      The form wasn't filled. The question file has 1 problem.
      Answer 2, to "Town": It doesn't fit. It takes 12 characters, and the room is up to 6 characters.

      """

    expect run_command(each("fill --capitals form q", "fill --capitals form q -o out"))
      == CommandResult { exit_code: 1, stderr }
    expect read_file("out") is none
  })
}

test "only fill takes --capitals" with scenarios {
  with_form(form_text, () => {
    expect run_command("fill --help").stdout.contains("--capitals")
    expect not run_command("ask --help").stdout.contains("--capitals")

    outcome = run_command("ask --capitals form")
    expect (outcome.exit_code, outcome.stdout) == (2, "")
    expect outcome.stderr.contains("capitals")
  })
}

test "fill names each letter that had no room for its capital, and no other" with scenarios {
  with_form("Name: ______\nDept: ______\nDose: ____\nShift: [ ] day  [ ] night\n", () => {
    answer(["Strauß", "ﬁﬁ ﬂat", "5 \u{b5}g", "day"])
    stderr = """
      Filled in 4 of 4 questions.
      Answer 2, to "Dept": "ﬁ" stays as typed, since there's no room for its capital.
      Answer 2, to "Dept": "ﬂ" stays as typed, since there's no room for its capital.

      """

    stdout = "Name: STRAUẞ\nDept: ﬁﬁ ﬂAT\nDose: 5 \u{b5}G\nShift: [X] day  [ ] night\n"
    expect run_command("fill --capitals form q") == CommandResult { stdout, stderr }
    expect run_command("fill form q").stderr == "Filled in 4 of 4 questions.\n"
  })
}

const examples = embed "../examples/"

fn example(name: Str) -> Text {
  (_, contents) = examples.first_where(file => file.0 == name) else panic("no such example")
  contents.utf8() else panic("an example isn't text")
}

// Takes the answers out of a question file.
fn unanswered(completed: Str) -> Text {
  completed.lines()
    .map(line => if line.starts_with("Answer ") { "{line.cut(':').0}: \n" } else { "{line}\n" })
    .join("")
}

test "the examples are asked and filled as their files show" with scenarios {
  name = each("shift", "leave", "expenses")
  completed = example("{name}.answers.txt")
  scenarios.run(
    main,
    autostart: false,
    files: [("form", example("{name}.txt")), ("q", completed)],
    () => {
      expect run_command("ask form") == CommandResult { stdout: unanswered(completed) }
      expect run_command("fill form q").stdout == example("{name}.filled.txt")
    },
  )
}
