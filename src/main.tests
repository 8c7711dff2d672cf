// These tests run the real main on a simulated machine.
import server/scenarios { CommandResult, check_all_or_nothing, read_file, run_command, write_file }

const form_text = "Name: ________  Age: ___\r\n"

fn with_form(scene: fn()) {
  scenarios.run(main, autostart: false, files: [("form", form_text)], scene)
}

fn refusal(message: Str) -> CommandResult {
  CommandResult { exit_code: 2, stderr: "formq: {message}\n" }
}

test "ask prints the questions, with the room for each answer" with scenarios {
  with_form(() => {
    stdout = """
      This form has 2 questions.
      Type each answer on its Answer line, after the colon. To skip a question, type nothing.
      Leave all the other lines as they are.

      Question 1 of 2: Name
      Room: up to 8 characters.
      Answer 1:{" "}

      Question 2 of 2: Age
      Room: up to 3 characters.
      Answer 2:{" "}

      That's the end of the form.
      {question_file.code_line(Form(form_text))}

      """

    expect run_command("ask form") == CommandResult { stdout }
    expect run_command("ask form -o q") == CommandResult { stderr: "Saved 2 questions in q.\n" }
    expect read_file("q") == stdout
  })
}

test "ask never replaces a file" with scenarios {
  with_form(() => {
    write_file("q", "my answers")
    name = each("q", "form")
    expect run_command("ask form -o {name}")
      == refusal("{name} already exists. Choose another name, or remove it first.")
    expect read_file("q") == "my answers" and read_file("form") == form_text
  })
}

test "ask says why it can't use a file" with scenarios {
  with_form(() => {
    write_file("letter", "Dear Ann,\n")
    write_file("latin", [0xe9, '_', '_', '_'])
    expect run_command("ask x") == refusal("\"x\": no such file or folder")
    expect run_command("ask letter") == refusal("found no blanks, boxes or checkboxes in letter.")
    expect run_command("ask latin")
      == refusal("latin isn't plain text in UTF-8. Save it that way, and try again.")
  })
}

// Writes the form's questions to the file q, with these answers.
fn answer(typed: [Str]) {
  var text = run_command("ask form").stdout
  for at, answer in typed {
    text = text.replace("Answer {at + 1}: ", "Answer {at + 1}: {answer}")
  }

  write_file("q", text)
}

test "fill prints or saves the form with its answers" with scenarios {
  with_form(() => {
    answer(["Ann Lee", "41"])
    expect run_command("fill form q") == CommandResult {
      stdout: "Name: Ann Lee_  Age: 41_\r\n",
      stderr: "Filled in 2 of 2 questions.\n",
    }

    answer(["", "41"])
    expect run_command("fill form q -o out")
      == CommandResult { stderr: "Filled in 1 of 2 questions. Skipped: 1.\n" }
    expect read_file("out") == "Name: ________  Age: 41_\r\n"
  })
}

test "fill reports every answer that won't fit, and writes nothing" with scenarios {
  with_form(() => {
    answer(["Annabel Lee", "4\u{7}"])
    stderr = """
      The form wasn't filled. The question file has 2 problems.
      Answer 1, to "Name": It doesn't fit. It takes 11 characters, and the room is up to 8 characters.
      Answer 2, to "Age": It has a character that can't be printed, U+0007.

      """

    expect run_command(each("fill form q", "fill form q -o out"))
      == CommandResult { exit_code: 1, stderr }
    expect read_file("out") is none
  })
}

test "fill refuses answers if the form has changed" with scenarios {
  with_form(() => {
    answer(["Ann", "41"])
    write_file("form", form_text.replace("Name", "Town"))
    stderr = """
      The form wasn't filled. The question file has 1 problem.
      These questions were made from another form, or the form has changed since.

      """

    expect run_command("fill form q") == CommandResult { exit_code: 1, stderr }
  })
}

test "fill never saves over the form or the answers" with scenarios {
  with_form(() => {
    answer(["Ann", "41"])
    completed = read_file("q")
    name = each("form", "./q")
    expect run_command("fill form q -o {name}")
      == refusal("{name} is the form or the question file. Choose another name.")
    expect read_file("form") == form_text and read_file("q") == completed
  })
}

test "whatever fails, a filled form is saved whole or not at all" with scenarios {
  with_form(() => {
    answer(["Ann", "41"])
    write_file("out", "an earlier attempt")
    check_all_or_nothing("fill form q -o out")
  })
}

test "a group of checkboxes is one question" with scenarios {
  with_form(() => {
    write_file("form", "Shift: [x] Day  [ ] Night\n")
    expect run_command("ask form").stdout.contains("""
      Question 1 of 1: Shift
      Room: 2 checkboxes. Type the number or name of each one to tick, with commas between. That clears the others.
      Choice 1: Day (already ticked)
      Choice 2: Night
      Answer 1:
      """)

    answer(["night"])
    expect run_command("fill form q").stdout == "Shift: [ ] Day  [X] Night\n"
    answer(["evening"])
    expect run_command("fill form q").stderr
      .contains(`Answer 1, to "Shift": "evening" isn't a choice.`)
  })
}

test "a box on the left of its question is ticked in the column that was picked" with scenarios {
  with_form(() => {
    write_file(
      "form",
      "Yes   No\n[ ]   [ ]   Do you have asthma?\n[ ]   [ ]   Do you have diabetes?\n",
    )
    expect run_command("ask form").stdout.ends_with("Form code: a28a684d46\n")

    answer(["yes", "no"])
    expect run_command("fill form q").stdout
      == "Yes   No\n[X]   [ ]   Do you have asthma?\n[ ]   [X]   Do you have diabetes?\n"
  })
}

test "each blank's checkboxes are answered by themselves" with scenarios {
  with_form(() => {
    write_file("form", "Start time: ______  [ ] AM  [ ] PM\nEnd time:   ______  [ ] AM  [ ] PM\n")
    expect run_command("ask form").stdout.ends_with("Form code: 1cc76514f4\n")

    answer(["9:00", "am", "5:30", "pm"])
    expect run_command("fill form q").stdout
      == "Start time: 9:00__  [X] AM  [ ] PM\nEnd time:   5:30__  [ ] AM  [X] PM\n"
  })
}

const examples = embed "../examples/"

fn example(name: Str) -> Text {
  (_, contents) = examples.first_where(file => file.0 == name) else panic("no such example")
  contents.utf8() else panic("an example isn't text")
}

// Takes the answers out of a question file.
fn unanswered(completed: Str) -> Text {
  completed.lines()
    .map(line => if line.starts_with("Answer ") { "{line.cut(':').0}: \n" } else { "{line}\n" })
    .join("")
}

test "the examples are asked and filled as their files show" with scenarios {
  name = each("leave", "expenses")
  completed = example("{name}.answers.txt")
  scenarios.run(
    main,
    autostart: false,
    files: [("form", example("{name}.txt")), ("q", completed)],
    () => {
      expect run_command("ask form") == CommandResult { stdout: unanswered(completed) }
      expect run_command("fill form q").stdout == example("{name}.filled.txt")
    },
  )
}

test "fill says what's wrong with each kind of answer" with scenarios {
  (form, typed, reason) = each(
    ("A [_][_]", "山", "It has a character that's too wide for its box."),
    (
      "A __/__",
      "12",
      "It isn't in parts. The room is 2 parts, typed as up to 2 characters, a slash",
    ),
    ("A __/__", "1/234", "Part 2 doesn't fit. The room is 2 parts"),
    ("A ____\n  ____", "Annabel", "It doesn't fit without splitting a word. It takes 7 characters"),
    ("[ ] A", "maybe", "Type yes or no."),
    ("A: [ ] B  [ ] B", "b", `Several choices are called "b". Type a number, as in "choice 2".`),
  )

  with_form(() => {
    write_file("form", form)
    answer([typed])
    outcome = run_command("fill form q")
    expect outcome.exit_code == 1 and outcome.stdout == ""
    expect outcome.stderr.contains("\nAnswer 1, to \"A\": {reason}")
  })
}

test "fill says what's wrong with a question file that was damaged" with scenarios {
  (before, after, reason) = each(
    (
      "Form code",
      "",
      "This isn't a whole question file: its last line, the form code, is missing.",
    ),
    ("Answer 2", "Answer 1", `More than one line begins with "Answer 1:".`),
    ("Answer 2: ", "", `The line that begins with "Answer 2:" is missing.`),
    ("Room: up to 8", "Ann", "Line 6 was changed, or isn't part of an answer."),
  )

  with_form(() => {
    write_file("q", run_command("ask form").stdout.replace(before, after))
    outcome = run_command("fill form q")
    expect outcome.exit_code == 1 and outcome.stdout == ""
    expect outcome.stderr.lines()[1].starts_with(reason)
  })
}

// Expects the question file to have these questions, and to end with this code.
fn expect_asked(questions: Str, code: Str) {
  expect run_command("ask form").stdout.cut_text("\n\n").1?.replace(": \n", ":\n")
    == "{questions}\n\nThat's the end of the form.\nForm code: {code}\n"
}

fn expect_filled(typed: [Str], filled: Str) {
  answer(typed)
  outcome = run_command("fill form q")
  expect (outcome.exit_code, outcome.stdout) == (0, filled)
}

fn expect_refused(typed: [Str], message: Str) {
  answer(typed)
  outcome = run_command("fill form q")
  expect (outcome.exit_code, outcome.stdout) == (1, "")
  expect outcome.stderr.lines()[1] == message
}

test "a number that begins another choice's name isn't taken for a position" with scenarios {
  with_form(() => {
    write_file(
      "form",
      """
        Rating: ( ) 5 Excellent  ( ) 4 Good  ( ) 3 Fair  ( ) 2 Weak  ( ) 1 Poor

        Dependants: [ ] None  [ ] 1 child  [ ] 2 children

        Priority: [ ] 1 Low  [ ] 2 Normal  [ ] 3 High

        Notice: [ ] 10 days  [ ] 20 days

        """,
    )

    expect_refused(
      ["5"],
      `Answer 1, to "Rating": "5" isn't a choice. There are 5 checkboxes. `
        + "Type the name of each one to tick, with commas between.",
    )

    questions = """
      Question 1 of 4: Rating
      Room: 5 checkboxes. Type the name of each one to tick, with commas between.
      Choice 1: 5 Excellent
      Choice 2: 4 Good
      Choice 3: 3 Fair
      Choice 4: 2 Weak
      Choice 5: 1 Poor
      Answer 1:

      Question 2 of 4: Dependants
      Room: 3 checkboxes. Type the name of each one to tick, with commas between.
      Choice 1: None
      Choice 2: 1 child
      Choice 3: 2 children
      Answer 2:

      Question 3 of 4: Priority
      Room: 3 checkboxes. Type the number or name of each one to tick, with commas between.
      Choice 1: 1 Low
      Choice 2: 2 Normal
      Choice 3: 3 High
      Answer 3:

      Question 4 of 4: Notice
      Room: 2 checkboxes. Type the number or name of each one to tick, with commas between.
      Choice 1: 10 days
      Choice 2: 20 days
      Answer 4:
      """

    expect_asked(questions, code: "691165b885")
    expect_filled(["5 excellent", "choice 3", "2", "2"], """
      Rating: (X) 5 Excellent  ( ) 4 Good  ( ) 3 Fair  ( ) 2 Weak  ( ) 1 Poor

      Dependants: [ ] None  [ ] 1 child  [X] 2 children

      Priority: [ ] 1 Low  [X] 2 Normal  [ ] 3 High

      Notice: [ ] 10 days  [X] 20 days

      """)
  })
}

test "a box whose name could be on either side is asked with both" with scenarios {
  with_form(() => {
    site = "Site: [ ] Leeds [ ] Other ________\n"
    write_file("form", "Which shift?\nDay [ ] Night [ ] Other ________\n\n{site}")
    expect_refused(
      ["Night"],
      `Answer 1, to "Which shift?": "Night" isn't a choice. There are 2 checkboxes. `
        + "Type the number of each one to tick, with commas between.",
    )

    questions = """
      Question 1 of 4: Which shift?
      Room: 2 checkboxes. Type the number of each one to tick, with commas between.
      Choice 1: Either "Day" (before the box) or "Night" (after the box)
      Choice 2: Either "Night" (before the box) or "Other" (after the box)
      Answer 1:

      Question 2 of 4: Other
      Room: up to 8 characters.
      Answer 2:

      Question 3 of 4: Site
      Room: 2 checkboxes. Type the number or name of each one to tick, with commas between.
      Choice 1: Leeds
      Choice 2: Other
      Answer 3:

      Question 4 of 4: Site, Other
      Room: up to 8 characters.
      Answer 4:
      """

    expect_asked(questions, code: "d5f83f6d82")
    expect_filled(
      ["2", "", "leeds"],
      "Which shift?\nDay [ ] Night [X] Other ________\n\nSite: [X] Leeds [ ] Other ________\n",
    )
  })
}

test "a tick that the form came with is offered, and is cleared by another choice" with scenarios {
  with_form(() => {
    write_file(
      "form",
      """
        Contract: (X) Full time  ( ) Part time  ( ) Casual

        Site: [   ] Leeds  [ X ] York

        Paid by:
        ● Transfer
        ○ Cheque

        Mark one (X): ( ) Tea  ( ) Coffee

        """,
    )

    expect_filled(["part time", "1", "cheque", "tea"], """
      Contract: ( ) Full time  (X) Part time  ( ) Casual

      Site: [ X ] Leeds  [   ] York

      Paid by:
      ○ Transfer
      ● Cheque

      Mark one (X): (X) Tea  ( ) Coffee

      """)

    how = "Type the number or name of each one to tick, with commas between."
    questions = """
      Question 1 of 4: Contract
      Room: 3 checkboxes. {how} That clears the others.
      Choice 1: Full time (already ticked)
      Choice 2: Part time
      Choice 3: Casual
      Answer 1:

      Question 2 of 4: Site
      Room: 2 checkboxes. {how} That clears the others.
      Choice 1: Leeds
      Choice 2: York (already ticked)
      Answer 2:

      Question 3 of 4: Paid by
      Room: 2 checkboxes. {how} That clears the others.
      Choice 1: Transfer (already ticked)
      Choice 2: Cheque
      Answer 3:

      Question 4 of 4: Mark one (X)
      Room: 2 checkboxes. {how}
      Choice 1: Tea
      Choice 2: Coffee
      Answer 4:
      """

    expect_asked(questions, code: "09dd09754f")
  })
}

test "an amount is written up against its decimal point" with scenarios {
  with_form(() => {
    write_file(
      "form",
      "Fare: $________.__\n\nHotel: $[_][_][_][_].[_][_]\n\nAdvance: $______.00\n\nDate: __.__.____\n",
    )

    expect_filled(
      ["12.50", "98.5", "200", "7.1.2027"],
      "Fare: $______12.50\n\nHotel: $[_][_][9][8].[5][_]\n\nAdvance: $___200.00\n\nDate: 7_.1_.2027\n",
    )

    questions = """
      Question 1 of 4: Fare: $
      Room: 2 parts, typed as up to 8 characters, a dot, up to 2 characters.
      Answer 1:

      Question 2 of 4: Hotel: $
      Room: 2 parts, typed as up to 4 characters, a dot, up to 2 characters.
      Answer 2:

      Question 3 of 4: Advance: $ (.00)
      Room: up to 6 characters.
      Answer 3:

      Question 4 of 4: Date
      Room: 3 parts, typed as up to 2 characters, a dot, up to 2 characters, a dot, up to 4 characters.
      Answer 4:
      """

    expect_asked(questions, code: "9198f25d43")
  })
}

test "a small space after a label takes text" with scenarios {
  with_form(() => {
    write_file(
      "form",
      """
        First name: __________  MI: [_]  Last name: __________

        Age: [   ]  Grade: _

        Approved: [ ]

        Shift: [_] Day  [_] Night

        """,
    )

    expect_filled(["Ana", "N", "Silva", "42", "B", "yes", "night"], """
      First name: Ana_______  MI: [N]  Last name: Silva_____

      Age: [42 ]  Grade: B

      Approved: [X]

      Shift: [_] Day  [X] Night

      """)

    questions = """
      Question 1 of 7: First name
      Room: up to 10 characters.
      Answer 1:

      Question 2 of 7: MI
      Room: up to 1 character.
      Answer 2:

      Question 3 of 7: Last name
      Room: up to 10 characters.
      Answer 3:

      Question 4 of 7: Age
      Room: up to 3 characters.
      Answer 4:

      Question 5 of 7: Grade
      Room: up to 1 character.
      Answer 5:

      Question 6 of 7: Approved
      Room: one checkbox. Type yes or no.
      Answer 6:

      Question 7 of 7: Shift
      Room: 2 checkboxes. Type the number or name of each one to tick, with commas between.
      Choice 1: Day
      Choice 2: Night
      Answer 7:
      """

    expect_asked(questions, code: "75c180795e")
  })
}

test "a form with nothing drawn is asked and filled" with scenarios {
  with_form(() => {
    form = """
      TRAINING REQUEST

      Name:
      Department:
      Dates:                    Cost:

      Is your manager aware?  Y / N

      Travel (circle one):  Car   Train   Air

      Why do you need this course?



      Signature:                Date:

      """

    write_file("form", form)
    expect_refused(
      ["Ann Lee", "", "13 to 15 March 2027", "$450"],
      `Answer 3, to "Dates": It doesn't fit. It takes 19 characters, `
        + "and the room is up to 17 characters.",
    )

    questions = """
      Section: TRAINING REQUEST

      Question 1 of 9: Name
      Room: up to 74 characters.
      Answer 1:

      Question 2 of 9: Department
      Room: up to 68 characters.
      Answer 2:

      Question 3 of 9: Dates
      Room: up to 17 characters.
      Answer 3:

      Question 4 of 9: Cost
      Room: up to 48 characters.
      Answer 4:

      Question 5 of 9: Is your manager aware?
      Room: 2 choices. Type the number or name of each one to circle, with commas between.
      Choice 1: Y
      Choice 2: N
      Answer 5:

      Question 6 of 9: Travel (circle one)
      Room: 3 choices. Type the number or name of each one to circle, with commas between.
      Choice 1: Car
      Choice 2: Train
      Choice 3: Air
      Answer 6:

      Question 7 of 9: Why do you need this course?
      Room: 1 line of up to 51 characters, then 2 lines of up to 80 characters.
      Answer 7:

      Question 8 of 9: Signature
      Room: up to 13 characters.
      Answer 8:

      Question 9 of 9: Date
      Room: up to 48 characters.
      Answer 9:
      """

    expect_asked(questions, code: "46ff611e7b")
    filled = """
      TRAINING REQUEST

      Name: Ann Lee
      Department:
      Dates: 3 to 5 March 2027  Cost: $450

      Is your manager aware? (Y)/ N

      Travel (circle one):  Car   Train  (Air)

      Why do you need this course? Our team moves to the new payroll system in April,
      and I will be the one who trains the others.


      Signature: A. Lee         Date: 7 Jan 2027

      """

    expect_filled(
      [
        "Ann Lee",
        "",
        "3 to 5 March 2027",
        "$450",
        "y",
        "3",
        "Our team moves to the new payroll system in April, and I will be the one who trains the others.",
        "A. Lee",
        "7 Jan 2027",
      ],
      filled,
    )
  })
}

test "open labels are asked among the spaces that are drawn" with scenarios {
  with_form(() => {
    form = """
      Job details:

      Reason:  [ ] Sick  [ ] Other:

      Notes:
      ______________________________

      Title: ____________  Grade:

      Comments:


      Signed: ______________

      Return this form to:
          Payroll, Room 12.

      """

    write_file("form", form)
    questions = """
      Section: Job details

      Question 1 of 7: Reason
      Room: 2 checkboxes. Type the number or name of each one to tick, with commas between.
      Choice 1: Sick
      Choice 2: Other
      Answer 1:

      Question 2 of 7: Reason, Other
      Room: up to 50 characters.
      Answer 2:

      Question 3 of 7: Notes
      Room: up to 30 characters.
      Answer 3:

      Question 4 of 7: Title
      Room: up to 12 characters.
      Answer 4:

      Question 5 of 7: Grade
      Room: up to 52 characters.
      Answer 5:

      Question 6 of 7: Comments
      Room: up to 70 characters.
      Answer 6:

      Question 7 of 7: Signed
      Room: up to 14 characters.
      Answer 7:

      Note: Return this form to: Payroll, Room 12.
      """

    expect_asked(questions, code: "8e8cf60793")
    filled = """
      Job details:

      Reason:  [ ] Sick  [X] Other: Jury duty

      Notes:
      ______________________________

      Title: Clerk_______  Grade: 4

      Comments: Back on Monday


      Signed: A. Lee________

      Return this form to:
          Payroll, Room 12.

      """

    expect_filled(["other", "Jury duty", "", "Clerk", "4", "Back on Monday", "A. Lee"], filled)
  })
}

test "words are circled by their names or their numbers" with scenarios {
  with_form(() => {
    form = """
      Rating (circle one):  5  4  3  2  1

      Days (circle all that apply): Mon / Tue / Wed

      Driver?  Yes / No / N/A

      Insured?  Yes / No   Policy: ________

      """

    write_file("form", form.replace("\n", "\r\n"))
    questions = """
      Question 1 of 5: Rating (circle one)
      Room: 5 choices. Type the name of each one to circle, with commas between.
      Choice 1: 5
      Choice 2: 4
      Choice 3: 3
      Choice 4: 2
      Choice 5: 1
      Answer 1:

      Question 2 of 5: Days (circle all that apply)
      Room: 3 choices. Type the number or name of each one to circle, with commas between.
      Choice 1: Mon
      Choice 2: Tue
      Choice 3: Wed
      Answer 2:

      Question 3 of 5: Driver?
      Room: 3 choices. Type the number or name of each one to circle, with commas between.
      Choice 1: Yes
      Choice 2: No
      Choice 3: N/A
      Answer 3:

      Question 4 of 5: Insured?
      Room: 2 choices. Type the number or name of each one to circle, with commas between.
      Choice 1: Yes
      Choice 2: No
      Answer 4:

      Question 5 of 5: Policy
      Room: up to 8 characters.
      Answer 5:
      """

    expect_asked(questions, code: "2a52a673c0")
    filled = """
      Rating (circle one): (5) 4  3  2  1

      Days (circle all that apply):(Mon)/ Tue /(Wed)

      Driver?  Yes / No / N/A

      Insured?  Yes /(No)  Policy: ________

      """

    expect_filled(["5", "mon, 3", "none", "no", ""], filled.replace("\n", "\r\n"))
  })
}

test "a label with no room, or a list that's been circled, stays a note" with scenarios {
  with_form(() => {
    form = """
      Do you smoke? (Y/N)

      If you have worked for this company before, in which year did you leave?

      Room:   Floor:

      Are you a first aider? (Y)/ N

      """

    write_file("form", form)
    questions = """
      Question 1 of 3: Do you smoke? (Y/N)
      Room: up to 60 characters.
      Answer 1:

      Question 2 of 3: If you have worked for this company before, in which year did you leave?
      Room: up to 20 characters.
      Answer 2:

      Note: Room:

      Question 3 of 3: Floor
      Room: up to 65 characters.
      Answer 3:

      Note: Are you a first aider? (Y)/ N
      """

    expect_asked(questions, code: "fa11eaf607")
  })
}

test "labels over a row of checkboxes that has its own label are open" with scenarios {
  with_form(() => {
    form = """
      Name:                      Staff no:
      Dept:                      Phone:

      Leave type:  [ ] Annual  [ ] Sick  [ ] Unpaid  [ ] Other

      """

    write_file("form", form)
    questions = """
      Question 1 of 5: Name
      Room: up to 19 characters.
      Answer 1:

      Question 2 of 5: Staff no
      Room: up to 43 characters.
      Answer 2:

      Question 3 of 5: Dept
      Room: up to 19 characters.
      Answer 3:

      Question 4 of 5: Phone
      Room: up to 46 characters.
      Answer 4:

      Question 5 of 5: Leave type
      Room: 4 checkboxes. Type the number or name of each one to tick, with commas between.
      Choice 1: Annual
      Choice 2: Sick
      Choice 3: Unpaid
      Choice 4: Other
      Answer 5:
      """

    expect_asked(questions, code: "d45f72abd0")
    filled = """
      Name: Ann Lee              Staff no: 4412
      Dept: Accounts             Phone: 555 0101

      Leave type:  [ ] Annual  [X] Sick  [ ] Unpaid  [ ] Other

      """

    expect_filled(["Ann Lee", "4412", "Accounts", "555 0101", "sick"], filled)
  })
}

test "a question is asked by its words, however far away its Y/N is" with scenarios {
  with_form(() => {
    form = """
      Do you smoke?                    Y/N
      Do you wear glasses?             Y/N
      Do you swim?  Yes/No
      Do you drive?  (Y/N) ___

      """

    write_file("form", form)
    questions = """
      Question 1 of 4: Do you smoke? Y/N
      Room: up to 43 characters.
      Answer 1:

      Question 2 of 4: Do you wear glasses? Y/N
      Room: up to 43 characters.
      Answer 2:

      Question 3 of 4: Do you swim? Yes/No
      Room: up to 59 characters.
      Answer 3:

      Question 4 of 4: Do you drive? (Y/N)
      Room: up to 3 characters.
      Answer 4:
      """

    expect_asked(questions, code: "a8c9be4756")
  })
}

test "a table keeps its headings when an open label is beside them" with scenarios {
  with_form(() => {
    form = """
      Day:             Morning:           Evening:

      Monday           ________           ________
      Tuesday          ________           ________

      """

    write_file("form", form)
    questions = """
      Question 1 of 5: Day
      Room: up to 10 characters.
      Answer 1:

      Question 2 of 5: Monday, Morning
      Room: up to 8 characters.
      Answer 2:

      Question 3 of 5: Monday, Evening
      Room: up to 8 characters.
      Answer 3:

      Question 4 of 5: Tuesday, Morning
      Room: up to 8 characters.
      Answer 4:

      Question 5 of 5: Tuesday, Evening
      Room: up to 8 characters.
      Answer 5:
      """

    expect_asked(questions, code: "63f38151ad")
  })
}

test "a Y/N question is asked when a follow-up is indented under it" with scenarios {
  with_form(() => {
    form = """
      HEALTH

      1. Do you smoke? Y/N
         If yes, how many a day? ______

      2. Do you take any medicine? Y/N
         If yes, which? ______________________

      """

    write_file("form", form)
    questions = """
      Section: HEALTH

      Question 1 of 4: 1. Do you smoke? Y/N
      Room: up to 59 characters.
      Answer 1:

      Question 2 of 4: If yes, how many a day?
      Room: up to 6 characters.
      Answer 2:

      Question 3 of 4: 2. Do you take any medicine? Y/N
      Room: up to 47 characters.
      Answer 3:

      Question 4 of 4: If yes, which?
      Room: up to 22 characters.
      Answer 4:
      """

    expect_asked(questions, code: "99b92ef4d7")
    filled = """
      HEALTH

      1. Do you smoke? Y/N N
         If yes, how many a day? ______

      2. Do you take any medicine? Y/N Y
         If yes, which? Insulin_______________

      """

    expect_filled(["N", "", "Y", "Insulin"], filled)
  })
}

test "a Y/N question is asked when a blank or a checkbox comes next" with scenarios {
  with_form(() => {
    form = """
      Name: __________

      Do you have a car? Y/N
      If yes, registration: __________

      Is it insured? Yes/No

      Fuel: [ ] Petrol  [ ] Diesel

      May we phone you?     Y/N
      [ ] I agree to the rules

      """

    write_file("form", form)
    questions = """
      Question 1 of 7: Name
      Room: up to 10 characters.
      Answer 1:

      Question 2 of 7: Do you have a car? Y/N
      Room: up to 57 characters.
      Answer 2:

      Question 3 of 7: If yes, registration
      Room: up to 10 characters.
      Answer 3:

      Question 4 of 7: Is it insured? Yes/No
      Room: up to 58 characters.
      Answer 4:

      Question 5 of 7: Fuel
      Room: 2 checkboxes. Type the number or name of each one to tick, with commas between.
      Choice 1: Petrol
      Choice 2: Diesel
      Answer 5:

      Question 6 of 7: May we phone you? Y/N
      Room: up to 54 characters.
      Answer 6:

      Question 7 of 7: I agree to the rules
      Room: one checkbox. Type yes or no.
      Answer 7:
      """

    expect_asked(questions, code: "a4e1f27937")
  })
}

test "a Y/N question that labels the line under it is only asked once" with scenarios {
  with_form(() => {
    form = """
      Do you have a car? Y/N
      __________

      Job details:
      Title: __________

      """

    write_file("form", form)
    questions = """
      Question 1 of 2: Do you have a car? Y/N
      Room: up to 10 characters.
      Answer 1:

      Section: Job details

      Question 2 of 2: Title
      Room: up to 10 characters.
      Answer 2:
      """

    expect_asked(questions, code: "cb805f4519")
  })
}

test "checkboxes are named by headings that end in a question mark" with scenarios {
  with_form(() => {
    form = """
      Item            Received?   Returned?
      Laptop          [ ]         [ ]
      Badge           [ ]         [ ]

      """

    write_file("form", form)
    questions = """
      Note: Item

      Question 1 of 2: Laptop
      Room: 2 checkboxes. Type the number or name of each one to tick, with commas between.
      Choice 1: Received
      Choice 2: Returned
      Answer 1:

      Question 2 of 2: Badge
      Room: 2 checkboxes. Type the number or name of each one to tick, with commas between.
      Choice 1: Received
      Choice 2: Returned
      Answer 2:
      """

    expect_asked(questions, code: "a5819eda58")
  })
}

test "headings that end in a colon name checkboxes, and aren't open labels" with scenarios {
  with_form(() => {
    form = """
      Day:             Morning:           Evening:

      Monday           [ ]                [ ]
      Tuesday          [ ]                [ ]

      """

    write_file("form", form)
    questions = """
      Question 1 of 3: Day
      Room: up to 10 characters.
      Answer 1:

      Question 2 of 3: Monday
      Room: 2 checkboxes. Type the number or name of each one to tick, with commas between.
      Choice 1: Morning
      Choice 2: Evening
      Answer 2:

      Question 3 of 3: Tuesday
      Room: 2 checkboxes. Type the number or name of each one to tick, with commas between.
      Choice 1: Morning
      Choice 2: Evening
      Answer 3:
      """

    expect_asked(questions, code: "5084408769")
    filled = """
      Day:             Morning:           Evening:

      Monday           [ ]                [X]
      Tuesday          [X]                [X]

      """

    expect_filled(["", "evening", "morning, evening"], filled)
  })
}

test "captions under signature lines are asked once, over labeled checkboxes" with scenarios {
  with_form(() => {
    form = """
      ______________________        ______________
      Signed:                       Date:

      Approved:  [ ] Yes  [ ] No

      """

    write_file("form", form)
    questions = """
      Question 1 of 3: Signed
      Room: up to 22 characters.
      Answer 1:

      Question 2 of 3: Date
      Room: up to 14 characters.
      Answer 2:

      Question 3 of 3: Approved
      Room: 2 checkboxes. Type the number or name of each one to tick, with commas between.
      Choice 1: Yes
      Choice 2: No
      Answer 3:
      """

    expect_asked(questions, code: "8f1d2d24a6")
  })
}

test "captions under signature lines are asked once, under a labeled blank too" with scenarios {
  with_form(() => {
    form = """
      Name: _______

      ______________________        ______________
      Signed:                       Date:

      Approved:  [ ] Yes  [ ] No

      """

    write_file("form", form)
    questions = """
      Question 1 of 4: Name
      Room: up to 7 characters.
      Answer 1:

      Question 2 of 4: Signed
      Room: up to 22 characters.
      Answer 2:

      Question 3 of 4: Date
      Room: up to 14 characters.
      Answer 3:

      Question 4 of 4: Approved
      Room: 2 checkboxes. Type the number or name of each one to tick, with commas between.
      Choice 1: Yes
      Choice 2: No
      Answer 4:
      """

    expect_asked(questions, code: "007df12790")
  })
}

fn expect_in_capitals(filled: Str) {
  completed = read_file("q")
  outcome = run_command("fill --capitals form q")
  expect (outcome.exit_code, outcome.stdout) == (0, filled)
  expect run_command("fill form q -o out --capitals") == CommandResult { stderr: outcome.stderr }
  expect read_file("out") == filled and read_file("q") == completed
}

test "answers on lines are written in capitals, but only when that's asked for" with scenarios {
  with_form(() => {
    form = """
      Please complete in block capitals.

      Full name: ____________________
      E-mail: ________________________
      Phone: ____________
      Address: ________________
      _________________________

      """

    write_file("form", form)
    expect run_command("ask form").stdout.ends_with("Form code: 23fac5d6f6\n")

    answer(["Ann O'Neil-Reid", "ann.reid@example.org", "", "Flat 2b, 14 Mill Lane, Leeds"])
    expect_in_capitals("""
      Please complete in block capitals.

      Full name: ANN O'NEIL-REID_____
      E-mail: ANN.REID@EXAMPLE.ORG____
      Phone: ____________
      Address: FLAT 2B, 14 MILL
      LANE, LEEDS______________

      """)

    expect run_command("fill form q").stdout == """
      Please complete in block capitals.

      Full name: Ann O'Neil-Reid_____
      E-mail: ann.reid@example.org____
      Phone: ____________
      Address: Flat 2b, 14 Mill
      Lane, Leeds______________

      """
  })
}

test "capitals go in boxes, in the parts of a date and in a table's cells" with scenarios {
  with_form(() => {
    form = """
      Postcode: |_|_|_|_|_|_|_|

      Start date: __/___/____

      +----------+----------+
      | Item     | Colour   |
      +----------+----------+
      | Laptop   |          |
      +----------+----------+

      """

    write_file("form", form)
    expect run_command("ask form").stdout.ends_with("Form code: 490e3a5256\n")

    answer(["ls14ab", "18/jan/2027", "grey"])
    expect_in_capitals("""
      Postcode: |L|S|1|4|A|B|_|

      Start date: 18/JAN/2027

      +----------+----------+
      | Item     | Colour   |
      +----------+----------+
      | Laptop   | GREY     |
      +----------+----------+

      """)
  })
}

test "capitals go after open labels, and leave ticks and circled words alone" with scenarios {
  with_form(() => {
    form = """
      Shift:  [x] day  [ ] night

      Leave:  [ ] Annual  [ ] Sick

      Driver?  Yes / No
      Smoker? Y/N
      Job title:

      """

    write_file("form", form)
    expect run_command("ask form").stdout.ends_with("Form code: 95bd9136f6\n")

    answer(["", "sick", "yes", "n", "clerk"])
    expect_in_capitals("""
      Shift:  [x] day  [ ] night

      Leave:  [ ] Annual  [X] Sick

      Driver? (Yes)/ No
      Smoker? Y/N N
      Job title: CLERK

      """)
  })
}

test "capitals are written in every alphabet, but not for the micro sign" with scenarios {
  with_form(() => {
    form = """
      Name: ____________________
      Contact: ____________
      Medicine: ____________________

      """

    write_file("form", form)
    expect run_command("ask form").stdout.ends_with("Form code: 791cfd8032\n")

    answer(["Zoë Strauß", "Иван 名前", "thyroxine 50 µg"])
    expect_in_capitals("""
      Name: ZOË STRAUSS_________
      Contact: ИВАН 名前___
      Medicine: THYROXINE 50 µG_____

      """)
  })
}

test "an answer that's longer than its room is reported with --capitals too" with scenarios {
  with_form(() => {
    form = "Name: __________\nTown: ______\n"

    write_file("form", form)
    expect run_command("ask form").stdout.ends_with("Form code: 7308ca90df\n")

    answer(["Ann", "Huddersfield"])
    stderr = """
      The form wasn't filled. The question file has 1 problem.
      Answer 2, to "Town": It doesn't fit. It takes 12 characters, and the room is up to 6 characters.

      """

    expect run_command(each("fill --capitals form q", "fill --capitals form q -o out"))
      == CommandResult { exit_code: 1, stderr }
    expect read_file("out") is none
  })
}

test "only fill takes --capitals" with scenarios {
  with_form(() => {
    expect run_command("fill --help").stdout.contains("--capitals")
    expect not run_command("ask --help").stdout.contains("--capitals")

    outcome = run_command("ask --capitals form")
    expect (outcome.exit_code, outcome.stdout) == (2, "")
    expect outcome.stderr.contains("capitals")
  })
}

test "fill names each letter that had no room for its capital, and no other" with scenarios {
  with_form(() => {
    write_file("form", "Name: ______\nDept: ______\nDose: ____\nShift: [ ] day  [ ] night\n")
    answer(["Strauß", "ﬁﬁ ﬂat", "5 \u{b5}g", "day"])
    stderr = """
      Filled in 4 of 4 questions.
      Answer 2, to "Dept": "ﬁ" stays as typed, since there's no room for its capital.
      Answer 2, to "Dept": "ﬂ" stays as typed, since there's no room for its capital.

      """

    stdout = "Name: STRAUẞ\nDept: ﬁﬁ ﬂAT\nDose: 5 \u{b5}G\nShift: [X] day  [ ] night\n"
    expect run_command("fill --capitals form q") == CommandResult { stdout, stderr }
    expect run_command("fill form q").stderr == "Filled in 4 of 4 questions.\n"
  })
}

test "Yes and No name the boxes after them, even if text follows the last box" with scenarios {
  with_form(() => {
    form = """
      Convicted? No [ ] Yes [ ] If yes, give details below.

      Ever bankrupt? Y [ ] N [ ] If so, say when.

      Any allergies?
      Yes: [ ] No: [ ] Details: ____

      Yes or No: [ ] Yes [ ] No

      """

    questions = """
      Question 1 of 5: Convicted?
      Room: 2 checkboxes. Type the number or name of each one to tick, with commas between.
      Choice 1: No
      Choice 2: Yes
      Answer 1:

      Note: If yes, give details below.

      Question 2 of 5: Ever bankrupt?
      Room: 2 checkboxes. Type the number or name of each one to tick, with commas between.
      Choice 1: Y
      Choice 2: N
      Answer 2:

      Note: If so, say when.

      Question 3 of 5: Any allergies?
      Room: 2 checkboxes. Type the number or name of each one to tick, with commas between.
      Choice 1: Yes
      Choice 2: No
      Answer 3:

      Question 4 of 5: Details
      Room: up to 4 characters.
      Answer 4:

      Question 5 of 5: Yes or No
      Room: 2 checkboxes. Type the number or name of each one to tick, with commas between.
      Choice 1: Yes
      Choice 2: No
      Answer 5:
      """

    write_file("form", form)
    expect_asked(questions, "e1b6a6b0f3")

    filled = """
      Convicted? No [ ] Yes [X] If yes, give details below.

      Ever bankrupt? Y [ ] N [X] If so, say when.

      Any allergies?
      Yes: [ ] No: [X] Details: none

      Yes or No: [X] Yes [ ] No

      """

    expect_filled(["Yes", "N", "No", "none", "Yes"], filled)
  })
}

test "an answer that begins late on dots has a space before it" with scenarios {
  with_form(() => {
    form = """
      Dose:........ mg
      Hours worked........
      Line 1........
      Name:..........
      Code:....
      Age: ......
      Room:______

      """

    questions = """
      Question 1 of 7: Dose (blank) mg
      Room: up to 8 characters.
      Answer 1:

      Question 2 of 7: Hours worked
      Room: up to 8 characters.
      Answer 2:

      Question 3 of 7: Line 1
      Room: up to 8 characters.
      Answer 3:

      Question 4 of 7: Name
      Room: up to 10 characters.
      Answer 4:

      Question 5 of 7: Code
      Room: up to 4 characters.
      Answer 5:

      Question 6 of 7: Age
      Room: up to 6 characters.
      Answer 6:

      Question 7 of 7: Room
      Room: up to 6 characters.
      Answer 7:
      """

    write_file("form", form)
    expect_asked(questions, "e5a015c55b")

    filled = """
      Dose: 5...... mg
      Hours worked 75.....
      Line 1 5......
      Name: Ann......
      Code:1234
      Age: 41....
      Room:_12___

      """

    expect_filled(["5", "75", "5", "Ann", "1234", "41", "12"], filled)
  })
}

test "a tick, a star or a filled square beside an empty box came ticked" with scenarios {
  with_form(() => {
    form = """
      Insured? (✓) Yes  ( ) No

      Driver?  [*] Yes  [ ] No

      Member?  ■ Yes  □ No

      """

    questions = """
      Question 1 of 3: Insured?
      Room: 2 checkboxes. Type the number or name of each one to tick, with commas between. That clears the others.
      Choice 1: Yes (already ticked)
      Choice 2: No
      Answer 1:

      Question 2 of 3: Driver?
      Room: 2 checkboxes. Type the number or name of each one to tick, with commas between. That clears the others.
      Choice 1: Yes (already ticked)
      Choice 2: No
      Answer 2:

      Question 3 of 3: Member?
      Room: 2 checkboxes. Type the number or name of each one to tick, with commas between. That clears the others.
      Choice 1: Yes (already ticked)
      Choice 2: No
      Answer 3:
      """

    write_file("form", form)
    expect_asked(questions, "8d9d0bd7fa")

    filled = """
      Insured? (✓) Yes  ( ) No

      Driver?  [ ] Yes  [X] No

      Member?  □ Yes  ☒ No

      """

    expect_filled(["yes", "no", "no"], filled)
  })
}

test "a value in a table's cell is a note, and hides no other cell" with scenarios {
  with_form(() => {
    form = """
      | Day | In    | Out   |
      |-----|-------|-------|
      | Mon | 09:00 |       |
      | Tue |       | 16:00 |
      | Wed |       |       |

      """

    questions = """
      Note: Day

      Note: 09:00

      Question 1 of 4: Mon, Out
      Room: up to 7 characters.
      Answer 1:

      Question 2 of 4: Tue, In
      Room: up to 7 characters.
      Answer 2:

      Note: 16:00

      Question 3 of 4: Wed, In
      Room: up to 7 characters.
      Answer 3:

      Question 4 of 4: Wed, Out
      Room: up to 7 characters.
      Answer 4:
      """

    write_file("form", form)
    expect_asked(questions, "8c5e423bcf")

    filled = """
      | Day | In    | Out   |
      |-----|-------|-------|
      | Mon | 09:00 | 17:00 |
      | Tue | 08:30 | 16:00 |
      | Wed | 10:00 | 18:15 |

      """

    expect_filled(["17:00", "08:30", "10:00", "18:15"], filled)
  })
}

test "the heading of a column of checkboxes keeps its upper row" with scenarios {
  with_form(() => {
    form = """
                             Not
                   Passed    Tested
      Brakes       ( )       ( )

                 Strongly                         Strongly
                 Agree      Agree      Disagree   Disagree
      Fair pay   ( )        ( )        ( )        ( )

      """

    questions = """
      Question 1 of 2: Brakes
      Room: 2 checkboxes. Type the number or name of each one to tick, with commas between.
      Choice 1: Passed
      Choice 2: Not Tested
      Answer 1:

      Question 2 of 2: Fair pay
      Room: 4 checkboxes. Type the number or name of each one to tick, with commas between.
      Choice 1: Strongly Agree
      Choice 2: Agree
      Choice 3: Disagree
      Choice 4: Strongly Disagree
      Answer 2:
      """

    write_file("form", form)
    expect_asked(questions, "98f9f49f5f")

    filled = """
                             Not
                   Passed    Tested
      Brakes       ( )       (X)

                 Strongly                         Strongly
                 Agree      Agree      Disagree   Disagree
      Fair pay   ( )        (X)        ( )        ( )

      """

    expect_filled(["not tested", "Agree"], filled)
  })
}

test "the heading of a column of blanks keeps its upper row" with scenarios {
  with_form(() => {
    form = """
      Day    Start    End
             time     time
      Mon    _____    _____
      Tue    _____    _____

      """

    questions = """
      Note: Day

      Question 1 of 4: Mon, Start time
      Room: up to 5 characters.
      Answer 1:

      Question 2 of 4: Mon, End time
      Room: up to 5 characters.
      Answer 2:

      Question 3 of 4: Tue, Start time
      Room: up to 5 characters.
      Answer 3:

      Question 4 of 4: Tue, End time
      Room: up to 5 characters.
      Answer 4:
      """

    write_file("form", form)
    expect_asked(questions, "1ab325ab47")
  })
}

test "a Y/N question is asked two empty lines under a blank and its checkboxes" with scenarios {
  with_form(() => {
    form = """
      Start:    ____________  [ ] AM  [ ] PM


      Smoker?              Y/N
         If yes, brand: ____________

      """

    questions = """
      Question 1 of 4: Start
      Room: up to 12 characters.
      Answer 1:

      Question 2 of 4: Start
      Room: 2 checkboxes. Type the number or name of each one to tick, with commas between.
      Choice 1: AM
      Choice 2: PM
      Answer 2:

      Question 3 of 4: Smoker? Y/N
      Room: up to 55 characters.
      Answer 3:

      Question 4 of 4: If yes, brand
      Room: up to 12 characters.
      Answer 4:
      """

    write_file("form", form)
    expect_asked(questions, "a57b19544c")
  })
}

test "capitals keep a mu before a Latin letter, beside cents and a wrapped name" with scenarios {
  with_form(() => {
    form = """
      Dose: ________

      Town: ________

      Fee ____.00

      Name: _____
            _____

      """

    questions = """
      Question 1 of 4: Dose
      Room: up to 8 characters.
      Answer 1:

      Question 2 of 4: Town
      Room: up to 8 characters.
      Answer 2:

      Question 3 of 4: Fee (.00)
      Room: up to 4 characters.
      Answer 3:

      Question 4 of 4: Name
      Room: 2 lines of up to 5 characters.
      Answer 4:
      """

    write_file("form", form)
    expect_asked(questions, "73bbe1dad8")

    filled = """
      Dose: 50 μG___

      Town: ΛΑΜΊΑ___

      Fee __12.00

      Name: ABC__
            名前_

      """

    answer(["50 \u{3bc}g", "Λαμία", "12", "abc 名前"])
    expect_in_capitals(filled)
  })
}
