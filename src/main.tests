// These tests run the real main on a simulated machine.
import server/scenarios { CommandResult, read_file, run_command, write_file }

const form_text = "Name: ________  Age: ___\r\n"

fn with_form(scene: fn()) {
  scenarios.run(main, autostart: false, files: [("form", form_text)], scene)
}

fn refusal(message: Str) -> CommandResult {
  CommandResult { exit_code: 2, stderr: "formq: {message}\n" }
}

test "ask prints the questions, with the room for each answer" with scenarios {
  with_form(() => {
    stdout = """
      This form has 2 questions.
      Type each answer on its Answer line, after the colon. To skip a question, type nothing.
      Leave all the other lines as they are.

      Question 1 of 2: Name
      Room: up to 8 characters.
      Answer 1:{" "}

      Question 2 of 2: Age
      Room: up to 3 characters.
      Answer 2:{" "}

      That's the end of the form.
      {question_file.code_line(Form(form_text))}

      """

    expect run_command("ask form") == CommandResult { stdout }
    expect run_command("ask form -o q") == CommandResult { stderr: "Saved 2 questions in q.\n" }
    expect read_file("q") == stdout
  })
}

test "ask never replaces a file" with scenarios {
  with_form(() => {
    write_file("q", "my answers")
    name = each("q", "form")
    expect run_command("ask form -o {name}")
      == refusal("{name} already exists. Choose another name, or remove it first.")
    expect read_file("q") == "my answers" and read_file("form") == form_text
  })
}

test "ask says why it can't use a file" with scenarios {
  with_form(() => {
    write_file("letter", "Dear Ann,\n")
    write_file("latin", [0xe9, '_', '_', '_'])
    expect run_command("ask x") == refusal("\"x\": no such file or folder")
    expect run_command("ask letter") == refusal("found no blanks, boxes or checkboxes in letter.")
    expect run_command("ask latin")
      == refusal("latin isn't plain text in UTF-8. Save it that way, and try again.")
  })
}
