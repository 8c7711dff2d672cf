// The command line: reads the files, and saves or prints the result.
import cli
import io
import system
import ./form { Form }
import ./question_file

// Turns a text form into a list of questions, and puts the answers back into the form.
type Command =
  | ask(form: cli.File, Output)  // write the form's question file

data Output {
  out: cli.File?,  // save to this file instead of printing
}

Command is cli.Cli
Output is cli.Cli { out as "-o --out FILE" }

// Why a run did nothing, in words for the user.
type Refusal { message: Text }

fn read_text(path: Path) -> Text {
  io.read_text(path) catch io.Error { reason: :not_utf8, .. } {
    fail Refusal { message: "{path} isn't plain text in UTF-8. Save it that way, and try again." }
  }
}

fn ask(form_path: Path, out: Path?) {
  form = Form(read_text(form_path))
  if form.questions.is_empty() {
    fail Refusal { message: "found no blanks, boxes or checkboxes in {form_path}." }
  }

  text = question_file.write(form)
  path = out else return io.write_stdout(text)

  // A file that's already there may have someone's answers in it.
  io.save_new(path, text) catch io.Error { reason: :exists, .. } {
    fail Refusal { message: "{path} already exists. Choose another name, or remove it first." }
  }

  io.print_error("Saved {form.questions.size.with_noun("question", "questions")} in {path}.")
}

fn main() -> u8 {
  command = cli.read<Command>("formq") catch e { return cli.report(e) }
  {
    match command {
      :ask(form, output) => ask(form.path(), output.out?.path())
    }
  } catch e {
    return match e {
      Refusal(refusal) => io.report(2, "formq: {system.unquoted_line(refusal.message)}")
      io.Error(error) => io.report(2, "formq: {error}")
    }
  }

  0
}
