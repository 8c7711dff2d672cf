// The command line: reads the files, and saves or prints the result.
import cli
import io
import system
import ./answers
import ./capitals
import ./filling
import ./form { Form }
import ./messages
import ./question_file

// No other code writes a file, so the claims on these two cover every run.
claim never uses files except [files.read, ask, fill]

// Turns a text form into a list of questions, and puts the answers back into the form.
type Command =
  | ask(form: cli.File, Output)                      // write the form's question file
  | fill(form: cli.File, questions: cli.File, Fill)  // put a question file's answers in the form

data Output {
  out: cli.File?,  // save to this file instead of printing
}

data Fill {
  out: cli.File?,  // save to this file instead of printing
  capitals: Bool,  // write the text of the answers in block capitals
}

Command is cli.Cli
Output is cli.Cli { out as "-o --out FILE" }
Fill is cli.Cli { out as "-o --out FILE" }

// Why a run did nothing, in words for the user.
type Refusal { message: Text }

// What has to be changed in a question file before the form can be filled.
type Corrections { messages: List<Text> }

fn read_text(path: Path) -> Text {
  io.read_text(path) catch io.Error { reason: :not_utf8, .. } {
    fail Refusal { message: "{path} isn't plain text in UTF-8. Save it that way, and try again." }
  }
}

fn ask(form_path: Path, out: Path?) {
  // No file is ever replaced.
  claim never uses files except [files.read, io.save_new]

  form = Form(read_text(form_path))
  count = form.question_count()
  if count == 0 {
    fail Refusal { message: "found no blanks, boxes or checkboxes in {form_path}." }
  }

  text = question_file.write(form)
  path = out else return io.write_stdout(text)

  // A file that's already there may have someone's answers in it.
  io.save_new(path, text) catch io.Error { reason: :exists, .. } {
    fail Refusal { message: "{path} already exists. Choose another name, or remove it first." }
  }

  io.print_error("Saved {count.with_noun("question", "questions")} in {path}.")
}

fn fill(form_path: Path, questions_path: Path, out: Path?, in_capitals: Bool) {
  // Nothing is saved or printed unless the question file was read whole and every answer fits.
  claim before io.save_or_print(_, _) { answers.read returned _ and filling.fill returned _ }
  claim never uses files except [files.read, io.save_or_print]
  claim never uses Stdout except [io.save_or_print]

  // The form is filled with the answers as they were read, or with --capitals, with their capitals.
  claim before capitals.of_answers(_, typed) { answers.read returned typed }
  claim before filling.fill(_, asked, answered) {
    if in_capitals {
      capitals.of_answers(asked, _) returned answered
    } else {
      answers.read returned answered
    }
  }

  // What's saved to was found to be neither the form nor the question file.
  claim before io.save_or_print(target, _) {
    if target is some(path) {
      io.is_same_file(path, form_path) returned false
        and io.is_same_file(path, questions_path) returned false
    }
  }

  if out is some(path)
      and (io.is_same_file(path, form_path) or io.is_same_file(path, questions_path)) {
    fail Refusal { message: "{path} is the form or the question file. Choose another name." }
  }

  form = Form(read_text(form_path))
  questions = form.questions()
  var given = answers.read(form, read_text(questions_path)) catch answers.Damaged(damaged) {
    fail Corrections { messages: damaged.all.map(messages.of_damage) }
  }

  if in_capitals { given = capitals.of_answers(questions, given) }

  filled = filling.fill(form.sheet, questions, given) catch rejections {
    fail Corrections {
      messages: rejections.all.map(rejected => {
        messages.of_misfit(rejected.question + 1, questions[rejected.question], rejected.misfit)
      }),
    }
  }

  io.save_or_print(out, add => add(filled.text()))
  io.print_error(messages.of_success(given))
  if in_capitals {
    for message in messages.of_small_letters(questions, given) { io.print_error(message) }
  }
}

fn report_corrections(corrections: Corrections) -> u8 {
  count = corrections.messages.size.with_noun("problem", "problems")
  io.print_error("The form wasn't filled. The question file has {count}.")
  for message in corrections.messages { io.print_error(message) }
  1
}

fn main() -> u8 {
  command = cli.read<Command>("formq") catch e { return cli.report(e) }
  {
    match command {
      :ask(form, output) => ask(form.path(), output.out?.path())
      :fill(form, questions, options) =>
        fill(form.path(), questions.path(), options.out?.path(), options.capitals)
    }
  } catch e {
    return match e {
      Corrections(corrections) => report_corrections(corrections)
      Refusal(refusal) => io.report(2, "formq: {system.unquoted_line(refusal.message)}")
      io.Error(error) => io.report(2, "formq: {error}")
    }
  }

  0
}
