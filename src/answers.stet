// Reads the answers out of a completed question file.
import unicode
import ./form { Form }
import ./question_file

pub type Damage =
  | no_form_code
  | other_form
  | stray_text(line_number: Size)
  | repeated_answer(number: Size)
  | missing_answer(number: Size)

pub data Damaged { all: List<Damage> }

// Returns the answer to each of the form's questions, which is empty if it was skipped.
//
// Nothing that was typed is passed over. Each line has to be one that `ask` wrote, an Answer line,
// or the continuation of the answer just above it.
pub fn read(form: Form, completed: Str) -> List<Text> {
  // Answers are only taken from a file that has this form's code on one of its lines.
  claim if succeeds {
    completed.trim_prefix("\u{feff}")
      .lines()
      .any(line => unicode.trim(line) == question_file.code_line(form))
  }

  lines = completed.trim_prefix("\u{feff}").lines().map(unicode.trim)
  check_form_code(form, lines)

  var unseen = own_lines(form), damage = List<Damage>()
  var answers = List.filled(form.question_count(), List<Str>()), open: Size? = none
  for at, line in lines {
    if answer_line(line, answers.size) is some((question, typed)) {
      if not answers[question].is_empty() { damage.push(:repeated_answer(question + 1)) }
      answers[question].push(typed)
      open = question
    } else if line.is_empty() or cross_off(edit unseen, line) {
      open = none
    } else if open is some(question) and not is_question_line(line) {
      answers[question].push(line)
    } else {
      damage.push(:stray_text(at + 1))
      open = none
    }
  }

  for question, typed in answers {
    if typed.is_empty() { damage.push(:missing_answer(question + 1)) }
  }

  if not damage.is_empty() { fail Damaged { all: damage } }
  answers.map(typed => Text(unicode.trim(typed.join("\n"))))
}

fn check_form_code(form: Form, lines: [Str]) {
  if lines.has(question_file.code_line(form)) { return }

  has_a_code = lines.any(line => line.starts_with(question_file.code_prefix))
  fail Damaged { all: [if has_a_code { :other_form } else { :no_form_code }] }
}

// Counts the lines of the form's question file, as it was before anyone typed in it.
fn own_lines(form: Form) -> Map<Text, Int> {
  var counts = Map<Text, Int>()
  for line in question_file.write(form).lines() { counts.increment(unicode.trim(line)) }
  counts
}

fn cross_off(edit unseen: Map<Text, Int>, line: Str) -> Bool {
  edit count = unseen.get(line) else return false
  if count == 0 { return false }

  count -= 1
  true
}

// Reads a line such as "Answer 3: Leeds", and returns the question's position and the text.
fn answer_line(line: Str, question_count: Size) -> (Size, Str)? {
  (digits, typed) = (try line.strip_prefix("Answer ")).cut(':')
  number = try digits.to_int()
  if not 1 <= number <= question_count { return none }

  (number - 1, unicode.trim(try typed))
}

// Text that was typed on a question's line by mistake mustn't join the answer before it.
fn is_question_line(line: Str) -> Bool {
  line.words_n(4) is ["Question", number, "of", _] and number.to_int() is not none
}
