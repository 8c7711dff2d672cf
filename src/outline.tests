import ./form { Form }
import ./helpers { asked }

test "a heading is shown by capitals, ornament, an underline or the room around it" {
  heading = each(
    "JOB DETAILS",
    "== Job details ==",
    "# Job details",
    "## Job details",
    "Job details\n-----------",
    "Job details",
    "Job details:",
    "*** Job details ***",
  )
  expect asked("Name: ______\n\n{heading}\nTitle: ______").lower_ascii()
    == "name=6; <job details>; title=6"
}

test "a numbered section is a heading, and not the caption of the blank over it" {
  expect asked("Name\n________\nPart B:   Job\nTitle: ______") == "Name=8; <Part B: Job>; Title=6"
}

test "a heading is also the label of a blank that has no other" {
  expect asked("Name: ____\nAge: ___\n\nCOMMENTS\n__________")
    == "Name=4; Age=3; <COMMENTS>; COMMENTS=10"
}

test "labels in capitals aren't headings" {
  expect asked("JOB\n\nTITLE\n______\n\n______\n\nGRADE: __") == "<JOB>; TITLE=6+6; GRADE=2"
  expect asked("Name: ___\nAge: ___\n\n_________\nSIGNATURE") == "Name=3; Age=3; SIGNATURE=9"
}

test "sections that are side by side are read one after the other" {
  expect asked("""
    EMPLOYEE      MANAGER
    Name: ______  Name: ______
    Date: ______  Date: ______
    """)
    == "<EMPLOYEE>; Name=6; Date=6; <MANAGER>; Name=6; Date=6"
}

test "other text is kept as notes, where it stands" {
  expect asked("Read all of this before you\nsign it.\n\nName: ____\n\nThank you")
    == "[Read all of this before you sign it.]; Name=4; [Thank you]"
}

test "a label with nothing drawn is a heading if it's set apart over a space, and else a question" {
  expect asked("Name:\nDate: ________") == "<Name>; Date=8"
  expect asked("Age: ___\n\nName:\n\nDate: ________") == "Age=3; <Name>; Date=8"
  expect asked("Age: ___\nName:\nDate: ________") == "Age=3; Name=74; Date=8"
  expect asked("Age: ___\n\nName:") == "Age=3; Name=74"
  expect asked("Age: ___\nNAME:\nDate: ________") == "Age=3; <NAME>; Date=8"
}

test "sections that are side by side end where the form goes back to its full width" {
  expect asked("""
    EMPLOYEE       MANAGER
    Name: ______   Name: ______

    Comments: _________________
    Date: ______   Town: ______
    """)
    == "<EMPLOYEE>; Name=6; <MANAGER>; Name=6; "
      + "<No heading, from line 4 of the form>; Comments=17; Date=6; Town=6"
}

type Between = nothing | empty_line | sentence
type Spacings = List<Between> where it.size <= 3

test "a blank is only in a column's section if it's among that section's rows" (rows: Spacings) {
  columns = List.filled_by(each(2, 3), column => column)
  var lines: List<Text> = [columns.map(at => "SIDE{at}".pad_end(20)).join("")]
  for row, between in [Between.nothing] + rows {
    if between != :nothing { lines.push("") }
    if between == :sentence { lines.push("All of us agree to everything that is above.") }
    lines.push(columns.map(at => "Side{at} {row}: ______".pad_end(20)).join(""))
  }

  lines.push(each("", "-".repeat(50)))
  lines.push(each("Rest: {"_".repeat(44)}", "Rest of what all of you have to say: ____"))
  for _ in 0..each(0, 2) { lines.push("Rest: ______        Rest: ______") }

  var section = ""
  for entry in Form(lines.join("\n")).entries {
    if entry is :section(title) { section = title }
    if entry is :question(question) {
      column = question.label.strip_prefix("Side")?.first_bytes(1)
      expect (lines, section.strip_prefix("SIDE")) == (lines, column)
    }
  }
}

test "sections that are side by side don't end at a row that's only a little out of line" {
  expect asked("""
    EMPLOYEE               MANAGER
    Name: ______           Name: ______

    Signature: ______________  Date: ______
    """)
    == "<EMPLOYEE>; Name=6; Signature=14; <MANAGER>; Name=6; Date=6"
}

test "a column goes on as long as its rows begin where its first one did" {
  expect asked("""
    EMPLOYEE               MANAGER
    Name: ______     Name: ______

    Date: ______     Signature: ______
    """)
    == "<EMPLOYEE>; Name=6; Date=6; <MANAGER>; Name=6; Signature=6"
}
