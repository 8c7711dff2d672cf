import ./form { Form }

fn outline(lines: [Str]) -> Text {
  Form(lines.join("\n")).entries
    .map(entry => match entry {
      :section(title) => "<{title}>"
      :note(text) => "[{text}]"
      :question(question) => question.label
    })
    .join(" ")
}

test "a heading is shown by capitals, ornament, an underline or the room around it" {
  heading = each(
    "JOB DETAILS",
    "== Job details ==",
    "# Job details",
    "## Job details",
    "Job details\n-----------",
    "Job details",
    "Job details:",
    "*** Job details ***",
  )
  expect outline(["Name: ______", "", heading, "Title: ______"]).lower_ascii()
    == "name <job details> title"
}

test "a numbered section is a heading, and not the caption of the blank over it" {
  expect outline(["Name", "________", "Part B:   Job", "Title: ______"])
    == "Name <Part B: Job> Title"
}

test "a heading is also the label of a blank that has no other" {
  expect outline(["Name: ____", "Age: ___", "", "COMMENTS", "__________"])
    == "Name Age <COMMENTS> COMMENTS"
}

test "labels in capitals aren't headings" {
  expect outline(["JOB", "", "TITLE", "______", "", "______", "", "GRADE: __"])
    == "<JOB> TITLE GRADE"
  expect outline(["Name: ___", "Age: ___", "", "_________", "SIGNATURE"]) == "Name Age SIGNATURE"
}

test "sections that are side by side are read one after the other" {
  expect outline([
    "EMPLOYEE      MANAGER",
    "Name: ______  Name: ______",
    "Date: ______  Date: ______",
  ]) == "<EMPLOYEE> Name Date <MANAGER> Name Date"
}

test "other text is kept as notes, where it stands" {
  expect outline(["Read all of this before you", "sign it.", "", "Name: ____", "", "Thank you"])
    == "[Read all of this before you sign it.] Name [Thank you]"
}

test "a label with nothing drawn is a heading if it's set apart over a space, and else a question" {
  expect outline(["Name:", "Date: ________"]) == "<Name> Date"
  expect outline(["Age: ___", "", "Name:", "", "Date: ________"]) == "Age <Name> Date"
  expect outline(["Age: ___", "Name:", "Date: ________"]) == "Age Name Date"
  expect outline(["Age: ___", "", "Name:"]) == "Age Name"
  expect outline(["Age: ___", "NAME:", "Date: ________"]) == "Age <NAME> Date"
}

test "sections that are side by side end where the form goes back to its full width" {
  expect outline([
    "EMPLOYEE       MANAGER",
    "Name: ______   Name: ______",
    "",
    "Comments: _________________",
    "Date: ______   Town: ______",
  ]) == "<EMPLOYEE> Name <MANAGER> Name <No heading, from line 4 of the form> Comments Date Town"
}

type Between = nothing | empty_line | sentence
type Spacings = List<Between> where it.size <= 3

test "a blank is only in a column's section if it's among that section's rows" (rows: Spacings) {
  columns = List.filled_by(each(2, 3), column => column)
  var lines: List<Text> = [columns.map(at => "SIDE{at}".pad_end(20)).join("")]
  for row, between in [Between.nothing] + rows {
    if between != :nothing { lines.push("") }
    if between == :sentence { lines.push("All of us agree to everything that is above.") }
    lines.push(columns.map(at => "Side{at} {row}: ______".pad_end(20)).join(""))
  }

  lines.push(each("", "-".repeat(50)))
  lines.push(each("Rest: {"_".repeat(44)}", "Rest of what all of you have to say: ____"))
  for _ in 0..each(0, 2) { lines.push("Rest: ______        Rest: ______") }

  var section = ""
  for entry in Form(lines.join("\n")).entries {
    if entry is :section(title) { section = title }
    if entry is :question(question) {
      column = question.label.strip_prefix("Side")?.first_bytes(1)
      expect (lines, section.strip_prefix("SIDE")) == (lines, column)
    }
  }
}

test "sections that are side by side don't end at a row that's only a little out of line" {
  expect outline([
    "EMPLOYEE               MANAGER",
    "Name: ______           Name: ______",
    "",
    "Signature: ______________  Date: ______",
  ]) == "<EMPLOYEE> Name Signature <MANAGER> Name Date"
}

test "a column goes on as long as its rows begin where its first one did" {
  expect outline([
    "EMPLOYEE               MANAGER",
    "Name: ______     Name: ______",
    "",
    "Date: ______     Signature: ______",
  ]) == "<EMPLOYEE> Name Date <MANAGER> Name Signature"
}
