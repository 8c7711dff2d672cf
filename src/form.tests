fn labels(lines: [Str]) -> List<Text> {
  Form(lines.join("\n")).questions.map(question => question.label)
}

test "a label may be before, after, above or below its blank" {
  expect labels(["Name: ______ Age ___"]) == ["Name", "Age"]
  expect labels(["______ Name   ___ Age"]) == ["Name", "Age"]
  expect labels(["Name      Age", "________  ___"]) == ["Name", "Age"]
  expect labels(["________  ___", "  Name    Age"]) == ["Name", "Age"]
  expect labels(["Reason:", "          ________"]) == ["Reason"]
}

test "a column of labels and blanks is read the way that its end shows" {
  expect labels(["Name", "______", "Town", "______", "Age", "______"]) == ["Name", "Town", "Age"]
  expect labels(["______", "Name", "______", "Town", "______", "Age"]) == ["Name", "Town", "Age"]
  expect labels(["Name      ______  Age      ______"]) == ["Name", "Age"]
}

test "two labels that are equally likely are both given" {
  expect labels(["Employee", "________", "Manager"])
    == [`Either "Employee" (above the blank) or "Manager" (below the blank)`]
  expect labels(["Employee ________ Manager"])
    == [`Either "Employee" (before the blank) or "Manager" (after the blank)`]
}

test "a caption is likelier than a sentence, a heading or another blank's label" {
  expect labels(["All of this is true.", "_________", "Signature"]) == ["Signature"]
  expect labels(["APPROVAL", "_________", "Signature"]) == ["Signature"]
  expect labels(["__________ Date ____", "Signature"]) == ["Signature", "Date"]
}

test "a blank in a sentence is asked with the words around it" {
  expect labels(["I, ______, will be away for ___ days."])
    == ["I, (blank), will be away for", "will be away for (blank) days."]
}

test "a blank with no label is still asked" {
  expect labels(["", "______"]) == ["No label, on line 2 of the form"]
}
