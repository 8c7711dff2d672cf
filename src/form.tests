fn labels(lines: [Str]) -> List<Text> {
  Form(lines.join("\n")).questions().map(question => question.label)
}

test "a label may be before, after, above or below its blank" {
  expect labels(["Name: ______ Age ___"]) == ["Name", "Age"]
  expect labels(["______ Name   ___ Age"]) == ["Name", "Age"]
  expect labels(["Name      Age", "________  ___"]) == ["Name", "Age"]
  expect labels(["________  ___", "  Name    Age"]) == ["Name", "Age"]
  expect labels(["Reason:", "          ________"]) == ["Reason"]
}

test "a column of labels and blanks is read the way that its end shows" {
  expect labels(["Name", "______", "Town", "______", "Age", "______"]) == ["Name", "Town", "Age"]
  expect labels(["______", "Name", "______", "Town", "______", "Age"]) == ["Name", "Town", "Age"]
  expect labels(["Name      ______  Age      ______"]) == ["Name", "Age"]
}

test "two labels that are equally likely are both given" {
  expect labels(["Employee", "________", "Manager"])
    == [`Either "Employee" (above the blank) or "Manager" (below the blank)`]
  expect labels(["Employee ________ Manager"])
    == [`Either "Employee" (before the blank) or "Manager" (after the blank)`]
}

test "a caption is likelier than a sentence, a heading or another blank's label" {
  expect labels(["All of this is true.", "_________", "Signature"]) == ["Signature"]
  expect labels(["APPROVAL", "_________", "Signature"]) == ["Signature"]
  expect labels(["__________ Date ____", "Signature"]) == ["Signature", "Date"]
}

test "a blank in a sentence is asked with the words around it" {
  expect labels(["I, ______, will be away for ___ days."])
    == ["I, (blank), will be away for", "will be away for (blank) days."]
}

test "a blank after a linking word is asked with the start of its sentence" {
  expect labels(["Away between ____ and ____."])
    == ["Away between (blank) and", "Away between (previous answer) and"]
}

test "text that belongs to something else isn't taken as a caption" {
  expect labels(["Name ______________", "Weight: ___ lbs"]) == ["Name", "Weight (blank) lbs"]
  expect labels([
    "[ ] Other ________",
    "",
    "Describe it as well as you can and say",
    "when it began.",
    "______",
  ]) == ["Other", "Other", "Describe it as well as you can and say when it began."]
  expect labels([
    "Address: _____________",
    "         Street",
    "         ______  _____",
    "         City    State",
  ]) == ["Address (Street)", "City", "State"]
}

test "a blank with no label is still asked" {
  expect labels(["", "______"]) == ["No label, on line 2 of the form"]
}

// Each question's label, and the number of its slots.
fn line_counts(lines: [Str]) -> List<(Text, Int)> {
  Form(lines.join("\n")).questions().map(question => (question.label, question.space.slots.size))
}

test "lines with no label of their own carry on the answer above" {
  expect line_counts(["Why? ____", "_________", "_________", "Thank you for your help."])
    == [("Why?", 3)]
  expect line_counts(["Why?", "_______", "", "_______"]) == [("Why?", 2)]
  expect line_counts(["_______", "_______", "Address"]) == [("Address", 2)]
  expect line_counts(["Address", "_______", "_______", "Phone", "_______"])
    == [("Address", 2), ("Phone", 1)]
  expect line_counts(["Address: _____  Tel: ____", "         _____  Fax: ____"])
    == [("Address", 2), ("Tel", 1), ("Fax", 1)]
  expect line_counts(["Name: _____", "", "___________", "(Signature)"])
    == [("Name", 1), ("(Signature)", 1)]
}

test "a blank in a table is named by its row and its column" {
  expect labels(["        In    Out", "Monday  ____  ____", "Friday  ____  ____"])
    == ["Monday, In", "Monday, Out", "Friday, In", "Friday, Out"]
  expect labels(["Item  Cost", "----  ----", "____  ____", "____  ____"])
    == ["Item, row 1", "Cost, row 1", "Item, row 2", "Cost, row 2"]
  expect labels(["Referees:", "1. ______", "2. ______"]) == ["1. Referees", "2. Referees"]
}

test "blanks that share a label are told apart" {
  expect labels(["Name: _____  _____", "      First  Last"]) == ["Name, First", "Name, Last"]
  expect labels(["Name: _____  _____"]) == ["Name, blank 1 of 2", "Name, blank 2 of 2"]
}

test "a label that was wrapped is read whole" {
  expect labels(["Name of the person who", "saw it happen: ______"])
    == ["Name of the person who saw it happen"]
}

test "a caption, an aside or a unit is given with the label" {
  expect labels(["Born: __________", "      DD/MM/YYYY"]) == ["Born (DD/MM/YYYY)"]
  expect labels(["Phone: ______ (Optional)"]) == ["Phone (Optional)"]
  expect labels(["Name: ________________", "      Last    First"]) == ["Name (Last, First)"]
  expect labels(["Fee   $_____   Share: ___ %", "Tax: $ ____"])
    == ["Fee ($)", "Share (%)", "Tax: $"]
}

test "a heading over a column of labeled blanks goes with each of them" {
  expect labels(["        Amount", "Hotel   ______", "Meals   ______"])
    == ["Hotel, Amount", "Meals, Amount"]
}

test "a table or a list keeps its headings across empty lines" {
  expect labels(["     In    Out", "", "Mon  ____  ____", "", "Tue  ____  ____", "", "     Thanks"])
    == ["Mon, In", "Mon, Out", "Tue, In", "Tue, Out"]
  expect labels([
    each("Name: ______", "____________"),
    "Referees:",
    "",
    "1. ____",
    "",
    "2. ____",
  ])[1..] == ["1. Referees", "2. Referees"]
  expect labels(["Name:", "______", "Town", "", "______"]) == ["Name", "Town"]
}

test "a caption that's worded as a prompt doesn't go to labeled blanks further down" {
  expect labels(["Sign: _____  _____", "      Name:  Date:", "", "Town: _____  _____"])[2..]
    == ["Town, blank 1 of 2", "Town, blank 2 of 2"]
}

test "a label over a blank doesn't head a labeled blank an empty line below" {
  expect labels(["      Weight", each("      ______", "      ______ kg"), "", "Name: ______"])[1]
    == "Name"
}

test "a caption doesn't go to a blank further down" {
  expect labels([
    "Date of birth: __/__/____",
    "               MM DD YYYY",
    "",
    "Name: ____________  ____________",
  ]) == ["Date of birth (MM DD YYYY)", "Name, blank 1 of 2", "Name, blank 2 of 2"]
}

test "the cents that are printed after a blank are a hint" {
  expect labels(["Fee ____.00"]) == ["Fee (.00)"]
}

test "printed cents don't change a blank's label, wherever that is" {
  (blank, cents) = (each("______", "[_][_]"), each(".00", ".5"))
  for pattern in [
    "Fee @", "Fee: @", "Fee    @", "Fee\n@", "@\nFee", "Fee @   Tax @", "Fee @\nTax @",
  ] {
    expect labels([pattern.replace("@", blank + cents)])
      == labels([pattern.replace("@", blank)]).map(label => "{label} ({cents})")
  }
}

test "printed cents may have words after them, and each amount is an answer of its own" {
  expect labels(["Fee ____.00 per day"]) == ["Fee (.00 per day)"]
  expect labels(["____.00 Fee   ____.00 Tax"]) == [".00 Fee", ".00 Tax"]
  expect labels(["Fee ____.00", "    ____.00"]) == ["Fee (.00)", "Fee, row 2 (.00)"]
  expect labels(["Fee       Tax", "____.00   ____.00"]) == ["Fee (.00)", "Tax (.00)"]
}
