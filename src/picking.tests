import server/scenarios
import ./main { expect_asked, expect_filled, expect_refused }
import ./room
import ./spaces { Space }

fn choices_of(names: [Str]) -> List<Choice> {
  names.map(name => Choice { name, ticked: ["X"], clear: [" "] })
}

fn picked(names: [Str], answer: Str) -> Text {
  picks(choices_of(names), answer).map(is_picked => if is_picked { "X" } else { "-" }).join("")
}

test "choices are picked by number or by name" {
  names = ["Annual", "Sick", "Unpaid, short"]
  expect picked(names, each("2", "sick", "Choice 2", "SICK.")) == "-X-"
  expect picked(names, each("1,3", "3, annual", "1\n3")) == "X-X"
  expect picked(names, "unpaid, short") == "--X"
  expect picked(names, "none") == "---"
  word = each("0", "4", "Sic", "1 3")
  expect picked(names, "1, {word}") fails Unclear.unknown(word)
}

test "where the names are numbers, a bare number is a name" {
  expect picked(["0", "1", "2"], "1") == "-X-"
  expect picked(["0", "1", "2"], "choice 1") == "X--"
  expect picked(["0", "1", "2"], "3") fails Unclear.unknown("3")
}

test "a name that two choices share is refused, and None may be a name" {
  expect picked(["Other", "other"], "Other") fails Unclear.ambiguous("Other")
  expect picked(["Some", "None"], "none") == "-X"
}

test "a checkbox by itself takes yes or no" {
  expect picked(["I agree"], each("Yes", "y", "X", "i agree")) == "X"
  expect picked(["I agree"], "No") == "-"
  expect picked(["I agree"], "maybe") fails Unclear.not_yes_or_no
}

type Naming = by_name | in_capitals | by_number | as_choice
data Pick { at: Int where 0 <= it <= 5, naming: Naming }
type Picks = List<Pick> where 1 <= it.size <= 4

test "exactly the choices that an answer names are picked" (typed: Picks, is_scale: Bool) {
  // Some of these begin with others, and the scale's numbers aren't its positions.
  names = if is_scale {
    ["5", "4", "3", "2", "1", "0"]
  } else {
    ["Sick", "Sick child", "No", "Not known", "Café", "Choice"]
  }

  words = typed.map(pick => match pick.naming {
    :by_number if not is_scale => "{pick.at + 1}"
    :by_number | :by_name => Text(names[pick.at])
    :in_capitals => unicode.upper(names[pick.at])
    :as_choice => "choice {pick.at + 1}"
  })

  ticks = List.filled_by(6, at => if typed.any(pick => pick.at == at) { "X" } else { "-" })
  expect picked(names, words.join(each(",", ", ", "\n"))) == ticks.join("")
}

test "a name with a comma in it may be one of several" {
  expect picked(["Sick", "Child", "Sick, child", "Annual"], "sick, child, annual") == "--XX"
  expect picked(["Yes, always", "Yes, often", "No"], "yes, always, no") == "X-X"
}

test "a stray comma doesn't pick a choice that has no name" {
  expect picked(["Red", "Green", ""], "1,") fails Unclear.unknown("")
}

test "commas in names or astray never change which choices are picked" (typed: Picks) {
  names = ["1,000", "Yes, always", "Yes", "No, not ever, thanks", "No, not now", ""]
  words = typed.map(pick => {
    is_by_name = pick.naming is :by_name | :in_capitals and not names[pick.at].is_empty()
    if is_by_name { Text(names[pick.at]) } else { "{pick.at + 1}" }
  })

  ticks = List.filled_by(6, at => if typed.any(pick => pick.at == at) { "X" } else { "-" })
  answer = words.join(each(",", ", ", "\n"))
  expect picked(names, answer) == ticks.join("")
  expect picked(names, each("{answer},", ", {answer}")) fails Unclear.unknown("")
}

test "none is unclear for a checkbox that's called None" {
  expect picked(["None"], "none") fails Unclear.not_yes_or_no
}

test "a lone checkbox takes yes and no whatever it's called, and its own name never clears it" {
  name = each("I agree", "Yes", "Y", "X", "No", "N", "None", "None.", "N/A", "Nil", "0")
  expect picked([name], "yes") == "X" and picked([name], "no") == "-"

  ticks = picked([name], name) catch :not_yes_or_no { return }
  expect ticks == "X" or name == "No"
}

// What's printed before and after the number in a choice's name.
table Numbering | before: Str | after: Str {
  whole_name    | ""          | ""
  with_word     | ""          | " days"
  ordinal       | ""          | "th"
  range         | ""          | "-99"
  padded        | "0"         | ":30"
  after_word    | "Over "     | ""
}

data Numbered { number: Int where 0 <= it <= 12, numbering: Numbering }
type NumberedGroup = List<Numbered> where 2 <= it.size <= 5

test "a bare number is only a position if it can't be meant for another choice" (
  drawn: NumberedGroup,
) {
  names = drawn.map(choice => "{choice.numbering.before}{choice.number}{choice.numbering.after}")
  var offers_numbers = true
  for at, choice in drawn {
    is_others_position = 1 <= choice.number <= drawn.size and choice.number != at + 1
    if choice.numbering == :whole_name or (choice.numbering != :after_word and is_others_position) {
      offers_numbers = false
    }
  }

  views = names.map(name => name[..])
  how = room.describe(Space { slots: [], kind: :choices(choices_of(views)) })
  expect (names, how.contains(if offers_numbers { "the number or name of" } else { "the name of" }))
    == (names, true)

  for at, name in names {
    ticks = "-".repeat(at) + "X" + "-".repeat(names.size - at - 1)
    expect picked(views, "choice {at + 1}") == ticks
    if names.count(other => other == name) == 1 { expect picked(views, name) == ticks }

    number = "{at + 1}"
    if offers_numbers {
      expect picked(views, number) == ticks
    } else if not names.has(number) {
      expect picked(views, number) fails Unclear.unknown(number)
    }
  }
}

test "a number that begins another choice's name isn't taken for a position" with scenarios {
  form = """
    Rating: ( ) 5 Excellent  ( ) 4 Good  ( ) 3 Fair  ( ) 2 Weak  ( ) 1 Poor

    Dependants: [ ] None  [ ] 1 child  [ ] 2 children

    Priority: [ ] 1 Low  [ ] 2 Normal  [ ] 3 High

    Notice: [ ] 10 days  [ ] 20 days

    """

  expect_refused(
    form,
    ["5"],
    `Answer 1, to "Rating": "5" isn't a choice. There are 5 checkboxes. `
      + "Type the name of each one to tick, with commas between.",
  )

  questions = """
    Question 1 of 4: Rating
    Room: 5 checkboxes. Type the name of each one to tick, with commas between.
    Choice 1: 5 Excellent
    Choice 2: 4 Good
    Choice 3: 3 Fair
    Choice 4: 2 Weak
    Choice 5: 1 Poor
    Answer 1:

    Question 2 of 4: Dependants
    Room: 3 checkboxes. Type the name of each one to tick, with commas between.
    Choice 1: None
    Choice 2: 1 child
    Choice 3: 2 children
    Answer 2:

    Question 3 of 4: Priority
    Room: 3 checkboxes. Type the number or name of each one to tick, with commas between.
    Choice 1: 1 Low
    Choice 2: 2 Normal
    Choice 3: 3 High
    Answer 3:

    Question 4 of 4: Notice
    Room: 2 checkboxes. Type the number or name of each one to tick, with commas between.
    Choice 1: 10 days
    Choice 2: 20 days
    Answer 4:
    """

  expect_asked(form, questions, code: "691165b885")
  expect_filled(form, ["5 excellent", "choice 3", "2", "2"], """
    Rating: (X) 5 Excellent  ( ) 4 Good  ( ) 3 Fair  ( ) 2 Weak  ( ) 1 Poor

    Dependants: [ ] None  [ ] 1 child  [X] 2 children

    Priority: [ ] 1 Low  [X] 2 Normal  [ ] 3 High

    Notice: [ ] 10 days  [X] 20 days

    """)
}
