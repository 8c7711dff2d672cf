// Draws groups of checkboxes that came with some of their boxes ticked.
import server/scenarios
import ./form { Form }
import ./helpers { filled, questions_of }
import ./main { expect_asked, expect_filled }

// `written` is how filling ticks the empty box.
table Checkbox | clear: Str | ticked: Str | written: Str {
  square       | "[ ]"      | "[x]"       | "[X]"
  round        | "( )"      | "(X)"       | "(X)"
  round_small  | "( )"      | "(x)"       | "(X)"
  underlined   | "(_)"      | "(X)"       | "(X)"
  wide         | "[  ]"     | "[X ]"      | "[X ]"
  wide_small   | "[  ]"     | "[x ]"      | "[X ]"
  wider        | "[   ]"    | "[ X ]"     | "[ X ]"
  wider_small  | "[   ]"    | "[ x ]"     | "[ X ]"
  circle       | "○"        | "●"         | "●"
  large_circle | "◯"        | "●"         | "●"
  round_tick   | "( )"      | "(✓)"       | "(X)"
  star         | "[ ]"      | "[*]"       | "[X]"
  lined_star   | "[_]"      | "[*]"       | "[X]"
  small_square | "□"        | "■"         | "☒"
  ballot       | "☐"        | "■"         | "☒"
}

type Arrangement =
  | row
  | row_named_on_left
  | row_after_dots
  | list
  | list_named_on_left
  | columns
  | cells

// At least one box is empty.
type Ticks = List<Bool> where 2 <= it.size <= 4 and it.has(false)

const names: List<Text> = ["Yes", "No", "Later", "Never"]

fn drawn(arrangement: Arrangement, boxes: [Text]) -> Text {
  after = List.filled_by(boxes.size, at => "{boxes[at]} {names[at]}")
  before = List.filled_by(boxes.size, at => names[at].pad_end(6) + boxes[at])
  headings = names[..boxes.size].map(name => name.pad_end(8))
  columns = boxes.map(box => box.pad_end(8))
  match arrangement {
    :row => "Going:  " + after.join("  ")
    :row_named_on_left => "Going:  " + before.join("   ")
    :row_after_dots => "Going ...... " + after.join("  ")
    :list => "Going:\n" + after.join("\n")
    :list_named_on_left => "Going:\n" + before.join("\n")
    :columns => "       {headings.join("")}\nGoing  {columns.join("")}"
    :cells => "| Item  | {headings.join("| ")}|\n| Going | {columns.join("| ")}|"
  }
}

test "every box of a group is offered, and only the one that's picked ends up ticked" (
  box: Checkbox,
  ticks: Ticks,
) {
  for arrangement in Arrangement.all {
    text = drawn(
      arrangement,
      ticks.map(is_ticked => Text(if is_ticked { box.ticked } else { box.clear })),
    )
    shown = List.filled_by(ticks.size, at => names[at] + if ticks[at] { "*" } else { "" })
    expect (text, questions_of(text)) == (text, ["Going={shown.join("/")}"])
    expect filled(text, [""]) == text

    for pick, was_ticked in ticks {
      var boxes = ticks.map(_ => Text(box.clear))
      boxes[pick] = if was_ticked { box.ticked } else { box.written }
      expect filled(text, [names[pick]]) == drawn(arrangement, boxes)
    }
  }
}

test "beside any mark, Yes or No leaves only its own box ticked" {
  box = each(Checkbox.all)
  pattern = each("<1> Yes  <2> No", "<2> No <1> Yes", "No <2> Yes <1> Say why.", "Yes: <1> No: <2>")
  for (yes, no) in [(box.ticked, box.clear), (box.clear, box.ticked)] {
    text = with_boxes(pattern, yes, no)
    expect (text, Form(text).questions().size) == (text, 1)
    expect filled(text, ["yes"])
      == with_boxes(pattern, if yes == box.clear { box.written } else { yes }, box.clear)
    expect filled(text, ["no"])
      == with_boxes(pattern, box.clear, if no == box.clear { box.written } else { no })
  }
}

fn with_boxes(pattern: Str, yes: Str, no: Str) -> Text {
  "Insured? " + pattern.replace("<1>", yes).replace("<2>", no)
}

test "a star that stays text leaves the small blanks beside it alone" {
  expect questions_of("MI [*]: [_]") == ["MI [*]"]
  expect questions_of("Age: [   ]  [*] Name: ____") == ["Age", "[*] Name"]
}

test questions_of {
  "Mark one (X): ( ) Tea  ( ) Coffee"                => ["Mark one (X)=Tea/Coffee"]
  "Mark one (X)： ( ) Tea  ( ) Coffee"               => ["Mark one (X)=Tea/Coffee"]
  "● Ill? ○ Yes  ○ No"                               => ["● Ill?=Yes/No"]
  "● Ill？ ○ Yes  ○ No"                              => ["● Ill？=Yes/No"]
  "Mark one (X): (X) Tea  ( ) Coffee"                => ["Mark one (X)=Tea*/Coffee"]
  "Ill? ( ) Yes  ( ) No  Hurt? (X) Yes"              => ["Ill?=Yes/No"]
  "Drink:\n(X) Tea\n[ ] Milk\n(x) Juice\n( ) Coffee" => ["Drink=Tea*/Milk/Juice*/Coffee"]
  "Ill?   (X) Yes\nHurt?  ( ) Yes"                   => ["Ill? Yes=Yes*", "Hurt? Yes=Yes"]
}

test "a mark stays text unless an empty box of its shape is in its row or its column" {
  text = each(
    "(X) Tea",
    "● Tea\n● Coffee",
    "(X) Tea  (X) Coffee",
    "(X) Tea  [ ] Coffee",
    "(X) Tea  (  ) Coffee",
    "[ X ] Tea  [  ] Coffee",
    "[X ] Tea  [   ] Coffee",
    "[ X] Tea  [  ] Coffee",
    "● Tea  ☐ Coffee",
    "■ Tea  ○ Coffee",
    "(✓) Tea  [ ] Coffee",
    "Tick one (✓): ( ) Tea  ( ) Coffee",
    "■ Ill? □ Yes  □ No",
    "[ X ] Tea  [   ][   ]",
    "(X) Tea\n\n( ) Coffee",
    "(X) Tea with\n    milk\n( ) Coffee",
    "● Drink\n  ○ Tea\n  ○ Coffee",
    "( ) Tea  Other: (X)",
  )

  expect not questions_of(text).any(question => question.contains("*"))
}

test "a tick that the form came with is offered, and is cleared by another choice" with scenarios {
  form = """
    Contract: (X) Full time  ( ) Part time  ( ) Casual

    Site: [   ] Leeds  [ X ] York

    Paid by:
    ● Transfer
    ○ Cheque

    Mark one (X): ( ) Tea  ( ) Coffee

    """

  expect_filled(form, ["part time", "1", "cheque", "tea"], """
    Contract: ( ) Full time  (X) Part time  ( ) Casual

    Site: [ X ] Leeds  [   ] York

    Paid by:
    ○ Transfer
    ● Cheque

    Mark one (X): (X) Tea  ( ) Coffee

    """)

  how = "Type the number or name of each one to tick, with commas between."
  questions = """
    Question 1 of 4: Contract
    Room: 3 checkboxes. {how} That clears the others.
    Choice 1: Full time (already ticked)
    Choice 2: Part time
    Choice 3: Casual
    Answer 1:

    Question 2 of 4: Site
    Room: 2 checkboxes. {how} That clears the others.
    Choice 1: Leeds
    Choice 2: York (already ticked)
    Answer 2:

    Question 3 of 4: Paid by
    Room: 2 checkboxes. {how} That clears the others.
    Choice 1: Transfer (already ticked)
    Choice 2: Cheque
    Answer 3:

    Question 4 of 4: Mark one (X)
    Room: 2 checkboxes. {how}
    Choice 1: Tea
    Choice 2: Coffee
    Answer 4:
    """

  expect_asked(form, questions, code: "09dd09754f")
}

test "a tick, a star or a filled square beside an empty box came ticked" with scenarios {
  form = """
    Insured? (✓) Yes  ( ) No

    Driver?  [*] Yes  [ ] No

    Member?  ■ Yes  □ No

    """

  questions = """
    Question 1 of 3: Insured?
    Room: 2 checkboxes. Type the number or name of each one to tick, with commas between. That clears the others.
    Choice 1: Yes (already ticked)
    Choice 2: No
    Answer 1:

    Question 2 of 3: Driver?
    Room: 2 checkboxes. Type the number or name of each one to tick, with commas between. That clears the others.
    Choice 1: Yes (already ticked)
    Choice 2: No
    Answer 2:

    Question 3 of 3: Member?
    Room: 2 checkboxes. Type the number or name of each one to tick, with commas between. That clears the others.
    Choice 1: Yes (already ticked)
    Choice 2: No
    Answer 3:
    """

  expect_asked(form, questions, code: "8d9d0bd7fa")

  expected = """
    Insured? (✓) Yes  ( ) No

    Driver?  [ ] Yes  [X] No

    Member?  □ Yes  ☒ No

    """

  expect_filled(form, ["yes", "no", "no"], expected)
}
