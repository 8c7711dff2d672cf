import ./helpers { questions_of }
import ./sheet { Sheet }

fn names(text: Str) -> Text {
  layout = Layout(Sheet(text))
  var is_used = List.filled(layout.items.size, false)
  find(layout, edit is_used)
    .map(option => if option.prompt.is_empty() {
      option.name
    } else {
      "<{option.prompt}> {option.name}"
    })
    .join("/")
}

test names {
  "[ ] Day [ ] Night"                            => "Day/Night"
  "Day [ ] Night [ ]"                            => "Day/Night"
  "Shift [ ] Day [ ] Night"                      => "<Shift> Day/Night"
  "Shift [ ]  Day  [ ]  Night"                   => "<Shift> Day/Night"
  "Shift: Day [ ] Night [ ]"                     => "<Shift> Day/Night"
  "Shift   Day [ ]   Night [ ]   See below"      => "<Shift> Day/Night"
  "Day     [ ]  Night   [ ]  Hours: ___"         => "Day/Night"
  "Type:  [ ]  Sick  [ ]  Other: ____"           => "<Type> Sick/Other"
  "Ill? Yes [ ] No [ ] If so, why: ____"         => "<Ill?> Yes/No"
  "Ill? Yes [ ] No [ ]  Hurt? Yes [ ] No [ ]"    => "<Ill?> Yes/No/<Hurt?> Yes/No"
  "Ill? [ ] Yes [ ] No   Hurt? [ ] Yes [ ] No"   => "<Ill?> Yes/No/<Hurt?> Yes/No"
  "[ ] Yes [ ] No   Are you ill?"                => "<Are you ill?> Yes/No"
  "1. [ ] Day"                                   => "1. Day"
  "Urgent [ ]    Date: ____"                     => "Urgent"
  "[ ] I agree to all of\n    the terms\n[ ] No" => "I agree to all of the terms/No"
}

test "names stay on the left of their boxes if a labeled blank follows" {
  expect questions_of("Title: Mr [ ] Mrs [ ] Ms [ ] Other ______") == ["Title=Mr/Mrs/Ms", "Other"]
  expect questions_of("Shift: Day [ ] Night [ ] Date: ______") == ["Shift=Day/Night", "Date"]
}

test "names stay on the right of their boxes if the last box has only a blank" {
  expect questions_of("Gift: [ ] $10  [ ] $25  [ ] ______") == ["Gift=$10/$25/", "Gift"]
}

test "an instruction after a prompt isn't the first box's name" {
  instruction = each("Tick one", "Check one", "Please choose")
  expect questions_of("Ill? {instruction} [ ] A cold [ ] Other ____")
    == ["Ill? {instruction}=A cold/Other", "Ill? {instruction}, Other"]
}

test "a sign may be a choice's name, a column's heading or a blank's currency" {
  expect questions_of("Rh: [ ] +  [ ] -") == ["Rh=+/-"]
  expect questions_of("Pay in:  $ [ ]  £ [ ]  € [ ]") == ["Pay in=$/£/€"]
  expect questions_of("      #    %\nMen   ___  ___") == ["Men, #", "Men, %"]
  expect questions_of("Fee: ____ €   ____ $") == ["Fee (€)", "Fee ($)"]
}

test "a list's bullet isn't a name" {
  bullet = each("-", "+", "*", "•", ">")
  expect questions_of("Shift:\n{bullet} [ ] Day\n{bullet} [ ] Night") == ["Shift=Day/Night"]
}

test "an ornament beside a named checkbox changes nothing" {
  sign = each("-", "+", "#", "➜", "☎", "❖")
  expect questions_of("Ill?  {sign} [ ] Yes  [ ] No") == ["Ill?=Yes/No"]
  expect questions_of("Shift:  {sign} [ ] Day   {sign} [ ] Night") == ["Shift=Day/Night"]
  expect questions_of("Shift:\n[ ]  {sign}  Day\n[ ]  {sign}  Night") == ["Shift=Day/Night"]
}

test "a frame's corner doesn't make a dash a name" {
  expect questions_of("+-----------------+\n| Food  [ ] - [ ] |") == ["Food=/"]
}

test "a dash that's typed as two hyphens doesn't split a name" {
  expect questions_of("Age: [ ] 18--24  [ ] 25--34") == ["Age=18--24/25--34"]
}

test "headings and names aren't run together for looking like numbers or following a sentence" {
  expect questions_of("       1.    2.    3.\nFood   [ ]   [ ]   [ ]") == ["Food=1./2./3."]
  expect questions_of("Part #  Description\n______  ___________") == ["Part #", "Description"]
  expect questions_of("I have read the rules.  Yes [ ]  No [ ]")
    == ["I have read the rules.=Yes/No"]
  expect questions_of("1.  Which shift?\n[ ] Day  [ ] Night") == ["1. Which shift?=Day/Night"]
}

test "a blank's label or heading isn't the rest of the checkbox's name over it" {
  expect questions_of("[ ] I agree\n    Signature\n    ____________")
    == ["I agree=I agree", "Signature"]
  expect questions_of("[ ] Agree\n    In    Out\nMon ____  ____")
    == ["Agree=Agree", "Mon, In", "Mon, Out"]
}

test "a name may still be wrapped just over a blank that has a caption" {
  expect questions_of("[ ] I work for\n    Acme Ltd\n    __________\n    Signature")
    == ["I work for Acme Ltd=I work for Acme Ltd", "Signature"]
}
