import ./sheet { Sheet }

fn names(text: Str) -> Text {
  layout = Layout(Sheet(text))
  var is_used = List.filled(layout.items.size, false)
  find(layout, edit is_used)
    .map(option => if option.prompt.is_empty() {
      option.name
    } else {
      "<{option.prompt}> {option.name}"
    })
    .join("/")
}

test names {
  "[ ] Day [ ] Night"                            => "Day/Night"
  "Day [ ] Night [ ]"                            => "Day/Night"
  "Shift [ ] Day [ ] Night"                      => "<Shift> Day/Night"
  "Shift [ ]  Day  [ ]  Night"                   => "<Shift> Day/Night"
  "Shift: Day [ ] Night [ ]"                     => "<Shift> Day/Night"
  "Shift   Day [ ]   Night [ ]   See below"      => "<Shift> Day/Night"
  "Day     [ ]  Night   [ ]  Hours: ___"         => "Day/Night"
  "Type:  [ ]  Sick  [ ]  Other: ____"           => "<Type> Sick/Other"
  "Ill? Yes [ ] No [ ] If so, why: ____"         => "<Ill?> Yes/No"
  "Ill? Yes [ ] No [ ]  Hurt? Yes [ ] No [ ]"    => "<Ill?> Yes/No/<Hurt?> Yes/No"
  "Ill? [ ] Yes [ ] No   Hurt? [ ] Yes [ ] No"   => "<Ill?> Yes/No/<Hurt?> Yes/No"
  "[ ] Yes [ ] No   Are you ill?"                => "<Are you ill?> Yes/No"
  "1. [ ] Day"                                   => "1. Day"
  "Urgent [ ]    Date: ____"                     => "Urgent"
  "[ ] I agree to all of\n    the terms\n[ ] No" => "I agree to all of the terms/No"
}
