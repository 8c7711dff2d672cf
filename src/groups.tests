import ./form { Form }

// Shows each question as its label, and its choices in brackets.
fn asked(lines: [Str]) -> Text {
  Form(lines.join("\n"))
    .questions()
    .map(question => match question.space.kind {
      :choices(choices) => "{question.label} [{choices.map(choice => choice.name).join("/")}]"
      else => question.label
    })
    .join("; ")
}

test "a group may be a row, a list or a grid" {
  expect asked(["Shift", "[ ] Day  [ ] Night"]) == "Shift [Day/Night]"
  expect asked(["Shift:", "  [ ] Day", "", "  [ ] Night"]) == "Shift [Day/Night]"
  expect asked(["Shift:", "Day    [ ]", "Night  [ ]"]) == "Shift [Day/Night]"
  expect asked(["Size: [ ] S  [ ] M", "      [ ] L  [ ] XL", "[ ] XXL"]) == "Size [S/M/L/XL/XXL]"
}

test "each prompt begins a new group" {
  expect asked(["Ill?   [ ] Yes  [ ] No", "Hurt?  [ ] Yes  [ ] No", "[ ] I agree"])
    == "Ill? [Yes/No]; Hurt? [Yes/No]; I agree [I agree]"
  expect asked(["A:", "    [ ] Day", "    [ ] Night", "B:", "    [ ] Full", "    [ ] Part"])
    == "A [Day/Night]; B [Full/Part]"
  expect asked(["Shift:      Hours:", "[ ] Day     [ ] Full", "[ ] Night   [ ] Part"])
    == "Shift [Day/Night]; Hours [Full/Part]"
}

test "a blank that belongs to a choice is named after it" {
  expect asked(["Reason: [ ] Other: ______  [ ] Sick"]) == "Reason [Other/Sick]; Reason, Other"
  expect asked(["Reason:", "[ ] Sick", "    Doctor: ______", "[ ] Annual"])
    == "Reason [Sick/Annual]; Doctor"
}

test "a group and a blank each get their own label" {
  expect asked(["Name", "______", "Shift", "[ ] Day  [ ] Night"]) == "Name; Shift [Day/Night]"
}

test "checkboxes with no text beside them are named by their columns" {
  expect asked(["       Very bad  Good", "Food     [ ]     [ ]", "", "Rooms    [ ]     [ ]"])
    == "Food [Very bad/Good]; Rooms [Very bad/Good]"
  expect asked(["      Low Mid Top", "Food  [ ] [ ] [ ]"]) == "Food [Low/Mid/Top]"
  expect asked(["              Strongly", "       Agree  agree", "Food    [ ]    [ ]"])
    == "Food [Agree/Strongly agree]"
  expect asked(["Food  ( )  ( )", "      Bad  Good"]) == "Food [Bad/Good]"
}

test "brackets in a row are character boxes if they have no headings" {
  expect asked(["PIN: [ ] [ ] [ ] [ ]"]) == "PIN"
}

test "columns on the left of their questions give a question for each row" {
  expect asked(["Yes   No", "[ ]   [ ]   Do you have asthma?", "[ ]   [ ]   Do you have diabetes?"])
    == "Do you have asthma? [Yes/No]; Do you have diabetes? [Yes/No]"
  expect asked([
    "SAFETY CHECK",
    "",
    "Pass  Fail  N/A",
    "[ ]   [ ]   [ ]   1. Fire exits are clear",
    "[ ]   [ ]   [ ]   2. The alarm was tested",
    "[ ]   [ ]   [ ]   3. The first aid kit is full",
  ])
    == [
      "1. Fire exits are clear [Pass/Fail/N/A]",
      "2. The alarm was tested [Pass/Fail/N/A]",
      "3. The first aid kit is full [Pass/Fail/N/A]",
    ].join("; ")
}

test "a question after its boxes may be wrapped, or have a blank of its own" {
  expect asked([
    "Yes No",
    "[ ] [ ] 1. Do you have asthma or",
    "           any other lung disease?",
    "[ ] [ ] 2. Other: ______",
  ]) == "1. Do you have asthma or any other lung disease? [Yes/No]; 2. Other [Yes/No]; 2. Other"
  expect asked(["        Yes  No", "Asthma  [ ]  [ ]  Since: ____"]) == "Asthma [Yes/No]; Since"
}

test "a title or a subheading over columns on the left isn't their headings" {
  expect asked(["Yes   No", "[ ]   [ ]  Ill?", each("About you", "WOMEN ONLY"), "[ ]   [ ]  Hurt?"])
    == "Ill? [Yes/No]; Hurt? [Yes/No]"
  expect asked(["Yes   No", "[ ]   [ ]  Ill?", "Often Never", "[ ]   [ ]  Hurt?"])
    == "Ill? [Yes/No]; Hurt? [Often/Never]"
  expect asked(["Yes No  N/A", "( ) ( ) ( ) Ill?", "", "Pass Fail N/A", "( ) ( ) ( ) Exits"])
    == "Ill? [Yes/No/N/A]; Exits [Pass/Fail/N/A]"
  expect asked(["Yes   No", "[ ]   [ ]  Ill?", "Family History", "[ ]   [ ]  Hurt?"])
    == "Ill? [Yes/No]; Hurt? [Yes/No]"
  expect asked(["HEALTH", "yes     no", "[ ]     [ ]  Ill?"]) == "Ill? [yes/no]"
  expect asked(["Strongly", "agree     Agree", "[ ]       [ ]    Food"])
    == "Food [Strongly agree/Agree]"
}

test "checkboxes after a blank take its label" {
  expect asked(["Start time: ______  [ ] AM  [ ] PM", "End time:   ______  [ ] AM  [ ] PM"])
    == "Start time; Start time [AM/PM]; End time; End time [AM/PM]"
  expect asked([
    "Phone: ______________  [ ] Home  [ ] Work",
    "                       [ ] Cell  [ ] Fax",
    "",
    "Type:  [ ] Annual  [ ] Other: ______  [ ] Sick  [ ] Unpaid",
  ]) == "Phone; Phone [Home/Work/Cell/Fax]; Type [Annual/Other/Sick/Unpaid]; Type, Other"
}

test "checkboxes after a blank keep a label that's beside them or directly above them" {
  expect asked(["Time: ____  Part: [ ] AM  [ ] PM"]) == "Time; Part [AM/PM]"
  expect asked(["             Part", "Start: ____  [ ] AM  [ ] PM", "End:   ____  [ ] AM  [ ] PM"])
    == "Start; Part [AM/PM]; End; End [AM/PM]"
  expect asked(["            Part", "", "Time: ____  [ ] AM  [ ] PM"]) == "Time; Time [AM/PM]"
  expect asked(["Name: _____  (optional)", "Time: ____  [ ] AM  [ ] PM"])
    == "Name (optional); Time; Time [AM/PM]"
}

test "checkboxes take their blank's label from wherever it is, but not its caption" {
  expect asked(["Start                  End", "_____ [ ] AM [ ] PM    _____ [ ] AM [ ] PM"])
    == "Start; Start [AM/PM]; End; End [AM/PM]"
  expect asked(["______  [ ] Home  [ ] Work", "Phone"]) == "Phone; Phone [Home/Work]"
  expect asked(["Time: _____  [ ] AM  [ ] PM", "      HH MM"]) == "Time (HH MM); Time [AM/PM]"
  expect asked(["Name: _____  _____  [ ] Mr  [ ] Ms", "      First  Last"])
    == "Name, First; Name, Last; Name [Mr/Ms]"
  expect asked(["Away for ___ days  [ ] Paid  [ ] Unpaid"])
    == "Away for (blank) days; Away for (blank) days [Paid/Unpaid]"
  expect asked(["Time: ____  (tick one)  [ ] AM  [ ] PM"]) == "Time; Time (tick one) [AM/PM]"
  expect asked(["Phone: ____  [ ] Other: ____  [ ] Home"])
    == "Phone; Phone [Other/Home]; Phone, Other"
}

test "a choice's own blanks don't split its group" {
  blanks = each(
    "Other:      ____",
    "Other: ____  ____",
    "Other ____ to ____ days",
    "Other  (say which) ____",
  )
  expect asked(["Type: [ ] {blanks}  [ ] Sick  [ ] Unpaid"])
    .starts_with("Type [Other/Sick/Unpaid];")
}

test "a lone checkbox after a blank doesn't join another blank's checkboxes" {
  expect asked(["Time: ____  [ ] AM  [ ] PM", "Date: ____  [ ] Unknown"])
    == "Time; Time [AM/PM]; Date; Unknown [Unknown]"
}

test "a column's heading isn't the rest of the name over it" {
  expect asked(["Shift: [ ] Day  [ ] Night", "           Yes  No", "Ill?       [ ]  [ ]"])
    == "Shift [Day/Night]; Ill? [Yes/No]"
}

test "the captions of the blanks above don't split a row of checkboxes" {
  expect asked([
    "________________   ________________",
    "Surname            First name",
    "",
    "Status:  [ ] Staff [ ] Agency [ ] Visitor",
  ]) == "Surname; First name; Status [Staff/Agency/Visitor]"
}

test "a row with a prompt is only split by a heading that's meant for it" {
  row = "Shift: [ ] Day   [ ] Full"
  expect asked(["                 Hours", row]) == "Shift, Day [Day]; Full [Full]"
  expect asked(["                 Hours:", "", row]) == "Shift, Day [Day]; Hours, Full [Full]"
  expect asked(["                 TIMESHEET", "", row]) == "Shift [Day/Full]"
  expect asked(["______________   _____", "Name             Age", row])
    == "Name; Age; Shift [Day/Full]"
}

test "captions only name bare boxes if they're right over them, and nothing else does" {
  blanks = "      __________  _____"
  expect asked([blanks, "      Name        Age", "", "Food     [ ]   [   ]"])
    == "Name; Age; Food [/]"
  expect asked(["Food  [ ]         [ ]", "", "      Name        Age", blanks])
    == "Food [/]; Name; Age"
  expect asked(["Name: ______________", "      Yes   No", "", "Ill?  [ ]   [ ]"])
    == "Name; Ill? [Yes/No]"
}

test "a caption directly over a row of checkboxes stays with its blank" {
  expect asked(["Born: __________", "      MM DD YYYY", "At: __ [ ] AM  [ ] PM"])
    == "Born (MM DD YYYY); At; At [AM/PM]"
  expect asked(["Name: ________  ________", "      First     Last", "Title: [ ] Mr   [ ] Ms"])
    == "Name, First; Name, Last; Title [Mr/Ms]"
  expect asked(["Name: __________________", "           Part", "At: _____  [ ] AM  [ ] PM"])
    == "Name; At; Part [AM/PM]"
  expect asked([
    "             AM    PM",
    "In:  ______  ( )   ( )",
    "     Hour and minute",
    "Out: ______  ( )   ( )",
  ]) == "In (Hour and minute); In [AM/PM]; Out; Out [AM/PM]"
}

test "a checkbox with a name isn't one more box of the table over it" {
  expect asked(["Yes  No", "[ ]  [ ]  Ill?", "", "[ ] I agree"])
    == "Ill? [Yes/No]; I agree [I agree]"
}

test "rows that have their headings underneath each keep their own" {
  expect asked(["Food  ( )   ( )", "      Bad   Good", "", "Pace  ( )   ( )", "      Slow  Fast"])
    == "Food [Bad/Good]; Pace [Slow/Fast]"
}

test "the labels and headings of other checkboxes don't split a row" {
  expect asked([
    "Pass  Fail  N/A",
    "[ ]   [ ]   [ ]   Exits clear?" + each("", "\n"),
    "Bank:  [ ] Unpaid   [ ] Small   [ ] Green   [ ] Daily",
  ]) == "Exits clear? [Pass/Fail/N/A]; Bank [Unpaid/Small/Green/Daily]"
  expect asked(["[ ] Yes  [ ] No  Ill?", "", "Bank:  [ ] Red   [ ] Green"])
    == "Ill? [Yes/No]; Bank [Red/Green]"
  expect asked(["Food     [ ]  [ ]", "         Bad  Good", "", "Bank", "[ ] Red  [ ] Green"])
    == "Food [Bad/Good]; Bank [Red/Green]"
}

test "headings under a row don't go to the next row, even if that's in other columns" {
  expect asked([
    "Food  ( )   ( )",
    "      Bad   Good" + each("", "\n"),
    "Pace  ( )    ( )",
    "      Slow   Fast",
  ]) == "Food [Bad/Good]; Pace [Slow/Fast]"
}

test "a checkbox by itself doesn't join a row that has ended with its question" {
  expect asked(["[ ] Yes  [ ] No  Ill?", "", "[ ] I agree"]) == "Ill? [Yes/No]; I agree [I agree]"
  expect asked(["[ ] Yes  [ ] No  Ill?", "[ ] Unsure"]) == "Ill? [Yes/No/Unsure]"
  expect asked(["Pass  Fail", "[ ]   [ ]  Exits", "[ ] I agree"])
    == "Exits [Pass/Fail]; I agree [I agree]"
}

test "a blank's label doesn't split a row that has its own label over it" {
  expect asked(["         Name   _____", "", "Bank", "( ) Red  ( ) Green"])
    == "Name; Bank [Red/Green]"
  expect asked([
    "     ______  Name", "", "         __", "         Age", "", "Bank", "( ) Red  ( ) Green",
  ]) == "Name; Age; Bank [Red/Green]"
}

test "names stay on the left of their boxes if a labeled blank follows" {
  expect asked(["Title: Mr [ ] Mrs [ ] Ms [ ] Other ______"]) == "Title [Mr/Mrs/Ms]; Other"
  expect asked(["Shift: Day [ ] Night [ ] Date: ______"]) == "Shift [Day/Night]; Date"
}

test "names stay on the right of their boxes if the last box has only a blank" {
  expect asked(["Gift: [ ] $10  [ ] $25  [ ] ______"]) == "Gift [$10/$25/]; Gift"
}

test "a checkbox that's repeated after each blank is asked with its own blank's label" {
  expect asked(["Hotel  ______  [ ] Receipt", "Meals  ______  [ ] Receipt"])
    == "Hotel; Hotel, Receipt [Receipt]; Meals; Meals, Receipt [Receipt]"
}

test "a statement after each row of named checkboxes is that row's label" {
  expect asked(["[ ] Pass  [ ] Fail   Exits are clear", "[ ] Pass  [ ] Fail   Alarm tested"])
    == "Exits are clear [Pass/Fail]; Alarm tested [Pass/Fail]"
  expect asked(["[ ] Yes  [ ] No   I own a car."]) == "I own a car. [Yes/No]"
}

test "a remark after a row of checkboxes doesn't replace its label, or split its group" {
  row = "[ ] Yes  [ ] No   If no, go to 5"
  expect asked(["Ill?", row, "Hurt?", row]) == "Ill? [Yes/No]; Hurt? [Yes/No]"
  expect asked(["Size: [ ] S  [ ] M", "      [ ] L  [ ] XL   See chart"]) == "Size [S/M/L/XL]"
}

test "a column of blanks after a table's checkboxes has a question for each row" {
  expect asked([
    "        Yes   No    Comment",
    "Smoke   [ ]   [ ]   __________",
    "Drink   [ ]   [ ]   __________",
  ]) == "Smoke [Yes/No]; Smoke, Comment; Drink [Yes/No]; Drink, Comment"
  expect asked(["| Item  | Yes | No  | Comment |", "| Smoke | [ ] | [ ] |         |"])
    == "Smoke [Yes/No]; Smoke, Comment"
}

test "a table's row that lacks some boxes has the headings of the columns that it's in" {
  expect asked([
    "         Mon  Tue  Wed",
    "Early    [ ]       [ ]",
    "Late     [ ]  [ ]  [ ]",
    "Evening       [ ]  [ ]",
    "Night    [ ]",
  ]) == "Early [Mon/Wed]; Late [Mon/Tue/Wed]; Evening [Tue/Wed]; Night, Mon [Mon]"
}

test "short blanks for yes and no may come in either order, or with a third answer" {
  expect asked(["Insured? ___ Yes ___ No ___ N/A"]) == "Insured? [Yes/No/N/A]"
  expect asked(["Insured? ___ No ___ Yes"]) == "Insured? [No/Yes]"
}

test "headings and names aren't run together for looking like numbers or following a sentence" {
  expect asked(["       1.    2.    3.", "Food   [ ]   [ ]   [ ]"]) == "Food [1./2./3.]"
  expect asked(["Part #  Description", "______  ___________"]) == "Part #; Description"
  expect asked(["I have read the rules.  Yes [ ]  No [ ]"]) == "I have read the rules. [Yes/No]"
  expect asked(["1.  Which shift?", "[ ] Day  [ ] Night"]) == "1. Which shift? [Day/Night]"
}

test "a sign may be a choice's name, a column's heading or a blank's currency" {
  expect asked(["Rh: [ ] +  [ ] -"]) == "Rh [+/-]"
  expect asked(["Pay in:  $ [ ]  £ [ ]  € [ ]"]) == "Pay in [$/£/€]"
  expect asked(["      #    %", "Men   ___  ___"]) == "Men, #; Men, %"
  expect asked(["Fee: ____ €   ____ $"]) == "Fee (€); Fee ($)"
}

test "a list's bullet isn't a name" {
  bullet = each("-", "+", "*", "•", ">")
  expect asked(["Shift:", "{bullet} [ ] Day", "{bullet} [ ] Night"]) == "Shift [Day/Night]"
}

test "a scale with a name at each end has those as its first and last choices" {
  expect asked(["Service   Poor  ( ) ( ) ( )  Great"]) == "Service, Poor to Great [Poor//Great]"
}

test "a dash that's typed as two hyphens doesn't split a name" {
  expect asked(["Age: [ ] 18--24  [ ] 25--34"]) == "Age [18--24/25--34]"
}

test "a blank's label or heading isn't the rest of the checkbox's name over it" {
  expect asked(["[ ] I agree", "    Signature", "    ____________"])
    == "I agree [I agree]; Signature"
  expect asked(["[ ] Agree", "    In    Out", "Mon ____  ____"])
    == "Agree [Agree]; Mon, In; Mon, Out"
}

test "a name may still be wrapped just over a blank that has a caption" {
  expect asked(["[ ] I work for", "    Acme Ltd", "    __________", "    Signature"])
    == "I work for Acme Ltd [I work for Acme Ltd]; Signature"
}

test "a question that goes on under its own beginning is read whole" {
  expect asked([
    "1. Have you ever had an    [ ] Yes  [ ] No",
    "   operation?",
    "2. Name of the             ______________",
    "   hospital:",
  ]) == "1. Have you ever had an operation? [Yes/No]; 2. Name of the hospital"
}

test "an ornament beside a named checkbox changes nothing" {
  sign = each("-", "+", "#", "➜", "☎", "❖")
  expect asked(["Ill?  {sign} [ ] Yes  [ ] No"]) == "Ill? [Yes/No]"
  expect asked(["Shift:  {sign} [ ] Day   {sign} [ ] Night"]) == "Shift [Day/Night]"
  expect asked(["Shift:", "[ ]  {sign}  Day", "[ ]  {sign}  Night"]) == "Shift [Day/Night]"
}

test "a frame's corner doesn't make a dash a name" {
  expect asked(["+-----------------+", "| Food  [ ] - [ ] |"]) == "Food [/]"
}

test "an instruction after a prompt isn't the first box's name" {
  instruction = each("Tick one", "Check one", "Please choose")
  expect asked(["Ill? {instruction} [ ] A cold [ ] Other ____"])
    == "Ill? {instruction} [A cold/Other]; Ill? {instruction}, Other"
}

test "a scale with names at its ends doesn't take another space's caption or headings" {
  scale = "Poor   ( )   ( )   Great"
  expect asked(["Name: ______________", "       In    ink", "", scale])
    == "Name (In, ink); Poor to Great [Poor/Great]"
  expect asked(["Food    ( )    ( )", "        Bad    Good", "", scale])
    == "Food [Bad/Good]; Poor to Great [Poor/Great]"
}
