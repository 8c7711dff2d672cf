import server/scenarios
import ./helpers { questions_of }
import ./main { expect_code, expect_filled }

test "a group may be a row, a list or a grid" {
  expect questions_of("Shift\n[ ] Day  [ ] Night") == ["Shift=Day/Night"]
  expect questions_of("Shift:\n  [ ] Day\n\n  [ ] Night") == ["Shift=Day/Night"]
  expect questions_of("Shift:\nDay    [ ]\nNight  [ ]") == ["Shift=Day/Night"]
  expect questions_of("Size: [ ] S  [ ] M\n      [ ] L  [ ] XL\n[ ] XXL") == ["Size=S/M/L/XL/XXL"]
}

test "each prompt begins a new group" {
  expect questions_of("Ill?   [ ] Yes  [ ] No\nHurt?  [ ] Yes  [ ] No\n[ ] I agree")
    == ["Ill?=Yes/No", "Hurt?=Yes/No", "I agree=I agree"]
  expect questions_of("A:\n    [ ] Day\n    [ ] Night\nB:\n    [ ] Full\n    [ ] Part")
    == ["A=Day/Night", "B=Full/Part"]
  expect questions_of("Shift:      Hours:\n[ ] Day     [ ] Full\n[ ] Night   [ ] Part")
    == ["Shift=Day/Night", "Hours=Full/Part"]
}

test "a blank that belongs to a choice is named after it" {
  expect questions_of("Reason: [ ] Other: ______  [ ] Sick")
    == ["Reason=Other/Sick", "Reason, Other"]
  expect questions_of("Reason:\n[ ] Sick\n    Doctor: ______\n[ ] Annual")
    == ["Reason=Sick/Annual", "Doctor"]
}

test "a group and a blank each get their own label" {
  expect questions_of("Name\n______\nShift\n[ ] Day  [ ] Night") == ["Name", "Shift=Day/Night"]
}

test "checkboxes with no text beside them are named by their columns" {
  expect questions_of("       Very bad  Good\nFood     [ ]     [ ]\n\nRooms    [ ]     [ ]")
    == ["Food=Very bad/Good", "Rooms=Very bad/Good"]
  expect questions_of("      Low Mid Top\nFood  [ ] [ ] [ ]") == ["Food=Low/Mid/Top"]
  expect questions_of("              Strongly\n       Agree  agree\nFood    [ ]    [ ]")
    == ["Food=Agree/Strongly agree"]
  expect questions_of("Food  ( )  ( )\n      Bad  Good") == ["Food=Bad/Good"]
}

test "brackets in a row are character boxes if they have no headings" {
  expect questions_of("PIN: [ ] [ ] [ ] [ ]") == ["PIN"]
}

test "columns on the left of their questions give a question for each row" {
  expect questions_of(
    "Yes   No\n[ ]   [ ]   Do you have asthma?\n[ ]   [ ]   Do you have diabetes?"
  ) == ["Do you have asthma?=Yes/No", "Do you have diabetes?=Yes/No"]
  expect questions_of("""
    SAFETY CHECK

    Pass  Fail  N/A
    [ ]   [ ]   [ ]   1. Fire exits are clear
    [ ]   [ ]   [ ]   2. The alarm was tested
    [ ]   [ ]   [ ]   3. The first aid kit is full
    """)
    == [
      "1. Fire exits are clear=Pass/Fail/N/A",
      "2. The alarm was tested=Pass/Fail/N/A",
      "3. The first aid kit is full=Pass/Fail/N/A",
    ]
}

test "a question after its boxes may be wrapped, or have a blank of its own" {
  expect questions_of("""
    Yes No
    [ ] [ ] 1. Do you have asthma or
               any other lung disease?
    [ ] [ ] 2. Other: ______
    """)
    == ["1. Do you have asthma or any other lung disease?=Yes/No", "2. Other=Yes/No", "2. Other"]
  expect questions_of("        Yes  No\nAsthma  [ ]  [ ]  Since: ____")
    == ["Asthma=Yes/No", "Since"]
}

test "a title or a subheading over columns on the left isn't their headings" {
  expect questions_of(
    "Yes   No\n[ ]   [ ]  Ill?\n{each("About you", "WOMEN ONLY")}\n[ ]   [ ]  Hurt?"
  ) == ["Ill?=Yes/No", "Hurt?=Yes/No"]
  expect questions_of("Yes   No\n[ ]   [ ]  Ill?\nOften Never\n[ ]   [ ]  Hurt?")
    == ["Ill?=Yes/No", "Hurt?=Often/Never"]
  expect questions_of("Yes No  N/A\n( ) ( ) ( ) Ill?\n\nPass Fail N/A\n( ) ( ) ( ) Exits")
    == ["Ill?=Yes/No/N/A", "Exits=Pass/Fail/N/A"]
  expect questions_of("Yes   No\n[ ]   [ ]  Ill?\nFamily History\n[ ]   [ ]  Hurt?")
    == ["Ill?=Yes/No", "Hurt?=Yes/No"]
  expect questions_of("HEALTH\nyes     no\n[ ]     [ ]  Ill?") == ["Ill?=yes/no"]
  expect questions_of("Strongly\nagree     Agree\n[ ]       [ ]    Food")
    == ["Food=Strongly agree/Agree"]
}

test "checkboxes after a blank take its label" {
  expect questions_of("Start time: ______  [ ] AM  [ ] PM\nEnd time:   ______  [ ] AM  [ ] PM")
    == ["Start time", "Start time=AM/PM", "End time", "End time=AM/PM"]
  expect questions_of("""
    Phone: ______________  [ ] Home  [ ] Work
                           [ ] Cell  [ ] Fax

    Type:  [ ] Annual  [ ] Other: ______  [ ] Sick  [ ] Unpaid
    """)
    == ["Phone", "Phone=Home/Work/Cell/Fax", "Type=Annual/Other/Sick/Unpaid", "Type, Other"]
}

test "checkboxes after a blank keep a label that's beside them or directly above them" {
  expect questions_of("Time: ____  Part: [ ] AM  [ ] PM") == ["Time", "Part=AM/PM"]
  expect questions_of("             Part\nStart: ____  [ ] AM  [ ] PM\nEnd:   ____  [ ] AM  [ ] PM")
    == ["Start", "Part=AM/PM", "End", "End=AM/PM"]
  expect questions_of("            Part\n\nTime: ____  [ ] AM  [ ] PM") == ["Time", "Time=AM/PM"]
  expect questions_of("Name: _____  (optional)\nTime: ____  [ ] AM  [ ] PM")
    == ["Name (optional)", "Time", "Time=AM/PM"]
}

test "checkboxes take their blank's label from wherever it is, but not its caption" {
  expect questions_of("Start                  End\n_____ [ ] AM [ ] PM    _____ [ ] AM [ ] PM")
    == ["Start", "Start=AM/PM", "End", "End=AM/PM"]
  expect questions_of("______  [ ] Home  [ ] Work\nPhone") == ["Phone", "Phone=Home/Work"]
  expect questions_of("Time: _____  [ ] AM  [ ] PM\n      HH MM") == ["Time (HH MM)", "Time=AM/PM"]
  expect questions_of("Name: _____  _____  [ ] Mr  [ ] Ms\n      First  Last")
    == ["Name, First", "Name, Last", "Name=Mr/Ms"]
  expect questions_of("Away for ___ days  [ ] Paid  [ ] Unpaid")
    == ["Away for (blank) days", "Away for (blank) days=Paid/Unpaid"]
  expect questions_of("Time: ____  (tick one)  [ ] AM  [ ] PM") == ["Time", "Time (tick one)=AM/PM"]
  expect questions_of("Phone: ____  [ ] Other: ____  [ ] Home")
    == ["Phone", "Phone=Other/Home", "Phone, Other"]
}

test "a choice's own blanks don't split its group" {
  blanks = each(
    "Other:      ____",
    "Other: ____  ____",
    "Other ____ to ____ days",
    "Other  (say which) ____",
  )
  expect questions_of("Type: [ ] {blanks}  [ ] Sick  [ ] Unpaid")
    .join("; ")
    .starts_with("Type=Other/Sick/Unpaid;")
}

test "a lone checkbox after a blank doesn't join another blank's checkboxes" {
  expect questions_of("Time: ____  [ ] AM  [ ] PM\nDate: ____  [ ] Unknown")
    == ["Time", "Time=AM/PM", "Date", "Unknown=Unknown"]
}

test "a column's heading isn't the rest of the name over it" {
  expect questions_of("Shift: [ ] Day  [ ] Night\n           Yes  No\nIll?       [ ]  [ ]")
    == ["Shift=Day/Night", "Ill?=Yes/No"]
}

test "the captions of the blanks above don't split a row of checkboxes" {
  expect questions_of("""
    ________________   ________________
    Surname            First name

    Status:  [ ] Staff [ ] Agency [ ] Visitor
    """)
    == ["Surname", "First name", "Status=Staff/Agency/Visitor"]
}

test "a row with a prompt is only split by a heading that's meant for it" {
  row = "Shift: [ ] Day   [ ] Full"
  expect questions_of("                 Hours\n{row}") == ["Shift, Day=Day", "Full=Full"]
  expect questions_of("                 Hours:\n\n{row}") == ["Shift, Day=Day", "Hours, Full=Full"]
  expect questions_of("                 TIMESHEET\n\n{row}") == ["Shift=Day/Full"]
  expect questions_of("______________   _____\nName             Age\n{row}")
    == ["Name", "Age", "Shift=Day/Full"]
}

test "captions only name bare boxes if they're right over them, and nothing else does" {
  blanks = "      __________  _____"
  expect questions_of("{blanks}\n      Name        Age\n\nFood     [ ]   [   ]")
    == ["Name", "Age", "Food=/"]
  expect questions_of("Food  [ ]         [ ]\n\n      Name        Age\n{blanks}")
    == ["Food=/", "Name", "Age"]
  expect questions_of("Name: ______________\n      Yes   No\n\nIll?  [ ]   [ ]")
    == ["Name", "Ill?=Yes/No"]
}

test "a caption directly over a row of checkboxes stays with its blank" {
  expect questions_of("Born: __________\n      MM DD YYYY\nAt: __ [ ] AM  [ ] PM")
    == ["Born (MM DD YYYY)", "At", "At=AM/PM"]
  expect questions_of("Name: ________  ________\n      First     Last\nTitle: [ ] Mr   [ ] Ms")
    == ["Name, First", "Name, Last", "Title=Mr/Ms"]
  expect questions_of("Name: __________________\n           Part\nAt: _____  [ ] AM  [ ] PM")
    == ["Name", "At", "Part=AM/PM"]
  expect questions_of("""
                 AM    PM
    In:  ______  ( )   ( )
         Hour and minute
    Out: ______  ( )   ( )
    """)
    == ["In (Hour and minute)", "In=AM/PM", "Out", "Out=AM/PM"]
}

test "a checkbox with a name isn't one more box of the table over it" {
  expect questions_of("Yes  No\n[ ]  [ ]  Ill?\n\n[ ] I agree")
    == ["Ill?=Yes/No", "I agree=I agree"]
}

test "rows that have their headings underneath each keep their own" {
  expect questions_of("Food  ( )   ( )\n      Bad   Good\n\nPace  ( )   ( )\n      Slow  Fast")
    == ["Food=Bad/Good", "Pace=Slow/Fast"]
}

test "the labels and headings of other checkboxes don't split a row" {
  expect questions_of("""
    Pass  Fail  N/A
    [ ]   [ ]   [ ]   Exits clear?{each("", "\n")}
    Bank:  [ ] Unpaid   [ ] Small   [ ] Green   [ ] Daily
    """)
    == ["Exits clear?=Pass/Fail/N/A", "Bank=Unpaid/Small/Green/Daily"]
  expect questions_of("[ ] Yes  [ ] No  Ill?\n\nBank:  [ ] Red   [ ] Green")
    == ["Ill?=Yes/No", "Bank=Red/Green"]
  expect questions_of("Food     [ ]  [ ]\n         Bad  Good\n\nBank\n[ ] Red  [ ] Green")
    == ["Food=Bad/Good", "Bank=Red/Green"]
}

test "headings under a row don't go to the next row, even if that's in other columns" {
  expect questions_of("""
    Food  ( )   ( )
          Bad   Good{each("", "\n")}
    Pace  ( )    ( )
          Slow   Fast
    """)
    == ["Food=Bad/Good", "Pace=Slow/Fast"]
}

test "a checkbox by itself doesn't join a row that has ended with its question" {
  expect questions_of("[ ] Yes  [ ] No  Ill?\n\n[ ] I agree") == ["Ill?=Yes/No", "I agree=I agree"]
  expect questions_of("[ ] Yes  [ ] No  Ill?\n[ ] Unsure") == ["Ill?=Yes/No/Unsure"]
  expect questions_of("Pass  Fail\n[ ]   [ ]  Exits\n[ ] I agree")
    == ["Exits=Pass/Fail", "I agree=I agree"]
}

test "a blank's label doesn't split a row that has its own label over it" {
  expect questions_of("         Name   _____\n\nBank\n( ) Red  ( ) Green")
    == ["Name", "Bank=Red/Green"]
  expect questions_of("""
         ______  Name

             __
             Age

    Bank
    ( ) Red  ( ) Green
    """)
    == ["Name", "Age", "Bank=Red/Green"]
}

test "names stay on the left of their boxes if a labeled blank follows" {
  expect questions_of("Title: Mr [ ] Mrs [ ] Ms [ ] Other ______") == ["Title=Mr/Mrs/Ms", "Other"]
  expect questions_of("Shift: Day [ ] Night [ ] Date: ______") == ["Shift=Day/Night", "Date"]
}

test "names stay on the right of their boxes if the last box has only a blank" {
  expect questions_of("Gift: [ ] $10  [ ] $25  [ ] ______") == ["Gift=$10/$25/", "Gift"]
}

test "a checkbox that's repeated after each blank is asked with its own blank's label" {
  expect questions_of("Hotel  ______  [ ] Receipt\nMeals  ______  [ ] Receipt")
    == ["Hotel", "Hotel, Receipt=Receipt", "Meals", "Meals, Receipt=Receipt"]
}

test "a statement after each row of named checkboxes is that row's label" {
  expect questions_of("[ ] Pass  [ ] Fail   Exits are clear\n[ ] Pass  [ ] Fail   Alarm tested")
    == ["Exits are clear=Pass/Fail", "Alarm tested=Pass/Fail"]
  expect questions_of("[ ] Yes  [ ] No   I own a car.") == ["I own a car.=Yes/No"]
}

test "a remark after a row of checkboxes doesn't replace its label, or split its group" {
  row = "[ ] Yes  [ ] No   If no, go to 5"
  expect questions_of("Ill?\n{row}\nHurt?\n{row}") == ["Ill?=Yes/No", "Hurt?=Yes/No"]
  expect questions_of("Size: [ ] S  [ ] M\n      [ ] L  [ ] XL   See chart") == ["Size=S/M/L/XL"]
}

test "a column of blanks after a table's checkboxes has a question for each row" {
  expect questions_of("""
            Yes   No    Comment
    Smoke   [ ]   [ ]   __________
    Drink   [ ]   [ ]   __________
    """)
    == ["Smoke=Yes/No", "Smoke, Comment", "Drink=Yes/No", "Drink, Comment"]
  expect questions_of("| Item  | Yes | No  | Comment |\n| Smoke | [ ] | [ ] |         |")
    == ["Smoke=Yes/No", "Smoke, Comment"]
}

test "a table's row that lacks some boxes has the headings of the columns that it's in" {
  expect questions_of("""
             Mon  Tue  Wed
    Early    [ ]       [ ]
    Late     [ ]  [ ]  [ ]
    Evening       [ ]  [ ]
    Night    [ ]
    """)
    == ["Early=Mon/Wed", "Late=Mon/Tue/Wed", "Evening=Tue/Wed", "Night, Mon=Mon"]
}

test "short blanks for yes and no may come in either order, or with a third answer" {
  expect questions_of("Insured? ___ Yes ___ No ___ N/A") == ["Insured?=Yes/No/N/A"]
  expect questions_of("Insured? ___ No ___ Yes") == ["Insured?=No/Yes"]
}

test "headings and names aren't run together for looking like numbers or following a sentence" {
  expect questions_of("       1.    2.    3.\nFood   [ ]   [ ]   [ ]") == ["Food=1./2./3."]
  expect questions_of("Part #  Description\n______  ___________") == ["Part #", "Description"]
  expect questions_of("I have read the rules.  Yes [ ]  No [ ]")
    == ["I have read the rules.=Yes/No"]
  expect questions_of("1.  Which shift?\n[ ] Day  [ ] Night") == ["1. Which shift?=Day/Night"]
}

test "a sign may be a choice's name, a column's heading or a blank's currency" {
  expect questions_of("Rh: [ ] +  [ ] -") == ["Rh=+/-"]
  expect questions_of("Pay in:  $ [ ]  £ [ ]  € [ ]") == ["Pay in=$/£/€"]
  expect questions_of("      #    %\nMen   ___  ___") == ["Men, #", "Men, %"]
  expect questions_of("Fee: ____ €   ____ $") == ["Fee (€)", "Fee ($)"]
}

test "a list's bullet isn't a name" {
  bullet = each("-", "+", "*", "•", ">")
  expect questions_of("Shift:\n{bullet} [ ] Day\n{bullet} [ ] Night") == ["Shift=Day/Night"]
}

test "a scale with a name at each end has those as its first and last choices" {
  expect questions_of("Service   Poor  ( ) ( ) ( )  Great")
    == ["Service, Poor to Great=Poor//Great"]
}

test "a dash that's typed as two hyphens doesn't split a name" {
  expect questions_of("Age: [ ] 18--24  [ ] 25--34") == ["Age=18--24/25--34"]
}

test "a blank's label or heading isn't the rest of the checkbox's name over it" {
  expect questions_of("[ ] I agree\n    Signature\n    ____________")
    == ["I agree=I agree", "Signature"]
  expect questions_of("[ ] Agree\n    In    Out\nMon ____  ____")
    == ["Agree=Agree", "Mon, In", "Mon, Out"]
}

test "a name may still be wrapped just over a blank that has a caption" {
  expect questions_of("[ ] I work for\n    Acme Ltd\n    __________\n    Signature")
    == ["I work for Acme Ltd=I work for Acme Ltd", "Signature"]
}

test "a question that goes on under its own beginning is read whole" {
  expect questions_of("""
    1. Have you ever had an    [ ] Yes  [ ] No
       operation?
    2. Name of the             ______________
       hospital:
    """)
    == ["1. Have you ever had an operation?=Yes/No", "2. Name of the hospital"]
}

test "an ornament beside a named checkbox changes nothing" {
  sign = each("-", "+", "#", "➜", "☎", "❖")
  expect questions_of("Ill?  {sign} [ ] Yes  [ ] No") == ["Ill?=Yes/No"]
  expect questions_of("Shift:  {sign} [ ] Day   {sign} [ ] Night") == ["Shift=Day/Night"]
  expect questions_of("Shift:\n[ ]  {sign}  Day\n[ ]  {sign}  Night") == ["Shift=Day/Night"]
}

test "a frame's corner doesn't make a dash a name" {
  expect questions_of("+-----------------+\n| Food  [ ] - [ ] |") == ["Food=/"]
}

test "an instruction after a prompt isn't the first box's name" {
  instruction = each("Tick one", "Check one", "Please choose")
  expect questions_of("Ill? {instruction} [ ] A cold [ ] Other ____")
    == ["Ill? {instruction}=A cold/Other", "Ill? {instruction}, Other"]
}

test "a scale with names at its ends doesn't take another space's caption or headings" {
  scale = "Poor   ( )   ( )   Great"
  expect questions_of("Name: ______________\n       In    ink\n\n{scale}")
    == ["Name (In, ink)", "Poor to Great=Poor/Great"]
  expect questions_of("Food    ( )    ( )\n        Bad    Good\n\n{scale}")
    == ["Food=Bad/Good", "Poor to Great=Poor/Great"]
}

test "a box on the left of its question is ticked in the column that was picked" with scenarios {
  form = "Yes   No\n[ ]   [ ]   Do you have asthma?\n[ ]   [ ]   Do you have diabetes?\n"
  expect_code(form, "a28a684d46")
  expect_filled(
    form,
    ["yes", "no"],
    "Yes   No\n[X]   [ ]   Do you have asthma?\n[ ]   [X]   Do you have diabetes?\n",
  )
}

test "each blank's checkboxes are answered by themselves" with scenarios {
  form = "Start time: ______  [ ] AM  [ ] PM\nEnd time:   ______  [ ] AM  [ ] PM\n"
  expect_code(form, "1cc76514f4")
  expect_filled(
    form,
    ["9:00", "am", "5:30", "pm"],
    "Start time: 9:00__  [X] AM  [ ] PM\nEnd time:   5:30__  [ ] AM  [X] PM\n",
  )
}
