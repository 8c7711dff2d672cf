import server/scenarios
import ./helpers { questions_of }
import ./main { expect_code, expect_filled }

test "a group may be a row, a list or a grid" {
  expect questions_of("Shift\n[ ] Day  [ ] Night") == ["Shift=Day/Night"]
  expect questions_of("Shift:\n  [ ] Day\n\n  [ ] Night") == ["Shift=Day/Night"]
  expect questions_of("Shift:\nDay    [ ]\nNight  [ ]") == ["Shift=Day/Night"]
  expect questions_of("Size: [ ] S  [ ] M\n      [ ] L  [ ] XL\n[ ] XXL") == ["Size=S/M/L/XL/XXL"]
}

test "each prompt begins a new group" {
  expect questions_of("Ill?   [ ] Yes  [ ] No\nHurt?  [ ] Yes  [ ] No\n[ ] I agree")
    == ["Ill?=Yes/No", "Hurt?=Yes/No", "I agree=I agree"]
  expect questions_of("A:\n    [ ] Day\n    [ ] Night\nB:\n    [ ] Full\n    [ ] Part")
    == ["A=Day/Night", "B=Full/Part"]
  expect questions_of("Shift:      Hours:\n[ ] Day     [ ] Full\n[ ] Night   [ ] Part")
    == ["Shift=Day/Night", "Hours=Full/Part"]
}

test "a blank that belongs to a choice is named after it" {
  expect questions_of("Reason: [ ] Other: ______  [ ] Sick")
    == ["Reason=Other/Sick", "Reason, Other"]
  expect questions_of("Reason:\n[ ] Sick\n    Doctor: ______\n[ ] Annual")
    == ["Reason=Sick/Annual", "Doctor"]
}

test "a group and a blank each get their own label" {
  expect questions_of("Name\n______\nShift\n[ ] Day  [ ] Night") == ["Name", "Shift=Day/Night"]
}

test "checkboxes after a blank take its label" {
  expect questions_of("Start time: ______  [ ] AM  [ ] PM\nEnd time:   ______  [ ] AM  [ ] PM")
    == ["Start time", "Start time=AM/PM", "End time", "End time=AM/PM"]
  expect questions_of("""
    Phone: ______________  [ ] Home  [ ] Work
                           [ ] Cell  [ ] Fax

    Type:  [ ] Annual  [ ] Other: ______  [ ] Sick  [ ] Unpaid
    """)
    == ["Phone", "Phone=Home/Work/Cell/Fax", "Type=Annual/Other/Sick/Unpaid", "Type, Other"]
}

test "checkboxes after a blank keep a label that's beside them or directly above them" {
  expect questions_of("Time: ____  Part: [ ] AM  [ ] PM") == ["Time", "Part=AM/PM"]
  expect questions_of("             Part\nStart: ____  [ ] AM  [ ] PM\nEnd:   ____  [ ] AM  [ ] PM")
    == ["Start", "Part=AM/PM", "End", "End=AM/PM"]
  expect questions_of("            Part\n\nTime: ____  [ ] AM  [ ] PM") == ["Time", "Time=AM/PM"]
  expect questions_of("Name: _____  (optional)\nTime: ____  [ ] AM  [ ] PM")
    == ["Name (optional)", "Time", "Time=AM/PM"]
}

test "checkboxes take their blank's label from wherever it is, but not its caption" {
  expect questions_of("Start                  End\n_____ [ ] AM [ ] PM    _____ [ ] AM [ ] PM")
    == ["Start", "Start=AM/PM", "End", "End=AM/PM"]
  expect questions_of("______  [ ] Home  [ ] Work\nPhone") == ["Phone", "Phone=Home/Work"]
  expect questions_of("Time: _____  [ ] AM  [ ] PM\n      HH MM") == ["Time (HH MM)", "Time=AM/PM"]
  expect questions_of("Name: _____  _____  [ ] Mr  [ ] Ms\n      First  Last")
    == ["Name, First", "Name, Last", "Name=Mr/Ms"]
  expect questions_of("Away for ___ days  [ ] Paid  [ ] Unpaid")
    == ["Away for (blank) days", "Away for (blank) days=Paid/Unpaid"]
  expect questions_of("Time: ____  (tick one)  [ ] AM  [ ] PM") == ["Time", "Time (tick one)=AM/PM"]
  expect questions_of("Phone: ____  [ ] Other: ____  [ ] Home")
    == ["Phone", "Phone=Other/Home", "Phone, Other"]
}

test "a choice's own blanks don't split its group" {
  blanks = each(
    "Other:      ____",
    "Other: ____  ____",
    "Other ____ to ____ days",
    "Other  (say which) ____",
  )
  expect questions_of("Type: [ ] {blanks}  [ ] Sick  [ ] Unpaid")
    .join("; ")
    .starts_with("Type=Other/Sick/Unpaid;")
}

test "a lone checkbox after a blank doesn't join another blank's checkboxes" {
  expect questions_of("Time: ____  [ ] AM  [ ] PM\nDate: ____  [ ] Unknown")
    == ["Time", "Time=AM/PM", "Date", "Unknown=Unknown"]
}

test "the captions of the blanks above don't split a row of checkboxes" {
  expect questions_of("""
    ________________   ________________
    Surname            First name

    Status:  [ ] Staff [ ] Agency [ ] Visitor
    """)
    == ["Surname", "First name", "Status=Staff/Agency/Visitor"]
}

test "a row with a prompt is only split by a heading that's meant for it" {
  row = "Shift: [ ] Day   [ ] Full"
  expect questions_of("                 Hours\n{row}") == ["Shift, Day=Day", "Full=Full"]
  expect questions_of("                 Hours:\n\n{row}") == ["Shift, Day=Day", "Hours, Full=Full"]
  expect questions_of("                 TIMESHEET\n\n{row}") == ["Shift=Day/Full"]
  expect questions_of("______________   _____\nName             Age\n{row}")
    == ["Name", "Age", "Shift=Day/Full"]
}

test "a caption directly over a row of checkboxes stays with its blank" {
  expect questions_of("Born: __________\n      MM DD YYYY\nAt: __ [ ] AM  [ ] PM")
    == ["Born (MM DD YYYY)", "At", "At=AM/PM"]
  expect questions_of("Name: ________  ________\n      First     Last\nTitle: [ ] Mr   [ ] Ms")
    == ["Name, First", "Name, Last", "Title=Mr/Ms"]
  expect questions_of("Name: __________________\n           Part\nAt: _____  [ ] AM  [ ] PM")
    == ["Name", "At", "Part=AM/PM"]
  expect questions_of("""
                 AM    PM
    In:  ______  ( )   ( )
         Hour and minute
    Out: ______  ( )   ( )
    """)
    == ["In (Hour and minute)", "In=AM/PM", "Out", "Out=AM/PM"]
}

test "the labels and headings of other checkboxes don't split a row" {
  expect questions_of("""
    Pass  Fail  N/A
    [ ]   [ ]   [ ]   Exits clear?{each("", "\n")}
    Bank:  [ ] Unpaid   [ ] Small   [ ] Green   [ ] Daily
    """)
    == ["Exits clear?=Pass/Fail/N/A", "Bank=Unpaid/Small/Green/Daily"]
  expect questions_of("[ ] Yes  [ ] No  Ill?\n\nBank:  [ ] Red   [ ] Green")
    == ["Ill?=Yes/No", "Bank=Red/Green"]
  expect questions_of("Food     [ ]  [ ]\n         Bad  Good\n\nBank\n[ ] Red  [ ] Green")
    == ["Food=Bad/Good", "Bank=Red/Green"]
}

test "a checkbox by itself doesn't join a row that has ended with its question" {
  expect questions_of("[ ] Yes  [ ] No  Ill?\n\n[ ] I agree") == ["Ill?=Yes/No", "I agree=I agree"]
  expect questions_of("[ ] Yes  [ ] No  Ill?\n[ ] Unsure") == ["Ill?=Yes/No/Unsure"]
  expect questions_of("Pass  Fail\n[ ]   [ ]  Exits\n[ ] I agree")
    == ["Exits=Pass/Fail", "I agree=I agree"]
}

test "a blank's label doesn't split a row that has its own label over it" {
  expect questions_of("         Name   _____\n\nBank\n( ) Red  ( ) Green")
    == ["Name", "Bank=Red/Green"]
  expect questions_of("""
         ______  Name

             __
             Age

    Bank
    ( ) Red  ( ) Green
    """)
    == ["Name", "Age", "Bank=Red/Green"]
}

test "a checkbox that's repeated after each blank is asked with its own blank's label" {
  expect questions_of("Hotel  ______  [ ] Receipt\nMeals  ______  [ ] Receipt")
    == ["Hotel", "Hotel, Receipt=Receipt", "Meals", "Meals, Receipt=Receipt"]
}

test "a statement after each row of named checkboxes is that row's label" {
  expect questions_of("[ ] Pass  [ ] Fail   Exits are clear\n[ ] Pass  [ ] Fail   Alarm tested")
    == ["Exits are clear=Pass/Fail", "Alarm tested=Pass/Fail"]
  expect questions_of("[ ] Yes  [ ] No   I own a car.") == ["I own a car.=Yes/No"]
}

test "a remark after a row of checkboxes doesn't replace its label, or split its group" {
  row = "[ ] Yes  [ ] No   If no, go to 5"
  expect questions_of("Ill?\n{row}\nHurt?\n{row}") == ["Ill?=Yes/No", "Hurt?=Yes/No"]
  expect questions_of("Size: [ ] S  [ ] M\n      [ ] L  [ ] XL   See chart") == ["Size=S/M/L/XL"]
}

test "short blanks for yes and no may come in either order, or with a third answer" {
  expect questions_of("Insured? ___ Yes ___ No ___ N/A") == ["Insured?=Yes/No/N/A"]
  expect questions_of("Insured? ___ No ___ Yes") == ["Insured?=No/Yes"]
}

test "a question that goes on under its own beginning is read whole" {
  expect questions_of("""
    1. Have you ever had an    [ ] Yes  [ ] No
       operation?
    2. Name of the             ______________
       hospital:
    """)
    == ["1. Have you ever had an operation?=Yes/No", "2. Name of the hospital"]
}

test "each blank's checkboxes are answered by themselves" with scenarios {
  form = "Start time: ______  [ ] AM  [ ] PM\nEnd time:   ______  [ ] AM  [ ] PM\n"
  expect_code(form, "1cc76514f4")
  expect_filled(
    form,
    ["9:00", "am", "5:30", "pm"],
    "Start time: 9:00__  [X] AM  [ ] PM\nEnd time:   5:30__  [ ] AM  [X] PM\n",
  )
}
