// Checkboxes that stand side by side, and are named by their columns or by the ends of their row.
import server/scenarios
import ./helpers { questions_of }
import ./main { expect_code, expect_filled }

test "checkboxes with no text beside them are named by their columns" {
  expect questions_of("       Very bad  Good\nFood     [ ]     [ ]\n\nRooms    [ ]     [ ]")
    == ["Food=Very bad/Good", "Rooms=Very bad/Good"]
  expect questions_of("      Low Mid Top\nFood  [ ] [ ] [ ]") == ["Food=Low/Mid/Top"]
  expect questions_of("              Strongly\n       Agree  agree\nFood    [ ]    [ ]")
    == ["Food=Agree/Strongly agree"]
  expect questions_of("Food  ( )  ( )\n      Bad  Good") == ["Food=Bad/Good"]
}

test "brackets in a row are character boxes if they have no headings" {
  expect questions_of("PIN: [ ] [ ] [ ] [ ]") == ["PIN"]
}

test "a table's row that lacks some boxes has the headings of the columns that it's in" {
  expect questions_of("""
             Mon  Tue  Wed
    Early    [ ]       [ ]
    Late     [ ]  [ ]  [ ]
    Evening       [ ]  [ ]
    Night    [ ]
    """)
    == ["Early=Mon/Wed", "Late=Mon/Tue/Wed", "Evening=Tue/Wed", "Night, Mon=Mon"]
}

test "a column of blanks after a table's checkboxes has a question for each row" {
  expect questions_of("""
            Yes   No    Comment
    Smoke   [ ]   [ ]   __________
    Drink   [ ]   [ ]   __________
    """)
    == ["Smoke=Yes/No", "Smoke, Comment", "Drink=Yes/No", "Drink, Comment"]
  expect questions_of("| Item  | Yes | No  | Comment |\n| Smoke | [ ] | [ ] |         |")
    == ["Smoke=Yes/No", "Smoke, Comment"]
}

test "a checkbox with a name isn't one more box of the table over it" {
  expect questions_of("Yes  No\n[ ]  [ ]  Ill?\n\n[ ] I agree")
    == ["Ill?=Yes/No", "I agree=I agree"]
}

test "a column's heading isn't the rest of the name over it" {
  expect questions_of("Shift: [ ] Day  [ ] Night\n           Yes  No\nIll?       [ ]  [ ]")
    == ["Shift=Day/Night", "Ill?=Yes/No"]
}

test "captions only name bare boxes if they're right over them, and nothing else does" {
  blanks = "      __________  _____"
  expect questions_of("{blanks}\n      Name        Age\n\nFood     [ ]   [   ]")
    == ["Name", "Age", "Food=/"]
  expect questions_of("Food  [ ]         [ ]\n\n      Name        Age\n{blanks}")
    == ["Food=/", "Name", "Age"]
  expect questions_of("Name: ______________\n      Yes   No\n\nIll?  [ ]   [ ]")
    == ["Name", "Ill?=Yes/No"]
}

test "rows that have their headings underneath each keep their own" {
  expect questions_of("Food  ( )   ( )\n      Bad   Good\n\nPace  ( )   ( )\n      Slow  Fast")
    == ["Food=Bad/Good", "Pace=Slow/Fast"]
}

test "headings under a row don't go to the next row, even if that's in other columns" {
  expect questions_of("""
    Food  ( )   ( )
          Bad   Good{each("", "\n")}
    Pace  ( )    ( )
          Slow   Fast
    """)
    == ["Food=Bad/Good", "Pace=Slow/Fast"]
}

test "columns on the left of their questions give a question for each row" {
  expect questions_of(
    "Yes   No\n[ ]   [ ]   Do you have asthma?\n[ ]   [ ]   Do you have diabetes?"
  ) == ["Do you have asthma?=Yes/No", "Do you have diabetes?=Yes/No"]
  expect questions_of("""
    SAFETY CHECK

    Pass  Fail  N/A
    [ ]   [ ]   [ ]   1. Fire exits are clear
    [ ]   [ ]   [ ]   2. The alarm was tested
    [ ]   [ ]   [ ]   3. The first aid kit is full
    """)
    == [
      "1. Fire exits are clear=Pass/Fail/N/A",
      "2. The alarm was tested=Pass/Fail/N/A",
      "3. The first aid kit is full=Pass/Fail/N/A",
    ]
}

test "a question after its boxes may be wrapped, or have a blank of its own" {
  expect questions_of("""
    Yes No
    [ ] [ ] 1. Do you have asthma or
               any other lung disease?
    [ ] [ ] 2. Other: ______
    """)
    == ["1. Do you have asthma or any other lung disease?=Yes/No", "2. Other=Yes/No", "2. Other"]
  expect questions_of("        Yes  No\nAsthma  [ ]  [ ]  Since: ____")
    == ["Asthma=Yes/No", "Since"]
}

test "a title or a subheading over columns on the left isn't their headings" {
  expect questions_of(
    "Yes   No\n[ ]   [ ]  Ill?\n{each("About you", "WOMEN ONLY")}\n[ ]   [ ]  Hurt?"
  ) == ["Ill?=Yes/No", "Hurt?=Yes/No"]
  expect questions_of("Yes   No\n[ ]   [ ]  Ill?\nOften Never\n[ ]   [ ]  Hurt?")
    == ["Ill?=Yes/No", "Hurt?=Often/Never"]
  expect questions_of("Yes No  N/A\n( ) ( ) ( ) Ill?\n\nPass Fail N/A\n( ) ( ) ( ) Exits")
    == ["Ill?=Yes/No/N/A", "Exits=Pass/Fail/N/A"]
  expect questions_of("Yes   No\n[ ]   [ ]  Ill?\nFamily History\n[ ]   [ ]  Hurt?")
    == ["Ill?=Yes/No", "Hurt?=Yes/No"]
  expect questions_of("HEALTH\nyes     no\n[ ]     [ ]  Ill?") == ["Ill?=yes/no"]
  expect questions_of("Strongly\nagree     Agree\n[ ]       [ ]    Food")
    == ["Food=Strongly agree/Agree"]
}

test "a box on the left of its question is ticked in the column that was picked" with scenarios {
  form = "Yes   No\n[ ]   [ ]   Do you have asthma?\n[ ]   [ ]   Do you have diabetes?\n"
  expect_code(form, "a28a684d46")
  expect_filled(
    form,
    ["yes", "no"],
    "Yes   No\n[X]   [ ]   Do you have asthma?\n[ ]   [X]   Do you have diabetes?\n",
  )
}

test "a scale with a name at each end has those as its first and last choices" {
  expect questions_of("Service   Poor  ( ) ( ) ( )  Great")
    == ["Service, Poor to Great=Poor//Great"]
}

test "a scale with names at its ends doesn't take another space's caption or headings" {
  scale = "Poor   ( )   ( )   Great"
  expect questions_of("Name: ______________\n       In    ink\n\n{scale}")
    == ["Name (In, ink)", "Poor to Great=Poor/Great"]
  expect questions_of("Food    ( )    ( )\n        Bad    Good\n\n{scale}")
    == ["Food=Bad/Good", "Poor to Great=Poor/Great"]
}
