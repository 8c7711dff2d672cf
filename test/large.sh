#!/bin/sh
# Asks and fills very large forms with the built program, $PROGRAM. Each function that draws a form
# is called twice: with its empty spaces for form.txt, and with its answers for expected.txt.
set -e

# Asks form.txt, types the answers with the awk rules in $1, which set `answer` before each Answer
# line, and expects the filled form to be expected.txt. Any other arguments are options for `fill`.
expect_filled_by() {
  rules=$1
  shift
  "$PROGRAM" ask form.txt | awk "$rules"' /^Answer/ { $0 = $0 answer } { print }' > questions.txt
  "$PROGRAM" fill "$@" form.txt questions.txt 2> /dev/null | cmp - expected.txt
}

# Does the same, with $1 as the answer to every question.
expect_filled_with() {
  answer=$1
  shift
  expect_filled_by "BEGIN { answer = \"$answer\" }" "$@"
}

# Expects $1 of the questions and choices that were just asked to have one of the names in $2.
expect_asked() {
  test "$(grep -cE ": ($2)\$" questions.txt)" = "$1"
}

# The labels of these 60,000 questions can only be paired from the form's far end.
labels_over_blanks() {
  awk -v is_filled="$1" 'BEGIN {
    for (n = 1; n <= 60000; n++) {
      print "Field " n "\n" substr((is_filled ? n : "") "____________", 1, 12)
    }
  }'
}

labels_over_blanks 0 > form.txt
labels_over_blanks 1 > expected.txt
expect_filled_by '/^Question/ { answer = $NF }'

# Each of 60,000 rows has to find its own label, with the headings far above it.
rows_of_checkboxes() {
  awk -v box="$1" 'BEGIN {
    print "Yes   No"
    for (n = 1; n <= 30000; n++) print "[ ]   " box "   Item " n "?"
    for (n = 1; n <= 30000; n++) print "Time " n ": ____  [ ] Yes  " box " No"
  }'
}

rows_of_checkboxes '[ ]' > form.txt
rows_of_checkboxes '[X]' > expected.txt
expect_filled_by '/^Room/ { answer = /checkboxes/ ? "no" : "" }'

# The only empty box is 60,000 rows under the first of the ticks that it vouches for.
list_of_ticks() {
  awk -v others="$1" -v last="$2" 'BEGIN {
    for (n = 1; n <= 60000; n++) print others " Item " n
    print last " Last"
  }'
}

list_of_ticks '(X)' '( )' > form.txt
list_of_ticks '( )' '(X)' > expected.txt
expect_filled_with last

# Each of 20,000 parts has small blanks, an amount, and boxes that are offered with two names.
small_blanks_and_amounts() {
  awk -v small="$1" -v amount="$2" -v box="$3" 'BEGIN {
    for (n = 1; n <= 20000; n++) {
      print "Age: [" small "  ]  Fee: $___" amount ".00\n"
      print "Day [ ] Night [" box "] Other ___" amount ".00  Next: [" small "  ]\n\n"
    }
  }'
}

small_blanks_and_amounts ' ' _ ' ' > form.txt
small_blanks_and_amounts 2 2 X > expected.txt
expect_filled_with 2

# Each of 20,000 parts has open labels, with tabs and with empty lines, and words to circle.
open_labels_and_circles() {
  awk -v name="$1" -v list="$2" -v why="$3" 'BEGIN {
    for (n = 1; n <= 20000; n++) {
      print "Name:" name "\tCar?  Y /" list "\nGo by (circle):  A /" list "\nWhy?" why "\n\n\n"
    }
  }'
}

open_labels_and_circles '\t' ' N' '' > form.txt
open_labels_and_circles ' 2 ' '(N)' ' 2' > expected.txt
expect_filled_with 2

# Each of 10,000 parts has open labels over checkboxes, a Y/N that's set apart, and a table.
open_labels_near_spaces() {
  awk -v text="$1" -v cell="$2" -v box="$3" 'BEGIN {
    for (n = 1; n <= 10000; n++) {
      printf "%-20sPhone:%s\n\nLeave:  [ ] Annual  [%s] Sick\n\n", "Dept:" text, text, box
      printf "Smoker?      Y/N%s\n\n", text
      printf "%-20sIn:    Out:\n\nMonday              %s____  %s____\n\n", "Day:" text, cell, cell
    }
  }'
}

open_labels_near_spaces '' _ ' ' > form.txt
open_labels_near_spaces ' 2' 2 X > expected.txt
expect_filled_with 2
expect_asked 30000 'Phone|Smoker\? Y/N|Monday, In'

# Each of 10,000 parts has a Y/N over its follow-up, signs after headings, and captioned lines.
follow_ups_and_captions() {
  awk -v text="$1" -v cell="$2" -v box="$3" 'BEGIN {
    for (n = 1; n <= 10000; n++) {
      printf "Item     Sent?   Paid?\nLaptop   [ ]     [%s]\n\n", box
      printf "Smoker? Y/N%s\n   How many? %s____\n\n", text, cell
      printf "%s_______________    %s_____\nSigned:             Date:\n\n", cell, cell
      printf "Approved:  [ ] Yes  [%s] No\n\n", box
    }
  }'
}

follow_ups_and_captions '' _ ' ' > form.txt
follow_ups_and_captions ' 2' 2 X > expected.txt
expect_filled_with 2
expect_asked 30000 'Paid|Smoker\? Y/N|Signed'

# Each of 20,000 parts has an answer in its usual capitals, one with no room for them, and choices.
names_in_capitals() {
  awk -v roomy="$1" -v tight="$2" -v box="$3" 'BEGIN {
    for (n = 1; n <= 20000; n++) {
      print "Name: " roomy "_\nBorn as: " tight "\nOf: [" box "] strauß  [ ] other\n"
    }
  }'
}

names_in_capitals _______ ______ ' ' > form.txt
names_in_capitals STRAUSS STRAUẞ X > expected.txt
expect_filled_with Strauß --capitals

# Each of 10,000 parts has Yes and No before their boxes, a tick, dots and a heading of two rows.
# Then a table's last row has to find its heading past 30,000 values.
upper_rows_and_values() {
  awk -v no="$1" -v box="$2" -v dots="$3" -v cell="$4" 'BEGIN {
    for (n = 1; n <= 10000; n++) {
      printf "Ill? No (%s) Yes (%s) If yes, say so.\n\nDose:%s.... mg\n\n", no, box, dots
      printf "               Not\n      Passed   Tested\nOil   [ ]      [%s]\n\n", box
    }
    print "| Day | In | Out |\n|-----|----|-----|"
    for (n = 1; n <= 30000; n++) print "| Mon | 9  | " cell "   |"
    print "| Tue | " cell "  | " cell "   |"
  }'
}

upper_rows_and_values ✓ ' ' .. ' ' > form.txt
upper_rows_and_values ' ' X ' 2' 2 > expected.txt
expect_filled_with 2
expect_asked 40001 'Not Tested|Mon, Out|Tue, In'
