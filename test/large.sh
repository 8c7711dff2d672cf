#!/bin/sh
# Asks and fills a form of 60,000 questions, whose labels can only be paired from its far end.
set -e

awk 'BEGIN { for (n = 1; n <= 60000; n++) print "Field " n "\n____________" }' > form.txt
awk 'BEGIN { for (n = 1; n <= 60000; n++) print "Field " n "\n" substr(n "____________", 1, 12) }' \
  > expected.txt

"$PROGRAM" ask form.txt |
  awk '/^Question/ { field = $NF } /^Answer/ { $0 = $0 field } { print }' > questions.txt
"$PROGRAM" fill form.txt questions.txt | cmp - expected.txt

# Each of 60,000 rows has to find its own label, with the headings far above it.
rows() {
  awk -v box="$1" 'BEGIN {
    print "Yes   No"
    for (n = 1; n <= 30000; n++) print "[ ]   " box "   Item " n "?"
    for (n = 1; n <= 30000; n++) print "Time " n ": ____  [ ] Yes  " box " No"
  }'
}

rows '[ ]' > form.txt
rows '[X]' > expected.txt
"$PROGRAM" ask form.txt |
  awk '/^Room/ { answer = /checkboxes/ ? "no" : "" } /^Answer/ { $0 = $0 answer } { print }' \
  > questions.txt
"$PROGRAM" fill form.txt questions.txt 2> /dev/null | cmp - expected.txt

# The only empty box is 60,000 rows under the first of the ticks that it vouches for.
list() {
  awk -v others="$1" -v last="$2" 'BEGIN {
    for (n = 1; n <= 60000; n++) print others " Item " n
    print last " Last"
  }'
}

list '(X)' '( )' > form.txt
list '( )' '(X)' > expected.txt
"$PROGRAM" ask form.txt | sed 's/^Answer 1:/& last/' > questions.txt
"$PROGRAM" fill form.txt questions.txt 2> /dev/null | cmp - expected.txt

# Each of 20,000 parts has small blanks, an amount, and boxes that are offered with two names.
parts() {
  awk -v small="$1" -v amount="$2" -v box="$3" 'BEGIN {
    for (n = 1; n <= 20000; n++) {
      print "Age: [" small "  ]  Fee: $___" amount ".00\n"
      print "Day [ ] Night [" box "] Other ___" amount ".00  Next: [" small "  ]\n\n"
    }
  }'
}

parts ' ' _ ' ' > form.txt
parts 2 2 X > expected.txt
"$PROGRAM" ask form.txt | sed 's/^Answer [0-9]*:/& 2/' > questions.txt
"$PROGRAM" fill form.txt questions.txt 2> /dev/null | cmp - expected.txt

# Each of 20,000 parts has open labels, with tabs and with empty lines, and words to circle.
undrawn() {
  awk -v name="$1" -v list="$2" -v why="$3" 'BEGIN {
    for (n = 1; n <= 20000; n++) {
      print "Name:" name "\tCar?  Y /" list "\nGo by (circle):  A /" list "\nWhy?" why "\n\n\n"
    }
  }'
}

undrawn '\t' ' N' '' > form.txt
undrawn ' 2 ' '(N)' ' 2' > expected.txt
"$PROGRAM" ask form.txt | sed 's/^Answer [0-9]*:/& 2/' > questions.txt
"$PROGRAM" fill form.txt questions.txt 2> /dev/null | cmp - expected.txt

# Each of 10,000 parts has open labels over checkboxes, a Y/N that's set apart, and a table.
near() {
  awk -v text="$1" -v cell="$2" -v box="$3" 'BEGIN {
    for (n = 1; n <= 10000; n++) {
      printf "%-20sPhone:%s\n\nLeave:  [ ] Annual  [%s] Sick\n\n", "Dept:" text, text, box
      printf "Smoker?      Y/N%s\n\n", text
      printf "%-20sIn:    Out:\n\nMonday              %s____  %s____\n\n", "Day:" text, cell, cell
    }
  }'
}

near '' _ ' ' > form.txt
near ' 2' 2 X > expected.txt
"$PROGRAM" ask form.txt | sed 's/^Answer [0-9]*:/& 2/' > questions.txt
test "$(grep -cE ': (Phone|Smoker\? Y/N|Monday, In)$' questions.txt)" = 30000
"$PROGRAM" fill form.txt questions.txt 2> /dev/null | cmp - expected.txt

# Each of 10,000 parts has a Y/N over its follow-up, signs after headings, and captioned lines.
follow_ups() {
  awk -v text="$1" -v cell="$2" -v box="$3" 'BEGIN {
    for (n = 1; n <= 10000; n++) {
      printf "Item     Sent?   Paid?\nLaptop   [ ]     [%s]\n\n", box
      printf "Smoker? Y/N%s\n   How many? %s____\n\n", text, cell
      printf "%s_______________    %s_____\nSigned:             Date:\n\n", cell, cell
      printf "Approved:  [ ] Yes  [%s] No\n\n", box
    }
  }'
}

follow_ups '' _ ' ' > form.txt
follow_ups ' 2' 2 X > expected.txt
"$PROGRAM" ask form.txt | sed 's/^Answer [0-9]*:/& 2/' > questions.txt
test "$(grep -cE ': (Paid|Smoker\? Y/N|Signed)$' questions.txt)" = 30000
"$PROGRAM" fill form.txt questions.txt 2> /dev/null | cmp - expected.txt

# Each of 20,000 parts has an answer in its usual capitals, one with no room for them, and choices.
names() {
  awk -v roomy="$1" -v tight="$2" -v box="$3" 'BEGIN {
    for (n = 1; n <= 20000; n++) {
      print "Name: " roomy "_\nBorn as: " tight "\nOf: [" box "] strauß  [ ] other\n"
    }
  }'
}

names _______ ______ ' ' > form.txt
names STRAUSS STRAUẞ X > expected.txt
"$PROGRAM" ask form.txt | sed 's/^Answer [0-9]*:/& Strauß/' > questions.txt
"$PROGRAM" fill --capitals form.txt questions.txt 2> /dev/null | cmp - expected.txt

# Each of 10,000 parts has Yes and No before their boxes, a tick, dots and a heading of two rows.
# Then a table's last row has to find its heading past 30,000 values.
printed() {
  awk -v no="$1" -v box="$2" -v dots="$3" -v cell="$4" 'BEGIN {
    for (n = 1; n <= 10000; n++) {
      printf "Ill? No (%s) Yes (%s) If yes, say so.\n\nDose:%s.... mg\n\n", no, box, dots
      printf "               Not\n      Passed   Tested\nOil   [ ]      [%s]\n\n", box
    }
    print "| Day | In | Out |\n|-----|----|-----|"
    for (n = 1; n <= 30000; n++) print "| Mon | 9  | " cell "   |"
    print "| Tue | " cell "  | " cell "   |"
  }'
}

printed ✓ ' ' .. ' ' > form.txt
printed ' ' X ' 2' 2 > expected.txt
"$PROGRAM" ask form.txt | sed 's/^Answer [0-9]*:/& 2/' > questions.txt
test "$(grep -cE ': (Not Tested|Mon, Out|Tue, In)$' questions.txt)" = 40001
"$PROGRAM" fill form.txt questions.txt 2> /dev/null | cmp - expected.txt
