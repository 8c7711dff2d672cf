#!/bin/sh
# Asks and fills a form of 60,000 questions, whose labels can only be paired from its far end.
set -e

awk 'BEGIN { for (n = 1; n <= 60000; n++) print "Field " n "\n____________" }' > form.txt
awk 'BEGIN { for (n = 1; n <= 60000; n++) print "Field " n "\n" substr(n "____________", 1, 12) }' \
  > expected.txt

"$PROGRAM" ask form.txt |
  awk '/^Question/ { field = $NF } /^Answer/ { $0 = $0 field } { print }' > questions.txt
"$PROGRAM" fill form.txt questions.txt | cmp - expected.txt

# Each of 60,000 rows has to find its own label, with the headings far above it.
rows() {
  awk -v box="$1" 'BEGIN {
    print "Yes   No"
    for (n = 1; n <= 30000; n++) print "[ ]   " box "   Item " n "?"
    for (n = 1; n <= 30000; n++) print "Time " n ": ____  [ ] Yes  " box " No"
  }'
}

rows '[ ]' > form.txt
rows '[X]' > expected.txt
"$PROGRAM" ask form.txt |
  awk '/^Room/ { answer = /checkboxes/ ? "no" : "" } /^Answer/ { $0 = $0 answer } { print }' \
  > questions.txt
"$PROGRAM" fill form.txt questions.txt 2> /dev/null | cmp - expected.txt
