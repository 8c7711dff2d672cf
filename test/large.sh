#!/bin/sh
# Asks and fills a form of 60,000 questions, whose labels can only be paired from its far end.
set -e

awk 'BEGIN { for (n = 1; n <= 60000; n++) print "Field " n "\n____________" }' > form.txt
awk 'BEGIN { for (n = 1; n <= 60000; n++) print "Field " n "\n" substr(n "____________", 1, 12) }' \
  > expected.txt

"$PROGRAM" ask form.txt |
  awk '/^Question/ { field = $NF } /^Answer/ { $0 = $0 field } { print }' > questions.txt
"$PROGRAM" fill form.txt questions.txt | cmp - expected.txt
