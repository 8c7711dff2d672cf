#!/bin/sh
# Runs the built program, $PROGRAM, in an empty folder.
set -e

printf 'Name: ________  Age: ___\n' > form.txt
"$PROGRAM" ask form.txt -o questions.txt
grep -qx 'Question 2 of 2: Age' questions.txt
