#!/bin/sh
# Runs the built program, $PROGRAM, in an empty folder.
set -e

printf 'Name: ________  Age: ___\n' > form.txt
"$PROGRAM" ask form.txt -o questions.txt
grep -qx 'Question 2 of 2: Age' questions.txt

sed 's/^Answer 1:/& Ann Lee/; s/^Answer 2:/& 41/' questions.txt > answered.txt
"$PROGRAM" fill form.txt answered.txt -o filled.txt
printf 'Name: Ann Lee_  Age: 41_\n' | cmp - filled.txt

# A link is another name for the form, so saving there is refused too.
ln -s form.txt link.txt
code=0
"$PROGRAM" fill form.txt answered.txt -o link.txt || code=$?
test "$code" = 2
printf 'Name: ________  Age: ___\n' | cmp - form.txt
