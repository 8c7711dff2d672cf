# Notes

## Rules that must always hold
1. Filling my form changes nothing outside its answer spaces, and where nothing is drawn, it only
   writes in empty columns. Nothing moves to another row or column, no row is added, and a row grows
   only as far as the last character written on it. A tab that my answer is written on becomes
   spaces, which looks the same.
2. My answer is never cut short. It goes in whole, or I'm told why it can't.
3. An answer that keeps to the room that its question states is accepted.
4. A box or a blank is asked under its own row's label and its own column's heading.
5. When two labels are equally likely for a blank, I'm given both.
6. Every word that's printed on the form is somewhere in my question file.
7. Neither command overwrites my form or my answers.
8. A blank or a row of checkboxes that has its label in its own row is asked the same way whatever
   other labeled blanks, with their captions, stand an empty line above or below it. README.md gives
   the layouts that can't be told apart.
9. What I type goes in the blank, ticks the box or circles the name that its question told me it
   would, or is refused.
10. My answers never go into another form.
11. A question that I skip changes nothing, not even white space or a tick that the form came with.
12. `--capitals` never changes the form's own text, or which boxes are ticked and which words are
    circled.
13. Answering Yes never ticks No's box, nor the reverse, where the two stand just before a group's
    first two boxes and no such pair follows those boxes, or where one of them came ticked in a way
    that README.md lists.
14. No dot of a dotted line is left directly before my answer. Dots that only lead up to
    underscores aren't such a line, and stay by rule 1. So does a label's own dot, if my answer
    needs the whole line.
15. Printing a value in one of a table's empty cells never stops another from being asked. A frame
    that's one cell wide isn't a table, and nor is a grid of labels with no headings, or a tall row
    between rules.

## Other rules

### Blanks
- Two or more underscores are a blank, or three inside a word. A line of them is asked even if it
  may only be a divider, since an extra question does less harm than a missed one.
- It takes four dots to make a blank, or five after a word. Dots that lead to another space aren't
  one.
- `Room No: [   ]` and `If yes: [_]` are blanks. A longer label that ends in Yes or No only keeps
  its checkbox if the next label is the other word, as in `Married Yes: [_]  No: [_]`.
- Blanks of up to 8 columns with a slash, a dash, a dot or a colon between them are one answer. An
  answer that lacks those separators is refused, rather than spread over the parts by guesswork.
- Lines under a blank that have no label of their own are more room for the same answer.

### Labels and sections
- A label in the blank's own row beats one above or below it. Above and below are equally likely,
  unless the wording, the distance or the neighboring blanks decide.
- The `.00` of `Fee ____.00` is never a blank's label by itself. It's asked as `Fee (.00)`.
- Across an empty line, a labeled row only takes its heading from text that's no other blank's, or
  from the table that it continues. A numbered list always keeps the prompt over it.
- Text between a blank and a labeled row of checkboxes goes with whichever it begins nearer to.
- A sign such as `+`, `€`, `✓` or an emoji is kept if it names a checkbox or heads a column, and so
  is a blank's currency. Other text that has no letter or digit is left out of the question file.
- Sections that are side by side are asked one after the other. They end at the next heading, or at
  an empty line or a rule if the next row of spaces runs across them. What follows is then in a
  section called `No heading`.

### Groups of checkboxes
- Checkboxes that take the label of the blank before them don't take its caption. They don't take
  its label either if they have one beside them or directly above them, other than an aside in
  parentheses.
- A row of checkboxes alone continues the group above it.
- A row of checkboxes that has a label, in it or directly above it, is only split by a heading
  that's directly above it, or by a prompt. Another space's label never splits it, and a choice's
  own blank splits no group.
- Text after a row of named checkboxes is its label if it's a question, if the next row up or down
  has the same checkboxes and text after them, or if there's no text above the row.
- After `Ill? No [ ] Yes [ ]`, where the first name is a word by itself, a remark such as
  `No details are needed.` isn't the second of a pair that follows the boxes.
- In `Poor ( ) ( ) ( ) Great`, the words name the first and last boxes, and are also in the label.

### Tables
- Checkboxes that stand side by side are one question, whose choices are their columns' headings.
  The text before them and the text after them is its label. A checkbox with a name beside it is
  never one more column of the table over it.
- Some of a row's headings may end in a colon or a question mark while others don't. A row that's
  only a question and its `Y/N` doesn't head checkboxes if the two are set apart, and nor does a
  label that has its own space after it.
- Headings that are under a row of checkboxes come before those of the last row in the same columns,
  if those were underneath too. They also come before text over the row that names something else.
- A blank after a labeled row of checkboxes is asked with that label and its own column's heading,
  unless it has a label of its own. It's never more room for the answer in the row above.
- In a frame, the empty cells among headings of two rows aren't asked.

### Open labels and words to circle
- These are judged by how the form reads with only its drawn spaces. It's then read again with them,
  so sections and captions may change. Text beside or under a list can still head a drawn space, and
  an open label is never tied with other text.
- The label that ends an open label's room is text with a colon or a question mark at the end of a
  word, or text that labels the drawn space after it. A no-break space is an empty column, and a
  wide space is treated as a tab is.
- A label is in a frame if it has a wall on both sides. A list to circle may be in a frame.
- Only rules and one empty line may stand between a section and the drawn space that keeps it from
  being an open label. So `Name:` is asked if `Town:` and `Date: ____` are under it, and so is
  `Job details:` over a line of column headings.
- Labels that are open because of the labeled checkboxes under them also keep those checkboxes from
  taking any label further up. Names that only differ in case are the same name. If the labels are
  only captions, nothing further down takes them, or any label above them. A blank whose row begins
  with text has another label, and a list to circle over a blank isn't one.
- `Item:  Y/N` has no room if its `Y/N` and the words after it head two columns of a table. Where a
  label would only be open because of its `Y/N`, that also heads a labeled row's column if two of
  these hold: it's lined up with the space, that has another beside it, it has another exactly under
  it, and the row's label doesn't end in a colon or a question mark. It takes three if the `Y/N` is
  set apart from a question that ends in a question mark.
- A Y/N question isn't a drawn space's label just by being its caption, by standing over a label
  that begins in lower case, or by standing under a checkbox's name with a capital of its own.
- A blank or a group of checkboxes that's just after or under a list, and has no label of its own,
  is asked by the list's label and names, as in `Ill? Y / N`.

### Writing an answer
- Room is counted in screen columns: a wide character such as 名 takes two, and an accent takes none.
  A form's tab stops are 8 columns apart.
- An answer that would touch a letter, a colon or a frame begins one column later, as long as it
  still fits. On dots, it also does after a digit or a dot, so `27` on `20......` gives `20 27...`.
  Each character of an amount is placed in its box as any other is.
- A word is never split between lines, except between wide characters. An answer's own line breaks
  become spaces if that's the only way it fits, and its tabs always do.
- `[]` has no room inside, so it's ticked by writing an X and a space over its brackets.

### Picking choices
- Any number of a group's checkboxes may be ticked, even round ones, since forms use those both
  ways.
- If any choice is named by a number, or begins with digits that are another choice's position, a
  bare number is refused unless it's a choice's whole name. `choice 2` means the second choice,
  unless one has that very name.
- In a group where a box has two names, a bare number is a position even if it's also a name, and
  `none` is refused if it's one of the names. Such a box that's asked by itself has both names in
  its label, and only takes yes or no.
- Words with commas between are one choice's name if they can be. So `Sick, child` picks the choice
  of that name, and not `Sick` and `Child`. A comma with nothing before or after it is refused.
- A checkbox by itself may be ticked by its name, but `no` always leaves it clear. `none` or `n` is
  refused if that's its name, since it could mean either.

### What's refused
- A form with nothing to answer is refused by `ask`.
- An answer with a control character, or with one that takes no room, is refused. So is one with a
  mark or a skin tone that has nothing to go with, since it would join the form's own characters.
- An answer is refused if a line under its Answer line is the same as one that `ask` wrote further
  down, since the two can't be told apart.
- With `--capitals`, an answer that doesn't fit is reported as I typed it, so `Strauß` is said to
  take 6 characters.
