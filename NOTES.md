# Notes

## Open questions about the spec
- Should `No or Yes [ ] No [ ] Yes`, with no colon, take the names after its boxes? Today `No` ticks
  the second box, since a label that ends in `Yes` is taken for the first name. It's left so because
  the owner said that nothing changes where a pair also follows the boxes.
- Should the mark in `Yes: (X) No: ( )` be a ticked box? An earlier ticket has a colon keep it as
  text, but then `yes` ticks No, against rule 13. So in just such a pair, it's a box.
- Which frames are tables, for rule 15? One that's a single cell wide, a grid of labels with no
  headings, and a tall row between rules each look like a table with a value in it. They keep their
  padding and their answers of several lines, as README.md describes.

## Rules that must always hold
1. Filling my form changes nothing outside its answer spaces, and moves nothing to another column.
   A tab that my answer is written on becomes spaces, which looks the same.
2. My answer is never cut short. It goes in whole, or I'm told why it can't.
3. An answer that keeps to the room that its question states is accepted.
4. My answer goes in the blank or the checkbox that I was asked about, and never into another form.
   A box or a blank is asked under its own row's label and its own column's heading.
5. When two labels are equally likely for a blank, I'm given both.
6. Every word that's printed on the form is somewhere in my question file.
7. Neither command overwrites my form or my answers.
8. A blank or a row of checkboxes that has its label in its own row is asked the same way whatever
   other labeled blanks, with their captions, stand an empty line above or below it. README.md gives
   the layouts that can't be told apart.
9. What I type ticks the box, or circles the name, that its question told me it would, or is
   refused.
10. Where nothing is drawn, filling only writes in empty columns. Every printed character keeps its
    row and column, no row is added, and a row grows only as far as the last character written on
    it.
11. A question that I skip changes nothing, not even white space.
12. `--capitals` never changes the form's own text, or which boxes are ticked and which words are
    circled.
13. Answering Yes never ticks No's box, nor the reverse, where the two stand just before a group's
    first two boxes, or where one of them came ticked in a way that README.md lists.
14. No dot of a dotted line is left directly before my answer. Dots that only lead up to
    underscores aren't such a line, and stay by rule 1. So does a label's own dot, if my answer
    needs the whole line.
15. Printing a value in one of a table's empty cells never stops another from being asked.

## Other rules
- The `.00` of `Fee ____.00` is never a blank's label by itself. It's asked as `Fee (.00)`.
- Text over one heading doesn't begin it if it's marked as a section, is a sentence alone in its
  row, or reaches there from where the rows' labels begin. Nor does a lone title in capitals over a
  heading in small letters, in the column that begins the rows.
- In a frame, the empty cells among headings of two rows aren't asked.
- After `Ill? No [ ] Yes [ ]`, where the first name is a word by itself, a remark such as
  `No details are needed.` isn't the second of a pair that follows the boxes.
- Checkboxes that stand side by side are one question, whose choices are their columns' headings.
  The text before them and the text after them is its label.
- Two or more checkboxes after a labeled blank are a group of their own. They take the blank's
  label, without its caption, unless they have one beside them or directly above them. An aside in
  parentheses isn't a label. A row of checkboxes alone continues the group above it.
- A row of checkboxes that has a label, in it or directly above it, is only split by a heading
  that's directly above it, or by a prompt, and never by another space's label.
- Text after a row of named checkboxes is its label if it's a question, if the next row up or down
  has the same checkboxes and text after them, or if there's no text above the row.
- Some of a row's headings may end in a colon or a question mark while others don't. A row that's
  only a question and its `Y/N` doesn't head checkboxes if the two are set apart, and nor does a
  label that has its own space after it.
- In `Poor ( ) ( ) ( ) Great`, the words name the first and last boxes, and are also in the label.
- A checkbox with a name beside it is never one more column of the table over it.
- Text between a blank and a labeled row of checkboxes goes with whichever it begins nearer to.
- A table's row with no headings over it has those of the last row in the same columns. If those
  were underneath, any that are under this row come first. So they do if the text over the row
  already names something else.
- A blank after a labeled row of checkboxes is asked with that label and its own column's heading,
  unless it has a label of its own. It's never more room for the answer in the row above.
- A choice's own blank doesn't split its group. A lone checkbox after a blank takes no label from
  it, unless it's repeated from blank to blank.
- A sign such as `+`, `€`, `✓` or an emoji is kept if it names a checkbox or heads a column, and so
  is a blank's currency. Other text that has no letter or digit is left out of the question file.
- Room is counted in screen columns: a wide character such as 名 takes two, and an accent takes none.
  A form's tab stops are 8 columns apart.
- A word is never split between lines, except between wide characters. An answer's own line breaks
  become spaces if that's the only way it fits, and its tabs always do.
- An answer with a control character, or with one that takes no room, is refused. So is one with a
  mark or a skin tone that has nothing to go with, since it would join the form's own characters.
- An answer is refused if a line under its Answer line is the same as one that `ask` wrote further
  down, since the two can't be told apart.
- An answer begins at the left of its blank, and the rest of the blank stays as it was drawn. If it
  would touch a letter, a colon or a frame, it begins one column later, as long as it still fits.
  On dots, it also does after a digit or a dot, so `27` on `20......` gives `20 27...`.
  Only what leads up to a decimal point, as README.md describes, ends at the right. In boxes, that
  takes the last ones, and each character is placed in its box as any other is.
- With `--capitals`, an answer that doesn't fit is reported as I typed it, so `Strauß` is said to
  take 6 characters.
- Two or more underscores are a blank, or three inside a word. Dots need four, or five after a word.
  Dots that lead to another space aren't a blank. README.md says when one underscore is.
- `Room No: [   ]` and `If yes: [_]` are blanks. A longer label that ends in Yes or No only keeps
  its checkbox if the next label is the other word, as in `Married Yes: [_]  No: [_]`.
- A line of underscores is always asked about, even if it may only be a divider, since an extra
  question does less harm than a missed one.
- Lines under a blank that have no label of their own are more room for the same answer.
- Across an empty line, a labeled row only takes its heading from text that's no other blank's, or
  from the table that it continues. A numbered list always keeps the prompt over it.
- Blanks of up to 8 columns with a slash, a dash, a dot or a colon between them are one answer. An
  answer that lacks those separators is refused, rather than spread over the parts by guesswork.
- A label in the blank's own row beats one above or below it. Above and below are equally likely,
  unless the wording, the distance or the neighboring blanks decide. A tie gives every tied label.
- Any number of a group's checkboxes may be ticked, even round ones, since forms use those both
  ways.
- Answering a group clears the ticks that the form came with, and skipping it keeps them.
- If any choice is named by a number, or begins with digits that are another choice's position, a
  bare number is refused unless it's a choice's whole name. `choice 2` means the second choice,
  unless one has that very name.
- A group in which any box has two names is all picked by number, and there a bare number is a
  position even if it's also a name. `none` is refused if it's one of the names. Such a box that's
  asked by itself has both names in its label, and only takes yes or no.
- Words with commas between are one choice's name if they can be. So `Sick, child` picks the choice
  of that name, and not `Sick` and `Child`. A comma with nothing before or after it is refused.
- A checkbox by itself may be ticked by its name, but `no` always leaves it clear. `none` or `n` is
  refused if that's its name, since it could mean either.
- `[]` has no room inside, so it's ticked by writing an X and a space over its brackets.
- Sections that are side by side are asked one after the other. They end at the next heading, or at
  an empty line or a rule if the next row of spaces runs across them. What follows is then in a
  section called `No heading`.
- Open labels and words to circle, which README.md describes, are judged by how the form reads with
  only its drawn spaces. It's then read again with them, so sections and captions may change. Text
  beside or under them is still free to head a drawn space, and is never tied with an open label.
- `Item:  Y/N` has no room if its `Y/N` and the words after it head two columns of a table.
- A `Y/N` that's taken for the heading of a labeled row only heads a table's column if two of these
  hold: it's lined up with the space, that has another beside it, it has another exactly under it,
  and the row's label doesn't end in a colon or a question mark. It takes three if the `Y/N` is set
  apart from a question that ends in a question mark. A label that README.md's other rules open, as
  they do over one column of unindented rows, stays open.
- `Name:` over a plain `Smoker? Y/N` stays a question. A Y/N question only counts as a drawn space
  for the labels near it if the other rules wouldn't have opened it, as when it has an indented
  follow-up.
- A Y/N question isn't a drawn space's label just by being its caption, by standing over a label
  that begins in lower case, or by standing under a checkbox's name with a capital of its own.
- Labels that README.md calls open because of the labeled checkboxes under them also keep those
  checkboxes from taking any label further up. Names that only differ in case are the same name.
  If they're only captions, nothing further down takes them, or any label above them. A blank whose
  row begins with text has another label, and a list to circle over a blank isn't one.
- Only rules and one empty line may stand between a section and the drawn space that keeps it from
  being an open label. So `Name:` is asked if `Town:` and `Date: ____` are under it, and so is
  `Job details:` over a line of instructions or of column headings.
- The label that ends an open label's room is text with a colon or a question mark at the end of a
  word, or text that labels the drawn space after it. A label is in a frame if it has a wall on both
  sides. A no-break space is an empty column, and a wide space is treated as a tab is.
- A list to circle may be in a frame. README.md says when words that head columns of checkboxes
  aren't one.
- A blank or a group of checkboxes that's just after or under a list, and has no label of its own,
  is asked by the list's label and names, as in `Ill? Y / N`.
- A form with nothing to answer is refused by `ask`.
