# Reviews

Since these were written, the first review's bug 1 and its Greek mu have been fixed, and so have the
second review's bugs 1 to 4. README.md gives the rest as limits.

## 2027-01-07, at b779cc3

I tried about 100 forms by hand, with and without `--capitals`: tables, scales, dates, amounts, odd
Unicode and CR LF. I also tried 60,000 random forms with every blank filled to its room, forms of
20,000 rows, question files that were cut short, doubled or piped in, a question file as a form, and
links to the form or the answers as `-o`. None caused a panic, a slow run or an overwritten file,
and I found no fault in `--capitals`. The bugs are all in how a form is read.

### Bugs, worst first

To see one, save the form and run `formq ask` on it. Every run below exits with 0. Rule 4 is
in NOTES.md.

**1. One filled cell hides the empty cells under it.**

    | Day | In    | Out   |
    |-----|-------|-------|
    | Mon | 09:00 |       |
    | Tue |       |       |
    | Wed |       |       |

- Right: five questions, since README.md says that a table's empty cells are blanks.
- Seen: three, `09:00, Out`, `Tue, Out` and `Wed, Out`. `In` can't be answered for Tue or Wed, and
  `fill` says `Filled in 3 of 3 questions.`, so the user hands in an unfinished form unawares.

**2. Text in a row of checkboxes gives the boxes the wrong names.**

               Read   Write   Admin
    Payroll    [ ]    [ ]     [ ]
    Audit log  [ ]    n/a     [ ]

- Right: `Audit log`, with the choices `Read` and `Admin` (rule 4), as it is without the `n/a`.
- Seen: `No label, on line 3 of the form`, with the choices `Audit log` and `n/a`. Answering `n/a`
  ticks the box under `Admin`. A table with `|` walls does the same.

**3. A table with Yes and No for two people loses whose they are.**

                Employee         Spouse
    Smoker?     [ ] Yes [ ] No   [ ] Yes [ ] No
    Diabetic?   [ ] Yes [ ] No   [ ] Yes [ ] No

- Right: each box is asked under its row's label and its column's heading (rule 4).
- Seen: a note `Employee`, and then `Smoker?` (Yes, No), `Spouse` (Yes, No) and `Diabetic?` (Yes,
  No, Yes, No). The second reads as "Do you have a spouse?", but `yes` says that the spouse smokes.
  A framed table does the same. With `Yes  No` as a second row of headings over bare boxes, both
  rows are offered as Yes, No, Yes, No.

**4. A printed value takes the place of a column's heading or a row's label.**

    Day       In      Out
    Example   09:00   17:00
    Mon       _____   _____

- Right: `Mon, In` and `Mon, Out` (rule 4).
- Seen: `Mon, 09:00` and `Mon, 17:00`, and so on for every later row. A value partway down a column
  does that too. In a table with rules between its rows, the later cells get no heading.

Likewise, in this order form the blanks should be asked under `Pens` and `Paper`. They're asked as
`$2.00, Qty` and `$5.00, Qty`, and the items are only in notes, such as `Item Price Pens`.

    Item      Price   Qty
    Pens      $2.00   ____
    Paper     $5.00   ____

**5. A table that has both blanks and checkboxes loses its headings.**

              Self      Spouse
    Name      ________  ________
    Smoker    [ ]       [ ]
    Income    ________  ________

- Right: `Smoker` with the choices `Self` and `Spouse`, then `Income, Self` and `Income, Spouse`
  (rule 4).
- Seen: `Smoker` with the choices `No label` and `No label`, then `Income, blank 1 of 2` and
  `Income, blank 2 of 2`. A framed table does the same.

**6. Dots that lead to a numbered blank are asked in its place.**

    Gross pay ............ 1. $________
    Deductions ........... 2. $________

- Right: two questions. NOTES.md says that dots which lead to another space aren't a blank.
- Seen: four, `Gross pay`, `1. $`, `Deductions` and `2. $`. Answering `100` to `Gross pay` gives
  `Gross pay 100......... 1. $________`, with the real blank left empty.

**7. A footnote's `**` is dropped, which changes what the form says.**

    Salary**: ________

    * Required
    ** Leave empty unless you are a manager

- Right: `Salary**`, as `Name*` keeps its star, and a note that still has its `**`.
- Seen: `Salary`, and `Note: * Required Leave empty unless you are a manager`. The instruction now
  seems to be for the required fields. A choice named `A--` is likewise offered as `A`.

### For the owner to decide

README.md or NOTES.md allows each of these, but each could hurt a user. I saw them all.

- `Shift  Day [ ] Night [ ] Other ____`: answering `Night` ticks Day's box.
- `Pick: ( ) 9:00  (X) 10:00`: only 9:00 is asked, and ticking it leaves both ticked.
- `Smoker? (y/n)`, `Fee: $`, `名前：＿＿＿＿＿＿`, `Date of birth:    /    /`, and `Name:` just over
  `Date: ______` aren't asked, and `fill` doesn't list them as skipped.
- A question that wraps before a capital is asked by its last line. `Do you refuse to let us share
  your data with` becomes a note, and the Yes and No under it are asked as `Acme Insurance?`.
- `Amount: $______.00`: `12.50` is accepted, and written as `$_12.50.00`.
- `Gift: [ ] $3  [ ] $2  [ ] $1`: `1` ticks `$3`. The guard against misleading numbers only covers
  names that begin with a digit.
- With `--capitals`, `50 μg` typed with the Greek mu is written `50 ΜG`, which looks like 50 MG,
  and nothing is said. The ticket only exempts the micro sign, but the two sound and look alike.
- `Phone: (  ) __________`: an area code's space of one or two columns is asked as a checkbox.

## 2027-01-07, second review, at 42a69b3

The code is the same as above, so I looked elsewhere. I tried about 180 forms by hand: headings of
two rows, follow-ups after Yes and No, nested lists, labels after their blanks, frames, Markdown,
dotted lines, answers in parts, and other scripts. I also tried about 220,000 damaged or
side-by-side copies of such forms, single rows of 8,000 spaces, mistyped question files, and a full
disk and a private file as the output. None caused a panic, a run over 4 seconds or a damaged file.

### Bugs, worst first

Every run below exits with 0, unless it says otherwise.

**1. Answering `Yes` ticks No.**

    Convicted? No [ ] Yes [ ] If yes, give details below.

- Right: `Convicted?`, with the choices `No` and `Yes` (rule 4), as it is with two spaces after
  each box. README.md's rule for rows with text at both ends describes what happens here, but no
  owner could want a false declaration.
- Seen: `Convicted? No`, with the choices `Yes` and `If yes, give details below.` Answering `Yes`
  gives `No [X] Yes [ ]`. With `Y [ ] N [ ]` in the same row, answering `N` gives `Y [X] N [ ]`.

**2. Beside a tick that isn't recognized, `yes` ticks No.**

    Insured? (✓) Yes  ( ) No

- Right: the one box is asked as `No` (rule 4). README.md only says that `(✓)` stays text.
- Seen: one checkbox, `Insured? (✓) Yes`, with `Type yes or no`, and then a note `No`. Answering
  `yes` gives `(✓) Yes  (X) No`. `■ Yes  □ No` and `[*] Yes  [ ] No` do the same.

**3. A number on a dotted line gains a decimal point.**

    Dose:........ mg

- Right: the answer `5` reads as 5 on the filled form, as in `Dose:5....... mg`. NOTES.md has an
  answer begin one column after a colon or a letter, but that mustn't change its value.
- Seen: `Dose:.5...... mg`, which reads as half a milligram. Likewise, `75` after
  `Hours worked........` gives `Hours worked.75.....`. The question gives no hint of this.

**4. A heading of two rows loses its first row.**

                           Not
                 Passed    Tested
    Brakes       ( )       ( )

- Right: the choices `Passed` and `Not Tested` (rule 4), as they are when `tested` is in lower case.
- Seen: a section `Not`, and the choices `Passed` and `Tested`. So `Tested` ticks Not Tested. The
  usual survey scale, with `Strongly` over its two ends, is offered as Agree, Agree, Disagree,
  Disagree.

Over blanks, it happens in lower case too. These should be `Mon, Start time` and `Mon, End time`.
They're `Mon, time, blank 1 of 2` and `Mon, time, blank 2 of 2`.

    Day    Start    End
           time     time
    Mon    _____    _____

**5. A blank loses the label after it, which is offered for the next blank.**

    Tickets:  ___ Adults     ___ Children

- Right: the first blank is asked with `Adults`, as it is without `Tickets:`.
- Seen: `Tickets`, and then `Either "Adults" (before the blank) or "Children" (after the blank)`.
  The total number of tickets goes in as the number of adults.

**6. A table with no outer walls loses its last column.**

    Item | Qty | Price
    -----|-----|------
    Pens |     |
    Ink  |     |

- Right: four questions, since README.md says that a table's empty cells are blanks.
- Seen: `Pens, Qty` and `Ink, Qty`. No price can be given, and `fill` says
  `Filled in 2 of 2 questions.`

**7. A tall cell is asked under the label of the row above.**

    +---------+----------------+
    | Address |                |
    +---------+----------------+
    |         |                |
    | Reason  |                |
    |         |                |
    +---------+----------------+

- Right: two questions, `Address` and `Reason` (rule 4).
- Seen: four, `Address`, `No label, on line 4 of the form`, `Address, row 2` and `Reason, Address`.
  The answer to `Address, row 2` is written in Reason's cell.

**8. A line of instructions over two columns loses whose they are.**

    Give details of both people.
    Applicant          Spouse
    Name: ________     Name: ________
    Phone: _______     Phone: _______

- Right: the sections `Applicant` and `Spouse`, as without the first line. SPEC.md pairs each blank
  with its section.
- Seen: both headings are joined to the note, and the questions are `Name`, `Name`, `Phone` and
  `Phone`.

**9. A fraction isn't a choice's name.**

    Leave: [ ] ¼  [ ] ½  [ ] ¾  [ ] 1

- Right: the choices `¼`, `½`, `¾` and `1`. NOTES.md keeps a sign that names a checkbox.
- Seen: `No label` three times, and `1`. The fractions are nowhere in the question file, and
  answering `½` is refused, with exit 1.

### For the owner to decide

README.md or NOTES.md allows each of these, or doesn't rule it out. I saw them all.

- `[x] Keep my pension`, directly under `Shift: [ ] Day  [ ] Night`, is a third choice of `Shift`.
  Answering `Day` clears the pension's tick. The question does say that it clears the others.
- `[ ] Medical` and `[ ] Dental`, each with an indented `[ ] Self` and `[ ] Family`, are one flat
  list. Only the order says which `Self` is which.
- One long line with `Last`, `First` and `Middle` spread under it is one answer, written from the
  left. `Lee Ann Marie` only just reaches `First`.
- `I, ____ (name), of ____ (address), owe ____ (creditor) $____` is asked as `I,`, `(name), of`,
  `(address), owe` and `(creditor) $`. Each hint comes one question late.
- `Phone: (___) ________`: the local number `555-0100` is written `(555) 0100`.
- `Do you smoke? Yes / No*` and `Sex: Male[] Female[]` aren't asked. A list to circle that goes on
  to a second row only offers the names in its first.
