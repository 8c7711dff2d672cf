# Reviews

## 2027-01-07, at b779cc3

I tried about 100 forms by hand, with and without `--capitals`: tables, scales, dates, amounts, odd
Unicode and CR LF. I also tried 60,000 random forms with every blank filled to its room, forms of
20,000 rows, question files that were cut short, doubled or piped in, a question file as a form, and
links to the form or the answers as `-o`. None caused a panic, a slow run or an overwritten file,
and I found no fault in `--capitals`. The bugs are all in how a form is read.

### Bugs, worst first

To see one, save the form and run `formq ask` on it. Every run below exits with 0. Rule 4 is
in NOTES.md.

**1. One filled cell hides the empty cells under it.**

    | Day | In    | Out   |
    |-----|-------|-------|
    | Mon | 09:00 |       |
    | Tue |       |       |
    | Wed |       |       |

- Right: five questions, since README.md says that a table's empty cells are blanks.
- Seen: three, `09:00, Out`, `Tue, Out` and `Wed, Out`. `In` can't be answered for Tue or Wed, and
  `fill` says `Filled in 3 of 3 questions.`, so the user hands in an unfinished form unawares.

**2. Text in a row of checkboxes gives the boxes the wrong names.**

               Read   Write   Admin
    Payroll    [ ]    [ ]     [ ]
    Audit log  [ ]    n/a     [ ]

- Right: `Audit log`, with the choices `Read` and `Admin` (rule 4), as it is without the `n/a`.
- Seen: `No label, on line 3 of the form`, with the choices `Audit log` and `n/a`. Answering `n/a`
  ticks the box under `Admin`. A table with `|` walls does the same.

**3. A table with Yes and No for two people loses whose they are.**

                Employee         Spouse
    Smoker?     [ ] Yes [ ] No   [ ] Yes [ ] No
    Diabetic?   [ ] Yes [ ] No   [ ] Yes [ ] No

- Right: each box is asked under its row's label and its column's heading (rule 4).
- Seen: a note `Employee`, and then `Smoker?` (Yes, No), `Spouse` (Yes, No) and `Diabetic?` (Yes,
  No, Yes, No). The second reads as "Do you have a spouse?", but `yes` says that the spouse smokes.
  A framed table does the same. With `Yes  No` as a second row of headings over bare boxes, both
  rows are offered as Yes, No, Yes, No.

**4. A printed value takes the place of a column's heading or a row's label.**

    Day       In      Out
    Example   09:00   17:00
    Mon       _____   _____

- Right: `Mon, In` and `Mon, Out` (rule 4).
- Seen: `Mon, 09:00` and `Mon, 17:00`, and so on for every later row. A value partway down a column
  does that too. In a table with rules between its rows, the later cells get no heading.

Likewise, in this order form the blanks should be asked under `Pens` and `Paper`. They're asked as
`$2.00, Qty` and `$5.00, Qty`, and the items are only in notes, such as `Item Price Pens`.

    Item      Price   Qty
    Pens      $2.00   ____
    Paper     $5.00   ____

**5. A table that has both blanks and checkboxes loses its headings.**

              Self      Spouse
    Name      ________  ________
    Smoker    [ ]       [ ]
    Income    ________  ________

- Right: `Smoker` with the choices `Self` and `Spouse`, then `Income, Self` and `Income, Spouse`
  (rule 4).
- Seen: `Smoker` with the choices `No label` and `No label`, then `Income, blank 1 of 2` and
  `Income, blank 2 of 2`. A framed table does the same.

**6. Dots that lead to a numbered blank are asked in its place.**

    Gross pay ............ 1. $________
    Deductions ........... 2. $________

- Right: two questions. NOTES.md says that dots which lead to another space aren't a blank.
- Seen: four, `Gross pay`, `1. $`, `Deductions` and `2. $`. Answering `100` to `Gross pay` gives
  `Gross pay 100......... 1. $________`, with the real blank left empty.

**7. A footnote's `**` is dropped, which changes what the form says.**

    Salary**: ________

    * Required
    ** Leave empty unless you are a manager

- Right: `Salary**`, as `Name*` keeps its star, and a note that still has its `**`.
- Seen: `Salary`, and `Note: * Required Leave empty unless you are a manager`. The instruction now
  seems to be for the required fields. A choice named `A--` is likewise offered as `A`.

### For the owner to decide

README.md or NOTES.md allows each of these, but each could hurt a user. I saw them all.

- `Shift  Day [ ] Night [ ] Other ____`: answering `Night` ticks Day's box.
- `Pick: ( ) 9:00  (X) 10:00`: only 9:00 is asked, and ticking it leaves both ticked.
- `Smoker? (y/n)`, `Fee: $`, `名前：＿＿＿＿＿＿`, `Date of birth:    /    /`, and `Name:` just over
  `Date: ______` aren't asked, and `fill` doesn't list them as skipped.
- A question that wraps before a capital is asked by its last line. `Do you refuse to let us share
  your data with` becomes a note, and the Yes and No under it are asked as `Acme Insurance?`.
- `Amount: $______.00`: `12.50` is accepted, and written as `$_12.50.00`.
- `Gift: [ ] $3  [ ] $2  [ ] $1`: `1` ticks `$3`. The guard against misleading numbers only covers
  names that begin with a digit.
- With `--capitals`, `50 μg` typed with the Greek mu is written `50 ΜG`, which looks like 50 MG,
  and nothing is said. The ticket only exempts the micro sign, but the two sound and look alike.
- `Phone: (  ) __________`: an area code's space of one or two columns is asked as a checkbox.
