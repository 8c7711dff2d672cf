# Notes

## Open questions about the spec
- **Should a form be written when only some answers fit?** It isn't. Someone who can't see the page
  could hand it in without noticing the gap, so every problem is reported and nothing is written.
- **What happens to text that isn't a label,** such as instructions or a declaration? It goes into
  the question file as notes, so that nobody signs what they weren't told.

## Rules that must always hold
1. Filling my form changes nothing outside its answer spaces, and moves nothing to another column.
2. My answer is never cut short. It goes in whole, or I'm told why it can't.
3. An answer that keeps to the room that its question states is accepted.
4. My answer goes in the blank or the checkbox that I was asked about, and never into another form.
5. When two labels are equally likely for a blank, I'm given both.
6. Every word that's printed on the form is somewhere in my question file.
7. Neither command overwrites my form or my answers.
