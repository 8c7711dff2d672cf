This form has 10 questions.
Type each answer on its Answer line, after the colon. To skip a question, type nothing.
Leave all the other lines as they are.

Section: LEAVE REQUEST

Note: Give this form to your manager at least two weeks before your leave begins.

Section: EMPLOYEE

Question 1 of 10: Full name
Room: up to 28 characters.
Answer 1: Zoë Okafor

Question 2 of 10: Staff no.
Room: up to 5 characters, one to a box.
Answer 2: 48213

Question 3 of 10: Department
Room: up to 25 characters.
Answer 3: Accounts payable

Question 4 of 10: Phone
Room: 3 parts, typed as up to 3 characters, a closing parenthesis, up to 3 characters, a dash, up to 4 characters.
Answer 4: (555) 010-0199

Section: LEAVE

Question 5 of 10: Type
Room: 4 checkboxes. Type the number or name of each one to tick, with commas between.
Choice 1: Annual
Choice 2: Sick
Choice 3: Unpaid
Choice 4: Other
Answer 5: other

Question 6 of 10: Type, Other
Room: up to 14 characters.
Answer 6: Jury service

Question 7 of 10: First day
Room: 3 parts, typed as up to 2 characters, a slash, up to 2 characters, a slash, up to 4 characters.
Answer 7: 18/01/2027

Question 8 of 10: I will be away for (blank) days.
Room: up to 3 characters.
Answer 8: 5

Question 9 of 10: Who will cover your work?
Room: 1 line of up to 36 characters, then 1 line of up to 62 characters.
Answer 9: Sam Reyes will handle invoices, and Priya Nair will take my calls.

Section: APPROVAL

Question 10 of 10: Either "Team lead" (above the blank) or "Manager" (below the blank)
Room: up to 30 characters.
Answer 10: 

That's the end of the form.
Form code: 70b15e25f7
