This form has 2 questions.
Type each answer on its Answer line, after the colon. To skip a question, type nothing.
Leave all the other lines as they are.

Question 1 of 2: Name
Room: up to 12 characters.
Answer 1: Ann Lee

Question 2 of 2: Shift
Room: 2 checkboxes. Type the number or name of each one to tick, with commas between.
Choice 1: Day
Choice 2: Night
Answer 2: night

That's the end of the form.
Form code: bec9cbbd17
