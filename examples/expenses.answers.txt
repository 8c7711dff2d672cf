This form has 26 questions.
Type each answer on its Answer line, after the colon. To skip a question, type nothing.
Leave all the other lines as they are.

Section: ACME CORP - TRAVEL EXPENSE CLAIM

Note: Form FIN-22 (Rev. 3)

Section: SECTION 1 - CLAIMANT

Question 1 of 26: Last name
Room: up to 34 characters.
Answer 1: Okafor

Question 2 of 26: First name
Room: up to 33 characters.
Answer 2: Zoë

Question 3 of 26: Cost centre
Room: up to 20 characters.
Answer 3: 4410

Question 4 of 26: Employee no
Room: 2 parts, typed as up to 4 characters, a dash, up to 1 character.
Answer 4: 4821-3

Section: SECTION 2 - EXPENSES

Question 5 of 26: Date, row 1
Room: up to 12 characters.
Answer 5: 04/01/2027

Question 6 of 26: Description, row 1
Room: up to 29 characters.
Answer 6: Train to Leeds

Question 7 of 26: Amount, row 1 ($)
Room: up to 10 characters.
Answer 7: 84.20

Question 8 of 26: Receipt?, row 1
Room: one checkbox. Type yes or no.
Answer 8: yes

Question 9 of 26: Date, row 2
Room: up to 12 characters.
Answer 9: 05/01/2027

Question 10 of 26: Description, row 2
Room: up to 29 characters.
Answer 10: Hotel, one night

Question 11 of 26: Amount, row 2 ($)
Room: up to 10 characters.
Answer 11: 129.00

Question 12 of 26: Receipt?, row 2
Room: one checkbox. Type yes or no.
Answer 12: no

Question 13 of 26: Total, Amount ($)
Room: up to 10 characters.
Answer 13: 213.20

Question 14 of 26: Total
Room: up to 12 characters.
Answer 14: 

Question 15 of 26: Pay by
Room: 2 checkboxes. Type the number or name of each one to tick, with commas between.
Choice 1: Cheque
Choice 2: Bank transfer
Answer 15: bank transfer

Question 16 of 26: Comments
Room: 2 lines of up to 68 characters.
Answer 16: The hotel's receipt will follow by e-mail, as their printer was out of order.

Question 17 of 26: I, (blank), certify that the expenses above were incurred
Room: up to 22 characters.
Answer 17: Zoë Okafor

Question 18 of 26: on company business between (blank) and
Room: up to 11 characters.
Answer 18: 4 January

Question 19 of 26: on company business between (previous answer) and
Room: up to 11 characters.
Answer 19: 5 January

Question 20 of 26: Claimant's signature
Room: up to 30 characters.
Answer 20: Z. Okafor

Question 21 of 26: Date
Room: up to 14 characters.
Answer 21: 07/01/2027

Question 22 of 26: Approver's signature
Room: up to 30 characters.
Answer 22: 

Question 23 of 26: Date
Room: up to 14 characters.
Answer 23: 

Section: For office use only

Question 24 of 26: Received
Room: up to 14 characters.
Answer 24: 

Question 25 of 26: By
Room: up to 14 characters.
Answer 25: 

Question 26 of 26: Batch #
Room: up to 6 characters.
Answer 26: 

That's the end of the form.
Form code: cfac0d2f31
