                     LEAVE REQUEST
                     =============

Give this form to your manager at least two weeks before
your leave begins.

EMPLOYEE

Full name: Zoë Okafor__________________  Staff no. |4|8|2|1|3|

Department                     Phone
Accounts payable_________      (555) 010-0199

LEAVE

Type:  [ ] Annual    [ ] Sick
       [ ] Unpaid    [X] Other: Jury service__

First day: 18/01/2027      I will be away for 5__ days.

Who will cover your work? Sam Reyes will handle invoices, and_
Priya Nair will take my calls.________________________________

APPROVAL

Team lead
______________________________
Manager
