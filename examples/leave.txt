                     LEAVE REQUEST
                     =============

Give this form to your manager at least two weeks before
your leave begins.

EMPLOYEE

Full name: ____________________________  Staff no. |_|_|_|_|_|

Department                     Phone
_________________________      (___) ___-____

LEAVE

Type:  [ ] Annual    [ ] Sick
       [ ] Unpaid    [ ] Other: ______________

First day: __/__/____      I will be away for ___ days.

Who will cover your work? ____________________________________
______________________________________________________________

APPROVAL

Team lead
______________________________
Manager
