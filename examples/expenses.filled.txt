+====================================================================+
|                  ACME CORP - TRAVEL EXPENSE CLAIM                  |
|                        Form FIN-22 (Rev. 3)                        |
+====================================================================+
| SECTION 1 - CLAIMANT                                               |
+----------------------------------+---------------------------------+
| Last name                        | First name                      |
| Okafor                           | Zoë                             |
+----------------------------------+---------------------------------+
| Cost centre: 4410                | Employee no: [4][8][2][1]-[3]   |
+----------------------------------+---------------------------------+
| SECTION 2 - EXPENSES                                               |
+------------+-----------------------------+------------+------------+
| Date       | Description                 | Amount     | Receipt?   |
+------------+-----------------------------+------------+------------+
| 04/01/2027 | Train to Leeds              | $84.20     | [X]        |
+------------+-----------------------------+------------+------------+
| 05/01/2027 | Hotel, one night            | $129.00    | [ ]        |
+------------+-----------------------------+------------+------------+
|                                    Total | $213.20    |            |
+------------------------------------------+------------+------------+
| Pay by:  ( ) Cheque   (X) Bank transfer                            |
|                                                                    |
| Comments:                                                          |
| The hotel's receipt will follow by e-mail, as their printer was out|
| of order.                                                          |
+--------------------------------------------------------------------+

I, Zoë Okafor____________, certify that the expenses above were incurred
on company business between 4 January__ and 5 January__.


Z. Okafor_____________________          07/01/2027____
Claimant's signature                    Date

______________________________          ______________
Approver's signature                    Date

----------------------------------------------------------------------
For office use only
Received ..............   By ..............   Batch # ......
