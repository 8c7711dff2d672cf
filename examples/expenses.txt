+====================================================================+
|                  ACME CORP - TRAVEL EXPENSE CLAIM                  |
|                        Form FIN-22 (Rev. 3)                        |
+====================================================================+
| SECTION 1 - CLAIMANT                                               |
+----------------------------------+---------------------------------+
| Last name                        | First name                      |
|                                  |                                 |
+----------------------------------+---------------------------------+
| Cost centre:                     | Employee no: [_][_][_][_]-[_]   |
+----------------------------------+---------------------------------+
| SECTION 2 - EXPENSES                                               |
+------------+-----------------------------+------------+------------+
| Date       | Description                 | Amount     | Receipt?   |
+------------+-----------------------------+------------+------------+
|            |                             | $          | [ ]        |
+------------+-----------------------------+------------+------------+
|            |                             | $          | [ ]        |
+------------+-----------------------------+------------+------------+
|                                    Total | $          |            |
+------------------------------------------+------------+------------+
| Pay by:  ( ) Cheque   ( ) Bank transfer                            |
|                                                                    |
| Comments:                                                          |
|                                                                    |
|                                                                    |
+--------------------------------------------------------------------+

I, ______________________, certify that the expenses above were incurred
on company business between ___________ and ___________.


______________________________          ______________
Claimant's signature                    Date

______________________________          ______________
Approver's signature                    Date

----------------------------------------------------------------------
For office use only
Received ..............   By ..............   Batch # ......
