Remaining in the account: 18,000.00

Recovery: money in the account, and in assets at cost
-----------------------------------------------------
Client    Paid in  First in, first out  Proportional    Rolling
Ann     10,000.00            10,000.00      5,500.00   6,625.00
Bo      30,000.00            12,000.00     16,500.00  19,875.00
Cy      20,000.00            11,000.00     11,000.00   6,500.00
Total   60,000.00            33,000.00     33,000.00  33,000.00

First in, first out
-------------------
Owner         Paid in  In account  In assets      Spent
Ann         10,000.00        0.00  10,000.00       0.00
Bo          30,000.00    2,000.00  10,000.00  18,000.00
Cy          20,000.00   11,000.00       0.00   9,000.00
(the firm)   8,000.00    5,000.00       0.00   3,000.00
Total       68,000.00   18,000.00  20,000.00  30,000.00

Asset  Owner      Stake   Share
Yacht  Ann    10,000.00  50.00%
Yacht  Bo     10,000.00  50.00%

Proportional
------------
Owner         Paid in  In account  In assets      Spent
Ann         10,000.00    2,166.67   3,333.33   4,500.00
Bo          30,000.00    6,500.00  10,000.00  13,500.00
Cy          20,000.00    4,333.33   6,666.67   9,000.00
(the firm)   8,000.00    5,000.00       0.00   3,000.00
Total       68,000.00   18,000.00  20,000.00  30,000.00

Asset  Owner      Stake   Share
Yacht  Ann     3,333.33  16.67%
Yacht  Bo     10,000.00  50.00%
Yacht  Cy      6,666.67  33.33%

Rolling
-------
Owner         Paid in  In account  In assets      Spent
Ann         10,000.00    1,625.00   5,000.00   3,375.00
Bo          30,000.00    4,875.00  15,000.00  10,125.00
Cy          20,000.00    6,500.00       0.00  13,500.00
(the firm)   8,000.00    5,000.00       0.00   3,000.00
Total       68,000.00   18,000.00  20,000.00  30,000.00

Asset  Owner      Stake   Share
Yacht  Ann     5,000.00  25.00%
Yacht  Bo     15,000.00  75.00%
