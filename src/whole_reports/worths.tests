// Statements whose assets are given a worth.
import server/scenarios
import ./helpers { header, report_on }

test "an asset counts at the worth that it's given" with scenarios {
  input = header + """
    2024-01-05,client deposit,10000.00,Ann
    2024-02-05,client deposit,30000.00,Bo
    2024-03-05,purchase,20000.00,Yacht
    2024-04-05,client deposit,40000.00,Cy
    2024-05-05,withdrawal,30000.00,
    """

  expect report_on(input, "--worth Yacht=12000.00 -") == """
    Remaining in the account: 30,000.00

    Recovery: money in the account, and in assets at their worth
    ------------------------------------------------------------
    Client    Paid in  First in, first out  Proportional    Rolling
    Ann     10,000.00             6,000.00      5,250.00   5,500.00
    Bo      30,000.00             6,000.00     15,750.00  16,500.00
    Cy      40,000.00            30,000.00     21,000.00  20,000.00
    Total   80,000.00            42,000.00     42,000.00  42,000.00

    First in, first out
    -------------------
    Owner    Paid in  In account  In assets      Spent
    Ann    10,000.00        0.00  10,000.00       0.00
    Bo     30,000.00        0.00  10,000.00  20,000.00
    Cy     40,000.00   30,000.00       0.00  10,000.00
    Total  80,000.00   30,000.00  20,000.00  30,000.00

    Asset  Owner      Stake   Share     Worth
    Yacht  Ann    10,000.00  50.00%  6,000.00
    Yacht  Bo     10,000.00  50.00%  6,000.00

    Proportional
    ------------
    Owner    Paid in  In account  In assets      Spent
    Ann    10,000.00    3,750.00   2,500.00   3,750.00
    Bo     30,000.00   11,250.00   7,500.00  11,250.00
    Cy     40,000.00   15,000.00  10,000.00  15,000.00
    Total  80,000.00   30,000.00  20,000.00  30,000.00

    Asset  Owner      Stake   Share     Worth
    Yacht  Ann     2,500.00  12.50%  1,500.00
    Yacht  Bo      7,500.00  37.50%  4,500.00
    Yacht  Cy     10,000.00  50.00%  6,000.00

    Rolling
    -------
    Owner    Paid in  In account  In assets      Spent
    Ann    10,000.00    2,500.00   5,000.00   2,500.00
    Bo     30,000.00    7,500.00  15,000.00   7,500.00
    Cy     40,000.00   20,000.00       0.00  20,000.00
    Total  80,000.00   30,000.00  20,000.00  30,000.00

    Asset  Owner      Stake   Share     Worth
    Yacht  Ann     5,000.00  25.00%  3,000.00
    Yacht  Bo     15,000.00  75.00%  9,000.00

    """
}

test "the firm has a part of a worth, and an asset that isn't given is worth its cost"
    with scenarios {
  input = header + """
    2024-01-05,client deposit,2000.00,Ann
    2024-02-05,firm deposit,2000.00,
    2024-03-05,client deposit,4000.00,Bo
    2024-04-05,purchase,4000.00,Flat 2
    2024-05-05,purchase,1200.00,Car
    2024-06-05,withdrawal,400.00,
    """

  expect report_on(input, "- --worth ' flat  2=3,000'") == """
    Remaining in the account: 2,400.00

    Recovery: money in the account, and in assets at their worth
    ------------------------------------------------------------
    Client   Paid in  First in, first out  Proportional   Rolling
    Ann     2,000.00             1,500.00      1,650.00  1,650.00
    Bo      4,000.00             3,600.00      3,300.00  3,300.00
    Total   6,000.00             5,100.00      4,950.00  4,950.00

    First in, first out
    -------------------
    Owner        Paid in  In account  In assets   Spent
    Ann         2,000.00        0.00   2,000.00    0.00
    Bo          4,000.00    2,400.00   1,200.00  400.00
    (the firm)  2,000.00        0.00   2,000.00    0.00
    Total       8,000.00    2,400.00   5,200.00  400.00

    Asset   Owner          Stake    Share     Worth
    Flat 2  Ann         2,000.00   50.00%  1,500.00
    Flat 2  (the firm)  2,000.00   50.00%  1,500.00
    Car     Bo          1,200.00  100.00%  1,200.00

    Proportional
    ------------
    Owner        Paid in  In account  In assets   Spent
    Ann         2,000.00      600.00   1,300.00  100.00
    Bo          4,000.00    1,200.00   2,600.00  200.00
    (the firm)  2,000.00      600.00   1,300.00  100.00
    Total       8,000.00    2,400.00   5,200.00  400.00

    Asset   Owner          Stake   Share     Worth
    Flat 2  Ann         1,000.00  25.00%    750.00
    Flat 2  Bo          2,000.00  50.00%  1,500.00
    Flat 2  (the firm)  1,000.00  25.00%    750.00
    Car     Ann           300.00  25.00%    300.00
    Car     Bo            600.00  50.00%    600.00
    Car     (the firm)    300.00  25.00%    300.00

    Rolling
    -------
    Owner        Paid in  In account  In assets   Spent
    Ann         2,000.00      600.00   1,300.00  100.00
    Bo          4,000.00    1,200.00   2,600.00  200.00
    (the firm)  2,000.00      600.00   1,300.00  100.00
    Total       8,000.00    2,400.00   5,200.00  400.00

    Asset   Owner          Stake   Share     Worth
    Flat 2  Ann         1,000.00  25.00%    750.00
    Flat 2  Bo          2,000.00  50.00%  1,500.00
    Flat 2  (the firm)  1,000.00  25.00%    750.00
    Car     Ann           300.00  25.00%    300.00
    Car     Bo            600.00  50.00%    600.00
    Car     (the firm)    300.00  25.00%    300.00

    """
}

test "an asset can be worth nothing, and can have an = in its name" with scenarios {
  input = header + """
    2024-01-05,client deposit,600.00,Ann
    2024-02-05,client deposit,400.00,Bo
    2024-03-05,purchase,500.00,Shares
    2024-04-05,purchase,250.00,E=mc2 Ltd
    """

  expect report_on(input, "--worth 'E=mc2 Ltd=0' --worth Shares=500.00 -") == """
    Remaining in the account: 250.00

    Recovery: money in the account, and in assets at their worth
    ------------------------------------------------------------
    Client   Paid in  First in, first out  Proportional  Rolling
    Ann       600.00               500.00        450.00   450.00
    Bo        400.00               250.00        300.00   300.00
    Total   1,000.00               750.00        750.00   750.00

    First in, first out
    -------------------
    Owner   Paid in  In account  In assets  Spent
    Ann      600.00        0.00     600.00   0.00
    Bo       400.00      250.00     150.00   0.00
    Total  1,000.00      250.00     750.00   0.00

    Asset      Owner   Stake    Share   Worth
    Shares     Ann    500.00  100.00%  500.00
    E=mc2 Ltd  Ann    100.00   40.00%    0.00
    E=mc2 Ltd  Bo     150.00   60.00%    0.00

    Proportional
    ------------
    Owner   Paid in  In account  In assets  Spent
    Ann      600.00      150.00     450.00   0.00
    Bo       400.00      100.00     300.00   0.00
    Total  1,000.00      250.00     750.00   0.00

    Asset      Owner   Stake   Share   Worth
    Shares     Ann    300.00  60.00%  300.00
    Shares     Bo     200.00  40.00%  200.00
    E=mc2 Ltd  Ann    150.00  60.00%    0.00
    E=mc2 Ltd  Bo     100.00  40.00%    0.00

    Rolling
    -------
    Owner   Paid in  In account  In assets  Spent
    Ann      600.00      150.00     450.00   0.00
    Bo       400.00      100.00     300.00   0.00
    Total  1,000.00      250.00     750.00   0.00

    Asset      Owner   Stake   Share   Worth
    Shares     Ann    300.00  60.00%  300.00
    Shares     Bo     200.00  40.00%  200.00
    E=mc2 Ltd  Ann    150.00  60.00%    0.00
    E=mc2 Ltd  Bo     100.00  40.00%    0.00

    """
}

test "a worth's odd pennies go to the firm, and then to the first client" with scenarios {
  input = header + """
    2024-01-05,client deposit,100.00,Bo
    2024-02-05,client deposit,100.00,Ann
    2024-03-05,firm deposit,100.00,
    2024-04-05,client deposit,200.00,Cy
    2024-05-05,purchase,500.00,Van
    """

  expect report_on(input, "--worth Van=100.03 -") == """
    Remaining in the account: 0.00

    Recovery: money in the account, and in assets at their worth
    ------------------------------------------------------------
    Client  Paid in  First in, first out  Proportional  Rolling
    Bo       100.00                20.01         20.01    20.01
    Ann      100.00                20.00         20.00    20.00
    Cy       200.00                40.01         40.01    40.01
    Total    400.00                80.02         80.02    80.02

    First in, first out
    -------------------
    Owner       Paid in  In account  In assets  Spent
    Bo           100.00        0.00     100.00   0.00
    Ann          100.00        0.00     100.00   0.00
    Cy           200.00        0.00     200.00   0.00
    (the firm)   100.00        0.00     100.00   0.00
    Total        500.00        0.00     500.00   0.00

    Asset  Owner        Stake   Share  Worth
    Van    Bo          100.00  20.00%  20.01
    Van    Ann         100.00  20.00%  20.00
    Van    Cy          200.00  40.00%  40.01
    Van    (the firm)  100.00  20.00%  20.01

    Proportional
    ------------
    Owner       Paid in  In account  In assets  Spent
    Bo           100.00        0.00     100.00   0.00
    Ann          100.00        0.00     100.00   0.00
    Cy           200.00        0.00     200.00   0.00
    (the firm)   100.00        0.00     100.00   0.00
    Total        500.00        0.00     500.00   0.00

    Asset  Owner        Stake   Share  Worth
    Van    Bo          100.00  20.00%  20.01
    Van    Ann         100.00  20.00%  20.00
    Van    Cy          200.00  40.00%  40.01
    Van    (the firm)  100.00  20.00%  20.01

    Rolling
    -------
    Owner       Paid in  In account  In assets  Spent
    Bo           100.00        0.00     100.00   0.00
    Ann          100.00        0.00     100.00   0.00
    Cy           200.00        0.00     200.00   0.00
    (the firm)   100.00        0.00     100.00   0.00
    Total        500.00        0.00     500.00   0.00

    Asset  Owner        Stake   Share  Worth
    Van    Bo          100.00  20.00%  20.01
    Van    Ann         100.00  20.00%  20.00
    Van    Cy          200.00  40.00%  40.01
    Van    (the firm)  100.00  20.00%  20.01

    """
}

test "a worth is divided by the stakes that a payout leaves" with scenarios {
  input = header + """
    2024-01-05,client deposit,1000.00,Ann
    2024-02-05,purchase,1000.00,Yacht
    2024-03-05,client deposit,3000.00,Bo
    2024-04-05,payout,600.00,Ann
    2024-05-05,client deposit,600.00,Cy
    """

  expect report_on(input, "--worth Yacht=250.50 -") == """
    Remaining in the account: 3,000.00

    Recovery: money in the account, and in assets at their worth
    ------------------------------------------------------------
    Client   Paid in  Paid out  First in, first out  Proportional   Rolling
    Ann     1,000.00    600.00               100.20        325.05    100.20
    Bo      3,000.00      0.00             2,550.30      2,437.88  2,550.30
    Cy        600.00      0.00               600.00        487.57    600.00
    Total   4,600.00    600.00             3,250.50      3,250.50  3,250.50

    Payouts made with other owners' money
    -------------------------------------
    Client  Paid out  First in, first out  Rolling
    Ann       600.00               600.00   600.00
    Total     600.00               600.00   600.00

    First in, first out
    -------------------
    Owner   Paid in  Paid out  In account  In assets  Spent
    Ann    1,000.00    600.00        0.00     400.00   0.00
    Bo     3,000.00      0.00    2,400.00     600.00   0.00
    Cy       600.00      0.00      600.00       0.00   0.00
    Total  4,600.00    600.00    3,000.00   1,000.00   0.00

    Asset  Owner   Stake   Share   Worth
    Yacht  Ann    400.00  40.00%  100.20
    Yacht  Bo     600.00  60.00%  150.30

    Proportional
    ------------
    Owner   Paid in  Paid out  In account  In assets  Spent
    Ann    1,000.00    600.00      300.00     100.00   0.00
    Bo     3,000.00      0.00    2,250.00     750.00   0.00
    Cy       600.00      0.00      450.00     150.00   0.00
    Total  4,600.00    600.00    3,000.00   1,000.00   0.00

    Asset  Owner   Stake   Share   Worth
    Yacht  Ann    100.00  10.00%   25.05
    Yacht  Bo     750.00  75.00%  187.88
    Yacht  Cy     150.00  15.00%   37.57

    Rolling
    -------
    Owner   Paid in  Paid out  In account  In assets  Spent
    Ann    1,000.00    600.00        0.00     400.00   0.00
    Bo     3,000.00      0.00    2,400.00     600.00   0.00
    Cy       600.00      0.00      600.00       0.00   0.00
    Total  4,600.00    600.00    3,000.00   1,000.00   0.00

    Asset  Owner   Stake   Share   Worth
    Yacht  Ann    400.00  40.00%  100.20
    Yacht  Bo     600.00  60.00%  150.30

    """
}
