// Statements with payouts.
import server/scenarios
import ./helpers { header, report_on }

test "a payout that the client's own money covers" with scenarios {
  input = header + """
    2024-01-02,client deposit,100.00,Ann
    2024-01-03,client deposit,300.00,Bo Day
    2024-01-04,payout,200.00,bo  day
    2024-01-05,withdrawal,100.00,
    2024-01-06,client deposit,200.00,Cy
    """

  expect report_on(input) == """
    Remaining in the account: 300.00

    Recovery: money in the account, and in assets at cost
    -----------------------------------------------------
    Client  Paid in  Paid out  First in, first out  Proportional  Rolling
    Ann      100.00      0.00                 0.00         75.00    50.00
    Bo Day   300.00    200.00               100.00         75.00    50.00
    Cy       200.00      0.00               200.00        150.00   200.00
    Total    600.00    200.00               300.00        300.00   300.00

    Payouts made with other owners' money
    -------------------------------------
    Client  Paid out  First in, first out  Rolling
    Bo Day    200.00                 0.00     0.00
    Total     200.00                 0.00     0.00

    First in, first out
    -------------------
    Owner   Paid in  Paid out  In account  In assets   Spent
    Ann      100.00      0.00        0.00       0.00  100.00
    Bo Day   300.00    200.00      100.00       0.00    0.00
    Cy       200.00      0.00      200.00       0.00    0.00
    Total    600.00    200.00      300.00       0.00  100.00

    Proportional
    ------------
    Owner   Paid in  Paid out  In account  In assets   Spent
    Ann      100.00      0.00       75.00       0.00   25.00
    Bo Day   300.00    200.00       75.00       0.00   25.00
    Cy       200.00      0.00      150.00       0.00   50.00
    Total    600.00    200.00      300.00       0.00  100.00

    Rolling
    -------
    Owner   Paid in  Paid out  In account  In assets   Spent
    Ann      100.00      0.00       50.00       0.00   50.00
    Bo Day   300.00    200.00       50.00       0.00   50.00
    Cy       200.00      0.00      200.00       0.00    0.00
    Total    600.00    200.00      300.00       0.00  100.00

    """
}

test "a payout whose payers take over spent money and a stake" with scenarios {
  input = header + """
    2024-01-02,client deposit,200.00,Ann
    2024-01-03,withdrawal,50.00,
    2024-01-04,purchase,100.00,Van
    2024-01-05,client deposit,100.00,Bo
    2024-01-06,client deposit,300.00,Cy
    2024-01-07,payout,200.00,Ann
    """

  expect report_on(input) == """
    Remaining in the account: 250.00

    Recovery: money in the account, and in assets at cost
    -----------------------------------------------------
    Client  Paid in  Paid out  First in, first out  Proportional  Rolling
    Ann      200.00    200.00                 0.00          0.00     0.00
    Bo       100.00      0.00                50.00         87.50    87.50
    Cy       300.00      0.00               300.00        262.50   262.50
    Total    600.00    200.00               350.00        350.00   350.00

    Payouts made with other owners' money
    -------------------------------------
    Client  Paid out  First in, first out  Rolling
    Ann       200.00               150.00   150.00
    Total     200.00               150.00   150.00

    First in, first out
    -------------------
    Owner  Paid in  Paid out  In account  In assets  Spent
    Ann     200.00    200.00        0.00       0.00   0.00
    Bo      100.00      0.00        0.00      50.00  50.00
    Cy      300.00      0.00      250.00      50.00   0.00
    Total   600.00    200.00      250.00     100.00  50.00

    Asset  Owner  Stake   Share
    Van    Bo     50.00  50.00%
    Van    Cy     50.00  50.00%

    Proportional
    ------------
    Owner  Paid in  Paid out  In account  In assets  Spent
    Ann     200.00    200.00        0.00       0.00   0.00
    Bo      100.00      0.00       62.50      25.00  12.50
    Cy      300.00      0.00      187.50      75.00  37.50
    Total   600.00    200.00      250.00     100.00  50.00

    Asset  Owner  Stake   Share
    Van    Bo     25.00  25.00%
    Van    Cy     75.00  75.00%

    Rolling
    -------
    Owner  Paid in  Paid out  In account  In assets  Spent
    Ann     200.00    200.00        0.00       0.00   0.00
    Bo      100.00      0.00       62.50      25.00  12.50
    Cy      300.00      0.00      187.50      75.00  37.50
    Total   600.00    200.00      250.00     100.00  50.00

    Asset  Owner  Stake   Share
    Van    Bo     25.00  25.00%
    Van    Cy     75.00  75.00%

    """
}

test "a client who's paid in part keeps the rest of their stake" with scenarios {
  input = header + """
    2024-01-02,client deposit,200.00,Ann
    2024-01-03,purchase,100.00,Van
    2024-01-04,withdrawal,100.00,
    2024-01-05,client deposit,320.00,Bo
    2024-01-06,payout,120.00,Ann
    2024-01-07,repayment,50.00,
    """

  expect report_on(input) == """
    Remaining in the account: 250.00

    Recovery: money in the account, and in assets at cost
    -----------------------------------------------------
    Client  Paid in  Paid out  First in, first out  Proportional  Rolling
    Ann      200.00    120.00                80.00         70.00    80.00
    Bo       320.00      0.00               270.00        280.00   270.00
    Total    520.00    120.00               350.00        350.00   350.00

    Payouts made with other owners' money
    -------------------------------------
    Client  Paid out  First in, first out  Rolling
    Ann       120.00               120.00   120.00
    Total     120.00               120.00   120.00

    First in, first out
    -------------------
    Owner       Paid in  Paid out  In account  In assets   Spent
    Ann          200.00    120.00        0.00      80.00    0.00
    Bo           320.00      0.00      250.00      20.00   50.00
    (the firm)    50.00      0.00        0.00       0.00   50.00
    Total        570.00    120.00      250.00     100.00  100.00

    Asset  Owner  Stake   Share
    Van    Ann    80.00  80.00%
    Van    Bo     20.00  20.00%

    Proportional
    ------------
    Owner       Paid in  Paid out  In account  In assets   Spent
    Ann          200.00    120.00       50.00      20.00   10.00
    Bo           320.00      0.00      200.00      80.00   40.00
    (the firm)    50.00      0.00        0.00       0.00   50.00
    Total        570.00    120.00      250.00     100.00  100.00

    Asset  Owner  Stake   Share
    Van    Ann    20.00  20.00%
    Van    Bo     80.00  80.00%

    Rolling
    -------
    Owner       Paid in  Paid out  In account  In assets   Spent
    Ann          200.00    120.00        0.00      80.00    0.00
    Bo           320.00      0.00      250.00      20.00   50.00
    (the firm)    50.00      0.00        0.00       0.00   50.00
    Total        570.00    120.00      250.00     100.00  100.00

    Asset  Owner  Stake   Share
    Van    Ann    80.00  80.00%
    Van    Bo     20.00  20.00%

    """
}

test "a payout that reaches the client's part of a repayment" with scenarios {
  input = header + """
    2024-01-02,client deposit,100.00,Ann
    2024-01-03,client deposit,100.00,Bo
    2024-01-04,withdrawal,200.00,
    2024-01-05,repayment,200.00,
    2024-01-06,client deposit,100.00,Cy
    2024-01-07,client deposit,100.00,Ann
    2024-01-08,payout,150.00,Ann
    2024-01-09,withdrawal,150.00,
    """

  expect report_on(input) == """
    Remaining in the account: 100.00

    Recovery: money in the account, and in assets at cost
    -----------------------------------------------------
    Client  Paid in  Paid out  First in, first out  Proportional  Rolling
    Ann      200.00    150.00                50.00         20.00    20.00
    Bo       100.00      0.00                 0.00         40.00    40.00
    Cy       100.00      0.00                50.00         40.00    40.00
    Total    400.00    150.00               100.00        100.00   100.00

    Payouts made with other owners' money
    -------------------------------------
    Client  Paid out  First in, first out  Rolling
    Ann       150.00                 0.00     0.00
    Total     150.00                 0.00     0.00

    First in, first out
    -------------------
    Owner       Paid in  Paid out  In account  In assets   Spent
    Ann          200.00    150.00       50.00       0.00    0.00
    Bo           100.00      0.00        0.00       0.00  100.00
    Cy           100.00      0.00       50.00       0.00   50.00
    (the firm)   200.00      0.00        0.00       0.00  200.00
    Total        600.00    150.00      100.00       0.00  350.00

    Proportional
    ------------
    Owner       Paid in  Paid out  In account  In assets   Spent
    Ann          200.00    150.00       20.00       0.00   30.00
    Bo           100.00      0.00       40.00       0.00   60.00
    Cy           100.00      0.00       40.00       0.00   60.00
    (the firm)   200.00      0.00        0.00       0.00  200.00
    Total        600.00    150.00      100.00       0.00  350.00

    Rolling
    -------
    Owner       Paid in  Paid out  In account  In assets   Spent
    Ann          200.00    150.00       20.00       0.00   30.00
    Bo           100.00      0.00       40.00       0.00   60.00
    Cy           100.00      0.00       40.00       0.00   60.00
    (the firm)   200.00      0.00        0.00       0.00  200.00
    Total        600.00    150.00      100.00       0.00  350.00

    """
}

test "a payout that the firm's unmarked deposit helps to pay for" with scenarios {
  input = header + """
    2024-01-02,client deposit,100.00,Ann
    2024-01-03,client deposit,100.00,Bo
    2024-01-04,withdrawal,160.00,
    2024-01-05,firm deposit,180.00,
    2024-01-06,payout,100.00,Ann
    """

  expect report_on(input) == """
    Remaining in the account: 120.00

    Recovery: money in the account, and in assets at cost
    -----------------------------------------------------
    Client  Paid in  Paid out  First in, first out  Proportional  Rolling
    Ann      100.00    100.00                 0.00          0.00     0.00
    Bo       100.00      0.00                 0.00          0.00    12.00
    Total    200.00    100.00                 0.00          0.00    12.00

    Payouts made with other owners' money
    -------------------------------------
    Client  Paid out  First in, first out  Rolling
    Ann       100.00               100.00    80.00
    Total     100.00               100.00    80.00

    First in, first out
    -------------------
    Owner       Paid in  Paid out  In account  In assets   Spent
    Ann          100.00    100.00        0.00       0.00    0.00
    Bo           100.00      0.00        0.00       0.00  100.00
    (the firm)   180.00      0.00      120.00       0.00   60.00
    Total        380.00    100.00      120.00       0.00  160.00

    Proportional
    ------------
    Owner       Paid in  Paid out  In account  In assets   Spent
    Ann          100.00    100.00        0.00       0.00    0.00
    Bo           100.00      0.00        0.00       0.00  100.00
    (the firm)   180.00      0.00      120.00       0.00   60.00
    Total        380.00    100.00      120.00       0.00  160.00

    Rolling
    -------
    Owner       Paid in  Paid out  In account  In assets   Spent
    Ann          100.00    100.00        0.00       0.00    0.00
    Bo           100.00      0.00       12.00       0.00   88.00
    (the firm)   180.00      0.00      108.00       0.00   72.00
    Total        380.00    100.00      120.00       0.00  160.00

    """
}

test "every client is paid in full" with scenarios {
  input = header + """
    2024-01-02,client deposit,100.00,Ann
    2024-01-03,client deposit,50.00,Bo
    2024-01-04,payout,50.00,Bo
    2024-01-05,purchase,60.00,Van
    2024-01-06,purchase,40.00,Flat
    2024-01-07,firm deposit,150.00,
    2024-01-08,payout,30.00,Ann
    2024-01-09,payout,70.00,Ann
    """

  expect report_on(input) == """
    Remaining in the account: 50.00

    Recovery: money in the account, and in assets at cost
    -----------------------------------------------------
    Client  Paid in  Paid out  First in, first out  Proportional  Rolling
    Ann      100.00    100.00                 0.00          0.00     0.00
    Bo        50.00     50.00                 0.00          0.00     0.00
    Total    150.00    150.00                 0.00          0.00     0.00

    Payouts made with other owners' money
    -------------------------------------
    Client  Paid out  First in, first out  Rolling
    Ann       100.00               100.00   100.00
    Bo         50.00                 0.00     0.00
    Total     150.00               100.00   100.00

    First in, first out
    -------------------
    Owner       Paid in  Paid out  In account  In assets  Spent
    Ann          100.00    100.00        0.00       0.00   0.00
    Bo            50.00     50.00        0.00       0.00   0.00
    (the firm)   150.00      0.00       50.00     100.00   0.00
    Total        300.00    150.00       50.00     100.00   0.00

    Asset  Owner       Stake    Share
    Van    (the firm)  60.00  100.00%
    Flat   (the firm)  40.00  100.00%

    Proportional
    ------------
    Owner       Paid in  Paid out  In account  In assets  Spent
    Ann          100.00    100.00        0.00       0.00   0.00
    Bo            50.00     50.00        0.00       0.00   0.00
    (the firm)   150.00      0.00       50.00     100.00   0.00
    Total        300.00    150.00       50.00     100.00   0.00

    Asset  Owner       Stake    Share
    Van    (the firm)  60.00  100.00%
    Flat   (the firm)  40.00  100.00%

    Rolling
    -------
    Owner       Paid in  Paid out  In account  In assets  Spent
    Ann          100.00    100.00        0.00       0.00   0.00
    Bo            50.00     50.00        0.00       0.00   0.00
    (the firm)   150.00      0.00       50.00     100.00   0.00
    Total        300.00    150.00       50.00     100.00   0.00

    Asset  Owner       Stake    Share
    Van    (the firm)  60.00  100.00%
    Flat   (the firm)  40.00  100.00%

    """
}
