// Assets whose gains give a client more than they're owed.
import server/scenarios
import ./helpers { header, report_on }

test "a part above what the client is owed is shown in full, but isn't recovered" with scenarios {
  input = header + """
    2024-01-05,client deposit,100.00,Ann
    2024-03-05,purchase,100.00,Yacht
    """

  printed = report_on(input, "--worth Yacht=150 -")
  expect printed.contains("\nAnn      100.00               100.00        100.00   100.00\n")
  expect printed.count("\nYacht  Ann    100.00  100.00%  150.00\n") == 3
}

test "a gain above what a client is owed is shown as a surplus" with scenarios {
  input = header + """
    2024-01-02,client deposit,100.00,Ann
    2024-01-03,purchase,100.00,Shares
    2024-01-04,client deposit,100.00,Bo
    2024-01-05,withdrawal,100.00,
    """

  expect report_on(input, "--worth Shares=200 -") == """
    Remaining in the account: 0.00

    Recovery: money in the account, and in assets at their worth
    ------------------------------------------------------------
    Client  Paid in  First in, first out  Proportional  Rolling
    Ann      100.00               100.00        100.00   100.00
    Bo       100.00                 0.00        100.00     0.00
    Total    200.00               100.00        200.00   100.00

    Surplus over what's owed, in nobody's recovery
    ----------------------------------------------
    Client  First in, first out  Proportional  Rolling
    Ann                  100.00          0.00   100.00
    Total                100.00          0.00   100.00

    First in, first out
    -------------------
    Owner  Paid in  In account  In assets   Spent
    Ann     100.00        0.00     100.00    0.00
    Bo      100.00        0.00       0.00  100.00
    Total   200.00        0.00     100.00  100.00

    Asset   Owner   Stake    Share   Worth
    Shares  Ann    100.00  100.00%  200.00

    Proportional
    ------------
    Owner  Paid in  In account  In assets   Spent
    Ann     100.00        0.00      50.00   50.00
    Bo      100.00        0.00      50.00   50.00
    Total   200.00        0.00     100.00  100.00

    Asset   Owner  Stake   Share   Worth
    Shares  Ann    50.00  50.00%  100.00
    Shares  Bo     50.00  50.00%  100.00

    Rolling
    -------
    Owner  Paid in  In account  In assets   Spent
    Ann     100.00        0.00     100.00    0.00
    Bo      100.00        0.00       0.00  100.00
    Total   200.00        0.00     100.00  100.00

    Asset   Owner   Stake    Share   Worth
    Shares  Ann    100.00  100.00%  200.00

    """
}

test "the surplus comes before the payouts, and has every method's clients but not the firm"
    with scenarios {
  input = header + """
    2024-01-02,client deposit,400.00,Ann
    2024-01-03,firm deposit,200.00,
    2024-01-04,client deposit,200.00,Bo
    2024-01-05,purchase,400.00,Shares
    2024-01-06,client deposit,600.00,Cy
    2024-01-07,payout,200.00,Cy
    2024-01-08,withdrawal,200.00,
    """

  expect report_on(input, "--worth Shares=1,000.00 -") == """
    Remaining in the account: 600.00

    Recovery: money in the account, and in assets at their worth
    ------------------------------------------------------------
    Client   Paid in  Paid out  First in, first out  Proportional  Rolling
    Ann       400.00      0.00               400.00        400.00   400.00
    Bo        200.00      0.00               200.00        200.00   200.00
    Cy        600.00    200.00               400.00        400.00   300.00
    Total   1,200.00    200.00             1,000.00      1,000.00   900.00

    Surplus over what's owed, in nobody's recovery
    ----------------------------------------------
    Client  First in, first out  Proportional  Rolling
    Ann                  600.00        110.00   250.00
    Bo                     0.00         55.00   125.00
    Cy                     0.00        110.00     0.00
    Total                600.00        275.00   375.00

    Payouts made with other owners' money
    -------------------------------------
    Client  Paid out  First in, first out  Rolling
    Cy        200.00                 0.00     0.00
    Total     200.00                 0.00     0.00

    First in, first out
    -------------------
    Owner        Paid in  Paid out  In account  In assets   Spent
    Ann           400.00      0.00        0.00     400.00    0.00
    Bo            200.00      0.00      200.00       0.00    0.00
    Cy            600.00    200.00      400.00       0.00    0.00
    (the firm)    200.00      0.00        0.00       0.00  200.00
    Total       1,400.00    200.00      600.00     400.00  200.00

    Asset   Owner   Stake    Share     Worth
    Shares  Ann    400.00  100.00%  1,000.00

    Proportional
    ------------
    Owner        Paid in  Paid out  In account  In assets   Spent
    Ann           400.00      0.00      210.00     120.00   70.00
    Bo            200.00      0.00      105.00      60.00   35.00
    Cy            600.00    200.00      210.00     120.00   70.00
    (the firm)    200.00      0.00       75.00     100.00   25.00
    Total       1,400.00    200.00      600.00     400.00  200.00

    Asset   Owner        Stake   Share   Worth
    Shares  Ann         120.00  30.00%  300.00
    Shares  Bo           60.00  15.00%  150.00
    Shares  Cy          120.00  30.00%  300.00
    Shares  (the firm)  100.00  25.00%  250.00

    Rolling
    -------
    Owner        Paid in  Paid out  In account  In assets   Spent
    Ann           400.00      0.00      150.00     200.00   50.00
    Bo            200.00      0.00       75.00     100.00   25.00
    Cy            600.00    200.00      300.00       0.00  100.00
    (the firm)    200.00      0.00       75.00     100.00   25.00
    Total       1,400.00    200.00      600.00     400.00  200.00

    Asset   Owner        Stake   Share   Worth
    Shares  Ann         200.00  50.00%  500.00
    Shares  Bo          100.00  25.00%  250.00
    Shares  (the firm)  100.00  25.00%  250.00

    """
}

test "a surplus can be more than the largest amount" with scenarios {
  input = header + """
    2024-01-02,client deposit,2.00,Ann
    2024-01-03,purchase,1.00,Gold
    2024-01-04,purchase,1.00,Land
    """

  arguments = "--worth Gold=92233720368547758.07 --worth Land=92233720368547758.07 -"
  expect report_on(input, arguments) == """
    Remaining in the account: 0.00

    Recovery: money in the account, and in assets at their worth
    ------------------------------------------------------------
    Client  Paid in  First in, first out  Proportional  Rolling
    Ann        2.00                 2.00          2.00     2.00
    Total      2.00                 2.00          2.00     2.00

    Surplus over what's owed, in nobody's recovery
    ----------------------------------------------
    Client         First in, first out                Proportional                     Rolling
    Ann     184,467,440,737,095,514.14  184,467,440,737,095,514.14  184,467,440,737,095,514.14
    Total   184,467,440,737,095,514.14  184,467,440,737,095,514.14  184,467,440,737,095,514.14

    First in, first out
    -------------------
    Owner  Paid in  In account  In assets  Spent
    Ann       2.00        0.00       2.00   0.00
    Total     2.00        0.00       2.00   0.00

    Asset  Owner  Stake    Share                      Worth
    Gold   Ann     1.00  100.00%  92,233,720,368,547,758.07
    Land   Ann     1.00  100.00%  92,233,720,368,547,758.07

    Proportional
    ------------
    Owner  Paid in  In account  In assets  Spent
    Ann       2.00        0.00       2.00   0.00
    Total     2.00        0.00       2.00   0.00

    Asset  Owner  Stake    Share                      Worth
    Gold   Ann     1.00  100.00%  92,233,720,368,547,758.07
    Land   Ann     1.00  100.00%  92,233,720,368,547,758.07

    Rolling
    -------
    Owner  Paid in  In account  In assets  Spent
    Ann       2.00        0.00       2.00   0.00
    Total     2.00        0.00       2.00   0.00

    Asset  Owner  Stake    Share                      Worth
    Gold   Ann     1.00  100.00%  92,233,720,368,547,758.07
    Land   Ann     1.00  100.00%  92,233,720,368,547,758.07

    """
}
