// Names that are spelled in several ways, or are hard to show.
import server/scenarios
import ./helpers { header, report_on }

test "a name can't add a line to the report or control the terminal" with scenarios {
  input = header + "2024-01-05,client deposit,5,\"A\nB\u{1b}\"\n"
  expect report_on(input).contains("\nA\u{fffd}B\u{fffd}  ")
}

test "names that only look the same share one row" with scenarios {
  input = header + """
    2024-01-05,client deposit,100.00,Ann Lee
    2024-01-12,client deposit,100.00,Ann  Lee
    2024-01-19,client deposit,100.00,ann\u{a0}lee
    2024-01-26,client deposit,200.00,AnnLee
    2024-02-02,client deposit,400.00,Ann Lee \u{200b}
    2024-02-09,client deposit,100.00,Ann\tLee
    2024-02-16,purchase,250.00,Flat 2
    2024-02-23,purchase,250.00,Flat\u{a0} 2
    """
  expect report_on(input).contains("""
    Owner     Paid in  In account  In assets  Spent
    Ann Lee    800.00      500.00     300.00   0.00
    AnnLee     200.00        0.00     200.00   0.00
    Total    1,000.00      500.00     500.00   0.00

    Asset   Owner     Stake   Share
    Flat 2  Ann Lee  300.00  60.00%
    Flat 2  AnnLee   200.00  40.00%
    """)
}

test "O'Neil is one client whichever apostrophe he's given, and ONeil is another" with scenarios {
  input = header + """
    2024-01-02,client deposit,100.00,O'Neil
    2024-01-03,client deposit,100.00,Bo
    2024-01-04,withdrawal,100.00,
    2024-01-05,client deposit,100.00,O’Neil
    2024-01-06,payout,100.00,O‘NEIL
    2024-01-07,client deposit,200.00,ONeil
    """

  expect report_on(input) == """
    Remaining in the account: 300.00

    Recovery: money in the account, and in assets at cost
    -----------------------------------------------------
    Client  Paid in  Paid out  First in, first out  Proportional  Rolling
    O'Neil   200.00    100.00                 0.00         75.00    50.00
    Bo       100.00      0.00               100.00         75.00    50.00
    ONeil    200.00      0.00               200.00        150.00   200.00
    Total    500.00    100.00               300.00        300.00   300.00

    Payouts made with other owners' money
    -------------------------------------
    Client  Paid out  First in, first out  Rolling
    O'Neil    100.00                 0.00     0.00
    Total     100.00                 0.00     0.00

    First in, first out
    -------------------
    Owner   Paid in  Paid out  In account  In assets   Spent
    O'Neil   200.00    100.00        0.00       0.00  100.00
    Bo       100.00      0.00      100.00       0.00    0.00
    ONeil    200.00      0.00      200.00       0.00    0.00
    Total    500.00    100.00      300.00       0.00  100.00

    Proportional
    ------------
    Owner   Paid in  Paid out  In account  In assets   Spent
    O'Neil   200.00    100.00       75.00       0.00   25.00
    Bo       100.00      0.00       75.00       0.00   25.00
    ONeil    200.00      0.00      150.00       0.00   50.00
    Total    500.00    100.00      300.00       0.00  100.00

    Rolling
    -------
    Owner   Paid in  Paid out  In account  In assets   Spent
    O'Neil   200.00    100.00       50.00       0.00   50.00
    Bo       100.00      0.00       50.00       0.00   50.00
    ONeil    200.00      0.00      200.00       0.00    0.00
    Total    500.00    100.00      300.00       0.00  100.00

    """
}

test "a Turkish name in capitals is the same client or asset, but accents still count"
    with scenarios {
  input = header + """
    2024-01-02,client deposit,100.00,Yılmaz
    2024-01-03,client deposit,100.00,İPEK
    2024-01-04,withdrawal,100.00,
    2024-01-05,client deposit,100.00,YILMAZ
    2024-01-06,payout,100.00,Yılmaz
    2024-01-07,client deposit,100.00,ipek
    2024-01-08,client deposit,100.00,Ipek
    2024-01-09,client deposit,50.00,José
    2024-01-10,client deposit,50.00,JOSE
    2024-01-11,purchase,200.00,Işık
    """

  expect report_on(input, "--worth IŞIK=100 -") == """
    Remaining in the account: 200.00

    Recovery: money in the account, and in assets at their worth
    ------------------------------------------------------------
    Client  Paid in  Paid out  First in, first out  Proportional  Rolling
    Yılmaz   200.00    100.00                 0.00         60.00    37.50
    İPEK     300.00      0.00               200.00        180.00   187.50
    José      50.00      0.00                50.00         30.00    37.50
    JOSE      50.00      0.00                50.00         30.00    37.50
    Total    600.00    100.00               300.00        300.00   300.00

    Payouts made with other owners' money
    -------------------------------------
    Client  Paid out  First in, first out  Rolling
    Yılmaz    100.00                 0.00     0.00
    Total     100.00                 0.00     0.00

    First in, first out
    -------------------
    Owner   Paid in  Paid out  In account  In assets   Spent
    Yılmaz   200.00    100.00        0.00       0.00  100.00
    İPEK     300.00      0.00      100.00     200.00    0.00
    José      50.00      0.00       50.00       0.00    0.00
    JOSE      50.00      0.00       50.00       0.00    0.00
    Total    600.00    100.00      200.00     200.00  100.00

    Asset  Owner   Stake    Share   Worth
    Işık   İPEK   200.00  100.00%  100.00

    Proportional
    ------------
    Owner   Paid in  Paid out  In account  In assets   Spent
    Yılmaz   200.00    100.00       40.00      40.00   20.00
    İPEK     300.00      0.00      120.00     120.00   60.00
    José      50.00      0.00       20.00      20.00   10.00
    JOSE      50.00      0.00       20.00      20.00   10.00
    Total    600.00    100.00      200.00     200.00  100.00

    Asset  Owner    Stake   Share  Worth
    Işık   Yılmaz   40.00  20.00%  20.00
    Işık   İPEK    120.00  60.00%  60.00
    Işık   José     20.00  10.00%  10.00
    Işık   JOSE     20.00  10.00%  10.00

    Rolling
    -------
    Owner   Paid in  Paid out  In account  In assets   Spent
    Yılmaz   200.00    100.00       25.00      25.00   50.00
    İPEK     300.00      0.00      125.00     125.00   50.00
    José      50.00      0.00       25.00      25.00    0.00
    JOSE      50.00      0.00       25.00      25.00    0.00
    Total    600.00    100.00      200.00     200.00  100.00

    Asset  Owner    Stake   Share  Worth
    Işık   Yılmaz   25.00  12.50%  12.50
    Işık   İPEK    125.00  62.50%  62.50
    Işık   José     25.00  12.50%  12.50
    Işık   JOSE     25.00  12.50%  12.50

    """
}

test "a client who's named like the total or the firm is shown in quotes" with scenarios {
  input = header + """
    2024-01-02,client deposit,100.00,Total
    2024-01-03,client deposit,200.00,(the firm)
    2024-01-04,firm deposit,100.00,
    2024-01-05,withdrawal,200.00,
    """

  expect report_on(input) == """
    Remaining in the account: 200.00

    Recovery: money in the account, and in assets at cost
    -----------------------------------------------------
    Client        Paid in  First in, first out  Proportional  Rolling
    "Total"        100.00                 0.00         50.00    50.00
    "(the firm)"   200.00               100.00        100.00   100.00
    Total          300.00               100.00        150.00   150.00

    First in, first out
    -------------------
    Owner         Paid in  In account  In assets   Spent
    "Total"        100.00        0.00       0.00  100.00
    "(the firm)"   200.00      100.00       0.00  100.00
    (the firm)     100.00      100.00       0.00    0.00
    Total          400.00      200.00       0.00  200.00

    Proportional
    ------------
    Owner         Paid in  In account  In assets   Spent
    "Total"        100.00       50.00       0.00   50.00
    "(the firm)"   200.00      100.00       0.00  100.00
    (the firm)     100.00       50.00       0.00   50.00
    Total          400.00      200.00       0.00  200.00

    Rolling
    -------
    Owner         Paid in  In account  In assets   Spent
    "Total"        100.00       50.00       0.00   50.00
    "(the firm)"   200.00      100.00       0.00  100.00
    (the firm)     100.00       50.00       0.00   50.00
    Total          400.00      200.00       0.00  200.00

    """
}
