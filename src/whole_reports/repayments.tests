// Statements with repayments.
import server/scenarios
import ./helpers { header, report_on }

test "a repayment makes good spent money and then the oldest asset, and the firm takes them over"
    with scenarios {
  input = header + """
    2024-01-02,client deposit,300.00,Ann
    2024-01-03,client deposit,100.00,Bo
    2024-01-04,purchase,200.00,Van
    2024-01-05,purchase,100.00,Flat
    2024-01-06,withdrawal,100.00,
    2024-01-07,firm deposit,500.00,
    2024-01-08,repayment,220.00,
    """

  expect report_on(input) == """
    Remaining in the account: 720.00

    Recovery: money in the account, and in assets at cost
    -----------------------------------------------------
    Client  Paid in  First in, first out  Proportional  Rolling
    Ann      300.00               300.00        300.00   300.00
    Bo       100.00               100.00        100.00   100.00
    Total    400.00               400.00        400.00   400.00

    First in, first out
    -------------------
    Owner        Paid in  In account  In assets   Spent
    Ann           300.00      120.00     180.00    0.00
    Bo            100.00      100.00       0.00    0.00
    (the firm)    720.00      500.00     120.00  100.00
    Total       1,120.00      720.00     300.00  100.00

    Asset  Owner        Stake    Share
    Van    Ann          80.00   40.00%
    Van    (the firm)  120.00   60.00%
    Flat   Ann         100.00  100.00%

    Proportional
    ------------
    Owner        Paid in  In account  In assets   Spent
    Ann           300.00      165.00     135.00    0.00
    Bo            100.00       55.00      45.00    0.00
    (the firm)    720.00      500.00     120.00  100.00
    Total       1,120.00      720.00     300.00  100.00

    Asset  Owner        Stake   Share
    Van    Ann          60.00  30.00%
    Van    Bo           20.00  10.00%
    Van    (the firm)  120.00  60.00%
    Flat   Ann          75.00  75.00%
    Flat   Bo           25.00  25.00%

    Rolling
    -------
    Owner        Paid in  In account  In assets   Spent
    Ann           300.00      165.00     135.00    0.00
    Bo            100.00       55.00      45.00    0.00
    (the firm)    720.00      500.00     120.00  100.00
    Total       1,120.00      720.00     300.00  100.00

    Asset  Owner        Stake   Share
    Van    Ann          60.00  30.00%
    Van    Bo           20.00  10.00%
    Van    (the firm)  120.00  60.00%
    Flat   Ann          75.00  75.00%
    Flat   Bo           25.00  25.00%

    """
}
