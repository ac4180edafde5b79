// Statements whose amounts don't divide into whole pennies.
import server/scenarios
import ./helpers { header, report_on }

test "ten withdrawals of a penny are shared as one of ten pennies would be" with scenarios {
  input = header + """
    2024-01-02,client deposit,600.00,Ann
    2024-01-03,client deposit,300.00,Bo
    2024-01-04,client deposit,100.00,Cy
    2024-01-05,withdrawal,0.01,
    2024-01-06,withdrawal,0.01,
    2024-01-07,withdrawal,0.01,
    2024-01-08,withdrawal,0.01,
    2024-01-09,withdrawal,0.01,
    2024-01-10,withdrawal,0.01,
    2024-01-11,withdrawal,0.01,
    2024-01-12,withdrawal,0.01,
    2024-01-13,withdrawal,0.01,
    2024-01-14,withdrawal,0.01,
    """

  expect report_on(input) == """
    Remaining in the account: 999.90

    Recovery: money in the account, and in assets at cost
    -----------------------------------------------------
    Client   Paid in  First in, first out  Proportional  Rolling
    Ann       600.00               599.90        599.94   599.94
    Bo        300.00               300.00        299.97   299.97
    Cy        100.00               100.00         99.99    99.99
    Total   1,000.00               999.90        999.90   999.90

    First in, first out
    -------------------
    Owner   Paid in  In account  In assets  Spent
    Ann      600.00      599.90       0.00   0.10
    Bo       300.00      300.00       0.00   0.00
    Cy       100.00      100.00       0.00   0.00
    Total  1,000.00      999.90       0.00   0.10

    Proportional
    ------------
    Owner   Paid in  In account  In assets  Spent
    Ann      600.00      599.94       0.00   0.06
    Bo       300.00      299.97       0.00   0.03
    Cy       100.00       99.99       0.00   0.01
    Total  1,000.00      999.90       0.00   0.10

    Rolling
    -------
    Owner   Paid in  In account  In assets  Spent
    Ann      600.00      599.94       0.00   0.06
    Bo       300.00      299.97       0.00   0.03
    Cy       100.00       99.99       0.00   0.01
    Total  1,000.00      999.90       0.00   0.10

    """
}
