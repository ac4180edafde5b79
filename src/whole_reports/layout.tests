// Statements that leave parts of the report empty.
import server/scenarios
import ./helpers { header, report_on }

test "a report leaves out the firm and the assets when there are none" with scenarios {
  printed = report_on(header + "2024-01-05,client deposit,5,Ann\n")
  expect printed.contains("Ann       5.00        5.00       0.00   0.00\n")
  expect not printed.contains("(the firm)") and not printed.contains("Stake")
}

test "a statement with no entries reports an empty account" with scenarios {
  expect report_on(header) == """
    Remaining in the account: 0.00

    Recovery: money in the account, and in assets at cost
    -----------------------------------------------------
    Client  Paid in  First in, first out  Proportional  Rolling
    Total      0.00                 0.00          0.00     0.00

    First in, first out
    -------------------
    Owner  Paid in  In account  In assets  Spent
    Total     0.00        0.00       0.00   0.00

    Proportional
    ------------
    Owner  Paid in  In account  In assets  Spent
    Total     0.00        0.00       0.00   0.00

    Rolling
    -------
    Owner  Paid in  In account  In assets  Spent
    Total     0.00        0.00       0.00   0.00

    """
}
