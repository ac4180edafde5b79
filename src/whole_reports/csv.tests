// Statements with more in them than the four columns.
import server/scenarios
import ./helpers { report_on }

test "notes with few commas can run over two lines, and one on a single line can have any number"
    with scenarios {
  input = """
    date,kind,amount,name,note
    2024-01-05,client deposit,500,Ann,"Flat 1, The Mews,
    High St, Ely"
    2024-01-06,client deposit,300,Bo,"Flat 2, The Mews, High St, Ely, Cambs"
    2024-01-07,withdrawal,400,,"rent,
    and rates"
    """

  expect report_on(input) == """
    Remaining in the account: 400.00

    Recovery: money in the account, and in assets at cost
    -----------------------------------------------------
    Client  Paid in  First in, first out  Proportional  Rolling
    Ann      500.00               100.00        250.00   250.00
    Bo       300.00               300.00        150.00   150.00
    Total    800.00               400.00        400.00   400.00

    First in, first out
    -------------------
    Owner  Paid in  In account  In assets   Spent
    Ann     500.00      100.00       0.00  400.00
    Bo      300.00      300.00       0.00    0.00
    Total   800.00      400.00       0.00  400.00

    Proportional
    ------------
    Owner  Paid in  In account  In assets   Spent
    Ann     500.00      250.00       0.00  250.00
    Bo      300.00      150.00       0.00  150.00
    Total   800.00      400.00       0.00  400.00

    Rolling
    -------
    Owner  Paid in  In account  In assets   Spent
    Ann     500.00      250.00       0.00  250.00
    Bo      300.00      150.00       0.00  150.00
    Total   800.00      400.00       0.00  400.00

    """
}

test "a spreadsheet's export is read from its file" with scenarios {
  input = "\u{feff}Name,Ref, Amount ,Kind,Date\r\n"
    + "\"Lee, Ann\",A1,\"1,500.00\",Client Deposit,2024-01-05\r\n"
    + ",,,,\r\n"
    + "Bo,A2,500,CLIENT DEPOSIT,2024-01-05\r\n"
    + ",rent,\"1,000\",Withdrawal,2024-02-01\r\n"

  expect report_on(input, "statement.csv") == """
    Remaining in the account: 1,000.00

    Recovery: money in the account, and in assets at cost
    -----------------------------------------------------
    Client     Paid in  First in, first out  Proportional   Rolling
    Lee, Ann  1,500.00               500.00        750.00    750.00
    Bo          500.00               500.00        250.00    250.00
    Total     2,000.00             1,000.00      1,000.00  1,000.00

    First in, first out
    -------------------
    Owner      Paid in  In account  In assets     Spent
    Lee, Ann  1,500.00      500.00       0.00  1,000.00
    Bo          500.00      500.00       0.00      0.00
    Total     2,000.00    1,000.00       0.00  1,000.00

    Proportional
    ------------
    Owner      Paid in  In account  In assets     Spent
    Lee, Ann  1,500.00      750.00       0.00    750.00
    Bo          500.00      250.00       0.00    250.00
    Total     2,000.00    1,000.00       0.00  1,000.00

    Rolling
    -------
    Owner      Paid in  In account  In assets     Spent
    Lee, Ann  1,500.00      750.00       0.00    750.00
    Bo          500.00      250.00       0.00    250.00
    Total     2,000.00    1,000.00       0.00  1,000.00

    """
}
