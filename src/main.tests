// These tests run the real main on a simulated machine.
import server/scenarios { CommandResult, run_command, write_file }

const example: [u8] = embed "../examples/statement.csv"
const example_report: [u8] = embed "../examples/report.txt"
const header = "date,kind,amount,name\n"

fn with_tool(scene: fn()) { scenarios.run(main, autostart: false, scene) }

test "the example gives its report, from a file or from standard input" with scenarios {
  with_tool(() => {
    expected = CommandResult { stdout: example_report.utf8_lossy() }
    write_file("statement.csv", example)
    expect run_command("statement.csv") == expected
    expect run_command("-", input: example.utf8_lossy()) == expected
  })
}

test "a report leaves out the firm and the assets when there are none" with scenarios {
  with_tool(() => {
    printed = run_command("-", input: header + "2024-01-05,client deposit,5,Ann\n").stdout
    expect printed.contains("Ann       5.00        5.00       0.00   0.00\n")
    expect not printed.contains("(the firm)") and not printed.contains("Stake")
  })
}

test "a statement with no entries reports an empty account" with scenarios {
  with_tool(() => {
    expect run_command("-", input: header).stdout.starts_with("Remaining in the account: 0.00\n")
  })
}

test "a name can't add a line to the report or control the terminal" with scenarios {
  with_tool(() => {
    input = header + "2024-01-05,client deposit,5,\"A\nB\u{1b}\"\n"
    expect run_command("-", input: input).stdout.contains("\nA\u{fffd}B\u{fffd}  ")
  })
}

test "names that only look the same share one row" with scenarios {
  with_tool(() => {
    input = header + """
      2024-01-05,client deposit,100.00,Ann Lee
      2024-01-12,client deposit,100.00,Ann  Lee
      2024-01-19,client deposit,100.00,ann\u{a0}lee
      2024-01-26,client deposit,200.00,AnnLee
      2024-02-02,client deposit,400.00,Ann Lee \u{200b}
      2024-02-09,client deposit,100.00,Ann\tLee
      2024-02-16,purchase,250.00,Flat 2
      2024-02-23,purchase,250.00,Flat\u{a0} 2
      """
    expect run_command("-", input: input).stdout.contains("""
      Owner     Paid in  In account  In assets  Spent
      Ann Lee    800.00      500.00     300.00   0.00
      AnnLee     200.00        0.00     200.00   0.00
      Total    1,000.00      500.00     500.00   0.00

      Asset   Owner     Stake   Share
      Flat 2  Ann Lee  300.00  60.00%
      Flat 2  AnnLee   200.00  40.00%
      """)

    nameless = run_command("-", input: header + "2024-01-06,client deposit,50.00,\u{200b}\n")
    expect nameless.exit_code == 1 and nameless.stderr.contains("has to name its client")
  })
}

test "a bad statement exits with 1, and prints no report" with scenarios {
  with_tool(() => {
    expect run_command("-", input: header + "2024-01-05,withdrawal,5,\n") == CommandResult {
      exit_code: 1,
      stderr: "trace-money: line 2: this takes out more than the 0.00 that's in the account\n",
    }

    latin1: List<u8> = ['Z', 'o', 0xeb]
    write_file("latin1.csv", latin1)
    expect run_command("latin1.csv")
      == CommandResult { exit_code: 1, stderr: "trace-money: the statement isn't UTF-8 text\n" }
  })
}

test "a missing file or argument exits with 2" with scenarios {
  with_tool(() => {
    expect run_command("x")
      == CommandResult { exit_code: 2, stderr: "trace-money: \"x\": no such file or folder\n" }
    expect run_command("").exit_code == 2
  })
}

test "a damaged statement is refused or reported, and never panics" (position: u16, byte: u8?) {
  var damaged = copy example
  at = Int(position) % damaged.size
  if byte is some(other) { damaged[at] = other } else { damaged.truncate(at) }

  history = trace_money.parse_csv(damaged.utf8_lossy()) catch _ { return }
  expect report.render(history).starts_with("Remaining in the account: ")
}

test "an asset counts at the worth that it's given" with scenarios {
  with_tool(() => {
    input = header + """
      2024-01-05,client deposit,10000.00,Ann
      2024-02-05,client deposit,30000.00,Bo
      2024-03-05,purchase,20000.00,Yacht
      2024-04-05,client deposit,40000.00,Cy
      2024-05-05,withdrawal,30000.00,
      """
    stdout = """
      Remaining in the account: 30,000.00

      Recovery: money in the account, and in assets at their worth
      ------------------------------------------------------------
      Client    Paid in  First in, first out  Proportional    Rolling
      Ann     10,000.00             6,000.00      5,250.00   5,500.00
      Bo      30,000.00             6,000.00     15,750.00  16,500.00
      Cy      40,000.00            30,000.00     21,000.00  20,000.00
      Total   80,000.00            42,000.00     42,000.00  42,000.00

      First in, first out
      -------------------
      Owner    Paid in  In account  In assets      Spent
      Ann    10,000.00        0.00  10,000.00       0.00
      Bo     30,000.00        0.00  10,000.00  20,000.00
      Cy     40,000.00   30,000.00       0.00  10,000.00
      Total  80,000.00   30,000.00  20,000.00  30,000.00

      Asset  Owner      Stake   Share     Worth
      Yacht  Ann    10,000.00  50.00%  6,000.00
      Yacht  Bo     10,000.00  50.00%  6,000.00

      Proportional
      ------------
      Owner    Paid in  In account  In assets      Spent
      Ann    10,000.00    3,750.00   2,500.00   3,750.00
      Bo     30,000.00   11,250.00   7,500.00  11,250.00
      Cy     40,000.00   15,000.00  10,000.00  15,000.00
      Total  80,000.00   30,000.00  20,000.00  30,000.00

      Asset  Owner      Stake   Share     Worth
      Yacht  Ann     2,500.00  12.50%  1,500.00
      Yacht  Bo      7,500.00  37.50%  4,500.00
      Yacht  Cy     10,000.00  50.00%  6,000.00

      Rolling
      -------
      Owner    Paid in  In account  In assets      Spent
      Ann    10,000.00    2,500.00   5,000.00   2,500.00
      Bo     30,000.00    7,500.00  15,000.00   7,500.00
      Cy     40,000.00   20,000.00       0.00  20,000.00
      Total  80,000.00   30,000.00  20,000.00  30,000.00

      Asset  Owner      Stake   Share     Worth
      Yacht  Ann     5,000.00  25.00%  3,000.00
      Yacht  Bo     15,000.00  75.00%  9,000.00

      """
    expect run_command("--worth Yacht=12000.00 -", input: input) == CommandResult { stdout }
  })
}

expect parse_worth("E=mc2 Ltd= 1,234.5 ") == Worth { asset: "E=mc2 Ltd", amount: 1234.50 }

const yacht_statement = header + """
  2024-01-05,client deposit,100.00,Ann
  2024-03-05,purchase,100.00,Yacht
  """

fn refusal_of(value: Str, reason: Str) -> CommandResult {
  CommandResult { exit_code: 2, stderr: "trace-money: --worth \"{value}\": {reason}\n" }
}

test "a malformed worth is a bad argument, and the message shows it" with scenarios {
  value = each(
    "Yacht=12000.005",
    "Yacht",
    "Yacht=",
    "12000",
    "",
    "-5",
    "Yacht=-0.01",
    "Yacht=12,50",
    "Yacht=1E3",
    "Yacht=92233720368547758.08",
  )
  with_tool(() => {
    expected = refusal_of(value, "expected NAME=AMOUNT, such as Yacht=1234.50 or Yacht=0")
    expect run_command("--worth '{value}' -", input: yacht_statement) == expected
    expect run_command("--worth '{value}' missing.csv") == expected
  })
}

test "an asset that's never bought, or is given again, is a bad argument" with scenarios {
  with_tool(() => {
    expect run_command("--worth Boat=12000.00 -", input: yacht_statement)
      == refusal_of("Boat=12000.00", "the statement never buys this asset")
    expect run_command("--worth Yacht=12000.00 --worth YACHT=12000.00 -", input: yacht_statement)
      == refusal_of("YACHT=12000.00", "this asset has already been given a worth")
  })
}

test "a part above what the client is owed is shown in full, but isn't recovered" with scenarios {
  with_tool(() => {
    printed = run_command("--worth Yacht=150 -", input: yacht_statement).stdout
    expect printed.contains("\nAnn      100.00               100.00        100.00   100.00\n")
    expect printed.count("\nYacht  Ann    100.00  100.00%  150.00\n") == 3
  })
}

test "the firm has a part of a worth, and an asset that isn't given is worth its cost"
    with scenarios {
  with_tool(() => {
    input = header + """
      2024-01-05,client deposit,2000.00,Ann
      2024-02-05,firm deposit,2000.00,
      2024-03-05,client deposit,4000.00,Bo
      2024-04-05,purchase,4000.00,Flat 2
      2024-05-05,purchase,1200.00,Car
      2024-06-05,withdrawal,400.00,
      """
    stdout = """
      Remaining in the account: 2,400.00

      Recovery: money in the account, and in assets at their worth
      ------------------------------------------------------------
      Client   Paid in  First in, first out  Proportional   Rolling
      Ann     2,000.00             1,500.00      1,650.00  1,650.00
      Bo      4,000.00             3,600.00      3,300.00  3,300.00
      Total   6,000.00             5,100.00      4,950.00  4,950.00

      First in, first out
      -------------------
      Owner        Paid in  In account  In assets   Spent
      Ann         2,000.00        0.00   2,000.00    0.00
      Bo          4,000.00    2,400.00   1,200.00  400.00
      (the firm)  2,000.00        0.00   2,000.00    0.00
      Total       8,000.00    2,400.00   5,200.00  400.00

      Asset   Owner          Stake    Share     Worth
      Flat 2  Ann         2,000.00   50.00%  1,500.00
      Flat 2  (the firm)  2,000.00   50.00%  1,500.00
      Car     Bo          1,200.00  100.00%  1,200.00

      Proportional
      ------------
      Owner        Paid in  In account  In assets   Spent
      Ann         2,000.00      600.00   1,300.00  100.00
      Bo          4,000.00    1,200.00   2,600.00  200.00
      (the firm)  2,000.00      600.00   1,300.00  100.00
      Total       8,000.00    2,400.00   5,200.00  400.00

      Asset   Owner          Stake   Share     Worth
      Flat 2  Ann         1,000.00  25.00%    750.00
      Flat 2  Bo          2,000.00  50.00%  1,500.00
      Flat 2  (the firm)  1,000.00  25.00%    750.00
      Car     Ann           300.00  25.00%    300.00
      Car     Bo            600.00  50.00%    600.00
      Car     (the firm)    300.00  25.00%    300.00

      Rolling
      -------
      Owner        Paid in  In account  In assets   Spent
      Ann         2,000.00      600.00   1,300.00  100.00
      Bo          4,000.00    1,200.00   2,600.00  200.00
      (the firm)  2,000.00      600.00   1,300.00  100.00
      Total       8,000.00    2,400.00   5,200.00  400.00

      Asset   Owner          Stake   Share     Worth
      Flat 2  Ann         1,000.00  25.00%    750.00
      Flat 2  Bo          2,000.00  50.00%  1,500.00
      Flat 2  (the firm)  1,000.00  25.00%    750.00
      Car     Ann           300.00  25.00%    300.00
      Car     Bo            600.00  50.00%    600.00
      Car     (the firm)    300.00  25.00%    300.00

      """
    expect run_command("- --worth ' flat  2=3,000'", input: input) == CommandResult { stdout }
  })
}

test "an asset can be worth nothing, and can have an = in its name" with scenarios {
  with_tool(() => {
    input = header + """
      2024-01-05,client deposit,600.00,Ann
      2024-02-05,client deposit,400.00,Bo
      2024-03-05,purchase,500.00,Shares
      2024-04-05,purchase,250.00,E=mc2 Ltd
      """
    stdout = """
      Remaining in the account: 250.00

      Recovery: money in the account, and in assets at their worth
      ------------------------------------------------------------
      Client   Paid in  First in, first out  Proportional  Rolling
      Ann       600.00               500.00        450.00   450.00
      Bo        400.00               250.00        300.00   300.00
      Total   1,000.00               750.00        750.00   750.00

      First in, first out
      -------------------
      Owner   Paid in  In account  In assets  Spent
      Ann      600.00        0.00     600.00   0.00
      Bo       400.00      250.00     150.00   0.00
      Total  1,000.00      250.00     750.00   0.00

      Asset      Owner   Stake    Share   Worth
      Shares     Ann    500.00  100.00%  500.00
      E=mc2 Ltd  Ann    100.00   40.00%    0.00
      E=mc2 Ltd  Bo     150.00   60.00%    0.00

      Proportional
      ------------
      Owner   Paid in  In account  In assets  Spent
      Ann      600.00      150.00     450.00   0.00
      Bo       400.00      100.00     300.00   0.00
      Total  1,000.00      250.00     750.00   0.00

      Asset      Owner   Stake   Share   Worth
      Shares     Ann    300.00  60.00%  300.00
      Shares     Bo     200.00  40.00%  200.00
      E=mc2 Ltd  Ann    150.00  60.00%    0.00
      E=mc2 Ltd  Bo     100.00  40.00%    0.00

      Rolling
      -------
      Owner   Paid in  In account  In assets  Spent
      Ann      600.00      150.00     450.00   0.00
      Bo       400.00      100.00     300.00   0.00
      Total  1,000.00      250.00     750.00   0.00

      Asset      Owner   Stake   Share   Worth
      Shares     Ann    300.00  60.00%  300.00
      Shares     Bo     200.00  40.00%  200.00
      E=mc2 Ltd  Ann    150.00  60.00%    0.00
      E=mc2 Ltd  Bo     100.00  40.00%    0.00

      """
    expect run_command("--worth 'E=mc2 Ltd=0' --worth Shares=500.00 -", input: input)
      == CommandResult { stdout }
  })
}

test "a worth's odd pennies go to the firm, and then to the first client" with scenarios {
  with_tool(() => {
    input = header + """
      2024-01-05,client deposit,100.00,Bo
      2024-02-05,client deposit,100.00,Ann
      2024-03-05,firm deposit,100.00,
      2024-04-05,client deposit,200.00,Cy
      2024-05-05,purchase,500.00,Van
      """
    stdout = """
      Remaining in the account: 0.00

      Recovery: money in the account, and in assets at their worth
      ------------------------------------------------------------
      Client  Paid in  First in, first out  Proportional  Rolling
      Bo       100.00                20.01         20.01    20.01
      Ann      100.00                20.00         20.00    20.00
      Cy       200.00                40.01         40.01    40.01
      Total    400.00                80.02         80.02    80.02

      First in, first out
      -------------------
      Owner       Paid in  In account  In assets  Spent
      Bo           100.00        0.00     100.00   0.00
      Ann          100.00        0.00     100.00   0.00
      Cy           200.00        0.00     200.00   0.00
      (the firm)   100.00        0.00     100.00   0.00
      Total        500.00        0.00     500.00   0.00

      Asset  Owner        Stake   Share  Worth
      Van    Bo          100.00  20.00%  20.01
      Van    Ann         100.00  20.00%  20.00
      Van    Cy          200.00  40.00%  40.01
      Van    (the firm)  100.00  20.00%  20.01

      Proportional
      ------------
      Owner       Paid in  In account  In assets  Spent
      Bo           100.00        0.00     100.00   0.00
      Ann          100.00        0.00     100.00   0.00
      Cy           200.00        0.00     200.00   0.00
      (the firm)   100.00        0.00     100.00   0.00
      Total        500.00        0.00     500.00   0.00

      Asset  Owner        Stake   Share  Worth
      Van    Bo          100.00  20.00%  20.01
      Van    Ann         100.00  20.00%  20.00
      Van    Cy          200.00  40.00%  40.01
      Van    (the firm)  100.00  20.00%  20.01

      Rolling
      -------
      Owner       Paid in  In account  In assets  Spent
      Bo           100.00        0.00     100.00   0.00
      Ann          100.00        0.00     100.00   0.00
      Cy           200.00        0.00     200.00   0.00
      (the firm)   100.00        0.00     100.00   0.00
      Total        500.00        0.00     500.00   0.00

      Asset  Owner        Stake   Share  Worth
      Van    Bo          100.00  20.00%  20.01
      Van    Ann         100.00  20.00%  20.00
      Van    Cy          200.00  40.00%  40.01
      Van    (the firm)  100.00  20.00%  20.01

      """
    expect run_command("--worth Van=100.03 -", input: input) == CommandResult { stdout }
  })
}

test "a worth is divided by the stakes that a payout leaves" with scenarios {
  with_tool(() => {
    input = header + """
      2024-01-05,client deposit,1000.00,Ann
      2024-02-05,purchase,1000.00,Yacht
      2024-03-05,client deposit,3000.00,Bo
      2024-04-05,payout,600.00,Ann
      2024-05-05,client deposit,600.00,Cy
      """
    stdout = """
      Remaining in the account: 3,000.00

      Recovery: money in the account, and in assets at their worth
      ------------------------------------------------------------
      Client   Paid in  Paid out  First in, first out  Proportional   Rolling
      Ann     1,000.00    600.00               100.20        325.05    100.20
      Bo      3,000.00      0.00             2,550.30      2,437.88  2,550.30
      Cy        600.00      0.00               600.00        487.57    600.00
      Total   4,600.00    600.00             3,250.50      3,250.50  3,250.50

      Payouts made with other owners' money
      -------------------------------------
      Client  Paid out  First in, first out  Rolling
      Ann       600.00               600.00   600.00
      Total     600.00               600.00   600.00

      First in, first out
      -------------------
      Owner   Paid in  Paid out  In account  In assets  Spent
      Ann    1,000.00    600.00        0.00     400.00   0.00
      Bo     3,000.00      0.00    2,400.00     600.00   0.00
      Cy       600.00      0.00      600.00       0.00   0.00
      Total  4,600.00    600.00    3,000.00   1,000.00   0.00

      Asset  Owner   Stake   Share   Worth
      Yacht  Ann    400.00  40.00%  100.20
      Yacht  Bo     600.00  60.00%  150.30

      Proportional
      ------------
      Owner   Paid in  Paid out  In account  In assets  Spent
      Ann    1,000.00    600.00      300.00     100.00   0.00
      Bo     3,000.00      0.00    2,250.00     750.00   0.00
      Cy       600.00      0.00      450.00     150.00   0.00
      Total  4,600.00    600.00    3,000.00   1,000.00   0.00

      Asset  Owner   Stake   Share   Worth
      Yacht  Ann    100.00  10.00%   25.05
      Yacht  Bo     750.00  75.00%  187.88
      Yacht  Cy     150.00  15.00%   37.57

      Rolling
      -------
      Owner   Paid in  Paid out  In account  In assets  Spent
      Ann    1,000.00    600.00        0.00     400.00   0.00
      Bo     3,000.00      0.00    2,400.00     600.00   0.00
      Cy       600.00      0.00      600.00       0.00   0.00
      Total  4,600.00    600.00    3,000.00   1,000.00   0.00

      Asset  Owner   Stake   Share   Worth
      Yacht  Ann    400.00  40.00%  100.20
      Yacht  Bo     600.00  60.00%  150.30

      """
    expect run_command("--worth Yacht=250.50 -", input: input) == CommandResult { stdout }
  })
}

test "O'Neil is one client whichever apostrophe he's given, and ONeil is another" with scenarios {
  with_tool(() => {
    input = header + """
      2024-01-02,client deposit,100.00,O'Neil
      2024-01-03,client deposit,100.00,Bo
      2024-01-04,withdrawal,100.00,
      2024-01-05,client deposit,100.00,O’Neil
      2024-01-06,payout,100.00,O‘NEIL
      2024-01-07,client deposit,200.00,ONeil
      """
    stdout = """
      Remaining in the account: 300.00

      Recovery: money in the account, and in assets at cost
      -----------------------------------------------------
      Client  Paid in  Paid out  First in, first out  Proportional  Rolling
      O'Neil   200.00    100.00                 0.00         75.00    50.00
      Bo       100.00      0.00               100.00         75.00    50.00
      ONeil    200.00      0.00               200.00        150.00   200.00
      Total    500.00    100.00               300.00        300.00   300.00

      Payouts made with other owners' money
      -------------------------------------
      Client  Paid out  First in, first out  Rolling
      O'Neil    100.00                 0.00     0.00
      Total     100.00                 0.00     0.00

      First in, first out
      -------------------
      Owner   Paid in  Paid out  In account  In assets   Spent
      O'Neil   200.00    100.00        0.00       0.00  100.00
      Bo       100.00      0.00      100.00       0.00    0.00
      ONeil    200.00      0.00      200.00       0.00    0.00
      Total    500.00    100.00      300.00       0.00  100.00

      Proportional
      ------------
      Owner   Paid in  Paid out  In account  In assets   Spent
      O'Neil   200.00    100.00       75.00       0.00   25.00
      Bo       100.00      0.00       75.00       0.00   25.00
      ONeil    200.00      0.00      150.00       0.00   50.00
      Total    500.00    100.00      300.00       0.00  100.00

      Rolling
      -------
      Owner   Paid in  Paid out  In account  In assets   Spent
      O'Neil   200.00    100.00       50.00       0.00   50.00
      Bo       100.00      0.00       50.00       0.00   50.00
      ONeil    200.00      0.00      200.00       0.00    0.00
      Total    500.00    100.00      300.00       0.00  100.00

      """
    expect run_command("-", input: input) == CommandResult { stdout }
  })
}

test "a Turkish name in capitals is the same client or asset, but accents still count"
    with scenarios {
  with_tool(() => {
    input = header + """
      2024-01-02,client deposit,100.00,Yılmaz
      2024-01-03,client deposit,100.00,İPEK
      2024-01-04,withdrawal,100.00,
      2024-01-05,client deposit,100.00,YILMAZ
      2024-01-06,payout,100.00,Yılmaz
      2024-01-07,client deposit,100.00,ipek
      2024-01-08,client deposit,100.00,Ipek
      2024-01-09,client deposit,50.00,José
      2024-01-10,client deposit,50.00,JOSE
      2024-01-11,purchase,200.00,Işık
      """
    stdout = """
      Remaining in the account: 200.00

      Recovery: money in the account, and in assets at their worth
      ------------------------------------------------------------
      Client  Paid in  Paid out  First in, first out  Proportional  Rolling
      Yılmaz   200.00    100.00                 0.00         60.00    37.50
      İPEK     300.00      0.00               200.00        180.00   187.50
      José      50.00      0.00                50.00         30.00    37.50
      JOSE      50.00      0.00                50.00         30.00    37.50
      Total    600.00    100.00               300.00        300.00   300.00

      Payouts made with other owners' money
      -------------------------------------
      Client  Paid out  First in, first out  Rolling
      Yılmaz    100.00                 0.00     0.00
      Total     100.00                 0.00     0.00

      First in, first out
      -------------------
      Owner   Paid in  Paid out  In account  In assets   Spent
      Yılmaz   200.00    100.00        0.00       0.00  100.00
      İPEK     300.00      0.00      100.00     200.00    0.00
      José      50.00      0.00       50.00       0.00    0.00
      JOSE      50.00      0.00       50.00       0.00    0.00
      Total    600.00    100.00      200.00     200.00  100.00

      Asset  Owner   Stake    Share   Worth
      Işık   İPEK   200.00  100.00%  100.00

      Proportional
      ------------
      Owner   Paid in  Paid out  In account  In assets   Spent
      Yılmaz   200.00    100.00       40.00      40.00   20.00
      İPEK     300.00      0.00      120.00     120.00   60.00
      José      50.00      0.00       20.00      20.00   10.00
      JOSE      50.00      0.00       20.00      20.00   10.00
      Total    600.00    100.00      200.00     200.00  100.00

      Asset  Owner    Stake   Share  Worth
      Işık   Yılmaz   40.00  20.00%  20.00
      Işık   İPEK    120.00  60.00%  60.00
      Işık   José     20.00  10.00%  10.00
      Işık   JOSE     20.00  10.00%  10.00

      Rolling
      -------
      Owner   Paid in  Paid out  In account  In assets   Spent
      Yılmaz   200.00    100.00       25.00      25.00   50.00
      İPEK     300.00      0.00      125.00     125.00   50.00
      José      50.00      0.00       25.00      25.00    0.00
      JOSE      50.00      0.00       25.00      25.00    0.00
      Total    600.00    100.00      200.00     200.00  100.00

      Asset  Owner    Stake   Share  Worth
      Işık   Yılmaz   25.00  12.50%  12.50
      Işık   İPEK    125.00  62.50%  62.50
      Işık   José     25.00  12.50%  12.50
      Işık   JOSE     25.00  12.50%  12.50

      """
    expect run_command("--worth IŞIK=100 -", input: input) == CommandResult { stdout }
  })
}

test "a gain above what a client is owed is shown as a surplus" with scenarios {
  with_tool(() => {
    input = header + """
      2024-01-02,client deposit,100.00,Ann
      2024-01-03,purchase,100.00,Shares
      2024-01-04,client deposit,100.00,Bo
      2024-01-05,withdrawal,100.00,
      """
    stdout = """
      Remaining in the account: 0.00

      Recovery: money in the account, and in assets at their worth
      ------------------------------------------------------------
      Client  Paid in  First in, first out  Proportional  Rolling
      Ann      100.00               100.00        100.00   100.00
      Bo       100.00                 0.00        100.00     0.00
      Total    200.00               100.00        200.00   100.00

      Surplus over what's owed, in nobody's recovery
      ----------------------------------------------
      Client  First in, first out  Proportional  Rolling
      Ann                  100.00          0.00   100.00
      Total                100.00          0.00   100.00

      First in, first out
      -------------------
      Owner  Paid in  In account  In assets   Spent
      Ann     100.00        0.00     100.00    0.00
      Bo      100.00        0.00       0.00  100.00
      Total   200.00        0.00     100.00  100.00

      Asset   Owner   Stake    Share   Worth
      Shares  Ann    100.00  100.00%  200.00

      Proportional
      ------------
      Owner  Paid in  In account  In assets   Spent
      Ann     100.00        0.00      50.00   50.00
      Bo      100.00        0.00      50.00   50.00
      Total   200.00        0.00     100.00  100.00

      Asset   Owner  Stake   Share   Worth
      Shares  Ann    50.00  50.00%  100.00
      Shares  Bo     50.00  50.00%  100.00

      Rolling
      -------
      Owner  Paid in  In account  In assets   Spent
      Ann     100.00        0.00     100.00    0.00
      Bo      100.00        0.00       0.00  100.00
      Total   200.00        0.00     100.00  100.00

      Asset   Owner   Stake    Share   Worth
      Shares  Ann    100.00  100.00%  200.00

      """
    expect run_command("--worth Shares=200 -", input: input) == CommandResult { stdout }
  })
}

test "the surplus comes before the payouts, and has every method's clients but not the firm"
    with scenarios {
  with_tool(() => {
    input = header + """
      2024-01-02,client deposit,400.00,Ann
      2024-01-03,firm deposit,200.00,
      2024-01-04,client deposit,200.00,Bo
      2024-01-05,purchase,400.00,Shares
      2024-01-06,client deposit,600.00,Cy
      2024-01-07,payout,200.00,Cy
      2024-01-08,withdrawal,200.00,
      """
    stdout = """
      Remaining in the account: 600.00

      Recovery: money in the account, and in assets at their worth
      ------------------------------------------------------------
      Client   Paid in  Paid out  First in, first out  Proportional  Rolling
      Ann       400.00      0.00               400.00        400.00   400.00
      Bo        200.00      0.00               200.00        200.00   200.00
      Cy        600.00    200.00               400.00        400.00   300.00
      Total   1,200.00    200.00             1,000.00      1,000.00   900.00

      Surplus over what's owed, in nobody's recovery
      ----------------------------------------------
      Client  First in, first out  Proportional  Rolling
      Ann                  600.00        110.00   250.00
      Bo                     0.00         55.00   125.00
      Cy                     0.00        110.00     0.00
      Total                600.00        275.00   375.00

      Payouts made with other owners' money
      -------------------------------------
      Client  Paid out  First in, first out  Rolling
      Cy        200.00                 0.00     0.00
      Total     200.00                 0.00     0.00

      First in, first out
      -------------------
      Owner        Paid in  Paid out  In account  In assets   Spent
      Ann           400.00      0.00        0.00     400.00    0.00
      Bo            200.00      0.00      200.00       0.00    0.00
      Cy            600.00    200.00      400.00       0.00    0.00
      (the firm)    200.00      0.00        0.00       0.00  200.00
      Total       1,400.00    200.00      600.00     400.00  200.00

      Asset   Owner   Stake    Share     Worth
      Shares  Ann    400.00  100.00%  1,000.00

      Proportional
      ------------
      Owner        Paid in  Paid out  In account  In assets   Spent
      Ann           400.00      0.00      210.00     120.00   70.00
      Bo            200.00      0.00      105.00      60.00   35.00
      Cy            600.00    200.00      210.00     120.00   70.00
      (the firm)    200.00      0.00       75.00     100.00   25.00
      Total       1,400.00    200.00      600.00     400.00  200.00

      Asset   Owner        Stake   Share   Worth
      Shares  Ann         120.00  30.00%  300.00
      Shares  Bo           60.00  15.00%  150.00
      Shares  Cy          120.00  30.00%  300.00
      Shares  (the firm)  100.00  25.00%  250.00

      Rolling
      -------
      Owner        Paid in  Paid out  In account  In assets   Spent
      Ann           400.00      0.00      150.00     200.00   50.00
      Bo            200.00      0.00       75.00     100.00   25.00
      Cy            600.00    200.00      300.00       0.00  100.00
      (the firm)    200.00      0.00       75.00     100.00   25.00
      Total       1,400.00    200.00      600.00     400.00  200.00

      Asset   Owner        Stake   Share   Worth
      Shares  Ann         200.00  50.00%  500.00
      Shares  Bo          100.00  25.00%  250.00
      Shares  (the firm)  100.00  25.00%  250.00

      """
    expect run_command("--worth Shares=1,000.00 -", input: input) == CommandResult { stdout }
  })
}

test "notes with few commas can run over two lines, and one on a single line can have any number"
    with scenarios {
  with_tool(() => {
    input = """
      date,kind,amount,name,note
      2024-01-05,client deposit,500,Ann,"Flat 1, The Mews,
      High St, Ely"
      2024-01-06,client deposit,300,Bo,"Flat 2, The Mews, High St, Ely, Cambs"
      2024-01-07,withdrawal,400,,"rent,
      and rates"
      """
    stdout = """
      Remaining in the account: 400.00

      Recovery: money in the account, and in assets at cost
      -----------------------------------------------------
      Client  Paid in  First in, first out  Proportional  Rolling
      Ann      500.00               100.00        250.00   250.00
      Bo       300.00               300.00        150.00   150.00
      Total    800.00               400.00        400.00   400.00

      First in, first out
      -------------------
      Owner  Paid in  In account  In assets   Spent
      Ann     500.00      100.00       0.00  400.00
      Bo      300.00      300.00       0.00    0.00
      Total   800.00      400.00       0.00  400.00

      Proportional
      ------------
      Owner  Paid in  In account  In assets   Spent
      Ann     500.00      250.00       0.00  250.00
      Bo      300.00      150.00       0.00  150.00
      Total   800.00      400.00       0.00  400.00

      Rolling
      -------
      Owner  Paid in  In account  In assets   Spent
      Ann     500.00      250.00       0.00  250.00
      Bo      300.00      150.00       0.00  150.00
      Total   800.00      400.00       0.00  400.00

      """
    expect run_command("-", input: input) == CommandResult { stdout }
  })
}
