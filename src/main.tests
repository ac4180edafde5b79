// These tests run the real main on a simulated machine.
import server/scenarios { CommandResult, run_command, write_file }

const example: [u8] = embed "../examples/statement.csv"
const example_report: [u8] = embed "../examples/report.txt"
const header = "date,kind,amount,name\n"

fn with_tool(scene: fn()) { scenarios.run(main, autostart: false, scene) }

test "the example gives its report, from a file or from standard input" with scenarios {
  with_tool(() => {
    expected = CommandResult { stdout: example_report.utf8_lossy() }
    write_file("statement.csv", example)
    expect run_command("statement.csv") == expected
    expect run_command("-", input: example.utf8_lossy()) == expected
  })
}

test "a report leaves out the firm and the assets when there are none" with scenarios {
  with_tool(() => {
    printed = run_command("-", input: header + "2024-01-05,client deposit,5,Ann\n").stdout
    expect printed.contains("Ann       5.00        5.00       0.00   0.00\n")
    expect not printed.contains("(the firm)") and not printed.contains("Stake")
  })
}

test "a statement with no entries reports an empty account" with scenarios {
  with_tool(() => {
    expect run_command("-", input: header).stdout.starts_with("Remaining in the account: 0.00\n")
  })
}

test "a name can't add a line to the report or control the terminal" with scenarios {
  with_tool(() => {
    input = header + "2024-01-05,client deposit,5,\"A\nB\u{1b}\"\n"
    expect run_command("-", input: input).stdout.contains("\nA\u{fffd}B\u{fffd}  ")
  })
}

test "names that only look the same share one row" with scenarios {
  with_tool(() => {
    input = header + """
      2024-01-05,client deposit,100.00,Ann Lee
      2024-01-12,client deposit,100.00,Ann  Lee
      2024-01-19,client deposit,100.00,ann\u{a0}lee
      2024-01-26,client deposit,200.00,AnnLee
      2024-02-02,client deposit,400.00,Ann Lee \u{200b}
      2024-02-09,client deposit,100.00,Ann\tLee
      2024-02-16,purchase,250.00,Flat 2
      2024-02-23,purchase,250.00,Flat\u{a0} 2
      """
    expect run_command("-", input: input).stdout.contains("""
      Owner     Paid in  In account  In assets  Spent
      Ann Lee    800.00      500.00     300.00   0.00
      AnnLee     200.00        0.00     200.00   0.00
      Total    1,000.00      500.00     500.00   0.00

      Asset   Owner     Stake   Share
      Flat 2  Ann Lee  300.00  60.00%
      Flat 2  AnnLee   200.00  40.00%
      """)

    nameless = run_command("-", input: header + "2024-01-06,client deposit,50.00,\u{200b}\n")
    expect nameless.exit_code == 1 and nameless.stderr.contains("has to name its client")
  })
}

test "a bad statement exits with 1, and prints no report" with scenarios {
  with_tool(() => {
    expect run_command("-", input: header + "2024-01-05,withdrawal,5,\n") == CommandResult {
      exit_code: 1,
      stderr: "trace-money: line 2: this takes out more than the 0.00 that's in the account\n",
    }

    latin1: List<u8> = ['Z', 'o', 0xeb]
    write_file("latin1.csv", latin1)
    expect run_command("latin1.csv")
      == CommandResult { exit_code: 1, stderr: "trace-money: the statement isn't UTF-8 text\n" }
  })
}

test "a missing file or argument exits with 2" with scenarios {
  with_tool(() => {
    expect run_command("x")
      == CommandResult { exit_code: 2, stderr: "trace-money: \"x\": no such file or folder\n" }
    expect run_command("").exit_code == 2
  })
}

test "a damaged statement is refused or reported, and never panics" (position: u16, byte: u8?) {
  var damaged = copy example
  at = Int(position) % damaged.size
  if byte is some(other) { damaged[at] = other } else { damaged.truncate(at) }

  history = trace_money.parse_csv(damaged.utf8_lossy()) catch _ { return }
  expect report.render(history).starts_with("Remaining in the account: ")
}
