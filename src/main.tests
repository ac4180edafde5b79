// The command's arguments, messages and exit codes, by the real main on a simulated machine. What a
// report says is tested in whole_reports/.
import server/scenarios { CommandResult, run_command, write_file }

const example: [u8] = embed "../examples/statement.csv"
const example_report: [u8] = embed "../examples/report.txt"
const readme: [u8] = embed "../README.md"
const header = "date,kind,amount,name\n"

fn with_tool(scene: fn()) { scenarios.run(main, autostart: false, scene) }

test "the example gives its report, from a file or from standard input" with scenarios {
  with_tool(() => {
    expected = CommandResult { stdout: example_report.utf8_lossy() }
    write_file("statement.csv", example)
    expect run_command("statement.csv") == expected
    expect run_command("-", input: example.utf8_lossy()) == expected
  })
}

test "README.md shows the example's statement and report as they are" {
  shown = readme.utf8_lossy().replace("\n    ", "\n")
  expect shown.contains(example.utf8_lossy()) and shown.contains(example_report.utf8_lossy())
}

test "a bad statement exits with 1, and prints no report" with scenarios {
  with_tool(() => {
    expect run_command("-", input: header + "2024-01-05,withdrawal,5,\n") == CommandResult {
      exit_code: 1,
      stderr: "trace-money: line 2: this takes out more than the 0.00 that's in the account\n",
    }

    nameless = run_command("-", input: header + "2024-01-06,client deposit,50.00,\u{200b}\n")
    expect nameless.exit_code == 1 and nameless.stderr.contains("has to name its client")

    latin1: List<u8> = ['Z', 'o', 0xeb]
    write_file("latin1.csv", latin1)
    expect run_command("latin1.csv")
      == CommandResult { exit_code: 1, stderr: "trace-money: the statement isn't UTF-8 text\n" }
  })
}

test "a purchase of a penny more than the balance is refused with that balance" with scenarios {
  with_tool(() => {
    input = header + """
      2024-01-02,client deposit,100.00,Ann
      2024-01-03,withdrawal,37.00,
      2024-01-04,purchase,63.01,Van
      """
    expect run_command("-", input: input) == CommandResult {
      exit_code: 1,
      stderr: "trace-money: line 4: this takes out more than the 63.00 that's in the account\n",
    }
  })
}

test "a stray quote in the header is refused at line 1" with scenarios {
  with_tool(() => {
    input = "note,date,kind,amount,name,\"\npipe 5\",2024-01-05,client deposit,5,Ann,\n"
    expect run_command("-", input: input) == CommandResult {
      exit_code: 1,
      stderr: "trace-money: line 1: a quote opens here and closes on a later line, "
        + "which may hide an entry; a real note can go on one line\n",
    }
  })
}

test "a missing file or argument exits with 2" with scenarios {
  with_tool(() => {
    expect run_command("x")
      == CommandResult { exit_code: 2, stderr: "trace-money: \"x\": no such file or folder\n" }
    expect run_command("").exit_code == 2
  })
}

test "a damaged statement is refused or reported, and never panics" (position: u16, byte: u8?) {
  var damaged = copy example
  at = Int(position) % damaged.size
  if byte is some(other) { damaged[at] = other } else { damaged.truncate(at) }

  history = trace_money.parse_csv(damaged.utf8_lossy()) catch _ { return }
  expect report.render(history).starts_with("Remaining in the account: ")
}

expect parse_worth("E=mc2 Ltd= 1,234.5 ") == Worth { asset: "E=mc2 Ltd", amount: 1234.50 }

const yacht_statement = header + """
  2024-01-05,client deposit,100.00,Ann
  2024-03-05,purchase,100.00,Yacht
  """

fn refusal_of(value: Str, reason: Str) -> CommandResult {
  CommandResult { exit_code: 2, stderr: "trace-money: --worth \"{value}\": {reason}\n" }
}

test "a malformed worth is a bad argument, and the message shows it" with scenarios {
  value = each(
    "Yacht=12000.005",
    "Yacht",
    "Yacht=",
    "12000",
    "",
    "-5",
    "Yacht=-0.01",
    "Yacht=12,50",
    "Yacht=1E3",
    "Yacht=92233720368547758.08",
  )
  with_tool(() => {
    expected = refusal_of(value, "expected NAME=AMOUNT, such as Yacht=1234.50 or Yacht=0")
    expect run_command("--worth '{value}' -", input: yacht_statement) == expected
    expect run_command("--worth '{value}' missing.csv") == expected
  })
}

test "an asset that's never bought, or is given again, is a bad argument" with scenarios {
  with_tool(() => {
    expect run_command("--worth Boat=12000.00 -", input: yacht_statement)
      == refusal_of("Boat=12000.00", "the statement never buys this asset")
    expect run_command("--worth Yacht=12000.00 --worth YACHT=12000.00 -", input: yacht_statement)
      == refusal_of("YACHT=12000.00", "this asset has already been given a worth")
  })
}
