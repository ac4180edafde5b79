// The command: reads a statement from a CSV file, and prints the report.
import cli
import io
import system
import ../trace_money { Amount, Valuation, Worth }
import ./report
import ./statement_csv { parse_amount }

// Traces whose money remains in a mixed client account, by three methods.
data Options {
  statement: cli.FileOrDash,  // a CSV file with the columns date, kind, amount and name, or -
  worth: List<cli.AnyText>,   // what an asset is now worth, once for each that isn't worth its cost
}

Options is cli.Cli { statement as "STATEMENT", worth as "--worth NAME=AMOUNT" }

const bad_statement = 1
const bad_argument = 2
const unreadable = 2
const output_lost = 3

fn read_all(file: cli.FileOrDash) -> List<u8> { io.reader_or_stdin(file.path()).read_all() }

fn complain(exit_code: u8, message: Str) -> u8 {
  io.report(exit_code, "trace-money: {system.unquoted_line(message)}")
}

fn refuse_worth(written: cli.AnyText, reason: Str) -> u8 {
  complain(bad_argument, "--worth \"{written.text()}\": {reason}")
}

// An asset's name may have an = in it, so the amount is what follows the last one.
fn parse_worth(written: Str) -> Worth? {
  (asset, rest) = written.cut_last('=')
  amount = try parse_amount((try rest).trim())
  Worth { asset, amount: try Amount.of(amount) }
}

fn main() -> u8 {
  options = cli.read<Options>("trace-money") catch e { return cli.report(e) }
  var given = List<Worth>()
  for written in options.worth {
    worth = parse_worth(written.text())
      else return refuse_worth(written, "expected NAME=AMOUNT, such as Yacht=1234.50 or Yacht=0")
    given.push(worth)
  }

  bytes = read_all(options.statement) catch e { return complain(unreadable, "{e}") }
  text = bytes.utf8() else return complain(bad_statement, "the statement isn't UTF-8 text")
  history = trace_money.parse_csv(text) catch e { return complain(bad_statement, e.text()) }
  worths = Valuation.of(history, given) catch e {
    return refuse_worth(options.worth[e.position], e.text())
  }

  io.write_stdout(report.render(history, if given.is_empty() { none } else { worths })) catch e {
    return complain(output_lost, "the report is incomplete: {e}")
  }

  0
}
