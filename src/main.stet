// The command: reads a statement from a CSV file, and prints the report.
import cli
import io
import system
import ../trace_money
import ./report

// Traces whose money remains in a mixed client account, by three methods.
data Options {
  statement: cli.FileOrDash,  // a CSV file with the columns date, kind, amount and name, or -
}

Options is cli.Cli { statement as "STATEMENT" }

const bad_statement = 1
const unreadable = 2
const output_lost = 3

fn read_all(file: cli.FileOrDash) -> List<u8> { io.reader_or_stdin(file.path()).read_all() }

fn complain(exit_code: u8, message: Str) -> u8 {
  io.report(exit_code, "trace-money: {system.unquoted_line(message)}")
}

fn main() -> u8 {
  options = cli.read<Options>("trace-money") catch e { return cli.report(e) }
  bytes = read_all(options.statement) catch e { return complain(unreadable, "{e}") }
  text = bytes.utf8() else return complain(bad_statement, "the statement isn't UTF-8 text")
  history = trace_money.parse_csv(text) catch e { return complain(bad_statement, e.text()) }
  io.write_stdout(report.render(history)) catch e {
    return complain(output_lost, "the report is incomplete: {e}")
  }

  0
}
