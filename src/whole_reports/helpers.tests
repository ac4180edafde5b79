// The tests in this folder run the real main on a simulated machine, and read what it prints. Each
// file has one subject.
import server/scenarios { run_command, write_file }
import ../main

pub const header = "date,kind,amount,name\n"

// Runs the command, which has to succeed without a message. The statement is on standard input, and
// in the file statement.csv.
pub fn report_on(statement: Str, arguments: Str = "-") -> Text {
  var printed = ""
  scenarios.run(main.main, autostart: false, () => {
    write_file("statement.csv", statement)
    ended = run_command(arguments, input: statement)
    expect ended.exit_code == 0 and ended.stderr == ""
    printed = ended.stdout
  })

  printed
}
