// The tests in this folder run the real main on a simulated machine, and read what it prints. Each
// file has one subject.
import server/scenarios { run_command }
import ../main

pub const header = "date,kind,amount,name\n"

// Runs the command with the statement on standard input. It has to succeed without a message.
pub fn report_on(statement: Str, arguments: Str = "-") -> Text {
  var printed = ""
  scenarios.run(main.main, autostart: false, () => {
    ended = run_command(arguments, input: statement)
    expect ended.exit_code == 0 and ended.stderr == ""
    printed = ended.stdout
  })

  printed
}
