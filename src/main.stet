// paydays [FILE]
//
// Reads a budget from the file, or from standard input, and prints a plan for paying its bills.
import cli
import io
import system
import ./advice
import ./budget_file
import ./report

// Picks a payment date for each bill, given clients who may pay early or late. FILE is like this:
//
//   today 2027-03-01
//   cash 2,300
//   floor 300
//   invoice Acme (logo): 2,400 early 2027-03-05 late 2027-03-24
//   bill Rent: 1,450 due 2027-03-03 grace 5 fee 75 essential
//   bill Tax: 1,300 due 2027-03-15 daily 2.50 split
//   bill Chair: 450 due 2027-03-06 grace 25 optional
//   bill Loan: 260 due 2027-01-31 every month times 12 paid through 2027-02-28
//   until 2027-05-31
//   weekdays
data Options { file: cli.FileOrDash? }

Options is cli.Cli { file as "FILE" }

fn read_input(options: Options) -> List<u8> { io.reader_or_stdin(options.file?.path()).read_all() }

// Prints the message on standard error, with any control characters escaped, and returns the code.
fn report_error(exit_code: u8, message: Str) -> u8 {
  io.report(exit_code, "paydays: {system.unquoted_line(message)}")
}

fn main() -> u8 {
  options = cli.read<Options>("paydays") catch e { return cli.report(e) }
  input = read_input(options) catch e { return report_error(2, "{e}") }
  text = input.utf8() else return report_error(1, "the budget isn't UTF-8 text")
  budget = budget_file.parse(text) catch e {
    return report_error(
      1,
      if e.line is some(line) { "line {line}: {e.message}" } else { e.message },
    )
  }

  output = report.write(advice.advise(budget))
  io.with_stdout(printer => printer(output)) catch e {
    return report_error(3, "the output is incomplete: {e.text()}")
  }

  0
}
