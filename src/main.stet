// rebill [FILE]
//
// Reads an account from the file, or from standard input, and prints its corrected bills.
import cli
import io
import json
import system
import ./account { Account }
import ./history
import ./periods
import ./rates
import ./report
import ./statement
import ./tariff
import ./write_offs

// Corrects an account's estimated bills, and prints the old and new charges side by side.
data Options {
  file: cli.File?,  // the account, in JSON (default: standard input)
}

Options is cli.Cli { file as "FILE" }

table Exit       | code: u8 {
  done           | 0
  held           | 1
  bad_input      | 2
  output_lost    | 3
  calendar_wrong | 4
}

fn stop(exit: Exit, message: Str) -> u8 {
  io.report(exit.code, "rebill: {system.unquoted_line(message)}")
}

fn run(options: Options) -> u8 {
  reader = io.reader_or_stdin(options.file?.path())
  customer = Account.parse(reader.read_all())
  runs = statement.rebill(customer)
  text = report.render(customer.name, runs, write_offs.assess(customer, runs))
  io.write_stdout(text) catch e { return stop(:output_lost, "the output is incomplete: {e}") }
  if runs.all(rebilled => rebilled.holds.is_empty()) { Exit.done.code } else { Exit.held.code }
}

fn main() -> u8 {
  options = cli.read<Options>("rebill") catch e { return cli.report(e) }
  run(options) catch failure {
    match failure {
      io.Error(e) => stop(:bad_input, "{e}")
      json.Error(e) => stop(:bad_input, "{e}")
      history.Problem(e) => stop(:bad_input, "{e}")
      account.BackBillingProblem(e) => stop(:bad_input, "{e}")
      account.VacancyProblem(e) => stop(:bad_input, "{e}")
      periods.NoSuchDate(e) => stop(:bad_input, "\"{e.date}\" isn't a calendar date (YYYY-MM-DD)")
      account.RateOutOfOrder(e) =>
        stop(:bad_input, "the rate from {e.from} isn't later than the one before it")
      tariff.NoRate(e) => stop(:bad_input, "no rate is in force on {periods.date_of(e.day)}")
      rates.TooMuchMoney(_) => stop(:bad_input, "the charges are too large to add up")
      periods.WrongAnswer(_) => stop(:calendar_wrong, "Python's calendar gave a wrong answer")
    }
  }
}
