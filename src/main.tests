// These tests run the real main, and the real Python, on a simulated machine. They cover its input,
// its output and its exit codes. Those in cases/ use the same helpers, and cover its reports.
import server/scenarios { CommandResult, run_command, start_command }
import ./helpers { actual, estimate, winter, winter_with }
import ./test_files { TestFile }

const winter_report: Str = embed "../examples/winter.txt"

pub fn with_tool(scene: fn()) {
  scenarios.run(main, autostart: false, files: [("winter.json", winter)], scene)
}

pub fn refusal(message: Str) -> CommandResult {
  CommandResult { exit_code: 2, stderr: "rebill: {message}\n" }
}

pub fn expect_result(input: Str, expected: CommandResult) {
  with_tool(() => { expect run_command("", input: input) == expected })
}

pub fn expect_in_report(file: TestFile, text: Str) {
  with_tool(() => {
    expect run_command("", input: file.text()).stdout.contains(text)
  })
}

// The lines are all of those after the report's last blank one.
pub fn expect_closing(file: TestFile, lines: Str) {
  with_tool(() => {
    expect run_command("", input: file.text()).stdout.ends_with("\n\n{lines}\n")
  })
}

test "an account is rebilled from a file or from standard input" with scenarios {
  with_tool(() => {
    expect run_command("winter.json") == CommandResult { stdout: winter_report }
    expect run_command("", input: winter) == CommandResult { stdout: winter_report }
  })
}

test "bad input prints only the reason" with scenarios {
  with_tool(() => {
    expect run_command("x") == refusal(`"x": no such file or folder`)
    for (good, bad, message) in [
      ("0.12", "-1", `"rates[0].unit_price": must be at least 0`),
      ("2026-03-01", "2026-02-29", `"2026-02-29" isn't a calendar date (YYYY-MM-DD)`),
      ("2026-03-01", "2026-02-01", "the reading on 2026-02-01 isn't later than the one before it"),
      ("2025-01-01", "2026-01-15", "the rate from 2026-01-15 isn't later than the one before it"),
      ("2025-01-01", "2025-10-02", "no rate is in force on 2025-10-01"),
      ("98850", "100000", "the estimate of 100000 on 2025-11-01 has more digits than its meter"),
      (
        `"actual", "value": 98600`,
        `"estimate", "value": 98600`,
        "the first reading must be an actual one",
      ),
      (
        "2026-03-16",
        "2026-05-02",
        "the replacement on 2026-05-02 must be after the first reading and no later than the last",
      ),
      ("129.80", "92233720368547758.07", "the charges are too large to add up"),
      ("129.80", "-92233720368547758.07", "the charges are too large to add up"),
    ] {
      expect run_command("", input: winter_with(good, bad)) == refusal(message)
    }
  })
}

test "a leap day in a common year is refused" with scenarios {
  file = TestFile {
    name: "T-8",
    digits: 4,
    readings: [actual("2026-01-01", 0), estimate("2026-02-28", 300), actual("2026-04-01", 900)],
  }

  input = file.text().replace("2026-02-28", "2026-02-29")
  expect_result(input, refusal(`"2026-02-29" isn't a calendar date (YYYY-MM-DD)`))
}

test "a wrong answer from Python prints no bills, and the exit code is 4" with scenarios {
  with_tool(() => {
    periods.Calendar.divide_by_month.answer_next([])
    stderr = "rebill: Python's calendar gave a wrong answer\n"
    expect run_command("winter.json") == CommandResult { exit_code: 4, stderr }
  })
}

test "a hold in the last bill alone is enough for exit code 1" with scenarios {
  with_tool(() => {
    result = run_command("", input: winter_with(`"value": 520`, `"value": 5200`))
    expect result.exit_code == 1 and result.stdout.count("HELD") == 1
  })
}

test "an account's name can't add lines to the report" with scenarios {
  with_tool(() => {
    expect run_command("", input: winter_with("A-1042", `A\nB`)).stdout
      .starts_with("Account A\u{fffd}B\n")
  })
}

test "lost output ends the tool with 3" with scenarios {
  with_tool(() => {
    process = start_command("winter.json")
    process.close_output()
    expect process.wait_for_exit(1m) == 3
  })
}

test "a damaged file is refused or rebilled, and never panics" (position: u16, new_byte: u8?) {
  var input = copy winter.bytes
  index = Int(position) % input.size
  if new_byte is some(byte) { input[index] = byte } else { input.truncate(index) }
  customer = Account.parse(input) catch _ { return }
  runs = statement.rebill(customer) catch tariff.NoRate(_) { return }
  expect report.render(customer.name, runs, write_offs.assess(customer, runs)).contains("Rebilled")
}
