// These tests run the real main, and the real Python, on a simulated machine.
import server/scenarios { CommandResult, run_command, start_command }
import ./helpers { actual, charged, confirmed, estimate, rate, replaced_on, winter, winter_with }
import ./meter { Reading }
import ./test_files { TestFile, away, limit_of }

const winter_report: Str = embed "../examples/winter.txt"
const misread: Str = embed "../examples/misread.json"
const misread_report: Str = embed "../examples/misread.txt"
const late: Str = embed "../examples/late.json"
const late_report: Str = embed "../examples/late.txt"
const vacant: Str = embed "../examples/vacant.json"
const vacant_report: Str = embed "../examples/vacant.txt"

fn with_tool(scene: fn()) {
  scenarios.run(main, autostart: false, files: [("winter.json", winter)], scene)
}

fn refusal(message: Str) -> CommandResult {
  CommandResult { exit_code: 2, stderr: "rebill: {message}\n" }
}

test "an account is rebilled from a file or from standard input" with scenarios {
  with_tool(() => {
    expect run_command("winter.json") == CommandResult { stdout: winter_report }
    expect run_command("", input: winter) == CommandResult { stdout: winter_report }
  })
}

test "a held reading is listed, and the exit code is 1" with scenarios {
  with_tool(() => {
    expect run_command("", input: misread) == CommandResult { exit_code: 1, stdout: misread_report }
  })
}

test "bad input prints only the reason" with scenarios {
  with_tool(() => {
    expect run_command("x") == refusal(`"x": no such file or folder`)
    for (good, bad, message) in [
      ("0.12", "-1", `"rates[0].unit_price": must be at least 0`),
      ("2026-03-01", "2026-02-29", `"2026-02-29" isn't a calendar date (YYYY-MM-DD)`),
      ("2026-03-01", "2026-02-01", "the reading on 2026-02-01 isn't later than the one before it"),
      ("2025-01-01", "2026-01-15", "the rate from 2026-01-15 isn't later than the one before it"),
      ("2025-01-01", "2025-10-02", "no rate is in force on 2025-10-01"),
      ("98850", "100000", "the estimate of 100000 on 2025-11-01 has more digits than its meter"),
      (
        `"actual", "value": 98600`,
        `"estimate", "value": 98600`,
        "the first reading must be an actual one",
      ),
      (
        "2026-03-16",
        "2026-05-02",
        "the replacement on 2026-05-02 must be after the first reading and no later than the last",
      ),
      ("129.80", "92233720368547758.07", "the charges are too large to add up"),
      ("129.80", "-92233720368547758.07", "the charges are too large to add up"),
    ] {
      expect run_command("", input: winter_with(good, bad)) == refusal(message)
    }
  })
}

test "a wrong answer from Python prints no bills, and the exit code is 4" with scenarios {
  with_tool(() => {
    periods.Calendar.divide_by_month.answer_next([])
    stderr = "rebill: Python's calendar gave a wrong answer\n"
    expect run_command("winter.json") == CommandResult { exit_code: 4, stderr }
  })
}

test "a hold in the last bill alone is enough for exit code 1" with scenarios {
  with_tool(() => {
    result = run_command("", input: winter_with(`"value": 520`, `"value": 5200`))
    expect result.exit_code == 1 and result.stdout.count("HELD") == 1
  })
}

test "an account's name can't add lines to the report" with scenarios {
  with_tool(() => {
    expect run_command("", input: winter_with("A-1042", `A\nB`)).stdout
      .starts_with("Account A\u{fffd}B\n")
  })
}

test "lost output ends the tool with 3" with scenarios {
  with_tool(() => {
    process = start_command("winter.json")
    process.close_output()
    expect process.wait_for_exit(1m) == 3
  })
}

test "a damaged file is refused or rebilled, and never panics" (position: u16, new_byte: u8?) {
  var input = copy winter.bytes
  index = Int(position) % input.size
  if new_byte is some(byte) { input[index] = byte } else { input.truncate(index) }
  customer = Account.parse(input) catch _ { return }
  runs = statement.rebill(customer) catch tariff.NoRate(_) { return }
  expect report.render(customer.name, runs, write_offs.assess(customer, runs)).contains("Rebilled")
}

fn expect_result(input: Str, expected: CommandResult) {
  with_tool(() => { expect run_command("", input: input) == expected })
}

fn expect_in_report(file: TestFile, text: Str) {
  with_tool(() => {
    expect run_command("", input: file.text()).stdout.contains(text)
  })
}

// The lines are all of those after the report's last blank one.
fn expect_closing(file: TestFile, lines: Str) {
  with_tool(() => {
    expect run_command("", input: file.text()).stdout.ends_with("\n\n{lines}\n")
  })
}

test "a small step back past zero is held" with scenarios {
  file = TestFile {
    name: "M-1",
    digits: 4,
    readings: [
      actual("2026-01-01", 3),
      estimate("2026-04-01", 303),
      charged(0, actual("2026-07-01", 9998)),
    ],
  }

  stdout = """
    Account M-1

                                                 Old     Old  Corrected  Corrected  Corrected
    First day   Last day    Reading  Kind      units  charge    reading      units     charge  Change  Notes
    2026-01-01  2026-03-31      303  estimate    300   30.00          -          -          -       -  HELD
    2026-04-01  2026-06-30     9998  actual     9695    0.00          -          -          -       -  HELD
    Rebilled    0 bills                            0    0.00                     0       0.00    0.00

    No adjustment.

    Held for a clerk:
    - the reading of 9998 on 2026-07-01 could be a small step back past zero
      (measured from the reading of 3 on 2026-01-01)

    """
  expect_result(file.text(), CommandResult { exit_code: 1, stdout })
}

test "an estimate that could be of the old meter is held" with scenarios {
  file = TestFile {
    name: "M-3",
    readings: [actual("2026-01-01", 800), charged(30, estimate("2026-02-01", 1100))],
    replacements: [replaced_on("2026-01-11", 900, 0)],
  }

  stdout = """
    Account M-3

                                                 Old     Old  Corrected  Corrected  Corrected
    First day   Last day    Reading  Kind      units  charge    reading      units     charge  Change  Notes
    2026-01-01  2026-01-31     1100  estimate   1200   30.00          -          -          -       -  HELD
    Rebilled    0 bills                            0    0.00                     0       0.00    0.00

    No adjustment.

    Held for a clerk:
    - the estimate of 1100 on 2026-02-01 could be an estimate of the old meter
      (measured from the reading of 800 on 2026-01-01)

    """
  expect_result(file.text(), CommandResult { exit_code: 1, stdout })
}

test "a corrected bill's notes end with its estimated units" with scenarios {
  (new_initial, ending) =
    each((0, "; 1100 units still estimated"), (1099, "; 1 unit still estimated"), (1100, ""))
  file = TestFile {
    readings: [actual("2026-01-01", 40_000), estimate("2026-02-01", 1100)],
    replacements: [replaced_on("2026-01-11", 40_100, new_initial)],
  }

  expect_in_report(file, "at 40100{ending}\nRebilled")
}

test "a confirmation that's wrong or out of place is refused, with its date" with scenarios {
  (first, guess) = (actual("2026-01-01", 5000), estimate("2026-04-01", 8000))
  last = actual("2026-07-01", 9000)

  wrong = TestFile { digits: 4, readings: [first, guess, confirmed("2026-07-01", 4500, 9400)] }
  between = "from the reading of 5000 on 2026-01-01 to the reading of 4500 on 2026-07-01"
  expect_result(wrong.text(), refusal("confirmed_units doesn't take the dial {between}"))

  // A Reading can't be a confirmed estimate, so this one is written into the text.
  plain = TestFile { digits: 4, readings: [first, guess, last] }
  expect_result(
    plain.text().replace("8000", `8000, "confirmed_units": 3000`),
    refusal("the estimate on 2026-04-01 can't have confirmed_units"),
  )

  on_first = TestFile { digits: 4, readings: [confirmed("2026-01-01", 5000, 0), guess, last] }
  expect_result(
    on_first.text(),
    refusal("the first reading, on 2026-01-01, can't have confirmed_units"),
  )
}

test "a confirmed reading is billed, though it's just behind the last" with scenarios {
  file = TestFile {
    name: "M-2",
    digits: 4,
    readings: [
      actual("2026-01-01", 5000),
      estimate("2026-04-01", 8000),
      confirmed("2026-07-01", 4500, 9500),
    ],
  }

  stdout = """
    Account M-2

                                                 Old     Old  Corrected  Corrected  Corrected
    First day   Last day    Reading  Kind      units  charge    reading      units     charge   Change  Notes
    2026-01-01  2026-03-31     8000  estimate   3000  300.00       9723       4723     472.30  +172.30
    2026-04-01  2026-06-30     4500  actual     6500  650.00       4500       4777     477.70  -172.30  dial rolled over; last estimate was 1723 too low
    Rebilled    2 bills                         9500  950.00                  9500     950.00     0.00

    No adjustment.

    """
  expect_result(file.text(), CommandResult { stdout })
}

test "an old meter's final reading can be confirmed" with scenarios {
  file = TestFile {
    name: "M-4",
    readings: [
      actual("2026-01-01", 40_000),
      estimate("2026-02-01", 40_300),
      estimate("2026-03-01", 190),
    ],
    replacements: [replaced_on("2026-02-11", 44_100, 0, confirmed_units: 4100)],
  }

  stdout = """
    Account M-4

                                                 Old     Old  Corrected  Corrected  Corrected
    First day   Last day    Reading  Kind      units  charge    reading      units     charge   Change  Notes
    2026-01-01  2026-01-31    40300  estimate    300   30.00      43100       3100     310.00  +280.00
    2026-02-01  2026-02-28      190  estimate   3990  399.00        190       1190     119.00  -280.00  last estimate was 2800 too low; meter replaced on 2026-02-11 at 44100; 190 units still estimated
    Rebilled    2 bills                         4290  429.00                  4290     429.00     0.00

    No adjustment.

    """
  expect_result(file.text(), CommandResult { stdout })
}

test "confirmed units can be more than a turn, which the old bill couldn't see" with scenarios {
  file = TestFile {
    name: "M-5",
    digits: 4,
    readings: [
      actual("2026-01-01", 2000),
      estimate("2026-07-01", 3000),
      confirmed("2027-01-01", 6600, 14_600),
    ],
  }

  stdout = """
    Account M-5

                                                 Old     Old  Corrected  Corrected  Corrected
    First day   Last day    Reading  Kind      units  charge    reading      units     charge    Change  Notes
    2026-01-01  2026-06-30     3000  estimate   1000  100.00       9240       7240     724.00   +624.00
    2026-07-01  2026-12-31     6600  actual     3600  360.00       6600       7360     736.00   +376.00  dial rolled over; last estimate was 6240 too low
    Rebilled    2 bills                         4600  460.00                 14600    1460.00  +1000.00

    Further charge to the customer: 1000.00

    """
  expect_result(file.text(), CommandResult { stdout })
}

test "a confirmation doesn't settle an earlier hold, but frees later bills" with scenarios {
  file = TestFile {
    name: "M-6",
    readings: [
      actual("2026-01-01", 1000),
      actual("2026-02-01", 7000),
      confirmed("2026-03-01", 12_000, 5000),
      actual("2026-04-01", 12_300),
    ],
  }

  stdout = """
    Account M-6

                                               Old     Old  Corrected  Corrected  Corrected
    First day   Last day    Reading  Kind    units  charge    reading      units     charge  Change  Notes
    2026-01-01  2026-01-31     7000  actual   6000  600.00          -          -          -       -  HELD
    2026-02-01  2026-02-28    12000  actual   5000  500.00          -          -          -       -  HELD
    2026-03-01  2026-03-31    12300  actual    300   30.00      12300        300      30.00    0.00
    Rebilled    1 bill                         300   30.00                   300      30.00    0.00

    No adjustment.

    Held for a clerk:
    - the reading of 7000 on 2026-02-01 means more than max_daily_units
      (measured from the reading of 1000 on 2026-01-01)
    - the reading of 12000 on 2026-03-01 can't be billed until an earlier hold is settled
      (measured from the reading of 7000 on 2026-02-01)

    """
  expect_result(file.text(), CommandResult { exit_code: 1, stdout })
}

fn at_fault(is_so: Bool, reading: Reading) -> Reading {
  Reading { ..reading, customer_at_fault: is_so }
}

// The account in examples/late.json.
fn low_estimates() -> TestFile {
  TestFile {
    name: "B-1",
    readings: [
      actual("2025-01-01", 0),
      estimate("2025-04-01", 500),
      estimate("2025-07-01", 1000),
      estimate("2026-01-01", 2000),
      actual("2026-07-01", 5460),
    ],
    back_billing: limit_of(12, "2026-07-20"),
  }
}

test "a wrong back_billing is refused, and the field is named" with scenarios {
  early = "back_billing.rebill_date is earlier than the last reading, on 2026-07-01"
  unreal = `back_billing.rebill_date, "2027-02-29", isn't a calendar date (YYYY-MM-DD)`
  cases: List<(Text, Text)> = [
    (limit_of(12, "2026-06-30"), early),
    (limit_of(12, "2027-02-29"), unreal),
    (limit_of(0, "2026-07-20"), `"back_billing.months": must be 1 to 120`),
    (limit_of(121, "2026-07-20"), `"back_billing.months": must be 1 to 120`),
    (
      `{"months": 1.5, "rebill_date": "2026-07-20"}`,
      `"back_billing.months": must be a whole number`,
    ),
    (`{"rebill_date": "2026-07-20"}`, `"back_billing.months": is needed`),
    (`{"months": 12}`, `"back_billing.rebill_date": is needed`),
    ("12", `"back_billing": must be an object`),
  ]

  with_tool(() => {
    for (limit, message) in cases {
      file = TestFile { ..low_estimates(), back_billing: limit }
      expect run_command("", input: file.text()) == refusal(message)
    }
  })
}

test "a misplaced customer_at_fault is refused, with its date" with scenarios {
  is_so = each(true, false)
  why = "ends no catch-up bill, so it can't have customer_at_fault"
  for (at, date) in [(3, "2026-01-01"), (0, "2025-01-01")] {
    var file = low_estimates()
    file.readings[at].customer_at_fault = is_so
    expect_result(file.text(), refusal("the reading on {date} {why}"))
  }

  unlimited = TestFile {
    readings: [
      actual("2026-01-01", 0),
      at_fault(is_so, actual("2026-02-01", 600)),
      estimate("2026-03-01", 1300),
    ],
  }

  expect_result(
    unlimited.text(),
    refusal("the reading on 2026-02-01 can't have customer_at_fault without back_billing"),
  )
}

test "what a catch-up came too late for is written off" with scenarios {
  expect_result(late, CommandResult { stdout: late_report })
}

test "a customer who's said not to be at fault is protected" with scenarios {
  var file = low_estimates()
  file.readings[4].customer_at_fault = false
  expect_result(file.text(), CommandResult { stdout: late_report })
}

test "what the rebill comes too late for is written off, if that's more" with scenarios {
  file = TestFile {
    name: "B-2",
    readings: [
      actual("2025-01-01", 0),
      estimate("2025-04-01", 500),
      estimate("2025-07-01", 1000),
      estimate("2026-01-01", 2000),
      charged(0, actual("2026-07-01", 5460)),
    ],
    back_billing: limit_of(12, "2026-07-20"),
  }

  stdout = """
    Account B-2

                                                 Old     Old  Corrected  Corrected  Corrected
    First day   Last day    Reading  Kind      units  charge    reading      units     charge   Change  Notes
    2025-01-01  2025-03-31      500  estimate    500   50.00        900        900      90.00   +40.00
    2025-04-01  2025-06-30     1000  estimate    500   50.00       1810        910      91.00   +41.00
    2025-07-01  2025-12-31     2000  estimate   1000  100.00       3650       1840     184.00   +84.00
    2026-01-01  2026-06-30     5460  actual     3460    0.00       5460       1810     181.00  +181.00  last estimate was 1650 too low
    Rebilled    4 bills                         5460  200.00                  5460     546.00  +346.00

    Written off: 89.67 for 2025-01-01 to 2025-07-19
    Further charge to the customer: 256.33

    """
  expect_result(file.text(), CommandResult { stdout })
}

test "groups are judged separately" with scenarios {
  file = TestFile {
    name: "B-3",
    readings: [
      actual("2023-01-01", 0),
      charged(40, actual("2023-02-01", 310)),
      charged(20, actual("2023-03-01", 590)),
      estimate("2023-04-01", 1000),
      estimate("2023-05-01", 1100),
      estimate("2023-06-01", 1410),
      actual("2023-11-01", 3040),
      estimate("2023-12-01", 3100),
      actual("2024-01-01", 3650),
    ],
    back_billing: limit_of(6, "2026-01-10"),
  }

  stdout = """
    Account B-3

                                                 Old     Old  Corrected  Corrected  Corrected
    First day   Last day    Reading  Kind      units  charge    reading      units     charge  Change  Notes
    2023-01-01  2023-01-31      310  actual      310   40.00        310        310      31.00   -9.00
    2023-02-01  2023-02-28      590  actual      280   20.00        590        280      28.00   +8.00
    2023-03-01  2023-03-31     1000  estimate    410   41.00        900        310      31.00  -10.00
    2023-04-01  2023-04-30     1100  estimate    100   10.00       1200        300      30.00  +20.00
    2023-05-01  2023-05-31     1410  estimate    310   31.00       1510        310      31.00    0.00
    2023-06-01  2023-10-31     3040  actual     1630  163.00       3040       1530     153.00  -10.00  last estimate was 100 too low
    2023-11-01  2023-11-30     3100  estimate     60    6.00       3340        300      30.00  +24.00
    2023-12-01  2023-12-31     3650  actual      550   55.00       3650        310      31.00  -24.00  last estimate was 240 too low
    Rebilled    8 bills                         3650  366.00                  3650     365.00   -1.00

    Written off: 8.00 for 2023-02-01 to 2023-02-28
    Written off: 10.00 for 2023-03-01 to 2023-04-30
    Credit to the customer: 19.00

    """
  expect_result(file.text(), CommandResult { stdout })
}

test "a catch-up bill's days before the cutoff pay its average price under each rate"
    with scenarios {
  file = TestFile {
    name: "B-4",
    weights: [3, 3, 1, 1, 1, 1, 1, 1, 1, 1, 1, 1],
    rates: [
      rate("2024-01-01", 0.10, daily_charge: 0.20, tiers: [(600, 0.30)]),
      rate("2024-03-01", 0.50, daily_charge: 0.20),
    ],
    readings: [actual("2024-01-01", 99_000), actual("2024-03-31", 1100)],
    back_billing: limit_of(1, "2024-03-31"),
  }

  stdout = """
    Account B-4

                                               Old     Old  Corrected  Corrected  Corrected
    First day   Last day    Reading  Kind    units  charge    reading      units     charge  Change  Notes
    2024-01-01  2024-03-30     1100  actual   2100  468.00       1100       2100     468.00    0.00  dial rolled over
    Rebilled    1 bill                        2100  468.00                  2100     468.00    0.00

    Written off: 306.80 for 2024-01-01 to 2024-02-28
    Credit to the customer: 306.80

    """
  expect_result(file.text(), CommandResult { stdout })
}

test "a replacement ends a group, and a customer's fault counts only in its own" with scenarios {
  file = TestFile {
    name: "B-5",
    readings: [
      actual("2025-01-01", 0),
      estimate("2025-02-01", 100),
      estimate("2025-04-01", 300),
      at_fault(true, estimate("2025-05-01", 50)),
      estimate("2025-06-01", 150),
      estimate("2025-08-01", 350),
      actual("2025-09-01", 1330),
      estimate("2025-10-01", 1500),
    ],
    replacements: [replaced_on("2025-04-21", 1100, 0)],
    back_billing: limit_of(2, "2025-10-01"),
  }

  stdout = """
    Account B-5

                                                 Old     Old  Corrected  Corrected  Corrected
    First day   Last day    Reading  Kind      units  charge    reading      units     charge  Change  Notes
    2025-01-01  2025-01-31      100  estimate    100   10.00        310        310      31.00  +21.00
    2025-02-01  2025-03-31      300  estimate    200   20.00        900        590      59.00  +39.00
    2025-04-01  2025-04-30       50  estimate    850   85.00        100        300      30.00  -55.00  last estimate was 600 too low; meter replaced on 2025-04-21 at 1100
    2025-05-01  2025-05-31      150  estimate    100   10.00        410        310      31.00  +21.00
    2025-06-01  2025-07-31      350  estimate    200   20.00       1020        610      61.00  +41.00
    2025-08-01  2025-08-31     1330  actual      980   98.00       1330        310      31.00  -67.00  last estimate was 670 too low
    2025-09-01  2025-09-30     1500  estimate    170   17.00          -          -          -       -  awaiting a real reading
    Rebilled    6 bills                         2430  243.00                  2430     243.00    0.00

    Not written off, customer at fault: 39.51 for 2025-01-01 to 2025-02-28
    Written off: 41.16 for 2025-05-01 to 2025-06-30
    Credit to the customer: 41.16

    """
  expect_result(file.text(), CommandResult { stdout })
}

test "held bills get no write-off" with scenarios {
  file = TestFile {
    name: "B-6",
    readings: [
      actual("2025-01-01", 5000),
      estimate("2025-02-01", 5100),
      actual("2025-07-01", 4990),
      actual("2025-08-01", 7120),
      estimate("2025-09-01", 7220),
      actual("2025-12-01", 8340),
    ],
    back_billing: limit_of(3, "2025-12-01"),
  }

  stdout = """
    Account B-6

                                                 Old     Old  Corrected  Corrected  Corrected
    First day   Last day    Reading  Kind      units  charge    reading      units     charge  Change  Notes
    2025-01-01  2025-01-31     5100  estimate    100   10.00          -          -          -       -  HELD
    2025-02-01  2025-06-30     4990  actual        0    0.00          -          -          -       -  HELD
    2025-07-01  2025-07-31     7120  actual     2130  213.00          -          -          -       -  HELD
    2025-08-01  2025-08-31     7220  estimate    100   10.00       7430        310      31.00  +21.00
    2025-09-01  2025-11-30     8340  actual     1120  112.00       8340        910      91.00  -21.00  last estimate was 210 too low
    Rebilled    2 bills                         1220  122.00                  1220     122.00    0.00

    Written off: 21.00 for 2025-08-01 to 2025-08-31
    Credit to the customer: 21.00

    Held for a clerk:
    - the reading of 4990 on 2025-07-01 is lower than a rollover can explain
      (measured from the reading of 5000 on 2025-01-01)
    - the reading of 7120 on 2025-08-01 can't be billed until an earlier hold is settled
      (measured from the reading of 4990 on 2025-07-01)

    """
  expect_result(file.text(), CommandResult { exit_code: 1, stdout })
}

// README.md gives clerks this remedy.
test "an estimate of nearly a turn is held until its bills give charged" with scenarios {
  var file = TestFile {
    digits: 4,
    readings: [
      actual("2026-01-01", 5000),
      estimate("2026-06-01", 4500),
      confirmed("2026-07-01", 4600, 9600),
    ],
  }

  held = """
    Held for a clerk:
    - the estimate of 4500 on 2026-06-01 could be a step back
      (measured from the reading of 5000 on 2026-01-01)
    """
  expect_closing(file, held)
  file.readings[1].charged = 950
  expect_closing(file, held)
  file.readings[2].charged = 10
  expect_closing(file, "No adjustment.")
}

// README.md gives clerks this remedy.
test "an estimate that carried on from a final reading adds nothing once it's reset"
    with scenarios {
  (value, verdict) = each(
    (44_200, "Further charge to the customer: 60.00"),
    (43_500, "Credit to the customer: 10.00"),
  )
  file = TestFile {
    readings: [actual("2026-01-01", 40_000), charged(420, estimate("2026-02-01", value))],
    replacements: [replaced_on("2026-01-11", 44_100, 43_500, confirmed_units: 4100)],
  }

  expect_closing(file, verdict)
}

test "vacancies that are empty or null count as left out" with scenarios {
  file = TestFile { ..low_estimates(), vacancies: each("[]", "null") }
  expect_result(file.text(), CommandResult { stdout: late_report })
}

test "wrong vacancies are refused, and the field is named" with scenarios {
  early = ("2026-02-01", "2026-02-10")
  too_soon = "doesn't start after the one before it ends"
  unreal = "isn't a calendar date (YYYY-MM-DD)"
  cases: List<(Text, Text)> = [
    (
      away([early, ("2026-02-10", "2026-02-20")]),
      "in vacancies, the one from 2026-02-10 {too_soon}",
    ),
    (
      away([early, ("1999-01-01", "1999-01-02")]),
      "in vacancies, the one from 1999-01-01 {too_soon}",
    ),
    (
      away([("2026-02-02", "2026-02-01")]),
      "in vacancies, the one from 2026-02-02 ends before it starts",
    ),
    (away([("2026-02-01", "2026-02-29")]), "in vacancies, \"2026-02-29\" {unreal}"),
    (away([("20260201", "2026-02-28")]), "in vacancies, \"20260201\" {unreal}"),
    (`[{"first_day": "2026-02-01"}]`, `"vacancies[0].last_day": is needed`),
    (`[{"last_day": "2026-02-01"}]`, `"vacancies[0].first_day": is needed`),
    (`[{"first_day": "2026-02-01", "last_day": null}]`, `"vacancies[0].last_day": is null`),
    (
      `[{"first_day": "2026-02-01", "last_day": "2026-02-01", "why": 1}]`,
      `"vacancies[0]": line 3: the name at column 71 isn't allowed here`,
    ),
    ("[null]", `"vacancies[0]": is null`),
    (`{"first_day": "2026-02-01", "last_day": "2026-02-10"}`, `"vacancies": must be a list`),
  ]

  with_tool(() => {
    for (value, message) in cases {
      file = TestFile { ..low_estimates(), vacancies: value }
      expect run_command("", input: file.text()) == refusal(message)
    }
  })
}

test "a vacant month gets no units, and still pays its daily charge" with scenarios {
  expect_result(vacant, CommandResult { stdout: vacant_report })
}

test "only a corrected bill's own vacant days are noted" with scenarios {
  file = TestFile {
    name: "V-2",
    weights: [2, 2, 2, 1, 1, 1, 1, 1, 1, 1, 2, 2],
    rates: [rate("2025-01-01", 0.10, tiers: [(200, 0.30)])],
    readings: [
      actual("2026-03-01", 0),
      estimate("2026-04-01", 100),
      actual("2026-05-01", 750),
      estimate("2026-06-01", 850),
    ],
    vacancies: away([
      ("2026-02-10", "2026-03-01"),
      ("2026-04-16", "2026-04-20"),
      ("2026-04-21", "2026-08-31"),
    ]),
  }

  stdout = """
    Account V-2

                                                 Old     Old  Corrected  Corrected  Corrected
    First day   Last day    Reading  Kind      units  charge    reading      units     charge   Change  Notes
    2026-03-01  2026-03-31      100  estimate    100   10.00        600        600     140.00  +130.00  vacant for 1 day
    2026-04-01  2026-04-30      750  actual      650  155.00        750        150      15.00  -140.00  vacant for 15 days; last estimate was 500 too low
    2026-05-01  2026-05-31      850  estimate    100   10.00          -          -          -        -  awaiting a real reading
    Rebilled    2 bills                          750  165.00                   750     155.00   -10.00

    Credit to the customer: 10.00

    """
  expect_result(file.text(), CommandResult { stdout })
}

test "vacant days are passed over at a change of rate" with scenarios {
  file = TestFile {
    name: "V-3",
    rates: [rate("2025-01-01", 0.10), rate("2026-04-16", 0.20)],
    readings: [actual("2026-04-01", 0), actual("2026-05-01", 400)],
    vacancies: away([("2026-04-21", "2026-04-30")]),
  }

  stdout = """
    Account V-3

                                               Old     Old  Corrected  Corrected  Corrected
    First day   Last day    Reading  Kind    units  charge    reading      units     charge  Change  Notes
    2026-04-01  2026-04-30      400  actual    400   60.00        400        400      50.00  -10.00  vacant for 10 days
    Rebilled    1 bill                         400   60.00                   400      50.00  -10.00

    Credit to the customer: 10.00

    """
  expect_result(file.text(), CommandResult { stdout })
}

test "a vacancy can span a replacement" with scenarios {
  file = TestFile {
    name: "V-4",
    readings: [
      actual("2026-01-01", 0),
      estimate("2026-02-01", 200),
      estimate("2026-03-01", 100),
      actual("2026-04-01", 800),
    ],
    replacements: [replaced_on("2026-02-15", 400, 0)],
    vacancies: away([("2026-02-10", "2026-02-19")]),
  }

  stdout = """
    Account V-4

                                                 Old     Old  Corrected  Corrected  Corrected
    First day   Last day    Reading  Kind      units  charge    reading      units     charge  Change  Notes
    2026-01-01  2026-01-31      200  estimate    200   20.00        310        310      31.00  +11.00
    2026-02-01  2026-02-28      100  estimate    300   30.00        180        270      27.00   -3.00  vacant for 10 days; last estimate was 110 too low; meter replaced on 2026-02-15 at 400
    2026-03-01  2026-03-31      800  actual      700   70.00        800        620      62.00   -8.00  last estimate was 80 too low
    Rebilled    3 bills                         1200  120.00                  1200     120.00    0.00

    No adjustment.

    """
  expect_result(file.text(), CommandResult { stdout })
}

test "days that weigh nothing get the units before vacant ones do" with scenarios {
  file = TestFile {
    name: "V-5",
    weights: [1, 1, 1, 1, 1, 0, 0, 1, 1, 1, 1, 1],
    readings: [
      actual("2026-06-01", 0),
      estimate("2026-07-01", 50),
      estimate("2026-08-01", 100),
      actual("2026-09-01", 200),
    ],
    vacancies: away([("2026-07-11", "2026-08-31")]),
  }

  stdout = """
    Account V-5

                                                 Old     Old  Corrected  Corrected  Corrected
    First day   Last day    Reading  Kind      units  charge    reading      units     charge  Change  Notes
    2026-06-01  2026-06-30       50  estimate     50    5.00        150        150      15.00  +10.00
    2026-07-01  2026-07-31      100  estimate     50    5.00        200         50       5.00    0.00  vacant for 21 days
    2026-08-01  2026-08-31      200  actual      100   10.00        200          0       0.00  -10.00  vacant for 31 days; last estimate was 100 too low
    Rebilled    3 bills                          200   20.00                   200      20.00    0.00

    No adjustment.

    """
  expect_result(file.text(), CommandResult { stdout })
}

test "vacant days are passed over at a cutoff" with scenarios {
  file = TestFile {
    name: "V-6",
    readings: [
      actual("2026-01-01", 0),
      estimate("2026-03-01", 200),
      charged(0, actual("2026-04-01", 690)),
    ],
    back_billing: limit_of(2, "2026-04-01"),
    vacancies: away([("2026-01-11", "2026-01-31")]),
  }

  stdout = """
    Account V-6

                                                 Old     Old  Corrected  Corrected  Corrected
    First day   Last day    Reading  Kind      units  charge    reading      units     charge  Change  Notes
    2026-01-01  2026-02-28      200  estimate    200   20.00        380        380      38.00  +18.00  vacant for 21 days
    2026-03-01  2026-03-31      690  actual      490    0.00        690        310      31.00  +31.00  last estimate was 180 too low
    Rebilled    2 bills                          690   20.00                   690      69.00  +49.00

    Written off: 4.74 for 2026-01-01 to 2026-01-31
    Further charge to the customer: 44.26

    """
  expect_result(file.text(), CommandResult { stdout })
}

test "vacant days count towards min_daily_units, and a held bill has no note" with scenarios {
  file = TestFile {
    name: "V-7",
    min_daily: 15,
    readings: [
      actual("2026-01-01", 0),
      estimate("2026-02-01", 300),
      estimate("2026-03-01", 600),
      actual("2026-04-01", 1240),
    ],
    vacancies: away([("2026-02-01", "2026-02-28")]),
  }

  stdout = """
    Account V-7

                                                 Old     Old  Corrected  Corrected  Corrected
    First day   Last day    Reading  Kind      units  charge    reading      units     charge  Change  Notes
    2026-01-01  2026-01-31      300  estimate    300   30.00          -          -          -       -  HELD
    2026-02-01  2026-02-28      600  estimate    300   30.00          -          -          -       -  HELD
    2026-03-01  2026-03-31     1240  actual      640   64.00          -          -          -       -  HELD
    Rebilled    0 bills                            0    0.00                     0       0.00    0.00

    No adjustment.

    Held for a clerk:
    - the reading of 1240 on 2026-04-01 means less than min_daily_units
      (measured from the reading of 0 on 2026-01-01)

    """
  expect_result(file.text(), CommandResult { exit_code: 1, stdout })
}

test "a long vacancy's days are written without commas" with scenarios {
  file = TestFile {
    readings: [actual("2026-01-01", 0), actual("2029-01-01", 0)],
    vacancies: away([("0001-01-01", "9999-12-31")]),
  }

  expect_in_report(file, "  vacant for 1096 days\n")
}

// README.md gives clerks these two remedies for a write-off that has already been given.
test "an earlier write-off is shown again, unless the file starts after it" with scenarios {
  var file = TestFile { ..low_estimates(), back_billing: limit_of(12, "2026-08-10") }
  file.readings.push(charged(30, actual("2026-08-01", 5770)))
  again = "Written off: 81.00 for 2025-01-01 to 2025-06-30"
  expect_closing(file, "{again}\nCredit to the customer: 80.00")
  file.readings.remove_range(0, 4)
  expect_closing(file, "Further charge to the customer: 1.00")
}

test "with their corrected charges given, settled bills show only a long catch-up's write-off"
    with scenarios {
  var file = TestFile {
    readings: [
      actual("2025-01-01", 0),
      charged(365, estimate("2026-01-01", 2000)),
      charged(181, actual("2026-07-01", 5460)),
    ],
    back_billing: limit_of(12, "2026-08-10"),
  }

  expect_closing(file, "No adjustment.")
  file.back_billing = limit_of(5, "2026-08-10")
  again = "Written off: 31.00 for 2025-01-01 to 2026-01-31"
  expect_closing(file, "{again}\nCredit to the customer: 31.00")
}

test "an estimate that steps back past zero is held, and billed no units" with scenarios {
  file = TestFile {
    name: "F-1",
    digits: 4,
    readings: [actual("2026-01-01", 3), estimate("2026-07-01", 9998), actual("2026-08-01", 2800)],
  }

  stdout = """
    Account F-1

                                                 Old     Old  Corrected  Corrected  Corrected
    First day   Last day    Reading  Kind      units  charge    reading      units     charge  Change  Notes
    2026-01-01  2026-06-30     9998  estimate      0    0.00          -          -          -       -  HELD
    2026-07-01  2026-07-31     2800  actual     2802  280.20          -          -          -       -  HELD
    Rebilled    0 bills                            0    0.00                     0       0.00    0.00

    No adjustment.

    Held for a clerk:
    - the estimate of 9998 on 2026-07-01 could be a step back
      (measured from the reading of 3 on 2026-01-01)

    """
  expect_result(file.text(), CommandResult { exit_code: 1, stdout })
}

test "a step back is held unless its bills give charged, and half a turn isn't one" with scenarios {
  file = TestFile {
    name: "F-2",
    digits: 4,
    readings: [
      actual("2026-01-01", 3),
      charged(0, estimate("2026-07-01", 9998)),
      charged(280.20, actual("2026-08-01", 2800)),
      estimate("2026-11-01", 7800),
      actual("2026-12-01", 8000),
      estimate("2027-01-01", 8300),
      estimate("2027-02-01", 8200),
      actual("2027-03-01", 8900),
    ],
  }

  stdout = """
    Account F-2

                                                 Old     Old  Corrected  Corrected  Corrected
    First day   Last day    Reading  Kind      units  charge    reading      units     charge   Change  Notes
    2026-01-01  2026-06-30     9998  estimate      0    0.00       2391       2388     238.80  +238.80
    2026-07-01  2026-07-31     2800  actual     2802  280.20       2800        409      40.90  -239.30  last estimate was 2393 too low
    2026-08-01  2026-10-31     7800  estimate   5000  500.00       6721       3921     392.10  -107.90
    2026-11-01  2026-11-30     8000  actual      200   20.00       8000       1279     127.90  +107.90  last estimate was 1079 too high
    2026-12-01  2026-12-31     8300  estimate    300   30.00          -          -          -        -  HELD
    2027-01-01  2027-01-31     8200  estimate      0    0.00          -          -          -        -  HELD
    2027-02-01  2027-02-28     8900  actual      700   70.00          -          -          -        -  HELD
    Rebilled    4 bills                         8002  800.20                  7997     799.70    -0.50

    Credit to the customer: 0.50

    Held for a clerk:
    - the estimate of 8200 on 2027-02-01 could be a step back
      (measured from the estimate of 8300 on 2027-01-01)

    """
  expect_result(file.text(), CommandResult { exit_code: 1, stdout })
}

test "a new meter's first estimate that steps back is held, even with charged" with scenarios {
  file = TestFile {
    name: "F-3",
    readings: [actual("2026-01-01", 40_000), charged(10, estimate("2026-07-01", 9998))],
    replacements: [replaced_on("2026-01-10", 40_100, 3, new_digits: 4)],
  }

  stdout = """
    Account F-3

                                                 Old     Old  Corrected  Corrected  Corrected
    First day   Last day    Reading  Kind      units  charge    reading      units     charge  Change  Notes
    2026-01-01  2026-06-30     9998  estimate     95   10.00          -          -          -       -  HELD
    Rebilled    0 bills                            0    0.00                     0       0.00    0.00

    No adjustment.

    Held for a clerk:
    - the estimate of 9998 on 2026-07-01 could be a step back
      (measured from the new meter's initial reading of 3 on 2026-01-10)

    """
  expect_result(file.text(), CommandResult { exit_code: 1, stdout })
}

test "units that a vacancy would pile on the other days are held, and later bills are free"
    with scenarios {
  file = TestFile {
    name: "F-4",
    max_daily: 30,
    rates: [rate("2020-01-01", 0.10, tiers: [(300, 0.30)])],
    readings: [
      actual("2025-01-01", 0),
      estimate("2025-02-01", 100),
      estimate("2025-03-01", 200),
      estimate("2025-04-01", 300),
      estimate("2025-05-01", 400),
      estimate("2025-06-01", 500),
      estimate("2025-07-01", 600),
      estimate("2025-08-01", 700),
      estimate("2025-09-01", 800),
      estimate("2025-10-01", 900),
      estimate("2025-11-01", 1000),
      estimate("2025-12-01", 1100),
      actual("2026-01-01", 1281),
      actual("2026-02-01", 1560),
    ],
    vacancies: away([("2025-01-01", "2025-11-30")]),
  }

  stdout = """
    Account F-4

                                                 Old     Old  Corrected  Corrected  Corrected
    First day   Last day    Reading  Kind      units  charge    reading      units     charge  Change  Notes
    2025-01-01  2025-01-31      100  estimate    100   10.00          -          -          -       -  HELD
    2025-02-01  2025-02-28      200  estimate    100   10.00          -          -          -       -  HELD
    2025-03-01  2025-03-31      300  estimate    100   10.00          -          -          -       -  HELD
    2025-04-01  2025-04-30      400  estimate    100   10.00          -          -          -       -  HELD
    2025-05-01  2025-05-31      500  estimate    100   10.00          -          -          -       -  HELD
    2025-06-01  2025-06-30      600  estimate    100   10.00          -          -          -       -  HELD
    2025-07-01  2025-07-31      700  estimate    100   10.00          -          -          -       -  HELD
    2025-08-01  2025-08-31      800  estimate    100   10.00          -          -          -       -  HELD
    2025-09-01  2025-09-30      900  estimate    100   10.00          -          -          -       -  HELD
    2025-10-01  2025-10-31     1000  estimate    100   10.00          -          -          -       -  HELD
    2025-11-01  2025-11-30     1100  estimate    100   10.00          -          -          -       -  HELD
    2025-12-01  2025-12-31     1281  actual      181   18.10          -          -          -       -  HELD
    2026-01-01  2026-01-31     1560  actual      279   27.90       1560        279      27.90    0.00
    Rebilled    1 bill                           279   27.90                   279      27.90    0.00

    No adjustment.

    Held for a clerk:
    - the reading of 1281 on 2026-01-01 means too much for the occupied days
      (measured from the reading of 0 on 2025-01-01)

    """
  expect_result(file.text(), CommandResult { exit_code: 1, stdout })
}

test "the occupied days may take max_daily_units each, or more if that's confirmed" with scenarios {
  file = TestFile {
    name: "F-5",
    digits: 4,
    readings: [
      actual("2026-01-01", 0),
      estimate("2026-02-01", 300),
      actual("2026-03-01", 600),
      estimate("2026-04-01", 900),
      confirmed("2026-05-01", 1201, 601),
      estimate("2026-06-01", 1501),
      actual("2026-07-01", 1802),
    ],
    vacancies: away([
      ("2026-01-01", "2026-02-18"),
      ("2026-03-01", "2026-04-20"),
      ("2026-05-01", "2026-06-20"),
    ]),
  }

  stdout = """
    Account F-5

                                                 Old     Old  Corrected  Corrected  Corrected
    First day   Last day    Reading  Kind      units  charge    reading      units     charge  Change  Notes
    2026-01-01  2026-01-31      300  estimate    300   30.00          0          0       0.00  -30.00  vacant for 31 days
    2026-02-01  2026-02-28      600  actual      300   30.00        600        600      60.00  +30.00  vacant for 18 days; last estimate was 300 too high
    2026-03-01  2026-03-31      900  estimate    300   30.00        600          0       0.00  -30.00  vacant for 31 days
    2026-04-01  2026-04-30     1201  actual      301   30.10       1201        601      60.10  +30.00  vacant for 20 days; last estimate was 300 too high
    2026-05-01  2026-05-31     1501  estimate    300   30.00          -          -          -       -  HELD
    2026-06-01  2026-06-30     1802  actual      301   30.10          -          -          -       -  HELD
    Rebilled    4 bills                         1201  120.10                  1201     120.10    0.00

    No adjustment.

    Held for a clerk:
    - the reading of 1802 on 2026-07-01 means too much for the occupied days
      (measured from the reading of 1201 on 2026-05-01)

    """
  expect_result(file.text(), CommandResult { exit_code: 1, stdout })
}

test "two months' write-off takes only their units' share of a year's bill" with scenarios {
  file = TestFile {
    name: "F-6",
    weights: [3, 3, 1, 1, 1, 1, 1, 1, 1, 1, 1, 1],
    rates: [rate("2020-01-01", 0.10, tiers: [(300, 0.50)])],
    readings: [actual("2025-01-01", 0), charged(0, actual("2026-01-01", 3600))],
    back_billing: limit_of(10, "2026-01-01"),
  }

  stdout = """
    Account F-6

                                               Old     Old  Corrected  Corrected  Corrected
    First day   Last day    Reading  Kind    units  charge    reading      units     charge   Change  Notes
    2025-01-01  2025-12-31     3600  actual   3600    0.00       3600       3600     360.00  +360.00
    Rebilled    1 bill                        3600    0.00                  3600     360.00  +360.00

    Written off: 131.90 for 2025-01-01 to 2025-02-28
    Further charge to the customer: 228.10

    """
  expect_result(file.text(), CommandResult { stdout })
}

test "an estimate that could be of the old meter stays held once the new one is read"
    with scenarios {
  file = TestFile {
    name: "F-7",
    digits: 4,
    readings: [actual("2026-01-01", 800), estimate("2026-02-01", 1100), actual("2026-03-01", 490)],
    replacements: [replaced_on("2026-01-11", 900, 0, new_digits: 4)],
  }

  stdout = """
    Account F-7

                                                 Old     Old  Corrected  Corrected  Corrected
    First day   Last day    Reading  Kind      units  charge    reading      units     charge  Change  Notes
    2026-01-01  2026-01-31     1100  estimate   1200  120.00          -          -          -       -  HELD
    2026-02-01  2026-02-28      490  actual        0    0.00          -          -          -       -  HELD
    Rebilled    0 bills                            0    0.00                     0       0.00    0.00

    No adjustment.

    Held for a clerk:
    - the estimate of 1100 on 2026-02-01 could be an estimate of the old meter
      (measured from the reading of 800 on 2026-01-01)

    """
  expect_result(file.text(), CommandResult { exit_code: 1, stdout })
}

test "no bill is corrected from a second misreading that fits the first" with scenarios {
  file = TestFile {
    name: "F-8",
    digits: 4,
    readings: [
      actual("2026-01-01", 5000),
      actual("2026-02-01", 4000),
      actual("2026-03-01", 4300),
      charged(30, actual("2026-04-01", 5900)),
      actual("2026-05-01", 6200),
    ],
  }

  stdout = """
    Account F-8

                                               Old     Old  Corrected  Corrected  Corrected
    First day   Last day    Reading  Kind    units  charge    reading      units     charge  Change  Notes
    2026-01-01  2026-01-31     4000  actual      0    0.00          -          -          -       -  HELD
    2026-02-01  2026-02-28     4300  actual    300   30.00          -          -          -       -  HELD
    2026-03-01  2026-03-31     5900  actual   1600   30.00          -          -          -       -  HELD
    2026-04-01  2026-04-30     6200  actual    300   30.00       6200        300      30.00    0.00
    Rebilled    1 bill                         300   30.00                   300      30.00    0.00

    No adjustment.

    Held for a clerk:
    - the reading of 4000 on 2026-02-01 is lower than a rollover can explain
      (measured from the reading of 5000 on 2026-01-01)
    - the reading of 4300 on 2026-03-01 can't be billed until an earlier hold is settled
      (measured from the reading of 4000 on 2026-02-01)
    - the reading of 5900 on 2026-04-01 can't be billed until an earlier hold is settled
      (measured from the reading of 4300 on 2026-03-01)

    """
  expect_result(file.text(), CommandResult { exit_code: 1, stdout })
}
