// What the command does with `back_billing` and `customer_at_fault`.
import server/scenarios { CommandResult, run_command }
import /src/helpers { actual, charged, estimate, rate, replaced_on }
import /src/main { expect_closing, expect_result, refusal, with_tool }
import /src/meter { Reading }
import /src/test_files { TestFile, limit_of }

const late: Str = embed "../../examples/late.json"
pub const late_report: Str = embed "../../examples/late.txt"

fn at_fault(is_so: Bool, reading: Reading) -> Reading {
  Reading { ..reading, customer_at_fault: is_so }
}

// The account in examples/late.json.
pub fn low_estimates() -> TestFile {
  TestFile {
    name: "B-1",
    readings: [
      actual("2025-01-01", 0),
      estimate("2025-04-01", 500),
      estimate("2025-07-01", 1000),
      estimate("2026-01-01", 2000),
      actual("2026-07-01", 5460),
    ],
    back_billing: limit_of(12, "2026-07-20"),
  }
}

test "what a catch-up came too late for is written off" with scenarios {
  expect_result(late, CommandResult { stdout: late_report })
}

test "what the rebill comes too late for is written off, if that's more" with scenarios {
  file = TestFile {
    name: "B-2",
    readings: [
      actual("2025-01-01", 0),
      estimate("2025-04-01", 500),
      estimate("2025-07-01", 1000),
      estimate("2026-01-01", 2000),
      charged(0, actual("2026-07-01", 5460)),
    ],
    back_billing: limit_of(12, "2026-07-20"),
  }

  stdout = """
    Account B-2

                                                 Old     Old  Corrected  Corrected  Corrected
    First day   Last day    Reading  Kind      units  charge    reading      units     charge   Change  Notes
    2025-01-01  2025-03-31      500  estimate    500   50.00        900        900      90.00   +40.00
    2025-04-01  2025-06-30     1000  estimate    500   50.00       1810        910      91.00   +41.00
    2025-07-01  2025-12-31     2000  estimate   1000  100.00       3650       1840     184.00   +84.00
    2026-01-01  2026-06-30     5460  actual     3460    0.00       5460       1810     181.00  +181.00  last estimate was 1650 too low
    Rebilled    4 bills                         5460  200.00                  5460     546.00  +346.00

    Written off: 89.67 for 2025-01-01 to 2025-07-19
    Further charge to the customer: 256.33

    """
  expect_result(file.text(), CommandResult { stdout })
}

test "groups are judged separately" with scenarios {
  file = TestFile {
    name: "B-3",
    readings: [
      actual("2023-01-01", 0),
      charged(40, actual("2023-02-01", 310)),
      charged(20, actual("2023-03-01", 590)),
      estimate("2023-04-01", 1000),
      estimate("2023-05-01", 1100),
      estimate("2023-06-01", 1410),
      actual("2023-11-01", 3040),
      estimate("2023-12-01", 3100),
      actual("2024-01-01", 3650),
    ],
    back_billing: limit_of(6, "2026-01-10"),
  }

  stdout = """
    Account B-3

                                                 Old     Old  Corrected  Corrected  Corrected
    First day   Last day    Reading  Kind      units  charge    reading      units     charge  Change  Notes
    2023-01-01  2023-01-31      310  actual      310   40.00        310        310      31.00   -9.00
    2023-02-01  2023-02-28      590  actual      280   20.00        590        280      28.00   +8.00
    2023-03-01  2023-03-31     1000  estimate    410   41.00        900        310      31.00  -10.00
    2023-04-01  2023-04-30     1100  estimate    100   10.00       1200        300      30.00  +20.00
    2023-05-01  2023-05-31     1410  estimate    310   31.00       1510        310      31.00    0.00
    2023-06-01  2023-10-31     3040  actual     1630  163.00       3040       1530     153.00  -10.00  last estimate was 100 too low
    2023-11-01  2023-11-30     3100  estimate     60    6.00       3340        300      30.00  +24.00
    2023-12-01  2023-12-31     3650  actual      550   55.00       3650        310      31.00  -24.00  last estimate was 240 too low
    Rebilled    8 bills                         3650  366.00                  3650     365.00   -1.00

    Written off: 8.00 for 2023-02-01 to 2023-02-28
    Written off: 10.00 for 2023-03-01 to 2023-04-30
    Credit to the customer: 19.00

    """
  expect_result(file.text(), CommandResult { stdout })
}

test "a catch-up bill's days before the cutoff pay its average price under each rate"
    with scenarios {
  file = TestFile {
    name: "B-4",
    weights: [3, 3, 1, 1, 1, 1, 1, 1, 1, 1, 1, 1],
    rates: [
      rate("2024-01-01", 0.10, daily_charge: 0.20, tiers: [(600, 0.30)]),
      rate("2024-03-01", 0.50, daily_charge: 0.20),
    ],
    readings: [actual("2024-01-01", 99_000), actual("2024-03-31", 1100)],
    back_billing: limit_of(1, "2024-03-31"),
  }

  stdout = """
    Account B-4

                                               Old     Old  Corrected  Corrected  Corrected
    First day   Last day    Reading  Kind    units  charge    reading      units     charge  Change  Notes
    2024-01-01  2024-03-30     1100  actual   2100  468.00       1100       2100     468.00    0.00  dial rolled over
    Rebilled    1 bill                        2100  468.00                  2100     468.00    0.00

    Written off: 306.80 for 2024-01-01 to 2024-02-28
    Credit to the customer: 306.80

    """
  expect_result(file.text(), CommandResult { stdout })
}

test "two months' write-off takes only their units' share of a year's bill" with scenarios {
  file = TestFile {
    name: "F-6",
    weights: [3, 3, 1, 1, 1, 1, 1, 1, 1, 1, 1, 1],
    rates: [rate("2020-01-01", 0.10, tiers: [(300, 0.50)])],
    readings: [actual("2025-01-01", 0), charged(0, actual("2026-01-01", 3600))],
    back_billing: limit_of(10, "2026-01-01"),
  }

  stdout = """
    Account F-6

                                               Old     Old  Corrected  Corrected  Corrected
    First day   Last day    Reading  Kind    units  charge    reading      units     charge   Change  Notes
    2025-01-01  2025-12-31     3600  actual   3600    0.00       3600       3600     360.00  +360.00
    Rebilled    1 bill                        3600    0.00                  3600     360.00  +360.00

    Written off: 131.90 for 2025-01-01 to 2025-02-28
    Further charge to the customer: 228.10

    """
  expect_result(file.text(), CommandResult { stdout })
}

test "held bills get no write-off" with scenarios {
  file = TestFile {
    name: "B-6",
    readings: [
      actual("2025-01-01", 5000),
      estimate("2025-02-01", 5100),
      actual("2025-07-01", 4990),
      actual("2025-08-01", 7120),
      estimate("2025-09-01", 7220),
      actual("2025-12-01", 8340),
    ],
    back_billing: limit_of(3, "2025-12-01"),
  }

  stdout = """
    Account B-6

                                                 Old     Old  Corrected  Corrected  Corrected
    First day   Last day    Reading  Kind      units  charge    reading      units     charge  Change  Notes
    2025-01-01  2025-01-31     5100  estimate    100   10.00          -          -          -       -  HELD
    2025-02-01  2025-06-30     4990  actual        0    0.00          -          -          -       -  HELD
    2025-07-01  2025-07-31     7120  actual     2130  213.00          -          -          -       -  HELD
    2025-08-01  2025-08-31     7220  estimate    100   10.00       7430        310      31.00  +21.00
    2025-09-01  2025-11-30     8340  actual     1120  112.00       8340        910      91.00  -21.00  last estimate was 210 too low
    Rebilled    2 bills                         1220  122.00                  1220     122.00    0.00

    Written off: 21.00 for 2025-08-01 to 2025-08-31
    Credit to the customer: 21.00

    Held for a clerk:
    - the reading of 4990 on 2025-07-01 is lower than a rollover can explain
      (measured from the reading of 5000 on 2025-01-01)
    - the reading of 7120 on 2025-08-01 can't be billed until an earlier hold is settled
      (measured from the reading of 4990 on 2025-07-01)

    """
  expect_result(file.text(), CommandResult { exit_code: 1, stdout })
}

test "a customer who's said not to be at fault is protected" with scenarios {
  var file = low_estimates()
  file.readings[4].customer_at_fault = false
  expect_result(file.text(), CommandResult { stdout: late_report })
}

test "a replacement ends a group, and a customer's fault counts only in its own" with scenarios {
  file = TestFile {
    name: "B-5",
    readings: [
      actual("2025-01-01", 0),
      estimate("2025-02-01", 100),
      estimate("2025-04-01", 300),
      at_fault(true, estimate("2025-05-01", 50)),
      estimate("2025-06-01", 150),
      estimate("2025-08-01", 350),
      actual("2025-09-01", 1330),
      estimate("2025-10-01", 1500),
    ],
    replacements: [replaced_on("2025-04-21", 1100, 0)],
    back_billing: limit_of(2, "2025-10-01"),
  }

  stdout = """
    Account B-5

                                                 Old     Old  Corrected  Corrected  Corrected
    First day   Last day    Reading  Kind      units  charge    reading      units     charge  Change  Notes
    2025-01-01  2025-01-31      100  estimate    100   10.00        310        310      31.00  +21.00
    2025-02-01  2025-03-31      300  estimate    200   20.00        900        590      59.00  +39.00
    2025-04-01  2025-04-30       50  estimate    850   85.00        100        300      30.00  -55.00  last estimate was 600 too low; meter replaced on 2025-04-21 at 1100
    2025-05-01  2025-05-31      150  estimate    100   10.00        410        310      31.00  +21.00
    2025-06-01  2025-07-31      350  estimate    200   20.00       1020        610      61.00  +41.00
    2025-08-01  2025-08-31     1330  actual      980   98.00       1330        310      31.00  -67.00  last estimate was 670 too low
    2025-09-01  2025-09-30     1500  estimate    170   17.00          -          -          -       -  awaiting a real reading
    Rebilled    6 bills                         2430  243.00                  2430     243.00    0.00

    Not written off, customer at fault: 39.51 for 2025-01-01 to 2025-02-28
    Written off: 41.16 for 2025-05-01 to 2025-06-30
    Credit to the customer: 41.16

    """
  expect_result(file.text(), CommandResult { stdout })
}

// README.md gives clerks these two remedies for a write-off that has already been given.
test "an earlier write-off is shown again, unless the file starts after it" with scenarios {
  var file = TestFile { ..low_estimates(), back_billing: limit_of(12, "2026-08-10") }
  file.readings.push(charged(30, actual("2026-08-01", 5770)))
  again = "Written off: 81.00 for 2025-01-01 to 2025-06-30"
  expect_closing(file, "{again}\nCredit to the customer: 80.00")
  file.readings.remove_range(0, 4)
  expect_closing(file, "Further charge to the customer: 1.00")
}

test "with their corrected charges given, settled bills show only a long catch-up's write-off"
    with scenarios {
  var file = TestFile {
    readings: [
      actual("2025-01-01", 0),
      charged(365, estimate("2026-01-01", 2000)),
      charged(181, actual("2026-07-01", 5460)),
    ],
    back_billing: limit_of(12, "2026-08-10"),
  }

  expect_closing(file, "No adjustment.")
  file.back_billing = limit_of(5, "2026-08-10")
  again = "Written off: 31.00 for 2025-01-01 to 2026-01-31"
  expect_closing(file, "{again}\nCredit to the customer: 31.00")
}

test "a wrong back_billing is refused, and the field is named" with scenarios {
  early = "back_billing.rebill_date is earlier than the last reading, on 2026-07-01"
  unreal = `back_billing.rebill_date, "2027-02-29", isn't a calendar date (YYYY-MM-DD)`
  cases: List<(Text, Text)> = [
    (limit_of(12, "2026-06-30"), early),
    (limit_of(12, "2027-02-29"), unreal),
    (limit_of(0, "2026-07-20"), `"back_billing.months": must be 1 to 120`),
    (limit_of(121, "2026-07-20"), `"back_billing.months": must be 1 to 120`),
    (
      `{"months": 1.5, "rebill_date": "2026-07-20"}`,
      `"back_billing.months": must be a whole number`,
    ),
    (`{"rebill_date": "2026-07-20"}`, `"back_billing.months": is needed`),
    (`{"months": 12}`, `"back_billing.rebill_date": is needed`),
    ("12", `"back_billing": must be an object`),
  ]

  with_tool(() => {
    for (limit, message) in cases {
      file = TestFile { ..low_estimates(), back_billing: limit }
      expect run_command("", input: file.text()) == refusal(message)
    }
  })
}

test "a misplaced customer_at_fault is refused, with its date" with scenarios {
  is_so = each(true, false)
  why = "ends no catch-up bill, so it can't have customer_at_fault"
  for (at, date) in [(3, "2026-01-01"), (0, "2025-01-01")] {
    var file = low_estimates()
    file.readings[at].customer_at_fault = is_so
    expect_result(file.text(), refusal("the reading on {date} {why}"))
  }

  unlimited = TestFile {
    readings: [
      actual("2026-01-01", 0),
      at_fault(is_so, actual("2026-02-01", 600)),
      estimate("2026-03-01", 1300),
    ],
  }

  expect_result(
    unlimited.text(),
    refusal("the reading on 2026-02-01 can't have customer_at_fault without back_billing"),
  )
}
