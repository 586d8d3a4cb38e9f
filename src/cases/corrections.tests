// What the command prints when estimates are corrected and nothing is held.
import server/scenarios { CommandResult }
import /src/helpers { actual, charged, estimate, rate, replaced_on }
import /src/main { expect_closing, expect_in_report, expect_result }
import /src/test_files { TestFile }

const quarter: Str = embed "../../examples/quarter.json"
const quarter_report: Str = embed "../../examples/quarter.txt"
const readme: Str = embed "../../README.md"

test "the example in README.md runs as shown" with scenarios {
  expect readme.contains(quarter) and readme.contains(quarter_report)
  expect_result(quarter, CommandResult { stdout: quarter_report })
}

test "a catch-up is spread by season, across a rollover and a change of rate" with scenarios {
  file = TestFile {
    name: "T-1",
    digits: 4,
    weights: [2, 2, 1, 1, 1, 1, 1, 1, 1, 1, 1, 2],
    rates: [
      rate("2020-01-01", 0.10, tiers: [(600, 0.50)]),
      rate("2026-04-16", 0.20, tiers: [(600, 0.60)]),
    ],
    readings: [
      actual("2026-01-01", 9500),
      estimate("2026-02-01", 9600),
      estimate("2026-03-01", 9700),
      estimate("2026-04-01", 9800),
      actual("2026-05-01", 1290),
    ],
  }

  stdout = """
    Account T-1

                                                 Old     Old  Corrected  Corrected  Corrected
    First day   Last day    Reading  Kind      units  charge    reading      units     charge   Change  Notes
    2026-01-01  2026-01-31     9600  estimate    100   10.00        120        620      70.00   +60.00  dial rolled over
    2026-02-01  2026-02-28     9700  estimate    100   10.00        680        560      56.00   +46.00
    2026-03-01  2026-03-31     9800  estimate    100   10.00        990        310      31.00   +21.00
    2026-04-01  2026-04-30     1290  actual     1490  579.50       1290        300      45.00  -534.50  last estimate was 1190 too low
    Rebilled    4 bills                         1790  609.50                  1790     202.00  -407.50

    Credit to the customer: 407.50

    """
  expect_result(file.text(), CommandResult { stdout })
}

test "an estimate that passed zero when the meter didn't is refunded" with scenarios {
  file = TestFile {
    name: "T-2",
    digits: 4,
    readings: [actual("2026-01-01", 9800), estimate("2026-02-01", 100), actual("2026-03-01", 9918)],
  }

  stdout = """
    Account T-2

                                                 Old     Old  Corrected  Corrected  Corrected
    First day   Last day    Reading  Kind      units  charge    reading      units     charge  Change  Notes
    2026-01-01  2026-01-31      100  estimate    300   30.00       9862         62       6.20  -23.80
    2026-02-01  2026-02-28     9918  actual        0    0.00       9918         56       5.60   +5.60  last estimate was 238 too high
    Rebilled    2 bills                          300   30.00                   118      11.80  -18.20

    Credit to the customer: 18.20

    """
  expect_result(file.text(), CommandResult { stdout })
}

test "a corrected bill's notes end with its estimated units" with scenarios {
  (new_initial, ending) =
    each((0, "; 1100 units still estimated"), (1099, "; 1 unit still estimated"), (1100, ""))
  file = TestFile {
    readings: [actual("2026-01-01", 40_000), estimate("2026-02-01", 1100)],
    replacements: [replaced_on("2026-01-11", 40_100, new_initial)],
  }

  expect_in_report(file, "at 40100{ending}\nRebilled")
}

// README.md gives clerks this remedy.
test "an estimate that carried on from a final reading adds nothing once it's reset"
    with scenarios {
  (value, verdict) = each(
    (44_200, "Further charge to the customer: 60.00"),
    (43_500, "Credit to the customer: 10.00"),
  )
  file = TestFile {
    readings: [actual("2026-01-01", 40_000), charged(420, estimate("2026-02-01", value))],
    replacements: [replaced_on("2026-01-11", 44_100, 43_500, confirmed_units: 4100)],
  }

  expect_closing(file, verdict)
}
