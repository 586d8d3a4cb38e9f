// What the command does with `vacancies`. Their holds are in holds.tests.
import server/scenarios { CommandResult, run_command }
import /src/helpers { actual, charged, estimate, rate, replaced_on }
import /src/main { expect_in_report, expect_result, refusal, with_tool }
import /src/test_files { TestFile, away, limit_of }
import ./write_offs { late_report, low_estimates }

const vacant: Str = embed "../../examples/vacant.json"
const vacant_report: Str = embed "../../examples/vacant.txt"

test "a vacant month gets no units, and still pays its daily charge" with scenarios {
  expect_result(vacant, CommandResult { stdout: vacant_report })
}

test "only a corrected bill's own vacant days are noted" with scenarios {
  file = TestFile {
    name: "V-2",
    weights: [2, 2, 2, 1, 1, 1, 1, 1, 1, 1, 2, 2],
    rates: [rate("2025-01-01", 0.10, tiers: [(200, 0.30)])],
    readings: [
      actual("2026-03-01", 0),
      estimate("2026-04-01", 100),
      actual("2026-05-01", 750),
      estimate("2026-06-01", 850),
    ],
    vacancies: away([
      ("2026-02-10", "2026-03-01"),
      ("2026-04-16", "2026-04-20"),
      ("2026-04-21", "2026-08-31"),
    ]),
  }

  stdout = """
    Account V-2

                                                 Old     Old  Corrected  Corrected  Corrected
    First day   Last day    Reading  Kind      units  charge    reading      units     charge   Change  Notes
    2026-03-01  2026-03-31      100  estimate    100   10.00        600        600     140.00  +130.00  vacant for 1 day
    2026-04-01  2026-04-30      750  actual      650  155.00        750        150      15.00  -140.00  vacant for 15 days; last estimate was 500 too low
    2026-05-01  2026-05-31      850  estimate    100   10.00          -          -          -        -  awaiting a real reading
    Rebilled    2 bills                          750  165.00                   750     155.00   -10.00

    Credit to the customer: 10.00

    """
  expect_result(file.text(), CommandResult { stdout })
}

test "a long vacancy's days are written without commas" with scenarios {
  file = TestFile {
    readings: [actual("2026-01-01", 0), actual("2029-01-01", 0)],
    vacancies: away([("0001-01-01", "9999-12-31")]),
  }

  expect_in_report(file, "  vacant for 1096 days\n")
}

test "vacant days are passed over at a change of rate" with scenarios {
  file = TestFile {
    name: "V-3",
    rates: [rate("2025-01-01", 0.10), rate("2026-04-16", 0.20)],
    readings: [actual("2026-04-01", 0), actual("2026-05-01", 400)],
    vacancies: away([("2026-04-21", "2026-04-30")]),
  }

  stdout = """
    Account V-3

                                               Old     Old  Corrected  Corrected  Corrected
    First day   Last day    Reading  Kind    units  charge    reading      units     charge  Change  Notes
    2026-04-01  2026-04-30      400  actual    400   60.00        400        400      50.00  -10.00  vacant for 10 days
    Rebilled    1 bill                         400   60.00                   400      50.00  -10.00

    Credit to the customer: 10.00

    """
  expect_result(file.text(), CommandResult { stdout })
}

test "vacant days are passed over at a cutoff" with scenarios {
  file = TestFile {
    name: "V-6",
    readings: [
      actual("2026-01-01", 0),
      estimate("2026-03-01", 200),
      charged(0, actual("2026-04-01", 690)),
    ],
    back_billing: limit_of(2, "2026-04-01"),
    vacancies: away([("2026-01-11", "2026-01-31")]),
  }

  stdout = """
    Account V-6

                                                 Old     Old  Corrected  Corrected  Corrected
    First day   Last day    Reading  Kind      units  charge    reading      units     charge  Change  Notes
    2026-01-01  2026-02-28      200  estimate    200   20.00        380        380      38.00  +18.00  vacant for 21 days
    2026-03-01  2026-03-31      690  actual      490    0.00        690        310      31.00  +31.00  last estimate was 180 too low
    Rebilled    2 bills                          690   20.00                   690      69.00  +49.00

    Written off: 4.74 for 2026-01-01 to 2026-01-31
    Further charge to the customer: 44.26

    """
  expect_result(file.text(), CommandResult { stdout })
}

test "a vacancy can span a replacement" with scenarios {
  file = TestFile {
    name: "V-4",
    readings: [
      actual("2026-01-01", 0),
      estimate("2026-02-01", 200),
      estimate("2026-03-01", 100),
      actual("2026-04-01", 800),
    ],
    replacements: [replaced_on("2026-02-15", 400, 0)],
    vacancies: away([("2026-02-10", "2026-02-19")]),
  }

  stdout = """
    Account V-4

                                                 Old     Old  Corrected  Corrected  Corrected
    First day   Last day    Reading  Kind      units  charge    reading      units     charge  Change  Notes
    2026-01-01  2026-01-31      200  estimate    200   20.00        310        310      31.00  +11.00
    2026-02-01  2026-02-28      100  estimate    300   30.00        180        270      27.00   -3.00  vacant for 10 days; last estimate was 110 too low; meter replaced on 2026-02-15 at 400
    2026-03-01  2026-03-31      800  actual      700   70.00        800        620      62.00   -8.00  last estimate was 80 too low
    Rebilled    3 bills                         1200  120.00                  1200     120.00    0.00

    No adjustment.

    """
  expect_result(file.text(), CommandResult { stdout })
}

test "days that weigh nothing get the units before vacant ones do" with scenarios {
  file = TestFile {
    name: "V-5",
    weights: [1, 1, 1, 1, 1, 0, 0, 1, 1, 1, 1, 1],
    readings: [
      actual("2026-06-01", 0),
      estimate("2026-07-01", 50),
      estimate("2026-08-01", 100),
      actual("2026-09-01", 200),
    ],
    vacancies: away([("2026-07-11", "2026-08-31")]),
  }

  stdout = """
    Account V-5

                                                 Old     Old  Corrected  Corrected  Corrected
    First day   Last day    Reading  Kind      units  charge    reading      units     charge  Change  Notes
    2026-06-01  2026-06-30       50  estimate     50    5.00        150        150      15.00  +10.00
    2026-07-01  2026-07-31      100  estimate     50    5.00        200         50       5.00    0.00  vacant for 21 days
    2026-08-01  2026-08-31      200  actual      100   10.00        200          0       0.00  -10.00  vacant for 31 days; last estimate was 100 too low
    Rebilled    3 bills                          200   20.00                   200      20.00    0.00

    No adjustment.

    """
  expect_result(file.text(), CommandResult { stdout })
}

test "if every day is vacant, the units are shared as if none were" with scenarios {
  file = TestFile {
    name: "T-7",
    digits: 4,
    readings: [actual("2026-01-01", 0), estimate("2026-02-01", 300), actual("2026-03-01", 118)],
    vacancies: away([("2025-12-20", "2026-03-10")]),
  }

  stdout = """
    Account T-7

                                                 Old     Old  Corrected  Corrected  Corrected
    First day   Last day    Reading  Kind      units  charge    reading      units     charge  Change  Notes
    2026-01-01  2026-01-31      300  estimate    300   30.00         62         62       6.20  -23.80  vacant for 31 days
    2026-02-01  2026-02-28      118  actual        0    0.00        118         56       5.60   +5.60  vacant for 28 days; last estimate was 238 too high
    Rebilled    2 bills                          300   30.00                   118      11.80  -18.20

    Credit to the customer: 18.20

    """
  expect_result(file.text(), CommandResult { stdout })
}

test "vacancies that are empty or null count as left out" with scenarios {
  file = TestFile { ..low_estimates(), vacancies: each("[]", "null") }
  expect_result(file.text(), CommandResult { stdout: late_report })
}

test "wrong vacancies are refused, and the field is named" with scenarios {
  early = ("2026-02-01", "2026-02-10")
  too_soon = "doesn't start after the one before it ends"
  unreal = "isn't a calendar date (YYYY-MM-DD)"
  cases: List<(Text, Text)> = [
    (
      away([early, ("2026-02-10", "2026-02-20")]),
      "in vacancies, the one from 2026-02-10 {too_soon}",
    ),
    (
      away([early, ("1999-01-01", "1999-01-02")]),
      "in vacancies, the one from 1999-01-01 {too_soon}",
    ),
    (
      away([("2026-02-02", "2026-02-01")]),
      "in vacancies, the one from 2026-02-02 ends before it starts",
    ),
    (away([("2026-02-01", "2026-02-29")]), "in vacancies, \"2026-02-29\" {unreal}"),
    (away([("20260201", "2026-02-28")]), "in vacancies, \"20260201\" {unreal}"),
    (`[{"first_day": "2026-02-01"}]`, `"vacancies[0].last_day": is needed`),
    (`[{"last_day": "2026-02-01"}]`, `"vacancies[0].first_day": is needed`),
    (`[{"first_day": "2026-02-01", "last_day": null}]`, `"vacancies[0].last_day": is null`),
    (
      `[{"first_day": "2026-02-01", "last_day": "2026-02-01", "why": 1}]`,
      `"vacancies[0]": line 3: the name at column 71 isn't allowed here`,
    ),
    ("[null]", `"vacancies[0]": is null`),
    (`{"first_day": "2026-02-01", "last_day": "2026-02-10"}`, `"vacancies": must be a list`),
  ]

  with_tool(() => {
    for (value, message) in cases {
      file = TestFile { ..low_estimates(), vacancies: value }
      expect run_command("", input: file.text()) == refusal(message)
    }
  })
}
