// What the command holds for a clerk: real readings, then estimates, then usage during a vacancy.
import server/scenarios { CommandResult, run_command }
import /src/helpers { actual, charged, confirmed, estimate, rate, replaced_on }
import /src/main { expect_closing, expect_result, with_tool }
import /src/test_files { TestFile, away }

const misread: Str = embed "../../examples/misread.json"
const misread_report: Str = embed "../../examples/misread.txt"

test "a held reading is listed, and the exit code is 1" with scenarios {
  with_tool(() => {
    expect run_command("", input: misread) == CommandResult { exit_code: 1, stdout: misread_report }
  })
}

test "a small step back past zero is held" with scenarios {
  file = TestFile {
    name: "M-1",
    digits: 4,
    readings: [
      actual("2026-01-01", 3),
      estimate("2026-04-01", 303),
      charged(0, actual("2026-07-01", 9998)),
    ],
  }

  stdout = """
    Account M-1

                                                 Old     Old  Corrected  Corrected  Corrected
    First day   Last day    Reading  Kind      units  charge    reading      units     charge  Change  Notes
    2026-01-01  2026-03-31      303  estimate    300   30.00          -          -          -       -  HELD
    2026-04-01  2026-06-30     9998  actual     9695    0.00          -          -          -       -  HELD
    Rebilled    0 bills                            0    0.00                     0       0.00    0.00

    No adjustment.

    Held for a clerk:
    - the reading of 9998 on 2026-07-01 could be a small step back past zero
      (measured from the reading of 3 on 2026-01-01)

    """
  expect_result(file.text(), CommandResult { exit_code: 1, stdout })
}

test "a reading that could hide a whole turn is held" with scenarios {
  file = TestFile {
    name: "T-3",
    digits: 4,
    readings: [actual("2026-01-01", 0), estimate("2026-04-01", 300), actual("2026-07-01", 860)],
  }

  stdout = """
    Account T-3

                                                 Old     Old  Corrected  Corrected  Corrected
    First day   Last day    Reading  Kind      units  charge    reading      units     charge  Change  Notes
    2026-01-01  2026-03-31      300  estimate    300   30.00          -          -          -       -  HELD
    2026-04-01  2026-06-30      860  actual      560   56.00          -          -          -       -  HELD
    Rebilled    0 bills                            0    0.00                     0       0.00    0.00

    No adjustment.

    Held for a clerk:
    - the reading of 860 on 2026-07-01 could hide a whole turn of the dial
      (measured from the reading of 0 on 2026-01-01)

    """
  expect_result(file.text(), CommandResult { exit_code: 1, stdout })
}

test "no bill is corrected from a second misreading that fits the first" with scenarios {
  file = TestFile {
    name: "F-8",
    digits: 4,
    readings: [
      actual("2026-01-01", 5000),
      actual("2026-02-01", 4000),
      actual("2026-03-01", 4300),
      charged(30, actual("2026-04-01", 5900)),
      actual("2026-05-01", 6200),
    ],
  }

  stdout = """
    Account F-8

                                               Old     Old  Corrected  Corrected  Corrected
    First day   Last day    Reading  Kind    units  charge    reading      units     charge  Change  Notes
    2026-01-01  2026-01-31     4000  actual      0    0.00          -          -          -       -  HELD
    2026-02-01  2026-02-28     4300  actual    300   30.00          -          -          -       -  HELD
    2026-03-01  2026-03-31     5900  actual   1600   30.00          -          -          -       -  HELD
    2026-04-01  2026-04-30     6200  actual    300   30.00       6200        300      30.00    0.00
    Rebilled    1 bill                         300   30.00                   300      30.00    0.00

    No adjustment.

    Held for a clerk:
    - the reading of 4000 on 2026-02-01 is lower than a rollover can explain
      (measured from the reading of 5000 on 2026-01-01)
    - the reading of 4300 on 2026-03-01 can't be billed until an earlier hold is settled
      (measured from the reading of 4000 on 2026-02-01)
    - the reading of 5900 on 2026-04-01 can't be billed until an earlier hold is settled
      (measured from the reading of 4300 on 2026-03-01)

    """
  expect_result(file.text(), CommandResult { exit_code: 1, stdout })
}

test "an estimate that's too far off is held, and its reason says why it matters" with scenarios {
  file = TestFile {
    name: "T-4",
    digits: 4,
    readings: [
      actual("2026-01-01", 4000),
      estimate("2026-02-01", 5861),
      actual("2026-03-01", 4590),
      charged(30, estimate("2026-04-01", 1261)),
    ],
    replacements: [replaced_on("2026-03-11", 4690, 0, new_digits: 4)],
  }

  stdout = """
    Account T-4

                                                 Old     Old  Corrected  Corrected  Corrected
    First day   Last day    Reading  Kind      units  charge    reading      units     charge  Change  Notes
    2026-01-01  2026-01-31     5861  estimate   1861  186.10          -          -          -       -  HELD
    2026-02-01  2026-02-28     4590  actual        0    0.00          -          -          -       -  HELD
    2026-03-01  2026-03-31     1261  estimate   1361   30.00          -          -          -       -  HELD
    Rebilled    0 bills                            0    0.00                     0       0.00    0.00

    No adjustment.

    Held for a clerk:
    - the estimate of 5861 on 2026-02-01 is too far off to work out the old charges from
      (measured from the reading of 4000 on 2026-01-01)
    - the estimate of 1261 on 2026-04-01 is too far off to bill the new meter from
      (measured from the new meter's initial reading of 0 on 2026-03-11)

    """
  expect_result(file.text(), CommandResult { exit_code: 1, stdout })
}

test "an estimate that steps back past zero is held, and billed no units" with scenarios {
  file = TestFile {
    name: "F-1",
    digits: 4,
    readings: [actual("2026-01-01", 3), estimate("2026-07-01", 9998), actual("2026-08-01", 2800)],
  }

  stdout = """
    Account F-1

                                                 Old     Old  Corrected  Corrected  Corrected
    First day   Last day    Reading  Kind      units  charge    reading      units     charge  Change  Notes
    2026-01-01  2026-06-30     9998  estimate      0    0.00          -          -          -       -  HELD
    2026-07-01  2026-07-31     2800  actual     2802  280.20          -          -          -       -  HELD
    Rebilled    0 bills                            0    0.00                     0       0.00    0.00

    No adjustment.

    Held for a clerk:
    - the estimate of 9998 on 2026-07-01 could be a step back
      (measured from the reading of 3 on 2026-01-01)

    """
  expect_result(file.text(), CommandResult { exit_code: 1, stdout })
}

test "a step back is held unless its bills give charged, and half a turn isn't one" with scenarios {
  file = TestFile {
    name: "F-2",
    digits: 4,
    readings: [
      actual("2026-01-01", 3),
      charged(0, estimate("2026-07-01", 9998)),
      charged(280.20, actual("2026-08-01", 2800)),
      estimate("2026-11-01", 7800),
      actual("2026-12-01", 8000),
      estimate("2027-01-01", 8300),
      estimate("2027-02-01", 8200),
      actual("2027-03-01", 8900),
    ],
  }

  stdout = """
    Account F-2

                                                 Old     Old  Corrected  Corrected  Corrected
    First day   Last day    Reading  Kind      units  charge    reading      units     charge   Change  Notes
    2026-01-01  2026-06-30     9998  estimate      0    0.00       2391       2388     238.80  +238.80
    2026-07-01  2026-07-31     2800  actual     2802  280.20       2800        409      40.90  -239.30  last estimate was 2393 too low
    2026-08-01  2026-10-31     7800  estimate   5000  500.00       6721       3921     392.10  -107.90
    2026-11-01  2026-11-30     8000  actual      200   20.00       8000       1279     127.90  +107.90  last estimate was 1079 too high
    2026-12-01  2026-12-31     8300  estimate    300   30.00          -          -          -        -  HELD
    2027-01-01  2027-01-31     8200  estimate      0    0.00          -          -          -        -  HELD
    2027-02-01  2027-02-28     8900  actual      700   70.00          -          -          -        -  HELD
    Rebilled    4 bills                         8002  800.20                  7997     799.70    -0.50

    Credit to the customer: 0.50

    Held for a clerk:
    - the estimate of 8200 on 2027-02-01 could be a step back
      (measured from the estimate of 8300 on 2027-01-01)

    """
  expect_result(file.text(), CommandResult { exit_code: 1, stdout })
}

// README.md gives clerks this remedy.
test "an estimate of nearly a turn is held until its bills give charged" with scenarios {
  var file = TestFile {
    digits: 4,
    readings: [
      actual("2026-01-01", 5000),
      estimate("2026-06-01", 4500),
      confirmed("2026-07-01", 4600, 9600),
    ],
  }

  held = """
    Held for a clerk:
    - the estimate of 4500 on 2026-06-01 could be a step back
      (measured from the reading of 5000 on 2026-01-01)
    """
  expect_closing(file, held)
  file.readings[1].charged = 950
  expect_closing(file, held)
  file.readings[2].charged = 10
  expect_closing(file, "No adjustment.")
}

test "a new meter's first estimate that steps back is held, even with charged" with scenarios {
  file = TestFile {
    name: "F-3",
    readings: [actual("2026-01-01", 40_000), charged(10, estimate("2026-07-01", 9998))],
    replacements: [replaced_on("2026-01-10", 40_100, 3, new_digits: 4)],
  }

  stdout = """
    Account F-3

                                                 Old     Old  Corrected  Corrected  Corrected
    First day   Last day    Reading  Kind      units  charge    reading      units     charge  Change  Notes
    2026-01-01  2026-06-30     9998  estimate     95   10.00          -          -          -       -  HELD
    Rebilled    0 bills                            0    0.00                     0       0.00    0.00

    No adjustment.

    Held for a clerk:
    - the estimate of 9998 on 2026-07-01 could be a step back
      (measured from the new meter's initial reading of 3 on 2026-01-10)

    """
  expect_result(file.text(), CommandResult { exit_code: 1, stdout })
}

test "an estimate that could be of the old meter is held" with scenarios {
  file = TestFile {
    name: "M-3",
    readings: [actual("2026-01-01", 800), charged(30, estimate("2026-02-01", 1100))],
    replacements: [replaced_on("2026-01-11", 900, 0)],
  }

  stdout = """
    Account M-3

                                                 Old     Old  Corrected  Corrected  Corrected
    First day   Last day    Reading  Kind      units  charge    reading      units     charge  Change  Notes
    2026-01-01  2026-01-31     1100  estimate   1200   30.00          -          -          -       -  HELD
    Rebilled    0 bills                            0    0.00                     0       0.00    0.00

    No adjustment.

    Held for a clerk:
    - the estimate of 1100 on 2026-02-01 could be an estimate of the old meter
      (measured from the reading of 800 on 2026-01-01)

    """
  expect_result(file.text(), CommandResult { exit_code: 1, stdout })
}

test "an estimate that could be of the old meter stays held once the new one is read"
    with scenarios {
  file = TestFile {
    name: "F-7",
    digits: 4,
    readings: [actual("2026-01-01", 800), estimate("2026-02-01", 1100), actual("2026-03-01", 490)],
    replacements: [replaced_on("2026-01-11", 900, 0, new_digits: 4)],
  }

  stdout = """
    Account F-7

                                                 Old     Old  Corrected  Corrected  Corrected
    First day   Last day    Reading  Kind      units  charge    reading      units     charge  Change  Notes
    2026-01-01  2026-01-31     1100  estimate   1200  120.00          -          -          -       -  HELD
    2026-02-01  2026-02-28      490  actual        0    0.00          -          -          -       -  HELD
    Rebilled    0 bills                            0    0.00                     0       0.00    0.00

    No adjustment.

    Held for a clerk:
    - the estimate of 1100 on 2026-02-01 could be an estimate of the old meter
      (measured from the reading of 800 on 2026-01-01)

    """
  expect_result(file.text(), CommandResult { exit_code: 1, stdout })
}

test "once the new meter is read, charged releases an estimate of the old one" with scenarios {
  file = TestFile {
    name: "T-6",
    digits: 4,
    readings: [
      actual("2026-01-01", 800),
      charged(30, estimate("2026-02-01", 1100)),
      charged(0, actual("2026-03-01", 490)),
    ],
    replacements: [replaced_on("2026-01-11", 900, 0, new_digits: 4)],
  }

  stdout = """
    Account T-6

                                                 Old     Old  Corrected  Corrected  Corrected
    First day   Last day    Reading  Kind      units  charge    reading      units     charge  Change  Notes
    2026-01-01  2026-01-31     1100  estimate   1200   30.00        210        310      31.00   +1.00  meter replaced on 2026-01-11 at 900
    2026-02-01  2026-02-28      490  actual        0    0.00        490        280      28.00  +28.00  last estimate was 890 too high
    Rebilled    2 bills                         1200   30.00                   590      59.00  +29.00

    Further charge to the customer: 29.00

    """
  expect_result(file.text(), CommandResult { stdout })
}

test "vacant days count towards min_daily_units, and a held bill has no note" with scenarios {
  file = TestFile {
    name: "V-7",
    min_daily: 15,
    readings: [
      actual("2026-01-01", 0),
      estimate("2026-02-01", 300),
      estimate("2026-03-01", 600),
      actual("2026-04-01", 1240),
    ],
    vacancies: away([("2026-02-01", "2026-02-28")]),
  }

  stdout = """
    Account V-7

                                                 Old     Old  Corrected  Corrected  Corrected
    First day   Last day    Reading  Kind      units  charge    reading      units     charge  Change  Notes
    2026-01-01  2026-01-31      300  estimate    300   30.00          -          -          -       -  HELD
    2026-02-01  2026-02-28      600  estimate    300   30.00          -          -          -       -  HELD
    2026-03-01  2026-03-31     1240  actual      640   64.00          -          -          -       -  HELD
    Rebilled    0 bills                            0    0.00                     0       0.00    0.00

    No adjustment.

    Held for a clerk:
    - the reading of 1240 on 2026-04-01 means less than min_daily_units
      (measured from the reading of 0 on 2026-01-01)

    """
  expect_result(file.text(), CommandResult { exit_code: 1, stdout })
}

test "units that a vacancy would pile on the other days are held, and later bills are free"
    with scenarios {
  file = TestFile {
    name: "F-4",
    max_daily: 30,
    rates: [rate("2020-01-01", 0.10, tiers: [(300, 0.30)])],
    readings: [
      actual("2025-01-01", 0),
      estimate("2025-02-01", 100),
      estimate("2025-03-01", 200),
      estimate("2025-04-01", 300),
      estimate("2025-05-01", 400),
      estimate("2025-06-01", 500),
      estimate("2025-07-01", 600),
      estimate("2025-08-01", 700),
      estimate("2025-09-01", 800),
      estimate("2025-10-01", 900),
      estimate("2025-11-01", 1000),
      estimate("2025-12-01", 1100),
      actual("2026-01-01", 1281),
      actual("2026-02-01", 1560),
    ],
    vacancies: away([("2025-01-01", "2025-11-30")]),
  }

  stdout = """
    Account F-4

                                                 Old     Old  Corrected  Corrected  Corrected
    First day   Last day    Reading  Kind      units  charge    reading      units     charge  Change  Notes
    2025-01-01  2025-01-31      100  estimate    100   10.00          -          -          -       -  HELD
    2025-02-01  2025-02-28      200  estimate    100   10.00          -          -          -       -  HELD
    2025-03-01  2025-03-31      300  estimate    100   10.00          -          -          -       -  HELD
    2025-04-01  2025-04-30      400  estimate    100   10.00          -          -          -       -  HELD
    2025-05-01  2025-05-31      500  estimate    100   10.00          -          -          -       -  HELD
    2025-06-01  2025-06-30      600  estimate    100   10.00          -          -          -       -  HELD
    2025-07-01  2025-07-31      700  estimate    100   10.00          -          -          -       -  HELD
    2025-08-01  2025-08-31      800  estimate    100   10.00          -          -          -       -  HELD
    2025-09-01  2025-09-30      900  estimate    100   10.00          -          -          -       -  HELD
    2025-10-01  2025-10-31     1000  estimate    100   10.00          -          -          -       -  HELD
    2025-11-01  2025-11-30     1100  estimate    100   10.00          -          -          -       -  HELD
    2025-12-01  2025-12-31     1281  actual      181   18.10          -          -          -       -  HELD
    2026-01-01  2026-01-31     1560  actual      279   27.90       1560        279      27.90    0.00
    Rebilled    1 bill                           279   27.90                   279      27.90    0.00

    No adjustment.

    Held for a clerk:
    - the reading of 1281 on 2026-01-01 means too much for the occupied days
      (measured from the reading of 0 on 2025-01-01)

    """
  expect_result(file.text(), CommandResult { exit_code: 1, stdout })
}

test "the occupied days may take max_daily_units each, or more if that's confirmed" with scenarios {
  file = TestFile {
    name: "F-5",
    digits: 4,
    readings: [
      actual("2026-01-01", 0),
      estimate("2026-02-01", 300),
      actual("2026-03-01", 600),
      estimate("2026-04-01", 900),
      confirmed("2026-05-01", 1201, 601),
      estimate("2026-06-01", 1501),
      actual("2026-07-01", 1802),
    ],
    vacancies: away([
      ("2026-01-01", "2026-02-18"),
      ("2026-03-01", "2026-04-20"),
      ("2026-05-01", "2026-06-20"),
    ]),
  }

  stdout = """
    Account F-5

                                                 Old     Old  Corrected  Corrected  Corrected
    First day   Last day    Reading  Kind      units  charge    reading      units     charge  Change  Notes
    2026-01-01  2026-01-31      300  estimate    300   30.00          0          0       0.00  -30.00  vacant for 31 days
    2026-02-01  2026-02-28      600  actual      300   30.00        600        600      60.00  +30.00  vacant for 18 days; last estimate was 300 too high
    2026-03-01  2026-03-31      900  estimate    300   30.00        600          0       0.00  -30.00  vacant for 31 days
    2026-04-01  2026-04-30     1201  actual      301   30.10       1201        601      60.10  +30.00  vacant for 20 days; last estimate was 300 too high
    2026-05-01  2026-05-31     1501  estimate    300   30.00          -          -          -       -  HELD
    2026-06-01  2026-06-30     1802  actual      301   30.10          -          -          -       -  HELD
    Rebilled    4 bills                         1201  120.10                  1201     120.10    0.00

    No adjustment.

    Held for a clerk:
    - the reading of 1802 on 2026-07-01 means too much for the occupied days
      (measured from the reading of 1201 on 2026-05-01)

    """
  expect_result(file.text(), CommandResult { exit_code: 1, stdout })
}

test "precautions don't hide one another, and an unread meter's estimate keeps its reason"
    with scenarios {
  file = TestFile {
    name: "T-5",
    digits: 4,
    readings: [
      actual("2026-01-01", 0),
      estimate("2026-01-21", 90),
      actual("2026-02-01", 161),
      actual("2026-03-01", 800),
      estimate("2026-09-01", 6000),
    ],
    replacements: [
      replaced_on("2026-01-21", 61, 100, new_digits: 4),
      replaced_on("2026-03-11", 900, 0, new_digits: 4),
    ],
    vacancies: away([("2026-01-02", "2026-01-30")]),
  }

  stdout = """
    Account T-5

                                                 Old     Old  Corrected  Corrected  Corrected
    First day   Last day    Reading  Kind      units  charge    reading      units     charge  Change  Notes
    2026-01-01  2026-01-20       90  estimate     51    5.10          -          -          -       -  HELD
    2026-01-21  2026-01-31      161  actual       71    7.10          -          -          -       -  HELD
    2026-02-01  2026-02-28      800  actual      639   63.90        800        639      63.90    0.00
    2026-03-01  2026-08-31     6000  estimate   6100  610.00          -          -          -       -  HELD
    Rebilled    1 bill                           639   63.90                   639      63.90    0.00

    No adjustment.

    Held for a clerk:
    - the old meter's final reading of 61 on 2026-01-21 means too much for the occupied days
      (measured from the reading of 0 on 2026-01-01)
    - the estimate of 90 on 2026-01-21 could be a step back
      (measured from the new meter's initial reading of 100 on 2026-01-21)
    - the reading of 161 on 2026-02-01 means too much for the occupied days
      (measured from the new meter's initial reading of 100 on 2026-01-21)
    - the estimate of 6000 on 2026-09-01 could be an estimate of the old meter
      (measured from the reading of 800 on 2026-03-01)

    """
  expect_result(file.text(), CommandResult { exit_code: 1, stdout })
}
