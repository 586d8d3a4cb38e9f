// What the command does with `confirmed_units`.
import server/scenarios { CommandResult }
import /src/helpers { actual, confirmed, estimate, replaced_on }
import /src/main { expect_result, refusal }
import /src/test_files { TestFile }

test "a confirmed reading is billed, though it's just behind the last" with scenarios {
  file = TestFile {
    name: "M-2",
    digits: 4,
    readings: [
      actual("2026-01-01", 5000),
      estimate("2026-04-01", 8000),
      confirmed("2026-07-01", 4500, 9500),
    ],
  }

  stdout = """
    Account M-2

                                                 Old     Old  Corrected  Corrected  Corrected
    First day   Last day    Reading  Kind      units  charge    reading      units     charge   Change  Notes
    2026-01-01  2026-03-31     8000  estimate   3000  300.00       9723       4723     472.30  +172.30
    2026-04-01  2026-06-30     4500  actual     6500  650.00       4500       4777     477.70  -172.30  dial rolled over; last estimate was 1723 too low
    Rebilled    2 bills                         9500  950.00                  9500     950.00     0.00

    No adjustment.

    """
  expect_result(file.text(), CommandResult { stdout })
}

test "an old meter's final reading can be confirmed" with scenarios {
  file = TestFile {
    name: "M-4",
    readings: [
      actual("2026-01-01", 40_000),
      estimate("2026-02-01", 40_300),
      estimate("2026-03-01", 190),
    ],
    replacements: [replaced_on("2026-02-11", 44_100, 0, confirmed_units: 4100)],
  }

  stdout = """
    Account M-4

                                                 Old     Old  Corrected  Corrected  Corrected
    First day   Last day    Reading  Kind      units  charge    reading      units     charge   Change  Notes
    2026-01-01  2026-01-31    40300  estimate    300   30.00      43100       3100     310.00  +280.00
    2026-02-01  2026-02-28      190  estimate   3990  399.00        190       1190     119.00  -280.00  last estimate was 2800 too low; meter replaced on 2026-02-11 at 44100; 190 units still estimated
    Rebilled    2 bills                         4290  429.00                  4290     429.00     0.00

    No adjustment.

    """
  expect_result(file.text(), CommandResult { stdout })
}

test "confirmed units can be more than a turn, which the old bill couldn't see" with scenarios {
  file = TestFile {
    name: "M-5",
    digits: 4,
    readings: [
      actual("2026-01-01", 2000),
      estimate("2026-07-01", 3000),
      confirmed("2027-01-01", 6600, 14_600),
    ],
  }

  stdout = """
    Account M-5

                                                 Old     Old  Corrected  Corrected  Corrected
    First day   Last day    Reading  Kind      units  charge    reading      units     charge    Change  Notes
    2026-01-01  2026-06-30     3000  estimate   1000  100.00       9240       7240     724.00   +624.00
    2026-07-01  2026-12-31     6600  actual     3600  360.00       6600       7360     736.00   +376.00  dial rolled over; last estimate was 6240 too low
    Rebilled    2 bills                         4600  460.00                 14600    1460.00  +1000.00

    Further charge to the customer: 1000.00

    """
  expect_result(file.text(), CommandResult { stdout })
}

test "a confirmation doesn't settle an earlier hold, but frees later bills" with scenarios {
  file = TestFile {
    name: "M-6",
    readings: [
      actual("2026-01-01", 1000),
      actual("2026-02-01", 7000),
      confirmed("2026-03-01", 12_000, 5000),
      actual("2026-04-01", 12_300),
    ],
  }

  stdout = """
    Account M-6

                                               Old     Old  Corrected  Corrected  Corrected
    First day   Last day    Reading  Kind    units  charge    reading      units     charge  Change  Notes
    2026-01-01  2026-01-31     7000  actual   6000  600.00          -          -          -       -  HELD
    2026-02-01  2026-02-28    12000  actual   5000  500.00          -          -          -       -  HELD
    2026-03-01  2026-03-31    12300  actual    300   30.00      12300        300      30.00    0.00
    Rebilled    1 bill                         300   30.00                   300      30.00    0.00

    No adjustment.

    Held for a clerk:
    - the reading of 7000 on 2026-02-01 means more than max_daily_units
      (measured from the reading of 1000 on 2026-01-01)
    - the reading of 12000 on 2026-03-01 can't be billed until an earlier hold is settled
      (measured from the reading of 7000 on 2026-02-01)

    """
  expect_result(file.text(), CommandResult { exit_code: 1, stdout })
}

test "a confirmation that's wrong or out of place is refused, with its date" with scenarios {
  (first, guess) = (actual("2026-01-01", 5000), estimate("2026-04-01", 8000))
  last = actual("2026-07-01", 9000)

  wrong = TestFile { digits: 4, readings: [first, guess, confirmed("2026-07-01", 4500, 9400)] }
  between = "from the reading of 5000 on 2026-01-01 to the reading of 4500 on 2026-07-01"
  expect_result(wrong.text(), refusal("confirmed_units doesn't take the dial {between}"))

  // A Reading can't be a confirmed estimate, so this one is written into the text.
  plain = TestFile { digits: 4, readings: [first, guess, last] }
  expect_result(
    plain.text().replace("8000", `8000, "confirmed_units": 3000`),
    refusal("the estimate on 2026-04-01 can't have confirmed_units"),
  )

  on_first = TestFile { digits: 4, readings: [confirmed("2026-01-01", 5000, 0), guess, last] }
  expect_result(
    on_first.text(),
    refusal("the first reading, on 2026-01-01, can't have confirmed_units"),
  )
}
