// What the command prints when estimates are corrected and nothing is held.
import server/scenarios
import /src/helpers { actual, charged, estimate, replaced_on }
import /src/main { expect_closing, expect_in_report }
import /src/test_files { TestFile }

test "a corrected bill's notes end with its estimated units" with scenarios {
  (new_initial, ending) =
    each((0, "; 1100 units still estimated"), (1099, "; 1 unit still estimated"), (1100, ""))
  file = TestFile {
    readings: [actual("2026-01-01", 40_000), estimate("2026-02-01", 1100)],
    replacements: [replaced_on("2026-01-11", 40_100, new_initial)],
  }

  expect_in_report(file, "at 40100{ending}\nRebilled")
}

// README.md gives clerks this remedy.
test "an estimate that carried on from a final reading adds nothing once it's reset"
    with scenarios {
  (value, verdict) = each(
    (44_200, "Further charge to the customer: 60.00"),
    (43_500, "Credit to the customer: 10.00"),
  )
  file = TestFile {
    readings: [actual("2026-01-01", 40_000), charged(420, estimate("2026-02-01", value))],
    replacements: [replaced_on("2026-01-11", 44_100, 43_500, confirmed_units: 4100)],
  }

  expect_closing(file, verdict)
}
