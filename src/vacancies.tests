import ./helpers { between, vacant }

test "both of a vacancy's days count, and days outside the period don't" {
  away = vacant([
    ("2026-01-20", "2026-02-01"),
    ("2026-02-10", "2026-02-10"),
    ("2026-02-27", "9999-12-31"),
  ])
  expect away.days_in(between("2026-02-01", "2026-03-01")) == 4
  expect away.days_in(between("2026-02-02", "2026-02-10")) == 0
  expect away.days_in(between("2026-01-25", "2026-01-25")) == 0
}
