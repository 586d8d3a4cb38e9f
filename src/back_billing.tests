import ./helpers { day }

test "a cutoff is the same day of an earlier month, or that month's last day" {
  (date, months, expected) = each(
    ("2026-07-20", 12, "2025-07-20"),
    ("2026-01-01", 1, "2025-12-01"),
    ("2024-03-31", 1, "2024-02-29"),
    ("2025-03-29", 1, "2025-02-28"),
    ("2024-02-29", 120, "2014-02-28"),
    ("2026-04-30", 1, "2026-03-30"),
    ("9999-12-31", 1, "9999-11-30"),
  )
  expect BackBilling { months, rebill_day: day(date) }.cutoff(day(date)) == day(expected)
}

test "no day comes before a cutoff that's off the calendar" {
  limit = BackBilling { months: 120, rebill_day: day("0009-12-31") }
  expect limit.cutoff(limit.rebill_day) == day("0000-01-01")
}
