import ./helpers { between, day, vacant }

test "both of a vacancy's days count, and days outside the period don't" {
  away = vacant([
    ("2026-01-20", "2026-02-01"),
    ("2026-02-10", "2026-02-10"),
    ("2026-02-27", "9999-12-31"),
  ])
  expect away.days_in(between("2026-02-01", "2026-03-01")) == 4
  expect away.days_in(between("2026-02-02", "2026-02-10")) == 0
  expect away.days_in(between("2026-01-25", "2026-01-25")) == 0
}

test "the last occupied day is found behind vacancies that adjoin" {
  away = vacant([("2026-01-10", "2026-01-19"), ("2026-01-20", "2026-01-31")])
  expect away.last_occupied(between("2026-01-01", "2026-02-02")) == day("2026-02-01")
  expect away.last_occupied(between("2026-01-09", "2026-02-01")) == day("2026-01-09")
  expect away.last_occupied(between("2026-01-10", "2026-02-01")) is none
}
