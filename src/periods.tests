// These tests call the real Python, except where they set its next answer.
import ./helpers { between, day }

test "dates that exist are read" {
  date = each("1970-01-01", "2024-02-29", "2000-02-29", "0001-01-01", "9999-12-31")
  expect read_day(date) == day(date)
}

test "dates that don't exist are refused" {
  date = each("2026-02-29", "2100-02-29", "2026-04-31", "2026-13-01", "2026-01-00", "0000-01-01")
  expect read_day(date) fails NoSuchDate { .. }
}

test "other ways of writing a date are refused" {
  date =
    each("", "20260105", "2026-W02-1", "2026-1-5", "2026-01-05\n", "2026-01-05\0", "２０２６-01-05")
  expect read_day(date) fails NoSuchDate { .. }
}

test "a period is divided at the end of each month" {
  parts = between("2023-12-20", "2024-03-02").months()
  expect parts.map(part => (part.month, part.period.days(), part.month_length))
    == [(12, 12, 31), (1, 31, 31), (2, 29, 29), (3, 1, 31)]
}

test "a period with no days has no months" {
  expect between("2026-05-05", "2026-05-05").months().is_empty()
}

test "the calendar's last month can be divided" {
  expect between("9999-12-01", "9999-12-31").months().size == 1
}

test "a wrong day from Python is refused" {
  Calendar.day_number.answer_next(day("2026-01-06"))
  expect read_day("2026-01-05") fails WrongAnswer {}
}

test "a wrong division from Python is refused" {
  whole = between("2026-01-20", "2026-02-10")
  january = MonthPart { period: between("2026-01-20", "2026-02-01"), month: 1, month_length: 31 }
  february = MonthPart { period: between("2026-02-01", "2026-02-10"), month: 2, month_length: 28 }
  answers: List<List<MonthPart>> = [
    [january],
    [february],
    [january, january, february],
    [MonthPart { ..january, period: whole }],
    [january, MonthPart { ..february, month: 3 }],
    [january, MonthPart { ..february, month_length: 29 }],
  ]

  for answer in answers {
    Calendar.divide_by_month.answer_next(answer)
    expect whole.months() fails WrongAnswer {}
  }
}
