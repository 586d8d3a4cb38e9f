import ./helpers { day, winter_with }

test "every part of the file is read" {
  parsed = Account.parse(helpers.winter)
  expect parsed.name == "A-1042" and parsed.limits == Limits { min_daily: 0, max_daily: 60 }
  expect parsed.weights[0] == 1.5
  expect parsed.prices.dated[1].from == day("2026-01-15")
  expect parsed.prices.dated[1].rate.tiers[0].unit_price == 0.36
  expect parsed.runs[1].stretches.map(stretch => stretch.dial.turn) == [100_000, 1_000_000]
  expect parsed.runs[1].stretches[0].readings[1].charged == 129.80
}

test "a field that's unknown or out of range is refused" {
  (good, bad) = each(
    (`"replacements"`, `"replacement"`),
    (`"meter_digits": 5`, `"meter_digits": 13`),
    (`"meter_digits": 5`, `"meter_digits": 5, "min_daily_units": 61`),
    (`"estimate"`, `"removed"`),
    (`"rates"`, `"back_billing": {"months": 1, "rebill_date": "2026-05-01", "days": 1}, "rates"`),
    (`"value": 600`, `"value": 600, "customer_at_fault": 1`),
    (`"old_final": 1250`, `"old_final": 1250, "customer_at_fault": true`),
    (`"value": 600`, `"value": 600, "confirmed_units": -98000`),
    (`"value": 600`, `"value": 600, "confirmed_units": 2000.5`),
    (`"value": 600`, `"value": 98601, "confirmed_units": 1000000000001`),
    (`"old_final": 1250`, `"old_final": 601, "confirmed_units": 1000000000001`),
    ("98850", "-1"),
    ("98850", "98850.5"),
    ("[1.5, ", "["),
    ("[1.5, ", "[-1, "),
    ("0.12", "-0.12"),
    ("0.12", "0.1234567"),
    (`0.36 }`, `0.36 }, { "above": 600, "unit_price": 1 }`),
  )
  expect Account.parse(winter_with(good, bad)) fails json.Error { .. }
}

test "the dates of readings, replacements and rates are all validated" {
  source = winter_with(each("2026-03-01", "2026-03-16", "2026-01-15"), "2026-02-29")
  expect Account.parse(source) fails periods.NoSuchDate { date: "2026-02-29" }
}

test "the least daily use is read, and the seasons are equal if they're left out" {
  weights = `"seasonal_weights": [1.5, 1.4, 1.2, 1, 0.8, 0.7, 0.7, 0.7, 0.8, 1, 1.2, 1.4]`
  parsed = Account.parse(winter_with(weights, `"min_daily_units": 7`))
  expect parsed.limits.min_daily == 7 and parsed.weights == helpers.even_weights
}

test "rates that tie or are out of order are refused" {
  source = winter_with("2025-01-01", each("2026-01-15", "2026-01-16"))
  expect Account.parse(source) fails RateOutOfOrder { from: "2026-01-15" }
}

test "a back-billing limit is read, and the rebill may go out on the day of the last reading" {
  months = each(1, 120)
  limit = "\"back_billing\": \{\"months\": {months}, \"rebill_date\": \"2026-05-01\"}"
  expect Account.parse(winter_with(`"rates"`, "{limit}, \"rates\"")).back_billing
    == BackBilling { months, rebill_day: day("2026-05-01") }
  expect Account.parse(helpers.winter).back_billing is none
}

test "vacancies are read, and may last a day, adjoin or reach the end of the calendar" {
  entries = """
    \{"first_day": "2026-02-01", "last_day": "2026-02-01"},
    \{"first_day": "2026-02-02", "last_day": "9999-12-31"}
    """
  expect Account.parse(winter_with(`"rates"`, "\"vacancies\": [{entries}], \"rates\"")).vacant
    == helpers.vacant([("2026-02-01", "2026-02-01"), ("2026-02-02", "9999-12-31")])
}
