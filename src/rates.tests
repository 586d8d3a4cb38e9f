import ./helpers { between }

const tiered = Rate {
  daily_charge: 0,
  unit_price: 0.10,
  tiers: [Tier { above: 300, unit_price: 0.20 }, Tier { above: 600, unit_price: 0.50 }],
}

fn charge(rate: Rate, start: Str, end: Str, units: Units) -> Money {
  round_to_cents(rate.cost(between(start, end), units))
}

test "each unit costs the price of its own tier" {
  cases: List<(Units, Money)> = [(0, 0), (300, 30), (301, 30.20), (600, 90), (601, 90.50)]
  for (units, expected) in cases {
    expect charge(tiered, "2026-02-01", "2026-03-01", units) == expected
  }
}

test "a quarter has three months of each tier" {
  expect charge(tiered, "2026-01-01", "2026-04-01", 901) == 90.20
}

test "part of a month has its share of each tier" {
  expect charge(tiered, "2026-02-01", "2026-02-15", 151) == 15.20

  // 14 days of a leap February allow 144.8 units, which rounds to 145.
  expect charge(tiered, "2024-02-01", "2024-02-15", 146) == 14.70
}

test "the daily charge is due with no usage" {
  expect charge(Rate { ..tiered, daily_charge: 0.25 }, "2026-01-01", "2026-02-01", 0) == 7.75
}

test "a unit's average price leaves out the daily charge, and is rounded down" {
  (rate, february) = (Rate { ..tiered, daily_charge: 0.25 }, between("2026-02-01", "2026-03-01"))
  expect rate.average_price(february, 900) == 0.266666
  expect rate.average_price(february, 0) == 0.10
}

test "a day is a whole number of slices" { expect slices_per_month % each(28..=31) == 0 }

expect round_to_cents(4999) == 0
expect round_to_cents(5000) == 0.01
expect round_to_cents(i128(Int.max_value()) * 10_001) fails TooMuchMoney {}
