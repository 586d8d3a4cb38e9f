import ./helpers { between, day, even_weights, never_vacant }
import ./profiles { SeasonalWeights }
import ./rates { Price, Tier }

fn rate_from(date: Str, daily_charge: Price, unit_price: Price) -> DatedRate {
  tiers: List<Tier> = [Tier { above: 300, unit_price: 1 }]
  DatedRate { from: day(date), rate: Rate { daily_charge, unit_price, tiers } }
}

fn rising() -> Tariff {
  Tariff {
    dated: [
      rate_from("2026-01-01", 0, 0.10),
      rate_from("2026-04-11", 0.50, 0.20),
      rate_from("2026-06-01", 0, 0.30),
    ],
  }
}

fn Tariff.charge_for(self, period: Period, units: Units, weights: SeasonalWeights) -> Money {
  @charge(period, [Portion { period, units }], never_vacant(weights))
}

test "a new rate starts on its own day" {
  expect rising().charge_for(between("2026-04-10", "2026-04-11"), 1, even_weights) == 0.10
  expect rising().charge_for(between("2026-04-11", "2026-04-12"), 1, even_weights) == 0.70
  expect rising().charge_for(between("9999-12-30", "9999-12-31"), 1, even_weights) == 0.30
}

test "a change of rate divides the units, the tiers and the daily charge" {
  // 100 × 0.10 + 10 × 1, and then 200 × 0.20 + 20 × 1 + 20 days × 0.50.
  expect rising().charge_for(between("2026-04-01", "2026-05-01"), 330, even_weights) == 90
}

test "the seasons decide how many units fall under each rate" {
  hot_june: SeasonalWeights = [1, 1, 1, 1, 1, 3, 1, 1, 1, 1, 1, 1]

  // 2 × 0.20 + 0.50 on the last of May, and 6 × 0.30 on the first of June.
  expect rising().charge_for(between("2026-05-31", "2026-06-02"), 8, hot_june) == 2.70
}

test "a bill is rounded once, and not for each rate" {
  tiny = Tariff { dated: [rate_from("2026-01-01", 0.004, 0), rate_from("2026-01-02", 0.004, 0)] }
  expect tiny.charge_for(between("2026-01-01", "2026-01-03"), 0, even_weights) == 0.01
}

test "a day before the first rate isn't priced" {
  period = between("2025-12-31", "2026-01-31")
  expect rising().charge_for(period, 1, even_weights) fails NoRate { .. }
  expect Tariff { dated: [] }.charge_for(period, 1, even_weights) fails NoRate { .. }
}
