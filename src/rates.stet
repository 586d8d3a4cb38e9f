// What one set of prices charges for a period.
import ./periods { Period }
import ./shares { Units }

pub type Money = Decimal(2)
pub type Price = Decimal(6) where it >= 0

// An exact cost, with as many places as a Price.
pub type Millionths = i128 where it >= 0

// Units beyond `above` in a calendar month cost `unit_price`.
pub data Tier { above: Units, unit_price: Price }

pub data Rate { daily_charge: Price, unit_price: Price, tiers: Tiers }

pub type Tiers = List<Tier>
  where every at in 1..it.size { it[at - 1].above < it[at].above }, "must be in rising order"

// Every month's length divides this, so a day is a whole number of these slices of its month.
const slices_per_month = 377_580

fn month_slices(period: Period) -> Int {
  period.months().sum(part => part.period.days() * (slices_per_month / part.month_length))
}

// The tier's limit for a period of this length, to the nearest unit.
fn Tier.limit(self, slices: Int) -> i128 {
  (i128(@above) * slices + slices_per_month / 2) / slices_per_month
}

pub fn Rate.cost(self, period: Period, units: Units) -> Millionths {
  slices = month_slices(period)
  var cost = i128(@daily_charge.units) * period.days(), unpriced = i128(units)
  for tier in reverse @tiers {
    in_tier = max(unpriced - tier.limit(slices), 0)
    cost += in_tier * tier.unit_price.units
    unpriced -= in_tier
  }

  cost + unpriced * @unit_price.units
}

pub data TooMuchMoney {}

pub fn round_to_cents(cost: Millionths) -> Money {
  claim if succeeds { result >= 0 and -5000 < result.units * 10_000 - cost <= 5000 }

  Money.units(Int.of((cost + 5000) / 10_000) else fail TooMuchMoney {})
}
