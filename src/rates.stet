// What one set of prices charges for a period.
import ./periods { Period }
import ./shares { Units }

pub type Money = Decimal(2)
pub type Price = Decimal(6) where it >= 0

// An exact cost, with as many places as a Price.
pub type Millionths = i128 where it >= 0

// Units beyond `above` in a calendar month cost `unit_price`.
pub data Tier { above: Units, unit_price: Price }

pub data Rate { daily_charge: Price, unit_price: Price, tiers: Tiers }

pub type Tiers = List<Tier>
  where every at in 1..it.size { it[at - 1].above < it[at].above }, "must be in rising order"

// Every month's length divides this, so a day is a whole number of these slices of its month.
const slices_per_month = 377_580

spec fn slices_between(start: Int, end: Int) -> Int {
  range_list(start, end).sum(day => slices_per_month / periods.month_length_on(day))
}

// The price of one more unit after `earlier` units, which is that of the highest tier they've
// reached.
spec fn Rate.price_after(self, earlier: Int, slices: Int) -> Int {
  tier = @tiers.last_where(tier => tier.is_reached(earlier, slices))
  if tier is some(reached) { reached.unit_price.units } else { @unit_price.units }
}

// A tier's limit is rounded to the nearest unit, and halves go up.
spec fn Tier.is_reached(self, earlier: Int, slices: Int) -> Bool {
  2 * @above * slices < (2 * earlier + 1) * slices_per_month
}

// In millionths: the daily charge for each day, and each unit at the price of its own tier.
pub spec fn Rate.exact_cost(self, start: Int, end: Int, units: Int) -> Int {
  slices = slices_between(start, end)
  @daily_charge.units * (end - start)
    + range_list(0, units).sum(earlier => @price_after(earlier, slices))
}

fn month_slices(period: Period) -> Int {
  claim if succeeds {
    result == slices_between(period.start, period.end) and result >= 0
  }

  parts = period.months()
  proof periods.sum_by_months(period, parts, (_, length) => slices_per_month / max(length, 1))
  parts.sum(part => part.period.days() * (slices_per_month / part.month_length))
}

// The tier's limit for a period of this length, to the nearest unit.
fn Tier.limit(self, slices: Int) -> i128 {
  (i128(@above) * slices + slices_per_month / 2) / slices_per_month
}

pub fn Rate.cost(self, period: Period, units: Units) -> Millionths {
  claim if succeeds { result == @exact_cost(period.start, period.end, units) }

  slices = month_slices(period)
  var cost = i128(@daily_charge.units) * period.days(), unpriced = i128(units)
  for at, tier in reverse @tiers {
    invariant 0 <= unpriced <= units
    invariant every higher in at..@tiers.size {
      unpriced == 0 or not @tiers[higher].is_reached(unpriced - 1, slices)
    }

    invariant cost
      == @daily_charge.units * period.days()
        + range_list(unpriced, units).sum(earlier => @price_after(earlier, slices))

    in_tier = max(unpriced - tier.limit(slices), 0)
    prove every earlier in unpriced - in_tier..unpriced {
      @price_after(earlier, slices) == tier.unit_price.units
    }

    cost += in_tier * tier.unit_price.units
    unpriced -= in_tier
  }

  // The units that are left are below every tier.
  prove every earlier in 0..unpriced { @price_after(earlier, slices) == @unit_price.units }
  proof sum_bounds(
    range_list(0, unpriced),
    earlier => @price_after(earlier, slices),
    @unit_price.units,
    @unit_price.units,
  )
  cost + unpriced * @unit_price.units
}

// In millionths: the average of the units' own prices, rounded down.
pub spec fn Rate.exact_average(self, start: Int, end: Int, units: Int) -> Int {
  if units <= 0 { return @unit_price.units }
  slices = slices_between(start, end)
  range_list(0, units).sum(earlier => @price_after(earlier, slices)) / units
}

// What a unit costs on average, leaving out the daily charge. With no units, it's `unit_price`.
pub fn Rate.average_price(self, period: Period, units: Units) -> Price {
  claim if succeeds {
    result.units == @exact_average(period.start, period.end, units)
  }

  if units == 0 { return @unit_price }
  for_units = @cost(period, units) - i128(@daily_charge.units) * period.days()
  Price.units(Int(for_units / units))
}

pub data TooMuchMoney {}

pub fn change(from: Money, to: Money) -> Money { to.checked_sub(from) else fail TooMuchMoney {} }

pub fn round_to_cents(cost: Millionths) -> Money {
  claim if succeeds { result >= 0 and -5000 < result.units * 10_000 - cost <= 5000 }

  Money.units(Int.of((cost + 5000) / 10_000) else fail TooMuchMoney {})
}
