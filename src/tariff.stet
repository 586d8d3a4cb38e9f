// Prices a bill under rates that change over time.
import ./periods { Day, Period }
import ./rates { Millionths, Money, Rate }
import ./seasons { Seasons }
import ./shares { Units }

// A rate is in force from its day until the next rate's.
pub data DatedRate { from: Day, rate: Rate }

pub data Tariff { dated: List<DatedRate> }
  where every at in 1..dated.size { dated[at - 1].from < dated[at].from }

pub data NoRate { day: Day }

// Some days of a bill, and the position in the tariff of the rate that prices them.
data RatedDays { period: Period, rate_at: Size }

spec fn Tariff.is_in_force(self, at: Int, day: Int) -> Bool {
  0 <= at < @dated.size
    and @dated[at].from <= day
    and (at == @dated.size - 1 or day < @dated[at + 1].from)
}

spec fn Tariff.is_whole_part(self, part: RatedDays, period: Period) -> Bool {
  part.rate_at < @dated.size
    and part.period.start == @boundary(part.rate_at, period)
    and part.period.end == @boundary(part.rate_at + 1, period)
    and part.period.start < part.period.end
}

spec fn times_priced(parts: [RatedDays], day: Int) -> Int {
  parts.count(part => part.period.start <= day < part.period.end)
}

// Where the period's days under this rate start, which is where those under the one before end.
spec fn Tariff.boundary(self, at: Int, period: Period) -> Int {
  if 0 <= at < @dated.size {
    min(max(@dated[at].from, period.start), period.end)
  } else {
    period.end
  }
}

// What one rate charges for the period's days on which it's in force, and for their share of the
// units.
spec fn Tariff.cost_under(self, at: Int, period: Period, units: Int, weights: Seasons) -> Int {
  start = @boundary(at, period)
  end = @boundary(at + 1, period)
  share = weights.used_by(units, period.start, period.end, end)
    - weights.used_by(units, period.start, period.end, start)
  if 0 <= at < @dated.size and start < end {
    @dated[at].rate.exact_cost(start, end, share)
  } else {
    0
  }
}

pub spec fn Tariff.covers(self, day: Int) -> Bool { @dated.size > 0 and @dated[0].from <= day }

// Every day has a rate, and the charge is what they all come to, to the nearest cent.
pub spec fn Tariff.is_price(
  self,
  charge: Money,
  period: Period,
  units: Int,
  weights: Seasons,
) -> Bool {
  opaque
  cost = range_list(0, @dated.size).sum(at => @cost_under(at, period, units, weights))
  @covers(period.start) and charge.units == (cost + 5000) / 10_000
}

fn Tariff.divide(self, period: Period) -> List<RatedDays> {
  claim fails == not @covers(period.start)

  // Each day of the period is priced once, and no other day is.
  claim if succeeds {
    every day: Int {
      times_priced(result, day) == if period.start <= day < period.end { 1 } else { 0 }
    }
  }

  // It's priced under the rate in force on that day.
  claim if succeeds {
    every part in result {
      every day in part.period.start..part.period.end { @is_in_force(part.rate_at, day) }
    }
  }

  // The parts are those of consecutive rates, in order.
  claim if succeeds {
    periods.cover(result.map(part => part.period), period.start, period.end)
      and every at in 0..result.size {
        @is_whole_part(result[at], period) and result[at].rate_at == result[0].rate_at + at
      }
  }

  var next = @dated.partition_point(dated => dated.from <= period.start)
  if next == 0 { fail NoRate { day: period.start } }

  var parts = List<RatedDays>(), start = period.start
  while start < period.end {
    invariant period.start <= start <= period.end
    invariant periods.cover(parts.map(part => part.period), period.start, start)
    invariant start == @boundary(next - 1, period)
    invariant every at in 0..parts.size {
      @is_whole_part(parts[at], period) and parts[at].rate_at == next - 1 - parts.size + at
    }

    invariant start == period.end or @is_in_force(next - 1, start)
    invariant every day: Int {
      times_priced(parts, day) == if period.start <= day < start { 1 } else { 0 }
    }

    end = if @dated.get(next) is some(later) { min(later.from, period.end) } else { period.end }
    parts.push(RatedDays { period: Period { start, end }, rate_at: next - 1 })
    start = end
    next += 1
  }

  parts
}

// The units are shared among the rates by season, and the bill is rounded only once.
pub fn Tariff.charge(self, period: Period, units: Units, weights: Seasons) -> Money {
  require period.days() > 0
  claim if succeeds { result >= 0 and @is_price(result, period, units, weights) }
  claim if fails NoRate(_) { not @covers(period.start) }

  parts = @divide(period)
  part_units = weights.spread(units, parts.map(part => part.period))
  var cost: Millionths = 0
  spec first = parts[0].rate_at
  for at, part in parts {
    invariant cost
      == range_list(first, first + at).sum(rate => @cost_under(rate, period, units, weights))

    prove part_units[..at].sum()
      == weights.used_by(units, period.start, period.end, part.period.start)
    prove part_units[..at + 1].sum()
      == weights.used_by(units, period.start, period.end, part.period.end)
    prove @cost_under(first + at, period, units, weights)
      == @dated[part.rate_at].rate.exact_cost(part.period.start, part.period.end, part_units[at])
    cost += @dated[part.rate_at].rate.cost(part.period, part_units[at])
  }

  proof other_rates_cost_nothing(self, first, first + parts.size, period, units, weights)
  rates.round_to_cents(cost)
}

proof fn other_rates_cost_nothing(
  prices: Tariff,
  first: Int,
  after: Int,
  period: Period,
  units: Int,
  weights: Seasons,
) {
  require 0 <= first < after <= prices.dated.size, period.start < period.end
  require prices.boundary(first, period) == period.start,
    prices.boundary(after, period) == period.end
  claim range_list(0, prices.dated.size).sum(at => prices.cost_under(at, period, units, weights))
    == range_list(first, after).sum(at => prices.cost_under(at, period, units, weights))

  prove every at in 0..=first { prices.dated[at].from <= prices.dated[first].from }
  prove every at in after..prices.dated.size { prices.dated[after].from <= prices.dated[at].from }

  // The earlier rates end by the period's start, and the later ones start at its end or after.
  sum_bounds(range_list(0, first), at => prices.cost_under(at, period, units, weights), 0, 0)
  sum_bounds(
    range_list(after, prices.dated.size),
    at => prices.cost_under(at, period, units, weights),
    0,
    0,
  )
}
