// Prices a bill under rates that change over time.
import ./periods { Day, Period }
import ./rates { Millionths, Money, Rate }
import ./seasons { Seasons }
import ./shares { Units }

// A rate is in force from its day until the next rate's.
pub data DatedRate { from: Day, rate: Rate }

pub data Tariff { dated: List<DatedRate> }
  where every at in 1..dated.size { dated[at - 1].from < dated[at].from }

pub data NoRate { day: Day }

// Some days of a bill, and the position in the tariff of the rate that prices them.
data RatedDays { period: Period, rate_at: Size }

spec fn Tariff.is_in_force(self, at: Int, day: Int) -> Bool {
  0 <= at < @dated.size
    and @dated[at].from <= day
    and (at == @dated.size - 1 or day < @dated[at + 1].from)
}

spec fn times_priced(parts: [RatedDays], day: Int) -> Int {
  parts.count(part => part.period.start <= day < part.period.end)
}

fn Tariff.divide(self, period: Period) -> List<RatedDays> {
  claim if fails { @dated.is_empty() or period.start < @dated[0].from }

  // Each day of the period is priced once, and no other day is.
  claim if succeeds {
    every day: Int {
      times_priced(result, day) == if period.start <= day < period.end { 1 } else { 0 }
    }
  }

  // It's priced under the rate in force on that day.
  claim if succeeds {
    every part in result {
      every day in part.period.start..part.period.end { @is_in_force(part.rate_at, day) }
    }
  }

  var next = @dated.partition_point(dated => dated.from <= period.start)
  if next == 0 { fail NoRate { day: period.start } }

  var parts = List<RatedDays>(), start = period.start
  while start < period.end {
    invariant period.start <= start <= period.end
    invariant start == period.end or @is_in_force(next - 1, start)
    invariant every day: Int {
      times_priced(parts, day) == if period.start <= day < start { 1 } else { 0 }
    }

    end = if @dated.get(next) is some(later) { min(later.from, period.end) } else { period.end }
    parts.push(RatedDays { period: Period { start, end }, rate_at: next - 1 })
    start = end
    next += 1
  }

  parts
}

// The units are shared among the rates by season, and the bill is rounded only once.
pub fn Tariff.charge(self, period: Period, units: Units, weights: Seasons) -> Money {
  require period.days() > 0
  claim if succeeds { result >= 0 }

  parts = @divide(period)
  part_units = weights.spread(units, parts.map(part => part.period))
  var cost: Millionths = 0
  for at, part in parts {
    cost += @dated[part.rate_at].rate.cost(part.period, part_units[at])
  }

  rates.round_to_cents(cost)
}
