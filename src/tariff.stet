// Prices a bill under rates that change over time.
import ./periods { Day, Period }
import ./profiles { Profile }
import ./rates { Millionths, Money, Rate }
import ./shares { Units }

// A rate is in force from its day until the next rate's.
pub data DatedRate { from: Day, rate: Rate }

pub data Tariff { dated: List<DatedRate> }
  where every at in 1..dated.size { dated[at - 1].from < dated[at].from }

pub data NoRate { day: Day }

// Units that are known to have been used in some period of a bill. A bill has one for each meter.
pub data Portion { period: Period, units: Units } where period.start < period.end

pub fn Portion.is_within(self, bill: Period) -> Bool {
  bill.start <= @period.start and @period.end <= bill.end
}

// Some days of a bill, and the position in the tariff of the rate that prices them.
data RatedDays { period: Period, rate_at: Size }

spec fn Tariff.is_in_force(self, at: Int, day: Int) -> Bool {
  0 <= at < @dated.size
    and @dated[at].from <= day
    and (at == @dated.size - 1 or day < @dated[at + 1].from)
}

spec fn Tariff.is_whole_part(self, part: RatedDays, period: Period) -> Bool {
  part.rate_at < @dated.size
    and part.period.start == @boundary(part.rate_at, period)
    and part.period.end == @boundary(part.rate_at + 1, period)
    and part.period.start < part.period.end
}

spec fn times_priced(parts: [RatedDays], day: Int) -> Int {
  parts.count(part => part.period.start <= day < part.period.end)
}

// Where the period's days under this rate start, which is where those under the one before end.
spec fn Tariff.boundary(self, at: Int, period: Period) -> Int {
  if 0 <= at < @dated.size {
    min(max(@dated[at].from, period.start), period.end)
  } else {
    period.end
  }
}

// How many of the portion's units the seasons put under one rate.
spec fn Tariff.share_under(self, at: Int, portion: Portion, profile: Profile) -> Int {
  period = portion.period
  profile.used_by(portion.units, period.start, period.end, @boundary(at + 1, period))
    - profile.used_by(portion.units, period.start, period.end, @boundary(at, period))
}

// What one rate charges for the period's days on which it's in force, and for their share of each
// portion.
spec fn Tariff.cost_under(
  self,
  at: Int,
  period: Period,
  portions: [Portion],
  profile: Profile,
) -> Int {
  start = @boundary(at, period)
  end = @boundary(at + 1, period)
  units = portions.sum(portion => @share_under(at, portion, profile))
  if 0 <= at < @dated.size and start < end {
    @dated[at].rate.exact_cost(start, end, units)
  } else {
    0
  }
}

pub spec fn Tariff.covers(self, day: Int) -> Bool { @dated.size > 0 and @dated[0].from <= day }

// What all of the rates come to, to the nearest cent.
pub spec fn Tariff.exact_charge(
  self,
  period: Period,
  portions: [Portion],
  profile: Profile,
) -> Int {
  opaque
  cost = range_list(0, @dated.size).sum(at => @cost_under(at, period, portions, profile))
  (cost + 5000) / 10_000
}

// What one rate charges for a bill's days before the cutoff, if their `earlier` portions pay the
// average that all of the bill's `portions` pay under it.
spec fn Tariff.cost_at_average_under(
  self,
  at: Int,
  cutoff: Int,
  earlier: [Portion],
  period: Period,
  portions: [Portion],
  profile: Profile,
) -> Int {
  start = @boundary(at, period)
  end = @boundary(at + 1, period)
  if not (0 <= at < @dated.size and start < end) { return 0 }
  rate = @dated[at].rate
  average = rate.exact_average(start, end, portions.sum(each => @share_under(at, each, profile)))
  rate.daily_charge.units * max(min(cutoff, end) - start, 0)
    + average * earlier.sum(each => @share_under(at, each, profile))
}

pub spec fn Tariff.exact_charge_at_averages(
  self,
  cutoff: Int,
  earlier: [Portion],
  period: Period,
  portions: [Portion],
  profile: Profile,
) -> Int {
  opaque
  cost = range_list(0, @dated.size)
    .sum(at => @cost_at_average_under(at, cutoff, earlier, period, portions, profile))
  (cost + 5000) / 10_000
}

// Every day has a rate, and the charge is what they all come to.
pub spec fn Tariff.is_price(
  self,
  charge: Money,
  period: Period,
  portions: [Portion],
  profile: Profile,
) -> Bool {
  @covers(period.start) and charge.units == @exact_charge(period, portions, profile)
}

fn Tariff.divide(self, period: Period) -> List<RatedDays> {
  claim fails == not @covers(period.start)

  // Each day of the period is priced once, and no other day is.
  claim if succeeds {
    every day: Int {
      times_priced(result, day) == if period.start <= day < period.end { 1 } else { 0 }
    }
  }

  // It's priced under the rate in force on that day.
  claim if succeeds {
    every part in result {
      every day in part.period.start..part.period.end { @is_in_force(part.rate_at, day) }
    }
  }

  // The parts are those of consecutive rates, in order.
  claim if succeeds {
    periods.cover(result.map(part => part.period), period.start, period.end)
      and every at in 0..result.size {
        @is_whole_part(result[at], period) and result[at].rate_at == result[0].rate_at + at
      }
  }

  var next = @dated.partition_point(dated => dated.from <= period.start)
  if next == 0 { fail NoRate { day: period.start } }

  var parts = List<RatedDays>(), start = period.start
  while start < period.end {
    invariant period.start <= start <= period.end
    invariant periods.cover(parts.map(part => part.period), period.start, start)
    invariant start == @boundary(next - 1, period)
    invariant every at in 0..parts.size {
      @is_whole_part(parts[at], period) and parts[at].rate_at == next - 1 - parts.size + at
    }

    invariant start == period.end or @is_in_force(next - 1, start)
    invariant every day: Int {
      times_priced(parts, day) == if period.start <= day < start { 1 } else { 0 }
    }

    end = if @dated.get(next) is some(later) { min(later.from, period.end) } else { period.end }
    parts.push(RatedDays { period: Period { start, end }, rate_at: next - 1 })
    start = end
    next += 1
  }

  parts
}

// Shares a portion among the rates by season. `units` has a total for each rate from `first` on.
fn Tariff.add_shares(
  self,
  edit units: List<Units>,
  first: Size,
  portion: Portion,
  profile: Profile,
) {
  claim if succeeds {
    units.size == old units.size and every at in 0..units.size {
      units[at] == (old units)[at] + @share_under(first + at, portion, profile)
    }
  }

  period = portion.period
  parts = @divide(period)
  shares = profile.spread(portion.units, parts.map(part => part.period))
  spec own_first = parts[0].rate_at

  // Each of the portion's own rates gets its share.
  prove every at in 0..parts.size {
    shares[at] == @share_under(own_first + at, portion, profile)
  } by {
    prove shares[..at].sum()
      == profile.used_by(portion.units, period.start, period.end, parts[at].period.start)
    prove shares[..at + 1].sum()
      == profile.used_by(portion.units, period.start, period.end, parts[at].period.end)
  }

  // The bill's other rates get none.
  prove every at in 0..units.size {
    own_first <= first + at < own_first + parts.size
      or @share_under(first + at, portion, profile) == 0
  } by {
    rates_are_ordered(self)
  }

  for done, part in parts {
    invariant units.size == old units.size and every at in 0..units.size {
      is_added = own_first <= first + at < own_first + done
      units[at]
        == (old units)[at] + if is_added { @share_under(first + at, portion, profile) } else { 0 }
    }

    units[part.rate_at - first] += shares[done]
  }
}

// The portions' units under each of `count` rates, from `first` on.
fn Tariff.units_by_rate(
  self,
  first: Size,
  count: Size,
  portions: [Portion],
  profile: Profile,
) -> List<Units> {
  claim if succeeds {
    result.size == count and every at in 0..count {
      result[at] == portions.sum(each => @share_under(first + at, each, profile))
    }
  }

  var units: List<Units> = List.filled(count, 0)
  for portion in portions { @add_shares(edit units, first, portion, profile) }

  units
}

// A rate's tiers apply to its units from all of the portions, and the bill is rounded only once.
pub fn Tariff.charge(self, period: Period, portions: [Portion], profile: Profile) -> Money {
  require period.days() > 0
  require portions.all(portion => portion.is_within(period))
  claim if succeeds { result >= 0 and @is_price(result, period, portions, profile) }
  claim if fails NoRate(_) { not @covers(period.start) }

  parts = @divide(period)
  first = parts[0].rate_at
  units = @units_by_rate(first, parts.size, portions, profile)
  var cost: Millionths = 0
  for at, part in parts {
    invariant cost
      == range_list(first, first + at).sum(rate => @cost_under(rate, period, portions, profile))

    cost += @dated[part.rate_at].rate.cost(part.period, units[at])
  }

  proof other_rates_cost_nothing(
    self,
    first,
    first + parts.size,
    period,
    rate => @cost_under(rate, period, portions, profile),
  )
  rates.round_to_cents(cost)
}

// Prices a bill's days before the cutoff, which have the `earlier` portions. The tiers are the
// whole bill's, so under each rate a unit costs the average that the whole bill pays.
pub fn Tariff.charge_at_averages(
  self,
  cutoff: Day,
  earlier: [Portion],
  period: Period,
  portions: [Portion],
  profile: Profile,
) -> Money {
  require period.days() > 0
  require earlier.all(portion => portion.is_within(period) and portion.period.end <= cutoff)
  require portions.all(portion => portion.is_within(period))
  claim if succeeds {
    result >= 0
      and result.units == @exact_charge_at_averages(cutoff, earlier, period, portions, profile)
  }

  parts = @divide(period)
  first = parts[0].rate_at
  units = @units_by_rate(first, parts.size, portions, profile)
  earlier_units = @units_by_rate(first, parts.size, earlier, profile)
  var cost: Millionths = 0
  for at, part in parts {
    invariant cost == range_list(first, first + at)
      .sum(rate => @cost_at_average_under(rate, cutoff, earlier, period, portions, profile))

    rate = @dated[part.rate_at].rate
    days = max(min(cutoff, part.period.end) - part.period.start, 0)
    average = rate.average_price(part.period, units[at])
    cost += i128(rate.daily_charge.units) * days + i128(average.units) * earlier_units[at]
  }

  proof other_rates_cost_nothing(
    self,
    first,
    first + parts.size,
    period,
    rate => @cost_at_average_under(rate, cutoff, earlier, period, portions, profile),
  )
  rates.round_to_cents(cost)
}

proof fn rates_are_ordered(prices: Tariff) {
  claim every later in 0..prices.dated.size {
    every earlier in 0..later { prices.dated[earlier].from < prices.dated[later].from }
  }
}

proof fn other_rates_cost_nothing(
  prices: Tariff,
  first: Int,
  after: Int,
  period: Period,
  cost: fn(Int) -> Int,
) {
  require 0 <= first < after <= prices.dated.size, period.start < period.end
  require prices.boundary(first, period) == period.start,
    prices.boundary(after, period) == period.end
  require every at in 0..prices.dated.size {
    prices.boundary(at, period) < prices.boundary(at + 1, period) or cost(at) == 0
  }

  claim range_list(0, prices.dated.size).sum(cost) == range_list(first, after).sum(cost)

  prove every at in 0..=first { prices.dated[at].from <= prices.dated[first].from }
  prove every at in after..prices.dated.size { prices.dated[after].from <= prices.dated[at].from }

  // The earlier rates end by the period's start, and the later ones start at its end or after.
  sum_bounds(range_list(0, first), cost, 0, 0)
  sum_bounds(range_list(after, prices.dated.size), cost, 0, 0)
}
