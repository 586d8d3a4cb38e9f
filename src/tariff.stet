// Prices a bill under rates that change over time.
part proofs/tariff

import ./periods { Day, Period }
import ./profiles { Profile }
import ./rates { Millionths, Money, Rate }
import ./shares { Units }

// A rate is in force from its day until the next rate's.
pub data DatedRate { from: Day, rate: Rate }

pub data Tariff { dated: List<DatedRate> }
  where every at in 1..dated.size { dated[at - 1].from < dated[at].from }

pub data NoRate { day: Day }

// Units that are known to have been used in some period of a bill. A bill has one for each meter.
pub data Portion { period: Period, units: Units } where period.start < period.end

pub fn Portion.is_within(self, bill: Period) -> Bool {
  bill.start <= @period.start and @period.end <= bill.end
}

// Some days of a bill, and the position in the tariff of the rate that prices them.
data RatedDays { period: Period, rate_at: Size }

// The same, with the units that were used on those days.
data RatedUnits { period: Period, rate_at: Size, units: Units }

spec fn Tariff.is_in_force(self, at: Int, day: Int) -> Bool {
  0 <= at < @dated.size
    and @dated[at].from <= day
    and (at == @dated.size - 1 or day < @dated[at + 1].from)
}

spec fn Tariff.is_whole_part(self, part: RatedDays, period: Period) -> Bool {
  part.rate_at < @dated.size
    and part.period.start == @boundary(part.rate_at, period)
    and part.period.end == @boundary(part.rate_at + 1, period)
    and part.period.start < part.period.end
}

spec fn times_priced(parts: [RatedDays], day: Int) -> Int {
  parts.count(part => part.period.start <= day < part.period.end)
}

// Where the period's days under this rate start, which is where those under the one before end.
spec fn Tariff.boundary(self, at: Int, period: Period) -> Int {
  if 0 <= at < @dated.size {
    min(max(@dated[at].from, period.start), period.end)
  } else {
    period.end
  }
}

// How many of the portion's units the seasons put under one rate.
spec fn Tariff.share_under(self, at: Int, portion: Portion, profile: Profile) -> Int {
  period = portion.period
  profile.used_by(portion.units, period.start, period.end, @boundary(at + 1, period))
    - profile.used_by(portion.units, period.start, period.end, @boundary(at, period))
}

// What one rate charges for the period's days on which it's in force, and for their share of each
// portion.
spec fn Tariff.cost_under(
  self,
  at: Int,
  period: Period,
  portions: [Portion],
  profile: Profile,
) -> Int {
  start = @boundary(at, period)
  end = @boundary(at + 1, period)
  units = portions.sum(portion => @share_under(at, portion, profile))
  if 0 <= at < @dated.size and start < end {
    @dated[at].rate.exact_cost(start, end, units)
  } else {
    0
  }
}

pub spec fn Tariff.covers(self, day: Int) -> Bool { @dated.size > 0 and @dated[0].from <= day }

// What all of the rates come to, to the nearest cent.
pub spec fn Tariff.exact_charge(
  self,
  period: Period,
  portions: [Portion],
  profile: Profile,
) -> Int {
  opaque
  cost = range_list(0, @dated.size).sum(at => @cost_under(at, period, portions, profile))
  (cost + 5000) / 10_000
}

// What one rate charges for a bill's days before the cutoff, if their `earlier` portions pay the
// average that all of the bill's `portions` pay under it.
spec fn Tariff.cost_at_average_under(
  self,
  at: Int,
  cutoff: Int,
  earlier: [Portion],
  period: Period,
  portions: [Portion],
  profile: Profile,
) -> Int {
  start = @boundary(at, period)
  end = @boundary(at + 1, period)
  if not (0 <= at < @dated.size and start < end) { return 0 }
  rate = @dated[at].rate
  average = rate.exact_average(start, end, portions.sum(each => @share_under(at, each, profile)))
  rate.daily_charge.units * max(min(cutoff, end) - start, 0)
    + average * earlier.sum(each => @share_under(at, each, profile))
}

pub spec fn Tariff.exact_charge_at_averages(
  self,
  cutoff: Int,
  earlier: [Portion],
  period: Period,
  portions: [Portion],
  profile: Profile,
) -> Int {
  opaque
  cost = range_list(0, @dated.size)
    .sum(at => @cost_at_average_under(at, cutoff, earlier, period, portions, profile))
  (cost + 5000) / 10_000
}

// Every day has a rate, and the charge is what they all come to.
pub spec fn Tariff.is_price(
  self,
  charge: Money,
  period: Period,
  portions: [Portion],
  profile: Profile,
) -> Bool {
  @covers(period.start) and charge.units == @exact_charge(period, portions, profile)
}

fn Tariff.divide(self, period: Period) -> List<RatedDays> {
  claim fails == not @covers(period.start)

  // Each day of the period is priced once, and no other day is.
  claim if succeeds {
    every day: Int {
      times_priced(result, day) == if period.start <= day < period.end { 1 } else { 0 }
    }
  }

  // It's priced under the rate in force on that day.
  claim if succeeds {
    every part in result {
      every day in part.period.start..part.period.end { @is_in_force(part.rate_at, day) }
    }
  }

  // The parts are those of consecutive rates, in order.
  claim if succeeds {
    periods.cover(result.map(part => part.period), period.start, period.end)
      and every at in 0..result.size {
        @is_whole_part(result[at], period) and result[at].rate_at == result[0].rate_at + at
      }
  }

  var next = @dated.partition_point(dated => dated.from <= period.start)
  if next == 0 { fail NoRate { day: period.start } }

  var parts = List<RatedDays>(), start = period.start
  while start < period.end {
    invariant period.start <= start <= period.end
    invariant periods.cover(parts.map(part => part.period), period.start, start)
    invariant start == @boundary(next - 1, period)
    invariant every at in 0..parts.size {
      @is_whole_part(parts[at], period) and parts[at].rate_at == next - 1 - parts.size + at
    }

    invariant start == period.end or @is_in_force(next - 1, start)
    invariant every day: Int {
      times_priced(parts, day) == if period.start <= day < start { 1 } else { 0 }
    }

    end = if @dated.get(next) is some(later) { min(later.from, period.end) } else { period.end }
    parts.push(RatedDays { period: Period { start, end }, rate_at: next - 1 })
    start = end
    next += 1
  }

  parts
}

// Shares a portion among the rates by season. `units` has a total for each rate from `first` on.
fn Tariff.add_shares(
  self,
  edit units: List<Units>,
  first: Size,
  portion: Portion,
  profile: Profile,
) {
  claim if succeeds {
    units.size == old units.size and every at in 0..units.size {
      units[at] == (old units)[at] + @share_under(first + at, portion, profile)
    }
  }

  period = portion.period
  parts = @divide(period)
  shares = profile.spread(portion.units, parts.map(part => part.period))
  spec own_first = parts[0].rate_at

  // Each of the portion's own rates gets its share.
  prove every at in 0..parts.size {
    shares[at] == @share_under(own_first + at, portion, profile)
  } by {
    prove shares[..at].sum()
      == profile.used_by(portion.units, period.start, period.end, parts[at].period.start)
    prove shares[..at + 1].sum()
      == profile.used_by(portion.units, period.start, period.end, parts[at].period.end)
  }

  // The bill's other rates get none.
  prove every at in 0..units.size {
    own_first <= first + at < own_first + parts.size
      or @share_under(first + at, portion, profile) == 0
  } by {
    rates_are_ordered(self)
  }

  for done, part in parts {
    invariant units.size == old units.size and every at in 0..units.size {
      is_added = own_first <= first + at < own_first + done
      units[at]
        == (old units)[at] + if is_added { @share_under(first + at, portion, profile) } else { 0 }
    }

    units[part.rate_at - first] += shares[done]
  }
}

// There's a part for each rate that's in force in the period, in order, with all of its days.
spec fn Tariff.are_parts_of(self, parts: [RatedUnits], period: Period) -> Bool {
  first = parts.first()?.rate_at else return false
  first + parts.size <= @dated.size
    and @is_in_force(first, period.start)
    and @is_in_force(first + parts.size - 1, period.end - 1)
    and every at, part in parts {
      part.rate_at == first + at
        and @is_whole_part(RatedDays { period: part.period, rate_at: part.rate_at }, period)
    }
}

// Divides a bill's days among their rates, and gives each its share of all of the portions.
fn Tariff.by_rate(self, period: Period, portions: [Portion], profile: Profile) -> List<RatedUnits> {
  require period.days() > 0, portions.all(portion => portion.is_within(period))
  claim if succeeds {
    @covers(period.start) and @are_parts_of(result, period) and every part in result {
      part.units == portions.sum(each => @share_under(part.rate_at, each, profile))
    }
  }

  claim if fails NoRate(_) { not @covers(period.start) }

  parts = @divide(period)
  var units: List<Units> = List.filled(parts.size, 0)
  for done, portion in portions {
    invariant units.size == parts.size and every at in 0..parts.size {
      units[at] == portions[..done].sum(each => @share_under(parts[0].rate_at + at, each, profile))
    }

    @add_shares(edit units, parts[0].rate_at, portion, profile)
  }

  List.filled_by(parts.size, at => {
    RatedUnits { period: parts[at].period, rate_at: parts[at].rate_at, units: units[at] }
  })
}

// A rate's tiers apply to its units from all of the portions, and the bill is rounded only once.
pub fn Tariff.charge(self, period: Period, portions: [Portion], profile: Profile) -> Money {
  claim if succeeds { result >= 0 and @is_price(result, period, portions, profile) }
  claim if fails NoRate(_) { not @covers(period.start) }

  parts = @by_rate(period, portions, profile)
  costs = parts.map(part => @dated[part.rate_at].rate.cost(part.period, part.units))
  proof costs_add_up(self, period, parts, costs, at => @cost_under(at, period, portions, profile))
  rates.round_to_cents(costs.sum())
}

// Prices a bill's days before the cutoff, which have the `earlier` portions. The tiers are the
// whole bill's, so under each rate a unit costs the average that the whole bill pays.
pub fn Tariff.charge_at_averages(
  self,
  cutoff: Day,
  earlier: [Portion],
  period: Period,
  portions: [Portion],
  profile: Profile,
) -> Money {
  require earlier.all(portion => portion.period.end <= cutoff)
  claim if succeeds {
    result >= 0
      and result.units == @exact_charge_at_averages(cutoff, earlier, period, portions, profile)
  }

  parts = @by_rate(period, portions, profile)
  earlier_parts = @by_rate(period, earlier, profile)
  proof parts_are_unique(self, period, parts, earlier_parts)
  costs: List<Millionths> = List.filled_by(parts.size, at => {
    part = parts[at]
    rate = @dated[part.rate_at].rate
    days = max(min(cutoff, part.period.end) - part.period.start, 0)
    average = rate.average_price(part.period, part.units)
    i128(rate.daily_charge.units) * days + i128(average.units) * earlier_parts[at].units
  })

  proof costs_add_up(self, period, parts, costs, at => {
    @cost_at_average_under(at, cutoff, earlier, period, portions, profile)
  })

  rates.round_to_cents(costs.sum())
}
