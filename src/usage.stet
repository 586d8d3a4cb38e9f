// Redistributes the usage between real readings over the bills that it belongs to.
part proofs/usage

import ./limits { Limits }
import ./meter { Reading, Run, Stretch }
import ./old_bills
import ./periods { Period }
import ./profiles { Profile }
import ./shares { Units }
import ./tariff { Portion }
import ./vacancies { Vacancies, no_vacancies }

// Something about a bill that explains its figures.
pub type Event =
  | rolled_over
  | overestimated(Units)
  | underestimated(Units)
  | meter_replaced(Reading)

// From one reading to the next, on one meter. A bill has one more for each replacement.
pub data Leg { period: Period, old_units: Int, units: Units }

// The units of one bill, or of the part of it that was on one meter.
pub type Usage {
  pub readonly period: Period,
  pub readonly reading: Reading,      // The one that ends the period, as it was given.
  pub readonly corrected_value: Int,  // Where the corrected units bring the dial.
  pub readonly old_units: Int,        // This is negative if the reading is behind the one before.
  pub readonly redistributed: Units,
  pub readonly still_estimated: Units,  // No real reading follows these yet.
  pub readonly legs: List<Leg>,
  pub readonly events: List<Event>,
}
  // Real readings are never altered.
  claim if @reading.kind.is_real { @corrected_value == @reading.value }
  claim @period.end == @reading.day

  // The legs make up its days and its units.
  claim @legs.size > 0 and periods.cover(@legs.map(leg => leg.period), @period.start, @period.end)
  claim @legs.sum(leg => leg.units) == @redistributed + @still_estimated
  claim @legs.sum(leg => leg.old_units) == @old_units

// The old bill charged for its net units, or for none if its reading was behind the one before.
pub fn Usage.billed_units(self) -> Units { max(@old_units, 0) }

pub spec fn Usage.exact_units(self) -> Int { @redistributed + @still_estimated }

pub fn Usage.corrected_units(self) -> Units {
  claim result == @exact_units()

  @redistributed + @still_estimated
}

// The days on which a leg's units are priced. A meter that's read on the day it was installed has
// none of its own, so it takes the bill's last day that isn't vacant, or else its very last.
fn Usage.days_for(self, leg: Leg, vacant: Vacancies) -> Period {
  claim if leg.period.start < leg.period.end {
    result == leg.period
  } else if vacant.fill(@period.start, @period.end) {
    result.days() == 1 and result.end == @period.end
  } else {
    result.days() == 1
      and @period.start <= result.start < @period.end
      and not vacant.has(result.start)
      and vacant.fill(result.end, @period.end)
  }

  if leg.period.days() > 0 { return leg.period }
  day = vacant.last_occupied(@period) else (@period.end - 1)
  Period { start: day, end: day + 1 }
}

pub fn Usage.corrected_portions(self, vacant: Vacancies) -> List<Portion> {
  claim result.map(portion => portion.period) == @legs.map(leg => @days_for(leg, vacant))
  claim result.map(portion => portion.units) == @legs.map(leg => leg.units)

  @legs.map(leg => Portion { period: @days_for(leg, vacant), units: leg.units })
}

// If a reading was behind the one before, the meters' old units are netted over the whole bill.
pub fn Usage.old_portions(self) -> List<Portion> {
  claim result.sum(portion => portion.units) == max(@old_units, 0)
  claim if any leg in @legs { leg.old_units < 0 } {
    result.size == 1 and result[0].period == @period
  } else {
    result.map(portion => portion.period) == @legs.map(leg => @days_for(leg, no_vacancies))
      and result.map(portion => portion.units) == @legs.map(leg => leg.old_units)
  }

  if @legs.any(leg => leg.old_units < 0) {
    return [Portion { period: @period, units: @billed_units() }]
  }

  @legs.map(leg => Portion { period: @days_for(leg, no_vacancies), units: leg.old_units })
}

// Compares how far the last estimate had moved the dial with how far it should have.
fn estimate_error(estimated: Int, corrected: Units) -> Event? {
  if estimated > corrected { return :overestimated(estimated - corrected) }
  if estimated < corrected { :underestimated(corrected - estimated) } else { none }
}

fn redistribute(stretch: Stretch, profile: Profile, limits: Limits) -> List<Usage> {
  require stretch.is_measured()
  claim if succeeds {
    follows_readings(stretch, result)
      and result[0].period.start == stretch.first().day
      and result.sum(part => part.redistributed) == stretch.metered_units()
      and total(result) == stretch.metered_units()
      and all_fit_meter(result, stretch, 0, profile, limits)
      and every part in result {
        every leg in part.legs { leg.fits(stretch, profile, limits) }
      }
  }

  start = stretch.first().value
  turn = stretch.dial.turn
  measured: Units =
    stretch.last().confirmed_units else stretch.dial.advance(start, stretch.last().value)
  prove measured == stretch.metered_units()
  spans = stretch.spans()
  units = profile.spread(measured, spans)
  proof meter.days_are_ordered(stretch)
  prove periods.cover(spans, stretch.first().day, stretch.last().day)
  prove every at in 0..spans.size {
    units[..at + 1].sum()
      == profile.used_by(measured, stretch.first().day, stretch.last().day, spans[at].end)
  }

  billed = old_bills.positions(limits, stretch)
  var parts = List<Usage>(), used = 0
  for at, period in spans {
    invariant parts.size == at and used == units[..at].sum()
    invariant parts.sum(part => part.redistributed) == used
    invariant total(parts) == used
    invariant every done in 0..at {
      parts[done].reading == stretch.readings[done + 1] and parts[done].period == spans[done]
    }

    invariant all_fit_meter(parts, stretch, 0, profile, limits)
    invariant every part in parts {
      every leg in part.legs { leg.fits(stretch, profile, limits) }
    }

    reading = stretch.readings[at + 1]
    var events = List<Event>()
    if (start + used) % turn + units[at] >= turn { events.push(:rolled_over) }
    if reading.kind.is_real and estimate_error(billed[at], used) is some(error) {
      events.push(error)
    }

    used += units[at]
    old_units = billed[at + 1] - billed[at]
    parts.push(Usage {
      period,
      reading,
      corrected_value: (start + used) % turn,
      old_units,
      redistributed: units[at],
      still_estimated: 0,
      legs: [Leg { period, old_units, units: units[at] }],
      events,
    })
  }

  parts
}

fn keep_estimates(stretch: Stretch, limits: Limits) -> List<Usage> {
  require not stretch.is_measured()
  claim result.sum(part => part.redistributed) == 0
  claim follows_readings(stretch, result) and result[0].period.start == stretch.first().day
  claim result[0].corrected_value == stretch.readings[1].value
  claim result[0].redistributed == 0
  claim every at, part in result {
    moved = old_bills.position(limits, stretch, at + 1) - old_bills.position(limits, stretch, at)
    every leg in part.legs { leg.period == part.period and leg.old_units == moved }
  }

  claim result[0].still_estimated
    == max(old_bills.step(limits, stretch.dial, stretch.first(), stretch.readings[1]), 0)

  spans = stretch.spans()
  billed = old_bills.positions(limits, stretch)
  List.filled_by(spans.size, at => {
    old_units = billed[at + 1] - billed[at]
    units = max(old_units, 0)
    Usage {
      period: spans[at],
      reading: stretch.readings[at + 1],
      corrected_value: stretch.readings[at + 1].value,
      old_units,
      redistributed: 0,
      still_estimated: units,
      legs: [Leg { period: spans[at], old_units, units }],
      events: [],
    }
  })
}

fn join_meters(take before: Usage, after: Usage) -> Usage {
  proved require before.period.end == after.period.start, before.still_estimated == 0

  replaced: Event = :meter_replaced(before.reading)
  Usage {
    ..after,
    period: Period { start: before.period.start, end: after.period.end },
    old_units: before.old_units + after.old_units,
    redistributed: before.redistributed + after.redistributed,
    legs: (take before.legs) + after.legs,
    events: (take before.events) + [replaced] + after.events,
  }
}

// A bill's figures on the meter that it was read from. `own_units` is that meter's corrected units,
// from the stretch's real reading to the end of the bill.
pub spec fn Usage.fits(
  self,
  stretch: Stretch,
  own_units: Int,
  profile: Profile,
  limits: Limits,
) -> Bool {
  first = stretch.first()

  // It has more than one leg just if it started on an earlier meter.
  if (@legs.size > 1) != (@period.start < first.day) { return false }
  if stretch.is_measured() {
    // The meter's usage is shared by season, and brings the dial to the corrected reading.
    @still_estimated == 0
      and own_units
        == profile.used_by(stretch.metered_units(), first.day, stretch.last().day, @period.end)
      and @corrected_value == (first.value + own_units) % stretch.dial.turn
  } else if @period.start < first.day {
    // The bill for a replacement takes the new meter's units from its first estimate.
    @reading == stretch.readings[1]
      and @corrected_value == @reading.value
      and own_units
        == @still_estimated
        == max(old_bills.step(limits, stretch.dial, first, stretch.readings[1]), 0)
  } else {
    not @reading.kind.is_real
  }
}

// `so_far` is the corrected units of the run's bills, up to and including this one.
pub spec fn Usage.fits_run(self, run: Run, so_far: Int, profile: Profile, limits: Limits) -> Bool {
  opaque
  any at in 0..run.stretches.size {
    run.is_in_place(at, @period.end)
      and @fits(run.stretches[at], so_far - metered(run.stretches[..at]), profile, limits)
  }
}

// The leg goes from one of the stretch's readings to the next. It has the old units between the
// two, and its own days' share of that meter's usage.
spec fn Leg.fits(self, stretch: Stretch, profile: Profile, limits: Limits) -> Bool {
  (start, end) = (stretch.first().day, stretch.last().day)
  share = profile.used_by(stretch.metered_units(), start, end, @period.end)
    - profile.used_by(stretch.metered_units(), start, end, @period.start)
  (not stretch.is_measured() or @units == if start < end { share } else { stretch.metered_units() })
    and any at in 1..stretch.readings.size {
      @period.start == stretch.readings[at - 1].day
        and @period.end == stretch.readings[at].day
        and @old_units
          == old_bills.position(limits, stretch, at) - old_bills.position(limits, stretch, at - 1)
    }
}

pub spec fn Usage.has_legs_on(
  self,
  stretches: [Stretch],
  profile: Profile,
  limits: Limits,
) -> Bool {
  every leg in @legs {
    any stretch in stretches { leg.fits(stretch, profile, limits) }
  }
}

pub spec fn metered(stretches: [Stretch]) -> Int {
  stretches.sum(stretch => stretch.metered_units())
}

pub spec fn total(bills: [Usage]) -> Int { bills.sum(bill => bill.exact_units()) }

// The bills follow one another from `start` to `end`, and each has at least a day.
pub spec fn cover(bills: [Usage], start: Int, end: Int) -> Bool {
  periods.cover(bills.map(bill => bill.period), start, end)
    and every bill in bills { bill.period.start < bill.period.end }
}

pub spec fn all_fit(bills: [Usage], run: Run, profile: Profile, limits: Limits) -> Bool {
  every at in 0..bills.size {
    bills[at].fits_run(run, total(bills[..at + 1]), profile, limits)
  }
}

pub spec fn are_bills_of(bills: [Usage], run: Run, profile: Profile, limits: Limits) -> Bool {
  bills.map(bill => bill.reading) == run.bill_readings()
    and cover(bills, run.first().day, run.last().day)
    and bills.sum(bill => bill.redistributed) == metered(run.stretches)
    and (not run.latest().is_measured() or total(bills) == metered(run.stretches))
    and all_fit(bills, run, profile, limits)
    and every bill in bills { bill.has_legs_on(run.stretches, profile, limits) }
}

// There's a part for each of the stretch's later readings, which starts where the one before ends.
spec fn follows_readings(stretch: Stretch, parts: [Usage]) -> Bool {
  parts.size == stretch.readings.size - 1
    and every at in 0..parts.size { parts[at].reading == stretch.readings[at + 1] }
    and every at in 1..parts.size { parts[at].period.start == stretch.readings[at].day }
}

// The first `carried` units were used on earlier meters.
spec fn all_fit_meter(
  parts: [Usage],
  stretch: Stretch,
  carried: Int,
  profile: Profile,
  limits: Limits,
) -> Bool {
  every at in 0..parts.size {
    parts[at].fits(stretch, total(parts[..at + 1]) - carried, profile, limits)
  }
}

// The stretch's parts, with the first joined to the rest of its bill if that was on an earlier
// meter.
fn on_meter(
  stretch: Stretch,
  take waiting: Usage?,
  profile: Profile,
  limits: Limits,
) -> List<Usage> {
  proved require if waiting is some(part) {
    part.period.start < part.period.end == stretch.first().day and part.still_estimated == 0
  } else {
    stretch.first().kind == :actual
  }

  claim if succeeds {
    carried = (old waiting)?.redistributed else 0
    follows_readings(stretch, result)
      and cover(result, (old waiting)?.period.start else stretch.first().day, stretch.last().day)
      and result.sum(part => part.redistributed) == carried + stretch.metered_units()
      and (not stretch.is_measured() or total(result) == carried + stretch.metered_units())
      and all_fit_meter(result, stretch, carried, profile, limits)
      and every part in result {
        every leg in part.legs {
          leg.fits(stretch, profile, limits)
            or (old waiting is some(before) and before.legs.has(leg))
        }
      }
  }

  var parts = if stretch.is_measured() {
    redistribute(stretch, profile, limits)
  } else {
    keep_estimates(stretch, limits)
  }

  proof meter.days_are_ordered(stretch)
  spec alone = parts
  spec carried = waiting?.redistributed else 0
  if take waiting is some(before) { parts[0] = join_meters(before, parts[0]) }
  prove every at in 0..parts.size { parts[at].period.end == stretch.readings[at + 1].day }
  prove every at in 1..parts.size {
    stretch.readings[at].can_precede(stretch.readings[at + 1])
      and parts[at].period.start < parts[at].period.end
  }

  prove stretch.readings[0].can_precede(stretch.readings[1])
  prove every at in 0..parts.size {
    parts[at].fits(stretch, total(parts[..at + 1]) - carried, profile, limits)
  } by {
    prove total(parts[..at + 1]) == total(alone[..at + 1]) + carried
    prove total(alone[..1]) == alone[0].exact_units()
    cases stretch.is_measured()
  }

  parts
}

pub fn by_bill(run: Run, profile: Profile, limits: Limits) -> List<Usage> {
  claim if succeeds { are_bills_of(result, run, profile, limits) }

  // A replacement doesn't end a bill, so the part before one waits for the part after it.
  var bills = List<Usage>(), waiting: Usage? = none
  for at, stretch in run.stretches {
    invariant bills.map(bill => bill.reading)
      == run.stretches[..at].flat_map(each => each.bill_readings())
    invariant (waiting is not none) == (0 < at < run.stretches.size)
    invariant waiting is not some(part)
      or (part.period.start < part.period.end == run.stretches[at].first().day
        and part.still_estimated == 0)
    invariant cover(
      bills,
      run.first().day,
      if waiting is some(part) {
        part.period.start
      } else if at == 0 {
        run.first().day
      } else {
        run.last().day
      },
    )
    invariant bills.sum(bill => bill.redistributed) + (waiting?.redistributed else 0)
      == metered(run.stretches[..at])
    invariant (at == run.stretches.size and not run.latest().is_measured())
      or total(bills) + (waiting?.redistributed else 0) == metered(run.stretches[..at])
    invariant all_fit(bills, run, profile, limits)
    invariant every bill in bills { bill.has_legs_on(run.stretches, profile, limits) }
    invariant waiting is not some(part) or part.has_legs_on(run.stretches, profile, limits)

    var parts = on_meter(stretch, waiting, profile, limits)
    spec all_parts = parts
    waiting = if stretch.last().kind == :removed { parts.pop() } else { none }
    proof finished_bills(run, at, all_parts, parts)
    proof still_fit(run, at, bills, all_parts, parts, profile, limits)
    bills.append(parts)
  }

  bills
}
