// Gathers a run's legs into bills, and says on which days their units are priced.
part usage_rules, proofs/usage

import ./legs { Leg, are_legs_of, legs_of }
import ./limits { Limits }
import ./meter { Reading, Run, Stretch }
import ./old_bills
import ./periods { Period }
import ./profiles { Profile }
import ./shares { Units }
import ./tariff { Portion }
import ./vacancies { Vacancies, no_vacancies }

// One bill's days and units. It has a leg for each meter that was in place.
pub type Usage {
  pub readonly period: Period,
  pub readonly reading: Reading,  // The one that ends the bill, as it was given.
  pub readonly legs: List<Leg>,
}
  claim @period.start < @period.end == @reading.day

  // The legs make up its days, and only the last can be still estimated.
  claim @legs.size > 0 and periods.cover(@legs.map(leg => leg.period), @period.start, @period.end)
  claim @legs[@legs.size - 1].reading == @reading
  claim every at in 0..@legs.size - 1 { @legs[at].is_measured }

// Where the corrected units bring the dial.
pub fn Usage.corrected_value(self) -> Int {
  claim if @reading.kind.is_real { result == @reading.value }

  @legs[@legs.size - 1].corrected_value
}

pub fn Usage.corrected_units(self) -> Units {
  claim result == @exact_units()

  @legs.sum(leg => leg.units)
}

// The old bill charged for its net units, or for none if its reading was behind the one before.
pub fn Usage.billed_units(self) -> Units {
  claim result == max(@net_old_units(), 0)

  max(@legs.sum(leg => leg.old_units), 0)
}

// The days on which a leg's units are priced. A meter that's read on the day it was installed has
// none of its own, so it takes the bill's last day that isn't vacant, or else its very last.
fn Usage.days_for(self, leg: Leg, vacant: Vacancies) -> Period {
  claim if leg.period.start < leg.period.end {
    result == leg.period
  } else if vacant.fill(@period.start, @period.end) {
    result.days() == 1 and result.end == @period.end
  } else {
    result.days() == 1
      and @period.start <= result.start < @period.end
      and not vacant.has(result.start)
      and vacant.fill(result.end, @period.end)
  }

  if leg.period.days() > 0 { return leg.period }
  day = vacant.last_occupied(@period) else (@period.end - 1)
  Period { start: day, end: day + 1 }
}

pub fn Usage.corrected_portions(self, vacant: Vacancies) -> List<Portion> {
  claim result.map(portion => portion.period) == @legs.map(leg => @days_for(leg, vacant))
  claim result.map(portion => portion.units) == @legs.map(leg => leg.units)

  @legs.map(leg => Portion { period: @days_for(leg, vacant), units: leg.units })
}

// If a reading was behind the one before, the meters' old units are netted over the whole bill.
pub fn Usage.old_portions(self) -> List<Portion> {
  claim result.sum(portion => portion.units) == max(@net_old_units(), 0)
  claim if any leg in @legs { leg.old_units < 0 } {
    result.size == 1 and result[0].period == @period
  } else {
    result.map(portion => portion.period) == @legs.map(leg => @days_for(leg, no_vacancies))
      and result.map(portion => portion.units) == @legs.map(leg => leg.old_units)
  }

  if @legs.any(leg => leg.old_units < 0) {
    return [Portion { period: @period, units: @billed_units() }]
  }

  @legs.map(leg => Portion { period: @days_for(leg, no_vacancies), units: leg.old_units })
}

pub fn by_bill(run: Run, profile: Profile, limits: Limits) -> List<Usage> {
  claim if succeeds { are_bills_of(result, run, profile, limits) }

  // A replacement doesn't end a bill, so the legs before one wait for the leg after it.
  var bills = List<Usage>(), waiting = List<Leg>()
  for on, stretch in run.stretches {
    invariant if on < run.stretches.size {
      are_gathered(bills, waiting, run, on, [], profile, limits)
    } else {
      are_bills_of(bills, run, profile, limits)
    }

    legs = legs_of(stretch, profile, limits)
    for at, leg in legs {
      // Each leg so far is in a finished bill, or is waiting.
      invariant are_gathered(bills, waiting, run, on, legs[..at], profile, limits)

      spec earlier = waiting
      proof leg_joins_bill(bills, earlier, run, on, legs, at, profile, limits)
      waiting.push(leg)
      if leg.reading.kind == :removed { continue }

      period = Period { start: waiting[0].period.start, end: leg.period.end }
      bill = Usage { period, reading: leg.reading, legs: replace(edit waiting, []) }
      proof leg_ends_bill(bills, earlier, run, on, legs, at, bill, profile, limits)
      bills.push(bill)
    }

    proof meter_is_done(bills, waiting, run, on, legs, profile, limits)
  }

  bills
}
