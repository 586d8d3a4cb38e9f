// Redistributes the usage between two real readings over the periods that the estimates mark out.
import ./limits { Limits }
import ./meter { Reading, Stretch }
import ./old_bills
import ./periods { Period }
import ./profiles { Profile }
import ./shares { Units }

// From one reading to the next, on one meter. A bill has one more for each replacement.
pub type Leg {
  pub readonly period: Period,
  pub readonly reading: Reading,      // The one that ends the period, as it was given.
  pub readonly corrected_value: Int,  // Where the corrected units bring the dial.
  pub readonly old_units: Int,        // This is negative if the reading is behind the one before.
  pub readonly units: Units,
  pub readonly is_measured: Bool,  // Until a real reading follows, the units are still estimated.
  pub readonly rolls_over: Bool = false,  // The corrected dial comes round to zero.

  // If a real reading ends it, how far the estimate before that was above its corrected value.
  pub readonly estimate_error: Int = 0,
}
  // Real readings are never altered.
  claim if @reading.kind.is_real { @corrected_value == @reading.value }
  claim @period.end == @reading.day

// The leg goes from one of the stretch's readings to the next. It has the old units between the
// two, and its own days' share of that meter's usage.
pub spec fn Leg.fits(self, stretch: Stretch, profile: Profile, limits: Limits) -> Bool {
  (start, end) = (stretch.first().day, stretch.last().day)
  share = profile.used_by(stretch.metered_units(), start, end, @period.end)
    - profile.used_by(stretch.metered_units(), start, end, @period.start)
  (not stretch.is_measured() or @units == if start < end { share } else { stretch.metered_units() })
    and any at in 1..stretch.readings.size {
      @period.start == stretch.readings[at - 1].day
        and @period.end == stretch.readings[at].day
        and @old_units
          == old_bills.position(limits, stretch, at) - old_bills.position(limits, stretch, at - 1)
    }
}

// There's a leg for each of the stretch's later readings. If it ends on a real one, its usage is
// shared by season, and brings the dial to each corrected reading. Otherwise its estimates stand.
pub spec fn are_legs_of(legs: [Leg], stretch: Stretch, profile: Profile, limits: Limits) -> Bool {
  (first, last) = (stretch.first(), stretch.last())
  legs.size == stretch.readings.size - 1 and every at, leg in legs {
    so_far = legs[..at + 1].sum(each => each.units)
    leg.reading == stretch.readings[at + 1]
      and leg.period.start == stretch.readings[at].day
      and leg.old_units
        == old_bills.position(limits, stretch, at + 1) - old_bills.position(limits, stretch, at)
      and leg.is_measured == stretch.is_measured()
      and if leg.is_measured {
        so_far == profile.used_by(stretch.metered_units(), first.day, last.day, leg.period.end)
          and leg.corrected_value == (first.value + so_far) % stretch.dial.turn
      } else {
        leg.units == max(leg.old_units, 0) and leg.corrected_value == leg.reading.value
      }
  }
}

pub fn legs_of(stretch: Stretch, profile: Profile, limits: Limits) -> List<Leg> {
  claim if succeeds { are_legs_of(result, stretch, profile, limits) }

  if stretch.is_measured() {
    redistribute(stretch, profile, limits)
  } else {
    keep_estimates(stretch, limits)
  }
}

fn redistribute(stretch: Stretch, profile: Profile, limits: Limits) -> List<Leg> {
  require stretch.is_measured()
  claim if succeeds { are_legs_of(result, stretch, profile, limits) }

  start = stretch.first().value
  turn = stretch.dial.turn
  measured: Units =
    stretch.last().confirmed_units else stretch.dial.advance(start, stretch.last().value)
  prove measured == stretch.metered_units()
  spans = stretch.spans()
  units = profile.spread(measured, spans)
  proof meter.days_are_ordered(stretch)

  billed = old_bills.positions(limits, stretch)
  var legs = List<Leg>(), used = 0
  for at, period in spans {
    invariant legs.map(leg => leg.units) == units[..at] and used == units[..at].sum()
    invariant every done, leg in legs {
      leg.reading == stretch.readings[done + 1]
        and leg.period == spans[done]
        and leg.old_units == billed[done + 1] - billed[done]
        and leg.is_measured
        and leg.corrected_value == (start + units[..done + 1].sum()) % turn
    }

    reading = stretch.readings[at + 1]
    legs.push(Leg {
      period,
      reading,
      corrected_value: (start + used + units[at]) % turn,
      old_units: billed[at + 1] - billed[at],
      units: units[at],
      is_measured: true,
      rolls_over: (start + used) % turn + units[at] >= turn,
      estimate_error: if reading.kind.is_real { billed[at] - used } else { 0 },
    })

    used += units[at]
  }

  prove every at in 0..legs.size {
    legs[..at + 1].sum(leg => leg.units) == units[..at + 1].sum()
  }

  legs
}

fn keep_estimates(stretch: Stretch, limits: Limits) -> List<Leg> {
  require not stretch.is_measured()

  spans = stretch.spans()
  billed = old_bills.positions(limits, stretch)
  List.filled_by(spans.size, at => {
    (reading, old_units) = (stretch.readings[at + 1], billed[at + 1] - billed[at])
    Leg {
      period: spans[at],
      reading,
      corrected_value: reading.value,
      old_units,
      units: max(old_units, 0),
      is_measured: false,
    }
  })
}
