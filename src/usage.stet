// Redistributes the usage between real readings over the bills that it belongs to.
import ./meter { Reading, Run, Stretch }
import ./periods { Period }
import ./review { Limits }
import ./seasons { Seasons }
import ./shares { Units }

// Something about a bill that explains its figures.
pub type Event =
  | rolled_over
  | overestimated(Units)
  | underestimated(Units)
  | meter_replaced(Reading)

// The units of one bill, or of the part of it that was on one meter.
pub type Usage {
  pub readonly period: Period,
  pub readonly reading: Reading,      // The one that ends the period, as it was given.
  pub readonly corrected_value: Int,  // Where the corrected units bring the dial.
  pub readonly old_units: Int,        // This is negative if the reading is behind the one before.
  pub readonly redistributed: Units,
  pub readonly still_estimated: Units,  // No real reading follows these yet.
  pub readonly events: List<Event>,
}
  // Real readings are never altered.
  claim if @reading.kind.is_real { @corrected_value == @reading.value }

pub fn Usage.corrected_units(self) -> Units { @redistributed + @still_estimated }

fn face_values(stretch: Stretch, limits: Limits) -> List<Int> {
  stretch.readings.map(reading => limits.face_value(stretch.dial, stretch.first(), reading))
}

// Compares how far the last estimate had moved the dial with how far it should have.
fn estimate_error(estimated: Int, corrected: Units) -> Event? {
  if estimated > corrected { return :overestimated(estimated - corrected) }
  if estimated < corrected { :underestimated(corrected - estimated) } else { none }
}

fn redistribute(stretch: Stretch, weights: Seasons, limits: Limits) -> List<Usage> {
  require stretch.is_measured()
  claim if succeeds {
    result.sum(part => part.redistributed) == stretch.metered_units()
  }

  claim if succeeds { has_readings_of(stretch, result) }

  start = stretch.first().value
  turn = stretch.dial.turn
  total = stretch.dial.advance(start, stretch.last().value)
  spans = stretch.spans()
  units = weights.spread(total, spans)
  billed = face_values(stretch, limits)
  var parts = List<Usage>(), used = 0
  for at, period in spans {
    invariant parts.size == at and used == units[..at].sum()
    invariant parts.sum(part => part.redistributed) == used
    invariant every done in 0..at { parts[done].reading == stretch.readings[done + 1] }

    reading = stretch.readings[at + 1]
    var events = List<Event>()
    if start + used < turn <= start + used + units[at] { events.push(:rolled_over) }
    if reading.kind.is_real and estimate_error(billed[at], used) is some(error) {
      events.push(error)
    }

    used += units[at]
    parts.push(Usage {
      period,
      reading,
      corrected_value: (start + used) % turn,
      old_units: billed[at + 1] - billed[at],
      redistributed: units[at],
      still_estimated: 0,
      events,
    })
  }

  parts
}

fn keep_estimates(stretch: Stretch, limits: Limits) -> List<Usage> {
  require not stretch.is_measured()
  claim result.sum(part => part.redistributed) == 0
  claim has_readings_of(stretch, result)

  spans = stretch.spans()
  billed = face_values(stretch, limits)
  List.filled_by(spans.size, at => Usage {
    period: spans[at],
    reading: stretch.readings[at + 1],
    corrected_value: stretch.readings[at + 1].value,
    old_units: billed[at + 1] - billed[at],
    redistributed: 0,
    still_estimated: max(billed[at + 1] - billed[at], 0),
    events: [],
  })
}

spec fn has_readings_of(stretch: Stretch, parts: [Usage]) -> Bool {
  parts.size == stretch.readings.size - 1
    and every at in 0..parts.size { parts[at].reading == stretch.readings[at + 1] }
}

fn join_meters(before: Usage, after: Usage) -> Usage {
  var events = copy before.events
  events.push(:meter_replaced(before.reading))
  events.extend(after.events)
  Usage {
    ..after,
    period: Period { start: before.period.start, end: after.period.end },
    old_units: before.old_units + after.old_units,
    redistributed: before.redistributed + after.redistributed,
    events,
  }
}

// A replacement doesn't end a bill, so the part after one is joined to the part before it.
fn add_part(edit bills: List<Usage>, part: Usage) {
  claim bills.sum(bill => bill.redistributed)
    == (old bills).sum(bill => bill.redistributed) + part.redistributed

  if bills.last() is some(before) and before.reading.kind == :removed {
    bills[bills.size - 1] = join_meters(before, part)
  } else {
    bills.push(part)
  }
}

pub fn by_bill(run: Run, weights: Seasons, limits: Limits) -> List<Usage> {
  claim if succeeds {
    result.sum(bill => bill.redistributed) == run.stretches.sum(stretch => stretch.metered_units())
  }

  var bills = List<Usage>()
  for stretch in run.stretches {
    parts = if stretch.is_measured() {
      redistribute(stretch, weights, limits)
    } else {
      keep_estimates(stretch, limits)
    }

    for part in parts { add_part(edit bills, part) }
  }

  bills
}
