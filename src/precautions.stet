// Holds for readings that are plausible, but would bring a wrong credit or charge if they aren't
// what they seem. They can hold true readings, and are listed only for bills that no other hold
// covers.
part of review

spec fn may_be_step_back(run: Run, stretch: Stretch, at: Int) -> Bool {
  if not 0 < at < stretch.readings.size { return false }
  (before, reading) = (stretch.readings[at - 1], stretch.readings[at])
  not reading.kind.is_real
    and 2 * (reading.value - before.value).floor_mod(stretch.dial.turn) > stretch.dial.turn
    and (not run.has_every_charge() or (before.kind == :installed and not stretch.is_measured()))
}

spec fn Limits.overloads_occupied_days(self, stretch: Stretch, vacant: Vacancies) -> Bool {
  (start, end) = (stretch.first().day, stretch.last().day)
  occupied = end - start - vacant.days_between(start, end)
  0 < occupied < end - start
    and stretch.last().confirmed_units is none
    and stretch.metered_units() > @max_daily * occupied
}

spec fn Limits.is_clear(self, run: Run, stretch: Stretch, vacant: Vacancies) -> Bool {
  not @overloads_occupied_days(stretch, vacant)
    and every at in 1..stretch.readings.size { not may_be_step_back(run, stretch, at) }
}

spec fn Limits.needs_no_precaution(self, run: Run, vacant: Vacancies) -> Bool {
  every stretch in run.stretches { @is_clear(run, stretch, vacant) }
}

// Every short step back is more than half a turn forward, and the numbers can't show which of the
// two its bill charged for.
fn review_step(stretch: Stretch, at: Int, has_every_charge: Bool) -> Hold? {
  require 0 < at < stretch.readings.size

  (since, reading) = (stretch.readings[at - 1], stretch.readings[at])
  if not is_relied_on(stretch, at, has_every_charge) { return none }
  is_far_forward = stretch.dial.advance(since.value, reading.value) > stretch.dial.turn / 2
  if is_far_forward { Hold { reading, since, doubt: :step_back } } else { none }
}

// The occupied days have to take all of the units. If there are none, the vacant days share them.
fn Limits.review_occupied_days(self, stretch: Stretch, vacant: Vacancies) -> Hold? {
  claim (result is not none) == @overloads_occupied_days(stretch, vacant)

  (since, reading) = (stretch.first(), stretch.last())
  if not stretch.is_measured() or reading.confirmed_units is not none { return none }
  proof meter.days_are_ordered(stretch)
  period = Period { start: since.day, end: reading.day }
  occupied = period.days() - vacant.days_in(period)
  is_overloaded = 0 < occupied < period.days()
    and stretch.dial.advance(since.value, reading.value) > i128(@max_daily) * occupied
  if is_overloaded { Hold { reading, since, doubt: :overloaded } } else { none }
}

fn Limits.precautions_on_meter(
  self,
  run: Run,
  stretch: Stretch,
  has_every_charge: Bool,
  vacant: Vacancies,
) -> List<Hold> {
  proved require has_every_charge == run.has_every_charge()
  claim result.is_empty() == @is_clear(run, stretch, vacant)

  var holds = List<Hold>()
  for at in 1..stretch.readings.size {
    invariant holds.is_empty() == every done in 1..at { not may_be_step_back(run, stretch, done) }

    if review_step(stretch, at, has_every_charge) is some(hold) { holds.push(hold) }
  }

  if @review_occupied_days(stretch, vacant) is some(hold) { holds.push(hold) }
  holds
}

// They're in date order.
fn Limits.precautions(self, run: Run, vacant: Vacancies) -> List<Hold> {
  claim result.is_empty() == @needs_no_precaution(run, vacant)

  has_every_charge = run.has_every_charge()
  var holds = List<Hold>()
  for at, stretch in run.stretches {
    invariant holds.is_empty()
      == every done in 0..at { @is_clear(run, run.stretches[done], vacant) }

    holds.append(@precautions_on_meter(run, stretch, has_every_charge, vacant))
  }

  holds
}

pub proof fn relied_on_estimate_went_forward(
  limits: Limits,
  run: Run,
  vacant: Vacancies,
  stretch: Stretch,
  at: Size,
) {
  require limits.finds_no_fault(run, vacant),
    run.stretches.has(stretch),
    0 < at < stretch.readings.size

  spec before = stretch.readings[at - 1]
  spec forward = (stretch.readings[at].value - before.value).floor_mod(stretch.dial.turn)

  require not stretch.readings[at].kind.is_real
  require not run.has_every_charge() or (before.kind == :installed and not stretch.is_measured())

  claim 2 * forward <= stretch.dial.turn
  claim limits.position(stretch, at) == limits.position(stretch, at - 1) + forward

  prove not may_be_step_back(run, stretch, at)
  prove limits.step(stretch.dial, before, stretch.readings[at]) == forward
  prove limits.is_in_reach(stretch, at - 1)
}

pub proof fn usage_fits_occupied_days(
  limits: Limits,
  run: Run,
  vacant: Vacancies,
  stretch: Stretch,
  occupied: Int,
) {
  require limits.finds_no_fault(run, vacant), run.stretches.has(stretch)
  require stretch.last().confirmed_units is none

  spec start = stretch.first().day
  spec end = stretch.last().day

  require occupied == end - start - vacant.days_between(start, end)

  claim occupied <= 0 or stretch.metered_units() <= limits.max_daily * occupied

  prove limits.is_plausible(stretch) and not limits.overloads_occupied_days(stretch, vacant)
}
