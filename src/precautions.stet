// Holds for readings that are plausible, but would bring a wrong credit or charge if they aren't
// what they seem. They can hold true readings, and are listed only for bills that no other hold
// covers.
part of review

spec fn may_be_step_back(run: Run, stretch: Stretch, at: Int) -> Bool {
  if not 0 < at < stretch.readings.size { return false }
  (before, reading) = (stretch.readings[at - 1], stretch.readings[at])
  not reading.kind.is_real
    and 2 * (reading.value - before.value).floor_mod(stretch.dial.turn) > stretch.dial.turn
    and (not run.has_every_charge() or (before.kind == :installed and not stretch.is_measured()))
}

spec fn overloads_occupied_days(limits: Limits, stretch: Stretch, vacant: Vacancies) -> Bool {
  (start, end) = (stretch.first().day, stretch.last().day)
  occupied = end - start - vacant.days_between(start, end)
  0 < occupied < end - start
    and stretch.last().confirmed_units is none
    and stretch.metered_units() > limits.max_daily * occupied
}

spec fn is_doubtful_estimate(limits: Limits, run: Run, on: Int, at: Int) -> Bool {
  stretch = run.stretches.get(on) else return false
  may_be_step_back(run, stretch, at)
    or (at == 1
      and (not run.has_every_charge() or not stretch.is_measured())
      and fits_both_meters(limits, run, on))
}

spec fn is_clear(limits: Limits, run: Run, on: Int, vacant: Vacancies) -> Bool {
  stretch = run.stretches.get(on) else return true
  not overloads_occupied_days(limits, stretch, vacant)
    and every at in 1..stretch.readings.size { not is_doubtful_estimate(limits, run, on, at) }
}

spec fn needs_no_precaution(limits: Limits, run: Run, vacant: Vacancies) -> Bool {
  every on in 0..run.stretches.size { is_clear(limits, run, on, vacant) }
}

// `on` is the position of the estimate's stretch in the run, and `at` is its own in that stretch.
fn estimate_precaution(
  limits: Limits,
  run: Run,
  on: Size,
  at: Int,
  has_every_charge: Bool,
) -> Hold? {
  require on < run.stretches.size, 0 < at < run.stretches[on].readings.size
  proved require has_every_charge == run.has_every_charge()
  claim (result is not none) == is_doubtful_estimate(limits, run, on, at)

  stretch = run.stretches[on]
  if not is_relied_on(stretch, at, has_every_charge) { return none }

  // Every short step back is more than half a turn forward, and the numbers can't show which of the
  // two its bill charged for.
  (since, reading) = (stretch.readings[at - 1], stretch.readings[at])
  if stretch.dial.advance(since.value, reading.value) > stretch.dial.turn / 2 {
    return Hold { reading, since, doubt: :step_back }
  }

  if at == 1 { review_replacement(limits, run, on) } else { none }
}

// The occupied days have to take all of the units. If there are none, the vacant days share them.
fn vacancy_precaution(limits: Limits, stretch: Stretch, vacant: Vacancies) -> Hold? {
  claim (result is not none) == overloads_occupied_days(limits, stretch, vacant)

  (since, reading) = (stretch.first(), stretch.last())
  if not stretch.is_measured() or reading.confirmed_units is not none { return none }
  period = Period { start: since.day, end: reading.day }
  occupied = period.days() - vacant.days_in(period)
  is_overloaded = 0 < occupied < period.days()
    and stretch.dial.advance(since.value, reading.value) > i128(limits.max_daily) * occupied
  if is_overloaded { Hold { reading, since, doubt: :overloaded } } else { none }
}

fn precautions_on_meter(
  limits: Limits,
  run: Run,
  on: Size,
  has_every_charge: Bool,
  vacant: Vacancies,
) -> List<Hold> {
  require on < run.stretches.size
  proved require has_every_charge == run.has_every_charge()
  claim result.is_empty() == is_clear(limits, run, on, vacant)

  stretch = run.stretches[on]
  var holds = List<Hold>()
  for at in 1..stretch.readings.size {
    invariant holds.is_empty()
      == every done in 1..at { not is_doubtful_estimate(limits, run, on, done) }

    if estimate_precaution(limits, run, on, at, has_every_charge) is some(hold) { holds.push(hold) }
  }

  if vacancy_precaution(limits, stretch, vacant) is some(hold) { holds.push(hold) }
  holds
}

// They're in date order.
fn precautions(limits: Limits, run: Run, vacant: Vacancies) -> List<Hold> {
  claim result.is_empty() == needs_no_precaution(limits, run, vacant)

  has_every_charge = run.has_every_charge()
  var holds = List<Hold>()
  for on in 0..run.stretches.size {
    holds.append(precautions_on_meter(limits, run, on, has_every_charge, vacant))
  }

  holds
}
