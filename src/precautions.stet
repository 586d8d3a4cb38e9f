// Holds for readings that are plausible, but would bring a wrong credit or charge if they aren't
// what they seem. They can hold true readings, and are listed only for bills that no other hold
// covers.
part of review

spec fn may_be_step_back(run: Run, stretch: Stretch, at: Int) -> Bool {
  if not 0 < at < stretch.readings.size { return false }
  (before, reading) = (stretch.readings[at - 1], stretch.readings[at])
  not reading.kind.is_real
    and 2 * (reading.value - before.value).floor_mod(stretch.dial.turn) > stretch.dial.turn
    and (not run.has_every_charge() or (before.kind == :installed and not stretch.is_measured()))
}

spec fn is_clear(run: Run, stretch: Stretch) -> Bool {
  every at in 1..stretch.readings.size { not may_be_step_back(run, stretch, at) }
}

spec fn needs_no_precaution(run: Run) -> Bool {
  every stretch in run.stretches { is_clear(run, stretch) }
}

// Every short step back is more than half a turn forward, and the numbers can't show which of the
// two its bill charged for.
fn review_step(stretch: Stretch, at: Int, has_every_charge: Bool) -> Hold? {
  require 0 < at < stretch.readings.size

  (since, reading) = (stretch.readings[at - 1], stretch.readings[at])
  if not is_relied_on(stretch, at, has_every_charge) { return none }
  is_far_forward = stretch.dial.advance(since.value, reading.value) > stretch.dial.turn / 2
  if is_far_forward { Hold { reading, since, doubt: :step_back } } else { none }
}

fn precautions_on_meter(run: Run, stretch: Stretch, has_every_charge: Bool) -> List<Hold> {
  proved require has_every_charge == run.has_every_charge()
  claim result.is_empty() == is_clear(run, stretch)

  var holds = List<Hold>()
  for at in 1..stretch.readings.size {
    invariant holds.is_empty() == every done in 1..at { not may_be_step_back(run, stretch, done) }

    if review_step(stretch, at, has_every_charge) is some(hold) { holds.push(hold) }
  }

  holds
}

// They're in date order.
fn precautions(run: Run) -> List<Hold> {
  claim result.is_empty() == needs_no_precaution(run)

  has_every_charge = run.has_every_charge()
  var holds = List<Hold>()
  for at, stretch in run.stretches {
    invariant holds.is_empty() == every done in 0..at { is_clear(run, run.stretches[done]) }

    holds.append(precautions_on_meter(run, stretch, has_every_charge))
  }

  holds
}

pub proof fn relied_on_estimate_went_forward(limits: Limits, run: Run, stretch: Stretch, at: Size) {
  require limits.finds_no_fault(run), run.stretches.has(stretch), 0 < at < stretch.readings.size

  spec before = stretch.readings[at - 1]
  spec forward = (stretch.readings[at].value - before.value).floor_mod(stretch.dial.turn)

  require not stretch.readings[at].kind.is_real
  require not run.has_every_charge() or (before.kind == :installed and not stretch.is_measured())

  claim 2 * forward <= stretch.dial.turn
  claim limits.position(stretch, at) == limits.position(stretch, at - 1) + forward

  prove not may_be_step_back(run, stretch, at)
  prove limits.step(stretch.dial, before, stretch.readings[at]) == forward
  prove limits.is_in_reach(stretch, at - 1)
}
