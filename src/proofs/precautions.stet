// Lemmas about a run in which the review finds no fault, for the promises to a customer.
part of review

pub proof fn relied_on_estimate_went_forward(
  limits: Limits,
  run: Run,
  vacant: Vacancies,
  stretch: Stretch,
  at: Size,
) {
  require finds_no_fault(limits, run, vacant),
    run.stretches.has(stretch),
    0 < at < stretch.readings.size

  spec before = stretch.readings[at - 1]
  spec forward = (stretch.readings[at].value - before.value).floor_mod(stretch.dial.turn)

  require not stretch.readings[at].kind.is_real
  require not run.has_every_charge() or (before.kind == :installed and not stretch.is_measured())

  claim 2 * forward <= stretch.dial.turn
  claim old_bills.position(limits, stretch, at)
    == old_bills.position(limits, stretch, at - 1) + forward

  prove old_bills.step(limits, stretch.dial, before, stretch.readings[at]) == forward
  prove is_in_reach(limits, stretch, at - 1)
}

pub proof fn usage_fits_occupied_days(
  limits: Limits,
  run: Run,
  vacant: Vacancies,
  stretch: Stretch,
  occupied: Int,
) {
  require finds_no_fault(limits, run, vacant), run.stretches.has(stretch)
  require stretch.last().confirmed_units is none

  spec start = stretch.first().day
  spec end = stretch.last().day

  require occupied == end - start - vacant.days_between(start, end)

  claim occupied <= 0 or stretch.metered_units() <= limits.max_daily * occupied

  prove is_plausible(limits, stretch) and not overloads_occupied_days(limits, stretch, vacant)
}

pub proof fn missed_replacement_moves_nothing(
  limits: Limits,
  run: Run,
  vacant: Vacancies,
  old_meter: Size,
  new_meter: Size,
  added: Units,
) {
  require finds_no_fault(limits, run, vacant), not run.has_every_charge()
  require new_meter < run.stretches.size, run.old_meter(new_meter) == old_meter

  spec stretch = run.stretches[new_meter]
  spec opening = run.stretches[old_meter].next_to_last()
  spec guess = stretch.readings[1]

  require not guess.kind.is_real, added <= limits.max_daily * (guess.day - opening.day)
  require guess.value == (opening.value + added) % run.stretches[old_meter].dial.turn

  claim old_bills.position(limits, stretch, 1) == 0

  relied_on_estimate_went_forward(limits, run, vacant, stretch, 1)
  prove not is_doubtful_estimate(limits, run, new_meter, 1)
}
