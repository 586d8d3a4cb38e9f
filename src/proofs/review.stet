// What's proved about the rules for holds. The promises to a customer rest on these.
part of review

// Two real readings are just as plausible if both are moved round the dial by the same amount.
pub proof fn place_on_dial_is_ignored(
  limits: Limits,
  dial: Dial,
  from: Reading,
  to: Reading,
  shift: Units,
) {
  require dial.can_show(from.value), dial.can_show(to.value)

  spec moved_from = Reading { ..from, value: (from.value + shift) % dial.turn }
  spec moved_to = Reading { ..to, value: (to.value + shift) % dial.turn }
  claim (usage_doubt(limits, dial, from, to) is none)
    == (usage_doubt(limits, dial, moved_from, moved_to) is none)
}

pub proof fn billed_estimate_is_in_reach(limits: Limits, run: Run, vacant: Vacancies) {
  require has_nothing_to_hold(limits, run, vacant), run.latest().first().kind == :installed
  require not run.latest().is_measured()

  spec stretch = run.latest()
  claim old_bills.step(limits, stretch.dial, stretch.first(), stretch.readings[1])
    <= limits.max_daily * max(stretch.readings[1].day - stretch.first().day, 1)
}

pub proof fn missed_replacement_is_held(
  limits: Limits,
  run: Run,
  vacant: Vacancies,
  at: Size,
  added: Units,
) {
  require run.old_meter(run.stretches.size - 1) == at, not run.latest().is_measured()

  spec opening = run.stretches[at].next_to_last()
  spec guess = run.latest().readings[1]

  require old_bills.position(limits, run.latest(), 1) > 0,
    added <= limits.max_daily * (guess.day - opening.day)
  require guess.value == (opening.value + added) % run.stretches[at].dial.turn

  claim not has_nothing_to_hold(limits, run, vacant)
}

pub proof fn relied_on_estimate_went_forward(
  limits: Limits,
  run: Run,
  vacant: Vacancies,
  stretch: Stretch,
  at: Size,
) {
  require has_nothing_to_hold(limits, run, vacant),
    run.stretches.has(stretch),
    0 < at < stretch.readings.size

  spec before = stretch.readings[at - 1]
  spec forward = (stretch.readings[at].value - before.value).floor_mod(stretch.dial.turn)

  require not stretch.readings[at].kind.is_real
  require not run.has_every_charge() or (before.kind == :installed and not stretch.is_measured())

  claim 2 * forward <= stretch.dial.turn
  claim old_bills.position(limits, stretch, at)
    == old_bills.position(limits, stretch, at - 1) + forward

  prove old_bills.step(limits, stretch.dial, before, stretch.readings[at]) == forward
  prove is_in_reach(limits, stretch, at - 1)
}

pub proof fn usage_fits_occupied_days(
  limits: Limits,
  run: Run,
  vacant: Vacancies,
  stretch: Stretch,
  occupied: Int,
) {
  require has_nothing_to_hold(limits, run, vacant), run.stretches.has(stretch)
  require stretch.last().confirmed_units is none

  spec start = stretch.first().day
  spec end = stretch.last().day

  require occupied == end - start - vacant.days_between(start, end)

  claim occupied <= 0 or stretch.metered_units() <= limits.max_daily * occupied

  prove has_plausible_usage(limits, stretch)
    and not overloads_occupied_days(limits, stretch, vacant)
}

pub proof fn missed_replacement_moves_nothing(
  limits: Limits,
  run: Run,
  vacant: Vacancies,
  old_meter: Size,
  new_meter: Size,
  added: Units,
) {
  require has_nothing_to_hold(limits, run, vacant), not run.has_every_charge()
  require new_meter < run.stretches.size, run.old_meter(new_meter) == old_meter

  spec stretch = run.stretches[new_meter]
  spec opening = run.stretches[old_meter].next_to_last()
  spec guess = stretch.readings[1]

  require not guess.kind.is_real, added <= limits.max_daily * (guess.day - opening.day)
  require guess.value == (opening.value + added) % run.stretches[old_meter].dial.turn

  claim old_bills.position(limits, stretch, 1) == 0

  relied_on_estimate_went_forward(limits, run, vacant, stretch, 1)
  prove not is_doubtful_estimate(limits, run, new_meter, 1)
}
