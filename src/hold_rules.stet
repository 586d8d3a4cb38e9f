// The exact rules for what's held, which `Reviewer.review` claims to follow.
part of review

// A run's bills may be corrected if this is true, unless they start from a held reading.
pub spec fn has_nothing_to_hold(limits: Limits, run: Run, vacant: Vacancies) -> Bool {
  every on in 0..run.stretches.size {
    has_usable_estimates(limits, run, on)
      and has_plausible_usage(limits, run.stretches[on])
      and not overloads_occupied_days(limits, run.stretches[on], vacant)
  }
}

// Real readings

pub spec fn can_follow(limits: Limits, dial: Dial, from: Reading, to: Reading) -> Bool {
  if to.confirmed_units is not none { return true }
  days = to.day - from.day
  most = limits.max_daily * max(days, 1)
  used = (to.value - from.value).floor_mod(dial.turn)
  limits.min_daily * days <= used <= most < used + dial.turn and 10 * used < 9 * dial.turn
}

pub spec fn has_plausible_usage(limits: Limits, stretch: Stretch) -> Bool {
  not stretch.is_measured() or can_follow(limits, stretch.dial, stretch.first(), stretch.last())
}

spec fn overloads_occupied_days(limits: Limits, stretch: Stretch, vacant: Vacancies) -> Bool {
  (start, end) = (stretch.first().day, stretch.last().day)
  occupied = end - start - vacant.days_between(start, end)
  0 < occupied < end - start
    and stretch.last().confirmed_units is none
    and stretch.metered_units() > limits.max_daily * occupied
}

// If the stretch's last reading is held, the last trusted one. `earlier` is the same for its first.
spec fn fallback(limits: Limits, stretch: Stretch, earlier: Reading?) -> Reading? {
  trusted = earlier else stretch.first()
  if not stretch.is_measured() or can_follow(limits, stretch.dial, trusted, stretch.last()) {
    none
  } else {
    trusted
  }
}

// The same for the last of these runs. A new meter's initial reading is always trusted.
pub spec fn fallback_after(limits: Limits, runs: [Run]) -> Reading? {
  run = runs.last() else return none
  fallback(
    limits,
    run.latest(),
    if run.stretches.size > 1 { none } else { fallback_after(limits, runs[..runs.size - 1]) },
  )
}

// Estimates

// `on` is a stretch's position in its run, and `at` is a reading's in its stretch.
spec fn has_usable_estimates(limits: Limits, run: Run, on: Int) -> Bool {
  stretch = run.stretches.get(on) else return true
  every at in 1..stretch.readings.size { not is_doubtful_estimate(limits, run, on, at) }
}

// An old or a corrected charge is worked out from the estimate, and there's a reason to doubt it.
spec fn is_doubtful_estimate(limits: Limits, run: Run, on: Int, at: Int) -> Bool {
  stretch = run.stretches.get(on) else return false
  if not 0 < at < stretch.readings.size { return false }
  (before, reading, turn) = (stretch.readings[at - 1], stretch.readings[at], stretch.dial.turn)
  may_be_step_back = 2 * (reading.value - before.value).floor_mod(turn) > turn
  not reading.kind.is_real
    and (not run.has_every_charge() or (before.kind == :installed and not stretch.is_measured()))
    and (not is_in_reach(limits, stretch, at)
      or may_be_step_back
      or (at == 1 and fits_both_meters(limits, run, on)))
}

spec fn is_in_reach(limits: Limits, stretch: Stretch, at: Int) -> Bool {
  if not 0 <= at < stretch.readings.size or stretch.readings[at].kind.is_real { return true }
  days = stretch.readings[at].day - stretch.first().day
  old_bills.position(limits, stretch, at).abs() <= limits.max_daily * max(days, 1)
}

// A new meter's first estimate adds units to it, but would suit the old meter too.
spec fn fits_both_meters(limits: Limits, run: Run, new_meter: Int) -> Bool {
  if not 0 <= new_meter < run.stretches.size { return false }
  at = run.old_meter(new_meter) else return false
  (turn, opening) = (run.stretches[at].dial.turn, run.stretches[at].next_to_last())
  stretch = run.stretches[new_meter]
  guess = stretch.readings[1]
  old_bills.position(limits, stretch, 1) > 0
    and guess.value < turn
    and (guess.value - opening.value).floor_mod(turn)
      <= limits.max_daily * (guess.day - opening.day)
}
