// Lemmas for each step of `by_bill`, and about vacant bills.
part of usage

// The bills and the waiting legs are those of the stretches before `on`, and of its `done` legs.
spec fn are_gathered(
  bills: [Usage],
  waiting: [Leg],
  run: Run,
  on: Int,
  done: [Leg],
  profile: Profile,
  limits: Limits,
) -> Bool {
  opaque
  stretch = run.stretches.get(on) else return false
  reached = stretch.readings.get(done.size) else return false
  start = if waiting.size > 0 { waiting[0].period.start } else { reached.day }
  before = metered(run.stretches[..on]) - waiting.sum(leg => leg.units)
  own = done.sum(leg => leg.units)
  bills.map(bill => bill.reading)
      == run.stretches[..on].flat_map(each => each.bill_readings())
        + stretch.readings[1..done.size + 1].filter(reading => reading.kind != :removed)
    and (waiting.size > 0) == (reached.kind is :removed | :installed)
    and (waiting.size == 0 or start < reached.day)
    and cover(bills, run.first().day, start)
    and periods.cover(waiting.map(leg => leg.period), start, reached.day)
    and total(bills) == before + own
    and bills.sum(bill => bill.redistributed())
      == before + (if stretch.is_measured() { own } else { 0 })
    and all_fit(bills, run, profile, limits)
    and every bill in bills { bill.has_legs_on(run.stretches, profile, limits) }
    and every leg in waiting {
      leg.is_measured and any each in run.stretches { leg.fits(each, profile, limits) }
    }
}

proof fn leg_fits(legs: [Leg], at: Size, stretch: Stretch, profile: Profile, limits: Limits) {
  require are_legs_of(legs, stretch, profile, limits), at < legs.size
  claim legs[at].fits(stretch, profile, limits)

  meter.days_are_ordered(stretch)
  prove at == 0 or legs[at - 1].period.end == legs[at].period.start
}

proof fn leg_joins_bill(
  bills: [Usage],
  waiting: [Leg],
  run: Run,
  on: Size,
  legs: [Leg],
  at: Size,
  profile: Profile,
  limits: Limits,
) {
  require on < run.stretches.size, are_legs_of(legs, run.stretches[on], profile, limits)
  require at < legs.size, are_gathered(bills, waiting, run, on, legs[..at], profile, limits)

  spec joined = waiting + [legs[at]]
  claim joined[0].period.start < legs[at].period.end
    and periods.cover(joined.map(leg => leg.period), joined[0].period.start, legs[at].period.end)
    and every leg in waiting { leg.is_measured }
  claim if legs[at].reading.kind == :removed {
    are_gathered(bills, joined, run, on, legs[..at + 1], profile, limits)
  }

  stretch = run.stretches[on]
  leg_fits(legs, at, stretch, profile, limits)
  prove stretch.readings[at].can_precede(stretch.readings[at + 1])
  prove stretch.readings[1..at + 2] == stretch.readings[1..at + 1] + [legs[at].reading]
}

proof fn leg_ends_bill(
  bills: [Usage],
  waiting: [Leg],
  run: Run,
  on: Size,
  legs: [Leg],
  at: Size,
  bill: Usage,
  profile: Profile,
  limits: Limits,
) {
  require on < run.stretches.size, are_legs_of(legs, run.stretches[on], profile, limits)
  require at < legs.size, are_gathered(bills, waiting, run, on, legs[..at], profile, limits)
  require identical(bill.legs[..], waiting + [legs[at]]), bill.reading.kind != :removed
  claim are_gathered(bills + [bill], [], run, on, legs[..at + 1], profile, limits)

  stretch = run.stretches[on]
  leg_fits(legs, at, stretch, profile, limits)
  meter.days_are_ordered(stretch)
  own = legs[..at + 1].sum(leg => leg.units)
  prove bill.reading == stretch.readings[at + 1]
  prove stretch.readings[1..at + 2] == stretch.readings[1..at + 1] + [bill.reading]
  prove bill.exact_units() == waiting.sum(leg => leg.units) + legs[at].units
  prove total(bills + [bill]) == metered(run.stretches[..on]) + own
  prove (stretch.last().kind == :removed) == (on < run.stretches.size - 1)
  prove run.is_in_place(on, bill.period.end)
  prove bill.fits(stretch, own, profile, limits)
  prove bill.fits_run(run, total(bills + [bill]), profile, limits)
  prove bill.has_legs_on(run.stretches, profile, limits)
  one_more_fits(bills, bill, run, profile, limits)
}

proof fn one_more_fits(bills: [Usage], bill: Usage, run: Run, profile: Profile, limits: Limits) {
  require all_fit(bills, run, profile, limits),
    bill.fits_run(run, total(bills + [bill]), profile, limits)
  claim all_fit(bills + [bill], run, profile, limits)
}

proof fn meter_is_done(
  bills: [Usage],
  waiting: [Leg],
  run: Run,
  on: Size,
  legs: [Leg],
  profile: Profile,
  limits: Limits,
) {
  require on < run.stretches.size, are_legs_of(legs, run.stretches[on], profile, limits)
  require are_gathered(bills, waiting, run, on, legs, profile, limits)
  claim if on + 1 < run.stretches.size {
    are_gathered(bills, waiting, run, on + 1, [], profile, limits)
  } else {
    are_bills_of(bills, run, profile, limits)
  }

  stretch = run.stretches[on]
  prove legs[legs.size - 1].period.end == stretch.last().day
  prove not stretch.is_measured() or legs.sum(leg => leg.units) == stretch.metered_units()
  prove on + 1 == run.stretches.size or stretch.is_replaced_by(run.stretches[on + 1])
}

pub proof fn vacant_legs_are_empty(used: Usage, run: Run, profile: Profile, limits: Limits) {
  require used.has_legs_on(run.stretches, profile, limits)
  require profile.vacant.fill(used.period.start, used.period.end)
  require every stretch in run.stretches {
    if stretch.first().day <= used.period.end and used.period.start <= stretch.last().day {
      stretch.is_measured() and not profile.vacant.fill(stretch.first().day, stretch.last().day)
    }
  }

  claim used.exact_units() == 0

  periods.cover_is_ordered(used.legs.map(leg => leg.period), used.period.start, used.period.end)
  prove every at in 0..used.legs.size { used.legs[at].units == 0 } by {
    prove every stretch in run.stretches {
      if used.legs[at].fits(stretch, profile, limits) { used.legs[at].units == 0 }
    } by {
      vacant_leg_is_empty(used.legs[at], stretch, profile, limits)
    }
  }
}

proof fn vacant_leg_is_empty(leg: Leg, stretch: Stretch, profile: Profile, limits: Limits) {
  require profile.vacant.fill(leg.period.start, leg.period.end)

  spec start = stretch.first().day
  spec end = stretch.last().day
  claim if leg.fits(stretch, profile, limits) {
    start <= leg.period.start
      and leg.period.end <= end
      and (leg.units == 0 or not stretch.is_measured() or profile.vacant.fill(start, end))
  }

  meter.days_are_ordered(stretch)
  if leg.fits(stretch, profile, limits) and not profile.vacant.fill(start, end) {
    profiles.vacant_days_get_nothing(
      profile,
      stretch.metered_units(),
      start,
      end,
      leg.period.start,
      leg.period.end,
    )
  }
}
