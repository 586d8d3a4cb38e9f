// Lemmas for adding one meter's bills to those before, in `by_bill`, and about vacant bills.
part of usage

proof fn finished_bills(run: Run, at: Int, parts: [Usage], finished: [Usage]) {
  require 0 <= at < run.stretches.size, follows_readings(run.stretches[at], parts)
  require identical(
    finished,
    if at == run.stretches.size - 1 { parts } else { parts[..parts.size - 1] },
  )
  claim finished.map(bill => bill.reading) == run.stretches[at].bill_readings()
  claim every bill in finished { run.is_in_place(at, bill.period.end) }

  stretch = run.stretches[at]
  meter.days_are_ordered(stretch)
  prove (stretch.last().kind == :removed) == (at < run.stretches.size - 1)
  kept = stretch.readings[1..finished.size + 1]
  prove kept.filter(reading => reading.kind != :removed) == kept
}

proof fn still_fit(
  run: Run,
  at: Int,
  bills: [Usage],
  parts: [Usage],
  finished: [Usage],
  profile: Profile,
  limits: Limits,
) {
  require 0 <= at < run.stretches.size, all_fit(bills, run, profile, limits)
  require finished.size <= parts.size and identical(finished, parts[..finished.size])
  require every bill in finished { run.is_in_place(at, bill.period.end) }
  require all_fit_meter(
    parts,
    run.stretches[at],
    metered(run.stretches[..at]) - total(bills),
    profile,
    limits,
  )
  claim all_fit(bills + finished, run, profile, limits)

  joined = bills + finished
  prove every each in 0..joined.size {
    joined[each].fits_run(run, total(joined[..each + 1]), profile, limits)
  } by {
    if each >= bills.size {
      part = each - bills.size
      prove identical(joined[..each + 1], bills + parts[..part + 1])
    }
  }
}

pub proof fn vacant_legs_are_empty(used: Usage, run: Run, profile: Profile, limits: Limits) {
  require used.has_legs_on(run.stretches, profile, limits)
  require profile.vacant.fill(used.period.start, used.period.end)
  require every stretch in run.stretches {
    if stretch.first().day <= used.period.end and used.period.start <= stretch.last().day {
      stretch.is_measured() and not profile.vacant.fill(stretch.first().day, stretch.last().day)
    }
  }

  claim used.exact_units() == 0

  periods.cover_is_ordered(used.legs.map(leg => leg.period), used.period.start, used.period.end)
  prove every at in 0..used.legs.size { used.legs[at].units == 0 } by {
    prove used.period.start <= used.legs[at].period.start
      and used.legs[at].period.end <= used.period.end
    prove every stretch in run.stretches {
      if used.legs[at].fits(stretch, profile, limits) { used.legs[at].units == 0 }
    } by {
      vacant_leg_is_empty(used.legs[at], stretch, profile, limits)
    }
  }
}

proof fn vacant_leg_is_empty(leg: Leg, stretch: Stretch, profile: Profile, limits: Limits) {
  require profile.vacant.fill(leg.period.start, leg.period.end)

  spec start = stretch.first().day
  spec end = stretch.last().day
  claim if leg.fits(stretch, profile, limits) {
    start <= leg.period.start
      and leg.period.end <= end
      and (leg.units == 0 or not stretch.is_measured() or profile.vacant.fill(start, end))
  }

  meter.days_are_ordered(stretch)
  if leg.fits(stretch, profile, limits) and not profile.vacant.fill(start, end) {
    profiles.vacant_days_get_nothing(
      profile,
      stretch.metered_units(),
      start,
      end,
      leg.period.start,
      leg.period.end,
    )
  }
}
