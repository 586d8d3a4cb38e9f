// The exact rules for a run's bills and their units, which `by_bill` claims to follow.
part of usage

pub spec fn Usage.exact_units(self) -> Int { @legs.sum(leg => leg.units) }

// How many of those units no real reading follows yet.
pub spec fn Usage.still_estimated(self) -> Int {
  last = @legs[@legs.size - 1]
  if last.is_measured { 0 } else { last.units }
}

pub spec fn Usage.redistributed(self) -> Int { @exact_units() - @still_estimated() }

pub spec fn Usage.net_old_units(self) -> Int { @legs.sum(leg => leg.old_units) }

// A bill's figures on the meter that it was read from. `own_units` is that meter's corrected units,
// from the stretch's real reading to the end of the bill.
pub spec fn Usage.fits(
  self,
  stretch: Stretch,
  own_units: Int,
  profile: Profile,
  limits: Limits,
) -> Bool {
  first = stretch.first()

  // It has more than one leg just if it started on an earlier meter.
  if (@legs.size > 1) != (@period.start < first.day) { return false }
  if stretch.is_measured() {
    // The meter's usage is shared by season, and brings the dial to the corrected reading.
    @still_estimated() == 0
      and own_units
        == profile.used_by(stretch.metered_units(), first.day, stretch.last().day, @period.end)
      and @corrected_value() == (first.value + own_units) % stretch.dial.turn
  } else if @period.start < first.day {
    // The bill for a replacement takes the new meter's units from its first estimate.
    @reading == stretch.readings[1]
      and @corrected_value() == @reading.value
      and own_units
        == @still_estimated()
        == max(old_bills.step(limits, stretch.dial, first, stretch.readings[1]), 0)
  } else {
    not @reading.kind.is_real
  }
}

// `so_far` is the corrected units of the run's bills, up to and including this one.
pub spec fn Usage.fits_run(self, run: Run, so_far: Int, profile: Profile, limits: Limits) -> Bool {
  opaque
  any at in 0..run.stretches.size {
    run.is_in_place(at, @period.end)
      and @fits(run.stretches[at], so_far - metered(run.stretches[..at]), profile, limits)
  }
}

pub spec fn Usage.has_legs_on(
  self,
  stretches: [Stretch],
  profile: Profile,
  limits: Limits,
) -> Bool {
  every leg in @legs {
    any stretch in stretches { leg.fits(stretch, profile, limits) }
  }
}

pub spec fn metered(stretches: [Stretch]) -> Int {
  stretches.sum(stretch => stretch.metered_units())
}

pub spec fn total(bills: [Usage]) -> Int { bills.sum(bill => bill.exact_units()) }

// The bills follow one another from `start` to `end`, and each has at least a day.
pub spec fn cover(bills: [Usage], start: Int, end: Int) -> Bool {
  periods.cover(bills.map(bill => bill.period), start, end)
    and every bill in bills { bill.period.start < bill.period.end }
}

pub spec fn all_fit(bills: [Usage], run: Run, profile: Profile, limits: Limits) -> Bool {
  every at in 0..bills.size {
    bills[at].fits_run(run, total(bills[..at + 1]), profile, limits)
  }
}

pub spec fn are_bills_of(bills: [Usage], run: Run, profile: Profile, limits: Limits) -> Bool {
  bills.map(bill => bill.reading) == run.bill_readings()
    and cover(bills, run.first().day, run.last().day)
    and bills.sum(bill => bill.redistributed()) == metered(run.stretches)
    and (not run.latest().is_measured() or total(bills) == metered(run.stretches))
    and all_fit(bills, run, profile, limits)
    and every bill in bills { bill.has_legs_on(run.stretches, profile, limits) }
}
