// What a customer can rely on. Each of these is about a harm, and is worded without the rules for
// holding and sharing. They hold of whatever `rebill` returns, since it claims `is_rebilled`.
part of statement

import ./old_bills

spec fn could_have_used(customer: Account, stretch: Stretch, units: Int) -> Bool {
  if stretch.last().confirmed_units is some(confirmed) { return units == confirmed }
  days = max(stretch.last().day - stretch.first().day, 1)
  stretch.is_measured()
    and 0 <= units <= customer.limits.max_daily * days
    and stretch.last().value == (stretch.first().value + units) % stretch.dial.turn
}

// Whatever the estimates were, the units that are charged for are exactly those that were really
// used on each meter, or else the bills are held.
pub proof fn true_usage_is_charged_or_held(
  customer: Account,
  rebilled: [RebilledRun],
  at: Size,
  truth: [Int],
) {
  require is_rebilled(customer, rebilled), at < rebilled.size
  require truth.size == customer.runs[at].stretches.size
  require every each in 0..truth.size {
    could_have_used(customer, customer.runs[at].stretches[each], truth[each])
  }

  claim every bill in rebilled[at].bills { bill.outcome is :held }
    or (every bill in rebilled[at].bills { bill.outcome is :corrected(_) }
      and rebilled[at].bills.sum(bill => bill.used.exact_units()) == truth.sum())

  run = customer.runs[at]
  bills = rebilled[at].bills
  if rebilled[at].holds.is_empty() {
    prove every each in 0..truth.size { run.stretches[each].metered_units() == truth[each] } by {
      plausible_usage_is_true(customer, run.stretches[each], truth[each])
    }

    prove run.stretches.map(stretch => stretch.metered_units()) == truth
    prove run.latest().is_measured()
    prove every each in 0..bills.size { bills[each].used.period.start < run.last().day }
  }
}

proof fn plausible_usage_is_true(customer: Account, stretch: Stretch, units: Int) {
  require could_have_used(customer, stretch, units),
    review.has_plausible_usage(customer.limits, stretch)
  claim stretch.metered_units() == units
}

// No corrected bill rests on an implausible reading. It has estimated units only if it ends on a
// new meter that has no real reading yet, and then no more than the customer could have used on
// that.
pub proof fn nothing_implausible_is_charged(
  customer: Account,
  rebilled: [RebilledRun],
  at: Size,
  bill: Size,
) {
  require is_rebilled(customer, rebilled), at < rebilled.size, bill < rebilled[at].bills.size
  require rebilled[at].bills[bill].outcome is :corrected(_)

  spec run = customer.runs[at]
  spec used = rebilled[at].bills[bill].used
  spec since = run.latest().first()
  claim every stretch in run.stretches { review.has_plausible_usage(customer.limits, stretch) }
  claim used.still_estimated() == 0
    or (not run.latest().is_measured()
      and since.kind == :installed
      and used.period.start < since.day <= used.period.end
      and used.still_estimated() <= customer.limits.max_daily * max(used.period.end - since.day, 1))

  all = rebilled[at].usage()
  so_far = usage.total(all[..bill + 1])
  prove used.fits_run(run, so_far, customer.profile(), customer.limits)
  meter.stretches_are_ordered(run)
  periods.cover_is_ordered(all.map(each => each.period), run.first().day, run.last().day)
  prove every each in 0..run.stretches.size - 1 {
    run.stretches[each].is_replaced_by(run.stretches[each + 1])
  }

  prove run.latest().is_measured() or used.period.start < since.day
  if since.kind == :installed and not run.latest().is_measured() {
    review.billed_estimate_is_in_reach(customer.limits, run, customer.vacant)
  }
}

// Corrected bills share exactly the units that a clerk confirmed. Without that, a reading that
// slips back a little is never charged for as nearly a turn of the dial.
pub proof fn shared_units_are_confirmed_or_short_of_a_turn(
  customer: Account,
  rebilled: [RebilledRun],
  at: Size,
  bill: Size,
) {
  require is_rebilled(customer, rebilled), at < rebilled.size, bill < rebilled[at].bills.size
  require rebilled[at].bills[bill].outcome is :corrected(_)

  spec stretches = customer.runs[at].stretches
  claim rebilled[at].usage().sum(used => used.redistributed()) == usage.metered(stretches)
  claim every stretch in stretches {
    if stretch.last().confirmed_units is some(units) {
      stretch.metered_units() == units
    } else {
      10 * stretch.metered_units() < 9 * stretch.dial.turn
    }
  }
}

// However long the premises were vacant, the other days are never given more units than the
// customer could have used on them, unless a clerk confirmed those units.
pub proof fn occupied_days_are_never_overloaded(
  customer: Account,
  rebilled: [RebilledRun],
  at: Size,
  stretch: Stretch,
) {
  require is_rebilled(customer, rebilled), at < rebilled.size
  require any bill in rebilled[at].bills { bill.outcome is :corrected(_) }
  require customer.runs[at].stretches.has(stretch), stretch.last().confirmed_units is none

  spec days = range_list(stretch.first().day, stretch.last().day)
  spec occupied = days.count(day => not customer.vacant.has(day))
  claim occupied == 0 or stretch.metered_units() <= customer.limits.max_daily * occupied

  prove review.has_nothing_to_hold(customer.limits, customer.runs[at], customer.vacant)
  review.usage_fits_occupied_days(
    customer.limits,
    customer.runs[at],
    customer.vacant,
    stretch,
    occupied,
  )
}

// Suppose that a bill's estimate was made by adding plausible units to the reading that starts the
// bill, on that reading's dial. However many meters were put in meanwhile, the corrected bill has
// only units that real readings measured.
pub proof fn old_meter_estimate_adds_nothing(
  customer: Account,
  rebilled: [RebilledRun],
  at: Size,
  bill: Size,
  old_meter: Size,
  opening: Reading,
  added: Units,
) {
  require is_rebilled(customer, rebilled), at < rebilled.size, bill < rebilled[at].bills.size
  require rebilled[at].bills[bill].outcome is :corrected(_)
  require old_meter < customer.runs[at].stretches.size

  spec run = customer.runs[at]
  spec used = rebilled[at].bills[bill].used

  require run.stretches[old_meter].readings.has(opening), opening.kind is :actual | :estimate
  require opening.day == used.period.start, added <= customer.limits.max_daily * used.period.days()
  require used.reading.value == (opening.value + added) % run.stretches[old_meter].dial.turn

  claim used.exact_units() == used.redistributed()

  nothing_implausible_is_charged(customer, rebilled, at, bill)
  if used.still_estimated() > 0 {
    all = rebilled[at].usage()
    prove used.fits_run(run, usage.total(all[..bill + 1]), customer.profile(), customer.limits)

    // So this is the bill for the last replacement, and the review would have held it.
    prove used.reading == run.latest().readings[1]
    no_reading_is_inside_bill(run, all, bill)
    meter.old_meter_is_found(run, run.stretches.size - 1, old_meter, opening)
    review.missed_replacement_is_held(customer.limits, run, customer.vacant, old_meter, added)
  }
}

// Suppose the same of any new meter's first estimate, whether or not that meter has been read
// since. If corrected bills' old charges are worked out from it, it's taken to have billed no units
// on the new meter, so none are refunded.
pub proof fn old_meter_estimate_refunds_nothing(
  customer: Account,
  rebilled: [RebilledRun],
  at: Size,
  old_meter: Size,
  new_meter: Size,
  opening: Reading,
  added: Units,
) {
  require is_rebilled(customer, rebilled), at < rebilled.size
  require any bill in rebilled[at].bills { bill.outcome is :corrected(_) }
  require old_meter < new_meter < customer.runs[at].stretches.size

  spec run = customer.runs[at]
  spec guess = run.stretches[new_meter].readings[1]

  require not run.has_every_charge(), not guess.kind.is_real
  require run.stretches[old_meter].readings.has(opening), opening.kind is :actual | :estimate
  require every reading in run.bill_readings() { not opening.day < reading.day < guess.day }
  require added <= customer.limits.max_daily * (guess.day - opening.day)
  require guess.value == (opening.value + added) % run.stretches[old_meter].dial.turn

  claim old_bills.position(customer.limits, run.stretches[new_meter], 1) == 0

  meter.earlier_meters_are_removed(run, new_meter)
  meter.days_are_ordered(run.stretches[old_meter])
  meter.old_meter_is_found(run, new_meter, old_meter, opening)
  review.missed_replacement_moves_nothing(
    customer.limits, run, customer.vacant, old_meter, new_meter, added,
  )
}

proof fn no_reading_is_inside_bill(run: Run, bills: [Usage], at: Size) {
  require at < bills.size, usage.cover(bills, run.first().day, run.last().day)
  require bills.map(bill => bill.reading) == run.bill_readings()
  claim every reading in run.bill_readings() {
    not bills[at].period.start < reading.day < bills[at].period.end
  }

  prove every each in 1..bills.size { bills[each].period.start == bills[each - 1].period.end }
  prove every each in 0..at { bills[each].period.end <= bills[at].period.start }
}

// Suppose that an estimate was made by moving the reading before it less than half a turn, either
// way. If corrected bills have an old or a corrected charge that's worked out from it, then it went
// forward, and it's taken to have billed just the units that it added.
pub proof fn no_charge_rests_on_a_step_back(
  customer: Account,
  rebilled: [RebilledRun],
  at: Size,
  stretch: Stretch,
  estimate: Size,
  moved: Int,
) {
  require is_rebilled(customer, rebilled), at < rebilled.size
  require any bill in rebilled[at].bills { bill.outcome is :corrected(_) }
  require customer.runs[at].stretches.has(stretch), 0 < estimate < stretch.readings.size

  spec before = stretch.readings[estimate - 1]
  spec reading = stretch.readings[estimate]

  require not reading.kind.is_real, 2 * moved.abs() < stretch.dial.turn
  require reading.value == (before.value + moved).floor_mod(stretch.dial.turn)
  require not customer.runs[at].has_every_charge()
    or (before.kind == :installed and not stretch.is_measured())

  claim moved >= 0
  claim old_bills.position(customer.limits, stretch, estimate)
    == old_bills.position(customer.limits, stretch, estimate - 1) + moved

  review.relied_on_estimate_went_forward(
    customer.limits,
    customer.runs[at],
    customer.vacant,
    stretch,
    estimate,
  )
}

// Nothing is held unless one of the account's readings gives a reason.
pub proof fn nothing_is_held_without_cause(customer: Account, rebilled: [RebilledRun]) {
  require is_rebilled(customer, rebilled)
  require every run in customer.runs {
    review.has_nothing_to_hold(customer.limits, run, customer.vacant)
  }

  claim every run in rebilled {
    run.holds.is_empty() and every bill in run.bills { bill.outcome is not :held }
  }

  prove every at in 0..rebilled.size {
    review.fallback_after(customer.limits, customer.runs[..at]) is none
  }
}

// The reading that starts this run can be traced back, by plausible steps on one meter, to the
// account's first reading, a new meter's initial one or a confirmed one.
spec fn is_supported(customer: Account, at: Int) -> Bool {
  decreases at

  if not 0 < at < customer.runs.size { return at == 0 }
  ending = customer.runs[at - 1].latest()
  ending.last().confirmed_units is not none or any from in 0..at {
    start = customer.runs[from].latest().first()
    (start.kind == :installed or is_supported(customer, from))
      and every later in from + 1..at { customer.runs[later].stretches.size == 1 }
      and review.can_follow(customer.limits, ending.dial, start, ending.last())
  }
}

// However many misreadings agree with one another, no bill is corrected from one of them.
pub proof fn corrected_bills_start_from_a_supported_reading(
  customer: Account,
  rebilled: [RebilledRun],
  at: Size,
) {
  require is_rebilled(customer, rebilled), at < rebilled.size, meter.are_consecutive(customer.runs)
  require any bill in rebilled[at].bills { bill.outcome is :corrected(_) }
  claim is_supported(customer, at)

  trusted_reading_is_supported(customer, at)
}

proof fn trusted_reading_is_supported(customer: Account, at: Size) {
  require at < customer.runs.size, meter.are_consecutive(customer.runs)
  claim if review.fallback_after(customer.limits, customer.runs[..at]) is some(trusted) {
    any from in 0..at {
      trusted == customer.runs[from].latest().first()
        and (trusted.kind == :installed or is_supported(customer, from))
        and every later in from + 1..at { customer.runs[later].stretches.size == 1 }
    }
  } else {
    is_supported(customer, at)
  }

  decreases at

  if at > 0 {
    trusted_reading_is_supported(customer, at - 1)
    run = customer.runs[at - 1]
    prove run.latest().is_measured()
    prove (run.latest().first().kind == :installed) == (run.stretches.size > 1)
  }
}

// No earlier hold reaches past a confirmed reading.
pub proof fn confirmation_frees_later_bills(customer: Account, rebilled: [RebilledRun], at: Size) {
  require is_rebilled(customer, rebilled), 0 < at < rebilled.size
  require customer.runs[at - 1].last().confirmed_units is not none
  require review.has_nothing_to_hold(customer.limits, customer.runs[at], customer.vacant)
  claim every bill in rebilled[at].bills { bill.outcome is not :held }
}

spec fn RebilledRun.times_billed(self, day: Int) -> Int {
  @bills.count(bill => bill.used.period.start <= day < bill.used.period.end)
}

// Each day from the first reading to the last is in one bill, and no other day is in any.
pub proof fn each_day_is_billed_once(customer: Account, rebilled: [RebilledRun], day: Int) {
  require is_rebilled(customer, rebilled), rebilled.size > 0, meter.are_consecutive(customer.runs)
  claim rebilled.sum(run => run.times_billed(day))
    == if customer.runs[0].first().day <= day < customer.runs[rebilled.size - 1].last().day {
      1
    } else {
      0
    }

  prove every at in 0..rebilled.size {
    run = customer.runs[at]
    run.first().day <= run.last().day
      and rebilled[at].times_billed(day)
        == if run.first().day <= day < run.last().day { 1 } else { 0 }
  } by {
    periods.cover_has_day_once(
      rebilled[at].usage().map(used => used.period),
      customer.runs[at].first().day,
      customer.runs[at].last().day,
      day,
    )
  }

  prove every at in 0..rebilled.size {
    (start, end) = (customer.runs[0].first().day, customer.runs[at].last().day)
    start <= end
      and rebilled[..at + 1].sum(run => run.times_billed(day))
        == if start <= day < end { 1 } else { 0 }
  }
}

// The bills end at the account's own readings, each once, in order and unaltered.
pub proof fn readings_are_unaltered(customer: Account, rebilled: [RebilledRun]) {
  require is_rebilled(customer, rebilled)
  claim rebilled.flat_map(run => run.bills.map(bill => bill.used.reading))
    == customer.runs.flat_map(run => run.bill_readings())

  flat_map_same(
    rebilled,
    run => run.bills.map(bill => bill.used.reading),
    customer.runs,
    run => run.bill_readings(),
  )
}

// A customer who was away for the whole of a bill pays for no units in it, if each of its meters
// has an occupied day between two real readings.
pub proof fn vacant_bill_has_no_units(
  customer: Account,
  rebilled: [RebilledRun],
  at: Size,
  bill: Size,
) {
  require is_rebilled(customer, rebilled), at < rebilled.size, bill < rebilled[at].bills.size

  spec used = rebilled[at].bills[bill].used
  spec vacant = customer.vacant

  require vacant.fill(used.period.start, used.period.end)
  require every stretch in customer.runs[at].stretches {
    if stretch.first().day <= used.period.end and used.period.start <= stretch.last().day {
      stretch.is_measured() and not vacant.fill(stretch.first().day, stretch.last().day)
    }
  }

  claim used.exact_units() == 0

  usage.vacant_legs_are_empty(
    rebilled[at].usage()[bill],
    customer.runs[at],
    customer.profile(),
    customer.limits,
  )
}
