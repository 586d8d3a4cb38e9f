// Rebills an account: reviews each run, redistributes its usage and prices its bills.
part promises

import ./account { Account }
import ./meter { Reading, Run, Stretch }
import ./periods
import ./rates { Money }
import ./review { Hold, Reviewer }
import ./shares { Units }
import ./usage { Usage }

pub type Outcome = corrected(Money) | held | awaiting_reading

pub data Bill { used: Usage, old_charge: Money, outcome: Outcome, vacant_days: Size }

pub data RebilledRun { bills: List<Bill>, holds: List<Hold> }

// Whether any of the bill's days come before a real reading.
spec fn can_be_corrected(run: Run, used: Usage) -> Bool {
  any stretch in run.stretches {
    stretch.is_measured() and used.period.start < stretch.last().day
  }
}

fn is_after_last_real_reading(run: Run, used: Usage) -> Bool {
  proved require run.first().day <= used.period.start < run.last().day
  claim result == not can_be_corrected(run, used)

  latest = run.latest()
  proof meter.stretches_are_ordered(run)
  not latest.is_measured() and used.period.start >= latest.first().day
}

spec fn Bill.is_priced(self, customer: Account, run: Run, is_held: Bool) -> Bool {
  period = @used.period
  has_old_charge = if @used.reading.charged is some(given) {
    @old_charge == given
  } else {
    customer.prices.is_price(
      @old_charge,
      period,
      @used.old_portions(),
      customer.profile().without_vacancies(),
    )
  }

  has_vacant_days = @vacant_days == customer.vacant.days_between(period.start, period.end)
  has_old_charge and has_vacant_days and match @outcome {
    :held => is_held
    :awaiting_reading => not is_held and not can_be_corrected(run, @used)
    :corrected(charge) => not is_held
      and can_be_corrected(run, @used)
      and charge >= 0
      and customer.prices.is_price(
        charge,
        period,
        @used.corrected_portions(customer.vacant),
        customer.profile(),
      )
  }
}

fn price_bill(customer: Account, run: Run, used: Usage, is_held: Bool) -> Bill {
  proved require run.first().day <= used.period.start < run.last().day
  claim if succeeds {
    identical(result.used, used) and result.is_priced(customer, run, is_held)
  }

  old_charge = used.reading.charged else customer.prices.charge(
    used.period,
    used.old_portions(),
    customer.profile().without_vacancies(),
  )

  outcome: Outcome = if is_held {
    :held
  } else if is_after_last_real_reading(run, used) {
    :awaiting_reading
  } else {
    :corrected(
      customer.prices.charge(
        used.period,
        used.corrected_portions(customer.vacant),
        customer.profile(),
      )
    )
  }

  Bill { used, old_charge, outcome, vacant_days: customer.vacant.days_in(used.period) }
}

spec fn RebilledRun.usage(self) -> [Usage] { @bills.map(bill => bill.used) }

spec fn is_sound(
  customer: Account,
  run: Run,
  rebilled: RebilledRun,
  starts_from_held: Bool,
) -> Bool {
  // A run is held if it starts from a held reading or has one of its own, and only then.
  is_held =
    starts_from_held or not review.has_nothing_to_hold(customer.limits, run, customer.vacant)
  rebilled.holds.is_empty() != is_held
    and usage.are_bills_of(rebilled.usage(), run, customer.profile(), customer.limits)
    and every bill in rebilled.bills { bill.is_priced(customer, run, is_held) }
}

pub spec fn is_rebilled(customer: Account, rebilled: [RebilledRun]) -> Bool {
  rebilled.size == customer.runs.size and every at in 0..rebilled.size {
    starts_from_held = review.fallback_after(customer.limits, customer.runs[..at]) is not none
    is_sound(customer, customer.runs[at], rebilled[at], starts_from_held)
  }
}

fn rebill_run(customer: Account, run: Run, take holds: List<Hold>) -> RebilledRun {
  claim if succeeds {
    identical(result.holds, old holds)
      and usage.are_bills_of(result.usage(), run, customer.profile(), customer.limits)
      and every bill in result.bills { bill.is_priced(customer, run, not result.holds.is_empty()) }
  }

  by_bill = usage.by_bill(run, customer.profile(), customer.limits)
  proof periods.cover_is_ordered(by_bill.map(used => used.period), run.first().day, run.last().day)
  var bills = List<Bill>()
  for at, used in by_bill {
    invariant identical(bills.map(bill => bill.used), by_bill[..at])

    bills.push(price_bill(customer, run, used, not holds.is_empty()))
  }

  RebilledRun { bills, holds }
}

pub fn rebill(customer: Account) -> List<RebilledRun> {
  claim if succeeds { is_rebilled(customer, result) }

  var reviewer = Reviewer(customer.limits), rebilled = List<RebilledRun>()
  for at, run in customer.runs {
    invariant reviewer.last_trusted == review.fallback_after(customer.limits, customer.runs[..at])

    // The runs so far are rebilled as `is_rebilled` asks.
    invariant every done in 0..at {
      starts_from_held = review.fallback_after(customer.limits, customer.runs[..done]) is not none
      is_sound(customer, customer.runs[done], rebilled[done], starts_from_held)
    }

    rebilled.push(rebill_run(customer, run, reviewer.review(run, customer.vacant)))
  }

  rebilled
}
