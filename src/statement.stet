// Rebills an account: reviews each run, redistributes its usage and prices its bills.
import ./account { Account }
import ./meter { Run }
import ./rates { Money }
import ./review { Hold, Reviewer }
import ./shares { Units }
import ./usage { Usage }

pub type Outcome = corrected(Money) | held | awaiting_reading

pub data Bill { used: Usage, old_charge: Money, outcome: Outcome }

pub data RebilledRun { bills: List<Bill>, holds: List<Hold> }

// An old bill whose reading was behind the one before charged for no units.
pub fn billed_units(used: Usage) -> Units { max(used.old_units, 0) }

fn is_after_last_real_reading(run: Run, used: Usage) -> Bool {
  latest = run.latest()
  not latest.is_measured() and used.period.start >= latest.first().day
}

fn price_bill(customer: Account, run: Run, used: Usage, is_held: Bool) -> Bill {
  claim if succeeds { identical(result.used, used) }
  claim if succeeds and result.outcome is :corrected(charge) { charge >= 0 and not is_held }

  old_charge = used.reading.charged
    else customer.prices.charge(used.period, billed_units(used), customer.weights)

  outcome: Outcome = if is_held {
    :held
  } else if is_after_last_real_reading(run, used) {
    :awaiting_reading
  } else {
    :corrected(customer.prices.charge(used.period, used.corrected_units(), customer.weights))
  }

  Bill { used, old_charge, outcome }
}

spec fn is_sound(customer: Account, run: Run, bills: [Bill]) -> Bool {
  // The redistributed units add up exactly to the usage between real readings.
  bills.sum(bill => bill.used.redistributed)
      == run.stretches.sum(stretch => stretch.metered_units())
    and every bill in bills {
      // No corrected charge is negative, or rests on an implausible reading.
      if bill.outcome is :corrected(charge) {
        charge >= 0 and every stretch in run.stretches { customer.limits.is_plausible(stretch) }
      }
    }
}

fn rebill_run(customer: Account, run: Run, edit reviewer: Reviewer) -> RebilledRun {
  proved require reviewer.limits == customer.limits
  claim reviewer.limits == customer.limits
  claim if succeeds { is_sound(customer, run, result.bills) }

  holds = reviewer.review(run)
  var bills = List<Bill>()
  for used in usage.by_bill(run, customer.weights, customer.limits) {
    bills.push(price_bill(customer, run, used, not holds.is_empty()))
  }

  RebilledRun { bills, holds }
}

pub fn rebill(customer: Account) -> List<RebilledRun> {
  claim if succeeds {
    result.size == customer.runs.size
      and every at in 0..result.size { is_sound(customer, customer.runs[at], result[at].bills) }
  }

  var reviewer = Reviewer(customer.limits), rebilled = List<RebilledRun>()
  for run in customer.runs { rebilled.push(rebill_run(customer, run, edit reviewer)) }
  rebilled
}
