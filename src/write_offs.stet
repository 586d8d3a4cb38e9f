// Works out what was billed too late, and has to be written off.
part write_off_rules

import ./account { Account }
import ./back_billing { BackBilling }
import ./meter
import ./periods { Day, Period }
import ./rates { Money, TooMuchMoney }
import ./statement { Bill, RebilledRun }
import ./tariff { Portion }
import ./usage { Usage }

// A group's sum, which is zero if nothing was late, and its days before that sum's cutoff.
pub data WriteOff { amount: Money, period: Period, customer_at_fault: Bool } where amount >= 0

pub fn WriteOff.written_off(self) -> Money {
  claim result == 0 or not @customer_at_fault
  claim result == @amount or @customer_at_fault

  if @customer_at_fault { 0 } else { @amount }
}

// A bill that's been corrected. Only these get a write-off.
data Correction { used: Usage, old_charge: Money, charge: Money } where charge >= 0

fn Correction.of(bill: Bill) -> Correction? {
  claim if result is some(own) {
    bill.outcome == :corrected(own.charge)
      and own.old_charge == bill.old_charge
      and identical(own.used, bill.used)
  } else {
    bill.outcome is :held | :awaiting_reading
  }

  :corrected(charge) = bill.outcome else return none
  Correction { used: bill.used, old_charge: bill.old_charge, charge }
}

fn Correction.change(self) -> Money { rates.change(@old_charge, @charge) }

// A bill has a leg for each meter.
fn Correction.is_catch_up(self) -> Bool { @used.reading.kind == :actual or @used.legs.size > 1 }

fn corrections(runs: [RebilledRun]) -> List<Correction> {
  claim result.size == runs.sum(run => run.bills.count(bill => bill.outcome is :corrected(_)))

  runs.flat_map(run => run.bills.filter_map(bill => Correction.of(bill)))
}

// What the bill's days before the cutoff cost, at the whole bill's average prices.
fn price_of_earlier_days(customer: Account, used: Usage, cutoff: Day) -> Money {
  require used.period.start < cutoff
  claim if succeeds {
    result >= 0 and result.units == exact_price_of_earlier_days(customer, used, cutoff)
  }

  portions = used.corrected_portions(customer.vacant)
  begun = portions.filter(each => each.period.start < cutoff)
  earlier = begun.map(whole => Portion {
    period: Period { ..whole.period, end: min(whole.period.end, cutoff) },
    units: customer.profile().share_before(whole.units, whole.period, cutoff),
  })

  // These are the portions that the rules name.
  prove every at in 0..begun.size { earlier[at] == portion_before(begun[at], cutoff, customer) }
  customer.prices.charge_at_averages(cutoff, earlier, used.period, portions, customer.profile())
}

// How much of the amount falls before the cutoff, in cents. A half goes to the higher amount, even
// below zero, which none of the usual ways of rounding does.
fn Correction.prorated(self, amount: Money, cutoff: Day, customer: Account) -> i128 {
  claim if succeeds { result == @exact_prorated(amount.units, cutoff, customer) }

  if @used.period.end <= cutoff { return amount.units }
  if cutoff <= @used.period.start or @charge == 0 { return 0 }
  price = min(price_of_earlier_days(customer, @used, cutoff), @charge)
  (i128(amount.units) * price.units + @charge.units / 2).floor_div(@charge.units)
}

// A catch-up bill, and the bills since the one before.
data Group { earlier: List<Correction>, catch_up: Correction }

// A run's corrected bills end with a catch-up bill, so none is left over, and no group spans a
// hold.
fn groups_of(take bills: List<Correction>) -> List<Group> {
  claim are_groups_of(old bills, result)

  var groups = List<Group>(), earlier = List<Correction>()
  for at, bill in take bills {
    invariant identical(groups.flat_map(group => group.bills()) + earlier, (old bills)[..at])

    if bill.is_catch_up() {
      groups.push(Group { earlier: replace(edit earlier, []), catch_up: bill })
    } else {
      earlier.push(bill)
    }
  }

  groups
}

fn Group.period(self) -> Period {
  first = @earlier.first() else @catch_up
  Period { start: first.used.period.start, end: @catch_up.used.period.end }
}

fn Group.earlier_changes_before(self, cutoff: Day, customer: Account) -> i128 {
  claim if succeeds { result == changes_before(@earlier, cutoff, customer) }

  var cents = i128(0)
  for bill in @earlier { cents += bill.prorated(bill.change(), cutoff, customer) }
  cents
}

// What the catch-up came too late for. Its own bill is late too, whatever that charged.
fn Group.late_catch_up(self, cutoff: Day, customer: Account) -> i128 {
  claim if succeeds { result == @exact_late_catch_up(cutoff, customer) }

  @earlier_changes_before(cutoff, customer) + @catch_up.prorated(@catch_up.charge, cutoff, customer)
}

// What this rebill comes too late for.
fn Group.late_rebill(self, cutoff: Day, customer: Account) -> i128 {
  claim if succeeds { result == @exact_late_rebill(cutoff, customer) }

  late = @earlier_changes_before(cutoff, customer)
    + @catch_up.prorated(@catch_up.change(), cutoff, customer)
  var total = i128(@catch_up.change().units)
  for bill in @earlier { total += bill.change().units }
  min(late, total)
}

fn Group.write_off(self, limit: BackBilling, customer: Account) -> WriteOff {
  claim if succeeds { result.is_for(self, limit, customer) }

  reading = @catch_up.used.reading
  (catch_up_cutoff, rebill_cutoff) = (limit.cutoff(reading.day), limit.cutoff(limit.rebill_day))
  first = @late_catch_up(catch_up_cutoff, customer)
  second = @late_rebill(rebill_cutoff, customer)
  (cents, cutoff) = if first >= second { (first, catch_up_cutoff) } else { (second, rebill_cutoff) }
  whole = @period()
  WriteOff {
    amount: Money.units(Int.of(max(cents, 0)) else fail TooMuchMoney {}),
    period: Period { ..whole, end: cutoff.clamp(whole.start, whole.end) },
    customer_at_fault: reading.customer_at_fault == true,
  }
}

// There's one for each group, in date order, if the account has a back-billing limit.
pub fn assess(customer: Account, runs: [RebilledRun]) -> List<WriteOff> {
  claim if succeeds {
    if customer.back_billing is some(limit) {
      groups = groups_of(corrections(runs))
      result.size == groups.size
        and every at in 0..groups.size { result[at].is_for(groups[at], limit, customer) }
    } else {
      result.is_empty()
    }
  }

  limit = customer.back_billing else return []
  groups_of(corrections(runs)).map(group => group.write_off(limit, customer))
}
