// Works out what was billed too late, and has to be written off.
import ./account { Account }
import ./periods { Day, Period }
import ./rates { Money }
import ./statement { Bill, RebilledRun }
import ./tariff { Portion }
import ./usage { Usage }

// A bill that's been corrected. Only these get a write-off.
data Correction { used: Usage, old_charge: Money, charge: Money } where charge >= 0

fn Correction.of(bill: Bill) -> Correction? {
  :corrected(charge) = bill.outcome else return none
  Correction { used: bill.used, old_charge: bill.old_charge, charge }
}

fn corrections(runs: [RebilledRun]) -> List<Correction> {
  runs.flat_map(run => run.bills.filter_map(bill => Correction.of(bill)))
}

// What the bill's days before the cutoff would cost as a bill of their own.
fn price_before(customer: Account, used: Usage, cutoff: Day) -> Money {
  require used.period.start < cutoff

  portions = used.legs.filter(leg => leg.period.start < cutoff).map(leg => Portion {
    period: Period { ..leg.period, end: min(leg.period.end, cutoff) },
    units: customer.weights.share_before(leg.units, leg.period, cutoff),
  })

  customer.prices.charge(Period { ..used.period, end: cutoff }, portions, customer.weights)
}

// How much of the amount falls before the cutoff, in cents. A half goes to the higher amount, even
// below zero, which none of the usual ways of rounding does.
fn Correction.part_before(self, amount: Money, cutoff: Day, customer: Account) -> i128 {
  if @used.period.end <= cutoff { return amount.units }
  if cutoff <= @used.period.start or @charge == 0 { return 0 }
  price = min(price_before(customer, @used, cutoff), @charge)
  (i128(amount.units) * price.units + @charge.units / 2).floor_div(@charge.units)
}
