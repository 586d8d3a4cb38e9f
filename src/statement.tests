import ./helpers { account_with, actual, charged, confirmed, estimate, rate, replaced_on }
import ./history { Replacement }
import ./tariff { DatedRate }

// Each bill's old charge and outcome. Until any later rates, a unit costs 0.10 up to 400 a month,
// and 0.50 beyond that.
fn charges(
  readings: [Reading],
  replacements: [Replacement] = [],
  later_rates: [DatedRate] = [],
  digits: meter.Digits = 5,
  away: [(Str, Str)] = [],
) -> List<(Money, Outcome)> {
  var dated: List<DatedRate> = [rate("2026-01-01", 0.10, tiers: [(400, 0.50)])]
  dated.extend(later_rates)
  customer = account_with(dated, readings, replacements, digits, away)
  rebill(customer).flat_map(run => run.bills.map(bill => (bill.old_charge, bill.outcome)))
}

fn mid_january_rise() -> DatedRate { rate("2026-01-16", 1) }

test "a catch-up no longer lands in the expensive tier" {
  expect charges([actual("2026-01-01", 0), estimate("2026-02-01", 50), actual("2026-03-01", 590)])
    == [(5, :corrected(31)), (110, :corrected(28))]
}

test "an overestimate is refunded" {
  expect charges([actual("2026-01-01", 0), estimate("2026-02-01", 700), actual("2026-03-01", 590)])
    == [(190, :corrected(31)), (0, :corrected(28))]
}

test "an old charge that's given is used, even if it's a credit" {
  credited = charged(-55, actual("2026-03-01", 590))
  expect charges([actual("2026-01-01", 0), estimate("2026-02-01", 700), credited])[1]
    == (-55, :corrected(28))
}

test "estimates after the last real reading are left alone" {
  readings = [actual("2026-01-01", 0), estimate("2026-02-01", 50), estimate("2026-03-01", 150)]
  expect charges(readings) == [(5, :awaiting_reading), (10, :awaiting_reading)]
}

test "the bill for a replacement is corrected, unless its estimate fits the old meter" {
  guesses: List<Reading> = [estimate("2026-02-01", 50), estimate("2026-03-01", 150)]
  expect charges([actual("2026-01-01", 1000)] + guesses, [replaced_on("2026-01-20", 1200, 0)])
    == [(25, :corrected(25)), (10, :awaiting_reading)]
  expect charges([actual("2026-01-01", 0)] + guesses, [replaced_on("2026-01-20", 200, 0)])
    == [(25, :held), (10, :held)]
}

test "bills that rest on a held reading aren't corrected, and later ones are" {
  readings = [
    actual("2026-01-01", 1000),
    estimate("2026-02-01", 1100),
    actual("2026-03-01", 900),
    actual("2026-04-01", 1300),
    actual("2026-05-01", 1400),
  ]

  expect charges(readings) == [(10, :held), (0, :held), (40, :held), (10, :corrected(10))]
}

test "units on a meter that was removed before a new rate aren't priced under it" {
  readings = [actual("2026-01-01", 0), actual("2026-01-31", 10)]

  // 150 × 0.10 on the old meter, and 10 × 1 on the new one.
  expect charges(readings, [replaced_on("2026-01-16", 150, 0)], [mid_january_rise()])
    == [(25, :corrected(25))]
}

test "a replacement doesn't divide a bill's tiers" {
  readings = [actual("2026-01-01", 0), actual("2026-02-01", 10)]
  expect charges(readings, [replaced_on("2026-01-16", 390, 0)]) == [(40, :corrected(40))]
}

test "estimates that add up to nearly a turn of the dial are refunded only once" {
  var readings: List<Reading> = [actual("2026-01-01", 5000)]
  for month in 2..=12 {
    readings.push(estimate("2026-{month.zero_pad(2)}-01", (5000 + 840 * (month - 1)) % 10_000))
  }

  // Eleven bills charged for 9,240 units in all, and the customer had used 8,000.
  readings.push(actual("2027-01-01", 3000))
  old_charges = charges(readings, digits: 4).map(bill => bill.0)
  expect old_charges == List.filled(11, Money(260)) + [0]
}

test "a vacancy moves corrected units across a change of rate, but not old units" {
  readings = [actual("2026-01-01", 0), actual("2026-01-31", 100)]
  (first_vacant, charge) = each(("2026-01-16", Money(10)), ("2026-01-01", Money(55)))
  expect charges(readings, [], [mid_january_rise()], away: [(first_vacant, "2026-01-30")])
    == [(55, :corrected(charge))]
}

test "vacant days count towards the tiers' limits" {
  readings = [actual("2026-01-01", 0), confirmed("2026-02-01", 400, 400)]
  expect charges(readings, away: [("2026-01-02", "2026-01-31")]) == [(40, :corrected(40))]
}

test "units on a meter that's read on the day it was installed go to the last day that isn't vacant" {
  readings = [actual("2026-01-01", 0), actual("2026-01-31", 10)]
  (first_vacant, charge) =
    each(("2026-01-17", Money(10)), ("2026-01-16", Money(1)), ("2026-01-01", Money(10)))
  away = [(first_vacant, "2026-01-30")]
  expect charges(readings, [replaced_on("2026-01-31", 0, 0)], [mid_january_rise()], away: away)
    == [(10, :corrected(charge))]
}
