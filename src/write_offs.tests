import ./helpers { account_with, actual, between, charged, day, estimate, rate, replaced_on }
import ./history { Replacement }
import ./meter { Reading }
import ./profiles { DayWeight }
import ./rates { Price }
import ./shares { Units }
import ./tariff { DatedRate }

fn priced_at(unit_price: Price, tiers: [(Units, Price)] = []) -> List<DatedRate> {
  [rate("2026-01-01", unit_price, tiers: tiers)]
}

// The first bill's part of the amount, in cents.
fn part_of(amount: Money, cutoff: Str, customer: Account) -> i128 {
  corrections(statement.rebill(customer))[0].prorated(amount, day(cutoff), customer)
}

// Ten units a day, in January and February.
fn steady() -> Account {
  account_with(priced_at(1), [actual("2026-01-01", 0), actual("2026-03-01", 590)])
}

test "a bill is wholly before a cutoff on the day of its reading, and not before its first day" {
  expect part_of(590, "2026-03-01", steady()) == 59_000
  expect part_of(590, "2026-02-28", steady()) == 58_000
  expect part_of(590, "2026-01-02", steady()) == 1000
  expect part_of(590, "2026-01-01", steady()) == 0
}

test "half a cent goes to the higher amount" {
  customer = account_with(priced_at(1), [actual("2026-01-01", 0), actual("2026-01-21", 200)])
  expect part_of(0.03, "2026-01-11", customer) == 2
  expect part_of(-0.03, "2026-01-11", customer) == -1
  expect part_of(-0.03, "2026-01-12", customer) == -2
}

test "the earlier days' units are rounded down" {
  customer = account_with(priced_at(1), [actual("2026-01-01", 0), actual("2026-01-11", 9)])
  expect part_of(9, "2026-01-02", customer) == 0
  expect part_of(9, "2026-01-10", customer) == 800
}

test "each meter's units go by the weights of its own days, or by days if those are all zero" {
  readings = [actual("2026-01-01", 0), actual("2026-03-01", 56)]
  customer = Account {
    ..account_with(priced_at(1), readings, [replaced_on("2026-01-11", 100, 0)]),
    weights: [0, 1, 1, 1, 1, 1, 1, 1, 1, 1, 1, 1],
  }

  expect part_of(156, "2026-01-06", customer) == 5000
  expect part_of(156, "2026-02-01", customer) == 10_000
  expect part_of(156, "2026-02-02", customer) == 10_200
}

test "units on a meter that's read on the day it was installed aren't on the earlier days" {
  readings = [actual("2026-01-01", 0), actual("2026-01-11", 7)]
  customer = account_with(priced_at(1), readings, [replaced_on("2026-01-11", 100, 0)])
  expect part_of(107, "2026-01-10", customer) == 9000
}

test "they are on the earlier days if all of the later ones are vacant" {
  readings = [actual("2026-01-01", 0), actual("2026-01-11", 7)]
  away = [("2026-01-06", "2026-01-10")]
  customer = account_with(priced_at(1), readings, [replaced_on("2026-01-11", 100, 0)], away: away)
  expect part_of(107, "2026-01-05", customer) == 8000
  expect part_of(107, "2026-01-06", customer) == 10_700
}

// All of the units are January's, so on its own it would pass a tier that the bill stays under.
fn january_heavy(unit_price: Price) -> Account {
  readings = [actual("2026-01-01", 0), actual("2026-03-01", 590)]
  Account {
    ..account_with(priced_at(unit_price, [(300, 5)]), readings),
    weights: [1, 0, 0, 0, 0, 0, 0, 0, 0, 0, 0, 0],
  }
}

test "the earlier days reach no tier that the whole bill doesn't" {
  expect part_of(590, "2026-01-17", january_heavy(1)) == 30_400
  expect part_of(10, "2026-02-01", january_heavy(1)) == 1000
}

// The bill's two units cost 1.00 each, and neither is under the sixth day's rate. The first six
// days have one unit, which is under that rate when they share it afresh.
fn with_unused_rate(unit_price: Price) -> Account {
  unused = rate("2026-01-06", unit_price, tiers: [(0, 0.01)])
  readings = [actual("2026-01-01", 0), actual("2026-01-11", 2)]
  account_with([rate("2026-01-01", 1), unused, rate("2026-01-07", 1)], readings)
}

test "under a rate where the bill has no units, an earlier unit costs unit_price" {
  expect part_of(2, "2026-01-07", with_unused_rate(1.50)) == 150
}

test "no more than the whole amount falls before a cutoff" {
  expect part_of(10, "2026-01-07", with_unused_rate(5)) == 1000
}

test "a bill that costs nothing has no part before a cutoff, unless it's wholly before" {
  expect part_of(-10, "2026-02-01", january_heavy(0)) == 0
  expect part_of(-10, "2026-03-01", january_heavy(0)) == -1000
}

type Small = Int where 0 <= it <= 9
type Micros = Int where 0 <= it <= 999_999
type YearsUnits = Int where 1 <= it <= 9999
type DayOfYear = Int where 1 <= it <= 364

// Rounding the charge and the part can cost half a cent each, and rounding a unit's price to six
// places under one more.
test "whatever the tiers, the days before a cutoff have the same share of the charge as of the units" (
  by_month: [Small; 12],
  prices: [Micros; 3],
  above: u8,
  units: YearsUnits,
  days: DayOfYear,
) {
  tiers: List<(Units, Price)> = [
    (above, Price.units(prices[1])),
    (2 * Int(above) + 1, Price.units(prices[2])),
  ]
  readings = [actual("2026-01-01", 0), actual("2027-01-01", units)]
  var customer = account_with(priced_at(Price.units(prices[0]), tiers), readings)
  for month, weight in by_month { customer.weights[month] = DayWeight(weight) }

  bill = corrections(statement.rebill(customer))[0]
  cutoff = bill.used.period.start + days
  earlier_units = customer.profile().share_before(units, bill.used.period, cutoff)
  cents = bill.prorated(bill.charge, cutoff, customer)
  expect (cents * units - bill.charge.units * earlier_units).abs() < 2 * units
}

// The limit is one month.
fn assessed(
  rebill_date: Str,
  readings: [Reading],
  replacements: [Replacement] = [],
) -> List<(Money, Period)> {
  customer = Account {
    ..account_with(priced_at(1), readings, replacements),
    back_billing: BackBilling { months: 1, rebill_day: day(rebill_date) },
  }

  assess(customer, statement.rebill(customer)).map(late => (late.amount, late.period))
}

// The corrected charges are 310, 280 and 310.
fn quarter(january: Money, february: Money, march: Money) -> List<Reading> {
  [
    actual("2026-01-01", 0),
    charged(january, estimate("2026-02-01", 100)),
    charged(february, estimate("2026-03-01", 200)),
    charged(march, actual("2026-04-01", 900)),
  ]
}

test "an overcharge offsets an undercharge, and is never taken back" {
  late = between("2026-01-01", "2026-03-01")
  expect assessed("2026-04-01", quarter(210, 310, 380)) == [(70, late)]
  expect assessed("2026-04-01", quarter(410, 250, 240)) == [(0, late)]
}

test "a late rebill's sum is used only if it's the larger" {
  expect assessed("2026-06-01", quarter(210, 280, 310))
    == [(100, between("2026-01-01", "2026-03-01"))]
  expect assessed("2026-06-01", quarter(210, 280, 309.99))
    == [(100.01, between("2026-01-01", "2026-04-01"))]
}

test "a late rebill's sum is no more than the group's total change" {
  readings = [
    actual("2026-01-01", 0),
    charged(0, estimate("2026-01-11", 10)),
    charged(170, actual("2026-01-21", 200)),
  ]

  expect assessed("2026-02-11", readings) == [(30, between("2026-01-01", "2026-01-11"))]
}

test "a replacement on the day of an estimate ends a group, and later estimates are in none" {
  readings = [actual("2026-01-01", 5000), estimate("2026-03-01", 0), estimate("2026-09-01", 10)]
  expect assessed("2026-09-01", readings, [replaced_on("2026-03-01", 5590, 0)])
    == [(310, between("2026-01-01", "2026-02-01"))]
}

test "a sum that's too large is refused" {
  most = Money.units(Int.max_value() / 2)
  expect assessed("2026-04-01", quarter(-most, -most, most)) fails TooMuchMoney {}
}

test "without a limit, nothing is written off" {
  expect assess(steady(), statement.rebill(steady())).is_empty()
}
