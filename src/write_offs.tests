import ./helpers { actual, day, even_seasons, replaced_on }
import ./history { Replacement }
import ./meter { Dial, Reading }
import ./rates { Price, Rate, Tier }
import ./review { Limits }
import ./seasons { Seasons }
import ./tariff { DatedRate, Tariff }

fn priced_at(unit_price: Price, take tiers: List<Tier> = []) -> Tariff {
  rate = Rate { daily_charge: 0, unit_price, tiers }
  Tariff { dated: [DatedRate { from: day("2026-01-01"), rate }] }
}

// A unit costs 1.00.
fn customer_with(readings: [Reading], replacements: [Replacement] = []) -> Account {
  Account {
    name: "A",
    limits: Limits { min_daily: 0, max_daily: 50 },
    weights: even_seasons,
    prices: priced_at(1),
    runs: history.arrange(Dial(5), readings, replacements),
  }
}

// The first bill's part of the amount, in cents.
fn part_of(amount: Money, cutoff: Str, customer: Account) -> i128 {
  corrections(statement.rebill(customer))[0].part_before(amount, day(cutoff), customer)
}

// Ten units a day, in January and February.
fn steady() -> Account {
  customer_with([actual("2026-01-01", 0), actual("2026-03-01", 590)])
}

test "a bill is wholly before a cutoff on the day of its reading, and not before its first day" {
  expect part_of(590, "2026-03-01", steady()) == 59_000
  expect part_of(590, "2026-02-28", steady()) == 58_000
  expect part_of(590, "2026-01-02", steady()) == 1000
  expect part_of(590, "2026-01-01", steady()) == 0
}

test "half a cent goes to the higher amount" {
  customer = customer_with([actual("2026-01-01", 0), actual("2026-01-21", 200)])
  expect part_of(0.03, "2026-01-11", customer) == 2
  expect part_of(-0.03, "2026-01-11", customer) == -1
  expect part_of(-0.03, "2026-01-12", customer) == -2
}

test "the earlier days' units are rounded down" {
  customer = customer_with([actual("2026-01-01", 0), actual("2026-01-11", 9)])
  expect part_of(9, "2026-01-02", customer) == 0
  expect part_of(9, "2026-01-10", customer) == 800
}

test "each meter's units go by the weights of its own days, or by days if those are all zero" {
  readings = [actual("2026-01-01", 0), actual("2026-03-01", 56)]
  customer = Account {
    ..customer_with(readings, [replaced_on("2026-01-11", 100, 0)]),
    weights: Seasons { by_month: [0, 1, 1, 1, 1, 1, 1, 1, 1, 1, 1, 1] },
  }

  expect part_of(156, "2026-01-06", customer) == 5000
  expect part_of(156, "2026-02-01", customer) == 10_000
  expect part_of(156, "2026-02-02", customer) == 10_200
}

test "units on a meter that's read on the day it was installed aren't on the earlier days" {
  readings = [actual("2026-01-01", 0), actual("2026-01-11", 7)]
  customer = customer_with(readings, [replaced_on("2026-01-11", 100, 0)])
  expect part_of(107, "2026-01-10", customer) == 9000
}

// All of the units are January's, so they pass a tier that the whole bill stays under.
fn january_heavy(unit_price: Price) -> Account {
  Account {
    ..steady(),
    weights: Seasons { by_month: [1, 0, 0, 0, 0, 0, 0, 0, 0, 0, 0, 0] },
    prices: priced_at(unit_price, [Tier { above: 300, unit_price: 5 }]),
  }
}

test "no more than the whole amount falls before a cutoff" {
  expect part_of(10, "2026-02-01", january_heavy(1)) == 1000
}

test "a bill that costs nothing has no part before a cutoff, unless it's wholly before" {
  expect part_of(-10, "2026-02-01", january_heavy(0)) == 0
  expect part_of(-10, "2026-03-01", january_heavy(0)) == -1000
}
