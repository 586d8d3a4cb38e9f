// Short ways for tests to write their inputs.
import time { Date }
import ./account { Account }
import ./history { Replacement }
import ./limits { Limits }
import ./meter { ConfirmedUnits, Dial, Digits, Reading }
import ./periods { Day, Period }
import ./profiles { Profile, SeasonalWeights }
import ./rates { Money, Price, Rate, Tier }
import ./shares { Units }
import ./tariff { DatedRate, Tariff }
import ./vacancies { Vacancies, Vacancy }

pub const even_weights: SeasonalWeights = [1; 12]

pub fn never_vacant(weights: SeasonalWeights) -> Profile {
  Profile { weights, vacant: vacancies.no_vacancies }
}

pub fn day(date: Str) -> Day { (Date.parse(date) else panic("not a date")).day_number() }

pub fn between(start: Str, end: Str) -> Period { Period { start: day(start), end: day(end) } }

// Each pair is a first and a last day.
pub fn vacant(dates: [(Str, Str)]) -> Vacancies {
  Vacancies {
    listed: dates.map(((first, last)) => Vacancy { first_day: day(first), last_day: day(last) }),
  }
}

pub fn actual(date: Str, value: Units) -> Reading {
  Reading { day: day(date), kind: :actual, value }
}

pub fn confirmed(date: Str, value: Units, units: ConfirmedUnits) -> Reading {
  Reading { ..actual(date, value), confirmed_units: units }
}

pub fn estimate(date: Str, value: Units) -> Reading {
  Reading { day: day(date), kind: :estimate, value }
}

pub fn charged(amount: Money, reading: Reading) -> Reading {
  Reading { ..reading, charged: amount }
}

pub fn replaced_on(
  date: Str,
  old_final: Units,
  new_initial: Units,
  new_digits: Digits = 5,
  confirmed_units: ConfirmedUnits? = none,
) -> Replacement {
  Replacement {
    day: day(date),
    old_final,
    new_initial,
    new_dial: Dial(new_digits),
    confirmed_units,
  }
}

// Each tier is a month's limit, and the price of the units above it.
pub fn rate(
  from: Str,
  unit_price: Price,
  daily_charge: Price = 0,
  tiers: [(Units, Price)] = [],
) -> DatedRate {
  listed = tiers.map(((above, price)) => Tier { above, unit_price: price })
  DatedRate { from: day(from), rate: Rate { daily_charge, unit_price, tiers: listed } }
}

// The customer uses up to 50 units a day, in any season.
pub fn account_with(
  take dated: List<DatedRate>,
  readings: [Reading],
  replacements: [Replacement] = [],
  digits: Digits = 5,
  away: [(Str, Str)] = [],
) -> Account {
  Account {
    name: "A",
    limits: Limits { min_daily: 0, max_daily: 50 },
    weights: even_weights,
    vacant: vacant(away),
    prices: Tariff { dated },
    runs: history.arrange(Dial(digits), readings, replacements),
  }
}

pub const winter: Str = embed "../examples/winter.json"

pub fn winter_with(original: Str, changed: Str) -> Text {
  require winter.contains(original)

  winter.replace(original, changed)
}
