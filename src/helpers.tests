// Short ways for tests to write their inputs.
import time { Date }
import ./history { Replacement }
import ./meter { ConfirmedUnits, Dial, Reading }
import ./periods { Day, Period }
import ./seasons { Seasons }
import ./shares { Units }
import ./vacancies { Vacancies, Vacancy }

pub const even_seasons = Seasons { by_month: [1; 12] }

pub fn day(date: Str) -> Day { (Date.parse(date) else panic("not a date")).day_number() }

pub fn between(start: Str, end: Str) -> Period { Period { start: day(start), end: day(end) } }

// Each pair is a first and a last day.
pub fn vacant(dates: [(Str, Str)]) -> Vacancies {
  Vacancies {
    listed: dates.map(((first, last)) => Vacancy { first_day: day(first), last_day: day(last) }),
  }
}

pub fn actual(date: Str, value: Units) -> Reading {
  Reading { day: day(date), kind: :actual, value }
}

pub fn confirmed(date: Str, value: Units, units: ConfirmedUnits) -> Reading {
  Reading { ..actual(date, value), confirmed_units: units }
}

pub fn estimate(date: Str, value: Units) -> Reading {
  Reading { day: day(date), kind: :estimate, value }
}

// The new meter has five digits.
pub fn replaced_on(date: Str, old_final: Units, new_initial: Units) -> Replacement {
  Replacement { day: day(date), old_final, new_initial, new_dial: Dial(5) }
}

pub const winter: Str = embed "../examples/winter.json"

pub fn winter_with(original: Str, changed: Str) -> Text {
  require winter.contains(original)

  winter.replace(original, changed)
}
