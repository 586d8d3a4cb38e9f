// Reads and checks an account's file. README.md describes its fields.
import json { Json }
import ./history { Replacement }
import ./meter { Dial, Digits, Reading, Run }
import ./periods { read_day }
import ./rates { Money, Price, Rate, Tiers }
import ./review { Limits }
import ./seasons { DayWeight, Seasons }
import ./shares { Units }
import ./tariff { DatedRate, Tariff }

pub data Account { name: Text, limits: Limits, weights: Seasons, prices: Tariff, runs: List<Run> }

// Dates are text in these records, since it's Python's calendar that reads them.
data AccountFile is Json {
  account: Text,
  meter_digits: Digits,
  min_daily_units: Units = 0,
  max_daily_units: Units,
  seasonal_weights: [DayWeight; 12] = [1; 12],
  rates: List<RateEntry>,
  readings: List<ReadingEntry>,
  replacements: List<ReplacementEntry> = [],
} where min_daily_units <= max_daily_units, "min_daily_units is above max_daily_units"

data RateEntry { from: Text, daily_charge: Price = 0, unit_price: Price, tiers: Tiers = [] }
data ReadingEntry { date: Text, kind: EntryKind, value: Units, charged: Money? }
data ReplacementEntry { date: Text, old_final: Units, new_initial: Units, new_digits: Digits }

table EntryKind | kind: meter.Kind {
  actual        | :actual
  estimate      | :estimate
}

pub data RateOutOfOrder { from: Text }

fn read_tariff(entries: [RateEntry]) -> Tariff {
  var dated = List<DatedRate>()
  for entry in entries {
    from = read_day(entry.from)
    if dated.last() is some(before) and from <= before.from {
      fail RateOutOfOrder { from: entry.from }
    }

    rate = Rate {
      daily_charge: entry.daily_charge,
      unit_price: entry.unit_price,
      tiers: entry.tiers,
    }

    dated.push(DatedRate { from, rate })
  }

  Tariff { dated }
}

fn ReadingEntry.reading(self) -> Reading {
  Reading { day: read_day(@date), kind: @kind.kind, value: @value, charged: @charged }
}

fn ReplacementEntry.replacement(self) -> Replacement {
  Replacement {
    day: read_day(@date),
    old_final: @old_final,
    new_initial: @new_initial,
    new_dial: Dial(@new_digits),
  }
}

pub fn Account.parse(source: [u8]) -> Account {
  file = json.decode_strict<AccountFile>(source)
  readings = file.readings.map(entry => entry.reading())
  replacements = file.replacements.map(entry => entry.replacement())
  Account {
    name: file.account,
    limits: Limits { min_daily: file.min_daily_units, max_daily: file.max_daily_units },
    weights: Seasons { by_month: file.seasonal_weights },
    prices: read_tariff(file.rates),
    runs: history.arrange(Dial(file.meter_digits), readings, replacements),
  }
}
