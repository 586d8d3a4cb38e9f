// Reads and checks an account's file. README.md describes its fields.
import json { Json }
import ./history { Replacement }
import ./meter { ConfirmedUnits, Dial, Digits, Reading, Run }
import ./periods { is_written, read_day }
import ./rates { Money, Price, Rate, Tiers }
import ./review { Limits }
import ./seasons { DayWeight, Seasons }
import ./shares { Units }
import ./tariff { DatedRate, Tariff }

pub data Account { name: Text, limits: Limits, weights: Seasons, prices: Tariff, runs: List<Run> }

// Dates are text in these records, since it's Python's calendar that reads them.
data AccountFile is Json {
  account: Text,
  meter_digits: Digits,
  min_daily_units: Units = 0,
  max_daily_units: Units,
  seasonal_weights: [DayWeight; 12] = [1; 12],
  rates: List<RateEntry>,
  readings: List<ReadingEntry>,
  replacements: List<ReplacementEntry> = [],
} where min_daily_units <= max_daily_units, "min_daily_units is above max_daily_units"

data RateEntry { from: Text, daily_charge: Price = 0, unit_price: Price, tiers: Tiers = [] }

data ReadingEntry {
  date: Text,
  kind: EntryKind,
  value: Units,
  charged: Money?,
  confirmed_units: ConfirmedUnits?,
}

data ReplacementEntry {
  date: Text,
  old_final: Units,
  new_initial: Units,
  new_digits: Digits,
  confirmed_units: ConfirmedUnits?,
}

table EntryKind | kind: meter.Kind {
  actual        | :actual
  estimate      | :estimate
}

pub data RateOutOfOrder { from: Text }

spec fn RateEntry.says(self, dated: DatedRate) -> Bool {
  is_written(dated.from, @from)
    and dated.rate.daily_charge == @daily_charge
    and dated.rate.unit_price == @unit_price
    and dated.rate.tiers == @tiers
}

spec fn ReadingEntry.says(self, reading: Reading) -> Bool {
  is_written(reading.day, @date)
    and reading.kind == (if @kind == :actual { meter.Kind.actual } else { meter.Kind.estimate })
    and reading.value == @value
    and reading.charged == @charged
    and reading.confirmed_units == @confirmed_units
}

spec fn ReplacementEntry.says(self, replacement: Replacement) -> Bool {
  is_written(replacement.day, @date)
    and replacement.old_final == @old_final
    and replacement.new_initial == @new_initial
    and replacement.new_dial.turn == Int(10).power(@new_digits)
    and replacement.confirmed_units == @confirmed_units
}

spec fn are_read_as(entries: [RateEntry], dated: [DatedRate]) -> Bool {
  dated.size == entries.size and every at in 0..dated.size { entries[at].says(dated[at]) }
}

fn read_tariff(entries: [RateEntry]) -> Tariff {
  claim if succeeds { are_read_as(entries, result.dated) }

  var dated = List<DatedRate>()
  for entry in entries {
    from = read_day(entry.from)
    if dated.last() is some(before) and from <= before.from {
      fail RateOutOfOrder { from: entry.from }
    }

    rate = Rate {
      daily_charge: entry.daily_charge,
      unit_price: entry.unit_price,
      tiers: entry.tiers,
    }

    dated.push(DatedRate { from, rate })
  }

  Tariff { dated }
}

fn ReadingEntry.reading(self) -> Reading {
  claim if succeeds { @says(result) }

  day = read_day(@date)
  if @kind == :estimate and @confirmed_units is not none {
    fail history.Problem.confirmed_estimate(day)
  }

  Reading {
    day,
    kind: @kind.kind,
    value: @value,
    charged: @charged,
    confirmed_units: @confirmed_units,
  }
}

fn ReplacementEntry.replacement(self) -> Replacement {
  claim if succeeds { @says(result) }

  Replacement {
    day: read_day(@date),
    old_final: @old_final,
    new_initial: @new_initial,
    new_dial: Dial(@new_digits),
    confirmed_units: @confirmed_units,
  }
}

spec fn AccountFile.has_readings_of(self, runs: [Run]) -> Bool {
  first = runs.first() else return false
  readings = [first.first()] + runs.flat_map(run => run.bill_readings())
  replacements = runs.flat_map(run => history.replacements_in(run.stretches))
  meter.are_consecutive(runs)
    and first.stretches[0].dial.turn == Int(10).power(@meter_digits)
    and readings.size == @readings.size
    and every at in 0..readings.size { @readings[at].says(readings[at]) }
    and replacements.size == @replacements.size
    and every at in 0..replacements.size { @replacements[at].says(replacements[at]) }
}

// The account has the file's readings, replacements and rates, each once, in order and unaltered.
fn AccountFile.to_account(self) -> Account {
  claim if succeeds {
    @has_readings_of(result.runs) and are_read_as(@rates, result.prices.dated)
  }

  readings = @readings.map(entry => entry.reading())
  replacements = @replacements.map(entry => entry.replacement())

  // Each entry is read as it's written.
  prove every at in 0..@readings.size { @readings[at].says(readings[at]) }
  prove every at in 0..@replacements.size { @replacements[at].says(replacements[at]) }
  prices = read_tariff(@rates)
  runs = history.arrange(Dial(@meter_digits), readings, replacements)

  // The runs give back what was read.
  prove [runs[0].first()] + runs.flat_map(run => run.bill_readings()) == readings
  Account {
    name: @account,
    limits: Limits { min_daily: @min_daily_units, max_daily: @max_daily_units },
    weights: Seasons { by_month: @seasonal_weights },
    prices,
    runs,
  }
}

pub fn Account.parse(source: [u8]) -> Account {
  claim if succeeds { result.runs.size > 0 and meter.are_consecutive(result.runs) }

  json.decode_strict<AccountFile>(source).to_account()
}
