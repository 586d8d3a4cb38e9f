// Reads and checks an account's file. README.md describes its fields.
import json { Json }
import ./back_billing { BackBilling, Months }
import ./history { Replacement }
import ./limits { Limits }
import ./meter { ConfirmedUnits, Dial, Digits, Reading, Run }
import ./periods { Day, date_of, is_written, read_day }
import ./profiles { Profile, SeasonalWeights }
import ./rates { Money, Price, Rate, Tiers }
import ./shares { Units }
import ./tariff { DatedRate, Tariff }
import ./vacancies { Vacancies, Vacancy }

pub data Account {
  name: Text,
  limits: Limits,
  weights: SeasonalWeights,
  vacant: Vacancies,
  prices: Tariff,
  runs: List<Run>,
  back_billing: BackBilling? = none,
}

pub fn Account.profile(self) -> Profile {
  claim result.weights == @weights and result.vacant == @vacant

  Profile { weights: @weights, vacant: @vacant }
}

// Dates are text in these records, since it's Python's calendar that reads them.
data AccountFile is Json {
  account: Text,
  meter_digits: Digits,
  min_daily_units: Units = 0,
  max_daily_units: Units,
  seasonal_weights: SeasonalWeights = [1; 12],
  rates: List<RateEntry>,
  readings: List<ReadingEntry>,
  replacements: List<ReplacementEntry> = [],
  back_billing: BackBillingEntry?,
  vacancies: List<VacancyEntry>?,
} where min_daily_units <= max_daily_units, "min_daily_units is above max_daily_units"

data RateEntry { from: Text, daily_charge: Price = 0, unit_price: Price, tiers: Tiers = [] }

data ReadingEntry {
  date: Text,
  kind: EntryKind,
  value: Units,
  charged: Money?,
  confirmed_units: ConfirmedUnits?,
  customer_at_fault: Bool?,
}

data ReplacementEntry {
  date: Text,
  old_final: Units,
  new_initial: Units,
  new_digits: Digits,
  confirmed_units: ConfirmedUnits?,
}

data BackBillingEntry { months: Months, rebill_date: Text }
data VacancyEntry { first_day: Text, last_day: Text }

table EntryKind | kind: meter.Kind {
  actual        | :actual
  estimate      | :estimate
}

pub data RateOutOfOrder { from: Text }

pub type BackBillingProblem =
  | no_such_date(Text)
  | before_last_reading(Day)
  | fault_without_limit(Day)

BackBillingProblem is Shown {
  fn text(self) -> Text {
    match self {
      :no_such_date(date) =>
        "back_billing.rebill_date, \"{date}\", isn't a calendar date (YYYY-MM-DD)"
      :before_last_reading(day) =>
        "back_billing.rebill_date is earlier than the last reading, on {date_of(day)}"
      :fault_without_limit(day) =>
        "the reading on {date_of(day)} can't have customer_at_fault without back_billing"
    }
  }
}

pub type VacancyProblem = no_such_date(Text) | ends_before_start(Day) | out_of_order(Day)

VacancyProblem is Shown {
  fn text(self) -> Text {
    match self {
      :no_such_date(date) => "in vacancies, \"{date}\" isn't a calendar date (YYYY-MM-DD)"
      :ends_before_start(day) => "in vacancies, the one from {date_of(day)} ends before it starts"
      :out_of_order(day) =>
        "in vacancies, the one from {date_of(day)} doesn't start after the one before it ends"
    }
  }
}

spec fn RateEntry.says(self, dated: DatedRate) -> Bool {
  is_written(dated.from, @from)
    and dated.rate.daily_charge == @daily_charge
    and dated.rate.unit_price == @unit_price
    and dated.rate.tiers == @tiers
}

spec fn ReadingEntry.says(self, reading: Reading) -> Bool {
  is_written(reading.day, @date)
    and reading.kind == (if @kind == :actual { meter.Kind.actual } else { meter.Kind.estimate })
    and reading.value == @value
    and reading.charged == @charged
    and reading.confirmed_units == @confirmed_units
    and reading.customer_at_fault == @customer_at_fault
}

spec fn ReplacementEntry.says(self, replacement: Replacement) -> Bool {
  is_written(replacement.day, @date)
    and replacement.old_final == @old_final
    and replacement.new_initial == @new_initial
    and replacement.new_dial.turn == Int(10).power(@new_digits)
    and replacement.confirmed_units == @confirmed_units
}

spec fn VacancyEntry.says(self, vacancy: Vacancy) -> Bool {
  is_written(vacancy.first_day, @first_day) and is_written(vacancy.last_day, @last_day)
}

spec fn are_listed_as(entries: [VacancyEntry], listed: [Vacancy]) -> Bool {
  listed.size == entries.size and every at in 0..listed.size { entries[at].says(listed[at]) }
}

spec fn AccountFile.has_back_billing(self, read_as: BackBilling?) -> Bool {
  entry = @back_billing else return read_as is none
  read_as is some(limit)
    and limit.months == entry.months
    and is_written(limit.rebill_day, entry.rebill_date)
}

spec fn are_read_as(entries: [RateEntry], dated: [DatedRate]) -> Bool {
  dated.size == entries.size and every at in 0..dated.size { entries[at].says(dated[at]) }
}

fn read_tariff(entries: [RateEntry]) -> Tariff {
  claim if succeeds { are_read_as(entries, result.dated) }

  var dated = List<DatedRate>()
  for entry in entries {
    from = read_day(entry.from)
    if dated.last() is some(before) and from <= before.from {
      fail RateOutOfOrder { from: entry.from }
    }

    rate = Rate {
      daily_charge: entry.daily_charge,
      unit_price: entry.unit_price,
      tiers: entry.tiers,
    }

    dated.push(DatedRate { from, rate })
  }

  Tariff { dated }
}

fn ReadingEntry.reading(self) -> Reading {
  claim if succeeds { @says(result) }

  day = read_day(@date)
  if @kind == :estimate and @confirmed_units is not none {
    fail history.Problem.confirmed_estimate(day)
  }

  Reading {
    day,
    kind: @kind.kind,
    value: @value,
    charged: @charged,
    confirmed_units: @confirmed_units,
    customer_at_fault: @customer_at_fault,
  }
}

fn ReplacementEntry.replacement(self) -> Replacement {
  claim if succeeds { @says(result) }

  Replacement {
    day: read_day(@date),
    old_final: @old_final,
    new_initial: @new_initial,
    new_dial: Dial(@new_digits),
    confirmed_units: @confirmed_units,
  }
}

fn read_back_billing(entry: BackBillingEntry?, readings: [Reading]) -> BackBilling? {
  given = entry else {
    if readings.first_where(reading => reading.customer_at_fault is not none) is some(reading) {
      fail BackBillingProblem.fault_without_limit(reading.day)
    }

    return none
  }

  rebill_day = read_day(given.rebill_date) catch periods.NoSuchDate(e) {
    fail BackBillingProblem.no_such_date(e.date)
  }

  if readings.last() is some(last) and rebill_day < last.day {
    fail BackBillingProblem.before_last_reading(last.day)
  }

  BackBilling { months: given.months, rebill_day }
}

fn VacancyEntry.vacancy(self) -> Vacancy {
  claim if succeeds { @says(result) }

  (first_day, last_day) = (read_day(@first_day), read_day(@last_day)) catch periods.NoSuchDate(e) {
    fail VacancyProblem.no_such_date(e.date)
  }

  if last_day < first_day { fail VacancyProblem.ends_before_start(first_day) }
  Vacancy { first_day, last_day }
}

fn read_vacancies(entries: [VacancyEntry]) -> Vacancies {
  claim if succeeds { are_listed_as(entries, result.listed) }

  var listed = List<Vacancy>()
  for entry in entries {
    vacancy = entry.vacancy()
    if listed.last() is some(before) and vacancy.first_day <= before.last_day {
      fail VacancyProblem.out_of_order(vacancy.first_day)
    }

    listed.push(vacancy)
  }

  Vacancies { listed }
}

spec fn AccountFile.has_readings_of(self, runs: [Run]) -> Bool {
  first = runs.first() else return false
  readings = [first.first()] + runs.flat_map(run => run.bill_readings())
  replacements = runs.flat_map(run => history.replacements_in(run.stretches))
  meter.are_consecutive(runs)
    and first.stretches[0].dial.turn == Int(10).power(@meter_digits)
    and readings.size == @readings.size
    and every at in 0..readings.size { @readings[at].says(readings[at]) }
    and replacements.size == @replacements.size
    and every at in 0..replacements.size { @replacements[at].says(replacements[at]) }
}

// The account has the file's readings, replacements, rates and vacancies, each once, in order and
// unaltered, and its back-billing limit.
fn AccountFile.to_account(self) -> Account {
  claim if succeeds {
    @has_readings_of(result.runs)
      and are_read_as(@rates, result.prices.dated)
      and @has_back_billing(result.back_billing)
      and are_listed_as(@vacancies else [], result.vacant.listed)
  }

  readings = @readings.map(entry => entry.reading())
  replacements = @replacements.map(entry => entry.replacement())

  // Each entry is read as it's written.
  prove every at in 0..@readings.size { @readings[at].says(readings[at]) }
  prove every at in 0..@replacements.size { @replacements[at].says(replacements[at]) }
  prices = read_tariff(@rates)
  runs = history.arrange(Dial(@meter_digits), readings, replacements)

  // The runs give back what was read.
  prove [runs[0].first()] + runs.flat_map(run => run.bill_readings()) == readings
  Account {
    name: @account,
    limits: Limits { min_daily: @min_daily_units, max_daily: @max_daily_units },
    weights: @seasonal_weights,
    vacant: read_vacancies(@vacancies else []),
    prices,
    runs,
    back_billing: read_back_billing(@back_billing, readings),
  }
}

pub fn Account.parse(source: [u8]) -> Account {
  claim if succeeds { result.runs.size > 0 and meter.are_consecutive(result.runs) }

  json.decode_strict<AccountFile>(source).to_account()
}
