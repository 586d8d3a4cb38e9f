// Writes account files, for the tests that run the command.
import ./helpers { rate }
import ./history { Replacement }
import ./meter { Reading }
import ./periods { date_of }
import ./tariff { DatedRate }

// `back_billing` and `vacancies` are JSON, so that a test can give a malformed one. `limit_of` and
// `away` write the usual ones.
pub data TestFile {
  name: Text = "A",
  digits: Int = 5,
  min_daily: Int? = none,
  max_daily: Int = 60,
  weights: [Int; 12]? = none,
  rates: List<DatedRate> = [rate("2020-01-01", 0.10)],
  readings: List<Reading>,
  replacements: List<Replacement> = [],
  back_billing: Text? = none,
  vacancies: Text? = none,
}

pub fn limit_of(months: Int, rebill_date: Str) -> Text {
  "\{\"months\": {months}, \"rebill_date\": \"{rebill_date}\"}"
}

// Each pair is a first and a last day.
pub fn away(dates: [(Str, Str)]) -> Text {
  list(dates.map(((first, last)) => "\{\"first_day\": \"{first}\", \"last_day\": \"{last}\"}"))
}

pub fn TestFile.text(self) -> Text {
  extras = optional("back_billing", @back_billing)
    + optional("vacancies", @vacancies)
    + optional("min_daily_units", @min_daily)
    + optional("seasonal_weights", @weights)
  """
    \{"account": "{@name}"{extras},
      "meter_digits": {@digits}, "max_daily_units": {@max_daily},
      "rates": {list(@rates.map(rate_entry))},
      "readings": {list(@readings.map(reading_entry))},
      "replacements": {list(@replacements.map(replacement_entry))}}
    """
}

fn list(entries: [Text]) -> Text { "[{entries.join(", ")}]" }

// A field that follows another, on a line of its own, if it's given.
fn optional<T: Shown>(name: Str, value: T?) -> Text {
  if value is some(given) { ",\n  \"{name}\": {given}" } else { "" }
}

fn rate_entry(dated: DatedRate) -> Text {
  tiers =
    dated.rate.tiers.map(tier => "\{\"above\": {tier.above}, \"unit_price\": {tier.unit_price}}")
  """
    \{"from": "{date_of(dated.from)}", "daily_charge": {dated.rate.daily_charge},
      "unit_price": {dated.rate.unit_price}, "tiers": {list(tiers)}}
    """
}

fn reading_entry(reading: Reading) -> Text {
  extras = optional("charged", reading.charged)
    + optional("confirmed_units", reading.confirmed_units)
    + optional("customer_at_fault", reading.customer_at_fault)
  """
    \{"date": "{date_of(reading.day)}", "kind": "{reading.kind.name}",
      "value": {reading.value}{extras}}
    """
}

fn replacement_entry(replacement: Replacement) -> Text {
  digits = "{replacement.new_dial.turn - 1}".size
  extras = optional("confirmed_units", replacement.confirmed_units)
  """
    \{"date": "{date_of(replacement.day)}", "old_final": {replacement.old_final},
      "new_initial": {replacement.new_initial}, "new_digits": {digits}{extras}}
    """
}
