// Writes a simulated household's account file.
import ./household { Absence, Limit, Mark, Micros, World, date, max_daily }

pub fn money(cents: Int) -> Text {
  sign = if cents < 0 { "-" } else { "" }
  "{sign}{cents.abs() / 100}.{(cents.abs() % 100).zero_pad(2)}"
}

fn price(micros: Micros) -> Text { "0.{micros.zero_pad(6)}" }

fn rate_entry(world: World, at: Int) -> Text {
  plan = world.plans[at]
  tiers = List.filled_by(plan.tiers.size, tier => {
    "\{\"above\": {plan.tier_start(tier)}, \"unit_price\": {price(plan.tiers[tier].price)}}"
  })

  """
    \{"from": "{date(world.plan_start(at))}", "daily_charge": {price(plan.daily)},
      "unit_price": {price(plan.price)}, "tiers": [{tiers.join(",")}]}
    """
}

fn confirmation(mark: Mark) -> Text {
  if mark.confirmed is some(units) { ", \"confirmed_units\": {units}" } else { "" }
}

fn reading_entry(mark: Mark) -> Text {
  charged = if mark.charged is some(cents) { ", \"charged\": {money(cents)}" } else { "" }
  fault = if mark.at_fault is some(is_so) { ", \"customer_at_fault\": {is_so}" } else { "" }
  """
    \{"date": "{date(mark.day)}", "kind": "{mark.kind.name}",
      "value": {mark.value()}{charged}{confirmation(mark)}{fault}}
    """
}

fn replacement_entry(final: Mark, initial: Mark) -> Text {
  """
    \{"date": "{date(final.day)}", "old_final": {final.value()}{confirmation(final)},
      "new_initial": {initial.value()}, "new_digits": {initial.digits}}
    """
}

fn back_billing_entry(limit: Limit, marks: [Mark]) -> Text {
  "\{\"months\": {limit.months}, \"rebill_date\": \"{date(limit.rebill_day(marks))}\"}"
}

fn vacancy_entry(absence: Absence) -> Text {
  "\{\"first_day\": \"{date(absence.first)}\", \"last_day\": \"{date(absence.last)}\"}"
}

// The rates are the world's plans, unless `other_rates` gives their entries.
pub fn file_of(
  world: World,
  marks: [Mark],
  min_daily: Int = 0,
  limit: Limit? = none,
  away: [Absence] = [],
  other_rates: List<Text>? = none,
) -> Text {
  rates = other_rates else List.filled_by(4, at => rate_entry(world, at))
  var readings = List<Text>(), replacements = List<Text>()
  for at, mark in marks {
    if mark.ends_bill() { readings.push(reading_entry(mark)) }
    if mark.kind == :removed { replacements.push(replacement_entry(mark, marks[at + 1])) }
  }

  var extras = ""
  if limit is some(given) {
    extras.add(", \"back_billing\": {back_billing_entry(given, marks)}")
  }

  if not away.is_empty() {
    extras.add(", \"vacancies\": [{away.map(vacancy_entry).join(",")}]")
  }

  """
    \{"account": "M", "meter_digits": {marks[0].digits}{extras},
      "min_daily_units": {min_daily}, "max_daily_units": {max_daily},
      "seasonal_weights": {world.weights}, "rates": [{rates.join(",")}],
      "readings": [{readings.join(",")}], "replacements": [{replacements.join(",")}]}
    """
}
