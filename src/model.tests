// Simulates a household whose true usage is known, writes its file, and compares the printed report
// with a slow model that goes day by day and unit by unit. The model calls none of the program.
import time { Date }
import ./account { Account }
import ./report
import ./statement

type Days = Int where 1 <= it <= 45
type DailyUse = Int where 0 <= it <= 40
type NearTop = Int where 98_000 <= it <= 99_999
type Small = Int where 0 <= it <= 9
type Visit = actual | estimate(DailyUse) | replacement(NearTop)
data Step { days: Days, daily_use: DailyUse, visit: Visit }
type Steps = List<Step> where it.size <= 10

// Prices are in tenths of a cent. The last plan stays in force for good.
data Plan { days: Days, daily: u8, low: u8, high: u8, above: u8 }
data World { start_value: NearTop, weights: [Small; 12], plans: [Plan; 4] }

// The model counts days from shortly before a new year and a leap day.
fn date(day: Int) -> Date {
  Date { year: 2023, month: 12, day: 20 }.plus_days(day) else panic("a near date")
}

fn World.plan_start(self, at: Int) -> Int { @plans[..at].sum(plan => plan.days) }

fn World.plan_on(self, day: Int) -> Int {
  for at in reverse 0..4 {
    if @plan_start(at) <= day { return at }
  }

  panic("the first plan starts on day 0")
}

fn World.units_by_day(self, start: Int, end: Int, total: Int) -> List<Int> {
  var weights: List<Int> =
    List.filled_by(end - start, at => Int(@weights[date(start + at).month - 1]))
  if weights.sum() == 0 { weights = List.filled(end - start, 1) }
  whole = weights.sum()
  List.filled_by(
    weights.size,
    at => total * weights[..at + 1].sum() / whole - total * weights[..at].sum() / whole,
  )
}

fn World.charge(self, start: Int, end: Int, total: Int) -> Text {
  month = 28 * 29 * 30 * 31
  var mills = 0, units = [0; 4], months = [0; 4]
  for offset, used in @units_by_day(start, end, total) {
    today = date(start + offset)
    at = @plan_on(start + offset)
    mills += @plans[at].daily
    units[at] += used
    months[at] += month / time.days_in_month(today.year, today.month)
  }

  for at, plan in @plans {
    limit = (2 * months[at] * plan.above + month) / (2 * month)
    for unit in 1..=units[at] {
      mills += if unit <= limit { plan.low } else { plan.high }
    }
  }

  cents = (mills + 5) / 10
  "{cents / 100}.{(cents % 100).zero_pad(2)}"
}

fn price(mills: u8) -> Text { "0.{Int(mills).zero_pad(3)}" }

fn World.file(self, readings: [Text], replacements: [Text]) -> Text {
  rates = List.filled_by(4, at => {
    plan = @plans[at]
    """
      \{"from": "{date(@plan_start(at))}", "daily_charge": {price(plan.daily)},
        "unit_price": {price(plan.low)},
        "tiers": [\{"above": {plan.above}, "unit_price": {price(plan.high)}}]}
      """
  })

  """
    \{"account": "M", "meter_digits": 5, "max_daily_units": 40, "seasonal_weights": {@weights},
      "rates": [{rates.join(",")}], "readings": [{readings.join(",")}],
      "replacements": [{replacements.join(",")}]}
    """
}

fn reading_entry(day: Int, kind: Str, value: Int) -> Text {
  "\{\"date\": \"{date(day)}\", \"kind\": \"{kind}\", \"value\": {value % 100_000}}"
}

fn replacement_entry(day: Int, final: Int, initial: Int) -> Text {
  """
    \{"date": "{date(day)}", "old_final": {final % 100_000},
      "new_initial": {initial}, "new_digits": 5}
    """
}

// The words in each bill's row of the report.
fn printed_rows(file: Str) -> List<List<Text>> {
  text = report.render("M", statement.rebill(Account.parse(file)))
  text.lines()
    .filter(line => line.starts_with("202"))
    .map(line => line.words().map(word => "{word}"))
}

data ModelBill { start: Int, end: Int, kind: Text, shown: Int, old_units: Int }

test "the report agrees with a day-by-day model" (world: World, steps: Steps, last_use: DailyUse) {
  // These dials never roll over. Their values are only cut to five digits when they're written.
  var dial = Int(world.start_value), last_real = dial, last_shown = dial
  var today = 0, bill_start = 0, old_units = 0
  var readings: List<Text> = [reading_entry(0, "actual", dial)], replacements = List<Text>()
  var bills = List<ModelBill>(), units_on = List<Int>(), dial_after = List<Int>()
  for step in steps + [Step { days: 30, daily_use: last_use, visit: :actual }] {
    today += step.days
    dial += step.days * step.daily_use
    shown = if step.visit is :estimate(guess) { last_shown + guess * step.days } else { dial }
    old_units += shown - last_shown
    last_shown = shown
    if step.visit is not :estimate(_) {
      for used in world.units_by_day(units_on.size, today, dial - last_real) {
        last_real += used
        units_on.push(used)
        dial_after.push(last_real)
      }
    }

    if step.visit is :replacement(initial) {
      replacements.push(replacement_entry(today, dial, initial))
      dial = initial
      last_real = initial
      last_shown = initial
    } else {
      kind = if step.visit is :actual { "actual" } else { "estimate" }
      readings.push(reading_entry(today, kind, shown))
      bills.push(ModelBill {
        start: bill_start,
        end: today,
        kind,
        shown,
        old_units: max(old_units, 0),
      })

      bill_start = today
      old_units = 0
    }
  }

  rows = printed_rows(world.file(readings, replacements))
  expect rows.size == bills.size
  for at, bill in bills {
    units = units_on[bill.start..bill.end].sum()
    given = "{date(bill.start)} {date(bill.end - 1)} {bill.shown % 100_000} {bill.kind}"
    as_billed = "{bill.old_units} {world.charge(bill.start, bill.end, bill.old_units)}"
    corrected =
      "{dial_after[bill.end - 1] % 100_000} {units} {world.charge(bill.start, bill.end, units)}"
    expect rows[at][..9].join(" ") == "{given} {as_billed} {corrected}"
  }
}
