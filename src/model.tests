// Simulates a household whose true usage is known, writes its file, and compares the printed report
// with a slow model that goes day by day and unit by unit. The model calls none of the program.
import time { Date }
import ./account { Account }
import ./report
import ./statement
import ./write_offs

const max_daily = 40

type Days = Int where 0 <= it <= 45
type DailyUse = Int where 0 <= it <= max_daily
type Small = Int where 0 <= it <= 9
type Cents = Int where -9999 <= it <= 99_999

// A meter starts near the top of its dial, so that it often rolls over.
data Meter { digits: Int, below_top: Int } where 5 <= digits <= 12 and 1 <= below_top <= 2000

type Visit = actual | estimate(DailyUse) | replacement(Meter)
data Step { days: Days, daily_use: DailyUse, visit: Visit, charged: Cents? }
type Steps = List<Step> where 1 <= it.size <= 11

// Prices are in millionths. Each tier starts `gap` units a month above the one before.
type Micros = Int where 0 <= it <= 999_999
data PlanTier { gap: u8, price: Micros }
data Plan { days: Days, daily: Micros, price: Micros, tiers: List<PlanTier> } where tiers.size <= 3

// The last plan stays in force for good.
data World { meter: Meter, weights: [Small; 12], plans: [Plan; 4] }

// The rebill goes out `delay` days after the last reading. Short limits suit these short histories.
data Limit { months: Int, delay: u8 } where 1 <= months <= 4

// The premises are vacant on both of these days, and on those between.
data Absence { first: Int, last: Int }

fn is_vacant(day: Int, away: [Absence]) -> Bool { away.any(each => each.first <= day <= each.last) }

// The model counts days from shortly before a new year and a leap day.
fn date(day: Int) -> Date {
  Date { year: 2023, month: 12, day: 20 }.plus_days(day) else panic("a near date")
}

fn money(cents: Int) -> Text {
  sign = if cents < 0 { "-" } else { "" }
  "{sign}{cents.abs() / 100}.{(cents.abs() % 100).zero_pad(2)}"
}

// The household

// What was written down on one day. `position` never rolls over, unlike the dial that shows it.
type MarkKind = actual | estimate | removed | installed

data Mark {
  day: Int,
  kind: MarkKind,
  digits: Int,
  position: Int,
  charged: Cents? = none,
  confirmed: Int? = none,
  at_fault: Bool? = none,
}

fn Mark.turn(self) -> Int { Int(10).pow(@digits) }
fn Mark.value(self) -> Int { @position.floor_mod(@turn()) }
fn Mark.is_real(self) -> Bool { @kind != :estimate }
fn Mark.ends_bill(self) -> Bool { @kind is :actual | :estimate }

fn Meter.start(self, day: Int, kind: MarkKind) -> Mark {
  Mark { day, kind, digits: @digits, position: Int(10).pow(@digits) - @below_top }
}

fn live(first_meter: Meter, steps: Steps) -> List<Mark> {
  var marks: List<Mark> = [first_meter.start(0, :actual)], dial = marks[0].position
  for step in steps {
    // Only a replacement and the reading after it can share a day.
    before = marks[marks.size - 1]
    can_share_day = before.kind == :installed and step.visit is not :replacement(_)
    days = if can_share_day { step.days } else { max(step.days, 1) }
    dial += step.daily_use * if step.visit is :actual { max(days, 1) } else { days }
    seen = Mark { ..before, day: before.day + days, position: dial, charged: step.charged }
    match step.visit {
      :actual => marks.push(Mark { ..seen, kind: :actual })
      :estimate(guess) =>
        marks.push(Mark { ..seen, kind: :estimate, position: before.position + guess * days })
      :replacement(meter) => {
        marks.push(Mark { ..seen, kind: :removed, charged: none })
        marks.push(meter.start(seen.day, :installed))
        dial = marks[marks.size - 1].position
      }
    }
  }

  last = marks[marks.size - 1]
  if last.kind == :installed { marks.push(Mark { ..last, kind: :estimate }) }
  marks
}

// Its file

fn price(micros: Micros) -> Text { "0.{micros.zero_pad(6)}" }

fn World.plan_start(self, at: Int) -> Int { @plans[..at].sum(plan => max(plan.days, 1)) }
fn Plan.tier_start(self, at: Int) -> Int { at + @tiers[..at + 1].sum(tier => Int(tier.gap)) }

fn World.rate_entry(self, at: Int) -> Text {
  plan = @plans[at]
  tiers = List.filled_by(plan.tiers.size, tier => {
    "\{\"above\": {plan.tier_start(tier)}, \"unit_price\": {price(plan.tiers[tier].price)}}"
  })

  """
    \{"from": "{date(@plan_start(at))}", "daily_charge": {price(plan.daily)},
      "unit_price": {price(plan.price)}, "tiers": [{tiers.join(",")}]}
    """
}

fn confirmation(mark: Mark) -> Text {
  if mark.confirmed is some(units) { ", \"confirmed_units\": {units}" } else { "" }
}

fn reading_entry(mark: Mark) -> Text {
  charged = if mark.charged is some(cents) { ", \"charged\": {money(cents)}" } else { "" }
  fault = if mark.at_fault is some(is_so) { ", \"customer_at_fault\": {is_so}" } else { "" }
  """
    \{"date": "{date(mark.day)}", "kind": "{mark.kind.name}",
      "value": {mark.value()}{charged}{confirmation(mark)}{fault}}
    """
}

fn replacement_entry(final: Mark, initial: Mark) -> Text {
  """
    \{"date": "{date(final.day)}", "old_final": {final.value()}{confirmation(final)},
      "new_initial": {initial.value()}, "new_digits": {initial.digits}}
    """
}

fn World.file(self, marks: [Mark], min_daily: Int = 0) -> Text {
  @file_with_rates(List.filled_by(4, at => @rate_entry(at)), marks, min_daily)
}

fn World.file_with_rates(self, rates: [Text], marks: [Mark], min_daily: Int = 0) -> Text {
  var readings = List<Text>(), replacements = List<Text>()
  for at, mark in marks {
    if mark.ends_bill() { readings.push(reading_entry(mark)) }
    if mark.kind == :removed { replacements.push(replacement_entry(mark, marks[at + 1])) }
  }

  """
    \{"account": "M", "meter_digits": {marks[0].digits},
      "min_daily_units": {min_daily}, "max_daily_units": {max_daily},
      "seasonal_weights": {@weights}, "rates": [{rates.join(",")}],
      "readings": [{readings.join(",")}], "replacements": [{replacements.join(",")}]}
    """
}

fn Limit.rebill_day(self, marks: [Mark]) -> Int { marks[marks.size - 1].day + @delay }

fn Limit.added_to(self, file: Str, marks: [Mark]) -> Text {
  entry = "\{\"months\": {@months}, \"rebill_date\": \"{date(@rebill_day(marks))}\"}"
  file.replace(`"rates"`, "\"back_billing\": {entry}, \"rates\"")
}

fn with_vacancies(file: Str, away: [Absence]) -> Text {
  entries = away.map(each => {
    "\{\"first_day\": \"{date(each.first)}\", \"last_day\": \"{date(each.last)}\"}"
  })

  file.replace(`"rates"`, "\"vacancies\": [{entries.join(",")}], \"rates\"")
}

// Its units and charges

fn World.plan_on(self, day: Int) -> Int {
  for at in reverse 0..4 {
    if @plan_start(at) <= day { return at }
  }

  panic("the first plan starts on day 0")
}

fn World.units_by_day(self, start: Int, end: Int, total: Int, away: [Absence]) -> List<Int> {
  var sharing: List<Int> =
    List.filled_by(end - start, at => if is_vacant(start + at, away) { 0 } else { 1 })
  if sharing.sum() == 0 { sharing = List.filled(end - start, 1) }
  var weights: List<Int> =
    List.filled_by(end - start, at => sharing[at] * @weights[date(start + at).month - 1])
  if weights.sum() == 0 { weights = sharing }
  whole = weights.sum()
  List.filled_by(
    weights.size,
    at => total * weights[..at + 1].sum() / whole - total * weights[..at].sum() / whole,
  )
}

// How many units fall under one plan, and what they cost in millionths, without its daily charge.
data PlanUse { units: Int, micros: Int }

fn World.use_of_plan(self, at: Int, start: Int, by_day: [Int]) -> PlanUse {
  (plan, month) = (@plans[at], 28 * 29 * 30 * 31)
  var units = 0, months = 0, micros = 0
  for offset, used in by_day {
    if @plan_on(start + offset) != at { continue }
    today = date(start + offset)
    units += used
    months += month / time.days_in_month(today.year, today.month)
  }

  limits = List.filled_by(plan.tiers.size, tier => {
    (2 * months * plan.tier_start(tier) + month) / (2 * month)
  })

  for unit in 1..=units {
    passed = limits.count(limit => unit > limit)
    micros += if passed == 0 { plan.price } else { plan.tiers[passed - 1].price }
  }

  PlanUse { units, micros }
}

// In cents.
fn World.charge(self, start: Int, by_day: [Int]) -> Int {
  var micros = 0
  for offset in 0..by_day.size { micros += @plans[@plan_on(start + offset)].daily }
  for at in 0..4 { micros += @use_of_plan(at, start, by_day).micros }
  (micros + 5000) / 10_000
}

// The same for a bill's earlier days, at the average prices of the whole bill.
fn World.charge_at_averages(self, start: Int, earlier: [Int], whole: [Int]) -> Int {
  averages = List.filled_by(4, at => {
    used = @use_of_plan(at, start, whole)
    if used.units == 0 { Int(@plans[at].price) } else { used.micros / used.units }
  })

  var micros = 0
  for offset, units in earlier {
    at = @plan_on(start + offset)
    micros += @plans[at].daily + units * averages[at]
  }

  (micros + 5000) / 10_000
}

// From one mark to the next, on one meter.
data Leg { start: Int, end: Int, old_units: Int, units: Int, dial: Int, notes: List<Text> = [] }

fn estimate_notes(units: Int) -> List<Text> {
  match units {
    0 => []
    1 => ["1 unit still estimated"]
    else => ["{units} units still estimated"]
  }
}

fn vacancy_notes(start: Int, end: Int, away: [Absence]) -> List<Text> {
  days = List.filled_by(end - start, at => start + at).count(day => is_vacant(day, away))
  match days {
    0 => []
    1 => ["vacant for 1 day"]
    else => ["vacant for {days} days"]
  }
}

fn World.leg_to(self, marks: [Mark], at: Int, away: [Absence]) -> Leg {
  (before, mark) = (marks[at - 1], marks[at])
  from = marks[..at].last_where(each => each.is_real()) else panic("the first mark is real")
  (start, end) = (before.day, mark.day)
  old_units = mark.position - before.position
  to = marks[at..].first_where(each => each.is_real()) else {
    units = max(old_units, 0)
    return Leg { start, end, old_units, units, dial: mark.value(), notes: estimate_notes(units) }
  }

  total = to.confirmed else (to.position - from.position)
  by_day = @units_by_day(from.day, to.day, total, away)
  earlier = by_day[..before.day - from.day].sum()
  so_far = if mark.is_real() { total } else { by_day[..mark.day - from.day].sum() }
  var notes = List<Text>()
  if (from.value() + earlier) / from.turn() < (from.value() + so_far) / from.turn() {
    notes.push("dial rolled over")
  }

  error = before.position - from.position - earlier
  if mark.is_real() and error != 0 {
    notes.push("last estimate was {error.abs()} too {if error > 0 { "high" } else { "low" }}")
  }

  if mark.kind == :removed {
    notes.push("meter replaced on {date(mark.day)} at {mark.value()}")
  }

  dial = (from.value() + so_far) % from.turn()
  Leg { start, end, old_units, units: so_far - earlier, dial, notes }
}

// A leg that has no days adds its units to the bill's last that isn't vacant, or else to its last.
fn day_for_extra_units(start: Int, end: Int, away: [Absence]) -> Int {
  List.filled_by(end - start, at => start + at).filter(day => not is_vacant(day, away)).max()
    else (end - 1)
}

// Each leg's units stay on its own days, if it has any.
fn World.lay_out(self, legs: [Leg], away: [Absence], units: fn(Leg) -> Int) -> List<Int> {
  var by_day = List<Int>()
  for leg in legs {
    if leg.start == leg.end {
      by_day[day_for_extra_units(legs[0].start, leg.end, away) - legs[0].start] += units(leg)
    } else {
      by_day.append(@units_by_day(leg.start, leg.end, units(leg), away))
    }
  }

  by_day
}

// Its holds

fn most(from: Mark, to: Mark) -> Int { max_daily * max(to.day - from.day, 1) }

fn is_just_behind(from: Mark, to: Mark) -> Bool {
  0 < 10 * (from.value() - to.value()) <= from.turn()
}

// Tries every amount that the customer could have used.
fn complaint(from: Mark, to: Mark, min_daily: Int) -> Str? {
  if to.confirmed is not none { return none }
  var fits = List<Int>()
  for used in 0..=most(from, to) {
    if (from.value() + used) % from.turn() == to.value() { fits.push(used) }
  }

  if is_just_behind(from, to) or (fits.is_empty() and to.value() < from.value()) {
    return "is lower than a rollover can explain"
  }

  if fits.is_empty() { return "means more than max_daily_units" }
  if fits.size > 1 { return "could hide a whole turn of the dial" }
  if fits[0] < min_daily * (to.day - from.day) { return "means less than min_daily_units" }
  if 10 * fits[0] >= 9 * from.turn() { "could be a small step back past zero" } else { none }
}

// How far an estimate went from an earlier mark.
fn estimated_step(from: Mark, to: Mark) -> Int {
  forward = (to.value() - from.value()).floor_mod(to.turn())
  longest = max(to.turn() / 2, min(most(from, to), to.turn() * 9 / 10 - 1))
  if forward <= longest { forward } else { forward - to.turn() }
}

// Where an estimate is, going by the estimate before it, if that's any guide.
fn carried_on(from: Mark, before: Mark, mark: Mark) -> Int? {
  if before.is_real() { return none }
  if (before.position - from.position).abs() > most(from, before) { return none }

  step = estimated_step(before, mark)
  position = before.position + step
  if 10 * step >= -mark.turn() or position >= from.position { position } else { none }
}

// Forgets the true positions, and takes each from what the dial showed, as the old bills did.
fn at_face_value(take marks: List<Mark>) -> List<Mark> {
  var from = marks[0], before = marks[0]
  for edit mark in marks {
    if mark.confirmed is some(units) {
      mark.position = from.position + units
      while mark.position - before.position >= mark.turn() { mark.position -= mark.turn() }
    } else if not mark.is_real() {
      mark.position =
        carried_on(from, before, mark) else (from.position + estimated_step(from, mark))
    } else if mark.kind != :installed {
      forward = (mark.value() - from.value()).floor_mod(from.turn())
      is_forward =
        forward <= max(most(from, mark), from.turn() / 2) and not is_just_behind(from, mark)
      mark.position = from.position + if is_forward { forward } else { mark.value() - from.value() }
    }

    before = mark
    if mark.is_real() { from = mark }
  }

  marks
}

// Marks are held together if the same number of actual readings come before them.
fn group_of(marks: [Mark], at: Int) -> Int { marks[..at].count(mark => mark.kind == :actual) }

data HeldMark { at: Int, since: Mark, why: Text }

// Whether any of the bills that would be held with this mark has no `charged`.
fn lacks_a_charge(marks: [Mark], at: Int) -> Bool {
  for other, mark in marks {
    if mark.ends_bill() and mark.charged is none and group_of(marks, other) == group_of(marks, at) {
      return true
    }
  }

  false
}

fn is_billed_as_estimated(marks: [Mark], at: Int) -> Bool {
  marks[at - 1].kind == :installed and not marks[at..].any(mark => mark.is_real())
}

fn estimate_complaint(marks: [Mark], at: Int, from: Mark) -> Str? {
  if (marks[at].position - from.position).abs() <= most(from, marks[at]) { return none }
  if lacks_a_charge(marks, at) { return "is too far off to work out the old charges from" }
  if is_billed_as_estimated(marks, at) { "is too far off to bill the new meter from" } else { none }
}

// The mark that starts a new meter's first bill, if that bill's estimate adds units and could have
// been reached from there. This tries every amount.
fn old_meter_mark(marks: [Mark], at: Int) -> Mark? {
  (before, mark) = (marks[at - 1], marks[at])
  if before.kind != :installed or mark.is_real() { return none }
  if not 0 < mark.position - before.position <= most(before, mark) { return none }
  opening = marks[..at].last_where(each => each.ends_bill()) else panic("the first is actual")
  for added in 0..=most(opening, mark) {
    if (opening.value() + added) % opening.turn() == mark.value() { return opening }
  }

  none
}

fn is_too_much_for_occupied_days(from: Mark, to: Mark, away: [Absence]) -> Bool {
  days = List.filled_by(to.day - from.day, at => from.day + at)
  occupied = days.count(day => not is_vacant(day, away))
  used = (to.value() - from.value()).floor_mod(to.turn())
  to.confirmed is none and 0 < occupied < days.size and used > max_daily * occupied
}

// A hold that's listed only if its bills have no other.
fn precaution(marks: [Mark], at: Int, away: [Absence]) -> HeldMark? {
  (before, mark) = (marks[at - 1], marks[at])
  if mark.kind == :installed { return none }
  if mark.is_real() {
    since = marks[..at].last_where(each => each.is_real()) else panic("the first mark is real")
    if not is_too_much_for_occupied_days(since, mark, away) { return none }
    return HeldMark { at, since, why: "means too much for the occupied days" }
  }

  if 2 * (mark.value() - before.value()).floor_mod(mark.turn()) > mark.turn()
      and (lacks_a_charge(marks, at) or is_billed_as_estimated(marks, at)) {
    return HeldMark { at, since: before, why: "could be a step back" }
  }

  if lacks_a_charge(marks, at) and old_meter_mark(marks, at) is some(since) {
    return HeldMark { at, since, why: "could be an estimate of the old meter" }
  }

  none
}

fn held_marks(marks: [Mark], min_daily: Int, away: [Absence] = []) -> List<HeldMark> {
  var held = List<HeldMark>(), from = marks[0], trusted = marks[0]
  for at, mark in marks {
    if at == 0 or mark.kind == :installed {
      from = mark
      trusted = mark
      continue
    }

    is_disputed =
      mark.is_real() and [from, trusted].all(since => complaint(since, mark, min_daily) is not none)
    if is_disputed and complaint(trusted, mark, min_daily) is some(why) {
      held.push(HeldMark { at, since: trusted, why })
    } else if from != trusted and (mark.is_real() or at == marks.size - 1) {
      why = "can't be billed until an earlier hold is settled"
      held.push(HeldMark { at, since: from, why })
    } else if from == trusted
        and not mark.is_real()
        and estimate_complaint(marks, at, from) is some(why) {
      held.push(HeldMark { at, since: from, why })
    } else if is_billed_as_estimated(marks, at) and old_meter_mark(marks, at) is some(since) {
      held.push(HeldMark { at, since, why: "could be an estimate of the old meter" })
    }

    if mark.is_real() { from = mark }
    if mark.is_real() and complaint(trusted, mark, min_daily) is none { trusted = mark }
  }

  covered = held.map(hold => group_of(marks, hold.at))
  for at in 1..marks.size {
    if not covered.has(group_of(marks, at)) and precaution(marks, at, away) is some(hold) {
      held.push(hold)
    }
  }

  held.sorted_by(hold => hold.at)
}

// Its write-offs

// A corrected bill, which `mark` ends.
data Figures {
  old_units: Int,
  old_charge: Int,
  units: Int,
  charge: Int,
  legs: List<Leg>,
  mark: Mark,
}

fn Figures.start(self) -> Int { @legs[0].start }
fn Figures.change(self) -> Int { @charge - @old_charge }

fn month_number(day: Int) -> Int { 12 * date(day).year + date(day).month }

// Walks back to the right month, and on to the right day of it.
fn Limit.cutoff(self, from: Int) -> Int {
  var day = from
  while month_number(day) > month_number(from) - @months or date(day).day > date(from).day {
    day -= 1
  }

  day
}

fn World.part_before(self, bill: Figures, cents: Int, cutoff: Int, away: [Absence]) -> Int {
  if bill.mark.day <= cutoff { return cents }
  if bill.start() >= cutoff or bill.charge == 0 { return 0 }
  var by_day = List<Int>()
  for leg in bill.legs {
    if leg.start == leg.end {
      day = day_for_extra_units(bill.start(), leg.end, away)
      if day < cutoff { by_day[day - bill.start()] += leg.units }
    }

    if leg.start >= cutoff { continue }
    days = min(leg.end, cutoff) - leg.start
    units = @units_by_day(leg.start, leg.end, leg.units, away)[..days].sum()
    by_day.append(@units_by_day(leg.start, leg.start + days, units, away))
  }

  whole = @lay_out(bill.legs, away, leg => leg.units)
  exact = cents * min(@charge_at_averages(bill.start(), by_day, whole), bill.charge)
  lower = exact.floor_div(bill.charge)
  if 2 * (exact - lower * bill.charge) >= bill.charge { lower + 1 } else { lower }
}

data Late { line: Text, written_off: Int }

fn World.late_sums(
  self,
  marks: [Mark],
  corrected: [Figures],
  limit: Limit,
  away: [Absence],
) -> List<Late> {
  var sums = List<Late>(), first = 0
  for at, bill in corrected {
    end = bill.mark.day
    has_replacement = marks.any(mark => mark.kind == :removed and bill.start() < mark.day <= end)
    if bill.mark.kind != :actual and not has_replacement { continue }

    group = corrected[first..at + 1]
    var cutoff = limit.cutoff(end)
    var sum = corrected[first..at].sum(each => @part_before(each, each.change(), cutoff, away))
      + @part_before(bill, bill.charge, cutoff, away)

    later = limit.cutoff(limit.rebill_day(marks))
    second = min(
      group.sum(each => @part_before(each, each.change(), later, away)),
      group.sum(each => each.change()),
    )

    if second > sum {
      sum = second
      cutoff = later
    }

    first = at + 1
    if sum <= 0 { continue }
    what = "{money(sum)} for {date(group[0].start())} to {date(min(cutoff, end) - 1)}"
    sums.push(
      if bill.mark.at_fault == true {
        Late { line: "Not written off, customer at fault: {what}", written_off: 0 }
      } else {
        Late { line: "Written off: {what}", written_off: sum }
      }
    )
  }

  sums
}

// Its report

fn Mark.description(self) -> Text {
  label = match @kind {
    :actual => "reading"
    :estimate => "estimate"
    :removed => "old meter's final reading"
    :installed => "new meter's initial reading"
  }

  "the {label} of {@value()} on {date(@day)}"
}

fn hold_lines(marks: [Mark], held: [HeldMark]) -> List<Text> {
  var lines = List<Text>()
  if not held.is_empty() { lines.push("Held for a clerk:") }
  for hold in held {
    lines.push("- {marks[hold.at].description()} {hold.why}")
    lines.push("(measured from {hold.since.description()})")
  }

  lines
}

fn change(cents: Int) -> Text {
  if cents > 0 { "+{money(cents)}" } else { money(cents) }
}

fn closing_lines(corrected: [Figures], late: [Late]) -> List<Text> {
  old_charge = corrected.sum(bill => bill.old_charge)
  charge = corrected.sum(bill => bill.charge)
  count = if corrected.size == 1 { "1 bill" } else { "{corrected.size} bills" }
  as_billed = "{corrected.sum(bill => bill.old_units)} {money(old_charge)}"
  rebilled = "{corrected.sum(bill => bill.units)} {money(charge)} {change(charge - old_charge)}"
  owed = charge - old_charge - late.sum(each => each.written_off)
  verdict = match owed.sign() {
    1 => "Further charge to the customer: {money(owed)}"
    -1 => "Credit to the customer: {money(-owed)}"
    else => "No adjustment."
  }

  totals: List<Text> = ["Rebilled {count} {as_billed} {rebilled}"]
  totals + late.map(each => each.line) + [verdict]
}

fn World.expected_lines(
  self,
  marks: [Mark],
  held: [HeldMark],
  limit: Limit? = none,
  away: [Absence] = [],
) -> List<Text> {
  var lines = List<Text>(), corrected = List<Figures>(), legs = List<Leg>(), start = 0
  for at, mark in marks {
    if at == 0 or mark.kind == :installed { continue }
    legs.push(@leg_to(marks, at, away))
    if not mark.ends_bill() { continue }

    old_units = max(legs.sum(leg => leg.old_units), 0)
    old_by_day = if legs.any(leg => leg.old_units < 0) {
      @units_by_day(start, mark.day, old_units, [])
    } else {
      @lay_out(legs, [], leg => leg.old_units)
    }

    old_charge = mark.charged.map(cents => Int(cents)) else @charge(start, old_by_day)
    var line = "{date(start)} {date(mark.day - 1)} {mark.value()} {mark.kind.name}"
    line.add(" {old_units} {money(old_charge)}")
    if held.any(hold => group_of(marks, hold.at) == group_of(marks, at)) {
      line.add(" - - - - HELD")
    } else if not marks.any(later => later.is_real() and later.day > start) {
      line.add(" - - - - awaiting a real reading")
    } else {
      units = legs.sum(leg => leg.units)
      charge = @charge(start, @lay_out(legs, away, leg => leg.units))
      corrected.push(Figures { old_units, old_charge, units, charge, legs, mark })
      line.add(" {legs[legs.size - 1].dial} {units} {money(charge)} {change(charge - old_charge)}")
      notes = vacancy_notes(start, mark.day, away) + legs.flat_map(leg => leg.notes)
      line.add(" {notes.join("; ")}")
    }

    lines.push(line.trim())
    legs.clear()
    start = mark.day
  }

  late = limit.map(given => @late_sums(marks, corrected, given, away)) else []
  lines + closing_lines(corrected, late) + hold_lines(marks, held)
}

// The report's lines below its headings, without blank lines or padding.
fn printed_lines(file: Str) -> List<Text> {
  customer = Account.parse(file)
  runs = statement.rebill(customer)
  text = report.render("M", runs, write_offs.assess(customer, runs))
  text.lines()[4..].filter(line => not line.is_blank()).map(line => line.words().list().join(" "))
}

// The model works from the household's true usage here.
test "the report agrees with a day-by-day model" (world: World, steps: Steps) {
  marks = live(world.meter, steps)
  held = held_marks(marks, 0)
  expect held.all(hold => hold.why == "could be an estimate of the old meter")
  expect printed_lines(world.file(marks)) == world.expected_lines(marks, held)
}

// This uses none of the model's sharing, since every price starts on the day of a real reading.
test "usage between real readings is paid for at the price in force between them" (
  world: World,
  steps: Steps,
  cents: [u8; 12],
) {
  var marks = live(world.meter, steps)
  last = marks.find_last_where(mark => mark.kind == :actual) else panic("the first is actual")
  if last == 0 { return }
  marks.truncate(last + 1)

  // This releases any true estimate of a new meter that also fits the old one.
  for edit mark in marks { mark.charged = mark.charged else 0 }

  real = marks.filter(mark => mark.is_real())
  var rates = List<Text>(), owed = 0
  for at in 1..real.size {
    (from, to) = (real[at - 1], real[at])
    if to.kind == :installed { continue }
    if from.day < to.day {
      rates.push("\{\"from\": \"{date(from.day)}\", \"unit_price\": {money(cents[rates.size])}}")
    }

    owed += (to.position - from.position) * cents[rates.size - 1]
  }

  customer = Account.parse(world.file_with_rates(rates, marks))
  charges = statement.rebill(customer).flat_map(run => run.bills).map(bill => {
    :corrected(charge) = bill.outcome else panic("every bill has a right reading after it")
    charge.units
  })

  expect charges.sum() == owed
}

type MonthLength = Int where 28 <= it <= 31
type Months = Int where 1 <= it <= 14
type UnderATurn = Int where 0 <= it < 9000

// The old bills are known here, since each estimate adds its own guess to the one before.
test "it agrees on estimates that go round the dial when the meter doesn't" (
  world: World,
  start: u16,
  guesses: [(MonthLength, Small); 14],
  months: Months,
  used: UnderATurn,
) {
  first = Mark { day: 0, kind: :actual, digits: 4, position: start }
  var marks: List<Mark> = [first], day = 0, position = first.position
  for (days, below_most) in guesses[..months] {
    day += days
    position += (max_daily - below_most) * days
    marks.push(Mark { ..first, day, kind: :estimate, position })
  }

  marks.push(Mark { ..first, day: day + 30, position: first.position + min(used, max_daily * day) })
  expect printed_lines(world.file(marks)) == world.expected_lines(marks, held_marks(marks, 0))
}

data Slip { at: u8, units: i16 }
type Slips = List<Slip> where it.size <= 3

fn live_on_small_dials(
  first_meter: Meter,
  steps: Steps,
  slips: Slips,
  has_every_charge: Bool,
) -> List<Mark> {
  var written = live(first_meter, steps)
  for slip in slips { written[Int(slip.at) % written.size].position += slip.units }
  for edit mark in written {
    mark.digits = 3 + mark.digits % 3
    if has_every_charge and mark.charged is none { mark.charged = 0 }
  }

  written
}

test "it also agrees on wrong readings, wild estimates and small dials" (
  world: World,
  steps: Steps,
  slips: Slips,
  min_daily: Small?,
  has_every_charge: Bool,
) {
  marks = at_face_value(live_on_small_dials(world.meter, steps, slips, has_every_charge))
  least = min_daily else 0
  expect printed_lines(world.file(marks, least))
    == world.expected_lines(marks, held_marks(marks, least))
}

type Turns = Int where 0 <= it <= 2

test "it agrees when a clerk confirms some of those readings, with or without whole turns" (
  world: World,
  steps: Steps,
  slips: Slips,
  min_daily: Small?,
  has_every_charge: Bool,
  turns: [Turns?; 8],
) {
  var written = live_on_small_dials(world.meter, steps, slips, has_every_charge), from = written[0]
  for at, edit mark in written {
    if at > 0 and mark.kind is :actual | :removed and turns[at % turns.size] is some(whole) {
      mark.confirmed = (mark.value() - from.value()).floor_mod(mark.turn()) + whole * mark.turn()
    }

    if mark.is_real() { from = mark }
  }

  marks = at_face_value(written)
  least = min_daily else 0
  expect printed_lines(world.file(marks, least))
    == world.expected_lines(marks, held_marks(marks, least))
}

fn with_faults(take marks: List<Mark>, faults: [Bool?]) -> List<Mark> {
  for at in 1..marks.size {
    if marks[at].kind == :actual or (marks[at].ends_bill() and marks[at - 1].kind == :installed) {
      marks[at].at_fault = faults[at % faults.size]
    }
  }

  marks
}

test "it agrees on write-offs" (world: World, steps: Steps, limit: Limit, faults: [Bool?; 4]) {
  marks = with_faults(live(world.meter, steps), faults)
  expect printed_lines(limit.added_to(world.file(marks), marks))
    == world.expected_lines(marks, held_marks(marks, 0), limit)
}

test "it agrees on write-offs among wrong readings and held bills" (
  world: World,
  steps: Steps,
  slips: Slips,
  has_every_charge: Bool,
  limit: Limit,
  faults: [Bool?; 4],
) {
  written = live_on_small_dials(world.meter, steps, slips, has_every_charge)
  marks = with_faults(at_face_value(written), faults)
  expect printed_lines(limit.added_to(world.file(marks), marks))
    == world.expected_lines(marks, held_marks(marks, 0), limit)
}

// What the line says that the customer owes, in cents, if it's the final credit or charge.
fn owed_in(line: Str) -> Int? {
  if line == "No adjustment." { return 0 }
  cents = try (try line.cut_text(" to the customer: ").1).replace(".", "").to_int()
  if line.starts_with("Credit") { -cents } else { cents }
}

fn owed(lines: [Text]) -> Int { lines.filter_map(line => owed_in(line))[0] }

// These two use none of the model's write-offs.
test "a limit changes no row or hold, and leaves nobody worse off" (
  world: World,
  steps: Steps,
  slips: Slips,
  limit: Limit,
  faults: [Bool?; 4],
) {
  marks = live_on_small_dials(world.meter, steps, slips, false)
  plain = printed_lines(world.file(marks))
  limited = printed_lines(limit.added_to(world.file(with_faults(marks, faults)), marks))
  expect owed(limited) <= owed(plain)
  expect limited.filter(line => owed_in(line) is none and not line.contains("ritten off"))
    == plain.filter(line => owed_in(line) is none)
}

test "a rebill that's too late for every bill brings no further charge" (
  world: World,
  steps: Steps,
  slips: Slips,
) {
  marks = live_on_small_dials(world.meter, steps, slips, false)
  file = Limit { months: 1, delay: 31 }.added_to(world.file(marks), marks)
  expect owed(printed_lines(file)) <= 0
}

// Each absence starts `gap` days after the one before. Short ones and long ones are both common.
data Trip { gap: Days, days: Days, is_long: Bool }
type Trips = List<Trip> where 1 <= it.size <= 6

fn absences(trips: Trips) -> List<Absence> {
  var away = List<Absence>(), last = -10
  for trip in trips {
    first = last + 1 + trip.gap
    last = first + trip.days + if trip.is_long { 45 } else { 0 }
    away.push(Absence { first, last })
  }

  away
}

// A clerk confirms the true usage, so that it's shared however few days are occupied.
fn with_confirmations(take marks: List<Mark>) -> List<Mark> {
  var from = marks[0]
  for at, edit mark in marks {
    if at > 0 and mark.kind is :actual | :removed { mark.confirmed = mark.position - from.position }
    if mark.is_real() { from = mark }
  }

  marks
}

test "it agrees on vacancies, with and without write-offs" (
  world: World,
  steps: Steps,
  trips: Trips,
  limit: Limit,
) {
  (lived, away) = (live(world.meter, steps), absences(trips))
  for marks in [lived, with_confirmations(lived)] {
    (file, held) = (with_vacancies(world.file(marks), away), held_marks(marks, 0, away))
    expect printed_lines(file) == world.expected_lines(marks, held, none, away)
    expect printed_lines(limit.added_to(file, marks))
      == world.expected_lines(marks, held, limit, away)
  }
}

test "it agrees on vacancies among wrong readings and held bills" (
  world: World,
  steps: Steps,
  slips: Slips,
  min_daily: Small?,
  trips: Trips,
  limit: Limit,
) {
  marks = at_face_value(live_on_small_dials(world.meter, steps, slips, false))
  (least, away) = (min_daily else 0, absences(trips))
  expect printed_lines(with_vacancies(limit.added_to(world.file(marks, least), marks), away))
    == world.expected_lines(marks, held_marks(marks, least, away), limit, away)
}

test "it agrees on a vacancy before a meter that's read on the day it's installed" (
  world: World,
  days: Days,
  vacant_days: Days,
  daily_use: DailyUse,
  limit: Limit,
) {
  replaced = Step { days: 45, daily_use, visit: :replacement(world.meter), charged: none }
  steps: Steps = [Step { ..replaced, days }, replaced, Step { ..replaced, days: 0, visit: :actual }]
  marks = with_confirmations(live(world.meter, steps))
  end = marks[marks.size - 1].day
  away = [Absence { first: end - vacant_days, last: end }]
  expect printed_lines(with_vacancies(limit.added_to(world.file(marks), marks), away))
    == world.expected_lines(marks, [], limit, away)
}

// Each row as far as its old charge, and the holds that aren't about occupied days.
fn as_billed(lines: [Text]) -> List<Text> {
  rows: List<Text> =
    lines.filter(line => line.starts_with("20")).map(line => line.words().list()[..6].join(" "))
  rows + lines.filter(line => line.starts_with("- ") and not line.ends_with("occupied days"))
}

fn held_rows(lines: [Text]) -> List<Text> { lines.filter(line => line.ends_with("HELD")) }

// These two use none of the model's sharing.
test "vacancies change no old units or old charge, and only add holds about the occupied days" (
  world: World,
  steps: Steps,
  slips: Slips,
  trips: Trips,
) {
  file = world.file(live_on_small_dials(world.meter, steps, slips, false))
  (plain, away) = (printed_lines(file), printed_lines(with_vacancies(file, absences(trips))))
  expect as_billed(away) == as_billed(plain)
  expect held_rows(plain).all(row => away.has(row))
  expect held_rows(away) == held_rows(plain) or away.any(line => line.ends_with("occupied days"))
}

test "vacancies just outside the bills change nothing" (
  world: World,
  steps: Steps,
  limit: Limit,
  days: Days,
) {
  marks = live(world.meter, steps)
  (file, end) = (limit.added_to(world.file(marks), marks), marks[marks.size - 1].day)
  away = [Absence { first: -1 - days, last: -1 }, Absence { first: end, last: end + days }]
  expect printed_lines(with_vacancies(file, away)) == printed_lines(file)
}
