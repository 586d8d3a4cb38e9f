// A slow model of a household's report, which goes day by day and unit by unit. It calls none of
// the program.
import time
import ./household { Absence, Limit, Mark, World, date, is_vacant, max_daily }
import ./writer { money }

// Units and charges

fn World.plan_on(self, day: Int) -> Int {
  for at in reverse 0..4 {
    if @plan_start(at) <= day { return at }
  }

  panic("the first plan starts on day 0")
}

fn World.units_by_day(self, start: Int, end: Int, total: Int, away: [Absence]) -> List<Int> {
  var sharing: List<Int> =
    List.filled_by(end - start, at => if is_vacant(start + at, away) { 0 } else { 1 })
  if sharing.sum() == 0 { sharing = List.filled(end - start, 1) }
  var weights: List<Int> =
    List.filled_by(end - start, at => sharing[at] * @weights[date(start + at).month - 1])
  if weights.sum() == 0 { weights = sharing }
  whole = weights.sum()
  List.filled_by(
    weights.size,
    at => total * weights[..at + 1].sum() / whole - total * weights[..at].sum() / whole,
  )
}

// How many units fall under one plan, and what they cost in millionths, without its daily charge.
data PlanUse { units: Int, micros: Int }

fn World.use_of_plan(self, at: Int, start: Int, by_day: [Int]) -> PlanUse {
  (plan, month) = (@plans[at], 28 * 29 * 30 * 31)
  var units = 0, months = 0, micros = 0
  for offset, used in by_day {
    if @plan_on(start + offset) != at { continue }
    today = date(start + offset)
    units += used
    months += month / time.days_in_month(today.year, today.month)
  }

  limits = List.filled_by(plan.tiers.size, tier => {
    (2 * months * plan.tier_start(tier) + month) / (2 * month)
  })

  for unit in 1..=units {
    passed = limits.count(limit => unit > limit)
    micros += if passed == 0 { plan.price } else { plan.tiers[passed - 1].price }
  }

  PlanUse { units, micros }
}

// In cents.
fn World.charge(self, start: Int, by_day: [Int]) -> Int {
  var micros = 0
  for offset in 0..by_day.size { micros += @plans[@plan_on(start + offset)].daily }
  for at in 0..4 { micros += @use_of_plan(at, start, by_day).micros }
  (micros + 5000) / 10_000
}

// The same for a bill's earlier days, at the average prices of the whole bill.
fn World.charge_at_averages(self, start: Int, earlier: [Int], whole: [Int]) -> Int {
  averages = List.filled_by(4, at => {
    used = @use_of_plan(at, start, whole)
    if used.units == 0 { Int(@plans[at].price) } else { used.micros / used.units }
  })

  var micros = 0
  for offset, units in earlier {
    at = @plan_on(start + offset)
    micros += @plans[at].daily + units * averages[at]
  }

  (micros + 5000) / 10_000
}

// From one mark to the next, on one meter.
data Leg { start: Int, end: Int, old_units: Int, units: Int, dial: Int, notes: List<Text> = [] }

fn estimate_notes(units: Int) -> List<Text> {
  match units {
    0 => []
    1 => ["1 unit still estimated"]
    else => ["{units} units still estimated"]
  }
}

fn vacancy_notes(start: Int, end: Int, away: [Absence]) -> List<Text> {
  days = List.filled_by(end - start, at => start + at).count(day => is_vacant(day, away))
  match days {
    0 => []
    1 => ["vacant for 1 day"]
    else => ["vacant for {days} days"]
  }
}

fn World.leg_to(self, marks: [Mark], at: Int, away: [Absence]) -> Leg {
  (before, mark) = (marks[at - 1], marks[at])
  from = marks[..at].last_where(each => each.is_real()) else panic("the first mark is real")
  (start, end) = (before.day, mark.day)
  old_units = mark.position - before.position
  to = marks[at..].first_where(each => each.is_real()) else {
    units = max(old_units, 0)
    return Leg { start, end, old_units, units, dial: mark.value(), notes: estimate_notes(units) }
  }

  total = to.confirmed else (to.position - from.position)
  by_day = @units_by_day(from.day, to.day, total, away)
  earlier = by_day[..before.day - from.day].sum()
  so_far = if mark.is_real() { total } else { by_day[..mark.day - from.day].sum() }
  var notes = List<Text>()
  if (from.value() + earlier) / from.turn() < (from.value() + so_far) / from.turn() {
    notes.push("dial rolled over")
  }

  error = before.position - from.position - earlier
  if mark.is_real() and error != 0 {
    notes.push("last estimate was {error.abs()} too {if error > 0 { "high" } else { "low" }}")
  }

  if mark.kind == :removed {
    notes.push("meter replaced on {date(mark.day)} at {mark.value()}")
  }

  dial = (from.value() + so_far) % from.turn()
  Leg { start, end, old_units, units: so_far - earlier, dial, notes }
}

// A leg that has no days adds its units to the bill's last that isn't vacant, or else to its last.
fn day_for_extra_units(start: Int, end: Int, away: [Absence]) -> Int {
  List.filled_by(end - start, at => start + at).filter(day => not is_vacant(day, away)).max()
    else (end - 1)
}

// Each leg's units stay on its own days, if it has any.
fn World.lay_out(self, legs: [Leg], away: [Absence], units: fn(Leg) -> Int) -> List<Int> {
  var by_day = List<Int>()
  for leg in legs {
    if leg.start == leg.end {
      by_day[day_for_extra_units(legs[0].start, leg.end, away) - legs[0].start] += units(leg)
    } else {
      by_day.append(@units_by_day(leg.start, leg.end, units(leg), away))
    }
  }

  by_day
}

// Holds

fn most(from: Mark, to: Mark) -> Int { max_daily * max(to.day - from.day, 1) }

fn is_just_behind(from: Mark, to: Mark) -> Bool {
  0 < 10 * (from.value() - to.value()) <= from.turn()
}

// Tries every amount that the customer could have used.
fn complaint(from: Mark, to: Mark, min_daily: Int) -> Str? {
  if to.confirmed is not none { return none }
  var fits = List<Int>()
  for used in 0..=most(from, to) {
    if (from.value() + used) % from.turn() == to.value() { fits.push(used) }
  }

  if is_just_behind(from, to) or (fits.is_empty() and to.value() < from.value()) {
    return "is lower than a rollover can explain"
  }

  if fits.is_empty() { return "means more than max_daily_units" }
  if fits.size > 1 { return "could hide a whole turn of the dial" }
  if fits[0] < min_daily * (to.day - from.day) { return "means less than min_daily_units" }
  if 10 * fits[0] >= 9 * from.turn() { "could be a small step back past zero" } else { none }
}

// How far an estimate went from an earlier mark.
fn estimated_step(from: Mark, to: Mark) -> Int {
  forward = (to.value() - from.value()).floor_mod(to.turn())
  longest = max(to.turn() / 2, min(most(from, to), to.turn() * 9 / 10 - 1))
  if forward <= longest { forward } else { forward - to.turn() }
}

// Where an estimate is, going by the estimate before it, if that's any guide.
fn carried_on(from: Mark, before: Mark, mark: Mark) -> Int? {
  if before.is_real() { return none }
  if (before.position - from.position).abs() > most(from, before) { return none }

  step = estimated_step(before, mark)
  position = before.position + step
  if 10 * step >= -mark.turn() or position >= from.position { position } else { none }
}

// Forgets the true positions, and takes each from what the dial showed, as the old bills did.
pub fn at_face_value(take marks: List<Mark>) -> List<Mark> {
  var from = marks[0], before = marks[0]
  for edit mark in marks {
    if mark.confirmed is some(units) {
      mark.position = from.position + units
      while mark.position - before.position >= mark.turn() { mark.position -= mark.turn() }
    } else if not mark.is_real() {
      mark.position =
        carried_on(from, before, mark) else (from.position + estimated_step(from, mark))
    } else if mark.kind != :installed {
      forward = (mark.value() - from.value()).floor_mod(from.turn())
      is_forward =
        forward <= max(most(from, mark), from.turn() / 2) and not is_just_behind(from, mark)
      mark.position = from.position + if is_forward { forward } else { mark.value() - from.value() }
    }

    before = mark
    if mark.is_real() { from = mark }
  }

  marks
}

// A run's marks are held together. They have the same number of actual readings before them.
fn run_number(marks: [Mark], at: Int) -> Int { marks[..at].count(mark => mark.kind == :actual) }

pub data HeldMark { at: Int, since: Mark, why: Text }

// Whether any of the bills that would be held with this mark has no `charged`.
fn lacks_a_charge(marks: [Mark], at: Int) -> Bool {
  for other, mark in marks {
    if mark.ends_bill()
        and mark.charged is none
        and run_number(marks, other) == run_number(marks, at) {
      return true
    }
  }

  false
}

fn is_billed_as_estimated(marks: [Mark], at: Int) -> Bool {
  marks[at - 1].kind == :installed and not marks[at..].any(mark => mark.is_real())
}

fn estimate_complaint(marks: [Mark], at: Int, from: Mark) -> Str? {
  if (marks[at].position - from.position).abs() <= most(from, marks[at]) { return none }
  if lacks_a_charge(marks, at) { return "is too far off to work out the old charges from" }
  if is_billed_as_estimated(marks, at) { "is too far off to bill the new meter from" } else { none }
}

// The mark that starts a new meter's first bill, if that bill's estimate adds units and could have
// been reached from there. This tries every amount.
fn old_meter_mark(marks: [Mark], at: Int) -> Mark? {
  (before, mark) = (marks[at - 1], marks[at])
  if before.kind != :installed or mark.is_real() { return none }
  if not 0 < mark.position - before.position <= most(before, mark) { return none }
  opening = marks[..at].last_where(each => each.ends_bill()) else panic("the first is actual")
  for added in 0..=most(opening, mark) {
    if (opening.value() + added) % opening.turn() == mark.value() { return opening }
  }

  none
}

fn is_too_much_for_occupied_days(from: Mark, to: Mark, away: [Absence]) -> Bool {
  days = List.filled_by(to.day - from.day, at => from.day + at)
  occupied = days.count(day => not is_vacant(day, away))
  used = (to.value() - from.value()).floor_mod(to.turn())
  to.confirmed is none and 0 < occupied < days.size and used > max_daily * occupied
}

// A hold that's listed only if its bills have no other.
fn precaution(marks: [Mark], at: Int, away: [Absence]) -> HeldMark? {
  (before, mark) = (marks[at - 1], marks[at])
  if mark.kind == :installed { return none }
  if mark.is_real() {
    since = marks[..at].last_where(each => each.is_real()) else panic("the first mark is real")
    if not is_too_much_for_occupied_days(since, mark, away) { return none }
    return HeldMark { at, since, why: "means too much for the occupied days" }
  }

  if 2 * (mark.value() - before.value()).floor_mod(mark.turn()) > mark.turn()
      and (lacks_a_charge(marks, at) or is_billed_as_estimated(marks, at)) {
    return HeldMark { at, since: before, why: "could be a step back" }
  }

  if lacks_a_charge(marks, at) and old_meter_mark(marks, at) is some(since) {
    return HeldMark { at, since, why: "could be an estimate of the old meter" }
  }

  none
}

pub fn held_marks(marks: [Mark], min_daily: Int, away: [Absence] = []) -> List<HeldMark> {
  var held = List<HeldMark>(), from = marks[0], trusted = marks[0]
  for at, mark in marks {
    if at == 0 or mark.kind == :installed {
      from = mark
      trusted = mark
      continue
    }

    is_disputed =
      mark.is_real() and [from, trusted].all(since => complaint(since, mark, min_daily) is not none)
    if is_disputed and complaint(trusted, mark, min_daily) is some(why) {
      held.push(HeldMark { at, since: trusted, why })
    } else if from != trusted and (mark.is_real() or at == marks.size - 1) {
      why = "can't be billed until an earlier hold is settled"
      held.push(HeldMark { at, since: from, why })
    } else if from == trusted
        and not mark.is_real()
        and estimate_complaint(marks, at, from) is some(why) {
      held.push(HeldMark { at, since: from, why })
    } else if is_billed_as_estimated(marks, at) and old_meter_mark(marks, at) is some(since) {
      held.push(HeldMark { at, since, why: "could be an estimate of the old meter" })
    }

    if mark.is_real() { from = mark }
    if mark.is_real() and complaint(trusted, mark, min_daily) is none { trusted = mark }
  }

  covered = held.map(hold => run_number(marks, hold.at))
  for at in 1..marks.size {
    if not covered.has(run_number(marks, at)) and precaution(marks, at, away) is some(hold) {
      held.push(hold)
    }
  }

  held.sorted_by(hold => hold.at)
}

// Write-offs

// A corrected bill, which `mark` ends.
data Figures {
  old_units: Int,
  old_charge: Int,
  units: Int,
  charge: Int,
  legs: List<Leg>,
  mark: Mark,
}

fn Figures.start(self) -> Int { @legs[0].start }
fn Figures.change(self) -> Int { @charge - @old_charge }

fn month_number(day: Int) -> Int { 12 * date(day).year + date(day).month }

// Walks back to the right month, and on to the right day of it.
fn Limit.cutoff(self, from: Int) -> Int {
  var day = from
  while month_number(day) > month_number(from) - @months or date(day).day > date(from).day {
    day -= 1
  }

  day
}

fn World.part_before(self, bill: Figures, cents: Int, cutoff: Int, away: [Absence]) -> Int {
  if bill.mark.day <= cutoff { return cents }
  if bill.start() >= cutoff or bill.charge == 0 { return 0 }
  var by_day = List<Int>()
  for leg in bill.legs {
    if leg.start == leg.end {
      day = day_for_extra_units(bill.start(), leg.end, away)
      if day < cutoff { by_day[day - bill.start()] += leg.units }
    }

    if leg.start >= cutoff { continue }
    days = min(leg.end, cutoff) - leg.start
    units = @units_by_day(leg.start, leg.end, leg.units, away)[..days].sum()
    by_day.append(@units_by_day(leg.start, leg.start + days, units, away))
  }

  whole = @lay_out(bill.legs, away, leg => leg.units)
  exact = cents * min(@charge_at_averages(bill.start(), by_day, whole), bill.charge)
  lower = exact.floor_div(bill.charge)
  if 2 * (exact - lower * bill.charge) >= bill.charge { lower + 1 } else { lower }
}

data Late { line: Text, written_off: Int }

fn World.late_sums(
  self,
  marks: [Mark],
  corrected: [Figures],
  limit: Limit,
  away: [Absence],
) -> List<Late> {
  var sums = List<Late>(), first = 0
  for at, bill in corrected {
    end = bill.mark.day
    has_replacement = marks.any(mark => mark.kind == :removed and bill.start() < mark.day <= end)
    if bill.mark.kind != :actual and not has_replacement { continue }

    group = corrected[first..at + 1]
    var cutoff = limit.cutoff(end)
    var sum = corrected[first..at].sum(each => @part_before(each, each.change(), cutoff, away))
      + @part_before(bill, bill.charge, cutoff, away)

    later = limit.cutoff(limit.rebill_day(marks))
    second = min(
      group.sum(each => @part_before(each, each.change(), later, away)),
      group.sum(each => each.change()),
    )

    if second > sum {
      sum = second
      cutoff = later
    }

    first = at + 1
    if sum <= 0 { continue }
    what = "{money(sum)} for {date(group[0].start())} to {date(min(cutoff, end) - 1)}"
    sums.push(
      if bill.mark.at_fault == true {
        Late { line: "Not written off, customer at fault: {what}", written_off: 0 }
      } else {
        Late { line: "Written off: {what}", written_off: sum }
      }
    )
  }

  sums
}

// The report

fn Mark.description(self) -> Text {
  label = match @kind {
    :actual => "reading"
    :estimate => "estimate"
    :removed => "old meter's final reading"
    :installed => "new meter's initial reading"
  }

  "the {label} of {@value()} on {date(@day)}"
}

fn hold_lines(marks: [Mark], held: [HeldMark]) -> List<Text> {
  var lines = List<Text>()
  if not held.is_empty() { lines.push("Held for a clerk:") }
  for hold in held {
    lines.push("- {marks[hold.at].description()} {hold.why}")
    lines.push("(measured from {hold.since.description()})")
  }

  lines
}

fn change(cents: Int) -> Text {
  if cents > 0 { "+{money(cents)}" } else { money(cents) }
}

fn closing_lines(corrected: [Figures], late: [Late]) -> List<Text> {
  old_charge = corrected.sum(bill => bill.old_charge)
  charge = corrected.sum(bill => bill.charge)
  count = if corrected.size == 1 { "1 bill" } else { "{corrected.size} bills" }
  as_billed = "{corrected.sum(bill => bill.old_units)} {money(old_charge)}"
  rebilled = "{corrected.sum(bill => bill.units)} {money(charge)} {change(charge - old_charge)}"
  owed = charge - old_charge - late.sum(each => each.written_off)
  verdict = match owed.sign() {
    1 => "Further charge to the customer: {money(owed)}"
    -1 => "Credit to the customer: {money(-owed)}"
    else => "No adjustment."
  }

  totals: List<Text> = ["Rebilled {count} {as_billed} {rebilled}"]
  totals + late.map(each => each.line) + [verdict]
}

pub fn expected_lines(
  world: World,
  marks: [Mark],
  held: [HeldMark],
  limit: Limit? = none,
  away: [Absence] = [],
) -> List<Text> {
  var lines = List<Text>(), corrected = List<Figures>(), legs = List<Leg>(), start = 0
  for at, mark in marks {
    if at == 0 or mark.kind == :installed { continue }
    legs.push(world.leg_to(marks, at, away))
    if not mark.ends_bill() { continue }

    old_units = max(legs.sum(leg => leg.old_units), 0)
    old_by_day = if legs.any(leg => leg.old_units < 0) {
      world.units_by_day(start, mark.day, old_units, [])
    } else {
      world.lay_out(legs, [], leg => leg.old_units)
    }

    old_charge = mark.charged.map(cents => Int(cents)) else world.charge(start, old_by_day)
    var line = "{date(start)} {date(mark.day - 1)} {mark.value()} {mark.kind.name}"
    line.add(" {old_units} {money(old_charge)}")
    if held.any(hold => run_number(marks, hold.at) == run_number(marks, at)) {
      line.add(" - - - - HELD")
    } else if not marks.any(later => later.is_real() and later.day > start) {
      line.add(" - - - - awaiting a real reading")
    } else {
      units = legs.sum(leg => leg.units)
      charge = world.charge(start, world.lay_out(legs, away, leg => leg.units))
      corrected.push(Figures { old_units, old_charge, units, charge, legs, mark })
      line.add(" {legs[legs.size - 1].dial} {units} {money(charge)} {change(charge - old_charge)}")
      notes = vacancy_notes(start, mark.day, away) + legs.flat_map(leg => leg.notes)
      line.add(" {notes.join("; ")}")
    }

    lines.push(line.trim())
    legs.clear()
    start = mark.day
  }

  late = limit.map(given => world.late_sums(marks, corrected, given, away)) else []
  lines + closing_lines(corrected, late) + hold_lines(marks, held)
}
