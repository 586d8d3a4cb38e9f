// Simulates a household whose true usage is known, from a test's generated values.
import time { Date }

pub const max_daily = 40

pub type Days = Int where 0 <= it <= 45
pub type DailyUse = Int where 0 <= it <= max_daily
pub type Small = Int where 0 <= it <= 9
pub type Cents = Int where -9999 <= it <= 99_999

// A meter starts near the top of its dial, so that it often rolls over.
pub data Meter { digits: Int, below_top: Int } where 5 <= digits <= 12 and 1 <= below_top <= 2000

pub type Visit = actual | estimate(DailyUse) | replacement(Meter)
pub data Step { days: Days, daily_use: DailyUse, visit: Visit, charged: Cents? }
pub type Steps = List<Step> where 1 <= it.size <= 11

// Prices are in millionths. Each tier starts `gap` units a month above the one before.
pub type Micros = Int where 0 <= it <= 999_999
pub data PlanTier { gap: u8, price: Micros }

pub data Plan { days: Days, daily: Micros, price: Micros, tiers: List<PlanTier> }
  where tiers.size <= 3

// The last plan stays in force for good.
pub data World { meter: Meter, weights: [Small; 12], plans: [Plan; 4] }

pub fn World.plan_start(self, at: Int) -> Int { @plans[..at].sum(plan => max(plan.days, 1)) }
pub fn Plan.tier_start(self, at: Int) -> Int { at + @tiers[..at + 1].sum(tier => Int(tier.gap)) }

// The rebill goes out `delay` days after the last reading. Short limits suit these short histories.
pub data Limit { months: Int, delay: u8 } where 1 <= months <= 4

pub fn Limit.rebill_day(self, marks: [Mark]) -> Int { marks[marks.size - 1].day + @delay }

// The premises are vacant on both of these days, and on those between.
pub data Absence { first: Int, last: Int }

pub fn is_vacant(day: Int, away: [Absence]) -> Bool {
  away.any(each => each.first <= day <= each.last)
}

// The model counts days from shortly before a new year and a leap day.
pub fn date(day: Int) -> Date {
  Date { year: 2023, month: 12, day: 20 }.plus_days(day) else panic("a near date")
}

// What was written down on one day. `position` never rolls over, unlike the dial that shows it.
pub type MarkKind = actual | estimate | removed | installed

pub data Mark {
  day: Int,
  kind: MarkKind,
  digits: Int,
  position: Int,
  charged: Cents? = none,
  confirmed: Int? = none,
  at_fault: Bool? = none,
}

pub fn Mark.turn(self) -> Int { Int(10).pow(@digits) }
pub fn Mark.value(self) -> Int { @position.floor_mod(@turn()) }
pub fn Mark.is_real(self) -> Bool { @kind != :estimate }
pub fn Mark.ends_bill(self) -> Bool { @kind is :actual | :estimate }

fn Meter.start(self, day: Int, kind: MarkKind) -> Mark {
  Mark { day, kind, digits: @digits, position: Int(10).pow(@digits) - @below_top }
}

pub fn live(first_meter: Meter, steps: Steps) -> List<Mark> {
  var marks: List<Mark> = [first_meter.start(0, :actual)], dial = marks[0].position
  for step in steps {
    // Only a replacement and the reading after it can share a day.
    before = marks[marks.size - 1]
    can_share_day = before.kind == :installed and step.visit is not :replacement(_)
    days = if can_share_day { step.days } else { max(step.days, 1) }
    dial += step.daily_use * if step.visit is :actual { max(days, 1) } else { days }
    seen = Mark { ..before, day: before.day + days, position: dial, charged: step.charged }
    match step.visit {
      :actual => marks.push(Mark { ..seen, kind: :actual })
      :estimate(guess) =>
        marks.push(Mark { ..seen, kind: :estimate, position: before.position + guess * days })
      :replacement(meter) => {
        marks.push(Mark { ..seen, kind: :removed, charged: none })
        marks.push(meter.start(seen.day, :installed))
        dial = marks[marks.size - 1].position
      }
    }
  }

  last = marks[marks.size - 1]
  if last.kind == :installed { marks.push(Mark { ..last, kind: :estimate }) }
  marks
}

pub data Slip { at: u8, units: i16 }
pub type Slips = List<Slip> where it.size <= 3

pub fn live_on_small_dials(
  first_meter: Meter,
  steps: Steps,
  slips: Slips,
  has_every_charge: Bool,
) -> List<Mark> {
  var written = live(first_meter, steps)
  for slip in slips { written[Int(slip.at) % written.size].position += slip.units }
  for edit mark in written {
    mark.digits = 3 + mark.digits % 3
    if has_every_charge and mark.charged is none { mark.charged = 0 }
  }

  written
}

pub fn with_faults(take marks: List<Mark>, faults: [Bool?]) -> List<Mark> {
  for at in 1..marks.size {
    if marks[at].kind == :actual or (marks[at].ends_bill() and marks[at - 1].kind == :installed) {
      marks[at].at_fault = faults[at % faults.size]
    }
  }

  marks
}

// A clerk confirms the true usage, so that it's shared however few days are occupied.
pub fn with_confirmations(take marks: List<Mark>) -> List<Mark> {
  var from = marks[0]
  for at, edit mark in marks {
    if at > 0 and mark.kind is :actual | :removed { mark.confirmed = mark.position - from.position }
    if mark.is_real() { from = mark }
  }

  marks
}

pub type Turns = Int where 0 <= it <= 2

// A clerk confirms some readings as they were written, with these whole turns added.
pub fn with_confirmed_turns(take marks: List<Mark>, turns: [Turns?]) -> List<Mark> {
  var from = marks[0]
  for at, edit mark in marks {
    if at > 0 and mark.kind is :actual | :removed and turns[at % turns.size] is some(whole) {
      mark.confirmed = (mark.value() - from.value()).floor_mod(mark.turn()) + whole * mark.turn()
    }

    if mark.is_real() { from = mark }
  }

  marks
}

// Each absence starts `gap` days after the one before. Short ones and long ones are both common.
pub data Trip { gap: Days, days: Days, is_long: Bool }
pub type Trips = List<Trip> where 1 <= it.size <= 6

pub fn absences(trips: Trips) -> List<Absence> {
  var away = List<Absence>(), last = -10
  for trip in trips {
    first = last + 1 + trip.gap
    last = first + trip.days + if trip.is_long { 45 } else { 0 }
    away.push(Absence { first, last })
  }

  away
}
