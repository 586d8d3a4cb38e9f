// Decides which readings are held for a clerk, and why.
part hold_rules, proofs/review

import ./limits { Limits }
import ./meter { Dial, Reading, Run, Stretch }
import ./old_bills
import ./periods { Period }
import ./shares { Units }
import ./vacancies { Vacancies }

// A precaution holds a reading that's plausible, but would bring a wrong credit or charge if it
// isn't what it seems. It's listed only for bills that no other kind of hold covers.
pub table Doubt            | is_precaution: Bool {
  backwards                | false  // It's lower, and a rollover would take too many units.
  too_high                 | false
  too_low                  | false
  turns_unclear            | false  // The dial could also have gone round once more.
  back_past_zero           | false  // It's higher, but by nearly a whole turn.
  follows_held             | false  // It can only be measured from a reading that's held.
  wild_estimate            | false  // The old charges that it implies are too doubtful to refund.
  wild_new_meter           | false  // It would be billed as a new meter's usage.
  fits_old_meter           | false  // It may have been made without knowing of the replacement.
  fits_old_meter_once_read | true   // The same, once the new meter has a real reading.
  step_back                | true   // It's an estimate that's more than half a turn on.
  overloaded               | true   // It's too high for the days that weren't vacant.
}

pub data Hold { reading: Reading, since: Reading, doubt: Doubt }

// Only real readings are compared, so an overestimate can't be mistaken for a rollover.
fn usage_doubt(limits: Limits, dial: Dial, from: Reading, to: Reading) -> Doubt? {
  require dial.can_show(from.value), dial.can_show(to.value)
  claim (result is none) == can_follow(limits, dial, from, to)

  if to.confirmed_units is not none { return none }
  used = dial.advance(from.value, to.value)
  is_just_behind = dial.is_small_step(dial.turn - used)
  if is_just_behind and to.value < from.value { return :backwards }
  if used > limits.most(from, to) {
    return if to.value < from.value { :backwards } else { :too_high }
  }

  if i128(used) + dial.turn <= limits.most(from, to) { return :turns_unclear }
  if used < limits.least(from, to) { return :too_low }
  if is_just_behind { :back_past_zero } else { none }
}

// The occupied days have to take all of the units. If there are none, the vacant days share them.
fn is_too_much_for_occupied_days(limits: Limits, stretch: Stretch, vacant: Vacancies) -> Bool {
  claim result == overloads_occupied_days(limits, stretch, vacant)

  (first, last) = (stretch.first(), stretch.last())
  if not stretch.is_measured() or last.confirmed_units is not none { return false }
  period = Period { start: first.day, end: last.day }
  occupied = period.days() - vacant.days_in(period)
  0 < occupied < period.days()
    and stretch.dial.advance(first.value, last.value) > i128(limits.max_daily) * occupied
}

// An estimate matters if the old charges are worked out from it. A new meter's first estimate also
// goes into the corrected bill for the replacement, until that meter has a real reading.
fn is_relied_on(stretch: Stretch, at: Int, has_every_charge: Bool) -> Bool {
  require 0 <= at < stretch.readings.size

  is_billed = at == 1 and stretch.first().kind == :installed and not stretch.is_measured()
  not stretch.readings[at].kind.is_real and (is_billed or not has_every_charge)
}

// A new meter's first estimate can be within its range, and still have carried on from the reading
// that starts its bill, on the old meter. Returns that reading if so.
fn old_meter_origin(limits: Limits, run: Run, new_meter: Size) -> Reading? {
  require new_meter < run.stretches.size, not run.stretches[new_meter].readings[1].kind.is_real
  claim (result is not none) == fits_both_meters(limits, run, new_meter)

  stretch = run.stretches[new_meter]
  guess = stretch.readings[1]
  if old_bills.step(limits, stretch.dial, stretch.first(), guess) <= 0 { return none }
  replaced = run.stretches[try run.old_meter(new_meter)]
  opening = replaced.next_to_last()

  proof meter.earlier_meters_are_removed(run, new_meter)
  prove opening.day < guess.day
  fits = replaced.dial.can_show(guess.value)
    and replaced.dial.advance(opening.value, guess.value) <= limits.most(opening, guess)
  if fits { opening } else { none }
}

// The first reason to hold the reading at `at` in the run's stretch `on`, if it's an estimate.
fn review_estimate(
  limits: Limits,
  run: Run,
  on: Size,
  at: Int,
  position: Int,
  has_every_charge: Bool,
) -> Hold? {
  require on < run.stretches.size, 0 < at < run.stretches[on].readings.size
  proved require position == old_bills.position(limits, run.stretches[on], at)
  proved require has_every_charge == run.has_every_charge()
  claim (result is not none) == is_doubtful_estimate(limits, run, on, at)

  stretch = run.stretches[on]
  if not is_relied_on(stretch, at, has_every_charge) { return none }

  (before, reading) = (stretch.readings[at - 1], stretch.readings[at])
  if old_bills.is_wild(limits, stretch, reading, position) {
    doubt: Doubt = if has_every_charge { :wild_new_meter } else { :wild_estimate }
    return Hold { reading, since: stretch.first(), doubt }
  }

  origin = if at == 1 { old_meter_origin(limits, run, on) } else { none }
  if origin is some(since) and not stretch.is_measured() {
    return Hold { reading, since, doubt: :fits_old_meter }
  }

  // Every short step back is more than half a turn forward, and the numbers can't show which of the
  // two its bill charged for.
  if stretch.dial.advance(before.value, reading.value) > stretch.dial.turn / 2 {
    return Hold { reading, since: before, doubt: :step_back }
  }

  origin.map(since => Hold { reading, since, doubt: :fits_old_meter_once_read })
}

fn review_estimates(limits: Limits, run: Run, on: Size, has_every_charge: Bool) -> List<Hold> {
  require on < run.stretches.size
  proved require has_every_charge == run.has_every_charge()
  claim result.is_empty() == has_usable_estimates(limits, run, on)

  positions = old_bills.positions(limits, run.stretches[on])
  var holds = List<Hold>()
  for at in 1..positions.size {
    if review_estimate(limits, run, on, at, positions[at], has_every_charge) is some(hold) {
      holds.push(hold)
    }
  }

  holds
}

// Reviews an account's runs in order. While the latest real reading is held, `last_trusted` is the
// last one on that meter that wasn't.
pub type Reviewer { pub readonly limits: Limits, pub readonly last_trusted: Reading? = none }

pub fn Reviewer.new(limits: Limits) -> Reviewer { Reviewer { limits } }

// After a hold, a reading is trusted again only if it fits the last trusted one. One that fits just
// the held reading is listed as following that, and stays held itself.
fn Reviewer.review_last_reading(edit self, stretch: Stretch, vacant: Vacancies) -> Hold? {
  claim @limits == old @limits
  claim (result is none)
    == (old @last_trusted is none
      and has_plausible_usage(@limits, stretch)
      and not overloads_occupied_days(@limits, stretch, vacant))
  claim @last_trusted
    == if stretch.last().kind == :removed {
      none
    } else {
      fallback(@limits, stretch, old @last_trusted)
    }

  (first, reading) = (stretch.first(), stretch.last())
  starts_from_held = @last_trusted is not none
  trusted = @last_trusted.take() else first
  if stretch.is_measured() and usage_doubt(@limits, stretch.dial, trusted, reading) is some(doubt) {
    if reading.kind != :removed { @last_trusted = trusted }
    if usage_doubt(@limits, stretch.dial, first, reading) is not none {
      return Hold { reading, since: trusted, doubt }
    }
  }

  if starts_from_held { return Hold { reading, since: first, doubt: :follows_held } }
  if not is_too_much_for_occupied_days(@limits, stretch, vacant) { return none }
  Hold { reading, since: first, doubt: :overloaded }
}

// Returns the reasons to hold the run's bills, in date order. They may be corrected only if there
// are none.
pub fn Reviewer.review(edit self, run: Run, vacant: Vacancies) -> List<Hold> {
  claim @limits == old @limits
  claim result.is_empty()
    == (old @last_trusted is none and has_nothing_to_hold(@limits, run, vacant))
  claim @last_trusted == fallback(
    @limits,
    run.latest(),
    if run.stretches.size > 1 { none } else { old @last_trusted },
  )

  has_every_charge = run.has_every_charge()
  var holds = List<Hold>()
  for on, stretch in run.stretches {
    invariant holds.is_empty()
      == (on == 0
        or (old @last_trusted is none and every done in 0..on {
          has_usable_estimates(@limits, run, done)
            and has_plausible_usage(@limits, run.stretches[done])
            and not overloads_occupied_days(@limits, run.stretches[done], vacant)
        }))

    invariant on == run.stretches.size
      or @last_trusted == if on == 0 { old @last_trusted } else { none }

    // Estimates can't be judged from a reading that's held.
    if @last_trusted is none {
      holds.append(review_estimates(@limits, run, on, has_every_charge))
    }

    if @review_last_reading(stretch, vacant) is some(hold) { holds.push(hold) }
  }

  if holds.any(hold => not hold.doubt.is_precaution) {
    holds.retain(hold => not hold.doubt.is_precaution)
  }

  holds
}
