// Decides which readings are implausible, and so are held for a clerk.
part precautions, proofs/precautions

import ./limits { Limits }
import ./meter { Dial, Reading, Run, Stretch }
import ./old_bills
import ./periods { Period }
import ./shares { Units }
import ./vacancies { Vacancies }

pub type Doubt =
  | backwards  // It's lower, and a rollover would take too many units.
  | too_high
  | too_low
  | turns_unclear   // The dial could also have gone all the way round once more.
  | back_past_zero  // It's higher, but by nearly a whole turn.
  | wild_estimate   // The old charges that it implies are too doubtful to refund.
  | wild_new_meter  // It would be billed as a new meter's usage, with no real reading to go by.
  | fits_old_meter  // It may have been made without knowing of the replacement.
  | follows_held    // It can only be measured from a reading that's held.
  | step_back       // It's an estimate that's more than half a turn on from the reading before.
  | overloaded      // It's too high for the days that weren't vacant.

pub data Hold { reading: Reading, since: Reading, doubt: Doubt }

// Only real readings are compared, so an overestimate can't be mistaken for a rollover.
fn usage_doubt(limits: Limits, dial: Dial, from: Reading, to: Reading) -> Doubt? {
  require dial.can_show(from.value), dial.can_show(to.value)
  claim (result is none) == can_follow(limits, dial, from, to)

  if to.confirmed_units is not none { return none }
  used = dial.advance(from.value, to.value)
  is_just_behind = dial.is_small_step(dial.turn - used)
  if is_just_behind and to.value < from.value { return :backwards }
  if used > limits.most(from, to) {
    return if to.value < from.value { :backwards } else { :too_high }
  }

  if i128(used) + dial.turn <= limits.most(from, to) { return :turns_unclear }
  if used < limits.least(from, to) { return :too_low }
  if is_just_behind { :back_past_zero } else { none }
}

// Whatever the customer really used, up to their limit, it's either found exactly or held.
pub proof fn usage_is_never_mistaken(
  limits: Limits,
  dial: Dial,
  from: Reading,
  to: Reading,
  used: Int,
) {
  require dial.can_show(from.value), 0 <= used <= limits.max_daily * (to.day - from.day)
  require to.value == (from.value + used) % dial.turn, to.confirmed_units is none
  claim usage_doubt(limits, dial, from, to) is not none
    or dial.advance(from.value, to.value) == used
}

// Two real readings are just as plausible if both are moved round the dial by the same amount.
pub proof fn place_on_dial_is_ignored(
  limits: Limits,
  dial: Dial,
  from: Reading,
  to: Reading,
  shift: Units,
) {
  require dial.can_show(from.value), dial.can_show(to.value)

  spec moved_from = Reading { ..from, value: (from.value + shift) % dial.turn }
  spec moved_to = Reading { ..to, value: (to.value + shift) % dial.turn }
  claim (usage_doubt(limits, dial, from, to) is none)
    == (usage_doubt(limits, dial, moved_from, moved_to) is none)
}

pub spec fn can_follow(limits: Limits, dial: Dial, from: Reading, to: Reading) -> Bool {
  if to.confirmed_units is not none { return true }
  days = to.day - from.day
  most = limits.max_daily * max(days, 1)
  used = (to.value - from.value).floor_mod(dial.turn)
  limits.min_daily * days <= used <= most < used + dial.turn and 10 * used < 9 * dial.turn
}

pub spec fn is_plausible(limits: Limits, stretch: Stretch) -> Bool {
  not stretch.is_measured() or can_follow(limits, stretch.dial, stretch.first(), stretch.last())
}

// If the stretch's last reading is held, the last trusted one. `earlier` is the same for its first.
spec fn fallback(limits: Limits, stretch: Stretch, earlier: Reading?) -> Reading? {
  trusted = earlier else stretch.first()
  if not stretch.is_measured() or can_follow(limits, stretch.dial, trusted, stretch.last()) {
    none
  } else {
    trusted
  }
}

// The same for the last of these runs. A new meter's initial reading is always trusted.
pub spec fn fallback_after(limits: Limits, runs: [Run]) -> Reading? {
  run = runs.last() else return none
  fallback(
    limits,
    run.latest(),
    if run.stretches.size > 1 { none } else { fallback_after(limits, runs[..runs.size - 1]) },
  )
}

spec fn is_in_reach(limits: Limits, stretch: Stretch, at: Int) -> Bool {
  if not 0 <= at < stretch.readings.size or stretch.readings[at].kind.is_real { return true }
  days = stretch.readings[at].day - stretch.first().day
  old_bills.position(limits, stretch, at).abs() <= limits.max_daily * max(days, 1)
}

// Each estimate that an old or a corrected charge is worked out from is within reach.
spec fn has_usable_estimates(limits: Limits, stretch: Stretch, has_every_charge: Bool) -> Bool {
  if not has_every_charge {
    every at in 0..stretch.readings.size { is_in_reach(limits, stretch, at) }
  } else {
    stretch.first().kind != :installed or stretch.is_measured() or is_in_reach(limits, stretch, 1)
  }
}

// A new meter's first reading is an estimate that would suit either meter.
spec fn fits_both_meters(limits: Limits, run: Run, new_meter: Int) -> Bool {
  if not 0 <= new_meter < run.stretches.size { return false }
  at = run.old_meter(new_meter) else return false
  (turn, opening) = (run.stretches[at].dial.turn, run.stretches[at].next_to_last())
  stretch = run.stretches[new_meter]
  guess = stretch.readings[1]
  not guess.kind.is_real
    and old_bills.position(limits, stretch, 1) > 0
    and is_in_reach(limits, stretch, 1)
    and guess.value < turn
    and (guess.value - opening.value).floor_mod(turn)
      <= limits.max_daily * (guess.day - opening.day)
}

// The run ends on such a meter, which has only estimates.
spec fn may_have_missed_replacement(limits: Limits, run: Run) -> Bool {
  not run.latest().is_measured() and fits_both_meters(limits, run, run.stretches.size - 1)
}

pub spec fn is_believable(limits: Limits, run: Run) -> Bool {
  not may_have_missed_replacement(limits, run) and every stretch in run.stretches {
    is_plausible(limits, stretch) and has_usable_estimates(limits, stretch, run.has_every_charge())
  }
}

pub spec fn finds_no_fault(limits: Limits, run: Run, vacant: Vacancies) -> Bool {
  is_believable(limits, run) and needs_no_precaution(limits, run, vacant)
}

pub proof fn billed_estimate_is_in_reach(limits: Limits, run: Run) {
  require is_believable(limits, run), run.latest().first().kind == :installed
  require not run.latest().is_measured()

  spec stretch = run.latest()
  claim old_bills.step(limits, stretch.dial, stretch.first(), stretch.readings[1])
    <= limits.max_daily * max(stretch.readings[1].day - stretch.first().day, 1)
}

pub proof fn missed_replacement_is_a_fault(limits: Limits, run: Run, at: Size, added: Units) {
  require run.old_meter(run.stretches.size - 1) == at, not run.latest().is_measured()

  spec opening = run.stretches[at].next_to_last()
  spec guess = run.latest().readings[1]

  require old_bills.position(limits, run.latest(), 1) > 0,
    added <= limits.max_daily * (guess.day - opening.day)
  require guess.value == (opening.value + added) % run.stretches[at].dial.turn

  claim not is_believable(limits, run)
}

// An estimate matters if the old charges are worked out from it. A new meter's first estimate also
// goes into the corrected bill for the replacement, until that meter has a real reading.
fn is_relied_on(stretch: Stretch, at: Int, has_every_charge: Bool) -> Bool {
  require 0 <= at < stretch.readings.size

  is_billed = at == 1 and stretch.first().kind == :installed and not stretch.is_measured()
  not stretch.readings[at].kind.is_real and (is_billed or not has_every_charge)
}

fn review_estimates(limits: Limits, stretch: Stretch, has_every_charge: Bool) -> List<Hold> {
  claim result.is_empty() == has_usable_estimates(limits, stretch, has_every_charge)

  positions = old_bills.positions(limits, stretch)
  doubt: Doubt = if has_every_charge { :wild_new_meter } else { :wild_estimate }
  var holds = List<Hold>()
  for at, reading in stretch.readings {
    if is_relied_on(stretch, at, has_every_charge)
        and old_bills.is_wild(limits, stretch, reading, positions[at]) {
      holds.push(Hold { reading, since: stretch.first(), doubt })
    }
  }

  holds
}

// A new meter's first estimate can be within its range, and still have carried on from the old
// meter.
fn review_replacement(limits: Limits, run: Run, new_meter: Size) -> Hold? {
  require new_meter < run.stretches.size
  claim (result is not none) == fits_both_meters(limits, run, new_meter)

  stretch = run.stretches[new_meter]
  reading = stretch.readings[1]
  if reading.kind.is_real { return none }
  replaced = run.stretches[try run.old_meter(new_meter)]
  since = replaced.next_to_last()
  added = old_bills.step(limits, stretch.dial, stretch.first(), reading)
  if added <= 0 or old_bills.is_wild(limits, stretch, reading, added) { return none }

  proof meter.earlier_meters_are_removed(run, new_meter)
  prove since.day < reading.day
  fits = replaced.dial.can_show(reading.value)
    and replaced.dial.advance(since.value, reading.value) <= limits.most(since, reading)
  if fits { Hold { reading, since, doubt: :fits_old_meter } } else { none }
}

// Reviews an account's runs in order. While the latest real reading is held, `last_trusted` is the
// last one on that meter that wasn't.
pub type Reviewer { pub readonly limits: Limits, pub readonly last_trusted: Reading? = none }

pub fn Reviewer.new(limits: Limits) -> Reviewer { Reviewer { limits } }

// After a hold, a reading is trusted again only if it fits the last trusted one. One that fits just
// the held reading is listed as following that, and stays held itself.
fn Reviewer.review_real_readings(edit self, stretch: Stretch) -> List<Hold> {
  claim @limits == old @limits
  claim result.is_empty() == (old @last_trusted is none and is_plausible(@limits, stretch))
  claim @last_trusted
    == if stretch.last().kind == :removed {
      none
    } else {
      fallback(@limits, stretch, old @last_trusted)
    }

  first = stretch.first()
  last = stretch.last()
  var holds = List<Hold>(), trusted = first
  if @last_trusted.take() is some(earlier) {
    holds.push(Hold { reading: last, since: first, doubt: :follows_held })
    trusted = earlier
  }

  if stretch.is_measured() and usage_doubt(@limits, stretch.dial, trusted, last) is some(doubt) {
    if last.kind != :removed { @last_trusted = trusted }
    if usage_doubt(@limits, stretch.dial, first, last) is not none {
      return [Hold { reading: last, since: trusted, doubt }]
    }
  }

  holds
}

fn Reviewer.review_readings(edit self, run: Run) -> List<Hold> {
  claim @limits == old @limits
  claim result.is_empty() == (old @last_trusted is none and is_believable(@limits, run))
  claim @last_trusted == fallback(
    @limits,
    run.latest(),
    if run.stretches.size > 1 { none } else { old @last_trusted },
  )

  has_every_charge = run.has_every_charge()
  var holds = List<Hold>()
  for at, stretch in run.stretches {
    invariant holds.is_empty()
      == (at == 0
        or (old @last_trusted is none
          and every done in 0..at {
            is_plausible(@limits, run.stretches[done])
              and has_usable_estimates(@limits, run.stretches[done], has_every_charge)
          }
          and (at < run.stretches.size or not may_have_missed_replacement(@limits, run))))

    invariant at == run.stretches.size
      or @last_trusted == if at == 0 { old @last_trusted } else { none }

    if not stretch.is_measured() and review_replacement(@limits, run, at) is some(hold) {
      holds.push(hold)
    }

    if @last_trusted is none {
      holds.append(review_estimates(@limits, stretch, has_every_charge))
    }

    holds.append(@review_real_readings(stretch))
  }

  holds
}

// Returns the reasons to hold the run's bills. They may be corrected only if there are none.
pub fn Reviewer.review(edit self, run: Run, vacant: Vacancies) -> List<Hold> {
  claim @limits == old @limits
  claim result.is_empty() == (old @last_trusted is none and finds_no_fault(@limits, run, vacant))
  claim @last_trusted == fallback(
    @limits,
    run.latest(),
    if run.stretches.size > 1 { none } else { old @last_trusted },
  )

  holds = @review_readings(run)
  if holds.is_empty() { precautions(@limits, run, vacant) } else { holds }
}
