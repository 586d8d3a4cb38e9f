// Decides which readings are implausible, and so are held for a clerk.
part precautions, proofs/precautions

import ./meter { Dial, Reading, Run, Stretch }
import ./periods { Period }
import ./shares { Units }
import ./vacancies { Vacancies }

// The range of this customer's average use in a day.
pub data Limits { min_daily: Units, max_daily: Units } where min_daily <= max_daily

fn Limits.least(self, from: Reading, to: Reading) -> i128 { i128(@min_daily) * (to.day - from.day) }

// A meter that's read on the day it was installed is allowed one day's use.
fn Limits.most(self, from: Reading, to: Reading) -> i128 {
  i128(@max_daily) * max(to.day - from.day, 1)
}

pub type Doubt =
  | backwards  // It's lower, and a rollover would take too many units.
  | too_high
  | too_low
  | turns_unclear   // The dial could also have gone all the way round once more.
  | back_past_zero  // It's higher, but by nearly a whole turn.
  | wild_estimate   // The old charges that it implies are too doubtful to refund.
  | wild_new_meter  // It would be billed as a new meter's usage, with no real reading to go by.
  | fits_old_meter  // It may have been made without knowing of the replacement.
  | follows_held    // It can only be measured from a reading that's held.
  | step_back       // It's an estimate that's more than half a turn on from the reading before.
  | overloaded      // It's too high for the days that weren't vacant.

pub data Hold { reading: Reading, since: Reading, doubt: Doubt }

// However long the gap, a reading that's within a tenth of the dial behind the last is far likelier
// to be a misreading than nearly a whole turn.
fn is_just_behind(dial: Dial, from: Reading, to: Reading) -> Bool {
  0 < from.value - to.value <= dial.turn / 10
}

// Only real readings are compared, so an overestimate can't be mistaken for a rollover.
fn Limits.doubt(self, dial: Dial, from: Reading, to: Reading) -> Doubt? {
  require dial.can_show(from.value), dial.can_show(to.value)
  claim (result is none) == @can_follow(dial, from, to)

  if to.confirmed_units is not none { return none }
  if is_just_behind(dial, from, to) { return :backwards }
  used = dial.advance(from.value, to.value)
  if used > @most(from, to) {
    return if to.value < from.value { :backwards } else { :too_high }
  }

  if i128(used) + dial.turn <= @most(from, to) { return :turns_unclear }
  if used < @least(from, to) { return :too_low }
  if dial.turn - used <= dial.turn / 10 { :back_past_zero } else { none }
}

// Whatever the customer really used, up to their limit, it's either found exactly or held.
pub proof fn usage_is_never_mistaken(
  limits: Limits,
  dial: Dial,
  from: Reading,
  to: Reading,
  used: Int,
) {
  require dial.can_show(from.value), 0 <= used <= limits.max_daily * (to.day - from.day)
  require to.value == (from.value + used) % dial.turn, to.confirmed_units is none
  claim limits.doubt(dial, from, to) is not none or dial.advance(from.value, to.value) == used
}

// Two real readings are just as plausible if both are moved round the dial by the same amount.
pub proof fn place_on_dial_is_ignored(
  limits: Limits,
  dial: Dial,
  from: Reading,
  to: Reading,
  shift: Units,
) {
  require dial.can_show(from.value), dial.can_show(to.value)

  spec moved_from = Reading { ..from, value: (from.value + shift) % dial.turn }
  spec moved_to = Reading { ..to, value: (to.value + shift) % dial.turn }
  claim (limits.doubt(dial, from, to) is none) == (limits.doubt(dial, moved_from, moved_to) is none)
}

pub spec fn Limits.can_follow(self, dial: Dial, from: Reading, to: Reading) -> Bool {
  if to.confirmed_units is not none { return true }
  days = to.day - from.day
  most = @max_daily * max(days, 1)
  used = (to.value - from.value).floor_mod(dial.turn)
  @min_daily * days <= used <= most < used + dial.turn and 10 * used < 9 * dial.turn
}

pub spec fn Limits.is_plausible(self, stretch: Stretch) -> Bool {
  not stretch.is_measured() or @can_follow(stretch.dial, stretch.first(), stretch.last())
}

// If the stretch's last reading is held, the last trusted one. `earlier` is the same for its first.
spec fn Limits.fallback(self, stretch: Stretch, earlier: Reading?) -> Reading? {
  trusted = earlier else stretch.first()
  if not stretch.is_measured() or @can_follow(stretch.dial, trusted, stretch.last()) {
    none
  } else {
    trusted
  }
}

// The same for the last of these runs. A new meter's initial reading is always trusted.
pub spec fn Limits.fallback_after(self, runs: [Run]) -> Reading? {
  run = runs.last() else return none
  @fallback(
    run.latest(),
    if run.stretches.size > 1 { none } else { @fallback_after(runs[..runs.size - 1]) },
  )
}

spec fn Limits.is_in_reach(self, stretch: Stretch, at: Int) -> Bool {
  if not 0 <= at < stretch.readings.size or stretch.readings[at].kind.is_real { return true }
  days = stretch.readings[at].day - stretch.first().day
  @position(stretch, at).abs() <= @max_daily * max(days, 1)
}

// Each estimate that an old or a corrected charge is worked out from is within reach.
spec fn Limits.has_usable_estimates(self, stretch: Stretch, has_every_charge: Bool) -> Bool {
  if not has_every_charge {
    every at in 0..stretch.readings.size { @is_in_reach(stretch, at) }
  } else {
    stretch.first().kind != :installed or stretch.is_measured() or @is_in_reach(stretch, 1)
  }
}

// A new meter's first reading is an estimate that would suit either meter.
spec fn Limits.fits_both_meters(self, run: Run, new_meter: Int) -> Bool {
  if not 0 <= new_meter < run.stretches.size { return false }
  at = run.old_meter(new_meter) else return false
  (turn, opening) = (run.stretches[at].dial.turn, run.stretches[at].next_to_last())
  stretch = run.stretches[new_meter]
  guess = stretch.readings[1]
  not guess.kind.is_real
    and @position(stretch, 1) > 0
    and @is_in_reach(stretch, 1)
    and guess.value < turn
    and (guess.value - opening.value).floor_mod(turn) <= @max_daily * (guess.day - opening.day)
}

// The run ends on such a meter, which has only estimates.
spec fn Limits.may_have_missed_replacement(self, run: Run) -> Bool {
  not run.latest().is_measured() and @fits_both_meters(run, run.stretches.size - 1)
}

pub spec fn Limits.is_believable(self, run: Run) -> Bool {
  not @may_have_missed_replacement(run) and every stretch in run.stretches {
    @is_plausible(stretch) and @has_usable_estimates(stretch, run.has_every_charge())
  }
}

pub spec fn Limits.finds_no_fault(self, run: Run, vacant: Vacancies) -> Bool {
  @is_believable(run) and @needs_no_precaution(run, vacant)
}

pub proof fn billed_estimate_is_in_reach(limits: Limits, run: Run) {
  require limits.is_believable(run), run.latest().first().kind == :installed
  require not run.latest().is_measured()

  spec stretch = run.latest()
  claim limits.step(stretch.dial, stretch.first(), stretch.readings[1])
    <= limits.max_daily * max(stretch.readings[1].day - stretch.first().day, 1)
}

pub proof fn missed_replacement_is_a_fault(limits: Limits, run: Run, at: Size, added: Units) {
  require run.old_meter(run.stretches.size - 1) == at, not run.latest().is_measured()

  spec opening = run.stretches[at].next_to_last()
  spec guess = run.latest().readings[1]

  require limits.position(run.latest(), 1) > 0,
    added <= limits.max_daily * (guess.day - opening.day)
  require guess.value == (opening.value + added) % run.stretches[at].dial.turn

  claim not limits.is_believable(run)
}

// How far an estimate went from an earlier reading, which is negative if it went back. It went
// forward if that's the shorter way round, or is plausible and under nine tenths of a turn.
pub fn Limits.step(self, dial: Dial, from: Reading, to: Reading) -> Int {
  require dial.can_show(from.value), dial.can_show(to.value)
  claim result.abs() < dial.turn and (from.value + result).floor_mod(dial.turn) == to.value

  forward = dial.advance(from.value, to.value)
  back = dial.turn - forward
  is_plausible = forward <= @most(from, to) and back > dial.turn / 10
  if forward <= back or is_plausible { forward } else { -back }
}

// How far an old bill took a real reading to be past the one before, which is negative if it was
// behind. A lower value counts as a rollover if that's plausible, or is the shorter way round.
fn Limits.face_value(self, dial: Dial, from: Reading, to: Reading) -> Int {
  require dial.can_show(from.value), dial.can_show(to.value)
  claim result.abs() < dial.turn and (from.value + result).floor_mod(dial.turn) == to.value

  forward = dial.advance(from.value, to.value)
  is_in_reach = forward <= @most(from, to) or forward <= dial.turn / 2
  if is_in_reach and not is_just_behind(dial, from, to) { forward } else { to.value - from.value }
}

fn Limits.is_wild(self, stretch: Stretch, reading: Reading, position: i128) -> Bool {
  most = @most(stretch.first(), reading)
  not reading.kind.is_real and not -most <= position <= most
}

// The old bill for a confirmed reading started at `earlier`, and couldn't see whole turns.
fn confirmed_position(dial: Dial, units: Units, earlier: i128) -> i128 {
  if units < earlier { units } else { earlier + (units - earlier) % dial.turn }
}

proof fn whole_turns_are_unseen(dial: Dial, start: Units, units: Units, earlier: i128) {
  claim (start + confirmed_position(dial, units, earlier)).floor_mod(dial.turn)
    == (start + units) % dial.turn
}

spec fn lands_on_reading(stretch: Stretch, at: Int, position: Int) -> Bool {
  reading = stretch.readings.get(at) else return false
  (stretch.first().value + position).floor_mod(stretch.dial.turn) == reading.value
}

// An estimate carries on from the one before, which was at `earlier`, unless that one was wild. So
// estimates can add up to more than a turn.
fn Limits.next_position(self, stretch: Stretch, at: Int, earlier: i128) -> i128 {
  require 0 < at < stretch.readings.size
  claim if lands_on_reading(stretch, at - 1, earlier) { lands_on_reading(stretch, at, result) }

  (dial, before, reading) = (stretch.dial, stretch.readings[at - 1], stretch.readings[at])
  if reading.confirmed_units is some(units) {
    proof whole_turns_are_unseen(dial, stretch.first().value, units, earlier)
    return confirmed_position(dial, units, earlier)
  }

  if reading.kind.is_real { return @face_value(dial, stretch.first(), reading) }
  afresh = @step(dial, stretch.first(), reading)
  if before.kind.is_real or @is_wild(stretch, before, earlier) { return afresh }

  // What looks like a long fall to behind the real reading may be a catch-up.
  moved = @step(dial, before, reading)
  is_long_fall = -moved > dial.turn / 10
  if is_long_fall and earlier + moved < 0 { afresh } else { earlier + moved }
}

pub spec fn Limits.position(self, stretch: Stretch, at: Int) -> i128 {
  claim if at == 1 and not stretch.readings[1].kind.is_real {
    result == @step(stretch.dial, stretch.first(), stretch.readings[1])
  }

  claim if at == stretch.readings.size - 1
      and stretch.is_measured()
      and stretch.last().confirmed_units is none {
    result == @face_value(stretch.dial, stretch.first(), stretch.last())
  }

  claim if 0 <= at < stretch.readings.size { lands_on_reading(stretch, at, result) }

  decreases at

  if not 0 < at < stretch.readings.size { return 0 }
  @next_position(stretch, at, @position(stretch, at - 1))
}

// How far the old bills took the dial to be past the stretch's first reading, at each of them.
pub fn Limits.positions(self, stretch: Stretch) -> List<Int> {
  claim result.size == stretch.readings.size
  claim every at in 0..result.size { result[at] == @position(stretch, at) }

  var positions: List<Int> = [0]
  for at in 1..stretch.readings.size {
    positions.push(Int(@next_position(stretch, at, positions[at - 1])))
  }

  positions
}

// An estimate is taken to have gone the same way, and just as far, if all of the meter's readings
// are moved round the dial by the same amount.
pub proof fn estimates_ignore_place_on_dial(
  limits: Limits,
  stretch: Stretch,
  moved: Stretch,
  shift: Units,
  at: Size,
) {
  require moved.dial == stretch.dial, moved.readings.size == stretch.readings.size
  require every each, reading in stretch.readings {
    moved.readings[each]
      == Reading { ..reading, value: (reading.value + shift) % stretch.dial.turn }
  }

  require at < stretch.readings.size, at == 0 or not stretch.readings[at].kind.is_real
  claim limits.position(moved, at) == limits.position(stretch, at)
  decreases at

  if at > 0 {
    estimates_ignore_place_on_dial(limits, stretch, moved, shift, at - 1)
    step_ignores_place_on_dial(limits, stretch.dial, stretch.first(), stretch.readings[at], shift)
    step_ignores_place_on_dial(
      limits,
      stretch.dial,
      stretch.readings[at - 1],
      stretch.readings[at],
      shift,
    )
  }
}

proof fn step_ignores_place_on_dial(
  limits: Limits,
  dial: Dial,
  from: Reading,
  to: Reading,
  shift: Units,
) {
  require dial.can_show(from.value), dial.can_show(to.value)

  spec moved_from = Reading { ..from, value: (from.value + shift) % dial.turn }
  spec moved_to = Reading { ..to, value: (to.value + shift) % dial.turn }
  claim limits.step(dial, moved_from, moved_to) == limits.step(dial, from, to)
}

// If each estimate added plausible units to the reading before, those are just the units that it's
// taken to have billed, however often the estimates went round the dial.
pub proof fn plausible_estimates_are_followed(limits: Limits, stretch: Stretch, billed: [Int]) {
  require billed.size < stretch.readings.size
  require every at, units in billed {
    (before, reading) = (stretch.readings[at], stretch.readings[at + 1])
    not reading.kind.is_real
      and 0 <= units <= limits.max_daily * (reading.day - before.day)
      and 10 * units < 9 * stretch.dial.turn
      and reading.value == (before.value + units) % stretch.dial.turn
  }

  claim every at, units in billed {
    limits.position(stretch, at + 1) - limits.position(stretch, at) == units
  }

  // And they aren't too far off.
  claim 0
    <= limits.position(stretch, billed.size)
    <= limits.max_daily * (stretch.readings[billed.size].day - stretch.first().day)
  decreases billed.size

  if billed.last() is some(units) {
    plausible_estimates_are_followed(limits, stretch, billed[..billed.size - 1])
    (before, reading) = (stretch.readings[billed.size - 1], stretch.readings[billed.size])
    earlier = limits.position(stretch, billed.size - 1)
    prove stretch.dial.advance(before.value, reading.value) == units
    prove not limits.is_wild(stretch, before, earlier)
    prove units <= limits.most(before, reading)
  }
}

// The old units up to a confirmed reading are what the estimates had left unbilled, less whole
// turns. They're negative just if the estimates were ahead.
pub proof fn old_bill_misses_only_whole_turns(limits: Limits, stretch: Stretch, units: Units) {
  require stretch.last().confirmed_units is some(confirmed) and confirmed == units

  spec estimated = limits.position(stretch, stretch.readings.size - 2)
  spec billed = limits.position(stretch, stretch.readings.size - 1)
  claim if estimated > units {
    billed == units
  } else {
    billed - estimated == (units - estimated) % stretch.dial.turn
  }
}

// An estimate matters if the old charges are worked out from it. A new meter's first estimate also
// goes into the corrected bill for the replacement, until that meter has a real reading.
fn is_relied_on(stretch: Stretch, at: Int, has_every_charge: Bool) -> Bool {
  require 0 <= at < stretch.readings.size

  is_billed = at == 1 and stretch.first().kind == :installed and not stretch.is_measured()
  not stretch.readings[at].kind.is_real and (is_billed or not has_every_charge)
}

fn Limits.review_estimates(self, stretch: Stretch, has_every_charge: Bool) -> List<Hold> {
  claim result.is_empty() == @has_usable_estimates(stretch, has_every_charge)

  positions = @positions(stretch)
  doubt: Doubt = if has_every_charge { :wild_new_meter } else { :wild_estimate }
  var holds = List<Hold>()
  for at, reading in stretch.readings {
    if is_relied_on(stretch, at, has_every_charge) and @is_wild(stretch, reading, positions[at]) {
      holds.push(Hold { reading, since: stretch.first(), doubt })
    }
  }

  holds
}

// A new meter's first estimate can be within its range, and still have carried on from the old
// meter.
fn Limits.review_replacement(self, run: Run, new_meter: Size) -> Hold? {
  require new_meter < run.stretches.size
  claim (result is not none) == @fits_both_meters(run, new_meter)

  stretch = run.stretches[new_meter]
  reading = stretch.readings[1]
  if reading.kind.is_real { return none }
  replaced = run.stretches[try run.old_meter(new_meter)]
  since = replaced.next_to_last()
  added = @step(stretch.dial, stretch.first(), reading)
  if added <= 0 or @is_wild(stretch, reading, added) { return none }

  proof meter.earlier_meters_are_removed(run, new_meter)
  prove since.day < reading.day
  fits = replaced.dial.can_show(reading.value)
    and replaced.dial.advance(since.value, reading.value) <= @most(since, reading)
  if fits { Hold { reading, since, doubt: :fits_old_meter } } else { none }
}

// Reviews an account's runs in order. While the latest real reading is held, `last_trusted` is the
// last one on that meter that wasn't.
pub type Reviewer { pub readonly limits: Limits, pub readonly last_trusted: Reading? = none }

pub fn Reviewer.new(limits: Limits) -> Reviewer { Reviewer { limits } }

// After a hold, a reading is trusted again only if it fits the last trusted one. One that fits just
// the held reading is listed as following that, and stays held itself.
fn Reviewer.review_real_readings(edit self, stretch: Stretch) -> List<Hold> {
  claim @limits == old @limits
  claim result.is_empty() == (old @last_trusted is none and @limits.is_plausible(stretch))
  claim @last_trusted
    == if stretch.last().kind == :removed {
      none
    } else {
      @limits.fallback(stretch, old @last_trusted)
    }

  first = stretch.first()
  last = stretch.last()
  var holds = List<Hold>(), trusted = first
  if @last_trusted.take() is some(earlier) {
    holds.push(Hold { reading: last, since: first, doubt: :follows_held })
    trusted = earlier
  }

  if stretch.is_measured() and @limits.doubt(stretch.dial, trusted, last) is some(doubt) {
    if last.kind != :removed { @last_trusted = trusted }
    if @limits.doubt(stretch.dial, first, last) is not none {
      return [Hold { reading: last, since: trusted, doubt }]
    }
  }

  holds
}

fn Reviewer.review_readings(edit self, run: Run) -> List<Hold> {
  claim @limits == old @limits
  claim result.is_empty() == (old @last_trusted is none and @limits.is_believable(run))
  claim @last_trusted
    == @limits.fallback(run.latest(), if run.stretches.size > 1 { none } else { old @last_trusted })

  has_every_charge = run.has_every_charge()
  var holds = List<Hold>()
  for at, stretch in run.stretches {
    invariant holds.is_empty()
      == (at == 0
        or (old @last_trusted is none
          and every done in 0..at {
            @limits.is_plausible(run.stretches[done])
              and @limits.has_usable_estimates(run.stretches[done], has_every_charge)
          }
          and (at < run.stretches.size or not @limits.may_have_missed_replacement(run))))

    invariant at == run.stretches.size
      or @last_trusted == if at == 0 { old @last_trusted } else { none }

    if not stretch.is_measured() and @limits.review_replacement(run, at) is some(hold) {
      holds.push(hold)
    }

    if @last_trusted is none {
      holds.append(@limits.review_estimates(stretch, has_every_charge))
    }

    holds.append(@review_real_readings(stretch))
  }

  holds
}

// Returns the reasons to hold the run's bills. They may be corrected only if there are none.
pub fn Reviewer.review(edit self, run: Run, vacant: Vacancies) -> List<Hold> {
  claim @limits == old @limits
  claim result.is_empty() == (old @last_trusted is none and @limits.finds_no_fault(run, vacant))
  claim @last_trusted
    == @limits.fallback(run.latest(), if run.stretches.size > 1 { none } else { old @last_trusted })

  holds = @review_readings(run)
  if holds.is_empty() { @limits.precautions(run, vacant) } else { holds }
}
