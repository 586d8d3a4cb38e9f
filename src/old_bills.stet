// Works out the old bills' units, from how far they took the dial to have moved at each reading.
part proofs/old_bills

import ./limits { Limits }
import ./meter { Dial, Reading, Stretch }
import ./shares { Units }

// How far an estimate went from an earlier reading, which is negative if it went back. It went
// forward if that's the shorter way round, or is plausible and under nine tenths of a turn.
pub fn step(limits: Limits, dial: Dial, from: Reading, to: Reading) -> Int {
  require dial.can_show(from.value), dial.can_show(to.value)
  claim result.abs() < dial.turn and (from.value + result).floor_mod(dial.turn) == to.value

  forward = dial.advance(from.value, to.value)
  back = dial.turn - forward
  is_plausible = forward <= limits.most(from, to) and not dial.is_small_step(back)
  if forward <= back or is_plausible { forward } else { -back }
}

// The same for a real reading, except that a higher one always went forward. `step` may put an
// estimate back past zero, since holds and refunds rest on it, and mustn't depend on where on the
// dial it falls. A real reading that `step` would treat so is held anyway. Its old units are then
// only shown, and are the plain difference.
fn face_value(limits: Limits, dial: Dial, from: Reading, to: Reading) -> Int {
  require dial.can_show(from.value), dial.can_show(to.value)
  claim result.abs() < dial.turn and (from.value + result).floor_mod(dial.turn) == to.value

  if to.value >= from.value { to.value - from.value } else { step(limits, dial, from, to) }
}

// An estimate is wild if it's further from the stretch's real reading than the customer could have
// used.
pub fn is_wild(limits: Limits, stretch: Stretch, reading: Reading, position: i128) -> Bool {
  most = limits.most(stretch.first(), reading)
  not reading.kind.is_real and not -most <= position <= most
}

// The old bill for a confirmed reading started at `earlier`, and couldn't see whole turns.
fn confirmed_position(dial: Dial, units: Units, earlier: i128) -> i128 {
  if units < earlier { units } else { earlier + (units - earlier) % dial.turn }
}

spec fn lands_on_reading(stretch: Stretch, at: Int, position: Int) -> Bool {
  reading = stretch.readings.get(at) else return false
  (stretch.first().value + position).floor_mod(stretch.dial.turn) == reading.value
}

// An estimate carries on from the one before, which was at `earlier`, unless that one was wild. So
// estimates can add up to more than a turn.
fn next_position(limits: Limits, stretch: Stretch, at: Int, earlier: i128) -> i128 {
  require 0 < at < stretch.readings.size
  claim if lands_on_reading(stretch, at - 1, earlier) { lands_on_reading(stretch, at, result) }

  (dial, before, reading) = (stretch.dial, stretch.readings[at - 1], stretch.readings[at])
  if reading.confirmed_units is some(units) {
    proof whole_turns_are_unseen(dial, stretch.first().value, units, earlier)
    return confirmed_position(dial, units, earlier)
  }

  if reading.kind.is_real { return face_value(limits, dial, stretch.first(), reading) }
  afresh = step(limits, dial, stretch.first(), reading)
  if before.kind.is_real or is_wild(limits, stretch, before, earlier) { return afresh }

  // What looks like a long fall to behind the real reading may be a catch-up.
  moved = step(limits, dial, before, reading)
  is_long_fall = moved < 0 and not dial.is_small_step(-moved)
  if is_long_fall and earlier + moved < 0 { afresh } else { earlier + moved }
}

pub spec fn position(limits: Limits, stretch: Stretch, at: Int) -> i128 {
  claim if at == 1 and not stretch.readings[1].kind.is_real {
    result == step(limits, stretch.dial, stretch.first(), stretch.readings[1])
  }

  claim if at == stretch.readings.size - 1
      and stretch.is_measured()
      and stretch.last().confirmed_units is none {
    result == face_value(limits, stretch.dial, stretch.first(), stretch.last())
  }

  claim if 0 <= at < stretch.readings.size { lands_on_reading(stretch, at, result) }

  decreases at

  if not 0 < at < stretch.readings.size { return 0 }
  next_position(limits, stretch, at, position(limits, stretch, at - 1))
}

// How far the old bills took the dial to be past the stretch's first reading, at each of them.
pub fn positions(limits: Limits, stretch: Stretch) -> List<Int> {
  claim result.size == stretch.readings.size
  claim every at in 0..result.size { result[at] == position(limits, stretch, at) }

  var positions: List<Int> = [0]
  for at in 1..stretch.readings.size {
    positions.push(Int(next_position(limits, stretch, at, positions[at - 1])))
  }

  positions
}
