// What's proved about the old bills' units, and then the lemmas behind it.
part of old_bills

// An estimate is taken to have gone the same way, and just as far, if all of the meter's readings
// are moved round the dial by the same amount.
pub proof fn estimates_ignore_place_on_dial(
  limits: Limits,
  stretch: Stretch,
  moved: Stretch,
  shift: Units,
  at: Size,
) {
  require moved.dial == stretch.dial, moved.readings.size == stretch.readings.size
  require every each, reading in stretch.readings {
    moved.readings[each]
      == Reading { ..reading, value: (reading.value + shift) % stretch.dial.turn }
  }

  require at < stretch.readings.size, at == 0 or not stretch.readings[at].kind.is_real
  claim position(limits, moved, at) == position(limits, stretch, at)
  decreases at

  if at > 0 {
    estimates_ignore_place_on_dial(limits, stretch, moved, shift, at - 1)
    step_ignores_place_on_dial(limits, stretch.dial, stretch.first(), stretch.readings[at], shift)
    step_ignores_place_on_dial(
      limits,
      stretch.dial,
      stretch.readings[at - 1],
      stretch.readings[at],
      shift,
    )
  }
}

// If each estimate added plausible units to the reading before, those are just the units that it's
// taken to have billed, however often the estimates went round the dial.
pub proof fn plausible_estimates_are_followed(limits: Limits, stretch: Stretch, billed: [Int]) {
  require billed.size < stretch.readings.size
  require every at, units in billed {
    (before, reading) = (stretch.readings[at], stretch.readings[at + 1])
    not reading.kind.is_real
      and 0 <= units <= limits.max_daily * (reading.day - before.day)
      and 10 * units < 9 * stretch.dial.turn
      and reading.value == (before.value + units) % stretch.dial.turn
  }

  claim every at, units in billed {
    position(limits, stretch, at + 1) - position(limits, stretch, at) == units
  }

  // And they aren't too far off.
  claim 0
    <= position(limits, stretch, billed.size)
    <= limits.max_daily * (stretch.readings[billed.size].day - stretch.first().day)
  decreases billed.size

  if billed.last() is some(units) {
    plausible_estimates_are_followed(limits, stretch, billed[..billed.size - 1])
    (before, reading) = (stretch.readings[billed.size - 1], stretch.readings[billed.size])
    earlier = position(limits, stretch, billed.size - 1)
    prove stretch.dial.advance(before.value, reading.value) == units
    prove not is_wild(limits, stretch, before, earlier)
    prove units <= limits.most(before, reading)
  }
}

// The old units up to a confirmed reading are what the estimates had left unbilled, less whole
// turns. They're negative just if the estimates were ahead.
pub proof fn old_bill_misses_only_whole_turns(limits: Limits, stretch: Stretch, units: Units) {
  require stretch.last().confirmed_units is some(confirmed) and confirmed == units

  spec estimated = position(limits, stretch, stretch.readings.size - 2)
  spec billed = position(limits, stretch, stretch.readings.size - 1)
  claim if estimated > units {
    billed == units
  } else {
    billed - estimated == (units - estimated) % stretch.dial.turn
  }
}

proof fn step_ignores_place_on_dial(
  limits: Limits,
  dial: Dial,
  from: Reading,
  to: Reading,
  shift: Units,
) {
  require dial.can_show(from.value), dial.can_show(to.value)

  spec moved_from = Reading { ..from, value: (from.value + shift) % dial.turn }
  spec moved_to = Reading { ..to, value: (to.value + shift) % dial.turn }
  claim step(limits, dial, moved_from, moved_to) == step(limits, dial, from, to)
}

proof fn whole_turns_are_unseen(dial: Dial, start: Units, units: Units, earlier: i128) {
  claim (start + confirmed_position(dial, units, earlier)).floor_mod(dial.turn)
    == (start + units) % dial.turn
}
