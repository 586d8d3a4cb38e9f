// Checks an account's readings and replacements, and arranges them in runs.
import ./meter { Dial, Reading, Run, Stretch }
import ./periods { Day, date_of }
import ./shares { Units }

pub data Replacement { day: Day, old_final: Units, new_initial: Units, new_dial: Dial }

pub type Problem =
  | too_few_readings
  | starts_with_estimate
  | reading_out_of_order(Day)
  | replacement_out_of_order(Day)
  | replacement_outside_bills(Day)
  | off_dial(Reading)

Problem is Shown {
  fn text(self) -> Text {
    match self {
      :too_few_readings => "a bill needs at least two readings"
      :starts_with_estimate => "the first reading must be an actual one"
      :reading_out_of_order(day) =>
        "the reading on {date_of(day)} isn't later than the one before it"
      :replacement_out_of_order(day) =>
        "the replacement on {date_of(day)} isn't later than the one before it"
      :replacement_outside_bills(day) => "the replacement on {date_of(day)} must be after the first reading and no later than the last"
      :off_dial(reading) => "{reading} has more digits than its meter"
    }
  }
}

fn check_order(readings: [Reading], replacements: [Replacement]) {
  if readings.size < 2 { fail Problem.too_few_readings }
  if not readings[0].kind.is_real { fail Problem.starts_with_estimate }
  for at, reading in readings {
    if at > 0 and reading.day <= readings[at - 1].day {
      fail Problem.reading_out_of_order(reading.day)
    }
  }

  for at, replacement in replacements {
    day = replacement.day
    if at > 0 and day <= replacements[at - 1].day { fail Problem.replacement_out_of_order(day) }
    if day <= readings[0].day or day > readings[readings.size - 1].day {
      fail Problem.replacement_outside_bills(day)
    }
  }
}

// The finished runs, and the stretches and readings of the one that's still open.
type Builder {
  dial: Dial,
  runs: List<Run> = [],
  stretches: List<Stretch> = [],
  readings: List<Reading> = [],
}

fn Builder.add(edit self, reading: Reading) {
  if not @dial.can_show(reading.value) { fail Problem.off_dial(reading) }
  @readings.push(reading)
}

fn Builder.end_stretch(edit self) {
  // allow(slow-guard): each stretch is checked only once, as it's made.
  @stretches.push(Stretch { dial: @dial, readings: replace(edit @readings, []) })
}

fn Builder.end_run(edit self) {
  @end_stretch()
  @runs.push(Run { stretches: replace(edit @stretches, []) })
}

fn Builder.replace_meter(edit self, replacement: Replacement) {
  @add(Reading { day: replacement.day, kind: :removed, value: replacement.old_final })
  @end_stretch()
  @dial = replacement.new_dial
  @add(Reading { day: replacement.day, kind: :installed, value: replacement.new_initial })
}

// A reading on the day of a replacement is from the new meter.
pub fn arrange(dial: Dial, readings: [Reading], replacements: [Replacement]) -> List<Run> {
  require readings.all(reading => reading.kind is :actual | :estimate)

  check_order(readings, replacements)
  var builder = Builder { dial }, replaced = 0
  for at, reading in readings {
    while replacements.get(replaced) is some(next) and next.day <= reading.day {
      builder.replace_meter(next)
      replaced += 1
    }

    builder.add(reading)
    if at > 0 and (reading.kind.is_real or at == readings.size - 1) {
      builder.end_run()
      builder.add(reading)
    }
  }

  builder.runs
}
