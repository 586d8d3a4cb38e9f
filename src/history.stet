// Checks an account's readings and replacements, and arranges them in runs.
import ./meter { ConfirmedUnits, Dial, Reading, Run, Stretch }
import ./periods { Day, date_of }
import ./shares { Units }

pub data Replacement {
  day: Day,
  old_final: Units,
  new_initial: Units,
  new_dial: Dial,
  confirmed_units: ConfirmedUnits? = none,  // These are the old meter's.
}

pub type Problem =
  | too_few_readings
  | starts_with_estimate
  | reading_out_of_order(Day)
  | replacement_out_of_order(Day)
  | replacement_outside_bills(Day)
  | off_dial(Reading)
  | confirmed_estimate(Day)
  | confirmed_first_reading(Day)
  | confirmed_wrongly(since: Reading, reading: Reading)
  | fault_without_catch_up(Day)

Problem is Shown {
  fn text(self) -> Text {
    match self {
      :too_few_readings => "a bill needs at least two readings"
      :starts_with_estimate => "the first reading must be an actual one"
      :reading_out_of_order(day) =>
        "the reading on {date_of(day)} isn't later than the one before it"
      :replacement_out_of_order(day) =>
        "the replacement on {date_of(day)} isn't later than the one before it"
      :replacement_outside_bills(day) => "the replacement on {date_of(day)} must be after the first reading and no later than the last"
      :off_dial(reading) => "{reading} has more digits than its meter"
      :confirmed_estimate(day) => "the estimate on {date_of(day)} can't have confirmed_units"
      :confirmed_first_reading(day) =>
        "the first reading, on {date_of(day)}, can't have confirmed_units"
      :confirmed_wrongly(since, reading) =>
        "confirmed_units doesn't take the dial from {since} to {reading}"
      :fault_without_catch_up(day) =>
        "the reading on {date_of(day)} ends no catch-up bill, so it can't have customer_at_fault"
    }
  }
}

spec fn are_in_order(readings: [Reading], replacements: [Replacement]) -> Bool {
  readings.size >= 2
    and readings[0].kind.is_real
    and every at in 1..readings.size { readings[at - 1].day < readings[at].day }
    and every at in 1..replacements.size { replacements[at - 1].day < replacements[at].day }
    and every each in replacements {
      readings[0].day < each.day <= readings[readings.size - 1].day
    }
}

fn check_order(readings: [Reading], replacements: [Replacement]) {
  claim succeeds == are_in_order(readings, replacements)

  if readings.size < 2 { fail Problem.too_few_readings }
  if not readings[0].kind.is_real { fail Problem.starts_with_estimate }
  for at, reading in readings {
    if at > 0 and reading.day <= readings[at - 1].day {
      fail Problem.reading_out_of_order(reading.day)
    }
  }

  for at, replacement in replacements {
    day = replacement.day
    if at > 0 and day <= replacements[at - 1].day { fail Problem.replacement_out_of_order(day) }
    if day <= readings[0].day or day > readings[readings.size - 1].day {
      fail Problem.replacement_outside_bills(day)
    }
  }
}

// The finished runs, and the stretches and readings of the one that's still open.
type Builder {
  dial: Dial,
  runs: List<Run> = [],
  stretches: List<Stretch> = [],
  readings: List<Reading>,
}
  claim @readings.size > 0 and every reading in @readings { @dial.can_show(reading.value) }
  claim every at in 1..@readings.size {
    @readings[at].kind == :estimate and @readings[at - 1].can_precede(@readings[at])
  }
  claim every at in 1..@stretches.size { @stretches[at - 1].is_replaced_by(@stretches[at]) }
  claim if @stretches.last() is some(before) {
    @stretches[0].first().kind == :actual
      and before.last().kind == :removed
      and @readings[0].kind == :installed
      and @readings[0].day == before.last().day
  } else {
    @readings[0].kind == :actual
  }
  claim meter.are_consecutive(@runs)
  claim if @runs.last() is some(run) {
    run_start(@stretches, @readings[0], @dial) == (run.last(), run.latest().dial)
  }

spec fn run_start(stretches: [Stretch], first: Reading, dial: Dial) -> (Reading, Dial) {
  if stretches.first() is some(stretch) { (stretch.first(), stretch.dial) } else { (first, dial) }
}

spec fn Builder.start(self) -> (Reading, Dial) {
  stretches = if @runs.first() is some(run) { run.stretches } else { @stretches }
  run_start(stretches, @readings[0], @dial)
}

spec fn Builder.last(self) -> Reading { @readings[@readings.size - 1] }

spec fn Builder.is_open(self) -> Bool { @last().kind != :actual }

spec fn Builder.bill_readings(self) -> [Reading] {
  @runs.flat_map(run => run.bill_readings())
    + @stretches.flat_map(stretch => stretch.bill_readings())
    + @readings[1..]
}

spec fn Builder.replacements(self) -> [Replacement] {
  closed = @runs.flat_map(run => replacements_in(run.stretches)) + replacements_in(@stretches)
  before = @stretches.last() else return closed
  closed + [replacement_between(before, @readings[0], @dial)]
}

fn check_on_dial(dial: Dial, reading: Reading) {
  if not dial.can_show(reading.value) { fail Problem.off_dial(reading) }
}

fn check_confirmation(dial: Dial, since: Reading, reading: Reading) {
  if not dial.bears_out(since, reading) { fail Problem.confirmed_wrongly(since, reading) }
}

fn check_fault(reading: Reading, ends_catch_up: Bool) {
  if reading.customer_at_fault is not none and not ends_catch_up {
    fail Problem.fault_without_catch_up(reading.day)
  }
}

// allow(slow-guard): each stretch is checked only once, as it's made.
fn stretch_of(dial: Dial, take readings: List<Reading>) -> Stretch { Stretch { dial, readings } }

// allow(slow-guard): each run is checked only once, as it's made.
fn run_of(take stretches: List<Stretch>) -> Run { Run { stretches } }

fn Builder.new(dial: Dial, first: Reading) -> Builder {
  proved require first.kind == :actual

  check_on_dial(dial, first)
  if first.confirmed_units is not none { fail Problem.confirmed_first_reading(first.day) }
  check_fault(first, ends_catch_up: false)
  Builder { dial, readings: [first] }
}

fn Builder.replace_meter(edit self, replacement: Replacement) {
  proved require @last().day < replacement.day
  claim if succeeds {
    @start() == (old self).start()
      and @bill_readings() == (old self).bill_readings()
      and @replacements() == (old self).replacements() + [replacement]
      and @last().kind == :installed
      and @last().day == replacement.day
  }

  final = Reading {
    day: replacement.day,
    kind: :removed,
    value: replacement.old_final,
    confirmed_units: replacement.confirmed_units,
  }

  initial = Reading { day: replacement.day, kind: :installed, value: replacement.new_initial }
  check_on_dial(@dial, final)
  check_confirmation(@dial, @readings[0], final)
  check_on_dial(replacement.new_dial, initial)
  @readings.push(final)
  @stretches.push(stretch_of(@dial, replace(edit @readings, [initial])))
  @dial = replacement.new_dial
}

// An actual reading ends one run and starts the next.
fn Builder.add(edit self, reading: Reading) {
  proved require reading.kind is :actual | :estimate, @last().can_precede(reading)
  claim if succeeds {
    @start() == (old self).start()
      and @bill_readings() == (old self).bill_readings() + [reading]
      and @replacements() == (old self).replacements()
      and @last() == reading
      and (@is_open() or @runs.size > 0)
  }

  check_on_dial(@dial, reading)
  check_confirmation(@dial, @readings[0], reading)
  is_after_replacement = @readings[@readings.size - 1].kind == :installed
  check_fault(reading, ends_catch_up: reading.kind == :actual or is_after_replacement)
  @readings.push(reading)
  if reading.kind == :actual {
    @stretches.push(stretch_of(@dial, replace(edit @readings, [reading])))
    @runs.push(run_of(replace(edit @stretches, [])))
  }
}

// Any estimates after the last actual reading make one more run.
fn Builder.finish(take self) -> List<Run> {
  proved require @last().kind != :installed, @is_open() or @runs.size > 0
  claim result.size > 0 and meter.are_consecutive(result)
  claim (result[0].first(), result[0].stretches[0].dial) == (old self).start()
  claim result.flat_map(run => run.bill_readings()) == (old self).bill_readings()
  claim result.flat_map(run => replacements_in(run.stretches)) == (old self).replacements()

  Builder { dial, runs, stretches, readings } = take self
  if readings.size == 1 { return runs }
  runs + [run_of(stretches + [stretch_of(dial, readings)])]
}

// A replacement, as it's recorded at the end of one stretch and the start of the next.
spec fn replacement_between(before: Stretch, initial: Reading, new_dial: Dial) -> Replacement {
  Replacement {
    day: initial.day,
    old_final: before.last().value,
    new_initial: initial.value,
    new_dial,
    confirmed_units: before.last().confirmed_units,
  }
}

pub spec fn replacements_in(stretches: [Stretch]) -> [Replacement] {
  if stretches.size < 2 { return [] }
  last = stretches[stretches.size - 1]
  replacements_in(stretches[..stretches.size - 1])
    + [replacement_between(stretches[stretches.size - 2], last.first(), last.dial)]
}

// A reading on the day of a replacement is from the new meter.
pub fn arrange(dial: Dial, readings: [Reading], replacements: [Replacement]) -> List<Run> {
  require readings.all(reading => reading.kind is :actual | :estimate)
  claim never panics
  claim if are_in_order(readings, replacements) {
    succeeds
      or fails Problem.off_dial(_)
      or (fails Problem.confirmed_first_reading(_) and readings[0].confirmed_units is not none)
      or fails Problem.confirmed_wrongly(_, Reading { confirmed_units: some(_), .. })
      or (fails Problem.fault_without_catch_up(_)
        and any reading in readings { reading.customer_at_fault is not none })
  } else {
    fails
  }

  // The runs start from the first reading and meter, and leave no gaps.
  claim if succeeds {
    result.size > 0
      and result[0].first() == readings[0]
      and readings[0].confirmed_units is none
      and result[0].stretches[0].dial == dial
      and meter.are_consecutive(result)
  }

  // They hold every later reading and every replacement once, in order and unaltered.
  claim if succeeds { result.flat_map(run => run.bill_readings()) == readings[1..] }
  claim if succeeds {
    result.flat_map(run => replacements_in(run.stretches)) == replacements
  }

  check_order(readings, replacements)
  var builder = Builder.new(dial, readings[0]), replaced = 0
  for at in 1..readings.size {
    invariant builder.start() == (readings[0], dial) and builder.last() == readings[at - 1]
    invariant builder.bill_readings() == readings[1..at]
    invariant builder.replacements() == replacements[..replaced]

    // Every replacement up to the reading before has been made.
    invariant replaced == replacements.size or readings[at - 1].day < replacements[replaced].day

    reading = readings[at]
    while replacements.get(replaced) is some(next) and next.day <= reading.day {
      invariant builder.start() == (readings[0], dial)
      invariant builder.replacements() == replacements[..replaced]
      invariant replaced == replacements.size or builder.last().day < replacements[replaced].day

      builder.replace_meter(next)
      replaced += 1
    }

    builder.add(reading)
  }

  builder.finish()
}
