// A meter's dial and its readings.
import ./periods { Day, Period }
import ./rates { Money }
import ./shares { Units }

// With at most 12 digits, a full turn on every day of the calendar still adds up to an Int.
pub type Digits = Int where 1 <= it <= 12

// The dial is back at zero after `turn` units.
pub data Dial { turn: Int } where turn > 0

pub fn Dial.new(digits: Digits) -> Dial {
  claim result.turn == Int(10).power(digits)

  Dial { turn: Int(10).pow(digits) }
}

pub fn Dial.can_show(self, value: Int) -> Bool { 0 <= value < @turn }

// The fewest units that take the dial from one value to another, through zero if need be.
pub fn Dial.advance(self, from: Units, to: Units) -> Units {
  require @can_show(from), @can_show(to)
  claim result < @turn and (from + result) % @turn == to

  if to >= from { to - from } else { @turn - from + to }
}

// However long the gap, a reading that's within a tenth of a turn behind another is far likelier to
// have gone back than nearly all the way round.
pub fn Dial.is_small_step(self, units: Int) -> Bool { units <= @turn / 10 }

pub table Kind | is_real: Bool | label: Str {
  actual       | true          | "reading"
  estimate     | false         | "estimate"
  removed      | true          | "old meter's final reading"
  installed    | true          | "new meter's initial reading"
}

pub type ConfirmedUnits = Int where 0 <= it <= 1_000_000_000_000

// A reading is taken at the start of its day. `charged` is what the bill that it ended came to, and
// `confirmed_units` is what a clerk says that the meter recorded since its previous real reading.
// Only the reading that ends a catch-up bill may have `customer_at_fault`.
pub data Reading {
  day: Day,
  kind: Kind,
  value: Units,
  charged: Money? = none,
  confirmed_units: ConfirmedUnits? = none,
  customer_at_fault: Bool? = none,
} where confirmed_units is none or kind is :actual | :removed

Reading is Shown {
  fn text(self) -> Text { "the {@kind.label} of {@value} on {periods.date_of(@day)}" }
}

// Only a new meter's first bill can end on the day of the reading before.
pub fn Reading.can_precede(self, next: Reading) -> Bool {
  @day < next.day or (@day == next.day and @kind == :installed and next.kind != :removed)
}

// Whether the later reading's confirmed units, if it has any, take the dial exactly to it.
pub fn Dial.bears_out(self, from: Reading, to: Reading) -> Bool {
  units = to.confirmed_units else return true
  (i128(from.value) + units) % @turn == to.value
}

// On one meter: a real reading, the estimates after it, and the next real reading if there is one.
pub data Stretch { dial: Dial, readings: List<Reading> }
  where readings.size >= 2
    and readings[0].kind is :actual | :installed
    and readings[readings.size - 1].kind != :installed
    and every at in 1..readings.size { readings[at - 1].can_precede(readings[at]) }
    and every at in 1..readings.size - 1 { not readings[at].kind.is_real }
    and every reading in readings { dial.can_show(reading.value) }
    and dial.bears_out(readings[0], readings[readings.size - 1])

pub fn Stretch.first(self) -> Reading { @readings[0] }
pub fn Stretch.last(self) -> Reading { @readings[@readings.size - 1] }
pub fn Stretch.next_to_last(self) -> Reading { @readings[@readings.size - 2] }
pub fn Stretch.is_measured(self) -> Bool { @last().kind.is_real }

// The usage between the stretch's real readings, or zero if it has only one.
pub spec fn Stretch.metered_units(self) -> Int {
  if not @is_measured() { return 0 }
  if @last().confirmed_units is some(units) { return units }
  (@last().value - @first().value).floor_mod(@dial.turn)
}

pub proof fn days_are_ordered(stretch: Stretch) {
  claim every at in 1..stretch.readings.size - 1 {
    stretch.first().day <= stretch.readings[at].day < stretch.last().day
  }

  claim stretch.first().day <= stretch.last().day
}

// The readings that end a bill. A replacement doesn't.
pub spec fn Stretch.bill_readings(self) -> [Reading] {
  @readings[1..].filter(reading => reading.kind != :removed)
}

// Whether the next stretch's meter was put in on the day that this one's was taken out.
pub fn Stretch.is_replaced_by(self, next: Stretch) -> Bool {
  @last().kind == :removed and next.first().kind == :installed and next.first().day == @last().day
}

// The period from each reading to the next.
pub fn Stretch.spans(self) -> List<Period> {
  claim result.size == @readings.size - 1
  claim every at in 0..result.size {
    result[at].start == @readings[at].day and result[at].end == @readings[at + 1].day
  }

  List.filled_by(@readings.size - 1, at => Period {
    start: @readings[at].day,
    end: @readings[at + 1].day,
  })
}

// The bills from one actual reading to the next, or to the latest estimate. They're corrected
// together or held together. There's a stretch for each meter that was in place meanwhile.
pub data Run { stretches: List<Stretch> }
  where stretches.size > 0
    and stretches[0].first().kind == :actual
    and stretches[stretches.size - 1].last().kind != :removed
    and every at in 1..stretches.size { stretches[at - 1].is_replaced_by(stretches[at]) }

pub fn Run.latest(self) -> read Stretch { @stretches[@stretches.size - 1] }
pub fn Run.first(self) -> Reading { @stretches[0].first() }
pub fn Run.last(self) -> Reading { @latest().last() }

pub spec fn Run.bill_readings(self) -> [Reading] {
  @stretches.flat_map(stretch => stretch.bill_readings())
}

pub proof fn bill_readings_are_actual_or_estimated(run: Run) {
  claim every reading in run.bill_readings() { reading.kind is :actual | :estimate }

  prove every stretch in run.stretches {
    every reading in stretch.bill_readings() { reading.kind is :actual | :estimate }
  }
}

// The stretch on which the bill for a new meter's replacement starts, from its next to last
// reading. Meters that came and went within that bill are passed over.
pub fn Run.old_meter(self, new_meter: Size) -> Size? {
  require new_meter < @stretches.size

  @stretches[..new_meter].find_last_where(stretch => stretch.next_to_last().kind != :installed)
}

// Whether a bill that ends on this day was read from the meter of the stretch at this position.
pub spec fn Run.is_in_place(self, at: Int, day: Int) -> Bool {
  0 <= at < @stretches.size
    and @stretches[at].first().day <= day <= @stretches[at].last().day
    and (at == @stretches.size - 1 or day < @stretches[at].last().day)
}

pub proof fn stretches_are_ordered(run: Run) {
  claim every at in 0..run.stretches.size - 1 {
    run.stretches[at].last().day <= run.latest().first().day
  }

  prove every stretch in run.stretches { stretch.first().day <= stretch.last().day }
}

pub proof fn earlier_meters_are_removed(run: Run, new_meter: Size) {
  require new_meter < run.stretches.size
  claim every at in 0..new_meter {
    run.stretches[at].last().kind == :removed
      and run.stretches[at].last().day <= run.stretches[new_meter].first().day
  }

  prove every stretch in run.stretches { stretch.first().day <= stretch.last().day }
}

// If no bill ends between `opening` and a replacement, then `old_meter` finds that reading.
pub proof fn old_meter_is_found(run: Run, new_meter: Size, at: Size, opening: Reading) {
  require at < run.stretches.size, new_meter < run.stretches.size

  spec installed = run.stretches[new_meter].first().day

  require run.stretches[at].readings.has(opening)
  require opening.kind is :actual | :estimate, opening.day < installed
  require every reading in run.bill_readings() { not opening.day < reading.day < installed }

  claim run.old_meter(new_meter) == at and run.stretches[at].next_to_last() == opening

  earlier_meters_are_removed(run, new_meter)
  earlier_meters_are_removed(run, at)
  days_are_ordered(run.stretches[at])
  prove every stretch in run.stretches { stretch.first().day <= stretch.last().day }
  prove run.stretches[at].first().day <= opening.day

  // The reading is on an earlier meter, and before that one was taken out.
  prove at < new_meter and opening.day < run.stretches[at].last().day
  prove every later in at + 1..run.stretches.size { opening.day < run.stretches[later].first().day }

  // A later estimate on any of these meters would have ended the bill.
  prove every each in at..new_meter {
    run.stretches[each].readings.size == 2 or run.stretches[each].next_to_last().day <= opening.day
  } by {
    days_are_ordered(run.stretches[each])
    if run.stretches[each].readings.size > 2 {
      // That estimate ends one of this meter's bills, and so one of the run's.
      prove run.stretches[each].bill_readings().has(run.stretches[each].next_to_last())
      prove run.bill_readings().has(run.stretches[each].next_to_last())
    }
  }

  prove run.stretches[at].next_to_last() == opening
}

// Each run starts from the reading that ended the one before, on the same meter.
pub spec fn are_consecutive(runs: [Run]) -> Bool {
  every at in 1..runs.size {
    runs[at].first() == runs[at - 1].last()
      and runs[at].stretches[0].dial == runs[at - 1].latest().dial
  }
}

pub fn Run.has_every_charge(self) -> Bool {
  claim result == every stretch in @stretches {
    every at in 1..stretch.readings.size {
      stretch.readings[at].kind == :removed or stretch.readings[at].charged is not none
    }
  }

  @stretches.all(stretch => {
    stretch.readings[1..].all(reading => reading.kind == :removed or reading.charged is not none)
  })
}
