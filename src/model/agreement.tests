// Rebills simulated households, and compares each printed report with the slow model's, or with
// that of a changed copy of its file.
import /src/account { Account }
import /src/report
import /src/statement
import /src/write_offs
import ./expected { at_face_value, expected_lines, held_marks }
import ./household {
  Absence, DailyUse, Days, Limit, Mark, Slips, Small, Step, Steps, Trips, Turns, World, absences,
  date, live, live_on_small_dials, max_daily, with_confirmations, with_confirmed_turns, with_faults,
}
import ./writer { file_of, money }

type MonthLength = Int where 28 <= it <= 31
type Months = Int where 1 <= it <= 14
type UnderATurn = Int where 0 <= it < 9000

// The report's lines below its headings, without blank lines or padding.
fn printed_lines(file: Str) -> List<Text> {
  customer = Account.parse(file)
  runs = statement.rebill(customer)
  text = report.render("M", runs, write_offs.assess(customer, runs))
  text.lines()[4..].filter(line => not line.is_blank()).map(line => line.words().list().join(" "))
}

// What the line says that the customer owes, in cents, if it's the final credit or charge.
fn owed_in(line: Str) -> Int? {
  if line == "No adjustment." { return 0 }
  cents = try (try line.cut_text(" to the customer: ").1).replace(".", "").to_int()
  if line.starts_with("Credit") { -cents } else { cents }
}

fn owed(lines: [Text]) -> Int { lines.filter_map(line => owed_in(line))[0] }

// Each row as far as its old charge, and the holds that aren't about occupied days.
fn as_billed(lines: [Text]) -> List<Text> {
  rows: List<Text> =
    lines.filter(line => line.starts_with("20")).map(line => line.words().list()[..6].join(" "))
  rows + lines.filter(line => line.starts_with("- ") and not line.ends_with("occupied days"))
}

fn held_rows(lines: [Text]) -> List<Text> { lines.filter(line => line.ends_with("HELD")) }

// The model works from the household's true usage here.
test "the report agrees with a day-by-day model" (world: World, steps: Steps) {
  marks = live(world.meter, steps)
  held = held_marks(marks, 0)
  expect held.all(hold => hold.why == "could be an estimate of the old meter")
  expect printed_lines(file_of(world, marks)) == expected_lines(world, marks, held)
}

// This uses none of the model's sharing, since every price starts on the day of a real reading.
test "usage between real readings is paid for at the price in force between them" (
  world: World,
  steps: Steps,
  cents: [u8; 12],
) {
  var marks = live(world.meter, steps)
  last = marks.find_last_where(mark => mark.kind == :actual) else panic("the first is actual")
  if last == 0 { return }
  marks.truncate(last + 1)

  // This releases any true estimate of a new meter that also fits the old one.
  for edit mark in marks { mark.charged = mark.charged else 0 }

  real = marks.filter(mark => mark.is_real())
  var rates = List<Text>(), owed = 0
  for at in 1..real.size {
    (from, to) = (real[at - 1], real[at])
    if to.kind == :installed { continue }
    if from.day < to.day {
      rates.push("\{\"from\": \"{date(from.day)}\", \"unit_price\": {money(cents[rates.size])}}")
    }

    owed += (to.position - from.position) * cents[rates.size - 1]
  }

  customer = Account.parse(file_of(world, marks, other_rates: rates))
  charges = statement.rebill(customer).flat_map(run => run.bills).map(bill => {
    :corrected(charge) = bill.outcome else panic("every bill has a right reading after it")
    charge.units
  })

  expect charges.sum() == owed
}

// The old bills are known here, since each estimate adds its own guess to the one before.
test "it agrees on estimates that go round the dial when the meter doesn't" (
  world: World,
  start: u16,
  guesses: [(MonthLength, Small); 14],
  months: Months,
  used: UnderATurn,
) {
  first = Mark { day: 0, kind: :actual, digits: 4, position: start }
  var marks: List<Mark> = [first], day = 0, position = first.position
  for (days, below_most) in guesses[..months] {
    day += days
    position += (max_daily - below_most) * days
    marks.push(Mark { ..first, day, kind: :estimate, position })
  }

  marks.push(Mark { ..first, day: day + 30, position: first.position + min(used, max_daily * day) })
  expect printed_lines(file_of(world, marks)) == expected_lines(world, marks, held_marks(marks, 0))
}

test "it also agrees on wrong readings, wild estimates and small dials" (
  world: World,
  steps: Steps,
  slips: Slips,
  min_daily: Small?,
  has_every_charge: Bool,
) {
  marks = at_face_value(live_on_small_dials(world.meter, steps, slips, has_every_charge))
  least = min_daily else 0
  expect printed_lines(file_of(world, marks, least))
    == expected_lines(world, marks, held_marks(marks, least))
}

test "it agrees when a clerk confirms some of those readings, with or without whole turns" (
  world: World,
  steps: Steps,
  slips: Slips,
  min_daily: Small?,
  has_every_charge: Bool,
  turns: [Turns?; 8],
) {
  written = live_on_small_dials(world.meter, steps, slips, has_every_charge)
  marks = at_face_value(with_confirmed_turns(written, turns))
  least = min_daily else 0
  expect printed_lines(file_of(world, marks, least))
    == expected_lines(world, marks, held_marks(marks, least))
}

test "it agrees on write-offs" (world: World, steps: Steps, limit: Limit, faults: [Bool?; 4]) {
  marks = with_faults(live(world.meter, steps), faults)
  expect printed_lines(file_of(world, marks, limit: limit))
    == expected_lines(world, marks, held_marks(marks, 0), limit)
}

test "it agrees on write-offs among wrong readings and held bills" (
  world: World,
  steps: Steps,
  slips: Slips,
  has_every_charge: Bool,
  limit: Limit,
  faults: [Bool?; 4],
) {
  written = live_on_small_dials(world.meter, steps, slips, has_every_charge)
  marks = with_faults(at_face_value(written), faults)
  expect printed_lines(file_of(world, marks, limit: limit))
    == expected_lines(world, marks, held_marks(marks, 0), limit)
}

// These two use none of the model's write-offs.
test "a limit changes no row or hold, and leaves nobody worse off" (
  world: World,
  steps: Steps,
  slips: Slips,
  limit: Limit,
  faults: [Bool?; 4],
) {
  marks = live_on_small_dials(world.meter, steps, slips, false)
  plain = printed_lines(file_of(world, marks))
  limited = printed_lines(file_of(world, with_faults(marks, faults), limit: limit))
  expect owed(limited) <= owed(plain)
  expect limited.filter(line => owed_in(line) is none and not line.contains("ritten off"))
    == plain.filter(line => owed_in(line) is none)
}

test "a rebill that's too late for every bill brings no further charge" (
  world: World,
  steps: Steps,
  slips: Slips,
) {
  marks = live_on_small_dials(world.meter, steps, slips, false)
  file = file_of(world, marks, limit: Limit { months: 1, delay: 31 })
  expect owed(printed_lines(file)) <= 0
}

test "it agrees on vacancies, with and without write-offs" (
  world: World,
  steps: Steps,
  trips: Trips,
  limit: Limit,
) {
  (lived, away) = (live(world.meter, steps), absences(trips))
  for marks in [lived, with_confirmations(lived)] {
    held = held_marks(marks, 0, away)
    expect printed_lines(file_of(world, marks, away: away))
      == expected_lines(world, marks, held, none, away)
    expect printed_lines(file_of(world, marks, limit: limit, away: away))
      == expected_lines(world, marks, held, limit, away)
  }
}

test "it agrees on vacancies among wrong readings and held bills" (
  world: World,
  steps: Steps,
  slips: Slips,
  min_daily: Small?,
  trips: Trips,
  limit: Limit,
) {
  marks = at_face_value(live_on_small_dials(world.meter, steps, slips, false))
  (least, away) = (min_daily else 0, absences(trips))
  expect printed_lines(file_of(world, marks, least, limit, away))
    == expected_lines(world, marks, held_marks(marks, least, away), limit, away)
}

test "it agrees on a vacancy before a meter that's read on the day it's installed" (
  world: World,
  days: Days,
  vacant_days: Days,
  daily_use: DailyUse,
  limit: Limit,
) {
  replaced = Step { days: 45, daily_use, visit: :replacement(world.meter), charged: none }
  steps: Steps = [Step { ..replaced, days }, replaced, Step { ..replaced, days: 0, visit: :actual }]
  marks = with_confirmations(live(world.meter, steps))
  end = marks[marks.size - 1].day
  away = [Absence { first: end - vacant_days, last: end }]
  expect printed_lines(file_of(world, marks, limit: limit, away: away))
    == expected_lines(world, marks, [], limit, away)
}

// These two use none of the model's sharing.
test "vacancies change no old units or old charge, and only add holds about the occupied days" (
  world: World,
  steps: Steps,
  slips: Slips,
  trips: Trips,
) {
  marks = live_on_small_dials(world.meter, steps, slips, false)
  plain = printed_lines(file_of(world, marks))
  away = printed_lines(file_of(world, marks, away: absences(trips)))
  expect as_billed(away) == as_billed(plain)
  expect held_rows(plain).all(row => away.has(row))
  expect held_rows(away) == held_rows(plain) or away.any(line => line.ends_with("occupied days"))
}

test "vacancies just outside the bills change nothing" (
  world: World,
  steps: Steps,
  limit: Limit,
  days: Days,
) {
  marks = live(world.meter, steps)
  end = marks[marks.size - 1].day
  away = [Absence { first: -1 - days, last: -1 }, Absence { first: end, last: end + days }]
  expect printed_lines(file_of(world, marks, limit: limit, away: away))
    == printed_lines(file_of(world, marks, limit: limit))
}
