import ./helpers { actual, charged, confirmed, estimate, replaced_on, vacant }
import ./history { Replacement }

// The doubts about each run, on a meter with four digits, at 1 to 50 units a day.
fn doubts(
  readings: [Reading],
  replacements: [Replacement] = [],
  away: [(Str, Str)] = [],
) -> List<List<Doubt>> {
  var reviewer = Reviewer(Limits { min_daily: 1, max_daily: 50 })
  history.arrange(Dial(4), readings, replacements)
    .map(run => reviewer.review(run, vacant(away)).map(hold => hold.doubt))
}

// The same, for actual readings that are a day apart.
fn daily_doubts(values: [Units]) -> List<List<Doubt>> {
  doubts(List.filled_by(values.size, at => Reading { day: at, kind: :actual, value: values[at] }))
}

test "usage at either limit is accepted, and beyond it is held" {
  expect daily_doubts([100, 101, 151]) == [[], []]
  expect daily_doubts([100, 151]) == [[:too_high]]
  expect daily_doubts([100, 100]) == [[:too_low]]
}

test "a lower reading is a rollover only if the customer could have used that much" {
  expect daily_doubts([9990, 40]) == [[]]
  expect daily_doubts([9990, 41]) == [[:backwards]]
  expect daily_doubts([500, 499]) == [[:backwards]]
}

test "a reading below an estimate isn't doubted" {
  expect doubts([actual("2026-01-01", 0), estimate("2026-02-01", 900), actual("2026-03-01", 600)])
    == [[]]
}

test "a gap that could hide a whole turn of the dial is held" {
  // 210 days allow 10,500 units.
  expect doubts([actual("2026-01-01", 0), actual("2026-07-30", 500)]) == [[:turns_unclear]]
  expect doubts([actual("2026-01-01", 0), actual("2026-07-30", 501)]) == [[]]
}

test "a reading just behind the last is held, even if the gap allows a whole turn" {
  start = actual("2026-01-01", 5000)
  expect doubts([start, actual("2026-07-30", each(4999, 4000))]) == [[:backwards]]
  expect doubts([start, actual("2026-07-30", 3999)]) == [[]]
}

test "nine tenths of a turn is held even if the reading is higher" {
  start = actual("2026-01-01", 3)
  expect doubts([start, actual("2026-07-30", each(9999, 9003))]) == [[:back_past_zero]]
  expect doubts([start, actual("2026-07-30", 9002)]) == [[]]
}

test "any other doubt comes before a step back past zero" {
  (from, to) = (actual("2026-01-01", 3), actual("2026-01-02", 9998))
  expect usage_doubt(Limits { min_daily: 0, max_daily: 9994 }, Dial(4), from, to) == :too_high
  expect usage_doubt(Limits { min_daily: 0, max_daily: 19_995 }, Dial(4), from, to)
    == :turns_unclear
  expect usage_doubt(Limits { min_daily: 9996, max_daily: 9999 }, Dial(4), from, to) == :too_low
}

test "a misreading holds the bills on both sides of it, and no more" {
  expect daily_doubts([100, 710, 120, 130]) == [[:too_high], [:follows_held], []]
  expect daily_doubts([100, 90, 120, 130]) == [[:backwards], [:follows_held], []]
}

test "readings that fit only a held one stay held, until one fits the last trusted one" {
  expect daily_doubts([100, 710, 720, 730]) == [[:too_high], [:follows_held], [:follows_held]]
  expect daily_doubts([100, 710, 720, 250, 260])
    == [[:too_high], [:follows_held], [:follows_held], []]
  expect daily_doubts([100, 710, 720, 251, 260])
    == [[:too_high], [:follows_held], [:too_high], [:follows_held]]
}

test "billing also resumes after a confirmed reading or a replacement" {
  jump: List<Reading> = [
    actual("2026-01-01", 100),
    actual("2026-01-02", 710),
    actual("2026-01-03", 720),
  ]
  last = actual("2026-01-06", 740)
  held: List<List<Doubt>> = [[:too_high], [:follows_held], [:follows_held], []]
  expect doubts(jump + [confirmed("2026-01-05", 730, 10), last]) == held
  expect doubts(jump + [actual("2026-01-05", 730), last], [replaced_on("2026-01-04", 725, 720)])
    == held
}

test "two misreadings in a row are both held" {
  expect daily_doubts([100, 710, 90, 130, 140]) == [[:too_high], [:backwards], [:follows_held], []]
}

test "a doubt about the old meter doesn't pass to the new one" {
  readings = [actual("2026-01-01", 500), actual("2026-02-01", 200), actual("2026-03-01", 400)]
  expect doubts(readings, [replaced_on("2026-01-10", 499, 0)]) == [[:backwards], []]
}

test "an estimate that missed a replacement is held until the old charges are given" {
  var readings: List<Reading> = [
    actual("2026-01-01", 5000),
    estimate("2026-02-01", 5300),
    actual("2026-03-01", 400),
  ]
  replacements = [replaced_on("2026-01-10", 5100, 0)]
  expect doubts(readings, replacements) == [[:wild_estimate]]
  readings[1].charged = 30
  expect doubts(readings, replacements) == [[:wild_estimate]]
  readings[2].charged = 20
  expect doubts(readings, replacements) == [[]]
}

test "a new meter's first estimate is held if it would be billed, even with the old charge given" {
  start = actual("2026-01-01", 4000)
  replacements = [replaced_on("2026-01-10", 4100, 0)]

  // The new meter's 22 days allow 1,100 units.
  for (value, expected) in [
    (1100, List<Doubt>()),
    (1101, [:wild_new_meter]),
    (4300, [:wild_new_meter]),
  ] {
    guess = charged(30, estimate("2026-02-01", value))
    expect doubts([start, guess], replacements) == [expected]
  }
}

// A month's estimate, after a replacement on the 11th. The bill's 31 days allow 1,550 units, and
// the new meter's 21 allow 1,050.
fn doubts_after_swap(opening: Units, new_initial: Units, guess: Units) -> List<Doubt> {
  readings = [actual("2026-01-01", opening), estimate("2026-02-01", guess)]
  doubts(readings, [replaced_on("2026-01-11", (opening + 100) % 10_000, new_initial)])[0]
}

test "a first estimate is held if the old dial can show it, and reach it in the bill's days" {
  expect doubts_after_swap(800, 2000, 2350) == [:fits_old_meter]
  expect doubts_after_swap(800, 2000, 2351) == []
  expect doubts_after_swap(800, 0, 800) == [:fits_old_meter]
  expect doubts_after_swap(800, 0, 799) == []
  expect doubts_after_swap(9950, 0, 250) == [:fits_old_meter]
  expect doubts_after_swap(9950, 9900, 10_000) == []
}

test "one that adds nothing isn't held, and one that's behind or too far off has its own reason" {
  expect doubts_after_swap(800, 1000, 1000) == []
  expect doubts_after_swap(800, 1001, 1000) == [:step_back]
  expect doubts_after_swap(800, 0, 1051) == [:wild_estimate]
}

test "a first estimate is measured from the start of its bill, past any meters in between" {
  readings = [
    actual("2026-01-01", 500),
    estimate("2026-02-01", 800),
    estimate("2026-03-01", 1100),
    estimate("2026-04-01", 9000),
  ]
  replacements = [replaced_on("2026-02-05", 900, 50_000), replaced_on("2026-02-09", 50_040, 1000)]
  var reviewer = Reviewer(Limits { min_daily: 1, max_daily: 50 })
  holds = reviewer.review(history.arrange(Dial(4), readings, replacements)[0], vacant([]))
  expect holds.map(hold => hold.doubt) == [:fits_old_meter, :wild_estimate]
  expect (holds[0].since, holds[0].reading) == (readings[1], readings[2])
}

test "once the new meter has a real reading, charged releases its first estimate" {
  start = actual("2026-01-01", 800)
  swap = replaced_on("2026-01-11", 900, 0)
  is_replaced_again = each(false, true)
  var replacements: List<Replacement> = [swap]
  if is_replaced_again { replacements.push(replaced_on("2026-02-20", 300, 0)) }
  next = if is_replaced_again { estimate("2026-03-01", 90) } else { actual("2026-03-01", 400) }
  var readings: List<Reading> = [start, estimate("2026-02-01", 1000), next]
  expect doubts(readings, replacements) == [[:fits_old_meter_once_read]]
  readings[1].charged = 20
  expect doubts(readings, replacements) == [[:fits_old_meter_once_read]]
  readings[2].charged = 20
  expect doubts(readings, replacements) == [[]]
}

test "a first estimate that's also a step back has that reason once the new meter is read" {
  // The new meter's 171 days allow 8,550 units.
  swap = replaced_on("2026-01-11", 900, 0, new_digits: 4)
  readings: List<Reading> = [actual("2026-01-01", 800), estimate("2026-07-01", 6000)]
  expect doubts(readings, [swap]) == [[:fits_old_meter]]
  expect doubts(readings + [actual("2026-07-11", 6100)], [swap]) == [[:step_back]]
  expect doubts(readings + [actual("2026-07-11", 0)], [swap]) == [[:too_low]]
}

test "an estimate that nothing is worked out from isn't held" {
  start = actual("2026-01-01", 4000)
  near = charged(30, estimate("2026-02-01", 200))
  far = charged(30, estimate("2026-03-01", 9000))
  expect doubts([start, far]) == [[]]
  expect doubts([start, near, far], [replaced_on("2026-01-10", 4100, 0)]) == [[]]
}

test "a confirmed reading is trusted, whatever the range or the dial suggests" {
  reading = each(
    confirmed("2026-01-02", 3, 0),
    confirmed("2026-01-02", 3, 1_000_000_000_000),
    confirmed("2026-01-02", 2, 9999),
    confirmed("2026-07-30", 303, 300),
    confirmed("2026-07-30", 9998, 9995),
  )
  expect doubts([actual("2026-01-01", 3), reading]) == [[]]
}

test "a confirmation releases neither an estimate nor the next reading" {
  (start, end) = (actual("2026-01-01", 0), confirmed("2026-03-01", 8000, 8000))
  expect doubts([start, estimate("2026-02-01", 4000), end]) == [[:wild_estimate]]
  expect doubts([start, end, actual("2026-03-02", 8100)]) == [[], [:too_high]]
}

test "estimates that are a turn too high are held, though they land near the real reading" {
  readings = [
    actual("2026-01-01", 0),
    estimate("2026-04-01", 4000),
    estimate("2026-07-01", 8000),
    estimate("2026-08-01", 2000),
  ]
  expect doubts(readings) == [[:wild_estimate]]
}

test "an estimate that's more than half a turn on is held, even within max_daily_units" {
  start = actual("2026-01-01", 7000)
  expect doubts([start, estimate("2026-07-01", 2000)]) == [[]]
  expect doubts([start, estimate("2026-07-01", each(2001, 6999))]) == [[:step_back]]
}

test "each step back is listed, unless another hold covers its bills" {
  guesses: List<Reading> = [
    actual("2026-01-01", 500),
    estimate("2026-02-01", 490),
    estimate("2026-03-01", 480),
  ]
  expect doubts(guesses) == [[:step_back, :step_back]]
  expect doubts(guesses + [actual("2026-04-01", 470)]) == [[:backwards]]
  expect doubts(guesses + [estimate("2026-04-01", 5400)]) == [[:wild_estimate]]
}

test "charged releases a step back, except on a new meter's first estimate that would be billed" {
  (start, swap) = (actual("2026-01-01", 4000), replaced_on("2026-01-10", 4100, 100))
  first = charged(30, estimate("2026-02-01", 90))
  second = charged(30, estimate("2026-03-01", 80))
  read = charged(30, actual("2026-03-01", 400))
  expect doubts([start, first, second], [swap]) == [[:step_back]]
  expect doubts([start, Reading { ..first, value: 100 }, second], [swap]) == [[]]
  expect doubts([start, first, read], [swap]) == [[]]
  expect doubts([start, first, Reading { ..read, charged: none }], [swap]) == [[:step_back]]
}

test "usage is held if it's too much for the occupied days, unless there are none" {
  (start, away) = (actual("2026-01-01", 9990), [("2025-12-01", "2026-01-29")])
  expect doubts([start, actual("2026-02-01", 90)], away: away) == [[]]
  expect doubts([start, actual("2026-02-01", 91)], away: away) == [[:overloaded]]
  expect doubts([start, confirmed("2026-02-01", 91, 101)], away: away) == [[]]
  expect doubts([start, actual("2026-02-01", 1541)], away: away) == [[:backwards]]
  expect doubts([start, actual("2026-01-30", 1000)], away: away) == [[]]
  expect doubts([start, estimate("2026-02-01", 1000)], away: away) == [[]]
}

test "each meter has its own occupied days, and precautions are in date order" {
  readings = [
    actual("2026-01-01", 0),
    estimate("2026-01-21", 90),
    actual("2026-02-01", 151),
    actual("2026-03-01", 800),
  ]
  away = [("2026-01-02", "2026-01-30")]
  expect doubts(readings, [replaced_on("2026-01-21", 51, 100)], away)
    == [[:overloaded, :step_back, :overloaded], []]
}
