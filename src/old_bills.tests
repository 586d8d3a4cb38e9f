import ./helpers { actual, estimate }

// Where the old bills took a four-digit dial to be, at estimates that are 100 days apart.
fn positions_from(start: Units, values: [Units], max_daily: Units = 60) -> List<Int> {
  var readings: List<Reading> = [Reading { day: 0, kind: :actual, value: start }]
  for at, value in values {
    readings.push(Reading { day: 100 * (at + 1), kind: :estimate, value })
  }

  positions(Limits { min_daily: 0, max_daily }, Stretch { dial: Dial(4), readings })[1..]
}

test "an estimate went forward if that's shorter, or is plausible and under nine tenths of a turn" {
  start = each(0, 3000, 9999)
  (max_daily, forward, moved) = each(
    (0, 5000, 5000),
    (0, 5001, -4999),
    (60, 6000, 6000),
    (60, 6001, -3999),
    (100, 8999, 8999),
    (100, 9000, -1000),
  )
  expect positions_from(start, [(start + forward) % 10_000], max_daily) == [moved]
}

test "an estimate just behind a real reading wasn't a bill for a whole turn" {
  limits = Limits { min_daily: 0, max_daily: 50 }
  (start, guess) = each((5000, 4999), (0, 9999))
  expect step(limits, Dial(4), actual("2026-01-01", start), estimate("2026-07-30", guess)) == -1
}

test "an estimate carries on from the one before" {
  expect positions_from(5000, [1000, 7000]) == [6000, 12_000]
  expect positions_from(5000, [1000, 5500, 5400, 3000]) == [6000, 10_500, 10_400, 8000]
  expect positions_from(9900, [200, 9990]) == [300, 90]
  expect positions_from(5000, [4500, 3900]) == [-500, -1100]
  expect positions_from(600, [100, 9500]) == [-500, -1100]
  expect positions_from(0, [7000, 600]) == [-3000, 600]
}

test "a catch-up, or an estimate after a wild one, is measured from the real reading" {
  expect positions_from(5000, [5100, 2000]) == [100, 7000]
  expect positions_from(0, [5000, 9000], max_daily: 40) == [5000, -1000]
}

test "a real reading that's higher went forward, where an estimate went back past zero" {
  (limits, start) = (Limits { min_daily: 0, max_daily: 60 }, actual("2026-01-01", 3))
  expect step(limits, Dial(4), start, estimate("2026-07-01", 9998)) == -5
  expect face_value(limits, Dial(4), start, actual("2026-07-01", 9998)) == 9995
}
