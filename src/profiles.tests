import ./helpers { between, even_weights, vacant }

const heating: SeasonalWeights = [3, 2, 1, 0.5, 0, 0, 0, 0, 0, 0.5, 1, 2]

fn spread(
  weights: SeasonalWeights,
  total: Units,
  spans: [Period],
  away: [(Str, Str)] = [],
) -> List<Units> {
  listed = vacant(away)
  Profile { weights, vacant: listed }.spread(total, spans)
}

test "equal weights share by days, leap day included" {
  spans = [between("2024-01-01", "2024-02-01"), between("2024-02-01", "2024-03-01")]
  expect spread(even_weights, 600, spans) == [310, 290]
}

test "each day has the weight of its own month" {
  // 10 days at 3 and 5 at 2, and then 23 at 2 and 14 at 1.
  spans = [between("2026-01-22", "2026-02-06"), between("2026-02-06", "2026-03-15")]
  expect spread(heating, 1000, spans) == [400, 600]
}

test "a month with no weight gets nothing if another has some" {
  spans = [between("2026-04-01", "2026-05-01"), between("2026-05-01", "2026-06-01")]
  expect spread(heating, 61, spans) == [61, 0]
}

test "units used when none were expected are shared by days" {
  spans = [between("2026-06-01", "2026-07-01"), between("2026-07-01", "2026-08-01")]
  expect spread(heating, 61, spans) == [30, 31]
}

test "units used within one day are kept" {
  expect spread(heating, 3, [between("2026-01-05", "2026-01-05")]) == [3]
}

test "vacant days are passed over" {
  // 10 days at 3, and then 5 at 2.
  spans = [between("2026-01-01", "2026-02-01"), between("2026-02-01", "2026-03-01")]
  expect spread(heating, 400, spans, away: [("2026-01-11", "2026-02-23")]) == [300, 100]
  expect spread(heating, 401, spans, away: [("2026-02-01", "2026-02-28")]) == [401, 0]
}

test "if only vacant days have any weight, the others share by days" {
  spans = [between("2026-04-01", "2026-06-01"), between("2026-06-01", "2026-07-01")]
  expect spread(heating, 40, spans, away: [("2026-04-01", "2026-05-21")]) == [10, 30]
}

test "units used when every day was vacant are shared as if none was" {
  away = [("2026-01-01", "2026-12-31")]
  winter = [between("2026-01-22", "2026-02-06"), between("2026-02-06", "2026-03-15")]
  summer = [between("2026-06-01", "2026-07-01"), between("2026-07-01", "2026-08-01")]
  expect spread(heating, 1000, winter, away) == [400, 600]
  expect spread(heating, 610, summer, away) == [300, 310]
}
