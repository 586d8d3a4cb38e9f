import ./helpers { actual, confirmed, estimate, replaced_on }

// The values in each stretch of each run, starting on a meter with four digits.
fn values(readings: [Reading], replacements: [Replacement]) -> List<List<List<Units>>> {
  arrange(Dial(4), readings, replacements).map(run => {
    run.stretches.map(stretch => stretch.readings.map(reading => reading.value))
  })
}

test "an actual reading ends one run and starts the next" {
  readings = [
    actual("2026-01-01", 1),
    estimate("2026-02-01", 2),
    actual("2026-03-01", 3),
    estimate("2026-04-01", 4),
  ]
  expect values(readings, []) == [[[1, 2, 3]], [[3, 4]]]
}

test "each replacement starts a stretch on the new meter's dial" {
  readings = [actual("2026-01-01", 1), estimate("2026-02-01", 2), actual("2026-03-01", 50_001)]
  replacements = [replaced_on("2026-02-10", 3, 70), replaced_on("2026-02-20", 71, 50_000)]
  expect values(readings, replacements) == [[[1, 2, 3], [70, 71], [50_000, 50_001]]]
}

test "a reading on the day of a replacement is from the new meter" {
  readings = [actual("2026-01-01", 500), actual("2026-02-01", 2)]
  expect values(readings, [replaced_on("2026-02-01", 800, 0)]) == [[[500, 800], [0, 2]]]
}

test "readings that can't make bills are refused" {
  first = actual("2026-01-01", 1)
  expect values([], []) fails :too_few_readings
  expect values([first], []) fails :too_few_readings
  expect values([estimate("2025-12-01", 0), first], []) fails :starts_with_estimate
  expect values([first, first], []) fails :reading_out_of_order(_)
  expect values([first, actual("2025-12-01", 2)], []) fails :reading_out_of_order(_)
  expect values([first, estimate("2026-02-01", 10_000)], []) fails :off_dial(_)
}

test "replacements that don't fit the readings are refused" {
  readings = [actual("2026-01-01", 1), actual("2026-02-01", 2)]
  inside = replaced_on("2026-01-10", 1, 0)
  outside = replaced_on(each("2025-12-31", "2026-01-01", "2026-02-02"), 1, 0)
  expect values(readings, [outside]) fails :replacement_outside_bills(_)
  expect values(readings, [inside, inside]) fails :replacement_out_of_order(_)
  expect values(readings, [replaced_on("2026-01-10", 10_000, 0)]) fails :off_dial(_)
  expect values(readings, [replaced_on("2026-01-10", 1, 100_000)]) fails :off_dial(_)
}

test "confirmed units have to take the dial from the previous real reading to this one" {
  (first, guess) = (actual("2026-01-01", 5000), estimate("2026-02-01", 8000))
  expect values([first, guess, confirmed("2026-03-01", 4500, each(9500, 29_500))], [])
    == [[[5000, 8000, 4500]]]
  expect values(
    [first, guess, confirmed("2026-03-01", 4500, each(0, 500, 6500, 9501))],
    [],
  ) fails :confirmed_wrongly(_, _)
}

test "each meter's confirmed units go by its own dial and readings" {
  first = actual("2026-01-01", 5000)
  swap = replaced_on("2026-01-10", 5100, 7, confirmed_units: 10_100)
  last = confirmed("2026-02-01", 9, 100_002)
  expect values([first, last], [swap]) == [[[5000, 5100], [7, 9]]]
  expect values([first, confirmed("2026-02-01", 9, 10_002)], [swap]) fails :confirmed_wrongly(_, _)
  expect values(
    [first, last],
    [Replacement { ..swap, confirmed_units: 102 }],
  ) fails :confirmed_wrongly(_, _)
}

test "an estimate may have customer_at_fault only if its own bill has a replacement" {
  marked = Reading { ..estimate("2026-03-01", 20), customer_at_fault: each(true, false) }
  readings = [actual("2026-01-01", 0), estimate("2026-02-01", 10), marked, actual("2026-04-01", 30)]
  inside = replaced_on(each("2026-02-02", "2026-03-01"), 15, 0)
  expect arrange(Dial(5), readings, [inside])[0].latest().readings[1] == marked

  outside = replaced_on(each("2026-02-01", "2026-03-02"), 15, 0)
  expect arrange(Dial(5), readings, [outside]) fails Problem.fault_without_catch_up(marked.day)
}
