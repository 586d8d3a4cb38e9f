import ./helpers { actual, between, confirmed, estimate, even_weights, never_vacant, replaced_on }
import ./history { Replacement }
import ./meter { Dial }
import ./notes { notes_on }

// One run of two bills of ten days each, which starts on a meter with four digits.
fn two_bills(
  start: Units,
  guess: Units,
  end: Units,
  replacements: [Replacement] = [],
) -> List<Usage> {
  only_run(
    [actual("2026-01-01", start), estimate("2026-01-11", guess), actual("2026-01-21", end)],
    replacements,
  )
}

fn only_run(readings: [Reading], replacements: [Replacement]) -> List<Usage> {
  [run] = history.arrange(Dial(4), readings, replacements) else panic("expected one run")
  by_bill(run, never_vacant(even_weights), Limits { min_daily: 0, max_daily: 100 })
}

// Each bill's old units, corrected units and corrected reading.
fn figures(bills: [Usage]) -> List<(Int, Int, Int)> {
  bills.map(
    bill => (bill.legs.sum(leg => leg.old_units), bill.corrected_units(), bill.corrected_value())
  )
}

test "a catch-up is moved back into the estimated bill" {
  bills = two_bills(1000, 1100, 1800)
  expect figures(bills) == [(100, 400, 1400), (700, 400, 1800)]
  expect bills.map(bill => notes_on(bill, 0)) == [[], [:underestimated(300)]]
}

test "a reading below the estimate is an overestimate and not a rollover" {
  bills = two_bills(1000, 1500, 1200)
  expect figures(bills) == [(500, 100, 1100), (-300, 100, 1200)]
  expect bills.map(bill => notes_on(bill, 0)) == [[], [:overestimated(400)]]
}

test "a rollover is placed in the bill where the corrected dial passes zero" {
  bills = two_bills(9900, 9950, 100)
  expect figures(bills) == [(50, 100, 0), (150, 100, 100)]
  expect bills.map(bill => notes_on(bill, 0)) == [[:rolled_over], [:underestimated(50)]]
}

test "an estimate can roll over when the meter didn't" {
  bills = two_bills(9900, 200, 9990)
  expect figures(bills) == [(300, 45, 9945), (-210, 45, 9990)]
  expect bills.map(bill => notes_on(bill, 0)) == [[], [:overestimated(255)]]
}

test "each meter's usage stays on its own side of a replacement" {
  bills = two_bills(1000, 1050, 17, [replaced_on("2026-01-16", 1300, 7)])
  expect figures(bills) == [(50, 200, 1200), (260, 110, 17)]
  expect bills[1].period == between("2026-01-11", "2026-01-21")
}

test "an old meter's final reading corrects its estimates, but not the new meter's" {
  readings = [actual("2026-01-01", 1000), estimate("2026-01-11", 1050), estimate("2026-01-21", 30)]
  bills = only_run(readings, [replaced_on("2026-01-16", 1300, 0)])
  expect bills.map(bill => bill.legs.map(leg => (leg.units, leg.is_measured)))
    == [[(200, true)], [(100, true), (30, false)]]
}

test "a bill's notes begin with its vacant days, and then go meter by meter" {
  readings = [actual("2026-01-01", 9750), estimate("2026-01-11", 9800), estimate("2026-01-21", 30)]
  bill = only_run(readings, [replaced_on("2026-01-16", 50, 0)])[1]
  final = bill.legs[0].reading
  expect notes_on(bill, 2) == [
    :vacant(2),
    :rolled_over,
    :underestimated(150),
    :meter_replaced(final),
    :still_estimated(30),
  ]
}

test "units on a new meter's first day go to the bill that's read that day" {
  bills = two_bills(1000, 1050, 3, [replaced_on("2026-01-21", 1200, 0)])
  expect figures(bills) == [(50, 100, 1100), (153, 103, 3)]
}

test "each bill says once that the dial rolled over, however many turns were confirmed" {
  (start, end) = (actual("2026-01-01", 1000), confirmed("2026-01-21", 1200, 40_200))
  bills = only_run([start, estimate("2026-01-11", 1500), end], [])
  expect figures(bills) == [(500, 20_100, 1100), (9700, 20_100, 1200)]
  expect bills.map(bill => notes_on(bill, 0))
    == [[:rolled_over], [:rolled_over, :underestimated(19_600)]]
  expect figures(only_run([start, end], [])) == [(200, 40_200, 1200)]
}

test "a confirmed reading is behind only if the estimates were ahead of its units" {
  start = actual("2026-01-01", 1000)
  bills = only_run([start, estimate("2026-01-11", 1500), confirmed("2026-01-21", 1200, 200)], [])
  expect figures(bills) == [(500, 100, 1100), (-300, 100, 1200)]
  expect figures(only_run([start, confirmed("2026-01-21", 999, 9999)], [])) == [(9999, 9999, 999)]
}
