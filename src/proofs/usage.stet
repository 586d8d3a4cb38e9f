// Lemmas for adding one meter's bills to those before, in `by_bill`.
part of usage

proof fn finished_bills(run: Run, at: Int, parts: [Usage], finished: [Usage]) {
  require 0 <= at < run.stretches.size, follows_readings(run.stretches[at], parts)
  require identical(
    finished,
    if at == run.stretches.size - 1 { parts } else { parts[..parts.size - 1] },
  )
  claim finished.map(bill => bill.reading) == run.stretches[at].bill_readings()
  claim every bill in finished { run.is_in_place(at, bill.period.end) }

  stretch = run.stretches[at]
  meter.days_are_ordered(stretch)
  prove (stretch.last().kind == :removed) == (at < run.stretches.size - 1)
  kept = stretch.readings[1..finished.size + 1]
  prove kept.filter(reading => reading.kind != :removed) == kept
}

proof fn still_fit(
  run: Run,
  at: Int,
  bills: [Usage],
  parts: [Usage],
  finished: [Usage],
  weights: Seasons,
  limits: Limits,
) {
  require 0 <= at < run.stretches.size, all_fit(bills, run, weights, limits)
  require finished.size <= parts.size and identical(finished, parts[..finished.size])
  require every bill in finished { run.is_in_place(at, bill.period.end) }
  require all_fit_meter(
    parts,
    run.stretches[at],
    metered(run.stretches[..at]) - total(bills),
    weights,
    limits,
  )
  claim all_fit(bills + finished, run, weights, limits)

  joined = bills + finished
  prove every each in 0..joined.size {
    joined[each].fits_run(run, total(joined[..each + 1]), weights, limits)
  } by {
    if each >= bills.size {
      part = each - bills.size
      prove identical(joined[..each + 1], bills + parts[..part + 1])
    }
  }
}
