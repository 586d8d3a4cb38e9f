// Shares usage among periods by how heavy their days are expected to be.
import ./periods { Day, MonthPart, Period }
import ./shares { Units, Weight }
import ./vacancies { Vacancies }

// How much a day of some month uses, compared with a day of any other.
pub type DayWeight = Decimal(4) where 0 <= it <= 1_000_000

// A day has its month's weight, unless it's vacant. January comes first.
pub data Seasons { by_month: [DayWeight; 12], vacant: Vacancies = Vacancies {} }

pub fn Seasons.without_vacancies(self) -> Seasons {
  claim result.by_month == @by_month and result.vacant.listed.is_empty()

  Seasons { by_month: @by_month }
}

spec fn Seasons.month_weight(self, month: Int) -> Int {
  claim result >= 0

  if 1 <= month <= 12 { @by_month[month - 1].units } else { 0 }
}

spec fn Seasons.day_weight(self, day: Int) -> Int {
  if @vacant.has(day) { 0 } else { @month_weight(periods.month_of(day)) }
}

spec fn Seasons.weight_between(self, start: Int, end: Int) -> Int {
  claim result >= 0

  range_list(start, end).sum(day => @day_weight(day))
}

spec fn Seasons.occupied_between(self, start: Int, end: Int) -> Int {
  end - start - @vacant.days_between(start, end)
}

// The share that falls before `day`, by weight or else by occupied days.
spec fn Seasons.occupied_share(self, total: Int, start: Int, end: Int, day: Int) -> Int {
  claim if total >= 0 and start <= day <= end { 0 <= result <= total }
  claim if day == start { result == 0 }
  claim if day == end and @occupied_between(start, end) > 0 { result == total }

  (weight, days) = (@weight_between(start, end), @occupied_between(start, end))
  if weight > 0 { return total * @weight_between(start, day) / weight }
  if days > 0 { total * @occupied_between(start, day) / days } else { 0 }
}

// How many of the `total` units that were used from `start` to `end` belong before `day`.
pub spec fn Seasons.used_by(self, total: Int, start: Int, end: Int, day: Int) -> Int {
  claim if total >= 0 { 0 <= result <= total }

  if day >= end { return total }
  if day <= start { return 0 }
  if @occupied_between(start, end) > 0 {
    @occupied_share(total, start, end, day)
  } else {
    @without_vacancies().occupied_share(total, start, end, day)
  }
}

fn Seasons.occupied_days(self, period: Period) -> Size {
  claim result == @occupied_between(period.start, period.end)

  period.days() - @vacant.days_in(period)
}

fn Seasons.weight_of(self, period: Period) -> Weight {
  claim if succeeds { result == @weight_between(period.start, period.end) }

  parts = period.months()
  proof months_add_up(self, period, parts)
  parts.sum(part => @by_month[part.month - 1].units * @occupied_days(part.period))
}

// A meter can move when the seasons expect nothing. Then the units are shared by occupied days, or
// equally if there are none of those either, as when a meter is read on the day that it's
// installed.
fn Seasons.weights_of(self, spans: [Period]) -> List<Weight> {
  claim if succeeds { result.size == spans.size }
  claim if succeeds
      and spans.size > 0
      and periods.cover(spans, spans[0].start, spans[spans.size - 1].end) {
    start = spans[0].start
    end = spans[spans.size - 1].end
    every at in 0..spans.size {
      if @weight_between(start, end) > 0 {
        result[..at + 1].sum() == @weight_between(start, spans[at].end)
      } else if @occupied_between(start, end) > 0 {
        result[..at + 1].sum() == @occupied_between(start, spans[at].end)
      }
    }
  }

  seasonal: List<Weight> = spans.map(period => @weight_of(period))
  proof if spans.size > 0 and periods.cover(spans, spans[0].start, spans[spans.size - 1].end) {
    weights_add_up(self, spans, seasonal)
  }

  if seasonal.sum() > 0 { return seasonal }
  daily: List<Weight> = spans.map(period => @occupied_days(period))
  prove daily == spans.map(period => @occupied_between(period.start, period.end))
  if daily.sum() > 0 { daily } else { List.filled(spans.size, 1) }
}

fn Seasons.spread_over_occupied(self, total: Units, spans: [Period]) -> List<Units> {
  require not spans.is_empty()
  claim if succeeds { result.size == spans.size and result.sum() == total }
  claim if succeeds {
    (start, end) = (spans[0].start, spans[spans.size - 1].end)
    if @occupied_between(start, end) > 0 and periods.cover(spans, start, end) {
      every at in 0..spans.size {
        result[..at + 1].sum() == @occupied_share(total, start, end, spans[at].end)
      }
    }
  }

  shares.spread(total, @weights_of(spans))
}

pub fn Seasons.spread(self, total: Units, spans: [Period]) -> List<Units> {
  require not spans.is_empty()
  claim if succeeds { result.size == spans.size and result.sum() == total }

  // Each period gets the units that belong to its own days.
  claim if succeeds {
    start = spans[0].start
    end = spans[spans.size - 1].end
    if start < end and periods.cover(spans, start, end) {
      every at in 0..spans.size {
        result[..at + 1].sum() == @used_by(total, start, end, spans[at].end)
      }
    }
  }

  whole = Period { start: spans[0].start, end: spans[spans.size - 1].end }
  proof if periods.cover(spans, whole.start, whole.end) {
    periods.cover_is_ordered(spans, whole.start, whole.end)
  }

  if @occupied_days(whole) > 0 { return @spread_over_occupied(total, spans) }

  // A meter can move even if every day is vacant, and its units mustn't be lost.
  proof every_day_is_occupied(@without_vacancies(), whole.start, whole.end)
  @without_vacancies().spread_over_occupied(total, spans)
}

// How many of the period's units belong before `day`, rounded down.
pub fn Seasons.share_before(self, total: Units, period: Period, day: Day) -> Units {
  claim if succeeds { result == @used_by(total, period.start, period.end, day) }

  if day >= period.end { return total }
  if day <= period.start { return 0 }
  @spread(total, [Period { ..period, end: day }, Period { ..period, start: day }])[0]
}

// Wherever units are divided, whether among bills, at a change of rate or at a cutoff, the vacant
// days from `from` to `to` get none, so long as some other day can take them.
pub proof fn vacant_days_get_nothing(
  weights: Seasons,
  total: Int,
  start: Int,
  end: Int,
  from: Int,
  to: Int,
) {
  require start <= from <= to <= end
  require weights.vacant.fill(from, to), not weights.vacant.fill(start, end)
  claim weights.used_by(total, start, end, to) == weights.used_by(total, start, end, from)

  some_day_is_occupied(weights, start, end)
  prove weights.occupied_between(from, to) == 0
  prove weights.weight_between(from, to) == 0
  prove weights.weight_between(start, to) == weights.weight_between(start, from)
  prove weights.occupied_between(start, to) == weights.occupied_between(start, from)
}

// Vacancies on other days make no difference to how a period's units are divided.
pub proof fn other_vacancies_are_ignored(
  weights: Seasons,
  total: Int,
  start: Int,
  end: Int,
  day: Int,
) {
  require every each in start..end { not weights.vacant.has(each) }

  spec plain = weights.without_vacancies()
  claim weights.used_by(total, start, end, day) == plain.used_by(total, start, end, day)

  if start < day < end {
    every_day_is_occupied(plain, start, end)
    sum_same(
      range_list(start, day),
      each => weights.day_weight(each),
      each => plain.day_weight(each),
    )
    sum_same(
      range_list(start, end),
      each => weights.day_weight(each),
      each => plain.day_weight(each),
    )
  }
}

proof fn every_day_is_occupied(weights: Seasons, start: Int, end: Int) {
  require every day in start..end { not weights.vacant.has(day) }
  claim weights.occupied_between(start, end) == end - start
}

proof fn some_day_is_occupied(weights: Seasons, start: Int, end: Int) {
  require not weights.vacant.fill(start, end)
  claim weights.occupied_between(start, end) > 0
  decreases end - start

  if weights.vacant.has(end - 1) { some_day_is_occupied(weights, start, end - 1) }
}

proof fn months_add_up(weights: Seasons, period: Period, parts: [MonthPart]) {
  require periods.are_months_of(period, parts)
  claim weights.weight_between(period.start, period.end) == parts.sum(part => {
    weights.month_weight(part.month) * weights.occupied_between(part.period.start, part.period.end)
  })

  decreases parts.size

  if parts.last() is some(last) {
    months_add_up(weights, Period { ..period, end: last.period.start }, parts[..parts.size - 1])
    days_add_up(weights, last.period.start, period.end, last.month)
  }
}

proof fn days_add_up(weights: Seasons, start: Int, end: Int, month: Int) {
  require start <= end, every day in start..end { periods.month_of(day) == month }
  claim weights.weight_between(start, end)
    == weights.month_weight(month) * weights.occupied_between(start, end)
  decreases end - start

  if start < end { days_add_up(weights, start, end - 1, month) }
}

proof fn weights_add_up(weights: Seasons, spans: [Period], seasonal: [Weight]) {
  require spans.size > 0, seasonal.size == spans.size
  require periods.cover(spans, spans[0].start, spans[spans.size - 1].end)
  require every at in 0..spans.size {
    seasonal[at] == weights.weight_between(spans[at].start, spans[at].end)
  }

  claim every at in 0..spans.size {
    seasonal[..at + 1].sum() == weights.weight_between(spans[0].start, spans[at].end)
  }

  claim every at in 0..spans.size {
    spans[..at + 1].sum(period => weights.occupied_between(period.start, period.end))
      == weights.occupied_between(spans[0].start, spans[at].end)
  }

  decreases spans.size

  if spans.size > 1 {
    weights_add_up(weights, spans[..spans.size - 1], seasonal[..spans.size - 1])
  }
}
