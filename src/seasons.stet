// Shares usage among periods by how heavy their days are expected to be.
import ./periods { Day, Period }
import ./shares { Units, Weight }
import ./vacancies { Vacancies }

// How much a day of some month uses, compared with a day of any other.
pub type DayWeight = Decimal(4) where 0 <= it <= 1_000_000

// A day has its month's weight, unless it's vacant. January comes first.
pub data Seasons { by_month: [DayWeight; 12], vacant: Vacancies = Vacancies {} }

pub fn Seasons.without_vacancies(self) -> Seasons { Seasons { by_month: @by_month } }

spec fn Seasons.month_weight(self, month: Int) -> Int {
  claim result >= 0

  if 1 <= month <= 12 { @by_month[month - 1].units } else { 0 }
}

spec fn Seasons.weight_between(self, start: Int, end: Int) -> Int {
  claim result >= 0

  range_list(start, end).sum(day => @month_weight(periods.month_of(day)))
}

// How many of the `total` units that were used from `start` to `end` belong before `day`.
pub spec fn Seasons.used_by(self, total: Int, start: Int, end: Int, day: Int) -> Int {
  claim if total >= 0 { 0 <= result <= total }

  if day >= end { return total }
  if day <= start { return 0 }
  whole = @weight_between(start, end)
  if whole > 0 {
    total * @weight_between(start, day) / whole
  } else {
    total * (day - start) / (end - start)
  }
}

fn Seasons.occupied_days(self, period: Period) -> Size { period.days() - @vacant.days_in(period) }

fn Seasons.weight_of(self, period: Period) -> Weight {
  claim if succeeds { result == @weight_between(period.start, period.end) }

  parts = period.months()
  proof periods.sum_by_months(period, parts, (month, _) => @month_weight(month))
  parts.sum(part => @by_month[part.month - 1].units * @occupied_days(part.period))
}

// A meter can move when the seasons expect nothing. Then the units are shared by days, or equally
// if there are no days either, as when a meter is read on the day that it's installed.
fn Seasons.weights_of(self, spans: [Period]) -> List<Weight> {
  claim if succeeds { result.size == spans.size }
  claim if succeeds
      and spans.size > 0
      and periods.cover(spans, spans[0].start, spans[spans.size - 1].end) {
    start = spans[0].start
    end = spans[spans.size - 1].end
    every at in 0..spans.size {
      if @weight_between(start, end) > 0 {
        result[..at + 1].sum() == @weight_between(start, spans[at].end)
      } else if start < end {
        result[..at + 1].sum() == spans[at].end - start
      }
    }
  }

  seasonal: List<Weight> = spans.map(period => @weight_of(period))
  proof if spans.size > 0 and periods.cover(spans, spans[0].start, spans[spans.size - 1].end) {
    weights_add_up(self, spans, seasonal)
  }

  if seasonal.sum() > 0 { return seasonal }
  daily: List<Weight> = spans.map(period => @occupied_days(period))
  if daily.sum() > 0 { daily } else { List.filled(spans.size, 1) }
}

pub fn Seasons.spread(self, total: Units, spans: [Period]) -> List<Units> {
  require not spans.is_empty()
  claim if succeeds { result.size == spans.size and result.sum() == total }

  // Each period gets the units that belong to its own days.
  claim if succeeds {
    start = spans[0].start
    end = spans[spans.size - 1].end
    if start < end and periods.cover(spans, start, end) {
      every at in 0..spans.size {
        result[..at + 1].sum() == @used_by(total, start, end, spans[at].end)
      }
    }
  }

  // A meter can move even if every day is vacant, and its units mustn't be lost.
  if spans.all(period => @occupied_days(period) == 0) {
    return shares.spread(total, @without_vacancies().weights_of(spans))
  }

  shares.spread(total, @weights_of(spans))
}

// How many of the period's units belong before `day`, rounded down.
pub fn Seasons.share_before(self, total: Units, period: Period, day: Day) -> Units {
  claim if succeeds { result == @used_by(total, period.start, period.end, day) }

  if day >= period.end { return total }
  if day <= period.start { return 0 }
  @spread(total, [Period { ..period, end: day }, Period { ..period, start: day }])[0]
}

proof fn weights_add_up(weights: Seasons, spans: [Period], seasonal: [Weight]) {
  require spans.size > 0, seasonal.size == spans.size
  require periods.cover(spans, spans[0].start, spans[spans.size - 1].end)
  require every at in 0..spans.size {
    seasonal[at] == weights.weight_between(spans[at].start, spans[at].end)
  }

  claim every at in 0..spans.size {
    seasonal[..at + 1].sum() == weights.weight_between(spans[0].start, spans[at].end)
  }

  claim every at in 0..spans.size {
    spans[..at + 1].sum(period => period.days()) == spans[at].end - spans[0].start
  }

  decreases spans.size

  if spans.size > 1 {
    weights_add_up(weights, spans[..spans.size - 1], seasonal[..spans.size - 1])
  }
}
