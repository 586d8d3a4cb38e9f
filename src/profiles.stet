// Shares usage among periods by how heavy their days are expected to be.
import ./periods { Day, MonthPart, Period }
import ./shares { Units, Weight }
import ./vacancies { Vacancies, no_vacancies }

// How much a day of some month uses, compared with a day of any other.
pub type DayWeight = Decimal(4) where 0 <= it <= 1_000_000

// January comes first.
pub type SeasonalWeights = [DayWeight; 12]

// How a customer's usage is expected to fall. A day has its month's weight, unless it's vacant.
pub data Profile { weights: read SeasonalWeights, vacant: read Vacancies }

pub fn Profile.without_vacancies(self) -> Profile {
  claim result.weights == @weights and result.vacant.listed.is_empty()

  Profile { weights: @weights, vacant: no_vacancies }
}

spec fn Profile.month_weight(self, month: Int) -> Int {
  claim result >= 0

  if 1 <= month <= 12 { @weights[month - 1].units } else { 0 }
}

spec fn Profile.day_weight(self, day: Int) -> Int {
  if @vacant.has(day) { 0 } else { @month_weight(periods.month_of(day)) }
}

spec fn Profile.weight_between(self, start: Int, end: Int) -> Int {
  claim result >= 0

  range_list(start, end).sum(day => @day_weight(day))
}

spec fn Profile.occupied_between(self, start: Int, end: Int) -> Int {
  end - start - @vacant.days_between(start, end)
}

// The share that falls before `day`, by weight or else by occupied days.
spec fn Profile.occupied_share(self, total: Int, start: Int, end: Int, day: Int) -> Int {
  claim if total >= 0 and start <= day <= end { 0 <= result <= total }
  claim if day == start { result == 0 }
  claim if day == end and @occupied_between(start, end) > 0 { result == total }

  (weight, days) = (@weight_between(start, end), @occupied_between(start, end))
  if weight > 0 { return total * @weight_between(start, day) / weight }
  if days > 0 { total * @occupied_between(start, day) / days } else { 0 }
}

// How many of the `total` units that were used from `start` to `end` belong before `day`.
pub spec fn Profile.used_by(self, total: Int, start: Int, end: Int, day: Int) -> Int {
  claim if total >= 0 { 0 <= result <= total }

  if day >= end { return total }
  if day <= start { return 0 }
  if @occupied_between(start, end) > 0 {
    @occupied_share(total, start, end, day)
  } else {
    @without_vacancies().occupied_share(total, start, end, day)
  }
}

fn Profile.occupied_days(self, period: Period) -> Size {
  claim result == @occupied_between(period.start, period.end)

  period.days() - @vacant.days_in(period)
}

fn Profile.weight_of(self, period: Period) -> Weight {
  claim if succeeds { result == @weight_between(period.start, period.end) }

  parts = period.months()
  proof months_add_up(self, period, parts)
  parts.sum(part => @weights[part.month - 1].units * @occupied_days(part.period))
}

// A meter can move when no day is expected to use anything, and its units mustn't be lost. So this
// never returns only zeros:
// - If every day is vacant, the days count as if none were.
// - If the occupied days all weigh nothing, they count equally.
// - If there are no days, as when a meter is read on the day it's installed, the spans count
//   equally.
fn Profile.weights_of(self, spans: [Period]) -> List<Weight> {
  require not spans.is_empty()
  claim if succeeds { result.size == spans.size and result.sum() > 0 }
  claim if succeeds and periods.cover(spans, spans[0].start, spans[spans.size - 1].end) {
    (start, end) = (spans[0].start, spans[spans.size - 1].end)
    usable = if @occupied_between(start, end) > 0 { self } else { @without_vacancies() }
    every at in 0..spans.size {
      if usable.weight_between(start, end) > 0 {
        result[..at + 1].sum() == usable.weight_between(start, spans[at].end)
      } else if usable.occupied_between(start, end) > 0 {
        result[..at + 1].sum() == usable.occupied_between(start, spans[at].end)
      }
    }
  }

  whole = Period { start: spans[0].start, end: spans[spans.size - 1].end }
  usable = if @occupied_days(whole) > 0 { self } else { @without_vacancies() }
  seasonal: List<Weight> = spans.map(period => usable.weight_of(period))
  proof if periods.cover(spans, whole.start, whole.end) { weights_add_up(usable, spans, seasonal) }

  if seasonal.sum() > 0 { return seasonal }
  daily: List<Weight> = spans.map(period => usable.occupied_days(period))
  prove daily == spans.map(period => usable.occupied_between(period.start, period.end))
  prove if periods.cover(spans, whole.start, whole.end) {
    daily.sum() == usable.occupied_between(whole.start, whole.end)
  }

  if daily.sum() > 0 { daily } else { List.filled(spans.size, 1) }
}

pub fn Profile.spread(self, total: Units, spans: [Period]) -> List<Units> {
  require not spans.is_empty()
  claim if succeeds { result.size == spans.size and result.sum() == total }

  // Each period gets the units that belong to its own days.
  claim if succeeds {
    start = spans[0].start
    end = spans[spans.size - 1].end
    if start < end and periods.cover(spans, start, end) {
      every at in 0..spans.size {
        result[..at + 1].sum() == @used_by(total, start, end, spans[at].end)
      }
    }
  }

  proof if periods.cover(spans, spans[0].start, spans[spans.size - 1].end) {
    periods.cover_is_ordered(spans, spans[0].start, spans[spans.size - 1].end)
    every_day_is_occupied(@without_vacancies(), spans[0].start, spans[spans.size - 1].end)
  }

  shares.spread(total, @weights_of(spans))
}

// How many of the period's units belong before `day`, rounded down.
pub fn Profile.share_before(self, total: Units, period: Period, day: Day) -> Units {
  claim if succeeds { result == @used_by(total, period.start, period.end, day) }

  if day >= period.end { return total }
  if day <= period.start { return 0 }
  @spread(total, [Period { ..period, end: day }, Period { ..period, start: day }])[0]
}

// Wherever units are divided, whether among bills, at a change of rate or at a cutoff, the vacant
// days from `from` to `to` get none, so long as some other day can take them.
pub proof fn vacant_days_get_nothing(
  profile: Profile,
  total: Int,
  start: Int,
  end: Int,
  from: Int,
  to: Int,
) {
  require start <= from <= to <= end
  require profile.vacant.fill(from, to), not profile.vacant.fill(start, end)
  claim profile.used_by(total, start, end, to) == profile.used_by(total, start, end, from)

  some_day_is_occupied(profile, start, end)
  prove profile.occupied_between(from, to) == 0
  prove profile.weight_between(from, to) == 0
  prove profile.weight_between(start, to) == profile.weight_between(start, from)
  prove profile.occupied_between(start, to) == profile.occupied_between(start, from)
}

// Vacancies on other days make no difference to how a period's units are divided.
pub proof fn other_vacancies_are_ignored(
  profile: Profile,
  total: Int,
  start: Int,
  end: Int,
  day: Int,
) {
  require every each in start..end { not profile.vacant.has(each) }

  spec plain = profile.without_vacancies()
  claim profile.used_by(total, start, end, day) == plain.used_by(total, start, end, day)

  if start < day < end {
    every_day_is_occupied(plain, start, end)
    sum_same(
      range_list(start, day),
      each => profile.day_weight(each),
      each => plain.day_weight(each),
    )
    sum_same(
      range_list(start, end),
      each => profile.day_weight(each),
      each => plain.day_weight(each),
    )
  }
}

proof fn every_day_is_occupied(profile: Profile, start: Int, end: Int) {
  require every day in start..end { not profile.vacant.has(day) }
  claim profile.occupied_between(start, end) == end - start
}

proof fn some_day_is_occupied(profile: Profile, start: Int, end: Int) {
  require not profile.vacant.fill(start, end)
  claim profile.occupied_between(start, end) > 0
  decreases end - start

  if profile.vacant.has(end - 1) { some_day_is_occupied(profile, start, end - 1) }
}

proof fn months_add_up(profile: Profile, period: Period, parts: [MonthPart]) {
  require periods.are_months_of(period, parts)
  claim profile.weight_between(period.start, period.end) == parts.sum(part => {
    profile.month_weight(part.month) * profile.occupied_between(part.period.start, part.period.end)
  })

  decreases parts.size

  if parts.last() is some(last) {
    months_add_up(profile, Period { ..period, end: last.period.start }, parts[..parts.size - 1])
    days_add_up(profile, last.period.start, period.end, last.month)
  }
}

proof fn days_add_up(profile: Profile, start: Int, end: Int, month: Int) {
  require start <= end, every day in start..end { periods.month_of(day) == month }
  claim profile.weight_between(start, end)
    == profile.month_weight(month) * profile.occupied_between(start, end)
  decreases end - start

  if start < end { days_add_up(profile, start, end - 1, month) }
}

proof fn weights_add_up(profile: Profile, spans: [Period], seasonal: [Weight]) {
  require spans.size > 0, seasonal.size == spans.size
  require periods.cover(spans, spans[0].start, spans[spans.size - 1].end)
  require every at in 0..spans.size {
    seasonal[at] == profile.weight_between(spans[at].start, spans[at].end)
  }

  claim every at in 0..spans.size {
    seasonal[..at + 1].sum() == profile.weight_between(spans[0].start, spans[at].end)
  }

  claim every at in 0..spans.size {
    spans[..at + 1].sum(period => profile.occupied_between(period.start, period.end))
      == profile.occupied_between(spans[0].start, spans[at].end)
  }

  decreases spans.size

  if spans.size > 1 {
    weights_add_up(profile, spans[..spans.size - 1], seasonal[..spans.size - 1])
  }
}
