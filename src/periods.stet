// Dates and periods. Python's calendar, in periods.py, says which dates exist and divides periods
// into months. Nothing is proved about Python, so each answer is checked before it's used.
import time { Date }

// Days since 1970-01-01.
pub type Day = time.DayNumber

// The days from `start` up to, but not including, `end`.
pub data Period { start: Day, end: Day } where start <= end

pub type MonthLength = Int where 28 <= it <= 31

// The part of a period that falls in one calendar month.
pub data MonthPart { period: Period, month: time.Month, month_length: MonthLength }

pub port Calendar {
  day_number(date: Str) readonly -> Day?
  divide_by_month(period: Period) readonly -> List<MonthPart>
}

pub data NoSuchDate { date: Text }
pub data WrongAnswer {}

pub fn date_of(day: Day) -> Date { Date.from_day_number(day) }

pub spec fn is_written(day: Day, date: Str) -> Bool { "{date_of(day)}" == date }

pub fn read_day(date: Str) -> Day {
  claim if succeeds { is_written(result, date) }

  day = Calendar.day_number(date) else fail NoSuchDate { date }
  if "{date_of(day)}" != date { fail WrongAnswer {} }
  day
}

pub fn Period.days(self) -> Size { @end - @start }

// The periods follow one another from `start` to `end`, with no gap or overlap.
pub spec fn cover(spans: [Period], start: Int, end: Int) -> Bool {
  last = spans.last() else return start == end
  spans[0].start == start
    and last.end == end
    and every at in 1..spans.size { spans[at].start == spans[at - 1].end }
}

// Claims go by these two, from Stet's own calendar, and not by what Python says.
pub spec fn month_of(day: Int) -> Int {
  claim 1 <= result <= 12

  time.date_of_epoch_day(day).month
}

pub spec fn month_length_on(day: Int) -> Int {
  claim 28 <= result <= 31

  time.month_length(time.date_of_epoch_day(day).year, month_of(day))
}

pub spec fn are_months_of(period: Period, parts: [MonthPart]) -> Bool {
  cover(parts.map(part => part.period), period.start, period.end)
    and every part in parts { part.is_right() }
}

pub spec fn MonthPart.is_right(self) -> Bool {
  every day in @period.start..@period.end {
    month_of(day) == @month and month_length_on(day) == @month_length
  }
}

pub fn Period.months(self) -> List<MonthPart> {
  claim if succeeds { are_months_of(self, result) }

  parts = Calendar.divide_by_month(self)
  var next = @start
  for at, part in parts {
    invariant next == if at == 0 { @start } else { parts[at - 1].period.end }
    invariant at == 0 or parts[0].period.start == @start
    invariant every done in 1..at { parts[done].period.start == parts[done - 1].period.end }
    invariant every done in 0..at { parts[done].is_right() }

    if part.period.start != next or not part.is_in_its_month() { fail WrongAnswer {} }
    next = part.period.end
  }

  if next != @end { fail WrongAnswer {} }
  parts
}

fn MonthPart.is_in_its_month(self) -> Bool {
  claim if result { @is_right() } by {
    prove every day in @period.start..@period.end {
      if result {
        month_of(day) == @month and month_length_on(day) == @month_length
      }
    } by {
      stays_in_month(@period.start, day)
    }
  }

  first = date_of(@period.start)
  first.month == @month
    and time.days_in_month(first.year, first.month) == @month_length
    and first.day - 1 + @period.days() <= @month_length
}

proof fn stays_in_month(start: Day, day: Int) {
  claim if 0 <= day - start <= month_length_on(start) - time.date_of_epoch_day(start).day {
    month_of(day) == month_of(start) and month_length_on(day) == month_length_on(start)
  }

  first = time.date_of_epoch_day(start)
  if 0 <= day - start <= month_length_on(start) - first.day {
    later = Date { ..first, day: first.day + day - start }

    // The later date of the same month has the day's number.
    prove time.epoch_day(later) == day
    time.epoch_day_round_trip(later)  // So it's the day's date.
  }
}

// Whatever depends only on a day's month can be added up a month at a time.
pub proof fn sum_by_months(period: Period, parts: [MonthPart], per_day: fn(Int, Int) -> Int) {
  require are_months_of(period, parts)
  claim parts.sum(part => per_day(part.month, part.month_length) * part.period.days())
    == range_list(period.start, period.end).sum(day => per_day(month_of(day), month_length_on(day)))
  decreases parts.size

  if parts.last() is some(last) {
    earlier = parts[..parts.size - 1]
    cover_is_ordered(parts.map(part => part.period), period.start, period.end)
    sum_by_months(Period { start: period.start, end: last.period.start }, earlier, per_day)
    each = per_day(last.month, last.month_length)
    sum_bounds(
      range_list(last.period.start, period.end),
      day => per_day(month_of(day), month_length_on(day)),
      each,
      each,
    )
  }
}

pub proof fn cover_is_ordered(spans: [Period], start: Int, end: Int) {
  require cover(spans, start, end)
  claim every at in 0..spans.size { start <= spans[at].start and spans[at].end <= end }
  decreases spans.size

  if spans.last() is some(last) { cover_is_ordered(spans[..spans.size - 1], start, last.start) }
}

pub proof fn cover_has_day_once(spans: [Period], start: Int, end: Int, day: Int) {
  require cover(spans, start, end)
  claim start <= end
  claim spans.count(span => span.start <= day < span.end) == if start <= day < end { 1 } else { 0 }
  decreases spans.size

  if spans.last() is some(last) {
    cover_has_day_once(spans[..spans.size - 1], start, last.start, day)
  }
}
