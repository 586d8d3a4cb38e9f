// Dates and periods. Python's calendar, in periods.py, says which dates exist and divides periods
// into months. Nothing is proved about Python, so each answer is checked before it's used.
import time { Date }

// Days since 1970-01-01.
pub type Day = time.DayNumber

// The days from `start` up to, but not including, `end`.
pub data Period { start: Day, end: Day } where start <= end

pub type MonthLength = Int where 28 <= it <= 31

// The part of a period that falls in one calendar month.
pub data MonthPart { period: Period, month: time.Month, month_length: MonthLength }

pub port Calendar {
  day_number(date: Str) readonly -> Day?
  divide_by_month(period: Period) readonly -> List<MonthPart>
}

pub data NoSuchDate { date: Text }
pub data WrongAnswer {}

pub fn date_of(day: Day) -> Date { Date.from_day_number(day) }

pub fn read_day(date: Str) -> Day {
  day = Calendar.day_number(date) else fail NoSuchDate { date }
  if "{date_of(day)}" != date { fail WrongAnswer {} }
  day
}

pub fn Period.days(self) -> Size { @end - @start }

pub fn Period.months(self) -> List<MonthPart> {
  parts = Calendar.divide_by_month(self)
  var next = @start
  for part in parts {
    if part.period.start != next or not part.is_in_its_month() { fail WrongAnswer {} }
    next = part.period.end
  }

  if next != @end { fail WrongAnswer {} }
  parts
}

fn MonthPart.is_in_its_month(self) -> Bool {
  first = date_of(@period.start)
  first.month == @month
    and time.days_in_month(first.year, first.month) == @month_length
    and first.day - 1 + @period.days() <= @month_length
}
