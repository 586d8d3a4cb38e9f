// The days when the premises were vacant.
import ./periods { Day, Period }

// Both days are included. It isn't a Period, which couldn't include the calendar's last day.
pub data Vacancy { first_day: Day, last_day: Day } where first_day <= last_day

pub data Vacancies { listed: List<Vacancy> = [] }
  where every at in 1..listed.size { listed[at - 1].last_day < listed[at].first_day }

// How many of the period's days are vacant.
pub fn Vacancies.days_in(self, period: Period) -> Size {
  first = @listed.partition_point(vacancy => vacancy.last_day < period.start)
  var days = 0
  for vacancy in @listed[first..] {
    if vacancy.first_day >= period.end { break }
    days += min(vacancy.last_day + 1, period.end) - max(vacancy.first_day, period.start)
  }

  days
}

// The period's last day that isn't vacant, if it has one.
pub fn Vacancies.last_occupied(self, period: Period) -> Day? {
  for day in reverse period.start..period.end {
    if @days_in(Period { start: day, end: day + 1 }) == 0 { return day }
  }

  none
}
