// The days when the premises were vacant.
import ./periods { Day, Period }

// Both days are included. It isn't a Period, which couldn't include the calendar's last day.
pub data Vacancy { first_day: Day, last_day: Day } where first_day <= last_day

pub data Vacancies { listed: List<Vacancy> = [] }
  where every at in 1..listed.size { listed[at - 1].last_day < listed[at].first_day }

pub const no_vacancies = Vacancies {}

pub spec fn Vacancies.has(self, day: Int) -> Bool {
  any vacancy in @listed { vacancy.first_day <= day <= vacancy.last_day }
}

pub spec fn Vacancies.fill(self, start: Int, end: Int) -> Bool {
  every day in start..end { @has(day) }
}

pub spec fn Vacancies.days_between(self, start: Int, end: Int) -> Int {
  range_list(start, end).count(day => @has(day))
}

// How many of the period's days are vacant.
pub fn Vacancies.days_in(self, period: Period) -> Size {
  claim result == @days_between(period.start, period.end)

  proof are_ordered(self)
  first = @listed.partition_point(vacancy => vacancy.last_day < period.start)
  var days = 0
  spec var counted_to = period.start
  for at in first..@listed.size {
    invariant counted_to
      == if at == first { period.start } else { min(@listed[at - 1].last_day + 1, period.end) }
    invariant days == @days_between(period.start, counted_to)

    vacancy = @listed[at]
    if vacancy.first_day >= period.end { break }
    (start, end) = (max(vacancy.first_day, period.start), min(vacancy.last_day + 1, period.end))

    // No day in the gap before this vacancy is vacant, and all of its own are.
    prove period.start <= counted_to <= start <= end
    prove @days_between(counted_to, start) == 0
    prove @days_between(start, end) == end - start
    days += end - start
    spec counted_to = end
  }

  prove every day in counted_to..period.end { not @has(day) }
  days
}

// The period's last day that isn't vacant, if it has one.
pub fn Vacancies.last_occupied(self, period: Period) -> Day? {
  claim if result is some(last) {
    period.start <= last < period.end and not @has(last) and @fill(last + 1, period.end)
  } else {
    @fill(period.start, period.end)
  }

  for day in reverse period.start..period.end {
    if @days_in(Period { start: day, end: day + 1 }) == 0 { return day }
  }

  none
}

proof fn are_ordered(vacant: Vacancies) {
  claim every later in 0..vacant.listed.size {
    every earlier in 0..later {
      vacant.listed[earlier].last_day < vacant.listed[later].first_day
    }
  }
}
