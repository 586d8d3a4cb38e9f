// How far back a utility may bill.
import time
import ./periods { Day, date_of }

const calendar_start: Day = -719_528  // 0000-01-01

pub type Months = Int where 1 <= it <= 120

pub data BackBilling { months: Months, rebill_day: Day }

// Days before this are too old to bill on the given day. None are if it's off the calendar.
pub fn BackBilling.cutoff(self, day: Day) -> Day {
  claim {
    (from, to) = (date_of(day), date_of(result))
    month = 12 * from.year + from.month - @months
    if month < 1 {
      result == calendar_start
    } else {
      12 * to.year + to.month == month
        and to.day == min(from.day, time.month_length(to.year, to.month))
    }
  }

  earlier = date_of(day).plus_months(-@months) else return calendar_start
  earlier.day_number()
}
