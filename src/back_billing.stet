// How far back a utility may bill.
import ./periods { Day, date_of }

const calendar_start: Day = -719_528  // 0000-01-01

pub type Months = Int where 1 <= it <= 120

pub data BackBilling { months: Months, rebill_day: Day }

// Days before this are too old to bill on the given day. None are if it's off the calendar.
pub fn BackBilling.cutoff(self, day: Day) -> Day {
  earlier = date_of(day).plus_months(-@months) else return calendar_start
  earlier.day_number()
}
