// How far back a utility may bill.
import ./periods { Day }

pub type Months = Int where 1 <= it <= 120

pub data BackBilling { months: Months, rebill_day: Day }
