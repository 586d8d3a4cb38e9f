// How much a customer could plausibly use between two readings.
import ./meter { Reading }
import ./shares { Units }

// The range of this customer's average use in a day.
pub data Limits { min_daily: Units, max_daily: Units } where min_daily <= max_daily

pub fn Limits.least(self, from: Reading, to: Reading) -> i128 {
  i128(@min_daily) * (to.day - from.day)
}

// A meter that's read on the day it was installed is allowed one day's use.
pub fn Limits.most(self, from: Reading, to: Reading) -> i128 {
  i128(@max_daily) * max(to.day - from.day, 1)
}
