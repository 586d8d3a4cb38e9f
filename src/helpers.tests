// Short ways for tests to write their inputs.
import time { Date }
import ./periods { Day, Period }
import ./seasons { Seasons }

pub const even_seasons = Seasons { by_month: [1; 12] }

pub fn day(date: Str) -> Day { (Date.parse(date) else panic("not a date")).day_number() }

pub fn between(start: Str, end: Str) -> Period { Period { start: day(start), end: day(end) } }
