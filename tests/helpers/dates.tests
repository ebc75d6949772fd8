// The times that tests use, which are all midnight UTC.

import time

pub fn on(month: time.Month, day: time.Day, year: Int = 2026) -> Moment {
  time.Date { year, month, day }.start_of_day()
}

// Tests that need no calendar count whole days from the start of 1970.
pub fn day(number: Int) -> Moment { Moment.epoch() + 24h * number }
pub fn day_of(moment: Moment) -> Int { (moment - Moment.epoch()) / 24h }
