// Cadences with a calendar of their own, so that the model needn't use the package's.

import recurring { Cadence }
import time

// The uneven cadence alternates gaps of 8 and 4 days, as months differ in length.
pub type Beat = days(Int) | weeks(Int) | uneven | months(Int)

pub fn Beat.due(self, start: Moment, turns: Int) -> Moment {
  match self {
    :days(count) => start + 24h * (count * turns)
    :weeks(count) => start + 168h * (count * turns)
    :uneven => start + 24h * (6 * turns + 2 * Int(turns % 2 != 0))
    :months(count) => months_after(start, count * turns)
  }
}

fn months_after(start: Moment, months: Int) -> Moment {
  date = time.date(start)
  number = date.year * 12 + date.month - 1 + months
  (year, month) = (number / 12, number % 12 + 1)
  is_leap = year % 4 == 0 and (year % 100 != 0 or year % 400 == 0)
  length = [31, 28 + Int(is_leap), 31, 30, 31, 30, 31, 31, 30, 31, 30, 31][month - 1]
  time.Date { year, month, day: min(date.day, length) }.start_of_day()
    + (start - date.start_of_day())
}

fn uneven_step(start: Moment, turns: Int) -> Moment? { Beat.uneven.due(start, turns) }

// The package is given its own cadences, so that their steps are compared too.
pub fn Beat.cadence(self) -> Cadence {
  match self {
    :days(count) => Cadence.days(count)
    :weeks(count) => Cadence.weeks(count)
    :uneven => Cadence { name: "uneven", step: uneven_step }
    :months(count) => Cadence.months(count)
  }
}
