// The intervals at which a series might recur.

import time
import ./specs/turns { due, keeps_order, lands_on, stalls }

pub type Count = Int where it >= 1
pub type Gap = Duration where it > 0s

// `step(start, turns)` is the time that many turns after `start`, or before it if `turns` is
// negative. It returns none if there's no such turn, and a later turn must have a later time.
//
// It takes a number of turns because single steps lose information: a month after 31 January is 28
// February, but two months after it is 31 March.
pub data Cadence { name: Text, step: fn(Moment, Int) -> Moment? }

pub fn Cadence.fixed_gap(take name: Text, gap: Gap) -> Cadence {
  claim result.steps_by(gap) and result.is_regular()

  Cadence { name, step: add_gaps(_, _, gap) }
}

// Days of 24 hours.
pub fn Cadence.days(count: Count) -> Cadence {
  claim result.steps_by(24h * count) and result.is_regular()

  Cadence.fixed_gap(name_of(count, "daily", "days"), 24h * count)
}

pub fn Cadence.weeks(count: Count) -> Cadence {
  claim result.steps_by(24h * 7 * count) and result.is_regular()

  Cadence.fixed_gap(name_of(count, "weekly", "weeks"), 168h * count)
}

// Calendar months in UTC. A day that a month doesn't have becomes the last day of that month.
pub fn Cadence.months(count: Count) -> Cadence {
  claim result.steps_by_months(count) and result.is_regular()

  Cadence { name: name_of(count, "monthly", "months"), step: add_months(_, _, count) }
}

// Whether some whole number of steps from `start` lands exactly on `target`. A short cadence can
// take billions of steps to get there, so the range is doubled and then halved.
pub fn Cadence.has_turn_at(self, start: Moment, target: Moment) -> Bool {
  claim if keeps_order(self, start) { result == lands_on(self, start, target) }

  var low = 0, high = 0
  while high < Int.max_value() and @falls_short(start, high, target) {
    // One that has stalled would be asked for ever larger turns, until its step overflowed.
    if low > 0 and @step(start, high) == @step(start, low - 1) { return false }
    (low, high) = (high + 1, high * 2 + 1)
  }

  while low < high {
    invariant 0 <= low <= high and (low == 0 or @falls_short(start, low - 1, target))
    invariant high == Int.max_value() or not @falls_short(start, high, target)

    middle = low + (high - low) / 2
    if @falls_short(start, middle, target) { low = middle + 1 } else { high = middle }
  }

  @step(start, low) == target
}

fn Cadence.falls_short(self, start: Moment, turns: Int, target: Moment) -> Bool {
  @step(start, turns) is some(reached) and reached < target
}

// It never stalls, and has no more turns once it has run out.
spec fn Cadence.is_regular(self) -> Bool {
  not stalls(self) and every start: Moment { keeps_order(self, start) }
}

// Each turn is exactly that many gaps from the start, for as far as a Moment goes.
spec fn Cadence.steps_by(self, gap: Duration) -> Bool {
  every start: Moment {
    every turns: Int {
      exact = start.micros() + gap.micros() * turns
      if -(1 << 59) <= exact <= 1 << 59 {
        due(self, start, turns)?.micros() == exact
      } else {
        due(self, start, turns) is none
      }
    }
  }
}

spec fn Cadence.steps_by_months(self, count: Int) -> Bool {
  every start: Moment {
    every turns: Int {
      is_months_after(due(self, start, turns), start, turns * count)
    }
  }
}

// `later` is in the month that's `months` after `start`'s, at the same time of day. It's on the
// same day, or the last if that month is too short. It's none just if either is outside the years 0
// to 9999.
spec fn is_months_after(later: Moment?, start: Moment, months: Int) -> Bool {
  from = time.date(start)
  month_number = from.year * 12 + from.month + months
  if not (time.min_millis <= start.ms() <= time.max_millis and 1 <= month_number <= 120_000) {
    return later is none
  }

  moment = later else return false
  to = time.date(moment)
  to.year * 12 + to.month == month_number
    and to.day == min(from.day, time.days_in_month(to.year, to.month))
    and (moment - start) % 24h == 0s
}

fn name_of(count: Count, single: Str, units: Str) -> Text {
  if count == 1 { single } else { "every {count} {units}" }
}

// This counts in microseconds because a Moment's own arithmetic clamps at the ends of its range,
// which would give two turns the same time.
fn add_gaps(start: Moment, turns: Int, gap: Gap) -> Moment? {
  spec exact = start.micros() + gap.micros() * turns
  claim if -(1 << 59) <= exact <= 1 << 59 { result?.micros() == exact } else { result is none }

  distance = try gap.micros().checked_mul(turns)
  Moment.checked_from_micros(try start.micros().checked_add(distance))
}

fn add_months(start: Moment, turns: Int, months_per_turn: Count) -> Moment? {
  claim is_months_after(result, start, turns * months_per_turn)

  if not (time.min_millis <= start.ms() <= time.max_millis) { return none }
  date = time.date(start)
  moved = try date.plus_months(try turns.checked_mul(months_per_turn))
  start + 24h * time.days_between(date, moved)
}
