// The intervals at which a series might recur.

import time

pub type Count = Int where it >= 1
pub type Gap = Duration where it > 0s

// `step(start, turns)` is the time that many turns after `start`, or before it if `turns` is
// negative. It returns none if there's no such turn, and a later turn must have a later time.
//
// It takes a number of turns because single steps lose information: a month after 31 January is 28
// February, but two months after it is 31 March.
pub data Cadence { name: Text, step: fn(Moment, Int) -> Moment? }

pub fn Cadence.fixed_gap(take name: Text, gap: Gap) -> Cadence {
  Cadence { name, step: add_gaps(_, _, gap) }
}

// Days of 24 hours.
pub fn Cadence.days(count: Count) -> Cadence {
  Cadence.fixed_gap(name_of(count, "daily", "days"), 24h * count)
}

pub fn Cadence.weeks(count: Count) -> Cadence {
  Cadence.fixed_gap(name_of(count, "weekly", "weeks"), 168h * count)
}

// Calendar months in UTC. A day that a month doesn't have becomes the last day of that month.
pub fn Cadence.months(count: Count) -> Cadence {
  Cadence { name: name_of(count, "monthly", "months"), step: add_months(_, _, count) }
}

fn name_of(count: Count, single: Str, units: Str) -> Text {
  if count == 1 { single } else { "every {count} {units}" }
}

// This counts in microseconds because a Moment's own arithmetic clamps at the ends of its range,
// which would give two turns the same time.
fn add_gaps(start: Moment, turns: Int, gap: Gap) -> Moment? {
  spec exact = start.micros() + gap.micros() * turns
  claim if -(1 << 59) <= exact <= 1 << 59 { result?.micros() == exact } else { result is none }

  distance = try gap.micros().checked_mul(turns)
  Moment.checked_from_micros(try start.micros().checked_add(distance))
}

fn add_months(start: Moment, turns: Int, months_per_turn: Count) -> Moment? {
  if not (time.min_millis <= start.ms() <= time.max_millis) { return none }
  date = time.date(start)
  moved = try date.plus_months(try turns.checked_mul(months_per_turn))
  start + 24h * time.days_between(date, moved)
}
