// Says, for claims, which items count for a turn of a cadence. It shares no code with the search.
//
// The lemmas at the end aren't in proofs/, because one with an `about` has to be in this module.

import ../cadence { Cadence }
import ../rules { Terms, Tolerance }

// An item, with its position in the caller's list.
pub spec data Point { time: Moment, amount: Int, index: Int }

// When the turn is due that's `turn` turns from `start`.
pub spec fn due(cadence: Cadence, start: Moment, turn: Int) -> Moment? {
  if Int.min_value() <= turn <= Int.max_value() { cadence.step(start, turn) } else { none }
}

// The cadence has this turn, and doesn't stall on either side of it.
pub spec fn advances(cadence: Cadence, start: Moment, turn: Int) -> Bool {
  opaque
  expected = due(cadence, start, turn) else return false
  (if due(cadence, start, turn - 1) is some(previous) { previous < expected })
    and if due(cadence, start, turn + 1) is some(next) { expected < next }
}

// The cadence has a turn that's no later than the one before it.
pub spec fn stalls(cadence: Cadence) -> Bool {
  opaque
  any start: Moment {
    any turn: Int {
      due(cadence, start, turn - 1) is some(previous)
        and due(cadence, start, turn) is some(expected)
        and expected <= previous
    }
  }
}

pub spec fn any_stalls(cadences: [Cadence]) -> Bool { cadences.any(cadence => stalls(cadence)) }

// The cadence neither runs out nor stalls on the way from `start` to this turn.
pub spec fn reaches(cadence: Cadence, start: Moment, turn: Int) -> Bool {
  opaque
  advances(cadence, start, turn)
    and every passed in min(turn, 0) + 1..max(turn, 0) { advances(cadence, start, passed) }
}

// Some whole number of steps from `start` lands exactly on `time`. That only counts if the cadence
// keeps its promises from there: it never stalls, and has no more turns once it has run out.
pub spec fn lands_on(cadence: Cadence, start: Moment, time: Moment) -> Bool {
  keeps_order(cadence, start)
    and any steps: Int { steps >= 0 and due(cadence, start, steps) == time }
}

pub spec fn keeps_order(cadence: Cadence, start: Moment) -> Bool {
  every a: Int {
    every b: Int {
      if 0 <= a < b and due(cadence, start, b) is some(later) {
        due(cadence, start, a) is some(earlier) and earlier < later
      }
    }
  }
}

// `time` is within tolerance of the turn, and no neighboring turn is nearer. The exact halfway
// point belongs to the earlier turn.
pub spec fn is_near(
  time: Moment,
  cadence: Cadence,
  start: Moment,
  turn: Int,
  tolerance: Tolerance,
) -> Bool {
  opaque
  expected = due(cadence, start, turn) else return false
  -tolerance <= time - expected <= tolerance
    and (if due(cadence, start, turn - 1) is some(previous) { expected - time < time - previous })
    and if due(cadence, start, turn + 1) is some(next) { time - expected <= next - time }
}

// An item at `time` can meet this turn.
pub spec fn counts(
  time: Moment,
  cadence: Cadence,
  start: Moment,
  turn: Int,
  tolerance: Tolerance,
) -> Bool {
  reaches(cadence, start, turn) and is_near(time, cadence, start, turn, tolerance)
}

// Two amounts are equal, or have the same sign and differ by at most `percent` of the one that's
// nearer to zero.
pub spec fn is_close(a: Int, b: Int, percent: Int) -> Bool {
  opaque
  have_same_sign = (a > 0 and b > 0) or (a < 0 and b < 0)
  a == b or (have_same_sign and (a - b).abs() * 100 <= min(a.abs(), b.abs()) * percent)
}

// With drift, an item at `time` could come `steps` turns after one at `from`. The turn has to lie
// wholly after `from`, which it may not if the cadence rounds its start down.
pub spec fn can_follow(
  from: Moment,
  steps: Int,
  time: Moment,
  cadence: Cadence,
  terms: Terms,
) -> Bool {
  opaque
  1 <= steps <= terms.max_missed_in_a_row + 1
    and counts(time, cadence, from, steps, terms.tolerance)
    and due(cadence, from, steps) is some(expected)
    and expected > from
    and not is_near(from, cadence, from, steps, terms.tolerance)
}

// With drift, `next` comes next after `from`: of the `points` that are close to `from` in amount,
// none could follow at an earlier turn, or is preferred for this one.
pub spec fn comes_next(
  from: Point,
  steps: Int,
  next: Point,
  points: [Point],
  cadence: Cadence,
  terms: Terms,
) -> Bool {
  opaque
  expected = due(cadence, from.time, steps) else return false
  can_follow(from.time, steps, next.time, cadence, terms)
    and is_close(from.amount, next.amount, terms.max_change)
    and every other in points {
      every other_steps in 1..=steps {
        if can_follow(from.time, other_steps, other.time, cadence, terms)
            and is_close(from.amount, other.amount, terms.max_change) {
          other_steps == steps and is_preferred(next, other, from.amount, expected)
        }
      }
    }
}

// `point` is nearer to `amount` than `other` is, or as near and no further from `expected`.
pub spec fn is_preferred(point: Point, other: Point, amount: Int, expected: Moment) -> Bool {
  (ours, theirs) = ((point.amount - amount).abs(), (other.amount - amount).abs())
  ours < theirs or (ours == theirs and is_no_further(point, other, expected))
}

// `point` is nearer to `expected` than `other` is, or as near and doesn't come after it.
pub spec fn is_no_further(point: Point, other: Point, expected: Moment) -> Bool {
  (ours, theirs) = ((point.time - expected).abs(), (other.time - expected).abs())
  ours < theirs or (ours == theirs and is_no_later(point, other))
}

// Items at the same time go in the order of the caller's list.
pub spec fn is_no_later(point: Point, other: Point) -> Bool {
  point.time < other.time
    or point == other
    or (point.time == other.time and point.index < other.index)
}

// With drift, none of `points` could follow `from`.
pub spec fn is_dead_end(from: Point, points: [Point], cadence: Cadence, terms: Terms) -> Bool {
  opaque
  every point in points {
    every steps in 1..=terms.max_missed_in_a_row + 1 {
      not (can_follow(from.time, steps, point.time, cadence, terms)
        and is_close(from.amount, point.amount, terms.max_change))
    }
  }
}

// On a fixed schedule, none of `points` that's close to `amount` can meet a turn from `low` to
// `high`.
pub spec fn has_none_for(
  low: Int,
  high: Int,
  amount: Int,
  points: [Point],
  cadence: Cadence,
  start: Moment,
  terms: Terms,
) -> Bool {
  opaque
  every point in points {
    every turn in low..=high {
      not (counts(point.time, cadence, start, turn, terms.tolerance)
        and is_close(amount, point.amount, terms.max_change))
    }
  }
}

pub spec fn have_one_amount(points: [Point]) -> Bool {
  every a in points {
    every b in points { a.amount == b.amount }
  }
}

// Without this, a proof that follows a chain backward has to go through the arithmetic again.
proof fn closeness_goes_both_ways(a: Int, b: Int, percent: Int) {
  about is_close(a, b, percent)
  claim is_close(a, b, percent) == is_close(b, a, percent)
}

// A cadence that has got to one turn gets to the next, either way, if it advances there.
pub proof fn reaches_neighbor(cadence: Cadence, start: Moment, from: Int, to: Int) {
  require -1 <= to - from <= 1, from == 0 or reaches(cadence, start, from)
  require advances(cadence, start, to)

  claim reaches(cadence, start, to)
}

// On one side of the start, whatever counts for a later turn is later.
pub proof fn later_turn_is_later(
  early: Moment,
  late: Moment,
  cadence: Cadence,
  start: Moment,
  a: Int,
  b: Int,
  tolerance: Tolerance,
) {
  require a < b, a >= 0 or b <= 0
  require counts(early, cadence, start, a, tolerance), counts(late, cadence, start, b, tolerance)

  about counts(early, cadence, start, a, tolerance), counts(late, cadence, start, b, tolerance)
  claim early < late

  if a + 1 < b { turns_are_in_order(cadence, start, a + 1, b - 1) }
}

pub proof fn turns_are_in_order(cadence: Cadence, start: Moment, a: Int, b: Int) {
  require a <= b, every turn in a..=b { advances(cadence, start, turn) }
  decreases b - a

  claim due(cadence, start, a) is some(first)
    and due(cadence, start, b) is some(last)
    and first <= last

  if a < b { turns_are_in_order(cadence, start, a, b - 1) }
}
