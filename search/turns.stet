// Says, for claims, which times count for a turn of a cadence. It shares no code with the search.

import ./cadence { Cadence }
import ./rules { Tolerance }

// When the turn is due that's `turn` turns from `start`.
pub spec fn due(cadence: Cadence, start: Moment, turn: Int) -> Moment? {
  if Int.min_value() <= turn <= Int.max_value() { cadence.step(start, turn) } else { none }
}

// The cadence has this turn, and doesn't stall on either side of it.
pub spec fn advances(cadence: Cadence, start: Moment, turn: Int) -> Bool {
  opaque
  expected = due(cadence, start, turn) else return false
  (if due(cadence, start, turn - 1) is some(previous) { previous < expected })
    and if due(cadence, start, turn + 1) is some(next) { expected < next }
}

// The cadence neither runs out nor stalls on the way from `start` to this turn.
pub spec fn reaches(cadence: Cadence, start: Moment, turn: Int) -> Bool {
  opaque
  advances(cadence, start, turn)
    and every passed in min(turn, 0) + 1..max(turn, 0) { advances(cadence, start, passed) }
}

// `time` is within tolerance of the turn, and no neighboring turn is nearer. The exact halfway
// point belongs to the earlier turn.
pub spec fn is_near(
  time: Moment,
  cadence: Cadence,
  start: Moment,
  turn: Int,
  tolerance: Tolerance,
) -> Bool {
  opaque
  expected = due(cadence, start, turn) else return false
  -tolerance <= time - expected <= tolerance
    and (if due(cadence, start, turn - 1) is some(previous) { expected - time < time - previous })
    and if due(cadence, start, turn + 1) is some(next) { time - expected <= next - time }
}

// An item at `time` can meet this turn.
pub spec fn counts(
  time: Moment,
  cadence: Cadence,
  start: Moment,
  turn: Int,
  tolerance: Tolerance,
) -> Bool {
  reaches(cadence, start, turn) and is_near(time, cadence, start, turn, tolerance)
}

// A cadence that has got to one turn gets to the next, either way, if it advances there.
pub proof fn reaches_neighbor(cadence: Cadence, start: Moment, from: Int, to: Int) {
  require -1 <= to - from <= 1, from == 0 or reaches(cadence, start, from)
  require advances(cadence, start, to)

  claim reaches(cadence, start, to)
}
