// Says when a chain's further turns are due, and which events meet them.

import ./amounts { Wanted }
import ./cadence { Cadence }
import ./rules { Terms, Tolerance }
import ./slot { Slot }
import ./specs/run { Mark, due_after, is_grown_from, meets_turn }
import ./specs/turns {
  Point, can_follow, comes_next, counts, has_none_for, is_close, is_dead_end, reaches,
  reaches_neighbor, stalls,
}
import ./timeline { Event, is_by_time, points_of }

// On a fixed schedule every turn is stepped from one member's time, so lateness doesn't add up. On
// a drifting one, each turn is stepped from the member before it.
pub type Timing = fixed(Moment) | drifting

pub data Schedule { cadence: Cadence, timing: Timing }

// An event that met a turn. Turns are counted from the chain's start, which is turn 0.
pub data Hit { event: Event, turn: Int, expected: Moment }

pub table Direction | sign: Int {
  earlier           | -1
  later             | 1
}

pub spec fn Hit.is_within(self, tolerance: Tolerance) -> Bool {
  -tolerance <= @event.time - @expected <= tolerance
}

// Whether `hit` is expected when this schedule says, given the hit that it was reached from.
pub spec fn Schedule.expects(self, hit: Hit, from: Hit) -> Bool {
  match @timing {
    :fixed(start) => @cadence.step(start, hit.turn) == hit.expected
    :drifting => {
      steps = hit.turn - from.turn
      Int.min_value() <= steps <= Int.max_value()
        and @cadence.step(from.event.time, steps) == hit.expected
    }
  }
}

pub spec fn Hit.mark(self) -> Mark {
  Mark { time: @event.time, amount: @event.amount, index: @event.index, turn: @turn }
}

// Whether `hit` counts for its turn, given the hit that it was reached from.
pub spec fn Schedule.is_met_by(self, hit: Hit, from: Hit, tolerance: Tolerance) -> Bool {
  meets_turn(hit.mark(), from.mark(), @cadence, @timing, tolerance)
}

// A fixed schedule is followed outward from a hit that meets it, and a drifting one only forward.
pub spec fn Schedule.can_go_on(
  self,
  from: Hit,
  direction: Direction,
  tolerance: Tolerance,
) -> Bool {
  match @timing {
    :fixed(_) => @is_met_by(from, from, tolerance) and direction.sign * from.turn >= 0
    :drifting => direction == :later
  }
}

pub fn Hit.distance(self) -> Duration { (@event.time - @expected).abs() }

// Returns none if `start` isn't on the cadence at all, as a Tuesday isn't on "first Mondays".
pub fn Hit.first(start: Event, cadence: Cadence, tolerance: Tolerance) -> Hit? {
  claim if succeeds and result is some(hit) {
    hit.event == start
      and hit.turn == 0
      and hit.is_within(tolerance)
      and cadence.step(start.time, 0) == hit.expected
  }

  claim if succeeds {
    (result is not none) == counts(start.time, cadence, start.time, 0, tolerance)
  }

  slot = try Slot.at_turn(cadence, start.time, 0, tolerance)
  if slot.has(start.time) { Hit { event: start, turn: 0, expected: slot.expected } } else { none }
}

// Returns the time that's `steps` turns beyond `hit`, or none if the cadence has no such turn.
pub fn Schedule.time_beyond(self, hit: Hit, steps: Int) -> Moment? {
  claim result == due_after(hit.mark(), hit.turn + steps, @cadence, @timing)

  (start, turn) = @origin(hit)
  @cadence.step(start, turn + steps)
}

pub fn Schedule.slot_beyond(self, hit: Hit, steps: Int, tolerance: Tolerance) -> Slot? {
  (start, turn) = @origin(hit)
  Slot.at_turn(@cadence, start, turn + steps, tolerance)
}

// Returns the hit that a chain takes next, as it grows from `last`.
internal inline fn Schedule.next_hit(
  self,
  events: [Event],
  last: Hit,
  direction: Direction,
  terms: Terms,
) -> Hit? {
  proved require is_by_time(events) and @can_go_on(last, direction, terms.tolerance)

  claim if fails { stalls(@cadence) }
  claim if succeeds and result is some(hit) {
    events.has(hit.event)
      and @can_step(last, hit, direction, terms)
      and is_close(last.event.amount, hit.event.amount, terms.max_change)
  }

  claim if succeeds {
    if result is some(hit) {
      @grows(last, hit, points_of(events), terms)
    } else {
      @stops_at(last, direction, points_of(events), terms)
    }
  }

  @first_hit(events, last, direction, :nearest_to(last.event.amount), terms)
}

// `hit` is on time for a turn that's beyond `last`, and within its reach.
pub spec fn Schedule.can_step(
  self,
  last: Hit,
  hit: Hit,
  direction: Direction,
  terms: Terms,
) -> Bool {
  @is_met_by(hit, last, terms.tolerance)
    and 1 <= direction.sign * (hit.turn - last.turn) <= terms.max_missed_in_a_row + 1
    and hit.is_within(terms.tolerance)
    and @expects(hit, last)
    and if direction == :later {
      hit.event.time > last.event.time
    } else {
      hit.event.time < last.event.time
    }
}

// Of `points`, `hit` is the one that a chain should take after `last`.
pub spec fn Schedule.grows(self, last: Hit, hit: Hit, points: [Point], terms: Terms) -> Bool {
  match @timing {
    :fixed(start) => is_grown_from(hit.mark(), last.mark(), points, @cadence, start, terms)
    :drifting => comes_next(
      last.event.point(),
      hit.turn - last.turn,
      hit.event.point(),
      points,
      @cadence,
      terms,
    )
  }
}

// A chain can take none of `points` after `last`.
pub spec fn Schedule.stops_at(
  self,
  last: Hit,
  direction: Direction,
  points: [Point],
  terms: Terms,
) -> Bool {
  :fixed(start) = @timing else return is_dead_end(last.event.point(), points, @cadence, terms)
  reach = terms.max_missed_in_a_row + 1
  (low, high) = if direction == :later {
    (last.turn + 1, last.turn + reach)
  } else {
    (last.turn - reach, last.turn - 1)
  }

  has_none_for(low, high, last.event.amount, points, @cadence, start, terms)
}

// Returns the hit at the first turn beyond `last` that has an amount that's `wanted`, unless too
// many are missed first.
internal inline fn Schedule.first_hit(
  self,
  events: [Event],
  last: Hit,
  direction: Direction,
  wanted: Wanted,
  terms: Terms,
) -> Hit? {
  proved require is_by_time(events) and @can_go_on(last, direction, terms.tolerance)

  claim if fails { stalls(@cadence) }

  // No turn is passed over that an event could meet, and no event that's preferred.
  claim if succeeds and @timing is :fixed(start) {
    every other in events {
      every turn: Int {
        distance = direction.sign * (turn - last.turn)
        if 1 <= distance <= terms.max_missed_in_a_row + 1
            and counts(other.time, @cadence, start, turn, terms.tolerance)
            and wanted.allows(other.amount, terms.max_change) {
          result is some(hit)
            and direction.sign * (hit.turn - last.turn) <= distance
            and if hit.turn == turn {
              wanted.prefers(hit.event.point(), other.point(), hit.expected)
            }
        }
      }
    }
  }

  claim if succeeds and @timing is :drifting {
    every other in events {
      every steps: Int {
        if can_follow(last.event.time, steps, other.time, @cadence, terms)
            and wanted.allows(other.amount, terms.max_change) {
          result is some(hit)
            and hit.turn - last.turn <= steps
            and if hit.turn - last.turn == steps {
              wanted.prefers(hit.event.point(), other.point(), hit.expected)
            }
        }
      }
    }
  }

  claim if succeeds and @timing is :drifting and result is some(hit) {
    can_follow(last.event.time, hit.turn - last.turn, hit.event.time, @cadence, terms)
  }

  claim if succeeds and result is some(hit) {
    events.has(hit.event)
      and @can_step(last, hit, direction, terms)
      and wanted.allows(hit.event.amount, terms.max_change)
  }

  farthest = (try if direction == :later { events.last() } else { events.first() }).time

  spec (start, base) = @origin(last)
  for distance in 1..=terms.max_missed_in_a_row + 1 {
    spec passed = base + direction.sign * (distance - 1)

    // The cadence has got through the turns so far, and no wanted event could meet any of them.
    invariant passed == 0 or reaches(@cadence, start, passed)
    invariant every event in events {
      not wanted.allows(event.amount, terms.max_change)
        or if @timing is :drifting {
          every steps in 1..distance { not can_follow(start, steps, event.time, @cadence, terms) }
        } else {
          every turn in min(base, passed)..=max(base, passed) {
            turn == base or not counts(event.time, @cadence, start, turn, terms.tolerance)
          }
        }
    }

    steps = direction.sign * distance
    slot = try @slot_beyond(last, steps, terms.tolerance)
    proof reaches_neighbor(@cadence, start, passed, base + steps)
    prove counts(slot.earliest, @cadence, start, base + steps, terms.tolerance)
    prove counts(slot.latest, @cadence, start, base + steps, terms.tolerance)
    if direction.leads(farthest, slot) { return none }

    // A step that rounds its start down can put a drifting member in its own next slot.
    if not direction.leads(last.event.time, slot) { continue }
    event = slot.choose(events, wanted, terms.max_change) else continue
    return Hit { event, turn: last.turn + steps, expected: slot.expected }
  }

  none
}

fn Direction.leads(self, from: Moment, to: Slot) -> Bool {
  match self {
    :earlier => to.latest < from
    :later => to.earliest > from
  }
}

// Returns the time that the turns beyond `hit` are stepped from, and how many steps lead to `hit`.
pub fn Schedule.origin(self, hit: Hit) -> (Moment, Int) {
  match @timing {
    :fixed(start) => (start, hit.turn)
    :drifting => (hit.event.time, 0)
  }
}
