// The stretch of time in which an item counts for one turn of a cadence.

part proofs/nearer_amounts

import ./amounts { Percent, Wanted }
import ./cadence { Cadence }
import ./rules { Tolerance }
import ./specs/turns { advances, due, is_close, is_near, is_no_further, stalls }
import ./timeline { Event, is_by_time }

// Both ends are included.
pub data Slot { earliest: Moment, expected: Moment, latest: Moment }

// A cadence's step from `start` gave `turn` a time that's no later than the turn before it.
pub data StalledCadence { name: Text, start: Moment, turn: Int }

StalledCadence is Shown {
  fn text(self) -> Text {
    "the cadence \"{@name}\" doesn't advance at turn {@turn} from {@start}"
  }
}

// Returns the slot that's `turn` turns from `start`, or none if the cadence has no such turn.
//
// A slot ends halfway to its neighbors, however wide the tolerance. Otherwise a tolerance of a few
// days, chosen with months in mind, would let an hour's burst of items pass for a daily series.
pub inline fn Slot.at_turn(
  cadence: Cadence,
  start: Moment,
  turn: Int,
  tolerance: Tolerance,
) -> Slot? {
  claim if succeeds and result is some(slot) {
    cadence.step(start, turn) == slot.expected and slot.is_within(tolerance)
  }

  claim if fails { stalls(cadence) }
  claim if succeeds { (result is none) == (due(cadence, start, turn) is none) }
  claim if succeeds and result is some(slot) {
    advances(cadence, start, turn) and slot.has(slot.expected) and every time: Moment {
      slot.has(time) == is_near(time, cadence, start, turn, tolerance)
    }
  }

  expected = try cadence.step(start, turn)
  var early = tolerance, late = tolerance

  if cadence.step(start, turn - 1) is some(previous) {
    if previous >= expected { fail StalledCadence { name: cadence.name, start, turn } }

    // The exact halfway point belongs to the earlier turn.
    early = min(early, (expected - previous - 1us) / 2)
  }

  if cadence.step(start, turn + 1) is some(next) {
    if next <= expected {
      fail StalledCadence { name: cadence.name, start, turn: turn + 1 }
    }

    late = min(late, (next - expected) / 2)
  }

  Slot { earliest: expected - early, expected, latest: expected + late }
}

pub spec fn Slot.is_within(self, tolerance: Tolerance) -> Bool {
  @expected - @earliest <= tolerance and @latest - @expected <= tolerance
}

pub fn Slot.has(self, time: Moment) -> Bool { @earliest <= time <= @latest }

// Returns those of `events` that are in this slot. They have to be in order of time.
pub inline fn Slot.within(self, events: [Event]) -> [Event] {
  from = events.partition_point(event => event.time < @earliest)
  events[from..events.partition_point(event => event.time <= @latest)]
}

// Returns the event in this slot whose amount is nearest to what's `wanted`. Of those that tie,
// it's the nearest to the expected time, and then the first.
internal fn Slot.choose(self, events: [Event], wanted: Wanted, max_change: Percent) -> Event? {
  proved require is_by_time(events) and @has(@expected)

  claim @has_chosen(result, events, wanted, max_change)

  // If all amounts are equal, the rest of the slot is never looked at.
  nearest = try @nearest(events)
  if wanted.is_exactly(nearest.amount) { return nearest }
  @choose_by_amount(events, wanted, max_change)
}

pub spec fn Slot.has_chosen(
  self,
  chosen: Event?,
  events: [Event],
  wanted: Wanted,
  max_change: Int,
) -> Bool {
  (if chosen is some(event) {
    events.has(event) and @has(event.time) and wanted.allows(event.amount, max_change)
  })
    and every other in events {
      if @has(other.time) and wanted.allows(other.amount, max_change) {
        chosen is some(event) and wanted.prefers(event.point(), other.point(), @expected)
      }
    }
}

fn Slot.choose_by_amount(self, events: [Event], wanted: Wanted, max_change: Percent) -> Event? {
  proved require is_by_time(events)

  claim @has_chosen(result, events, wanted, max_change)

  within = @within(events)
  (low, high) = contending_amounts(within, wanted)

  var best: ((Int, Duration), Event)? = none
  for at, event in within {
    invariant if best is some((rank, chosen)) {
      within[..at].has(chosen)
        and wanted.gap_to(chosen.amount, max_change) == rank.0
        and rank.1 == (chosen.time - @expected).abs()
    }

    invariant every other in within[..at] {
      if low <= other.amount <= high and wanted.allows(other.amount, max_change) {
        best is some((_, chosen)) and wanted.prefers(chosen.point(), other.point(), @expected)
      }
    }

    if event.amount < low or event.amount > high { continue }
    rank = (wanted.gap_to(event.amount, max_change) else continue, (event.time - @expected).abs())
    if best is some((rival, _)) and rival <= rank { continue }
    best = (rank, event)
  }

  // An event that was skipped loses to one at `low` or `high`, which is nearer and so is close too.
  prove every other in within {
    if wanted is :nearest_to(_) and wanted.allows(other.amount, max_change) {
      (if other.amount < low { wanted.allows(low, max_change) })
        and if other.amount > high { wanted.allows(high, max_change) }
    }
  } by {
    if wanted is :nearest_to(last) and wanted.allows(other.amount, max_change) {
      // The amount at that bound lies between the wanted one and this event's.
      nearer_is_close(last, other.amount.clamp(low, high), other.amount, max_change)
    }
  }

  (try best).1
}

// Only the nearest amount on each side of the wanted one can win. Finding those two first is
// several times quicker in a crowded slot than ranking every event.
fn contending_amounts(events: [Event], wanted: Wanted) -> (Int, Int) {
  claim result.0 == Int.min_value() or any event in events { event.amount == result.0 }
  claim result.1 == Int.max_value() or any event in events { event.amount == result.1 }
  claim if wanted is :nearest_to(last) {
    result.0 <= last <= result.1
  } else {
    result == (Int.min_value(), Int.max_value())
  }

  var low = Int.min_value(), high = Int.max_value()
  :nearest_to(last) = wanted else return (low, high)
  for event in events {
    low = max(low, if event.amount <= last { event.amount } else { Int.min_value() })
    high = min(high, if event.amount >= last { event.amount } else { Int.max_value() })
  }

  (low, high)
}

// Returns the event in this slot that's nearest to the expected time, or the first of those that
// tie.
internal fn Slot.nearest(self, events: [Event]) -> Event? {
  proved require is_by_time(events) and @has(@expected)

  claim if result is some(event) { events.has(event) and @has(event.time) }
  claim every other in events {
    if @has(other.time) {
      result is some(event) and is_no_further(event.point(), other.point(), @expected)
    }
  }

  split = events.partition_point(event => event.time < @expected)
  late = if events.get(split) is some(after) and after.time <= @latest { after } else { none }
  before = events.get(split - 1) else return late
  if before.time < @earliest { return late }
  if late is some(after) and after.time - @expected < @expected - before.time { return late }

  // Only the winner is worth a second search, for the first event at its time.
  if events.get(split - 2)?.time != before.time { return before }
  events[events[..split - 1].partition_point(event => event.time < before.time)]
}
