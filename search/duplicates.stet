// Finds the items that repeat a member, once the series are settled.

import ./rules { Tolerance }
import ./series { Series }
import ./slot { Slot }
import ./timeline { Event, Timeline }

// A further item that's on time for a member's turn, and has just that member's amount.
pub data Duplicate {
  // The item's position in the caller's list.
  index: Size,
  time: Moment,
  // The position in that list of the member that it repeats.
  member_index: Size,
}

// A duplicate for the series at `position`, and how far it is from its turn's expected time.
data Repeat { position: Size, duplicate: Duplicate, distance: Duration }

// Returns the duplicates of each series that was `found`, in order of time and then of index.
// `groups` has the indexes of each key's items.
pub fn duplicates_of<K: Key + Copy>(
  found: [Series<K>],
  groups: Map<K, List<Size>>,
  times: [Moment],
  amounts: [Int],
  tolerance: Tolerance,
) -> List<List<Duplicate>> {
  // Callers add up what each series has cost, so no item may be listed twice. That's why members
  // are left out, and why each item only keeps one repeat.
  left = left_by_key(found, groups, times, amounts)
  var nearest = Map<Size, Repeat>()
  for position, series in found {
    events = left[series.key]
    for at, member in series.members {
      slot = slot_of(series, at, tolerance)
      for event in slot.within(events) {
        if event.amount != amounts[member.index] { continue }
        distance = (event.time - slot.expected).abs()
        if nearest.get(event.index) is some(rival) and rival.distance <= distance { continue }
        duplicate = Duplicate { index: event.index, time: event.time, member_index: member.index }
        nearest[event.index] = Repeat { position, duplicate, distance }
      }
    }
  }

  var lists = List.filled(found.size, List<Duplicate>())
  for repeat in nearest.values().sorted_by(one => (one.duplicate.time, one.duplicate.index)) {
    lists[repeat.position].push(repeat.duplicate)
  }

  lists
}

// Returns the items that are members of no series, in order of time, for each key that has a
// series.
fn left_by_key<K: Key + Copy>(
  found: [Series<K>],
  groups: Map<K, List<Size>>,
  times: [Moment],
  amounts: [Int],
) -> Map<K, List<Event>> {
  var is_taken = List.filled(times.size, false)
  for series in found {
    for member in series.members { is_taken[member.index] = true }
  }

  var left = Map<K, List<Event>>()
  for key, group in groups {
    free = group.filter(index => not is_taken[index])
    if free.size < group.size { left[key] = Timeline.new(free, times, amounts).free }
  }

  left
}

// Returns the slot that the member at `at` met.
fn slot_of<K>(series: Series<K>, at: Size, tolerance: Tolerance) -> Slot {
  (before, member) = (series.members[max(at - 1, 0)], series.members[at])
  (start, turn) = match series.timing {
    :fixed(through) => (through, member.turn)
    :drifting => (before.time, member.turn - before.turn)
  }

  Slot.at_turn(series.cadence, start, turn, tolerance) else panic("a member met this turn")
}
