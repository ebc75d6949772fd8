// Finds the items that repeat a member, once the series are settled.

import ./rules { Tolerance }
import ./series { Series, is_member }
import ./slot { Slot }
import ./timeline { Event, Timeline, is_by_time }
import ./turns { stalls }

// A further item that's on time for a member's turn, and has just that member's amount.
pub data Duplicate {
  // The item's position in the caller's list.
  index: Size,
  time: Moment,
  // The position in that list of the member that it repeats.
  member_index: Size,
}

// A duplicate for the series at `position`, and how far it is from its turn's expected time.
data Repeat { position: Size, duplicate: Duplicate, distance: Duration }

// The item at `index` has the key and the amount of the member at `at`, and is on time for its
// turn.
spec fn repeats<K: Key + Copy>(
  index: Int,
  series: Series<K>,
  at: Int,
  groups: Map<K, List<Size>>,
  times: [Moment],
  amounts: [Int],
  tolerance: Tolerance,
) -> Bool {
  opaque
  groups.get(series.key) is some(group)
    and group.has(index)
    and series.members.get(at) is some(member)
    and amounts.get(index) == amounts.get(member.index)
    and times.get(index) is some(time)
    and series.has_on_time(at, time, tolerance)
}

spec fn Duplicate.belongs_to<K: Key + Copy>(
  self,
  series: Series<K>,
  groups: Map<K, List<Size>>,
  times: [Moment],
  amounts: [Int],
  tolerance: Tolerance,
) -> Bool {
  times.get(@index) == @time and any at, member in series.members {
    member.index == @member_index and repeats(@index, series, at, groups, times, amounts, tolerance)
  }
}

// No item is listed twice, or is a member as well.
pub spec fn are_listed_once<K>(lists: [List<Duplicate>], found: [Series<K>]) -> Bool {
  list_none_twice(lists) and every list in lists {
    every duplicate in list { not is_member(duplicate.index, found) }
  }
}

pub spec fn list_none_twice(lists: [List<Duplicate>]) -> Bool {
  every i, first in lists {
    every m, a in first {
      every j, second in lists {
        every n, b in second {
          if a.index == b.index { i == j and m == n }
        }
      }
    }
  }
}

// The item at `index` is a member of the series, in which no neighbor has its amount.
spec fn stands_alone<K>(index: Int, series: Series<K>, amounts: [Int]) -> Bool {
  any at, member in series.members {
    member.index == index and every near, other in series.members {
      if (near - at).abs() == 1 { amounts.get(other.index) != amounts.get(index) }
    }
  }
}

// The item stands alone in one of the series, which isn't the one at `position`.
pub spec fn is_alone_elsewhere<K>(
  index: Int,
  position: Int,
  found: [Series<K>],
  amounts: [Int],
) -> Bool {
  opaque
  any other, series in found { other != position and stands_alone(index, series, amounts) }
}

pub spec fn is_listed(index: Int, lists: [List<Duplicate>]) -> Bool {
  opaque
  any list in lists {
    any duplicate in list { duplicate.index == index }
  }
}

spec fn Duplicate.is_before(self, other: Duplicate) -> Bool {
  @time < other.time or (@time == other.time and @index < other.index)
}

pub spec fn are_in_order(list: [Duplicate]) -> Bool {
  every j in 0..list.size {
    every i in 0..j { list[i].is_before(list[j]) }
  }
}

// Returns the duplicates of each series that was `found`, in order of time and then of index.
// `groups` has the indexes of each key's items.
pub fn duplicates_of<K: Key + Copy>(
  found: [Series<K>],
  groups: Map<K, List<Size>>,
  times: [Moment],
  amounts: [Int],
  tolerance: Tolerance,
) -> List<List<Duplicate>> {
  claim if fails {
    any series in found { stalls(series.cadence) }
  }

  claim if succeeds { result.size == found.size and are_listed_once(result, found) }
  claim if succeeds {
    every position, list in result {
      are_in_order(list) and every duplicate in list {
        duplicate.belongs_to(found[position], groups, times, amounts, tolerance)
      }
    }
  }

  claim if succeeds {
    every series in found {
      every at in 0..series.members.size {
        every index in 0..times.size {
          if repeats(index, series, at, groups, times, amounts, tolerance) {
            is_member(index, found) or is_listed(index, result)
          }
        }
      }
    }
  }

  // Callers add up what each series has cost, so no item may be listed twice. That's why members
  // are left out, and why each item only keeps one repeat.
  left = left_by_key(found, groups, times, amounts)
  var nearest = Map<Size, Repeat>()
  for position, series in found {
    invariant are_sound(nearest, found, groups, times, amounts, tolerance)
    invariant every done in 0..position {
      every at in 0..found[done].members.size {
        every index in 0..times.size {
          if repeats(index, found[done], at, groups, times, amounts, tolerance) {
            is_member(index, found) or nearest.has(index)
          }
        }
      }
    }

    offer_repeats(edit nearest, position, series, left[series.key], amounts, tolerance)
  }

  lists_of(nearest, found.size)
}

// Each repeat is kept under its item's index. That item is no member, and belongs to its series.
spec fn are_sound<K: Key + Copy>(
  nearest: Map<Size, Repeat>,
  found: [Series<K>],
  groups: Map<K, List<Size>>,
  times: [Moment],
  amounts: [Int],
  tolerance: Tolerance,
) -> Bool {
  every index, repeat in nearest {
    repeat.duplicate.index == index
      and not is_member(index, found)
      and repeat.position < found.size
      and repeat.duplicate.belongs_to(found[repeat.position], groups, times, amounts, tolerance)
  }
}

// Gives the series at `position` each of the `events` that repeats one of its members, unless that
// event already has a turn that's as near.
fn offer_repeats<K: Key + Copy>(
  edit nearest: Map<Size, Repeat>,
  position: Size,
  series: Series<K>,
  events: [Event],
  amounts: [Int],
  tolerance: Tolerance,
) {
  proved require is_by_time(events)

  claim if fails { stalls(series.cadence) }
  claim every index, _ in old nearest { nearest.has(index) }
  claim every index, repeat in nearest {
    (old nearest).get(index) == repeat
      or (repeat.position == position and repeat.duplicate.index == index and any event in events {
        event.index == index
          and event.time == repeat.duplicate.time
          and any at, member in series.members {
            member.index == repeat.duplicate.member_index
              and amounts.get(member.index) == event.amount
              and series.has_on_time(at, event.time, tolerance)
          }
      })
  }

  claim every at, member in series.members {
    every event in events {
      if succeeds
          and amounts.get(member.index) == event.amount
          and series.has_on_time(at, event.time, tolerance) {
        nearest.has(event.index)
      }
    }
  }

  for at, member in series.members {
    slot = slot_of(series, at, tolerance)
    for event in slot.within(events) {
      if event.amount != amounts[member.index] { continue }
      distance = (event.time - slot.expected).abs()
      if nearest.get(event.index) is some(rival) and rival.distance <= distance { continue }
      duplicate = Duplicate { index: event.index, time: event.time, member_index: member.index }
      nearest[event.index] = Repeat { position, duplicate, distance }
    }
  }
}

// Sorts the repeats into a list for each of `count` series.
fn lists_of(nearest: Map<Size, Repeat>, count: Size) -> List<List<Duplicate>> {
  proved require every index, repeat in nearest { repeat.duplicate.index == index }

  claim result.size == count
  claim every index, _ in nearest { is_listed(index, result) }
  claim every position, list in result {
    are_in_order(list) and every duplicate in list {
      nearest.get(duplicate.index) is some(repeat)
        and repeat.position == position
        and repeat.duplicate == duplicate
    }
  }

  var lists = List.filled(count, List<Duplicate>())
  sorted = nearest.values().sorted_by(one => (one.duplicate.time, one.duplicate.index))
  prove every repeat in sorted { nearest.get(repeat.duplicate.index) == repeat }
  prove every j in 0..sorted.size {
    every i in 0..j { sorted[i].duplicate.is_before(sorted[j].duplicate) }
  }

  for at, repeat in sorted {
    invariant every done in 0..at { is_listed(sorted[done].duplicate.index, lists) }
    invariant every position, list in lists {
      are_in_order(list) and every duplicate in list {
        any done in 0..at {
          sorted[done].position == position and sorted[done].duplicate == duplicate
        }
      }
    }

    lists[repeat.position].push(repeat.duplicate)
  }

  lists
}

// Returns the items that are members of no series, in order of time, for each key that has a
// series.
fn left_by_key<K: Key + Copy>(
  found: [Series<K>],
  groups: Map<K, List<Size>>,
  times: [Moment],
  amounts: [Int],
) -> Map<K, List<Event>> {
  claim every key, events in result {
    groups.get(key) is some(group) and are_left(events, group, found, times, amounts)
  }

  var is_taken = List.filled(times.size, false)
  for series in found {
    for member in series.members { is_taken[member.index] = true }
  }

  prove every index, taken in is_taken { taken == is_member(index, found) }

  var left = Map<K, List<Event>>()
  for key, group in groups {
    invariant every done, events in left {
      groups.get(done) is some(indexes) and are_left(events, indexes, found, times, amounts)
    }

    free = group.filter(index => not is_taken[index])
    if free.size < group.size { left[key] = Timeline.new(free, times, amounts).free }
  }

  left
}

// `events` are just those of the items at `indexes` that are members of no series.
spec fn are_left<K>(
  events: [Event],
  indexes: [Size],
  found: [Series<K>],
  times: [Moment],
  amounts: [Int],
) -> Bool {
  opaque
  is_by_time(events)
    and (every event in events {
      indexes.has(event.index)
        and not is_member(event.index, found)
        and times.get(event.index) == event.time
        and amounts.get(event.index) == event.amount
    })
    and every index in indexes {
      is_member(index, found) or any event in events { event.index == index }
    }
}

// Returns the slot that the member at `at` met.
fn slot_of<K>(series: Series<K>, at: Size, tolerance: Tolerance) -> Slot {
  claim if fails { stalls(series.cadence) }
  claim if succeeds {
    every time: Moment { result.has(time) == series.has_on_time(at, time, tolerance) }
  }

  (before, member) = (series.members[max(at - 1, 0)], series.members[at])
  (start, turn) = match series.timing {
    :fixed(through) => (through, member.turn)
    :drifting => (before.time, member.turn - before.turn)
  }

  Slot.at_turn(series.cadence, start, turn, tolerance) else panic("a member met this turn")
}
