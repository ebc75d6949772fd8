// Finds the items that repeat a member, once the series are settled.

import ./rules { Tolerance }
import ./series { Series }
import ./slot { Slot }
import ./specs/series_rules { is_member, share_no_item }
import ./specs/turns { stalls }
import ./timeline { Event, Timeline, is_by_time }

// A further item that's on time for a member's turn, and has just that member's amount.
pub data Duplicate {
  // The item's position in the caller's list.
  index: Size,
  time: Moment,
  // The position in that list of the member that it repeats.
  member_index: Size,
}

// A duplicate for the series at `position`, and how far it is from its turn's expected time.
data Repeat { position: Size, duplicate: Duplicate, distance: Duration }

// Says which `series` may list repeats, by position, and which `items` may be listed, by index. If
// one of those is a member, `owners` has the position of its series, which may not list it.
data Scope { series: List<Bool>, items: List<Bool>, owners: Map<Size, Size> }

spec fn Scope.allows(self, position: Size, index: Size) -> Bool {
  @series.get(position) == true and @items.get(index) == true and @owners.get(index) != position
}

// The item at `index` has the key and the amount of the member at `at`, and is on time for its
// turn.
spec fn repeats<K: Key + Copy>(
  index: Int,
  series: Series<K>,
  at: Int,
  groups: Map<K, List<Size>>,
  times: [Moment],
  amounts: [Int],
  tolerance: Tolerance,
) -> Bool {
  opaque
  groups.get(series.key) is some(group)
    and group.has(index)
    and series.members.get(at) is some(member)
    and amounts.get(index) == amounts.get(member.index)
    and times.get(index) is some(time)
    and series.has_on_time(at, time, tolerance)
}

spec fn Duplicate.belongs_to<K: Key + Copy>(
  self,
  series: Series<K>,
  groups: Map<K, List<Size>>,
  times: [Moment],
  amounts: [Int],
  tolerance: Tolerance,
) -> Bool {
  times.get(@index) == @time and any at, member in series.members {
    member.index == @member_index and repeats(@index, series, at, groups, times, amounts, tolerance)
  }
}

// The same, but by each item's key.
pub spec fn Duplicate.is_true_of<K: Key + Copy>(
  self,
  series: Series<K>,
  keys: [K],
  times: [Moment],
  amounts: [Int],
  tolerance: Tolerance,
) -> Bool {
  keys.get(@index) == series.key
    and times.get(@index) == @time
    and any at, member in series.members {
      member.index == @member_index
        and amounts.get(member.index) == amounts.get(@index)
        and series.has_on_time(at, @time, tolerance)
    }
}

pub proof fn groups_give_keys<K: Key + Copy>(
  list: [Duplicate],
  series: Series<K>,
  keys: [K],
  groups: Map<K, List<Size>>,
  times: [Moment],
  amounts: [Int],
  tolerance: Tolerance,
) {
  require every duplicate in list {
    duplicate.belongs_to(series, groups, times, amounts, tolerance)
  }

  require every key, group in groups {
    every index in group { keys.get(index) == key }
  }

  claim every duplicate in list {
    duplicate.is_true_of(series, keys, times, amounts, tolerance)
  }
}

// No item is listed twice, or is a member as well.
pub spec fn are_listed_once<K>(lists: [List<Duplicate>], found: [Series<K>]) -> Bool {
  list_none_twice(lists) and every list in lists {
    every duplicate in list { not is_member(duplicate.index, found) }
  }
}

pub spec fn list_none_twice(lists: [List<Duplicate>]) -> Bool {
  every i, first in lists {
    every m, a in first {
      every j, second in lists {
        every n, b in second {
          if a.index == b.index { i == j and m == n }
        }
      }
    }
  }
}

// The item at `index` is a member of the series, in which no neighbor has its amount.
spec fn stands_alone<K>(index: Int, series: Series<K>, amounts: [Int]) -> Bool {
  any at, member in series.members {
    member.index == index and is_unlike_neighbors(series, at, amounts)
  }
}

spec fn is_unlike_neighbors<K>(series: Series<K>, at: Int, amounts: [Int]) -> Bool {
  member = series.members.get(at) else return false
  every near, other in series.members {
    if (near - at).abs() == 1 { amounts.get(other.index) != amounts.get(member.index) }
  }
}

// The item stands alone in one of the series, which isn't the one at `position`.
pub spec fn is_alone_elsewhere<K>(
  index: Int,
  position: Int,
  found: [Series<K>],
  amounts: [Int],
) -> Bool {
  opaque
  any other, series in found { other != position and stands_alone(index, series, amounts) }
}

pub spec fn is_listed(index: Int, lists: [List<Duplicate>]) -> Bool {
  opaque
  any list in lists {
    any duplicate in list { duplicate.index == index }
  }
}

spec fn Duplicate.is_before(self, other: Duplicate) -> Bool {
  @time < other.time or (@time == other.time and @index < other.index)
}

pub spec fn are_in_order(list: [Duplicate]) -> Bool {
  every j in 0..list.size {
    every i in 0..j { list[i].is_before(list[j]) }
  }
}

// Returns the duplicates of each series that was `found`, in order of time and then of index.
// `groups` has the indexes of each key's items.
pub fn duplicates_of<K: Key + Copy>(
  found: [Series<K>],
  groups: Map<K, List<Size>>,
  times: [Moment],
  amounts: [Int],
  tolerance: Tolerance,
) -> List<List<Duplicate>> {
  claim if fails {
    any series in found { stalls(series.cadence) }
  }

  claim if succeeds { result.size == found.size and are_listed_once(result, found) }
  claim if succeeds {
    every position, list in result {
      are_in_order(list) and every duplicate in list {
        duplicate.belongs_to(found[position], groups, times, amounts, tolerance)
      }
    }
  }

  claim if succeeds {
    every series in found {
      every at in 0..series.members.size {
        every index in 0..times.size {
          if repeats(index, series, at, groups, times, amounts, tolerance) {
            is_member(index, found) or is_listed(index, result)
          }
        }
      }
    }
  }

  // Callers add up what each series has cost, so members are left out.
  var is_left = List.filled(times.size, true)
  for series in found {
    for member in series.members { is_left[member.index] = false }
  }

  prove every index, left in is_left { left != is_member(index, found) }

  scope = Scope { series: List.filled(found.size, true), items: is_left, owners: Map() }
  repeats_in(scope, found, groups, times, amounts, tolerance)
}

// Does the same for possible duplicates. `has_set_price` goes by the series' positions.
pub fn possible_duplicates_of<K: Key + Copy>(
  found: [Series<K>],
  has_set_price: [Bool],
  groups: Map<K, List<Size>>,
  times: [Moment],
  amounts: [Int],
  tolerance: Tolerance,
) -> List<List<Duplicate>> {
  claim if fails {
    any series in found { stalls(series.cadence) }
  }

  claim if succeeds { result.size == found.size and list_none_twice(result) }
  claim if succeeds {
    every position, list in result {
      are_in_order(list) and every duplicate in list {
        duplicate.belongs_to(found[position], groups, times, amounts, tolerance)
          and has_set_price.get(position) == true
          and is_alone_elsewhere(duplicate.index, position, found, amounts)
      }
    }
  }

  claim if succeeds and share_no_item(found) {
    every position, series in found {
      every at in 0..series.members.size {
        every index in 0..times.size {
          if repeats(index, series, at, groups, times, amounts, tolerance)
              and has_set_price.get(position) == true
              and is_alone_elsewhere(index, position, found, amounts) {
            is_listed(index, result)
          }
        }
      }
    }
  }

  owners = lone_members(found, amounts)
  items = List.filled_by(times.size, index => owners.has(index))
  repeats_in(
    Scope { series: has_set_price, items, owners },
    found,
    groups,
    times,
    amounts,
    tolerance,
  )
}

// Returns the index of each member whose amount no neighbor has, with its series' position.
fn lone_members<K: Key + Copy>(found: [Series<K>], amounts: [Int]) -> Map<Size, Size> {
  claim every index, position in result {
    position < found.size and stands_alone(index, found[position], amounts)
  }

  claim every series in found {
    every at, member in series.members {
      if is_unlike_neighbors(series, at, amounts) { result.has(member.index) }
    }
  }

  var owners = Map<Size, Size>()
  for position, series in found {
    for at, member in series.members {
      (before, after) = (series.members.get(at - 1), series.members.get(at + 1))
      if before is some(other) and amounts[other.index] == amounts[member.index] { continue }
      if after is some(other) and amounts[other.index] == amounts[member.index] { continue }
      owners[member.index] = position
    }
  }

  owners
}

// Lists each item that repeats a member, at the nearest turn of the series that `scope` allows it.
fn repeats_in<K: Key + Copy>(
  scope: Scope,
  found: [Series<K>],
  groups: Map<K, List<Size>>,
  times: [Moment],
  amounts: [Int],
  tolerance: Tolerance,
) -> List<List<Duplicate>> {
  claim if fails {
    any series in found { stalls(series.cadence) }
  }

  claim if succeeds { result.size == found.size and list_none_twice(result) }
  claim if succeeds {
    every position, list in result {
      are_in_order(list) and every duplicate in list {
        scope.allows(position, duplicate.index)
          and duplicate.belongs_to(found[position], groups, times, amounts, tolerance)
      }
    }
  }

  claim if succeeds {
    every position, series in found {
      every at in 0..series.members.size {
        every index in 0..times.size {
          if scope.allows(position, index)
              and repeats(index, series, at, groups, times, amounts, tolerance) {
            is_listed(index, result)
          }
        }
      }
    }
  }

  // No item may be listed twice, so each only keeps one repeat.
  offered = events_by_key(scope, found, groups, times, amounts)
  var nearest = Map<Size, Repeat>()
  for position, series in found {
    invariant are_sound(nearest, scope, found, groups, times, amounts, tolerance)
    invariant every done in 0..position {
      every at in 0..found[done].members.size {
        every index in 0..times.size {
          if scope.allows(done, index)
              and repeats(index, found[done], at, groups, times, amounts, tolerance) {
            nearest.has(index)
          }
        }
      }
    }

    if not scope.series[position] { continue }
    offer_repeats(
      edit nearest,
      position,
      series,
      offered[series.key],
      scope.owners,
      amounts,
      tolerance,
    )
  }

  lists_of(nearest, found.size)
}

// Each repeat is kept under its item's index. That item belongs to its series, which may list it.
spec fn are_sound<K: Key + Copy>(
  nearest: Map<Size, Repeat>,
  scope: Scope,
  found: [Series<K>],
  groups: Map<K, List<Size>>,
  times: [Moment],
  amounts: [Int],
  tolerance: Tolerance,
) -> Bool {
  every index, repeat in nearest {
    repeat.duplicate.index == index
      and scope.allows(repeat.position, index)
      and repeat.position < found.size
      and repeat.duplicate.belongs_to(found[repeat.position], groups, times, amounts, tolerance)
  }
}

// Gives the series at `position` each of the `events` that repeats one of its members, unless it
// owns that event, or the event already has a turn that's as near.
fn offer_repeats<K: Key + Copy>(
  edit nearest: Map<Size, Repeat>,
  position: Size,
  series: Series<K>,
  events: [Event],
  owners: Map<Size, Size>,
  amounts: [Int],
  tolerance: Tolerance,
) {
  proved require is_by_time(events)

  claim if fails { stalls(series.cadence) }
  claim every index, _ in old nearest { nearest.has(index) }
  claim every index, repeat in nearest {
    (old nearest).get(index) == repeat
      or (repeat.position == position
        and repeat.duplicate.index == index
        and owners.get(index) != position
        and any event in events {
          event.index == index
            and event.time == repeat.duplicate.time
            and any at, member in series.members {
              member.index == repeat.duplicate.member_index
                and amounts.get(member.index) == event.amount
                and series.has_on_time(at, event.time, tolerance)
            }
        })
  }

  claim every at, member in series.members {
    every event in events {
      if succeeds
          and owners.get(event.index) != position
          and amounts.get(member.index) == event.amount
          and series.has_on_time(at, event.time, tolerance) {
        nearest.has(event.index)
      }
    }
  }

  for at, member in series.members {
    slot = slot_of(series, at, tolerance)
    for event in slot.within(events) {
      if event.amount != amounts[member.index] or owners.get(event.index) == position { continue }
      distance = (event.time - slot.expected).abs()
      if nearest.get(event.index) is some(rival) and rival.distance <= distance { continue }
      duplicate = Duplicate { index: event.index, time: event.time, member_index: member.index }
      nearest[event.index] = Repeat { position, duplicate, distance }
    }
  }
}

// Sorts the repeats into a list for each of `count` series.
fn lists_of(nearest: Map<Size, Repeat>, count: Size) -> List<List<Duplicate>> {
  proved require every index, repeat in nearest { repeat.duplicate.index == index }

  claim result.size == count
  claim every index, _ in nearest { is_listed(index, result) }
  claim every position, list in result {
    are_in_order(list) and every duplicate in list {
      nearest.get(duplicate.index) is some(repeat)
        and repeat.position == position
        and repeat.duplicate == duplicate
    }
  }

  var lists = List.filled(count, List<Duplicate>())
  sorted = nearest.values().sorted_by(one => (one.duplicate.time, one.duplicate.index))
  prove every repeat in sorted { nearest.get(repeat.duplicate.index) == repeat }
  prove every j in 0..sorted.size {
    every i in 0..j { sorted[i].duplicate.is_before(sorted[j].duplicate) }
  }

  for at, repeat in sorted {
    invariant every done in 0..at { is_listed(sorted[done].duplicate.index, lists) }
    invariant every position, list in lists {
      are_in_order(list) and every duplicate in list {
        any done in 0..at {
          sorted[done].position == position and sorted[done].duplicate == duplicate
        }
      }
    }

    lists[repeat.position].push(repeat.duplicate)
  }

  lists
}

// Returns the items that may be listed, in order of time, for each key whose series may list any.
fn events_by_key<K: Key + Copy>(
  scope: Scope,
  found: [Series<K>],
  groups: Map<K, List<Size>>,
  times: [Moment],
  amounts: [Int],
) -> Map<K, List<Event>> {
  claim every key, events in result {
    groups.get(key) is some(group) and are_offered(events, group, scope, times, amounts)
  }

  var offered = Map<K, List<Event>>()
  for position, series in found {
    invariant every key, events in offered {
      groups.get(key) is some(group) and are_offered(events, group, scope, times, amounts)
    }

    if not scope.series[position] or offered.has(series.key) { continue }
    indexes = groups[series.key].filter(index => scope.items[index])
    offered[series.key] = Timeline.new(indexes, times, amounts).free
  }

  offered
}

// `events` are just those of the items at `indexes` that may be listed.
spec fn are_offered(
  events: [Event],
  indexes: [Size],
  scope: Scope,
  times: [Moment],
  amounts: [Int],
) -> Bool {
  opaque
  is_by_time(events)
    and (every event in events {
      indexes.has(event.index)
        and scope.items.get(event.index) == true
        and times.get(event.index) == event.time
        and amounts.get(event.index) == event.amount
    })
    and every index in indexes {
      scope.items.get(index) != true or any event in events { event.index == index }
    }
}

// Returns the slot that the member at `at` met.
fn slot_of<K>(series: Series<K>, at: Size, tolerance: Tolerance) -> Slot {
  claim if fails { stalls(series.cadence) }
  claim if succeeds {
    every time: Moment { result.has(time) == series.has_on_time(at, time, tolerance) }
  }

  (before, member) = (series.members[max(at - 1, 0)], series.members[at])
  (start, turn) = match series.timing {
    :fixed(through) => (through, member.turn)
    :drifting => (before.time, member.turn - before.turn)
  }

  Slot.at_turn(series.cadence, start, turn, tolerance) else panic("a member met this turn")
}
