// Lists the items that repeat a member, once the series are settled. The rules that it follows are
// stated in specs/duplicate_rules.stet.

part proofs/repeats

import ./items { Items }
import ./rules { Tolerance }
import ./series { Duplicate, PricedSeries, Series }
import ./slot { Slot }
import ./specs/duplicate_rules {
  are_in_order, is_before, is_listed, is_on_turn_of, is_true_of, is_unlike_neighbors,
  keep_duplicate_rules, list_all_repeats, may_list, repeats, stands_alone,
}
import ./specs/price_rules { has_true_prices }
import ./specs/series_rules { Given, is_member, is_on_time, share_no_item }
import ./specs/turns { stalls }
import ./timeline { Event, Timeline, is_by_time }

// The two kinds of repeat that a series lists.
pub type Kind = duplicate | possible_duplicate

// Where an item ended up. A member is alone if no neighbor has its amount, and then this has the
// position of its series.
type Place = left_over | alone_in(Size) | beside_equal

// A duplicate for the series at `position`, and how far it is from its turn's expected time.
data Repeat { position: Size, duplicate: Duplicate, distance: Duration }

fn Kind.applies_to<K>(self, priced: PricedSeries<K>) -> Bool {
  self == :duplicate or priced.has_set_price
}

fn Kind.comes_from(self, place: Place) -> Bool {
  match self {
    :duplicate => place is :left_over
    :possible_duplicate => place is :alone_in(_)
  }
}

// Fills in each series' duplicates and possible duplicates.
internal fn add_duplicates<K: Key + Copy>(
  edit found: [PricedSeries<K>],
  items: Items<K>,
  tolerance: Tolerance,
) {
  proved require share_no_item(series_in(found))
  proved require every priced in found {
    has_true_prices(priced, items.amounts) and is_on_time(priced.series, tolerance)
  }

  claim if fails {
    any priced in old found { stalls(priced.series.cadence) }
  }

  claim if succeeds { keep_duplicate_rules(found, items.given, tolerance) }

  // Nothing else changes.
  claim every at, priced in found {
    identical(priced, PricedSeries {
      ..(old found)[at],
      duplicates: priced.duplicates,
      possible_duplicates: priced.possible_duplicates,
    })
  }

  places = places_of(found, items.amounts)
  duplicates = repeats_of(:duplicate, found, places, items, tolerance)
  possible = repeats_of(:possible_duplicate, found, places, items, tolerance)
  for at, edit priced in found {
    priced.duplicates = duplicates[at]
    priced.possible_duplicates = possible[at]
  }
}

// Returns the place of each item, by its index.
fn places_of<K: Key + Copy>(found: [PricedSeries<K>], amounts: [Int]) -> List<Place> {
  spec all = series_in(found)

  proved require share_no_item(all)

  claim are_true_places(result, all, amounts)

  var places = List.filled(amounts.size, Place.left_over)
  for position, priced in found {
    invariant has_only_members(places, all)

    for at, member in priced.series.members {
      invariant every done in 0..position { has_members_of(places, done, all[done], amounts) }
      invariant every done in 0..at { has_member(places, position, priced.series, done, amounts) }

      is_alone = has_no_equal_neighbor(priced.series, at, amounts)
      places[member.index] = if is_alone { :alone_in(position) } else { :beside_equal }
    }
  }

  places
}

fn has_no_equal_neighbor<K>(series: Series<K>, at: Size, amounts: [Int]) -> Bool {
  claim result == is_unlike_neighbors(series, at, amounts)

  amount = amounts[series.members[at].index]
  if series.members.get(at - 1) is some(before) and amounts[before.index] == amount { return false }
  not (series.members.get(at + 1) is some(after) and amounts[after.index] == amount)
}

// Returns each series' repeats of one kind. An item goes to the nearest turn that may list it.
fn repeats_of<K: Key + Copy>(
  kind: Kind,
  found: [PricedSeries<K>],
  places: [Place],
  items: Items<K>,
  tolerance: Tolerance,
) -> List<List<Duplicate>> {
  spec all = series_in(found)
  spec given = items.given

  proved require are_true_places(places, all, items.amounts)
  proved require every priced in found {
    has_true_prices(priced, items.amounts) and is_on_time(priced.series, tolerance)
  }

  claim if fails {
    any priced in found { stalls(priced.series.cadence) }
  }

  claim if succeeds { list_all_repeats(result, kind, all, given, tolerance) }
  claim if succeeds {
    every at, list in result { list.is_empty() or kind.applies_to(found[at]) }
  }

  proof places_decide(kind, found, places, items.amounts)

  // No item may be listed twice, so each only keeps one repeat.
  offered = events_by_key(kind, found, places, items)
  var nearest = Map<Size, Repeat>()
  for position, priced in found {
    invariant are_sound(nearest, kind, all, given, tolerance)
    invariant every _, repeat in nearest { kind.applies_to(found[repeat.position]) }
    invariant every done in 0..position {
      every at in 0..all[done].members.size {
        every index in 0..given.keys.size {
          if repeats(index, all[done], at, given, tolerance)
              and may_list(kind, done, index, all, given.amounts) {
            nearest.has(index)
          }
        }
      }
    }

    if not kind.applies_to(priced) { continue }
    offer_repeats(edit nearest, position, priced, offered[priced.series.key], places, tolerance)
  }

  lists_of(nearest, found.size)
}

// Returns the items that this `kind` can come from, in order of time, for each key that needs them.
fn events_by_key<K: Key + Copy>(
  kind: Kind,
  found: [PricedSeries<K>],
  places: [Place],
  items: Items<K>,
) -> Map<K, List<Event>> {
  claim every key, events in result {
    items.groups.get(key) is some(group) and are_offered(events, group, kind, places, items.given)
  }

  var offered = Map<K, List<Event>>()
  for priced in found {
    invariant every key, events in offered {
      items.groups.get(key) is some(group) and are_offered(events, group, kind, places, items.given)
    }

    if not kind.applies_to(priced) or offered.has(priced.series.key) { continue }
    indexes = items.groups[priced.series.key].filter(index => kind.comes_from(places[index]))
    offered[priced.series.key] = Timeline.new(indexes, items.times, items.amounts).free
  }

  offered
}

// Gives the series at `position` each of the `events` that repeats one of its members, unless that
// event is its own, or already has a turn that's as near.
fn offer_repeats<K: Key + Copy>(
  edit nearest: Map<Size, Repeat>,
  position: Size,
  priced: PricedSeries<K>,
  events: [Event],
  places: [Place],
  tolerance: Tolerance,
) {
  proved require is_by_time(events) and is_on_time(priced.series, tolerance)

  claim if fails { stalls(priced.series.cadence) }
  claim every index, _ in old nearest { nearest.has(index) }
  claim every index, repeat in nearest {
    (old nearest).get(index) == repeat
      or (repeat.position == position
        and repeat.duplicate.index == index
        and places.get(index) != some(:alone_in(position))
        and is_offered_repeat(repeat.duplicate, priced, events, tolerance))
  }

  claim every at in 0..priced.series.members.size {
    every event in events {
      if succeeds
          and places.get(event.index) != some(:alone_in(position))
          and is_repeat_of(event, priced, at, tolerance) {
        nearest.has(event.index)
      }
    }
  }

  for at, member in priced.series.members {
    slot = slot_of(priced.series, at, tolerance)
    for event in slot.within(events) {
      if event.amount != priced.amounts[at] or places[event.index] == :alone_in(position) {
        continue
      }

      distance = (event.time - slot.expected).abs()
      if nearest.get(event.index) is some(rival) and rival.distance <= distance { continue }
      duplicate = Duplicate { index: event.index, time: event.time, member_index: member.index }
      nearest[event.index] = Repeat { position, duplicate, distance }
    }
  }
}

// Returns the slot that the member at `at` met.
fn slot_of<K>(series: Series<K>, at: Size, tolerance: Tolerance) -> Slot {
  proved require is_on_time(series, tolerance)

  claim if fails { stalls(series.cadence) }
  claim if succeeds {
    result.expected == series.members[at].expected and result.is_within(tolerance)
  }

  claim if succeeds {
    every time: Moment {
      result.has(time) == is_on_turn_of(time, series, at, tolerance)
    }
  }

  (before, member) = (series.members[max(at - 1, 0)], series.members[at])
  (start, turn) = match series.timing {
    :fixed(through) => (through, member.turn)
    :drifting => (before.time, member.turn - before.turn)
  }

  Slot.at_turn(series.cadence, start, turn, tolerance) else panic("a member met this turn")
}

// Sorts the repeats into a list for each of `count` series.
fn lists_of(nearest: Map<Size, Repeat>, count: Size) -> List<List<Duplicate>> {
  proved require every index, repeat in nearest { repeat.duplicate.index == index }

  claim result.size == count
  claim every index, _ in nearest { is_listed(index, result) }
  claim every position, list in result {
    are_in_order(list) and every duplicate in list {
      nearest.get(duplicate.index) is some(repeat)
        and repeat.position == position
        and repeat.duplicate == duplicate
    }
  }

  var lists = List.filled(count, List<Duplicate>())
  sorted = nearest.values().sorted_by(one => (one.duplicate.time, one.duplicate.index))
  prove every repeat in sorted { nearest.get(repeat.duplicate.index) == repeat }
  prove every j in 0..sorted.size {
    every i in 0..j { is_before(sorted[i].duplicate, sorted[j].duplicate) }
  }

  for at, repeat in sorted {
    invariant every position, list in lists {
      are_in_order(list) and every duplicate in list {
        any done in 0..at {
          sorted[done].position == position and sorted[done].duplicate == duplicate
        }
      }
    }

    lists[repeat.position].push(repeat.duplicate)
  }

  lists
}
