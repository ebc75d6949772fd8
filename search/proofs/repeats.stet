// Why the repeats that are kept are just those that the rules call for.

part of duplicates

spec fn series_in<K>(found: [PricedSeries<K>]) -> [Series<K>] { found.map(priced => priced.series) }

// Each item's place is the one that it has in the series that were `found`.
spec fn are_true_places<K>(places: [Place], found: [Series<K>], amounts: [Int]) -> Bool {
  places.size == amounts.size
    and has_only_members(places, found)
    and every position, series in found { has_members_of(places, position, series, amounts) }
}

spec fn has_only_members<K>(places: [Place], found: [Series<K>]) -> Bool {
  every index, place in places { place is :left_over or is_member(index, found) }
}

spec fn has_members_of<K>(
  places: [Place],
  position: Int,
  series: Series<K>,
  amounts: [Int],
) -> Bool {
  every at in 0..series.members.size { has_member(places, position, series, at, amounts) }
}

spec fn has_member<K>(
  places: [Place],
  position: Int,
  series: Series<K>,
  at: Int,
  amounts: [Int],
) -> Bool {
  member = series.members.get(at) else return false
  place = places.get(member.index) else return false
  match place {
    :left_over => false
    :alone_in(holder) => holder == position and is_unlike_neighbors(series, at, amounts)
    :beside_equal => not is_unlike_neighbors(series, at, amounts)
  }
}

// The tests that the search makes of a series and of an item's place agree with `may_list`.
spec fn follow_rule<K>(
  kind: Kind,
  found: [PricedSeries<K>],
  places: [Place],
  amounts: [Int],
) -> Bool {
  places.size == amounts.size and every position, priced in found {
    every index, place in places {
      may_list(kind, position, index, series_in(found), amounts)
        == (kind.applies_to(priced) and kind.comes_from(place) and place != :alone_in(position))
    }
  }
}

proof fn places_decide<K: Key + Copy>(
  kind: Kind,
  found: [PricedSeries<K>],
  places: [Place],
  amounts: [Int],
) {
  require are_true_places(places, series_in(found), amounts)
  require every priced in found { has_true_prices(priced, amounts) }

  claim follow_rule(kind, found, places, amounts)

  all = series_in(found)
  prove every index, place in places {
    if place is :alone_in(position) {
      position < all.size and stands_alone(index, all[position], amounts)
    }
  }
}

// `events` are just those of the items at `indexes` that this `kind` can come from.
spec fn are_offered<K: Key + Copy>(
  events: [Event],
  indexes: [Size],
  kind: Kind,
  places: [Place],
  given: Given<K>,
) -> Bool {
  opaque
  is_by_time(events)
    and (every event in events {
      indexes.has(event.index)
        and places.get(event.index) is some(place)
        and kind.comes_from(place)
        and given.times.get(event.index) == event.time
        and given.amounts.get(event.index) == event.amount
    })
    and every index in indexes {
      if places.get(index) is some(place) and kind.comes_from(place) {
        any event in events { event.index == index }
      }
    }
}

// Each repeat is kept under its item's index, and is true of a series that may list it.
spec fn are_sound<K: Key + Copy>(
  nearest: Map<Size, Repeat>,
  kind: Kind,
  found: [Series<K>],
  given: Given<K>,
  tolerance: Tolerance,
) -> Bool {
  every index, repeat in nearest {
    repeat.duplicate.index == index
      and repeat.position < found.size
      and may_list(kind, repeat.position, index, found, given.amounts)
      and is_true_of(repeat.duplicate, found[repeat.position], given, tolerance)
  }
}

// The event has the amount of the member at `at`, and is on time for its turn.
spec fn is_repeat_of<K>(
  event: Event,
  priced: PricedSeries<K>,
  at: Int,
  tolerance: Tolerance,
) -> Bool {
  priced.amounts.get(at) == event.amount and is_on_turn_of(event.time, priced.series, at, tolerance)
}

// The duplicate stands for one of the `events`, which repeats the member that it names.
spec fn is_offered_repeat<K>(
  duplicate: Duplicate,
  priced: PricedSeries<K>,
  events: [Event],
  tolerance: Tolerance,
) -> Bool {
  any event in events {
    event.index == duplicate.index
      and event.time == duplicate.time
      and any at, member in priced.series.members {
        member.index == duplicate.member_index
          and is_repeat_of(event, priced, at, tolerance)
          and -tolerance <= event.time - member.expected <= tolerance
      }
  }
}
