// Why what holds of each key's chains holds of the series that report them.

part of finding

// All of `keep_series_rules` but the part on left-over items, which is shown one key at a time.
spec fn keep_rules_so_far<K: Key + Copy>(
  found: [Series<K>],
  given: Given<K>,
  query: Query,
) -> Bool {
  share_no_item(found) and are_best_first(found, given.amounts) and every series in found {
    has_true_members(series, given)
      and fits_best(series, given.amounts, query)
      and has_true_outlook(series, given.amounts, query)
  }
}

// The series says just what the chain does.
spec fn reports<K>(series: Series<K>, chain: Chain, query: Query) -> Bool {
  identical(series.cadence, chain.schedule.cadence)
    and series.timing == chain.schedule.timing
    and chain.run().misses(series.missed)
    and series.next_expected == chain.run().next_due()
    and series.has_ended == not chain.run().can_continue(query.as_of, query.terms)
    and series.members.size == chain.hits.size
    and every at, member in series.members {
      hit = chain.hits[at]
      member.index == hit.event.index
        and member.time == hit.event.time
        and member.expected == hit.expected
        and member.turn == hit.turn
    }
}

// `events` are just the items that have this `key`, and are known by their indexes.
spec fn are_under<K: Key + Copy>(key: K, events: [Event], given: Given<K>) -> Bool {
  (every event in events {
    given.indexes_with(key).has(event.index)
      and given.keys.get(event.index) == key
      and given.point_at(event.index) == event.point()
  })
    and (every index in given.indexes_with(key) {
      any event in events { event.index == index }
    })
    and every a in events {
      every b in events {
        if a.index == b.index { a == b }
      }
    }
}

// Each series reports the chain at its position, which is made of `events`.
spec fn report_each<K: Key + Copy>(
  found: [Series<K>],
  chains: [Chain],
  events: [Event],
  query: Query,
) -> Bool {
  found.size == chains.size and every at, series in found {
    reports(series, chains[at], query) and chains[at].is_series(events, query.cadences, query.terms)
  }
}

proof fn run_is_the_same<K: Key + Copy>(
  series: Series<K>,
  chain: Chain,
  key: K,
  events: [Event],
  given: Given<K>,
  query: Query,
) {
  require reports(series, chain, query), chain.is_among(events), are_under(key, events, given)

  claim identical(run_of(series, given.amounts), chain.run())
}

proof fn reports_keep_rules<K: Key + Copy>(
  found: [Series<K>],
  chains: [Chain],
  key: K,
  events: [Event],
  given: Given<K>,
  query: Query,
) {
  require report_each(found, chains, events, query), are_under(key, events, given)
  require are_apart(chains), are_by_rank(chains), every series in found { series.key == key }
  require every chain in chains { chain.run().misses_fewest(query.cadences, query.terms) }

  claim keep_rules_so_far(found, given, query)

  prove every at, series in found {
    identical(run_of(series, given.amounts), chains[at].run())
  } by {
    run_is_the_same(series, chains[at], key, events, given, query)
  }

  prove every at, series in found { rank_of(series, given.amounts) == chains[at].rank() }
  prove every at, series in found { fits_best(series, given.amounts, query) } by {
    report_fits_best(series, chains[at], events, given.amounts, query)
  }

  reports_share_no_item(found, chains, key, events, given, query)
}

proof fn report_fits_best<K: Key + Copy>(
  series: Series<K>,
  chain: Chain,
  events: [Event],
  amounts: [Int],
  query: Query,
) {
  require reports(series, chain, query), identical(run_of(series, amounts), chain.run())
  require chain.is_series(events, query.cadences, query.terms)
  require chain.run().misses_fewest(query.cadences, query.terms)

  claim fits_best(series, amounts, query)
}

proof fn reports_share_no_item<K: Key + Copy>(
  found: [Series<K>],
  chains: [Chain],
  key: K,
  events: [Event],
  given: Given<K>,
  query: Query,
) {
  require report_each(found, chains, events, query),
    are_under(key, events, given),
    are_apart(chains)

  claim share_no_item(found)

  // A chain's hits are at different times, so they have different indexes.
  prove every at, series in found {
    every n, b in series.members {
      every m in 0..n { series.members[m].index != b.index }
    }
  } by {
    hits_are_in_order(chains[at], query.terms)
  }
}

proof fn reports_leave_nothing<K: Key + Copy>(
  found: [Series<K>],
  chains: [Chain],
  key: K,
  events: [Event],
  given: Given<K>,
  query: Query,
) {
  spec by_chains = points_of(left_over(events, chains))

  require report_each(found, chains, events, query), are_under(key, events, given)
  require has_no_series(by_chains, query.cadences, query.terms)
  require every chain in chains { chain.run().has_no_room_for(by_chains, query.terms) }

  claim leaves_nothing(found, key, given, query)

  left = given.points_left(given.indexes_with(key), found)
  prove every event in events { is_held(event, chains) == is_member(event.index, found) }
  same_items_are_left(found, chains, events, given.indexes_with(key), given)
  same_points_have_no_series(by_chains, left, query.cadences, query.terms)

  // A series has no more room for those points than its chain had.
  prove every at, series in found {
    run_of(series, given.amounts).has_no_room_for(left, query.terms)
  } by {
    run_is_the_same(series, chains[at], key, events, given, query)
    same_points_leave_no_room(chains[at].run(), by_chains, left, query.terms)
  }
}

proof fn same_items_are_left<K: Key + Copy>(
  found: [Series<K>],
  chains: [Chain],
  events: [Event],
  indexes: [Int],
  given: Given<K>,
) {
  require every event in events {
    indexes.has(event.index)
      and given.point_at(event.index) == event.point()
      and is_held(event, chains) == is_member(event.index, found)
  }

  require every index in indexes {
    any event in events { event.index == index }
  }

  spec left = given.points_left(indexes, found)
  claim every point in left { points_of(left_over(events, chains)).has(point) }
  claim every point in points_of(left_over(events, chains)) { left.has(point) }

  // Each item that's left is that of an event that's left over.
  prove every index in indexes {
    is_member(index, found)
      or left_over(events, chains).any(event => given.point_at(index) == event.point())
  }

  // And each event that's left over is an item that's left.
  prove every event in left_over(events, chains) { left.has(event.point()) } by {
    unheld_item_is_left(event.index, event.point(), indexes, given, found)
  }
}

proof fn unheld_item_is_left<K: Key + Copy>(
  index: Int,
  point: Point,
  indexes: [Int],
  given: Given<K>,
  found: [Series<K>],
) {
  require indexes.has(index), not is_member(index, found), given.point_at(index) == point

  claim given.points_left(indexes, found).has(point)
}

// The series of a further `key` have no bearing on those that were `found` under the others.
proof fn keys_are_separate<K: Key + Copy>(
  found: [Series<K>],
  added: [Series<K>],
  key: K,
  given: Given<K>,
  query: Query,
) {
  require keep_rules_so_far(found, given, query), every series in found { series.key != key }
  require keep_rules_so_far(added, given, query), every series in added { series.key == key }
  require leaves_nothing(added, key, given, query)

  claim keep_rules_so_far(found + added, given, query)
  claim every other: K {
    if other == key or leaves_nothing(found, other, given, query) {
      leaves_nothing(found + added, other, given, query)
    }
  } by {
    others_leave_same_points(given.indexes_with(other), given, found, added)
  }
}

// Only the series that hold some of `indexes` bear on which are left.
proof fn others_leave_same_points<K: Key + Copy>(
  indexes: [Int],
  given: Given<K>,
  first: [Series<K>],
  second: [Series<K>],
) {
  decreases indexes.size

  claim if not indexes.any(index => is_member(index, second)) {
    given.points_left(indexes, first + second) == given.points_left(indexes, first)
  }

  claim if not indexes.any(index => is_member(index, first)) {
    given.points_left(indexes, first + second) == given.points_left(indexes, second)
  }

  if indexes.last() is some(last) {
    others_leave_same_points(indexes[..indexes.size - 1], given, first, second)
  }
}
