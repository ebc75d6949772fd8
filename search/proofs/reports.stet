// Why what holds of a key's chains holds of the series that report them.

part of series

// Each series reports the chain at its position, whose events are known by their indexes.
spec fn report_each<K: Key + Copy>(found: [Series<K>], chains: [Chain], events: [Event]) -> Bool {
  found.size == chains.size
    and (every at, series in found { series.reports(chains[at]) and chains[at].is_among(events) })
    and every a in events {
      every b in events {
        if a.index == b.index { a == b }
      }
    }
}

proof fn ranks_are_as_reported<K: Key + Copy>(
  found: [Series<K>],
  chains: [Chain],
  amounts: [Int],
  as_of: Moment,
  rules: Rules,
) {
  require found.size == chains.size, are_by_rank(chains)
  require every at, series in found {
    series.reports(chains[at])
      and identical(run_of(series, amounts), chains[at].run())
      and series.has_true_outlook(as_of, rules)
  }

  claim are_best_first(found, amounts)

  prove every at, series in found { rank_of(series, amounts) == chains[at].rank() }
}

proof fn report_is_right<K: Key + Copy>(
  series: Series<K>,
  chain: Chain,
  amounts: [Int],
  cadences: [Cadence],
  rules: Rules,
  max_change: Percent,
  as_of: Moment,
) {
  spec terms = terms_of(rules, max_change)

  require identical(run_of(series, amounts), chain.run())
  require chain.is_sound(terms), chain.run().misses_fewest(cadences, terms)
  require series.follows(cadences, rules), series.has_true_outlook(as_of, rules)

  claim is_right(series, amounts, cadences, rules, max_change, as_of)
}

proof fn reports_share_no_item<K: Key + Copy>(
  found: [Series<K>],
  chains: [Chain],
  events: [Event],
  terms: Terms,
) {
  require report_each(found, chains, events), are_apart(chains)
  require every chain in chains { chain.is_sound(terms) }

  claim share_no_item(found)
}

proof fn same_items_are_left<K: Key + Copy>(
  found: [Series<K>],
  chains: [Chain],
  events: [Event],
  indexes: [Size],
  times: [Moment],
  amounts: [Int],
) {
  require report_each(found, chains, events)
  require every event in events {
    indexes.has(event.index) and point_at(event.index, times, amounts) == event.point()
  }

  require every index in indexes {
    any event in events { event.index == index }
  }

  spec left = points_left(indexes, times, amounts, found)
  claim every point in left { points_of(left_over(events, chains)).has(point) }
  claim every point in points_of(left_over(events, chains)) { left.has(point) }

  prove every event in events { is_held(event, chains) == is_member(event.index, found) }

  // So each item that's left is that of an event that's left over.
  prove every index in indexes {
    is_member(index, found)
      or left_over(events, chains).any(event => point_at(index, times, amounts) == event.point())
  }
}

// `by_chains` and `left` are the same points.
proof fn reports_leave_nothing<K: Key + Copy>(
  found: [Series<K>],
  chains: [Chain],
  key: K,
  by_chains: [Point],
  left: [Point],
  amounts: [Int],
  cadences: [Cadence],
  terms: Terms,
) {
  require every point in left { by_chains.has(point) }
  require every point in by_chains { left.has(point) }
  require found.size == chains.size, has_no_series(by_chains, cadences, terms)
  require every at, series in found {
    identical(run_of(series, amounts), chains[at].run())
      and chains[at].run().has_no_room_for(by_chains, terms)
  }

  claim leaves_nothing(found, key, left, amounts, cadences, terms)

  same_points_have_no_series(by_chains, left, cadences, terms)

  // A series has no more room for those points than its chain had.
  prove every at, series in found { run_of(series, amounts).has_no_room_for(left, terms) } by {
    same_points_leave_no_room(chains[at].run(), by_chains, left, terms)
  }
}
