// Finds the series of each key, and reports its chains as callers see them.

part proofs/reports

import ./chain { Chain, are_apart, are_by_rank, hits_are_in_order, is_held }
import ./items { Items }
import ./proofs/growth { same_points_have_no_series, same_points_leave_no_room }
import ./rules { Query }
import ./selection { left_over, select_chains }
import ./series { Member, Series }
import ./specs/run { has_no_series }
import ./specs/series_rules {
  Given, are_best_first, fits_best, has_true_members, has_true_outlook, is_member,
  keep_series_rules, leaves_nothing, rank_of, run_of, share_no_item,
}
import ./specs/turns { Point, any_stalls }
import ./timeline { Event, Timeline, points_of }

// Returns the series of each key in turn.
pub fn find_series<K: Key + Copy>(items: Items<K>, query: Query) -> List<Series<K>> {
  spec given = items.given

  claim if fails { any_stalls(query.cadences) }
  claim if succeeds { keep_series_rules(result, given, query) }

  var found = List<Series<K>>()
  for key, indexes in items.groups {
    invariant keep_rules_so_far(found, given, query)
    invariant every series in found { not _rest.has(series.key) }
    invariant every done, _ in items.groups {
      _rest.has(done) or leaves_nothing(found, done, given, query)
    }

    added = series_under(key, indexes, items, query)
    proof keys_are_separate(found, added, key, given, query)
    found.append(added)
  }

  found
}

// `indexes` are those of the items that have this `key`.
fn series_under<K: Key + Copy>(
  key: K,
  indexes: [Size],
  items: Items<K>,
  query: Query,
) -> List<Series<K>> {
  proved require items.groups.get(key) is some(group) and group == indexes

  spec given = items.given

  claim if fails { any_stalls(query.cadences) }
  claim if succeeds {
    every series in result { series.key == key }
  }

  claim if succeeds {
    keep_rules_so_far(result, given, query) and leaves_nothing(result, key, given, query)
  }

  timeline = Timeline.new(indexes, items.times, items.amounts)
  spec events = timeline.free
  chains = select_chains(timeline, query.cadences, query.terms)

  var found = List<Series<K>>()
  for at, chain in chains {
    invariant found.size == at
      and every i, series in found { series.key == key and reports(series, chains[i], query) }

    found.push(series_of(key, chain, query))
  }

  proof reports_keep_rules(found, chains, key, events, given, query)
  proof reports_leave_nothing(found, chains, key, events, given, query)
  found
}

fn series_of<K: Key + Copy>(key: K, chain: Chain, query: Query) -> Series<K> {
  proved require chain.is_sound(query.terms)

  claim if succeeds { result.key == key and reports(result, chain, query) }

  Series {
    key,
    cadence: chain.schedule.cadence,
    timing: chain.schedule.timing,
    members: chain.hits.map(hit => Member {
      index: hit.event.index,
      time: hit.event.time,
      expected: hit.expected,
      turn: hit.turn,
    }),
    missed: chain.missed_times(),
    next_expected: chain.next_expected(),
    has_ended: chain.has_ended(query.as_of, query.terms),
  }
}
