// Finds the items in a mixed, dated list that recur at a steady interval.

pub module

import ./search/amounts
import ./search/cadence
import ./search/duplicates {
  are_in_order, are_listed_once, duplicates_of, groups_give_keys, is_alone_elsewhere, is_listed,
  list_none_twice, possible_duplicates_of,
}
import ./search/prices { amounts_of, is_set_price, price_each }
import ./search/rules { terms_of }
import ./search/schedule
import ./search/series {
  are_best_first, has_close_neighbors, is_member, is_right, leaves_nothing, neighbors_are_close,
  others_leave_same_points, points_left, series_among, share_no_item, turns_are_as_reported,
  zeros_leave_dates,
}
import ./search/slot
import ./search/specs/run { has_no_series }
import ./search/specs/turns { any_stalls, is_close, stalls }
import ./search/timeline { has_no_repeats }

pub type Cadence = cadence.Cadence
pub type Count = cadence.Count
pub type Gap = cadence.Gap
pub type Rules = rules.Rules
pub type Tolerance = rules.Tolerance
pub type MemberCount = rules.MemberCount
pub type Percent = amounts.Percent
pub type Series<K> = series.Series<K>
pub type Member = series.Member
pub type PricedSeries<K> = prices.PricedSeries<K>
pub type PriceChange = prices.PriceChange
pub type Duplicate = duplicates.Duplicate
pub type Timing = schedule.Timing
pub type StalledCadence = slot.StalledCadence

// Returns the series among `items`, which may be in any order. Keys come in the order in which they
// first appear, and each key's series are listed best supported first. One that's better explained
// as several series of another cadence gives way to those.
//
// `as_of` is the time up to which the list is complete. It only decides which series have ended.
pub fn find<Item, K: Key + Copy>(
  items: [Item],
  key_of: fn(Item) -> K,
  time_of: fn(Item) -> Moment,
  cadences: [Cadence],
  rules: Rules,
  as_of: Moment,
) -> List<Series<K>> fails StalledCadence {
  claim if fails { any_stalls(cadences) }
  claim if succeeds { share_no_item(result) }
  claim if succeeds { are_best_first(result, items.map(_ => 0)) }
  claim if succeeds {
    every series in result {
      series.follows(cadences, rules) and every member in series.members {
        member.index < items.size
          and key_of(items[member.index]) == series.key
          and time_of(items[member.index]) == member.time
      }
    }
  }

  // `missed`, `next_expected` and `has_ended` are right.
  claim if succeeds {
    every series in result { series.has_true_outlook(as_of, rules) }
  }

  claim if succeeds {
    every series in result { series.misses_fewest(cadences, rules) }
  }

  // The items of any key that are left over make no series, and belong in none that was found.
  claim if succeeds {
    every item in items {
      indexes = indexes_with(key_of(item), items.map(other => key_of(other)))
      left = points_left(indexes, items.map(other => time_of(other)), items.map(_ => 0), result)
      has_no_series(left, cadences, terms_of(rules, 0)) and every series in result {
        if series.key == key_of(item) {
          series.has_no_room_for(left.map(point => point.time), rules)
        }
      }
    }
  }

  // Dates alone decide if all amounts are equal.
  times = items.map(item => time_of(item))
  zeros = items.map(_ => 0)
  groups = indexes_by_key(items, key_of)
  found = search(groups, times, zeros, cadences, rules, 0, as_of)
  prove every series in found {
    series.misses_fewest(cadences, rules) and every key, group in groups {
      left = points_left(group, times, zeros, found)
      if series.key == key { series.has_no_room_for(left.map(point => point.time), rules) }
    }
  } by {
    zeros_leave_dates(
      series,
      zeros,
      points_left(groups[series.key], times, zeros, found),
      cadences,
      rules,
    )
  }

  found
}

// Does the same as `find`, but also uses each item's amount to tell series apart, and reports price
// changes, duplicates and possible duplicates. From one member to the next, the amount keeps its
// sign, and changes by at most `max_change_percent` of the one that's nearer to zero.
pub fn find_with_amounts<Item, K: Key + Copy>(
  items: [Item],
  key_of: fn(Item) -> K,
  time_of: fn(Item) -> Moment,
  amount_of: fn(Item) -> Int,
  cadences: [Cadence],
  rules: Rules,
  max_change_percent: Percent,
  as_of: Moment,
) -> List<PricedSeries<K>> fails StalledCadence {
  spec keys = items.map(item => key_of(item))

  claim if fails { any_stalls(cadences) }
  claim if succeeds { share_no_item(result.map(priced => priced.series)) }
  claim if succeeds {
    are_best_first(result.map(priced => priced.series), items.map(item => amount_of(item)))
  }

  claim if succeeds {
    every priced in result {
      priced.has_true_prices() and every at, member in priced.series.members {
        member.index < items.size
          and key_of(items[member.index]) == priced.series.key
          and time_of(items[member.index]) == member.time
          and priced.amounts.get(at) == amount_of(items[member.index])
      }
    }
  }

  claim if succeeds {
    every priced in result {
      every at in 1..priced.amounts.size {
        is_close(priced.amounts[at - 1], priced.amounts[at], max_change_percent)
      }
    }
  }

  claim if succeeds {
    every priced in result {
      is_right(
        priced.series,
        items.map(item => amount_of(item)),
        cadences,
        rules,
        max_change_percent,
        as_of,
      )
    }
  }

  claim if succeeds {
    every item in items {
      all = result.map(priced => priced.series)
      all_amounts = items.map(other => amount_of(other))
      indexes = indexes_with(key_of(item), items.map(other => key_of(other)))
      left = points_left(indexes, items.map(other => time_of(other)), all_amounts, all)
      leaves_nothing(
        all,
        key_of(item),
        left,
        all_amounts,
        cadences,
        terms_of(rules, max_change_percent),
      )
    }
  }

  // Each duplicate, or possible one, has its series' key and its member's amount, and is on time
  // for that member's turn.
  claim if succeeds {
    every priced in result {
      are_in_order(priced.duplicates)
        and are_in_order(priced.possible_duplicates)
        and every duplicate in priced.duplicates + priced.possible_duplicates {
          duplicate.index < items.size
            and key_of(items[duplicate.index]) == priced.series.key
            and time_of(items[duplicate.index]) == duplicate.time
            and any at, member in priced.series.members {
              member.index == duplicate.member_index
                and priced.amounts.get(at) == amount_of(items[duplicate.index])
                and priced.series.has_on_time(at, duplicate.time, rules.tolerance)
                and -rules.tolerance <= duplicate.time - member.expected <= rules.tolerance
            }
        }
    }
  }

  // A caller who adds up members and duplicates counts no charge twice.
  claim if succeeds {
    are_listed_once(result.map(priced => priced.duplicates), result.map(priced => priced.series))
  }

  // No charge that repeats a member goes unreported.
  claim if succeeds {
    every priced in result {
      every at, amount in priced.amounts {
        every index, item in items {
          if key_of(item) == priced.series.key
              and amount_of(item) == amount
              and priced.series.has_on_time(at, time_of(item), rules.tolerance) {
            is_member(index, result.map(other => other.series))
              or is_listed(index, result.map(other => other.duplicates))
          }
        }
      }
    }
  }

  // A possible duplicate is listed once, by a series with a set price. It's a member of another, in
  // which no neighbor has its amount.
  claim if succeeds {
    list_none_twice(result.map(priced => priced.possible_duplicates))
  }

  claim if succeeds {
    every position, priced in result {
      all = result.map(other => other.series)
      all_amounts = items.map(item => amount_of(item))
      every duplicate in priced.possible_duplicates {
        priced.has_set_price and is_alone_elsewhere(duplicate.index, position, all, all_amounts)
      }
    }
  }

  // No charge of that kind goes unreported either.
  claim if succeeds {
    every position, priced in result {
      all = result.map(other => other.series)
      all_amounts = items.map(item => amount_of(item))
      every at, amount in priced.amounts {
        every index, item in items {
          if priced.has_set_price
              and key_of(item) == priced.series.key
              and amount_of(item) == amount
              and priced.series.has_on_time(at, time_of(item), rules.tolerance)
              and is_alone_elsewhere(index, position, all, all_amounts) {
            is_listed(index, result.map(other => other.possible_duplicates))
          }
        }
      }
    }
  }

  times = items.map(item => time_of(item))
  amounts = items.map(item => amount_of(item))
  groups = indexes_by_key(items, key_of)
  found = search(groups, times, amounts, cadences, rules, max_change_percent, as_of)
  prove every series in found { has_close_neighbors(series, amounts, max_change_percent) } by {
    neighbors_are_close(series, amounts, cadences, rules, max_change_percent, as_of)
  }

  prove every series in found {
    series.measures_from_expected(rules.tolerance)
      and if stalls(series.cadence) { any_stalls(cadences) }
  } by {
    turns_are_as_reported(series, amounts, cadences, rules, max_change_percent, as_of)
  }

  lists = duplicates_of(found, groups, times, amounts, rules.tolerance)
  set_prices = found.map(series => is_set_price(amounts_of(series, amounts)))
  possible = possible_duplicates_of(found, set_prices, groups, times, amounts, rules.tolerance)
  prove every index, item in items { groups.get(key_of(item)) is some(group) and group.has(index) }
  prove every position, series in found {
    every duplicate in lists[position] + possible[position] {
      duplicate.is_true_of(series, keys, times, amounts, rules.tolerance)
    }
  } by {
    groups_give_keys(lists[position], series, keys, groups, times, amounts, rules.tolerance)
    groups_give_keys(possible[position], series, keys, groups, times, amounts, rules.tolerance)
  }

  prove every position, series in found {
    every at, member in series.members {
      every index, item in items {
        if key_of(item) == series.key
            and amounts.get(member.index) == amount_of(item)
            and series.has_on_time(at, time_of(item), rules.tolerance) {
          (is_member(index, found) or is_listed(index, lists))
            and if set_prices[position] and is_alone_elsewhere(index, position, found, amounts) {
              is_listed(index, possible)
            }
        }
      }
    }
  }

  price_each(found, amounts, lists, possible)
}

// Returns the series of each key in turn. `groups` has the indexes of each key's items.
fn search<K: Key + Copy>(
  groups: Map<K, List<Size>>,
  times: [Moment],
  amounts: [Int],
  cadences: [Cadence],
  rules: Rules,
  max_change: Percent,
  as_of: Moment,
) -> List<Series<K>> fails StalledCadence {
  proved require every key, group in groups {
    has_no_repeats(group) and every other, indexes in groups {
      other == key or every index in group { not indexes.has(index) }
    }
  }

  spec terms = terms_of(rules, max_change)

  claim if fails { any_stalls(cadences) }
  claim if succeeds { share_no_item(result) and are_best_first(result, amounts) }
  claim if succeeds {
    every series in result {
      is_in_group(series, groups, times)
        and is_right(series, amounts, cadences, rules, max_change, as_of)
    }
  }

  claim if succeeds {
    every key, group in groups {
      leaves_nothing(
        result,
        key,
        points_left(group, times, amounts, result),
        amounts,
        cadences,
        terms,
      )
    }
  }

  var found = List<Series<K>>()
  for key, group in groups {
    invariant every done, indexes in groups {
      _rest.has(done)
        or leaves_nothing(
          found,
          done,
          points_left(indexes, times, amounts, found),
          amounts,
          cadences,
          terms,
        )
    }

    invariant every series in found {
      not _rest.has(series.key)
        and is_in_group(series, groups, times)
        and is_right(series, amounts, cadences, rules, max_change, as_of)
    }

    added = series_among(key, group, times, amounts, cadences, rules, max_change, as_of)
    prove every other, indexes in groups {
      if other == key {
        points_left(indexes, times, amounts, found + added)
          == points_left(indexes, times, amounts, added)
      } else {
        points_left(indexes, times, amounts, found + added)
          == points_left(indexes, times, amounts, found)
      }
    } by {
      others_leave_same_points(indexes, times, amounts, found, added)
    }

    found.append(added)
  }

  found
}

spec fn is_in_group<K: Key + Copy>(
  series: Series<K>,
  groups: Map<K, List<Size>>,
  times: [Moment],
) -> Bool {
  groups.get(series.key) is some(group) and every member in series.members {
    group.has(member.index) and times.get(member.index) == member.time
  }
}

spec fn indexes_with<K: Key + Copy>(key: K, keys: [K]) -> [Int] {
  range_list(0, keys.size).filter(index => keys[index] == key)
}

fn indexes_by_key<Item, K: Key + Copy>(items: [Item], key_of: fn(Item) -> K) -> Map<K, List<Size>> {
  claim every key, group in result {
    has_no_repeats(group)
      and every index in group { index < items.size and key_of(items[index]) == key }
  }

  spec keys = items.map(item => key_of(item))
  claim every item in items { result.has(key_of(item)) }
  claim every key, group in result { group == indexes_with(key, keys) }

  var groups = Map<K, List<Size>>()
  for at, item in items {
    invariant every key, group in groups {
      has_no_repeats(group) and every index in group { index < at and key_of(items[index]) == key }
    }

    invariant every done in 0..at { groups.has(keys[done]) }
    invariant every key, group in groups {
      group == range_list(0, at).filter(index => keys[index] == key)
    }

    groups.get_or_insert(key_of(item), []).push(at)
  }

  groups
}
