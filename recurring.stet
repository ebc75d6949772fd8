// Finds the items in a mixed, dated list that recur at a steady interval.

pub module

import ./search/amounts
import ./search/cadence
import ./search/duplicates {
  are_in_order, are_listed_once, duplicates_of, groups_give_keys, is_alone_elsewhere, is_listed,
  list_none_twice, possible_duplicates_of,
}
import ./search/finding { find_series }
import ./search/items { items_of }
import ./search/prices { amounts_of, is_set_price, price_each }
import ./search/rules { Query, terms_of }
import ./search/schedule
import ./search/series
import ./search/slot
import ./search/specs/series_rules { Given, is_member, keep_series_rules }
import ./search/specs/turns { any_stalls, is_close }

pub type Cadence = cadence.Cadence
pub type Count = cadence.Count
pub type Gap = cadence.Gap
pub type Rules = rules.Rules
pub type Tolerance = rules.Tolerance
pub type MemberCount = rules.MemberCount
pub type Percent = amounts.Percent
pub type Series<K> = series.Series<K>
pub type Member = series.Member
pub type PricedSeries<K> = prices.PricedSeries<K>
pub type PriceChange = prices.PriceChange
pub type Duplicate = duplicates.Duplicate
pub type Timing = schedule.Timing
pub type StalledCadence = slot.StalledCadence

// Returns the series among `items`, which may be in any order. Keys come in the order in which they
// first appear, and each key's series are listed best supported first. One that's better explained
// as several series of another cadence gives way to those.
//
// `as_of` is the time up to which the list is complete. It only decides which series have ended.
pub fn find<Item, K: Key + Copy>(
  items: [Item],
  key_of: fn(Item) -> K,
  time_of: fn(Item) -> Moment,
  cadences: [Cadence],
  rules: Rules,
  as_of: Moment,
) -> List<Series<K>> fails StalledCadence {
  spec given = Given {
    keys: items.map(item => key_of(item)),
    times: items.map(item => time_of(item)),
    amounts: items.map(_ => 0),
  }

  spec query = Query { cadences, terms: terms_of(rules, 0), as_of }

  // It only fails if a cadence stalls, and its series keep the rules of specs/series_rules.stet.
  claim if fails { any_stalls(cadences) }
  claim if succeeds { keep_series_rules(result, given, query) }

  // Dates alone decide if all amounts are equal.
  find_series(items_of(items, key_of, time_of, _ => 0), Query {
    cadences,
    terms: terms_of(rules, 0),
    as_of,
  })
}

// Does the same as `find`, but also uses each item's amount to tell series apart, and reports price
// changes, duplicates and possible duplicates. From one member to the next, the amount keeps its
// sign, and changes by at most `max_change_percent` of the one that's nearer to zero.
pub fn find_with_amounts<Item, K: Key + Copy>(
  items: [Item],
  key_of: fn(Item) -> K,
  time_of: fn(Item) -> Moment,
  amount_of: fn(Item) -> Int,
  cadences: [Cadence],
  rules: Rules,
  max_change_percent: Percent,
  as_of: Moment,
) -> List<PricedSeries<K>> fails StalledCadence {
  spec given = Given {
    keys: items.map(item => key_of(item)),
    times: items.map(item => time_of(item)),
    amounts: items.map(item => amount_of(item)),
  }

  spec query = Query { cadences, terms: terms_of(rules, max_change_percent), as_of }

  // It promises all that `find` does.
  claim if fails { any_stalls(cadences) }
  claim if succeeds {
    keep_series_rules(result.map(priced => priced.series), given, query)
  }

  claim if succeeds {
    every priced in result {
      priced.has_true_prices() and every at, member in priced.series.members {
        priced.amounts.get(at) == given.amounts.get(member.index)
      }
    }
  }

  claim if succeeds {
    every priced in result {
      every at in 1..priced.amounts.size {
        is_close(priced.amounts[at - 1], priced.amounts[at], max_change_percent)
      }
    }
  }

  // Each duplicate, or possible one, has its series' key and its member's amount, and is on time
  // for that member's turn.
  claim if succeeds {
    every priced in result {
      are_in_order(priced.duplicates)
        and are_in_order(priced.possible_duplicates)
        and every duplicate in priced.duplicates + priced.possible_duplicates {
          duplicate.index < items.size
            and key_of(items[duplicate.index]) == priced.series.key
            and time_of(items[duplicate.index]) == duplicate.time
            and any at, member in priced.series.members {
              member.index == duplicate.member_index
                and priced.amounts.get(at) == amount_of(items[duplicate.index])
                and priced.series.has_on_time(at, duplicate.time, rules.tolerance)
                and -rules.tolerance <= duplicate.time - member.expected <= rules.tolerance
            }
        }
    }
  }

  // A caller who adds up members and duplicates counts no charge twice.
  claim if succeeds {
    are_listed_once(result.map(priced => priced.duplicates), result.map(priced => priced.series))
  }

  // No charge that repeats a member goes unreported.
  claim if succeeds {
    every priced in result {
      every at, amount in priced.amounts {
        every index, item in items {
          if key_of(item) == priced.series.key
              and amount_of(item) == amount
              and priced.series.has_on_time(at, time_of(item), rules.tolerance) {
            is_member(index, result.map(other => other.series))
              or is_listed(index, result.map(other => other.duplicates))
          }
        }
      }
    }
  }

  // A possible duplicate is listed once, by a series with a set price. It's a member of another, in
  // which no neighbor has its amount.
  claim if succeeds {
    list_none_twice(result.map(priced => priced.possible_duplicates))
  }

  claim if succeeds {
    every position, priced in result {
      all = result.map(other => other.series)
      all_amounts = items.map(item => amount_of(item))
      every duplicate in priced.possible_duplicates {
        priced.has_set_price and is_alone_elsewhere(duplicate.index, position, all, all_amounts)
      }
    }
  }

  // No charge of that kind goes unreported either.
  claim if succeeds {
    every position, priced in result {
      all = result.map(other => other.series)
      all_amounts = items.map(item => amount_of(item))
      every at, amount in priced.amounts {
        every index, item in items {
          if priced.has_set_price
              and key_of(item) == priced.series.key
              and amount_of(item) == amount
              and priced.series.has_on_time(at, time_of(item), rules.tolerance)
              and is_alone_elsewhere(index, position, all, all_amounts) {
            is_listed(index, result.map(other => other.possible_duplicates))
          }
        }
      }
    }
  }

  list = items_of(items, key_of, time_of, amount_of)
  (groups, times, amounts) = (list.groups, list.times, list.amounts)
  spec keys = list.given.keys
  found = find_series(list, Query { cadences, terms: terms_of(rules, max_change_percent), as_of })
  lists = duplicates_of(found, groups, times, amounts, rules.tolerance)
  set_prices = found.map(series => is_set_price(amounts_of(series, amounts)))
  possible = possible_duplicates_of(found, set_prices, groups, times, amounts, rules.tolerance)
  prove every index, item in items { groups.get(key_of(item)) is some(group) and group.has(index) }
  prove every position, series in found {
    every duplicate in lists[position] + possible[position] {
      duplicate.is_true_of(series, keys, times, amounts, rules.tolerance)
    }
  } by {
    groups_give_keys(lists[position], series, keys, groups, times, amounts, rules.tolerance)
    groups_give_keys(possible[position], series, keys, groups, times, amounts, rules.tolerance)
  }

  prove every position, series in found {
    every at, member in series.members {
      every index, item in items {
        if key_of(item) == series.key
            and amounts.get(member.index) == amount_of(item)
            and series.has_on_time(at, time_of(item), rules.tolerance) {
          (is_member(index, found) or is_listed(index, lists))
            and if set_prices[position] and is_alone_elsewhere(index, position, found, amounts) {
              is_listed(index, possible)
            }
        }
      }
    }
  }

  price_each(found, amounts, lists, possible)
}
