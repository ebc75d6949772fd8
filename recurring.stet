// Finds the items in a mixed, dated list that recur at a steady interval.

pub module

import ./search/amounts
import ./search/cadence
import ./search/finding { find_series }
import ./search/items { items_of }
import ./search/prices { find_priced_series }
import ./search/proofs/by_dates { zeros_leave_dates }
import ./search/rules { Query, terms_of }
import ./search/schedule
import ./search/series
import ./search/slot
import ./search/specs/duplicate_rules { keep_duplicate_rules }
import ./search/specs/price_rules { keep_price_rules }
import ./search/specs/series_rules { Given, keep_series_rules }
import ./search/specs/turns { any_stalls }

pub type Cadence = cadence.Cadence
pub type Count = cadence.Count
pub type Gap = cadence.Gap
pub type Rules = rules.Rules
pub type Tolerance = rules.Tolerance
pub type MemberCount = rules.MemberCount
pub type Percent = amounts.Percent
pub type Series<K> = series.Series<K>
pub type Member = series.Member
pub type PricedSeries<K> = series.PricedSeries<K>
pub type PriceChange = series.PriceChange
pub type Duplicate = series.Duplicate
pub type Timing = schedule.Timing
pub type StalledCadence = slot.StalledCadence

// Returns the series among `items`, which may be in any order. Keys come in the order in which they
// first appear, and each key's series are listed best supported first. One that's better explained
// as several series of another cadence gives way to those.
//
// `as_of` is the time up to which the list is complete. It only decides which series have ended.
pub fn find<Item, K: Key + Copy>(
  items: [Item],
  key_of: fn(Item) -> K,
  time_of: fn(Item) -> Moment,
  cadences: [Cadence],
  rules: Rules,
  as_of: Moment,
) -> List<Series<K>> fails StalledCadence {
  spec given = Given {
    keys: items.map(item => key_of(item)),
    times: items.map(item => time_of(item)),
    amounts: items.map(_ => 0),
  }

  spec query = Query { cadences, terms: terms_of(rules, 0), as_of }

  // Only a cadence that stalls can make it fail.
  claim if fails { any_stalls(cadences) }

  // No item is used twice or overlooked, each series fits its items, and the best come first.
  claim if succeeds { keep_series_rules(result, given, query) }

  // What that says of each series, in the terms that an importer's claims can name.
  claim if succeeds {
    every series in result {
      series.follows(cadences, rules)
        and series.misses_fewest(cadences, rules)
        and series.has_true_outlook(as_of, rules)
    }
  } by {
    zeros_leave_dates(result, given, query, rules)
  }

  // Dates alone decide if all amounts are equal.
  list = items_of(items, key_of, time_of, _ => 0)
  find_series(list, Query { cadences, terms: terms_of(rules, 0), as_of })
}

// Does the same as `find`, but also uses each item's amount to tell series apart, and reports price
// changes, duplicates and possible duplicates. From one member to the next, the amount keeps its
// sign, and changes by at most `max_change_percent` of the one that's nearer to zero.
pub fn find_with_amounts<Item, K: Key + Copy>(
  items: [Item],
  key_of: fn(Item) -> K,
  time_of: fn(Item) -> Moment,
  amount_of: fn(Item) -> Int,
  cadences: [Cadence],
  rules: Rules,
  max_change_percent: Percent,
  as_of: Moment,
) -> List<PricedSeries<K>> fails StalledCadence {
  spec given = Given {
    keys: items.map(item => key_of(item)),
    times: items.map(item => time_of(item)),
    amounts: items.map(item => amount_of(item)),
  }

  spec query = Query { cadences, terms: terms_of(rules, max_change_percent), as_of }

  // It promises all that `find` does.
  claim if fails { any_stalls(cadences) }
  claim if succeeds {
    keep_series_rules(result.map(priced => priced.series), given, query)
  }

  // Neighbors' amounts are close, and all that's said of prices follows from them.
  claim if succeeds { keep_price_rules(result, given.amounts, max_change_percent) }

  // Every duplicate and every possible duplicate is listed just once, and nothing else is.
  claim if succeeds { keep_duplicate_rules(result, given, rules.tolerance) }

  list = items_of(items, key_of, time_of, amount_of)
  find_priced_series(list, Query { cadences, terms: terms_of(rules, max_change_percent), as_of })
}
