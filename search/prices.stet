// Adds to each series what its amounts say: its prices, and the charges that repeat its members.

part proofs/priced_series

import ./duplicates { add_duplicates }
import ./finding { find_series }
import ./items { Items }
import ./rules { Query }
import ./series { PriceChange, PricedSeries, Series }
import ./specs/duplicate_rules { keep_duplicate_rules }
import ./specs/price_rules {
  changes_up_to, fields_of, has_close_neighbors, has_true_prices, is_set_price, keep_price_rules,
  member_amounts,
}
import ./specs/series_rules { fits_best, is_on_time, keep_series_rules }
import ./specs/turns { any_stalls, stalls }

// Returns the series of each key in turn, with their prices and duplicates.
pub fn find_priced_series<K: Key + Copy>(items: Items<K>, query: Query) -> List<PricedSeries<K>> {
  claim if fails { any_stalls(query.cadences) }
  claim if succeeds {
    keep_series_rules(result.map(priced => priced.series), items.given, query)
  }

  claim if succeeds {
    keep_price_rules(result, items.amounts, query.terms.max_change)
  }

  claim if succeeds {
    keep_duplicate_rules(result, items.given, query.terms.tolerance)
  }

  all = find_series(items, query)
  prove every series in all { can_be_priced(series, items.amounts, query) } by {
    best_fit_can_be_priced(series, items.amounts, query)
  }

  var found = price_each(all, items.amounts)
  add_duplicates(edit found, items, query.terms.tolerance)
  found
}

// `amounts` goes by the items' indexes. The lists of duplicates are left empty.
fn price_each<K: Key + Copy>(take all: List<Series<K>>, amounts: [Int]) -> List<PricedSeries<K>> {
  claim identical(result.map(priced => priced.series), old all)
  claim every priced in result { has_true_prices(priced, amounts) }

  // A `map` would copy each series, and so hold two of each at once.
  var found = List<PricedSeries<K>>()
  found.reserve(all.size)
  for series in take all { found.push(with_prices(series, amounts)) }
  found
}

fn with_prices<K: Key + Copy>(take series: Series<K>, amounts: [Int]) -> PricedSeries<K> {
  claim identical(result.series, old series) and has_true_prices(result, amounts)

  own = series.members.map(member => amounts[member.index])
  var price_changes = List<PriceChange>()
  for at in 1..own.size {
    invariant fields_of(price_changes) == changes_up_to(at, series.members, own)

    (old_amount, new_amount) = (own[at - 1], own[at])
    if old_amount == new_amount { continue }
    price_changes.push(PriceChange { time: series.members[at].time, old_amount, new_amount })
  }

  PricedSeries {
    next_amount: if series.next_expected is none { none } else { own.last() },
    has_set_price: are_mostly_equal(own),
    series,
    amounts: own,
    price_changes,
    duplicates: [],
    possible_duplicates: [],
  }
}

// Whether more than half of the pairs of neighbors are equal.
fn are_mostly_equal(amounts: [Int]) -> Bool {
  claim result == is_set_price(amounts)

  var equal = 0
  for at in 1..amounts.size {
    if amounts[at - 1] == amounts[at] { equal += 1 }
  }

  equal * 2 > max(amounts.size - 1, 0)
}
