// What a series' amounts add to it, as callers see that.

import ./series { Series }

// The member at `time` has a different amount from the one before it.
pub data PriceChange { time: Moment, old_amount: Int, new_amount: Int }

pub data PricedSeries<K> {
  series: Series<K>,
  // Each member's amount, in the order of `series.members`.
  amounts: List<Int>,
  // In order of time.
  price_changes: List<PriceChange>,
  // The last member's amount, or none if the series has no next turn.
  next_amount: Int?,
  // Whether more than half of its pairs of neighbors have equal amounts.
  has_set_price: Bool,
}

// `amounts` has one for each of the series' members.
pub fn with_prices<K>(take series: Series<K>, take amounts: List<Int>) -> PricedSeries<K> {
  var price_changes = List<PriceChange>()
  for at in 1..amounts.size {
    (old_amount, new_amount) = (amounts[at - 1], amounts[at])
    if old_amount == new_amount { continue }
    price_changes.push(PriceChange { time: series.members[at].time, old_amount, new_amount })
  }

  pairs = amounts.size - 1
  PricedSeries {
    next_amount: if series.next_expected is none { none } else { amounts.last() },
    has_set_price: (pairs - price_changes.size) * 2 > pairs,
    series,
    amounts,
    price_changes,
  }
}
