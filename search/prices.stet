// What a series' amounts add to it, as callers see that.

import ./duplicates { Duplicate }
import ./series { Member, Series }

// The member at `time` has a different amount from the one before it.
pub data PriceChange { time: Moment, old_amount: Int, new_amount: Int }

pub data PricedSeries<K> {
  series: Series<K>,
  // Each member's amount, in the order of `series.members`.
  amounts: List<Int>,
  // In order of time.
  price_changes: List<PriceChange>,
  // The last member's amount, or none if the series has no next turn.
  next_amount: Int?,
  // Whether more than half of its pairs of neighbors have equal amounts.
  has_set_price: Bool,
  // In order of time, and then of index. None of them is a member of any series.
  duplicates: List<Duplicate>,
  // Members of other series that would otherwise be its duplicates, in the same order. They belong
  // to those series alone. Only a series with a set price has any.
  possible_duplicates: List<Duplicate>,
}

// All that it says of prices follows from its members' amounts.
pub spec fn PricedSeries.has_true_prices(self) -> Bool {
  opaque
  pairs = range_list(1, @amounts.size)
  @amounts.size == @series.members.size
    and @price_changes == changes_up_to(@amounts.size, @series.members, @amounts)
    and @next_amount == (if @series.next_expected is none { none } else { @amounts.last() })
    and @has_set_price == (pairs.count(at => @amounts[at - 1] == @amounts[at]) * 2 > pairs.size)
}

spec fn changes_up_to(end: Int, members: [Member], amounts: [Int]) -> [PriceChange] {
  range_list(1, end).filter_map(at => {
    (before, after) = (try amounts.get(at - 1), try amounts.get(at))
    if before == after { return none }
    PriceChange { time: (try members.get(at)).time, old_amount: before, new_amount: after }
  })
}

// `amounts` goes by the items' indexes, and the other lists by the series' positions.
pub fn price_each<K: Key + Copy>(
  found: [Series<K>],
  amounts: [Int],
  duplicates: [List<Duplicate>],
  possible: [List<Duplicate>],
) -> List<PricedSeries<K>> {
  require duplicates.size == found.size and possible.size == found.size

  claim identical(result.map(priced => priced.series), found)
  claim result.map(priced => priced.duplicates) == duplicates
  claim result.map(priced => priced.possible_duplicates) == possible
  claim every at, priced in result {
    identical(priced.series, found[at])
      and duplicates.get(at) == priced.duplicates
      and possible.get(at) == priced.possible_duplicates
      and priced.has_set_price == is_set_price(amounts_of(found[at], amounts))
  }

  claim every priced in result {
    priced.has_true_prices()
      and priced.amounts.size == priced.series.members.size
      and every at, member in priced.series.members {
        priced.amounts.get(at) == amounts.get(member.index)
      }
  }

  List.filled_by(found.size, at => {
    with_prices(found[at], amounts_of(found[at], amounts), duplicates[at], possible[at])
  })
}

// Returns each member's amount, from those of all the items.
pub fn amounts_of<K>(series: Series<K>, amounts: [Int]) -> List<Int> {
  series.members.map(member => amounts[member.index])
}

// Whether more than half of the pairs of neighbors are equal.
pub fn is_set_price(amounts: [Int]) -> Bool {
  claim result
    == (range_list(1, amounts.size).count(at => amounts[at - 1] == amounts[at]) * 2
      > range_list(1, amounts.size).size)

  var equal = 0
  for at in 1..amounts.size {
    if amounts[at - 1] == amounts[at] { equal += 1 }
  }

  equal * 2 > max(amounts.size - 1, 0)
}

fn with_prices<K>(
  take series: Series<K>,
  take amounts: List<Int>,
  take duplicates: List<Duplicate>,
  take possible_duplicates: List<Duplicate>,
) -> PricedSeries<K> {
  require amounts.size == series.members.size and amounts.size > 0

  claim identical(result.series, old series)
    and result.amounts == old amounts
    and result.duplicates == old duplicates
    and result.possible_duplicates == old possible_duplicates
    and result.has_set_price == is_set_price(old amounts)
    and result.has_true_prices()

  var price_changes = List<PriceChange>()
  for at in 1..amounts.size {
    invariant price_changes == changes_up_to(at, series.members, amounts)

    (old_amount, new_amount) = (amounts[at - 1], amounts[at])
    if old_amount == new_amount { continue }
    price_changes.push(PriceChange { time: series.members[at].time, old_amount, new_amount })
  }

  PricedSeries {
    next_amount: if series.next_expected is none { none } else { amounts.last() },
    has_set_price: is_set_price(amounts),
    series,
    amounts,
    price_changes,
    duplicates,
    possible_duplicates,
  }
}
