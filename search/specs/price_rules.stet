// Says, for claims, what a series reports of its prices. It shares no code with the search.

import ../amounts { Percent }
import ../series { Member, PriceChange, PricedSeries, Series }
import ./turns { is_close }

// `amounts` goes by the items' indexes.
pub spec fn keep_price_rules<K>(
  found: [PricedSeries<K>],
  amounts: [Int],
  max_change: Percent,
) -> Bool {
  every priced in found {
    has_true_prices(priced, amounts) and has_close_neighbors(priced.amounts, max_change)
  }
}

// Its amounts are its members', and all that it says of prices follows from them.
pub spec fn has_true_prices<K>(priced: PricedSeries<K>, amounts: [Int]) -> Bool {
  opaque
  (every member in priced.series.members { member.index < amounts.size })
    and priced.amounts == member_amounts(priced.series, amounts)
    and follows_from_amounts(priced)
}

pub spec fn follows_from_amounts<K>(priced: PricedSeries<K>) -> Bool {
  (series, own) = (priced.series, priced.amounts)
  fields_of(priced.price_changes) == changes_up_to(own.size, series.members, own)
    and priced.next_amount == (if series.next_expected is none { none } else { own.last() })
    and priced.has_set_price == is_set_price(own)
}

pub spec fn has_close_neighbors(amounts: [Int], max_change: Percent) -> Bool {
  every at in 1..amounts.size { is_close(amounts[at - 1], amounts[at], max_change) }
}

pub spec fn member_amounts<K>(series: Series<K>, amounts: [Int]) -> [Int] {
  series.members.map(member => amounts.get(member.index) else 0)
}

// More than half of the pairs of neighbors are equal.
pub spec fn is_set_price(amounts: [Int]) -> Bool {
  pairs = range_list(1, amounts.size)
  pairs.count(at => amounts[at - 1] == amounts[at]) * 2 > pairs.size
}

// The time, old amount and new amount of each change before `end`. These aren't PriceChanges, since
// an importer's proof would then have to show that a spec's numbers fit that type, and it can't.
pub spec fn changes_up_to(end: Int, members: [Member], amounts: [Int]) -> [(Moment, Int, Int)] {
  range_list(1, end).filter_map(at => {
    (before, after) = (try amounts.get(at - 1), try amounts.get(at))
    if before == after { return none }
    ((try members.get(at)).time, before, after)
  })
}

pub spec fn fields_of(changes: [PriceChange]) -> [(Moment, Int, Int)] {
  changes.map(change => (change.time, change.old_amount, change.new_amount))
}
