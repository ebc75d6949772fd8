// What the rules for series give the proofs about prices and duplicates.

part of prices

spec fn can_be_priced<K>(series: Series<K>, amounts: [Int], query: Query) -> Bool {
  has_close_neighbors(member_amounts(series, amounts), query.terms.max_change)
    and is_on_time(series, query.terms.tolerance)
    and if stalls(series.cadence) { any_stalls(query.cadences) }
}

proof fn best_fit_can_be_priced<K: Key + Copy>(series: Series<K>, amounts: [Int], query: Query) {
  require fits_best(series, amounts, query)

  claim can_be_priced(series, amounts, query)
}
