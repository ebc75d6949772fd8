// The records that the searches return.

part specs/methods

import ./cadence { Cadence }
import ./schedule { Timing }

pub data Member {
  // The item's position in the list that was passed to `find`.
  index: Size,
  time: Moment,
  expected: Moment,
  // Counts turns, including missed ones. Turn 0 is the member that a fixed schedule runs through,
  // or the first member of a series that drifts.
  turn: Int,
}

pub data Series<K> {
  key: K,
  cadence: Cadence,
  timing: Timing,
  // In order of time.
  members: List<Member>,
  // When each turn was expected that has no member, between the first member and the last.
  missed: List<Moment>,
  // The turn after the last member, even if that's overdue. It's none if the cadence has run out.
  next_expected: Moment?,
  // Whether more turns in a row have gone by since the last member than the rules let it miss.
  has_ended: Bool,
}

// The member at `time` has a different amount from the one before it.
pub data PriceChange { time: Moment, old_amount: Int, new_amount: Int }

pub data PricedSeries<K> {
  series: Series<K>,
  // Each member's amount, in the order of `series.members`.
  amounts: List<Int>,
  // In order of time.
  price_changes: List<PriceChange>,
  // The last member's amount, or none if the series has no next turn.
  next_amount: Int?,
  // Whether more than half of its pairs of neighbors have equal amounts.
  has_set_price: Bool,
  // In order of time, and then of index. None of them is a member of any series.
  duplicates: List<Duplicate>,
  // Members of other series that would otherwise be its duplicates, in the same order. They belong
  // to those series alone. Only a series with a set price has any.
  possible_duplicates: List<Duplicate>,
}

// A further item that's on time for a member's turn, and has just that member's amount.
pub data Duplicate {
  // The item's position in the caller's list.
  index: Size,
  time: Moment,
  // The position in that list of the member that it repeats.
  member_index: Size,
}
