// What a chain of items has to meet to count as a series.

import ./amounts { Percent }
import ./cadence { Cadence }

pub type Tolerance = Duration where it >= 0s

// It takes two items to make an interval.
pub type MemberCount = Int where it >= 2

// What a caller passes, as README.md describes it.
pub data Rules {
  // How early or late a member may be.
  tolerance: Tolerance,
  min_members: MemberCount = 3,
  // A longer silence ends the series.
  max_missed_in_a_row: Size = 2,
  // Whether a series may count each turn from its latest member, as well as keep a fixed schedule.
  allows_drift: Bool = true,
}

// What the search goes by: the caller's rules, and the largest change between neighbors' amounts.
pub data Terms {
  tolerance: Tolerance,
  min_members: MemberCount,
  max_missed_in_a_row: Size,
  allows_drift: Bool,
  max_change: Percent,
}

// Adds the largest change, which callers give apart from `Rules` because `find` has no use for it.
pub fn terms_of(rules: Rules, max_change: Percent) -> Terms {
  // The other claims rely on this function too, so they wouldn't notice a rule that it dropped.
  claim result.tolerance == rules.tolerance
    and result.min_members == rules.min_members
    and result.max_missed_in_a_row == rules.max_missed_in_a_row
    and result.allows_drift == rules.allows_drift
    and result.max_change == max_change

  Rules { tolerance, min_members, max_missed_in_a_row, allows_drift } = rules
  Terms { tolerance, min_members, max_missed_in_a_row, allows_drift, max_change }
}

// All that one call asks for, apart from its items. `as_of` only decides which series have ended.
pub data Query { cadences: [Cadence], terms: Terms, as_of: Moment }
