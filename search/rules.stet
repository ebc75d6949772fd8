// What a chain of items has to meet to count as a series.

import ./amounts { Percent }

pub type Tolerance = Duration where it >= 0s

// It takes two items to make an interval.
pub type MemberCount = Int where it >= 2

// The caller's rules, which series.stet describes, and the largest change between neighbors.
pub data Rules {
  tolerance: Tolerance,
  min_members: MemberCount = 3,
  max_missed_in_a_row: Size = 2,
  allows_drift: Bool = true,
  max_change: Percent = 0,
}
