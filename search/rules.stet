// What a chain of items has to meet to count as a series.

pub type Tolerance = Duration where it >= 0s

// It takes two items to make an interval.
pub type MemberCount = Int where it >= 2

pub data Rules {
  // How early or late a member may be.
  tolerance: Tolerance,
  min_members: MemberCount = 3,
  // A longer silence ends the series.
  max_missed_in_a_row: Size = 2,
  // Whether a series may count each turn from its latest member, as well as keep a fixed schedule.
  allows_drift: Bool = true,
}
