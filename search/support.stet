// How well the items bear a chain out.

// `steadiness` scores each gap of exactly one step: three points if its two amounts are equal, and
// otherwise one. `distance` adds up how early or late each member is.
pub data Support {
  steadiness: Size = 0,
  members: Size = 0,
  missed: Size = 0,
  distance: Duration = 0s,
}

// Counts the first member, which has no gap before it.
pub fn Support.with_first(self, distance: Duration) -> Support {
  Support { ..self, members: @members + 1, distance: @distance + distance }
}

// Counts a member that comes after `missed` missed turns.
pub fn Support.with_member(
  self,
  missed: Size,
  distance: Duration,
  is_same_amount: Bool,
) -> Support {
  weight = if is_same_amount { 3 } else { 1 }
  Support {
    steadiness: @steadiness + weight * Int(missed == 0),
    members: @members + 1,
    missed: @missed + missed,
    distance: @distance + distance,
  }
}

// The best support has the lowest rank. Steadiness comes before members, or one stray item would
// turn a fortnightly series into a weekly one that misses every other turn.
pub fn Support.rank(self) -> (Int, Int, Int, Duration) {
  (-@steadiness, -@members, @missed, @distance)
}
