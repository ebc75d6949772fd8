// The records that the searches return.

import ./cadence { Cadence }
import ./rules { Tolerance }
import ./schedule { Timing }
import ./specs/turns { is_near }

pub data Member {
  // The item's position in the list that was passed to `find`.
  index: Size,
  time: Moment,
  expected: Moment,
  // Counts turns, including missed ones. Turn 0 is the member that a fixed schedule runs through,
  // or the first member of a series that drifts.
  turn: Int,
}

pub data Series<K> {
  key: K,
  cadence: Cadence,
  timing: Timing,
  // In order of time.
  members: List<Member>,
  // When each turn was expected that has no member, between the first member and the last.
  missed: List<Moment>,
  // The turn after the last member, even if that's overdue. It's none if the cadence has run out.
  next_expected: Moment?,
  // Whether more turns in a row have gone by since the last member than the rules let it miss.
  has_ended: Bool,
}

// An item at `time` is on time for the turn of the member at `at`, by the test that members pass.
pub spec fn Series.has_on_time(self, at: Int, time: Moment, tolerance: Tolerance) -> Bool {
  opaque
  member = @members.get(at) else return false
  before = @members.get(at - 1) else member
  match @timing {
    :fixed(through) => is_near(time, @cadence, through, member.turn, tolerance)
    :drifting => is_near(time, @cadence, before.time, member.turn - before.turn, tolerance)
  }
}

// Whatever is on time for a member's turn is within tolerance of that member's expected time.
pub spec fn Series.measures_from_expected(self, tolerance: Tolerance) -> Bool {
  every at, member in @members {
    every time: Moment {
      if @has_on_time(at, time, tolerance) { -tolerance <= time - member.expected <= tolerance }
    }
  }
}
