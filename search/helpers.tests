// What the tests of the search's own parts share.

import ../tests/helpers/dates { day }
import ./rules { Rules, terms_of }
import ./timeline { Timeline }

pub const within_a_day = terms_of(Rules { tolerance: 24h }, max_change: 0)

pub fn timeline_of(days: [Int]) -> Timeline { timeline_at(days.map(number => day(number))) }

pub fn timeline_at(times: [Moment]) -> Timeline {
  Timeline.new(List.filled_by(times.size, index => index), times, List.filled(times.size, 0))
}

// Each item is a day and an amount.
pub fn priced_timeline(items: [(Int, Int)]) -> Timeline {
  indexes = List.filled_by<Size>(items.size, index => index)
  Timeline.new(indexes, items.map(item => day(item.0)), items.map(item => item.1))
}
