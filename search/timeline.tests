import ./helpers { day }

pub fn timeline_of(days: [Int]) -> Timeline {
  Timeline.new(List.filled_by(days.size, index => index), days.map(number => day(number)))
}

test "events are in order of time, and then of the caller's list" {
  expect timeline_of([9, 2, 9, 0]).free.map(event => event.index) == [3, 1, 0, 2]
}
