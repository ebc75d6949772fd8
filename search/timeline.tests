import ./helpers { day }

pub fn timeline_of(days: [Int]) -> Timeline {
  Timeline.new(List.filled_by(days.size, index => index), days.map(number => day(number)))
}

test "events are in order of time, and then of the caller's list" {
  expect timeline_of([9, 2, 9, 0]).free.map(event => event.index) == [3, 1, 0, 2]
}

test "an event that's removed is no longer free" {
  var timeline = timeline_of([5, 5, 7])
  middle = timeline.free[1]
  timeline.remove([middle])
  expect timeline.free.map(event => event.index) == [0, 2]
  expect timeline.free_at(1) is none and timeline.free_at(2) == timeline.free[1]
}
