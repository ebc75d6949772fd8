import ./helpers { timeline_of }

test "events are in order of time, and then of the caller's list" {
  expect timeline_of([9, 2, 9, 0]).free.map(event => event.index) == [3, 1, 0, 2]
}

test "an event that's removed is no longer free" {
  var timeline = timeline_of([5, 5, 7])
  middle = timeline.free[1]
  timeline.remove([middle])
  expect timeline.free.map(event => event.index) == [0, 2]
  expect timeline.free_at(1) is none and timeline.free_at(2) == timeline.free[1]
}

test "leaving repeats keeps the same events, in the same order" (days: List<u8>, picks: List<u8>) {
  var plain = timeline_of(days.map(number => Int(number))), quick = copy plain
  for pick in picks {
    if plain.free.is_empty() { break }
    event = plain.free[Int(pick) % plain.free.size]
    plain.remove([event])
    quick.remove_leaving_repeats([event])

    var distinct = copy quick.free
    distinct.dedup()
    expect distinct == plain.free and quick.free_at(event.order) is none
  }
}
