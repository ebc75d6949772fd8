import ./helpers { priced_timeline, within_a_day }

// Returns the day and amount that join a weekly chain of 100 on day 0, and 120 on days 21 and 28.
fn joiner(left_over: [(Int, Int)]) -> (Int, Int)? {
  terms = Terms { ..within_a_day, max_change: 25 }
  members = priced_timeline([(0, 100), (21, 120), (28, 120)]).free
  chain = Chain.fixed(members, members[0], Cadence.weeks(1), terms) else panic("no chain")
  join = try first_join([chain], priced_timeline(left_over).free, [Cadence.weeks(1)], terms)
  left_over[join.event.index]
}

test "an item only joins if it's close to each neighbor that it would have" {
  expect joiner([(7, 95), (14, 126), (-7, 126), (35, 95)]) is none

  item = each((7, 96), (14, 125), (-7, 80), (35, 150))
  expect joiner([item]) == item
}

test "of the items that could join, the nearest in time does, whatever its amount" {
  expect joiner([(8, 100), (7, 125), (7, 100), (14, 100)]) == (7, 125)
  expect joiner([(7, 90), (8, 100), (6, 110)]) == (6, 110)
  expect joiner([(7, 90), (14, 110)]) == (14, 110)
  expect joiner([(34, 120), (35, 150)]) == (35, 150)
}
