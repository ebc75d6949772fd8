import ../tests/helpers/dates { day_of }
import ./helpers { timeline_at, timeline_of, within_a_day }
import ./selection { select_chains }

// Describes each chain by its cadence and its days. Two members are enough, to keep the cases
// small.
fn select_with(days: [Int], cadences: [Cadence], tolerance_days: Int) -> List<Text> {
  terms = Terms { ..within_a_day, tolerance: 24h * tolerance_days, min_members: 2 }
  select_chains(timeline_of(days), cadences, terms)
    .map(chain => "{chain.schedule.cadence.name} {chain.hits.map(hit => day_of(hit.event.time))}")
}

fn select(days: [Int], gaps: [Int], tolerance_days: Int) -> List<Text> {
  select_with(days, gaps.map(gap => Cadence.days(gap)), tolerance_days)
}

test "with equally many empty turns, exactly half the distance isn't enough" {
  // The members are two days off in total, and would be one day off as [5, 14] and [10, 18].
  expect select([5, 10, 14, 18], [5, 9], 2) == ["every 5 days [5, 10, 14, 18]"]
  expect select([5, 10, 14, 19], [5, 9], 2) == ["every 9 days [5, 14]", "every 9 days [10, 19]"]
}

test "a series doesn't give way to its own cadence" {
  // As [9, 15, 19, 27] and [12, 16, 23], the members would be two days off and not six.
  expect select([9, 12, 15, 16, 19, 23, 27], [6], 2)
    == ["every 6 days [9, 15, 19, 23, 27]", "every 6 days [12, 16]"]
}

test "a series gives way to the cadence that leaves the fewest empty turns" {
  days = [5, 16, 21, 32]
  expect select(days, [5, 11], 3) == ["every 11 days [5, 16]", "every 11 days [21, 32]"]
  expect select(days, [5, 11, 16], 3) == ["every 16 days [5, 21]", "every 16 days [16, 32]"]
}

test "with equally many empty turns, a series gives way to the fewest series" {
  days = [3, 10, 12, 17, 19, 26, 26]
  expect select(days, [4, 9], 1).size == 3
  expect select(days, [4, 9, 7], 1) == ["every 7 days [3, 10, 17]", "every 7 days [12, 19, 26]"]
}

test "with equally many empty turns and series, a series gives way to the least distance" {
  days = [16, 19, 31, 34]
  expect select(days, [7, 14], 3) == ["every 14 days [16, 31]", "every 14 days [19, 34]"]
  expect select(days, [7, 14, 15], 3) == ["every 15 days [16, 31]", "every 15 days [19, 34]"]
}

test "between cadences that tie in every way, a series gives way to the first listed" {
  (first, second) = each(("a", "b"), ("b", "a"))
  cadences = [Cadence.days(5), Cadence.fixed_gap(first, 216h), Cadence.fixed_gap(second, 216h)]
  expect select_with([5, 10, 14, 19], cadences, 2) == ["{first} [5, 14]", "{first} [10, 19]"]
}

test "a series that takes another's place still misses the fewest turns" {
  days = [0, 11, 14, 18]
  expect select(days, [4, 7], 2) == ["every 7 days [11, 18]", "every 7 days [0, 14]"]
  expect select(days, [4, 7, 12], 2) == ["every 7 days [11, 18]", "every 12 days [0, 14]"]
}

test "a series is judged under the cadence that misses the fewest turns" {
  // The best supported chain misses more turns than this one, and would have given way.
  expect select([14, 18, 21, 23, 29, 39], [4, 7, 11], 2) == ["every 4 days [14, 18, 23, 29, 39]"]
}

test "the series that one might give way to are judged with their fewest missed turns" {
  // Alone, every 10 days finds [30, 51, 68, 95, 105, 115]. As best supported, that's near enough to
  // days 95 to 115 for them to give way, but not on the schedule that misses the fewest turns.
  expect select([30, 51, 68, 95, 100, 105, 110, 115], [4, 10], 5)
    == ["every 4 days [95, 100, 105, 110, 115]", "every 10 days [30, 51, 68]"]
}

test "the empty turns of a very short cadence aren't all counted" {
  cadences = [Cadence.weeks(1), Cadence.fixed_gap("tick", 1us)]
  times = [0h, 168h, 337h].flat_map(at => [0us, 1us].map(tick => Moment.epoch() + at + tick))
  timeline = timeline_at(times)
  chains =
    select_chains(timeline, cadences, Terms { ..within_a_day, tolerance: 2h, min_members: 2 })
  expect chains.map(chain => chain.schedule.cadence.name) == ["weekly", "weekly"]
}
