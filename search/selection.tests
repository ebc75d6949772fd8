import ../tests/helpers/dates { day_of }
import ./helpers { priced_timeline, timeline_of, within_a_day }

// Describes each chain by its cadence and its days.
fn select(days: [Int], terms: Terms = within_a_day) -> List<Text> {
  cadences = [Cadence.weeks(1), Cadence.weeks(2), Cadence.days(10)]
  select_chains(timeline_of(days), cadences, terms)
    .map(chain => "{chain.schedule.cadence.name} {chain.hits.map(hit => day_of(hit.event.time))}")
}

test "overlapping series are told apart" {
  expect select([0, 3, 7, 10, 14, 17, 21]) == ["weekly [0, 7, 14, 21]", "weekly [3, 10, 17]"]
  expect select([0, 0, 7, 7, 14, 14]) == ["weekly [0, 7, 14]", "weekly [0, 7, 14]"]
}

test "an item that two series want goes to the better supported" {
  expect select([0, 4, 7, 14, 21, 24, 28, 34]) == ["weekly [0, 7, 14, 21, 28, 34]"]
  expect select([0, 4, 7, 14, 21, 24, 28, 44])
    == ["weekly [0, 7, 14, 21, 28]", "every 10 days [4, 24, 44]"]
}

test "a stray item doesn't make a fortnightly series weekly" {
  expect select([0, 14, 21, 28, 42]) == ["every 2 weeks [0, 14, 28, 42]"]
}

test "a missed turn doesn't make a weekly series fortnightly" {
  expect select([0, 7, 14, 28, 35, 42]) == ["weekly [0, 7, 14, 28, 35, 42]"]
}

test "a series is found whole when its first item is off schedule" {
  expect select([1, 6, 14, 22, 27]) == ["weekly [1, 6, 14, 22, 27]"]
}

test "a chain that's too short is no series" {
  expect select([]) == []
  expect select([0, 7]) == []
  expect select([0, 7], Terms { ..within_a_day, tolerance: 0s, min_members: 2 })
    == ["weekly [0, 7]"]
  expect select([0, 7, 14], Terms { ..within_a_day, tolerance: 0s, min_members: 4 }) == []
}

test "of two drifting chains with equal support, the earlier comes first" {
  expect select([0, 8, 16, 24, 100, 108, 116, 124])
    == ["weekly [0, 8, 16, 24]", "weekly [100, 108, 116, 124]"]
}

test "of drifting chains with equal support, the cadence that's listed first wins" {
  (first, second) = each(("a", "b"), ("b", "a"))
  cadences = [Cadence.fixed_gap(first, 168h), Cadence.fixed_gap(second, 168h)]
  [chain] =
    select_chains(timeline_of([0, 8, 16, 24]), cadences, within_a_day) else panic("one chain")
  expect chain.schedule.timing == :drifting and chain.schedule.cadence.name == first
}

test "a nearer item can lead a drifting chain astray, and then no series is found" {
  terms = Terms { ..within_a_day, min_members: 4 }
  expect select([0, 8, 16, 24], terms) == ["weekly [0, 8, 16, 24]"]
  expect select([0, 7, 8, 16, 24], terms) == []
}

// From a day that isn't a multiple of 10, the turns are numbered from three weeks before it.
fn misnumbered(start: Moment, turns: Int) -> Moment? {
  start + 168h * if day_of(start) % 10 == 0 { turns } else { turns - 3 }
}

// This once panicked: the search gave up at a turn that came before all the events that were left.
test "taking an earlier series doesn't cut a drifting chain short" {
  timeline = timeline_of([-100, -93, -86, -79, 0, 8, 16])
  cadences = [Cadence { name: "misnumbered", step: misnumbered }]
  chains = select_chains(timeline, cadences, Terms { ..within_a_day, max_missed_in_a_row: 3 })
  expect chains.map(chain => chain.hits.map(hit => day_of(hit.event.time)))
    == [[-100, -93, -86, -79], [0, 8, 16]]
}

test "a fixed chain that was led astray takes its place once the strays are taken" {
  // Whichever of these it starts from, a stray is nearer in amount on the way, and is a dead end.
  rising = [(0, 100), (7, 120), (14, 144), (21, 170)]
  strays = [(7, 85), (7, 165), (14, 98), (14, 190)]
  others = strays.flat_map(((day, amount)) => [0, 10, 20, 30].map(gap => (day + gap, amount)))
  later = [(100, 500), (107, 510), (114, 520), (121, 530)]

  terms = Terms {
    ..within_a_day,
    tolerance: 0s,
    min_members: each(3, 4),
    allows_drift: false,
    max_change: 25,
  }

  timeline = priced_timeline(rising + others + later)
  chains = select_chains(timeline, [Cadence.weeks(1), Cadence.days(10)], terms)
  expect chains[4..].map(chain => chain.hits.map(hit => hit.event.amount))
    == [[100, 120, 144, 170], [500, 510, 520, 530]]
}
