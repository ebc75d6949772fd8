import ../tests/helpers/dates { day, day_of }
import ./helpers { priced_timeline, timeline_of, within_a_day }

// Returns the day and the turn of each hit in the weekly chain through the day `start`.
fn weekly(days: [Int], start: Int, terms: Terms = within_a_day) -> List<(Int, Int)> {
  events = timeline_of(days).free
  event = events.first_where(event => event.time == day(start)) else panic("no such start")
  chain = Chain.fixed(events, event, Cadence.weeks(1), terms) else panic("weeks start anywhere")
  chain.hits.map(hit => (day_of(hit.event.time), hit.turn))
}

test "a chain grows both ways, past items that don't belong" {
  expect weekly([1, 3, 7, 10, 13, 22], 7) == [(1, -1), (7, 0), (13, 1), (22, 2)]
}

test "lateness doesn't add up" { expect weekly([0, 8, 16, 24], 0) == [(0, 0), (8, 1)] }

test "a chain bridges as many missed turns as the rules allow" {
  days = [0, 28, 49, 70, 98]
  expect weekly(days, 49) == [(28, -3), (49, 0), (70, 3)]
  expect weekly(days, 49, Terms { ..within_a_day, tolerance: 0s, max_missed_in_a_row: 1 })
    == [(49, 0)]
}

test "with no limit on missed turns, a chain stops at the ends of the timeline" {
  expect weekly([0, 700, 703], 700, Terms {
    ..within_a_day,
    tolerance: 0s,
    max_missed_in_a_row: 1 << 56,
  }) == [(0, -100), (700, 0)]
}

// Grows the weekly chain through the item at `start`, where amounts may change by a quarter.
fn priced_weekly(items: [(Int, Int)], start: Size) -> Chain {
  events = priced_timeline(items).free
  event = events.first_where(event => event.index == start) else panic("no such start")
  Chain.fixed(events, event, Cadence.weeks(1), Terms { ..within_a_day, max_change: 25 })
    else panic("weeks start anywhere")
}

test "each way, a turn goes by the amount of the member that it's growing from" {
  items = [(0, 64), (0, 100), (7, 80), (14, 100), (21, 200), (28, 125), (35, 100), (35, 140)]
  expect priced_weekly(items, 3).hits.map(hit => hit.event.amount) == [64, 80, 100, 125, 140]
}

test "a gap of one step counts three times if its amounts are equal, and otherwise once" {
  expect priced_weekly([(0, 100), (7, 100), (14, 101), (28, 101)], 0).support().steadiness == 4
}

fn tenth_days(start: Moment, turns: Int) -> Moment? { day(((day_of(start) + 5) / 10 + turns) * 10) }

test "a start has to be within tolerance of its own turn" {
  events = timeline_of([3, 11, 20]).free
  cadence = Cadence { name: "tenth days", step: tenth_days }
  expect Chain.fixed(events, events[0], cadence, within_a_day) is none
  expect Chain.fixed(events, events[1], cadence, within_a_day) is some(chain)
    and chain.hits.map(hit => hit.expected) == [day(10), day(20)]
}

test "a drifting chain steps from its latest member" {
  events = timeline_of([0, 8, 16, 31, 40]).free
  chain = Chain.drifting(events, events[0], Cadence.weeks(1), within_a_day) else panic("no chain")
  expect chain.hits.map(hit => day_of(hit.expected)) == [0, 7, 15, 30]
  expect chain.missed_times() == [day(23)] and chain.next_expected() == day(38)
}

fn tenth_days_rounded_down(start: Moment, turns: Int) -> Moment? {
  day((day_of(start) / 10 + turns) * 10)
}

test "a drifting member doesn't follow itself" {
  events = timeline_of([0, 9, 20]).free
  cadence = Cadence { name: "tenth days", step: tenth_days_rounded_down }
  chain = Chain.drifting(events, events[0], cadence, within_a_day) else panic("no chain")
  expect chain.hits.map(hit => day_of(hit.event.time)) == [0, 9, 20]
}

// Counts the empty turns of the weekly chain through days 14, 28 and 35, during another chain.
fn empty_turns_between(first: Int, last: Int, enough: Size = 9) -> Size {
  events = timeline_of([14, 28, 35]).free
  chain = Chain.fixed(events, events[0], Cadence.weeks(1), within_a_day) else panic("no chain")
  ends = timeline_of([first, last]).free
  other =
    Chain.fixed(ends, ends[0], Cadence.days(last - first), within_a_day) else panic("no chain")
  chain.empty_turns_during(other, enough)
}

test "an empty turn counts even at the very time of the other chain's first or last event" {
  expect empty_turns_between(7, 42) == 3
  expect empty_turns_between(8, 41) == 1
  expect empty_turns_between(14, 21) == 1 and empty_turns_between(14, 20) == 0
  expect empty_turns_between(21, 28) == 1 and empty_turns_between(22, 28) == 0
  expect empty_turns_between(28, 700, enough: 4) == 4
}
