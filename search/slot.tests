import ../tests/helpers/dates { day }
import ./helpers { priced_timeline, timeline_of }

fn weekly_slot(turn: Int, tolerance: Tolerance) -> Slot {
  Slot.at_turn(Cadence.weeks(1), day(0), turn, tolerance) else panic("weeks don't run out here")
}

test "a slot reaches as far as the tolerance on both sides" {
  expect weekly_slot(2, 48h) == Slot { earliest: day(12), expected: day(14), latest: day(16) }
  expect weekly_slot(-1, 0s) == Slot { earliest: day(-7), expected: day(-7), latest: day(-7) }
}

test "under a wide tolerance, slots meet without overlapping" {
  expect weekly_slot(0, 1000h).latest == day(3) + 12h
  expect weekly_slot(1, 1000h).earliest == day(3) + 12h + 1us
}

fn nearest_to_day_7(days: [Int]) -> Size? {
  weekly_slot(1, 48h).nearest(timeline_of(days).free)?.index
}

test "the nearest event in the slot is chosen" {
  expect nearest_to_day_7([5, 8, 9]) == 1
  expect nearest_to_day_7([5, 6, 9]) == 1
  expect nearest_to_day_7([4, 9]) == 1
  expect nearest_to_day_7([4, 10]) is none
  expect nearest_to_day_7([]) is none
}

test "of events that are equally near, a slot takes the earlier, and then the first listed" {
  expect nearest_to_day_7([8, 6]) == 1
  expect nearest_to_day_7([1, 6, 6, 6]) == 1
  expect nearest_to_day_7([1, 8, 8, 8]) == 1
}

// Returns the index of the item that day 7 takes after a member of 1000.
fn after_1000(items: [(Int, Int)]) -> Size? {
  weekly_slot(1, 48h).choose(priced_timeline(items).free, :nearest_to(1000), 25)?.index
}

test "a turn takes the nearest amount that's close and on time" {
  expect after_1000([(7, 1050), (9, 1010), (10, 1000), (4, 1000)]) == 1
  expect after_1000([(7, 1251), (7, -1000)]) is none

  // 790 is nearer, but isn't close.
  expect after_1000([(7, 790), (5, 1240)]) == 1
}

test "between amounts that are equally near, a turn goes by time, and then by the list" {
  expect after_1000([(5, 990), (8, 1010), (7, 1011)]) == 1
  expect after_1000([(8, 990), (6, 1010)]) == 1
  expect after_1000([(7, 900), (8, 1010), (8, 990)]) == 1
}

fn stops_at_two(start: Moment, turns: Int) -> Moment? { start + 24h * min(turns, 2) }

test "a step that doesn't advance is reported" {
  cadence = Cadence { name: "stuck", step: stops_at_two }
  expect Slot.at_turn(cadence, day(0), each(2, 3), 0s) fails StalledCadence {
    name: "stuck",
    turn: 3,
    ..,
  }
}
