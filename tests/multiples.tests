// Series that would fit a multiple of their cadence more closely, as a monthly one fits twelve
// yearly ones.

import random
import recurring { PriceChange, Rules, Series }
import time
import ./helpers/beat { Beat }
import ./helpers/comparing { series_in_days }
import ./helpers/dates { on }
import ./helpers/descriptions { describe_schedules }
import ./helpers/jumble { Jumble }

// 09:00 in London, on a day that's clear of the changes of the clocks.
fn londons_5th(year: Int, month: time.Month) -> Moment {
  on(month, 5, year) + if 4 <= month <= 10 { 8h } else { 9h }
}

fn each_month(years: [Int], charged: fn(Int, time.Month) -> Moment) -> List<Moment> {
  years.flat_map(year => List.filled_by(12, at => charged(year, at + 1)))
}

const monthly_or_yearly = Jumble { beats: [:months(1), :months(12)], as_of: on(12, 31, year: 2027) }
const monthly_or_quarterly = Jumble { ..monthly_or_yearly, beats: [:months(1), :months(3)] }

// Returns the series, which both searches have to agree on.
fn found_by_both(case: Jumble) -> List<Series<Int>> {
  found = case.find()
  expect case.find_with_amounts().map(priced => priced.series) == found
  found
}

test "a monthly subscription that keeps local time isn't twelve yearly ones" {
  found = found_by_both(monthly_or_yearly.at(each_month([2023, 2024, 2025], londons_5th)))
  expect describe_schedules(found) == ["36 drifting monthly, missed [], ended"]
  expect found[0].next_expected == on(1, 5) + 9h and found[0].has_ended
}

test "a monthly subscription that keeps local time stays whole through a price rise" {
  var case = monthly_or_yearly.at(each_month([2023, 2024, 2025], londons_5th))
  for edit item in case.items {
    if item.time >= on(7, 1, year: 2024) { item.amount = 1099 }
  }

  found = case.find_with_amounts()
  expect describe_schedules(found.map(priced => priced.series))
    == ["36 drifting monthly, missed [], ended"]
  expect found[0].series == case.find()[0] and found[0].has_set_price
  expect found[0].price_changes
    == [PriceChange { time: londons_5th(2024, 7), old_amount: 999, new_amount: 1099 }]
}

test "a monthly subscription that keeps local time stays whole if it misses a month" {
  times = each_month([2022, 2023, 2024, 2025], londons_5th)
    .filter(charged => charged != londons_5th(2023, 6))
  expect describe_schedules(found_by_both(monthly_or_yearly.at(times)))
    == ["47 drifting monthly, missed [2023-06-05], ended"]
}

test "rent that's a day late each January isn't twelve yearly series" {
  times = each_month([2023, 2024, 2025], (year, month) => on(month, 1 + Int(month == 1), year))
  found = found_by_both(monthly_or_yearly.at(times))
  expect describe_schedules(found) == ["36 fixed monthly, missed [], ended"]
  expect found[0].next_expected == on(1, 1)
}

test "a monthly subscription that's late every third month isn't three quarterly ones" {
  times = each_month([2026], (year, month) => on(month, 12 + Int(month % 3 == 2), year))
  found = found_by_both(monthly_or_quarterly.at(times))
  expect describe_schedules(found) == ["12 fixed monthly, missed [], ended"]
  expect found[0].next_expected == on(1, 12, year: 2027)
}

test "a series gives way to a multiple that leaves fewer empty turns" {
  times = [1, 4, 7, 10].flat_map(month => [on(month, 5), on(month + 1, 6)])
  expect describe_schedules(found_by_both(monthly_or_quarterly.at(times)))
    == List.filled(2, "4 fixed every 3 months, missed [], ended")
}

test "a month is no multiple of a fortnight, though it's two from the members in February" {
  times = [1, 15].flat_map(day => List.filled_by(11, at => on(at + 2, day)))
  settings = Jumble {
    ..monthly_or_yearly,
    beats: [:days(14), :months(1)],
    rules: Rules { tolerance: 72h },
  }

  expect describe_schedules(found_by_both(settings.at(times)))
    == List.filled(2, "11 fixed monthly, missed [], ended")
}

test "two fortnightly series on alternate weeks pass for a weekly one" {
  times = List.filled_by(12, week => on(1, 5) + 168h * week + 24h * (week % 2))
  settings = Jumble { ..monthly_or_yearly, beats: [:days(7), :days(14)] }
  expect describe_schedules(found_by_both(settings.at(times)))
    == ["12 fixed every 7 days, missed [], ended"]
}

test "a subscription that skips the same months every year is still split" {
  times =
    each_month([2023, 2024, 2025], londons_5th).filter(charged => time.date(charged).month != 8)
  expect describe_schedules(found_by_both(monthly_or_yearly.at(times)))
    == [1, 2, 3, 4, 5, 6, 7, 9, 10, 11, 12].map(
      month => "3 fixed every 12 months, missed [], next {time.date(on(month, 5))}"
    )
}

// The lateness repeats with the longer cadence, which therefore fits the charges exactly.
test "one subscription that misses no turn is never split, however its lateness repeats" (
  seed: u64,
) {
  var rng = random.new(seed)
  count = 2 + rng.below(11)
  (own, longer): (Beat, Beat) = each((:days(7), :days(7 * count)), (:months(1), :months(count)))
  delays = List.filled_by(count, _ => 1h * rng.below(25))
  start = on(1 + rng.below(12), 1 + rng.below(27), year: 2023)
  times = List.filled_by(count * (3 + rng.below(3)), at => own.due(start, at) + delays[at % count])

  var case = Jumble { ..monthly_or_yearly, beats: [own, longer] }.at(times)
  case.rules.allows_drift = rng.below(2) == 0
  expect found_by_both(case).map(series => series.members.size) == [times.size]
}

test "a series stays whole if a multiple would leave as many turns empty" {
  expect series_in_days([15, 21, 31, 31, 33, 39, 41, 45], [5, 15, 10], 1, min_members: 2)
    == ["every 5 days [15, 21, 31, 41, 45]", "every 5 days [33, 39]"]
  expect series_in_days([12, 12, 14, 14, 30, 30, 59], [3, 6, 9], 2, min_members: 2)
    == ["every 3 days [12, 14]", "every 3 days [12, 14]", "every 9 days [30, 59]"]
}
