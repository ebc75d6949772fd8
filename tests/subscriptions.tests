// Several subscriptions under one key, which can line up as if they were one more frequent series.

import random
import recurring { Rules }
import time
import ./helpers/dates { on }
import ./helpers/descriptions { describe_schedules }
import ./helpers/jumble { Jumble }

const one_year = Jumble {
  beats: [:weeks(1), :weeks(2), :weeks(4), :months(1), :months(3)],
  rules: Rules { tolerance: 72h },
  as_of: on(12, 31),
}

fn every_month(days: [time.Day]) -> List<Moment> {
  var times = List<Moment>()
  for month in 1..=12 { times += days.map(day => on(month, day)) }
  times
}

fn every_days(gap: Int, first: Moment, last: Moment) -> List<Moment> {
  List.filled_by((last - first) / (24h * gap) + 1, turn => first + 24h * (gap * turn))
}

fn moved(times: [Moment], from: Moment, to: Moment) -> List<Moment> {
  times.map(paid => if paid == from { to } else { paid })
}

fn schedules_in(times: [Moment], rules: Rules = one_year.rules) -> List<Text> {
  describe_schedules(Jumble { ..one_year, rules }.at(times).find())
}

test "three billing days aren't one weekly series" {
  expect schedules_in(every_month([5, 12, 20])) == [
    "12 fixed monthly, missed [], next 2027-01-05",
    "12 fixed monthly, missed [], next 2027-01-12",
    "12 fixed monthly, missed [], next 2027-01-20",
  ]
}

test "the 1st and the 15th aren't one fortnightly series" {
  expect schedules_in(every_month([1, 15])) == [
    "12 fixed monthly, missed [], next 2027-01-01",
    "12 fixed monthly, missed [], next 2027-01-15",
  ]
}

test "four billing days aren't weekly series that stop and start" {
  expect schedules_in(every_month([1, 8, 15, 22]), Rules { tolerance: 48h }) == [
    "12 fixed monthly, missed [], next 2027-01-01",
    "12 fixed monthly, missed [], next 2027-01-08",
    "12 fixed monthly, missed [], next 2027-01-15",
    "12 fixed monthly, missed [], next 2027-01-22",
  ]
}

test "billing days are told apart when weekend charges move to Monday" {
  times = every_month([5, 12, 20]).map(due => {
    weekday = time.date(due).weekday()
    if weekday >= 6 { due + 24h * (8 - weekday) } else { due }
  })

  expect schedules_in(times) == [
    "12 fixed monthly, missed [], next 2027-01-20",
    "12 fixed monthly, missed [], next 2027-01-05",
    "12 fixed monthly, missed [], next 2027-01-12",
  ]
}

test "billing days are told apart when one charge is missing" {
  expect schedules_in(every_month([5, 12, 20]).filter(paid => paid != on(6, 12))) == [
    "12 fixed monthly, missed [], next 2027-01-05",
    "12 fixed monthly, missed [], next 2027-01-20",
    "11 fixed monthly, missed [2026-06-12], next 2027-01-12",
  ]
}

test "a fortnightly series with one early payment stays whole" {
  times = moved(every_days(14, on(1, 2), on(12, 18)), on(3, 27), on(3, 26))
  expect schedules_in(times) == ["26 fixed every 2 weeks, missed [], next 2027-01-01"]
}

test "a weekly series with a missed turn and a late payment stays whole" {
  mondays = every_days(7, on(1, 5), on(3, 23)).filter(paid => paid != on(1, 12))
  expect schedules_in(moved(mondays, on(2, 2), on(2, 3)))
    == ["11 fixed weekly, missed [2026-01-12], ended"]
}

test "a series that really drifts stays whole" {
  expect schedules_in(every_days(15, on(1, 5), on(6, 19)))
    == ["12 drifting every 2 weeks, missed [], ended"]
}

test "any three billing days are reported as three monthly series" (seed: u64) {
  var rng = random.new(seed)
  days = List.filled_by<time.Day>(3, _ => 1 + rng.below(28))
  rules = Rules { tolerance: 24h * rng.below(4), allows_drift: rng.below(2) == 0 }
  expect schedules_in(every_month(days), rules).sorted()
    == days.sorted().map(day => "12 fixed monthly, missed [], next 2027-01-{day.zero_pad(2)}")
}

test "billing days are told apart when one is late every third month" {
  slipping = List.filled_by(12, at => on(at + 1, if at % 3 == 1 { 13 } else { 12 }))
  expect schedules_in(every_month([5, 20]) + slipping) == [
    "12 fixed monthly, missed [], next 2027-01-05",
    "12 fixed monthly, missed [], next 2027-01-20",
    "12 fixed monthly, missed [], next 2027-01-12",
  ]
}

test "a series that takes another's place doesn't give way in its turn" {
  // Three series of 13 weeks fit these twelve exactly, and 13 weeks is no multiple of a month.
  slipping = [1, 2, 3].flat_map(month => every_days(91, on(month, 12), on(12, 31)))
  settings = Jumble { ..one_year, beats: [:weeks(1), :months(1), :weeks(13)] }
  (times, name) = each((every_month([5, 20]) + slipping, "monthly"), (slipping, "every 13 weeks"))

  found = settings.at(times).find()
  expect found.map(series => series.cadence.name) == List<Text>.filled(3, name)
}
