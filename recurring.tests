import time
import ./tests/helpers/dates { on }

data Payment { payee: Text, paid: Moment }

// `days` are in 2026, as in "01-31 02-28".
fn payments(payee: Str, days: Str) -> List<Payment> {
  days.words().map(day => {
    date = time.Date.parse("2026-{day}") else panic("not a date")
    Payment { payee, paid: date.start_of_day() }
  })
}

const year_end = on(12, 31)
const within_two_days = Rules { tolerance: 48h }

fn find_in(
  items: [Payment],
  rules: Rules = within_two_days,
  as_of: Moment = year_end,
) -> List<Series<Text>> {
  cadences = [Cadence.weeks(1), Cadence.weeks(2), Cadence.weeks(4), Cadence.months(1)]
  find(items, item => item.payee, item => item.paid, cadences, rules, as_of)
}

fn summary(found: [Series<Text>]) -> List<Text> {
  found.map(series => "{series.key} {series.cadence.name} {series.members.map(m => m.index)}")
}

test "a series reports its members and its missed turns" {
  [rent] = find_in(payments("rent", "05-01 01-01 02-03 02-17 06-01")) else panic("one series")
  expect rent.key == "rent" and rent.cadence == Cadence.months(1)
  expect rent.members == [
    Member { index: 1, time: on(1, 1), expected: on(1, 1), turn: 0 },
    Member { index: 2, time: on(2, 3), expected: on(2, 1), turn: 1 },
    Member { index: 0, time: on(5, 1), expected: on(5, 1), turn: 4 },
    Member { index: 4, time: on(6, 1), expected: on(6, 1), turn: 5 },
  ]

  expect rent.missed == [on(3, 1), on(4, 1)]
}

test "items with different keys never make one series" {
  expect find_in(payments("a", "01-01 01-15") + payments("b", "01-08 01-22")).is_empty()
}

test "keys come in the list's order, each with its best series first" {
  items = payments("phone", "01-20 02-20 03-20")
    + payments("gym", "01-05 01-12 01-19")
    + payments("phone", "01-09 02-09 03-09 04-09")
  expect summary(find_in(items))
    == ["phone monthly [6, 7, 8, 9]", "phone monthly [0, 1, 2]", "gym weekly [3, 4, 5]"]
}

test "month ends are one series with no tolerance, even from February" {
  found = find_in(payments("pay", "02-28 03-31 04-30 05-31"), Rules { tolerance: 0s })
  expect summary(found) == ["pay monthly [0, 1, 2, 3]"]
}

test "monthly and four-weekly are told apart when the tolerance allows both" {
  rules = Rules { tolerance: 96h }
  expect summary(find_in(payments("a", "01-10 02-10 03-10"), rules)) == ["a monthly [0, 1, 2]"]
  expect summary(find_in(payments("a", "01-10 02-07 03-07"), rules))
    == ["a every 4 weeks [0, 1, 2]"]
}

test "with no items or no cadences, there's no series" {
  items = payments("gym", "01-05 01-12 01-19")
  expect find_in([]).is_empty()
  expect find(items, item => item.payee, item => item.paid, [], within_two_days, year_end)
    .is_empty()
}

fn stand_still(start: Moment, _turns: Int) -> Moment? { start }

test "a cadence that doesn't advance is refused" {
  items = payments("gym", "01-05 01-12 01-19")
  cadences = [Cadence { name: "never", step: stand_still }]
  expect find(
    items,
    item => item.payee,
    item => item.paid,
    cadences,
    within_two_days,
    year_end,
  ) fails StalledCadence { name: "never", .. }
}

test "the next turn follows the schedule, and not a late payment or a short month" {
  expect find_in(payments("a", "01-01 02-01 03-03"))[0].next_expected == on(4, 1)
  expect find_in(payments("a", "01-31 03-31 04-30"), Rules { tolerance: 0s })[0].next_expected
    == on(5, 31)
}

test "a series ends once the last turn that could continue it is out of tolerance" {
  items = payments("gym", "01-05 01-12 01-19")
  expect not find_in(items, as_of: on(1, 1, year: 2025))[0].has_ended
  expect not find_in(items, as_of: on(2, 11))[0].has_ended
  expect find_in(items, as_of: on(2, 11) + 1us)[0].has_ended

  strict = Rules { tolerance: 0s, max_missed_in_a_row: 0 }
  expect not find_in(items, strict, on(1, 26))[0].has_ended
  expect find_in(items, strict, on(1, 27))[0].has_ended
}

test "a series that may miss any number of turns doesn't end" {
  patient = Rules { tolerance: 0s, max_missed_in_a_row: 1 << 56 }
  expect not find_in(payments("gym", "01-05 01-12 01-19"), patient)[0].has_ended
}

test "a series ends with its calendar" {
  items = [10, 11, 12].map(month => Payment { payee: "a", paid: on(month, 1, year: 9999) })
  [series] = find_in(items) else panic("one series")
  expect series.next_expected is none and series.has_ended
}

test "a series that slips a little each time is followed" {
  items = payments("boiler", "01-10 02-12 03-14 04-15 06-17 07-19")
  [series] = find_in(items, as_of: on(10, 21)) else panic("one series")
  expect series.timing == :drifting and series.members.size == 6
  expect series.missed == [on(5, 15)]
  expect series.next_expected == on(8, 19) and not series.has_ended
}

test "one late payment isn't drift" {
  expect find_in(payments("rent", "01-01 02-03 03-01 04-01"))[0].timing == :fixed(on(1, 1))
}

test "with drift or without, the 1st and the 15th can't pass for one fortnightly series" {
  var items = List<Payment>()
  for month in 1..=12 {
    items += payments("pay", "{month.zero_pad(2)}-01 {month.zero_pad(2)}-15")
  }

  found = find_in(items, Rules { tolerance: 72h, allows_drift: each(true, false) })
  expect found.map(series => "{series.members.size} {series.cadence.name}")
    == ["12 monthly", "12 monthly"]
}

fn times_by_series(items: [Payment], rules: Rules) -> List<List<Moment>> {
  find_in(items, rules).map(series => series.members.map(member => member.time))
}

test "the list's order doesn't change which times make a series" (days: List<u8>, hours: u8) {
  items = days.map(day => Payment { payee: "a", paid: on(1, 1) + 24h * Int(day) })
  rules = Rules { tolerance: 1h * Int(hours) }
  expect times_by_series(items, rules) == times_by_series(items.reversed(), rules)
}

test "any times and any tolerance are accepted" (
  times: List<Moment>,
  tolerance: Tolerance,
  as_of: Moment,
) {
  items = times.map(paid => Payment { payee: "a", paid })
  for series in find_in(items, Rules { tolerance, min_members: 2 }, as_of) {
    expect series.members.all(member => (member.time - member.expected).abs() <= tolerance)
  }
}

test "a series is found at either end of time" {
  end = Moment.checked_from_micros(each(-(1 << 59), (1 << 59) - (336h).micros()))
    else panic("in range")
  items = [0h, 168h, 336h].map(offset => Payment { payee: "a", paid: end + offset })
  expect summary(find_in(items)) == ["a weekly [0, 1, 2]"]
}

test "a wide tolerance doesn't make a series of a burst" {
  items = List.filled_by(9, hour => Payment { payee: "a", paid: on(1, 1) + 1h * hour })
  expect find_in(items, Rules { tolerance: 1000h }).is_empty()
}

// A Saturday or a Sunday steps from the Friday before it.
fn weekdays(start: Moment, turns: Int) -> Moment? {
  date = time.date(start)
  position = min(date.weekday() - 1, 4) + turns
  (try date.monday().plus_days(position.floor_div(5) * 7 + position.floor_mod(5))).start_of_day()
}

test "a caller's own cadence can skip weekends" {
  items = payments("lunch", "01-08 01-09 01-10 01-12 01-14 01-15 01-16")
  cadences = [Cadence { name: "weekdays", step: weekdays }]
  rules = Rules { tolerance: 0s }
  found = find(items, item => item.payee, item => item.paid, cadences, rules, year_end)
  expect summary(found) == ["lunch weekdays [0, 1, 3, 4, 5, 6]"]
  expect found[0].missed == [on(1, 13)] and found[0].next_expected == on(1, 19)
}

test "a change of the clocks makes a series drift, so it keeps to the 28th after February" {
  summer = [5, 6, 7, 8, 9].map(month => on(month, 30, year: 2025) + 8h)
  autumn = [10, 11, 12].map(month => on(month, 30, year: 2025))
  winter = (autumn + [on(1, 30), on(2, 28)]).map(date => date + 9h)
  items = (summer + winter).map(paid => Payment { payee: "a", paid })

  [drifting] = find_in(items) else panic("one series")
  expect drifting.members.size == 10 and drifting.timing == :drifting
  expect drifting.next_expected == on(3, 28) + 9h

  [fixed] = find_in(items, Rules { tolerance: 48h, allows_drift: false }) else panic("one series")
  expect fixed.members.size == 10 and fixed.next_expected == on(3, 30) + 8h
}
