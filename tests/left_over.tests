// A series that's given another cadence, or takes another's place, can have an item on one of its
// turns that it wasn't grown with.

import recurring { Cadence, Rules }
import ./helpers/comparing { series_in_days }
import ./helpers/dates { on }

test "a monthly series that was paid on its day in June hasn't ended in July" {
  times = [(1, 13), (2, 12), (3, 12), (6, 12), (1, 17), (2, 3), (2, 16)].map(
    ((month, day)) => on(month, day)
  )
  cadences = [Cadence.weeks(1), Cadence.weeks(2), Cadence.months(1)]
  rules = Rules { tolerance: 48h, allows_drift: false }
  [monthly, _] = recurring.find(times, _ => 0, paid => paid, cadences, rules, as_of: on(7, 1))
    else panic("two series")
  expect monthly.members.map(member => member.index) == [0, 1, 2, 3]
  expect monthly.next_expected == on(7, 12) and not monthly.has_ended
}

test "a fixed schedule doesn't miss a turn that an item is left on" {
  expect series_in_days([46, 63, 93, 93, 98, 117, 123, 135], [16, 44, 30], 4, min_members: 2)
    == ["every 30 days [63, 93, 123]", "every 44 days [46, 93, 135]", "every 16 days [98, 117]"]
}

test "a fixed schedule doesn't begin after a turn that an item is left on" {
  expect series_in_days([19, 20, 32, 38, 44, 45, 55, 60, 60, 64], [4, 9, 13], 2, min_members: 3)
    == ["every 9 days [19, 38, 45, 55, 64]", "every 13 days [20, 32, 44, 60]"]
}

test "a fixed schedule doesn't stop before a turn that an item is left on" {
  expect series_in_days([2, 15, 18, 25, 38, 47, 69], [6, 5], 2, min_members: 3)
    == ["every 6 days [2, 15, 18, 25, 38, 47, 69]"]
}

test "a drifting series doesn't stop before a turn that an item is left on" {
  expect series_in_days([3, 9, 19, 20, 31, 36, 50, 53], [5, 4, 14], 1, min_members: 3)
    == ["every 5 days [3, 9, 20, 31, 36, 50]"]
}

test "an item that two series have room for joins the first" {
  expect series_in_days([24, 24, 28, 28, 60, 60, 118], [5, 12, 18], 4, min_members: 2)
    == ["every 5 days [24, 28]", "every 18 days [24, 60, 118]", "every 18 days [28, 60]"]
}
