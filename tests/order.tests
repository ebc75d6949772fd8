// The order of a key's series.

import recurring { Rules }
import ./helpers/dates { on }
import ./plain { Item, Jumble, items_of }

// 7 January can lead a weekly chain astray, until this monthly series has taken it.
fn with_each_7th(times: [Moment]) -> Jumble {
  all = times + List.filled_by(6, at => on(at + 1, 7))
  Jumble {
    items: items_of(all.map(paid => (0, paid))).map(item => Item { ..item, amount: 999 }),
    beats: [:days(7), :months(1)],
    rules: Rules { tolerance: 48h },
    as_of: on(7, 1),
    max_change: 25,
  }
}

test "a series that was found later comes first if it's better supported" {
  case = with_each_7th(List.filled_by(7, at => on(1, 1) + 192h * at))
  found = each(case.find(), case.find_with_amounts().map(priced => priced.series))
  expect found.map(series => (series.members.size, series.timing))
    == [(7, :drifting), (6, :fixed(on(1, 7)))]
  expect found.map(series => series.cadence.name) == ["every 7 days", "monthly"]
}

test "a duplicate's tie goes to the series that's reported first" {
  // 8 February is a day from a turn of each.
  weekly = [on(1, 1), on(1, 9), on(1, 17), on(1, 25), on(2, 2), on(2, 9), on(2, 18)]
  found = with_each_7th(weekly + [on(2, 8)]).find_with_amounts()
  expect found.map(priced => priced.series.members.size) == [7, 6]
  expect found.map(priced => priced.duplicates.map(one => (one.index, one.member_index)))
    == [[(7, 5)], []]
}
