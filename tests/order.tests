// The order of a key's series.

import recurring { Rules }
import ./amounts { on }
import ./plain { Item, Jumble, items_of }

test "a series that was found later comes first if it's better supported" {
  // 7 January leads the weekly chain astray, until the monthly series has taken it.
  times = List.filled_by(7, at => on(1, 1) + 192h * at) + List.filled_by(6, at => on(at + 1, 7))
  case = Jumble {
    items: items_of(times.map(paid => (0, paid))).map(item => Item { ..item, amount: 999 }),
    beats: [:days(7), :months(1)],
    rules: Rules { tolerance: 48h },
    as_of: on(7, 1),
    max_change: 25,
  }

  found = each(case.find(), case.find_with_amounts().map(priced => priced.series))
  expect found.map(series => (series.members.size, series.timing))
    == [(7, :drifting), (6, :fixed(on(1, 7)))]
  expect found.map(series => series.cadence.name) == ["every 7 days", "monthly"]
}
