// The order of a key's series.

import ./helpers/dates { on }
import ./helpers/jumble { Jumble }

// 7 January can lead a weekly chain astray, until this monthly series has taken it.
const each_7th = List.filled_by(6, at => on(at + 1, 7))

test "a series that was found later comes first if it's better supported" {
  case = Jumble {}.at(List.filled_by(7, at => on(1, 1) + 192h * at) + each_7th)
  found = each(case.find(), case.find_with_amounts().map(priced => priced.series))
  expect found.map(series => (series.members.size, series.timing))
    == [(7, :drifting), (6, :fixed(on(1, 7)))]
  expect found.map(series => series.cadence.name) == ["weekly", "monthly"]
}

test "a duplicate's tie goes to the series that's reported first" {
  // 8 February is a day from a turn of each.
  weekly = [on(1, 1), on(1, 9), on(1, 17), on(1, 25), on(2, 2), on(2, 9), on(2, 18)]
  found = Jumble {}.at(weekly + [on(2, 8)] + each_7th).find_with_amounts()
  expect found.map(priced => priced.series.members.size) == [7, 6]
  expect found.map(priced => priced.duplicates.map(one => (one.index, one.member_index)))
    == [[(7, 5)], []]
}
