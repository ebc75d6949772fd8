// Charges that repeat a member of a series, but are members of another.

import recurring { Duplicate, PricedSeries }
import ./helpers/charges { charge, duplicate, monthly, priced_series_in, the_six }

fn members_of(found: [PricedSeries<Int>]) -> List<List<Int>> {
  found.map(priced => priced.series.members.map(member => member.index))
}

fn possible_in(found: [PricedSeries<Int>]) -> List<List<Duplicate>> {
  found.map(priced => priced.possible_duplicates)
}

test "a second charge is reported though it makes a series with two purchases" {
  extra = [charge(3, 5, 999), charge(3, 20, 899), charge(4, 9, 799), charge(5, 6, 999)]
  found = priced_series_in(the_six() + extra)
  expect found.map(priced => priced.series.cadence.name) == ["monthly", "weekly"]
  expect members_of(found) == [[0, 1, 2, 3, 4, 5], [6, 7, 8]]
  expect found.map(priced => priced.duplicates) == [[duplicate(9, 5, 6, repeats: 4)], []]
  expect possible_in(found) == [[duplicate(6, 3, 5, repeats: 2)], []]
}

test "a second charge is reported though it passes for a cancelled plan's price cut" {
  found = priced_series_in(the_six() + monthly(5, [1099, 1099, 1099]) + [charge(5, 5, 999)])
  expect found.map(priced => priced.series.cadence.name) == ["monthly", "monthly"]
  expect members_of(found) == [[0, 1, 2, 3, 4, 5], [6, 7, 8, 9]]
  expect found.all(priced => priced.duplicates.is_empty())
  expect possible_in(found) == [[duplicate(9, 5, 5, repeats: 4)], []]
}

test "second charges that recur are just a series of their own" {
  extra = each(the_six(), [1, 3, 6].map(month => charge(month, 5, 999)))
  expect possible_in(priced_series_in(the_six() + extra)) == [[], []]
}

test "a series without a set price lists no possible duplicates" {
  bill = monthly(5, [980, 990, 999, 1010, 1020, 1030])
  found = priced_series_in(bill + [charge(3, 5, 999), charge(3, 20, 850), charge(4, 9, 700)])
  expect members_of(found) == [[0, 1, 2, 3, 4, 5], [6, 7, 8]]
  expect possible_in(found) == [[], []]
}

test "a member doesn't repeat itself" {
  found = priced_series_in(monthly(5, [999, 999, 999, 999, 999, 1099]))
  expect found[0].has_set_price and possible_in(found) == [[]]
}

test "a possible duplicate of two series goes to the nearer, or else to the first" {
  (day, expected): (Int, List<List<Duplicate>>) = each(
    (7, [[], [duplicate(12, 3, 7, repeats: 8)], []]),
    (6, [[duplicate(12, 3, 6, repeats: 2)], [], []]),
  )

  plans = the_six() + monthly(7, List.filled(6, 999))
  found = priced_series_in(plans + [charge(3, day, 999), charge(3, 20, 899), charge(3, 27, 799)])
  expect members_of(found)[2] == [12, 13, 14]
  expect possible_in(found) == expected
}
