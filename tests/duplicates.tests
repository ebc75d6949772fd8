// Charges that repeat a member of a series.

import recurring { Duplicate, PricedSeries, Rules }
import ./helpers/charges { charge, duplicate, monthly, priced_series_in, the_six }
import ./helpers/dates { on }
import ./helpers/descriptions { describe_prices }
import ./helpers/jumble { Charge, Jumble }

// Returns the only series, whose members have to be the first six charges.
fn only_series(charges: [Charge]) -> PricedSeries<Int> {
  [priced] = priced_series_in(charges) else panic("one series")
  expect priced.series.members.map(member => member.index) == [0, 1, 2, 3, 4, 5]
  priced
}

fn duplicates_with(extra: [Charge]) -> List<Duplicate> { only_series(the_six() + extra).duplicates }

test "a second charge is a duplicate, and changes nothing else" {
  once = only_series(the_six())
  expect once.series.cadence.name == "monthly" and once.duplicates.is_empty()
  expect only_series(the_six() + [charge(3, 5, 999)])
    == PricedSeries { ..once, duplicates: [duplicate(6, 3, 5, repeats: 2)] }
}

test "a duplicate is on time for its turn, wherever the member falls" {
  var charges = the_six()
  charges[2] = charge(3, each(5, 6), 999)

  day = each(3, 7)
  expect only_series(charges + [charge(3, day, 999)]).duplicates
    == [duplicate(6, 3, day, repeats: 2)]
  expect only_series(charges + [charge(3, each(2, 8), 999)]).duplicates.is_empty()
}

test "a duplicate has just its member's amount, and a refund doesn't cancel it" {
  expect duplicates_with([charge(3, 5, each(1000, -999))]).is_empty()
  expect duplicates_with([charge(3, 6, 999), charge(3, 7, -999)])
    == [duplicate(6, 3, 6, repeats: 2)]
}

test "duplicates are in order of time, and then of position" {
  expect duplicates_with([6, 4, 6].map(day => charge(3, day, 999))) == [
    duplicate(7, 3, 4, repeats: 2),
    duplicate(6, 3, 6, repeats: 2),
    duplicate(8, 3, 6, repeats: 2),
  ]
}

test "after a price rise, the old price is no duplicate" {
  charges = monthly(5, [999, 999, 999, 1099, 1099, 1099]) + [charge(5, 6, 1099), charge(6, 6, 999)]
  priced = only_series(charges)
  expect describe_prices([priced])
    == ["monthly [999, 999, 999, 1099, 1099, 1099], 1 changed, set price"]
  expect priced.duplicates == [duplicate(6, 5, 6, repeats: 4)]
}

test "in a drifting series, a duplicate is measured from the drifted turn" {
  charges = [(1, 1), (1, 9), (1, 17), (1, 25), (2, 2), (2, 10)].map(
    ((month, day)) => charge(month, day, 500)
  )
  priced = only_series(charges + [charge(1, 18, 500)])
  expect priced.series.cadence.name == "weekly" and priced.series.timing == :drifting
  expect priced.series.members[2].expected == on(1, 16)
  expect priced.duplicates == [duplicate(6, 1, 18, repeats: 2)]
  expect only_series(charges + [charge(1, 19, 500)]).duplicates.is_empty()
}

test "a bill that varies can have a duplicate" {
  priced =
    only_series(monthly(20, [8000, 9500, 11500, 14000, 12000, 10000]) + [charge(2, 21, 9500)])
  expect describe_prices([priced])
    == ["monthly [8000, 9500, 11500, 14000, 12000, 10000], 5 changed, no set price"]
  expect priced.duplicates == [duplicate(6, 2, 21, repeats: 1)]
}

test "a duplicate doesn't count toward the fewest members" {
  expect priced_series_in(monthly(5, [999, 999]) + [charge(2, 6, 999)]).is_empty()
}

test "a member of another series is no duplicate" {
  found = priced_series_in(the_six() + monthly(5, [999, 999, 999]))
  expect found.map(priced => priced.series.members.size) == [6, 3]
  expect found.all(priced => priced.duplicates.is_empty())
}

test "a charge that could repeat two series goes to the nearer, or else to the first" {
  plans = the_six() + monthly(7, List.filled(6, 999))
  expect priced_series_in(plans + [charge(3, 7, 999)]).map(priced => priced.duplicates)
    == [[], [duplicate(12, 3, 7, repeats: 8)]]
  expect priced_series_in(plans + [charge(3, 6, 999)]).map(priced => priced.duplicates)
    == [[duplicate(12, 3, 6, repeats: 2)], []]
}

// Looks for weekly series within four days. Each item is a key and a day, and all amounts are
// equal.
fn weekly_duplicates(items: [(Int, Int)]) -> List<List<(Int, Int)>> {
  charges = items.map(((key, day)) => Charge { key, paid: on(1, 1) + 24h * day })
  priced_series_in(charges, Jumble { beats: [:weeks(1)], rules: Rules { tolerance: 96h } })
    .map(priced => priced.duplicates.map(one => (one.index, one.member_index)))
}

test "a charge under another key is no duplicate" {
  expect weekly_duplicates([(0, 0), (0, 7), (0, 14), (1, 7)]) == [[]]
}

test "a charge that's on time for two turns of a drifting series is listed once" {
  // Day 18 is three days early, so turns are expected on days 21 and 25, and both reach day 24.
  expect weekly_duplicates([0, 7, 14, 18, 25, 32, 39, 24].map(day => (0, day))) == [[(7, 4)]]
}
