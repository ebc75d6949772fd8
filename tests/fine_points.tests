// Answers that follow from several rules at once. README.md gives some of them as limits.

import recurring { PriceChange, PricedSeries, Rules }
import ./helpers/beat { Beat }
import ./helpers/charges { charge, duplicate, monthly, priced_series_in, the_six }
import ./helpers/dates { on }
import ./helpers/descriptions { describe_members }
import ./helpers/jumble { Charge, Jumble }

fn has_no_repeats(priced: PricedSeries<Int>) -> Bool {
  priced.duplicates.is_empty() and priced.possible_duplicates.is_empty()
}

test "a plan that overlaps a cancelled one can pass for its price rise" {
  later = List.filled_by(10, at => charge(at + 3, 5, 1099))
  found = priced_series_in(the_six() + later, Jumble { as_of: on(12, 31) })
  expect describe_members(found)
    == ["fixed monthly [0, 1, 2, 3, 4, 5, 10, 11, 12, 13, 14, 15]", "fixed monthly [6, 7, 8, 9]"]
  expect found[0].price_changes
    == [PriceChange { time: on(7, 5), old_amount: 999, new_amount: 1099 }]
  expect found.map(priced => priced.series.has_ended) == [false, true]
  expect found.all(priced => has_no_repeats(priced))
}

test "a second charge can change the series that it repeats" {
  charges = List.filled_by(6, at => Charge { paid: on(1, 1) + 192h * at, cents: 500 })
  once = priced_series_in(charges, Jumble { as_of: on(2, 25) })
  expect describe_members(once) == ["drifting weekly [0, 1, 2, 3, 4, 5]"]
  expect not once[0].series.has_ended and has_no_repeats(once[0])

  twice = priced_series_in(charges + [charge(1, 15, 500)], Jumble { as_of: on(2, 25) })
  expect describe_members(twice) == ["fixed weekly [0, 1, 2, 3, 4]"]
  expect twice[0].series.timing == :fixed(on(1, 17)) and twice[0].series.has_ended
  expect twice[0].duplicates == [duplicate(6, 1, 15, repeats: 2)]
  expect twice[0].possible_duplicates.is_empty()
}

test "a double charge isn't listed at a turn that has no member" {
  found = priced_series_in(
    [1, 2, 4, 5, 6].map(month => charge(month, 5, 999)) + List.filled(2, charge(3, 9, 999))
  )
  expect describe_members(found) == ["fixed monthly [0, 1, 2, 3, 4]"]
  expect found[0].series.missed == [on(3, 5)] and has_no_repeats(found[0])
}

test "refunds make a series of their own, which can have a duplicate" {
  refunds = [(2, 6), (3, 6), (4, 6), (3, 7)].map(((month, day)) => charge(month, day, -999))
  found = priced_series_in(the_six() + refunds)
  expect describe_members(found) == ["fixed monthly [0, 1, 2, 3, 4, 5]", "fixed monthly [6, 7, 8]"]
  expect found.all(priced => priced.has_set_price and priced.possible_duplicates.is_empty())
  expect found[1].next_amount == -999 and found[1].series.next_expected == on(5, 6)
  expect not found[1].series.has_ended
  expect found.map(priced => priced.duplicates) == [[], [duplicate(9, 3, 7, repeats: 7)]]
}

test "possible duplicates are in order of time, whichever series hold them" {
  in_may = [charge(5, 5, 999), charge(5, 12, 899), charge(5, 19, 799)]
  in_february = [charge(2, 5, 999), charge(2, 12, 1099), charge(2, 19, 1199)]
  found = priced_series_in(the_six() + in_may + in_february)
  expect describe_members(found)
    == ["fixed monthly [0, 1, 2, 3, 4, 5]", "fixed weekly [9, 10, 11]", "fixed weekly [6, 7, 8]"]
  expect found.map(priced => priced.possible_duplicates)
    == [[duplicate(9, 2, 5, repeats: 1), duplicate(6, 5, 5, repeats: 4)], [], []]
  expect found.all(priced => priced.duplicates.is_empty())
}

test "a key comes first if its first item does, even if that's in no series" {
  plan = [(2, 5), (3, 5), (4, 5), (3, 6)].map(((month, day)) => charge(month, day, 999))
  (a, b) = (1, 2)
  keyed: List<(Int, List<Charge>)> = [(b, [charge(1, 20, 4000)]), (a, the_six()), (b, plan)]
  found = priced_series_in(keyed.flat_map(((key, own)) => own.map(one => Charge { ..one, key })))
  expect found.map(priced => priced.series.key) == [b, a]
  expect describe_members(found) == ["fixed monthly [7, 8, 9]", "fixed monthly [1, 2, 3, 4, 5, 6]"]
  expect found.map(priced => priced.duplicates) == [[duplicate(10, 3, 6, repeats: 8)], []]
  expect found.all(priced => priced.possible_duplicates.is_empty())
}

test "a yearly series that began on a leap day is expected on the next one" {
  times = [(2024, 29), (2025, 28), (2026, 28), (2027, 28)].map(((year, day)) => on(2, day, year))
  beats: List<Beat> = [:months(1), :months(12)]
  case = Jumble { beats, rules: Rules { tolerance: 0s }, as_of: on(7, 1, year: 2027) }.at(times)
  found = case.find_with_amounts()
  expect describe_members(found) == ["fixed every 12 months [0, 1, 2, 3]"]
    and has_no_repeats(found[0])

  series = found[0].series
  expect series.timing == :fixed(times[0])
  expect series.next_expected == on(2, 29, year: 2028)
  expect case.find() == [series]
}

test "with no change allowed, a rise of one cent begins a new series" {
  found = priced_series_in(monthly(5, [999, 999, 999, 1000, 1000, 1000]), Jumble { max_change: 0 })
  expect describe_members(found) == ["fixed monthly [0, 1, 2]", "fixed monthly [3, 4, 5]"]
  expect found.all(priced => priced.price_changes.is_empty() and has_no_repeats(priced))
  expect found.map(priced => priced.series.has_ended) == [true, false]
  expect found[1].next_amount == 1000 and found[1].series.next_expected == on(7, 5)
}
