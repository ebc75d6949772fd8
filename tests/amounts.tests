// Series that are told apart by their amounts, and their price changes.

import recurring { Percent, PriceChange }
import ./helpers/charges { charge, monthly, priced_series_in }
import ./helpers/dates { on }
import ./helpers/descriptions { describe_prices }
import ./helpers/jumble { Charge, Jumble, items_of }

test "a subscription is followed past a purchase, and through a price rise" {
  charges = [
    (1, 5, 999),
    (2, 5, 999),
    (3, 6, 999),
    (4, 5, 999),
    (5, 5, 1099),
    (6, 5, 1099),
    (3, 5, 1050),
  ].map(((month, day, cents)) => charge(month, day, cents))
  found = priced_series_in(charges)
  expect describe_prices(found)
    == ["monthly [999, 999, 999, 999, 1099, 1099], 1 changed, set price"]

  priced = found[0]
  expect priced.series.timing is :fixed(_)
  expect priced.series.members.map(member => member.index) == [0, 1, 2, 3, 4, 5]
  expect priced.price_changes == [PriceChange { time: on(5, 5), old_amount: 999, new_amount: 1099 }]
  expect priced.next_amount == 1099 and priced.series.next_expected == on(7, 5)
}

test "a stray item doesn't merge three subscriptions with different prices" {
  plans = [(5, 999), (12, 1099), (20, 1199)]
  charges =
    plans.flat_map(((day, cents)) => monthly(day, List.filled(12, cents))) + [charge(1, 27, 1050)]
  expect describe_prices(priced_series_in(charges))
    == plans.map(((_, cents)) => "monthly {List.filled(12, cents)}, 0 changed, set price")

  [merged] = Jumble { items: items_of(charges) }.find() else panic("one series")
  expect merged.cadence.name == "weekly"
    and merged.timing == :drifting
    and merged.members.size == 37
}

test "a change of just the largest percentage is allowed, and no more" {
  (usual, raised) =
    each((800, 1000), (-800, -1000), (4_000_000_000_000_000_000, 5_000_000_000_000_000_000))
  expect describe_prices(priced_series_in(monthly(10, [usual, raised, usual])))
    == ["monthly [{usual}, {raised}, {usual}], 2 changed, no set price"]
  expect priced_series_in(monthly(10, [usual, raised + raised.sign(), usual])).is_empty()
}

test "zero is only close to zero" {
  expect describe_prices(priced_series_in(monthly(10, [0, 0, 0])))
    == ["monthly [0, 0, 0], 0 changed, set price"]
  expect priced_series_in(monthly(10, [0, 0, 1])).is_empty()
}

test "half of the pairs aren't enough for a set price" {
  expect describe_prices(priced_series_in(monthly(10, [999, 999, 1099])))
    == ["monthly [999, 999, 1099], 1 changed, no set price"]
}

test "a price that doubles begins a new series, unless that much is allowed" {
  charges = monthly(15, [500, 500, 500, 1000, 1000, 1000])
  apart = priced_series_in(charges, Jumble { max_change: each(25, 99) })
  expect describe_prices(apart) == [
    "monthly [500, 500, 500], 0 changed, set price",
    "monthly [1000, 1000, 1000], 0 changed, set price",
  ]

  expect apart.map(priced => priced.series.has_ended) == [true, false]

  [whole] = priced_series_in(charges, Jumble { max_change: 100 }) else panic("one series")
  expect whole.series.members.size == 6
  expect whole.price_changes == [PriceChange { time: on(4, 15), old_amount: 500, new_amount: 1000 }]
}

test "a refund doesn't fill a turn" {
  found =
    priced_series_in(monthly(3, [999, 999, -999, 999, 999]), Jumble { max_change: each(25, 1000) })
  expect describe_prices(found) == ["monthly [999, 999, 999, 999], 0 changed, set price"]
  expect found[0].series.missed == [on(3, 3)]
}

test "a bill that varies is one series, though its ends are far apart" {
  found = priced_series_in(monthly(20, [8000, 9500, 11500, 14000, 12000, 10000]))
  expect describe_prices(found)
    == ["monthly [8000, 9500, 11500, 14000, 12000, 10000], 5 changed, no set price"]
  expect found[0].next_amount == 10000 and found[0].series.next_expected == on(7, 20)
}

test "a set price counts for more than a longer chain of purchases" {
  charges =
    monthly(1, [999, 999, 999, 999]) + [charge(2, 8, 900), charge(2, 15, 950), charge(2, 22, 1050)]
  expect describe_prices(priced_series_in(charges)) == [
    "monthly [999, 999, 999, 999], 0 changed, set price",
    "weekly [900, 950, 1050], 2 changed, no set price",
  ]

  [merged] = Jumble { items: items_of(charges) }.find() else panic("one series")
  expect merged.cadence.name == "weekly"
  expect merged.members.map(member => member.time)
    == [on(2, 1), on(2, 8), on(2, 15), on(2, 22), on(3, 1)]
}

test "no amount is expected once the calendar has run out" {
  charges = [10, 11, 12].map(month => Charge { paid: on(month, 1, year: 9999), cents: 999 })

  [priced] = priced_series_in(charges) else panic("one series")
  expect priced.series.next_expected is none and priced.next_amount is none
}

test "any amounts and any percentage are accepted" (amounts: List<Int>, max_change: Percent) {
  extremes = [Int.min_value(), -1, Int.min_value(), Int.max_value(), 1, Int.max_value()]
  charges = monthly(10, amounts.first_items(12)) + monthly(11, extremes)
  for priced in priced_series_in(charges, Jumble { max_change }) {
    expect priced.amounts.all(cents => cents.sign() == priced.amounts[0].sign())
  }
}
