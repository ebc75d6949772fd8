// Compares the search with amounts with the plain version, and with the search by dates.

import random
import recurring { Rules }
import ./calendar { billing_history }
import ./helpers/comparing { expect_agreement_with_amounts }
import ./helpers/dates { day }
import ./helpers/jumble { Charge, Item, Jumble, items_of }
import ./model { interleaved, ragged }

// Each list has amounts that tie, that are just close enough at 25%, or that never can be.
const price_lists: List<List<Int>> = [
  [100, 100, 100, 100, 100, 110],
  [100, 101],
  [90, 100, 110, 120],
  [64, 79, 80, 100, 125, 126, 156],
  [-125, -100, -100, -80, 0, 0, 100],
]

// Gives the items random amounts. In some lists, those that are about a week apart share a price.
fn priced(take case: Jumble, seed: u64) -> Jumble {
  var rng = random.new(~seed)
  prices = price_lists[rng.below(price_lists.size)]
  goes_by_weekday = rng.below(2) == 0
  for edit item in case.items {
    weekday = (item.time - Moment.epoch()) / 24h % 7
    pick = if goes_by_weekday and rng.below(5) > 0 { weekday / 2 } else { rng.below(prices.size) }
    item.amount = prices[pick.floor_mod(prices.size)]
  }

  Jumble { ..case, max_change: [0, 10, 25, 25, 25, 1000][rng.below(6)] }
}

test "with amounts, it finds just what the plain version finds" (seed: u64) {
  expect_agreement_with_amounts(priced(each(ragged(seed), interleaved(seed)), seed))
}

test "so it does in billing histories" (seed: u64) {
  set_time_limit(120s)
  (subscriptions, months) = each((3, 6), (8, 6), (3, 14))
  expect_agreement_with_amounts(priced(billing_history(seed, subscriptions, months), seed))
}

// Charges some items again, at the same time or up to a little more than the tolerance away.
fn with_repeats(take case: Jumble, seed: u64) -> Jumble {
  if case.items.is_empty() { return case }
  var rng = random.new(seed ^ 1)
  reach = case.rules.tolerance
  for _ in 0..1 + rng.below(5) {
    item = case.items[rng.below(case.items.size)]
    delay = [0s, 24h, 48h, reach, reach + 1us][rng.below(5)] * [-1, 1][rng.below(2)]
    case.items.push(Item { ..item, index: case.items.size, time: item.time + delay })
  }

  case
}

test "so it does when some items are charged again" (seed: u64) {
  set_time_limit(120s)
  case = priced(each(ragged(seed), interleaved(seed), billing_history(seed, 3, 6)), seed)
  expect_agreement_with_amounts(with_repeats(case, seed))
}

// Plans with a set price, on days that are near each other, among purchases that line up by chance.
fn plans_among_purchases(seed: u64) -> Jumble {
  var rng = random.new(seed), charges = List<(Int, Int)>()
  for _ in 0..1 + rng.below(3) {
    (start, price) = (rng.below(3), 100 + 10 * rng.below(2))
    for week in 0..4 + rng.below(3) {
      charges.push((start + 7 * week + Int(rng.below(4) == 0), price + Int(rng.below(8) == 0)))
    }
  }

  for _ in 0..4 + rng.below(8) { charges.push((rng.below(40), 90 + 5 * rng.below(6))) }
  rng.shuffle(edit charges)

  Jumble {
    items: items_of(charges.map(((number, cents)) => Charge { paid: day(number), cents })),
    beats: [:days(5), :days(7)],
    rules: Rules { tolerance: 24h * (1 + rng.below(3)), min_members: 2 + rng.below(2) },
    as_of: Moment.epoch(),
    max_change: 25,
  }
}

test "so it does when purchases make series with second charges" (seed: u64) {
  expect_agreement_with_amounts(with_repeats(plans_among_purchases(seed), seed))
}

test "if all amounts are equal, it finds just what dates alone do" (
  seed: u64,
  amount: Int,
  max_change: Size,
) {
  var case = each(ragged(seed), interleaved(seed), billing_history(seed, 3, 6))
  for edit item in case.items { item.amount = amount }
  case.max_change = max_change
  by_dates = case.find()
  expect case.find_with_amounts().map(one => one.series) == by_dates

  // An item that's close to none of them changes nothing, though the search then goes another way.
  for key in Set.of(case.items.map(item => item.key)) {
    stray = Item {
      index: case.items.size,
      key,
      time: case.as_of,
      amount: if amount == 0 { 1 } else { 0 },
    }

    case.items.push(stray)
  }

  expect case.find_with_amounts().map(one => one.series) == by_dates
}
