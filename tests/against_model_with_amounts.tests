// Compares the search with amounts with the model, and with the search by dates.

import ./helpers/billing { billing_history }
import ./helpers/comparing { expect_agreement_with_amounts }
import ./helpers/jumble { Item }
import ./helpers/random_jumbles { interleaved, plans_among_purchases, priced, ragged, with_repeats }

test "the search with amounts agrees with the model on random jumbles" (seed: u64) {
  expect_agreement_with_amounts(priced(each(ragged(seed), interleaved(seed)), seed))
}

test "the search with amounts agrees with the model on billing histories" (seed: u64) {
  set_time_limit(120s)
  (subscriptions, months) = each((3, 6), (8, 6), (3, 14))
  expect_agreement_with_amounts(priced(billing_history(seed, subscriptions, months), seed))
}

test "the search with amounts agrees with the model when some items are charged again" (seed: u64) {
  set_time_limit(120s)
  case = priced(each(ragged(seed), interleaved(seed), billing_history(seed, 3, 6)), seed)
  expect_agreement_with_amounts(with_repeats(case, seed))
}

test "the search with amounts agrees with the model when a series holds a second charge" (
  seed: u64,
) {
  expect_agreement_with_amounts(with_repeats(plans_among_purchases(seed), seed))
}

test "if all amounts are equal, the two searches find the same series" (
  seed: u64,
  amount: Int,
  max_change: Size,
) {
  var case = each(ragged(seed), interleaved(seed), billing_history(seed, 3, 6))
  for edit item in case.items { item.amount = amount }
  case.max_change = max_change
  by_dates = case.find()
  expect case.find_with_amounts().map(one => one.series) == by_dates

  // An item that's close to none of them changes nothing, though the search then goes another way.
  for key in Set.of(case.items.map(item => item.key)) {
    stray = Item {
      index: case.items.size,
      key,
      time: case.as_of,
      amount: if amount == 0 { 1 } else { 0 },
    }

    case.items.push(stray)
  }

  expect case.find_with_amounts().map(one => one.series) == by_dates
}
