// Compares the package with the model, on random jumbles and billing histories.

import recurring { Rules }
import ./helpers/billing { billing_history }
import ./helpers/comparing { expect_agreement }
import ./helpers/dates { day, day_of }
import ./helpers/jumble { Jumble }
import ./helpers/random_jumbles { interleaved, ragged, short_beats }
import ./model { chains_among, explanations }

test "the search by dates agrees with the model on random jumbles" (seed: u64) {
  expect_agreement(each(ragged(seed), interleaved(seed)))
}

test "the search by dates agrees with the model on a few months of billing" (seed: u64) {
  expect_agreement(billing_history(seed, subscriptions: each(1, 2, 3), months: 6))
}

test "the search by dates agrees with the model on many subscriptions, and years of billing" (
  seed: u64,
) {
  set_time_limit(120s)
  (subscriptions, months) = each((8, 6), (3, 26))
  expect_agreement(billing_history(seed, subscriptions, months))
}

test "the items that are left over make no series" (seed: u64) {
  case = each(ragged(seed), interleaved(seed))
  taken = case.find().flat_map(series => series.members.map(member => member.index))
  for _, group in case.items.filter(item => not taken.has(item.index)).group_by(item => item.key) {
    expect chains_among(case, group).is_empty()
  }
}

test "no cadence explains a series' items with fewer missed turns" (seed: u64) {
  case = each(ragged(seed), interleaved(seed))
  for series in case.find() {
    members = series.members.map(member => case.items[member.index])
    expect explanations(case, members).map(other => other.missed.size).min() == series.missed.size
  }
}

// Returns the cadence and the missed days of the first series in `days`.
fn first_series(days: [Int], tolerance: Int) -> (Text, List<Int>) {
  rules = Rules { tolerance: 24h * tolerance }
  case = Jumble { beats: short_beats, rules, as_of: day(0) }.at(days.map(number => day(number)))
  expect_agreement(case)
  first = case.find()[0]
  (first.cadence.name, first.missed.map(turn => day_of(turn)))
}

// Only about one random jumble in 3,000 has such a case.
test "the fewest missed turns win, even when another chain is better supported" {
  // The uneven cadence has more steady gaps here, but misses four turns.
  expect first_series([5, 16, 30, 40, 53, 59], 3) == ("every 7 days", [11, 25, 46])

  // A fixed schedule misses day 52, and day 11 leads the drifting chain astray.
  expect first_series([4, 10, 11, 17, 18, 21, 31, 38, 47, 56], 4) == ("every 7 days", [])
}
