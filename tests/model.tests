// Compares the package with the plain version, on random jumbles.

import random
import recurring { Rules }
import ./helpers/beat { Beat }
import ./helpers/comparing { expect_agreement }
import ./helpers/dates { day, day_of }
import ./helpers/jumble { Charge, Jumble, items_of }
import ./plain { chains_among, explanations }

const beats: List<Beat> = [:days(5), :uneven, :days(7), :days(10), :days(14)]

// A few ragged series and some stray items, shuffled.
pub fn ragged(seed: u64) -> Jumble {
  var rng = random.new(seed), dated = List<(Int, Int)>()
  for _ in 0..1 + rng.below(3) {
    key = rng.below(2)
    gap = 4 + rng.below(12)
    var due = rng.below(20)
    for _ in 0..rng.below(8) {
      if rng.below(4) > 0 { dated.push((key, due + rng.below(3) - 1)) }
      due += gap
    }
  }

  for _ in 0..rng.below(6) { dated.push((rng.below(2), rng.below(70))) }
  jumble_of(dated, edit rng)
}

// Several series of one beat under one key, mostly on time, so that they can pass for another beat.
pub fn interleaved(seed: u64) -> Jumble {
  var rng = random.new(seed), dated = List<(Int, Int)>()
  beat = beats[1 + rng.below(4)]
  for _ in 0..2 + rng.below(3) {
    start = rng.below(20)
    for turn in 0..3 + rng.below(4) {
      if rng.below(10) > 0 {
        dated.push((0, day_of(beat.due(day(start), turn)) + Int(rng.below(6) == 0)))
      }
    }
  }

  for _ in 0..rng.below(3) { dated.push((0, rng.below(70))) }
  jumble_of(dated, edit rng)
}

// Shuffles some keys and days, and draws the rules.
fn jumble_of(take dated: List<(Int, Int)>, edit rng: random.Rng) -> Jumble {
  rng.shuffle(edit dated)

  tolerance = rng.below(5)
  Jumble {
    items: items_of(dated.map(((key, number)) => Charge { key, paid: day(number) })),
    beats,
    rules: Rules {
      tolerance: 24h * tolerance,
      min_members: 2 + rng.below(3),
      max_missed_in_a_row: rng.below(4),
      allows_drift: rng.below(4) > 0,
    },
    as_of: day(rng.below(150)),
  }
}

test "it finds just what the plain version finds" (seed: u64) {
  expect_agreement(each(ragged(seed), interleaved(seed)))
}

test "the items that are left over make no series" (seed: u64) {
  case = each(ragged(seed), interleaved(seed))
  taken = case.find().flat_map(series => series.members.map(member => member.index))
  for _, group in case.items.filter(item => not taken.has(item.index)).group_by(item => item.key) {
    expect chains_among(case, group).is_empty()
  }
}

test "no cadence explains a series' items with fewer missed turns" (seed: u64) {
  case = each(ragged(seed), interleaved(seed))
  for series in case.find() {
    members = series.members.map(member => case.items[member.index])
    expect explanations(case, members).map(other => other.missed.size).min() == series.missed.size
  }
}

// Returns the cadence and the missed days of the first series in `days`.
fn first_series(days: [Int], tolerance: Int) -> (Text, List<Int>) {
  rules = Rules { tolerance: 24h * tolerance }
  case = Jumble { beats, rules, as_of: day(0) }.at(days.map(number => day(number)))
  expect_agreement(case)
  first = case.find()[0]
  (first.cadence.name, first.missed.map(turn => day_of(turn)))
}

// Only about one random jumble in 3,000 has such a case.
test "the fewest missed turns win, even when another chain is better supported" {
  // The uneven cadence has more steady gaps here, but misses four turns.
  expect first_series([5, 16, 30, 40, 53, 59], 3) == ("every 7 days", [11, 25, 46])

  // A fixed schedule misses day 52, and day 11 leads the drifting chain astray.
  expect first_series([4, 10, 11, 17, 18, 21, 31, 38, 47, 56], 4) == ("every 7 days", [])
}
