// Random jumbles in whole days, and ways to give any jumble amounts and second charges.

import random
import recurring { Rules }
import ./beat { Beat }
import ./dates { day, day_of }
import ./jumble { Charge, Item, Jumble, items_of }

pub const short_beats: List<Beat> = [:days(5), :uneven, :days(7), :days(10), :days(14)]

// A few ragged series and some stray items, shuffled.
pub fn ragged(seed: u64) -> Jumble {
  var rng = random.new(seed), dated = List<(Int, Int)>()
  for _ in 0..1 + rng.below(3) {
    key = rng.below(2)
    gap = 4 + rng.below(12)
    var due = rng.below(20)
    for _ in 0..rng.below(8) {
      if rng.below(4) > 0 { dated.push((key, due + rng.below(3) - 1)) }
      due += gap
    }
  }

  for _ in 0..rng.below(6) { dated.push((rng.below(2), rng.below(70))) }
  jumble_of(dated, edit rng)
}

// Several series of one beat under one key, mostly on time, so that they can pass for another beat.
pub fn interleaved(seed: u64) -> Jumble {
  var rng = random.new(seed), dated = List<(Int, Int)>()
  beat = short_beats[1 + rng.below(4)]
  for _ in 0..2 + rng.below(3) {
    start = rng.below(20)
    for turn in 0..3 + rng.below(4) {
      if rng.below(10) > 0 {
        dated.push((0, day_of(beat.due(day(start), turn)) + Int(rng.below(6) == 0)))
      }
    }
  }

  for _ in 0..rng.below(3) { dated.push((0, rng.below(70))) }
  jumble_of(dated, edit rng)
}

// Shuffles some keys and days, and draws the rules.
fn jumble_of(take dated: List<(Int, Int)>, edit rng: random.Rng) -> Jumble {
  rng.shuffle(edit dated)

  tolerance = rng.below(5)
  Jumble {
    items: items_of(dated.map(((key, number)) => Charge { key, paid: day(number) })),
    beats: short_beats,
    rules: Rules {
      tolerance: 24h * tolerance,
      min_members: 2 + rng.below(3),
      max_missed_in_a_row: rng.below(4),
      allows_drift: rng.below(4) > 0,
    },
    as_of: day(rng.below(150)),
  }
}

// Each list has amounts that tie, that are just close enough at 25%, or that never can be.
const price_lists: List<List<Int>> = [
  [100, 100, 100, 100, 100, 110],
  [100, 101],
  [90, 100, 110, 120],
  [64, 79, 80, 100, 125, 126, 156],
  [-125, -100, -100, -80, 0, 0, 100],
]

// Gives the items random amounts. In some lists, those that are about a week apart share a price.
pub fn priced(take case: Jumble, seed: u64) -> Jumble {
  var rng = random.new(~seed)
  prices = price_lists[rng.below(price_lists.size)]
  goes_by_weekday = rng.below(2) == 0
  for edit item in case.items {
    weekday = (item.time - Moment.epoch()) / 24h % 7
    pick = if goes_by_weekday and rng.below(5) > 0 { weekday / 2 } else { rng.below(prices.size) }
    item.amount = prices[pick.floor_mod(prices.size)]
  }

  Jumble { ..case, max_change: [0, 10, 25, 25, 25, 1000][rng.below(6)] }
}

// Charges some items again, at the same time or up to a little more than the tolerance away.
pub fn with_repeats(take case: Jumble, seed: u64) -> Jumble {
  if case.items.is_empty() { return case }
  var rng = random.new(seed ^ 1)
  reach = case.rules.tolerance
  for _ in 0..1 + rng.below(5) {
    item = case.items[rng.below(case.items.size)]
    delay = [0s, 24h, 48h, reach, reach + 1us][rng.below(5)] * [-1, 1][rng.below(2)]
    case.items.push(Item { ..item, index: case.items.size, time: item.time + delay })
  }

  case
}

// Plans with a set price, on days that are near each other, among purchases that line up by chance.
pub fn plans_among_purchases(seed: u64) -> Jumble {
  var rng = random.new(seed), charges = List<(Int, Int)>()
  for _ in 0..1 + rng.below(3) {
    (start, price) = (rng.below(3), 100 + 10 * rng.below(2))
    for week in 0..4 + rng.below(3) {
      charges.push((start + 7 * week + Int(rng.below(4) == 0), price + Int(rng.below(8) == 0)))
    }
  }

  for _ in 0..4 + rng.below(8) { charges.push((rng.below(40), 90 + 5 * rng.below(6))) }
  rng.shuffle(edit charges)

  Jumble {
    items: items_of(charges.map(((number, cents)) => Charge { paid: day(number), cents })),
    beats: [:days(5), :days(7)],
    rules: Rules { tolerance: 24h * (1 + rng.below(3)), min_members: 2 + rng.below(2) },
    as_of: Moment.epoch(),
    max_change: 25,
  }
}
