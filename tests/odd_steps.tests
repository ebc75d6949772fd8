// A caller's step can do anything. That a search then ends, and doesn't panic, isn't proved.

import random
import recurring { Cadence, Rules, Series }

// `wobble` is how many hours a turn can be off. A step can only stall if that's half its gap.
data Quirks { seed: Int, gap: Int, wobble: Int, rounds_to: Int, misnumbers: Bool, has_holes: Bool }

fn hour(number: Int) -> Moment { Moment.epoch() + 1h * number }

fn odd_step(start: Moment, turns: Int, quirks: Quirks) -> Moment? {
  from = (start - hour(0)) / 1h
  var rng = random.new(u64.wrap(quirks.seed * 1_000_003 + from * 7919 + turns))
  if quirks.has_holes and rng.below(30) == 0 { return none }
  turn = turns + if quirks.misnumbers { from.floor_mod(5) - 2 } else { 0 }
  off = rng.below(2 * quirks.wobble + 1) - quirks.wobble
  hour(from - from.floor_mod(quirks.rounds_to) + quirks.gap * turn + off)
}

fn any_quirks(edit rng: random.Rng) -> Quirks {
  Quirks {
    seed: rng.below(1000),
    gap: 4 + rng.below(6),
    wobble: rng.below(3),
    rounds_to: [1, 1, 6][rng.below(3)],
    misnumbers: rng.below(4) == 0,
    has_holes: rng.below(2) == 0,
  }
}

fn search(
  times: [Moment],
  cadences: [Cadence],
  rules: Rules,
  uses_amounts: Bool,
) -> List<Series<Int>> {
  if not uses_amounts {
    return recurring.find(times, _ => 0, time => time, cadences, rules, hour(100))
  }

  recurring
    .find_with_amounts(
      times,
      _ => 0,
      time => time,
      time => 80 + (time - hour(0)) / 1h * 7 % 40,
      cadences,
      rules,
      25,
      hour(100),
    )
    .map(priced => priced.series)
}

test "odd steps give sound series, or are refused for a turn that does stall" (seed: u64) {
  var rng = random.new(seed)
  quirks = List.filled_by(1 + rng.below(3), _ => any_quirks(edit rng))
  cadences = quirks.map(own => Cadence { name: "{own}", step: odd_step(_, _, own) })
  times = List.filled_by(rng.below(20), _ => hour(rng.below(80)))
  rules = Rules {
    tolerance: 1h * rng.below(6),
    min_members: 2 + rng.below(3),
    max_missed_in_a_row: [0, 1, 2, 5, 1 << 56][rng.below(5)],
    allows_drift: rng.below(2) == 0,
  }

  found = search(times, cadences, rules, uses_amounts: each(false, true)) catch stalled {
    own = quirks.first_where(one => "{one}" == stalled.name) else panic("no such cadence")
    expect odd_step(stalled.start, stalled.turn - 1, own) is some(previous)
      and odd_step(stalled.start, stalled.turn, own) is some(next)
      and next <= previous
    return
  }

  members = found.flat_map(series => series.members)
  expect Set.of(members.map(member => member.index)).size == members.size
  expect members.all(member => (member.time - member.expected).abs() <= rules.tolerance)
}
