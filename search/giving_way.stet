// Settles whether a chain gives way to several series of another cadence, and finds them. The rule
// that it follows is stated in specs/giving_way_rule.stet.

part proofs/split_totals

import ./cadence { Cadence }
import ./chain { Chain, are_apart, fixed_chain_has_edges, hits_are_in_order, is_held }
import ./fixed_starts { FixedStarts, are_current, starts_stay_current }
import ./refit { with_fewest_missed }
import ./rules { Terms }
import ./specs/giving_way_rule {
  Reach, distance_under, empty_turns, is_multiple, may_give_way, micros_off,
}
import ./specs/turns { any_stalls, stalls }
import ./timeline { Timeline }

// The `parts` hold one chain's members between them. `empty_turns` counts their turns that have no
// member, from its first member to its last, and `distance` is for its members alone.
data Split { parts: List<Chain> = [], empty_turns: Size = 0, distance: Duration = 0s }

// Returns the chains that `whole` gives way to, best supported first, or none if it stands. Its
// events have to be free still, and `fixed` has the starts for each cadence.
internal fn parts_of(
  whole: Chain,
  timeline: Timeline,
  edit fixed: [FixedStarts],
  cadences: [Cadence],
  terms: Terms,
) -> List<Chain>? {
  proved require whole.is_among(timeline.free) and whole.is_sound(terms)
  proved require are_current(fixed, timeline, cadences, terms)

  claim if fails { any_stalls(cadences) }

  // It only gives way if the rule allows. The parts are refitted after that's decided.
  claim if succeeds and result is some(parts) {
    any split: Split {
      split.can_replace(whole, timeline, cadences, terms)
        and split.parts.map(part => part.events()) == parts.map(part => part.events())
    }
  }

  claim if succeeds and result is some(parts) {
    are_separate_series(parts, timeline, cadences, terms)
  }

  claim if succeeds and result is some(parts) {
    every part in parts { part.run().misses_fewest(cadences, terms) }
  }

  claim if succeeds { are_current(fixed, timeline, cadences, terms) }

  var best: Split? = none
  for number, cadence in cadences {
    invariant if best is some(split) { split.can_replace(whole, timeline, cadences, terms) }

    if cadence == whole.schedule.cadence { continue }
    split = split_under(whole, timeline, edit fixed[number], cadence, terms) else continue
    if best is some(rival) and rival.rank() <= split.rank() { continue }
    best = split
  }

  refit_each((try best).parts, cadences, terms)
}

fn refit_each(parts: [Chain], cadences: [Cadence], terms: Terms) -> List<Chain> {
  proved require every part in parts { part.is_series(part.events(), cadences, terms) }

  claim if fails { any_stalls(cadences) }
  claim if succeeds {
    result.size == parts.size and every at, part in result {
      part.events() == parts[at].events()
        and part.is_series(parts[at].events(), cadences, terms)
        and part.run().misses_fewest(cadences, terms)
        and part.hits.size == parts[at].hits.size
        and every i, hit in part.hits { hit.event == parts[at].hits[i].event }
    }
  }

  parts.map(part => with_fewest_missed(part, cadences, terms))
}

// Finds the chains that `cadence` would find alone, until they hold every member of `whole`.
// Returns none unless `whole` gives way to them.
fn split_under(
  whole: Chain,
  timeline: Timeline,
  edit starts: FixedStarts,
  cadence: Cadence,
  terms: Terms,
) -> Split? {
  proved require whole.is_among(timeline.free) and whole.is_sound(terms)
  proved require starts.is_current(timeline, cadence, terms)

  claim if fails { stalls(cadence) }
  claim if succeeds and result is some(split) {
    are_separate_series(split.parts, timeline, [cadence], terms)
      and may_give_way(whole, split.parts)
  }

  claim if succeeds { starts.is_current(timeline, cadence, terms) }

  // Lateness that repeats, as with summer time, always fits some multiple better. So nearer members
  // don't show that there are several series, unless empty turns are explained too.
  needs_fewer = is_multiple_of(whole, cadence)

  // Running the cadence alone for every chain would be slow, and most are ruled out without it.
  var at_best = Split {}
  for hit in whole.hits {
    at_best.distance += try starts.least_distance(hit.event.time, terms)
  }

  if not at_best.beats(whole, needs_fewer) { return none }

  var remaining = copy timeline, trial = copy starts, split = Split {}
  var unheld = Set.of(whole.hits.map(hit => hit.event.order))
  while not unheld.is_empty() {
    invariant every event in remaining.free { timeline.free.has(event) }
    invariant every part in split.parts {
      every hit in part.hits { not remaining.free.has(hit.event) }
    }

    // The parts so far are series that share no event.
    invariant are_separate_series(split.parts, timeline, [cadence], terms)
    invariant split.has_true_totals(whole) and lists_unheld(unheld, whole, split.parts)

    chain = trial.best(remaining, cadence, terms) else {
      // The bounds above were too hopeful. They weaken as events are taken, so renew them.
      starts.renew_bounds(timeline, cadence, terms)
      return none
    }

    spec before = remaining
    remaining.remove_leaving_repeats(chain.events())
    proof starts_stay_current(trial, before, remaining, cadence, terms)
    if not chain.hits.any(hit => unheld.has(hit.event.order)) { continue }

    part = with_fewest_missed(chain, [cadence], Terms { ..terms, allows_drift: false })
    prove every hit in part.hits {
      any own in chain.hits { own.event == hit.event }
    }

    prove part.is_series(timeline.free, [cadence], terms)
    proof can_add(split.parts, part, whole, unheld, timeline, terms)
    split.add(part, whole, edit unheld)

    // Further parts can only add to the distance and the empty turns.
    if not split.beats(whole, needs_fewer) { return none }
  }

  prove if split.parts.size >= 2 { may_give_way(whole, split.parts) } by {
    totals_decide(split, whole, unheld, cadence, needs_fewer)
  }

  if split.parts.size >= 2 { split } else { none }
}

// Whether `cadence` is a multiple of the one that `whole` has.
fn is_multiple_of(whole: Chain, cadence: Cadence) -> Bool {
  claim if is_multiple(cadence, whole) { result }

  whole.hits.all(hit => {
    cadence.step(hit.event.time, 1) is some(next)
      and whole.schedule.cadence.has_turn_at(hit.event.time, next)
  })
}

spec fn are_separate_series(
  chains: [Chain],
  timeline: Timeline,
  cadences: [Cadence],
  terms: Terms,
) -> Bool {
  are_apart(chains) and every chain in chains { chain.is_series(timeline.free, cadences, terms) }
}

// The parts are free series of one of the other cadences, and the rule lets `whole` give way to
// them.
spec fn Split.can_replace(
  self,
  whole: Chain,
  timeline: Timeline,
  cadences: [Cadence],
  terms: Terms,
) -> Bool {
  are_separate_series(@parts, timeline, cadences, terms)
    and may_give_way(whole, @parts)
    and every part in @parts { part.schedule.cadence != whole.schedule.cadence }
}

// `unheld` has the order of each of `whole`'s events that no part holds yet.
fn Split.add(edit self, take part: Chain, whole: Chain, edit unheld: Set<Size>) {
  proved require is_new_part(part, @parts, whole)
  proved require @has_true_totals(whole) and lists_unheld(unheld, whole, @parts)

  claim @has_true_totals(whole) and lists_unheld(unheld, whole, @parts)
  claim if succeeds { identical(@parts, old @parts + [old part]) }

  for at, hit in part.hits {
    invariant every order: Size {
      unheld.has(order)
        == ((old unheld).has(order) and not part.hits[..at].any(done => done.event.order == order))
    }

    invariant @distance.micros() == min(
      (old @distance).micros() + part.hits[..at].sum(done => if is_held(done.event, [whole]) {
        micros_off(done)
      } else {
        0
      }),
      1 << 60,
    )

    prove unheld.has(hit.event.order) == is_held(hit.event, [whole])
    if not unheld.has(hit.event.order) { continue }
    _ = unheld.swap_remove(hit.event.order)
    @distance += hit.distance()
  }

  @empty_turns += part.empty_turns_during(whole, whole.support().missed + 1)
  @parts.push(part)
}

// If it `needs_fewer` empty turns than `whole` misses, equally many won't do.
fn Split.beats(self, whole: Chain, needs_fewer: Bool) -> Bool {
  claim result == @meets_conditions(whole, needs_fewer)

  own = whole.support()
  if @distance >= own.distance { return false }
  if needs_fewer or @empty_turns != own.missed { return @empty_turns < own.missed }
  @distance == 0s or (whole.schedule.timing is :drifting and @distance * 2 < own.distance)
}

// The best split has the lowest rank.
fn Split.rank(self) -> (Int, Int, Duration) { (@empty_turns, @parts.size, @distance) }
