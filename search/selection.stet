// Shares one key's events out among chains, the best supported first.

part proofs/sharing_out

import ./cadence { Cadence }
import ./chain { Chain, are_apart, are_by_rank, is_held }
import ./drifting_starts { DriftingStarts, links_stay_current }
import ./fixed_starts { FixedStarts, are_current, starts_stay_current }
import ./giving_way { parts_of }
import ./joining { Join, first_join }
import ./proofs/growth { has_no_fixed_series, same_points_have_no_series }
import ./refit { with_fewest_missed }
import ./rules { Terms }
import ./specs/run { has_no_series }
import ./specs/turns { any_stalls }
import ./timeline { Event, Timeline, points_of }

internal fn select_chains(
  take timeline: Timeline,
  cadences: [Cadence],
  terms: Terms,
) -> List<Chain> {
  proved require timeline.is_new()

  claim if fails { any_stalls(cadences) }
  claim if succeeds {
    every chain in result { chain.is_series(old timeline.free, cadences, terms) }
  }

  claim if succeeds { are_apart(result) and are_by_rank(result) }
  claim if succeeds {
    every chain in result { chain.run().misses_fewest(cadences, terms) }
  }

  claim if succeeds {
    has_no_series(points_of(left_over(old timeline.free, result)), cadences, terms)
  }

  claim if succeeds {
    every chain in result {
      chain.run().has_no_room_for(points_of(left_over(old timeline.free, result)), terms)
    }
  }

  drifting_cadences: [Cadence] = if terms.allows_drift { cadences } else { [] }
  var remaining = timeline, chains = List<Chain>()
  var fixed = cadences.map(cadence => FixedStarts.new(remaining, cadence, terms))
  var drifting = DriftingStarts.new(remaining, drifting_cadences, terms)

  loop {
    // Neither cache has lost a start, so once both run dry, no series is left.
    invariant are_current(fixed, remaining, cadences, terms)
      and drifting.is_current(remaining, drifting_cadences, terms)

    // Each new chain is made of free events, and no earlier chain has any of those.
    invariant are_settled(chains, old timeline.free, cadences, terms)
    invariant are_left_over(remaining.free, old timeline.free, chains)

    best_fixed = best_fixed_chain(edit fixed, remaining, cadences, terms)
    best_drifting = drifting.best(remaining, drifting_cadences, terms)
    spec before = remaining
    if better(best_fixed, best_drifting) is some(chain) {
      whole = with_fewest_missed(chain, cadences, terms)

      // The parts don't give way in their turn, or a monthly one with a few late members could end
      // up as three of 13 weeks.
      taken: List<Chain> = parts_of(whole, remaining, edit fixed, cadences, terms) else [whole]
      take_chains(edit remaining, taken)
      proof stay_settled(chains, taken, old timeline.free, before, remaining, cadences, terms)
      chains.append(taken)
    } else if first_join(chains, remaining.free, cadences, terms) is some(join) {
      // This waits until no series wants the event. The search then goes on, since the event may
      // have been leading a drifting chain astray.
      remaining.remove([join.event])
      proof join_is_settled(join, chains, old timeline.free, before, remaining, cadences, terms)
      chains[join.position] = join.chain
    } else {
      spec as_taken = chains
      sort_by_support(edit chains)
      proof order_is_free(as_taken, chains, old timeline.free, remaining.free, cadences, terms)
      proof nothing_is_left(chains, old timeline.free, remaining.free, cadences, terms)
      return chains
    }

    proof links_stay_current(drifting, before, remaining, drifting_cadences, terms)
    prove every number, starts in fixed {
      starts.is_current(remaining, cadences[number], terms)
    } by {
      starts_stay_current(starts, before, remaining, cadences[number], terms)
    }
  }
}

pub spec fn left_over(events: [Event], chains: [Chain]) -> [Event] {
  events.filter(event => not is_held(event, chains))
}

// The order in which chains were taken isn't always that of their support. Taking one can clear the
// way for a better one, and each can then give way, change its cadence or gain events. Those that
// tie keep their order.
fn sort_by_support(edit chains: [Chain]) {
  claim is_permutation(chains, old chains) and are_by_rank(chains)

  chains.sort_by(chain => chain.support().rank())
}

fn take_chains(edit timeline: Timeline, chains: [Chain]) {
  proved require every chain in chains { chain.is_among(timeline.free) }

  claim are_left_over(timeline.free, old timeline.free, chains)
  claim every event in timeline.free { (old timeline.free).has(event) }

  timeline.remove(events_of(chains))
}

fn events_of(chains: [Chain]) -> List<Event> {
  claim every event in result { is_held(event, chains) }
  claim every chain in chains {
    every hit in chain.hits { result.has(hit.event) }
  }

  chains.flat_map(chain => chain.events())
}

// A tie goes to the cadence that's listed first.
fn best_fixed_chain(
  edit fixed: [FixedStarts],
  timeline: Timeline,
  cadences: [Cadence],
  terms: Terms,
) -> Chain? {
  proved require are_current(fixed, timeline, cadences, terms)

  claim if fails { any_stalls(cadences) }
  claim if succeeds and result is some(chain) { chain.is_series(timeline.free, cadences, terms) }

  claim if succeeds { are_current(fixed, timeline, cadences, terms) }
  claim if succeeds and result is none {
    every cadence in cadences {
      has_no_fixed_series(points_of(timeline.free), cadence, terms)
    }
  }

  var best: Chain? = none
  for number, edit starts in fixed {
    best = better(best, starts.best(timeline, cadences[number], terms))
  }

  best
}

// A tie goes to the first.
fn better(take first: Chain?, take second: Chain?) -> Chain? {
  if first is some(a) and second is some(b) and b.support().rank() < a.support().rank() {
    return second
  }

  first else second
}
