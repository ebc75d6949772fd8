// Shares one key's events out among chains, the best supported first.

import ./cadence { Cadence }
import ./chain { Chain, are_apart }
import ./drifting_starts { DriftingStarts, links_stay_current }
import ./fixed_starts { FixedStarts }
import ./refit { with_fewest_missed }
import ./rules { Rules }
import ./split { parts_of }
import ./timeline { Event, Timeline }

pub fn select_chains(take timeline: Timeline, cadences: [Cadence], rules: Rules) -> List<Chain> {
  proved require timeline.is_new()

  claim if succeeds {
    every chain in result { chain.is_series(old timeline.free, cadences, rules) }
  }

  claim if succeeds { are_apart(result) }
  claim if succeeds {
    every chain in result { chain.run().misses_fewest(cadences, rules) }
  }

  drifting_cadences: [Cadence] = if rules.allows_drift { cadences } else { [] }
  var remaining = timeline, chains = List<Chain>()
  var fixed = cadences.map(cadence => FixedStarts.new(remaining, cadence, rules))
  var drifting = DriftingStarts.new(remaining, drifting_cadences, rules)

  loop {
    invariant drifting.is_current(remaining, drifting_cadences, rules)
    invariant every event in remaining.free { (old timeline.free).has(event) }
    invariant every chain in chains { chain.is_series(old timeline.free, cadences, rules) }
    invariant every chain in chains {
      every hit in chain.hits { not remaining.free.has(hit.event) }
    }

    invariant every chain in chains { chain.run().misses_fewest(cadences, rules) }

    // Each new chain is made of free events, and no earlier chain has any of those.
    invariant are_apart(chains)

    best_fixed = best_fixed_chain(edit fixed, remaining, cadences, rules)
    best_drifting = drifting.best(remaining, drifting_cadences, rules)
    chain = better(best_fixed, best_drifting) else return chains
    whole = with_fewest_missed(chain, cadences, rules)

    // The parts don't give way in their turn, or a monthly one with a few late members could end
    // up as three quarterly ones.
    taken: List<Chain> = parts_of(whole, remaining, edit fixed, cadences, rules) else [whole]
    spec before = remaining
    remaining.remove(events_of(taken))
    proof links_stay_current(drifting, before, remaining, drifting_cadences, rules)
    chains.append(taken)
  }
}

fn events_of(chains: [Chain]) -> List<Event> {
  claim every chain in chains {
    every hit in chain.hits { result.has(hit.event) }
  }

  chains.flat_map(chain => chain.events())
}

// A tie goes to the cadence that's listed first.
fn best_fixed_chain(
  edit fixed: [FixedStarts],
  timeline: Timeline,
  cadences: [Cadence],
  rules: Rules,
) -> Chain? {
  claim if succeeds and result is some(chain) { chain.is_series(timeline.free, cadences, rules) }

  var best: Chain? = none
  for number, edit starts in fixed {
    best = better(best, starts.best(timeline, cadences[number], rules))
  }

  best
}

// A tie goes to the first.
fn better(take first: Chain?, take second: Chain?) -> Chain? {
  if first is some(a) and second is some(b) and b.support().rank() < a.support().rank() {
    return second
  }

  first else second
}
