// Shares one key's events out among chains, the best supported first.

import ./cadence { Cadence }
import ./chain { Chain }
import ./fixed_starts { FixedStarts }
import ./refit { with_fewest_missed }
import ./rules { Rules }
import ./timeline { Event, Timeline }

pub fn select_chains(take timeline: Timeline, cadences: [Cadence], rules: Rules) -> List<Chain> {
  var remaining = timeline, chains = List<Chain>()
  var fixed = FixedStarts.new(remaining, cadences, rules)
  loop {
    best_fixed = fixed.best(remaining, cadences, rules)
    chain = better(best_fixed, best_drifting(remaining.free, cadences, rules)) else return chains
    remaining.remove(chain.hits.map(hit => hit.event))
    chains.push(with_fewest_missed(chain, cadences, rules))
  }
}

fn best_drifting(events: [Event], cadences: [Cadence], rules: Rules) -> Chain? {
  if not rules.allows_drift { return none }
  var best: Chain? = none
  for cadence in cadences {
    for start in events {
      chain = Chain.drifting(events, start, cadence, rules) else continue
      if chain.hits.size >= rules.min_members { best = better(best, chain) }
    }
  }

  best
}

// A tie goes to the first.
fn better(take first: Chain?, take second: Chain?) -> Chain? {
  if first is some(a) and second is some(b) and b.support().rank() < a.support().rank() {
    return second
  }

  first else second
}
