// Shares one key's events out among chains, the best supported first.

import ./cadence { Cadence }
import ./chain { Chain }
import ./rules { Rules }
import ./timeline { Event, Timeline }

pub fn select_chains(take timeline: Timeline, cadences: [Cadence], rules: Rules) -> List<Chain> {
  var remaining = timeline, chains = List<Chain>()
  while best_chain(remaining.free, cadences, rules) is some(chain) {
    remaining.remove(chain.hits.map(hit => hit.event))
    chains.push(chain)
  }

  chains
}

// A tie goes to the cadence that's listed first, and then to the earliest start.
fn best_chain(events: [Event], cadences: [Cadence], rules: Rules) -> Chain? {
  var best: Chain? = none
  for cadence in cadences {
    for start in events {
      chain = Chain.grow(events, start, cadence, rules) else continue
      if chain.hits.size < rules.min_members { continue }
      if best is some(rival) and rival.support().rank() <= chain.support().rank() { continue }
      best = chain
    }
  }

  best
}
