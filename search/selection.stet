// Shares one key's events out among chains, the best supported first.

import ./cadence { Cadence }
import ./chain { Chain }
import ./refit { with_fewest_missed }
import ./rules { Rules }
import ./timeline { Event, Timeline }

pub fn select_chains(take timeline: Timeline, cadences: [Cadence], rules: Rules) -> List<Chain> {
  var remaining = timeline, chains = List<Chain>()
  while best_chain(remaining.free, cadences, rules) is some(chain) {
    remaining.remove(chain.hits.map(hit => hit.event))
    chains.push(with_fewest_missed(chain, cadences, rules))
  }

  chains
}

// A tie goes to a fixed schedule, then to the cadence that's listed first, and then to the earliest
// start.
fn best_chain(events: [Event], cadences: [Cadence], rules: Rules) -> Chain? {
  var best: Chain? = none
  for cadence in cadences {
    for start in events {
      keep_better(edit best, Chain.fixed(events, start, cadence, rules), rules)
    }
  }

  if not rules.allows_drift { return best }
  for cadence in cadences {
    for start in events {
      keep_better(edit best, Chain.drifting(events, start, cadence, rules), rules)
    }
  }

  best
}

fn keep_better(edit best: Chain?, take candidate: Chain?, rules: Rules) {
  chain = candidate else return
  if chain.hits.size < rules.min_members { return }
  if best is some(rival) and rival.support().rank() <= chain.support().rank() { return }
  best = chain
}
