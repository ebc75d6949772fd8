// Settles which cadence a chain's events are reported under.

import ./cadence { Cadence }
import ./chain { Chain }
import ./rules { Rules }

// Returns the chain of the same events that misses the fewest turns. The best supported chain
// nearly always does, but an uneven cadence can have both more steady gaps and more missed turns,
// and a rival's chain may have been led astray by an event that isn't one of these.
pub fn with_fewest_missed(take chain: Chain, cadences: [Cadence], rules: Rules) -> Chain {
  claim if succeeds and (old chain).is_series((old chain).events(), cadences, rules) {
    result.is_series((old chain).events(), cadences, rules)
  }

  missed = chain.support().missed
  if missed == 0 { return chain }

  events = chain.events()
  var rival: Chain? = none
  for cadence in cadences {
    for start in events {
      keep_better(edit rival, Chain.fixed(events, start, cadence, rules), events.size)
    }
  }

  if rules.allows_drift {
    for cadence in cadences {
      keep_better(edit rival, Chain.drifting(events, events[0], cadence, rules), events.size)
    }
  }

  if rival is some(better) and better.support().missed < missed { better } else { chain }
}

fn keep_better(edit best: Chain?, take candidate: Chain?, size: Size) {
  chain = candidate else return
  if chain.hits.size != size { return }
  if best is some(rival) and not misses_fewer(chain, rival) { return }
  best = chain
}

fn misses_fewer(chain: Chain, rival: Chain) -> Bool {
  (ours, theirs) = (chain.support(), rival.support())
  (ours.missed, ours.rank()) < (theirs.missed, theirs.rank())
}
