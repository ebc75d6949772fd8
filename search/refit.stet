// Settles which cadence a chain's events are reported under.

import ./cadence { Cadence }
import ./chain { Chain, hits_are_in_order }
import ./rules { Rules }

// Returns the chain of the same events that misses the fewest turns. The best supported chain
// nearly always does, but an uneven cadence can have both more steady gaps and more missed turns,
// and a rival's chain may have been led astray by an event that isn't one of these.
pub fn with_fewest_missed(chain: Chain, cadences: [Cadence], rules: Rules) -> Chain {
  proved require chain.is_series(chain.events(), cadences, rules)

  claim if succeeds {
    result.is_series(chain.events(), cadences, rules) and result.hits.size == chain.hits.size
  }

  proof hits_are_in_order(chain, rules)
  to_beat = chain.support().missed
  if to_beat == 0 { return chain }

  events = chain.events()
  var best = chain
  for cadence in cadences {
    for start in events {
      keep_better(edit best, Chain.fixed(events, start, cadence, rules), to_beat)
    }
  }

  if not rules.allows_drift { return best }
  for cadence in cadences {
    keep_better(edit best, Chain.drifting(events, events[0], cadence, rules), to_beat)
  }

  best
}

// A rival has to hold all the events, and miss fewer turns than `to_beat`. Of those that miss
// equally few, the best supported is kept.
fn keep_better(edit best: Chain, take candidate: Chain?, to_beat: Size) {
  rival = candidate else return
  if rival.hits.size != best.hits.size { return }
  (ours, theirs) = (best.support(), rival.support())
  if theirs.missed < to_beat and (theirs.missed, theirs.rank()) < (ours.missed, ours.rank()) {
    best = rival
  }
}
