// Settles which cadence a chain's events are reported under.

import ./cadence { Cadence }
import ./chain { Chain, chain_within, hits_are_in_order }
import ./proofs/growth { missed_count_is_not_negative }
import ./rules { Terms }
import ./specs/run { Run }
import ./specs/turns { any_stalls }
import ./timeline { points_of }

// Returns the chain of the same events that misses the fewest turns. The best supported chain
// nearly always does, but an uneven cadence can both be steadier and miss more turns,
// and a rival's chain may have been led astray by an event that isn't one of these.
internal fn with_fewest_missed(chain: Chain, cadences: [Cadence], terms: Terms) -> Chain {
  proved require chain.is_series(chain.events(), cadences, terms)

  claim if fails { any_stalls(cadences) }
  claim if succeeds {
    result.is_series(chain.events(), cadences, terms) and result.events() == chain.events()
  }

  claim if succeeds { result.run().missed_count() <= chain.run().missed_count() }
  claim if succeeds { result.run().misses_fewest(cadences, terms) }

  proof hits_are_in_order(chain, terms)
  spec own = chain.run()
  prove every rival: Run {
    if own.has_rival(rival, terms) {
      rival.missed_count() >= 0 and rival.marks.size == chain.hits.size
    }
  } by {
    missed_count_is_not_negative(rival, terms)
  }

  to_beat = chain.support().missed
  if to_beat == 0 { return chain }

  events = chain.events()
  prove points_of(events) == own.points()
  prove every other: Chain {
    if other.is_sound(terms) and other.is_among(events) {
      other.hits.size < chain.hits.size
        or (other.events() == events and other.run().points() == own.points())
    }
  } by {
    chain_within(other, chain, terms)
  }

  var best = chain
  for number, cadence in cadences {
    invariant is_refit(best, chain, cadences, terms)
    invariant every rival: Run {
      if own.has_rival(rival, terms)
          and rival.timing is :fixed(_)
          and rival.has_cadence_in(cadences[..number]) {
        best.run().missed_count() <= rival.missed_count()
      }
    }

    spec so_far = best.run().missed_count()
    for at, start in events {
      invariant is_refit(best, chain, cadences, terms) and best.run().missed_count() <= so_far
      invariant every rival: Run {
        if own.has_rival(rival, terms)
            and identical(rival.cadence, cadence)
            and events[..at].any(tried => rival.goes_through(tried.point())) {
          best.run().missed_count() <= rival.missed_count()
        }
      }

      keep_better(edit best, Chain.fixed(events, start, cadence, terms), to_beat)
    }
  }

  spec of_fixed = best.run().missed_count()
  if not terms.allows_drift { return best }
  for number, cadence in cadences {
    invariant is_refit(best, chain, cadences, terms) and best.run().missed_count() <= of_fixed
    invariant every rival: Run {
      if own.has_rival(rival, terms)
          and rival.timing is :drifting
          and rival.has_cadence_in(cadences[..number]) {
        best.run().missed_count() <= rival.missed_count()
      }
    }

    keep_better(edit best, Chain.drifting(events, events[0], cadence, terms), to_beat)
  }

  best
}

spec fn is_refit(best: Chain, chain: Chain, cadences: [Cadence], terms: Terms) -> Bool {
  best.is_series(chain.events(), cadences, terms)
    and best.hits.size == chain.hits.size
    and best.run().missed_count() <= chain.run().missed_count()
}

// A rival has to hold all the events, and miss fewer turns than `to_beat`. Of those that miss
// equally few, the best supported is kept.
fn keep_better(edit best: Chain, take candidate: Chain?, to_beat: Size) {
  rival = candidate else return
  if rival.hits.size != best.hits.size { return }
  (ours, theirs) = (best.support(), rival.support())
  if theirs.missed < to_beat and (theirs.missed, theirs.rank()) < (ours.missed, ours.rank()) {
    best = rival
  }
}
