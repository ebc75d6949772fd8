// Finds one cadence's best chain on a fixed schedule, among events whose amounts differ.
//
// Taking an event can make such a chain better, if its amount had led the chain astray, so these
// can't wait in a queue. But a chain only changes when one of its own events is taken.

part proofs/grown_chains

import ./cadence { Cadence }
import ./chain { Chain }
import ./event_tree { EventTree, Pool, are_free }
import ./proofs/growth {
  fixed_covers_all, has_no_fixed_series, is_full_fixed, is_spent, stays_full,
}
import ./rules { Terms }
import ./specs/run { Run }
import ./specs/turns { counts, stalls }
import ./support { Support }
import ./timeline { Event, Timeline, points_of }

// What a start's chain was when it was last grown.
data Grown {
  support: Support = Support {},
  events: Frozen<EventTree> = Frozen.of(EventTree.few([])),
  chain: ProofOnly<Chain?> = proof_only(none),
}

// Each event has an entry, by its order.
pub type MixedAmountStarts { by_order: List<Grown> }

pub spec fn MixedAmountStarts.is_current(
  self,
  timeline: Timeline,
  cadence: Cadence,
  terms: Terms,
) -> Bool {
  opaque
  every start in timeline.free {
    start.order < @by_order.size and @by_order[start.order].holds(start, timeline, cadence, terms)
  }
}

pub fn MixedAmountStarts.new(
  timeline: Timeline,
  cadence: Cadence,
  terms: Terms,
) -> MixedAmountStarts {
  claim if fails { stalls(cadence) }
  claim if succeeds { result.is_current(timeline, cadence, terms) }

  var by_order = List.filled(timeline.size(), Grown {}), pool = Pool.new()
  for start in timeline.free {
    by_order[start.order] = grow(start, timeline, cadence, terms, edit pool)
  }

  MixedAmountStarts { by_order }
}

// Returns the best supported chain that has enough members. A tie goes to the earliest start.
internal fn MixedAmountStarts.best(
  edit self,
  timeline: Timeline,
  cadence: Cadence,
  terms: Terms,
) -> Chain? {
  proved require @is_current(timeline, cadence, terms)

  claim if fails { stalls(cadence) }
  claim if succeeds and result is some(chain) {
    chain.is_series(timeline.free, [cadence], terms) and chain.schedule.timing is :fixed(_)
  }

  claim if succeeds { @is_current(timeline, cadence, terms) }
  claim if succeeds and result is none {
    has_no_fixed_series(points_of(timeline.free), cadence, terms)
  }

  var best: (Support, Event)? = none, pool = Pool.new()
  for at, start in timeline.free {
    invariant if best is some((_, chosen)) {
      timeline.free.has(chosen) and has_enough(chosen, timeline, cadence, terms)
    } else {
      every done in timeline.free[..at] {
        is_spent(done.point(), points_of(timeline.free), cadence, terms)
      }
    }

    edit grown = @by_order[start.order]
    if grown.events.has_taken(timeline) { grown = grow(start, timeline, cadence, terms, edit pool) }

    proof size_decides(grown, start, timeline, cadence, terms)
    if grown.support.members < terms.min_members { continue }
    if best is some((rival, _)) and rival.rank() <= grown.support.rank() { continue }
    best = (grown.support, start)
  }

  Chain.fixed(timeline.free, (try best).1, cadence, terms)
}

fn grow(
  start: Event,
  timeline: Timeline,
  cadence: Cadence,
  terms: Terms,
  edit pool: Pool,
) -> Grown {
  proved require timeline.free.has(start)

  claim if fails { stalls(cadence) }
  claim if succeeds {
    result.holds(start, timeline, cadence, terms) and result.is_whole(timeline)
  }

  chain = Chain.fixed(timeline.free, start, cadence, terms) else return Grown {}
  Grown {
    support: chain.support(),
    events: pool.keep(chain.hits.map(hit => hit.event.order)),
    chain: proof_only(chain),
  }
}
