// Finds one cadence's best chain on a fixed schedule, among events whose amounts differ.
//
// Taking an event can make such a chain better, if its amount had led the chain astray, so these
// can't wait in a queue. But a chain only changes when one of its own events is taken.

import ./cadence { Cadence }
import ./chain { Chain }
import ./rules { Rules }
import ./support { Support }
import ./timeline { Event, Timeline }

// What a start's chain was when it was last grown. `orders` has those of its events.
data Grown { support: Support = Support {}, orders: List<Size> = [] }

// Each event has an entry, by its order.
pub type GrownStarts { by_order: List<Grown> }

pub fn GrownStarts.new(timeline: Timeline, cadence: Cadence, rules: Rules) -> GrownStarts {
  var by_order = List.filled(timeline.size(), Grown {})
  for start in timeline.free {
    by_order[start.order] = grow(start, timeline, cadence, rules)
  }

  GrownStarts { by_order }
}

// Returns the best supported chain that has enough members. A tie goes to the earliest start.
pub fn GrownStarts.best(edit self, timeline: Timeline, cadence: Cadence, rules: Rules) -> Chain? {
  var best: (Support, Event)? = none
  for start in timeline.free {
    edit grown = @by_order[start.order]
    if grown.orders.any(order => timeline.free_at(order) is none) {
      grown = grow(start, timeline, cadence, rules)
    }

    if grown.support.members < rules.min_members { continue }
    if best is some((rival, _)) and rival.rank() <= grown.support.rank() { continue }
    best = (grown.support, start)
  }

  Chain.fixed(timeline.free, (try best).1, cadence, rules)
}

fn grow(start: Event, timeline: Timeline, cadence: Cadence, rules: Rules) -> Grown {
  chain = Chain.fixed(timeline.free, start, cadence, rules) else return Grown {}
  Grown { support: chain.support(), orders: chain.hits.map(hit => hit.event.order) }
}
