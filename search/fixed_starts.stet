// Finds one cadence's best chain on a fixed schedule, again and again as events are taken.

import ./cadence { Cadence }
import ./chain { Chain }
import ./rules { Rules }
import ./support { Support }
import ./timeline { Timeline }

// `support` is what the start's chain had when it was last grown. Taking an event can only make
// that worse, since the event's turn is then missed or met by one that's no nearer. So a chain
// needn't be grown again until it comes to the front of the queue.
data Start { support: Support, order: Size }

pub type FixedStarts { queue: Heap<Start> }

pub fn FixedStarts.new(timeline: Timeline, cadence: Cadence, rules: Rules) -> FixedStarts {
  var starts = List<Start>()
  for event in timeline.free {
    chain = Chain.fixed(timeline.free, event, cadence, rules) else continue
    if chain.hits.size >= rules.min_members {
      starts.push(Start { support: chain.support(), order: event.order })
    }
  }

  FixedStarts { queue: Heap.of(starts, comes_first) }
}

// Returns the best supported chain that has enough members.
pub fn FixedStarts.best(edit self, timeline: Timeline, cadence: Cadence, rules: Rules) -> Chain? {
  claim if succeeds and result is some(chain) { chain.is_series(timeline.free, [cadence], rules) }

  while @queue.pop(comes_first) is some(start) {
    event = timeline.free_at(start.order) else continue
    chain = Chain.fixed(timeline.free, event, cadence, rules) else continue
    if chain.hits.size < rules.min_members { continue }

    // Even the best goes back, since another chain may be taken in its place.
    support = chain.support()
    @queue.push(Start { ..start, support }, comes_first)
    if support == start.support { return chain }
  }

  none
}

// A tie goes to the earliest start.
fn comes_first(a: Start, b: Start) -> Bool {
  (a.support.rank(), a.order) < (b.support.rank(), b.order)
}
