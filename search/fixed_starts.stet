// Finds the best chain on a fixed schedule, again and again as events are taken.

import ./cadence { Cadence }
import ./chain { Chain }
import ./rules { Rules }
import ./support { Support }
import ./timeline { Timeline }

// `support` is what the start's chain had when it was last grown. Taking an event can only make
// that worse, since the event's turn is then missed or met by one that's no nearer. So a chain
// needn't be grown again until it comes to the front of the queue.
data Start { support: Support, cadence: Size, order: Size }

pub type FixedStarts { queue: Heap<Start> }

pub fn FixedStarts.new(timeline: Timeline, cadences: [Cadence], rules: Rules) -> FixedStarts {
  var starts = List<Start>()
  for number, cadence in cadences {
    for event in timeline.free {
      chain = Chain.fixed(timeline.free, event, cadence, rules) else continue
      if chain.hits.size >= rules.min_members {
        starts.push(Start { support: chain.support(), cadence: number, order: event.order })
      }
    }
  }

  FixedStarts { queue: Heap.of(starts, comes_first) }
}

// Returns the best supported chain that has enough members.
pub fn FixedStarts.best(
  edit self,
  timeline: Timeline,
  cadences: [Cadence],
  rules: Rules,
) -> Chain? {
  claim if succeeds and result is some(chain) { chain.is_series(timeline.free, cadences, rules) }

  while @queue.pop(comes_first) is some(start) {
    event = timeline.free_at(start.order) else continue
    chain = Chain.fixed(timeline.free, event, cadences[start.cadence], rules) else continue
    if chain.hits.size < rules.min_members { continue }

    // Even the best goes back, since a drifting chain may be taken in its place.
    support = chain.support()
    @queue.push(Start { ..start, support }, comes_first)
    if support == start.support { return chain }
  }

  none
}

// A tie goes to the cadence that's listed first, and then to the earliest start.
fn comes_first(a: Start, b: Start) -> Bool {
  (a.support.rank(), a.cadence, a.order) < (b.support.rank(), b.cadence, b.order)
}
