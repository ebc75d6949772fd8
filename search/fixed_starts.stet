// Finds one cadence's best chain on a fixed schedule, again and again as events are taken.

import ./cadence { Cadence }
import ./chain { Chain }
import ./rules { Rules }
import ./support { Support }
import ./timeline { Timeline }

// `support` is what the start's chain had when it was last grown. Taking an event can only make
// that worse, since the event's turn is then missed or met by one that's no nearer. So a chain
// needn't be grown again until it comes to the front of the queue.
data Start { support: Support, order: Size }

// `held` has the times, in order, of the events that were in any start's first chain.
pub type FixedStarts { queue: Heap<Start>, held: List<Moment> }

pub fn FixedStarts.new(timeline: Timeline, cadence: Cadence, rules: Rules) -> FixedStarts {
  var starts = List<Start>(), is_held = List.filled(timeline.size(), false)
  for event in timeline.free {
    chain = Chain.fixed(timeline.free, event, cadence, rules) else continue
    if chain.hits.size < rules.min_members { continue }
    starts.push(Start { support: chain.support(), order: event.order })
    for hit in chain.hits { is_held[hit.event.order] = true }
  }

  FixedStarts {
    queue: Heap.of(starts, comes_first),
    held: timeline.free.filter(event => is_held[event.order]).map(event => event.time),
  }
}

// Returns a lower bound on how far off an event at `time` is in any chain that's still to come, or
// none if no such chain can hold it. The turn that it would meet was met at first by a held event
// that was no further off, so the two are at most twice that distance apart.
pub fn FixedStarts.least_distance(self, time: Moment, rules: Rules) -> Duration? {
  split = @held.partition_point(held => held < time)
  neighbors = @held[max(split - 1, 0)..].first_items(2)
  least = (try neighbors.map(held => (held - time).abs()).min()) / 2
  if least <= rules.tolerance { least } else { none }
}

// Returns the best supported chain that has enough members.
pub fn FixedStarts.best(edit self, timeline: Timeline, cadence: Cadence, rules: Rules) -> Chain? {
  claim if succeeds and result is some(chain) {
    chain.is_series(timeline.free, [cadence], rules) and chain.schedule.timing is :fixed(_)
  }

  while @queue.pop(comes_first) is some(start) {
    event = timeline.free_at(start.order) else continue
    chain = Chain.fixed(timeline.free, event, cadence, rules) else continue
    if chain.hits.size < rules.min_members { continue }

    // Even the best goes back, since another chain may be taken in its place.
    support = chain.support()
    @queue.push(Start { ..start, support }, comes_first)
    if support == start.support { return chain }
  }

  none
}

// A tie goes to the earliest start.
fn comes_first(a: Start, b: Start) -> Bool {
  (a.support.rank(), a.order) < (b.support.rank(), b.order)
}
