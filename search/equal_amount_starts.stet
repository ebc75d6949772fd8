// Finds one cadence's best chain on a fixed schedule, among events that all have the same amount.

part proofs/fixed_queue

import ./cadence { Cadence }
import ./chain { Chain }
import ./proofs/growth { has_no_fixed_series, is_spent }
import ./rules { Terms }
import ./specs/run { Run }
import ./specs/turns { have_one_amount, stalls }
import ./support { Support }
import ./timeline { Event, Timeline, points_of }

// `support` is what the start's chain had when it was last grown. Taking an event can only make
// that worse, since the event's turn is then missed or met by one that's no nearer. So a chain
// needn't be grown again until it comes to the front of the queue.
data Start { support: Support, order: Size }

// `held` has the times, in order, of the events that were in any start's first chain.
pub type EqualAmountStarts { queue: Heap<Start>, held: List<Moment> }

// All amounts are equal, and the queue has every free event that a long enough run goes through.
pub spec fn EqualAmountStarts.is_current(
  self,
  timeline: Timeline,
  cadence: Cadence,
  terms: Terms,
) -> Bool {
  have_one_amount(points_of(timeline.free))
    and has_each_start(@queue.items(), timeline, cadence, terms)
}

pub fn EqualAmountStarts.new(
  timeline: Timeline,
  cadence: Cadence,
  terms: Terms,
) -> EqualAmountStarts {
  claim if fails { stalls(cadence) }
  claim if succeeds and have_one_amount(points_of(timeline.free)) {
    result.is_current(timeline, cadence, terms)
  }

  var starts = List<Start>(), is_held = List.filled(timeline.size(), false)
  for at, event in timeline.free {
    invariant every done in timeline.free[..at] {
      starts.any(start => start.order == done.order)
        or is_spent(done.point(), points_of(timeline.free), cadence, terms)
    }

    chain = series_through(event, timeline, cadence, terms) else continue
    starts.push(Start { support: chain.support(), order: event.order })
    for hit in chain.hits { is_held[hit.event.order] = true }
  }

  EqualAmountStarts {
    queue: Heap.of(starts, comes_first),
    held: timeline.free.filter(event => is_held[event.order]).map(event => event.time),
  }
}

// Returns a lower bound on how far off an event at `time` is in any chain that's still to come, or
// none if no such chain can hold it. The turn that it would meet was met at first by a held event
// that was no further off, so the two are at most twice that distance apart.
pub fn EqualAmountStarts.least_distance(self, time: Moment, terms: Terms) -> Duration? {
  split = @held.partition_point(held => held < time)
  neighbors = @held[max(split - 1, 0)..].first_items(2)
  least = (try neighbors.map(held => (held - time).abs()).min()) / 2
  if least <= terms.tolerance { least } else { none }
}

// Returns the best supported chain that has enough members.
pub fn EqualAmountStarts.best(
  edit self,
  timeline: Timeline,
  cadence: Cadence,
  terms: Terms,
) -> Chain? {
  claim if fails { stalls(cadence) }
  claim if succeeds and result is some(chain) {
    chain.is_series(timeline.free, [cadence], terms) and chain.schedule.timing is :fixed(_)
  }

  spec was_current = (old self).is_current(timeline, cadence, terms)
  claim if succeeds and was_current { @is_current(timeline, cadence, terms) }
  claim if succeeds and was_current and result is none {
    has_no_fixed_series(points_of(timeline.free), cadence, terms)
  }

  while @queue.pop(comes_first) is some(start) {
    prove if was_current {
      has_each_start(@queue.items() + [start], timeline, cadence, terms)
    }

    spec others = @queue.items()
    event = timeline.free_at(start.order) else continue
    chain = series_through(event, timeline, cadence, terms) else continue

    // Even the best goes back, since another chain may be taken in its place.
    support = chain.support()
    @queue.push(Start { ..start, support }, comes_first)
    prove every other in others + [start] {
      @queue.items().any(queued => queued.order == other.order)
    }

    if support == start.support { return chain }
  }

  none
}

// Returns the chain through `start`, if it has enough members.
fn series_through(start: Event, timeline: Timeline, cadence: Cadence, terms: Terms) -> Chain? {
  proved require timeline.free.has(start)

  claim if succeeds {
    if result is some(chain) {
      chain.is_series(timeline.free, [cadence], terms) and chain.schedule.timing is :fixed(_)
    } else {
      is_spent(start.point(), points_of(timeline.free), cadence, terms)
    }
  }

  chain = try Chain.fixed(timeline.free, start, cadence, terms)
  if chain.hits.size >= terms.min_members { chain } else { none }
}

// A tie goes to the earliest start.
fn comes_first(a: Start, b: Start) -> Bool {
  (a.support.rank(), a.order) < (b.support.rank(), b.order)
}
