// Finds one cadence's best chain on a fixed schedule, again and again as events are taken.

part proofs/current_starts

import ./cadence { Cadence }
import ./chain { Chain }
import ./equal_amount_starts { EqualAmountStarts, queue_stays_current }
import ./mixed_amount_starts { MixedAmountStarts, chains_stay_current }
import ./proofs/growth { has_no_fixed_series }
import ./rules { Terms }
import ./specs/turns { stalls }
import ./timeline { Timeline, points_of }

// The key's amounts decide which is used. The first is quicker, but needs them all to be equal.
pub type FixedStarts = equal_amounts(EqualAmountStarts) | mixed_amounts(MixedAmountStarts)

pub spec fn FixedStarts.is_current(
  self,
  timeline: Timeline,
  cadence: Cadence,
  terms: Terms,
) -> Bool {
  match self {
    :equal_amounts(starts) => starts.is_current(timeline, cadence, terms)
    :mixed_amounts(starts) => starts.is_current(timeline, cadence, terms)
  }
}

pub spec fn are_current(
  fixed: [FixedStarts],
  timeline: Timeline,
  cadences: [Cadence],
  terms: Terms,
) -> Bool {
  fixed.size == cadences.size
    and every number, starts in fixed { starts.is_current(timeline, cadences[number], terms) }
}

pub fn FixedStarts.new(timeline: Timeline, cadence: Cadence, terms: Terms) -> FixedStarts {
  claim if fails { stalls(cadence) }
  claim if succeeds { result.is_current(timeline, cadence, terms) }

  if timeline.free.all(event => event.amount == timeline.free[0].amount) {
    :equal_amounts(EqualAmountStarts.new(timeline, cadence, terms))
  } else {
    :mixed_amounts(MixedAmountStarts.new(timeline, cadence, terms))
  }
}

// Returns a lower bound on how far off an event at `time` is in any chain that's still to come, or
// none if no such chain can hold it. Where amounts differ, no bound is kept.
pub fn FixedStarts.least_distance(self, time: Moment, terms: Terms) -> Duration? {
  match self {
    :equal_amounts(starts) => starts.least_distance(time, terms)
    :mixed_amounts(_) => 0s
  }
}

// Makes `least_distance` as tight as it can be for the events that are still free.
pub fn FixedStarts.renew_bounds(edit self, timeline: Timeline, cadence: Cadence, terms: Terms) {
  claim if fails { stalls(cadence) }
  claim if succeeds and (old self).is_current(timeline, cadence, terms) {
    @is_current(timeline, cadence, terms)
  }

  if self is :equal_amounts(_) { self = FixedStarts.new(timeline, cadence, terms) }
}

// Returns the best supported chain that has enough members.
internal fn FixedStarts.best(
  edit self,
  timeline: Timeline,
  cadence: Cadence,
  terms: Terms,
) -> Chain? {
  proved require @is_current(timeline, cadence, terms)

  claim if fails { stalls(cadence) }
  claim if succeeds and result is some(chain) {
    chain.is_series(timeline.free, [cadence], terms) and chain.schedule.timing is :fixed(_)
  }

  claim if succeeds { @is_current(timeline, cadence, terms) }
  claim if succeeds and result is none {
    has_no_fixed_series(points_of(timeline.free), cadence, terms)
  }

  match edit self {
    :equal_amounts(starts) => starts.best(timeline, cadence, terms)
    :mixed_amounts(starts) => starts.best(timeline, cadence, terms)
  }
}
