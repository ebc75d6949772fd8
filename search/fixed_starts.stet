// Finds one cadence's best chain on a fixed schedule, again and again as events are taken.

import ./cadence { Cadence }
import ./chain { Chain }
import ./grown_starts { GrownStarts }
import ./queued_starts { QueuedStarts }
import ./rules { Rules }
import ./timeline { Timeline }

// The queue is quicker, but it only works if all amounts are equal.
pub type FixedStarts = queued(QueuedStarts) | grown(GrownStarts)

pub spec fn FixedStarts.is_current(
  self,
  timeline: Timeline,
  cadence: Cadence,
  rules: Rules,
) -> Bool {
  match self {
    :queued(starts) => starts.is_current(timeline, cadence, rules)
    :grown(_) => true
  }
}

pub spec fn are_current(
  fixed: [FixedStarts],
  timeline: Timeline,
  cadences: [Cadence],
  rules: Rules,
) -> Bool {
  fixed.size == cadences.size
    and every number, starts in fixed { starts.is_current(timeline, cadences[number], rules) }
}

pub fn FixedStarts.new(timeline: Timeline, cadence: Cadence, rules: Rules) -> FixedStarts {
  if timeline.free.all(event => event.amount == timeline.free[0].amount) {
    :queued(QueuedStarts.new(timeline, cadence, rules))
  } else {
    :grown(GrownStarts.new(timeline, cadence, rules))
  }
}

// Returns a lower bound on how far off an event at `time` is in any chain that's still to come, or
// none if no such chain can hold it. Where amounts differ, no bound is kept.
pub fn FixedStarts.least_distance(self, time: Moment, rules: Rules) -> Duration? {
  match self {
    :queued(starts) => starts.least_distance(time, rules)
    :grown(_) => 0s
  }
}

// Makes `least_distance` as tight as it can be for the events that are still free.
pub fn FixedStarts.renew_bounds(edit self, timeline: Timeline, cadence: Cadence, rules: Rules) {
  if self is :queued(_) { self = FixedStarts.new(timeline, cadence, rules) }
}

// Returns the best supported chain that has enough members.
pub fn FixedStarts.best(edit self, timeline: Timeline, cadence: Cadence, rules: Rules) -> Chain? {
  match edit self {
    :queued(starts) => starts.best(timeline, cadence, rules)
    :grown(starts) => starts.best(timeline, cadence, rules)
  }
}
