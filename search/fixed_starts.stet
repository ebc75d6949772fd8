// Finds one cadence's best chain on a fixed schedule, again and again as events are taken.

import ./cadence { Cadence }
import ./chain { Chain }
import ./grown_starts { GrownStarts, chains_stay_current }
import ./growth { has_no_fixed_series }
import ./queued_starts { QueuedStarts, queue_stays_current }
import ./rules { Rules }
import ./timeline { Timeline, points_of }
import ./turns { stalls }

// The queue is quicker, but it only works if all amounts are equal.
pub type FixedStarts = queued(QueuedStarts) | grown(GrownStarts)

pub spec fn FixedStarts.is_current(
  self,
  timeline: Timeline,
  cadence: Cadence,
  rules: Rules,
) -> Bool {
  match self {
    :queued(starts) => starts.is_current(timeline, cadence, rules)
    :grown(starts) => starts.is_current(timeline, cadence, rules)
  }
}

pub spec fn are_current(
  fixed: [FixedStarts],
  timeline: Timeline,
  cadences: [Cadence],
  rules: Rules,
) -> Bool {
  fixed.size == cadences.size
    and every number, starts in fixed { starts.is_current(timeline, cadences[number], rules) }
}

pub fn FixedStarts.new(timeline: Timeline, cadence: Cadence, rules: Rules) -> FixedStarts {
  claim if fails { stalls(cadence) }
  claim if succeeds { result.is_current(timeline, cadence, rules) }

  if timeline.free.all(event => event.amount == timeline.free[0].amount) {
    :queued(QueuedStarts.new(timeline, cadence, rules))
  } else {
    :grown(GrownStarts.new(timeline, cadence, rules))
  }
}

// Returns a lower bound on how far off an event at `time` is in any chain that's still to come, or
// none if no such chain can hold it. Where amounts differ, no bound is kept.
pub fn FixedStarts.least_distance(self, time: Moment, rules: Rules) -> Duration? {
  match self {
    :queued(starts) => starts.least_distance(time, rules)
    :grown(_) => 0s
  }
}

// Makes `least_distance` as tight as it can be for the events that are still free.
pub fn FixedStarts.renew_bounds(edit self, timeline: Timeline, cadence: Cadence, rules: Rules) {
  claim if fails { stalls(cadence) }
  claim if succeeds and (old self).is_current(timeline, cadence, rules) {
    @is_current(timeline, cadence, rules)
  }

  if self is :queued(_) { self = FixedStarts.new(timeline, cadence, rules) }
}

// Returns the best supported chain that has enough members.
internal fn FixedStarts.best(
  edit self,
  timeline: Timeline,
  cadence: Cadence,
  rules: Rules,
) -> Chain? {
  proved require @is_current(timeline, cadence, rules)

  claim if fails { stalls(cadence) }
  claim if succeeds and result is some(chain) {
    chain.is_series(timeline.free, [cadence], rules) and chain.schedule.timing is :fixed(_)
  }

  claim if succeeds { @is_current(timeline, cadence, rules) }
  claim if succeeds and result is none {
    has_no_fixed_series(points_of(timeline.free), cadence, rules)
  }

  match edit self {
    :queued(starts) => starts.best(timeline, cadence, rules)
    :grown(starts) => starts.best(timeline, cadence, rules)
  }
}

pub proof fn starts_stay_current(
  starts: FixedStarts,
  before: Timeline,
  after: Timeline,
  cadence: Cadence,
  rules: Rules,
) {
  require starts.is_current(before, cadence, rules),
    every event in after.free { before.free.has(event) }

  claim starts.is_current(after, cadence, rules)

  match starts {
    :queued(queue) => queue_stays_current(queue, before, after, cadence, rules)
    :grown(chains) => chains_stay_current(chains, before, after, cadence, rules)
  }
}
