// Why a start that has left the queue never needs to come back.

part of queued_starts

// No run among `times` that keeps a fixed schedule has enough members.
pub spec fn has_no_fixed_series(times: [Moment], cadence: Cadence, rules: Rules) -> Bool {
  opaque
  every run: Run {
    if run.is_among(times, rules) and identical(run.cadence, cadence) and run.timing is :fixed(_) {
      run.marks.size < rules.min_members
    }
  }
}

// The same, for just the schedule that runs through `start`.
spec fn is_spent(start: Moment, times: [Moment], cadence: Cadence, rules: Rules) -> Bool {
  opaque
  every run: Run {
    if run.is_among(times, rules)
        and identical(run.cadence, cadence)
        and run.timing == :fixed(start) {
      run.marks.size < rules.min_members
    }
  }
}

spec fn has_each_start(
  starts: [Start],
  timeline: Timeline,
  cadence: Cadence,
  rules: Rules,
) -> Bool {
  opaque
  every event in timeline.free {
    starts.any(start => start.order == event.order)
      or is_spent(event.time, times_of(timeline.free), cadence, rules)
  }
}

pub proof fn queue_stays_current(
  starts: QueuedStarts,
  before: Timeline,
  after: Timeline,
  cadence: Cadence,
  rules: Rules,
) {
  require starts.is_current(before, cadence, rules),
    every event in after.free { before.free.has(event) }

  claim starts.is_current(after, cadence, rules)

  // A fixed run is still one among more times. A drifting one might be led astray.
  prove every run: Run {
    if run.timing is :fixed(_) and run.is_among(times_of(after.free), rules) {
      run.is_among(times_of(before.free), rules)
    }
  }
}
