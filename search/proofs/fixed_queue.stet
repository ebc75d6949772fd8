// Why a start that has left the queue never needs to come back.

part of equal_amount_starts

spec fn has_each_start(
  starts: [Start],
  timeline: Timeline,
  cadence: Cadence,
  terms: Terms,
) -> Bool {
  opaque
  every event in timeline.free {
    starts.any(start => start.order == event.order)
      or is_spent(event.point(), points_of(timeline.free), cadence, terms)
  }
}

pub proof fn queue_stays_current(
  starts: EqualAmountStarts,
  before: Timeline,
  after: Timeline,
  cadence: Cadence,
  terms: Terms,
) {
  require starts.is_current(before, cadence, terms),
    every event in after.free { before.free.has(event) }

  claim starts.is_current(after, cadence, terms)

  // While all amounts are equal, a fixed run is still one among more points.
  prove every run: Run {
    if run.timing is :fixed(_) and run.is_among(points_of(after.free), terms) {
      run.is_among(points_of(before.free), terms)
    }
  }
}
