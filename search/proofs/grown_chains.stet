// Why a chain needn't be grown again until one of its own events is taken.

part of mixed_amount_starts

// The entry sums up a chain from `start`, and no free event has a better right to be in it than its
// own, though those may have been taken. If there's no chain, `start` isn't on the cadence.
spec fn Grown.holds(
  self,
  start: Event,
  timeline: Timeline,
  cadence: Cadence,
  terms: Terms,
) -> Bool {
  opaque
  chain = @chain else return @support.members == 0
    and not counts(start.time, cadence, start.time, 0, terms.tolerance)

  identical(chain.schedule.cadence, cadence)
    and chain.run().fits(terms)
    and chain.run().goes_through(start.point())
    and is_full_fixed(chain.run(), points_of(timeline.free), terms)
    and @support.members == chain.hits.size
    and every hit in chain.hits {
      @events.orders().has(hit.event.order) and every other in timeline.free {
        if other.order == hit.event.order { other == hit.event }
      }
    }
}

// None of its events has been taken.
spec fn Grown.is_whole(self, timeline: Timeline) -> Bool { are_free(@events.orders(), timeline) }

spec fn has_enough(start: Event, timeline: Timeline, cadence: Cadence, terms: Terms) -> Bool {
  any run: Run {
    run.is_among(points_of(timeline.free), terms)
      and identical(run.cadence, cadence)
      and run.goes_through(start.point())
      and run.marks.size >= terms.min_members
  }
}

proof fn size_decides(
  grown: Grown,
  start: Event,
  timeline: Timeline,
  cadence: Cadence,
  terms: Terms,
) {
  require grown.holds(start, timeline, cadence, terms), grown.is_whole(timeline)

  claim if grown.support.members >= terms.min_members {
    has_enough(start, timeline, cadence, terms)
  } else {
    is_spent(start.point(), points_of(timeline.free), cadence, terms)
  }

  if grown.chain is some(chain) {
    prove chain.is_among(timeline.free)
    fixed_covers_all(chain.run(), start.point(), points_of(timeline.free), terms)
  }
}

pub proof fn chains_stay_current(
  starts: MixedAmountStarts,
  before: Timeline,
  after: Timeline,
  cadence: Cadence,
  terms: Terms,
) {
  require starts.is_current(before, cadence, terms),
    every event in after.free { before.free.has(event) }

  claim starts.is_current(after, cadence, terms)

  prove every start in after.free {
    starts.by_order[start.order].holds(start, after, cadence, terms)
  } by {
    if starts.by_order[start.order].chain is some(chain) {
      stays_full(chain.run(), points_of(before.free), points_of(after.free), terms)
    }
  }
}
