// Why the links count just the members that a drifting chain would have.

part of drifting_starts

// No drifting run among `points` has enough members.
pub spec fn has_no_drifting_series(points: [Point], cadence: Cadence, terms: Terms) -> Bool {
  opaque
  every run: Run {
    if run.is_among(points, terms) and identical(run.cadence, cadence) and run.timing is :drifting {
      run.marks.size < terms.min_members
    }
  }
}

// A drifting chain can begin at `start`, and has enough members once it has grown in full.
spec fn starts_series(start: Event, timeline: Timeline, cadence: Cadence, terms: Terms) -> Bool {
  opaque
  timeline.free.has(start)
    and counts(start.time, cadence, start.time, 0, terms.tolerance)
    and every run: Run {
      if is_full_drifting(run, points_of(timeline.free), terms)
          and identical(run.cadence, cadence)
          and run.marks[0].point() == start.point() {
        run.marks.size >= terms.min_members
      }
    }
}

// No free event has a better right to follow `event` than `next`, though that may have been taken.
spec fn is_next(
  next: Hit?,
  event: Event,
  timeline: Timeline,
  cadence: Cadence,
  terms: Terms,
) -> Bool {
  opaque
  points = points_of(timeline.free)
  hit = next else return is_dead_end(event.point(), points, cadence, terms)
  comes_next(event.point(), hit.turn, hit.event.point(), points, cadence, terms)
    and hit.event.order > event.order
    and every other in timeline.free {
      if other.order == hit.event.order { other == hit.event }
    }
}

spec fn links_hold(links: [Link], timeline: Timeline, cadence: Cadence, terms: Terms) -> Bool {
  opaque
  every event in timeline.free {
    event.order < links.size
      and (links[event.order].as_first is not none)
        == counts(event.time, cadence, event.time, 0, terms.tolerance)
      and is_next(links[event.order].next, event, timeline, cadence, terms)
  }
}

// The event's link is up to date, and its tail has one more member than the next event's.
spec fn is_counted(event: Event, links: [Link], tails: [Support], timeline: Timeline) -> Bool {
  event.order < links.size
    and event.order < tails.size
    and if links[event.order].next is some(hit) {
      timeline.free.has(hit.event)
        and event.order < hit.event.order < tails.size
        and tails[event.order].members == tails[hit.event.order].members + 1
    } else {
      tails[event.order].members == 0
    }
}

spec fn has_enough(start: Event, links: [Link], tails: [Support], terms: Terms) -> Bool {
  start.order < links.size
    and start.order < tails.size
    and links[start.order].as_first is not none
    and tails[start.order].members + 1 >= terms.min_members
}

proof fn counts_decide(
  links: [Link],
  tails: [Support],
  timeline: Timeline,
  cadence: Cadence,
  terms: Terms,
) {
  require links_hold(links, timeline, cadence, terms)
  require every event in timeline.free { is_counted(event, links, tails, timeline) }

  claim every start in timeline.free {
    if has_enough(start, links, tails, terms) { starts_series(start, timeline, cadence, terms) }
  }

  claim timeline.free.any(start => has_enough(start, links, tails, terms))
    or has_no_drifting_series(points_of(timeline.free), cadence, terms)

  points = points_of(timeline.free)
  prove every start in timeline.free {
    every run: Run {
      if is_full_drifting(run, points, terms)
          and identical(run.cadence, cadence)
          and run.marks[0].point() == start.point() {
        run.marks.size == tails[start.order].members + 1
      }
    }
  } by {
    tail_counts_rest(run, 0, start, links, tails, timeline, terms)
  }

  prove every run: Run {
    if run.is_among(points, terms)
        and identical(run.cadence, cadence)
        and run.timing is :drifting
        and run.marks.size >= terms.min_members {
      timeline.free.any(start => has_enough(start, links, tails, terms))
    }
  } by {
    if timeline.free.first_where(event => event.point() == run.marks[0].point()) is some(start) {
      tail_counts_rest(run, 0, start, links, tails, timeline, terms)
    }
  }
}

// The links from `event` lead to the same points as the run does from its mark `at`.
proof fn tail_counts_rest(
  run: Run,
  at: Int,
  event: Event,
  links: [Link],
  tails: [Support],
  timeline: Timeline,
  terms: Terms,
) {
  require links_hold(links, timeline, run.cadence, terms)
  require every free in timeline.free { is_counted(free, links, tails, timeline) }
  require run.takes_each_next(points_of(timeline.free), terms)
  require every mark in run.marks { points_of(timeline.free).has(mark.point()) }
  require 0 <= at < run.marks.size, timeline.free.has(event), event.point() == run.marks[at].point()
  decreases run.marks.size - at

  claim run.marks.size - at - 1 <= tails[event.order].members
  claim if is_full_drifting(run, points_of(timeline.free), terms) {
    run.marks.size - at - 1 == tails[event.order].members
  }

  points = points_of(timeline.free)

  if links[event.order].next is some(hit) {
    only_one_comes_next(event.point(), hit.turn, hit.event.point(), points, run.cadence, terms)
    if at + 1 < run.marks.size {
      tail_counts_rest(run, at + 1, hit.event, links, tails, timeline, terms)
    }
  }
}

// Taking events leaves fewer to compete with each link's.
pub proof fn links_stay_current(
  starts: DriftingStarts,
  before: Timeline,
  after: Timeline,
  cadences: [Cadence],
  terms: Terms,
) {
  require starts.is_current(before, cadences, terms),
    every event in after.free { before.free.has(event) }

  claim starts.is_current(after, cadences, terms)

  prove every number, links in starts.links {
    links_hold(links, after, cadences[number], terms)
  } by {
    prove every event in after.free {
      is_next(links[event.order].next, event, after, cadences[number], terms)
    } by {
      stays_next(links[event.order].next, event, before, after, cadences[number], terms)
    }
  }
}

proof fn stays_next(
  next: Hit?,
  event: Event,
  before: Timeline,
  after: Timeline,
  cadence: Cadence,
  terms: Terms,
) {
  require is_next(next, event, before, cadence, terms),
    every free in after.free { before.free.has(free) }

  claim is_next(next, event, after, cadence, terms)
}
