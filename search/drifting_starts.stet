// Finds the best drifting chain, again and again as events are taken.
//
// Taking an event can make a drifting chain better, if the event had led it astray, so these can't
// wait in a queue as fixed chains do. But what follows a member depends only on that member, so one
// pass from the last event to the first gives the support of every start.

part proofs/drifting_links

import ./cadence { Cadence }
import ./chain { Chain }
import ./proofs/growth { is_full_drifting, only_one_comes_next }
import ./rules { Terms }
import ./schedule { Hit, Schedule }
import ./specs/run { Run }
import ./specs/turns { Point, any_stalls, comes_next, counts, is_dead_end }
import ./support { Support }
import ./timeline { Event, Timeline, points_of }

// One event under one cadence. `as_first` is how far off it is as a chain's first member, if it can
// be one, and `next` is the hit that follows it, with turns counted from this event.
data Link { as_first: Duration?, next: Hit? }

// Each cadence has a link for each event, by the event's order.
pub type DriftingStarts { links: List<List<Link>> }

// Every cadence's links hold for the events that are free.
pub spec fn DriftingStarts.is_current(
  self,
  timeline: Timeline,
  cadences: [Cadence],
  terms: Terms,
) -> Bool {
  @links.size == cadences.size
    and every number, links in @links { links_hold(links, timeline, cadences[number], terms) }
}

internal fn DriftingStarts.new(
  timeline: Timeline,
  cadences: [Cadence],
  terms: Terms,
) -> DriftingStarts {
  proved require timeline.is_new()

  claim if fails { any_stalls(cadences) }
  claim if succeeds { result.is_current(timeline, cadences, terms) }

  DriftingStarts { links: cadences.map(cadence => links_of(timeline, cadence, terms)) }
}

fn links_of(timeline: Timeline, cadence: Cadence, terms: Terms) -> List<Link> {
  proved require timeline.is_new()

  claim if succeeds { links_hold(result, timeline, cadence, terms) }

  timeline.free.map(event => Link {
    as_first: Hit.first(event, cadence, terms.tolerance)?.distance(),
    next: hit_after(event, timeline, cadence, terms),
  })
}

// Returns the best supported chain that has enough members. A tie goes to the cadence that's listed
// first, and then to the earliest start.
internal fn DriftingStarts.best(
  edit self,
  timeline: Timeline,
  cadences: [Cadence],
  terms: Terms,
) -> Chain? {
  proved require terms.allows_drift or cadences.is_empty()
  proved require @is_current(timeline, cadences, terms)

  claim if fails { any_stalls(cadences) }
  claim if succeeds { @is_current(timeline, cadences, terms) }
  claim if succeeds and result is none {
    every cadence in cadences {
      has_no_drifting_series(points_of(timeline.free), cadence, terms)
    }
  }

  claim if succeeds and result is some(chain) { chain.is_series(timeline.free, cadences, terms) }

  var best: (Support, Size, Event)? = none
  for number, edit links in @links {
    invariant if best is some((_, chosen, start)) {
      chosen < cadences.size and starts_series(start, timeline, cadences[chosen], terms)
    } else {
      every done in 0..number {
        has_no_drifting_series(points_of(timeline.free), cadences[done], terms)
      }
    }

    (support, start) = best_start(edit links, timeline, cadences[number], terms) else continue
    if best is some((rival, _, _)) and rival.rank() <= support.rank() { continue }
    best = (support, number, start)
  }

  (_, number, start) = try best
  Chain.drifting(timeline.free, start, cadences[number], terms)
}

fn best_start(
  edit links: [Link],
  timeline: Timeline,
  cadence: Cadence,
  terms: Terms,
) -> (Support, Event)? {
  proved require links_hold(links, timeline, cadence, terms)

  claim if succeeds { links_hold(links, timeline, cadence, terms) }
  claim if succeeds {
    if result is some((_, start)) {
      starts_series(start, timeline, cadence, terms)
    } else {
      has_no_drifting_series(points_of(timeline.free), cadence, terms)
    }
  }

  // For each event, the support that the members after it give.
  var tails = List.filled(links.size, Support {})
  var best: (Support, Event)? = none

  for at, event in reverse timeline.free {
    invariant tails.size == links.size and links_hold(links, timeline, cadence, terms)
    invariant every done in at..timeline.free.size {
      is_counted(timeline.free[done], links, tails, timeline)
    }

    invariant every order, tail in tails {
      tail.members == 0 or (at < timeline.free.size and order >= timeline.free[at].order)
    }

    invariant if best is some((_, start)) {
      (any done in at..timeline.free.size { timeline.free[done] == start })
        and has_enough(start, links, tails, terms)
    } else {
      every done in at..timeline.free.size {
        not has_enough(timeline.free[done], links, tails, terms)
      }
    }

    edit link = links[event.order]
    if link.next is some(hit) and timeline.is_taken(hit.event.order) {
      link.next = hit_after(event, timeline, cadence, terms)
    }

    hit = link.next else continue
    is_same_amount = hit.event.amount == event.amount
    tails[event.order] =
      tails[hit.event.order].with_member(hit.turn - 1, hit.distance(), is_same_amount)
    support = tails[event.order].with_first(link.as_first else continue)
    if support.members < terms.min_members { continue }
    if best is some((rival, _)) and rival.rank() < support.rank() { continue }
    best = (support, event)
  }

  proof counts_decide(links, tails, timeline, cadence, terms)
  best
}

fn hit_after(event: Event, timeline: Timeline, cadence: Cadence, terms: Terms) -> Hit? {
  proved require timeline.free.has(event)

  claim if succeeds { is_next(result, event, timeline, cadence, terms) }
  claim if succeeds and result is some(hit) { timeline.free.has(hit.event) }

  from = Hit { event, turn: 0, expected: event.time }
  Schedule { cadence, timing: :drifting }.next_hit(timeline.free, from, :later, terms)
}
