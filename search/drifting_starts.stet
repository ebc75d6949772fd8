// Finds the best drifting chain, again and again as events are taken.
//
// Taking an event can make a drifting chain better, if the event had led it astray, so these can't
// wait in a queue as fixed chains do. But what follows a member depends only on that member, so one
// pass from the last event to the first gives the support of every start.

import ./cadence { Cadence }
import ./chain { Chain }
import ./rules { Rules }
import ./schedule { Hit, Schedule }
import ./support { Support }
import ./timeline { Event, Timeline }

// One event under one cadence. `as_first` is how far off it is as a chain's first member, if it can
// be one, and `next` is the hit that follows it, with turns counted from this event.
data Link { as_first: Duration?, next: Hit? }

// Each cadence has a link for each event, by the event's order.
pub type DriftingStarts { links: List<List<Link>> }

pub fn DriftingStarts.new(timeline: Timeline, cadences: [Cadence], rules: Rules) -> DriftingStarts {
  DriftingStarts {
    links: cadences.map(cadence => timeline.free.map(event => Link {
      as_first: Hit.first(event, cadence, rules.tolerance)?.distance(),
      next: hit_after(event, timeline, cadence, rules),
    })),
  }
}

// Returns the best supported chain that has enough members. A tie goes to the cadence that's listed
// first, and then to the earliest start.
pub fn DriftingStarts.best(
  edit self,
  timeline: Timeline,
  cadences: [Cadence],
  rules: Rules,
) -> Chain? {
  proved require rules.allows_drift or cadences.is_empty()

  claim if succeeds and result is some(chain) { chain.is_series(timeline.free, cadences, rules) }

  var best: (Support, Size, Event)? = none
  for number, edit links in @links {
    (support, start) = best_start(edit links, timeline, cadences[number], rules) else continue
    if best is some((rival, _, _)) and rival.rank() <= support.rank() { continue }
    best = (support, number, start)
  }

  (_, number, start) = try best
  chain = Chain.drifting(timeline.free, start, cadences[number], rules)
    else panic("the links only offer starts that are on the cadence")
  if chain.hits.size < rules.min_members { panic("a chain has as many members as its links") }
  chain
}

fn best_start(
  edit links: [Link],
  timeline: Timeline,
  cadence: Cadence,
  rules: Rules,
) -> (Support, Event)? {
  claim if succeeds and result is some((_, start)) { timeline.free.has(start) }

  // For each event, the support that the members after it give.
  var tails = List.filled(links.size, Support {})
  var best: (Support, Event)? = none

  for event in reverse timeline.free {
    edit link = links[event.order]
    if link.next is some(hit) and timeline.free_at(hit.event.order) is none {
      link.next = hit_after(event, timeline, cadence, rules)
    }

    hit = link.next else continue
    tails[event.order] = tails[hit.event.order].with_member(hit.turn - 1, hit.distance())
    support = tails[event.order].with_first(link.as_first else continue)
    if support.members < rules.min_members { continue }
    if best is some((rival, _)) and rival.rank() < support.rank() { continue }
    best = (support, event)
  }

  best
}

fn hit_after(event: Event, timeline: Timeline, cadence: Cadence, rules: Rules) -> Hit? {
  from = Hit { event, turn: 0, expected: event.time }
  Schedule { cadence, timing: :drifting }.next_hit(timeline.free, from, :later, rules)
}
