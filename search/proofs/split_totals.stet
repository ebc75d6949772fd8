// Why a split's running totals decide as the rule does.

part of giving_way

// A Duration stops at 2^60 microseconds, and empty turns are only counted until there are too many.
spec fn Split.has_true_totals(self, whole: Chain) -> Bool {
  opaque
  (every part in @parts { part.schedule.timing is :fixed(_) })
    and @parts.sum(part => distance_under(part, whole)) >= 0
    and @distance.micros() == min(@parts.sum(part => distance_under(part, whole)), 1 << 60)
    and every reach: Reach {
      @empty_turns > whole.run().missed_count()
        or @empty_turns >= @parts.sum(part => empty_turns(part, whole, reach))
    }
}

spec fn Split.meets_conditions(self, whole: Chain, needs_fewer: Bool) -> Bool {
  opaque
  before = min(whole.hits.sum(hit => micros_off(hit)), 1 << 60)
  after = @distance.micros()
  equal_will_do =
    not needs_fewer and (after == 0 or (whole.schedule.timing is :drifting and after * 2 < before))
  after < before and @empty_turns <= whole.run().missed_count() - if equal_will_do { 0 } else { 1 }
}

spec fn lists_unheld(unheld: Set<Size>, whole: Chain, parts: [Chain]) -> Bool {
  opaque
  every order: Size {
    unheld.has(order)
      == any hit in whole.hits { hit.event.order == order and not is_held(hit.event, parts) }
  }
}

// `part` keeps a fixed schedule that overlaps `whole`, and its events are new, and known by their
// order.
spec fn is_new_part(part: Chain, parts: [Chain], whole: Chain) -> Bool {
  part.overlaps(whole)
    and part.run().is_in_order()
    and part.schedule.timing is :fixed(_)
    and part.is_edge(part.hits[0], :earlier)
    and part.is_edge(part.hits[part.hits.size - 1], :later)
    and every at, hit in part.hits {
      not is_held(hit.event, parts)
        and (every before in 0..at { part.hits[before].event.order != hit.event.order })
        and every other in whole.hits {
          if other.event.order == hit.event.order { other.event == hit.event }
        }
    }
}

proof fn can_add(
  parts: [Chain],
  part: Chain,
  whole: Chain,
  unheld: Set<Size>,
  timeline: Timeline,
  terms: Terms,
) {
  require whole.is_among(timeline.free), whole.is_sound(terms), lists_unheld(unheld, whole, parts)
  require part.is_among(timeline.free), part.is_sound(terms), part.schedule.timing is :fixed(_)
  require every hit in part.hits { not is_held(hit.event, parts) }
  require any hit in part.hits { unheld.has(hit.event.order) }

  claim is_new_part(part, parts, whole)

  hits_are_in_order(part, terms)
  hits_are_in_order(whole, terms)
  fixed_chain_has_edges(part, terms)
}

proof fn totals_decide(
  split: Split,
  whole: Chain,
  unheld: Set<Size>,
  cadence: Cadence,
  needs_fewer: Bool,
) {
  require split.has_true_totals(whole), split.meets_conditions(whole, needs_fewer)
  require split.parts.size >= 2, needs_fewer or not is_multiple(cadence, whole)
  require lists_unheld(unheld, whole, split.parts), unheld.is_empty()
  require every part in split.parts { identical(part.schedule.cadence, cadence) }

  claim may_give_way(whole, split.parts)
}
