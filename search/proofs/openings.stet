// Why a hit can go in a gap, and why looking in each gap finds every turn that has room.

part of joining

// None of `points` could go just before the hit at `gap`, or after the last.
spec fn is_closed(chain: Chain, gap: Int, points: [Point], terms: Terms) -> Bool {
  opaque
  (size, reach) = (chain.hits.size, terms.max_missed_in_a_row + 1)
  if size == 0 or gap < 0 or gap > size { return false }
  low = if gap == 0 { chain.hits[0].turn - reach } else { chain.hits[gap - 1].turn + 1 }
  high = if gap == size { chain.hits[size - 1].turn + reach } else { chain.hits[gap].turn - 1 }
  match chain.schedule.timing {
    :fixed(start) => every turn in low..=high {
      every point in points {
        not (counts(point.time, chain.schedule.cadence, start, turn, terms.tolerance)
          and suits_gap(point.amount, chain, gap, terms))
      }
    }
    :drifting => gap < size
      or is_dead_end(chain.hits[size - 1].event.point(), points, chain.schedule.cadence, terms)
  }
}

// `amount` is close to those on either side of the gap.
spec fn suits_gap(amount: Int, chain: Chain, gap: Int, terms: Terms) -> Bool {
  (if chain.hits.get(gap - 1) is some(before) {
    is_close(before.event.amount, amount, terms.max_change)
  })
    and if chain.hits.get(gap) is some(after) {
      is_close(after.event.amount, amount, terms.max_change)
    }
}

// `late` comes after `early`, without too many missed turns between them.
spec fn is_soon_after(late: Hit, early: Hit, terms: Terms) -> Bool {
  early.event.time < late.event.time
    and 1 <= late.turn - early.turn <= terms.max_missed_in_a_row + 1
}

spec fn fits_gap(hit: Hit, chain: Chain, gap: Int, terms: Terms) -> Bool {
  size = chain.hits.size
  if size == 0 or gap < 0 or gap > size { return false }
  from = chain.hits[max(gap - 1, 0)]
  (gap == size or chain.schedule.timing is :fixed(_))
    and suits_gap(hit.event.amount, chain, gap, terms)
    and hit.is_within(terms.tolerance)
    and chain.schedule.expects(hit, from)
    and chain.schedule.is_met_by(hit, from, terms.tolerance)
    and (gap == 0 or is_soon_after(hit, chain.hits[gap - 1], terms))
    and (gap == size or is_soon_after(chain.hits[gap], hit, terms))
}

// A hit that's reached from the one after the gap also follows the one before it.
proof fn step_back_fits_gap(hit: Hit, chain: Chain, gap: Int, within_gap: Terms, terms: Terms) {
  require chain.is_sound(terms), 0 <= gap < chain.hits.size, chain.hits[gap].turn <= 0
  require chain.schedule.timing is :fixed(_), suits_gap(hit.event.amount, chain, gap, terms)
  require chain.schedule.can_step(chain.hits[gap], hit, :earlier, within_gap)
  require within_gap.tolerance == terms.tolerance
  require within_gap.max_missed_in_a_row <= terms.max_missed_in_a_row
  require gap == 0 or hit.turn > chain.hits[gap - 1].turn

  claim fits_gap(hit, chain, gap, terms)

  if gap > 0 {
    prove chain.schedule.is_met_by(chain.hits[gap - 1], chain.hits[gap - 1], terms.tolerance)
  }
}

proof fn stays_sound(chain: Chain, longer: Chain, gap: Int, hit: Hit, terms: Terms) {
  require chain.is_sound(terms), fits_gap(hit, chain, gap, terms)
  require identical(longer.schedule, chain.schedule)
  require longer.hits == chain.hits[..gap] + [hit] + chain.hits[gap..]

  claim longer.is_sound(terms)
  claim adds(longer, chain, hit.event)

  hits_are_in_order(chain, terms)

  // The parts of `is_sound` are too much for one search.
  prove every at, own in longer.hits {
    own == if at < gap { chain.hits[at] } else if at == gap { hit } else { chain.hits[at - 1] }
  }

  prove longer.run().is_in_order()
  prove every at, own in chain.hits {
    follows_well(own, chain.hits[max(at - 1, 0)], chain.schedule, terms)
  }

  prove every at, own in longer.hits {
    follows_well(own, longer.hits[max(at - 1, 0)], chain.schedule, terms)
  } by {
    cases at < gap
  }

  prove longer.run().fits(terms)
}

spec fn follows_well(hit: Hit, before: Hit, schedule: Schedule, terms: Terms) -> Bool {
  schedule.is_met_by(hit, before, terms.tolerance)
    and is_close(before.event.amount, hit.event.amount, terms.max_change)
    and hit.turn - before.turn - 1 <= terms.max_missed_in_a_row
}

proof fn closed_gaps_leave_no_room(chain: Chain, points: [Point], terms: Terms) {
  require chain.is_sound(terms)
  require every gap in 0..chain.hits.size + 1 { is_closed(chain, gap, points, terms) }

  claim chain.run().has_no_room_for(points, terms)

  hits_are_in_order(chain, terms)
  if chain.schedule.timing is :fixed(start) {
    reach = terms.max_missed_in_a_row + 1
    prove every turn in chain.hits[0].turn - reach..=chain.hits[chain.hits.size - 1].turn + reach {
      has_turn(chain.run(), turn) or every point in points {
        not (counts(point.time, chain.schedule.cadence, start, turn, terms.tolerance)
          and chain.run().is_close_around(turn, point.amount, terms))
      }
    } by {
      gap = chain.hits.find_where(hit => hit.turn >= turn) else chain.hits.size
      prove is_closed(chain, gap, points, terms)
    }
  }
}
