// Lets an event that's left over join a chain that has a turn for it.
//
// A chain that has grown in full has no such turn. But one that was given another cadence was grown
// for its old schedule, and one that took another's place was grown among fewer events.

part proofs/openings

import ./amounts { Wanted }
import ./cadence { Cadence }
import ./chain { Chain, hits_are_in_order }
import ./refit { with_fewest_missed }
import ./rules { Terms }
import ./schedule { Hit, Schedule }
import ./specs/run { has_turn }
import ./specs/turns { Point, any_stalls, counts, is_close, is_dead_end, stalls }
import ./timeline { Event, is_by_time, points_of }

// `chain` is what the chain that was at `position` becomes, once `event` has joined it.
pub data Join { position: Size, event: Event, chain: Chain }

// Finds the first of `chains` that has room for one of the `free` events.
internal fn first_join(chains: [Chain], free: [Event], cadences: [Cadence], terms: Terms) -> Join? {
  proved require is_by_time(free)
  proved require every chain in chains { chain.is_series(chain.events(), cadences, terms) }

  claim if fails { any_stalls(cadences) }
  claim if succeeds {
    if result is some(join) {
      join.is_sound(chains, free, cadences, terms)
    } else {
      every chain in chains { chain.run().has_no_room_for(points_of(free), terms) }
    }
  }

  for position, chain in chains {
    (event, longer) = with_one_more(chain, free, terms) else continue
    return Join { position, event, chain: with_fewest_missed(longer, cadences, terms) }
  }

  none
}

// The new chain is a series that misses the fewest turns, and has just one free event more.
pub spec fn Join.is_sound(
  self,
  chains: [Chain],
  free: [Event],
  cadences: [Cadence],
  terms: Terms,
) -> Bool {
  @position < chains.size
    and free.has(@event)
    and adds(@chain, chains[@position], @event)
    and @chain.is_series(@chain.events(), cadences, terms)
    and @chain.run().misses_fewest(cadences, terms)
}

// `longer` has the events of `chain`, and `event`.
pub spec fn adds(longer: Chain, chain: Chain, event: Event) -> Bool {
  every other: Event {
    longer.events().has(other) == (other == event or chain.events().has(other))
  }
}

// Returns an event for the earliest gap that has room for one, and the chain with that event.
fn with_one_more(chain: Chain, free: [Event], terms: Terms) -> (Event, Chain)? {
  proved require is_by_time(free) and chain.is_sound(terms)

  claim if fails { stalls(chain.schedule.cadence) }
  claim if succeeds {
    if result is some((event, longer)) {
      free.has(event)
        and adds(longer, chain, event)
        and longer.is_sound(terms)
        and longer.hits.size > chain.hits.size
        and identical(longer.schedule, chain.schedule)
    } else {
      chain.run().has_no_room_for(points_of(free), terms)
    }
  }

  for gap in 0..chain.hits.size + 1 {
    hit = hit_in_gap(chain, gap, free, terms) else continue
    var longer = chain
    longer.hits.insert(gap, hit)
    proof stays_sound(chain, longer, gap, hit, terms)
    return (hit.event, longer)
  }

  proof closed_gaps_leave_no_room(chain, points_of(free), terms)
  none
}

// Returns a hit that could go just before the one at `gap`, or after the last.
fn hit_in_gap(chain: Chain, gap: Size, free: [Event], terms: Terms) -> Hit? {
  proved require is_by_time(free) and chain.is_sound(terms) and gap <= chain.hits.size

  claim if fails { stalls(chain.schedule.cadence) }
  claim if succeeds {
    if result is some(hit) {
      free.has(hit.event) and fits_gap(hit, chain, gap, terms)
    } else {
      is_closed(chain, gap, points_of(free), terms)
    }
  }

  (before, after) = (chain.hits.get(gap - 1), chain.hits.get(gap))

  // If the chain drifts, a new hit would move the turns of those after it.
  if chain.schedule.timing is :drifting and after is not none { return none }

  // Between two hits, only the turns that were missed are searched.
  var within_gap = terms
  if before is some(first) and after is some(second) {
    missed = second.turn - first.turn - 1
    if missed == 0 { return none }
    within_gap.max_missed_in_a_row = missed - 1
  }

  // At either end, there's only one neighbor.
  (left, right) = (chain.hits[max(gap - 1, 0)], chain.hits[min(gap, chain.hits.size - 1)])
  wanted = Wanted.close_to(left.event.amount, right.event.amount)

  // A schedule is followed outward from turn 0.
  if after is some(from) and from.turn <= 0 {
    hit = try chain.schedule.first_hit(free, from, :earlier, wanted, within_gap)

    // An importer whose only cadence is monthly needs this step.
    proof step_back_fits_gap(hit, chain, gap, within_gap, terms)
    hit
  } else {
    chain.schedule.first_hit(free, chain.hits[gap - 1], :later, wanted, within_gap)
  }
}
