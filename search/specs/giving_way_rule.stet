// Says, for claims, when one chain is better explained as several. It shares no code with the
// search.

import ../cadence { Cadence }
import ../chain { Chain, is_held }
import ../schedule { Hit }
import ./run { Run, has_turn }
import ./turns { due, lands_on, reaches }

// How many turns a schedule is followed for, before its first mark and after its last.
pub spec data Reach { turns: Int }

pub spec fn micros_off(hit: Hit) -> Int { (hit.event.time.micros() - hit.expected.micros()).abs() }

// Adds up how far the events of `whole` that `part` holds are from their expected times in `part`.
pub spec fn distance_under(part: Chain, whole: Chain) -> Int {
  part.hits.sum(hit => if is_held(hit.event, [whole]) { micros_off(hit) } else { 0 })
}

// The run keeps a fixed schedule, on which `turn` has no mark, and is due from `from` to `to`.
pub spec fn is_empty_turn(run: Run, turn: Int, from: Moment, to: Moment) -> Bool {
  opaque
  :fixed(start) = run.timing else return false
  not has_turn(run, turn)
    and reaches(run.cadence, start, turn)
    and due(run.cadence, start, turn) is some(time)
    and from <= time <= to
}

pub spec fn empty_turns_in(run: Run, low: Int, high: Int, from: Moment, to: Moment) -> Int {
  range_list(low, high).count(turn => is_empty_turn(run, turn, from, to))
}

// Counts the turns that `part` leaves empty, from the first event of `whole` to its last.
pub spec fn empty_turns(part: Chain, whole: Chain, reach: Reach) -> Int {
  opaque
  if part.hits.size == 0 or whole.hits.size == 0 or reach.turns < 0 { return 0 }
  (first, last) = (part.hits[0].turn, part.hits[part.hits.size - 1].turn)
  (from, to) = (whole.hits[0].event.time, whole.hits[whole.hits.size - 1].event.time)
  empty_turns_in(part.run(), first - reach.turns, last + 1 + reach.turns, from, to)
}

// From each event of `whole`, one step of `cadence` lands where some of the chain's own steps do.
pub spec fn is_multiple(cadence: Cadence, whole: Chain) -> Bool {
  opaque
  every hit in whole.hits {
    due(cadence, hit.event.time, 1) is some(time)
      and lands_on(whole.schedule.cadence, hit.event.time, time)
  }
}

// The conditions that README.md lists under "One series or several".
pub spec fn may_give_way(whole: Chain, parts: [Chain]) -> Bool {
  opaque
  if parts.size < 2 { return false }
  cadence = parts[0].schedule.cadence
  before = whole.hits.sum(hit => micros_off(hit))
  after = parts.sum(part => distance_under(part, whole))
  equal_will_do = not is_multiple(cadence, whole)
    and (after == 0 or (whole.schedule.timing is :drifting and after * 2 < before))
  most_empty = whole.run().missed_count() - if equal_will_do { 0 } else { 1 }

  (every part in parts {
    part.schedule.timing is :fixed(_) and identical(part.schedule.cadence, cadence)
  })
    and (every hit in whole.hits { is_held(hit.event, parts) })
    and after < before
    and every reach: Reach {
      parts.sum(part => empty_turns(part, whole, reach)) <= most_empty
    }
}
