// Grows a chain of events from one possible start.

part proofs/chain_facts, proofs/empty_turns

import ./cadence { Cadence }
import ./proofs/growth {
  covers, drifting_covers_all, fixed_covers_all, is_full_drifting, is_full_fixed, rising_subset,
}
import ./rules { Terms, Tolerance }
import ./schedule { Direction, Hit, Schedule }
import ./specs/giving_way_rule { Reach, empty_turns, empty_turns_in, is_empty_turn, micros_off }
import ./specs/run { Mark, Run, due_after, meets_turn, steadiness }
import ./specs/turns {
  Point, counts, due, is_close, reaches, reaches_neighbor, stalls, turns_are_in_order,
}
import ./support { Support }
import ./timeline { Event, is_by_time, points_of }

// The hits are in order of time.
pub data Chain { schedule: Schedule, hits: List<Hit> }

pub spec fn Chain.is_series(self, events: [Event], cadences: [Cadence], terms: Terms) -> Bool {
  @is_among(events)
    and @is_sound(terms)
    and @hits.size >= terms.min_members
    and cadences.any(cadence => identical(cadence, @schedule.cadence))
    and (terms.allows_drift or @schedule.timing is :fixed(_))
}

pub spec fn Chain.run(self) -> Run {
  Run { cadence: @schedule.cadence, timing: @schedule.timing, marks: @hits.map(hit => hit.mark()) }
}

// The best supported chain has the lowest rank.
pub spec fn Chain.rank(self) -> (Int, Int, Int, Int) {
  opaque
  distance = min(@hits.sum(hit => micros_off(hit)), 1 << 60)
  (-steadiness(@run().marks), -@hits.size, @run().missed_count(), distance)
}

pub spec fn are_by_rank(chains: [Chain]) -> Bool {
  opaque
  every j in 0..chains.size {
    every i in 0..j { chains[i].rank() <= chains[j].rank() }
  }
}

pub spec fn Chain.is_apart_from(self, other: Chain) -> Bool {
  every ours in @hits {
    every theirs in other.hits { ours.event != theirs.event }
  }
}

pub spec fn is_held(event: Event, chains: [Chain]) -> Bool {
  any chain in chains {
    any hit in chain.hits { hit.event == event }
  }
}

pub spec fn are_apart(chains: [Chain]) -> Bool {
  every j in 0..chains.size {
    every i in 0..j { chains[i].is_apart_from(chains[j]) }
  }
}

pub spec fn Chain.is_among(self, events: [Event]) -> Bool {
  every hit in @hits { events.has(hit.event) }
}

// Whether the hits fit the schedule, and each is within tolerance of the time that it gives.
pub spec fn Chain.is_sound(self, terms: Terms) -> Bool {
  opaque
  @hits.size > 0 and @run().fits(terms) and @is_on_time(terms.tolerance)
}

pub spec fn Chain.is_on_time(self, tolerance: Tolerance) -> Bool {
  every at, hit in @hits {
    hit.is_within(tolerance) and @schedule.expects(hit, @hits[max(at - 1, 0)])
  }
}

// Grows the chain that keeps to the schedule through `start`. It grows both ways, since the first
// item of a series may be off schedule itself, or fall on a 28 February that stands for the 31st.
internal fn Chain.fixed(events: [Event], start: Event, cadence: Cadence, terms: Terms) -> Chain? {
  proved require is_by_time(events) and events.has(start)

  claim if fails { stalls(cadence) }
  claim if succeeds and result is some(chain) {
    chain.is_among(events)
      and chain.is_sound(terms)
      and identical(chain.schedule.cadence, cadence)
      and chain.run().goes_through(start.point())
      and is_full_fixed(chain.run(), points_of(events), terms)
  }

  claim if succeeds {
    (result is not none) == counts(start.time, cadence, start.time, 0, terms.tolerance)
  }

  claim every run: Run {
    if succeeds
        and run.is_among(points_of(events), terms)
        and identical(run.cadence, cadence)
        and run.goes_through(start.point()) {
      result is some(chain) and covers(chain.run(), run)
    }
  }

  first = try Hit.first(start, cadence, terms.tolerance)
  var chain = Chain { schedule: Schedule { cadence, timing: :fixed(start.time) }, hits: [first] }
  chain.hits.reserve(15)  // Most chains are short, and this spares them from growing the list.
  chain.extend(events, :earlier, terms)
  chain.hits.reverse()
  spec anchor = chain.hits.size - 1
  chain.extend(events, :later, terms)
  prove chain.run().marks[anchor] == first.mark()
  proof fixed_covers_all(chain.run(), start.point(), points_of(events), terms)
  chain
}

// Grows the chain that begins at `start`, and expects each turn a step after the latest member.
internal fn Chain.drifting(
  events: [Event],
  start: Event,
  cadence: Cadence,
  terms: Terms,
) -> Chain? {
  proved require is_by_time(events) and events.has(start)

  claim if fails { stalls(cadence) }
  claim if succeeds and result is some(chain) {
    chain.is_among(events)
      and chain.is_sound(terms)
      and identical(chain.schedule.cadence, cadence)
      and chain.schedule.timing == :drifting
      and chain.hits[0].event == start
      and is_full_drifting(chain.run(), points_of(events), terms)
  }

  claim if succeeds {
    (result is not none) == counts(start.time, cadence, start.time, 0, terms.tolerance)
  }

  claim every run: Run {
    if succeeds
        and run.is_among(points_of(events), terms)
        and identical(run.cadence, cadence)
        and run.timing is :drifting
        and run.marks.first()?.point() == start.point() {
      result is some(chain) and covers(chain.run(), run)
    }
  }

  first = try Hit.first(start, cadence, terms.tolerance)
  var chain = Chain { schedule: Schedule { cadence, timing: :drifting }, hits: [first] }
  chain.extend(events, :later, terms)
  proof drifting_covers_all(chain.run(), points_of(events), terms)
  chain
}

pub fn Chain.support(self) -> Support {
  claim result.steadiness == steadiness(@run().marks)
  claim result.members == @hits.size
  claim result.missed == @run().missed_count()
  claim result.distance.micros() == min(@hits.sum(hit => micros_off(hit)), 1 << 60)

  var support = Support {}.with_first(@hits[0].distance())
  for at in 1..@hits.size {
    (before, hit) = (@hits[at - 1], @hits[at])
    is_same_amount = hit.event.amount == before.event.amount
    support = support.with_member(hit.turn - before.turn - 1, hit.distance(), is_same_amount)
  }

  support
}

// Returns when each turn was expected that was missed between two hits.
internal fn Chain.missed_times(self) -> List<Moment> {
  proved require @hits.size > 0 and @run().is_in_order()

  claim @run().misses(result)

  var times = List<Moment>()
  for at in 1..@hits.size {
    invariant @misses_up_to(at, times) and times.size == @hits[at - 1].turn - @hits[0].turn + 1 - at

    before = @hits[at - 1]
    spec earlier = times
    for steps in 1..@hits[at].turn - before.turn {
      invariant earlier.is_prefix_of(times) and times.size == earlier.size + steps - 1
      invariant every position in earlier.size..times.size {
        times[position] == due_after(
          before.mark(),
          before.turn + 1 + position - earlier.size,
          @schedule.cadence,
          @schedule.timing,
        )
      }

      times.push(@schedule.time_beyond(before, steps) else panic("the chain grew past this turn"))
    }
  }

  times
}

// Counts the turns with no hit that fall from `other`'s first event to its last, including those
// before this chain begins or after it stops. The two chains have to overlap. A short cadence can
// have millions of such turns, so the count is only exact if it's below `enough`.
internal fn Chain.empty_turns_during(self, other: Chain, enough: Size) -> Size {
  proved require @hits.size > 0 and @run().is_in_order() and @overlaps(other)
  proved require @is_edge(@hits[0], :earlier) and @is_edge(@last_hit(), :later)

  claim every reach: Reach {
    result >= enough or result >= empty_turns(self, other, reach)
  }

  (from, to) = (other.hits[0].event.time, other.last_hit().event.time)
  missed = @missed_times()
  between = missed.count(time => from <= time <= to)
  before = @turns_due_beyond(@hits[0], :earlier, from, to, enough)
  after = @turns_due_beyond(@last_hit(), :later, from, to, enough)

  proof counts_cover_empty_turns(self, other, missed, before, after, enough)
  before + between + after
}

// Counts the turns beyond `edge`, up to the first that isn't due from `from` to `to`.
fn Chain.turns_due_beyond(
  self,
  edge: Hit,
  direction: Direction,
  from: Moment,
  to: Moment,
  enough: Size,
) -> Size {
  proved require @is_edge(edge, direction)
  proved require if direction == :later { edge.event.time >= from } else { edge.event.time <= to }

  claim result == enough or every turn: Int {
    if direction.sign * (turn - edge.turn) > result { not is_empty_turn(@run(), turn, from, to) }
  }

  for passed in 0..enough {
    time = @schedule.time_beyond(edge, direction.sign * (passed + 1)) else return passed
    if time < from or time > to {
      prove every turn: Int {
        if direction.sign * (turn - edge.turn) > passed {
          not is_empty_turn(@run(), turn, from, to)
        }
      } by {
        turns_lead_away(self, edge, direction, edge.turn + direction.sign * (passed + 1), turn)
      }

      return passed
    }
  }

  enough
}

// Returns the time of the turn after the last hit, or none if the cadence has no such turn.
pub fn Chain.next_expected(self) -> Moment? {
  claim result == @run().next_due()

  @schedule.time_beyond(@last_hit(), 1)
}

// Whether it's too late for any item at `as_of` or after it to continue the chain.
internal fn Chain.has_ended(self, as_of: Moment, terms: Terms) -> Bool {
  proved require @is_sound(terms)

  claim if fails { stalls(@schedule.cadence) }
  claim if succeeds { result == not @run().can_continue(as_of, terms) }

  spec last = @last_hit().mark()
  spec (start, base) = @schedule.origin(@last_hit())
  prove @run().fits(terms) and @run().marks.last() == some(last)
  prove base >= 0 and (base == 0 or reaches(@schedule.cadence, start, base))
  for steps in 1..=terms.max_missed_in_a_row + 1 {
    invariant base + steps == 1 or reaches(@schedule.cadence, start, base + steps - 1)
    invariant every next: Mark {
      if next.time >= as_of and 1 <= next.turn - last.turn < steps {
        not meets_turn(next, last, @schedule.cadence, @schedule.timing, terms.tolerance)
      }
    }

    slot = @schedule.slot_beyond(@last_hit(), steps, terms.tolerance) else return true
    proof reaches_neighbor(@schedule.cadence, start, base + steps - 1, base + steps)
    spec latest = Mark { ..last, time: slot.latest, turn: last.turn + steps }
    prove meets_turn(latest, last, @schedule.cadence, @schedule.timing, terms.tolerance)
    if slot.latest >= as_of { return false }
  }

  true
}

pub fn Chain.events(self) -> List<Event> { @hits.map(hit => hit.event) }

fn Chain.last_hit(self) -> Hit { @hits[@hits.size - 1] }

// Adds hits beyond the last one, for as long as there are any.
fn Chain.extend(edit self, events: [Event], direction: Direction, terms: Terms) {
  proved require is_by_time(events) and @is_sound_toward(direction, events, terms)
  proved require @schedule.can_go_on(@last_hit(), direction, terms.tolerance)

  claim if fails { stalls(old @schedule.cadence) }
  claim identical(@schedule, old @schedule) and (old @hits).is_prefix_of(@hits)
  claim @is_sound_toward(direction, events, terms)

  spec from = old @hits.size - 1
  claim if succeeds {
    @skips_nothing(from, points_of(events), terms)
      and @schedule.stops_at(@last_hit(), direction, points_of(events), terms)
  }

  while @schedule.next_hit(events, @last_hit(), direction, terms) is some(hit) { @hits.push(hit) }
}
