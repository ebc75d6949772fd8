// Why `empty_turns_during` leaves out no empty turn.

part of chain

// The chain's events are neither all before `other`'s, nor all after them.
pub spec fn Chain.overlaps(self, other: Chain) -> Bool {
  @hits.size > 0
    and other.hits.size > 0
    and @hits[0].event.time <= other.hits[other.hits.size - 1].event.time
    and @hits[@hits.size - 1].event.time >= other.hits[0].event.time
}

// The schedule is fixed, `direction` leads away from its start, and the next turn that way is due
// beyond `edge`.
pub spec fn Chain.is_edge(self, edge: Hit, direction: Direction) -> Bool {
  opaque
  :fixed(start) = @schedule.timing else return false
  direction.sign * edge.turn >= 0
    and if due(@schedule.cadence, start, edge.turn + direction.sign) is some(next) {
      if direction == :later { next >= edge.event.time } else { next <= edge.event.time }
    }
}

pub proof fn fixed_chain_has_edges(chain: Chain, terms: Terms) {
  require chain.is_sound(terms), chain.schedule.timing is :fixed(_)

  claim chain.hits.size > 0
    and chain.is_edge(chain.hits[0], :earlier)
    and chain.is_edge(chain.hits[chain.hits.size - 1], :later)

  hits_are_in_order(chain, terms)
  prove chain.run().fits(terms)
  last = chain.hits[chain.hits.size - 1]
  prove chain.run().marks[0] == chain.hits[0].mark()
    and chain.run().marks[chain.hits.size - 1] == last.mark()
  prove chain.schedule.is_met_by(chain.hits[0], last, terms.tolerance)
    and chain.schedule.is_met_by(last, last, terms.tolerance)
}

// If the cadence gets to the turn `far`, the turns on the way there are due further and further
// from `edge`.
proof fn turns_lead_away(chain: Chain, edge: Hit, direction: Direction, near: Int, far: Int) {
  require chain.is_edge(edge, direction), direction.sign * (near - edge.turn) >= 1

  claim if chain.schedule.timing is :fixed(start)
      and direction.sign * (far - near) >= 0
      and reaches(chain.schedule.cadence, start, far) {
    due(chain.schedule.cadence, start, near) is some(a)
      and due(chain.schedule.cadence, start, far) is some(b)
      and if direction == :later { edge.event.time <= a <= b } else { b <= a <= edge.event.time }
  }

  cadence = chain.schedule.cadence
  if chain.schedule.timing is :fixed(start)
      and direction.sign * (far - near) >= 0
      and reaches(cadence, start, far) {
    if direction == :later {
      turns_are_in_order(cadence, start, edge.turn + 1, near)
      turns_are_in_order(cadence, start, near, far)
    } else {
      turns_are_in_order(cadence, start, near, edge.turn - 1)
      turns_are_in_order(cadence, start, far, near)
    }
  }
}

// The empty turns are those that `missed` lists, and at most `before` and `after` on either side.
proof fn counts_cover_empty_turns(
  chain: Chain,
  other: Chain,
  missed: [Moment],
  before: Size,
  after: Size,
  enough: Size,
) {
  require chain.overlaps(other), chain.run().is_in_order(), chain.run().misses(missed)

  spec (from, to) = (other.hits[0].event.time, other.hits[other.hits.size - 1].event.time)
  spec (first, last) = (chain.hits[0].turn, chain.hits[chain.hits.size - 1].turn)

  require before + after >= enough or every turn: Int {
    first - before <= turn <= last + after or not is_empty_turn(chain.run(), turn, from, to)
  }

  claim every reach: Reach {
    before + after >= enough
      or before + missed.count(time => from <= time <= to) + after
        >= empty_turns(chain, other, reach)
  } by {
    if reach.turns >= 0 {
      (run, low, high) = (chain.run(), first - reach.turns, last + 1 + reach.turns)
      missed_has_empty_turns(run, missed, chain.hits.size - 1, last + 1, from, to)
      few_empty_turns(run, low, first, first - before, first, from, to)
      few_empty_turns(run, last + 1, high, last + 1, last + 1 + after, from, to)
    }
  }
}

// `end` comes just after the mark `at`, or else before the next.
proof fn missed_has_empty_turns(
  run: Run,
  missed: [Moment],
  at: Int,
  end: Int,
  from: Moment,
  to: Moment,
) {
  require run.misses(missed), run.is_in_order(), 0 <= at < run.marks.size
  require end == run.marks[at].turn + 1
    or (at + 1 < run.marks.size and run.marks[at].turn < end <= run.marks[at + 1].turn)
  decreases end - run.marks[0].turn

  spec passed = end - run.marks[0].turn - at - 1
  claim 0 <= passed <= missed.size
    and empty_turns_in(run, run.marks[0].turn, end, from, to)
      <= missed[..passed].count(time => from <= time <= to)

  empty_turns_add_up(run, run.marks[0].turn, end - 1, end, from, to)
  if end - 1 > run.marks[at].turn {
    missed_has_empty_turns(run, missed, at, end - 1, from, to)
  } else {
    if at > 0 {
      missed_has_empty_turns(run, missed, at - 1, end - 1, from, to)
    }
  }
}

proof fn empty_turns_add_up(run: Run, low: Int, middle: Int, high: Int, from: Moment, to: Moment) {
  require low <= middle <= high

  claim empty_turns_in(run, low, high, from, to)
    == empty_turns_in(run, low, middle, from, to) + empty_turns_in(run, middle, high, from, to)
}

// There are no more empty turns than there's room for in a stretch that has them all.
proof fn few_empty_turns(
  run: Run,
  low: Int,
  high: Int,
  first: Int,
  end: Int,
  from: Moment,
  to: Moment,
) {
  require low <= high, first <= end
  decreases high - low

  claim if every turn in low..high {
    first <= turn < end or not is_empty_turn(run, turn, from, to)
  } {
    empty_turns_in(run, low, high, from, to) <= max(min(high, end) - first, 0)
  }

  if low < high { few_empty_turns(run, low, high - 1, first, end, from, to) }
}
