// Says, for claims, what it takes for some items to recur. It shares no code with the search.

import ../cadence { Cadence }
import ../rules { Terms, Tolerance }
import ../schedule { Timing }
import ./turns {
  Point, comes_next, counts, due, has_none_for, have_one_amount, is_close, is_dead_end,
  is_preferred,
}

// An item, and the turn that it's meant to meet.
pub spec data Mark { time: Moment, amount: Int, index: Int, turn: Int }

pub spec fn Mark.point(self) -> Point { Point { time: @time, amount: @amount, index: @index } }

// One way of reading some items as turns of a cadence. It may be a series that the search found, or
// one that it might have.
pub spec data Run { cadence: Cadence, timing: Timing, marks: List<Mark> }

// Whether `mark` counts for its turn. If the timing drifts, that's stepped from the mark `before`.
pub spec fn meets_turn(
  mark: Mark,
  before: Mark,
  cadence: Cadence,
  timing: Timing,
  tolerance: Tolerance,
) -> Bool {
  match timing {
    :fixed(start) => counts(mark.time, cadence, start, mark.turn, tolerance)
    :drifting => counts(mark.time, cadence, before.time, mark.turn - before.turn, tolerance)
  }
}

// The marks are in order of time, with one to a turn.
pub spec fn Run.is_in_order(self) -> Bool {
  every j in 0..@marks.size {
    every i in 0..j {
      @marks[i].time < @marks[j].time and @marks[i].turn < @marks[j].turn
    }
  }
}

// The marks are in order, each counts for its turn and is close in amount to the one before, and
// not too many turns in a row are missed. Turn 0 is the mark that a fixed schedule runs through, or
// the first of a run that drifts.
pub spec fn Run.fits(self, terms: Terms) -> Bool {
  opaque
  @marks.size > 0
    and @is_in_order()
    and (every at, mark in @marks {
      before = @marks[max(at - 1, 0)]
      meets_turn(mark, before, @cadence, @timing, terms.tolerance)
        and is_close(before.amount, mark.amount, terms.max_change)
        and mark.turn - before.turn - 1 <= terms.max_missed_in_a_row
    })
    and match @timing {
      :fixed(start) => any mark in @marks { mark.turn == 0 and mark.time == start }
      :drifting => @marks[0].turn == 0
    }
}

// The run is one that `points` offer. If it drifts, that's allowed, and each mark is the one that
// comes next. On a fixed schedule each is too, unless all amounts are equal, when any marks will
// do.
pub spec fn Run.is_among(self, points: [Point], terms: Terms) -> Bool {
  opaque
  @fits(terms)
    and (every mark in @marks { points.has(mark.point()) })
    and if @timing is :drifting {
      terms.allows_drift and @takes_each_next(points, terms)
    } else {
      have_one_amount(points) or @grows_outward(points, terms)
    }
}

pub spec fn Run.takes_each_next(self, points: [Point], terms: Terms) -> Bool {
  every at in 1..@marks.size {
    (before, mark) = (@marks[at - 1], @marks[at])
    comes_next(before.point(), mark.turn - before.turn, mark.point(), points, @cadence, terms)
  }
}

// The schedule is fixed, and going outward from turn 0, each mark is grown from its neighbor.
pub spec fn Run.grows_outward(self, points: [Point], terms: Terms) -> Bool {
  :fixed(start) = @timing else return false
  every at in 1..@marks.size {
    (before, mark) = (@marks[at - 1], @marks[at])
    if mark.turn > 0 {
      is_grown_from(mark, before, points, @cadence, start, terms)
    } else {
      is_grown_from(before, mark, points, @cadence, start, terms)
    }
  }
}

// Of the `points` that are close to `from` in amount, none could meet a turn between the two marks,
// or is preferred for that of `next`.
pub spec fn is_grown_from(
  next: Mark,
  from: Mark,
  points: [Point],
  cadence: Cadence,
  start: Moment,
  terms: Terms,
) -> Bool {
  opaque
  expected = due(cadence, start, next.turn) else return false
  (low, high) = (min(from.turn, next.turn) + 1, max(from.turn, next.turn) - 1)
  has_none_for(low, high, from.amount, points, cadence, start, terms) and every other in points {
    if counts(other.time, cadence, start, next.turn, terms.tolerance)
        and is_close(from.amount, other.amount, terms.max_change) {
      is_preferred(next.point(), other, from.amount, expected)
    }
  }
}

// The run keeps the fixed schedule through `start`, and has its amount at turn 0.
pub spec fn Run.goes_through(self, start: Point) -> Bool {
  @timing == :fixed(start.time)
    and any mark in @marks { mark.turn == 0 and mark.amount == start.amount }
}

// Counts the turns between the first mark and the last that have none.
pub spec fn Run.missed_count(self) -> Int {
  if @marks.size == 0 {
    0
  } else {
    @marks[@marks.size - 1].turn - @marks[0].turn + 1 - @marks.size
  }
}

// Scores each gap of exactly one step: three if its two amounts are equal, and otherwise one.
pub spec fn steadiness(marks: [Mark]) -> Int {
  if marks.size < 2 { return 0 }
  (before, last) = (marks[marks.size - 2], marks[marks.size - 1])
  weight = if last.amount == before.amount { 3 } else { 1 }
  steadiness(marks[..marks.size - 1]) + if last.turn == before.turn + 1 { weight } else { 0 }
}

// When `turn` is due, if the latest mark before it is `before`.
pub spec fn due_after(before: Mark, turn: Int, cadence: Cadence, timing: Timing) -> Moment? {
  match timing {
    :fixed(start) => due(cadence, start, turn)
    :drifting => due(cadence, before.time, turn - before.turn)
  }
}

// `missed` has the time of each turn that falls between two marks, in order, and nothing else.
pub spec fn Run.misses(self, missed: [Moment]) -> Bool {
  opaque
  missed.size == @missed_count() and every at in 1..@marks.size {
    every turn in @marks[at - 1].turn + 1..@marks[at].turn {
      // Of the turns before this one, `at` were met and the rest were missed.
      position = turn - @marks[0].turn - at
      0 <= position < missed.size
        and missed[position] == due_after(@marks[at - 1], turn, @cadence, @timing)
    }
  }
}

pub spec fn Run.next_due(self) -> Moment? {
  last = try @marks.last()
  due_after(last, last.turn + 1, @cadence, @timing)
}

// Whether an item at `as_of` or later could meet a further turn, before too many are missed.
pub spec fn Run.can_continue(self, as_of: Moment, terms: Terms) -> Bool {
  opaque
  last = @marks.last() else return false
  any next: Mark {
    next.time >= as_of
      and 1 <= next.turn - last.turn <= terms.max_missed_in_a_row + 1
      and meets_turn(next, last, @cadence, @timing, terms.tolerance)
  }
}

pub spec fn has_turn(run: Run, turn: Int) -> Bool {
  any mark in run.marks { mark.turn == turn }
}

// None of `points` could continue the run. On a fixed schedule, nor could any meet a turn that it
// misses, or one that's near enough before its first, and be close to the neighbors that it would
// have.
pub spec fn Run.has_no_room_for(self, points: [Point], terms: Terms) -> Bool {
  opaque
  if @marks.size == 0 { return false }
  (first, last) = (@marks[0], @marks[@marks.size - 1])
  reach = terms.max_missed_in_a_row + 1
  match @timing {
    :fixed(start) => every turn in first.turn - reach..=last.turn + reach {
      has_turn(self, turn) or every point in points {
        not (counts(point.time, @cadence, start, turn, terms.tolerance)
          and @is_close_around(turn, point.amount, terms))
      }
    }
    :drifting => is_dead_end(last.point(), points, @cadence, terms)
  }
}

// `amount` is close to that of each mark that has no other between it and `turn`.
pub spec fn Run.is_close_around(self, turn: Int, amount: Int, terms: Terms) -> Bool {
  every at, mark in @marks {
    if (at == 0 or @marks[at - 1].turn < turn)
        and (at + 1 == @marks.size or turn < @marks[at + 1].turn) {
      is_close(mark.amount, amount, terms.max_change)
    }
  }
}

pub spec fn Run.points(self) -> [Point] { @marks.map(mark => mark.point()) }

// `rival` is a way to explain just the same items.
pub spec fn Run.has_rival(self, rival: Run, terms: Terms) -> Bool {
  rival.points() == @points() and rival.is_among(@points(), terms)
}

pub spec fn Run.has_cadence_in(self, cadences: [Cadence]) -> Bool {
  cadences.any(cadence => identical(cadence, @cadence))
}

// None of `cadences` explains the same items with fewer missed turns.
pub spec fn Run.misses_fewest(self, cadences: [Cadence], terms: Terms) -> Bool {
  opaque
  every rival: Run {
    if @has_rival(rival, terms) and rival.has_cadence_in(cadences) {
      @missed_count() <= rival.missed_count()
    }
  }
}

// No run among `points` has one of `cadences` and enough members.
pub spec fn has_no_series(points: [Point], cadences: [Cadence], terms: Terms) -> Bool {
  opaque
  every run: Run {
    if run.is_among(points, terms) and run.has_cadence_in(cadences) {
      run.marks.size < terms.min_members
    }
  }
}
