// Lemmas which show that a chain that has grown as far as it can leaves out no run from its start.

import ../cadence { Cadence }
import ../rules { Terms }
import ../specs/run { Mark, Run, has_no_series, is_grown_from }
import ../specs/turns {
  Point, comes_next, counts, has_none_for, have_one_amount, is_close, is_dead_end,
}

// `full` is longer than `run`, or as long and misses as many turns.
pub spec fn covers(full: Run, run: Run) -> Bool {
  full.marks.size > run.marks.size
    or (full.marks.size == run.marks.size and full.missed_count() == run.missed_count())
}

// The run keeps a fixed schedule, and has grown both ways until none of `points` could go further.
pub spec fn is_full_fixed(run: Run, points: [Point], terms: Terms) -> Bool {
  opaque
  :fixed(start) = run.timing else return false
  if run.marks.size == 0 { return false }
  (first, last) = (run.marks[0], run.marks[run.marks.size - 1])
  reach = terms.max_missed_in_a_row + 1
  run.grows_outward(points, terms)
    and has_none_for(
      first.turn - reach,
      first.turn - 1,
      first.amount,
      points,
      run.cadence,
      start,
      terms,
    )
    and has_none_for(
      last.turn + 1,
      last.turn + reach,
      last.amount,
      points,
      run.cadence,
      start,
      terms,
    )
}

// No run among `points` that keeps a fixed schedule has enough members.
pub spec fn has_no_fixed_series(points: [Point], cadence: Cadence, terms: Terms) -> Bool {
  opaque
  every run: Run {
    if run.is_among(points, terms) and identical(run.cadence, cadence) and run.timing is :fixed(_) {
      run.marks.size < terms.min_members
    }
  }
}

// The same, for just the runs that go through `start`.
pub spec fn is_spent(start: Point, points: [Point], cadence: Cadence, terms: Terms) -> Bool {
  opaque
  every run: Run {
    if run.is_among(points, terms) and identical(run.cadence, cadence) and run.goes_through(start) {
      run.marks.size < terms.min_members
    }
  }
}

// The run drifts, always to the one of `points` that comes next, until none does.
pub spec fn is_full_drifting(run: Run, points: [Point], terms: Terms) -> Bool {
  opaque
  run.timing is :drifting
    and run.takes_each_next(points, terms)
    and (every mark in run.marks { points.has(mark.point()) })
    and run.marks.last() is some(last)
    and is_dead_end(last.point(), points, run.cadence, terms)
}

// `full` has grown from `start` as far as it can, and its marks are among `points`.
pub spec fn is_grown(full: Run, start: Point, points: [Point], terms: Terms) -> Bool {
  full.fits(terms)
    and full.goes_through(start)
    and is_full_fixed(full, points, terms)
    and every mark in full.marks { points.has(mark.point()) }
}

pub proof fn fixed_covers_all(full: Run, start: Point, points: [Point], terms: Terms) {
  require is_grown(full, start, points, terms)

  claim every run: Run {
    if run.is_among(points, terms)
        and identical(run.cadence, full.cadence)
        and run.goes_through(start) {
      covers(full, run)
    }
  } by {
    full_fixed_covers(full, run, start, points, terms)
  }
}

proof fn full_fixed_covers(full: Run, run: Run, start: Point, points: [Point], terms: Terms) {
  require is_grown(full, start, points, terms), run.is_among(points, terms)
  require identical(run.cadence, full.cadence), run.goes_through(start)

  claim covers(full, run)

  if run.marks.find_where(mark => mark.turn == 0) is some(anchor) {
    prove every at in 0..run.marks.size { has_like(full, run.marks[at]) } by {
      has_each_turn(full, run, anchor, at, start, points, terms)
    }

    (some_turns, all_turns) = (run.marks.map(mark => mark.turn), full.marks.map(mark => mark.turn))

    rising_subset(some_turns, all_turns)
  }
}

spec fn has_like(run: Run, like: Mark) -> Bool {
  any mark in run.marks { mark.turn == like.turn and mark.amount == like.amount }
}

// Works outward from turn 0, which both runs have.
proof fn has_each_turn(
  full: Run,
  run: Run,
  anchor: Int,
  at: Int,
  start: Point,
  points: [Point],
  terms: Terms,
) {
  require is_grown(full, start, points, terms), run.is_among(points, terms)
  require identical(run.cadence, full.cadence), run.goes_through(start)
  require 0 <= at < run.marks.size, 0 <= anchor < run.marks.size, run.marks[anchor].turn == 0
  decreases (at - anchor).abs()

  claim has_like(full, run.marks[at])

  if at != anchor {
    inner = if at > anchor { at - 1 } else { at + 1 }
    has_each_turn(full, run, anchor, inner, start, points, terms)
    (from, next) = (run.marks[inner], run.marks[at])
    prove is_next_outward(next, from, points, full.cadence, start.time, terms)
    if full.marks.find_where(mark => mark.turn == from.turn and mark.amount == from.amount)
        is some(own) {
      if have_one_amount(points) {
        passes_no_turn(full, next, start, points, terms)
      } else {
        prove is_grown_from(next, from, points, full.cadence, start.time, terms)
        grows_alike(full, own, from, next, start, points, terms)
      }
    }
  }
}

// `next` is one of `points` that could follow `from`, on the side that's away from turn 0.
spec fn is_next_outward(
  next: Mark,
  from: Mark,
  points: [Point],
  cadence: Cadence,
  start: Moment,
  terms: Terms,
) -> Bool {
  (next.turn > from.turn >= 0 or next.turn < from.turn <= 0)
    and (next.turn - from.turn).abs() <= terms.max_missed_in_a_row + 1
    and points.has(next.point())
    and counts(next.time, cadence, start, next.turn, terms.tolerance)
    and is_close(from.amount, next.amount, terms.max_change)
}

// If all amounts are equal, a full run has every turn within its reach that could be met.
proof fn passes_no_turn(full: Run, next: Mark, start: Point, points: [Point], terms: Terms) {
  require is_grown(full, start, points, terms), have_one_amount(points), points.has(next.point())
  require counts(next.time, full.cadence, start.time, next.turn, terms.tolerance)
  require any mark in full.marks {
    (next.turn - mark.turn).abs() <= terms.max_missed_in_a_row + 1
  }

  claim has_like(full, next)

  prove every mark in full.marks {
    mark.amount == next.amount and is_close(mark.amount, next.amount, terms.max_change)
  }

  gap = full.marks.find_where(mark => mark.turn >= next.turn) else full.marks.size
  if 0 < gap < full.marks.size {
    (low, high) = (full.marks[gap - 1].turn + 1, full.marks[gap].turn - 1)
    prove has_none_for(low, high, next.amount, points, full.cadence, start.time, terms)
  }
}

// From marks with the same turn and amount, two runs grow to the same point.
proof fn grows_alike(
  full: Run,
  own: Int,
  from: Mark,
  next: Mark,
  start: Point,
  points: [Point],
  terms: Terms,
) {
  require is_grown(full, start, points, terms), 0 <= own < full.marks.size
  require full.marks[own].turn == from.turn, full.marks[own].amount == from.amount
  require is_next_outward(next, from, points, full.cadence, start.time, terms)
  require is_grown_from(next, from, points, full.cadence, start.time, terms)

  claim has_like(full, next)

  outer = if next.turn > from.turn { own + 1 } else { own - 1 }
  prove is_next_outward(full.marks[outer], full.marks[own], points, full.cadence, start.time, terms)
  prove is_grown_from(full.marks[outer], full.marks[own], points, full.cadence, start.time, terms)
  prove full.marks[outer].turn == next.turn
  prove full.marks[outer].amount == next.amount
}

// Taking other points leaves fewer to compete with a run's own.
pub proof fn stays_full(run: Run, before: [Point], after: [Point], terms: Terms) {
  require is_full_fixed(run, before, terms), every point in after { before.has(point) }

  claim is_full_fixed(run, after, terms)
}

pub proof fn drifting_covers_all(full: Run, points: [Point], terms: Terms) {
  require full.fits(terms), is_full_drifting(full, points, terms)

  claim every run: Run {
    if run.is_among(points, terms)
        and identical(run.cadence, full.cadence)
        and run.timing is :drifting
        and run.marks.first()?.point() == full.marks.first()?.point() {
      covers(full, run)
    }
  } by {
    full_drifting_covers(full, run, points, terms)
  }
}

proof fn full_drifting_covers(full: Run, run: Run, points: [Point], terms: Terms) {
  require full.fits(terms), is_full_drifting(full, points, terms), run.is_among(points, terms)
  require identical(run.cadence, full.cadence), run.timing is :drifting
  require full.marks.first()?.point() == run.marks.first()?.point()

  claim covers(full, run)

  drift_together(full, run, run.marks.size - 1, points, terms)
}

proof fn drift_together(full: Run, run: Run, at: Int, points: [Point], terms: Terms) {
  require full.fits(terms), is_full_drifting(full, points, terms), run.is_among(points, terms)
  require identical(run.cadence, full.cadence), run.timing is :drifting
  require full.marks.first()?.point() == run.marks.first()?.point(), 0 <= at < run.marks.size
  decreases at

  claim at < full.marks.size and full.marks[at] == run.marks[at]

  if at > 0 {
    drift_together(full, run, at - 1, points, terms)
    (before, mark) = (run.marks[at - 1], run.marks[at])
    only_one_comes_next(
      before.point(),
      mark.turn - before.turn,
      mark.point(),
      points,
      run.cadence,
      terms,
    )
  }
}

pub proof fn only_one_comes_next(
  from: Point,
  steps: Int,
  next: Point,
  points: [Point],
  cadence: Cadence,
  terms: Terms,
) {
  require points.has(next), comes_next(from, steps, next, points, cadence, terms)

  claim not is_dead_end(from, points, cadence, terms)
  claim every other in points {
    every other_steps: Int {
      if comes_next(from, other_steps, other, points, cadence, terms) {
        other == next and other_steps == steps
      }
    }
  }
}

spec fn is_rising(numbers: [Int]) -> Bool {
  every j in 0..numbers.size {
    every i in 0..j { numbers[i] < numbers[j] }
  }
}

pub proof fn rising_subset(part: [Int], whole: [Int]) {
  require is_rising(part), is_rising(whole), every number in part { whole.has(number) }
  decreases whole.size

  claim part.size <= whole.size
  claim if part.size == whole.size { part == whole }

  if part.size > 0 {
    rest = if part[part.size - 1] == whole[whole.size - 1] { part[..part.size - 1] } else { part }
    rising_subset(rest, whole[..whole.size - 1])
  }
}

pub proof fn missed_count_is_not_negative(run: Run, terms: Terms) {
  require run.fits(terms)

  claim run.missed_count() >= 0

  prove every at in 0..run.marks.size { run.marks[at].turn >= run.marks[0].turn + at }
}

pub proof fn same_points_have_no_series(a: [Point], b: [Point], cadences: [Cadence], terms: Terms) {
  require has_no_series(a, cadences, terms)
  require every point in a { b.has(point) }
  require every point in b { a.has(point) }

  claim has_no_series(b, cadences, terms)

  prove every run: Run {
    if run.is_among(b, terms) { run.is_among(a, terms) }
  }
}

pub proof fn same_points_leave_no_room(run: Run, a: [Point], b: [Point], terms: Terms) {
  require run.has_no_room_for(a, terms), every point in b { a.has(point) }

  claim run.has_no_room_for(b, terms)
}
