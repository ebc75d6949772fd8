// Lemmas which show that a chain that has grown as far as it can leaves out no run from its start.

import ./cadence { Cadence }
import ./rules { Rules }
import ./run { Run, has_no_series, has_turn }
import ./turns { comes_next, is_dead_end, is_met }

// `full` is longer than `run`, or as long and misses as many turns.
pub spec fn covers(full: Run, run: Run) -> Bool {
  full.marks.size > run.marks.size
    or (full.marks.size == run.marks.size and full.missed_count() == run.missed_count())
}

// The run keeps a fixed schedule, and has every turn within its reach that one of `times` could
// meet.
pub spec fn is_full_fixed(run: Run, times: [Moment], rules: Rules) -> Bool {
  opaque
  :fixed(start) = run.timing else return false
  reach = rules.max_missed_in_a_row + 1
  run.marks.size > 0
    and every turn in run.marks[0].turn - reach..=run.marks[run.marks.size - 1].turn + reach {
      if is_met(times, run.cadence, start, turn, rules) { has_turn(run, turn) }
    }
}

// The run drifts, always to the one of `times` that comes next, until none does.
pub spec fn is_full_drifting(run: Run, times: [Moment], rules: Rules) -> Bool {
  opaque
  run.timing is :drifting
    and run.takes_each_next(times, rules)
    and (every mark in run.marks { times.has(mark.time) })
    and run.marks.last() is some(last)
    and is_dead_end(last.time, times, run.cadence, rules)
}

pub proof fn fixed_covers_all(full: Run, times: [Moment], rules: Rules) {
  require full.fits(rules), is_full_fixed(full, times, rules)

  claim every run: Run {
    if run.is_among(times, rules)
        and identical(run.cadence, full.cadence)
        and run.timing == full.timing {
      covers(full, run)
    }
  } by {
    full_fixed_covers(full, run, times, rules)
  }
}

proof fn full_fixed_covers(full: Run, run: Run, times: [Moment], rules: Rules) {
  require full.fits(rules), is_full_fixed(full, times, rules), run.is_among(times, rules)
  require identical(run.cadence, full.cadence), run.timing == full.timing

  claim covers(full, run)

  if run.marks.find_where(mark => mark.turn == 0) is some(anchor) {
    prove every at in 0..run.marks.size { has_turn(full, run.marks[at].turn) } by {
      has_each_turn(full, run, anchor, at, times, rules)
    }

    (some_turns, all_turns) = (run.marks.map(mark => mark.turn), full.marks.map(mark => mark.turn))

    rising_subset(some_turns, all_turns)
  }
}

// Works outward from turn 0, which both runs have.
proof fn has_each_turn(full: Run, run: Run, anchor: Int, at: Int, times: [Moment], rules: Rules) {
  require full.fits(rules), is_full_fixed(full, times, rules), run.is_among(times, rules)
  require identical(run.cadence, full.cadence), run.timing == full.timing
  require 0 <= at < run.marks.size, 0 <= anchor < run.marks.size, run.marks[anchor].turn == 0
  decreases (at - anchor).abs()

  claim has_turn(full, run.marks[at].turn)

  if at != anchor and run.timing is :fixed(start) {
    inner = if at > anchor { at - 1 } else { at + 1 }
    has_each_turn(full, run, anchor, inner, times, rules)
  }
}

pub proof fn drifting_covers_all(full: Run, times: [Moment], rules: Rules) {
  require full.fits(rules), is_full_drifting(full, times, rules)

  claim every run: Run {
    if run.is_among(times, rules)
        and identical(run.cadence, full.cadence)
        and run.timing is :drifting
        and run.marks.first()?.time == full.marks.first()?.time {
      covers(full, run)
    }
  } by {
    full_drifting_covers(full, run, times, rules)
  }
}

proof fn full_drifting_covers(full: Run, run: Run, times: [Moment], rules: Rules) {
  require full.fits(rules), is_full_drifting(full, times, rules), run.is_among(times, rules)
  require identical(run.cadence, full.cadence), run.timing is :drifting
  require full.marks.first()?.time == run.marks.first()?.time

  claim covers(full, run)

  drift_together(full, run, run.marks.size - 1, times, rules)
}

proof fn drift_together(full: Run, run: Run, at: Int, times: [Moment], rules: Rules) {
  require full.fits(rules), is_full_drifting(full, times, rules), run.is_among(times, rules)
  require identical(run.cadence, full.cadence), run.timing is :drifting
  require full.marks.first()?.time == run.marks.first()?.time, 0 <= at < run.marks.size
  decreases at

  claim at < full.marks.size and full.marks[at] == run.marks[at]

  if at > 0 {
    drift_together(full, run, at - 1, times, rules)
    (before, mark) = (run.marks[at - 1], run.marks[at])
    only_one_comes_next(before.time, mark.turn - before.turn, mark.time, times, run.cadence, rules)
  }
}

pub proof fn only_one_comes_next(
  from: Moment,
  steps: Int,
  time: Moment,
  times: [Moment],
  cadence: Cadence,
  rules: Rules,
) {
  require times.has(time), comes_next(from, steps, time, times, cadence, rules)

  claim not is_dead_end(from, times, cadence, rules)
  claim every other in times {
    every other_steps: Int {
      if comes_next(from, other_steps, other, times, cadence, rules) {
        other == time and other_steps == steps
      }
    }
  }
}

spec fn is_rising(numbers: [Int]) -> Bool {
  every j in 0..numbers.size {
    every i in 0..j { numbers[i] < numbers[j] }
  }
}

pub proof fn rising_subset(part: [Int], whole: [Int]) {
  require is_rising(part), is_rising(whole), every number in part { whole.has(number) }
  decreases whole.size

  claim part.size <= whole.size
  claim if part.size == whole.size { part == whole }

  if part.size > 0 {
    rest = if part[part.size - 1] == whole[whole.size - 1] { part[..part.size - 1] } else { part }
    rising_subset(rest, whole[..whole.size - 1])
  }
}

pub proof fn missed_count_is_not_negative(run: Run, rules: Rules) {
  require run.fits(rules)

  claim run.missed_count() >= 0

  prove every at in 0..run.marks.size { run.marks[at].turn >= run.marks[0].turn + at }
}

pub proof fn same_times_have_no_series(
  a: [Moment],
  b: [Moment],
  cadences: [Cadence],
  rules: Rules,
) {
  require has_no_series(a, cadences, rules)
  require every time in a { b.has(time) }
  require every time in b { a.has(time) }

  claim has_no_series(b, cadences, rules)

  prove every run: Run {
    if run.is_among(b, rules) { run.is_among(a, rules) }
  }
}

pub proof fn same_times_leave_no_room(run: Run, a: [Moment], b: [Moment], rules: Rules) {
  require run.has_no_room_for(a, rules), every time in b { a.has(time) }

  claim run.has_no_room_for(b, rules)
}
