// The series that one key's items make, as callers see them.

part proofs/reports

import ./amounts { Percent }
import ./cadence { Cadence }
import ./chain { Chain, are_apart, are_by_rank, is_held }
import ./proofs/growth { same_points_have_no_series, same_points_leave_no_room }
import ./rules { Rules, Terms, Tolerance, terms_of }
import ./schedule { Timing }
import ./selection { left_over, select_chains }
import ./specs/run { Mark, Run, has_no_series, steadiness }
import ./specs/turns { Point, any_stalls, is_close, is_near, stalls }
import ./timeline { Event, Timeline, has_no_repeats, points_of }

pub data Member {
  // The item's position in the list that was passed to `find`.
  index: Size,
  time: Moment,
  expected: Moment,
  // Counts turns, including missed ones. Turn 0 is the member that a fixed schedule runs through,
  // or the first member of a series that drifts.
  turn: Int,
}

pub data Series<K> {
  key: K,
  cadence: Cadence,
  timing: Timing,
  // In order of time.
  members: List<Member>,
  // When each turn was expected that has no member, between the first member and the last.
  missed: List<Moment>,
  // The turn after the last member, even if that's overdue. It's none if the cadence has run out.
  next_expected: Moment?,
  // Whether more turns in a row have gone by since the last member than the rules let it miss.
  has_ended: Bool,
}

// Returns the series among the items at `indexes`, which all have the same key.
pub fn series_among<K: Key + Copy>(
  key: K,
  indexes: [Size],
  times: [Moment],
  amounts: [Int],
  cadences: [Cadence],
  rules: Rules,
  max_change: Percent,
  as_of: Moment,
) -> List<Series<K>> {
  spec terms = terms_of(rules, max_change)

  claim if fails { any_stalls(cadences) }
  claim if succeeds and has_no_repeats(indexes) { share_no_item(result) }
  claim if succeeds { are_best_first(result, amounts) }
  claim if succeeds {
    every series in result {
      series.key == key and every member in series.members {
        indexes.has(member.index) and times.get(member.index) == member.time
      }
    }
  }

  claim if succeeds {
    every series in result {
      is_right(series, amounts, cadences, rules, max_change, as_of)
    }
  }

  claim if succeeds and has_no_repeats(indexes) {
    leaves_nothing(
      result,
      key,
      points_left(indexes, times, amounts, result),
      amounts,
      cadences,
      terms,
    )
  }

  timeline = Timeline.new(indexes, times, amounts)
  spec events = timeline.free
  chains = select_chains(timeline, cadences, terms_of(rules, max_change))

  var found = List<Series<K>>()
  for at, chain in chains {
    invariant found.size == at
      and every i, series in found { series.key == key and series.reports(chains[i]) }
    invariant every series in found {
      series.follows(cadences, rules) and series.has_true_outlook(as_of, rules)
    }

    found.push(series_of(key, chain, rules, max_change, as_of))
  }

  proof ranks_are_as_reported(found, chains, amounts, as_of, rules)
  prove every at, series in found {
    is_right(series, amounts, cadences, rules, max_change, as_of)
  } by {
    report_is_right(series, chains[at], amounts, cadences, rules, max_change, as_of)
  }

  prove if has_no_repeats(indexes) { share_no_item(found) } by {
    reports_share_no_item(found, chains, events, terms)
  }

  prove if has_no_repeats(indexes) {
    leaves_nothing(
      found,
      key,
      points_left(indexes, times, amounts, found),
      amounts,
      cadences,
      terms,
    )
  } by {
    same_items_are_left(found, chains, events, indexes, times, amounts)
    reports_leave_nothing(
      found,
      chains,
      key,
      points_of(left_over(events, chains)),
      points_left(indexes, times, amounts, found),
      amounts,
      cadences,
      terms,
    )
  }

  found
}

fn series_of<K: Key + Copy>(
  key: K,
  chain: Chain,
  rules: Rules,
  max_change: Percent,
  as_of: Moment,
) -> Series<K> {
  proved require chain.is_sound(terms_of(rules, max_change))

  claim if succeeds { result.key == key and result.reports(chain) }
  claim if succeeds {
    result.is_on_time(rules.tolerance) and result.run().fits(terms_of(rules, 0))
  }

  claim if succeeds { result.has_true_outlook(as_of, rules) }

  Series {
    key,
    cadence: chain.schedule.cadence,
    timing: chain.schedule.timing,
    members: chain.hits.map(hit => Member {
      index: hit.event.index,
      time: hit.event.time,
      expected: hit.expected,
      turn: hit.turn,
    }),
    missed: chain.missed_times(),
    next_expected: chain.next_expected(),
    has_ended: chain.has_ended(as_of, terms_of(rules, max_change)),
  }
}

spec fn Series.reports(self, chain: Chain) -> Bool {
  identical(@cadence, chain.schedule.cadence)
    and @timing == chain.schedule.timing
    and @members.size == chain.hits.size
    and every at, member in @members {
      hit = chain.hits[at]
      member.index == hit.event.index
        and member.time == hit.event.time
        and member.expected == hit.expected
        and member.turn == hit.turn
    }
}

pub spec fn is_member<K>(index: Int, found: [Series<K>]) -> Bool {
  any series in found {
    any member in series.members { member.index == index }
  }
}

spec fn point_at(index: Int, times: [Moment], amounts: [Int]) -> Point? {
  Point { time: try times.get(index), amount: try amounts.get(index), index }
}

// The items at `indexes` that are in no series.
pub spec fn points_left<K>(
  indexes: [Int],
  times: [Moment],
  amounts: [Int],
  found: [Series<K>],
) -> [Point] {
  indexes
    .filter(index => not is_member(index, found))
    .filter_map(index => point_at(index, times, amounts))
}

// Only the series that hold some of `indexes` bear on which are left.
pub proof fn others_leave_same_points<K: Key + Copy>(
  indexes: [Int],
  times: [Moment],
  amounts: [Int],
  first: [Series<K>],
  second: [Series<K>],
) {
  decreases indexes.size

  claim if not indexes.any(index => is_member(index, second)) {
    points_left(indexes, times, amounts, first + second)
      == points_left(indexes, times, amounts, first)
  }

  claim if not indexes.any(index => is_member(index, first)) {
    points_left(indexes, times, amounts, first + second)
      == points_left(indexes, times, amounts, second)
  }

  if indexes.last() is some(last) {
    others_leave_same_points(indexes[..indexes.size - 1], times, amounts, first, second)
  }
}

// No item is in two series, or in one series twice.
pub spec fn share_no_item<K>(found: [Series<K>]) -> Bool {
  every i, first in found {
    every j, second in found {
      every m, a in first.members {
        every n, b in second.members {
          if a.index == b.index { i == j and m == n }
        }
      }
    }
  }
}

// No series comes after a worse supported one of its key.
pub spec fn are_best_first<K: Key + Copy>(found: [Series<K>], amounts: [Int]) -> Bool {
  opaque
  every j in 0..found.size {
    every i in 0..j {
      if found[i].key == found[j].key { rank_of(found[i], amounts) <= rank_of(found[j], amounts) }
    }
  }
}

// Ranks a series by what it reports, with the best supported lowest. A total distance stops at 2^60
// microseconds, as a Duration does.
spec fn rank_of<K>(series: Series<K>, amounts: [Int]) -> (Int, Int, Int, Int) {
  opaque
  steady = steadiness(run_of(series, amounts).marks)
  distance = series.members.sum(member => (member.time.micros() - member.expected.micros()).abs())
  (-steady, -series.members.size, series.missed.size, min(distance, 1 << 60))
}

// `amounts` goes by the items' indexes.
spec fn run_of<K>(series: Series<K>, amounts: [Int]) -> Run {
  marks = series.members.map(member => Mark {
    time: member.time,
    amount: amounts.get(member.index) else 0,
    index: member.index,
    turn: member.turn,
  })

  Run { cadence: series.cadence, timing: series.timing, marks }
}

// The series follows one of the cadences, its neighbors are close in amount, and no cadence
// explains it with fewer missed turns. Its `missed`, `next_expected` and `has_ended` are right.
pub spec fn is_right<K>(
  series: Series<K>,
  amounts: [Int],
  cadences: [Cadence],
  rules: Rules,
  max_change: Percent,
  as_of: Moment,
) -> Bool {
  opaque
  series.follows(cadences, rules)
    and series.has_true_outlook(as_of, rules)
    and run_of(series, amounts).fits(terms_of(rules, max_change))
    and run_of(series, amounts).misses_fewest(cadences, terms_of(rules, max_change))
}

pub spec fn has_close_neighbors<K>(series: Series<K>, amounts: [Int], max_change: Percent) -> Bool {
  every at in 1..series.members.size {
    (before, member) = (series.members[at - 1], series.members[at])
    is_close(amounts.get(before.index) else 0, amounts.get(member.index) else 0, max_change)
  }
}

pub proof fn neighbors_are_close<K: Key + Copy>(
  series: Series<K>,
  amounts: [Int],
  cadences: [Cadence],
  rules: Rules,
  max_change: Percent,
  as_of: Moment,
) {
  require is_right(series, amounts, cadences, rules, max_change, as_of)

  claim has_close_neighbors(series, amounts, max_change)
}

// An item at `time` is on time for the turn of the member at `at`, by the test that members pass.
pub spec fn Series.has_on_time(self, at: Int, time: Moment, tolerance: Tolerance) -> Bool {
  opaque
  member = @members.get(at) else return false
  before = @members.get(at - 1) else member
  match @timing {
    :fixed(through) => is_near(time, @cadence, through, member.turn, tolerance)
    :drifting => is_near(time, @cadence, before.time, member.turn - before.turn, tolerance)
  }
}

// Whatever is on time for a member's turn is within tolerance of that member's expected time.
pub spec fn Series.measures_from_expected(self, tolerance: Tolerance) -> Bool {
  every at, member in @members {
    every time: Moment {
      if @has_on_time(at, time, tolerance) { -tolerance <= time - member.expected <= tolerance }
    }
  }
}

pub proof fn turns_are_as_reported<K: Key + Copy>(
  series: Series<K>,
  amounts: [Int],
  cadences: [Cadence],
  rules: Rules,
  max_change: Percent,
  as_of: Moment,
) {
  require is_right(series, amounts, cadences, rules, max_change, as_of)

  claim series.measures_from_expected(rules.tolerance)
  claim if stalls(series.cadence) { any_stalls(cadences) }
}

// The items that are `left` under `key` make no series, and belong in none that was `found`.
pub spec fn leaves_nothing<K: Key + Copy>(
  found: [Series<K>],
  key: K,
  left: [Point],
  amounts: [Int],
  cadences: [Cadence],
  terms: Terms,
) -> Bool {
  has_no_series(left, cadences, terms) and every series in found {
    if series.key == key { run_of(series, amounts).has_no_room_for(left, terms) }
  }
}

// The series by its dates alone, as if every amount were 0. The methods below read it that way.
spec fn Series.run(self) -> Run { run_of(self, []) }

// What holds with amounts that are all 0 holds by dates alone.
pub proof fn zeros_leave_dates<K: Key + Copy>(
  series: Series<K>,
  amounts: [Int],
  left: [Point],
  cadences: [Cadence],
  rules: Rules,
) {
  require every amount in amounts { amount == 0 }
  require every point in left { point.amount == 0 }

  spec terms = terms_of(rules, 0)
  claim if run_of(series, amounts).misses_fewest(cadences, terms) {
    series.misses_fewest(cadences, rules)
  }

  claim if run_of(series, amounts).has_no_room_for(left, terms) {
    series.has_no_room_for(left.map(point => point.time), rules)
  }

  prove identical(run_of(series, amounts), series.run())
}

// The series has one of the cadences and enough members, which fit it and are on time. It only
// drifts if that's allowed.
pub spec fn Series.follows(self, cadences: [Cadence], rules: Rules) -> Bool {
  opaque
  cadences.any(cadence => identical(cadence, @cadence))
    and @members.size >= rules.min_members
    and @is_on_time(rules.tolerance)
    and @run().fits(terms_of(rules, 0))
    and (rules.allows_drift or @timing is :fixed(_))
}

// None of `cadences` explains the same members with fewer missed turns.
pub spec fn Series.misses_fewest(self, cadences: [Cadence], rules: Rules) -> Bool {
  @run().misses_fewest(cadences, terms_of(rules, 0))
}

// None of `times` falls on a turn that the series could have had too.
pub spec fn Series.has_no_room_for(self, times: [Moment], rules: Rules) -> Bool {
  @run().has_no_room_for(times.map(time => Point { time, amount: 0, index: 0 }), terms_of(rules, 0))
}

// What the series says of its missed turns, its next turn and its end follows from its members.
pub spec fn Series.has_true_outlook(self, as_of: Moment, rules: Rules) -> Bool {
  opaque
  @run().misses(@missed)
    and @next_expected == @run().next_due()
    and @has_ended == not @run().can_continue(as_of, terms_of(rules, 0))
}

// Each member is within tolerance of its expected time, and the cadence gives that time.
spec fn Series.is_on_time(self, tolerance: Tolerance) -> Bool {
  opaque
  every at, member in @members {
    before = @members[max(at - 1, 0)]
    (start, steps) = match @timing {
      :fixed(through) => (through, member.turn)
      :drifting => (before.time, member.turn - before.turn)
    }

    -tolerance <= member.time - member.expected <= tolerance
      and Int.min_value() <= steps <= Int.max_value()
      and @cadence.step(start, steps) == member.expected
  }
}
