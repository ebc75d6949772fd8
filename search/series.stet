// The series that one key's items make, as callers see them.

import ./amounts { Percent }
import ./cadence { Cadence }
import ./chain { Chain, is_held }
import ./growth { same_times_have_no_series, same_times_leave_no_room }
import ./rules as search { MemberCount, Tolerance }
import ./run { Mark, Run, has_no_series }
import ./schedule { Timing }
import ./selection { left_over, select_chains }
import ./timeline { Timeline, has_no_repeats, times_of }
import ./turns { any_stalls }

pub data Rules {
  // How early or late a member may be.
  tolerance: Tolerance,
  min_members: MemberCount = 3,
  // A longer silence ends the series.
  max_missed_in_a_row: Size = 2,
  // Whether a series may count each turn from its latest member, as well as keep a fixed schedule.
  allows_drift: Bool = true,
}

// Adds the largest change, which callers give apart from `Rules` because `find` has no use for it.
pub fn terms_of(rules: Rules, max_change: Percent) -> search.Rules {
  Rules { tolerance, min_members, max_missed_in_a_row, allows_drift } = rules
  search.Rules { tolerance, min_members, max_missed_in_a_row, allows_drift, max_change }
}

pub data Member {
  // The item's position in the list that was passed to `find`.
  index: Size,
  time: Moment,
  expected: Moment,
  // Counts turns, including missed ones. Turn 0 is the member that a fixed schedule runs through,
  // or the first member of a series that drifts.
  turn: Int,
}

pub data Series<K> {
  key: K,
  cadence: Cadence,
  timing: Timing,
  // In order of time.
  members: List<Member>,
  // When each turn was expected that has no member, between the first member and the last.
  missed: List<Moment>,
  // The turn after the last member, even if that's overdue. It's none if the cadence has run out.
  next_expected: Moment?,
  // Whether more turns in a row have gone by since the last member than the rules let it miss.
  has_ended: Bool,
}

// Returns the series among the items at `indexes`, which all have the same key.
pub fn series_among<K: Key + Copy>(
  key: K,
  indexes: [Size],
  times: [Moment],
  amounts: [Int],
  cadences: [Cadence],
  rules: Rules,
  max_change: Percent,
  as_of: Moment,
) -> List<Series<K>> {
  spec terms = terms_of(rules, max_change)

  claim if fails { any_stalls(cadences) }
  claim if succeeds and has_no_repeats(indexes) { share_no_item(result) }
  claim if succeeds {
    every series in result {
      series.key == key and series.follows(cadences, rules) and every member in series.members {
        indexes.has(member.index) and times.get(member.index) == member.time
      }
    }
  }

  claim if succeeds {
    every series in result {
      series.has_true_outlook(as_of, rules) and series.misses_fewest(cadences, rules)
    }
  }

  claim if succeeds and has_no_repeats(indexes) {
    has_no_series(times_left(indexes, times, result), cadences, terms)
  }

  claim if succeeds and has_no_repeats(indexes) {
    every series in result {
      series.has_no_room_for(times_left(indexes, times, result), rules)
    }
  }

  timeline = Timeline.new(indexes, times, amounts)
  spec events = timeline.free
  chains = select_chains(timeline, cadences, terms_of(rules, max_change))

  prove every chain in chains {
    every j in 0..chain.hits.size {
      every i in 0..j { chain.hits[i].event.index != chain.hits[j].event.index }
    }
  }

  var found = List<Series<K>>()
  for at, chain in chains {
    invariant found.size == at
      and every i, series in found { series.key == key and series.reports(chains[i]) }

    found.push(series_of(key, chain, rules, max_change, as_of))
  }

  prove if has_no_repeats(indexes) {
    has_no_series(times_left(indexes, times, found), cadences, terms) and every series in found {
      series.has_no_room_for(times_left(indexes, times, found), rules)
    }
  } by {
    prove every event in events { is_held(event, chains) == is_member(event.index, found) }

    // So each time that's left is that of an event that's left over.
    prove every index in indexes {
      is_member(index, found)
        or left_over(events, chains).any(event => times.get(index) == event.time)
    }

    same_times_have_no_series(
      times_of(left_over(events, chains)),
      times_left(indexes, times, found),
      cadences,
      terms,
    )

    prove every at, series in found {
      series.has_no_room_for(times_left(indexes, times, found), rules)
    } by {
      same_times_leave_no_room(
        chains[at].run(),
        times_of(left_over(events, chains)),
        times_left(indexes, times, found),
        terms,
      )
    }
  }

  found
}

fn series_of<K: Key + Copy>(
  key: K,
  chain: Chain,
  rules: Rules,
  max_change: Percent,
  as_of: Moment,
) -> Series<K> {
  proved require chain.is_sound(terms_of(rules, max_change))

  claim if succeeds { result.key == key and result.reports(chain) }
  claim if succeeds {
    result.is_on_time(rules.tolerance) and result.run().fits(terms_of(rules, 0))
  }

  claim if succeeds { result.has_true_outlook(as_of, rules) }

  Series {
    key,
    cadence: chain.schedule.cadence,
    timing: chain.schedule.timing,
    members: chain.hits.map(hit => Member {
      index: hit.event.index,
      time: hit.event.time,
      expected: hit.expected,
      turn: hit.turn,
    }),
    missed: chain.missed_times(),
    next_expected: chain.next_expected(),
    has_ended: chain.has_ended(as_of, terms_of(rules, max_change)),
  }
}

spec fn Series.reports(self, chain: Chain) -> Bool {
  identical(@cadence, chain.schedule.cadence)
    and @timing == chain.schedule.timing
    and identical(@run(), chain.run())
    and @members.size == chain.hits.size
    and every at, member in @members {
      hit = chain.hits[at]
      member.index == hit.event.index
        and member.time == hit.event.time
        and member.expected == hit.expected
        and member.turn == hit.turn
    }
}

pub spec fn is_member<K>(index: Int, found: [Series<K>]) -> Bool {
  any series in found {
    any member in series.members { member.index == index }
  }
}

// The times of the items at `indexes` that are in no series.
pub spec fn times_left<K>(indexes: [Int], times: [Moment], found: [Series<K>]) -> [Moment] {
  indexes.filter(index => not is_member(index, found)).filter_map(index => times.get(index))
}

// Only the series that hold some of `indexes` bear on which are left.
pub proof fn others_leave_same_times<K: Key + Copy>(
  indexes: [Int],
  times: [Moment],
  first: [Series<K>],
  second: [Series<K>],
) {
  decreases indexes.size

  claim if not indexes.any(index => is_member(index, second)) {
    times_left(indexes, times, first + second) == times_left(indexes, times, first)
  }

  claim if not indexes.any(index => is_member(index, first)) {
    times_left(indexes, times, first + second) == times_left(indexes, times, second)
  }

  if indexes.last() is some(last) {
    others_leave_same_times(indexes[..indexes.size - 1], times, first, second)
  }
}

// No item is in two series, or in one series twice.
pub spec fn share_no_item<K>(found: [Series<K>]) -> Bool {
  every i, first in found {
    every j, second in found {
      every m, a in first.members {
        every n, b in second.members {
          if a.index == b.index { i == j and m == n }
        }
      }
    }
  }
}

spec fn Series.run(self) -> Run {
  marks = @members.map(member => Mark { time: member.time, turn: member.turn })
  Run { cadence: @cadence, timing: @timing, marks }
}

// The series has one of the cadences and enough members, which fit it and are on time. It only
// drifts if that's allowed.
pub spec fn Series.follows(self, cadences: [Cadence], rules: Rules) -> Bool {
  opaque
  cadences.any(cadence => identical(cadence, @cadence))
    and @members.size >= rules.min_members
    and @is_on_time(rules.tolerance)
    and @run().fits(terms_of(rules, 0))
    and (rules.allows_drift or @timing is :fixed(_))
}

// None of `cadences` explains the same members with fewer missed turns.
pub spec fn Series.misses_fewest(self, cadences: [Cadence], rules: Rules) -> Bool {
  @run().misses_fewest(cadences, terms_of(rules, 0))
}

// None of `times` falls on a turn that the series could have had too.
pub spec fn Series.has_no_room_for(self, times: [Moment], rules: Rules) -> Bool {
  @run().has_no_room_for(times, terms_of(rules, 0))
}

// What the series says of its missed turns, its next turn and its end follows from its members.
pub spec fn Series.has_true_outlook(self, as_of: Moment, rules: Rules) -> Bool {
  opaque
  @run().misses(@missed)
    and @next_expected == @run().next_due()
    and @has_ended == not @run().can_continue(as_of, terms_of(rules, 0))
}

// Each member is within tolerance of its expected time, and the cadence gives that time.
spec fn Series.is_on_time(self, tolerance: Tolerance) -> Bool {
  opaque
  every at, member in @members {
    before = @members[max(at - 1, 0)]
    (start, steps) = match @timing {
      :fixed(through) => (through, member.turn)
      :drifting => (before.time, member.turn - before.turn)
    }

    -tolerance <= member.time - member.expected <= tolerance
      and Int.min_value() <= steps <= Int.max_value()
      and @cadence.step(start, steps) == member.expected
  }
}
