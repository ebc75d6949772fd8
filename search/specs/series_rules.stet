// Says, for claims, what both searches promise of their series. It shares no code with the search.

import ../rules { Query, Tolerance }
import ../series { Series }
import ./run { Mark, Run, has_no_series, steadiness }
import ./turns { Point }

// What the caller's list says of each item, by its index. For `find`, every amount is 0.
pub data Given<K> { keys: List<K>, times: List<Moment>, amounts: List<Int> }

// All that README.md lists as proved of both searches' results. Each part is defined below.
pub spec fn keep_series_rules<K: Key + Copy>(
  found: [Series<K>],
  given: Given<K>,
  query: Query,
) -> Bool {
  share_no_item(found)
    and are_best_first(found, given.amounts)
    and (every series in found {
      has_true_members(series, given)
        and fits_best(series, given.amounts, query)
        and has_true_outlook(series, given.amounts, query)
    })
    and every key in given.keys { leaves_nothing(found, key, given, query) }
}

// No item is in two series, or in one series twice.
pub spec fn share_no_item<K>(found: [Series<K>]) -> Bool {
  every i, first in found {
    every j, second in found {
      every m, a in first.members {
        every n, b in second.members {
          if a.index == b.index { i == j and m == n }
        }
      }
    }
  }
}

// No series comes after a worse supported one of its key.
pub spec fn are_best_first<K: Key + Copy>(found: [Series<K>], amounts: [Int]) -> Bool {
  opaque
  every j in 0..found.size {
    every i in 0..j {
      if found[i].key == found[j].key { rank_of(found[i], amounts) <= rank_of(found[j], amounts) }
    }
  }
}

// Ranks a series by what it reports, with the best supported lowest. A total distance stops at 2^60
// microseconds, as a Duration does.
pub spec fn rank_of<K>(series: Series<K>, amounts: [Int]) -> (Int, Int, Int, Int) {
  opaque
  steady = steadiness(run_of(series, amounts).marks)
  distance = series.members.sum(member => (member.time.micros() - member.expected.micros()).abs())
  (-steady, -series.members.size, series.missed.size, min(distance, 1 << 60))
}

// Each member is one of the caller's items, which has the series' key.
pub spec fn has_true_members<K: Key + Copy>(series: Series<K>, given: Given<K>) -> Bool {
  every member in series.members {
    given.keys.get(member.index) == series.key and given.times.get(member.index) == member.time
  }
}

// The series has one of the cadences, and only drifts if that's allowed. It has enough members,
// which fit it and are on time, and no cadence explains them with fewer missed turns.
pub spec fn fits_best<K>(series: Series<K>, amounts: [Int], query: Query) -> Bool {
  opaque
  run = run_of(series, amounts)
  run.has_cadence_in(query.cadences)
    and (query.terms.allows_drift or series.timing is :fixed(_))
    and series.members.size >= query.terms.min_members
    and run.fits(query.terms)
    and is_on_time(series, query.terms.tolerance)
    and run.misses_fewest(query.cadences, query.terms)
}

// Each member is within tolerance of its expected time, and the cadence gives that time.
pub spec fn is_on_time<K>(series: Series<K>, tolerance: Tolerance) -> Bool {
  opaque
  every at, member in series.members {
    before = series.members[max(at - 1, 0)]
    (start, steps) = match series.timing {
      :fixed(through) => (through, member.turn)
      :drifting => (before.time, member.turn - before.turn)
    }

    -tolerance <= member.time - member.expected <= tolerance
      and Int.min_value() <= steps <= Int.max_value()
      and series.cadence.step(start, steps) == member.expected
  }
}

// What the series says of its missed turns, its next turn and its end follows from its members.
pub spec fn has_true_outlook<K>(series: Series<K>, amounts: [Int], query: Query) -> Bool {
  opaque
  run = run_of(series, amounts)
  run.misses(series.missed)
    and series.next_expected == run.next_due()
    and series.has_ended == not run.can_continue(query.as_of, query.terms)
}

// The items that are left over under `key` make no series, and belong in none that was `found`.
pub spec fn leaves_nothing<K: Key + Copy>(
  found: [Series<K>],
  key: K,
  given: Given<K>,
  query: Query,
) -> Bool {
  left = given.points_left(given.indexes_with(key), found)
  has_no_series(left, query.cadences, query.terms) and every series in found {
    if series.key == key {
      run_of(series, given.amounts).has_no_room_for(left, query.terms)
    }
  }
}

pub spec fn Given.indexes_with<K: Key + Copy>(self, key: K) -> [Int] {
  range_list(0, @keys.size).filter(index => @keys[index] == key)
}

// The items at `indexes` that are in no series.
pub spec fn Given.points_left(self, indexes: [Int], found: [Series<K>]) -> [Point] {
  indexes.filter(index => not is_member(index, found)).filter_map(index => @point_at(index))
}

pub spec fn Given.point_at(self, index: Int) -> Point? {
  Point { time: try @times.get(index), amount: try @amounts.get(index), index }
}

pub spec fn is_member<K>(index: Int, found: [Series<K>]) -> Bool {
  any series in found {
    any member in series.members { member.index == index }
  }
}

// `amounts` goes by the items' indexes.
pub spec fn run_of<K>(series: Series<K>, amounts: [Int]) -> Run {
  marks = series.members.map(member => Mark {
    time: member.time,
    amount: amounts.get(member.index) else 0,
    index: member.index,
    turn: member.turn,
  })

  Run { cadence: series.cadence, timing: series.timing, marks }
}
