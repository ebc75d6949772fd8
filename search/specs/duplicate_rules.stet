// Says, for claims, which items a series lists as duplicates, and as possible ones. It shares no
// code with the search.

import ../duplicates { Kind }
import ../rules { Tolerance }
import ../series { Duplicate, PricedSeries, Series }
import ./price_rules { is_set_price, member_amounts }
import ./series_rules { Given, is_member }
import ./turns { is_near }

// The last part follows from `may_list`, but too indirectly for an importer's proof to find it.
pub spec fn keep_duplicate_rules<K: Key + Copy>(
  found: [PricedSeries<K>],
  given: Given<K>,
  tolerance: Tolerance,
) -> Bool {
  all = found.map(priced => priced.series)
  duplicates = found.map(priced => priced.duplicates)
  possible = found.map(priced => priced.possible_duplicates)
  list_all_repeats(duplicates, :duplicate, all, given, tolerance)
    and list_all_repeats(possible, :possible_duplicate, all, given, tolerance)
    and every priced in found {
      priced.has_set_price or priced.possible_duplicates.is_empty()
    }
}

// The series at `position` may list the item at `index`, if that repeats one of its members. This
// is all that tells the two kinds apart. A duplicate is a member of no series, so a caller who adds
// up members and duplicates counts no charge twice.
pub spec fn may_list<K>(
  kind: Kind,
  position: Int,
  index: Int,
  found: [Series<K>],
  amounts: [Int],
) -> Bool {
  opaque
  series = found.get(position) else return false
  match kind {
    :duplicate => not is_member(index, found)
    :possible_duplicate => is_set_price(member_amounts(series, amounts))
      and any other, holder in found { other != position and stands_alone(index, holder, amounts) }
  }
}

// `lists` has a list for each series, in order of time and then of index. Between them they have
// each repeat of this kind just once, and nothing else.
pub spec fn list_all_repeats<K: Key + Copy>(
  lists: [List<Duplicate>],
  kind: Kind,
  found: [Series<K>],
  given: Given<K>,
  tolerance: Tolerance,
) -> Bool {
  opaque
  lists.size == found.size
    and list_none_twice(lists)
    and (every position, list in lists {
      are_in_order(list) and every duplicate in list {
        is_true_of(duplicate, found[position], given, tolerance)
          and may_list(kind, position, duplicate.index, found, given.amounts)
      }
    })
    and every position, series in found {
      every at in 0..series.members.size {
        every index in 0..given.keys.size {
          if repeats(index, series, at, given, tolerance)
              and may_list(kind, position, index, found, given.amounts) {
            is_listed(index, lists)
          }
        }
      }
    }
}

// The duplicate has its item's time, and repeats the member that it names. It's within tolerance of
// the expected time that the series reports for that member.
pub spec fn is_true_of<K: Key + Copy>(
  duplicate: Duplicate,
  series: Series<K>,
  given: Given<K>,
  tolerance: Tolerance,
) -> Bool {
  given.times.get(duplicate.index) == duplicate.time and any at, member in series.members {
    member.index == duplicate.member_index
      and repeats(duplicate.index, series, at, given, tolerance)
      and -tolerance <= duplicate.time - member.expected <= tolerance
  }
}

// The item at `index` has the key and the amount of the member at `at`, and is on time for its
// turn.
pub spec fn repeats<K: Key + Copy>(
  index: Int,
  series: Series<K>,
  at: Int,
  given: Given<K>,
  tolerance: Tolerance,
) -> Bool {
  opaque
  given.keys.get(index) == series.key
    and series.members.get(at) is some(member)
    and given.amounts.get(index) == given.amounts.get(member.index)
    and given.times.get(index) is some(time)
    and is_on_turn_of(time, series, at, tolerance)
}

// An item at `time` is on time for the turn of the member at `at`, by the test that members pass.
pub spec fn is_on_turn_of<K>(
  time: Moment,
  series: Series<K>,
  at: Int,
  tolerance: Tolerance,
) -> Bool {
  opaque
  member = series.members.get(at) else return false
  before = series.members.get(at - 1) else member
  match series.timing {
    :fixed(through) => is_near(time, series.cadence, through, member.turn, tolerance)
    :drifting => is_near(time, series.cadence, before.time, member.turn - before.turn, tolerance)
  }
}

// The item at `index` is a member of the series, in which no neighbor has its amount.
pub spec fn stands_alone<K>(index: Int, series: Series<K>, amounts: [Int]) -> Bool {
  any at, member in series.members {
    member.index == index and is_unlike_neighbors(series, at, amounts)
  }
}

pub spec fn is_unlike_neighbors<K>(series: Series<K>, at: Int, amounts: [Int]) -> Bool {
  member = series.members.get(at) else return false
  every near, other in series.members {
    if (near - at).abs() == 1 { amounts.get(other.index) != amounts.get(member.index) }
  }
}

// No item is in two lists, or in one list twice.
pub spec fn list_none_twice(lists: [List<Duplicate>]) -> Bool {
  every i, first in lists {
    every m, a in first {
      every j, second in lists {
        every n, b in second {
          if a.index == b.index { i == j and m == n }
        }
      }
    }
  }
}

pub spec fn is_listed(index: Int, lists: [List<Duplicate>]) -> Bool {
  opaque
  any list in lists {
    any duplicate in list { duplicate.index == index }
  }
}

pub spec fn is_before(a: Duplicate, b: Duplicate) -> Bool {
  a.time < b.time or (a.time == b.time and a.index < b.index)
}

pub spec fn are_in_order(list: [Duplicate]) -> Bool {
  every j in 0..list.size {
    every i in 0..j { is_before(list[i], list[j]) }
  }
}
