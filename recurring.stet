// Finds the items in a mixed, dated list that recur at a steady interval.

pub module

import ./search/cadence
import ./search/chain { Chain }
import ./search/rules
import ./search/schedule
import ./search/selection { select_chains }
import ./search/slot
import ./search/timeline { Timeline }

pub type Cadence = cadence.Cadence
pub type Count = cadence.Count
pub type Gap = cadence.Gap
pub type Rules = rules.Rules
pub type Tolerance = rules.Tolerance
pub type MemberCount = rules.MemberCount
pub type Timing = schedule.Timing
pub type StalledCadence = slot.StalledCadence

pub data Member {
  // The item's position in the list that was passed to `find`.
  index: Size,
  time: Moment,
  expected: Moment,
}

pub data Series<K> {
  key: K,
  cadence: Cadence,
  timing: Timing,
  // In order of time.
  members: List<Member>,
  // When each turn was expected that has no item, between the first member and the last.
  missed: List<Moment>,
  // The turn after the last member, even if that's overdue. It's none if the cadence has run out.
  next_expected: Moment?,
  // Whether more turns in a row have gone by since the last member than the rules let it miss.
  has_ended: Bool,
}

// Returns the series among `items`, which may be in any order. Keys come in the order in which they
// first appear, and each key's best supported series comes first.
//
// `as_of` is the time up to which the list is complete. It only decides which series have ended.
pub fn find<Item, K: Key + Copy>(
  items: [Item],
  key_of: fn(Item) -> K,
  time_of: fn(Item) -> Moment,
  cadences: [Cadence],
  rules: Rules,
  as_of: Moment,
) -> List<Series<K>> fails StalledCadence {
  times = items.map(item => time_of(item))
  indexes: List<Size> = List.filled_by(items.size, index => index)

  var found = List<Series<K>>()
  for key, group in indexes.group_by(index => key_of(items[index])) {
    for chain in select_chains(Timeline.new(group, times), cadences, rules) {
      found.push(series_of(key, chain, rules, as_of))
    }
  }

  found
}

fn series_of<K: Key + Copy>(key: K, chain: Chain, rules: Rules, as_of: Moment) -> Series<K> {
  Series {
    key,
    cadence: chain.schedule.cadence,
    timing: chain.schedule.timing,
    members: chain.hits.map(hit => Member {
      index: hit.event.index,
      time: hit.event.time,
      expected: hit.expected,
    }),
    missed: chain.missed_times(),
    next_expected: chain.next_expected(),
    has_ended: chain.has_ended(as_of, rules),
  }
}
