// The caller's list, in the form that the search reads.

import ./specs/series_rules { Given }
import ./timeline { has_no_repeats }

// `times` and `amounts` go by an item's index in that list, and `groups` has the indexes of each
// key's items, with the keys in the order in which they first appear.
pub type Items<K: Key + Copy> {
  pub readonly times: List<Moment>,
  pub readonly amounts: List<Int>,
  pub readonly groups: Map<K, List<Size>>,
  pub readonly given: ProofOnly<Given<K>>,
}
  claim @times == @given.times and @amounts == @given.amounts
  claim @times.size == @given.keys.size and @amounts.size == @given.keys.size
  claim every index, key in @given.keys { @groups.get(key) is some(group) and group.has(index) }
  claim every key, group in @groups {
    group == @given.indexes_with(key)
      and has_no_repeats(group)
      and every index in group { @given.keys.get(index) == key }
  }

pub fn items_of<Item, K: Key + Copy>(
  list: [Item],
  key_of: fn(Item) -> K,
  time_of: fn(Item) -> Moment,
  amount_of: fn(Item) -> Int,
) -> Items<K> {
  claim result.given.keys == list.map(item => key_of(item))
  claim result.given.times == list.map(item => time_of(item))
  claim result.given.amounts == list.map(item => amount_of(item))

  times = list.map(item => time_of(item))
  amounts = list.map(item => amount_of(item))
  (groups, keys) = indexes_by_key(list, key_of)
  Items { times, amounts, groups, given: proof_only(Given { keys, times, amounts }) }
}

// Also returns each item's key, for proofs.
fn indexes_by_key<Item, K: Key + Copy>(
  list: [Item],
  key_of: fn(Item) -> K,
) -> (Map<K, List<Size>>, ProofOnly<List<K>>) {
  spec keys = list.map(item => key_of(item))

  claim result.1 == keys
  claim every item in list { result.0.has(key_of(item)) }
  claim every key, group in result.0 {
    has_no_repeats(group)
      and every index in group { index < list.size and key_of(list[index]) == key }
  }

  claim every key, group in result.0 {
    group == range_list(0, keys.size).filter(index => keys[index] == key)
  }

  var groups = Map<K, List<Size>>()
  spec var seen: List<K> = []
  for at, item in list {
    invariant seen == keys[..at]
    invariant every key, group in groups {
      has_no_repeats(group) and every index in group { index < at and key_of(list[index]) == key }
    }

    invariant every done in 0..at { groups.has(keys[done]) }
    invariant every key, group in groups {
      group == range_list(0, at).filter(index => keys[index] == key)
    }

    key = key_of(item)
    spec seen += [key]
    groups.get_or_insert(key, []).push(at)
  }

  (groups, proof_only(seen))
}
