import random
import ./helpers { timeline_of }

// Lists that are mostly alike, and long enough to be cut several times.
test "lists that share branches each know whether their own events are taken" (seed: u64) {
  var rng = random.new(seed), pool = Pool.new()
  var timeline = timeline_of(List.filled_by(300, day => day))
  common = List.filled_by<Size>(300, order => order).filter(_ => rng.below(3) > 0)
  lists = List.filled_by(6, _ => common[rng.below(40)..].filter(_ => rng.below(60) > 0))
  trees = lists.map(orders => pool.keep(orders))

  taken = timeline.free[rng.below(300)]
  timeline.remove([taken])
  expect trees.map(tree => tree.has_taken(timeline)) == lists.map(list => list.has(taken.order))
}
