// Remembers which events many chains hold, in far less room than a list for each would take. An
// event is known here by its `order`, which is its position in its timeline.
//
// Every event of a long series is a start, whose chain is mostly the same as the others'. So a long
// list is kept as a tree, which shares each branch that another list has too.

import splitmix
import ./timeline { Timeline }

pub type EventTree = few(List<Size>) | halves(Frozen<EventTree>, Frozen<EventTree>)

// Smaller leaves would be shared more often, but are slower to make and to walk.
const most_in_leaf = 32

pub spec fn EventTree.orders(self) -> [Size] {
  match self {
    :few(orders) => orders
    :halves(low, high) => low.orders() + high.orders()
  }
}

pub fn EventTree.has_taken(self, timeline: Timeline) -> Bool {
  claim result == not are_free(@orders(), timeline)

  match self {
    :few(orders) => orders.any(order => timeline.is_taken(order))
    :halves(low, high) => low.has_taken(timeline) or high.has_taken(timeline)
  }
}

pub spec fn are_free(orders: [Size], timeline: Timeline) -> Bool {
  every order in orders {
    any event in timeline.free { event.order == order }
  }
}

// The trees that have been made, by their fingerprints. A pool keeps them all alive, so it
// should only last for one pass over the starts.
pub type Pool { trees: Map<u64, Frozen<EventTree>> }

pub fn Pool.new() -> Pool { Pool { trees: Map() } }

// The orders have to be rising.
pub fn Pool.keep(edit self, orders: [Size]) -> Frozen<EventTree> {
  decreases orders.size

  claim result.orders() == orders

  var fingerprint: u64 = 0
  for order in orders { fingerprint = fingerprint +% splitmix.mix(u64(order) + 1) }
  if @trees.get(fingerprint) is some(known) and known.lists(orders) { return known }

  tree = Frozen.of(
    if cut_of(orders) is some(cut) {
      // allow(deep-input): each level settles another bit of an order.
      EventTree.halves(@keep(orders[..cut]), @keep(orders[cut..]))
    } else {
      EventTree.few(copy orders)
    }
  )

  @trees[fingerprint] = tree
  tree
}

fn EventTree.lists(self, orders: [Size]) -> Bool {
  claim if result { @orders() == orders }

  match self {
    :few(own) => own == orders
    :halves(low, high) => {
      cut_of(orders) is some(cut) and low.lists(orders[..cut]) and high.lists(orders[cut..])
    }
  }
}

// Returns where to halve a list, or none if it's short. That's at the roundest number in its range,
// in binary, so lists that differ in one place are still cut alike everywhere else.
fn cut_of(orders: [Size]) -> Size? {
  claim if result is some(cut) { 0 < cut < orders.size }

  if orders.size <= most_in_leaf { return none }
  (first, last) = (orders[0], orders[orders.size - 1])
  shift = (first ^ last).bit_width() - 1
  cut = orders.partition_point(order => (order >> shift) == (first >> shift))
  if 0 < cut < orders.size { cut } else { panic("the orders are rising") }
}
