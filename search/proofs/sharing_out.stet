// What holds each time that some chains are taken from the timeline.

part of selection

// The chains are series among `events` that share none, and each misses the fewest turns.
spec fn are_settled(chains: [Chain], events: [Event], cadences: [Cadence], terms: Terms) -> Bool {
  opaque
  are_apart(chains) and every chain in chains {
    chain.is_series(events, cadences, terms) and chain.run().misses_fewest(cadences, terms)
  }
}

// `free` has just those of `events` that no chain holds.
spec fn are_left_over(free: [Event], events: [Event], chains: [Chain]) -> Bool {
  opaque
  (every event in free { events.has(event) and not is_held(event, chains) })
    and every event in events { free.has(event) or is_held(event, chains) }
}

// Each new chain is made of free events, and no earlier chain has any of those.
proof fn stay_settled(
  chains: [Chain],
  taken: [Chain],
  events: [Event],
  before: Timeline,
  after: Timeline,
  cadences: [Cadence],
  terms: Terms,
) {
  require are_settled(chains, events, cadences, terms), are_left_over(before.free, events, chains)
  require are_settled(taken, before.free, cadences, terms),
    are_left_over(after.free, before.free, taken)

  claim are_settled(chains + taken, events, cadences, terms)
  claim are_left_over(after.free, events, chains + taken)
}

// A chain gains an event that no chain held.
proof fn join_is_settled(
  join: Join,
  chains: [Chain],
  events: [Event],
  before: Timeline,
  after: Timeline,
  cadences: [Cadence],
  terms: Terms,
) {
  require are_settled(chains, events, cadences, terms), are_left_over(before.free, events, chains)
  require join.is_sound(chains, before.free, cadences, terms)
  require every event in after.free { before.free.has(event) and event != join.event }
  require every event in before.free { after.free.has(event) or event == join.event }

  spec joined = chains[..join.position] + [join.chain] + chains[join.position + 1..]
  claim are_settled(joined, events, cadences, terms)
  claim are_left_over(after.free, events, joined)

  earlier = chains[join.position]
  prove every hit in join.chain.hits {
    hit.event == join.event or any own in earlier.hits { own.event == hit.event }
  }
}

// Nothing that's settled depends on the chains' order.
proof fn order_is_free(
  chains: [Chain],
  sorted: [Chain],
  events: [Event],
  free: [Event],
  cadences: [Cadence],
  terms: Terms,
) {
  require are_settled(chains, events, cadences, terms), are_left_over(free, events, chains)
  require is_permutation(sorted, chains)

  claim are_settled(sorted, events, cadences, terms) and are_left_over(free, events, sorted)
}

// What holds of the free events holds of those that are left over, since they're the same.
proof fn nothing_is_left(
  chains: [Chain],
  events: [Event],
  free: [Event],
  cadences: [Cadence],
  terms: Terms,
) {
  require are_left_over(free, events, chains), has_no_series(points_of(free), cadences, terms)
  require every chain in chains { chain.run().has_no_room_for(points_of(free), terms) }

  spec left = points_of(left_over(events, chains))
  claim has_no_series(left, cadences, terms)
  claim every chain in chains { chain.run().has_no_room_for(left, terms) }

  same_points_have_no_series(points_of(free), left, cadences, terms)
}
