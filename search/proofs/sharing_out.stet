// What holds each time that some chains are taken from the timeline.

part of selection

// The chains are series among `events` that share none, and each misses the fewest turns.
spec fn are_settled(chains: [Chain], events: [Event], cadences: [Cadence], rules: Rules) -> Bool {
  opaque
  are_apart(chains) and every chain in chains {
    chain.is_series(events, cadences, rules) and chain.run().misses_fewest(cadences, rules)
  }
}

// `free` has just those of `events` that no chain holds.
spec fn are_left_over(free: [Event], events: [Event], chains: [Chain]) -> Bool {
  opaque
  (every event in free { events.has(event) and not is_held(event, chains) })
    and every event in events { free.has(event) or is_held(event, chains) }
}

// Each new chain is made of free events, and no earlier chain has any of those.
proof fn stay_settled(
  chains: [Chain],
  taken: [Chain],
  events: [Event],
  before: Timeline,
  after: Timeline,
  cadences: [Cadence],
  rules: Rules,
) {
  require are_settled(chains, events, cadences, rules), are_left_over(before.free, events, chains)
  require are_settled(taken, before.free, cadences, rules),
    are_left_over(after.free, before.free, taken)

  claim are_settled(chains + taken, events, cadences, rules)
  claim are_left_over(after.free, events, chains + taken)
}
