// Why either kind of starts is still current once events are taken.

part of fixed_starts

pub proof fn starts_stay_current(
  starts: FixedStarts,
  before: Timeline,
  after: Timeline,
  cadence: Cadence,
  terms: Terms,
) {
  require starts.is_current(before, cadence, terms),
    every event in after.free { before.free.has(event) }

  claim starts.is_current(after, cadence, terms)

  match starts {
    :equal_amounts(queue) => queue_stays_current(queue, before, after, cadence, terms)
    :mixed_amounts(chains) => chains_stay_current(chains, before, after, cadence, terms)
  }
}
