import random
import ../tests/helpers/dates { day }
import ./helpers { timeline_at, timeline_of, within_a_day }

// Crowds events around the ends of a few months, at one of three times of day.
fn month_ends(edit rng: random.Rng) -> Timeline {
  times = List.filled_by(rng.below(16), _ => {
    day(27 + 30 * rng.below(5) + rng.below(5)) + [0s, 1us, 12h][rng.below(3)]
  })

  timeline_at(times)
}

// A bound that's too high only changes a result in a rare, close call, so it's tested by itself.
test "the bound on an event's distance holds, whichever events are taken" (seed: u64) {
  var rng = random.new(seed), timeline = month_ends(edit rng)
  cadence = each(Cadence.months(1), Cadence.weeks(4), Cadence.days(3))
  terms = Terms { ..within_a_day, tolerance: 12h * rng.below(7), min_members: 2 + rng.below(2) }
  starts = EqualAmountStarts.new(timeline, cadence, terms)

  while not timeline.free.is_empty() {
    for start in timeline.free {
      chain = Chain.fixed(timeline.free, start, cadence, terms) else continue
      if chain.hits.size < terms.min_members { continue }
      for hit in chain.hits {
        expect starts.least_distance(hit.event.time, terms) is some(least)
          and least <= hit.distance()
      }
    }

    timeline.remove([timeline.free[rng.below(timeline.free.size)]])
  }
}

test "the bound is half the way to the nearest held event, unless that's out of tolerance" {
  terms = within_a_day
  starts = EqualAmountStarts.new(timeline_of([0, 7, 14]), Cadence.weeks(1), terms)
  expect [6, 7, 8, 9].map(number => starts.least_distance(day(number), terms))
    == [some(12h), some(0s), some(12h), some(24h)]
  expect starts.least_distance(day(9) + 2us, terms) is none
}
