// What holds of a chain as it grows, and once it has grown.

part of chain

// What holds of a chain while it grows, with its hits in the order of `direction`.
spec fn Chain.is_sound_toward(self, direction: Direction, events: [Event], terms: Terms) -> Bool {
  @hits.size > 0
    and @is_on_time(terms.tolerance)
    and @is_among(events)
    and (every at, hit in @hits {
      before = @hits[max(at - 1, 0)]
      @schedule.is_met_by(hit, before, terms.tolerance)
        and is_close(before.event.amount, hit.event.amount, terms.max_change)
        and direction.sign * (hit.turn - before.turn) - 1 <= terms.max_missed_in_a_row
    })
    and every j in 0..@hits.size {
      every i in 0..j {
        if direction == :later {
          @hits[i].event.time < @hits[j].event.time and @hits[i].turn < @hits[j].turn
        } else {
          @hits[i].event.time > @hits[j].event.time and @hits[i].turn > @hits[j].turn
        }
      }
    }
}

// Since the hit at `from`, the chain has passed over none of `points` that it should have taken.
spec fn Chain.skips_nothing(self, from: Int, points: [Point], terms: Terms) -> Bool {
  0 <= from < @hits.size and every at in from + 1..@hits.size {
    @schedule.grows(@hits[at - 1], @hits[at], points, terms)
  }
}

// `times` begins with the turns that were missed before the hit at `end - 1`.
spec fn Chain.misses_up_to(self, end: Int, times: [Moment]) -> Bool {
  every at in 1..min(end, @hits.size) {
    every turn in @hits[at - 1].turn + 1..@hits[at].turn {
      position = turn - @hits[0].turn - at
      0 <= position < times.size
        and times[position]
          == due_after(@hits[at - 1].mark(), turn, @schedule.cadence, @schedule.timing)
    }
  }
}

pub proof fn hits_are_in_order(chain: Chain, terms: Terms) {
  require chain.is_sound(terms)

  claim chain.hits.size > 0 and chain.run().is_in_order()
  claim every j in 0..chain.hits.size {
    every i in 0..j {
      chain.hits[i].event.time < chain.hits[j].event.time
        and chain.hits[i].turn < chain.hits[j].turn
    }
  }
}

// A chain that's made of another's events is no longer, and if it's as long, it has them all.
pub proof fn chain_within(chain: Chain, other: Chain, terms: Terms) {
  require chain.is_sound(terms), other.is_sound(terms), chain.is_among(other.events())

  claim chain.hits.size <= other.hits.size
  claim if chain.hits.size == other.hits.size {
    chain.events() == other.events() and chain.run().points() == other.run().points()
  }

  ours = chain.hits.map(hit => hit.event.time.micros())
  theirs = other.hits.map(hit => hit.event.time.micros())
  rising_subset(ours, theirs)
}
