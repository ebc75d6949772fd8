// Grows a chain of events from one possible start.

import ./cadence { Cadence }
import ./rules { Rules }
import ./slot { Slot }
import ./support { Support }
import ./timeline { Event }

// An event that met a turn. Turns are counted from the chain's start, which is turn 0.
pub data Hit { event: Event, turn: Int, expected: Moment }

// The hits are in order of time.
pub data Chain { cadence: Cadence, start: Event, hits: List<Hit> }

table Direction | sign: Int {
  earlier       | -1
  later         | 1
}

// Grows the chain that keeps to the schedule through `start`. It grows both ways, since the first
// item of a series may be off schedule itself, or fall on a 28 February that stands for the 31st.
// Returns none if `start` isn't on the cadence at all, as a Tuesday isn't on "first Mondays".
pub fn Chain.grow(events: [Event], start: Event, cadence: Cadence, rules: Rules) -> Chain? {
  slot = try Slot.at_turn(cadence, start.time, 0, rules.tolerance)
  if not slot.has(start.time) { return none }

  var chain = Chain {
    cadence,
    start,
    hits: [Hit { event: start, turn: 0, expected: slot.expected }],
  }

  chain.extend(events, :earlier, rules)
  chain.hits.reverse()
  chain.extend(events, :later, rules)
  chain
}

pub fn Chain.support(self) -> Support {
  var support = Support.of_one(@hits[0].distance())
  for at in 1..@hits.size {
    support = support.with_member(@hits[at].turn - @hits[at - 1].turn - 1, @hits[at].distance())
  }

  support
}

// Returns when each turn was expected that was missed between two hits.
pub fn Chain.missed_times(self) -> List<Moment> {
  var times = List<Moment>()
  for at in 1..@hits.size {
    for turn in @hits[at - 1].turn + 1..@hits[at].turn {
      times.push(@cadence.step(@start.time, turn) else panic("the chain grew past this turn"))
    }
  }

  times
}

// Returns the time of the turn after the last hit, or none if the cadence has no such turn.
pub fn Chain.next_expected(self) -> Moment? { @cadence.step(@start.time, @last_hit().turn + 1) }

// Whether it's too late for any item at `as_of` or after it to continue the chain.
pub fn Chain.has_ended(self, as_of: Moment, rules: Rules) -> Bool {
  for steps in 1..=rules.max_missed_in_a_row + 1 {
    slot = Slot.at_turn(@cadence, @start.time, @last_hit().turn + steps, rules.tolerance)
      else return true
    if slot.latest >= as_of { return false }
  }

  true
}

fn Chain.last_hit(self) -> Hit { @hits[@hits.size - 1] }

pub fn Hit.distance(self) -> Duration { (@event.time - @expected).abs() }

// Adds hits beyond the last one, for as long as there are any.
fn Chain.extend(edit self, events: [Event], direction: Direction, rules: Rules) {
  var last = @last_hit()
  while next_hit(events, @start.time, last, direction, @cadence, rules) is some(hit) {
    @hits.push(hit)
    last = hit
  }
}

// Returns the hit at the first turn beyond `last` that has one, unless too many are missed first.
fn next_hit(
  events: [Event],
  start: Moment,
  last: Hit,
  direction: Direction,
  cadence: Cadence,
  rules: Rules,
) -> Hit? {
  first_time = (try events.first()).time
  last_time = (try events.last()).time

  for steps in 1..=rules.max_missed_in_a_row + 1 {
    turn = last.turn + direction.sign * steps
    slot = try Slot.at_turn(cadence, start, turn, rules.tolerance)
    if slot.latest < first_time or slot.earliest > last_time { return none }
    if slot.nearest(events) is some(event) { return Hit { event, turn, expected: slot.expected } }
  }

  none
}
