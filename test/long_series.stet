// Fails if the search with amounts takes too much memory for a long series of hourly readings.

import random
import recurring { Cadence, Rules }
import unix { Process }

pub data Reading { time: Moment, amount: Int }
pub data WrongSeries { title: Text, found: Int }
pub data TooMuchMemory { title: Text, megabytes: Int }

const new_year = Moment.from_seconds(1_767_225_600)
pub const half_a_year = 4380

pub fn punctual(hours: Size) -> List<Reading> {
  List.filled_by(hours, hour => Reading { time: new_year + 1h * hour, amount: 1000 + hour % 100 })
}

// Readings with random amounts, each up to `minutes` early or late. Chains from different starts
// then differ, in which readings are on time for them and in which meter they follow.
fn ragged(hours: Size, meters: Size, minutes: Size) -> List<Reading> {
  var rng = random.new(1)
  List.filled_by(hours * meters, at => Reading {
    time: new_year + 1h * (at / meters) + 1s * (rng.below(120 * minutes + 1) - 60 * minutes),
    amount: 1000 + rng.below(100),
  })
}

// Each of the `meters` should come out as an hourly series with no set price. The peak is that of
// the whole process, so the lists have to come in order of their limits.
pub fn measure(title: Str, readings: [Reading], meters: Int, max_megabytes: Int) {
  began = Clock.monotonic()
  found = recurring.find_with_amounts(
    readings,
    _ => 0,
    reading => reading.time,
    reading => reading.amount,
    [Cadence.fixed_gap("hourly", 1h), Cadence.days(1), Cadence.weeks(1)],
    Rules { tolerance: 5m },
    max_change_percent: 25,
    as_of: new_year,
  )

  elapsed = Clock.monotonic() - began
  :ok(_, _, peak) = Process.resource_usage() else panic("the peak memory can't be read")
  megabytes = peak / 1_000_000
  Console.print("{title}: {readings.size} items, {megabytes} MB, {elapsed.ms()} ms")

  is_right = found.size == meters and found.all(priced => {
    priced.series.cadence.name == "hourly"
      and priced.series.members.size == readings.size / meters
      and not priced.has_set_price
  })

  if not is_right { fail WrongSeries { title, found: found.size } }
  if megabytes >= max_megabytes { fail TooMuchMemory { title, megabytes } }
}

fn main() {
  measure("half a year", punctual(half_a_year), meters: 1, max_megabytes: 50)
  measure("ragged readings", ragged(half_a_year, 1, minutes: 3), meters: 1, max_megabytes: 50)
  measure("two meters", ragged(half_a_year / 2, 2, minutes: 0), meters: 2, max_megabytes: 50)
  measure("two ragged meters", ragged(half_a_year / 2, 2, minutes: 3), meters: 2, max_megabytes: 50)
  measure("one year", punctual(2 * half_a_year), meters: 1, max_megabytes: 100)
}
