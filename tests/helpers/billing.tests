// Random billing histories, which have calendar months, month ends and times of day.

import random
import recurring { Rules }
import time
import ./beat { Beat }
import ./jumble { Jumble }

const beats: List<Beat> = [:days(7), :days(14), :days(28), :months(1), :months(3)]

// These lead into leap years, centuries that aren't, and the start of the clock's count.
const years = [1899, 1969, 1999, 2023, 2026, 2099]

// Half a week is 84 hours, and the last of these is more than half a month.
const tolerances = [0s, 1h, 12h, 24h, 36h, 48h, 72h, 84h, 400h]

// How a subscription's charges stray from their schedule.
type Habit = exact | some_hours | some_days | weekdays_only | near_the_limit | slipping

fn pick<T: Copy>(choices: [T], edit rng: random.Rng) -> T { choices[rng.below(choices.size)] }

fn time_of_day(edit rng: random.Rng) -> Duration {
  pick([0s, 9h, 24h - 1us, 1s * rng.below(86_400)], edit rng)
}

fn Habit.delay(self, due: Moment, tolerance: Duration, edit rng: random.Rng) -> Duration {
  match self {
    :exact => 0s
    :some_hours => 1m * (rng.below(721) - 360)
    :some_days => 24h * pick([-1, 0, 0, 0, 1, 2], edit rng)
    :weekdays_only => 24h * [0, 0, 0, 0, 0, 2, 1][time.date(due).weekday() - 1]
    :near_the_limit => (tolerance + 1us * (rng.below(3) - 1)) * pick([-1, 0, 0, 1], edit rng)
    :slipping => 1h * rng.below(40)
  }
}

// Returns the charges of a subscription that begins at `start`. About one in ten is missing.
fn charges(
  beat: Beat,
  start: Moment,
  turns: Int,
  tolerance: Duration,
  edit rng: random.Rng,
) -> List<Moment> {
  habit: Habit = if rng.below(2) == 0 { :exact } else { pick(Habit.all, edit rng) }
  var times = List<Moment>(), due = start
  for turn in 1..=turns {
    charged = due + habit.delay(due, tolerance, edit rng)
    if rng.below(10) > 0 { times.push(charged) }
    due = if habit == :slipping { beat.due(charged, 1) } else { beat.due(start, turn) }
  }

  times
}

// Subscriptions under one key, with some stray charges. Most are monthly and about a week or two
// apart, so that they can pass for one more frequent series.
pub fn billing_history(seed: u64, subscriptions: Int, months: Int) -> Jumble {
  var rng = random.new(seed), times = List<Moment>()
  tolerance = pick(tolerances, edit rng)
  (year, month) = (pick(years, edit rng), pick([1, 7, 10, 12], edit rng))
  first = time.Date { year, month, day: 1 }.start_of_day()
  usual_time = time_of_day(edit rng)

  var day = pick([27, 28, 29, 30, rng.below(31)], edit rng)
  for _ in 0..subscriptions {
    start = first + 24h * day + if rng.below(3) > 0 { usual_time } else { time_of_day(edit rng) }
    beat: Beat = if rng.below(4) > 0 { :months(1) } else { pick(beats, edit rng) }
    times += charges(beat, start, months - rng.below(3), tolerance, edit rng)
    day = (day + pick([0, 1, 7, 8, 14, 15, 16], edit rng)) % 31
  }

  for _ in 0..rng.below(4) { times.push(first + 1h * rng.below(730 * months)) }
  rng.shuffle(edit times)

  var candidates = beats.filter(_ => rng.below(6) > 0)
  rng.shuffle(edit candidates)

  // Some series have ended by then, often just as a turn goes out of tolerance.
  as_of = Beat.months(1).due(times.max() else first, rng.below(4)) + tolerance + 1us * rng.below(2)
  Jumble {
    beats: candidates,
    rules: Rules {
      tolerance,
      min_members: 2 + rng.below(3),
      max_missed_in_a_row: rng.below(4),
      allows_drift: rng.below(4) > 0,
    },
    as_of,
  }.at(times)
}
