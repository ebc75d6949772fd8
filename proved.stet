// Widens the proofs to a caller's own cadence.
//
// A proof about `Cadence.step` only has to hold for the steps that the program stores. The one here
// can give any answer for any start and turn, so no proof can lean on how the built-in steps
// behave.

import ./recurring { Cadence, Percent, PricedSeries, Rules, Series }

fn look_up(start: Moment, turns: Int, answers: Map<(Moment, Int), Moment>) -> Moment? {
  answers.get((start, turns))
}

pub fn find_with_any_steps(
  items: [Int],
  key_of: fn(Int) -> Int,
  time_of: fn(Int) -> Moment,
  steps: [(Text, Map<(Moment, Int), Moment>)],
  rules: Rules,
  as_of: Moment,
) -> List<Series<Int>> {
  cadences = steps.map(((name, answers)) => Cadence { name, step: look_up(_, _, answers) })
  recurring.find(items, key_of, time_of, cadences, rules, as_of)
}

pub fn find_with_amounts_and_any_steps(
  items: [Int],
  key_of: fn(Int) -> Int,
  time_of: fn(Int) -> Moment,
  amount_of: fn(Int) -> Int,
  steps: [(Text, Map<(Moment, Int), Moment>)],
  rules: Rules,
  max_change: Percent,
  as_of: Moment,
) -> List<PricedSeries<Int>> {
  cadences = steps.map(((name, answers)) => Cadence { name, step: look_up(_, _, answers) })
  recurring.find_with_amounts(items, key_of, time_of, amount_of, cadences, rules, max_change, as_of)
}

// The demo has Text keys, but only for the search with amounts.
pub fn find_with_text_keys(
  items: [(Text, Moment)],
  cadences: [Cadence],
  rules: Rules,
  as_of: Moment,
) -> List<Series<Text>> {
  recurring.find(items, item => item.0, item => item.1, cadences, rules, as_of)
}
