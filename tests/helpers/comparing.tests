// Runs the package and the model on one jumble, and fails the test if they differ.

import recurring { Rules, Series }
import ../model { Report }
import ./beat { Beat }
import ./dates { day }
import ./jumble { Jumble }

pub fn expect_agreement(case: Jumble) {
  expect case.find().map(series => report_of(series)) == model.reports(case)
}

pub fn expect_agreement_with_amounts(case: Jumble) {
  found = case.find_with_amounts()
  chains = model.chains_found(case)
  expect found.map(one => report_of(one.series)) == chains.map(chain => model.report(case, chain))

  duplicates = model.duplicates_of(case, chains)
  possible = model.possible_duplicates_of(case, chains)
  for at, one in found {
    expect one == model.with_prices(case, one.series, duplicates[at], possible[at])
  }
}

// Describes each series by its cadence and its days. These examples are of things that random lists
// seldom have, so they're compared with the model too.
pub fn series_in_days(
  days: [Int],
  gaps: [Int],
  tolerance_days: Int,
  min_members: Int,
) -> List<Text> {
  beats = gaps.map(gap => Beat.days(gap))
  rules = Rules { tolerance: 24h * tolerance_days, min_members }
  case = Jumble { beats, rules, as_of: day(0) }.at(days.map(number => day(number)))
  expect_agreement(case)
  case.find().map(series => "{series.cadence.name} {series.members.map(one => days[one.index])}")
}

fn report_of(series: Series<Int>) -> Report {
  Report {
    key: series.key,
    cadence: series.cadence.name,
    anchor: if series.timing is :fixed(start) { start } else { none },
    members: series.members.map(member => (member.index, member.turn, member.expected)),
    missed: series.missed,
    next: series.next_expected,
    has_ended: series.has_ended,
  }
}
