// An importer whose claims name each spec method of the results.

import local/recurring { Cadence, PricedSeries, Rules, Series }

fn by_dates(times: [Moment], cadences: [Cadence], rules: Rules, as_of: Moment) -> List<Series<Int>> {
  claim if succeeds {
    every series in result {
      series.follows(cadences, rules)
        and series.misses_fewest(cadences, rules)
        and series.has_true_outlook(as_of, rules)
    }
  }

  claim if succeeds {
    every series in result {
      series.has_no_room_for([], rules)
        and series.measures_from_expected(rules.tolerance)
        and every at, member in series.members {
          series.has_on_time(at, member.time, rules.tolerance)
        }
    }
  }

  recurring.find(times, _ => 0, time => time, cadences, rules, as_of)
}

fn with_amounts(
  times: [Moment],
  cadences: [Cadence],
  rules: Rules,
  as_of: Moment,
) -> List<PricedSeries<Int>> {
  spec keys = times.map(_ => 0)
  spec amounts = times.map(_ => 500)

  claim if succeeds {
    every priced in result {
      priced.has_true_prices() and every duplicate in priced.duplicates {
        duplicate.is_true_of(priced.series, keys, times, amounts, rules.tolerance)
      }
    }
  }

  recurring.find_with_amounts(times, _ => 0, time => time, _ => 500, cadences, rules, 25, as_of)
}

fn main() {
  times = [0, 7, 14].map(day => Moment.from_seconds(0) + 24h * day)
  cadences = [Cadence.weeks(1), Cadence.months(1)]
  rules = Rules { tolerance: 48h }
  Console.print("{by_dates(times, cadences, rules, times[2]).size}")
  Console.print("{with_amounts(times, cadences, rules, times[2]).size}")
}
