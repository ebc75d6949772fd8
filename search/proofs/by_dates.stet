// Why the rules for series give what a series' methods say of its dates.

import ../rules { Query, Rules, terms_of }
import ../series { Series }
import ../specs/series_rules { Given, keep_series_rules, run_of }

pub proof fn zeros_leave_dates<K: Key + Copy>(
  found: [Series<K>],
  given: Given<K>,
  query: Query,
  rules: Rules,
) {
  require keep_series_rules(found, given, query), query.terms == terms_of(rules, 0)
  require every amount in given.amounts { amount == 0 }

  claim every series in found {
    series.follows(query.cadences, rules)
      and series.misses_fewest(query.cadences, rules)
      and series.has_true_outlook(query.as_of, rules)
  }

  prove every series in found { identical(run_of(series, given.amounts), run_of(series, [])) }
}
