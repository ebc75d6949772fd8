// The terms that an importer's own claims can name. Only a result's methods are visible outside the
// package, so these restate the rules as methods. Removing one stops any program that names it.

part of series

import ../rules { Query, Rules, Tolerance, terms_of }
import ./duplicate_rules { is_on_turn_of }
import ./price_rules { follows_from_amounts }
import ./series_rules { has_true_outlook, is_on_time, run_of }
import ./turns { Point }

// `run_of(self, [])`, below, is the series by its dates alone, as if every amount were 0.

// The series has one of the cadences and enough members, whose dates fit it and are on time. It
// only drifts if that's allowed.
pub spec fn Series.follows(self, cadences: [Cadence], rules: Rules) -> Bool {
  opaque
  run = run_of(self, [])
  run.has_cadence_in(cadences)
    and (rules.allows_drift or @timing is :fixed(_))
    and @members.size >= rules.min_members
    and run.fits(terms_of(rules, 0))
    and is_on_time(self, rules.tolerance)
}

// None of `cadences` explains the members' dates with fewer missed turns.
pub spec fn Series.misses_fewest(self, cadences: [Cadence], rules: Rules) -> Bool {
  run_of(self, []).misses_fewest(cadences, terms_of(rules, 0))
}

// What the series says of its missed turns, its next turn and its end follows from its members.
pub spec fn Series.has_true_outlook(self, as_of: Moment, rules: Rules) -> Bool {
  has_true_outlook(self, [], Query { cadences: [], terms: terms_of(rules, 0), as_of })
}

// None of `times` falls on a turn that the series could have had too.
pub spec fn Series.has_no_room_for(self, times: [Moment], rules: Rules) -> Bool {
  points = times.map(time => Point { time, amount: 0, index: 0 })
  run_of(self, []).has_no_room_for(points, terms_of(rules, 0))
}

// An item at `time` is on time for the turn of the member at `at`, by the test that members pass.
pub spec fn Series.has_on_time(self, at: Int, time: Moment, tolerance: Tolerance) -> Bool {
  is_on_turn_of(time, self, at, tolerance)
}

// Whatever is on time for a member's turn is within tolerance of that member's expected time.
pub spec fn Series.measures_from_expected(self, tolerance: Tolerance) -> Bool {
  every at, member in @members {
    every time: Moment {
      if @has_on_time(at, time, tolerance) { -tolerance <= time - member.expected <= tolerance }
    }
  }
}

// It has an amount for each member, and all that it says of prices follows from those.
pub spec fn PricedSeries.has_true_prices(self) -> Bool {
  @amounts.size == @series.members.size and follows_from_amounts(self)
}

// The duplicate has its series' key and its member's amount, and is on time for that member's turn.
// The three lists go by the items' indexes.
pub spec fn Duplicate.is_true_of<K: Key + Copy>(
  self,
  series: Series<K>,
  keys: [K],
  times: [Moment],
  amounts: [Int],
  tolerance: Tolerance,
) -> Bool {
  keys.get(@index) == series.key
    and times.get(@index) == @time
    and any at, member in series.members {
      member.index == @member_index
        and amounts.get(member.index) == amounts.get(@index)
        and series.has_on_time(at, @time, tolerance)
    }
}
