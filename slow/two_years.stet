// Does what test/long_series.stet does, for a list that takes too long for the gate.

import ../test/long_series { half_a_year, measure, punctual }

fn main() {
  measure("two years", punctual(4 * half_a_year), meters: 1, max_megabytes: 200)
}
