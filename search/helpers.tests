// Most tests count time in whole days from the start of 1970.

import ./rules { Rules, terms_of }

pub const within_a_day = terms_of(Rules { tolerance: 24h }, max_change: 0)

pub fn day(number: Int) -> Moment { Moment.epoch() + 24h * number }
pub fn day_of(moment: Moment) -> Int { (moment - Moment.epoch()) / 24h }
