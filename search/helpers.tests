// Most tests count time in whole days from the start of 1970.

pub fn day(number: Int) -> Moment { Moment.epoch() + 24h * number }
pub fn day_of(moment: Moment) -> Int { (moment - Moment.epoch()) / 24h }
