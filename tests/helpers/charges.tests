// Short ways to write examples that have amounts.

import recurring { Duplicate, PricedSeries }
import time
import ./dates { on }
import ./jumble { Charge, Jumble, items_of }

pub fn charge(month: time.Month, day: time.Day, cents: Int) -> Charge {
  Charge { paid: on(month, day), cents }
}

// One charge a month, from January on.
pub fn monthly(day: time.Day, amounts: [Int]) -> List<Charge> {
  List.filled_by(amounts.size, at => charge(at + 1, day, amounts[at]))
}

pub fn the_six() -> List<Charge> { monthly(5, List.filled(6, 999)) }

pub fn duplicate(index: Size, month: time.Month, day: time.Day, repeats: Size) -> Duplicate {
  Duplicate { index, time: on(month, day), member_index: repeats }
}

// Runs the search with amounts, under the usual settings unless others are given.
pub fn priced_series_in(
  charges: [Charge],
  settings: Jumble = Jumble {},
) -> List<PricedSeries<Int>> {
  Jumble { ..settings, items: items_of(charges) }.find_with_amounts()
}
