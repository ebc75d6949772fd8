// One list of items, with all that's needed to search it.

import recurring { Percent, PricedSeries, Rules, Series }
import ./beat { Beat }
import ./dates { on }

pub data Charge { paid: Moment, cents: Int = 999, key: Int = 0 }
pub data Item { index: Int, key: Int, time: Moment, amount: Int }

// The defaults are the settings that most examples use.
pub data Jumble {
  items: List<Item> = [],
  beats: List<Beat> = [:weeks(1), :months(1)],
  rules: Rules = Rules { tolerance: 48h },
  as_of: Moment = on(7, 1),
  max_change: Percent = 25,
}

// Numbers the charges.
pub fn items_of(charges: [Charge]) -> List<Item> {
  List.filled_by(charges.size, index => {
    Charge { paid, cents, key } = charges[index]
    Item { index, key, time: paid, amount: cents }
  })
}

// Returns these settings, with an item at each of the `times`. They have one key and one amount.
pub fn Jumble.at(self, times: [Moment]) -> Jumble {
  Jumble { ..self, items: items_of(times.map(paid => Charge { paid })) }
}

pub fn Jumble.find(self) -> List<Series<Int>> {
  cadences = @beats.map(beat => beat.cadence())
  recurring.find(@items, item => item.key, item => item.time, cadences, @rules, @as_of)
}

pub fn Jumble.find_with_amounts(self) -> List<PricedSeries<Int>> {
  recurring.find_with_amounts(
    @items,
    item => item.key,
    item => item.time,
    item => item.amount,
    @beats.map(beat => beat.cadence()),
    @rules,
    @max_change,
    @as_of,
  )
}
