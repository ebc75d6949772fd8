// Times both searches on large lists, and fails if they don't find what was planted in them.

import random
import recurring { Cadence, Rules }

type Search = by_dates | with_amounts

data Item { key: Int, time: Moment, cents: Int = 0 }
data TooFewSeries { found: Int, planted: Int }

const new_year = Moment.from_seconds(1_767_225_600)
const seconds_per_year = 365 * 24 * 3600

// Each key has a weekly series, a monthly one and 36 stray items.
fn many_keys(keys: Int) -> List<Item> {
  var rng = random.new(1), items = List<Item>()
  for key in 0..keys {
    for week in 0..52 {
      items.push(Item { key, time: new_year + 168h * week + 1h * rng.below(12) })
    }

    for month in 0..12 {
      time = monthly(new_year + 96h, month)
      items.push(Item { key, time })
    }

    for _ in 0..36 {
      items.push(Item { key, time: new_year + 1s * rng.below(seconds_per_year) })
    }
  }

  items
}

// So many random items in a year that nearly every start grows a full chain.
fn one_crowded_key(size: Size) -> List<Item> {
  var rng = random.new(2)
  List.filled_by(size, _ => Item { key: 0, time: new_year + 1s * rng.below(seconds_per_year) })
}

fn identical_series(count: Size) -> List<Item> {
  List.filled_by(count * 52, at => Item { key: 0, time: new_year + 168h * (at % 52) })
}

// Monthly series under one key, on random days, with some fifths of the items a day late.
fn many_subscriptions(count: Size, late_fifths: Int) -> List<Item> {
  var rng = random.new(3), items = List<Item>()
  for _ in 0..count {
    start = new_year + 24h * rng.below(28)
    for month in 0..12 {
      due = monthly(start, month)
      items.push(Item { key: 0, time: due + 24h * Int(rng.below(5) < late_fifths) })
    }
  }

  items
}

fn one_long_series(days: Size) -> List<Item> {
  List.filled_by(days, day => Item { key: 0, time: new_year + 24h * day })
}

// Random purchases, and ten monthly subscriptions whose prices rise in July.
fn among_purchases(size: Size) -> List<Item> {
  var rng = random.new(4)
  purchases =
    one_crowded_key(size - 120).map(item => Item { ..item, cents: 500 + rng.below(10_000) })
  purchases + List.filled_by(120, at => {
    (plan, month) = (at / 12, at % 12)
    Item {
      key: 0,
      time: monthly(new_year + 48h * plan, month),
      cents: 20_000 + 5000 * plan + 99 * (month / 6),
    }
  })
}

// Three days of billing, where each item's nearest amount a month later is the same one.
fn billing_runs(size: Size) -> List<Item> {
  var rng = random.new(5)
  List.filled_by(size, at => Item {
    key: 0,
    time: monthly(new_year, at % 3) + 24h * rng.below(2),
    cents: 100_000 + 4000 * (at % 3) + at / 3,
  })
}

// Monthly subscriptions on one day, and a fault that charged the first of them many times in June.
fn charged_again(subscriptions: Size, repeats: Size) -> List<Item> {
  List.filled_by(subscriptions * 12, at => Item {
    key: 0,
    time: monthly(new_year, at % 12),
    cents: 999 + at / 12,
  }) + List.filled(repeats, Item { key: 0, time: monthly(new_year, 5), cents: 999 })
}

fn monthly(start: Moment, month: Int) -> Moment {
  Cadence.months(1).step(start, month) else panic("2026 is in the calendar")
}

// Times one search, and fails if it finds fewer series than were `planted`. With amounts, only
// those with a set price count.
fn measure(
  title: Str,
  search: Search,
  items: [Item],
  planted: Int,
  tolerance: Duration = 24h,
  tries_daily: Bool = true,
) {
  var cadences: List<Cadence> = [Cadence.weeks(1), Cadence.weeks(2), Cadence.months(1)]
  if tries_daily { cadences.insert(0, Cadence.days(1)) }

  began = Clock.monotonic()
  (found, counted) = search.count(items, cadences, Rules { tolerance })
  elapsed = Clock.monotonic() - began
  Console.print("{title}: {items.size} items, {found} series, {elapsed.ms()} ms")
  if counted < planted { fail TooFewSeries { found: counted, planted } }
}

// Returns how many series it finds, and how many of them count.
fn Search.count(self, items: [Item], cadences: [Cadence], rules: Rules) -> (Int, Int) {
  as_of = new_year + 1s * seconds_per_year
  match self {
    :by_dates => {
      found = recurring.find(items, item => item.key, item => item.time, cadences, rules, as_of)
      (found.size, found.size)
    }
    :with_amounts => {
      found = recurring.find_with_amounts(
        items,
        item => item.key,
        item => item.time,
        item => item.cents,
        cadences,
        rules,
        max_change_percent: 25,
        as_of,
      )

      (found.size, found.count(priced => priced.has_set_price))
    }
  }
}

fn main() {
  measure("many keys", :by_dates, many_keys(1000), 2000)
  measure("one crowded key", :by_dates, one_crowded_key(20_000), 1)
  measure("identical series", :by_dates, identical_series(200), 200)
  measure("one long series", :by_dates, one_long_series(3650), 1)
  measure(
    "punctual subscriptions",
    :by_dates,
    many_subscriptions(400, late_fifths: 0),
    400,
    tries_daily: false,
  )

  // The rule for giving way leaves most of these in daily or weekly series, as README.md explains.
  measure("many subscriptions", :by_dates, many_subscriptions(400, late_fifths: 1), 1)

  // These line up by chance in thousands of short series, and each is asked to give way.
  measure("many short series", :by_dates, one_crowded_key(20_000), 1000, tolerance: 150s)

  measure("many keys with amounts", :with_amounts, many_keys(1000), 2000)
  measure("among purchases", :with_amounts, among_purchases(2000), 10)
  measure("short series among purchases", :with_amounts, among_purchases(2000), 10, tolerance: 1h)
  measure("billing runs", :with_amounts, billing_runs(2000), 0)
  measure("charged again", :with_amounts, charged_again(100, repeats: 5000), 100)
}
