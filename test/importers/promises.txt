// An importer whose claims rest on each claim of the two searches, for any list of payments. It
// isn't a .stet file because it's only built in another project.

import local/recurring { Cadence, PricedSeries, Rules, Series }

data Payment { payee: Text, paid: Moment, cents: Int }

spec fn has_only_payments(series: Series<Text>, payments: [Payment]) -> Bool {
  every member in series.members {
    member.index < payments.size
      and payments[member.index].payee == series.key
      and payments[member.index].paid == member.time
  }
}

fn by_dates(payments: [Payment], as_of: Moment) -> List<Series<Text>> {
  claim succeeds
  claim if succeeds {
    every series in result { has_only_payments(series, payments) and series.members.size >= 3 }
  }

  recurring.find(
    payments,
    payment => payment.payee,
    payment => payment.paid,
    [Cadence.weeks(1), Cadence.months(1)],
    Rules { tolerance: 48h },
    as_of,
  )
}

fn with_amounts(payments: [Payment], as_of: Moment) -> List<PricedSeries<Text>> {
  claim succeeds
  claim if succeeds {
    every priced in result { has_only_payments(priced.series, payments) }
  }

  claim if succeeds {
    every priced in result {
      every at, member in priced.series.members {
        member.index < payments.size and priced.amounts.get(at) == payments[member.index].cents
      }
    }
  }

  claim if succeeds {
    every priced in result {
      every duplicate in priced.duplicates {
        duplicate.index < payments.size and payments[duplicate.index].payee == priced.series.key
      }
    }
  }

  claim if succeeds {
    every priced in result { priced.has_set_price or priced.possible_duplicates.is_empty() }
  }

  recurring.find_with_amounts(
    payments,
    payment => payment.payee,
    payment => payment.paid,
    payment => payment.cents,
    [Cadence.weeks(1), Cadence.months(1)],
    Rules { tolerance: 48h },
    max_change_percent: 25,
    as_of,
  )
}

fn main() {
  start = Moment.from_seconds(0)
  payments = [0, 7, 8, 14].map(day => Payment { payee: "Gym", paid: start + 24h * day, cents: 500 })
  as_of = start + 24h * 15

  for series in by_dates(payments, as_of) { Console.print("{series.members.size} members") }
  for priced in with_amounts(payments, as_of) {
    Console.print("{priced.amounts}, repeated by {priced.duplicates.map(one => one.index)}")
  }
}
