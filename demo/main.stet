// Lists the regular payments in half a year of a bank statement, their price changes and any that
// were charged twice, or may have been.

import csv
import recurring { Cadence, PricedSeries, Rules }
import time

const statement: [u8] = embed "statement.csv"

type Amount = Decimal(2)

data Payment { date: time.Date, payee: Text, amount: Amount }
Payment is csv.Csv

fn print_series(priced: PricedSeries<Text>, payments: [Payment]) {
  series = priced.series
  first = payments[series.members[0].index]
  drift = if series.timing is :drifting { ", drifting" } else { "" }
  price = if priced.has_set_price { "" } else { ", no set price" }
  Console.print("{series.key}: {series.cadence.name}{drift}{price}")
  Console.print("  {series.members.size} payments, from {first.amount} on {first.date}")
  for missed in series.missed { Console.print("  missed {time.date(missed)}") }
  for change in priced.price_changes {
    (before, after) = (Amount.units(change.old_amount), Amount.units(change.new_amount))
    Console.print("  changed from {before} to {after} on {time.date(change.time)}")
  }

  for duplicate in priced.duplicates {
    (again, original) = (payments[duplicate.index], payments[duplicate.member_index])
    Console.print("  charged {again.amount} on {again.date}, as well as on {original.date}")
  }

  for duplicate in priced.possible_duplicates {
    (again, original) = (payments[duplicate.index], payments[duplicate.member_index])
    Console.print(
      "  possible duplicate: {again.amount} on {again.date}, as well as on {original.date}"
    )
  }

  if series.has_ended {
    Console.print("  seems to have ended")
  } else if series.next_expected is some(next) and priced.next_amount is some(cents) {
    Console.print("  next expected {Amount.units(cents)} on {time.date(next)}")
  }
}

fn main() {
  payments = csv.decode<Payment>(statement.utf8_lossy(), ',')
  today = time.Date { year: 2026, month: 7, day: 1 }

  found = recurring.find_with_amounts(
    payments,
    payment => payment.payee,
    payment => payment.date.start_of_day(),
    payment => payment.amount.units,
    [Cadence.weeks(1), Cadence.weeks(2), Cadence.months(1)],
    Rules { tolerance: 48h, min_members: 4 },
    max_change_percent: 25,
    as_of: today.start_of_day(),
  )

  for priced in found { print_series(priced, payments) }

  // A possible duplicate is already counted, as a member of its own series.
  in_series = found.sum(priced => priced.series.members.size + priced.duplicates.size)
  Console.print("{payments.size - in_series} of the {payments.size} payments are in no series.")
}
