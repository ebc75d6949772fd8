// Lists the regular payments in half a year of a bank statement.

import csv
import recurring { Cadence, Rules, Series }
import time

const statement: [u8] = embed "statement.csv"

type Amount = Decimal(2)

data Payment { date: time.Date, payee: Text, amount: Amount }
Payment is csv.Csv

fn print_series(series: Series<Text>, payments: [Payment]) {
  first = payments[series.members[0].index]
  drift = if series.timing is :drifting { ", drifting" } else { "" }
  Console.print("{series.key}: {series.cadence.name}{drift}")
  Console.print("  {series.members.size} payments, from {first.amount} on {first.date}")
  for missed in series.missed { Console.print("  missed {time.date(missed)}") }

  if series.has_ended {
    Console.print("  seems to have ended")
  } else if series.next_expected is some(next) {
    Console.print("  next expected {time.date(next)}")
  }
}

fn main() {
  payments = csv.decode<Payment>(statement.utf8_lossy(), ',')
  today = time.Date { year: 2026, month: 7, day: 1 }

  found = recurring.find(
    payments,
    payment => payment.payee,
    payment => payment.date.start_of_day(),
    [Cadence.weeks(1), Cadence.weeks(2), Cadence.months(1)],
    Rules { tolerance: 48h, min_members: 4 },
    as_of: today.start_of_day(),
  )

  for series in found { print_series(series, payments) }
  in_series = found.sum(series => series.members.size)
  Console.print("{payments.size - in_series} of the {payments.size} payments are in no series.")
}
