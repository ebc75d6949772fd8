// Each of these gives one line for each series, for an example to compare.

import recurring { PricedSeries, Series }
import time

pub fn describe_members(found: [PricedSeries<Int>]) -> List<Text> {
  found.map(priced => {
    series = priced.series
    "{timing_of(series)} {series.cadence.name} {series.members.map(member => member.index)}"
  })
}

pub fn describe_schedules(found: [Series<Int>]) -> List<Text> {
  found.map(series => {
    missed = series.missed.map(turn => time.date(turn))
    next = time.date(series.next_expected else panic("the calendar goes on"))
    future: Text = if series.has_ended { "ended" } else { "next {next}" }
    "{series.members.size} {timing_of(series)} {series.cadence.name}, missed {missed}, {future}"
  })
}

pub fn describe_prices(found: [PricedSeries<Int>]) -> List<Text> {
  found.map(priced => {
    price = if priced.has_set_price { "set price" } else { "no set price" }
    "{priced.series.cadence.name} {priced.amounts}, {priced.price_changes.size} changed, {price}"
  })
}

fn timing_of(series: Series<Int>) -> Text {
  if series.timing is :drifting { "drifting" } else { "fixed" }
}
