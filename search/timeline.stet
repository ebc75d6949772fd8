// One key's items, in order of time.

import ./specs/turns { Point, is_no_later }

// `index` is the item's position in the caller's list, and `order` is its position in its timeline.
pub data Event { index: Size, time: Moment, amount: Int, order: Size }

pub spec fn Event.point(self) -> Point { Point { time: @time, amount: @amount, index: @index } }

// The events that no series has taken yet are `free`. The other two lists go by an event's order.
pub type Timeline { pub readonly free: List<Event>, all: Frozen<List<Event>>, is_free: List<Bool> }
  claim @is_free.size == @all.size
  claim every event in @free {
    @all.get(event.order) == event and @is_free.get(event.order) == true
  }
  claim every order, event in @all {
    if @is_free.get(order) == true { event.order == order and @free.has(event) }
  }
  claim every j in 0..@free.size {
    every i in 0..j { @free[i].order <= @free[j].order }
  }
  claim is_by_time(@free)

// Makes a timeline of the items at `indexes`. Those with the same time go by their index.
pub fn Timeline.new(indexes: [Size], times: [Moment], amounts: [Int]) -> Timeline {
  claim every event in result.free {
    indexes.has(event.index)
      and times.get(event.index) == event.time
      and amounts.get(event.index) == event.amount
  }

  claim if has_no_repeats(indexes) {
    every a in result.free {
      every b in result.free {
        if a.index == b.index { a == b }
      }
    }
  }

  claim every index in indexes {
    any event in result.free { event.index == index }
  }

  claim result.is_new()

  sorted = indexes.sorted_by(index => (times[index], index))
  free = List.filled_by(sorted.size, order => Event {
    index: sorted[order],
    time: times[sorted[order]],
    amount: amounts[sorted[order]],
    order,
  })

  Timeline { all: Frozen.of(free), is_free: List.filled(free.size, true), free }
}

// No event has been taken yet.
pub spec fn Timeline.is_new(self) -> Bool {
  every at, event in @free { event.order == at }
}

// Counts the events, including those that have been taken.
pub fn Timeline.size(self) -> Size { @all.size }

// Returns the event at `order`, unless it has been taken.
pub fn Timeline.free_at(self, order: Size) -> Event? {
  claim if result is some(event) { @free.has(event) and event.order == order }
  claim every event in @free {
    if event.order == order { result == event }
  }

  if @is_free[order] { @all[order] } else { none }
}

// The same as `free_at(order) is none`, but it doesn't read the event, which a hot loop would
// notice.
pub fn Timeline.is_taken(self, order: Size) -> Bool {
  claim result == (@free_at(order) is none)

  not @is_free[order]
}

pub fn Timeline.remove(edit self, events: [Event]) {
  claim every event in @free { (old @free).has(event) and not events.has(event) }

  claim every event in old @free {
    @free.has(event) or any taken in events { taken.order == event.order }
  }

  for event in events { @is_free[event.order] = false }
  @free.retain(event => @is_free[event.order])
}

// Removes events without closing the gaps, which would take a pass over `free`. A neighbor fills
// each gap, so `free` then has repeats, though a search for the nearest event isn't affected.
pub fn Timeline.remove_leaving_repeats(edit self, events: [Event]) {
  claim every event in @free { (old @free).has(event) and not events.has(event) }

  for event in events { @overwrite(event) }
}

fn Timeline.overwrite(edit self, removed: Event) {
  claim every event in @free { (old @free).has(event) and event != removed }

  from = @free.partition_point(event => event.order < removed.order)
  to = @free.partition_point(event => event.order <= removed.order)
  if (@free.get(from - 1) else @free.get(to)) is some(neighbor) {
    for at in from..to { @free[at] = neighbor }
  } else {
    @free.clear()
  }

  @is_free[removed.order] = false
}

pub spec fn has_no_repeats(indexes: [Size]) -> Bool {
  every j in 0..indexes.size {
    every i in 0..j { indexes[i] != indexes[j] }
  }
}

pub spec fn is_by_time(events: [Event]) -> Bool {
  every j in 0..events.size {
    every i in 0..j { is_no_later(events[i].point(), events[j].point()) }
  }
}

pub spec fn points_of(events: [Event]) -> [Point] { events.map(event => event.point()) }
