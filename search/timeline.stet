// One key's items, in order of time.

// `index` is the item's position in the caller's list, and `order` is its position in its timeline.
pub data Event { index: Size, time: Moment, order: Size }

// The events that no series has taken yet are `free`.
pub type Timeline { pub readonly free: List<Event>, is_taken: List<Bool> }

// Makes a timeline of the items at `indexes`. Those with the same time keep their order.
pub fn Timeline.new(indexes: [Size], times: [Moment]) -> Timeline {
  sorted = indexes.sorted_by(index => times[index])
  Timeline {
    free: List.filled_by(sorted.size, order => Event {
      index: sorted[order],
      time: times[sorted[order]],
      order,
    }),
    is_taken: List.filled(sorted.size, false),
  }
}

pub fn Timeline.is_free(self, event: Event) -> Bool { not @is_taken[event.order] }

pub fn Timeline.remove(edit self, events: [Event]) {
  for event in events { @is_taken[event.order] = true }
  @free.retain(event => not @is_taken[event.order])
}
