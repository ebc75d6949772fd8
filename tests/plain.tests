// A slow, plain version of the package, which shares none of its code, and takes no shortcuts.

import recurring { Duplicate, PriceChange, PricedSeries, Rules, Series }
import ./helpers/beat { Beat }
import ./helpers/jumble { Item, Jumble }

fn Jumble.are_close(self, a: Item, b: Item) -> Bool {
  a.amount.sign() == b.amount.sign()
    and (a.amount - b.amount).abs() * 100 <= @max_change * min(a.amount.abs(), b.amount.abs())
}

// When a turn is due, and when its neighbors are.
data Turn { previous: Moment, due: Moment, next: Moment }

fn Beat.turn(self, start: Moment, turn: Int) -> Turn {
  Turn { previous: @due(start, turn - 1), due: @due(start, turn), next: @due(start, turn + 1) }
}

// A time counts for a turn if it's within tolerance, and no other turn is nearer.
fn Jumble.counts(self, on: Moment, turn: Turn) -> Bool {
  distance = (on - turn.due).abs()
  distance <= @rules.tolerance
    and distance < (on - turn.previous).abs()
    and distance <= (on - turn.next).abs()
}

fn Jumble.nearest(self, items: [Item], turn: Turn) -> Item? {
  fitting = items.filter(item => @counts(item.time, turn))
  fitting.min_by(item => ((item.time - turn.due).abs(), item.time, item.index))
}

// Returns the item that `turn` takes, as a chain grows from the member `from`.
fn Jumble.follower(self, items: [Item], turn: Turn, from: Item) -> Item? {
  fitting = items.filter(item => @counts(item.time, turn) and @are_close(item, from))
  least = try fitting.map(item => (item.amount - from.amount).abs()).min()
  @nearest(fitting.filter(item => (item.amount - from.amount).abs() == least), turn)
}

// `anchor` is none if the chain drifts. Each member is an item, its turn and its expected time.
pub data Model {
  beat: Beat,
  anchor: Moment?,
  members: List<(Item, Int, Moment)>,
  missed: List<Moment>,
}

// Returns the start and the turn from which the turns beyond a member are counted.
fn Model.origin(self, member: (Item, Int, Moment)) -> (Moment, Int) {
  if @anchor is some(start) { (start, member.1) } else { (member.0.time, 0) }
}

fn Jumble.grow(self, items: [Item], first: Item, beat: Beat, drifts: Bool) -> Model {
  anchor: Moment? = if drifts { none } else { first.time }
  var model = Model { beat, anchor, members: [(first, 0, first.time)], missed: [] }
  for sign in [1, -1] {
    if drifts and sign < 0 { continue }
    var last = (first, 0, first.time), skipped = List<Moment>()
    while skipped.size <= @rules.max_missed_in_a_row {
      (start, base) = model.origin(last)
      steps = sign * (skipped.size + 1)
      turn = beat.turn(start, base + steps)
      if @follower(items, turn, last.0) is some(item) {
        last = (item, last.1 + steps, turn.due)
        model.members.push(last)
        model.missed.extend(skipped)
        skipped.clear()
      } else {
        skipped.push(turn.due)
      }
    }
  }

  model.members.sort_by(member => member.1)
  model.missed.sort()
  model
}

// Returns every chain that's long enough, in the order that settles ties.
pub fn chains_among(case: Jumble, items: [Item]) -> List<Model> {
  var chains = List<Model>()
  for drifts in [false, true] {
    if drifts and not case.rules.allows_drift { continue }
    for beat in case.beats {
      for first in items.sorted_by(item => item.time) {
        chains.push(case.grow(items, first, beat, drifts))
      }
    }
  }

  chains.filter(chain => chain.members.size >= case.rules.min_members)
}

fn Model.rank(self) -> (Int, Int, Int, Int) {
  steady = @members.sum(member => {
    next = @members.first_where(other => other.1 == member.1 + 1) else return 0
    if next.0.amount == member.0.amount { 3 } else { 1 }
  })

  (-steady, -@members.size, @missed.size, distance(@items(), [self]))
}

// Returns the chains that hold all of `items`.
pub fn explanations(case: Jumble, items: [Item]) -> List<Model> {
  chains_among(case, items).filter(chain => chain.members.size == items.size)
}

fn Model.items(self) -> List<Item> { @members.map(member => member.0) }

fn Jumble.refit(self, model: Model) -> Model {
  rivals = explanations(self, model.items()).filter(rival => rival.missed.size < model.missed.size)
  rivals.min_by(rival => (rival.missed.size, rival.rank())) else model
}

// Adds up how many microseconds each of `items` is from its expected time in `models`.
fn distance(items: [Item], models: [Model]) -> Int {
  models
    .flat_map(model => model.members.filter(member => items.has(member.0)))
    .sum(member => (member.0.time - member.2).abs().micros())
}

// Counts the turns of `parts` that have no member, from the first time of `whole` to its last.
fn empty_turns(whole: Model, parts: [Model]) -> Int {
  first = whole.members[0].0.time
  last = whole.members[whole.members.size - 1].0.time
  var count = 0
  for part in parts {
    anchor = part.anchor else panic("a part keeps a fixed schedule")
    var turn = 0
    while part.beat.due(anchor, turn) >= first { turn -= 1 }
    while part.beat.due(anchor, turn) <= last {
      is_met = part.members.any(member => member.1 == turn)
      if part.beat.due(anchor, turn) >= first and not is_met { count += 1 }
      turn += 1
    }
  }

  count
}

// From each member's time, one step of `beat` lands where some number of the model's own steps do.
fn is_multiple(beat: Beat, of: Model) -> Bool {
  of.items().all(item => {
    var steps = 0
    while of.beat.due(item.time, steps) < beat.due(item.time, 1) { steps += 1 }
    of.beat.due(item.time, steps) == beat.due(item.time, 1)
  })
}

fn gives_way(whole: Model, parts: [Model]) -> Bool {
  items = whole.items()
  (before, after) = (distance(items, [whole]), distance(items, parts))
  empty = empty_turns(whole, parts)
  equal_will_do = not parts.any(part => is_multiple(part.beat, of: whole))
    and (after == 0 or (whole.anchor is none and after * 2 < before))
  parts.size >= 2
    and items.all(item => parts.any(part => part.items().has(item)))
    and after < before
    and (empty < whole.missed.size or (empty == whole.missed.size and equal_will_do))
}

// Returns the series that `whole` gives way to, if there are any.
fn Jumble.split(self, whole: Model, free: [Item]) -> List<Model>? {
  items = whole.items()
  @beats
    .filter(beat => beat != whole.beat)
    .map(beat => {
      alone = Jumble { ..self, beats: [beat], rules: Rules { ..@rules, allows_drift: false } }
      alone.select(free).filter(part => part.items().any(item => items.has(item)))
    })
    .filter(parts => gives_way(whole, parts))
    .min_by(parts => (empty_turns(whole, parts), parts.size, distance(items, parts)))
}

fn Jumble.select(self, items: [Item]) -> List<Model> {
  var free = copy items, models = List<Model>()
  while chains_among(self, free).min_by(chain => chain.rank()) is some(best) {
    whole = @refit(best)
    taken: List<Model> = @split(whole, free)?.map(part => @refit(part)) else [whole]
    free.retain(item => not taken.any(model => model.items().has(item)))
    models.extend(taken)
  }

  models
}

// Returns the model with one of `free` on a turn that it has room for, if there is one.
fn Jumble.joined(self, model: Model, free: [Item]) -> Model? {
  (first, last) = (model.members[0], model.members[model.members.size - 1])
  reach = @rules.max_missed_in_a_row + 1
  lowest = if model.anchor is none { last.1 } else { first.1 - reach }
  (start, base) = model.origin(last)

  var joiners = List<(Item, Int, Moment)>()
  for number in lowest..=last.1 + reach {
    if model.members.any(member => member.1 == number) { continue }
    turn = model.beat.turn(start, base + number - last.1)
    before = model.members.last_where(member => member.1 < number)
    after = model.members.first_where(member => member.1 > number)
    neighbors = [before?.0, after?.0].filter_map(neighbor => neighbor)
    close = free.filter(item => neighbors.all(neighbor => @are_close(item, neighbor)))
    joiners.push((@nearest(close, turn) else continue, number, turn.due))
  }

  var members = copy model.members, missed = List<Moment>()
  members.push(try joiners.min_by(new => (model.members.count(own => own.1 < new.1), new.1.abs())))
  members.sort_by(member => member.1)
  for at in 1..members.size {
    (from, turns) = model.origin(members[at - 1])
    for steps in 1..members[at].1 - members[at - 1].1 {
      missed.push(model.beat.due(from, turns + steps))
    }
  }

  Model { ..model, members, missed }
}

fn left_by(models: [Model], items: [Item]) -> List<Item> {
  items.filter(item => not models.any(model => model.items().has(item)))
}

// Whenever no series is left to find, an item that's left over may join one.
fn Jumble.select_and_join(self, items: [Item]) -> List<Model> {
  var models = List<Model>()
  loop {
    models += @select(left_by(models, items))
    free = left_by(models, items)
    at = models.find_where(model => @joined(model, free) is not none) else return models
    models[at] = @refit(@joined(models[at], free) else panic("it has room"))
  }
}

// A series, with its cadence's name. Each member is an index, a turn and an expected time.
pub data Report {
  key: Int,
  cadence: Text,
  anchor: Moment?,
  members: List<(Int, Int, Moment)>,
  missed: List<Moment>,
  next: Moment?,
  has_ended: Bool,
}

pub fn report(case: Jumble, model: Model) -> Report {
  (start, base) = model.origin(model.members[model.members.size - 1])
  var can_continue = false
  for steps in 1..=case.rules.max_missed_in_a_row + 1 {
    // Of the times that are still to come, this is the nearest to the turn.
    turn = model.beat.turn(start, base + steps)
    if case.counts(max(case.as_of, turn.due), turn) { can_continue = true }
  }

  Report {
    key: model.members[0].0.key,
    cadence: model.beat.cadence().name,
    anchor: model.anchor,
    members: model.members.map(member => (member.0.index, member.1, member.2)),
    missed: model.missed,
    next: model.beat.due(start, base + 1),
    has_ended: not can_continue,
  }
}

pub fn models_of(case: Jumble) -> List<Model> {
  var models = List<Model>()
  for _, group in case.items.group_by(item => item.key) {
    models += case.select_and_join(group).sorted_by(model => model.rank())
  }

  models
}

pub fn plain_reports(case: Jumble) -> List<Report> {
  models_of(case).map(model => report(case, model))
}

// Whether the series at `position` may list `item`, as a duplicate or else as a possible one.
fn may_list(item: Item, position: Int, models: [Model], as_possible: Bool) -> Bool {
  holder = models.find_where(model => model.items().has(item)) else return not as_possible
  members = models[holder].items()
  at = members.find(item) else panic("it's a member")
  as_possible
    and holder != position
    and has_set_price(models[position].items())
    and [at - 1, at + 1].all(near => members.get(near)?.amount != item.amount)
}

fn has_set_price(members: [Item]) -> Bool {
  pairs = List.filled_by(members.size - 1, at => (members[at], members[at + 1]))
  pairs.count(((a, b)) => a.amount == b.amount) > pairs.size / 2
}

// Returns the position of the series that lists `item`, and the member that it repeats.
fn Jumble.repeated_by(self, item: Item, models: [Model], as_possible: Bool) -> (Int, Item)? {
  var fitting = List<(Duration, Int, Item)>()
  for position, model in models {
    if not may_list(item, position, models, as_possible) { continue }
    for at, member in model.members {
      before = model.members[max(at - 1, 0)]
      (start, base) = model.origin(before)
      turn = model.beat.turn(start, base + member.1 - before.1)
      if item.key == member.0.key and item.amount == member.0.amount and @counts(item.time, turn) {
        fitting.push(((item.time - turn.due).abs(), position, member.0))
      }
    }
  }

  (_, position, member) = try fitting.min_by(fit => (fit.0, fit.1, fit.2.time))
  (position, member)
}

// Returns the duplicates, or the possible duplicates, of each of the `models`.
pub fn plain_duplicates(case: Jumble, models: [Model], as_possible: Bool) -> List<List<Duplicate>> {
  var lists = models.map(_ => List<Duplicate>())
  for item in case.items.sorted_by(one => (one.time, one.index)) {
    (position, member) = case.repeated_by(item, models, as_possible) else continue
    lists[position].push(Duplicate {
      index: item.index,
      time: item.time,
      member_index: member.index,
    })
  }

  lists
}

// Adds what the amounts of a series' members say about it, and its duplicates.
pub fn plain_prices(
  case: Jumble,
  series: Series<Int>,
  duplicates: [Duplicate],
  possible_duplicates: [Duplicate],
) -> PricedSeries<Int> {
  items = series.members.map(member => case.items[member.index])
  pairs = List.filled_by(items.size - 1, at => (items[at], items[at + 1]))
  PricedSeries {
    series,
    amounts: items.map(item => item.amount),
    price_changes: pairs
      .filter(((a, b)) => a.amount != b.amount)
      .map(((a, b)) => PriceChange { time: b.time, old_amount: a.amount, new_amount: b.amount }),
    next_amount: series.next_expected.map(_ => items[items.size - 1].amount),
    has_set_price: has_set_price(items),
    duplicates,
    possible_duplicates,
  }
}
