// Compares the package with a slow, plain version that counts in whole days, on random jumbles.

import random
import recurring { Cadence, Rules, Series }

// The uneven cadence alternates gaps of 8 and 4 days, as months differ in length.
table Beat | days: Int {
  five     | 5
  uneven   | 6
  seven    | 7
  ten      | 10
  fourteen | 14
}

fn Beat.due(self, start: Int, turns: Int) -> Int {
  start + @days * turns + if self == :uneven and turns % 2 != 0 { 2 } else { 0 }
}

fn day(number: Int) -> Moment { Moment.epoch() + 24h * number }
fn day_of(moment: Moment) -> Int { (moment - Moment.epoch()) / 24h }
fn step(start: Moment, turns: Int, beat: Beat) -> Moment? { day(beat.due(day_of(start), turns)) }

data Item { index: Int, key: Int, day: Int }

data Jumble {
  items: List<Item>,
  tolerance: Int,
  rules: Rules,
  as_of: Int,
  beats: List<Beat> = Beat.all.map(beat => beat),
}

// A few ragged series and some stray items, shuffled.
fn jumble(seed: u64) -> Jumble {
  var rng = random.new(seed), dated = List<(Int, Int)>()
  for _ in 0..1 + rng.below(3) {
    key = rng.below(2)
    gap = 4 + rng.below(12)
    var due = rng.below(20)
    for _ in 0..rng.below(8) {
      if rng.below(4) > 0 { dated.push((key, due + rng.below(3) - 1)) }
      due += gap
    }
  }

  for _ in 0..rng.below(6) { dated.push((rng.below(2), rng.below(70))) }
  jumble_of(dated, edit rng)
}

// Several series of one beat under one key, mostly on time, so that they can pass for another beat.
fn interleaved(seed: u64) -> Jumble {
  var rng = random.new(seed), dated = List<(Int, Int)>()
  beat = Beat.all[1 + rng.below(4)]
  for _ in 0..2 + rng.below(3) {
    start = rng.below(20)
    for turn in 0..3 + rng.below(4) {
      if rng.below(10) > 0 {
        dated.push((0, beat.due(start, turn) + Int(rng.below(6) == 0)))
      }
    }
  }

  for _ in 0..rng.below(3) { dated.push((0, rng.below(70))) }
  jumble_of(dated, edit rng)
}

// Shuffles some keys and days, and draws the rules.
fn jumble_of(take dated: List<(Int, Int)>, edit rng: random.Rng) -> Jumble {
  rng.shuffle(edit dated)

  tolerance = rng.below(5)
  Jumble {
    items: List.filled_by(dated.size, index => Item {
      index,
      key: dated[index].0,
      day: dated[index].1,
    }),
    tolerance,
    rules: Rules {
      tolerance: 24h * tolerance,
      min_members: 2 + rng.below(3),
      max_missed_in_a_row: rng.below(4),
      allows_drift: rng.below(4) > 0,
    },
    as_of: rng.below(150),
  }
}

fn Jumble.find(self) -> List<Series<Int>> {
  cadences = @beats.map(beat => Cadence { name: beat.name, step: step(_, _, beat) })
  recurring.find(@items, item => item.key, item => day(item.day), cadences, @rules, day(@as_of))
}

// A day counts for a turn if it's within tolerance, and no other turn is nearer.
fn Jumble.counts(self, on: Int, beat: Beat, start: Int, turn: Int) -> Bool {
  distance = (on - beat.due(start, turn)).abs()
  distance <= @tolerance
    and distance < (on - beat.due(start, turn - 1)).abs()
    and distance <= (on - beat.due(start, turn + 1)).abs()
}

// `anchor` is none if the chain drifts. Each member is an item, its turn and its expected day.
data Model { beat: Beat, anchor: Int?, members: List<(Item, Int, Int)>, missed: List<Int> }

// Returns the start and the turn from which the turns beyond a member are counted.
fn Model.origin(self, member: (Item, Int, Int)) -> (Int, Int) {
  if @anchor is some(start) { (start, member.1) } else { (member.0.day, 0) }
}

fn Jumble.grow(self, items: [Item], first: Item, beat: Beat, drifts: Bool) -> Model {
  anchor: Int? = if drifts { none } else { first.day }
  var model = Model { beat, anchor, members: [(first, 0, first.day)], missed: [] }
  for sign in [1, -1] {
    if drifts and sign < 0 { continue }
    var last = (first, 0, first.day), skipped = List<Int>()
    while skipped.size <= @rules.max_missed_in_a_row {
      (start, base) = model.origin(last)
      steps = sign * (skipped.size + 1)
      due = beat.due(start, base + steps)
      fitting = items.filter(item => @counts(item.day, beat, start, base + steps))
      if fitting.min_by(item => ((item.day - due).abs(), item.day, item.index)) is some(item) {
        last = (item, last.1 + steps, due)
        model.members.push(last)
        model.missed.extend(skipped)
        skipped.clear()
      } else {
        skipped.push(due)
      }
    }
  }

  model.members.sort_by(member => member.1)
  model.missed.sort()
  model
}

// Returns every chain that's long enough, in the order that settles ties.
fn Jumble.chains(self, items: [Item]) -> List<Model> {
  var chains = List<Model>()
  for drifts in [false, true] {
    if drifts and not @rules.allows_drift { continue }
    for beat in @beats {
      for first in items.sorted_by(item => item.day) {
        chains.push(@grow(items, first, beat, drifts))
      }
    }
  }

  chains.filter(chain => chain.members.size >= @rules.min_members)
}

fn Model.rank(self) -> (Int, Int, Int, Int) {
  steady = @members.count(member => @members.any(other => other.1 == member.1 + 1))
  (-steady, -@members.size, @missed.size, @members.sum(member => (member.0.day - member.2).abs()))
}

// Returns the chains that hold all of `items`.
fn Jumble.explanations(self, items: [Item]) -> List<Model> {
  @chains(items).filter(chain => chain.members.size == items.size)
}

fn Model.items(self) -> List<Item> { @members.map(member => member.0) }

fn Jumble.refit(self, model: Model) -> Model {
  rivals = @explanations(model.items()).filter(rival => rival.missed.size < model.missed.size)
  rivals.min_by(rival => (rival.missed.size, rival.rank())) else model
}

// Adds up how far each of `items` is from its expected day in `models`.
fn distance(items: [Item], models: [Model]) -> Int {
  models
    .flat_map(model => model.members.filter(member => items.has(member.0)))
    .sum(member => (member.0.day - member.2).abs())
}

// Counts the turns of `parts` that have no member, from the first day of `whole` to its last.
fn empty_turns(whole: Model, parts: [Model]) -> Int {
  first = whole.members[0].0.day
  last = whole.members[whole.members.size - 1].0.day
  var count = 0
  for part in parts {
    anchor = part.anchor else panic("a part keeps a fixed schedule")
    for turn in -60..60 {
      is_met = part.members.any(member => member.1 == turn)
      if first <= part.beat.due(anchor, turn) <= last and not is_met { count += 1 }
    }
  }

  count
}

fn gives_way(whole: Model, parts: [Model]) -> Bool {
  items = whole.items()
  (before, after) = (distance(items, [whole]), distance(items, parts))
  empty = empty_turns(whole, parts)
  equal_will_do = after == 0 or (whole.anchor is none and after * 2 < before)
  parts.size >= 2
    and items.all(item => parts.any(part => part.items().has(item)))
    and after < before
    and (empty < whole.missed.size or (empty == whole.missed.size and equal_will_do))
}

// Returns the series that `whole` gives way to, if there are any.
fn Jumble.split(self, whole: Model, free: [Item]) -> List<Model>? {
  items = whole.items()
  @beats
    .filter(beat => beat != whole.beat)
    .map(beat => {
      alone = Jumble { ..self, beats: [beat], rules: Rules { ..@rules, allows_drift: false } }
      alone.select(free).filter(part => part.items().any(item => items.has(item)))
    })
    .filter(parts => gives_way(whole, parts))
    .min_by(parts => (empty_turns(whole, parts), parts.size, distance(items, parts)))
}

fn Jumble.select(self, items: [Item]) -> List<Model> {
  var free = copy items, models = List<Model>()
  while @chains(free).min_by(chain => chain.rank()) is some(best) {
    whole = @refit(best)
    taken: List<Model> = @split(whole, free)?.map(part => @refit(part)) else [whole]
    free.retain(item => not taken.any(model => model.items().has(item)))
    models.extend(taken)
  }

  models
}

data Report {
  key: Int,
  cadence: Text,
  anchor: Int?,
  members: List<(Int, Int)>,
  missed: List<Int>,
  next: Int?,
  has_ended: Bool,
}

fn Jumble.report(self, model: Model) -> Report {
  (start, base) = model.origin(model.members[model.members.size - 1])
  var can_continue = false
  for steps in 1..=@rules.max_missed_in_a_row + 1 {
    for on in @as_of..300 {
      if @counts(on, model.beat, start, base + steps) { can_continue = true }
    }
  }

  Report {
    key: model.members[0].0.key,
    cadence: model.beat.name,
    anchor: model.anchor,
    members: model.members.map(member => (member.0.index, member.2)),
    missed: model.missed,
    next: model.beat.due(start, base + 1),
    has_ended: not can_continue,
  }
}

fn Jumble.plain_find(self) -> List<Report> {
  var reports = List<Report>()
  for _, group in @items.group_by(item => item.key) {
    reports += @select(group).map(model => @report(model))
  }

  reports
}

fn report_of(series: Series<Int>) -> Report {
  Report {
    key: series.key,
    cadence: series.cadence.name,
    anchor: if series.timing is :fixed(start) { day_of(start) } else { none },
    members: series.members.map(member => (member.index, day_of(member.expected))),
    missed: series.missed.map(moment => day_of(moment)),
    next: series.next_expected.map(moment => day_of(moment)),
    has_ended: series.has_ended,
  }
}

test "it finds just what the plain version finds" (seed: u64) {
  case = each(jumble(seed), interleaved(seed))
  expect case.find().map(series => report_of(series)) == case.plain_find()
}

test "the items that are left over make no series" (seed: u64) {
  case = each(jumble(seed), interleaved(seed))
  taken = case.find().flat_map(series => series.members.map(member => member.index))
  for _, group in case.items.filter(item => not taken.has(item.index)).group_by(item => item.key) {
    expect case.chains(group).is_empty()
  }
}

test "no cadence explains a series' items with fewer missed turns" (seed: u64) {
  case = each(jumble(seed), interleaved(seed))
  for series in case.find() {
    members = series.members.map(member => case.items[member.index])
    expect case.explanations(members).map(other => other.missed.size).min() == series.missed.size
  }
}

// Returns the cadence and the missed days of the first series in `days`.
fn first_series(days: [Int], tolerance: Int) -> (Text, List<Int>) {
  items = List.filled_by(days.size, index => Item { index, key: 0, day: days[index] })
  case = Jumble { items, tolerance, rules: Rules { tolerance: 24h * tolerance }, as_of: 0 }
  reports = case.find().map(series => report_of(series))
  expect reports == case.plain_find()
  (reports[0].cadence, reports[0].missed)
}

// Only about one random jumble in 3,000 has such a case.
test "the fewest missed turns win, even when another chain is better supported" {
  // The uneven cadence has more steady gaps here, but misses four turns.
  expect first_series([5, 16, 30, 40, 53, 59], 3) == ("seven", [11, 25, 46])

  // A fixed schedule misses day 52, and day 11 leads the drifting chain astray.
  expect first_series([4, 10, 11, 17, 18, 21, 31, 38, 47, 56], 4) == ("seven", [])
}
