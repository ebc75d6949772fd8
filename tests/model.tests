// The model: a slow, plain version of the package, which shares none of its code and takes no
// shortcuts. The two against_model files compare them.

import recurring { Duplicate, PriceChange, PricedSeries, Rules, Series }
import ./helpers/beat { Beat }
import ./helpers/jumble { Item, Jumble }

fn Jumble.are_close(self, a: Item, b: Item) -> Bool {
  a.amount.sign() == b.amount.sign()
    and (a.amount - b.amount).abs() * 100 <= @max_change * min(a.amount.abs(), b.amount.abs())
}

// When a turn is due, and when its neighbors are.
data Turn { previous: Moment, due: Moment, next: Moment }

fn Beat.turn(self, start: Moment, turn: Int) -> Turn {
  Turn { previous: @due(start, turn - 1), due: @due(start, turn), next: @due(start, turn + 1) }
}

// A time counts for a turn if it's within tolerance, and no other turn is nearer.
fn Jumble.counts(self, on: Moment, turn: Turn) -> Bool {
  distance = (on - turn.due).abs()
  distance <= @rules.tolerance
    and distance < (on - turn.previous).abs()
    and distance <= (on - turn.next).abs()
}

fn Jumble.nearest(self, items: [Item], turn: Turn) -> Item? {
  fitting = items.filter(item => @counts(item.time, turn))
  fitting.min_by(item => ((item.time - turn.due).abs(), item.time, item.index))
}

// Returns the item that `turn` takes, as a chain grows from the member `from`.
fn Jumble.follower(self, items: [Item], turn: Turn, from: Item) -> Item? {
  fitting = items.filter(item => @counts(item.time, turn) and @are_close(item, from))
  least = try fitting.map(item => (item.amount - from.amount).abs()).min()
  @nearest(fitting.filter(item => (item.amount - from.amount).abs() == least), turn)
}

// `anchor` is none if the chain drifts. Each member is an item, its turn and its expected time.
pub data Chain {
  beat: Beat,
  anchor: Moment?,
  members: List<(Item, Int, Moment)>,
  missed: List<Moment>,
}

// Returns the start and the turn from which the turns beyond a member are counted.
fn Chain.origin(self, member: (Item, Int, Moment)) -> (Moment, Int) {
  if @anchor is some(start) { (start, member.1) } else { (member.0.time, 0) }
}

fn Jumble.grow(self, items: [Item], first: Item, beat: Beat, drifts: Bool) -> Chain {
  anchor: Moment? = if drifts { none } else { first.time }
  var chain = Chain { beat, anchor, members: [(first, 0, first.time)], missed: [] }
  for sign in [1, -1] {
    if drifts and sign < 0 { continue }
    var last = (first, 0, first.time), skipped = List<Moment>()
    while skipped.size <= @rules.max_missed_in_a_row {
      (start, base) = chain.origin(last)
      steps = sign * (skipped.size + 1)
      turn = beat.turn(start, base + steps)
      if @follower(items, turn, last.0) is some(item) {
        last = (item, last.1 + steps, turn.due)
        chain.members.push(last)
        chain.missed.extend(skipped)
        skipped.clear()
      } else {
        skipped.push(turn.due)
      }
    }
  }

  chain.members.sort_by(member => member.1)
  chain.missed.sort()
  chain
}

// Returns every chain that's long enough, in the order that settles ties.
pub fn chains_among(case: Jumble, items: [Item]) -> List<Chain> {
  var chains = List<Chain>()
  for drifts in [false, true] {
    if drifts and not case.rules.allows_drift { continue }
    for beat in case.beats {
      for first in items.sorted_by(item => item.time) {
        chains.push(case.grow(items, first, beat, drifts))
      }
    }
  }

  chains.filter(chain => chain.members.size >= case.rules.min_members)
}

fn Chain.rank(self) -> (Int, Int, Int, Int) {
  steady = @members.sum(member => {
    next = @members.first_where(other => other.1 == member.1 + 1) else return 0
    if next.0.amount == member.0.amount { 3 } else { 1 }
  })

  (-steady, -@members.size, @missed.size, distance(@items(), [self]))
}

// Returns the chains that hold all of `items`.
pub fn explanations(case: Jumble, items: [Item]) -> List<Chain> {
  chains_among(case, items).filter(chain => chain.members.size == items.size)
}

fn Chain.items(self) -> List<Item> { @members.map(member => member.0) }

fn Jumble.refit(self, chain: Chain) -> Chain {
  rivals = explanations(self, chain.items()).filter(rival => rival.missed.size < chain.missed.size)
  rivals.min_by(rival => (rival.missed.size, rival.rank())) else chain
}

// Adds up how many microseconds each of `items` is from its expected time in `chains`.
fn distance(items: [Item], chains: [Chain]) -> Int {
  chains
    .flat_map(chain => chain.members.filter(member => items.has(member.0)))
    .sum(member => (member.0.time - member.2).abs().micros())
}

// Counts the turns of `parts` that have no member, from the first time of `whole` to its last.
fn empty_turns(whole: Chain, parts: [Chain]) -> Int {
  first = whole.members[0].0.time
  last = whole.members[whole.members.size - 1].0.time
  var count = 0
  for part in parts {
    anchor = part.anchor else panic("a part keeps a fixed schedule")
    var turn = 0
    while part.beat.due(anchor, turn) >= first { turn -= 1 }
    while part.beat.due(anchor, turn) <= last {
      is_met = part.members.any(member => member.1 == turn)
      if part.beat.due(anchor, turn) >= first and not is_met { count += 1 }
      turn += 1
    }
  }

  count
}

// From each member's time, one step of `beat` lands where some number of the chain's own steps do.
fn is_multiple(beat: Beat, of: Chain) -> Bool {
  of.items().all(item => {
    var steps = 0
    while of.beat.due(item.time, steps) < beat.due(item.time, 1) { steps += 1 }
    of.beat.due(item.time, steps) == beat.due(item.time, 1)
  })
}

fn gives_way(whole: Chain, parts: [Chain]) -> Bool {
  items = whole.items()
  (before, after) = (distance(items, [whole]), distance(items, parts))
  empty = empty_turns(whole, parts)
  equal_will_do = not parts.any(part => is_multiple(part.beat, of: whole))
    and (after == 0 or (whole.anchor is none and after * 2 < before))
  parts.size >= 2
    and items.all(item => parts.any(part => part.items().has(item)))
    and after < before
    and (empty < whole.missed.size or (empty == whole.missed.size and equal_will_do))
}

// Returns the series that `whole` gives way to, if there are any.
fn Jumble.split(self, whole: Chain, free: [Item]) -> List<Chain>? {
  items = whole.items()
  @beats
    .filter(beat => beat != whole.beat)
    .map(beat => {
      alone = Jumble { ..self, beats: [beat], rules: Rules { ..@rules, allows_drift: false } }
      alone.select(free).filter(part => part.items().any(item => items.has(item)))
    })
    .filter(parts => gives_way(whole, parts))
    .min_by(parts => (empty_turns(whole, parts), parts.size, distance(items, parts)))
}

fn Jumble.select(self, items: [Item]) -> List<Chain> {
  var free = copy items, chains = List<Chain>()
  while chains_among(self, free).min_by(chain => chain.rank()) is some(best) {
    whole = @refit(best)
    taken: List<Chain> = @split(whole, free)?.map(part => @refit(part)) else [whole]
    free.retain(item => not taken.any(chain => chain.items().has(item)))
    chains.extend(taken)
  }

  chains
}

// Returns the chain with one of `free` on a turn that it has room for, if there is one.
fn Jumble.joined(self, chain: Chain, free: [Item]) -> Chain? {
  (first, last) = (chain.members[0], chain.members[chain.members.size - 1])
  reach = @rules.max_missed_in_a_row + 1
  lowest = if chain.anchor is none { last.1 } else { first.1 - reach }
  (start, base) = chain.origin(last)

  var joiners = List<(Item, Int, Moment)>()
  for number in lowest..=last.1 + reach {
    if chain.members.any(member => member.1 == number) { continue }
    turn = chain.beat.turn(start, base + number - last.1)
    before = chain.members.last_where(member => member.1 < number)
    after = chain.members.first_where(member => member.1 > number)
    neighbors = [before?.0, after?.0].filter_map(neighbor => neighbor)
    close = free.filter(item => neighbors.all(neighbor => @are_close(item, neighbor)))
    joiners.push((@nearest(close, turn) else continue, number, turn.due))
  }

  var members = copy chain.members, missed = List<Moment>()
  members.push(try joiners.min_by(new => (chain.members.count(own => own.1 < new.1), new.1.abs())))
  members.sort_by(member => member.1)
  for at in 1..members.size {
    (from, turns) = chain.origin(members[at - 1])
    for steps in 1..members[at].1 - members[at - 1].1 {
      missed.push(chain.beat.due(from, turns + steps))
    }
  }

  Chain { ..chain, members, missed }
}

fn left_by(chains: [Chain], items: [Item]) -> List<Item> {
  items.filter(item => not chains.any(chain => chain.items().has(item)))
}

// Whenever no series is left to find, an item that's left over may join one.
fn Jumble.select_and_join(self, items: [Item]) -> List<Chain> {
  var chains = List<Chain>()
  loop {
    chains += @select(left_by(chains, items))
    free = left_by(chains, items)
    at = chains.find_where(chain => @joined(chain, free) is not none) else return chains
    chains[at] = @refit(@joined(chains[at], free) else panic("it has room"))
  }
}

// A series, with its cadence's name. Each member is an index, a turn and an expected time.
pub data Report {
  key: Int,
  cadence: Text,
  anchor: Moment?,
  members: List<(Int, Int, Moment)>,
  missed: List<Moment>,
  next: Moment?,
  has_ended: Bool,
}

pub fn report(case: Jumble, chain: Chain) -> Report {
  (start, base) = chain.origin(chain.members[chain.members.size - 1])
  var can_continue = false
  for steps in 1..=case.rules.max_missed_in_a_row + 1 {
    // Of the times that are still to come, this is the nearest to the turn.
    turn = chain.beat.turn(start, base + steps)
    if case.counts(max(case.as_of, turn.due), turn) { can_continue = true }
  }

  Report {
    key: chain.members[0].0.key,
    cadence: chain.beat.cadence().name,
    anchor: chain.anchor,
    members: chain.members.map(member => (member.0.index, member.1, member.2)),
    missed: chain.missed,
    next: chain.beat.due(start, base + 1),
    has_ended: not can_continue,
  }
}

pub fn chains_found(case: Jumble) -> List<Chain> {
  var chains = List<Chain>()
  for _, group in case.items.group_by(item => item.key) {
    chains += case.select_and_join(group).sorted_by(chain => chain.rank())
  }

  chains
}

pub fn reports(case: Jumble) -> List<Report> {
  chains_found(case).map(chain => report(case, chain))
}

fn has_set_price(members: [Item]) -> Bool {
  pairs = List.filled_by(members.size - 1, at => (members[at], members[at + 1]))
  pairs.count(((a, b)) => a.amount == b.amount) > pairs.size / 2
}

// A duplicate is a member of no series, and any series may list it.
pub fn duplicates_of(case: Jumble, chains: [Chain]) -> List<List<Duplicate>> {
  case.repeats(chains, (item, _) => not chains.any(chain => chain.items().has(item)))
}

// A possible duplicate is a member of another series, in which no neighbor has its amount. Only a
// series with a set price lists any.
pub fn possible_duplicates_of(case: Jumble, chains: [Chain]) -> List<List<Duplicate>> {
  case.repeats(chains, (item, position) => {
    holder = chains.find_where(chain => chain.items().has(item)) else return false
    members = chains[holder].items()
    at = members.find(item) else panic("it's a member")
    holder != position
      and [at - 1, at + 1].all(near => members.get(near)?.amount != item.amount)
      and has_set_price(chains[position].items())
  })
}

// Returns the items that repeat a member of each chain. One goes to the nearest turn, among the
// chains whose positions `may_list` it.
fn Jumble.repeats(self, chains: [Chain], may_list: fn(Item, Int) -> Bool) -> List<List<Duplicate>> {
  var lists = chains.map(_ => List<Duplicate>())
  for item in @items.sorted_by(one => (one.time, one.index)) {
    var fitting = List<(Duration, Int, Item)>()
    for position, chain in chains {
      if not may_list(item, position) { continue }
      for at, member in chain.members {
        before = chain.members[max(at - 1, 0)]
        (start, base) = chain.origin(before)
        turn = chain.beat.turn(start, base + member.1 - before.1)
        if item.key == member.0.key
            and item.amount == member.0.amount
            and @counts(item.time, turn) {
          fitting.push(((item.time - turn.due).abs(), position, member.0))
        }
      }
    }

    (_, position, member) = fitting.min_by(fit => (fit.0, fit.1, fit.2.time)) else continue
    lists[position].push(Duplicate {
      index: item.index,
      time: item.time,
      member_index: member.index,
    })
  }

  lists
}

// Adds what the amounts of a series' members say about it, and its duplicates.
pub fn with_prices(
  case: Jumble,
  series: Series<Int>,
  duplicates: [Duplicate],
  possible_duplicates: [Duplicate],
) -> PricedSeries<Int> {
  items = series.members.map(member => case.items[member.index])
  pairs = List.filled_by(items.size - 1, at => (items[at], items[at + 1]))
  PricedSeries {
    series,
    amounts: items.map(item => item.amount),
    price_changes: pairs
      .filter(((a, b)) => a.amount != b.amount)
      .map(((a, b)) => PriceChange { time: b.time, old_amount: a.amount, new_amount: b.amount }),
    next_amount: series.next_expected.map(_ => items[items.size - 1].amount),
    has_set_price: has_set_price(items),
    duplicates,
    possible_duplicates,
  }
}
