# recurring
This Stet package finds the items in a mixed, dated list that recur at a steady interval, such as the
subscriptions in a bank statement. It allows for early and late items, drift, missed turns, and several
overlapping series under one payee. It says when each series is next due and whether it seems to have
ended. Given amounts, it also follows price changes, and shows when a series was charged twice.

## Find the subscriptions in a statement
Call `find_with_amounts` with your payments, and with the intervals that you expect, which are called
*cadences*. Each time that a series is due is a *turn*, and the item that met a turn is a *member*.

```stet
import local/recurring { Cadence, Rules }
import time

data Payment { payee: Text, paid: Moment, cents: Int }

fn on(month: time.Month, day: time.Day) -> Moment {
  time.Date { year: 2026, month, day }.start_of_day()
}

fn main() {
  payments = [(1, 5, 999), (2, 5, 999), (3, 5, 1050), (3, 6, 999), (4, 5, 1099), (5, 5, 1099)]
    .map(((month, day, cents)) => Payment { payee: "Shop", paid: on(month, day), cents })

  found = recurring.find_with_amounts(
    payments,
    payment => payment.payee,
    payment => payment.paid,
    payment => payment.cents,
    [Cadence.weeks(1), Cadence.months(1)],
    Rules { tolerance: 48h },
    max_change_percent: 25,
    as_of: on(6, 1),
  )

  for priced in found.filter(one => one.has_set_price) {
    // Shop: monthly, [999, 999, 999, 1099, 1099], changed on [2026-04-05]
    changed = priced.price_changes.map(change => time.date(change.time))
    series = priced.series
    Console.print("{series.key}: {series.cadence.name}, {priced.amounts}, changed on {changed}")
  }
}
```

To run it, make a project outside this folder, and add the package to that:

```sh
stet new app tool empty
cd app
stet add PATH_TO_THIS_FOLDER local/recurring
# Save the example as src/main.stet, and then:
stet run src/main.stet
```

It prints the line that's in its comment. The demo does the same job for a bank statement in CSV, and
shows the rest of the result. Run it from this folder with `stet run demo/main.stet`.

## Search by dates alone
If your items have no amounts, as with maintenance calls, use `find`. It finds the same series that
`find_with_amounts` would if all amounts were equal. This example runs in the same way.

```stet
import local/recurring { Cadence, Rules }
import time

data Payment { payee: Text, paid: Moment }

fn on(month: time.Month, day: time.Day) -> Moment {
  time.Date { year: 2026, month, day }.start_of_day()
}

fn main() {
  payments = [(1, 31), (2, 28), (3, 12), (4, 1), (5, 31)]
    .map(((month, day)) => Payment { payee: "Landlord", paid: on(month, day) })

  found = recurring.find(
    payments,
    payment => payment.payee,
    payment => payment.paid,
    [Cadence.weeks(1), Cadence.months(1)],
    Rules { tolerance: 48h, min_members: 4 },
    as_of: on(6, 15),
  )

  for series in found {
    // Landlord: monthly, items [0, 1, 3, 4], missed [2026-04-30]
    indexes = series.members.map(member => member.index)
    missed = series.missed.map(turn => time.date(turn))
    Console.print("{series.key}: {series.cadence.name}, items {indexes}, missed {missed}")
  }
}
```

## What you pass
Both searches take your items, in any order, and functions that give each item's key and time. Only
items with the same key, such as a payee, can make a series. `as_of` is the time up to which the list
is complete, and only decides which series have ended. `Rules` has these fields:

| Rule | Default | Meaning |
|-|-|-|
| `tolerance` | | How early or late a member may be. A fixed schedule runs through one of its members, so if none may be on time, allow for how far they can be from each other. |
| `min_members` | 3 | The fewest members that make a series, at least 2. Three items often line up by chance, so raise it for busy keys. |
| `max_missed_in_a_row` | 2 | A longer silence ends a series. |
| `allows_drift` | true | Whether to try counting each turn from the latest member, as well as a fixed schedule. |

`Cadence.days(n)`, `Cadence.weeks(n)`, `Cadence.months(n)` and `Cadence.fixed_gap(name, gap)` all
count in UTC. For anything else, such as weekdays or a local time zone, write
`Cadence { name, step }`. `step(start, turns)` is a named function that returns the time that many
turns after `start`, or before it if `turns` is negative, or none once the turns have run out. Turn 0
is `start`, or the turn nearest to it. A search fails with `StalledCadence` if it meets a turn
that's no later than the one before.

`find_with_amounts` also takes each item's amount, as a whole number such as cents, and the largest
change allowed, as a whole percentage. Each member's amount has to be *close* to the one before it. Two
amounts are close if they're equal, or if they have the same sign and differ by at most that percentage
of the one nearer to zero. At 25%, 800 and 1000 are close. Zero is only close to zero.

## What you get
Keys come in the order in which they first appear, and each key's series are listed best supported
first. `find` returns a list of `Series`, which have these fields:

| Field | Meaning |
|-|-|
| `key`, `cadence` | What the series has in common. |
| `timing` | `:fixed(time)` if every turn is stepped from that one member's time, or `:drifting` if each is stepped from the member before it. |
| `members` | In order of time, each with its `index` in your list, its `time`, its `expected` time and its `turn`. |
| `missed` | When each turn was expected that has no member, between the first member and the last. |
| `next_expected` | The turn after the last member, even if that's overdue. It's none if the cadence has run out. |
| `has_ended` | Whether it's too late, as of `as_of`, for a new item to continue the series. |

`find_with_amounts` returns a list of `PricedSeries`, which have these:

| Field | Meaning |
|-|-|
| `series` | All that `find` reports. |
| `amounts` | Each member's amount, in the order of `series.members`. |
| `price_changes` | In order, the `time`, `old_amount` and `new_amount` of each member whose amount differs from the one before. |
| `next_amount` | The last member's amount, or none if there's no next turn. |
| `has_set_price` | Whether more than half of its pairs of neighbors have equal amounts. That tells subscriptions from chance, though a bill that varies has no set price either. |
| `duplicates` | The further charges for turns that have a member, in order of time and then of position. Each has its `index` in your list, its `time`, and the `member_index` in your list of the member that it repeats. |
| `possible_duplicates` | Further charges that are members of another series, with the same fields and order. Only a series with a set price has any. |

To add up what a series has cost, count its members and its duplicates. Leave out its possible
duplicates, since those belong to another series. The answer is an inference, so read "Limits" before
you act on it.

## What's proved, and what's only tested
These rules are proved for every call that returns, even with cadences of your own. "The terms of the
proofs" defines *on time* and *explains*, and gives the conditions.

- No item is in two series, or in one series twice, whether as a member or as a duplicate.
- Every member is an item of your list that has its series' key, and is on time for its turn.
- A series has at least `min_members` members, in order of time, with one to a turn. It never misses
  more than `max_missed_in_a_row` turns in a row, and only drifts if that's allowed.
- `missed` has just the turns that fall between its members, and `next_expected` is the turn after the
  last. `has_ended` is true just when no item at `as_of` or later could meet a further turn before
  too many are missed.
- None of your cadences explains a series' members with fewer missed turns.
- No series comes after a worse supported one of its key.
- A key's left-over items make no further series: none of your cadences explains `min_members` or more
  of them.
- No left-over item could continue a series. If the schedule is fixed, none could fill a missed turn or
  join before the first member either. With amounts, that goes for items that are close to each
  neighbor that they would have.
- Neighboring members have close amounts, by exact arithmetic. `amounts`, `price_changes`,
  `next_amount` and `has_set_price` follow from the members, as the table says.
- Each duplicate is an item of your list with its series' key and its member's amount, and is on time
  for that member's turn. Every left-over item of that kind is listed, in order of time and then of
  position.
- A possible duplicate repeats a member in just that way, but is a member of another series, in which
  no neighbor has its amount. Only a series with a set price lists any. Every item of that kind is
  listed just once, and they're in the same order as duplicates.
- The step that decides whether a series gives way to several others only lets it if the three
  conditions under "One series or several" hold.
- A fixed gap steps by exactly that gap, a day by 24 hours and a week by seven days. Months keep the
  time of day and the day of the month, or take the last day of a month that's too short.
- A search only fails if one of your cadences stalls somewhere, and the built-in ones never do.

These rules are only tested:

- The best supported series is taken first, with ties settled as NOTES.md says. The members of a
  series are the ones that its turns should take. An item that's left over joins the first series that
  has room.
- If all amounts are equal, `find_with_amounts` finds just the series that `find` does.
- An item that could repeat several members goes to the nearest turn, as a duplicate or a possible
  one.
- A series does give way whenever the rule says so, and to the series that the rule picks. That
  includes the shortcuts that rule a split out early.
- Keys come in the order in which they first appear, and series with equal support in the order in
  which they were found.
- A call ends without a panic, and a `StalledCadence` names a turn that did stall.
- A long series takes no more memory than NOTES.md allows.

So the proofs don't say that the items were shared out well, and those about left-over items don't
cover a member of another series. A subscription can still be missed, split or cut short, and a second
charge can go unlisted, as the next section describes.

## If your program has claims
A program with no claim is released without proving any of the package's. If it has one, even about
something else, `stet release` also proves about 50 of the package's claims, for your keys and cadences.
That takes about half a minute the first time, and needs nothing from you. Your claims can rely on what
the searches promise, as those in test/importers/promises.txt do, and can use the spec methods in
search/specs/methods.stet.

That's only tested, on sample programs. A program with a claim may not release in these two cases,
since the package's proofs may not pass for it:
- **Its key function has an effect,** such as writing to a log. Work the keys out first.
- **It has a step of its own.** A simple one works beside a built-in cadence. One that has a loop
  doesn't, and nor does one that's the program's only step.

## Limits
These apply to both searches, though amounts that differ avoid many of them. The percentages are for
`find`.
- **A subscription that skips the same months every year can be split.** If yearly is a candidate,
  three years of charges at 09:00 London time, in every month but August, are eleven yearly series,
  since those leave no turn empty. And if quarterly is one, ten monthly subscriptions under one key,
  each sometimes a day late, can come out as quarterly ones. So only list the cadences that you expect.
- **Two fortnightly series on alternate weeks can pass for a weekly one,** since a fortnight is a
  multiple of a week, and the weekly series misses no turn.
- **One stray item can stop a series from giving way,** since the new series must hold all of its
  members. The 5th, 12th and 20th of each month, with 27 January, are one drifting weekly series with
  ten missed turns. With three strays a year, three subscriptions were told apart 74% of the time, and
  six 21%.
- **Many subscriptions can pass for daily or weekly series,** if they fall on nearly every day or week,
  since their members are no nearer as monthly ones. 400 punctual ones came out as 151 series, and as
  400 without daily as a candidate.
- **Series of different cadences can be mistaken for one,** since giving way tries one cadence at a
  time.
- **A stray item can hide a drifting series,** cut it in two or cost it its first items, since a turn
  takes the nearest item and the search doesn't go back. Within a day, days 0, 8, 16 and 24 are a
  weekly series of four, but not if there's also an item on day 7. Three strays a year broke up a
  drifting monthly series 12% of the time.
- **A fixed schedule has to run through a member.** Days 1, 6, 15 and 20 are each within a day of days
  0, 7, 14 and 21, but make no weekly series. A quarter of monthly series whose items were spread over
  the whole tolerance weren't found whole.
- **A change of the clocks can put the next turn on the wrong day.** Charges at 09:00 London time on
  the 30th of May to January, and on 28 February, move by an hour in UTC. So the series is said to
  drift, and is next expected on 28 March, just as if the biller had moved to the 28th. Turning drift
  off with `allows_drift: false` avoids that, and gives 30 March.
- **A series never takes an item from another,** so it can be said to have missed a turn, or to have
  ended, although another series has an item on that turn.
- **An ending is only inferred.** A series has ended if, by `as_of`, it has missed more turns in a row
  than it may. A cancelled subscription isn't reported as ended until then.

Amounts can't settle everything either:
- **A purchase that's on time and close can pass for a price change,** as on a turn that the
  subscription missed, or after it stopped.
- **Such a purchase can hide a series,** or part of one. If it's nearer in amount than the true member,
  the chain goes on from the purchase. And many close purchases can make a long chain of their own,
  which is better supported than a subscription and takes its members.
- **Subscriptions that are near in both day and price can swap members,** as when one's price rises to
  about what the other's was.
- **A larger change than you allow** begins a new series, and the old one ends.
- **A second charge can change the series,** since it's first searched like any stray item. 500 every
  eight days from 1 January to 10 February, complete to 25 February, is a drifting weekly series of six
  that hasn't ended. With another 500 on 15 January, it's a fixed series of five that has ended.
- **A double charge is only listed at a turn that has a member.** Two charges on 9 March, in place of
  the usual one on 5 March, give a missed turn and no duplicate. Nor is anything reported of a new
  subscription that's charged twice in each of its first two months.
- **A separate purchase at the same price looks just like a duplicate,** if it's on time.
- **A refund doesn't cancel a duplicate,** so one that's listed may have been paid back already.
- **Second charges that recur are a series of their own,** and not duplicates. With the default rules,
  a subscription that's charged twice on its day, three months running, is two series. Nor are they
  possible duplicates, since their neighbors have the same amount.
- **A bill that varies isn't told of a second charge that another series holds,** since only a series
  with a set price lists possible duplicates.

## The fine points
### How series are chosen
The search grows a chain of items from every possible start, and takes the best supported first. That's
the one with the most gaps of exactly one step, then the most members, the fewest missed turns, and the
least total distance from the expected times. In the result, series that tie come in the order in which
they were found. An item that's a member of no series is *left over*.

Amounts change the search in these ways:
- Each member is close to the one before it, even across missed turns. Members further apart needn't
  be. An item that's on time but not close, such as a refund, doesn't fill a turn.
- As a chain grows, forward or backward, a turn takes the close item that's nearest in amount to the
  member that it's growing from. Between those that tie, it takes the nearest in time.
- For best supported, a gap of exactly one step counts three times if its two amounts are equal.
- An item that's left over only joins a series if it's close to each neighbor that it would have.

### Duplicates
A *duplicate* is a further item with the series' key that's on time for a turn that has a member, and
has exactly that member's amount. Like a member, it's measured from the turn's expected time, so it may
come before the member or after it. A turn may have several.
- It belongs to the series, so add it to what the series has cost. No item is counted twice: a member
  of any series is never a duplicate, and an item that could repeat several members goes to the turn
  that's expected nearest to it.
- Duplicates are listed last, and that changes nothing else. They don't count toward `min_members`, the
  support, the price changes or the set price. Wherever this page says *left over*, that includes them.

A second charge can also land in another series, as when it lines up with two purchases by chance. So
a series with a set price lists its *possible duplicates*: the items that would be its duplicates,
except that they're members of another series, in which no neighbor has their amount.
- Each belongs to its own series alone, so don't add it to this one's cost.
- Each is listed once, at the nearest turn among the series that could list it.

### One series or several
Charges on the 5th, 12th and 20th of each month also fit one drifting weekly series. They're reported
as three monthly ones, because a series gives way to two or more series of one other cadence when all
of this is true:
- They keep fixed schedules, each has enough members, and between them they hold all of its members.
  They may also hold other items that no series has taken.
- Its members lie nearer to their expected times under them than under it, in total.
- Between its first member and its last, their schedules have fewer turns without a member than it
  misses. That counts turns before one of them begins or after it stops. Unless their cadence is a
  multiple of its own, equally many will do if its members are all exactly on time under them, or if
  it drifts and they bring the total distance to less than half.

A cadence is a *multiple* of a series' own if, from each member's time, one step of it lands exactly
where some whole number of the series' own steps does. A year is a multiple of a month, so a monthly
series that misses no turn never gives way to yearly ones, even if summer time moves it by an hour.

Only the series that this cadence would find alone, without drift, among the untaken items are
considered. If several cadences qualify, the one with the fewest such empty turns wins, then the
fewest series, then the least distance, and then the one that's listed first. Its series take the
place of the one that gave way, and don't give way in their turn. Amounts play no part in the three
conditions, but do decide which series a cadence finds.

### The terms of the proofs
An item is *on time* for a turn if it's within the tolerance of the turn's expected time, and no more
than half a step from it. That time is what one of your cadences gives, from the series' fixed time or
from the member before.

A cadence *explains* some items if the search could follow it through them, in one of two ways:
- **On a fixed schedule** that runs exactly through one of them. If amounts differ, each item also has
  to be the one that a growing chain would take.
- **With drift,** if that's allowed. From each item, the next has to be the one that a growing chain
  would take, at the first turn that has any.

So a stray item that's nearer in time or in amount can hide a series, even among the left-over items.
Turns beyond one where a cadence stalls or runs out don't count. The files in search/specs/
have the exact terms.

The conditions for giving way are proved of `parts_of`. The new series may then be given a cadence that
misses fewer turns, and the conditions aren't checked again. The rule for multiples is proved where the
series' own cadence never stalls, and has no more turns once it has run out, as with the built-in ones.

The proofs hold whatever your own cadences' steps return. They're checked for Int and Text keys, and
for key, time and amount functions that have no effects.

## Speed
Keys are searched separately, so the time grows with the number of keys. It grows at least with the
square of one key's items, and can grow with their cube. With four cadences, on one core:

| List, for `find` | Time |
|-|-|
| 1,000,000 items, 100 under each key | 8 s |
| One daily series, ten years long | 1 s |
| 400 monthly subscriptions for a year, under one key | 1 s |
| 20,000 random items in a year, under one key | 5 s |
| 100,000 of those | 45 s |
| 20,000 of those, within 5 minutes | 5 s |
| 40,000 of those, within 5 minutes | 40 s |

The tolerance is a day, unless the row gives one. In the last two, twice the items take seven or eight
times as long. They line up by chance in thousands of short series, and checking whether one gives way
can mean searching much of the key again.

| List, for `find_with_amounts` at 25% | Time |
|-|-|
| 1,000,000 random items, 100 under each key | 8 s |
| One daily bill that varies, 2,000 days long | 0.6 s |
| 166 monthly subscriptions for a year, under one key | 0.3 s |
| 2,000 random items in a year, under one key | 0.6 s |
| 5,000 of those | 6 s |
| 10,000 of those | 35 s |
| 2,000 items on three billing dates, with every price rising | 2 s |

Where amounts differ, taking a series means growing again every chain that wanted one of its items. So
the slowest keys have hundreds of items on each of a few dates, under cadences that the tolerance can't
tell apart. With 2,000 such items and six cadences, the worst that were found took 12 s within two
days, and 50 s within 17 days. A key whose amounts are all equal is about as quick as with `find`.

Memory grows about in step with a series' length, though the time grows with its square. With amounts,
a year of hourly readings that vary takes 5 MB and 7 s, and two years take 10 MB and 30 s.

Empty turns are stepped through one at a time, up to `max_missed_in_a_row`. So keep that small if a
cadence is very short: with no limit and a gap of one second, six items in 300 days take 7 s.

A large value that's bound into a cadence's step, such as a table of holidays, costs time and memory,
since each chain that's tried has its own copy of the cadence. With a Set of 10,000 numbers in the
step, 100,000 items under 1,000 keys took 8 s, and with a Set of one they took 0.45 s.

## Working on the package
Start at recurring.stet, which has the two searches and their claims. Then read search/finding.stet
and search/selection.stet, which has the main loop. NOTES.md has the rules that must always hold, and
says how ties are settled.

| Where | What it does |
|-|-|
| search/ | These files do the searching. A *chain* there is a series that's being tried, and an *event* is an item on its key's timeline. |
| search/specs/ | These state the rules that the claims use, and share no code with the search. Begin with series_rules.stet. |
| search/proofs/ | These have the lemmas, and the definitions that only proofs need. Skip them unless a proof fails. |
| proved.stet | This widens the proofs to a caller's own cadences. |
| tests/ | These test the package as a caller sees it, with helpers in tests/helpers/. Each file in search/ has its own tests, if any, beside it. |
| test/, slow/ | These scripts measure time and memory, run this page's commands, and release its examples and other importers in new projects. |

Within search/, the files are in these layers, from the top down:

| Files | What they do |
|-|-|
| rules, cadence, items, series | They hold what a caller passes and gets back. |
| prices, duplicates | They add what the amounts say, once the series are settled. |
| finding, selection | They share each key's items out among series. |
| refit, giving_way, joining | They give a chain a better cadence, replace it with several, or add a left-over item. |
| The four that end in `_starts`, and event_tree | They find the best chain among the items that are still free. |
| chain, schedule, slot, amounts, support, timeline | They grow one chain, turn by turn, and score it. |

A change has to pass `stet prove --thorough` and `stet test --thorough --scripts`. A proof can pass here
and fail for an importer, so run the scripts after any change to one, even by `stet prove --prune`.

The tests have examples, and compare both searches with tests/model.tests, a slow, plain version with
a calendar of its own. It's given random lists of up to about 80 items, some in whole days, and some
with calendar months, month ends, leap years and times of day, with and without amounts. Other tests
use random steps that misbehave. The longest list takes too long for every change, so it's in
slow/two_years.stet.
