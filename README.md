# recurring
Finds the items in a mixed, dated list that recur at a steady interval, such as the subscriptions in
a year of payments. It allows for early and late items, drift, missed turns, and several overlapping
series under one key.

Add it to a Stet project with `stet add PATH_TO_THIS_FOLDER local/recurring`.

```stet
import local/recurring { Cadence, Rules }
import time

data Payment { payee: Text, paid: Moment }

fn on(month: time.Month, day: time.Day) -> Moment {
  time.Date { year: 2026, month, day }.start_of_day()
}

fn main() {
  payments = [(1, 31), (2, 28), (3, 12), (4, 1), (5, 31)]
    .map(((month, day)) => Payment { payee: "Landlord", paid: on(month, day) })

  found = recurring.find(
    payments,
    payment => payment.payee,
    payment => payment.paid,
    [Cadence.weeks(1), Cadence.months(1)],
    Rules { tolerance: 48h, min_members: 4 },
    as_of: on(6, 15),
  )

  for series in found {
    // Landlord: monthly, items [0, 1, 3, 4], missed [2026-04-30]
    indexes = series.members.map(member => member.index)
    missed = series.missed.map(turn => time.date(turn))
    Console.print("{series.key}: {series.cadence.name}, items {indexes}, missed {missed}")
  }
}
```

demo/main.stet does the same for a bank statement in CSV, and shows the rest of the result.

## What you pass
The items may be in any order. `as_of` is the time up to which the list is complete, and only decides
which series have ended.

| Rule | Default | Meaning |
|-|-|-|
| `tolerance` | | How early or late a member may be. A fixed schedule runs through one of its members, so if none may be on time, allow for how far they can be from each other. |
| `min_members` | 3 | The fewest members that make a series, at least 2. Three items often line up by chance, so raise it for busy keys. |
| `max_missed_in_a_row` | 2 | A longer silence ends a series. |
| `allows_drift` | true | Whether to try counting each turn from the latest member, as well as a fixed schedule. |

`Cadence.days(n)`, `Cadence.weeks(n)`, `Cadence.months(n)` and `Cadence.fixed_gap(name, gap)` all
count in UTC. For anything else, such as weekdays or a local time zone, write
`Cadence { name, step }`. `step(start, turns)` is a named function that returns the time that many
turns after `start`, or before it if `turns` is negative, or none once the turns have run out. Turn 0
is `start`, or the turn nearest to it. `find` fails with `StalledCadence` if it meets a turn that's
no later than the one before.

## What you get
Keys come in the order in which they first appear, each with its best supported series first: the one
with the most gaps of exactly one step. If a series gives way to others, by the rule below, they take
its place.

| Field | Meaning |
|-|-|
| `key`, `cadence` | What the series has in common. |
| `timing` | `:fixed(time)` if every turn is stepped from that one member's time, or `:drifting` if each is stepped from the member before it. |
| `members` | In order of time, each with its `index` in your list, its `time`, its `expected` time and its `turn`. |
| `missed` | When each turn was expected that has no member, between the first member and the last. |
| `next_expected` | The turn after the last member, even if that's overdue. It's none if the cadence has run out. |
| `has_ended` | Whether it's too late, as of `as_of`, for a new item to continue the series. |

## One series or several
Charges on the 5th, 12th and 20th of each month also fit one drifting weekly series. They're reported
as three monthly ones, because a series gives way to two or more series of one other cadence when all
of this is true:
- They keep fixed schedules, each has enough members, and between them they hold all of its members.
  They may also hold other items that no series has taken.
- Its members lie nearer to their expected times under them than under it, in total.
- Between its first member and its last, their schedules have fewer turns without a member than it
  misses. That counts turns before one of them begins or after it stops. Equally many will do if its
  members are all exactly on time under them, or if it drifts and they bring the total distance to
  less than half.

Only the series that this cadence would find alone, without drift, among the untaken items are
considered. If several cadences qualify, the one with the fewest such empty turns wins, then the
fewest series, then the least distance, and then the one that's listed first. Its series take the
place of the one that gave way, best supported first.

The rule tries one cadence at a time, so series of different cadences under one key can still be
mistaken for one. So can those of one cadence, if a stray item has joined them, or if they're so many
that they fall on every day or week. If you can tell them apart some other way, such as by amount, put
that in the key.

## What's proved
For any call that returns:
- No item is in two series, or in one series twice.
- Every member is an item of your list that has its series' key.
- Every member is within the tolerance of its expected time, and no nearer to the turn before or
  after. That time is what one of your cadences' steps gives, from the series' fixed time or from the
  member before.
- A series has at least `min_members` members, in order of time, with one to a turn. It never misses
  more than `max_missed_in_a_row` turns in a row, and only drifts if that's allowed.
- `missed` has just the turns that fall between its members, and `next_expected` is the turn after the
  last. `has_ended` is true just when no item at `as_of` or later could meet a further turn before
  too many are missed.
- None of your cadences explains a series' members with fewer missed turns.
- No series is overlooked: among a key's items that are left over, none of your cadences explains
  `min_members` or more.
- No series stops short: no item that's left over could continue one. On a fixed schedule, nor is
  any on a turn that it missed, or near enough before its first member to join it.

For the fewest missed turns and for overlooked series, a cadence explains some items if they keep a
fixed schedule that runs through one of them, or, where drift is allowed, if each is the one that
the next turn would take from the item before: the nearest, at the first turn that has any. So a
stray item that's nearer can hide a drifting series, and a schedule on which no item falls exactly
isn't considered. Nor is a turn that lies beyond one where the cadence stalls or runs out.
search/run.stet and search/turns.stet have the exact terms.

It's also proved that:
- `find` only fails if one of your cadences stalls somewhere, and the built-in ones never do.
- A series only gives way if the three conditions under "One series or several" hold. That's proved
  of the step that decides it, `parts_of`, for the new series as they are before each is given the
  cadence that misses the fewest turns.
- A fixed gap steps by exactly that gap, a day by 24 hours and a week by seven days. Months keep the
  time of day and the day of the month, or take the last day of a month that's too short.

The proofs are checked for Int and Text keys, with key and time functions that have no effects, and
for a step that may give any answer. They don't show that a call ends, or that it can't panic.

Only tested:
- The best supported series is taken first, with ties settled as NOTES.md says. On a fixed schedule,
  each turn takes the nearest item. An item that's left over joins the first series that has room.
- A series does give way whenever the rule says so, and to the series that the rule picks. That
  includes the shortcuts that rule a split out early.
- Keys come in the order in which they first appear.

Those are tested by examples, and against a slow, plain version with a calendar of its own. It's given
random lists of up to about 80 items, some in whole days, and some with calendar months, month ends,
leap years and times of day. That a call ends without a panic, and that a `StalledCadence` names a
turn that did stall, is tested with random steps that misbehave.

## Speed
Keys are searched separately, so the time grows with the number of keys, and roughly with the square
of one key's items. With four cadences, on one core:

| List | Time |
|-|-|
| 1,000,000 items, 100 under each key | 7 s |
| One daily series, ten years long | 1 s |
| 20,000 random items in a year, under one key | 5 s |
| 100,000 of those | 45 s |
| 400 monthly subscriptions for a year, under one key | 1 s |
| 40,000 random items in a year, under one key, within 5 minutes | 30 s |

The tolerance is a day, except in the last row. That one is slow because its items line up by chance
in thousands of short series, and each is checked for whether it gives way.

Empty turns are stepped through one at a time, up to `max_missed_in_a_row`. So keep that small if a
cadence is very short: with no limit and a gap of one second, six items in 300 days take 7 s.
