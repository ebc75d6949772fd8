# Notes

## Open questions about the spec
- **Should one stray item stop a series from giving way?** It does, since the rule says that the new
  series hold all of its members. Charges on the 5th, 12th and 20th of each month of 2026, with one
  more on 27 January, are one drifting weekly series with ten missed turns. With three strays in a
  year, three monthly subscriptions were told apart 74% of the time, and six 21%, against 98% or more
  with none. The alternative is to let the new series leave a few members out.
- **Should a series give way if its members are no nearer under the others?** It doesn't, by the rule.
  So where subscriptions under one key fall on nearly every day, they're reported as daily and weekly
  series: 400 punctual monthly ones as 151 series, unless daily is left out of the candidates.
- **What is a member's "own expected time" when a series drifts?** Rent is due on the 1st however
  late the last payment was, but a boiler is serviced a month after its last service. The package
  tries both readings, and each series says which one fitted. A caller can turn the second off.
- **What is "best supported"?** Counting members alone would turn a fortnightly series and one stray
  item into a weekly series that misses every other turn. So it's the chain with the most gaps of
  exactly one step, then the most members, the fewest missed turns, and the least total distance from
  its expected times.
- **When has a series ended?** The package reads no clock, so the caller says up to when the list is
  complete. A series has ended if by then it has missed more turns in a row than a series may.
- **Should a stray item be able to hide a drifting series?** It can, since a turn takes the nearest
  item and the search doesn't go back. Within a day, days 0, 8, 16 and 24 are a weekly series of four,
  but not if there's also an item on day 7. It can also cut a series in two, or cost it its first
  items: three strays in a year broke up a drifting monthly series 12% of the time. The alternative is
  to take whichever item leads to the best chain. In a trial that brought the 12% to none, but it
  merged fixed subscriptions more often (the 74% above fell to 67%), and was up to 11 times slower.
- **Should a fixed schedule have to run through a member?** It does, since chains are grown from
  items. Days 1, 6, 15 and 20 are each within a day of days 0, 7, 14 and 21, but make no weekly series.
  Of monthly series whose items were spread evenly over the whole tolerance, a quarter weren't found
  whole. The alternative is to fit the schedule between the members.
- **Can a series that took another's place give way in its turn?** It doesn't: the ticket puts those
  series in the result. Splitting them again mostly turned a right monthly series into quarterly ones.
- **Should one subscription ever be split?** By the ticket's rule, a monthly one that's a day late in
  just February, May, August and November is three exact quarterly series, if that's a candidate.
  And ten monthly ones under one key, each sometimes a day late, can come out as mostly quarterly.

## Rules that must always hold
1. No item belongs to two series, or to one series twice.
2. Every member lies within the tolerance of its own expected time, which comes from its cadence.
3. A series has at least the required number of members.
4. Among cadences that explain the same items, the one with the fewest missed turns wins.
5. A series holds only items that have its key.
6. No series is overlooked: the items that are left over make no chain that's long enough.
7. A series isn't said to have ended while an item could still arrive in time to continue it.
8. Subscriptions that are better explained apart, by the rule in README.md, are reported apart.
9. A series' members are in order of time, with one to a turn. Its missed turns are just those between
   them, and its next turn is the one after the last.
10. A list is only refused if a cadence stalls.
11. No item is left over that could continue a series, or fill a turn of a fixed schedule.
12. A program that imports the package can be released without proving it again.

## Other rules
- An item only counts for the turn that it's nearest to, so the tolerance is never more than half a
  step. The exact halfway point belongs to the earlier turn.
- A turn takes the free item that's nearest to its expected time. A tie goes to the earlier item, and
  then to the first in the list.
- A fixed schedule runs through one of its members. If no item is on the true schedule, the tolerance
  has to cover how far the others are from one that's nearly on it.
- Between chains with equal support, a fixed one wins, then the cadence that's listed first, and then
  the earliest start.
- A series that's given another cadence, because that misses fewer turns, keeps the same members and
  its place in the result.
- A series is given the cadence that misses the fewest turns before it's asked to give way. So is
  each series that takes its place, afterward, even if it then drifts.
- For giving way, an item is untaken if no series earlier in the result has it. An empty turn counts
  if it's expected at the time of the first member, at that of the last, or between them.
- When no more series can be found, items that are left over join those that have a turn for them,
  one at a time: the first series in the result, its earliest gap, and there the turn nearest to turn
  0. The series is then given the cadence that misses the fewest turns. It keeps its place, and isn't
  asked to give way again. A drifting one only gains items after its last member, since any other
  would move its later turns.
- A series never takes an item from another, so one can be said to have missed a turn, or to have
  ended, although another series has an item on that turn.
- Items later than `as_of` are searched like any others.
- A series whose cadence has no more turns has ended. Calendar months run from the year 0 to 9999.
