# Notes

## Rules that must always hold
These hold for both searches. `find` treats all amounts as equal.
1. No item belongs to two series, or to one series twice, whether as a member or as a duplicate.
2. Every member lies within the tolerance of its own expected time, which comes from its cadence.
3. A series has at least the required number of members.
4. Among cadences that explain the same items, the one with the fewest missed turns wins.
5. A series holds only items that have its key.
6. No series is overlooked: no chain that's long enough grows from the items that are left over.
7. A series isn't said to have ended while an item could still arrive in time to continue it.
8. Subscriptions that are better explained apart, by the rule in README.md, are reported apart.
9. A series' members are in order of time, with one to a turn. Its missed turns are just those between
   them, and its next turn is the one after the last.
10. A list is only refused if a cadence stalls.
11. No item is left over that could continue a series, or fill a turn of a fixed schedule, and is
    close in amount to each neighbor that it would have.
12. A program that imports the package can be released without proving it again.
13. Neighboring members have close amounts, even across missed turns. Closeness is exact for every
    amount and percentage.
14. A series' price changes are just those between its members.
15. If all amounts are equal, `find_with_amounts` finds just the series that `find` does.
16. A duplicate has its series' key and its member's amount, and is on time for that member's turn by
    the same test as a member. Every such item that's a member of no series is listed.
17. Duplicates change nothing else in the result. An item that's a member of no series counts as left
    over, even if it's a duplicate.
18. No series gives way to a multiple of its cadence unless that leaves fewer empty turns.
19. No series comes after a worse supported one of its key.
20. Every possible duplicate is listed just once. It belongs to its own series alone, so members and
    duplicates still count no charge twice.

## Other rules
- A member's expected time is stepped from one fixed member, or from the member before it if the
  series drifts. Both are tried, unless the caller turns drift off, and each series says which fitted.
- The search takes the best supported chain first, by README.md's ranking. The series that take
  another's place count as found in its place, in the order in which their cadence found them. The
  result is only sorted at the end, so the rules below go by the order of finding unless they say
  otherwise.
- A series has ended if, by `as_of`, it has missed more turns in a row than a series may.
- An item only counts for the turn that it's nearest to, so the tolerance is never more than half a
  step. The exact halfway point belongs to the earlier turn.
- As a chain grows, forward or backward, a turn considers the free items that are on time and close in
  amount to the member that it's growing from. It takes the nearest in amount, then the nearest to its
  expected time, then the earlier item, and then the first in the list.
- The search doesn't go back on that choice, so a stray item can hide a drifting series, cut it in two
  or cost it its first items. With amounts, it can do that to a fixed one too.
- A fixed schedule runs through one of its members, and is never fitted between them. If no item is on
  the true schedule, the tolerance has to cover how far the others are from one that's nearly on it.
- Between chains with equal support, a fixed one wins, then the cadence that's listed first, and then
  the earliest start.
- A series that's given another cadence, because that misses fewer turns, keeps the same members and
  its place in the order of finding.
- A series is given the cadence that misses the fewest turns before it's asked to give way. So is
  each series that takes its place, afterward, even if it then drifts.
- A series only gives way to series that hold every one of its members, so one stray member can stop
  it. Nor does it give way if its members are no nearer under the others, however many those are.
- A series that took another's place doesn't give way in its turn.
- A cadence that has no next turn from some member's time, as in the year 9999, is no multiple. One
  that steps just as the series' own does is a multiple, by one step.
- The conditions for giving way concern only time. The series that take another's place, or are given
  another cadence, are grown and ranked by amounts like any others.
- For giving way, an item is untaken if no series that was found earlier has it. An empty turn counts
  if it's expected at the time of the first member, at that of the last, or between them.
- When no more series can be found, items that are left over join those that have a turn for them,
  one at a time: the first series that was found, its earliest gap, and there the turn nearest to turn
  0. The series is then given the cadence that misses the fewest turns, and isn't asked to give way
  again. A drifting one only gains items after its last member, since any other would move its later
  turns.
- An item only joins if it's close in amount to each neighbor that it would have. Of several on one
  turn, the nearest to the expected time joins, even if another is nearer in amount.
- A series never takes an item from another, so one can be said to have missed a turn, or to have
  ended, although another series has an item on that turn.
- If an item could repeat several members whose turns are expected equally near to it, it goes to the
  first of their series in the result, as that's reported, and there to the earlier turn. That goes
  for duplicates and possible duplicates alike.
- A member's neighbors are the members just before and after it, even across missed turns.
- Memory grows about in step with a series' length. With amounts, it stays under 100 MB for a year of
  hourly readings, and under 200 MB for two.
- Items later than `as_of` are searched like any others.
- A series whose cadence has no more turns has ended. Calendar months run from the year 0 to 9999.
