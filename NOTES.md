# Notes

## Rules that must always hold
These hold for both searches. `find` treats all amounts as equal.
1. Each charge is counted once. No item belongs to two series, or to one series twice, whether as a
   member or as a duplicate. An item that has a member's key and amount, and is on time for its turn by
   the same test as a member, is a duplicate just if it's a member of no series. Every duplicate and
   every possible duplicate is listed just once, and a possible one belongs to its own series alone.
   Listing them changes nothing else in the result.
2. A series has at least the required number of members. Each has the series' key, and lies within the
   tolerance of its own expected time, which comes from the cadence.
3. A series' members are in order of time, with one to a turn. Its missed turns are just those between
   them, and its next turn is the one after the last.
4. A member's neighbors are the members just before and after it, even across missed turns. Neighbors
   have close amounts, and closeness is exact for every amount and percentage. A series' price changes
   are just those between neighbors.
5. Among cadences that explain the same items, the one with the fewest missed turns wins.
6. Nothing is overlooked among the items that are left over, which include the duplicates. No chain
   that's long enough grows from them. Nor could one of them continue a series, or fill a turn of a
   fixed schedule, and be close in amount to each neighbor that it would have.
7. Subscriptions that are better explained apart, by README.md's rule for giving way, are reported
   apart. No series gives way to a multiple of its cadence unless that leaves fewer empty turns.
8. A series isn't said to have ended while an item could still arrive in time to continue it.
9. No series comes after a worse supported one of its key.
10. If all amounts are equal, `find_with_amounts` finds just the series that `find` does.
11. A list is only refused if a cadence stalls.
12. The package doesn't stop a program from being released, or ask an extra step of it, apart from the
    two cases in README.md. A program with no claim proves none of the package's. One with any claim
    proves the package's `proved require` lines, and whatever those and its own claims rest on. So
    those proofs have to pass in an importer's project, without proofs/found/.
13. README.md's commands run as they're printed.

## Other rules
- An item that's exactly halfway between two turns counts for the earlier.
- Of items that are equally near in amount and in time, a turn takes the earlier, and then the first in
  the list.
- Between chains with equal support, a fixed one wins, then the cadence that's listed first, and then
  the earliest start.
- The result is only sorted at the end, so the rules below go by the order of finding unless they say
  otherwise. The series that take another's place count as found in its place, in the order in which
  their cadence found them.
- A series is given the cadence that misses the fewest turns before it's asked to give way. So is each
  series that takes its place, afterward, even if it then drifts. It keeps its members and its place
  in the order of finding, and is grown and ranked by amounts like any other.
- For giving way, an item is untaken if no series that was found earlier has it. An empty turn counts
  if it's expected at the time of the first member, at that of the last, or between them.
- A cadence that has no next turn from some member's time, as in the year 9999, is no multiple. One
  that steps just as the series' own does is a multiple, by one step.
- When no more series can be found, items that are left over join those that have a turn for them,
  one at a time: the first series that was found, its earliest gap, and there the turn nearest to turn
  0. Of several items that could fill that turn, the nearest to the expected time joins, even if
  another is nearer in amount.
- A series that gains an item is given the cadence that misses the fewest turns, and isn't asked to
  give way again. A drifting one only gains items after its last member, since any other would move
  its later turns.
- If an item could repeat several members whose turns are expected equally near to it, it goes to the
  first of their series in the result, as that's reported, and there to the earlier turn. That goes
  for duplicates and possible duplicates alike.
- Items later than `as_of` are searched like any others.
- A series whose cadence has no more turns has ended. Calendar months run from the year 0 to 9999.
- With amounts, memory stays under 100 MB for a year of hourly readings, and under 200 MB for two.
