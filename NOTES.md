# Notes

## Open questions about the spec
- **What is a member's "own expected time" when a series drifts?** Rent is due on the 1st however
  late the last payment was, but a boiler is serviced a month after its last service. The package
  tries both readings, and each series says which one fitted. A caller can turn the second off.
- **What is "best supported"?** Counting members alone would turn a fortnightly series and one stray
  item into a weekly series that misses every other turn. So it's the chain with the most gaps of
  exactly one step, then the most members, the fewest missed turns, and the least total distance from
  its expected times.
- **When has a series ended?** The package reads no clock, so the caller says up to when the list is
  complete. A series has ended if by then it has missed more turns in a row than a series may.

## Rules that must always hold
1. No item belongs to two series, or to one series twice.
2. Every member lies within the tolerance of its own expected time, which comes from its cadence.
3. A series has at least the required number of members.
4. Among cadences that explain the same items, the one with the fewest missed turns wins.
5. A series holds only items that have its key.
6. No series is overlooked: the items that are left over make no chain that's long enough.
7. A series isn't said to have ended while an item could still arrive in time to continue it.
