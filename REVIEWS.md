# Reviews

## 2027-01-09, at 24bb832
**No bug was found.** Nothing panicked, and no answer broke a rule. A few of README.md's words on what's
proved said more than the claims do, and the next commit corrects them.

### What was tried
The package was called from programs that import it, which aren't committed.
- About 30,000 random lists, with ties, repeats, month ends, times of day and many settings. Their
  26,000 duplicates were just those that a separate reading of the rule gives. Scaling or negating the
  amounts, or dropping another key, changed nothing, and with equal amounts the two searches agreed.
  Shuffling changed six answers. The one that was looked at had two amounts at the same moment, a tie
  that NOTES.md settles by position.
- Planted subscriptions, weekly to yearly, with late days, weekends, missed turns and a second charge.
  The wrong answers that were looked at all follow from the rules for support and for giving way.
- A second charge on each day around a drifting series, and around three monthly ones.
- No items, no cadences, the largest amounts, percentages and limits, the years 1969 and 9999, record
  and tuple keys, weekdays, first Mondays, a cadence that stalls, and an importer's release.
- Time and memory, for 144 mixes of list, tolerance and limit at about 2,000 items (4 s at worst),
  100,000 duplicates of one charge (0.4 s), and long hourly series.

### For the owner to decide
These follow the rules as they're written, but could hurt a user. The worst come first. Unless one says
otherwise, it uses `find_with_amounts` at 25%, one key, midnight UTC in 2026, weekly and monthly, two
days' tolerance and the default rules. "The six" are 999 on the 5th of January to June.

1. **A second charge often goes unreported, because another series has it as a member.** README.md
   and NOTES.md name this gap, but give the example of three months running. It takes less:
   - The six, another 999 on 5 March, 899 on 20 March and 799 on 9 April. The last three are a weekly
     series with three missed turns and no set price, and no duplicate is listed. README.md's example
     keeps only series with a set price, so it would show nothing of the second charge.
   - The six, and another 999 on 5 January, 5 March and 5 June. Those are a second subscription, with
     a set price and a next charge on 5 July, and no duplicate is listed.
   - The six, a 1099 plan on the 5th of January to March, and another 999 on 5 May. That charge
     revives the cancelled plan, as a price cut, and no duplicate is listed.

   Take a year of 999 a month with one second charge, among random purchases of 99 to 1999 under the
   same key, as at an app store. In 2,000 trials each, the second charge went unlisted 9% of the time
   with 12 purchases a year, 23% with 24, and 46% with 52. With `min_members: 4` that was 1%, 9% and
   34%. Should a series with no set price be able to hide a duplicate?
2. **A live plan can be said to have ended, and a cancelled one to have gone up,** though no price ever
   changed. Take the six, and 1099 on the 5th of March to December, complete to the year's end. The
   answer is one series from January to December that rises to 1099 in July, and one of 1099 from March
   to June that has ended. README.md warns of swaps, with a price rise as its example.
3. **With amounts that differ, memory grows with the square of a series' length.** README.md gives
   only times. One punctual hourly series of 1000 to 1099, with hourly, daily and weekly as candidates
   and five minutes' tolerance, took 0.6 GB for one year, 2.5 GB for two, and 5.5 GB and 105 s for
   three (26,280 items). `find` took 45 MB and 51 s for those. Ten years of a daily bill took 130 MB,
   so payments are safe. Are meter readings and the like meant to be supported?
4. **A second charge can change the series itself,** since it's searched like any stray item before
   it's called a duplicate.
   - 999 on the 5th, 12th and 20th of each month are three monthly series. With another 999 on 4
     February they're one weekly series with 11 missed turns, and the regular charge on 5 February is
     the duplicate. Of the 180 ways to add one within two days of a charge, 37 did such harm.
   - 500 every eight days from 1 January to 10 February, complete to 25 February, is a live drifting
     series. With another 500 on 15 January it loses its last member, and is said to have ended.
5. **A double charge isn't listed unless a series has that turn.** Two charges on 9 March, in place of
   the one on 5 March, give a missed turn and no duplicate. Nor is anything reported of a new
   subscription that's charged twice in each of its first two months.

The other limits that were tried, a split into quarterly series, a stray that stops a series from
giving way and a refunded duplicate, are as README.md describes them.
