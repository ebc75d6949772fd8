# Reviews

## 2027-01-09, at 24bb832
**No bug was found.** Nothing panicked, and no answer broke a rule. A few of README.md's words on what's
proved said more than the claims do, and the next commit corrects them.

### What was tried
The package was called from programs that import it, which aren't committed.
- About 30,000 random lists, with ties, repeats, month ends, times of day and many settings. Their
  26,000 duplicates were just those that a separate reading of the rule gives. Scaling or negating the
  amounts, or dropping another key, changed nothing, and with equal amounts the two searches agreed.
  Shuffling changed six answers. The one that was looked at had two amounts at the same moment, a tie
  that NOTES.md settles by position.
- Planted subscriptions, weekly to yearly, with late days, weekends, missed turns and a second charge.
  The wrong answers that were looked at all follow from the rules for support and for giving way.
- A second charge on each day around a drifting series, and around three monthly ones.
- No items, no cadences, the largest amounts, percentages and limits, the years 1969 and 9999, record
  and tuple keys, weekdays, first Mondays, a cadence that stalls, and an importer's release.
- Time and memory, for 144 mixes of list, tolerance and limit at about 2,000 items (4 s at worst),
  100,000 duplicates of one charge (0.4 s), and long hourly series.

### For the owner to decide
These follow the rules as they're written, but could hurt a user. The worst come first. Unless one says
otherwise, it uses `find_with_amounts` at 25%, one key, midnight UTC in 2026, weekly and monthly, two
days' tolerance and the default rules. "The six" are 999 on the 5th of January to June.

1. **A second charge often goes unreported, because another series has it as a member.** README.md
   and NOTES.md name this gap, but give the example of three months running. It takes less:
   - The six, another 999 on 5 March, 899 on 20 March and 799 on 9 April. The last three are a weekly
     series with three missed turns and no set price, and no duplicate is listed. README.md's example
     keeps only series with a set price, so it would show nothing of the second charge.
   - The six, and another 999 on 5 January, 5 March and 5 June. Those are a second subscription, with
     a set price and a next charge on 5 July, and no duplicate is listed.
   - The six, a 1099 plan on the 5th of January to March, and another 999 on 5 May. That charge
     revives the cancelled plan, as a price cut, and no duplicate is listed.

   Take a year of 999 a month with one second charge, among random purchases of 99 to 1999 under the
   same key, as at an app store. In 2,000 trials each, the second charge went unlisted 9% of the time
   with 12 purchases a year, 23% with 24, and 46% with 52. With `min_members: 4` that was 1%, 9% and
   34%. Should a series with no set price be able to hide a duplicate?
2. **A live plan can be said to have ended, and a cancelled one to have gone up,** though no price ever
   changed. Take the six, and 1099 on the 5th of March to December, complete to the year's end. The
   answer is one series from January to December that rises to 1099 in July, and one of 1099 from March
   to June that has ended. README.md warns of swaps, with a price rise as its example.
3. **With amounts that differ, memory grows with the square of a series' length.** README.md gives
   only times. One punctual hourly series of 1000 to 1099, with hourly, daily and weekly as candidates
   and five minutes' tolerance, took 0.6 GB for one year, 2.5 GB for two, and 5.5 GB and 105 s for
   three (26,280 items). `find` took 45 MB and 51 s for those. Ten years of a daily bill took 130 MB,
   so payments are safe. Are meter readings and the like meant to be supported?
4. **A second charge can change the series itself,** since it's searched like any stray item before
   it's called a duplicate.
   - 999 on the 5th, 12th and 20th of each month are three monthly series. With another 999 on 4
     February they're one weekly series with 11 missed turns, and the regular charge on 5 February is
     the duplicate. Of the 180 ways to add one within two days of a charge, 37 did such harm.
   - 500 every eight days from 1 January to 10 February, complete to 25 February, is a live drifting
     series. With another 500 on 15 January it loses its last member, and is said to have ended.
5. **A double charge isn't listed unless a series has that turn.** Two charges on 9 March, in place of
   the one on 5 March, give a missed turn and no duplicate. Nor is anything reported of a new
   subscription that's charged twice in each of its first two months.

The other limits that were tried, a split into quarterly series, a stray that stops a series from
giving way and a refunded duplicate, are as README.md describes them.

## 2027-01-09, at a942fd2
**One small bug was found,** in the order of the result. The first question for the owner, below,
would hurt users more.

Unless a case says otherwise, it has one key, amounts of 999, midnight UTC in 2026, weekly and monthly,
two days' tolerance, the default rules and a largest change of 25%.

### What was tried
This review looked where the last one didn't, from importers that aren't committed.
- The order of the result, in 54,000 lists of overlapping series.
- Histories of three to five years, with yearly as a candidate, and charges that keep local time.
- 43,200 punctual series, weekly to yearly, from each of 800 starting days, under seven candidates.
  Each had the right cadence and next turn.
- The shortcuts for equal amounts against the search for differing ones, on 2,500 lists of up to 662
  items. They always agreed.
- Callers' own cadences: the 1st and 15th, the last working day, a finite list of dates, and London's
  months. Also cadences that share a name or are listed twice, and four calls at once.
- The project's tests as JavaScript and as Wasm, which pass.
- Time, for up to ten years of purchases under one key (4,718 items at most, and 7 s at worst), a
  million keys (1 s), and an item dated in the year 1 with no limit on missed turns (2 s).

### Bugs
1. **A key's first series isn't always its best supported.**
   - Input, to either search: every eight days from 1 January to 18 February (seven items), and the
     7th of January to June (six items).
   - Right answer: the drifting weekly series and then the monthly one. README.md says that each key
     has "its best supported series first: the one with the most gaps of exactly one step", and they
     have six and five. NOTES.md's exceptions don't apply, since neither series gives way, is given
     another cadence or gains a left-over item.
   - What it did: it found both series whole, but put the monthly one first. A caller who takes a key's
     first series as its main one gets the other.

   It's rare: 131 of 34,000 such lists, and 4 of 20,000 lists of three monthly plans with amounts.

### For the owner to decide
These follow the rules as they're written. The worst comes first.

1. **A monthly subscription that's never late is reported as twelve yearly ones, if it keeps local
   time.** Take 09:00 in London on the 5th of each month of 2023 to 2025, which is 08:00 UTC from April
   to October. With monthly and yearly as candidates, both searches give twelve yearly series of three.
   - If the list is complete to the end of 2027, two years after the last charge, all twelve are still
     said to be live.
   - If the price rises to 1099 in July 2024, there are twelve price changes, and no series has a set
     price. README.md's example would then show nothing at all.
   - It happened on every billing day from the 1st to the 28th, with three, four and five years of
     charges, and nearly always when each was up to half an hour late at random. Turning drift off
     doesn't help, and `min_members: 4` only puts it off for a year. With 35 months it's one series.
   - Plain dates can do it too: rent on the 1st for three years, paid on the 2nd each January.

   This is the rule for giving way: a year later, the clocks are the same again. README.md warns of a
   split into quarterly series when charges are late, and says to list only the cadences that you
   expect. But here nothing is late, and most callers will expect both monthly and yearly. Cadences of
   the caller's own, in London's time, did give one series. Should a series that misses no turn ever
   give way?
2. **One change of the clocks makes a punctual series drift, which can put its next turn on the wrong
   day.** Take 09:00 in London on the 30th of May 2025 to January 2026, and on 28 February. The series
   is said to drift, and is next expected on 28 March. With drift off, it's rightly 30 March.
3. **A cadence that carries a large value slows the search, even if its step does no more work.** With
   a Set of 10,000 numbers bound into the step, as a table of holidays might be, 100,000 items under
   1,000 keys took 8 s. With a Set of one they took 0.45 s. README.md doesn't mention it.
