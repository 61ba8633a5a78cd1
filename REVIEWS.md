# Reviews

## 2027-01-08, at f4797f2
No bug was found. Four known gaps could hurt a cooperative, and are below for the owner to decide.

### What was tried
- 1,849 random setups, many with fields at their limits. None panicked. The items and the money added
  up, `show` agreed with the table, and the pasted plan gave the same details with the sorters shuffled.
  The recommendation and `--keep`, which moved the star in 586, matched a separate reading of the table.
- About 75 odd files and options: cut short, doubled, repeated or unknown fields, other encodings,
  decimal commas, names with accents or quotes or like `found: income`, both ends of the seeds, a link
  and a pipe. Each worked or was refused with a message.
- The search against every possible assignment, on 100 small setups without rhythms.
- The example's recommended plans on 100 other days, and `--keep new --tries 0` on seeds 1 to 100.
- The largest shift: `show` takes 2 s, and `compare --tries 0 --days 2` takes 33 s and 3.7 GB. `show` ran
  past 150 s only on belts that nobody has: 19 tonnes an hour at 0.1 m/min, with a reach of 5 m.

### For the owner to decide, worst first
1. **One lucky day can choose the speed. Should income be averaged over the days checked?**
   On the example, `compare --seed 2` recommends 14 m/min, for R$ 2,719.37. Pasted in and run by `show`
   on seeds 101 to 200, that plan never earns as much, and averages R$ 2,385.26. At 10 m/min it averages
   R$ 2,618.69 and is never over the pace, so the advice costs 9% a shift. `--seed 80` does much the same.
   The report says that the figures are the first day's, but warns of other days only for the pace.
   The 2% for evenness and the 5% for habit are measured on that one day too.
2. **`compare` can recommend nothing although a plan keeps the pace. Should a small crew have every
   assignment tried, or the report say that the search may have missed one?**
   With the default tries, that happened in 5 of the 74 small setups that had such a plan. In this one,
   even `--tries 1000000` exits with 1 and advises changing the feed, the belt or the stations:
   - Take test/habit.json without its assignments, with a 10-minute shift, a pace of 32 and 500 kg an hour.
   - The stations are 200 cm right with 2 bins, 100 cm right with 1, and 100 cm left with 2.
   - Rita and Zé reach 60 cm, and Ana 70. Nobody has a gentler pace.

   Written into the file, Ana at 1 on lata, with Rita at 2 and Zé at 3 on papel, is `ok` at both speeds.
3. **A recommended plan can exceed the pace on a day that wasn't checked. Are ten days enough?**
   The example's does on 9 of seeds 11 to 110, as README.md says. The report warns that it may.
4. **`--keep` doesn't say when the pace overrules it. Should it?** This is the open question in NOTES.md.
   With the example's plan pasted in, `--seed 53 --keep new` recommends another for R$ 2,611.63 against
   R$ 2,550.36, and only the Pace column shows why.

### What's called proved
In a scratch copy, `stet prove` still passed with all four of these slips. The program has none of them,
and README.md now says that those parts are only tested.
- The command ignored `--keep`.
- It compared a different setup when `--keep` was given.
- `show` drew another seed's items.
- The file's assignments got other stations, and lost their rhythms.
