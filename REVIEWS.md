# Reviews

## 2027-01-08, at f4797f2
No bug was found. Four known gaps could hurt a cooperative, and are below for the owner to decide.

### What was tried
- 1,849 random setups, many with fields at their limits. None panicked. The items and the money added
  up, `show` agreed with the table, and the pasted plan gave the same details with the sorters shuffled.
  The recommendation and `--keep`, which moved the star in 586, matched a separate reading of the table.
- About 75 odd files and options: cut short, doubled, repeated or unknown fields, other encodings,
  decimal commas, names with accents or quotes or like `found: income`, both ends of the seeds, a link
  and a pipe. Each worked or was refused with a message.
- The search against every possible assignment, on 100 small setups without rhythms.
- The example's recommended plans on 100 other days, and `--keep new --tries 0` on seeds 1 to 100.
- The largest shift: `show` takes 2 s, and `compare --tries 0 --days 2` takes 33 s and 3.7 GB. `show` ran
  past 150 s only on belts that nobody has: 19 tonnes an hour at 0.1 m/min, with a reach of 5 m.

### For the owner to decide, worst first
1. **One lucky day can choose the speed. Should income be averaged over the days checked?**
   On the example, `compare --seed 2` recommends 14 m/min, for R$ 2,719.37. Pasted in and run by `show`
   on seeds 101 to 200, that plan never earns as much, and averages R$ 2,385.26. At 10 m/min it averages
   R$ 2,618.69 and is never over the pace, so the advice costs 9% a shift. `--seed 80` does much the same.
   The report says that the figures are the first day's, but warns of other days only for the pace.
   The 2% for evenness and the 5% for habit are measured on that one day too.
2. **`compare` can recommend nothing although a plan keeps the pace. Should a small crew have every
   assignment tried, or the report say that the search may have missed one?**
   With the default tries, that happened in 5 of the 74 small setups that had such a plan. In this one,
   even `--tries 1000000` exits with 1 and advises changing the feed, the belt or the stations:
   - Take test/habit.json without its assignments, with a 10-minute shift, a pace of 32 and 500 kg an hour.
   - The stations are 200 cm right with 2 bins, 100 cm right with 1, and 100 cm left with 2.
   - Rita and Zé reach 60 cm, and Ana 70. Nobody has a gentler pace.

   Written into the file, Ana at 1 on lata, with Rita at 2 and Zé at 3 on papel, is `ok` at both speeds.
3. **A recommended plan can exceed the pace on a day that wasn't checked. Are ten days enough?**
   The example's does on 9 of seeds 11 to 110, as README.md says. The report warns that it may.
4. **`--keep` doesn't say when the pace overrules it. Should it?** This is the open question in NOTES.md.
   With the example's plan pasted in, `--seed 53 --keep new` recommends another for R$ 2,611.63 against
   R$ 2,550.36, and only the Pace column shows why.

### What's called proved
In a scratch copy, `stet prove` still passed with all four of these slips. The program has none of them,
and README.md now says that those parts are only tested.
- The command ignored `--keep`.
- It compared a different setup when `--keep` was given.
- `show` drew another seed's items.
- The file's assignments got other stations, and lost their rhythms.

## 2027-01-08, a second review, at 7cef4bd
No bug was found. Three more gaps are below for the owner to decide.

### What was tried
- 3,000 random small shifts, most with rhythms, against a separate simulator that was given the same
  drawn items. Every figure of `show` agreed, including `Let pass`, `Lost`, the bales and the shares.
- Rules 6, 9 and 12 of NOTES.md, against the programs built from before `--days`, rhythms and `--keep`.
  Each held on 600 random setups.
- 150 setups with one thing changed: the order of the sorters or the speeds, one more speed, everyone
  accepting a rhythm, or more tries. None lost its recommendation, and each find deserved its name.
- README.md's three rows without rhythms, and its 6% for `--tries 5000`. They're as it says.
- About 40 odd values and options, such as `1.000`, exponents, extra decimals, nulls and repeats. No
  number was silently rounded. Also one core, a terminal, the C locale and a full disk.
- 60 speeds, 70 materials, 200 assignments and 30 sorters, in turn. All finished, on a 20-minute shift.

### For the owner to decide, worst first
1. **Mistakes can earn money. Should there be a contamination at which a bale earns nothing?**
   A bale earns the lower price on its whole weight, however little of it is the material. SPEC.md
   allows that, but on a very poor mix it rewards a faster belt for putting rubbish in the bales.
   Take test/habit.json with a 240-minute shift, no assignments, and only lata at 1% and rejeito at 99%.
   All the cans fed are worth R$ 33.34 at full price, yet `compare` recommends 12 m/min for R$ 71.88,
   in bales that are about 70% rubbish. With `"mistake_percent": 0` it earns R$ 31.85. The report says
   that a bale is over its limit, but not by how much. On the richer mixes tried, mistakes lost money.
2. **A larger crew waits far longer than it's told. Should `compare` show its progress?**
   Take the example with a 480-minute shift, 1,200 kg an hour, a 1,400 cm belt and no assignments. Give
   it 12 stations, from 150 cm and a meter apart on alternate sides, and 12 sorters who reach 60 cm and
   accept a rhythm. It took 16 minutes on four cores, where the example takes 98 s. README.md says "a
   minute or two", and a terminal shows only "This can take a minute…". `--tries 0` takes 5 s, but
   its plan earns 31% less.
3. **More tries can give a worse plan. Should README.md say to paste in the last plan first?**
   In 2 of the 150 setups, 3,000 tries found over 2% less than 1,000. In this one, the worse of the two,
   the default recommends R$ 16.52 and `--tries 5000` recommends R$ 12.88. With the first plan pasted
   in, it's R$ 16.63. Listing the sorters in the other order also loses 22%.

       {"shift_minutes":10,"picks_per_minute":32,
        "belt":{"length_cm":800,"width_cm":80,"feed_kg_per_hour":60,"meters_per_minute":[6,12],
         "stations":[{"at_cm":794,"side":"left","bins":2},{"at_cm":800,"side":"right","bins":2},
          {"at_cm":400,"side":"right","bins":2}]},
        "materials":[{"name":"A","percent":10.68,"item_grams":400,"item_cm":30,
          "bale":{"kg":3,"price":6.85,"limit_percent":5,"lower_price":5.48}},
         {"name":"B","percent":15.37,"item_grams":15,"item_cm":30,
          "bale":{"kg":3,"price":7.34,"limit_percent":3,"lower_price":2.95}},
         {"name":"C","percent":73.95,"item_grams":15,"item_cm":15}],
        "sorters":[{"name":"Ana","reach_cm":61,"accepts_rhythm":true},{"name":"Zé","reach_cm":68}],
        "assignments":[{"name":"one","posts":[{"station":2,"sorter":"Ana","picks":["A","B"],"rhythm":7},
          {"station":3,"sorter":"Zé","picks":["A"]}]},
         {"name":"two","posts":[{"station":1,"sorter":"Ana","picks":["A","B"],"rhythm":27},
          {"station":3,"sorter":"Zé","picks":["A","B"]}]}]}
