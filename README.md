# Sorting Belt Stations

`belt` helps a waste pickers' cooperative choose how fast to run its sorting belt, and who picks
what at which station. It simulates shifts for each plan, compares them by bales, material missed
and how evenly the work falls, and recommends one that keeps everyone within their chosen pace.

## A first comparison
Build the program, save the example's setup file, and compare its plans. This takes a few seconds,
because `--tries 0` leaves out the search for new assignments.

    stet build -o tmp/belt
    tmp/belt example > coop.json
    tmp/belt compare coop.json --tries 0

The example has six sorters and one *assignment*, called `usual`, which says where each stands and what
they pick. Edit coop.json to describe your own cooperative, as "The setup file" explains below.

### Reading the table
The report begins with a row for each *plan*, which is an assignment at one belt speed. The star marks
the one that's recommended.

      Assignment      m/min  Bales  Low  Bales R$  Income R$  Missed R$  Gap  Average R$        Pace
      usual               6      7    0   1062.36    1704.53    1270.81  55%     1701.80  OVER 10/10
      usual + rhythm      6      7    0   1062.47    1660.85    1314.56  51%     1657.80          ok
      usual              10     10    0   1483.40    2003.08     924.86  65%     2034.65  OVER 10/10
    * usual + rhythm     10      9    0   1423.57    1942.21    1051.36  54%     1924.93          ok
      usual              14     10    3   1099.32    1728.73     791.57  68%     1810.54  OVER 10/10
      usual + rhythm     14     10    3   1099.28    1527.78     972.32  52%     1627.18          ok
      usual              18     11    6   1036.23    1440.27     736.85  69%     1506.07  OVER 10/10
      usual + rhythm     18     11    6   1036.40    1312.29     961.29  50%     1348.65          ok
      usual              24     11    7    980.34    1399.68     702.25  68%     1394.43  OVER 10/10
      usual + rhythm     24     11    7    980.25    1260.34     979.23  47%     1256.03          ok

Each plan is run on ten simulated days. The last two columns cover them all, and the others are the
first day's.

- `Bales` counts the finished bales, and `Bales R$` is what they earn. `Low` counts those of them that are
  over their contamination limit, and so earn the lower price.
- `Income R$` adds what the started bales are worth.
- `Missed R$` is the full price of the saleable material in the rejects. It leaves out items in a wrong bin.
- `Gap` is the busiest sorter's load less the least busy one's, so a smaller gap means more even work. A
  load is a sorter's picks, as a whole percentage of what their own pace allows in a shift.
- `Average R$` is the mean income of all the days, rounded down to the centavo.
- `Pace` is `ok` if nobody made more picks than their own pace in any 60 seconds of any day. `OVER 2/10`
  would mean that someone did on two days.

A plan that's over the pace is never recommended. Of the others, those within 2% of the best average
qualify, and the one with the smallest gap gets the star. Here `usual` is over the pace every day.
`usual + rhythm` is the same assignment with the willing members picking at a steady rhythm. It keeps the
pace, and earns the most at 10 m/min.

### Reading the advice
The report goes on to describe the recommended plan's first day, beginning with each sorter's work.

    Recommended: "usual + rhythm" at 10 m/min
    Of the plans above that keep everyone's pace, it shares the work most evenly
    while giving up at most 2% of the best average income.

    Station  Sorter  Materials       Picks  Load  Busiest minute
    1        Ana     papelão          2952   38%        24 of 32
    2        Bruno   papelão, papel   4574   60%        32 of 32
    3        Cida    PEAD             1516   24%        16 of 26
    4        Davi    PET              5961   78%        32 of 32
    5        Edna    filme            3480   45%        27 of 32
    6        João    latinha          2364   31%        19 of 32

Tables of the rhythms, the bales and where every item ended come next, and then the totals.

    Income: R$ 1942.21, of which R$ 1423.57 is in finished bales.
    Each sorter's equal share: R$ 323.70.
    Missed in the rejects: R$ 1051.36.

### Pasting the plan into the file
The report ends with the recommended assignment, under a name that your file doesn't use yet.

    {"name":"new","posts":[
      {"station":1,"sorter":"Ana","picks":["papelão"],"rhythm":32},
      {"station":2,"sorter":"Bruno","picks":["papelão","papel"],"rhythm":32},
      {"station":3,"sorter":"Cida","picks":["PEAD"],"rhythm":26},
      {"station":4,"sorter":"Davi","picks":["PET"],"rhythm":32},
      {"station":5,"sorter":"Edna","picks":["filme"],"rhythm":32},
      {"station":6,"sorter":"João","picks":["latinha"]}
    ]}

Paste those lines into coop.json just after `"assignments": [`, and put a comma after their closing `]}`
if another assignment follows. `compare` then lists `new` beside your other assignments, and `show`
describes it at any speed and on any day. Each `--seed` is a different day's items.

    tmp/belt show coop.json --assignment new --speed 10 --seed 11

The exit code is 1 if no plan can be recommended, 2 for a mistake in the file or the options, and 3
if the output couldn't be written.

## Searching for better plans
With `--tries 0`, `compare` tries only your assignments and one guess. Without it, it also tries 1,000
changes at each speed, which takes about two minutes for the example.

    tmp/belt compare coop.json

Its finds join the table. `found: income` earned the most within the pace, `found: even` shares the work
better for nearly as much, and `found: nearest` came closest where nothing kept the pace. The search and
these names go by the first day's income, while every choice among the table's rows goes by the average.
`--tries 5000` looks five times as long, and finds 6% more income in the example without its rhythms.

If no row keeps the pace, `compare` counts the *simple plans*: the ways to give each sorter a station
and one saleable material above 0%, with their own pace as a rhythm if they accept one. Three sorters,
three stations and three materials make 162. If there are at most `--tries`, it tries them all at every
speed, and the one that earns most on the first day within the pace becomes that speed's `found: income`.

## The limits of the advice
**The search can miss the best plan,** most of all when the pace is tight.

**More tries can find a poorer plan,** so paste the last plan into the file before you search again. For
the setup in test/more-tries.json, the recommended plan averages R$ 12.59 with 5,000 tries, and R$ 13.01
with 1,000.

**No number of days promises the next one.** `compare` checks the pace on `--days` days, from 1 to 30 and
10 by default. They're the day of `--seed`, which is 1 by default, and those of the next seeds, each just
as `show` runs it. More days make it likelier that the pace is kept, and cost income. Only a rhythm holds
on every day. This is how the example's recommended plans did on the 100 seeds after those checked.

| Who accepts a rhythm | `--days` | The recommended plan's first-day income | Unchecked days over the pace |
|-|-|-|-|
| Nobody | 1 | R$ 1,970.87 | 92 of 100 |
| Nobody | 5 | R$ 1,507.74 | 13 of 100 |
| Nobody | 10 | R$ 1,338.25 | 6 of 100 |
| Everyone but João, as printed | 10 | R$ 2,697.36 | 9 of 100 |

Without rhythms, the plans for 5 and 10 days leave the PET unsorted. With them, 87% of it reaches
its bin, and it's only João who exceeds his pace on those nine days. But "9 of 100" is one seed's luck.
The example's plan for `--seed 2` exceeds the pace on 37 of seeds 101 to 200.

**A buyer may refuse a bale that the report counts.** A bale over its limit is valued at the lower price,
however much of it is rubbish. So a plan's details give a warning if more than 25% of the weight in a
material's bins is something else.

**Nothing has been compared with a real belt.**

## How long it takes
Each try simulates at least one whole shift. So a run gets longer with more sorters, a longer shift,
more items fed, more speeds, more `--tries` and more `--days`. On four cores the example takes about two
minutes, but twelve sorters on an 8-hour shift at 1,200 kg an hour take over a quarter of an hour. Each
speed uses one core. `--tries 0` gives a first answer in seconds, though usually a poorer one.

Ten days take about three times as long as one on the example, and can take ten to fifteen times as
long if nearly every plan keeps the pace. Trying the simple plans adds up to `--tries` more at each speed.

When standard error is a terminal, `compare` shows there how far it has got, about every five seconds.

## Rhythms
Without a rhythm, a sorter grabs as fast as their hands allow, whatever their pace. So whoever meets a
plentiful material first exceeds it. With one, they work steadily and let some pass to the next person.
A member agrees to that with `"accepts_rhythm": true`, and their post can then have a `rhythm`, from 1 to
their own pace:

    { "station": 4, "sorter": "Davi", "picks": ["PET"], "rhythm": 28 }

After each pick, Davi picks nothing for 60/28 seconds, rounded up to a tenth, which makes 2.2. He waits
for `seconds_per_pick` if that's longer. Idle time isn't saved up, so he never makes more than 28 picks
in any 60 seconds. His load is still measured against his own pace.

A plan's details list each rhythm. `Seconds apart` is that wait. `Let pass` counts the items that the
sorter never picked, but could have at some moment if not for the rhythm. `Lost` counts those of
them that ended in the rejects.

`compare` tries each assignment again as `NAME + rhythm`, where everyone who accepts a rhythm and
has none gets their own pace as one. The search may also give, change or remove their rhythms, since
a lower one passes work down the belt. If everyone accepts a rhythm, a plan is always recommended.
It may still leave someone without one, and the report only promises every day if it doesn't.

## Keeping an assignment
A new routine takes effort to learn, and may earn very little more. To keep one of the file's
assignments unless that costs too much, give its name, in upper or lower case:

    tmp/belt compare coop.json --keep usual

`compare` takes that assignment's best-paid row that keeps the pace, at whichever speed. A tie goes
to the smaller gap, and then to the earlier row. That row is recommended if it gives up at most
`income_for_habit_percent`, 5 by default, of the average income of the plan that would be
recommended otherwise, and the report then names both. That plan may itself give up some income for
even work. The table stays the same, apart from its star.

If keeping it costs more than that, or the assignment exceeds the pace at every speed, as the example's
`usual` does, the report says so before its advice. If it's recommended anyway, nothing changes.
`NAME + rhythm` counts as another assignment, so to keep it, write it in the file with its rhythms.
A name that isn't in the file is refused before any plan is tried.

## The setup file
The example's figures are made up. Write decimals with a point. Defaults are in brackets.

| Field | Meaning |
|-|-|
| `shift_minutes` | How long the belt runs. |
| `picks_per_minute` | The comfortable pace: the most picks that anyone should make in any minute. |
| `seconds_per_pick` [1] | How long one grab takes. |
| `mistake_percent` [2] | Items taken for another material at 10 m/min. Twice the speed doubles it. |
| `income_for_evenness_percent` [2] | How much income you'd give up to share the work more evenly. |
| `income_for_habit_percent` [5] | How much income you'd give up to keep the assignment that `--keep` names, from 0 to 100 with up to two decimals. |
| `belt` | `length_cm`, `width_cm`, `feed_kg_per_hour`, and the speeds to compare in `meters_per_minute`. |
| `belt.stations` | `at_cm` from the head of the belt, `side`, and how many `bins` fit there [3]. |
| `materials` | `name`, `percent` of the mix by weight, and a typical `item_grams` and `item_cm`. |
| a material's `bale` | Its `kg`, `price` per kg, contamination `limit_percent` by weight, and `lower_price`. Leave it out for what nobody buys. |
| `sorters` | `name`, `reach_cm` from the belt's edge, a gentler `picks_per_minute` for anyone who wants one, and `accepts_rhythm` [false]. |
| `assignments` [none] | A `name`, and `posts` that give each `sorter` a `station` (from 1), what they pick, and a `rhythm` [none]. |

## What's proved
These rules hold for any setup, seed and plan, in every run that finishes. The proofs cover the
simulation and the choice among the table's plans. The steps around those are only tested: reading
your file and its assignments, drawing the items, and printing the report.

- **Items.** Every item ends in one bin, in the rejects if it went over the end, or still on the belt.
  It's counted once, under its own material and where it ended. A reject counts as covered if it was
  covered as it fell, and only then.
- **Picks.** Nobody picks an item that's already taken, out of their reach, or covered by another
  lying over its center. Each pick goes into one of that sorter's own bins.
- **Bales.** What goes into a material's bins goes into its bales, and counts as contamination if it's
  something else. A bale over its limit earns the lower price, and any other the full price. Income
  is the value of the finished and started bales. What's missed is the saleable rejects at full price.
- **Work.** A sorter's picks, busiest minute and load come from the picks that they made, and are
  measured against their own pace. The gap is the highest load less the lowest.
- **The days.** Every plan in the table is run on the days that `--seed` and `--days` ask for. A day is
  marked as over if someone exceeds their pace in any 60 seconds of it, and only then. A plan's
  average is the mean of what it earns on those days, rounded down.
- **The pace.** A plan is recommended only if everyone keeps their pace on every day checked. If the
  table has such a plan, one is always recommended.
- **Simple plans.** If one keeps the pace at one of the speeds on every day checked, and they number
  at most `--tries`, a plan is recommended.
- **The choice.** Among the plans that keep the pace and average within `income_for_evenness_percent` of
  the best paid that does, one with the smallest gap is recommended, unless `--keep` replaces it.
- **Keeping an assignment.** A plan that `--keep` puts in its place keeps the pace too, and gives up at
  most `income_for_habit_percent` of the replaced plan's average income. The rest of what `--keep` does is
  only partly proved, and is listed below as tested.
- **Rhythms.** Someone with a rhythm of N never makes more than N picks in any 60 seconds, on any
  day. No plan in the table gives a rhythm to someone who doesn't accept one, or one above their own
  pace. So if everyone in a plan has one, nobody exceeds their pace on any day. If everyone accepts
  one, a plan is always recommended, even with `--tries 0`.

Gaps are the first day's, and both percentages hold for the average of the days checked. On any one
day the recommended plan may give up more, and someone without a rhythm may exceed their pace on a day
that wasn't checked. A plan that isn't in the table may be better, even one that the search tried, or
keep the pace when none in it does.

That the items land in order and within the shift is checked as each is drawn, and the proofs rely
on that check.

## What's only tested
The tests check the following on some setups, and no proof covers them for all.

- That sorters pick at all, what they choose, who gets an item that two go for, their mistakes, how
  long a grab takes, that a rhythm's wait is no longer than it should be, and which items it holds
  them back from. These are compared with a slow, plain model, on belts of many sizes.
- The counts of `Let pass` and `Lost`.
- That the details warn of just those materials that a buyer may refuse.
- That a plan's figures don't depend on the order in which the sorters are listed.
- That the drawn items follow the mix, and their sizes, weights and places.
- Which plans are in the table: each of your assignments at each speed, with and without rhythms
  added, and what the search finds. That includes the first day's best plan of all that it tried, the
  finds' names, that the search makes all of its `--tries`, and that it loses nothing by skipping the
  later days of a plan that earns too little.
- That the simple plan which is found is the best paid at its speed, and that none is tried when a
  row keeps the pace or there are too many.
- That the search makes exactly the finds in the reports that are kept in test/expected/.
- That each plan in the table can be worked, with one sorter to a station and enough bins.
- That progress is shown on a terminal and nowhere else, and counts every plan.
- Ties between equally even plans.
- That `--keep` recommends the assignment that you named whenever it can, takes its best-paid row,
  settles ties, prints the right reason when it can't, and leaves the table's rows and figures as they
  were. That without `--keep`, `income_for_habit_percent` changes nothing.
- That the Pace column counts the days that were marked as over, and that it and the Average column
  agree with `show`.
- That the example's recommended plan earns R$ 1,338.25 on the first day without rhythms. With them,
  slow/example.sh checks that it sorts the PET and earns at least R$ 2,400.
- That a try costs no more than the one before, up to 160,000 of them. slow/tries.sh checks that a
  million finish quickly on a short shift.
- That your assignments are run with the stations, materials and rhythms that you wrote, and that
  `show` runs the assignment, speed and seed that you ask for.
- Reading the file and the options, including rhythms, `--seed`, `--days` and `--keep`, and the exit codes.
- The printed report and each sorter's equal share, against a shift that was worked out by hand.

## Running the checks
These two commands prove the claims, and run the tests and the scripts in test/. Every change has to
pass both.

    stet prove --thorough
    stet test --thorough --scripts

The scripts in slow/ take a minute or two each, so they're run by hand. Each needs an empty folder to work
in and the built program's path in `PROGRAM`, and exits with 0 if it passes. Run these from the project's top.

    stet build -o tmp/belt
    top=$PWD
    (cd "$(mktemp -d)" && PROGRAM="$top/tmp/belt" sh "$top/slow/example.sh" && echo passed)
    (cd "$(mktemp -d)" && PROGRAM="$top/tmp/belt" sh "$top/slow/tries.sh" && echo passed)

To read the code, start at `compare` in src/comparison.stet. It takes its plans from search.stet and
simple.stet, its table from rows.stet and its choice from advice.stet, and keep.stet decides `--keep`.
Each module's tests are beside it, and those in src/end_to_end/ run the whole command.
