# Sorting Belt Stations

`belt` helps a waste pickers' cooperative choose how fast to run its sorting belt, and who picks
what at which station. It simulates shifts for each plan, compares them by bales, material missed
and how evenly the work falls, and recommends one that keeps everyone within their chosen pace.

    stet build -o tmp/belt
    tmp/belt example > coop.json    # then edit it to describe your cooperative
    tmp/belt compare coop.json      # about two minutes for the example
    tmp/belt show coop.json --assignment usual --speed 10 --seed 2

`compare` tries your assignments at each speed, and searches for better ones: `found: income` earned
the most within the pace, `found: even` shares the work better for nearly as much, and
`found: nearest` came closest where nothing kept the pace. The search can miss the best plan, most
of all when the pace is tight. `--tries 5000` looks five times as long, and finds 6% more income in
the example without its rhythms. `--tries 0` tries only your assignments and one guess.

If no row keeps the pace, `compare` counts the *simple plans*: the ways to give each sorter a station
and one saleable material above 0%, with their own pace as a rhythm if they accept one. Three sorters,
three stations and three materials make 162. If there are at most `--tries`, it tries them all at every
speed, and the one that earns most on the first day within the pace becomes that speed's `found: income`.

`show` describes one plan. Each `--seed` is a different day's items.

A bale over its limit is valued at the lower price, however much of it is rubbish. So if more than 25%
of the weight in a material's bins is something else, a plan's details warn that a buyer may refuse it.

`compare` checks the pace on `--days` days, from 1 to 30 and 10 by default: the seed's and the next
seeds', each just as `show` runs it. A plan keeps the pace only if everyone does on all of them, and
`OVER 2/10` means that someone exceeded it on two.

`Average R$` is a plan's mean income over those days, rounded down to the centavo. The choice among the
table's rows goes by it: the best paid, both percentages, ties and `--keep`. Every other figure is the
first day's, and so is the income that the search and the names of its finds go by.

**No number of days promises the next one.** More days make it likelier, and cost income. Only a
rhythm holds on every day. For the example, with the 100 seeds after those that were checked:

| Who accepts a rhythm | `--days` | The recommended plan's first-day income | Unchecked days over the pace |
|-|-|-|-|
| Nobody | 1 | R$ 1,970.87 | 92 of 100 |
| Nobody | 5 | R$ 1,507.74 | 13 of 100 |
| Nobody | 10 | R$ 1,338.25 | 6 of 100 |
| Everyone but João, as printed | 10 | R$ 2,697.36 | 9 of 100 |

Without rhythms, the plans for 5 and 10 days leave the PET unsorted. With them, 87% of it reaches
its bin, and it's only João who exceeds his pace on those nine days.

The exit code is 1 if no plan can be recommended, 2 for a mistake in the file or the options, and 3
if the output couldn't be written.

## How long it takes
Each try simulates at least one whole shift. So a run gets longer with more sorters, a longer shift,
more items fed, more speeds, more `--tries` and more `--days`. On four cores the example takes about two
minutes, but twelve sorters on an 8-hour shift at 1,200 kg an hour take over a quarter of an hour. Each
speed uses one core. `--tries 0` gives a first answer in seconds, though usually a poorer one.

Ten days take about three times as long as one on the example, and can take ten to fifteen times as
long if nearly every plan keeps the pace. Trying the simple plans adds up to `--tries` more at each speed.

When standard error is a terminal, `compare` shows there how far it has got, about every five seconds.

## Rhythms
Without a rhythm, a sorter grabs as fast as their hands allow, so whoever meets a plentiful material
first exceeds their pace. With one, they work steadily and let some pass to the next person. A member
agrees to that with `"accepts_rhythm": true`, and their post can then have a `rhythm`, from 1 to their
own pace:

    { "station": 4, "sorter": "Davi", "picks": ["PET"], "rhythm": 28 }

After each pick, Davi picks nothing for 60/28 seconds, rounded up to 2.2, or for `seconds_per_pick`
if that's longer. Idle time isn't saved up, so he never makes more than 28 picks in any 60 seconds.
His load is still measured against his own pace.

A plan's details list each rhythm. `Seconds apart` is that wait. `Let pass` counts the items that the
sorter never picked, but could have at some moment if not for the rhythm. `Lost` counts those of
them that ended in the rejects.

`compare` tries each assignment again as `NAME + rhythm`, where everyone who accepts a rhythm and
has none gets their own pace as one. The search may also give, change or remove their rhythms, since
a lower one passes work down the belt. If everyone accepts a rhythm, a plan is always recommended.
It may still leave someone without one, and the report only promises every day if it doesn't.

## Staying with an assignment
A new routine takes effort to learn, and may earn very little more. To stay with one of the file's
assignments unless that costs too much, give its name, in upper or lower case:

    tmp/belt compare coop.json --keep usual

`compare` takes that assignment's best-paid row that keeps the pace, at whichever speed. A tie goes
to the smaller gap, and then to the earlier row. That row is recommended if it gives up at most
`income_for_habit_percent`, 5 by default, of the average income of the plan that would be
recommended otherwise, and the report then names both. That plan may itself give up some income for
even work. The table stays the same, apart from its star.

If staying costs more than that, or the assignment exceeds the pace at every speed, as the example's
`usual` does, the report says so before its advice. If it's recommended anyway, nothing changes.
`NAME + rhythm` counts as another assignment, so to keep it, write it in the file with its rhythms.
A name that isn't in the file is refused before any plan is tried.

## The setup file
The example's figures are made up. Write decimals with a point. Defaults are in brackets.

| Field | Meaning |
|-|-|
| `shift_minutes` | How long the belt runs. |
| `picks_per_minute` | The comfortable pace: the most picks that anyone should make in any minute. |
| `seconds_per_pick` [1] | How long one grab takes. |
| `mistake_percent` [2] | Items taken for another material at 10 m/min. Twice the speed doubles it. |
| `income_for_evenness_percent` [2] | How much income you'd give up to share the work more evenly. |
| `income_for_habit_percent` [5] | How much income you'd give up to stay with the assignment that `--keep` names, from 0 to 100 with up to two decimals. |
| `belt` | `length_cm`, `width_cm`, `feed_kg_per_hour`, and the speeds to compare in `meters_per_minute`. |
| `belt.stations` | `at_cm` from the head of the belt, `side`, and how many `bins` fit there [3]. |
| `materials` | `name`, `percent` of the mix by weight, and a typical `item_grams` and `item_cm`. |
| a material's `bale` | Its `kg`, `price` per kg, contamination `limit_percent` by weight, and `lower_price`. Leave it out for what nobody buys. |
| `sorters` | `name`, `reach_cm` from the belt's edge, a gentler `picks_per_minute` for anyone who wants one, and `accepts_rhythm` [false]. |
| `assignments` [none] | A `name`, and `posts` that give each `sorter` a `station` (from 1), what they pick, and a `rhythm` [none]. |

## What's proved
These rules hold for any setup, seed and plan, in every run that finishes. The proofs cover the
simulation and the choice among the table's plans. The steps around those are only tested: reading
your file and its assignments, drawing the items, and printing the report.

- **Items.** Every item ends in one bin, in the rejects if it went over the end, or still on the belt.
  It's counted once, under its own material and where it ended. A reject counts as covered if it was
  covered as it fell, and only then.
- **Picks.** Nobody picks an item that's already taken, out of their reach, or covered by another
  lying over its center. Each pick goes into one of that sorter's own bins.
- **Bales.** What goes into a material's bins goes into its bales, and counts as contamination if it's
  something else. A bale over its limit earns the lower price, and any other the full price. Income
  is the value of the finished and started bales. What's missed is the saleable rejects at full price.
- **Work.** A sorter's picks, busiest minute and load come from the picks that they made, and are
  measured against their own pace. The gap is the highest load less the lowest.
- **The days.** Every plan in the table is run on the days that `--seed` and `--days` ask for. A day is
  marked as over if someone exceeds their pace in any 60 seconds of it, and only then. A plan's
  average is the mean of what it earns on those days, rounded down.
- **The pace.** A plan is recommended only if everyone keeps their pace on every day checked. If the
  table has such a plan, one is always recommended.
- **Simple plans.** If one keeps the pace at one of the speeds on every day checked, and they number
  at most `--tries`, a plan is recommended.
- **The choice.** Among the plans that keep the pace and average within `income_for_evenness_percent` of
  the best paid that does, one with the smallest gap is recommended, unless `--keep` replaces it.
- **Staying.** A plan that `--keep` puts in its place keeps the pace too, and gives up at most
  `income_for_habit_percent` of the replaced plan's average income. The rest of what `--keep` does is
  only partly proved, and is listed below as tested.
- **Rhythms.** Someone with a rhythm of N never makes more than N picks in any 60 seconds, on any
  day. No plan in the table gives a rhythm to someone who doesn't accept one, or one above their own
  pace. So if everyone in a plan has one, nobody exceeds their pace on any day. If everyone accepts
  one, a plan is always recommended, even with `--tries 0`.

Gaps are the first day's, and both percentages hold for the average of the days checked. On any one
day the recommended plan may give up more, and someone without a rhythm may exceed their pace on a day
that wasn't checked. A plan that isn't in the table may be better, even one that the search tried, or
keep the pace when none in it does.

That the items land in order and within the shift is checked as each is drawn, and the proofs rely
on that check.

## What's only tested
- That sorters pick at all, what they choose, who gets an item that two go for, their mistakes, how
  long a grab takes, that a rhythm's wait is no longer than it should be, and which items it holds
  them back from. These are compared with a slow, plain model, on belts of many sizes.
- The counts of `Let pass` and `Lost`.
- That the details warn of just those materials that a buyer may refuse.
- That a plan's figures don't depend on the order in which the sorters are listed.
- That the drawn items follow the mix, and their sizes, weights and places.
- Which plans are in the table: each of your assignments at each speed, with and without rhythms
  added, and what the search finds. That includes the first day's best plan of all that it tried, the
  finds' names, that the search makes all of its `--tries`, and that it loses nothing by skipping the
  later days of a plan that earns too little.
- That the simple plan which is found is the best paid at its speed, and that none is tried when a
  row keeps the pace or there are too many.
- That a file in which nobody accepts a rhythm gets the finds that it did before there were any.
- That each plan in the table can be worked, with one sorter to a station and enough bins.
- That progress is shown on a terminal and nowhere else, and counts every plan.
- Ties between equally even plans.
- That `--keep` stays with the assignment that you named whenever it can, takes its best-paid row,
  settles ties, prints the right reason when it can't, and leaves the table's rows and figures as they
  were. That without `--keep`, `income_for_habit_percent` changes nothing.
- That the Pace column counts the days that were marked as over, and that it and the Average column
  agree with `show`.
- That the example's recommended plan earns R$ 1,338.25 on the first day without rhythms. With them,
  slow/example.sh checks that it sorts the PET and earns at least R$ 2,400. That script is run by hand.
- That a try costs no more than the one before, up to 160,000 of them. slow/tries.sh, which is also run
  by hand, checks that a million finish quickly on a short shift.
- That your assignments are run with the stations, materials and rhythms that you wrote, and that
  `show` runs the assignment, speed and seed that you ask for.
- Reading the file and the options, including rhythms, `--seed`, `--days` and `--keep`, and the exit codes.
- The printed report and each sorter's equal share, against a shift that was worked out by hand.

Nothing has been compared with a real belt.
