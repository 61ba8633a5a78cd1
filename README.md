# Sorting Belt Stations

`belt` helps a waste pickers' cooperative choose how fast to run its sorting belt, and who picks
what at which station. It simulates shifts for each plan, compares them by bales, material missed
and how evenly the work falls, and recommends one that keeps everyone within their chosen pace.

    stet build -o tmp/belt
    tmp/belt example > coop.json    # then edit it to describe your cooperative
    tmp/belt compare coop.json      # takes about half a minute
    tmp/belt show coop.json --assignment usual --speed 10 --seed 2

`compare` tries your assignments at each speed, and searches for better ones: `found: income` earned
the most within the pace, `found: even` shares the work better for nearly as much, and
`found: nearest` came closest where nothing kept the pace. The search can miss the best plan, most
of all when the pace is tight. `--tries 5000` looks five times as long, and finds 6% more income in
the example. `--tries 0` tries only your assignments and one guess.

`show` describes one plan. Each `--seed` is a different day's items.

`compare` checks the pace on `--days` days, from 1 to 30 and 10 by default: the seed's and the next
seeds', each just as `show` runs it. A plan keeps the pace only if everyone does on all of them, and
`OVER 2/10` means that someone exceeded it on two. Every other figure is the first day's.

**No number of days promises the next one.** More days make it likelier, and cost income. For the
example, with the 100 seeds after those that were checked:

| `--days` | The recommended plan's income | Unchecked days over the pace |
|-|-|-|
| 1 | R$ 1,970.87 | 92 of 100 |
| 5 | R$ 1,507.74 | 13 of 100 |
| 10 | R$ 1,338.25 | 6 of 100 |

The plans for 5 and 10 days leave the PET unsorted.

Ten days take twice as long as one on the example, and ten to fifteen times as long if nearly every
plan keeps the pace.

The exit code is 1 if no plan can be recommended, 2 for a mistake in the file or the options, and 3
if the output couldn't be written.

## The setup file
The example's figures are made up. Write decimals with a point. Defaults are in brackets.

| Field | Meaning |
|-|-|
| `shift_minutes` | How long the belt runs. |
| `picks_per_minute` | The comfortable pace: the most picks that anyone should make in any minute. |
| `seconds_per_pick` [1] | How long one grab takes. |
| `mistake_percent` [2] | Items taken for another material at 10 m/min. Twice the speed doubles it. |
| `income_for_evenness_percent` [2] | How much income you'd give up to share the work more evenly. |
| `belt` | `length_cm`, `width_cm`, `feed_kg_per_hour`, and the speeds to compare in `meters_per_minute`. |
| `belt.stations` | `at_cm` from the head of the belt, `side`, and how many `bins` fit there [3]. |
| `materials` | `name`, `percent` of the mix by weight, and a typical `item_grams` and `item_cm`. |
| a material's `bale` | Its `kg`, `price` per kg, contamination `limit_percent` by weight, and `lower_price`. Leave it out for what nobody buys. |
| `sorters` | `name`, `reach_cm` from the belt's edge, and a gentler `picks_per_minute` for anyone who wants one. |
| `assignments` [none] | A `name`, and `posts` that give each `sorter` a `station` (from 1) and what they pick. |

## What's proved
These hold for any setup, seed, days and plan, in every run that finishes. They start from the setup as it
was read and the items as they were drawn, and stop at the figures that are handed to the report.

- **Items.** Each drawn item is fed exactly once. It ends in one bin, or else in the rejects if it
  went over the end and on the belt if it didn't. It's counted once, under its own material and that
  ending. A reject is marked as covered exactly if it was hidden as it fell.
- **Picks.** Nobody picks an item that's covered, already taken, or outside their own reach from
  their own station. It goes into one of the bins that they were assigned.
- **Bales.** Each binned item goes into the bale of its bin's material, as foreign weight if it's
  something else. A bale over its limit earns exactly the lower price, and any other the full price.
  The income is the sum of the finished and started bales' values, and what's missed is the full
  price of the saleable rejects.
- **Work.** A sorter's picks and busiest minute are exactly those that they made on the belt, and are
  judged by the pace that they chose. The loads and the gap follow from those.
- **The days.** Every plan in the table is run on the same days, those that `--seed` and `--days` ask
  for, and has the first day's figures. A day is marked as over exactly if someone exceeds their pace
  in some 60 seconds of it.
- **The recommendation.** A plan is recommended only if nobody exceeds their pace on any day checked,
  and one always is if any plan in the table keeps the pace on them all. It gives up no more than
  `income_for_evenness_percent` of the income of any that does, and no plan in the table that meets
  both conditions is more even. Nothing is proved about a day that wasn't checked, or about plans
  that aren't in the table.

That the items land in order and within the shift is checked as each is drawn, and the proofs rely
on that check.

## What's only tested
- That sorters pick at all, what they choose, who gets an item that two go for, their mistakes and
  how long a grab takes. These are compared with a slow, plain model, on belts of many sizes.
- That a plan's figures don't depend on the order in which the sorters are listed.
- That the drawn items follow the mix, and their sizes, weights and places.
- Which plans are in the table: each of your assignments at each speed, and what the search finds.
  That includes the best plan of all those that it tried, the finds' names, and that the search makes all
  of its `--tries`.
- That each of those plans can be worked, with one sorter to a station and enough bins.
- Ties between equally even plans.
- That the Pace column counts the days that were marked as over, and agrees with `show`.
- That the example's recommended plan earns at least R$ 1,150.
- Reading the file and the options, including `--seed` and `--days`, and the exit codes.
- The printed report and each sorter's equal share, against a shift that was worked out by hand.

Nothing has been compared with a real belt.
