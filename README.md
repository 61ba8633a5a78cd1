# Sorting Belt Stations

`belt` helps a waste pickers' cooperative choose how fast to run its sorting belt, and who picks
what at which station. It simulates a shift for each plan, compares them by bales, material missed
and how evenly the work falls, and recommends one that keeps everyone within their chosen pace.

    stet build -o tmp/belt
    tmp/belt example > coop.json    # then edit it to describe your cooperative
    tmp/belt compare coop.json      # takes about half a minute
    tmp/belt show coop.json --assignment usual --speed 10 --seed 2

`compare` tries your assignments at each speed, and searches for better ones: `found: income` earned
the most within the pace, `found: even` shares the work better for nearly as much, and
`found: nearest` came closest where nothing kept the pace. The search can miss the best plan, most
of all when the pace is tight. `--tries 5000` looks five times as long, and `--tries 0` tries only
your assignments and one guess.

`show` describes one plan. Each `--seed` is a different day's items. A plan that just keeps the pace
on one day can exceed it on another, so try a few before you adopt it.

The exit code is 1 if no plan can be recommended, 2 for a mistake in the file or the options, and 3
if the output couldn't be written.

## The setup file
The example's figures are made up. Write decimals with a point. Defaults are in brackets.

| Field | Meaning |
|-|-|
| `shift_minutes` | How long the belt runs. |
| `picks_per_minute` | The comfortable pace: the most picks that anyone should make in any minute. |
| `seconds_per_pick` [1] | How long one grab takes. |
| `mistake_percent` [2] | Items taken for another material at 10 m/min. Twice the speed doubles it. |
| `income_for_evenness_percent` [2] | How much income you'd give up to share the work more evenly. |
| `belt` | `length_cm`, `width_cm`, `feed_kg_per_hour`, and the speeds to compare in `meters_per_minute`. |
| `belt.stations` | `at_cm` from the head of the belt, `side`, and how many `bins` fit there [3]. |
| `materials` | `name`, `percent` of the mix by weight, and a typical `item_grams` and `item_cm`. |
| a material's `bale` | Its `kg`, `price` per kg, contamination `limit_percent` by weight, and `lower_price`. Leave it out for what nobody buys. |
| `sorters` | `name`, `reach_cm` from the belt's edge, and a gentler `picks_per_minute` for anyone who wants one. |
| `assignments` [none] | A `name`, and `posts` that give each `sorter` a `station` (from 1) and what they pick. |

## What's proved
- An item on the belt has one place. It leaves only for one bin or, past the end, for the rejects,
  and then never moves. The counts of where items ended add up to the number fed.
- Nobody picks an item that's covered, out of their reach or already taken. Placing a sorter's
  reach at their station is only tested.
- A plan is recommended only if each sorter's busiest minute is within their pace, and one always is
  if any plan in the table qualifies. It gives up no more than the agreed share of the income of any
  that does. Given the times of a sorter's picks, the busiest minute is never undercounted. Gathering
  those times, and each sorter's pace, is only tested.
- A bale over its limit earns exactly the lower price, and any other the full price. Baling loses no
  weight and hides no contamination. Sending each binned item to the right bale is only tested.

## What's only tested
The sorters' choices (against a slow, plain model), the seeded mix, that every plan gets the same
items, the totals, that the most even plan wins, the search, reading the file and the printed
report. Nothing has been compared with a real belt.
