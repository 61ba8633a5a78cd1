# Notes

## Rules that must always hold
1. Every item ends in one bin, in the rejects or still on the belt. None is lost or counted twice.
2. Nobody picks an item that's covered, or that's out of their reach.
3. A bale over its contamination limit earns only the lower price.
4. A plan is recommended only if everyone keeps their pace on every day checked, with or without
   `--keep`. One always is if a row of the table keeps it, if everyone accepts a rhythm, or if a simple
   plan keeps it and the simple plans number at most `--tries`.
5. Plans are compared fairly: each is judged on the same days' items, `show` with those seeds agrees
   with its Average and Pace columns, and the same seed gives the same answer.
6. Only someone who accepts a rhythm is given one, and it's never above their own pace. With a rhythm
   of N, they never make more than N picks in any 60 seconds, on any day, checked or not.
7. Even work never gives up more than `income_for_evenness_percent` of the table's best average income
   within the pace.
8. `--keep` changes nothing in the table but where the star is, and never gives up more than
   `income_for_habit_percent` of the average income of the plan that would be recommended otherwise.

## Other rules
These are the ones that neither SPEC.md nor README.md gives.

### The file and the options
- Names match whatever their case, and an unknown field is refused.
- The mix has to add up to 100%, and something in it has to be saleable.
- Everyone has a station of their own and picks at least one material. What nobody buys has no bin.
- A rhythm that's out of range or isn't accepted is refused when its assignment is used, naming the sorter.
- Two stations on one spot are accepted, and so is an item that's wider than the belt, which is centered.
- A shift is at most 24 hours and 5,000 items a minute, since all its items are held in memory.
- Days that would run past the largest seed are refused, even the default ten.

### The belt and the sorters
- The belt and the bins start empty. What's on the belt at the end is neither earned nor missed.
- Items land at random moments, and weigh from half to one and a half times the typical weight.
- The feed rate doesn't follow the speed: a slow belt piles items up, and a fast one spreads them out.
- Items are squares. One is covered while a later one lies over its center, and is freed if that's picked.
- Reach is a circle around the station, and has to include an item's center.
- A sorter takes the item of theirs that looks most valuable, and of two equal ones the further along.
- If two go for one item at once, it falls to the one whose last pick was earlier, then to the lower
  station. The other isn't counted as letting it pass at that moment.
- A mistaken item looks the same to everyone, most often like a common material of similar weight.
- Nobody waits for their rhythm before their first pick. What they let pass still covers what's beneath it.

### The money
- A material's bins are baled together, in the order that the items were fed. The item that brings a
  bale up to weight finishes it, and it's paid by its whole weight, rounded down to the centavo.
- A bale exactly at its limit earns the full price. A started one is priced by its contamination so far.
- The warning about a buyer goes by the first day's exact weights, finished and started bales together.
  So exactly 25% gets none, and 25.4% gets one that says 25%.
- The income is shared equally among the sorters, and each share is rounded down to the centavo.

### The search and the table
- `NAME + rhythm` is left out if an earlier row at that speed has the same plan, rhythms included.
- The search starts from the file's assignments, with and without rhythms added, and from a first guess
  that has them added. It never adds a material that's listed at 0%.
- The nearest plan is judged by its first day over the pace: the later and the fewer picks, the nearer.
- Of two simple plans that earn the same, the find is the one that gives the first sorter the lower
  station, then the earlier material, and so on. It never replaces one of the file's rows.

### The advice
- Rows are chosen by their average as it's printed. Between equally even ones, the higher average wins,
  then less missed, then the earlier in the table.
- A plan may leave someone nearly idle, however little it earns, since the report shows each load.
- A plan isn't preferred for having rhythms.
- For `--keep NAME`, a find or another of the file's assignments never counts as NAME, even if it has
  the same posts or is printed with the same name.
- With no plan, the advice always says that the search may have missed one, even if every simple one was tried.
