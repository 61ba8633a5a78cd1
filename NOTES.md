# Notes

## Rules that must always hold
1. Every item ends in one bin, in the rejects or still on the belt. None is lost or counted twice.
2. Nobody picks an item that's covered, or that's out of their reach.
3. A plan on which any of us exceeds our pace, on any day checked, is never recommended. One always is
   if a plan in the table keeps it on them all.
4. A bale over its contamination limit earns only the lower price.
5. Plans are compared fairly: each is judged on the same days' items, `show` with those seeds agrees
   with its Average and Pace columns, and the same seed gives the same answer.
6. With `--days 1`, the plans, their figures and the recommendation are those of the seed's day alone.
7. Someone with a rhythm of N never makes more than N picks in any 60 seconds, on any day, checked or
   not. So if everyone accepts a rhythm, a plan is always recommended, even with `--tries 0`.
8. No plan in the table gives a rhythm to someone who doesn't accept one, or one above their own pace.
9. If nobody in a file accepts a rhythm, rhythms play no part in any answer, apart from the line of
   advice that suggests them.
10. Even work never gives up more than `income_for_evenness_percent` of the best average income within
    the pace. Staying with an assignment never gives up more than `income_for_habit_percent` of the
    average income of the plan that would be recommended otherwise. Rule 3 holds with `--keep` too.
11. `--keep` changes none of the table's rows or figures, only where the star is.
12. Without `--keep`, habit plays no part in a comparison, whatever the file's `income_for_habit_percent`.
13. If a simple plan keeps the pace, and they number at most `--tries`, a plan is recommended. A simple
    plan gives each sorter a station and one saleable material above 0%, and their own pace as a rhythm
    if they accept one.

## Other rules
- Sorters without a rhythm grab as fast as their hands allow. The chosen pace only rules plans out.
- After a pick, a rhythm of N means a wait of 60/N seconds, rounded up to a tenth, or of one grab if
  that's longer. Idle time isn't saved up, and nobody waits before their first pick.
- What's left for a rhythm's sake stays on the belt for others, and still covers what's beneath it.
- A rhythm that's out of range or isn't accepted is refused when its assignment is used, naming the sorter.
- `Let pass` counts, once each, the items that a sorter never picked, but could have on a turn when
  only the rhythm held them back. One that someone took earlier in the same glance doesn't count then.
- `Lost` counts those of them in the rejects, and not those still on the belt or in another's bin.
- `NAME + rhythm` keeps the rhythms that NAME has, and gives their own pace to the others who accept
  one. It's left out if an earlier row at that speed has the same plan, rhythms included.
- The search starts from those plans too, and its first guess has rhythms added in the same way.
- A plan isn't preferred for having rhythms, so the recommended one may leave a willing sorter without.
- A plan exceeds the pace if anyone makes more picks than their own in any 60 seconds of a day checked.
- That decides what can be recommended, which income is the best, the finds' names and exit code 1.
- The nearest plan is judged by its first day over the pace: the later and the fewer picks, the nearer.
- Simple plans are counted once, whatever the number of speeds. Of two that earn the same, the find is
  the one that gives the first sorter the lower station, then the earlier material, and so on.
- A simple plan never replaces one of the file's rows. If a speed has no nearest find, it's added.
- With no plan, the advice always says that the search may have missed one, even if every simple one was tried.
- Days that would run past the largest seed are refused, even the default ten.
- A plan may leave someone nearly idle, however little it earns, since the report shows each load.
- Plans are ranked by finished and started bales together. A started one is priced by its
  contamination so far, and is never counted among the finished bales.
- The feed rate doesn't follow the speed: a slow belt piles items up, and a fast one spreads them out.
- Even work is worth 2% of the income, unless the members say otherwise.
- Two stations on one spot are accepted, and so is an item that's wider than the belt, which is centered.
- A sorter takes the item of theirs that looks most valuable, and of two equal ones the further along.
- If two go for one item at once, it falls to the one whose last pick was earlier, then to the lower station.
- Reach is a circle around the station, and has to include an item's center.
- Items are squares. One is covered while a later one lies over its center, and is freed if that's picked.
- Items land at random moments, and weigh from half to one and a half times the typical weight.
- A mistaken item looks the same to everyone, most often like a common material of similar weight.
- Everyone has a station of their own and picks at least one material. What nobody buys has no bin.
- The search never adds a material that's listed at 0%. Something in the mix has to be saleable.
- The belt and the bins start empty. What's on the belt at the end is neither earned nor missed.
- A material's bins are baled together, in the order that the items were fed. The item that brings a
  bale up to weight finishes it, and it's paid by its whole weight, rounded down to the centavo.
- A bale exactly at its limit earns the full price. A started bale is valued by the same rule.
- The warning about a buyer goes by the first day's exact weights, finished and started bales together.
  So exactly 25% gets none, and 25.4% gets one that says 25%.
- The recommended assignment is printed as `new`, or as `new2` and so on if the file has that name.
- The income is shared equally among the sorters, and each share is rounded down to the centavo.
- Missed material is what's in the rejects, at its full price. It leaves out items in the wrong bin.
- Load is a sorter's picks as a whole percentage of what their own pace allows in a shift, whatever their rhythm.
- Rows are chosen by their average as it's printed, rounded down. It includes any days over the pace.
- Between equally even rows, the higher average wins, then less missed, then the earlier in the table.
- `--keep NAME` takes NAME's best-paid row that keeps the pace. A tie goes to the smaller gap, then to the
  earlier row. It's recommended if it's close enough, unless one of NAME's rows is recommended anyway.
- NAME's rows are that assignment's alone, one at each speed. `NAME + rhythm`, a find and another of
  the file's assignments don't count, even if they have the same posts or are printed with the same name.
- Staying is worth 5% of the income, unless the members say otherwise. That's measured from the plan that
  would be recommended otherwise, so it comes on top of what that plan gives up for even work.
- A `--keep` name that isn't among the file's assignments is refused before any plan is tried.
- Names match whatever their case. The mix has to add up to 100%, and an unknown field is refused.
- A shift is at most 24 hours and 5,000 items a minute, since all its items are held in memory.
