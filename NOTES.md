# Notes

## Open questions
- **Is one day enough to judge the pace?** We judge it on the one seeded shift, and the search finds
  plans that only just keep it there. The example's recommended plan exceeds it on 92 of 100 other
  days, by up to 8 picks in the worst minute. We could judge several days, which is slower, earns less
  and still promises nothing of the next. Or sorters could let items pass once they're at their pace,
  so that no plan could exceed it.
- **Over how long is the pace measured?** The spec doesn't say. We take the reading that protects
  the sorters most: a plan exceeds the pace if anyone makes more picks than that in any 60 seconds.
  An average over the shift would pass more plans.
- **May a plan leave someone with almost nothing to do?** We allow it. At a tight pace, the search
  gives people rare materials, and such a plan is recommended however little it earns. The members
  could set a least load or income instead.
- **Does an unfinished bale count?** It isn't sold, and is never counted among the finished bales.
  But it's finished on a later day, so plans are ranked by finished and started bales together.
  Otherwise the best plan would throw away cans, which take days to fill a bale. Its price goes by
  its contamination so far, which is largely luck while it has few items.
- **Does a faster belt bring more material?** We say no: the cooperative has what was collected, and
  feeds it at one rate. A slow belt piles it up, and a fast one spreads it out and hurries it past.
- **How much income is even work worth?** The members say, as a percentage. It's 2% if they don't.
- **Can two stations be on the same spot, or an item be wider than the belt?** We accept both, since
  the spec gives no room for a person, and center such an item. Refusing them would catch more typos.

## Rules that must always hold
1. Every item ends in one bin, in the rejects or still on the belt. None is lost or counted twice.
2. Nobody picks an item that's covered, or that's out of their reach.
3. A plan that makes any of us exceed our chosen pace is never recommended.
4. A bale over its contamination limit earns only the lower price.
5. Plans are compared fairly: each gets the same items, and the same seed gives the same answer.

## Other rules
- Sorters grab as fast as their hands allow. The chosen pace rules plans out, and slows nobody down.
- A sorter takes the item of theirs that looks most valuable, and of two equal ones the further along.
- If two go for one item at once, it falls to the one who has rested longer, then to the lower station.
- Reach is a circle around the station, and has to include an item's center.
- Items are squares. One is covered while a later one lies over its center, and is freed if that's picked.
- Items land at random moments, and weigh from half to one and a half times the typical weight.
- A mistaken item looks the same to everyone, most often like a common material of similar weight.
- Everyone has a station of their own and picks at least one material. What nobody buys has no bin.
- The search never adds a material that's listed at 0%. Something in the mix has to be saleable.
- The belt and the bins start empty. What's on the belt at the end is neither earned nor missed.
- A material's bins are baled together, in the order that the items were fed. The item that brings a
  bale up to weight finishes it, and it's paid by its whole weight, rounded down to the centavo.
- A bale exactly at its limit earns the full price. A started bale is valued by the same rule.
- The recommended assignment is printed as `new`, or as `new2` and so on if the file has that name.
- The income is shared equally among the sorters, and each share is rounded down to the centavo.
- Missed material is what's in the rejects, at its full price. It leaves out items in the wrong bin.
- Load is a sorter's picks as a whole percentage of what their own pace allows in a shift.
- Between equally even plans, the higher income wins, then less missed, then the earlier in the table.
- Names match whatever their case. The mix has to add up to 100%, and an unknown field is refused.
- A shift is at most 24 hours and 5,000 items a minute, since all its items are held in memory.
