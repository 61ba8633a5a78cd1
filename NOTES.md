# Notes

## Open questions
- **Over how long is the pace measured?** The spec doesn't say. We take the reading that protects
  the sorters most: a plan exceeds the pace if anyone makes more picks than that in any 60 seconds.
  An average over the shift would pass more plans.
- **Does an unfinished bale count?** It isn't sold, and is never counted among the finished bales.
  But it's finished on a later day, so plans are ranked by finished and started bales together.
  Otherwise the best plan would throw away cans, which take days to fill a bale.
- **Does a faster belt bring more material?** We say no: the cooperative has what was collected, and
  feeds it at one rate. A slow belt piles it up, and a fast one spreads it out and hurries it past.
- **How much income is even work worth?** The members say, as a percentage. It's 2% if they don't.

## Rules that must always hold
1. Every item ends in one bin, in the rejects or still on the belt. None is lost or counted twice.
2. Nobody picks an item that's covered, or that's out of their reach.
3. A plan that makes any of us exceed our chosen pace is never recommended.
4. A bale over its contamination limit earns only the lower price.
5. Plans are compared fairly: each gets the same items, and the same seed gives the same answer.
