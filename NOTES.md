# Notes

## Open questions
- **What is it to fail a graded condition that's mandatory?** Taken as anything short of full credit,
  unless the query gives a lower pass mark.
- **Does a mandatory condition count inside an "or" or a "not"?** The spec says "always", so it does,
  just as it's written. To rule something out, negate it first and make the negation mandatory.
- **Are items with no credit at all returned?** Not by default, so that a strict search returns just
  what a Boolean one would.

## Rules that must always hold
1. At full strictness with equal weights, yes-or-no conditions behave exactly like Boolean logic.
2. Doing better on a condition that isn't negated never lowers an item's score.
3. An item that fails a mandatory condition is never returned.
4. Skipping evaluations never changes the top results: their items, order, scores or explanations.
5. All that an item lost is traced to conditions, and none of it to a condition that it met in full.
6. A costly condition is evaluated at most once for an item, and only if the answer may be needed.
