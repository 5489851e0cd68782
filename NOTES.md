# Notes

## Open questions
- **What is it to fail a graded condition that's mandatory?** Taken as anything short of full credit,
  unless the query gives a lower pass mark.
- **Does a mandatory condition count inside an "or" or a "not"?** The spec says "always", so it does,
  just as it's written. To rule something out, negate it first and make the negation mandatory.
- **Are items with no credit at all returned?** Not by default, so that a strict search returns just
  what a Boolean one would.
- **How hard must a search look to see that a grade isn't needed?** Deciding it exactly is as hard as
  satisfiability. So it's judged one group and one mention at a time: the item could still be returned,
  and the part could still move each group that it's in, or be blamed there. Some grades are then spent
  in vain. One is a condition that cancels out, being both wanted and negated. Another is a light part
  that could lift its own strict "or", but never up to `minimum` or past a rival in an outer group.
  A third is a part whose effect is lost in rounding, such as one with half the weight at p = 50.
- **Should an "and" with no weighted part count?** It scores 1, like an empty one, so it fully meets a
  strict "or" around it. It could be refused instead, or be left out of its group.
- **Should a group that can't be met be refused where it has no weight?** It is, though it could cost
  nothing there. So the parts of a mandatory "or" that only filters still need weights.
- **May a float round to full credit, or to no weight?** `score_of` and `weight_of` take the nearest
  millionth, which forgives a float's own errors. But 0.9999996 then passes a mandatory condition,
  where a curve never rounds a miss up, and a group whose weights are all tiny has none.
- **Should a query's depth be limited?** It isn't, so one that's deep enough panics or fills memory, as
  README.md says. A search could fail at a limit that the caller sets.

## Rules that must always hold
1. At full strictness with equal weights, yes-or-no conditions behave exactly like Boolean logic.
2. Doing better on a condition that isn't negated never lowers an item's score.
3. An item that fails a mandatory condition is never returned.
4. Skipping evaluations never changes the top results: their items, order, scores or explanations.
5. All that an item lost is traced to conditions, and none of it to a condition that it met in full.
6. A costly condition is evaluated at most once for an item, and only if the answer may be needed.

## Other rules
- A search fails with `NothingToMeet` if the query has an "or" with no weighted part, or a negated
  "and" with none, since that loss has no condition to blame. Otherwise such an "and" scores 1, as
  does the negation of such an "or".
- Equal conditions are one condition. It's graded once, at the highest cost that it was given, and has
  one loss, or two if it's both wanted and negated.
- Among conditions that cost the same, mandatory ones are graded first, and then the earliest. A
  mandatory part goes before the rest of a mandatory group that it's in.
- A costly condition may be graded just to explain a returned item, after its score is settled. That
  goes one group at a time, from the outside in, and cheapest first within each.
- Parts that tie for the blame in a strict group share it equally, and a strict "or" blames its
  heaviest parts. A share that rounds to 0 isn't listed.
- Making a part mandatory twice keeps the higher pass mark, and a mark of 0 excludes nothing.
- Negating a part keeps its weight.
- A search for the top 0 grades nothing.
- If `grade` fails, the search fails in the same way, and returns nothing.
