# Notes

## Open questions
There are none.

## Rules that must always hold
1. At full strictness with equal weights, yes-or-no conditions behave exactly like Boolean logic.
2. Doing better on a condition that isn't negated never lowers an item's score, or either end of its
   range.
3. An item that fails a mandatory part is never returned, even if it's shortlisted, and even if it only
   fails because a grade is unknown.
4. Skipping evaluations never changes the top results: their items, order, scores, ranges, losses,
   marks or lists.
5. All that an item lost is traced to conditions, and none of it to a condition that it met in full.
6. A costly condition is evaluated at most once for an item, even if the answer is "unknown", and only
   if the answer may be needed. That includes for a returned item's range, mark and list.
7. Whatever the unknown grades really are, a match's true score lies in its range, and it passes every
   mandatory part unless it's marked unconfirmed. Learning a grade never widens a range.
8. With nothing unknown, both orders give the results of `search`, and ask for no more grades.
9. A shortlist only adds its own items, each with the score and explanation that a search for everything
   would give it. It changes nothing about the usual matches, and costs no other item a grade.
10. Items with the same exact average get the same score from an averaging group, at both ends of a range.
11. Every allowed distance gives full credit to just the values in range, and never panics.

## Other rules

### Queries
- Equal conditions are one condition. It's graded once, at the highest cost that it was given, and has
  one loss, or two if it's both wanted and negated.
- Negating a part keeps its weight.
- A mandatory part counts just as it's written, whatever "or" or "not" is around it. So
  `want(x).mandatory().negated()` keeps only the items that meet x, and an unknown x is at its worst or
  its best for the mandatory part itself.
- Making a part mandatory twice keeps the higher pass mark, and a mark of 0 excludes nothing. But
  `mandatory(0)` counts as one of the two times, so that part can't be lenient any more.
- A group that can't be met is refused even where it has no weight, and even for the top 0 or an empty
  list. So the parts of a mandatory "or" that only filters still need weights.
- The negation of an "or" with no weighted part scores 1, as such an "and" does.

### The order of grading
- Among conditions that cost the same, mandatory ones are graded first, and then the earliest. A
  mandatory part goes before the rest of a mandatory group that it's in.
- An item's costly conditions are graded for its score and its mandatory parts first, and then for the
  other end of its range. Only one that will be returned is graded for its mark, then its list, and
  then its losses. The cheapest goes first within each of those, and the losses go one group at a time,
  from the outside in.
- The shortlisted items that aren't among the matches are graded once those are ranked, in the list's
  order. So the shortlist's own order doesn't decide which grading fails first.

### Explanations
- Parts that tie for the blame in a strict group share it equally, and a strict "or" blames its
  heaviest parts. A share that rounds to 0 isn't listed.
- For the list to find out, a weight over 0 counts however small it is. A weight of 0 only keeps a
  condition off the list in a group. The weight of a whole query, or one that's replaced after a
  negation, has no effect on the range, so it has none on the list.

### Limits
- A mandatory part is judged one mention at a time, as a range is. With x unknown, a lenient "x and not
  x" lets an item through as unconfirmed, though no grade could pass it at a mark of 1. An ordinary "x or
  not x" excludes it, though every grade would pass it at 0.5.
- Whether a grade is needed is judged one group and one mention at a time, since deciding it exactly is
  as hard as satisfiability: the item could still be returned, and the part could still move each group
  that it's in, or be blamed there. Some grades are then spent in vain. One is a condition that cancels
  out, being both wanted and negated. Another is a light part that could lift its own strict "or", but
  never up to `minimum` or past a rival in an outer group. A third is a part whose effect is lost in
  rounding, such as one with half the weight at p = 50.
