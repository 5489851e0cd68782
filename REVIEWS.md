# Reviews

## 2027-01-09, at 6e56465
**No bug found.** All of this was tried from a separate program that adds the package.

- 90,000 random queries, through both searches and both orders, against a model written apart from the
  project's. They had shortlists, costs, unknowns, mandatory and lenient parts, many ties, empty groups,
  any p, and weights from 0 to the largest. Exclusions, order and marks all agreed. So did lists, losses
  (to 30 millionths) and scores, apart from 40 queries with a score one millionth off. Those three weren't
  compared for a match where some group's score was close to a rounding tie.
- Each of those again with no shortlist, and as a search for everything at no cost. Neither skipping
  nor a shortlist changed a match. No grade was asked twice, and a shortlist cost no other item a grade.
- Curves and conversions at NaN, infinities, the smallest floats, a leap day and the years 1 and 9999.
  Text and NaN as conditions, an earlier search's indexes as a shortlist, and a `grade` that waits, in
  four tasks at once. `stet prove` passes in the calling program.
- Sizes: a million tied items with eight costly conditions take 3 s, and so do 100,000 text conditions.
  A query 20,000 levels deep works, in a task too.

### For the owner to decide
README.md or NOTES.md names each of these gaps. I saw each one, and the likeliest to hurt come first.

1. **A shortlisted item can vanish without a word.** Take an "and" of a and mandatory b, with items
   (1, 1), (1, 0) and (1, unknown), and shortlist the last two. Only the first comes back. The ticket
   says that every shortlisted item is returned, and SPEC.md that a mandatory failure always excludes.
   But the third item isn't known to fail. This is the open question in NOTES.md.
2. **A group that only filters gives full credit.** Take a strict "or" of a and of an "and" that holds
   just b, mandatory with a weight of 0. An item with a = 0 and b = 1 scores 1, and has no losses. With
   an averaging "and" in place of the "or", it scores 0.5, where the same filter without its group gives 0.
3. **`.mandatory().negated()` keeps just the items that you meant to rule out.** With an "and" of a and
   `want(b).mandatory().negated()`, (1, 0) is excluded and (1, 1) is returned. Likewise, an "or" of a and
   mandatory b excludes (1, 0).
4. **Nested mandatory parts cost time as well as memory.** Start with `want(0, 1)`, and for each `at` in
   1..1000 make it `all_of([query, want(at, 1)], :strict).mandatory_leniently(0.000001)`. One item that's
   graded 0.5 on everything takes **81 s**. It takes 43 ms with nothing mandatory, and 18 ms as one
   group of 1,000 mandatory parts. README.md gives 20 ms for 1,000 costly conditions, and warns only of
   the memory that such nesting takes. That is 1 GB at 3,000 levels, as it says.
5. **A deep query panics, where it could be refused.** With a negation at each level, 30,000 levels
   work and 40,000 run out of stack. This and 4 only matter if strangers write the queries.
6. **A float that's out of range can pass for an unknown.** If `grade` returns `score_of(-0.1)` for a
   lenient part, the item is returned unconfirmed, with a range of 0 to 1. And `score_of(0.9999996)`
   passes a mandatory part.
7. **An unknown is judged one mention at a time.** With x unknown, "x or not x" at a mark of 0.5 excludes
   an item that any grade would let in. A lenient "x and not x" returns one that no grade would.
8. **Some costly grades are wasted.** Take a strict "or" of a (weight 10, cost 200) and b (weight 1, cost
   100), at a minimum of 0.5. It grades b first, though b can give no more than 0.1.
