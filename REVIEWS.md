# Reviews

## 2027-01-09, at 6e56465
**No bug found.** All of this was tried from a separate program that adds the package.

- 90,000 random queries, through both searches and both orders, against a model written apart from the
  project's. They had shortlists, costs, unknowns, mandatory and lenient parts, many ties, empty groups,
  any p, and weights from 0 to the largest. Exclusions, order and marks all agreed. So did lists, losses
  (to 30 millionths) and scores, apart from 40 queries with a score one millionth off. Those three weren't
  compared for a match where some group's score was close to a rounding tie.
- Each of those again with no shortlist, and as a search for everything at no cost. Neither skipping
  nor a shortlist changed a match. No grade was asked twice, and a shortlist cost no other item a grade.
- Curves and conversions at NaN, infinities, the smallest floats, a leap day and the years 1 and 9999.
  Text and NaN as conditions, an earlier search's indexes as a shortlist, and a `grade` that waits, in
  four tasks at once. `stet prove` passes in the calling program.
- Sizes: a million tied items with eight costly conditions take 3 s, and so do 100,000 text conditions.
  A query 20,000 levels deep works, in a task too.

### For the owner to decide
README.md or NOTES.md names each of these gaps. I saw each one, and the likeliest to hurt come first.

1. **A shortlisted item can vanish without a word.** Take an "and" of a and mandatory b, with items
   (1, 1), (1, 0) and (1, unknown), and shortlist the last two. Only the first comes back. The ticket
   says that every shortlisted item is returned, and SPEC.md that a mandatory failure always excludes.
   But the third item isn't known to fail. This is the open question in NOTES.md.
2. **A group that only filters gives full credit.** Take a strict "or" of a and of an "and" that holds
   just b, mandatory with a weight of 0. An item with a = 0 and b = 1 scores 1, and has no losses. With
   an averaging "and" in place of the "or", it scores 0.5, where the same filter without its group gives 0.
3. **`.mandatory().negated()` keeps just the items that you meant to rule out.** With an "and" of a and
   `want(b).mandatory().negated()`, (1, 0) is excluded and (1, 1) is returned. Likewise, an "or" of a and
   mandatory b excludes (1, 0).
4. **Nested mandatory parts cost time as well as memory.** Start with `want(0, 1)`, and for each `at` in
   1..1000 make it `all_of([query, want(at, 1)], :strict).mandatory_leniently(0.000001)`. One item that's
   graded 0.5 on everything takes **81 s**. It takes 43 ms with nothing mandatory, and 18 ms as one
   group of 1,000 mandatory parts. README.md gives 20 ms for 1,000 costly conditions, and warns only of
   the memory that such nesting takes. That is 1 GB at 3,000 levels, as it says.
5. **A deep query panics, where it could be refused.** With a negation at each level, 30,000 levels
   work and 40,000 run out of stack. This and 4 only matter if strangers write the queries.
6. **A float that's out of range can pass for an unknown.** If `grade` returns `score_of(-0.1)` for a
   lenient part, the item is returned unconfirmed, with a range of 0 to 1. And `score_of(0.9999996)`
   passes a mandatory part.
7. **An unknown is judged one mention at a time.** With x unknown, "x or not x" at a mark of 0.5 excludes
   an item that any grade would let in. A lenient "x and not x" returns one that no grade would.
8. **Some costly grades are wasted.** Take a strict "or" of a (weight 10, cost 200) and b (weight 1, cost
   100), at a minimum of 0.5. It grades b first, though b can give no more than 0.1.

## 2027-01-09, at 55743e4
**No bug found.** This looked where the review above didn't, from callers that aren't committed.

- 60,000 random searches with unknowns and shortlists. A development build, a release and JavaScript gave
  the same results, and asked for the same grades in the same order. Scores were within 1.04 millionths
  of the unrounded formula, three groups deep.
- In those, no loss went to a condition that was met or weightless. Learning what a match lists settled
  its range and its mark. No costly grade went to an item that was already excluded, or to one off the
  shortlist that was beaten or under `minimum`. Those ranges and scores were compared to 4 millionths.
- README.md's three examples print what it shows. `stet release` and `stet prove deps` pass in a caller.
- The demo and the benchmark from before each of the last two features build unchanged, and the demo
  prints the same. Tiny searches and searches for everything take no more instructions than they did
  before the shortlist.
- Borrowed, uncopyable and 1 MB items. Sets, optionals and private records as conditions. A search inside
  `grade`, a slice, no items, and the largest top, cost and shortlist position.

### For the owner to decide
Each follows from a rule or a limit that README.md or NOTES.md gives, or from a parameter's type. I saw
each one, and the likeliest to hurt come first.

1. **Ruling out a curve excludes far too much.** Grade "near the motorway" by
   `at_most(minutes, 10.0, :exponential(10.0))`, and ask for `want(x).negated().mandatory()`, as README.md
   says to. A flat that's 120 minutes away is excluded, since its grade is 0.000488 and not 0.
2. **A fade of 0 panics.** `near(x, target, :linear(target * 0.1))` panics at the caller's line if the
   target is 0 or NaN, and a `catch` doesn't help. README.md says that curves fail on NaN, and doesn't
   say that the distance has to be over 0.
3. **A filter doesn't guard a free grade.** Take an "and" of mandatory "has a garden" and "garden's size",
   where grading the size fails if there's no garden. One such flat fails the whole search. If the size
   costs 1, the search works.
4. **README.md's "20,000 levels deep works" isn't true in other hosts.** With "and" and "or" in turn, a
   caller that's built as Wasm works at 300 levels and **panics at 400**. JavaScript works at 1,000 and
   panics at 2,000, and a Python library works at 5,000 and panics at 10,000. Native programs do take
   20,000. So a limit for strangers that's taken from README.md may be 50 times too high.
5. **Rounding can break a true tie.** Take an averaging "and" of six conditions, an item graded
   (0.666667, 0, 0, 0.666667, 0.666667, 0), and then one with those grades reversed. The later one comes
   first, at 0.333334 against 0.333333. That's within the stated millionth, but ties should keep the
   list's order. It happened to 3% of such pairs with random grades.
6. **Far misses all score 0.** With `at_most(rent, 1500.0, :bell(100.0))` alone, rents of 2,500 and 2,000
   give no results. At a minimum of 0 they tie, so 2,500 comes first. A bell reaches 0 at about 4.6 times
   its distance, and an exponential at 21 times.
7. **Memory grows as items times conditions, even for those never graded.** 300,000 items under 1,000
   costly conditions take 2.6 GB, though all but ten fail a free filter.
8. **README.md's 20 ms for 1,000 costly conditions is for one flat group at a quick p.** That took 33 ms
   here. As an "and" of 500 two-part "or"s, one item takes 130 ms at p = 2, and 1.7 s at p = 1.37.
