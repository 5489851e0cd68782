# nearmiss
nearmiss is a Stet package for Boolean search with partial credit. An ordinary filter hides a flat that's
just over budget, however good the rest of it is. This ranks your items under nested "and", "or" and
"not" conditions, so that one that barely misses is still found, and it says what held each one back.

It's proved that a search returns the items and scores that grading everything would give, and never one
that fails a mandatory condition. The arithmetic of most scores, the blame for each loss and the speed are
only tested. [What's proved](#whats-proved) and [What's only tested](#whats-only-tested) have the details.

## Your first search
Go to an empty folder, make a program there, and add the package. These commands take the package's folder
to be ../nearmiss, so change that if it's somewhere else.

```sh
stet new . tool empty
stet add ../nearmiss local/nearmiss
```

Replace all of src/main.stet with this program.

```stet
import local/nearmiss { Score, all_of, search, want, yes_if }
import local/nearmiss/curves

data Flat { name: Text, rent: F64, minutes_to_park: F64, allows_pets: Bool }

type Wish = in_budget | near_park | allows_pets

// This may be slow, use ports or fail.
fn grade(flat: Flat, wish: Wish) -> Score {
  match wish {
    :in_budget => curves.at_most(flat.rent, 1500.0, :linear(200.0))
    :near_park => curves.at_most(flat.minutes_to_park, 10.0, :exponential(10.0))
    :allows_pets => yes_if(flat.allows_pets)
  }
}

fn main() {
  flats = [
    Flat { name: "Mill Lane", rent: 1400.0, minutes_to_park: 20.0, allows_pets: true },
    Flat { name: "Park View", rent: 1450.0, minutes_to_park: 2.0, allows_pets: false },
    Flat { name: "Elm Street", rent: 1520.0, minutes_to_park: 6.0, allows_pets: true },
  ]

  query = all_of([
    want(Wish.in_budget).weighted(2),
    want(Wish.near_park, cost: 100),
    want(Wish.allows_pets).mandatory().weighted(0),
  ])

  for found in search(flats, query, grade, top: 5) {
    Console.print("{found.score} {found.item.name}")
    for loss in found.losses { Console.print("  lost {loss.amount} on {loss.condition}") }
  }
}
```

Then run it.

```sh
stet run
```
```text
0.955279 Elm Street
  lost 0.044721 on in_budget
0.776393 Mill Lane
  lost 0.223607 on near_park
```

The query says what you want, and your `grade` function says how well one item meets one condition. Elm
Street comes first, though it's a little over budget. Park View is left out, since pets are mandatory.
demo/main.stet is a longer example, with dates, nesting and negation.

## Queries
A condition is any value of yours that has `==`. Your `grade` function gives it a `Score` for an
item, which is an exact decimal from 0 to 1 with six places. If `grade` fails, the search stops and fails
in the same way.

| Call | What it does |
|-|-|
| `want(condition, cost)` | Asks for a condition. At the default cost of 0, it's graded for every item. Otherwise it's graded only where it may change the results, cheapest first. NOTES.md says how that's judged. |
| `all_of(parts, strictness)` | Joins the parts in an "and". |
| `any_of(parts, strictness)` | Joins the parts in an "or". |
| `.negated()` | Makes a "not", which scores 1 minus the part's score. |
| `.weighted(w)` | Sets how much a part counts in its group. The default is 1. |
| `.mandatory(at_least)` | Excludes the items that fail this part. The default pass mark is 1. With a weight of 0, it only filters. |
| `search(items, query, grade, top, minimum, shortlist)` | Returns the best `top` items (10 by default) that score at least `minimum` (by default, anything over 0). Ties keep the list's order. The rest of any shortlist follows them. |
| `search_with_unknowns(items, query, grade, top, minimum, order, shortlist)` | Does the same where a grade may be unknown. See [Unknown grades](#unknown-grades). |
| `.mandatory_leniently(at_least)` | Works as `.mandatory` does, but gives an unknown grade the benefit of the doubt. |
| `yes_if`, `score_of`, `weight_of`, `strictness_of` | Convert a Bool or a float. |

Each group has its own strictness: `:average`, `:strict`, or `:p(x)` for x from 1 to 50. The default
is `:p(2)`. An "or" scores `(Σ wᵖxᵖ / Σ wᵖ)^(1/p)`, and an "and" scores 1 minus the "or" of what its
parts lack. With one part met and one failed, they give:

| | `:average` | `:p(2)` | `:p(5)` | `:strict` |
|-|-|-|-|-|
| `all_of` | 0.5 | 0.29 | 0.13 | 0 |
| `any_of` | 0.5 | 0.71 | 0.87 | 1 |

So if any one part should be fully enough, as with "a garden or a balcony", make that "or" strict and
leave its weights equal.

A mandatory group ignores strictness and weights: an "and" passes if all of its parts do, and an "or"
if any does.

An "and" whose parts all have a weight of 0 scores 1 for every item, and that counts in the group
around it. So if you gather your filters in one, give it a weight of 0 too. An "or" needs a part with
a weight over 0, and so does a negated "and". Otherwise the search fails with `NothingToMeet`.

A mandatory part doesn't protect a condition that costs 0, which is graded even for an item that's
excluded. So if grading a garden's size fails when there's no garden, give the size a cost, and make having
a garden free and mandatory.

## Losses
A match's `losses` name each condition that cost it something, largest first, with its grade and the
amount. The amounts add up to 1 minus the score. The stricter an "and" is, the more of its loss goes
to its worst part. An amount is a share of the blame, and meeting that condition may gain more or less.

## Curves
`curves` grades numbers by `at_most`, `at_least`, `near` and `between`, and dates by `on_or_before`,
`on_or_after`, `near_date` and `between_dates`. Outside the range, the grade fades by `:linear(d)`,
`:exponential(d)` or `:bell(d)`, where d is the distance that gets half credit, in days for a date.
They fail on a value or an end that's NaN, and on a range that's backward.

Grades have six places, so every fade reaches exactly 0, and all misses beyond that tie:

| Fade | Is 0 once the miss is |
|-|-|
| `:linear(d)` | 2 times d |
| `:bell(d)` | About 4.6 times d |
| `:exponential(d)` | About 21 times d |

A distance of 0 is a sharp edge: every fade then gives 1 in range and 0 outside it. **A distance that's
negative, NaN or infinite isn't allowed, and panics.** So check a computed one with `Distance.of`, which
returns none for those.

```stet
import local/nearmiss/curves { Distance, Score }

data BadTarget {}

fn within_a_tenth(value: F64, target: F64) -> Score {
  distance = Distance.of(target * 0.1) else fail BadTarget {}
  curves.near(value, target, :linear(distance))
}
```

## Ruling something out
To rule out a yes-or-no condition, write `want(x).negated().mandatory()`, in that order. **That only keeps
an item whose grade is exactly 0,** so with a curve it excludes everything until the fade reaches 0. If
"near the motorway" is at most 10 minutes, fading exponentially by 10, it excludes a flat that's two hours
away, whose grade is 0.000488.

To rule out a graded condition, give it a pass mark. A mark of m keeps the grades up to 1 minus m, so 0.5
keeps what misses by the fade's distance or more, and further misses still score higher.

```stet
import local/nearmiss { Score, search, want }
import local/nearmiss/curves

type Wish = near_motorway

// A flat is just its minutes from the motorway.
fn grade(minutes: F64, _wish: Wish) -> Score { curves.at_most(minutes, 10.0, :exponential(10.0)) }

fn main() {
  flats = [5.0, 15.0, 20.0, 30.0, 120.0]
  query = want(Wish.near_motorway).negated().mandatory(0.5)
  for found in search(flats, query, grade) { Console.print("{found.score} {found.item} minutes") }
}
```
```text
0.999512 120 minutes
0.750000 30 minutes
0.500000 20 minutes
```

Or give it a sharp edge, as in `curves.at_most(minutes, 10.0, :exponential(0.0))`, and keep the default
mark. Every flat that's over 10 minutes away then stays, with a score of 1.

## Unknown grades
In `search_with_unknowns`, your `grade` function may return none, for "unknown". That's an answer, so
it isn't asked for again. If `grade` fails, the search still fails.

```stet
import local/nearmiss { Order, Score, all_of, search_with_unknowns, want, yes_if }
import local/nearmiss/curves

data Flat { name: Text, rent: F64, decibels: F64?, allows_pets: Bool? }

type Wish = in_budget | quiet | allows_pets

// Where the listing doesn't say, `try` returns none.
fn grade(flat: Flat, wish: Wish) -> Score? {
  match wish {
    :in_budget => curves.at_most(flat.rent, 1500.0, :linear(200.0))
    :quiet => curves.at_most(try flat.decibels, 45.0, :linear(10.0))
    :allows_pets => yes_if(try flat.allows_pets)
  }
}

fn main() {
  flats = [
    Flat { name: "Mill Lane", rent: 1400.0, decibels: none, allows_pets: true },
    Flat { name: "Park View", rent: 1450.0, decibels: 40.0, allows_pets: false },
    Flat { name: "Elm Street", rent: 1500.0, decibels: 49.0, allows_pets: none },
  ]

  pets = want(Wish.allows_pets).mandatory_leniently().weighted(0)
  query = all_of([want(Wish.in_budget), want(Wish.quiet), pets], :average)

  for order in [Order.cautious, :hopeful] {
    Console.print("{order}:")
    for found in search_with_unknowns(flats, query, grade, order: order) {
      mark = if found.is_unconfirmed { ", unconfirmed" } else { "" }
      Console.print("  {found.low} to {found.high} {found.item.name}{mark}")
      for loss in found.losses {
        reason = if loss.grade is some(given) { "graded {given}" } else { "unknown" }
        Console.print("    lost {loss.amount} on {loss.condition}, {reason}")
      }

      for wish in found.to_find_out { Console.print("    find out: {wish}") }
    }
  }
}
```
```text
cautious:
  0.900000 to 0.900000 Elm Street, unconfirmed
    lost 0.100000 on quiet, graded 0.800000
    find out: allows_pets
  0.500000 to 1.000000 Mill Lane
    lost 0.500000 on quiet, unknown
    find out: quiet
hopeful:
  0.500000 to 1.000000 Mill Lane
    find out: quiet
  0.900000 to 0.900000 Elm Street, unconfirmed
    lost 0.100000 on quiet, graded 0.800000
    find out: allows_pets
```

| A match's | Is |
|-|-|
| `low`, `high` | Its score with each mention of an unknown condition at its worst, and at its best. The worst is 0 where it's wanted, and 1 where it's negated. |
| `score` | Its low if `order` is `:cautious`, which is the default, and its high if it's `:hopeful`. `minimum` applies to this. Ties go by the other end, higher first, and then by the list's order. |
| `is_unconfirmed` | Whether it passes some lenient part only with that part's unknowns at their best. |
| `losses` | What it lost at that score. One on an unknown condition has a `grade` of none, and a hopeful search has no such loss. |
| `to_find_out` | The unknown conditions that are reached through weighted parts whose low and high differ, and all those in a lenient part that it passes only at its best. They're in the order that the query first names them. |

In both orders, an item has to pass a `.mandatory` part with that part's unknowns at their worst. Use
`.mandatory_leniently` for something that you can ring up and ask. It changes no score, and doesn't
loosen a mandatory part inside or around it. A part that's given both is an ordinary mandatory one.

`score_of` returns none for a float that's out of range, or NaN. If you return that from `grade`, it
counts as unknown, so write `score_of(x) else fail …` where it would be a mistake.

## A shortlist
To keep some items in sight as you adjust a query, give either search their positions as `shortlist`. A
match's `index` is its position. They're returned even if they're outside the top, under `minimum` or
score 0.

```stet
import local/nearmiss { Score, all_of, search, want }

data Flat { name: Text, cheap: Score, quiet: Score }

type Wish = cheap | quiet

fn grade(flat: Flat, wish: Wish) -> Score {
  match wish {
    :cheap => flat.cheap
    :quiet => flat.quiet
  }
}

fn main() {
  flats = [
    Flat { name: "Mill Lane", cheap: 1, quiet: 0.8 },
    Flat { name: "Park View", cheap: 0.4, quiet: 0.2 },
    Flat { name: "Elm Street", cheap: 0.6, quiet: 0.8 },
  ]

  query = all_of([want(Wish.cheap), want(Wish.quiet)], :average)
  for found in search(flats, query, grade, top: 1, shortlist: [1]) {
    Console.print("{found.score} {found.item.name}")
    for loss in found.losses { Console.print("  lost {loss.amount} on {loss.condition}") }
  }
}
```
```text
0.900000 Mill Lane
  lost 0.100000 on quiet
0.300000 Park View
  lost 0.400000 on quiet
  lost 0.300000 on cheap
```

- The matches that you'd get without it come first, unchanged. The other shortlisted items follow, best
  first, with ties settled as usual. So there may be more results than `top`.
- **An item that fails a mandatory part is still left out.** An unknown grade is judged as usual there,
  so it only gets the benefit of the doubt in a lenient part.
- Each is an ordinary match, with all that it would have in a search that asks for everything. If
  `grade` fails for one, the search fails.
- The shortlist's order doesn't matter. A position counts once, and one that the list doesn't have is
  ignored.
- It costs no extra grade for any other item. A search for the top 0 gives just the shortlist, and
  grades nothing else.

## What's proved
Here an item is "excluded" if a mandatory part keeps it out. An unknown grade can do that too, unless the
part is lenient.

These hold of `search`, for any query that you can build, with the arithmetic's real rounding:
- The matches, their order and their scores are those that grading everything would give, whatever
  the costs are. No item is left out, unless it's excluded, under `minimum` or beaten by `top` others.
- An item that fails a mandatory part is never returned, wherever that part is in the query.
- At full strictness with equal weights over 0, yes-or-no conditions score exactly as in Boolean logic.
- Doing better on a condition that isn't negated never lowers a score. Nor does it get an item
  excluded, unless a mandatory part negates that condition.
- An averaging group's score is the exact weighted average of its parts' scores, to the nearest
  millionth, if any part has a weight. The same average always gives the same score.
- A match's losses add up to exactly 1 minus its score, and come largest first.
- A query is refused just when it has an "or" in which no part has a weight over 0. For this, a negated
  "and" counts as an "or", and a negated "or" doesn't.

These hold of `search_with_unknowns`, whether it's cautious or hopeful:
- The matches, their order, their ranges and which are unconfirmed are just what asking about everything
  would give. No item is left out, unless it's excluded, under `minimum` or beaten by `top` others.
- Whatever the unknown grades really are, a match's true score is in its range, and it passes every
  mandatory part unless it's unconfirmed.
- Learning a grade never widens a range. Doing better on a condition that isn't negated lowers neither
  end, and making a part lenient changes neither.
- Each end of an averaging group's range is the exact average of that end of its parts', rounded in the
  same way.
- With nothing unknown, both ends are the score that `search` gives, the same items are excluded, and
  no match is unconfirmed.
- A match's losses add up to exactly 1 minus its score, and come largest first.
- It refuses the same queries as `search`.

All of that still holds with a shortlist, and so do these, for both searches:
- The matches that you'd get without it come first, in the same order. Their scores, their ranges and
  which are unconfirmed don't change.
- Only shortlisted items follow them, best first, and no item comes twice.
- Every shortlisted item is returned, unless it's excluded. Its score, its range and whether it's
  unconfirmed are what grading everything would give.

At every allowed distance, each curve gives full credit to just the values in range, and never panics. At
a distance of 0, it gives the rest no credit.

The proofs stop here:
- They don't say that a search ends or that it can't panic, and a very deep query does panic.
- They assume that `grade` doesn't fail, and gives the same answer each time. They use numbers to stand
  for your conditions.
- Apart from an average, they take a group's score from the package's own arithmetic. That this matches
  the formula under Queries is only tested.
- They don't say which conditions a loss is blamed on, what a match lists to find out, or which grades
  are asked for. Those are only tested.

The claims are in proved.stet and curves.stet. core/proofs/queries.stet says what a query means, and
ranges.stet beside it says what it means with unknown grades. averages.stet has the claims about averages.

## What's only tested
Tests compare random queries with plain models, and check these things:
- That each group's score is within a millionth of the formula under Queries.
- That a loss is divided as the model divides it, that none of it goes to a condition that was met in
  full, and that skipping evaluations doesn't change it.
- That a costly grade is asked for once, while the item could still be returned and the answer may be
  needed, and that it's the cheapest that the score or a mandatory part is waiting for.
- That deeply nested mandatory parts, which are judged together, ask for just what they would one by one.
- That whichever grade fails, the search stops there and fails too.
- That a match lists the right conditions to find out, that skipping evaluations doesn't change them, and
  that a hopeful search blames no unknown.
- That with nothing unknown, both orders ask for the same grades as `search`, and give the same losses.
- That a shortlist changes no match's losses or list to find out, and that a shortlisted item's are
  those of a search for everything.
- That a shortlisted item is asked just what a search for everything would ask it, and any other item
  just what it's asked without the shortlist.

Trying every answer also finds no wasted grade in small Boolean queries that name each condition once.
Nor does it in one group that's `:average`, `:p(2)` or `:strict`, with weights from 0.5 to 3 or of 0,
and the default `minimum`. Other queries can waste grades, even with one group, as NOTES.md says.

Examples and generated values check the rest:
- The defaults, and that a weight, a strictness and a cost reach the part that they're given to.
- That a part is lenient just when `.mandatory_leniently` alone was called on it.
- The order of grading for an explanation, and the cost of a condition that's named twice.
- The shapes of the curves, where each reaches 0, and that a nearer value never gets less credit from any
  of them.
- The memory that a shortlist takes for each other item, by counting bytes.
- The number of passes, by timing deep and wide queries, and nests of mandatory parts.
- That the depths which are promised below work, by test/hosts.sh and test/largest.stet.
- That the commands under Your first search print what's shown, by test/readme.sh.
- That a search ends and doesn't panic. Indexes and ranges are checked at run time, and so is it that
  an unsettled score or mandatory part has a condition to ask about, that a loss has a part to blame, and
  that a blamed condition was graded.

## Rounding
`score_of` and `weight_of` round to six places, so 0.9999996 is full credit, and 0.0000004 is no weight.

Every group rounds its score to six places. At `:average` or `:p(1)`, it rounds the exact weighted average
of its parts' scores, and a half-millionth goes to the even side. So the same average always gives the
same score, in an "and" or an "or". Rounding can still split a true tie by a millionth or so, which may put
the later item first:
- At any other p, and in a strict group with unequal weights, since those use floats.
- Between nested groups, even averaging ones, since the outer one gets scores that are already rounded.

## Speed and memory
A million items under eight conditions take about 0.25 s and 140 MB, apart from your own grading. With
two of those conditions costly, finding the top ten graded them 512 times instead of two million. At
p = 50 it's four times slower, and at a p that isn't a multiple of 0.25, such as 1.37, about twelve
times. With unknown grades, a search takes about half as long again. A shortlist of 100 adds about 2 ms
to a search of a million. bench/main.stet measures such searches.

If the items all tie, few grades can be skipped. A million of them under eight costly conditions take 3 to
5 s.

**Memory grows as items times conditions, whether or not they're graded.** Each pair takes about 9 bytes.
So 300,000 items under 1,000 costly conditions take 2.7 GB, even if all but ten fail a free filter. If
that's too much, filter the list before you search it. A search for just the shortlist takes only 25 bytes
for each other item, whatever the query is.

Scoring and explaining an item take a few passes over the query, and a few more for each costly grade.
So the time for one item grows as the square of the costly conditions that it needs, and depends on the
query's shape and its p. These times are for one item that needs all of 1,000.

| The query | At p = 2 | At p = 1.37 |
|-|-|-|
| One flat group | 20 ms | 0.7 s |
| An "and" of 500 two-part "or"s | 0.1 s | 1.7 s |

With 1,000 mandatory parts, each inside the next and each adding a costly condition, an item takes about
0.1 s in strict groups. The slowest such nest that was found, with a group of its own at each level, takes
just over 1 s.

Each search also compares the query's conditions with each other, to find the equal ones. That only shows
in a huge query: 100,000 different conditions take 0.6 s as numbers, and 3 to 9 s as text.

## Depth
The package sets no limit on a query's depth, and one that's too deep runs out of stack and panics. So if
your queries come from strangers, limit it yourself. Here a level is a group, which may also be negated
once and mandatory. Count any further negation as a level of its own.

**A query 100 levels deep works in every host:** Wasm, JavaScript, Python and native. In Python, that
takes a thread with at least 256 KiB of stack.

**20,000 levels work only in a native Stet program,** with its default stack of 64 MiB. That doesn't go for
a library that another language calls, even a native one, since it has its caller's stack. C, Rust and Go
callers weren't measured.

These are about the deepest that worked, with "and" and "or" in turn. They vary with the engine and the
build, so don't set a limit near them.

| Host | Plain | Each level negated and mandatory |
|-|-|-|
| Wasm, in Node 22 | 340 | 300 |
| JavaScript, in Node 22 | 1,500 | 1,400 |
| Python, in a thread with 256 KiB of stack | 150 | 130 |
| Python, in a main thread with 8 MiB | 7,200 | 6,400 |
| A native Stet program | 50,000 | 50,000 |

## Working on the package
`stet test` runs the tests, and `stet test --scripts` adds the scripts in test/. `stet prove` checks the
proofs. AGENTS.md says where a new test goes, and NOTES.md has the rules that a change has to keep.

A search starts in nearmiss.stet, and the rest of it is in core/.

| File | What it does |
|-|-|
| queries.stet, translations.stet, plans.stet | Build a query, and turn it into a plan. |
| queue.stet, shortlists.stet, ranking.stet | Find the top, add the shortlist, and say what makes the result right. |
| candidates.stet | Judges one item, and chooses what to ask about it next. |
| formulas.stet, means.stet, scores.stet | Work out an item's score. |
| mandatory.stet | Judges its mandatory parts, by requirements.stet or nesting.stet. |
| matches.stet, losses.stet, doubts.stet | Describe each winner, with its losses and what to find out. |
