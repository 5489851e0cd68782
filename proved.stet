// This file is only here for its proofs, and the package's users can't import it.
import ./core/candidates { Order }
import ./core/matches { candidates_of, ranged_candidates_of }
import ./core/plans { Plan }
import ./core/queries { Query }
import ./core/ranking
import ./core/scores { Score }
import ./core/translations
import ./nearmiss { Match, RangedMatch, Strictness, Weight }

// What a search returns, in the terms of the query that was written.
//
// A function that takes a closure is only proved for those that it's given. A table of grades
// stands for every closure that gives the same answer each time. So each item is a list of grades,
// and each condition is a position in it.
pub fn search_table(
  items: [List<Score>],
  query: Query<Int>,
  top: Size,
  minimum: Score,
  shortlist: [Int],
) -> List<Match<List<Score>, Int>> {
  // Only a query with a group that nothing could meet is refused.
  claim succeeds == query.can_be_met(false)

  // Skipping evaluations never changes the top results.
  claim if succeeds { is_true_top(items, query, top, minimum, shortlist, result) }

  // An item that fails a mandatory part is never returned, wherever that part is in the query.
  claim if succeeds {
    every found in result { not queries.excludes(query, found.item) }
  }

  // All that an item lost is traced to conditions.
  claim if succeeds {
    every found in result {
      found.losses.sum(loss => loss.amount.units) == 1_000_000 - found.score.units
    }
  }

  matches = nearmiss.search(items, query, look_up, top, minimum, shortlist)

  // This is the table that the search's own claim speaks of.
  translations.Translation { conditions, plan } = translations.translate(query)
  table = items.map(item => conditions.map(condition => some(look_up(item, condition))))

  proof top_is_the_querys(items, query, top, minimum, shortlist, matches, plan, conditions, table)
  matches
}

proof fn top_is_the_querys(
  items: [List<Score>],
  query: Query<Int>,
  top: Size,
  minimum: Score,
  shortlist: [Int],
  matches: [Match<List<Score>, Int>],
  plan: Plan,
  conditions: [Int],
  table: [List<Score?>],
) {
  require translations.is_plan_of(plan, query, conditions), table.size == items.size
  require every index in 0..items.size {
    table[index] == translations.row_of(conditions, queries.all_known(items[index]))
  }

  require ranking.is_true_top(
    plan,
    table,
    top,
    minimum,
    :cautious,
    shortlist,
    candidates_of(matches),
  )

  require every found in matches {
    found.index < items.size and found.item == items[found.index]
  }

  claim is_true_top(items, query, top, minimum, shortlist, matches)

  prove every index in 0..items.size {
    plan.formula.score(table[index], false) == queries.score_of(query, items[index])
      and plan.formula.score(table[index], true) == queries.score_of(query, items[index])
      and candidates.qualifies(plan, table[index], minimum, :cautious)
        == qualifies(items[index], query, minimum)
      and candidates.qualifies(plan, table[index], 0, :cautious)
        == not queries.excludes(query, items[index])
  } by {
    translations.plan_means_the_same(plan, query, conditions, queries.all_known(items[index]))
    queries.known_range_is_the_score(query, items[index], false)
    queries.known_range_is_the_score(query, items[index], true)
    queries.known_needs_no_leniency(query, items[index])
  }
}

fn look_up(item: List<Score>, condition: Int) -> Score { item.get(condition) else 0 }

// Whether these are the matches that grading every condition of every item would give.
spec fn is_true_top(
  items: [List<Score>],
  query: Query<Int>,
  top: Size,
  minimum: Score,
  shortlist: [Int],
  matches: [Match<List<Score>, Int>],
) -> Bool {
  (every at, found in matches {
    found.index < items.size
      and found.item == items[found.index]
      and not queries.excludes(query, items[found.index])
      and ((at < top and found.score >= minimum) or shortlist.has(found.index))
      and found.score == queries.score_of(query, items[found.index])
  })
    and (every later in 0..matches.size {
      every at in 0..later {
        outranks(matches[at], matches[later].index, matches[later].score)
      }
    })
    and (every index in 0..items.size {
      if shortlist.has(index) and not queries.excludes(query, items[index]) {
        any found in matches { found.index == index }
      }
    })
    and every index in 0..items.size {
      not qualifies(items[index], query, minimum)
        or (any found in matches { found.index == index })
        or (matches.size >= top and every at in 0..top {
          outranks(matches[at], index, queries.score_of(query, items[index]))
        })
    }
}

spec fn qualifies(item: [Score], query: Query<Int>, minimum: Score) -> Bool {
  queries.score_of(query, item) >= minimum and not queries.excludes(query, item)
}

spec fn outranks(found: Match<List<Score>, Int>, index: Int, score: Score) -> Bool {
  if found.score == score { found.index < index } else { found.score > score }
}

// The same again for a search with unknown grades, which are none.
pub fn search_partial_table(
  items: [List<Score?>],
  query: Query<Int>,
  top: Size,
  minimum: Score,
  order: Order,
  shortlist: [Int],
) -> List<RangedMatch<List<Score?>, Int>> {
  claim succeeds == query.can_be_met(false)

  // Skipping evaluations changes no item, place, range or mark.
  claim if succeeds {
    is_ranged_top(items, query, top, minimum, order, shortlist, result)
  }

  // Whatever the unknown grades really are, a match's true score is in its range, and it passes
  // every mandatory part unless it's marked.
  claim if succeeds {
    every found in result {
      every truth: List<Score> {
        if queries.learns(found.item, queries.all_known(truth)) { covers(found, query, truth) }
      }
    }
  }

  claim if succeeds {
    every found in result {
      found.losses.sum(loss => loss.amount.units) == 1_000_000 - found.score.units
    }
  }

  matches =
    nearmiss.search_with_unknowns(items, query, look_up_partial, top, minimum, order, shortlist)

  translations.Translation { conditions, plan } = translations.translate(query)
  table = items.map(item => conditions.map(condition => look_up_partial(item, condition)))

  proof ranged_top_is_the_querys(
    items, query, top, minimum, order, shortlist, matches, plan, conditions, table,
  )
  prove every found in matches {
    every truth: List<Score> {
      if queries.learns(found.item, queries.all_known(truth)) { covers(found, query, truth) }
    }
  } by {
    queries.truth_is_covered(query, found.item, truth)
  }

  matches
}

proof fn ranged_top_is_the_querys(
  items: [List<Score?>],
  query: Query<Int>,
  top: Size,
  minimum: Score,
  order: Order,
  shortlist: [Int],
  matches: [RangedMatch<List<Score?>, Int>],
  plan: Plan,
  conditions: [Int],
  table: [List<Score?>],
) {
  require translations.is_plan_of(plan, query, conditions), table.size == items.size
  require every index in 0..items.size {
    table[index] == translations.row_of(conditions, items[index])
  }

  require ranking.is_true_top(
    plan,
    table,
    top,
    minimum,
    order,
    shortlist,
    ranged_candidates_of(matches, order),
  )

  require every found in matches {
    found.index < items.size
      and found.item == items[found.index]
      and found.score == (if order.is_high { found.high } else { found.low })
      and found.is_unconfirmed == plan.mandatory.needs_confirming(table[found.index])
  }

  claim is_ranged_top(items, query, top, minimum, order, shortlist, matches)

  prove every index in 0..items.size {
    plan.formula.score(table[index], false) == queries.range_end(query, items[index], false)
      and plan.formula.score(table[index], true) == queries.range_end(query, items[index], true)
      and candidates.qualifies(plan, table[index], minimum, order)
        == gets_in(items[index], query, minimum, order)
      and candidates.qualifies(plan, table[index], 0, order)
        == not queries.keeps_out(query, items[index])
      and (queries.keeps_out(query, items[index])
        or plan.mandatory.needs_confirming(table[index])
          == queries.is_unconfirmed(query, items[index]))
  } by {
    translations.plan_means_the_same(plan, query, conditions, items[index])
  }
}

fn look_up_partial(item: List<Score?>, condition: Int) -> Score? {
  if 0 <= condition < item.size { item[condition] } else { 0 }
}

spec fn covers(found: RangedMatch<List<Score?>, Int>, query: Query<Int>, truth: [Score]) -> Bool {
  found.low <= queries.score_of(query, truth) <= found.high
    and (found.is_unconfirmed or not queries.excludes(query, truth))
}

// Whether these are the matches that asking about every condition of every item would give.
spec fn is_ranged_top(
  items: [List<Score?>],
  query: Query<Int>,
  top: Size,
  minimum: Score,
  order: Order,
  shortlist: [Int],
  matches: [RangedMatch<List<Score?>, Int>],
) -> Bool {
  (every at, found in matches {
    found.index < items.size
      and found.item == items[found.index]
      and not queries.keeps_out(query, items[found.index])
      and ((at < top and found.score >= minimum) or shortlist.has(found.index))
      and found.low == queries.range_end(query, items[found.index], false)
      and found.high == queries.range_end(query, items[found.index], true)
      and found.score == (if order == :hopeful { found.high } else { found.low })
      and found.is_unconfirmed == queries.is_unconfirmed(query, items[found.index])
  })
    and (every later in 0..matches.size {
      every at in 0..later {
        goes_before(
          matches[at],
          matches[later].index,
          matches[later].low,
          matches[later].high,
          order,
        )
      }
    })
    and (every index in 0..items.size {
      if shortlist.has(index) and not queries.keeps_out(query, items[index]) {
        any found in matches { found.index == index }
      }
    })
    and every index in 0..items.size {
      not gets_in(items[index], query, minimum, order)
        or (any found in matches { found.index == index })
        or (matches.size >= top and every at in 0..top {
          goes_before(
            matches[at],
            index,
            queries.range_end(query, items[index], false),
            queries.range_end(query, items[index], true),
            order,
          )
        })
    }
}

spec fn gets_in(item: [Score?], query: Query<Int>, minimum: Score, order: Order) -> Bool {
  queries.range_end(query, item, order == :hopeful) >= minimum
    and not queries.keeps_out(query, item)
}

spec fn goes_before(
  found: RangedMatch<List<Score?>, Int>,
  index: Int,
  low: Score,
  high: Score,
  order: Order,
) -> Bool {
  if found.low == low and found.high == high { return found.index < index }
  match order {
    :cautious => found.low > low or (found.low == low and found.high > high)
    :hopeful => found.high > high or (found.high == high and found.low > low)
  }
}

// A shortlist changes no item, place or score among the matches that a search gives without it, and
// adds only items that are on it.
pub fn compare_searches(
  items: [List<Score>],
  query: Query<Int>,
  top: Size,
  minimum: Score,
  shortlist: [Int],
) -> (List<Match<List<Score>, Int>>, List<Match<List<Score>, Int>>) {
  claim if succeeds {
    (usual, matches) = result
    usual.size <= matches.size and every at, found in matches {
      if at < usual.size {
        found.index == usual[at].index and found.score == usual[at].score
      } else {
        shortlist.has(found.index)
      }
    }
  }

  usual = nearmiss.search(items, query, look_up, top, minimum)
  matches = nearmiss.search(items, query, look_up, top, minimum, shortlist)

  translations.Translation { conditions, plan } = translations.translate(query)
  table = items.map(item => conditions.map(condition => some(look_up(item, condition))))
  proof ranking.shortlist_only_adds(
    plan,
    table,
    top,
    minimum,
    :cautious,
    shortlist,
    candidates_of(usual),
    candidates_of(matches),
  )

  (usual, matches)
}

// With unknown grades, it changes no range or mark either.
pub fn compare_partial_searches(
  items: [List<Score?>],
  query: Query<Int>,
  top: Size,
  minimum: Score,
  order: Order,
  shortlist: [Int],
) -> (List<RangedMatch<List<Score?>, Int>>, List<RangedMatch<List<Score?>, Int>>) {
  claim if succeeds {
    (usual, matches) = result
    usual.size <= matches.size and every at, found in matches {
      if at < usual.size {
        found.index == usual[at].index
          and found.score == usual[at].score
          and found.low == usual[at].low
          and found.high == usual[at].high
          and found.is_unconfirmed == usual[at].is_unconfirmed
      } else {
        shortlist.has(found.index)
      }
    }
  }

  usual = nearmiss.search_with_unknowns(items, query, look_up_partial, top, minimum, order)
  matches =
    nearmiss.search_with_unknowns(items, query, look_up_partial, top, minimum, order, shortlist)

  translations.Translation { conditions, plan } = translations.translate(query)
  table = items.map(item => conditions.map(condition => look_up_partial(item, condition)))
  proof ranking.shortlist_only_adds(
    plan,
    table,
    top,
    minimum,
    order,
    shortlist,
    ranged_candidates_of(usual, order),
    ranged_candidates_of(matches, order),
  )

  (usual, matches)
}

// These tie the calls that build a query to the words that the claims above use.

pub proof fn want_is_its_grade(condition: Int, cost: Size, item: [Score]) {
  spec query = nearmiss.want(condition, cost)

  claim queries.score_of(query, item) == (item.get(condition) else 0)
  claim not queries.excludes(query, item)
}

pub proof fn negated_is_the_opposite(query: Query<Int>, item: [Score]) {
  claim queries.score_of(query.negated(), item) == 1 - queries.score_of(query, item)
  claim queries.excludes(query.negated(), item) == queries.excludes(query, item)
}

pub proof fn groups_are_and_and_or(parts: List<Query<Int>>, strictness: Strictness, item: [Score]) {
  spec all = nearmiss.all_of(parts, strictness)
  spec either = nearmiss.any_of(parts, strictness)

  claim queries.is_true(all, item) == every part in parts { queries.is_true(part, item) }
  claim queries.is_true(either, item) == any part in parts { queries.is_true(part, item) }

  // A mandatory part stays mandatory in any group.
  claim queries.excludes(all, item) == any part in parts { queries.excludes(part, item) }
  claim queries.excludes(either, item) == any part in parts { queries.excludes(part, item) }
}

pub proof fn no_weight_lifts_an_exclusion(query: Query<Int>, weight: Weight, item: [Score]) {
  claim queries.excludes(query.weighted(weight), item) == queries.excludes(query, item)
}

pub proof fn mandatory_excludes_what_fails(query: Query<Int>, mark: Score, item: [Score]) {
  claim queries.score_of(query.mandatory(mark), item) == queries.score_of(query, item)
  claim queries.excludes(query.mandatory(mark), item)
    == (queries.excludes(query, item)
      or (mark > 0 and not queries.passes(query, false, mark, item)))

  queries.excludes_by_shape(query, query.mandatory(mark), item)
}

pub proof fn leniency_changes_no_score(
  query: Query<Int>,
  mark: Score,
  item: [Score?],
  is_high: Bool,
) {
  claim queries.range_end(query.mandatory_leniently(mark), item, is_high)
    == queries.range_end(query, item, is_high)
  claim queries.range_end(query.mandatory(mark), item, is_high)
    == queries.range_end(query, item, is_high)
}

pub proof fn leniency_only_concerns_unknowns(query: Query<Int>, mark: Score, item: [Score]) {
  claim queries.excludes(query.mandatory_leniently(mark), item)
    == queries.excludes(query.mandatory(mark), item)
}
