// Boolean search with partial credit. It ranks items under nested "and", "or" and "not" conditions,
// so that one that barely misses is still found.

pub module

import ./core/candidates
import ./core/doubts
import ./core/losses
import ./core/means
import ./core/plans { Plan }
import ./core/queries
import ./core/queue
import ./core/ranking
import ./core/scores { Answer }
import ./core/shortlists

// How well something is met, from 0 to 1, with six decimal places.
pub type Score = scores.Score

// :average, :strict, or :p(exponent) for anything between. :p(1) is the average.
pub type Strictness = means.Strictness

// The p of a p-norm, from 1 to 50, with two decimal places.
pub type Exponent = means.Exponent

// How much a part counts beside the others in its group. Only the ratios matter.
pub type Weight = means.Weight

// The same three numbers without their ranges, which is what arithmetic on them gives.
pub type AnyScore = scores.AnyScore
pub type AnyExponent = means.AnyExponent
pub type AnyWeight = means.AnyWeight

// What to look for. A Condition is any type of yours that has `==`, usually a variant.
pub type Query<Condition: Owned> = queries.Query<Condition>

// How a search fails if its query has an "or" with no weighted part, or a negated "and" with none.
pub type NothingToMeet = queries.NothingToMeet

// Whether a search with unknown grades goes by each item's low score, which is :cautious, or by its
// high one, which is :hopeful.
pub type Order = candidates.Order

// An item that a search found.
pub data Match<Item, Condition: Owned> {
  item: read Item,
  // Its position in the list that was searched.
  index: Size,
  score: Score,
  // What held it back, largest first. The amounts add up to exactly 1 minus the score.
  losses: List<Loss<Condition>>,
}

// The part of an item's lost credit that one condition caused.
pub data Loss<Condition: Owned> {
  condition: Condition,
  // Whether the query wanted the condition to be false, so that a high grade is what hurt.
  is_negated: Bool,
  grade: Score,
  amount: Score,
}

// An item that a search with unknown grades found.
pub data RangedMatch<Item, Condition: Owned> {
  item: read Item,
  // Its position in the list that was searched.
  index: Size,
  // Its low if the search was cautious, and its high if it was hopeful.
  score: Score,
  // What it scores with each mention of an unknown condition at its worst, and at its best.
  low: Score,
  high: Score,
  // Whether it passes some lenient mandatory part only with that part's unknowns at their best.
  is_unconfirmed: Bool,
  // What held it back, largest first. The amounts add up to exactly 1 minus the score.
  losses: List<RangedLoss<Condition>>,
  // The unknown conditions that keep its range open or leave it unconfirmed, in the order that the
  // query first names them.
  to_find_out: List<Condition>,
}

// A Loss whose condition may be unknown.
pub data RangedLoss<Condition: Owned> {
  condition: Condition,
  is_negated: Bool,
  // This is none if the condition is unknown, and so was taken at its worst.
  grade: Score?,
  amount: Score,
}

// The grade of a yes-or-no condition.
pub fn yes_if(is_met: Bool) -> Score {
  if is_met { 1 } else { 0 }
}

// Rounds a float, such as a model's confidence, to a Score. Returns none unless that's from 0 to 1.
pub fn score_of(fraction: F64) -> Score? {
  Score.of(try scores.AnyScore.from_float(fraction, :half_even))
}

// Rounds a float to a Weight. Returns none if that's negative or doesn't fit.
pub fn weight_of(weight: F64) -> Weight? {
  Weight.of(try means.AnyWeight.from_float(weight, :half_even))
}

// Rounds a float to a p-norm's p, where infinity is :strict. Returns none for any other that isn't
// from 1 to 50.
pub fn strictness_of(p: F64) -> Strictness? {
  if p == F64.infinity() { return :strict }
  :p(try Exponent.of(try means.AnyExponent.from_float(p, :half_even)))
}

// Asks for one condition. One that costs 0 is graded for every item. Any other is graded only where
// it may change the results, and cheaper ones go first.
pub fn want<Condition: Owned>(take condition: Condition, cost: Size = 0) -> Query<Condition> {
  queries.of_shape(:condition(condition, cost))
}

// An "and". The stricter it is, the more its worst part decides its score.
pub fn all_of<Condition: Owned>(
  take parts: List<Query<Condition>>,
  strictness: Strictness = :p(2),
) -> Query<Condition> {
  queries.of_shape(:all_of(strictness, parts))
}

// An "or". The stricter it is, the more its best part decides its score.
pub fn any_of<Condition: Owned>(
  take parts: List<Query<Condition>>,
  strictness: Strictness = :p(2),
) -> Query<Condition> {
  queries.of_shape(:any_of(strictness, parts))
}

// Returns the `top` best items that score at least `minimum`, best first. Of two that tie, the
// earlier one comes first. By default, only the items that score 0 are left out.
//
// `shortlist` has positions in `items`. Those that aren't among the best follow them, in the same
// kind of order, however low they score. Only one that fails a mandatory part is still left out. A
// position counts once, and one that `items` doesn't have is ignored.
//
// `grade` says how well an item meets a condition. It's called at most once for each pair, and if
// it fails, so does the search.
pub fn search<Item, Condition: Owned + Copy + Equal, E>(
  items: [Item],
  query: Query<Condition>,
  grade: fn(Item, Condition) -> Score fails E,
  top: Size = 10,
  minimum: Score = 0.000001,
  shortlist: [Int] = [],
) -> List<Match<Item, Condition>> fails E | NothingToMeet {
  // The matches are the ranking's winners. proved.stet says what that means for the query.
  claim if succeeds {
    queries.translate(query) returns translation and every table: List<List<Score?>> {
      if table.size == items.size and every index in 0..items.size {
        every at, condition in translation.conditions {
          grade(items[index], condition) returns answer
            and at < table[index].size
            and table[index][at] == answer
        }
      } {
        ranking.is_true_top(
          translation.plan,
          table,
          top,
          minimum,
          :cautious,
          shortlist,
          result.map(found => candidates.Candidate {
            index: found.index,
            score: found.score,
            other_end: found.score,
          }),
        )
      }
    }
  }

  // Each match holds the item that was ranked.
  claim if succeeds {
    every found in result {
      found.index < items.size and identical(found.item, items[found.index])
    }
  }

  // Only a shortlist can make it longer than the top.
  claim if succeeds and shortlist.is_empty() { result.size <= top }

  // All that it lost is listed.
  claim if succeeds {
    every found in result {
      found.losses.sum(loss => loss.amount.units) == 1_000_000 - found.score.units
    }
  }

  queries.Translation { conditions, plan } = queries.translate(query)
  ranked = rank(
    plan,
    items.size,
    top,
    minimum,
    :cautious,
    shortlist,
    (index, at) => grade(items[index], conditions[at]),
  )

  matches = ranked.winners.map(winner => {
    candidates.Candidate { index, score, .. } = winner
    var known = copy ranked.known[index]
    amounts =
      losses.explain(plan, score, false, edit known, at => grade(items[index], conditions[at]))
    listed = largest_first(amounts, conditions, known)
    prove listed.sum(loss => loss.amount.units) == 1_000_000 - score.units
    Match { item: items[index], index, score, losses: listed }
  })

  prove if every row in ranked.known { not row.has(:unknown) } {
    ranked.winners == matches.map(found => candidates.Candidate {
      index: found.index,
      score: found.score,
      other_end: found.score,
    })
  }

  matches
}

// The same as `search`, except that `grade` may return none for a grade that's unknown. That's an
// answer, so it isn't asked for again.
//
// `minimum` applies to the end of an item's range that `order` picks. Of two that tie there, the
// one whose other end is higher comes first, and then the earlier one. In both orders, an item has
// to pass each mandatory part with that part's unknowns at their worst, unless it's lenient.
pub fn search_with_unknowns<Item, Condition: Owned + Copy + Equal, E>(
  items: [Item],
  query: Query<Condition>,
  grade: fn(Item, Condition) -> Score? fails E,
  top: Size = 10,
  minimum: Score = 0.000001,
  order: Order = :cautious,
  shortlist: [Int] = [],
) -> List<RangedMatch<Item, Condition>> fails E | NothingToMeet {
  // The matches are the ranking's winners, and are marked just where they need confirming.
  claim if succeeds {
    queries.translate(query) returns translation and every table: List<List<Score?>> {
      if table.size == items.size and every index in 0..items.size {
        every at, condition in translation.conditions {
          grade(items[index], condition) returns answer
            and at < table[index].size
            and table[index][at] == answer
        }
      } {
        ranking.is_true_top(
          translation.plan,
          table,
          top,
          minimum,
          order,
          shortlist,
          result.map(found => candidates.Candidate {
            index: found.index,
            score: found.score,
            other_end: if order.is_high { found.low } else { found.high },
          }),
        )
          and every found in result {
            found.is_unconfirmed == translation.plan.mandatory.needs_confirming(table[found.index])
          }
      }
    }
  }

  // Each match holds the item that was ranked, and its score is one end of its range.
  claim if succeeds {
    every found in result {
      found.index < items.size
        and identical(found.item, items[found.index])
        and found.score == if order.is_high { found.high } else { found.low }
    }
  }

  // Only a shortlist can make it longer than the top.
  claim if succeeds and shortlist.is_empty() { result.size <= top }

  // All that it lost is listed.
  claim if succeeds {
    every found in result {
      found.losses.sum(loss => loss.amount.units) == 1_000_000 - found.score.units
    }
  }

  queries.Translation { conditions, plan } = queries.translate(query)
  ranked = rank(
    plan,
    items.size,
    top,
    minimum,
    order,
    shortlist,
    (index, at) => grade(items[index], conditions[at]),
  )

  matches = ranked.winners.map(winner => {
    candidates.Candidate { index, score, other_end } = winner
    (low, high) = if order.is_high { (other_end, score) } else { (score, other_end) }
    var known = copy ranked.known[index]
    unknowns = doubts.to_find_out(plan, edit known, at => grade(items[index], conditions[at]))
    amounts = losses.explain(
      plan,
      score,
      order.is_high,
      edit known,
      at => grade(items[index], conditions[at]),
    )

    RangedMatch {
      item: items[index],
      index,
      score,
      low,
      high,
      is_unconfirmed: plan.mandatory.is_unconfirmed(ranked.known[index], plan.costs),
      losses: ranged_largest_first(amounts, conditions, known),
      to_find_out: unknowns.map(at => copy conditions[at]),
    }
  })

  // Describing the winners has changed none of them.
  prove ranked.winners == matches.map(found => candidates.Candidate {
    index: found.index,
    score: found.score,
    other_end: if order.is_high { found.low } else { found.high },
  })

  // And each mark is right, whatever the answers that were skipped would have been.
  prove every table: List<List<Score?>> {
    if table.size == items.size and ranking.all_agree(ranked.known, table) {
      every found in matches {
        found.index < table.size
          and found.is_unconfirmed == plan.mandatory.needs_confirming(table[found.index])
      }
    }
  }

  matches
}

inline fn rank<E>(
  plan: Plan,
  item_count: Size,
  top: Size,
  minimum: Score,
  order: Order,
  shortlist: [Int],
  grade: fn(Size, Size) -> Score? fails E,
) -> ranking.Ranking fails E {
  var ranked = queue.rank_top(plan, item_count, top, minimum, order, grade)
  shortlists.add_rest(edit ranked, plan, item_count, order, shortlist, grade)
  ranked
}

fn largest_first<Condition: Owned + Copy>(
  amounts: Map<losses.Cause, Score>,
  conditions: [Condition],
  known: [Answer],
) -> List<Loss<Condition>> {
  claim result.sum(loss => loss.amount.units) == amounts.values().sum(amount => amount.units)
  claim every at in 1..result.size { result[at - 1].amount >= result[at].amount }

  var listed = amounts.map((cause, amount) => Loss {
    condition: conditions[cause.condition],
    is_negated: cause.is_negated,
    grade: blamed_grade(known[cause.condition]) else panic("a plain search has no unknown grades"),
    amount,
  })

  listed.sort_with((a, b) => a.amount > b.amount)
  listed
}

// Making one kind of list from the other would slow a search that returns many items.
fn ranged_largest_first<Condition: Owned + Copy>(
  amounts: Map<losses.Cause, Score>,
  conditions: [Condition],
  known: [Answer],
) -> List<RangedLoss<Condition>> {
  claim result.sum(loss => loss.amount.units) == amounts.values().sum(amount => amount.units)
  claim every at in 1..result.size { result[at - 1].amount >= result[at].amount }

  var listed = amounts.map((cause, amount) => RangedLoss {
    condition: conditions[cause.condition],
    is_negated: cause.is_negated,
    grade: blamed_grade(known[cause.condition]),
    amount,
  })

  listed.sort_with((a, b) => a.amount > b.amount)
  listed
}

fn blamed_grade(answer: Answer) -> Score? {
  match answer {
    :unasked => panic("a condition is graded before it's blamed")
    :unknown => none
    :graded(grade) => grade
  }
}
