// Boolean search with partial credit. It ranks items under nested "and", "or" and "not" conditions,
// so that one that barely misses is still found.

pub module

import ./core/candidates
import ./core/matches {
  are_best, are_marked_right, candidates_of, is_complete, is_ranged_complete, match_of,
  ranged_candidates_of, ranged_match_of, rank,
}
import ./core/means
import ./core/queries
import ./core/scores
import ./core/translations

// How well something is met, from 0 to 1, with six decimal places.
pub type Score = scores.Score

// :average, :strict, or :p(exponent) for anything between. :p(1) is the average.
pub type Strictness = means.Strictness

// The p of a p-norm, from 1 to 50, with two decimal places.
pub type Exponent = means.Exponent

// How much a part counts beside the others in its group. Only the ratios matter.
pub type Weight = means.Weight

// The same three numbers without their ranges, which is what arithmetic on them gives.
pub type AnyScore = scores.AnyScore
pub type AnyExponent = means.AnyExponent
pub type AnyWeight = means.AnyWeight

// What to look for. A Condition is any type of yours that has `==`, usually a variant.
pub type Query<Condition: Owned> = queries.Query<Condition>

// How a search fails if its query has an "or" with no weighted part, or a negated "and" with none.
pub type NothingToMeet = queries.NothingToMeet

// Whether a search with unknown grades goes by each item's low score, which is :cautious, or by its
// high one, which is :hopeful.
pub type Order = candidates.Order

// An item that a search found.
pub data Match<Item, Condition: Owned> {
  item: read Item,
  // Its position in the list that was searched.
  index: Size,
  score: Score,
  // What held it back, largest first. The amounts add up to exactly 1 minus the score.
  losses: List<Loss<Condition>>,
}

// The part of an item's lost credit that one condition caused.
pub data Loss<Condition: Owned> {
  condition: Condition,
  // Whether the query wanted the condition to be false, so that a high grade is what hurt.
  is_negated: Bool,
  grade: Score,
  amount: Score,
}

// An item that a search with unknown grades found.
pub data RangedMatch<Item, Condition: Owned> {
  item: read Item,
  // Its position in the list that was searched.
  index: Size,
  // Its low if the search was cautious, and its high if it was hopeful.
  score: Score,
  // What it scores with each mention of an unknown condition at its worst, and at its best.
  low: Score,
  high: Score,
  // Whether it passes some lenient mandatory part only with that part's unknowns at their best.
  is_unconfirmed: Bool,
  // What held it back, largest first. The amounts add up to exactly 1 minus the score.
  losses: List<RangedLoss<Condition>>,
  // The unknown conditions that keep its range open or leave it unconfirmed, in the order that the
  // query first names them.
  to_find_out: List<Condition>,
}

// A Loss whose condition may be unknown.
pub data RangedLoss<Condition: Owned> {
  condition: Condition,
  is_negated: Bool,
  // This is none if the condition is unknown, and so was taken at its worst.
  grade: Score?,
  amount: Score,
}

// The grade of a yes-or-no condition.
pub fn yes_if(is_met: Bool) -> Score {
  if is_met { 1 } else { 0 }
}

// Rounds a float, such as a model's confidence, to a Score. Returns none unless that's from 0 to 1.
pub fn score_of(fraction: F64) -> Score? {
  Score.of(try scores.AnyScore.from_float(fraction, :half_even))
}

// Rounds a float to a Weight. Returns none if that's negative or doesn't fit.
pub fn weight_of(weight: F64) -> Weight? {
  Weight.of(try means.AnyWeight.from_float(weight, :half_even))
}

// Rounds a float to a p-norm's p, where infinity is :strict. Returns none for any other that isn't
// from 1 to 50.
pub fn strictness_of(p: F64) -> Strictness? {
  if p == F64.infinity() { return :strict }
  :p(try Exponent.of(try means.AnyExponent.from_float(p, :half_even)))
}

// Asks for one condition. One that costs 0 is graded for every item. Any other is graded only where
// it may change the results, and cheaper ones go first.
pub fn want<Condition: Owned>(take condition: Condition, cost: Size = 0) -> Query<Condition> {
  queries.of_shape(:condition(condition, cost))
}

// An "and". The stricter it is, the more its worst part decides its score.
pub fn all_of<Condition: Owned>(
  take parts: List<Query<Condition>>,
  strictness: Strictness = :p(2),
) -> Query<Condition> {
  queries.of_shape(:all_of(strictness, parts))
}

// An "or". The stricter it is, the more its best part decides its score.
pub fn any_of<Condition: Owned>(
  take parts: List<Query<Condition>>,
  strictness: Strictness = :p(2),
) -> Query<Condition> {
  queries.of_shape(:any_of(strictness, parts))
}

// Returns the `top` best items that score at least `minimum`, best first. Of two that tie, the
// earlier one comes first. By default, only the items that score 0 are left out.
//
// `shortlist` has positions in `items`. Those that aren't among the best follow them, in the same
// kind of order, however low they score. Only one that fails a mandatory part is still left out. A
// position counts once, and one that `items` doesn't have is ignored.
//
// `grade` says how well an item meets a condition. It's called at most once for each pair, and if
// it fails, so does the search.
pub fn search<Item, Condition: Owned + Copy + Equal, E>(
  items: [Item],
  query: Query<Condition>,
  grade: fn(Item, Condition) -> Score fails E,
  top: Size = 10,
  minimum: Score = 0.000001,
  shortlist: [Int] = [],
) -> List<Match<Item, Condition>> fails E | NothingToMeet {
  spec winners = candidates_of(result)

  // They're what grading everything would give, which proved.stet puts in a query's own terms.
  claim if succeeds {
    are_best(winners, items, query, grade, top, minimum, :cautious, shortlist)
  }

  claim if succeeds { result.all(found => is_complete(found, items)) }
  claim if succeeds and shortlist.is_empty() { result.size <= top }

  translation = translations.translate(query)
  ranked = rank(items, translation, grade, top, minimum, :cautious, shortlist)
  proof matches.ranges_are_closed(translation.plan, ranked)
  ranked.winners.map(winner => match_of(winner, ranked, items, translation, grade))
}

// The same as `search`, except that `grade` may return none for a grade that's unknown. That's an
// answer, so it isn't asked for again.
//
// `minimum` applies to the end of an item's range that `order` picks. Of two that tie there, the
// one whose other end is higher comes first, and then the earlier one. In both orders, an item has
// to pass each mandatory part with that part's unknowns at their worst, unless it's lenient.
pub fn search_with_unknowns<Item, Condition: Owned + Copy + Equal, E>(
  items: [Item],
  query: Query<Condition>,
  grade: fn(Item, Condition) -> Score? fails E,
  top: Size = 10,
  minimum: Score = 0.000001,
  order: Order = :cautious,
  shortlist: [Int] = [],
) -> List<RangedMatch<Item, Condition>> fails E | NothingToMeet {
  spec winners = ranged_candidates_of(result, order)

  claim if succeeds {
    are_best(winners, items, query, grade, top, minimum, order, shortlist)
  }

  claim if succeeds { are_marked_right(result, items, query, grade) }
  claim if succeeds { result.all(found => is_ranged_complete(found, items, order)) }
  claim if succeeds and shortlist.is_empty() { result.size <= top }

  translation = translations.translate(query)
  ranked = rank(items, translation, grade, top, minimum, order, shortlist)
  proof matches.marks_are_right(translation.plan, ranked)
  ranked.winners.map(winner => ranged_match_of(winner, ranked, items, translation, grade, order))
}
