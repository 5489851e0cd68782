// The words that the claims of the two searches use.
part of matches

// The place that each match had in the ranking.
pub spec fn candidates_of<Item, Condition: Owned>(found: [Match<Item, Condition>]) -> [Candidate] {
  found.map(one => Candidate { index: one.index, score: one.score, other_end: one.score })
}

pub spec fn ranged_candidates_of<Item, Condition: Owned>(
  found: [RangedMatch<Item, Condition>],
  order: Order,
) -> [Candidate] {
  found.map(one => ranged_candidate_of(one, order))
}

spec fn ranged_candidate_of<Item, Condition: Owned>(
  found: RangedMatch<Item, Condition>,
  order: Order,
) -> Candidate {
  other_end = if order.is_high { found.low } else { found.high }
  Candidate { index: found.index, score: found.score, other_end }
}

// Whether these are the winners that grading every condition of every item would give.
pub spec fn are_best<Item, Condition: Owned + Copy + Equal, E>(
  winners: [Candidate],
  items: [Item],
  query: Query<Condition>,
  grade: fn(Item, Condition) -> Score? fails E,
  top: Size,
  minimum: Score,
  order: Order,
  shortlist: [Int],
) -> Bool {
  translations.translate(query) returns translation and every table: List<List<Score?>> {
    if has_every_grade(table, items, translation.conditions, grade) {
      ranking.is_true_top(translation.plan, table, top, minimum, order, shortlist, winners)
    }
  }
}

// Whether the matches are marked just where they need confirming.
pub spec fn are_marked_right<Item, Condition: Owned + Copy + Equal, E>(
  found: [RangedMatch<Item, Condition>],
  items: [Item],
  query: Query<Condition>,
  grade: fn(Item, Condition) -> Score? fails E,
) -> Bool {
  translations.translate(query) returns translation and every table: List<List<Score?>> {
    if has_every_grade(table, items, translation.conditions, grade) {
      every one in found {
        one.index < table.size
          and one.is_unconfirmed == translation.plan.mandatory.needs_confirming(table[one.index])
      }
    }
  }
}

spec fn has_every_grade<Item, Condition: Owned, E>(
  table: [List<Score?>],
  items: [Item],
  conditions: [Condition],
  grade: fn(Item, Condition) -> Score? fails E,
) -> Bool {
  table.size == items.size and every index in 0..items.size {
    every at, condition in conditions {
      at < table[index].size and gives(grade, items[index], condition, table[index][at])
    }
  }
}

// Only an `if` lets `returns` rule out a call that panics.
spec fn gives<Item, Condition: Owned, E>(
  grade: fn(Item, Condition) -> Score? fails E,
  item: Item,
  condition: Condition,
  expected: Score?,
) -> Bool {
  if grade(item, condition) returns answer { return answer == expected }
  false
}

// Whether a match holds the item that was ranked, and lists all that it lost, largest first.
pub spec fn is_complete<Item, Condition: Owned>(
  found: Match<Item, Condition>,
  items: [Item],
) -> Bool {
  found.index < items.size
    and identical(found.item, items[found.index])
    and found.losses.sum(loss => loss.amount.units) == 1_000_000 - found.score.units
    and every at in 1..found.losses.size { found.losses[at - 1].amount >= found.losses[at].amount }
}

// The same, and whether its score is the end of its range that the order picks.
pub spec fn is_ranged_complete<Item, Condition: Owned>(
  found: RangedMatch<Item, Condition>,
  items: [Item],
  order: Order,
) -> Bool {
  found.index < items.size
    and identical(found.item, items[found.index])
    and found.score == (if order.is_high { found.high } else { found.low })
    and found.losses.sum(loss => loss.amount.units) == 1_000_000 - found.score.units
    and every at in 1..found.losses.size { found.losses[at - 1].amount >= found.losses[at].amount }
}

// Whether all that a ranking knows came from the user's `grade`.
spec fn is_graded_by<Item, Condition: Owned, E>(
  ranked: Ranking,
  items: [Item],
  translation: Translation<Condition>,
  grade: fn(Item, Condition) -> Score? fails E,
) -> Bool {
  every table: List<List<Score?>> {
    if has_every_grade(table, items, translation.conditions, grade) {
      ranking.all_agree(ranked.known, table)
    }
  }
}

// Why each mark is right, whatever the answers that were skipped would have been.
pub proof fn marks_are_right(plan: Plan, ranked: Ranking) {
  require every winner in ranked.winners { ranking.is_final(plan, ranked.known, winner) }
  claim every table: List<List<Score?>> {
    every winner in ranked.winners {
      if ranking.all_agree(ranked.known, table) {
        plan.mandatory.is_failed(ranked.known[winner.index], :confirming)
          == plan.mandatory.needs_confirming(table[winner.index])
      }
    }
  } by {
    mandatory.mark_is_right(plan.mandatory, ranked.known[winner.index], table[winner.index])
  }
}

// Why a plain search can give each winner one score.
pub proof fn ranges_are_closed(plan: Plan, ranked: Ranking) {
  require every winner in ranked.winners { ranking.is_final(plan, ranked.known, winner) }
  require every row in ranked.known { row.size <= plan.costs.size }
  claim every table: List<List<Score?>> {
    if ranking.all_agree(ranked.known, table) and has_no_unknown(table, plan.costs.size) {
      every winner in ranked.winners { winner.other_end == winner.score }
    }
  }
}

spec fn has_no_unknown(table: [List<Score?>], condition_count: Int) -> Bool {
  every row in table {
    every at in 0..condition_count { at < row.size and row[at] is not none }
  }
}
