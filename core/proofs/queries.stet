// What a query means, as its author wrote it. Numbers stand for its conditions, so that an item can
// be a list of grades.
part of queries

pub spec fn grade_of(condition: Int, grades: [Score]) -> Score { grades.get(condition) else 0 }

// An item's score, if every one of its conditions were graded. No cost has any part in it.
pub spec fn score_of(query: Query<Int>, grades: [Score]) -> Score {
  match query.shape {
    :condition(condition, _) => grade_of(condition, grades)
    :negation(inner) => 1 - score_of(inner, grades)
    :any_of(strictness, parts) =>
      mean_of(strictness, parts, parts.map(part => score_of(part, grades)))
    :all_of(strictness, parts) =>
      1 - mean_of(strictness, parts, parts.map(part => Score(1 - score_of(part, grades))))
  }
}

spec fn mean_of(strictness: Strictness, parts: [Query<Int>], values: [Score]) -> Score {
  Mean.of(strictness).of_parts(shares_for(strictness, parts), values)
}

spec fn shares_for<Condition: Owned>(
  strictness: Strictness,
  parts: [Query<Condition>],
) -> [means.Share] {
  Mean.of(strictness).shares_for(parts.map(part => part.weight))
}

// Whether an item fails a mandatory part.
pub spec fn excludes(query: Query<Int>, grades: [Score]) -> Bool {
  any part in query.mandatory_parts() { not passes(part, false, part.pass_mark, grades) }
}

// Whether an item reaches a mark on a part, or on its negation, by plain logic.
pub spec fn passes(query: Query<Int>, is_negated: Bool, mark: Score, grades: [Score]) -> Bool {
  match query.shape {
    :condition(condition, _) if is_negated => 1 - grade_of(condition, grades) >= mark
    :condition(condition, _) => grade_of(condition, grades) >= mark
    :negation(inner) => passes(inner, not is_negated, mark, grades)
    :all_of(_, parts) if is_negated => any part in parts { passes(part, true, mark, grades) }
    :all_of(_, parts) => every part in parts { passes(part, false, mark, grades) }
    :any_of(_, parts) if is_negated => every part in parts { passes(part, true, mark, grades) }
    :any_of(_, parts) => any part in parts { passes(part, false, mark, grades) }
  }
}
