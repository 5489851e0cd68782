// What a query means for an item that has unknown grades, which are none.
part of queries

// An item's high or its low, with each mention of an unknown condition at its best or its worst.
pub spec fn range_end(query: Query<Int>, grades: [Score?], is_high: Bool) -> Score {
  match query.shape {
    :condition(condition, _) => end_of(grades, condition, is_high)
    :negation(inner) => 1 - range_end(inner, grades, not is_high)
    :any_of(strictness, parts) =>
      mean_of(strictness, parts, parts.map(part => range_end(part, grades, is_high)))
    :all_of(strictness, parts) =>
      1 - mean_of(strictness, parts, parts.map(part => Score(1 - range_end(part, grades, is_high))))
  }
}

// Whether an item reaches a mark on a part, or on its negation, with each mention of an unknown
// condition at its best for that, or else at its worst.
pub spec fn passes_at(
  query: Query<Int>,
  is_negated: Bool,
  mark: Score,
  grades: [Score?],
  is_at_best: Bool,
) -> Bool {
  match query.shape {
    :condition(condition, _) if is_negated => 1 - end_of(grades, condition, not is_at_best) >= mark
    :condition(condition, _) => end_of(grades, condition, is_at_best) >= mark
    :negation(inner) => passes_at(inner, not is_negated, mark, grades, is_at_best)
    :all_of(_, parts) if is_negated => any part in parts {
      passes_at(part, true, mark, grades, is_at_best)
    }
    :all_of(_, parts) => every part in parts { passes_at(part, false, mark, grades, is_at_best) }
    :any_of(_, parts) if is_negated => every part in parts {
      passes_at(part, true, mark, grades, is_at_best)
    }
    :any_of(_, parts) => any part in parts { passes_at(part, false, mark, grades, is_at_best) }
  }
}

// Whether a mandatory part keeps an item out.
pub spec fn keeps_out(query: Query<Int>, grades: [Score?]) -> Bool {
  any part in query.mandatory_parts() {
    not passes_at(part, false, part.pass_mark, grades, part.is_lenient)
  }
}

// An item with nothing unknown.
pub spec fn all_known(grades: [Score]) -> [Score?] { grades.map(grade => some(grade)) }
