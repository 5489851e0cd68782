// What a query means for an item that has unknown grades, which are none.
part of queries

// An item's high or its low, with each mention of an unknown condition at its best or its worst.
pub spec fn range_end(query: Query<Int>, grades: [Score?], is_high: Bool) -> Score {
  match query.shape {
    :condition(condition, _) => end_of(grades, condition, is_high)
    :negation(inner) => 1 - range_end(inner, grades, not is_high)
    :any_of(strictness, parts) =>
      mean_of(strictness, parts, parts.map(part => range_end(part, grades, is_high)))
    :all_of(strictness, parts) =>
      1 - mean_of(strictness, parts, parts.map(part => Score(1 - range_end(part, grades, is_high))))
  }
}

// Whether an item reaches a mark on a part, or on its negation, with each mention of an unknown
// condition at its best for that, or else at its worst.
pub spec fn passes_at(
  query: Query<Int>,
  is_negated: Bool,
  mark: Score,
  grades: [Score?],
  is_at_best: Bool,
) -> Bool {
  match query.shape {
    :condition(condition, _) if is_negated => 1 - end_of(grades, condition, not is_at_best) >= mark
    :condition(condition, _) => end_of(grades, condition, is_at_best) >= mark
    :negation(inner) => passes_at(inner, not is_negated, mark, grades, is_at_best)
    :all_of(_, parts) if is_negated => any part in parts {
      passes_at(part, true, mark, grades, is_at_best)
    }
    :all_of(_, parts) => every part in parts { passes_at(part, false, mark, grades, is_at_best) }
    :any_of(_, parts) if is_negated => every part in parts {
      passes_at(part, true, mark, grades, is_at_best)
    }
    :any_of(_, parts) => any part in parts { passes_at(part, false, mark, grades, is_at_best) }
  }
}

// Whether a mandatory part keeps an item out.
pub spec fn keeps_out(query: Query<Int>, grades: [Score?]) -> Bool {
  any part in query.mandatory_parts() {
    not passes_at(part, false, part.pass_mark(), grades, part.is_lenient())
  }
}

// An item with nothing unknown.
pub spec fn all_known(grades: [Score]) -> [Score?] { grades.map(grade => some(grade)) }

// Whether an item passes some lenient part only at its best, given that it isn't kept out.
pub spec fn is_unconfirmed(query: Query<Int>, grades: [Score?]) -> Bool {
  any part in query.mandatory_parts() {
    part.is_lenient() and not passes_at(part, false, part.pass_mark(), grades, false)
  }
}

// Whether `later` has every grade that `earlier` does, and perhaps some that were unknown.
pub spec fn learns(earlier: [Score?], later: [Score?]) -> Bool {
  earlier.size == later.size
    and every at in 0..earlier.size { earlier[at] is none or later[at] == earlier[at] }
}

// Learning a grade never widens a range.
pub proof fn learning_never_widens(query: Query<Int>, earlier: [Score?], later: [Score?]) {
  require learns(earlier, later)
  claim range_end(query, earlier, false) <= range_end(query, later, false)
  claim range_end(query, later, true) <= range_end(query, earlier, true)

  match query.shape {
    :condition(_, _) => {}
    :negation(inner) => learning_never_widens(inner, earlier, later)
    :all_of(strictness, parts) | :any_of(strictness, parts) => {
      prove every part in parts {
        range_end(part, earlier, false) <= range_end(part, later, false)
          and range_end(part, later, true) <= range_end(part, earlier, true)
      } by {
        learning_never_widens(part, earlier, later)
      }

      end_rises(strictness, parts, earlier, later, false)
      end_rises(strictness, parts, later, earlier, true)
    }
  }
}

// With nothing unknown, both ends of a range are the score.
pub proof fn known_range_is_the_score(query: Query<Int>, grades: [Score], is_high: Bool) {
  claim range_end(query, all_known(grades), is_high) == score_of(query, grades)

  match query.shape {
    :condition(_, _) => {}
    :negation(inner) => known_range_is_the_score(inner, grades, not is_high)
    :all_of(_, parts) | :any_of(_, parts) => {
      prove every part in parts {
        range_end(part, all_known(grades), is_high) == score_of(part, grades)
      } by {
        known_range_is_the_score(part, grades, is_high)
      }
    }
  }
}

// And the mandatory parts keep out just what they exclude, whether or not they're lenient.
pub proof fn known_needs_no_leniency(query: Query<Int>, grades: [Score]) {
  claim keeps_out(query, all_known(grades)) == excludes(query, grades)
  claim excludes(query, grades) or not is_unconfirmed(query, all_known(grades))

  prove every part in query.mandatory_parts() {
    passes_at(part, false, part.pass_mark(), all_known(grades), false)
        == passes(part, false, part.pass_mark(), grades)
      and passes_at(part, false, part.pass_mark(), all_known(grades), true)
        == passes(part, false, part.pass_mark(), grades)
  } by {
    passing_is_bounded(part, false, part.pass_mark(), all_known(grades), grades)
  }
}

// Whatever the unknown grades really are, the true score is in the range. An item that gets in
// unmarked truly passes every mandatory part.
pub proof fn truth_is_covered(query: Query<Int>, grades: [Score?], truth: [Score]) {
  require learns(grades, all_known(truth))
  claim range_end(query, grades, false) <= score_of(query, truth) <= range_end(query, grades, true)
  claim keeps_out(query, grades) or is_unconfirmed(query, grades) or not excludes(query, truth)

  // A lenient part keeps out no item that truly passes it.
  claim if every part in query.mandatory_parts() { part.is_lenient() } {
    excludes(query, truth) or not keeps_out(query, grades)
  }

  learning_never_widens(query, grades, all_known(truth))
  known_range_is_the_score(query, truth, false)
  known_range_is_the_score(query, truth, true)
  prove every part in query.mandatory_parts() {
    if passes(part, false, part.pass_mark(), truth) {
      passes_at(part, false, part.pass_mark(), grades, true)
    } else {
      not passes_at(part, false, part.pass_mark(), grades, false)
    }
  } by {
    passing_is_bounded(part, false, part.pass_mark(), grades, truth)
  }
}

proof fn passing_is_bounded(
  query: Query<Int>,
  is_negated: Bool,
  mark: Score,
  grades: [Score?],
  truth: [Score],
) {
  require learns(grades, all_known(truth))
  claim is_bounded(query, is_negated, mark, grades, truth)

  match query.shape {
    :condition(_, _) => {}
    :negation(inner) => passing_is_bounded(inner, not is_negated, mark, grades, truth)
    :all_of(_, parts) | :any_of(_, parts) => {
      prove every part in parts { is_bounded(part, is_negated, mark, grades, truth) } by {
        passing_is_bounded(part, is_negated, mark, grades, truth)
      }
    }
  }
}

// Whether the truth about a part is between its worst and its best, and is both if all is known.
spec fn is_bounded(
  query: Query<Int>,
  is_negated: Bool,
  mark: Score,
  grades: [Score?],
  truth: [Score],
) -> Bool {
  at_worst = passes_at(query, is_negated, mark, grades, false)
  at_best = passes_at(query, is_negated, mark, grades, true)
  (if passes(query, is_negated, mark, truth) { at_best } else { not at_worst })
    and if grades == all_known(truth) { at_worst == at_best }
}

// Doing better on a condition that isn't negated lowers neither end of a range, and doing better on
// one that's only negated raises neither.
pub proof fn improving_never_lowers_an_end(
  query: Query<Int>,
  condition: Int,
  before: [Score?],
  after: [Score?],
  is_high: Bool,
) {
  require 0 <= condition < before.size == after.size
  require before[condition] is some(worse) and after[condition] is some(better) and worse <= better
  require every at in 0..before.size { at == condition or before[at] == after[at] }
  claim names(query, condition, true)
    or range_end(query, before, is_high) <= range_end(query, after, is_high)
  claim names(query, condition, false)
    or range_end(query, before, is_high) >= range_end(query, after, is_high)

  match query.shape {
    :condition(_, _) => {}
    :negation(inner) => improving_never_lowers_an_end(inner, condition, before, after, not is_high)
    :all_of(strictness, parts) | :any_of(strictness, parts) => {
      prove every part in parts {
        (names(part, condition, true)
            or range_end(part, before, is_high) <= range_end(part, after, is_high))
          and (names(part, condition, false)
            or range_end(part, before, is_high) >= range_end(part, after, is_high))
      } by {
        improving_never_lowers_an_end(part, condition, before, after, is_high)
      }

      if not names(query, condition, true) { end_rises(strictness, parts, before, after, is_high) }
      if not names(query, condition, false) { end_rises(strictness, parts, after, before, is_high) }
    }
  }
}

proof fn end_rises(
  strictness: Strictness,
  parts: [Query<Int>],
  worse: [Score?],
  better: [Score?],
  is_high: Bool,
) {
  require every part in parts {
    range_end(part, worse, is_high) <= range_end(part, better, is_high)
  }

  claim mean_of(strictness, parts, ends_of(parts, worse, is_high))
    <= mean_of(strictness, parts, ends_of(parts, better, is_high))
  claim mean_of(strictness, parts, end_lacks_of(parts, better, is_high))
    <= mean_of(strictness, parts, end_lacks_of(parts, worse, is_high))

  (mean, shares) = (Mean.of(strictness), shares_for(strictness, parts))
  means.mean_rises(mean, shares, ends_of(parts, worse, is_high), ends_of(parts, better, is_high))
  means.mean_rises(
    mean,
    shares,
    end_lacks_of(parts, better, is_high),
    end_lacks_of(parts, worse, is_high),
  )
}

spec fn ends_of(parts: [Query<Int>], grades: [Score?], is_high: Bool) -> [Score] {
  parts.map(part => range_end(part, grades, is_high))
}

spec fn end_lacks_of(parts: [Query<Int>], grades: [Score?], is_high: Bool) -> [Score] {
  parts.map(part => Score(1 - range_end(part, grades, is_high)))
}
