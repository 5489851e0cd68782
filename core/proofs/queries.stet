// What a query means, as its author wrote it. Numbers stand for its conditions, so that an item can
// be a list of grades.
part of queries

pub spec fn grade_of(condition: Int, grades: [Score]) -> Score { grades.get(condition) else 0 }

// An item's score, if every one of its conditions were graded. No cost has any part in it.
pub spec fn score_of(query: Query<Int>, grades: [Score]) -> Score {
  match query.shape {
    :condition(condition, _) => grade_of(condition, grades)
    :negation(inner) => 1 - score_of(inner, grades)
    :any_of(strictness, parts) =>
      mean_of(strictness, parts, parts.map(part => score_of(part, grades)))
    :all_of(strictness, parts) =>
      1 - mean_of(strictness, parts, parts.map(part => Score(1 - score_of(part, grades))))
  }
}

spec fn mean_of(strictness: Strictness, parts: [Query<Int>], values: [Score]) -> Score {
  Mean.of(strictness).of_parts(shares_for(strictness, parts), values)
}

pub spec fn shares_for<Condition: Owned>(
  strictness: Strictness,
  parts: [Query<Condition>],
) -> [means.Share] {
  Mean.of(strictness).shares_for(parts.map(part => part.weight))
}

// Every mandatory part, however deep it is, which may include the whole query.
pub spec fn Query.mandatory_parts(self) -> [Query<Condition>] {
  within = match @shape {
    :condition(_, _) => []
    :negation(inner) => inner.mandatory_parts()
    :all_of(_, parts) | :any_of(_, parts) => parts.flat_map(part => part.mandatory_parts())
  }

  if @pass_mark() > 0 { within + [self] } else { within }
}

// Whether an item fails a mandatory part.
pub spec fn excludes(query: Query<Int>, grades: [Score]) -> Bool {
  any part in query.mandatory_parts() { not passes(part, false, part.pass_mark(), grades) }
}

// Whether an item reaches a mark on a part, or on its negation, by plain logic.
pub spec fn passes(query: Query<Int>, is_negated: Bool, mark: Score, grades: [Score]) -> Bool {
  match query.shape {
    :condition(condition, _) if is_negated => 1 - grade_of(condition, grades) >= mark
    :condition(condition, _) => grade_of(condition, grades) >= mark
    :negation(inner) => passes(inner, not is_negated, mark, grades)
    :all_of(_, parts) if is_negated => any part in parts { passes(part, true, mark, grades) }
    :all_of(_, parts) => every part in parts { passes(part, false, mark, grades) }
    :any_of(_, parts) if is_negated => every part in parts { passes(part, true, mark, grades) }
    :any_of(_, parts) => any part in parts { passes(part, false, mark, grades) }
  }
}

// Whether every "or", and every negated "and", has a part whose weight isn't 0.
pub spec fn Query.can_be_met(self, is_negated: Bool) -> Bool {
  match @shape {
    :condition(_, _) => true
    :negation(inner) => inner.can_be_met(not is_negated)
    :all_of(_, parts) => (not is_negated or any part in parts { part.weight > 0 })
      and every part in parts { part.can_be_met(is_negated) }
    :any_of(_, parts) => (is_negated or any part in parts { part.weight > 0 })
      and every part in parts { part.can_be_met(is_negated) }
  }
}

// At full strictness with equal weights, yes-or-no conditions behave exactly like Boolean logic.
pub proof fn strict_is_boolean(query: Query<Int>, grades: [Score]) {
  require is_strict_and_even(query), every grade in grades { grade == 0 or grade == 1 }
  claim score_of(query, grades) == if is_true(query, grades) { 1 } else { 0 }

  match query.shape {
    :condition(_, _) => {}
    :negation(inner) => strict_is_boolean(inner, grades)
    :all_of(_, parts) | :any_of(_, parts) => {
      prove every part in parts {
        score_of(part, grades) == if is_true(part, grades) { 1 } else { 0 }
      } by {
        strict_is_boolean(part, grades)
      }

      means.equal_weights_are_even(parts.map(part => part.weight))
      means.strict_mean_is_any(shares_for(:strict, parts), scores_of(parts, grades))
      means.strict_mean_is_any(shares_for(:strict, parts), lacks_of(parts, grades))
    }
  }
}

// Doing better on a condition that isn't negated never lowers a score, and doing better on one
// that's only negated never raises it.
pub proof fn improving_never_hurts(
  query: Query<Int>,
  condition: Int,
  before: [Score],
  after: [Score],
) {
  require improves(condition, before, after)
  claim names(query, condition, true) or score_of(query, before) <= score_of(query, after)
  claim names(query, condition, false) or score_of(query, before) >= score_of(query, after)

  match query.shape {
    :condition(_, _) => {}
    :negation(inner) => improving_never_hurts(inner, condition, before, after)
    :all_of(strictness, parts) | :any_of(strictness, parts) => {
      prove every part in parts {
        (names(part, condition, true) or score_of(part, before) <= score_of(part, after))
          and (names(part, condition, false) or score_of(part, before) >= score_of(part, after))
      } by {
        improving_never_hurts(part, condition, before, after)
      }

      if not names(query, condition, true) { group_rises(strictness, parts, before, after) }
      if not names(query, condition, false) { group_rises(strictness, parts, after, before) }
    }
  }
}

proof fn group_rises(strictness: Strictness, parts: [Query<Int>], worse: [Score], better: [Score]) {
  require every part in parts { score_of(part, worse) <= score_of(part, better) }
  claim mean_of(strictness, parts, scores_of(parts, worse))
    <= mean_of(strictness, parts, scores_of(parts, better))
  claim mean_of(strictness, parts, lacks_of(parts, better))
    <= mean_of(strictness, parts, lacks_of(parts, worse))

  (mean, shares) = (Mean.of(strictness), shares_for(strictness, parts))
  means.mean_rises(mean, shares, scores_of(parts, worse), scores_of(parts, better))
  means.mean_rises(mean, shares, lacks_of(parts, better), lacks_of(parts, worse))
}

// Nor does doing better get an item excluded, unless a mandatory part negates that condition.
pub proof fn improving_never_excludes(
  query: Query<Int>,
  condition: Int,
  before: [Score],
  after: [Score],
) {
  require improves(condition, before, after)
  require every part in query.mandatory_parts() { not names(part, condition, true) }
  claim excludes(query, before) or not excludes(query, after)

  prove every part in query.mandatory_parts() {
    if passes(part, false, part.pass_mark(), before) {
      passes(part, false, part.pass_mark(), after)
    }
  } by {
    still_passes(part, false, part.pass_mark(), condition, before, after)
  }
}

proof fn still_passes(
  query: Query<Int>,
  is_negated: Bool,
  mark: Score,
  condition: Int,
  before: [Score],
  after: [Score],
) {
  require improves(condition, before, after), not names(query, condition, not is_negated)
  claim if passes(query, is_negated, mark, before) { passes(query, is_negated, mark, after) }

  match query.shape {
    :condition(_, _) => {}
    :negation(inner) => still_passes(inner, not is_negated, mark, condition, before, after)
    :all_of(_, parts) | :any_of(_, parts) => {
      prove every part in parts {
        if passes(part, is_negated, mark, before) { passes(part, is_negated, mark, after) }
      } by {
        still_passes(part, is_negated, mark, condition, before, after)
      }
    }
  }
}

// Two queries of one shape exclude the same items, apart from those that a higher pass mark adds.
pub proof fn excludes_by_shape(query: Query<Int>, other: Query<Int>, grades: [Score]) {
  require identical(other.shape, query.shape), other.pass_mark() >= query.pass_mark()
  claim excludes(other, grades)
    == (excludes(query, grades)
      or (other.pass_mark() > 0 and not passes(query, false, other.pass_mark(), grades)))

  passes_lower_mark(query, false, query.pass_mark(), other.pass_mark(), grades)
}

proof fn passes_lower_mark(
  query: Query<Int>,
  is_negated: Bool,
  low: Score,
  high: Score,
  grades: [Score],
) {
  require low <= high
  claim if passes(query, is_negated, high, grades) { passes(query, is_negated, low, grades) }

  match query.shape {
    :condition(_, _) => {}
    :negation(inner) => passes_lower_mark(inner, not is_negated, low, high, grades)
    :all_of(_, parts) | :any_of(_, parts) => {
      prove every part in parts {
        if passes(part, is_negated, high, grades) { passes(part, is_negated, low, grades) }
      } by {
        passes_lower_mark(part, is_negated, low, high, grades)
      }
    }
  }
}

spec fn scores_of(parts: [Query<Int>], grades: [Score]) -> [Score] {
  parts.map(part => score_of(part, grades))
}

spec fn lacks_of(parts: [Query<Int>], grades: [Score]) -> [Score] {
  parts.map(part => Score(1 - score_of(part, grades)))
}

pub spec fn is_true(query: Query<Int>, grades: [Score]) -> Bool {
  match query.shape {
    :condition(condition, _) => grade_of(condition, grades) == 1
    :negation(inner) => not is_true(inner, grades)
    :all_of(_, parts) => every part in parts { is_true(part, grades) }
    :any_of(_, parts) => any part in parts { is_true(part, grades) }
  }
}

// Whether every group is strict, and gives all of its parts the same weight, which isn't 0.
pub spec fn is_strict_and_even(query: Query<Int>) -> Bool {
  match query.shape {
    :condition(_, _) => true
    :negation(inner) => is_strict_and_even(inner)
    :all_of(strictness, parts) | :any_of(strictness, parts) => strictness == :strict
      and every part in parts {
        part.weight == parts[0].weight and part.weight > 0 and is_strict_and_even(part)
      }
  }
}

// Whether a condition appears under an odd number of negations, or else under an even number.
pub spec fn names(query: Query<Int>, condition: Int, is_negated: Bool) -> Bool {
  match query.shape {
    :condition(named, _) => named == condition and not is_negated
    :negation(inner) => names(inner, condition, not is_negated)
    :all_of(_, parts) | :any_of(_, parts) => any part in parts {
      names(part, condition, is_negated)
    }
  }
}

// Whether one condition's grade is at least as good as it was, and the others are the same.
spec fn improves(condition: Int, before: [Score], after: [Score]) -> Bool {
  before.size == after.size and every at in 0..before.size {
    if at == condition { before[at] <= after[at] } else { before[at] == after[at] }
  }
}

internal spec fn Query.node_count(self) -> Int {
  claim result > 0

  match @shape {
    :condition(_, _) => 1
    :negation(inner) => 1 + inner.node_count()
    :all_of(_, parts) | :any_of(_, parts) => 1 + parts.sum(part => part.node_count())
  }
}
