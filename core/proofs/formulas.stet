// The laws of a formula's score, and why its bounds can be trusted.
part of formulas

// At full strictness with equal weights, yes-or-no conditions behave exactly like Boolean logic.
pub proof fn strict_is_boolean(formula: Formula, grades: [Score?], is_high: Bool) {
  require formula.is_strict_and_even(), every grade in grades { grade == 0 or grade == 1 }
  claim formula.score(grades, is_high) == if formula.is_true(grades) { 1 } else { 0 }

  match formula {
    :condition(_) => {}
    :opposite(inner) => strict_is_boolean(inner, grades, not is_high)
    :any_of(_, parts) => {
      prove every part in parts {
        part.formula.score(grades, is_high) == if part.formula.is_true(grades) { 1 } else { 0 }
      } by {
        strict_is_boolean(part.formula, grades, is_high)
      }

      means.strict_mean_is_any(
        shares_of(parts),
        parts.map(part => part.formula.score(grades, is_high)),
      )
    }
  }
}

// Doing better on a condition that isn't negated never lowers a score, and doing better on one
// that's only negated never raises it.
pub proof fn improving_never_hurts(
  formula: Formula,
  at: Size,
  before: [Score?],
  after: [Score?],
  is_high: Bool,
) {
  require at < before.size == after.size
  require before[at] is some(worse) and after[at] is some(better) and worse <= better
  require every other in 0..before.size { other == at or before[other] == after[other] }
  claim formula.names(at, true) or formula.score(before, is_high) <= formula.score(after, is_high)
  claim formula.names(at, false) or formula.score(before, is_high) >= formula.score(after, is_high)

  match formula {
    :condition(_) => {}
    :opposite(inner) => improving_never_hurts(inner, at, before, after, not is_high)
    :any_of(mean, parts) => {
      prove every part in parts {
        (part.formula.names(at, true)
            or part.formula.score(before, is_high) <= part.formula.score(after, is_high))
          and (part.formula.names(at, false)
            or part.formula.score(before, is_high) >= part.formula.score(after, is_high))
      } by {
        improving_never_hurts(part.formula, at, before, after, is_high)
      }

      earlier = parts.map(part => part.formula.score(before, is_high))
      later = parts.map(part => part.formula.score(after, is_high))
      if not formula.names(at, true) { means.mean_rises(mean, shares_of(parts), earlier, later) }
      if not formula.names(at, false) { means.mean_rises(mean, shares_of(parts), later, earlier) }
    }
  }
}

// Whatever the rest of the answers are, each end of a range is between its bounds.
pub proof fn score_is_bounded(formula: Formula, known: [Answer], grades: [Score?], is_high: Bool) {
  require agrees(known, grades)
  claim formula.bounded(known, false, is_high)
    <= formula.score(grades, is_high)
    <= formula.bounded(known, true, is_high)

  match formula {
    :condition(_) => {}
    :opposite(inner) => score_is_bounded(inner, known, grades, not is_high)
    :any_of(mean, parts) => {
      prove every part in parts {
        part.formula.bounded(known, false, is_high)
          <= part.formula.score(grades, is_high)
          <= part.formula.bounded(known, true, is_high)
      } by {
        score_is_bounded(part.formula, known, grades, is_high)
      }

      scores = parts.map(part => part.formula.score(grades, is_high))
      means.mean_rises(mean, shares_of(parts), bounds_of(parts, known, false, is_high), scores)
      means.mean_rises(mean, shares_of(parts), scores, bounds_of(parts, known, true, is_high))
    }
  }
}

// Getting an answer never widens the bounds.
pub proof fn bounds_close_in(formula: Formula, earlier: [Answer], later: [Answer], is_high: Bool) {
  require extends(earlier, later)
  claim formula.bounded(earlier, false, is_high) <= formula.bounded(later, false, is_high)
  claim formula.bounded(later, true, is_high) <= formula.bounded(earlier, true, is_high)

  match formula {
    :condition(_) => {}
    :opposite(inner) => bounds_close_in(inner, earlier, later, not is_high)
    :any_of(mean, parts) => {
      prove every part in parts {
        part.formula.bounded(earlier, false, is_high) <= part.formula.bounded(later, false, is_high)
          and part.formula.bounded(later, true, is_high)
            <= part.formula.bounded(earlier, true, is_high)
      } by {
        bounds_close_in(part.formula, earlier, later, is_high)
      }

      shares = shares_of(parts)
      means.mean_rises(
        mean,
        shares,
        bounds_of(parts, earlier, false, is_high),
        bounds_of(parts, later, false, is_high),
      )
      means.mean_rises(
        mean,
        shares,
        bounds_of(parts, later, true, is_high),
        bounds_of(parts, earlier, true, is_high),
      )
    }
  }
}

// With nothing unknown, the two ends of a range have the same bounds.
pub proof fn ends_meet(formula: Formula, known: [Answer], is_upper: Bool) {
  require not known.has(:unknown)
  claim formula.bounded(known, is_upper, false) == formula.bounded(known, is_upper, true)

  match formula {
    :condition(_) => {}
    :opposite(inner) => ends_meet(inner, known, not is_upper)
    :any_of(_, parts) => {
      prove every part in parts {
        part.formula.bounded(known, is_upper, false) == part.formula.bounded(known, is_upper, true)
      } by {
        ends_meet(part.formula, known, is_upper)
      }
    }
  }
}

// What `bound` returns.
pub spec fn Formula.bounded(self, known: [Answer], is_upper: Bool, is_high: Bool) -> Score {
  match self {
    :condition(at) =>
      bound_of(if at < known.size { known[at] } else { :unasked }, is_upper, is_high)
    :opposite(inner) => 1 - inner.bounded(known, not is_upper, not is_high)
    :any_of(mean, parts) => mean.of_parts(
      shares_of(parts),
      parts.map(part => part.formula.bounded(known, is_upper, is_high)),
    )
  }
}

spec fn bounds_of(parts: [Part], known: [Answer], is_upper: Bool, is_high: Bool) -> [Score] {
  parts.map(part => part.formula.bounded(known, is_upper, is_high))
}

spec fn shares_of(parts: [Part]) -> [Share] { parts.map(part => part.share) }

pub spec fn Formula.is_true(self, grades: [Score?]) -> Bool {
  match self {
    :condition(at) => at < grades.size and grades[at] == 1
    :opposite(inner) => not inner.is_true(grades)
    :any_of(_, parts) => any part in parts { part.formula.is_true(grades) }
  }
}

pub spec fn Formula.is_strict_and_even(self) -> Bool {
  match self {
    :condition(_) => true
    :opposite(inner) => inner.is_strict_and_even()
    :any_of(mean, parts) => mean is :largest and every part in parts {
      part.share.fraction == 1.0 and part.formula.is_strict_and_even()
    }
  }
}

// Whether a condition appears under an odd number of negations, or else under an even number.
pub spec fn Formula.names(self, at: Size, is_negated: Bool) -> Bool {
  match self {
    :condition(named) => named == at and not is_negated
    :opposite(inner) => inner.names(at, not is_negated)
    :any_of(_, parts) => any part in parts { part.formula.names(at, is_negated) }
  }
}
