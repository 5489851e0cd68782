// The laws of a formula's score, and why its bounds can be trusted.
part of formulas

// At full strictness with equal weights, yes-or-no conditions behave exactly like Boolean logic.
pub proof fn strict_is_boolean(formula: Formula, grades: [Score]) {
  require formula.is_strict_and_even(), every grade in grades { grade == 0 or grade == 1 }
  claim formula.score(grades) == if formula.is_true(grades) { 1 } else { 0 }

  match formula {
    :condition(_) => {}
    :opposite(inner) => strict_is_boolean(inner, grades)
    :any_of(_, parts) => {
      prove every part in parts {
        part.formula.score(grades) == if part.formula.is_true(grades) { 1 } else { 0 }
      } by {
        strict_is_boolean(part.formula, grades)
      }

      means.strict_mean_is_any(shares_of(parts), parts.map(part => part.formula.score(grades)))
    }
  }
}

// Doing better on a condition that isn't negated never lowers a score, and doing better on one
// that's only negated never raises it.
pub proof fn improving_never_hurts(formula: Formula, at: Size, before: [Score], after: [Score]) {
  require at < before.size == after.size, before[at] <= after[at]
  require every other in 0..before.size { other == at or before[other] == after[other] }
  claim formula.names(at, true) or formula.score(before) <= formula.score(after)
  claim formula.names(at, false) or formula.score(before) >= formula.score(after)

  match formula {
    :condition(_) => {}
    :opposite(inner) => improving_never_hurts(inner, at, before, after)
    :any_of(mean, parts) => {
      prove every part in parts {
        (part.formula.names(at, true) or part.formula.score(before) <= part.formula.score(after))
          and (part.formula.names(at, false)
            or part.formula.score(before) >= part.formula.score(after))
      } by {
        improving_never_hurts(part.formula, at, before, after)
      }

      earlier = parts.map(part => part.formula.score(before))
      later = parts.map(part => part.formula.score(after))
      if not formula.names(at, true) { means.mean_rises(mean, shares_of(parts), earlier, later) }
      if not formula.names(at, false) { means.mean_rises(mean, shares_of(parts), later, earlier) }
    }
  }
}

// Whatever the unknown grades are, the score is between its bounds.
pub proof fn score_is_bounded(formula: Formula, known: [Score?], grades: [Score]) {
  require agrees(known, grades)
  claim formula.bounded(known, false) <= formula.score(grades) <= formula.bounded(known, true)

  match formula {
    :condition(_) => {}
    :opposite(inner) => score_is_bounded(inner, known, grades)
    :any_of(mean, parts) => {
      prove every part in parts {
        part.formula.bounded(known, false)
          <= part.formula.score(grades)
          <= part.formula.bounded(known, true)
      } by {
        score_is_bounded(part.formula, known, grades)
      }

      scores = parts.map(part => part.formula.score(grades))
      means.mean_rises(mean, shares_of(parts), bounds_of(parts, known, false), scores)
      means.mean_rises(mean, shares_of(parts), scores, bounds_of(parts, known, true))
    }
  }
}

// Learning a grade never widens the bounds.
pub proof fn bounds_close_in(formula: Formula, earlier: [Score?], later: [Score?]) {
  require extends(earlier, later)
  claim formula.bounded(earlier, false) <= formula.bounded(later, false)
  claim formula.bounded(later, true) <= formula.bounded(earlier, true)

  match formula {
    :condition(_) => {}
    :opposite(inner) => bounds_close_in(inner, earlier, later)
    :any_of(mean, parts) => {
      prove every part in parts {
        part.formula.bounded(earlier, false) <= part.formula.bounded(later, false)
          and part.formula.bounded(later, true) <= part.formula.bounded(earlier, true)
      } by {
        bounds_close_in(part.formula, earlier, later)
      }

      shares = shares_of(parts)
      means.mean_rises(
        mean,
        shares,
        bounds_of(parts, earlier, false),
        bounds_of(parts, later, false),
      )
      means.mean_rises(mean, shares, bounds_of(parts, later, true), bounds_of(parts, earlier, true))
    }
  }
}

// What `bound` returns.
pub spec fn Formula.bounded(self, known: [Score?], is_upper: Bool) -> Score {
  match self {
    :condition(at) => bound_of(if at < known.size { known[at] } else { none }, is_upper)
    :opposite(inner) => 1 - inner.bounded(known, not is_upper)
    :any_of(mean, parts) =>
      mean.of_parts(shares_of(parts), parts.map(part => part.formula.bounded(known, is_upper)))
  }
}

spec fn bounds_of(parts: [Part], known: [Score?], is_upper: Bool) -> [Score] {
  parts.map(part => part.formula.bounded(known, is_upper))
}

spec fn shares_of(parts: [Part]) -> [Share] { parts.map(part => part.share) }

pub spec fn Formula.is_true(self, grades: [Score]) -> Bool {
  match self {
    :condition(at) => grades.get(at) == 1
    :opposite(inner) => not inner.is_true(grades)
    :any_of(_, parts) => any part in parts { part.formula.is_true(grades) }
  }
}

pub spec fn Formula.is_strict_and_even(self) -> Bool {
  match self {
    :condition(_) => true
    :opposite(inner) => inner.is_strict_and_even()
    :any_of(mean, parts) => mean is :largest
      and every part in parts { part.share == 1.0 and part.formula.is_strict_and_even() }
  }
}

// Whether a condition appears under an odd number of negations, or else under an even number.
pub spec fn Formula.names(self, at: Size, is_negated: Bool) -> Bool {
  match self {
    :condition(named) => named == at and not is_negated
    :opposite(inner) => inner.names(at, not is_negated)
    :any_of(_, parts) => any part in parts { part.formula.names(at, is_negated) }
  }
}
