// Why the bounds on a formula's score can be trusted.
part of formulas

// Whatever the rest of the answers are, each end of a range is between its bounds.
pub proof fn score_is_bounded(formula: Formula, known: [Answer], grades: [Score?], is_high: Bool) {
  require agrees(known, grades)
  claim formula.bounded(known, false, is_high)
    <= formula.score(grades, is_high)
    <= formula.bounded(known, true, is_high)

  match formula {
    :condition(_) => {}
    :opposite(inner) => score_is_bounded(inner, known, grades, not is_high)
    :any_of(mean, parts) => {
      prove every part in parts {
        part.formula.bounded(known, false, is_high)
          <= part.formula.score(grades, is_high)
          <= part.formula.bounded(known, true, is_high)
      } by {
        score_is_bounded(part.formula, known, grades, is_high)
      }

      scores = parts.map(part => part.formula.score(grades, is_high))
      means.mean_rises(mean, shares_of(parts), bounds_of(parts, known, false, is_high), scores)
      means.mean_rises(mean, shares_of(parts), scores, bounds_of(parts, known, true, is_high))
    }
  }
}

// Getting an answer never widens the bounds.
pub proof fn bounds_close_in(formula: Formula, earlier: [Answer], later: [Answer], is_high: Bool) {
  require extends(earlier, later)
  claim formula.bounded(earlier, false, is_high) <= formula.bounded(later, false, is_high)
  claim formula.bounded(later, true, is_high) <= formula.bounded(earlier, true, is_high)

  match formula {
    :condition(_) => {}
    :opposite(inner) => bounds_close_in(inner, earlier, later, not is_high)
    :any_of(mean, parts) => {
      prove every part in parts {
        part.formula.bounded(earlier, false, is_high) <= part.formula.bounded(later, false, is_high)
          and part.formula.bounded(later, true, is_high)
            <= part.formula.bounded(earlier, true, is_high)
      } by {
        bounds_close_in(part.formula, earlier, later, is_high)
      }

      shares = shares_of(parts)
      means.mean_rises(
        mean,
        shares,
        bounds_of(parts, earlier, false, is_high),
        bounds_of(parts, later, false, is_high),
      )
      means.mean_rises(
        mean,
        shares,
        bounds_of(parts, later, true, is_high),
        bounds_of(parts, earlier, true, is_high),
      )
    }
  }
}

// With nothing unknown, the two ends of a range have the same bounds.
pub proof fn ends_meet(formula: Formula, known: [Answer], is_upper: Bool) {
  require not known.has(:unknown)
  claim formula.bounded(known, is_upper, false) == formula.bounded(known, is_upper, true)

  match formula {
    :condition(_) => {}
    :opposite(inner) => ends_meet(inner, known, not is_upper)
    :any_of(_, parts) => {
      prove every part in parts {
        part.formula.bounded(known, is_upper, false) == part.formula.bounded(known, is_upper, true)
      } by {
        ends_meet(part.formula, known, is_upper)
      }
    }
  }
}

// What `bound` returns.
pub spec fn Formula.bounded(self, known: [Answer], is_upper: Bool, is_high: Bool) -> Score {
  match self {
    :condition(at) =>
      bound_of(if at < known.size { known[at] } else { :unasked }, is_upper, is_high)
    :opposite(inner) => 1 - inner.bounded(known, not is_upper, not is_high)
    :any_of(mean, parts) => mean.of_parts(
      shares_of(parts),
      parts.map(part => part.formula.bounded(known, is_upper, is_high)),
    )
  }
}

spec fn bounds_of(parts: [Part], known: [Answer], is_upper: Bool, is_high: Bool) -> [Score] {
  parts.map(part => part.formula.bounded(known, is_upper, is_high))
}

spec fn shares_of(parts: [Part]) -> [Share] { parts.map(part => part.share) }
