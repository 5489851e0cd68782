// Why a verdict on some of an item's grades holds for all of them.
part of requirements

pub proof fn verdict_is_final(
  requirement: Requirement,
  known: [Answer],
  grades: [Score?],
  is_at_best: Bool,
) {
  require agrees(known, grades)
  claim if requirement.is_decided(known, is_at_best, true) {
    requirement.is_met(grades, is_at_best)
  }

  claim if requirement.is_decided(known, is_at_best, false) {
    not requirement.is_met(grades, is_at_best)
  }

  ends_as_judged(requirement.formula, false, requirement.pass_mark, known, grades, is_at_best, true)
  ends_as_judged(
    requirement.formula, false, requirement.pass_mark, known, grades, is_at_best, false,
  )
}

proof fn ends_as_judged(
  formula: Formula,
  is_negated: Bool,
  mark: Score,
  known: [Answer],
  grades: [Score?],
  is_at_best: Bool,
  is_met: Bool,
) {
  require agrees(known, grades)
  claim if must_end(formula, is_negated, mark, known, is_at_best, is_met) {
    passes(formula, is_negated, mark, grades, is_at_best) == is_met
  }

  match formula {
    :condition(_) => {}
    :opposite(inner) =>
      ends_as_judged(inner, not is_negated, mark, known, grades, is_at_best, is_met)
    :any_of(_, parts) => {
      prove every part in parts {
        if must_end(part.formula, is_negated, mark, known, is_at_best, is_met) {
          passes(part.formula, is_negated, mark, grades, is_at_best) == is_met
        }
      } by {
        ends_as_judged(part.formula, is_negated, mark, known, grades, is_at_best, is_met)
      }
    }
  }
}

// With nothing unknown, a verdict is the same at best and at worst.
pub proof fn verdicts_meet(requirement: Requirement, known: [Answer]) {
  require not known.has(:unknown)
  claim requirement.is_settled(known, false) == requirement.is_settled(known, true)

  endings_meet(requirement.formula, false, requirement.pass_mark, known, true)   // For :met.
  endings_meet(requirement.formula, false, requirement.pass_mark, known, false)  // For :failed.
}

proof fn endings_meet(
  formula: Formula,
  is_negated: Bool,
  mark: Score,
  known: [Answer],
  is_met: Bool,
) {
  require not known.has(:unknown)
  claim must_end(formula, is_negated, mark, known, false, is_met)
    == must_end(formula, is_negated, mark, known, true, is_met)

  match formula {
    :condition(_) => {}
    :opposite(inner) => endings_meet(inner, not is_negated, mark, known, is_met)
    :any_of(_, parts) => {
      prove every part in parts {
        must_end(part.formula, is_negated, mark, known, false, is_met)
          == must_end(part.formula, is_negated, mark, known, true, is_met)
      } by {
        endings_meet(part.formula, is_negated, mark, known, is_met)
      }
    }
  }
}

// Whether `verdict` is :met, or else whether it's :failed.
pub spec fn Requirement.is_decided(self, known: [Answer], is_at_best: Bool, is_met: Bool) -> Bool {
  must_end(@formula, false, @pass_mark, known, is_at_best, is_met)
}

// Whether `verdict` is either of those.
pub spec fn Requirement.is_settled(self, known: [Answer], is_at_best: Bool) -> Bool {
  @is_decided(known, is_at_best, true) or @is_decided(known, is_at_best, false)
}

spec fn must_end(
  formula: Formula,
  is_negated: Bool,
  mark: Score,
  known: [Answer],
  is_at_best: Bool,
  is_met: Bool,
) -> Bool {
  match formula {
    :condition(at) if at < known.size and known[at] is :graded(grade) =>
      ((if is_negated { 1 - grade } else { grade }) >= mark) == is_met
    :condition(at) if at < known.size and known[at] == :unknown =>
      (is_at_best or mark == 0) == is_met
    :condition(_) => false
    :opposite(inner) => must_end(inner, not is_negated, mark, known, is_at_best, is_met)
    :any_of(_, parts) if is_negated == is_met => every part in parts {
      must_end(part.formula, is_negated, mark, known, is_at_best, is_met)
    }
    :any_of(_, parts) => any part in parts {
      must_end(part.formula, is_negated, mark, known, is_at_best, is_met)
    }
  }
}
