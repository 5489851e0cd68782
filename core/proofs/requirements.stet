// Why a verdict on some of an item's grades holds for all of them.
part of requirements

pub spec fn Clause.has_parts_before(self, at: Int) -> Bool {
  match self {
    :condition(_) => true
    :opposite(inner) => inner < at
    :all_of(parts) | :any_of(parts) => every part in parts { part < at }
  }
}

pub proof fn verdict_is_final(
  requirement: Requirement,
  logic: Logic,
  known: [Answer],
  grades: [Score?],
  purpose: Purpose,
) {
  require agrees(known, grades)

  spec is_at_best = requirement.is_at_best(purpose)

  claim if requirement.is_decided(logic, known, purpose, true) {
    requirement.is_met(logic, grades, is_at_best)
  }

  claim if requirement.is_decided(logic, known, purpose, false) {
    not requirement.is_met(logic, grades, is_at_best)
  }

  Requirement { root, pass_mark, .. } = requirement
  ends_as_judged(logic, root, false, pass_mark, known, grades, is_at_best, true)
  ends_as_judged(logic, root, false, pass_mark, known, grades, is_at_best, false)
}

proof fn ends_as_judged(
  logic: Logic,
  clause: Size,
  is_negated: Bool,
  mark: Score,
  known: [Answer],
  grades: [Score?],
  is_at_best: Bool,
  is_met: Bool,
) {
  require agrees(known, grades)
  decreases clause
  claim if logic.must_end(clause, is_negated, mark, known, is_at_best, is_met) {
    logic.passes(clause, is_negated, mark, grades, is_at_best) == is_met
  }

  if clause >= logic.clauses.size { return }
  match logic.clauses[clause] {
    :condition(_) => {}
    :opposite(inner) =>
      ends_as_judged(logic, inner, not is_negated, mark, known, grades, is_at_best, is_met)
    :all_of(parts) | :any_of(parts) => {
      prove every part in parts {
        if logic.must_end(part, is_negated, mark, known, is_at_best, is_met) {
          logic.passes(part, is_negated, mark, grades, is_at_best) == is_met
        }
      } by {
        ends_as_judged(logic, part, is_negated, mark, known, grades, is_at_best, is_met)
      }
    }
  }
}

// With nothing unknown, a verdict is the same for both purposes.
pub proof fn verdicts_meet(requirement: Requirement, logic: Logic, known: [Answer]) {
  require not known.has(:unknown)
  claim requirement.is_settled(logic, known, :confirming)
    == requirement.is_settled(logic, known, :admitting)

  endings_meet(logic, requirement.root, false, requirement.pass_mark, known, true)   // For :met.
  endings_meet(logic, requirement.root, false, requirement.pass_mark, known, false)  // For :failed.
}

proof fn endings_meet(
  logic: Logic,
  clause: Size,
  is_negated: Bool,
  mark: Score,
  known: [Answer],
  is_met: Bool,
) {
  require not known.has(:unknown)
  decreases clause
  claim logic.must_end(clause, is_negated, mark, known, false, is_met)
    == logic.must_end(clause, is_negated, mark, known, true, is_met)

  if clause >= logic.clauses.size { return }
  match logic.clauses[clause] {
    :condition(_) => {}
    :opposite(inner) => endings_meet(logic, inner, not is_negated, mark, known, is_met)
    :all_of(parts) | :any_of(parts) => {
      prove every part in parts {
        logic.must_end(part, is_negated, mark, known, false, is_met)
          == logic.must_end(part, is_negated, mark, known, true, is_met)
      } by {
        endings_meet(logic, part, is_negated, mark, known, is_met)
      }
    }
  }
}

// Whether `verdict` is :met, or else whether it's :failed.
pub spec fn Requirement.is_decided(
  self,
  logic: Logic,
  known: [Answer],
  purpose: Purpose,
  is_met: Bool,
) -> Bool {
  logic.must_end(@root, false, @pass_mark, known, @is_at_best(purpose), is_met)
}

// Whether `verdict` is either of those.
pub spec fn Requirement.is_settled(self, logic: Logic, known: [Answer], purpose: Purpose) -> Bool {
  @is_decided(logic, known, purpose, true) or @is_decided(logic, known, purpose, false)
}

pub spec fn Logic.must_end(
  self,
  clause: Size,
  is_negated: Bool,
  mark: Score,
  known: [Answer],
  is_at_best: Bool,
  is_met: Bool,
) -> Bool {
  decreases clause

  if clause >= @clauses.size { return false }
  match @clauses[clause] {
    :condition(at) if at < known.size and known[at] is :graded(grade) =>
      ((if is_negated { 1 - grade } else { grade }) >= mark) == is_met
    :condition(at) if at < known.size and known[at] == :unknown =>
      (is_at_best or mark == 0) == is_met
    :condition(_) => false
    :opposite(inner) => @must_end(inner, not is_negated, mark, known, is_at_best, is_met)
    :all_of(parts) | :any_of(parts) => if @clauses[clause].is_and(is_negated) == is_met {
      every part in parts { @must_end(part, is_negated, mark, known, is_at_best, is_met) }
    } else {
      any part in parts { @must_end(part, is_negated, mark, known, is_at_best, is_met) }
    }
  }
}
