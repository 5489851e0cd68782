// The mandatory parts of a query. They're judged by plain logic, so no strictness or weight can let
// in an item that fails one, or keep out one that passes.
import ./formulas { Formula }
import ./scores { Score, bound_of, opposite }

// Each of the formula's conditions counts as met if it gets the pass mark.
pub data Requirement { formula: Formula, pass_mark: Score }

// Whether it's met if every unknown grade turns out well.
pub fn Requirement.may_be_met(self, known: [Score?]) -> Bool {
  passes(@formula, false, @pass_mark, known, true)
}

// Whether it's met even if every unknown grade turns out badly.
pub fn Requirement.is_surely_met(self, known: [Score?]) -> Bool {
  passes(@formula, false, @pass_mark, known, false)
}

// Lists the conditions that the verdict is waiting for.
pub fn Requirement.list_open(self, known: [Score?], edit open: List<Size>) {
  list_undecided(@formula, false, @pass_mark, known, edit open)
}

fn passes(
  formula: Formula,
  is_negated: Bool,
  mark: Score,
  known: [Score?],
  is_hopeful: Bool,
) -> Bool {
  match formula {
    :condition(at) if is_negated => opposite(bound_of(known[at], not is_hopeful)) >= mark
    :condition(at) => bound_of(known[at], is_hopeful) >= mark
    :opposite(inner) => passes(inner, not is_negated, mark, known, is_hopeful)
    :any_of(_, parts) if is_negated =>
      parts.all(part => passes(part.formula, true, mark, known, is_hopeful))
    :any_of(_, parts) => parts.any(part => passes(part.formula, false, mark, known, is_hopeful))
  }
}

fn list_undecided(
  formula: Formula,
  is_negated: Bool,
  mark: Score,
  known: [Score?],
  edit open: List<Size>,
) {
  may_pass = passes(formula, is_negated, mark, known, true)
  if not may_pass or passes(formula, is_negated, mark, known, false) { return }

  match formula {
    :condition(at) => open.push(at)
    :opposite(inner) => list_undecided(inner, not is_negated, mark, known, edit open)
    :any_of(_, parts) => for part in parts {
      list_undecided(part.formula, is_negated, mark, known, edit open)
    }
  }
}
