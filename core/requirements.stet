// The mandatory parts of a query. They're judged by plain logic, so no strictness or weight can let
// in an item that fails one, or keep out one that passes.
import ./formulas { Formula }
import ./scores { Score, opposite }

// Each of the formula's conditions counts as met if it gets the pass mark.
pub data Requirement { formula: Formula, pass_mark: Score }

pub fn Requirement.is_met(self, grades: [Score]) -> Bool {
  passes(@formula, false, @pass_mark, grades)
}

fn passes(formula: Formula, is_negated: Bool, mark: Score, grades: [Score]) -> Bool {
  match formula {
    :condition(at) => (if is_negated { opposite(grades[at]) } else { grades[at] }) >= mark
    :opposite(inner) => passes(inner, not is_negated, mark, grades)
    :any_of(_, parts) if is_negated => parts.all(part => passes(part.formula, true, mark, grades))
    :any_of(_, parts) => parts.any(part => passes(part.formula, false, mark, grades))
  }
}
