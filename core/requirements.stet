// The mandatory parts of a query. They're judged by plain logic, so no strictness or weight can let
// in an item that fails one, or keep out one that passes.
import ./formulas { Formula, cheaper }
import ./scores { Score, opposite }

// Each of the formula's conditions counts as met if it gets the pass mark.
pub data Requirement { formula: Formula, pass_mark: Score }

// An open verdict has the cheapest condition that it's waiting for.
pub type Verdict = met | failed | open(Size)

pub fn Requirement.verdict(self, known: [Score?], costs: [Size]) -> Verdict {
  judge(@formula, false, @pass_mark, known, costs)
}

fn judge(
  formula: Formula,
  is_negated: Bool,
  mark: Score,
  known: [Score?],
  costs: [Size],
) -> Verdict {
  match formula {
    :condition(at) => {
      grade = known[at] else return if mark == 0 { :met } else { :open(at) }
      if (if is_negated { opposite(grade) } else { grade }) >= mark { :met } else { :failed }
    }
    :opposite(inner) => judge(inner, not is_negated, mark, known, costs)
    // A negated "or" is an "and" of the negated parts.
    :any_of(_, parts) => {
      var next: Size? = none
      for part in parts {
        match judge(part.formula, is_negated, mark, known, costs) {
          :met => if not is_negated { return :met }
          :failed => if is_negated { return :failed }
          :open(at) => next = cheaper(next, at, costs)
        }
      }

      if next is some(at) { :open(at) } else if is_negated { :met } else { :failed }
    }
  }
}
