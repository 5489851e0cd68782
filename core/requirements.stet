// The mandatory parts of a query. They're judged by plain logic, so no strictness or weight can let
// in an item that fails one, or keep out one that passes.
import ./formulas { Formula, cheaper }
import ./scores { Score, agrees, opposite }

part proofs/requirements

// Each of the formula's conditions counts as met if it gets the pass mark.
pub data Requirement { formula: Formula, pass_mark: Score }

// Whether an item would meet it, if every one of its conditions were graded.
pub spec fn Requirement.is_met(self, grades: [Score]) -> Bool {
  passes(@formula, false, @pass_mark, grades)
}

pub spec fn passes(formula: Formula, is_negated: Bool, mark: Score, grades: [Score]) -> Bool {
  match formula {
    :condition(at) if is_negated => 1 - (grades.get(at) else 0) >= mark
    :condition(at) => (grades.get(at) else 0) >= mark
    :opposite(inner) => passes(inner, not is_negated, mark, grades)
    :any_of(_, parts) if is_negated => every part in parts {
      passes(part.formula, true, mark, grades)
    }
    :any_of(_, parts) => any part in parts { passes(part.formula, false, mark, grades) }
  }
}

// An open verdict has the cheapest condition that it's waiting for.
pub type Verdict = met | failed | open(Size)

pub fn Requirement.verdict(self, known: [Score?], costs: [Size]) -> Verdict {
  claim (result == :met) == @is_decided(known, true)
  claim (result == :failed) == @is_decided(known, false)
  claim if result is :open(at) { at < known.size and known[at] is none }

  judge(@formula, false, @pass_mark, known, costs)
}

fn judge(
  formula: Formula,
  is_negated: Bool,
  mark: Score,
  known: [Score?],
  costs: [Size],
) -> Verdict {
  claim (result == :met) == must_end(formula, is_negated, mark, known, true)
  claim (result == :failed) == must_end(formula, is_negated, mark, known, false)
  claim if result is :open(at) { at < known.size and known[at] is none }

  match formula {
    :condition(at) => {
      grade = known[at] else return :open(at)
      if (if is_negated { opposite(grade) } else { grade }) >= mark { :met } else { :failed }
    }
    :opposite(inner) => judge(inner, not is_negated, mark, known, costs)
    // A negated "or" is an "and" of the negated parts.
    :any_of(_, parts) => {
      var next: Size? = none
      for done, part in parts {
        invariant every at in 0..done {
          not must_end(parts[at].formula, is_negated, mark, known, not is_negated)
        }

        match judge(part.formula, is_negated, mark, known, costs) {
          :met => if not is_negated { return :met }
          :failed => if is_negated { return :failed }
          :open(at) => next = cheaper(next, at, costs)
        }
      }

      if next is some(at) { :open(at) } else if is_negated { :met } else { :failed }
    }
  }
}
