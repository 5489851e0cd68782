// The mandatory parts of a query. They're judged by plain logic, so no strictness or weight can let
// in an item that fails one, or keep out one that passes.
import ./formulas { Formula, cheaper }
import ./scores { Answer, Score, agrees, end_of, opposite }

part proofs/requirements

// Each of the formula's conditions counts as met if it gets the pass mark. An item has to meet a
// lenient requirement with its unknown grades at their best, and any other with them at their
// worst.
pub data Requirement { formula: Formula, pass_mark: Score, is_lenient: Bool }

// Whether an item would meet it, if every one of its conditions were asked for. Each mention of an
// unknown one is at its best for that, or else at its worst.
pub spec fn Requirement.is_met(self, grades: [Score?], is_at_best: Bool) -> Bool {
  passes(@formula, false, @pass_mark, grades, is_at_best)
}

pub spec fn passes(
  formula: Formula,
  is_negated: Bool,
  mark: Score,
  grades: [Score?],
  is_at_best: Bool,
) -> Bool {
  match formula {
    :condition(at) if is_negated => 1 - end_of(grades, at, not is_at_best) >= mark
    :condition(at) => end_of(grades, at, is_at_best) >= mark
    :opposite(inner) => passes(inner, not is_negated, mark, grades, is_at_best)
    :any_of(_, parts) if is_negated => every part in parts {
      passes(part.formula, true, mark, grades, is_at_best)
    }
    :any_of(_, parts) => any part in parts { passes(part.formula, false, mark, grades, is_at_best) }
  }
}

// An open verdict has the cheapest condition that it's waiting for.
pub type Verdict = met | failed | open(Size)

pub fn Requirement.verdict(self, known: [Answer], costs: [Size], is_at_best: Bool) -> Verdict {
  claim (result == :met) == @is_decided(known, is_at_best, true)
  claim (result == :failed) == @is_decided(known, is_at_best, false)
  claim if result is :open(at) { at < known.size and known[at] == :unasked }

  judge(@formula, false, @pass_mark, known, costs, is_at_best)
}

fn judge(
  formula: Formula,
  is_negated: Bool,
  mark: Score,
  known: [Answer],
  costs: [Size],
  is_at_best: Bool,
) -> Verdict {
  claim (result == :met) == must_end(formula, is_negated, mark, known, is_at_best, true)
  claim (result == :failed) == must_end(formula, is_negated, mark, known, is_at_best, false)
  claim if result is :open(at) { at < known.size and known[at] == :unasked }

  match formula {
    :condition(at) => {
      credit: Score = match known[at] {
        :unasked => return :open(at)
        :unknown => if is_at_best { 1 } else { 0 }
        :graded(grade) => if is_negated { opposite(grade) } else { grade }
      }

      if credit >= mark { :met } else { :failed }
    }
    :opposite(inner) => judge(inner, not is_negated, mark, known, costs, is_at_best)
    // A negated "or" is an "and" of the negated parts.
    :any_of(_, parts) => {
      var next: Size? = none
      for done, part in parts {
        invariant every at in 0..done {
          not must_end(parts[at].formula, is_negated, mark, known, is_at_best, not is_negated)
        }

        match judge(part.formula, is_negated, mark, known, costs, is_at_best) {
          :met => if not is_negated { return :met }
          :failed => if is_negated { return :failed }
          :open(at) => next = cheaper(next, at, costs)
        }
      }

      if next is some(at) { :open(at) } else if is_negated { :met } else { :failed }
    }
  }
}
