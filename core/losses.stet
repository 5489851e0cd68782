// Traces what an item lost to the conditions that caused it. The whole loss starts at the top of
// the formula, and each group divides what it gets among its parts, so the pieces always add up.
import ./formulas { Formula, Outlook, cheaper }
import ./plans { Plan }
import ./scores { Answer, Score, answer_of, opposite }

// A condition, by its position, and whether the query wanted it to be false.
pub data Cause { condition: Size, is_negated: Bool }

// Returns how much each cause cost an item whose score is settled. The score may not have needed
// every grade that the explanation does, so this can ask for more. `is_high` says which end of the
// item's range the score is.
pub fn explain<E>(
  plan: Plan,
  score: Score,
  is_high: Bool,
  edit known: List<Answer>,
  grade: fn(Size) -> Score? fails E,
) -> Map<Cause, Score> fails E {
  // All that the item lost is traced to some condition.
  claim if succeeds { total_of(result) == opposite(score).units }

  loop {
    var losses = Map<Cause, Score>()
    outlook = plan.formula.outlook(known, plan.costs, is_high)
    at = follow(plan.formula, outlook, false, opposite(score), plan.costs, edit losses)
      else return losses
    known[at] = answer_of(grade(at))
  }
}

// Adds a formula's loss to its causes. If that takes a grade that its outlook is still waiting for,
// it stops early and returns the condition to ask for.
fn follow(
  formula: Formula,
  outlook: Outlook,
  is_negated: Bool,
  loss: Score,
  costs: [Size],
  edit losses: Map<Cause, Score>,
) -> Size? {
  claim if result is none { total_of(losses) == total_of(old losses) + loss.units }
  claim every known: List<Answer> {
    if outlook.waits_for_unasked(known) and result is some(at) {
      at < known.size and known[at] == :unasked
    }
  }

  if loss == 0 { return none }

  match formula {
    :condition(condition) => {
      losses.get_or_insert(Cause { condition, is_negated }, 0) += loss
      none
    }
    :opposite(inner) => follow(inner, outlook, not is_negated, loss, costs, edit losses)
    :any_of(mean, parts) => {
      // Each part is taken at its worst. If it gets no blame even then, it needn't be settled.
      worst = outlook.parts.map(part => if is_negated { part.ceiling } else { part.floor })
      blames = mean.blames(parts.map(part => part.share), worst, is_negated)

      var next: Size? = none
      for at, part in outlook.parts {
        if blames[at] > 0.0 { next = cheaper(next, part.next, costs) }
      }

      if next is not none { return next }
      pieces = divide(loss, blames)
      for at, piece in pieces {
        invariant total_of(losses) == total_of(old losses) + pieces[..at].sum(done => done.units)

        needed = follow(parts[at].formula, outlook.parts[at], is_negated, piece, costs, edit losses)
        if needed is not none { return needed }
      }

      none
    }
  }
}

// Divides a loss in proportion to the blames, into pieces that add up to it exactly.
fn divide(loss: Score, blames: [F64]) -> List<Score> {
  claim result.sum(piece => piece.units) == loss.units

  largest = blames.max() else panic("a group that lost something has a part")
  pieces = loss.split_by_weights(blames.map(blame => Int(blame / largest * 1e12)))
    else panic("a group that lost something has a part to blame")
  pieces.map(piece => Score(piece))
}

spec fn total_of(losses: Map<Cause, Score>) -> Int { losses.values().sum(loss => loss.units) }
