// Traces what an item lost to the conditions that caused it. The whole loss starts at the top of
// the formula, and each group divides what it gets among its parts, so the pieces always add up.
import ./formulas { Formula, Part }
import ./ranking { Plan }
import ./scores { Score, opposite }

// A condition, by its position, and whether the query wanted it to be false.
pub data Cause { condition: Size, is_negated: Bool }

// Returns how much each cause cost an item whose score is settled. The score may not have needed
// every grade that the explanation does, so this can ask for more.
pub fn explain<E>(
  plan: Plan,
  score: Score,
  edit known: List<Score?>,
  grade: fn(Size) -> Score fails E,
) -> Map<Cause, Score> fails E {
  loop {
    var trace = Trace {}
    trace.follow(plan.formula, false, opposite(score), known)
    at = plan.cheapest(trace.open) else return trace.losses
    known[at] = grade(at)
  }
}

// The losses are only complete if no condition is open.
type Trace { losses: Map<Cause, Score> = Map(), open: List<Size> = [] }

fn Trace.follow(edit self, formula: Formula, is_negated: Bool, loss: Score, known: [Score?]) {
  if loss == 0 { return }

  match formula {
    :condition(condition) => @losses.get_or_insert(Cause { condition, is_negated }, 0) += loss
    :opposite(inner) => @follow(inner, not is_negated, loss, known)
    :any_of(mean, parts) => {
      // Each part is taken at its worst. If it gets no blame even then, it needn't be settled.
      blames = mean.blames(
        parts.map(part => part.share),
        parts.map(part => part.formula.bound(known, is_negated)),
        is_negated,
      )

      for at, part in parts {
        if blames[at] > 0.0 { part.formula.list_open(known, edit @open) }
      }

      if not @open.is_empty() { return }
      for at, piece in divide(loss, blames) { @follow(parts[at].formula, is_negated, piece, known) }
    }
  }
}

// Divides a loss in proportion to the blames, into pieces that add up to it exactly.
fn divide(loss: Score, blames: [F64]) -> List<Score> {
  largest = blames.max() else panic("a group that lost something has a part")
  pieces = loss.split_by_weights(blames.map(blame => Int(blame / largest * 1e12)))
    else panic("a group that lost something has a part to blame")
  pieces.map(piece => Score(piece))
}
