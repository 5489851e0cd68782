// Lists the unknown conditions that are worth finding out about an item.
//
// A condition that hasn't been asked for is taken to be unknown. If that would put it on the list,
// its answer is needed. Once all that's on the list is really unknown, no other answer can change
// it.
import ./formulas { Formula, Outlook }
import ./plans { Plan }
import ./scores { Answer, Score, answer_of }

// Returns a winner's conditions in the order of their positions, which is how the query first names
// them. Its range and its mark may not have needed every grade that this does, so it can ask for
// more.
pub fn to_find_out<E>(
  plan: Plan,
  edit known: List<Answer>,
  grade: fn(Size) -> Score? fails E,
) -> List<Size> fails E {
  claim known.size == (old known).size

  loop {
    listed = in_doubt(plan, known)
    at = listed.filter(at => known[at] == :unasked).min_by(at => plan.costs[at]) else return listed
    known[at] = answer_of(grade(at))
  }
}

fn in_doubt(plan: Plan, known: [Answer]) -> List<Size> {
  // With the unknowns left open like this, each part's floor is its low and its ceiling is its
  // high.
  graded = known.map(answer => if answer == :unknown { Answer.unasked } else { answer })
  var is_reached = List.filled(known.size, false)
  follow(plan.formula, plan.formula.outlook(graded, plan.costs, false), edit is_reached)
  plan.mandatory.flag_unconfirmed(known, edit is_reached)

  List.filled_by(known.size, at => Size(at)).filter(at => is_reached[at] and graded[at] == :unasked)
}

// Goes down through the parts that have a weight, and whose low and high differ.
fn follow(formula: Formula, outlook: Outlook, edit is_reached: List<Bool>) {
  if outlook.floor == outlook.ceiling { return }

  match formula {
    :condition(at) => is_reached[at] = true
    :opposite(inner) => follow(inner, outlook, edit is_reached)
    :any_of(_, parts) => for at, part in parts {
      if part.share.weight > 0 { follow(part.formula, outlook.parts[at], edit is_reached) }
    }
  }
}
