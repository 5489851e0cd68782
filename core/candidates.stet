// Judges one item at a time: the best that it could still do, and what to ask about it next.
import ./formulas { cheaper }
import ./mandatory
import ./plans { Plan }
import ./scores { Answer, Score, agrees, answer_of, extends }

part proofs/candidates

// Which end of an item's range is its score: the low one if cautious, and the high one if hopeful.
pub table Order | is_high: Bool {
  cautious      | false
  hopeful       | true
}

// An item, and the best that each end of its range could still be. For a winner, that's its range.
pub data Candidate { index: Size, score: Score, other_end: Score }

pub fn is_ahead(a: Candidate, b: Candidate) -> Bool {
  if a.score != b.score { return a.score > b.score }
  a.other_end > b.other_end or (a.other_end == b.other_end and a.index < b.index)
}

pub spec fn outranks(winner: Candidate, rival: Candidate) -> Bool {
  if winner.score != rival.score { return winner.score > rival.score }
  if winner.other_end != rival.other_end { return winner.other_end > rival.other_end }
  winner.index < rival.index
}

// These two say what asking about every one of its conditions would give.
pub spec fn true_candidate(plan: Plan, index: Size, grades: [Score?], order: Order) -> Candidate {
  Candidate {
    index,
    score: plan.formula.score(grades, order.is_high),
    other_end: plan.formula.score(grades, not order.is_high),
  }
}

pub spec fn qualifies(plan: Plan, grades: [Score?], minimum: Score, order: Order) -> Bool {
  plan.formula.score(grades, order.is_high) >= minimum and plan.mandatory.admits(grades)
}

// Asks about an item's free conditions.
pub inline fn first_answers<E>(plan: Plan, grade: fn(Size) -> Score? fails E) -> List<Answer>
    fails E {
  List<Answer>.filled_by(plan.costs.size, at => {
    if plan.costs[at] == 0 { answer_of(grade(at)) } else { :unasked }
  })
}

// Returns the best range that an item could still get, or none if it's out of the running.
pub fn best_case(
  plan: Plan,
  index: Size,
  known: [Answer],
  minimum: Score,
  order: Order,
  has_unknown: Bool,
) -> Candidate? {
  proved require has_unknown or not known.has(:unknown)
  claim result == best_of(plan, index, known, minimum, order)

  if plan.mandatory.has_failed(known, plan.costs, :admitting) { return none }

  score = plan.formula.bound(known, true, order.is_high)
  if score < minimum { return none }

  // Until the search has met an unknown grade, the two ends are the same.
  proof if not has_unknown { formulas.ends_meet(plan.formula, known, true) }
  other_end = if has_unknown { plan.formula.bound(known, true, not order.is_high) } else { score }

  Candidate { index, score, other_end }
}

// Returns the next condition to ask about for an item, or none if it's settled.
pub fn next_condition(plan: Plan, known: [Answer], order: Order) -> Size? {
  claim if result is some(at) {
    at < known.size and known[at] == :unasked
  } else {
    is_settled(plan, known)
  }

  // At equal cost a mandatory one goes first, since it may rule the item out.
  for_score = plan.formula.outlook(known, plan.costs, order.is_high).next
  next =
    cheaper(plan.mandatory.next_condition(known, plan.costs, :admitting), for_score, plan.costs)
  if next is not none { return next }
  if not known.has(:unknown) {
    proof settles_early(plan, known, order)
    return none
  }

  // The other end of its range only counts in a tie or once it's returned, and its mark only then.
  plan.formula.outlook(known, plan.costs, not order.is_high).next
    else plan.mandatory.next_condition(known, plan.costs, :confirming)
}

// Asks about an item until its range is settled, however low that is. Returns none as soon as it
// fails a mandatory part.
pub inline fn settle<E>(
  plan: Plan,
  index: Size,
  edit known: List<Answer>,
  order: Order,
  grade: fn(Size) -> Score? fails E,
) -> Candidate? fails E {
  claim known.size == (old known).size and extends(old known, known)
  claim if succeeds {
    result == best_of(plan, index, known, 0, order) and (result is none or is_settled(plan, known))
  }

  claim every at, held in known {
    if grade(at) returns answer { held == (old known)[at] or held == answer_of(answer) }
  }

  loop {
    candidate = try best_case(plan, index, known, 0, order, known.has(:unknown))
    at = next_condition(plan, known, order) else return candidate
    known[at] = answer_of(grade(at))
  }
}
