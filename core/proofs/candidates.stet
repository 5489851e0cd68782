// Why an item's best case is never too low, and is the truth once the item is settled.
part of candidates

// What `best_case` returns.
pub spec fn best_of(
  plan: Plan,
  index: Size,
  known: [Answer],
  minimum: Score,
  order: Order,
) -> Candidate? {
  opaque
  if plan.mandatory.is_failed(known, :admitting) { return none }

  score = plan.formula.bounded(known, true, order.is_high)
  if score < minimum { return none }
  Candidate { index, score, other_end: plan.formula.bounded(known, true, not order.is_high) }
}

pub spec fn is_settled(plan: Plan, known: [Answer]) -> Bool {
  opaque
  plan.formula.bounded(known, false, false) == plan.formula.bounded(known, true, false)
    and plan.formula.bounded(known, false, true) == plan.formula.bounded(known, true, true)
    and plan.mandatory.is_settled(known, :admitting)
    and plan.mandatory.is_settled(known, :confirming)
}

// With nothing unknown, an item is settled once its score and its admission are.
proof fn settles_early(plan: Plan, known: [Answer], order: Order) {
  require not known.has(:unknown)
  require plan.formula.bounded(known, false, order.is_high)
    == plan.formula.bounded(known, true, order.is_high)
  require plan.mandatory.is_settled(known, :admitting)
  claim is_settled(plan, known)

  formulas.ends_meet(plan.formula, known, false)  // The ends have the same floor.
  formulas.ends_meet(plan.formula, known, true)   // And the same ceiling.
  mandatory.mark_settles_early(plan.mandatory, known)
}

pub proof fn best_is_right(
  plan: Plan,
  minimum: Score,
  order: Order,
  index: Size,
  known: [Answer],
  grades: [Score?],
) {
  require agrees(known, grades)
  claim if qualifies(plan, grades, minimum, order) {
    best_of(plan, index, known, minimum, order) is some(best)
      and not outranks(true_candidate(plan, index, grades, order), best)
  }

  claim if is_settled(plan, known) and best_of(plan, index, known, minimum, order) is some(best) {
    qualifies(plan, grades, minimum, order) and true_candidate(plan, index, grades, order) == best
  }

  formulas.score_is_bounded(plan.formula, known, grades, false)  // For the low.
  formulas.score_is_bounded(plan.formula, known, grades, true)   // For the high.
  mandatory.admission_is_right(plan.mandatory, known, grades)
}

// Whether a candidate is still its item's best case.
pub spec fn is_current(
  plan: Plan,
  minimum: Score,
  order: Order,
  known: [List<Answer>],
  candidate: Candidate,
) -> Bool {
  candidate.index < known.size
    and best_of(plan, candidate.index, known[candidate.index], minimum, order) == candidate
}
