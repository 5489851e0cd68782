// Why the winners are the ones that grading everything would give. Each step of `rank` keeps
// `is_sound` true, and that's enough for the result once it stops.
part of ranking

pub spec fn all_agree(known: [List<Score?>], grades: [List<Score>]) -> Bool {
  known.size == grades.size and every index in 0..known.size { agrees(known[index], grades[index]) }
}

// What `best_case` returns.
spec fn Plan.best(self, known: [Score?], minimum: Score) -> Score? {
  opaque
  if any requirement in @requirements { requirement.is_decided(known, false) } { return none }
  ceiling = @formula.bounded(known, true)
  if ceiling >= minimum { ceiling } else { none }
}

spec fn Plan.is_settled(self, known: [Score?]) -> Bool {
  opaque
  @formula.bounded(known, false) == @formula.bounded(known, true)
    and every requirement in @requirements {
      requirement.is_decided(known, true) or requirement.is_decided(known, false)
    }
}

spec fn is_sound(
  plan: Plan,
  minimum: Score,
  known: [List<Score?>],
  queue: [Candidate],
  winners: [Candidate],
) -> Bool {
  opaque
  (every waiting in queue { is_current(plan, minimum, known, waiting) })
    and has_no_repeats(queue)
    and (every winner in winners {
      is_current(plan, minimum, known, winner) and plan.is_settled(known[winner.index])
    })
    and (every later in 0..winners.size {
      every at in 0..later { is_ahead(winners[at], winners[later]) }
    })
    and (every winner in winners {
      every waiting in queue { is_ahead(winner, waiting) }
    })
    and every index in 0..known.size {
      plan.best(known[index], minimum) is none or has_item(queue, index) or has_item(winners, index)
    }
}

spec fn is_current(
  plan: Plan,
  minimum: Score,
  known: [List<Score?>],
  candidate: Candidate,
) -> Bool {
  candidate.index < known.size and plan.best(known[candidate.index], minimum) == candidate.score
}

spec fn has_item(candidates: [Candidate], index: Int) -> Bool {
  any candidate in candidates { candidate.index == index }
}

spec fn has_no_repeats(queue: [Candidate]) -> Bool {
  every waiting in queue { queue.count_of(waiting) <= 1 }
}

spec fn adds(before: [Candidate], index: Size, best: Score?, after: [Candidate]) -> Bool {
  if best is some(score) {
    is_permutation(after, before + [Candidate { index, score }])
  } else {
    after == before
  }
}

spec fn takes_front(before: [Candidate], front: Candidate, after: [Candidate]) -> Bool {
  is_permutation(after + [front], before)
    and every waiting in before { not is_ahead(waiting, front) }
}

proof fn after_adding(before: [Candidate], index: Size, best: Score?, after: [Candidate]) {
  require adds(before, index, best, after), has_no_repeats(before), not has_item(before, index)
  claim has_no_repeats(after)
  claim every waiting in after {
    before.has(waiting) or (waiting.index == index and best == waiting.score)
  }

  claim every waiting in before { after.has(waiting) }
  claim best is none or has_item(after, index)
}

proof fn after_taking(before: [Candidate], front: Candidate, after: [Candidate]) {
  require takes_front(before, front, after), has_no_repeats(before)
  claim has_no_repeats(after) and before.has(front)
  claim every waiting in after { before.has(waiting) and is_ahead(front, waiting) }
  claim every waiting in before { waiting == front or after.has(waiting) }
}

proof fn entering_is_sound(
  plan: Plan,
  minimum: Score,
  known: [List<Score?>],
  row: List<Score?>,
  before: [Candidate],
  after: [Candidate],
) {
  require known.size < 1 << 56, is_sound(plan, minimum, known, before, [])
  require adds(before, known.size, plan.best(row, minimum), after)
  claim is_sound(plan, minimum, known + [row], after, [])
}

proof fn winning_is_sound(
  plan: Plan,
  minimum: Score,
  known: [List<Score?>],
  before: [Candidate],
  after: [Candidate],
  winners: [Candidate],
  front: Candidate,
) {
  require is_sound(plan, minimum, known, before, winners), takes_front(before, front, after)
  require front.index < known.size, plan.is_settled(known[front.index])
  claim is_sound(plan, minimum, known, after, winners + [front])

  after_taking(before, front, after)
}

proof fn learning_is_sound(
  plan: Plan,
  minimum: Score,
  earlier: [List<Score?>],
  later: [List<Score?>],
  before: [Candidate],
  rest: [Candidate],
  after: [Candidate],
  winners: [Candidate],
  front: Candidate,
) {
  require is_sound(plan, minimum, earlier, before, winners), takes_front(before, front, rest)
  require front.index < earlier.size == later.size,
    extends(earlier[front.index], later[front.index])
  require every index in 0..earlier.size { index == front.index or later[index] == earlier[index] }
  require adds(rest, front.index, plan.best(later[front.index], minimum), after)
  claim is_sound(plan, minimum, later, after, winners)

  after_taking(before, front, rest)
  prove is_current(plan, minimum, earlier, front)
  after_adding(rest, front.index, plan.best(later[front.index], minimum), after)
  prove if plan.best(later[front.index], minimum) is some(score) { score <= front.score } by {
    formulas.bounds_close_in(plan.formula, earlier[front.index], later[front.index])
  }

  prove every waiting in after { is_current(plan, minimum, later, waiting) }

  prove every index in 0..later.size {
    plan.best(later[index], minimum) is none or has_item(after, index) or has_item(winners, index)
  }
}

proof fn best_is_right(plan: Plan, minimum: Score, known: [Score?], grades: [Score]) {
  require agrees(known, grades)
  claim if plan.admits(grades, minimum) {
    plan.best(known, minimum) is some(best) and plan.formula.score(grades) <= best
  }

  claim if plan.is_settled(known) and plan.best(known, minimum) is some(best) {
    plan.admits(grades, minimum) and plan.formula.score(grades) == best
  }

  formulas.score_is_bounded(plan.formula, known, grades)
  prove every requirement in plan.requirements {
    (if requirement.is_decided(known, true) { requirement.is_met(grades) })
      and if requirement.is_decided(known, false) { not requirement.is_met(grades) }
  } by {
    requirements.verdict_is_final(requirement, known, grades)
  }
}

proof fn winners_are_right(
  plan: Plan,
  minimum: Score,
  known: [List<Score?>],
  queue: [Candidate],
  winners: [Candidate],
  grades: [List<Score>],
  top: Size,
) {
  require is_sound(plan, minimum, known, queue, winners), all_agree(known, grades)
  require winners.size == top or (winners.size < top and queue.size == 0)
  claim is_true_top(plan, grades, top, minimum, winners)

  prove every winner in winners {
    winner.index < grades.size
      and plan.admits(grades[winner.index], minimum)
      and winner.score == plan.formula.score(grades[winner.index])
  } by {
    best_is_right(plan, minimum, known[winner.index], grades[winner.index])
  }

  prove every index in 0..grades.size {
    if plan.admits(grades[index], minimum) and not has_item(winners, index) {
      winners.size == top
        and every winner in winners { outranks(winner, index, plan.formula.score(grades[index])) }
    }
  } by {
    best_is_right(plan, minimum, known[index], grades[index])
  }
}
