// Why the winners are the ones that grading everything would give. Each step of `rank_top` keeps
// `is_sound` true, and that's enough for the result once it stops.
part of queue

spec fn is_sound(
  plan: Plan,
  minimum: Score,
  order: Order,
  known: [List<Answer>],
  queue: [Candidate],
  winners: [Candidate],
) -> Bool {
  opaque
  known.size <= 1 << 56
    and (every waiting in queue { is_current(plan, minimum, order, known, waiting) })
    and has_no_repeats(queue)
    and (every winner in winners {
      is_current(plan, minimum, order, known, winner) and is_settled(plan, known[winner.index])
    })
    and (every later in 0..winners.size {
      every at in 0..later { is_ahead(winners[at], winners[later]) }
    })
    and (every winner in winners {
      every waiting in queue { is_ahead(winner, waiting) }
    })
    and every index in 0..known.size {
      best_of(plan, index, known[index], minimum, order) is none
        or has_item(queue, index)
        or has_item(winners, index)
    }
}

spec fn has_no_repeats(queue: [Candidate]) -> Bool {
  every waiting in queue { queue.count_of(waiting) <= 1 }
}

spec fn adds(before: [Candidate], best: Candidate?, after: [Candidate]) -> Bool {
  if best is some(candidate) {
    is_permutation(after, before + [candidate])
  } else {
    after == before
  }
}

spec fn takes_front(before: [Candidate], front: Candidate, after: [Candidate]) -> Bool {
  is_permutation(after + [front], before)
    and every waiting in before { not is_ahead(waiting, front) }
}

proof fn after_adding(before: [Candidate], index: Size, best: Candidate?, after: [Candidate]) {
  require adds(before, best, after), has_no_repeats(before), not has_item(before, index)
  require if best is some(candidate) { candidate.index == index }
  claim has_no_repeats(after)
  claim every waiting in after { before.has(waiting) or best == waiting }

  claim every waiting in before { after.has(waiting) }
  claim best is none or has_item(after, index)
}

proof fn after_taking(before: [Candidate], front: Candidate, after: [Candidate]) {
  require takes_front(before, front, after), has_no_repeats(before)
  claim has_no_repeats(after) and before.has(front)
  claim every waiting in after { before.has(waiting) and is_ahead(front, waiting) }
  claim every waiting in before { waiting == front or after.has(waiting) }
}

proof fn entering_is_sound(
  plan: Plan,
  minimum: Score,
  order: Order,
  known: [List<Answer>],
  row: List<Answer>,
  before: [Candidate],
  after: [Candidate],
) {
  require known.size < 1 << 56, is_sound(plan, minimum, order, known, before, [])
  require adds(before, best_of(plan, known.size, row, minimum, order), after)
  claim is_sound(plan, minimum, order, known + [row], after, [])
}

proof fn winning_is_sound(
  plan: Plan,
  minimum: Score,
  order: Order,
  known: [List<Answer>],
  before: [Candidate],
  after: [Candidate],
  winners: [Candidate],
  front: Candidate,
) {
  require is_sound(plan, minimum, order, known, before, winners), takes_front(before, front, after)
  require front.index < known.size, is_settled(plan, known[front.index])
  claim is_sound(plan, minimum, order, known, after, winners + [front])

  after_taking(before, front, after)
}

proof fn learning_is_sound(
  plan: Plan,
  minimum: Score,
  order: Order,
  earlier: [List<Answer>],
  later: [List<Answer>],
  before: [Candidate],
  rest: [Candidate],
  after: [Candidate],
  winners: [Candidate],
  front: Candidate,
) {
  require is_sound(plan, minimum, order, earlier, before, winners), takes_front(before, front, rest)
  require front.index < earlier.size == later.size,
    extends(earlier[front.index], later[front.index])
  require every index in 0..earlier.size { index == front.index or later[index] == earlier[index] }
  require adds(rest, best_of(plan, front.index, later[front.index], minimum, order), after)
  claim is_sound(plan, minimum, order, later, after, winners)

  after_taking(before, front, rest)
  prove is_current(plan, minimum, order, earlier, front)
  after_adding(
    rest,
    front.index,
    best_of(plan, front.index, later[front.index], minimum, order),
    after,
  )
  prove if best_of(plan, front.index, later[front.index], minimum, order) is some(best) {
    not is_ahead(best, front)
  } by {
    formulas.bounds_close_in(plan.formula, earlier[front.index], later[front.index], false)
    formulas.bounds_close_in(plan.formula, earlier[front.index], later[front.index], true)
  }

  prove every index in 0..later.size {
    best_of(plan, index, later[index], minimum, order) is none
      or has_item(after, index)
      or has_item(winners, index)
  }
}

proof fn winners_are_right(
  plan: Plan,
  minimum: Score,
  order: Order,
  known: [List<Answer>],
  queue: [Candidate],
  winners: [Candidate],
  grades: [List<Score?>],
  top: Size,
) {
  require is_sound(plan, minimum, order, known, queue, winners)
  require grades.size == known.size, all_agree(known, grades)
  require winners.size == top or (winners.size < top and queue.size == 0)
  claim is_true_top(plan, grades, top, minimum, order, [], winners)

  // A winner is settled, so its best case is the truth.
  prove every winner in winners {
    winner.index < grades.size
      and qualifies(plan, grades[winner.index], minimum, order)
      and winner == true_candidate(plan, winner.index, grades[winner.index], order)
  } by {
    candidates.best_is_right(
      plan,
      minimum,
      order,
      winner.index,
      known[winner.index],
      grades[winner.index],
    )
  }

  prove every index in 0..grades.size {
    if qualifies(plan, grades[index], minimum, order) and not has_item(winners, index) {
      winners.size == top and every winner in winners {
        outranks(winner, true_candidate(plan, index, grades[index], order))
      }
    }
  } by {
    candidates.best_is_right(plan, minimum, order, index, known[index], grades[index])
  }
}

proof fn winners_are_final(
  plan: Plan,
  minimum: Score,
  order: Order,
  known: [List<Answer>],
  queue: [Candidate],
  winners: [Candidate],
) {
  require is_sound(plan, minimum, order, known, queue, winners)
  claim every winner in winners { is_final(plan, known, winner) } by {
    if not known[winner.index].has(:unknown) {
      formulas.ends_meet(plan.formula, known[winner.index], true)
    }
  }
}
