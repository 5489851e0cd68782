// Finds the best items while asking for few grades, by Chang and Hwang's minimal probing.
//
// Items wait in a queue, ordered by the best range that they could still get. Only the one at the
// front is ever asked about, since any other might lose without it. Once the front one's range is
// settled, nothing behind it can catch up, so it's the next winner.
import ./candidates {
  Candidate, Order, best_of, is_ahead, is_settled, outranks, qualifies, true_candidate,
}
import ./formulas
import ./plans { Plan }
import ./scores { Answer, Score, agrees, answer_of, extends }

part proofs/ranking, proofs/shortlist

// `known` has a row for each item, with the answers that it got. A search for the top 0 leaves a
// row empty unless its item is shortlisted.
pub data Ranking { winners: List<Candidate>, known: List<List<Answer>> }

// Whether these are the winners that grading every condition of every item would give. The rest of
// a shortlist is either beaten by the top or under the minimum, so all of them are in one order.
pub spec fn is_true_top(
  plan: Plan,
  grades: [List<Score?>],
  top: Size,
  minimum: Score,
  order: Order,
  shortlist: [Int],
  winners: [Candidate],
) -> Bool {
  (every at, winner in winners {
    winner.index < grades.size
      and qualifies(plan, grades[winner.index], 0, order)
      and winner == true_candidate(plan, winner.index, grades[winner.index], order)
      and ((at < top and winner.score >= minimum) or shortlist.has(winner.index))
  })
    and is_in_order(winners)
    and (every index in 0..grades.size {
      not qualifies(plan, grades[index], minimum, order)
        or has_item(winners, index)
        or (winners.size >= top and every at in 0..top {
          outranks(winners[at], true_candidate(plan, index, grades[index], order))
        })
    })
    and every index in 0..grades.size {
      if shortlist.has(index) and qualifies(plan, grades[index], 0, order) {
        has_item(winners, index)
      }
    }
}

spec fn is_in_order(winners: [Candidate]) -> Bool {
  every later in 0..winners.size {
    every at in 0..later { outranks(winners[at], winners[later]) }
  }
}

// Returns the best items, and then the rest of the shortlist. `grade` takes the positions of an
// item and a condition, and returns none if it's unknown.
//
// Without `inline` here and on its helpers, a plain search takes up to 5% more instructions.
pub inline fn rank<E>(
  plan: Plan,
  item_count: Size,
  top: Size,
  minimum: Score,
  order: Order,
  shortlist: [Int],
  grade: fn(Size, Size) -> Score? fails E,
) -> Ranking fails E {
  // The winners are right, whatever the grades that were skipped would have been.
  claim if succeeds {
    every grades: List<List<Score?>> {
      if all_agree(result.known, grades) {
        is_true_top(plan, grades, top, minimum, order, shortlist, result.winners)
      }
    }
  }

  claim if succeeds {
    every winner in result.winners { is_final(plan, result.known, winner) }
  }

  claim if succeeds and shortlist.is_empty() { result.winners.size <= top }

  // And all that it knows came from `grade`.
  claim if succeeds { result.known.size == item_count }
  claim if succeeds {
    every row in result.known { row.size == plan.costs.size or (top == 0 and row.size == 0) }
  }

  claim if succeeds {
    every index, row in result.known {
      every at, held in row {
        if grade(index, at) returns answer { held == :unasked or held == answer_of(answer) }
      }
    }
  }

  // The best are found without a look at the shortlist, so it can't change them or what they cost.
  var ranked = if top == 0 {
    Ranking { winners: [], known: List<List<Answer>>.filled(item_count, []) }
  } else {
    rank_top(plan, item_count, top, minimum, order, grade)
  }

  if shortlist.is_empty() { return ranked }

  spec start = ranked
  indexes = left_out(shortlist, ranked.winners, item_count)
  var others = List<Candidate>()
  for done, index in indexes {
    invariant ranked.winners == start.winners and ranked.known.size == item_count
    invariant has_settled(plan, order, start.known, ranked.known, indexes, done, others)
    invariant every row in ranked.known {
      row.size == plan.costs.size or (top == 0 and row.size == 0)
    }

    invariant every item, row in ranked.known {
      every at, held in row {
        if grade(item, at) returns answer { held == :unasked or held == answer_of(answer) }
      }
    }

    spec earlier = ranked.known
    spec before = others
    if top == 0 {
      ranked.known[index] = candidates.first_answers(plan, at => grade(index, at))
    }

    settled =
      candidates.settle(plan, index, edit ranked.known[index], order, at => grade(index, at))
    if settled is some(candidate) { others.push(candidate) }
    proof settling_goes_on(
      plan, order, start.known, earlier, ranked.known, indexes, done, before, others,
    )
  }

  spec unsorted = others
  others.sort_with(is_ahead)
  proof shortlist_is_right(
    plan, top, minimum, order, shortlist, start, ranked.known, indexes, unsorted, others,
  )
  ranked.winners.append(others)
  ranked
}

// Returns the shortlisted items that didn't win, once each and in the list's order.
fn left_out(shortlist: [Int], winners: [Candidate], item_count: Size) -> List<Size> {
  claim are_left_out(shortlist, winners, item_count, result)

  var is_left_out = List.filled(item_count, false)
  for index in shortlist {
    if 0 <= index < item_count { is_left_out[index] = true }
  }

  for done, winner in winners {
    invariant every at in 0..item_count {
      is_left_out[at] == (shortlist.has(at) and not has_item(winners[..done], at))
    }

    is_left_out[winner.index] = false
  }

  var indexes = List<Size>()
  for index in 0..item_count {
    invariant are_left_out(shortlist, winners, index, indexes)

    if is_left_out[index] { indexes.push(index) }
  }

  indexes
}

inline fn rank_top<E>(
  plan: Plan,
  item_count: Size,
  top: Size,
  minimum: Score,
  order: Order,
  grade: fn(Size, Size) -> Score? fails E,
) -> Ranking fails E {
  // The winners are right, whatever the grades that were skipped would have been.
  claim if succeeds {
    every grades: List<List<Score?>> {
      if all_agree(result.known, grades) {
        is_true_top(plan, grades, top, minimum, order, [], result.winners)
      }
    }
  }

  claim if succeeds {
    every winner in result.winners { is_final(plan, result.known, winner) }
  }

  claim if succeeds { result.winners.size <= top }

  // And all that it knows came from `grade`.
  claim if succeeds { result.known.size == item_count }
  claim if succeeds {
    every row in result.known { row.size == plan.costs.size }
  }

  claim if succeeds {
    every index, row in result.known {
      every at, held in row {
        if grade(index, at) returns answer { held == :unasked or held == answer_of(answer) }
      }
    }
  }

  var known = List<List<Answer>>(), queue = Heap<Candidate>(), has_unknown = false
  known.reserve(item_count)
  for index in 0..item_count {
    // Each item that's still in the running is queued once, under its best case.
    invariant is_sound(plan, minimum, order, known, queue.items(), [])
    invariant has_unknown or every row in known { not row.has(:unknown) }

    row = candidates.first_answers(plan, at => {
      given = grade(index, at)
      if given is none { has_unknown = true }
      given
    })

    spec waiting = queue.items()
    enqueue(edit queue, candidates.best_case(plan, index, row, minimum, order, has_unknown))
    proof entering_is_sound(plan, minimum, order, known, row, waiting, queue.items())
    known.push(row)
  }

  var winners = List<Candidate>()
  while winners.size < top and not queue.is_empty() {
    // The winners are also settled, in order, and ahead of all that's in the queue.
    invariant is_sound(plan, minimum, order, known, queue.items(), winners)
    invariant has_unknown or every row in known { not row.has(:unknown) }

    spec waiting = queue.items()
    front = dequeue(edit queue)
    index = front.index
    at = candidates.next_condition(plan, known[index], order) else {
      proof winning_is_sound(plan, minimum, order, known, waiting, queue.items(), winners, front)
      winners.push(front)
      continue
    }

    spec earlier = known
    spec rest = queue.items()
    answer = answer_of(grade(index, at))
    if answer is :unknown { has_unknown = true }
    known[index][at] = answer
    enqueue(
      edit queue,
      candidates.best_case(plan, index, known[index], minimum, order, has_unknown),
    )
    proof learning_is_sound(
      plan,
      minimum,
      order,
      earlier,
      known,
      waiting,
      rest,
      queue.items(),
      winners,
      front,
    )
  }

  prove every grades: List<List<Score?>> {
    if all_agree(known, grades) { is_true_top(plan, grades, top, minimum, order, [], winners) }
  } by {
    winners_are_right(plan, minimum, order, known, queue.items(), winners, grades, top)
  }

  proof winners_are_final(plan, minimum, order, known, queue.items(), winners)
  Ranking { winners, known }
}

// An item with no best case is out of the running, and isn't added.
fn enqueue(edit queue: Heap<Candidate>, best_case: Candidate?) {
  proved require is_heap(queue.items(), is_ahead)
  claim is_heap(queue.items(), is_ahead) and adds((old queue).items(), best_case, queue.items())

  if best_case is some(candidate) { queue.push(candidate, is_ahead) }
}

fn dequeue(edit queue: Heap<Candidate>) -> Candidate {
  proved require is_heap(queue.items(), is_ahead)
  claim is_heap(queue.items(), is_ahead) and takes_front((old queue).items(), result, queue.items())

  queue.pop(is_ahead) else panic("the queue isn't empty")
}
