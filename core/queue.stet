// Finds the best items while asking for few grades, by Chang and Hwang's minimal probing.
//
// Items wait in a queue, ordered by the best range that they could still get. Only the one at the
// front is ever asked about, since any other might lose without it. Once the front one's range is
// settled, nothing behind it can catch up, so it's the next winner.
import ./candidates {
  Candidate, Order, best_of, is_ahead, is_current, is_settled, outranks, qualifies, true_candidate,
}
import ./formulas
import ./plans { Plan }
import ./ranking { Ranking, all_agree, has_item, is_final, is_true_top }
import ./scores { Answer, Score, answer_of, extends }

part proofs/queue

// `grade` takes the positions of an item and a condition, and returns none if it's unknown.
//
// Without `inline` here and on what it calls for each item, a plain search takes up to 5% more
// instructions.
pub inline fn rank_top<E>(
  plan: Plan,
  item_count: Size,
  top: Size,
  minimum: Score,
  order: Order,
  grade: fn(Size, Size) -> Score? fails E,
) -> Ranking fails E {
  claim if succeeds { result.is_right(plan, item_count, top, minimum, order, []) }
  claim if succeeds { result.came_from(grade) }
  claim if succeeds {
    every row in result.known { row.size == plan.costs.size }
  }

  // No item can win, so not even a free condition is worth asking about.
  if top == 0 { return Ranking { winners: [], known: [] } }

  var known = List<List<Answer>>(), queue = Heap<Candidate>(), has_unknown = false
  known.reserve(item_count)
  for index in 0..item_count {
    // Each item that's still in the running is queued once, under its best case.
    invariant is_sound(plan, minimum, order, known, queue.items(), [])

    // `best_case` skips the other end of a range until an unknown grade has turned up.
    invariant has_unknown or every row in known { not row.has(:unknown) }

    row = candidates.first_answers(plan, at => {
      given = grade(index, at)
      if given is none { has_unknown = true }
      given
    })

    spec waiting = queue.items()
    enqueue(edit queue, candidates.best_case(plan, index, row, minimum, order, has_unknown))
    proof entering_is_sound(plan, minimum, order, known, row, waiting, queue.items())
    known.push(row)
  }

  var winners = List<Candidate>()
  while winners.size < top and not queue.is_empty() {
    // The winners are also settled, in order, and ahead of all that's in the queue.
    invariant is_sound(plan, minimum, order, known, queue.items(), winners)
    invariant has_unknown or every row in known { not row.has(:unknown) }

    spec waiting = queue.items()
    front = dequeue(edit queue)
    index = front.index
    at = candidates.next_condition(plan, known[index], order) else {
      proof winning_is_sound(plan, minimum, order, known, waiting, queue.items(), winners, front)
      winners.push(front)
      continue
    }

    spec earlier = known
    spec rest = queue.items()
    answer = answer_of(grade(index, at))
    if answer is :unknown { has_unknown = true }
    known[index][at] = answer
    enqueue(
      edit queue,
      candidates.best_case(plan, index, known[index], minimum, order, has_unknown),
    )
    proof learning_is_sound(
      plan,
      minimum,
      order,
      earlier,
      known,
      waiting,
      rest,
      queue.items(),
      winners,
      front,
    )
  }

  prove every grades: List<List<Score?>> {
    if grades.size == item_count and all_agree(known, grades) {
      is_true_top(plan, grades, top, minimum, order, [], winners)
    }
  } by {
    winners_are_right(plan, minimum, order, known, queue.items(), winners, grades, top)
  }

  proof winners_are_final(plan, minimum, order, known, queue.items(), winners)
  Ranking { winners, known }
}

// An item with no best case is out of the running, and isn't added.
fn enqueue(edit queue: Heap<Candidate>, best_case: Candidate?) {
  proved require is_heap(queue.items(), is_ahead)
  claim is_heap(queue.items(), is_ahead) and adds((old queue).items(), best_case, queue.items())

  if best_case is some(candidate) { queue.push(candidate, is_ahead) }
}

fn dequeue(edit queue: Heap<Candidate>) -> Candidate {
  proved require is_heap(queue.items(), is_ahead)
  claim is_heap(queue.items(), is_ahead) and takes_front((old queue).items(), result, queue.items())

  queue.pop(is_ahead) else panic("the queue isn't empty")
}
