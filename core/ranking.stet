// Finds the best items while asking for few grades, by Chang and Hwang's minimal probing.
//
// Items wait in a queue, ordered by the best score that they could still get. Only the one at the
// front is ever asked about, since any other might lose without it. Once the front one's score is
// settled, nothing behind it can catch up, so it's the next winner.
import ./formulas { Formula, cheaper }
import ./requirements { Requirement }
import ./scores { Score, agrees, extends }

part proofs/ranking

// A query that's ready to run. It has a cost for each condition.
pub data Plan { formula: Formula, requirements: List<Requirement>, costs: List<Size> }

// An item, and the best score that it could still get. For a winner, that's its score.
pub data Candidate { index: Size, score: Score }

// `known` has a row for each item, with the grades that were asked for.
pub data Ranking { winners: List<Candidate>, known: List<List<Score?>> }

// Whether these are the winners that grading every condition of every item would give.
pub spec fn is_true_top(
  plan: Plan,
  grades: [List<Score>],
  top: Size,
  minimum: Score,
  winners: [Candidate],
) -> Bool {
  winners.size <= top
    and (every winner in winners {
      winner.index < grades.size
        and plan.admits(grades[winner.index], minimum)
        and winner.score == plan.formula.score(grades[winner.index])
    })
    and (every later in 0..winners.size {
      every at in 0..later {
        outranks(winners[at], winners[later].index, winners[later].score)
      }
    })
    and every index in 0..grades.size {
      not plan.admits(grades[index], minimum)
        or (any winner in winners { winner.index == index })
        or (winners.size == top and every winner in winners {
          outranks(winner, index, plan.formula.score(grades[index]))
        })
    }
}

pub spec fn Plan.admits(self, grades: [Score], minimum: Score) -> Bool {
  @formula.score(grades) >= minimum
    and every requirement in @requirements { requirement.is_met(grades) }
}

spec fn outranks(winner: Candidate, index: Int, score: Score) -> Bool {
  if winner.score == score { winner.index < index } else { winner.score > score }
}

// `grade` takes the positions of an item and a condition.
pub fn rank<E>(
  plan: Plan,
  item_count: Size,
  top: Size,
  minimum: Score,
  grade: fn(Size, Size) -> Score fails E,
) -> Ranking fails E {
  // The winners are right, whatever the grades that were skipped would have been.
  claim if succeeds {
    every grades: List<List<Score>> {
      if all_agree(result.known, grades) { is_true_top(plan, grades, top, minimum, result.winners) }
    }
  }

  // And all that it knows came from `grade`.
  claim if succeeds { result.known.size == item_count }
  claim if succeeds {
    every row in result.known { row.size == plan.costs.size }
  }

  claim if succeeds {
    every index, row in result.known {
      every at, held in row {
        if grade(index, at) returns answer { held is none or held == answer }
      }
    }
  }

  var known = List<List<Score?>>(), queue = Heap<Candidate>()
  for index in 0..item_count {
    // Each item that's still in the running is queued once, under its best case.
    invariant is_sound(plan, minimum, known, queue.items(), [])

    var row = List<Score?>.filled(plan.costs.size, none)
    for at, cost in plan.costs {
      if cost == 0 { row[at] = grade(index, at) }
    }

    spec waiting = queue.items()
    enqueue(edit queue, index, plan.best_case(row, minimum))
    proof entering_is_sound(plan, minimum, known, row, waiting, queue.items())
    known.push(row)
  }

  var winners = List<Candidate>()
  while winners.size < top and not queue.is_empty() {
    // The winners are also settled, in order, and ahead of all that's in the queue.
    invariant is_sound(plan, minimum, known, queue.items(), winners)

    spec waiting = queue.items()
    front = dequeue(edit queue)
    index = front.index
    at = plan.next_condition(known[index]) else {
      proof winning_is_sound(plan, minimum, known, waiting, queue.items(), winners, front)
      winners.push(front)
      continue
    }

    spec earlier = known
    spec rest = queue.items()
    known[index][at] = grade(index, at)
    enqueue(edit queue, index, plan.best_case(known[index], minimum))
    proof learning_is_sound(
      plan,
      minimum,
      earlier,
      known,
      waiting,
      rest,
      queue.items(),
      winners,
      front,
    )
  }

  prove every grades: List<List<Score>> {
    if all_agree(known, grades) { is_true_top(plan, grades, top, minimum, winners) }
  } by {
    winners_are_right(plan, minimum, known, queue.items(), winners, grades, top)
  }

  Ranking { winners, known }
}

// An item with no best case is out of the running, and isn't added.
fn enqueue(edit queue: Heap<Candidate>, index: Size, best_case: Score?) {
  proved require is_heap(queue.items(), is_ahead)
  claim is_heap(queue.items(), is_ahead)
    and adds((old queue).items(), index, best_case, queue.items())

  if best_case is some(score) { queue.push(Candidate { index, score }, is_ahead) }
}

fn dequeue(edit queue: Heap<Candidate>) -> Candidate {
  proved require is_heap(queue.items(), is_ahead)
  claim is_heap(queue.items(), is_ahead) and takes_front((old queue).items(), result, queue.items())

  queue.pop(is_ahead) else panic("the queue isn't empty")
}

fn is_ahead(a: Candidate, b: Candidate) -> Bool {
  a.score > b.score or (a.score == b.score and a.index < b.index)
}

// Returns the best score that an item could still get, or none if it's out of the running.
fn Plan.best_case(self, known: [Score?], minimum: Score) -> Score? {
  claim result == @best(known, minimum)

  if @requirements.any(requirement => requirement.verdict(known, @costs) == :failed) { return none }
  ceiling = @formula.bound(known, true)
  if ceiling >= minimum { ceiling } else { none }
}

// Returns the cheapest condition that an item is waiting for, or none if it's settled. At equal
// cost a mandatory one goes first, since it may rule the item out.
fn Plan.next_condition(self, known: [Score?]) -> Size? {
  claim if result is some(at) { at < known.size and known[at] is none } else { @is_settled(known) }

  var next: Size? = none
  for done, requirement in @requirements {
    invariant if next is some(at) {
      at < known.size and known[at] is none
    } else {
      every at in 0..done {
        @requirements[at].is_decided(known, true) or @requirements[at].is_decided(known, false)
      }
    }

    if requirement.verdict(known, @costs) is :open(at) { next = cheaper(next, at, @costs) }
  }

  cheaper(next, @formula.outlook(known, @costs).next, @costs)
}
