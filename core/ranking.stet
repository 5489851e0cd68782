// Finds the best items while asking for few grades, by Chang and Hwang's minimal probing.
//
// Items wait in a queue, ordered by the best score that they could still get. Only the one at the
// front is ever asked about, since any other might lose without it. Once the front one's score is
// settled, nothing behind it can catch up, so it's the next winner.
import ./formulas { Formula, cheaper }
import ./requirements { Requirement }
import ./scores { Score }

// A query that's ready to run. It has a cost for each condition.
pub data Plan { formula: Formula, requirements: List<Requirement>, costs: List<Size> }

// An item, and the best score that it could still get. For a winner, that's its score.
pub data Candidate { index: Size, score: Score }

// `known` has a row for each item, with the grades that were asked for.
pub data Ranking { winners: List<Candidate>, known: List<List<Score?>> }

// `grade` takes the positions of an item and a condition.
pub fn rank<E>(
  plan: Plan,
  item_count: Size,
  top: Size,
  minimum: Score,
  grade: fn(Size, Size) -> Score fails E,
) -> Ranking fails E {
  var known = List<List<Score?>>(), queue = Heap<Candidate>()
  for index in 0..item_count {
    var row = List<Score?>.filled(plan.costs.size, none)
    for at, cost in plan.costs {
      if cost == 0 { row[at] = grade(index, at) }
    }

    if plan.best_case(row, minimum) is some(score) {
      queue.push(Candidate { index, score }, is_ahead)
    }

    known.push(row)
  }

  var winners = List<Candidate>()
  while winners.size < top and queue.pop(is_ahead) is some(front) {
    index = front.index
    at = plan.next_condition(known[index]) else {
      winners.push(front)
      continue
    }

    known[index][at] = grade(index, at)
    if plan.best_case(known[index], minimum) is some(score) {
      queue.push(Candidate { index, score }, is_ahead)
    }
  }

  Ranking { winners, known }
}

fn is_ahead(a: Candidate, b: Candidate) -> Bool {
  a.score > b.score or (a.score == b.score and a.index < b.index)
}

// Returns the best score that an item could still get, or none if it's out of the running.
fn Plan.best_case(self, known: [Score?], minimum: Score) -> Score? {
  if @requirements.any(requirement => requirement.verdict(known, @costs) == :failed) { return none }
  ceiling = @formula.bound(known, true)
  if ceiling >= minimum { ceiling } else { none }
}

// Returns the cheapest condition that an item is waiting for, or none if it's settled. At equal
// cost a mandatory one goes first, since it may rule the item out.
fn Plan.next_condition(self, known: [Score?]) -> Size? {
  var next: Size? = none
  for requirement in @requirements {
    if requirement.verdict(known, @costs) is :open(at) { next = cheaper(next, at, @costs) }
  }

  cheaper(next, @formula.outlook(known, @costs).next, @costs)
}
