// What ranking the items gives, and what it takes for that to be right. queue.stet finds the top,
// and shortlists.stet adds the rest of a shortlist.
import ./candidates { Candidate, Order, outranks, qualifies, true_candidate }
import ./plans { Plan }
import ./scores { Answer, Score, agrees, answer_of }

part proofs/ranking

// `known` has the answers so far, by the positions of an item and a condition. Anything beyond the
// end of it, or of one of its rows, hasn't been asked for.
pub data Ranking { winners: List<Candidate>, known: List<List<Answer>> }

// Whether the winners are right, whatever the grades that were skipped would have been.
pub spec fn Ranking.is_right(
  self,
  plan: Plan,
  item_count: Size,
  top: Size,
  minimum: Score,
  order: Order,
  shortlist: [Int],
) -> Bool {
  @known.size <= item_count
    and (every row in @known { row.size <= plan.costs.size })
    and (shortlist.size > 0 or @winners.size <= top)
    and (every winner in @winners { is_final(plan, @known, winner) })
    and every grades: List<List<Score?>> {
      if grades.size == item_count and all_agree(@known, grades) {
        is_true_top(plan, grades, top, minimum, order, shortlist, @winners)
      }
    }
}

// Whether all that it knows came from `grade`.
pub spec fn Ranking.came_from<E>(self, grade: fn(Size, Size) -> Score? fails E) -> Bool {
  every index, row in @known {
    every at, held in row {
      if grade(index, at) returns answer { held == :unasked or held == answer_of(answer) }
    }
  }
}

// Whether these are the winners that grading every condition of every item would give. The rest of
// a shortlist is either beaten by the top or under the minimum, so all of them are in one order.
pub spec fn is_true_top(
  plan: Plan,
  grades: [List<Score?>],
  top: Size,
  minimum: Score,
  order: Order,
  shortlist: [Int],
  winners: [Candidate],
) -> Bool {
  (every at, winner in winners {
    winner.index < grades.size
      and qualifies(plan, grades[winner.index], 0, order)
      and winner == true_candidate(plan, winner.index, grades[winner.index], order)
      and ((at < top and winner.score >= minimum) or shortlist.has(winner.index))
  })
    and is_in_order(winners)
    and (every index in 0..grades.size {
      not qualifies(plan, grades[index], minimum, order)
        or has_item(winners, index)
        or (winners.size >= top and every at in 0..top {
          outranks(winners[at], true_candidate(plan, index, grades[index], order))
        })
    })
    and every index in 0..grades.size {
      if shortlist.has(index) and qualifies(plan, grades[index], 0, order) {
        has_item(winners, index)
      }
    }
}

spec fn is_in_order(winners: [Candidate]) -> Bool {
  every later in 0..winners.size {
    every at in 0..later { outranks(winners[at], winners[later]) }
  }
}

pub spec fn has_item(listed: [Candidate], index: Int) -> Bool {
  any candidate in listed { candidate.index == index }
}

// Whether these could be the items' grades, given the answers so far.
pub spec fn all_agree(known: [List<Answer>], grades: [List<Score?>]) -> Bool {
  known.size <= grades.size and every index in 0..known.size { agrees(known[index], grades[index]) }
}

// Whether a winner needs no more answers for its mark, and has one score if nothing was unknown.
pub spec fn is_final(plan: Plan, known: [List<Answer>], winner: Candidate) -> Bool {
  winner.index < known.size
    and plan.mandatory.is_settled(known[winner.index], :confirming)
    and (known[winner.index].has(:unknown) or winner.other_end == winner.score)
}
