// Why the rest of a shortlist, settled one item at a time and sorted, is right after the winners.
part of ranking

// What `left_out` returns.
spec fn are_left_out(
  shortlist: [Int],
  winners: [Candidate],
  item_count: Size,
  indexes: [Size],
) -> Bool {
  is_rising(indexes)
    and (every index in indexes {
      index < item_count and shortlist.has(index) and not has_item(winners, index)
    })
    and every index in 0..item_count {
      if shortlist.has(index) { has_item(winners, index) or indexes.has(index) }
    }
}

spec fn is_rising(indexes: [Size]) -> Bool {
  every later in 0..indexes.size {
    every at in 0..later { indexes[at] < indexes[later] }
  }
}

// Whether a row has lost no answer. A search for the top 0 starts with empty ones.
spec fn grows(earlier: [Answer], later: [Answer]) -> Bool {
  earlier.size == 0 or extends(earlier, later)
}

// Whether the first `done` of the indexes are in `others` or excluded, and no other row has
// changed.
spec fn has_settled(
  plan: Plan,
  order: Order,
  start: [List<Answer>],
  known: [List<Answer>],
  indexes: [Size],
  done: Size,
  others: [Candidate],
) -> Bool {
  known.size == start.size
    and done <= indexes.size
    and (every index in 0..known.size { grows(start[index], known[index]) })
    and (every index in 0..known.size {
      known[index] == start[index] or any at in 0..done { indexes[at] == index }
    })
    and (every other in others {
      is_current(plan, 0, order, known, other)
        and is_settled(plan, known[other.index])
        and any at in 0..done { indexes[at] == other.index }
    })
    and (every later in 0..others.size {
      every at in 0..later { others[at].index < others[later].index }
    })
    and every at in 0..done {
      indexes[at] < known.size
        and (best_of(plan, indexes[at], known[indexes[at]], 0, order) is none
          or has_item(others, indexes[at]))
    }
}

proof fn settling_goes_on(
  plan: Plan,
  order: Order,
  start: [List<Answer>],
  earlier: [List<Answer>],
  later: [List<Answer>],
  indexes: [Size],
  done: Size,
  before: [Candidate],
  after: [Candidate],
) {
  require has_settled(plan, order, start, earlier, indexes, done, before), is_rising(indexes)
  require done < indexes.size <= 1 << 56, indexes[done] < earlier.size == later.size
  require grows(start[indexes[done]], later[indexes[done]])
  require every index in 0..later.size { index == indexes[done] or later[index] == earlier[index] }
  require if best_of(plan, indexes[done], later[indexes[done]], 0, order) is some(candidate) {
    after == before + [candidate] and is_settled(plan, later[indexes[done]])
  } else {
    after == before
  }

  claim has_settled(plan, order, start, later, indexes, done + 1, after)
}

proof fn shortlist_is_right(
  plan: Plan,
  top: Size,
  minimum: Score,
  order: Order,
  shortlist: [Int],
  start: Ranking,
  known: [List<Answer>],
  indexes: [Size],
  unsorted: [Candidate],
  others: [Candidate],
) {
  require every grades: List<List<Score?>> {
    if all_agree(start.known, grades) {
      is_true_top(plan, grades, top, minimum, order, [], start.winners)
    }
  }

  require every winner in start.winners { is_final(plan, start.known, winner) }
  require known.size <= 1 << 56, indexes.size <= 1 << 56
  require are_left_out(shortlist, start.winners, known.size, indexes)
  require has_settled(plan, order, start.known, known, indexes, indexes.size, unsorted)
  require is_permutation(others, unsorted), others.sorted(is_ahead)
  claim every grades: List<List<Score?>> {
    if all_agree(known, grades) {
      is_true_top(plan, grades, top, minimum, order, shortlist, start.winners + others)
    }
  } by {
    prove every other in others {
      other.index < grades.size
        and qualifies(plan, grades[other.index], 0, order)
        and other == true_candidate(plan, other.index, grades[other.index], order)
        and shortlist.has(other.index)
        and not has_item(start.winners, other.index)
    } by {
      candidates.best_is_right(plan, 0, order, other.index, known[other.index], grades[other.index])
    }

    prove every index in 0..grades.size {
      if shortlist.has(index) and qualifies(plan, grades[index], 0, order) {
        has_item(start.winners, index) or has_item(others, index)
      }
    } by {
      candidates.best_is_right(plan, 0, order, index, known[index], grades[index])
    }
  }

  claim every winner in start.winners + others { is_final(plan, known, winner) }

  prove every other in others { is_final(plan, known, other) } by {
    if not known[other.index].has(:unknown) {
      formulas.ends_meet(plan.formula, known[other.index], true)
    }
  }
}

// The winners without a shortlist come first with one, and only shortlisted items follow them.
pub proof fn shortlist_only_adds(
  plan: Plan,
  grades: [List<Score?>],
  top: Size,
  minimum: Score,
  order: Order,
  shortlist: [Int],
  usual: [Candidate],
  winners: [Candidate],
) {
  require is_true_top(plan, grades, top, minimum, order, [], usual)
  require is_true_top(plan, grades, top, minimum, order, shortlist, winners)
  claim usual.size <= winners.size and every at in 0..usual.size { winners[at] == usual[at] }
  claim every at in usual.size..winners.size { shortlist.has(winners[at].index) }

  places_are_kept(plan, grades, top, minimum, order, shortlist, usual, winners, usual.size)
}

proof fn places_are_kept(
  plan: Plan,
  grades: [List<Score?>],
  top: Size,
  minimum: Score,
  order: Order,
  shortlist: [Int],
  usual: [Candidate],
  winners: [Candidate],
  count: Int,
) {
  require is_true_top(plan, grades, top, minimum, order, [], usual), 0 <= count <= usual.size
  require is_true_top(plan, grades, top, minimum, order, shortlist, winners)
  claim count <= winners.size and every at in 0..count { winners[at] == usual[at] }

  if count > 0 {
    last = count - 1
    places_are_kept(plan, grades, top, minimum, order, shortlist, usual, winners, last)

    // Each list has the best qualifying item that's left in this place, so it's the same one.
    prove last < winners.size and not outranks(usual[last], winners[last])
    prove not outranks(winners[last], usual[last])
  }
}
