// Why the rest of a shortlist, settled one item at a time and sorted, is right after the winners.
part of shortlists

// What `left_out` returns.
spec fn are_left_out(
  shortlist: [Int],
  winners: [Candidate],
  item_count: Size,
  indexes: [Size],
) -> Bool {
  is_rising(indexes)
    and (every index in indexes {
      index < item_count and shortlist.has(index) and not has_item(winners, index)
    })
    and every index in 0..item_count {
      if shortlist.has(index) { has_item(winners, index) or indexes.has(index) }
    }
}

spec fn is_rising(indexes: [Size]) -> Bool {
  every later in 0..indexes.size {
    every at in 0..later { indexes[at] < indexes[later] }
  }
}

// Whether the first `done` of the indexes are in `others` or excluded, and no other row has
// changed.
spec fn has_settled(
  plan: Plan,
  order: Order,
  start: [List<Answer>],
  known: [List<Answer>],
  indexes: [Size],
  done: Size,
  others: [Candidate],
) -> Bool {
  known.size == start.size
    and done <= indexes.size
    and (every index in 0..known.size { extends(start[index], known[index]) })
    and (every index in 0..known.size {
      known[index] == start[index] or any at in 0..done { indexes[at] == index }
    })
    and (every other in others {
      is_current(plan, 0, order, known, other)
        and is_settled(plan, known[other.index])
        and any at in 0..done { indexes[at] == other.index }
    })
    and (every later in 0..others.size {
      every at in 0..later { others[at].index < others[later].index }
    })
    and every at in 0..done {
      indexes[at] < known.size
        and (best_of(plan, indexes[at], known[indexes[at]], 0, order) is none
          or has_item(others, indexes[at]))
    }
}

proof fn settling_goes_on(
  plan: Plan,
  order: Order,
  start: [List<Answer>],
  earlier: [List<Answer>],
  later: [List<Answer>],
  indexes: [Size],
  done: Size,
  before: [Candidate],
  after: [Candidate],
) {
  require has_settled(plan, order, start, earlier, indexes, done, before), is_rising(indexes)
  require done < indexes.size <= 1 << 56, indexes[done] < earlier.size == later.size
  require extends(start[indexes[done]], later[indexes[done]])
  require every index in 0..later.size { index == indexes[done] or later[index] == earlier[index] }
  require if best_of(plan, indexes[done], later[indexes[done]], 0, order) is some(candidate) {
    after == before + [candidate] and is_settled(plan, later[indexes[done]])
  } else {
    after == before
  }

  claim has_settled(plan, order, start, later, indexes, done + 1, after)
}

proof fn shortlist_is_right(
  plan: Plan,
  top: Size,
  minimum: Score,
  order: Order,
  shortlist: [Int],
  start: Ranking,
  padded: [List<Answer>],
  end: Ranking,
  indexes: [Size],
  unsorted: [Candidate],
  others: [Candidate],
) {
  spec known = end.known

  require shortlist.size > 0, known.size <= 1 << 56, indexes.size <= 1 << 56
  require start.is_right(plan, known.size, top, minimum, order, [])
  require start.known.is_prefix_of(padded), every row in known { row.size <= plan.costs.size }
  require are_left_out(shortlist, start.winners, known.size, indexes)
  require has_settled(plan, order, padded, known, indexes, indexes.size, unsorted)
  require is_permutation(others, unsorted), others.sorted(is_ahead)
  require end.winners == start.winners + others

  claim end.is_right(plan, known.size, top, minimum, order, shortlist)

  prove every grades: List<List<Score?>> {
    if grades.size == known.size and all_agree(known, grades) {
      is_true_top(plan, grades, top, minimum, order, shortlist, start.winners + others)
    }
  } by {
    // Each of the others has its true range, and belongs after the winners.
    prove every other in others {
      other.index < grades.size
        and qualifies(plan, grades[other.index], 0, order)
        and other == true_candidate(plan, other.index, grades[other.index], order)
        and shortlist.has(other.index)
        and not has_item(start.winners, other.index)
    } by {
      candidates.best_is_right(plan, 0, order, other.index, known[other.index], grades[other.index])
    }

    prove every index in 0..grades.size {
      if shortlist.has(index) and qualifies(plan, grades[index], 0, order) {
        has_item(start.winners, index) or has_item(others, index)
      }
    } by {
      candidates.best_is_right(plan, 0, order, index, known[index], grades[index])
    }
  }

  prove every other in others { is_final(plan, known, other) } by {
    if not known[other.index].has(:unknown) {
      formulas.ends_meet(plan.formula, known[other.index], true)
    }
  }
}
