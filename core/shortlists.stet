// Adds the shortlisted items that didn't win. The top is found first, without a look at the
// shortlist, so that can't change the winners or what they cost.
import ./candidates {
  Candidate, Order, best_of, is_ahead, is_current, is_settled, qualifies, true_candidate,
}
import ./formulas
import ./plans { Plan }
import ./ranking { Ranking, all_agree, has_item, is_final, is_true_top }
import ./scores { Answer, Score, extends }

part proofs/shortlists

// They go after the winners, best first. It's `inline` for the same reason as `rank_top`.
pub inline fn add_rest<E>(
  edit ranked: Ranking,
  plan: Plan,
  item_count: Size,
  order: Order,
  shortlist: [Int],
  grade: fn(Size, Size) -> Score? fails E,
) fails E {
  claim if succeeds {
    every top: Size {
      every minimum: Score {
        if (old ranked).is_right(plan, item_count, top, minimum, order, []) {
          ranked.is_right(plan, item_count, top, minimum, order, shortlist)
        }
      }
    }
  }

  claim if succeeds and (old ranked).came_from(grade) { ranked.came_from(grade) }

  if shortlist.is_empty() { return }

  indexes = left_out(shortlist, ranked.winners, item_count)
  pad(edit ranked.known, item_count)
  spec padded = ranked.known
  var others = List<Candidate>()
  for done, index in indexes {
    invariant ranked.winners == (old ranked).winners
    invariant has_settled(plan, order, padded, ranked.known, indexes, done, others)
    invariant every at, row in ranked.known {
      row.size == padded[at].size or row.size == plan.costs.size
    }

    invariant if (old ranked).came_from(grade) { ranked.came_from(grade) }

    spec earlier = ranked.known
    spec before = others
    edit row = ranked.known[index]
    if row.is_empty() { row = candidates.first_answers(plan, at => grade(index, at)) }
    settled = candidates.settle(plan, index, edit row, order, at => grade(index, at))
    if settled is some(candidate) { others.push(candidate) }
    proof settling_goes_on(
      plan, order, padded, earlier, ranked.known, indexes, done, before, others,
    )
  }

  spec unsorted = others
  others.sort_with(is_ahead)
  spec sorted = others
  ranked.winners.append(others)
  prove every top: Size {
    every minimum: Score {
      if (old ranked).is_right(plan, item_count, top, minimum, order, []) {
        ranked.is_right(plan, item_count, top, minimum, order, shortlist)
      }
    }
  } by {
    shortlist_is_right(
      plan,
      top,
      minimum,
      order,
      shortlist,
      old ranked,
      padded,
      ranked,
      indexes,
      unsorted,
      sorted,
    )
  }
}

// Gives an empty row to each item that has none. `grow_to` would take twice the memory for that,
// which is most of what a search for the top 0 costs.
fn pad(edit known: List<List<Answer>>, item_count: Size) {
  claim known.size == max(item_count, (old known).size) and (old known).is_prefix_of(known)
  claim every index in (old known).size..known.size { known[index].is_empty() }

  known.reserve(item_count - known.size)
  while known.size < item_count { known.push([]) }
}

// Returns the shortlisted items that didn't win, once each and in the list's order.
fn left_out(shortlist: [Int], winners: [Candidate], item_count: Size) -> List<Size> {
  claim are_left_out(shortlist, winners, item_count, result)

  var is_left_out = List.filled(item_count, false)
  for index in shortlist {
    if 0 <= index < item_count { is_left_out[index] = true }
  }

  for done, winner in winners {
    invariant every at in 0..item_count {
      is_left_out[at] == (shortlist.has(at) and not has_item(winners[..done], at))
    }

    is_left_out[winner.index] = false
  }

  var indexes = List<Size>()
  indexes.reserve(min(shortlist.size, item_count))
  for index in 0..item_count {
    if is_left_out[index] { indexes.push(index) }
  }

  indexes
}
