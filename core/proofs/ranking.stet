// What follows from `is_true_top`, however the winners were found.
part of ranking

// The winners without a shortlist come first with one, and only shortlisted items follow them.
pub proof fn shortlist_only_adds(
  plan: Plan,
  grades: [List<Score?>],
  top: Size,
  minimum: Score,
  order: Order,
  shortlist: [Int],
  usual: [Candidate],
  winners: [Candidate],
) {
  require is_true_top(plan, grades, top, minimum, order, [], usual)
  require is_true_top(plan, grades, top, minimum, order, shortlist, winners)
  claim usual.size <= winners.size and every at in 0..usual.size { winners[at] == usual[at] }
  claim every at in usual.size..winners.size { shortlist.has(winners[at].index) }

  places_are_kept(plan, grades, top, minimum, order, shortlist, usual, winners, usual.size)
}

proof fn places_are_kept(
  plan: Plan,
  grades: [List<Score?>],
  top: Size,
  minimum: Score,
  order: Order,
  shortlist: [Int],
  usual: [Candidate],
  winners: [Candidate],
  count: Int,
) {
  require is_true_top(plan, grades, top, minimum, order, [], usual), 0 <= count <= usual.size
  require is_true_top(plan, grades, top, minimum, order, shortlist, winners)
  claim count <= winners.size and every at in 0..count { winners[at] == usual[at] }

  if count > 0 {
    last = count - 1
    places_are_kept(plan, grades, top, minimum, order, shortlist, usual, winners, last)

    // Each list has the best qualifying item that's left in this place, so it's the same one.
    prove last < winners.size and not outranks(usual[last], winners[last])
    prove not outranks(winners[last], usual[last])  // And neither outranks the other.
  }
}
