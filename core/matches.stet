// The steps of a search, in the terms of its user's items and conditions: ranking the items, and
// then describing each winner as a match.
import ../nearmiss { Loss, Match, RangedLoss, RangedMatch }
import ./candidates { Candidate, Order }
import ./doubts
import ./losses { Cause }
import ./mandatory
import ./plans { Plan }
import ./queries { Query }
import ./queue
import ./ranking { Ranking }
import ./scores { Answer, Score }
import ./shortlists
import ./translations { Translation }

part proofs/matches

// Returns the best items, and then the rest of the shortlist.
pub inline fn rank<Item, Condition: Owned, E>(
  items: [Item],
  translation: Translation<Condition>,
  grade: fn(Item, Condition) -> Score? fails E,
  top: Size,
  minimum: Score,
  order: Order,
  shortlist: [Int],
) -> Ranking fails E {
  claim if succeeds {
    result.is_right(translation.plan, items.size, top, minimum, order, shortlist)
  }

  claim if succeeds { is_graded_by(result, items, translation, grade) }

  Translation { conditions, plan } = translation
  var ranked = queue.rank_top(plan, items.size, top, minimum, order, (index, at) => {
    grade(items[index], conditions[at])
  })

  shortlists.add_rest(edit ranked, plan, items.size, order, shortlist, (index, at) => {
    grade(items[index], conditions[at])
  })

  ranked
}

// This isn't made from a RangedMatch, since that would slow a search that returns many items.
pub inline fn match_of<Item, Condition: Owned + Copy, E>(
  winner: Candidate,
  ranked: Ranking,
  items: [Item],
  translation: Translation<Condition>,
  grade: fn(Item, Condition) -> Score fails E,
) -> Match<Item, Condition> fails E {
  from items
  claim if succeeds { is_complete(result, items) }
  claim if succeeds {
    result.index == winner.index and result.score == winner.score
  }

  Candidate { index, score, .. } = winner
  Translation { conditions, plan } = translation
  var known = copy ranked.known[index]
  amounts =
    losses.explain(plan, score, false, edit known, at => grade(items[index], conditions[at]))
  listed = largest_first(
    amounts,
    (cause, amount) => Loss {
      condition: conditions[cause.condition],
      is_negated: cause.is_negated,
      grade: blamed_grade(known[cause.condition])
        else panic("a plain search has no unknown grades"),
      amount,
    },
    loss => loss.amount,
  )

  prove listed.sum(loss => loss.amount.units) == 1_000_000 - score.units
  Match { item: items[index], index, score, losses: listed }
}

pub inline fn ranged_match_of<Item, Condition: Owned + Copy, E>(
  winner: Candidate,
  ranked: Ranking,
  items: [Item],
  translation: Translation<Condition>,
  grade: fn(Item, Condition) -> Score? fails E,
  order: Order,
) -> RangedMatch<Item, Condition> fails E {
  from items
  claim if succeeds { is_ranged_complete(result, items, order) }
  claim if succeeds { ranged_candidate_of(result, order) == winner }
  claim if succeeds {
    winner.index < ranked.known.size
      and result.is_unconfirmed
        == translation.plan.mandatory.is_failed(ranked.known[winner.index], :confirming)
  }

  Candidate { index, score, other_end } = winner
  Translation { conditions, plan } = translation
  (low, high) = if order.is_high { (other_end, score) } else { (score, other_end) }
  var known = copy ranked.known[index]
  unknowns = doubts.to_find_out(plan, edit known, at => grade(items[index], conditions[at]))
  amounts = losses.explain(
    plan,
    score,
    order.is_high,
    edit known,
    at => grade(items[index], conditions[at]),
  )
  listed = largest_first(
    amounts,
    (cause, amount) => RangedLoss {
      condition: conditions[cause.condition],
      is_negated: cause.is_negated,
      grade: blamed_grade(known[cause.condition]),
      amount,
    },
    loss => loss.amount,
  )

  prove listed.sum(loss => loss.amount.units) == 1_000_000 - score.units
  RangedMatch {
    item: items[index],
    index,
    score,
    low,
    high,
    is_unconfirmed: plan.mandatory.has_failed(ranked.known[index], plan.costs, :confirming),
    losses: listed,
    to_find_out: unknowns.map(at => copy conditions[at]),
  }
}

// Makes either kind of loss for each cause.
inline fn largest_first<Listed: Owned>(
  amounts: Map<Cause, Score>,
  loss_of: fn(Cause, Score) -> Listed,
  amount_of: fn(Listed) -> Score,
) -> List<Listed> {
  claim result.sum(loss => amount_of(loss).units)
    == amounts.map(loss_of).sum(loss => amount_of(loss).units)
  claim every at in 1..result.size { amount_of(result[at - 1]) >= amount_of(result[at]) }

  var listed = amounts.map(loss_of)
  listed.sort_with((a, b) => amount_of(a) > amount_of(b))
  listed
}

fn blamed_grade(answer: Answer) -> Score? {
  match answer {
    :unasked => panic("a condition is graded before it's blamed")
    :unknown => none
    :graded(grade) => grade
  }
}
