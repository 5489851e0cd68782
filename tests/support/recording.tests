// Runs a search, and keeps both what it returned and which grades it asked for.
import nearmiss {
  Match, Order, Query, RangedLoss, RangedMatch, Score, search, search_with_unknowns,
}

// `asked` has the item's position and the condition of each grade, in order.
pub data Recording<Condition: Owned> {
  entries: List<Entry<Condition>>,
  asked: List<(Int, Condition)>,
}

// All that a match says about an item. One from a plain search has a closed range.
pub data Entry<Condition: Owned> {
  index: Size,
  score: Score,
  low: Score,
  high: Score,
  is_unconfirmed: Bool,
  losses: List<RangedLoss<Condition>>,
  to_find_out: List<Condition>,
}

// Both of these fail the test if a grade is asked for twice, or if a match holds the wrong item.
pub fn record<Item, Condition: Owned + Copy + Equal>(
  items: [Item],
  query: Query<Condition>,
  grade: fn(Item, Condition) -> Score,
  top: Size = 10,
  minimum: Score = 0.000001,
  shortlist: [Int] = [],
) -> Recording<Condition> {
  var asked = List<(Int, Condition)>()
  indexes = List.filled_by(items.size, index => index)
  matches = search(indexes, query, (index, condition) => {
    note(edit asked, index, condition)
    grade(items[index], condition)
  }, top, minimum, shortlist)

  expect matches.all(found => found.item == found.index)
  Recording { entries: matches.map(found => plain_entry(found)), asked }
}

pub fn record_with_unknowns<Item, Condition: Owned + Copy + Equal>(
  items: [Item],
  query: Query<Condition>,
  grade: fn(Item, Condition) -> Score?,
  top: Size = 10,
  minimum: Score = 0.000001,
  order: Order = :cautious,
  shortlist: [Int] = [],
) -> Recording<Condition> {
  var asked = List<(Int, Condition)>()
  indexes = List.filled_by(items.size, index => index)
  matches = search_with_unknowns(indexes, query, (index, condition) => {
    note(edit asked, index, condition)
    grade(items[index], condition)
  }, top, minimum, order, shortlist)

  expect matches.all(found => found.item == found.index)
  Recording { entries: matches.map(found => ranged_entry(found)), asked }
}

fn note<Condition: Owned + Copy + Equal>(
  edit asked: List<(Int, Condition)>,
  index: Int,
  condition: Condition,
) {
  expect not asked.has((index, condition))
  asked.push((index, condition))
}

fn plain_entry<Item, Condition: Owned + Copy>(found: Match<Item, Condition>) -> Entry<Condition> {
  Entry {
    index: found.index,
    score: found.score,
    low: found.score,
    high: found.score,
    is_unconfirmed: false,
    losses: found.losses.map(loss => RangedLoss {
      condition: loss.condition,
      is_negated: loss.is_negated,
      grade: loss.grade,
      amount: loss.amount,
    }),
    to_find_out: [],
  }
}

fn ranged_entry<Item, Condition: Owned + Copy>(
  found: RangedMatch<Item, Condition>,
) -> Entry<Condition> {
  Entry {
    index: found.index,
    score: found.score,
    low: found.low,
    high: found.high,
    is_unconfirmed: found.is_unconfirmed,
    losses: found.losses,
    to_find_out: found.to_find_out,
  }
}
