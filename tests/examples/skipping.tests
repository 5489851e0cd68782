import nearmiss { Query, Score, all_of, any_of, search, want }
import ../support/helpers { look_up }
import ../support/recording { record }

// Returns each item and condition that a search graded, in order, apart from condition 0.
fn asked(query: Query<Int>, items: List<List<Score>>, top: Size = 10) -> List<(Int, Int)> {
  record(items, query, look_up, top).asked.filter(call => call.1 != 0)
}

test "an item that can't reach the top isn't asked about" {
  query = all_of([want(0), want(1, cost: 5)], :average)
  items: List<List<Score>> = [[0.2, 1], [0.9, 0.4], [1, 0.8], [0.7, 1]]
  expect asked(query, items, top: 1) == [(2, 1), (1, 1)]
  expect asked(query, items, top: 2) == [(2, 1), (1, 1), (3, 1)]
  expect asked(query, items, top: 0) == []
}

test "by default, a condition is graded for every item, unless none is wanted" {
  items: List<List<Score>> = [[0, 1], [0, 0.5], [0, 0]]
  expect asked(want(1), items, top: 1) == [(0, 1), (1, 1), (2, 1)]
  expect asked(want(1), items, top: 0) == []
}

test "of many perfect items, only the first few are asked about" {
  items = List<List<Score>>.filled(1000, [1, 1])
  expect asked(want(1, cost: 5), items, top: 2) == [(0, 1), (1, 1)]
}

test "strict logic stops at the part that decides it" {
  parts = [want(0), want(1, cost: 5)]
  expect asked(any_of(parts, :strict), [[1, 0], [0, 0]]) == [(1, 1)]
  expect asked(all_of(parts, :strict), [[1, 0], [0, 0]]) == [(0, 1)]
}

test "a branch that can't win a strict \"or\" is left alone" {
  query = any_of([want(0), want(1, cost: 1).weighted(0.5), want(2, cost: 5)], :strict)
  expect asked(query, [[0.6, 1, 1]]) == [(0, 2)]
}

test "cheaper conditions go first, and then mandatory ones" {
  query = all_of([want(1, cost: 9), want(2, cost: 9).mandatory(), want(3, cost: 1)])
  expect asked(query, [[0, 1, 1, 1]]) == [(0, 3), (0, 2), (0, 1)]
  expect asked(query, [[0, 1, 0, 1]]) == [(0, 3), (0, 2)]
}

test "whatever they're needed for, cheaper conditions go first, and the earlier of two that tie" {
  costs: [Size; 3] = [each(1..=3), each(1..=3), each(1..=3)]
  parts = [1, 2, 3].map(at => want(at, costs[at - 1]))
  expected = [1, 2, 3].sorted_by(at => costs[at - 1]).map(at => (0, at))

  // For the score.
  expect asked(all_of(parts), [[0, 1, 1, 1]]) == expected
  expect asked(any_of(parts, :strict), [[0, 0.5, 0.5, 0.5]]) == expected

  // For a mandatory group, and for mandatory parts.
  expect asked(all_of([all_of(parts).mandatory().weighted(0)]), [[0, 1, 1, 1]]) == expected
  expect asked(all_of([any_of(parts).mandatory().weighted(0)]), [[0, 0, 0, 0]]) == expected
  expect asked(all_of(parts.map(part => part.mandatory().weighted(0))), [[0, 1, 1, 1]]) == expected

  // For the explanation alone, since condition 0 settles the score.
  settled = all_of([want(0)] + parts, :strict)
  expect asked(all_of([settled, want(0).negated()]), [[0, 1, 1, 1]]) == expected
}

test "a mandatory \"or\" stops at the first part that passes" {
  either = any_of([want(1, cost: 1), want(2, cost: 2)]).mandatory().weighted(0)
  expect asked(all_of([want(0), either]), [[1, 1, 1]]) == [(0, 1)]
}

test "a costly part with no weight is never asked about" {
  expect asked(all_of([want(1, cost: 1).weighted(0), want(2, cost: 2)]), [[0, 0, 1]]) == [(0, 2)]
}

test "a condition that's named twice is graded once, at its higher cost" {
  (first, second): (Size, Size) = each((0, 9), (9, 0), (1, 9), (9, 1))
  query = all_of([want(1, first), any_of([want(1, second).negated(), want(2, cost: 2)])])
  expect asked(query, [[0, 0.5, 0.5]]) == [(0, 2), (0, 1)]
}

test "a mandatory part only saves a grade that has a cost" {
  items: List<List<Score>> = [[0, 1], [1, 0.6]]
  cost: Size = each(0, 1)
  query = all_of([want(0).mandatory(), want(1, cost)], :average)
  expect search(items, query, look_up).map(found => (found.index, found.score)) == [(1, 0.8)]
  expect asked(query, items) == if cost == 0 { [(0, 1), (1, 1)] } else { [(1, 1)] }
}
