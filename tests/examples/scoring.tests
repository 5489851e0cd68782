import nearmiss {
  NothingToMeet, Query, Score, Strictness, all_of, any_of, search, search_with_unknowns, want,
  yes_if,
}
import ../support/helpers { look_up }

fn score(query: Query<Int>, item: List<Score>) -> Score {
  search([item], query, look_up, minimum: 0)[0].score
}

test "an \"and\" goes from the average to the worst part" {
  both = [want(0), want(1)]
  expect score(all_of(both, :average), [1, 0.5]) == 0.75
  expect score(all_of(both), [1, 0.5]) == 0.646447
  expect score(all_of(both, :strict), [1, 0.5]) == 0.5
}

test "an \"or\" goes from the average to the best part" {
  either = [want(0), want(1)]
  expect score(any_of(either, :average), [0, 0.5]) == 0.25
  expect score(any_of(either), [0, 0.5]) == 0.353553
  expect score(any_of(either, :strict), [0, 0.5]) == 0.5
}

test "each group has its own strictness" {
  query = all_of([any_of([want(0), want(1)], :strict), want(2).negated()], :average)
  expect score(query, [0.2, 0.9, 0.3]) == 0.8
}

test "a heavier part counts for more, even if it's negated afterward" {
  expect score(all_of([want(0).weighted(3), want(1)], :average), [1, 0]) == 0.75
  expect score(all_of([want(0).weighted(3).negated(), want(1)], :average), [0, 0]) == 0.75
  expect score(all_of([want(0).weighted(0), want(1)]), [0, 0.4]) == 0.4
}

test "an \"and\" of nothing is met" {
  expect score(all_of([], each(Strictness.average, :p(2), :strict)), []) == 1
}

test "a group that nothing could meet is refused" {
  group = each(any_of<Int>([]), any_of([want(0).weighted(0)]), all_of<Int>([]).negated())
  expect score(all_of([want(0), group]), [1]) fails NothingToMeet {}
  expect score(group.negated(), [1]) == 1
}

test "both searches refuse such a group even if there's nothing to rank" {
  items = List<List<Score>>.filled(each(0, 1), [])
  (query, top): (Query<Int>, Size) = (any_of([]), each(0, 10))
  expect search(items, query, look_up, top) fails NothingToMeet {}
  expect search_with_unknowns(items, query, look_up<Score>, top) fails NothingToMeet {}
}

test "a strict search finds just what Boolean logic does" {
  // (a and not b) or not (b or c)
  query = any_of(
    [all_of([want(0), want(1).negated()], :strict), any_of([want(1), want(2)], :strict).negated()],
    :strict,
  )

  (a, b, c) = (each(false, true), each(false, true), each(false, true))
  items: List<List<Score>> = [[yes_if(a), yes_if(b), yes_if(c)]]
  found = search(items, query, look_up).map(found => found.score)
  expect found == if (a and not b) or not (b or c) { [1] } else { [] }
}

test "the best come first, and the earlier of two that tie" {
  items: List<List<Score>> = [[0.5], [0], [0.9], [0.5], [0.1]]
  expect search(items, want(0), look_up).map(found => found.index) == [2, 0, 3, 4]
  expect search(items, want(0), look_up, top: 2).map(found => found.item[0]) == [0.9, 0.5]
  expect search(items, want(0), look_up, minimum: 0.5).size == 3
  expect search(items, want(0), look_up, minimum: 0).size == 5
  expect search(items, want(0), look_up, top: 0).is_empty()
  expect search(items[..0], want(0), look_up).is_empty()
}

test "by default, a search returns the ten best" {
  items = List.filled_by(12, index => List.filled(1, Score.units(index + 1)))
  expect search(items, want(0), look_up).map(found => found.index)
    == [11, 10, 9, 8, 7, 6, 5, 4, 3, 2]
}

test "by default, the least credit is enough to be found" {
  items: List<List<Score>> = [[0], [0.000001]]
  expect search(items, want(0), look_up).map(found => found.index) == [1]
}

test "floats are rounded, and those out of range are refused" {
  expect nearmiss.score_of(2.0 / 3.0) == 0.666667
  expect nearmiss.score_of(each(-0.1, 1.1, F64.nan())) is none
  expect nearmiss.weight_of(2.5) == 2.5
  expect nearmiss.weight_of(each(-1.0, 1e300, F64.nan())) is none
  expect nearmiss.strictness_of(1.504) == :p(1.5)
  expect nearmiss.strictness_of(F64.infinity()) == :strict
  expect nearmiss.strictness_of(each(0.9, 51.0, F64.nan())) is none
}

data Offline {}

test "a failure to grade fails the search" {
  expect search([1], want(0), (_, _) => fail Offline {}) fails Offline {}
}
