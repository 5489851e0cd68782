// Examples of which items tie, such as those with the same exact average in an averaging group.
import nearmiss {
  Order, Query, Score, Strictness, all_of, any_of, search, search_with_unknowns, want,
}
import nearmiss/curves
import ../support/helpers { look_up }

fn each_averaging() -> Strictness { each(Strictness.average, :p(1)) }

// Either of the two is the top 1 if it's listed first, with one score and all of its loss.
fn expect_tie(query: Query<Int>, first: List<Score>, second: List<Score>, scores: [Score]) {
  items = each([first, second], [second, first])
  matches = search(items, query, look_up)
  expect matches.map(found => found.index) == [0, 1]
  expect matches[0].score == matches[1].score and scores.has(matches[0].score)
  expect search(items, query, look_up, top: 1).map(found => found.index) == [0]
  for found in matches {
    expect found.losses.sum(loss => loss.amount.units) == 1_000_000 - found.score.units
  }

  score = matches[0].score
  ranged = search_with_unknowns(items, query, look_up, order: each(Order.all))
  expect ranged.map(found => (found.index, found.low, found.high))
    == [(0, score, score), (1, score, score)]
}

test "the same grades in another order tie" {
  query = all_of(List.filled_by(6, at => want(at)), each_averaging())
  grades: List<Score> = [0.666667, 0, 0, 0.666667, 0.666667, 0]
  expect_tie(query, grades, grades.reversed(), [0.333333, 0.333334])
}

test "different grades with the same weighted average tie" {
  query = any_of([want(0).weighted(7), want(1).weighted(3)], each_averaging())
  expect_tie(query, [0.700005, 0], [0.400005, 0.7], [0.490003, 0.490004])
}

test "a half-millionth goes to the even side" {
  parts = [want(0), want(1)]
  query = each(all_of(parts, :average), any_of(parts, :average))
  items: List<List<Score>> = [[0.000001, 0], [0.000003, 0], [0.999999, 1]]
  expect search(items, query, look_up, minimum: 0).map(found => found.score) == [1, 0.000002, 0]
}

test "inner groups round first, which can split a tie between nested averages" {
  pairs = [all_of([want(0), want(1)], :average), all_of([want(2), want(3)], :average)]
  items: List<List<Score>> = [[0.500001, 0.5, 0.500003, 0.500002], [0.500003, 0.5, 0.500003, 0.5]]
  expect search(items, all_of(pairs, :average), look_up).map(found => (found.index, found.score))
    == [(1, 0.500002), (0, 0.500001)]
}

fn grade_rent(rent: F64, _condition: Int) -> Score { curves.at_most(rent, 1500.0, :bell(100.0)) }

test "misses beyond the end of a fade tie at 0" {
  rents = [2500.0, 2000.0, 1900.0]
  expect search(rents, want(0), grade_rent).map(found => (found.item, found.score))
    == [(1900.0, 0.000015)]
  expect search(rents, want(0), grade_rent, minimum: 0).map(found => (found.item, found.score))
    == [(1900.0, 0.000015), (2500.0, 0), (2000.0, 0)]
}
