import nearmiss { Loss, Query, Score, Strictness, Weight, all_of, any_of, search, want }
import ../support/helpers { look_up }
import ../support/recording { record }

fn losses(query: Query<Int>, item: List<Score>) -> List<Loss<Int>> {
  search([item], query, look_up, minimum: 0)[0].losses
}

fn amounts(query: Query<Int>, item: List<Score>) -> List<(Int, Score)> {
  losses(query, item).map(loss => (loss.condition, loss.amount))
}

test "a perfect item has no losses" (strictness: Strictness) {
  expect losses(all_of([want(0), want(1).negated()], strictness), [1, 0]) == []
}

test "in an average, each part loses its weight times what it lacks" {
  parts = [want(0).weighted(2), want(1), want(2)]
  query = each(all_of(parts, :average), any_of(parts, :average))
  expect amounts(query, [0.8, 0, 1]) == [(1, 0.25), (0, 0.1)]
}

test "a stricter \"and\" puts more of the blame on its worst part" {
  parts = [want(0), want(1)]
  expect amounts(all_of(parts, :p(2)), [0.9, 0.3]) == [(1, 0.49), (0, 0.01)]
  expect amounts(all_of(parts, :strict), [0.9, 0.3]) == [(1, 0.7)]
  expect amounts(all_of(parts, :strict), [0.3, 0.3]) == [(0, 0.35), (1, 0.35)]
}

test "an \"or\" blames each part for what its power lacks" {
  // The squares lack 0.64 and 0.36, where the scores lack 0.4 and 0.2.
  expect amounts(any_of([want(0), want(1)], :p(2)), [0.6, 0.8]) == [(0, 0.187452), (1, 0.105441)]
}

test "weighted parts that tie in a strict \"and\" share the blame equally" {
  for heavy in 2..=40 {
    for light in 1..heavy {
      query = all_of([want(0).weighted(Weight(heavy)), want(1).weighted(Weight(light))], :strict)

      // Each part lacks the other's weight in hundredths, so their weighted lacks are equal.
      item = [light, heavy].map(lack => Score.units(1_000_000 - lack * 10_000))
      half = Score.units(light * 5000)
      expect amounts(query, item) == [(0, half), (1, half)]
    }
  }
}

test "parts that all but tie in a strict \"and\" don't share the blame" {
  query = all_of([want(0).weighted(0.999999), want(1)], :strict)

  // Their weighted lacks are 0.999998000001 and 0.999998.
  expect amounts(query, [0.000001, 0.000002]) == [(0, 0.999998)]
}

test "a strict \"or\" blames its heaviest parts, since any of them would have met it" {
  query = any_of([want(0), want(1), want(2).weighted(0.5)], :strict)
  expect amounts(query, [0.2, 0, 1]) == [(0, 0.25), (1, 0.25)]
  expect amounts(query, [1, 0, 0]) == []
}

test "a loss is followed down through groups and negations" {
  query = all_of([want(0), any_of([want(1), want(2)], :strict).negated()], :average)
  expect losses(query, [1, 0.1, 0.6])
    == [Loss<Int> { condition: 2, is_negated: true, grade: 0.6, amount: 0.3 }]
}

test "a condition that's named twice has one loss" {
  expect amounts(all_of([want(0), want(1), want(0)], :average), [0.4, 1]) == [(0, 0.4)]
}

test "a loss that doesn't divide evenly still adds up" {
  query = all_of([want(0), want(1), want(2)], :strict)
  expect amounts(query, [0, 0, 0]) == [(0, 0.333334), (1, 0.333333), (2, 0.333333)]
}

test "a condition that the score didn't need is still blamed" {
  expect amounts(all_of([want(0), want(1, cost: 5)], :strict), [0, 0]) == [(0, 0.5), (1, 0.5)]
}

test "the smallest loss is traced at every exponent" {
  for hundredths in 100..=5000 by 7 {
    strictness = Strictness.p(nearmiss.Exponent.units(hundredths))
    expect amounts(all_of([want(0)], strictness), [0.999999]) == [(0, 0.000001)]
    expect amounts(any_of([want(0)], strictness), [0.999999]) == [(0, 0.000001)]
  }
}

test "a condition that's both wanted and negated is graded once, and has two losses" {
  query = all_of([want(0, cost: 5).weighted(3), want(0, cost: 5).negated()], :average)
  items: List<List<Score>> = [[0.6]]
  recording = record(items, query, look_up)
  expect recording.entries.map(entry => entry.score) == [0.55]
  expect recording.asked == [(0, 0)]
  expect losses(query, [0.6]).map(loss => (loss.condition, loss.is_negated, loss.amount))
    == [(0, false, 0.3), (0, true, 0.15)]
}
