// Items with the same exact average tie in an averaging group.
import nearmiss {
  Order, Query, Score, Strictness, Weight, all_of, any_of, search, search_with_unknowns, want,
}
import random { Rng }
import ./sketches { pick }

fn each_averaging() -> Strictness { each(Strictness.average, :p(1)) }

// Either of the two is the top 1 if it's listed first, with one score and all of its loss.
fn expect_tie(query: Query<Int>, first: List<Score>, second: List<Score>, scores: [Score]) {
  items = each([first, second], [second, first])
  matches = search(items, query, (item, at) => item[at])
  expect matches.map(found => found.index) == [0, 1]
  expect matches[0].score == matches[1].score and scores.has(matches[0].score)
  expect search(items, query, (item, at) => item[at], top: 1).map(found => found.index) == [0]
  for found in matches {
    expect found.losses.sum(loss => loss.amount.units) == 1_000_000 - found.score.units
  }

  score = matches[0].score
  ranged = search_with_unknowns(items, query, (item, at) => item[at], order: each(Order.all))
  expect ranged.map(found => (found.index, found.low, found.high))
    == [(0, score, score), (1, score, score)]
}

test "the same grades in another order tie" {
  query = all_of(List.filled_by(6, at => want(at)), each_averaging())
  grades: List<Score> = [0.666667, 0, 0, 0.666667, 0.666667, 0]
  expect_tie(query, grades, grades.reversed(), [0.333333, 0.333334])
}

test "different grades with the same weighted average tie" {
  query = any_of([want(0).weighted(7), want(1).weighted(3)], each_averaging())
  expect_tie(query, [0.700005, 0], [0.400005, 0.7], [0.490003, 0.490004])
}

test "a half-millionth goes to the even side" {
  parts = [want(0), want(1)]
  query = each(all_of(parts, :average), any_of(parts, :average))
  items: List<List<Score>> = [[0.000001, 0], [0.000003, 0], [0.999999, 1]]
  expect search(items, query, (item, at) => item[at], minimum: 0).map(found => found.score)
    == [1, 0.000002, 0]
}

data Part { weight: Weight, grade: Score? }

// A few small weights put many averages on a half-millionth. They're scaled to any size, and one
// may be a little off, which puts the average closer to the half than a float can tell.
fn random_parts(edit rng: Rng) -> List<Part> {
  scale = 1 + rng.below(1 << rng.below(60))
  var parts = List.filled_by(1 + rng.below(7), at => Part {
    weight: Weight.units(scale * (rng.below(8) + if at == 0 { 1 } else { 0 })),
    grade: if rng.below(6) == 0 { none } else { Score.units(rng.below(1_000_001)) },
  })

  if rng.below(4) == 0 { parts[0].weight += 0.000001 }
  parts
}

fn range_of(parts: [Part], is_and: Bool, strictness: Strictness) -> List<Score> {
  wanted = List.filled_by(parts.size, at => want(at, cost: at % 2).weighted(parts[at].weight))
  query = if is_and { all_of(wanted, strictness) } else { any_of(wanted, strictness) }
  matches = search_with_unknowns([0], query, (_, at) => parts[at].grade, minimum: 0)
  [matches[0].low, matches[0].high]
}

test "an average goes to the nearest millionth, whatever the order or the connective" (seed: u64) {
  var rng = random.new(seed)
  for _ in 0..20 {
    var parts = random_parts(edit rng)
    ends = range_of(parts, true, :average)
    weight = parts.sum(part => i128(part.weight.units))
    for end, score in ends {
      sum = parts.sum(part => i128(part.weight.units) * (part.grade?.units else (end * 1_000_000)))
      expect 2 * (weight * score.units - sum).abs() <= weight
    }

    rng.shuffle(edit parts)
    strictness = pick<Strictness>(edit rng, [:average, :p(1)])
    expect range_of(parts, rng.below(2) == 0, strictness) == ends
  }
}
