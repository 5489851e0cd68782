data Part { weight: u8, score: Score }

fn mean_of(strictness: Strictness, parts: [Part]) -> Score {
  mean = Mean.of(strictness)
  var total: Total = 0.0, average = Average {}
  for at, share in mean.shares(parts.map(part => Weight(part.weight))) {
    total = mean.add(total, share, parts[at].score)
    average.add(share, parts[at].score)
  }

  if mean.is_average() { average.finish() } else { mean.finish(total) }
}

fn evenly(scores: [Score]) -> List<Part> { scores.map(score => Part { weight: 1, score }) }

// The formula as it's published.
fn published_mean(strictness: Strictness, parts: [Part]) -> F64 {
  heaviest = F64(parts.map(part => part.weight).max() else 0)
  if heaviest == 0.0 { return 0.0 }

  terms = parts.map(part => F64(part.weight) * F64(part.score))
  p = match strictness {
    :average => 1.0
    :p(exponent) => F64(exponent)
    :strict => return (terms.max() else 0.0) / heaviest
  }

  (terms.sum(term => term.pow(p)) / parts.sum(part => F64(part.weight).pow(p))).pow(1.0 / p)
}

expect mean_of(:average, evenly([1, 0])) == 0.5
expect mean_of(:p(1.5), evenly([1, 0])) == 0.629961
expect mean_of(:p(2), evenly([1, 0])) == 0.707107
expect mean_of(:p(50), evenly([1, 0])) == 0.986233
expect mean_of(:strict, evenly([1, 0])) == 1
expect mean_of(:average, [Part { weight: 3, score: 1 }, Part { weight: 1, score: 0 }]) == 0.75
expect mean_of(:strict, [Part { weight: 4, score: 0 }, Part { weight: 1, score: 1 }]) == 0.25

test "a mean is within a millionth of the formula" (strictness: Strictness, parts: List<Part>) {
  expect (F64(mean_of(strictness, parts)) - published_mean(strictness, parts)).abs() <= 1e-6
}

test "the mean of equal scores is that score" (strictness: Strictness, score: Score, extra: u8) {
  parts = List.filled_by(Int(extra) + 1, at => Part { weight: u8(at % 7 + 1), score })
  expect mean_of(strictness, parts) == score
}

test "the smallest and largest scores survive every exponent" {
  for hundredths in 100..=5000 {
    for units in [0, 1, 2, 999_999, 1_000_000] {
      score = Score.units(units)
      expect mean_of(:p(Exponent.units(hundredths)), evenly([score, score, score])) == score
    }
  }
}

test "a millionth more never lowers a mean" (strictness: Strictness, parts: List<Part>, at: u8) {
  if parts.is_empty() { return }
  var better = copy parts
  edit part = better[Int(at) % parts.size]
  if part.score < 1 { part.score += 0.000001 }
  expect mean_of(strictness, parts) <= mean_of(strictness, better)
}

test "weights may be as far apart as their type allows" {
  shares = Mean.of(:p(50)).shares([Weight.units(Int.max_value()), Weight.units(1)])
  expect shares.map(share => share.fraction) == [1.0, 0.0]
}
