// Why an Average rounds to the nearest millionth, and never falls when one of its parts rises.
// averages.stet says what that means for a query.
part of means

// Whether a whole number is the nearest to a fraction, or else the even one of the two that are.
pub spec fn is_nearest(whole: Int, numerator: Int, denominator: Int) -> Bool {
  error = 2 * (whole * denominator - numerator).abs()
  error < denominator or (error == denominator and whole % 2 == 0)
}

// Whether the first few parts are just those that have been added.
pub spec fn Average.holds(self, shares: [Share], scores: [Score], count: Int) -> Bool {
  @weight == weight_of(shares, count) and @weighted_sum == sum_of(shares, scores, count)
}

pub spec fn weight_of(shares: [Share], count: Int) -> Int {
  claim result >= 0

  if count <= 0 or count > shares.size { return 0 }
  weight_of(shares, count - 1) + shares[count - 1].weight.units
}

pub spec fn sum_of(shares: [Share], scores: [Score], count: Int) -> Int {
  claim 0 <= result <= 1_000_000 * weight_of(shares, count)

  if count <= 0 or count > shares.size or count > scores.size { return 0 }
  sum_of(shares, scores, count - 1) + shares[count - 1].weight.units * scores[count - 1].units
}

spec fn average_of(shares: [Share], scores: [Score]) -> Score {
  rounded(sum_of(shares, scores, shares.size), weight_of(shares, shares.size))
}

// What `finish` returns.
spec fn rounded(sum: Int, weight: Int) -> Score {
  opaque

  claim if weight > 0 and 0 <= sum <= 1_000_000 * weight { is_nearest(result.units, sum, weight) }

  if weight <= 0 { return 0 }
  below = sum.floor_div(weight)
  units = if is_nearest(below, sum, weight) { below } else { below + 1 }
  Score.units(max(0, min(units, 1_000_000)))
}

pub proof fn average_is_nearest(shares: [Share], scores: [Score]) {
  require weight_of(shares, shares.size) > 0
  claim is_nearest(
    average_of(shares, scores).units,
    sum_of(shares, scores, shares.size),
    weight_of(shares, shares.size),
  )
}

// A fraction that's no larger than another rounds to no more than it does.
pub proof fn nearest_rises(
  low: Int,
  low_sum: Int,
  low_weight: Int,
  high: Int,
  high_sum: Int,
  high_weight: Int,
) {
  require low_weight > 0, high_weight > 0, low_sum * high_weight <= high_sum * low_weight
  require is_nearest(low, low_sum, low_weight), is_nearest(high, high_sum, high_weight)
  claim low <= high
}

proof fn average_rises(shares: [Share], worse: [Score], better: [Score]) {
  require worse.size == better.size, every at in 0..worse.size { worse[at] <= better[at] }
  claim average_of(shares, worse) <= average_of(shares, better)

  // The exact sum rises.
  sum_rises(shares, worse, better, shares.size)
  weight = weight_of(shares, shares.size)

  // And rounding keeps that order.
  if weight > 0 {
    nearest_rises(
      average_of(shares, worse).units,
      sum_of(shares, worse, shares.size),
      weight,
      average_of(shares, better).units,
      sum_of(shares, better, shares.size),
      weight,
    )
  }
}

proof fn sum_rises(shares: [Share], worse: [Score], better: [Score], count: Int) {
  require worse.size == better.size, every at in 0..worse.size { worse[at] <= better[at] }
  claim sum_of(shares, worse, count) <= sum_of(shares, better, count)

  if count > 0 { sum_rises(shares, worse, better, count - 1) }
}

// An "and" is as near to its parts' average as an "or" is.
pub proof fn average_of_lacks(shares: [Share], scores: [Score], lacks: [Score]) {
  require weight_of(shares, shares.size) > 0, shares.size == scores.size == lacks.size
  require every at in 0..scores.size { lacks[at] == 1 - scores[at] }
  claim is_nearest(
    1_000_000 - average_of(shares, lacks).units,
    sum_of(shares, scores, shares.size),
    weight_of(shares, shares.size),
  )

  sum_of_lacks(shares, scores, lacks, shares.size)
  average_is_nearest(shares, lacks)  // A million is even, so a half goes the same way in both.
}

proof fn sum_of_lacks(shares: [Share], scores: [Score], lacks: [Score], count: Int) {
  require count <= shares.size, shares.size == scores.size == lacks.size
  require every at in 0..scores.size { lacks[at] == 1 - scores[at] }
  claim sum_of(shares, scores, count) + sum_of(shares, lacks, count)
    == 1_000_000 * weight_of(shares, count)

  if count > 0 { sum_of_lacks(shares, scores, lacks, count - 1) }
}
