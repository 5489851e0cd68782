// Why a mean never falls when one of its parts rises, rounding included.
part of means

// These say what `shares`, `add`, `finish` and `raise` return, without their loops or guards.

pub spec fn Mean.shares_for(self, weights: [Weight]) -> [Share] {
  opaque

  claim result.size == weights.size
  claim every at in 0..weights.size { result[at].weight == weights[at] }

  fractions = @fractions_for(weights)
  range_list(0, weights.size).map(at => Share { weight: weights[at], fraction: fractions[at] })
}

spec fn Mean.fractions_for(self, weights: [Weight]) -> [Fraction] {
  opaque

  claim result.size == weights.size

  // No real list is this long, but a program that adds the package can't assume that of a proof's.
  if weights.size > Size.max_items() { return weights.map(_ => Fraction(1.0)) }

  heaviest = weights.max() else 0
  if heaviest == 0 { return weights.map(_ => Fraction(0.0)) }

  ratios = weights.map(weight => ratio_of(weight.units, heaviest.units))
  :norm(power) = self else return ratios
  powers = ratios.map(ratio => ratio.pow(power.exponent))
  powers.map(each_power => as_fraction(each_power / powers.sum()))
}

spec fn ratio_of(weight: Int, heaviest: Int) -> Fraction {
  // A proof's numbers have no limit, but only those that fit can be converted.
  if not (0 <= weight <= heaviest <= Int.max_value()) { return 1.0 }
  as_fraction(F64(weight) / F64(heaviest))
}

// This is ordinary code so that the prover goes by its type, and doesn't stall on its body.
fn as_fraction(fraction: F64) -> Fraction {
  if 0.0 <= fraction <= 1.0 { fraction } else { 0.0 }
}

pub spec fn Mean.added(self, total: Total, share: Share, score: Score) -> Total {
  opaque
  match self {
    :largest => max(total, share.fraction * F64(score.units))
    :norm(power) => min(total + share.fraction * power.raised(2 * score.units), 1e6)
  }
}

pub spec fn Mean.finished(self, total: Total) -> Score {
  opaque
  match self {
    :largest => Score.units(Int(total + 0.5))
    :norm(power) => power.root_up_to(total, 1_000_000)
  }
}

spec fn Power.raised(self, halves: Halves) -> Total {
  opaque
  multiplied(
    F64(halves) / 2.0 * (F64(fractional_power(@fraction, halves)) / 1e9),
    F64(halves) / 2e6,
    Int(@multiplications),
  )
}

spec fn fractional_power(digits: [Bool], halves: Halves) -> Billionths {
  is_set = digits.last() else return 1_000_000_000
  before = fractional_power(digits[..digits.size - 1], halves)
  (before * if is_set { halves * 500 } else { 1_000_000_000 }).isqrt()
}

spec fn multiplied(start: Total, base: Fraction, times: Int) -> Total {
  if times <= 0 { start } else { scaled(multiplied(start, base, times - 1), base) }
}

spec fn scaled(total: Total, base: Fraction) -> Total {
  prove total * base <= 1e6 * 1.0 by { product_rises(total, 1e6, base, 1.0) }

  total * base
}

proof fn product_rises(low: Total, high: Total, low_base: Fraction, high_base: Fraction) {
  require low <= high, low_base <= high_base
  claim low * low_base <= high * high_base
}

proof fn whole_has_no_scale(fractional: Billionths) {
  require fractional == 1_000_000_000
  claim identical(F64(fractional) / 1e9, 1.0)

  prove F64(fractional) / 1e9 >= 1e9 / 1e9
}

type Millionths = Int where 0 <= it <= 1_000_000

// The highest score up to a limit whose lower edge the total reaches.
spec fn Power.root_up_to(self, total: Total, limit: Millionths) -> Score {
  claim result.units <= limit

  if limit == 0 or @raised(2 * limit - 1) <= total { return Score.units(limit) }
  @root_up_to(total, limit - 1)
}

// The total of the first few parts.
pub spec fn Mean.total_of(self, shares: [Share], scores: [Score], count: Int) -> Total {
  if count <= 0 or count > shares.size or count > scores.size { return 0.0 }
  @added(@total_of(shares, scores, count - 1), shares[count - 1], scores[count - 1])
}

pub spec fn Mean.of_parts(self, shares: [Share], scores: [Score]) -> Score {
  if @is_average() { return average_of(shares, scores) }
  @finished(@total_of(shares, scores, shares.size))
}

pub proof fn mean_rises(mean: Mean, shares: [Share], worse: [Score], better: [Score]) {
  require worse.size == better.size, every at in 0..worse.size { worse[at] <= better[at] }
  claim mean.of_parts(shares, worse) <= mean.of_parts(shares, better)

  // An average is exact, so it has a reason of its own.
  average_rises(shares, worse, better)
  total_rises(mean, shares, worse, better, shares.size)
  finished_rises(
    mean,
    mean.total_of(shares, worse, shares.size),
    mean.total_of(shares, better, shares.size),
  )
}

pub proof fn equal_weights_are_even(weights: [Weight]) {
  require every weight in weights { weight == weights[0] and weight > 0 }
  claim every share in Mean.largest.shares_for(weights) { share.fraction == 1.0 }

  prove every weight in weights {
    weights.max() == weight and ratio_of(weight.units, weight.units) == 1.0
  }
}

// A strict mean of equal shares is 1 if any part is, as long as the rest are 0.
pub proof fn strict_mean_is_any(shares: [Share], scores: [Score]) {
  require shares.size == scores.size, every share in shares { share.fraction == 1.0 }
  require every score in scores { score == 0 or score == 1 }
  claim Mean.largest.of_parts(shares, scores) == if scores.has(1) { 1 } else { 0 }

  strict_total_is_any(shares, scores, shares.size)
}

proof fn strict_total_is_any(shares: [Share], scores: [Score], count: Int) {
  require 0 <= count <= shares.size == scores.size, every share in shares { share.fraction == 1.0 }
  require every score in scores { score == 0 or score == 1 }
  claim Mean.largest.total_of(shares, scores, count)
    == if any at in 0..count { scores[at] == 1 } { 1e6 } else { 0.0 }

  if count > 0 { strict_total_is_any(shares, scores, count - 1) }
}

proof fn total_rises(mean: Mean, shares: [Share], worse: [Score], better: [Score], count: Int) {
  require worse.size == better.size, every at in 0..worse.size { worse[at] <= better[at] }
  claim mean.total_of(shares, worse, count) <= mean.total_of(shares, better, count)

  if 0 < count <= min(shares.size, worse.size) {
    last = count - 1
    total_rises(mean, shares, worse, better, last)
    added_rises(
      mean,
      mean.total_of(shares, worse, last),
      mean.total_of(shares, better, last),
      shares[last],
      worse[last],
      better[last],
    )
  }
}

proof fn added_rises(
  mean: Mean,
  low: Total,
  high: Total,
  share: Share,
  worse: Score,
  better: Score,
) {
  require low <= high, worse <= better
  claim mean.added(low, share, worse) <= mean.added(high, share, better)

  if mean is :norm(power) { raised_rises(power, 2 * worse.units, 2 * better.units) }
}

proof fn finished_rises(mean: Mean, low: Total, high: Total) {
  require low <= high
  claim mean.finished(low) <= mean.finished(high)

  match mean {
    :largest => rounding_rises(low, high)
    :norm(power) => root_rises(power, low, high, 1_000_000)
  }
}

proof fn rounding_rises(low: Total, high: Total) {
  require low <= high
  claim Int(low + 0.5) <= Int(high + 0.5)
}

proof fn raised_rises(power: Power, low: Halves, high: Halves) {
  require low <= high
  claim power.raised(low) <= power.raised(high)

  fractional_power_rises(power.fraction, low, high)
  multiplied_rises(
    F64(low) / 2.0 * (F64(fractional_power(power.fraction, low)) / 1e9),
    F64(high) / 2.0 * (F64(fractional_power(power.fraction, high)) / 1e9),
    F64(low) / 2e6,
    F64(high) / 2e6,
    Int(power.multiplications),
  )
}

proof fn fractional_power_rises(digits: [Bool], low: Halves, high: Halves) {
  require low <= high
  claim fractional_power(digits, low) <= fractional_power(digits, high)

  if digits.size > 0 { fractional_power_rises(digits[..digits.size - 1], low, high) }
}

proof fn multiplied_rises(
  low: Total,
  high: Total,
  low_base: Fraction,
  high_base: Fraction,
  times: Int,
) {
  require low <= high, low_base <= high_base
  claim multiplied(low, low_base, times) <= multiplied(high, high_base, times)

  if times > 0 { multiplied_rises(low, high, low_base, high_base, times - 1) }
}

proof fn root_rises(power: Power, low: Total, high: Total, limit: Millionths) {
  require low <= high
  claim power.root_up_to(low, limit) <= power.root_up_to(high, limit)

  if limit > 0 { root_rises(power, low, high, limit - 1) }
}

// Wherever the search for a root starts, it ends in the same place.
proof fn root_is_unique(power: Power, total: Total, units: Millionths, limit: Millionths) {
  require units <= limit
  require units == 0 or power.raised(2 * units - 1) <= total
  require units == limit or total < power.raised(2 * units + 1)
  claim power.root_up_to(total, limit).units == units

  if units < limit {
    raised_rises(power, 2 * units + 1, 2 * limit - 1)
    root_is_unique(power, total, units, limit - 1)
  }
}
