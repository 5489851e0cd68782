// The weighted p-norm that gives an "or" its score, as in Salton, Fox and Wu's extended Boolean
// model:
//
//     ((w1^p x1^p + … + wn^p xn^p) / (w1^p + … + wn^p))^(1/p)
//
// A search skips work by trusting that a better part never gives a worse mean, even by a rounding.
// F64.pow doesn't promise that, so scores only pass through operations that keep their order.
//
// At p = 1 it's an average, which is worked out in whole numbers, so that equal ones always tie.
import ./scores { Score }

part proofs/means, proofs/rounding

// Scores have six places, and a float can't hold a millionth to a power much over 50.
pub type Exponent = AnyExponent where 1 <= it <= 50
pub type AnyExponent = Decimal(2)

// How close a connective is to strict logic. :average is :p(1), and :strict is the limit as p
// grows.
pub type Strictness = average | p(Exponent) | strict

// How much a part counts beside the others in its group. Only the ratios matter.
pub type Weight = AnyWeight where it >= 0
pub type AnyWeight = Decimal(6)

// A part's weight, and the fraction that stands for it wherever its mean uses floats. A weight
// that's tiny beside the others can have a fraction of 0.
pub data Share { weight: Weight, fraction: Fraction }
pub type Fraction = F64 where 0.0 <= it <= 1.0

// The parts that have been added to a mean so far, in millionths.
pub type Total = F64 where 0.0 <= it <= 1e6

// A score in halves of a millionth, which can also name the point between two scores.
type Halves = Int where 0 <= it <= 2_000_000

type Billionths = Int where 0 <= it <= 1_000_000_000

// This many binary digits of p move no mean by as much as a millionth.
const fraction_places = 20

pub type Mean = largest | norm(Power)

// Raises scores to the power p.
pub type Power {
  exponent: F64,
  // The whole part of p, less one.
  multiplications: u8,
  // The binary digits of the rest of p, from the last 1 back to the point.
  fraction: List<Bool>,
}

pub fn Mean.of(strictness: Strictness) -> Mean {
  match strictness {
    :average => :norm(Power.of(1))
    :p(exponent) => :norm(Power.of(exponent))
    :strict => :largest
  }
}

// Whether its score has to come from an Average, and not from `add` and `finish`.
pub fn Mean.is_average(self) -> Bool { self is :norm(power) and power.exponent == 1.0 }

// Returns a share for each weight.
pub fn Mean.shares(self, weights: [Weight]) -> List<Share> {
  claim identical(result, @shares_for(weights))

  fractions = @fractions(weights)
  List.filled_by(weights.size, at => Share { weight: weights[at], fraction: fractions[at] })
}

// They're all 0 if the weights are.
fn Mean.fractions(self, weights: [Weight]) -> List<Fraction> {
  claim identical(result, @fractions_for(weights))

  heaviest = weights.max() else 0
  if heaviest == 0 { return weights.map(_ => Fraction(0.0)) }

  ratios = weights.map(weight => Fraction(F64(weight.units) / F64(heaviest.units)))

  :norm(power) = self else return ratios
  powers = ratios.map(ratio => ratio.pow(power.exponent))
  sum = powers.sum()
  fractions = powers.map(each_power => Fraction(each_power / sum))
  prove every at in 0..weights.size {
    identical(fractions[at], as_fraction(powers[at] / powers.sum()))
  }

  fractions
}

// Adds a part to a total, which starts at 0.
pub fn Mean.add(self, total: Total, share: Share, score: Score) -> Total {
  claim identical(result, @added(total, share, score))

  match self {
    :largest => max(total, share.fraction * F64(score.units))
    // Rounding can leave the shares' sum a little over 1.
    :norm(power) => min(total + share.fraction * power.raise(2 * score.units), 1e6)
  }
}

// Returns the mean of the parts in a total, to the nearest millionth.
pub fn Mean.finish(self, total: Total) -> Score {
  claim result == @finished(total)

  match self {
    :largest => Score.units(Int(total + 0.5))
    :norm(power) => power.root(total)
  }
}

// The parts that have been added to an average so far. An i128 has room for 2^44 of the heaviest.
pub data Average { weight: i128 = 0, weighted_sum: i128 = 0 }

pub fn Average.add(edit self, share: Share, score: Score) {
  @weight += share.weight.units
  @weighted_sum += i128(share.weight.units) * score.units
}

// A half-millionth goes to the even side. An "and" averages what its parts lack, and that rounding
// gives it the same score as an "or".
pub fn Average.finish(self) -> Score {
  claim result == rounded(@weighted_sum, @weight)

  if @weight <= 0 { return 0 }
  Score.units(Int(@weighted_sum.div_round(@weight, :half_even) else never))
}

// Whether a part that may score as much as `ceiling` could lift a mean that's at least `floor`.
pub fn Mean.can_lift(self, floor: Score, share: Share, ceiling: Score) -> Bool {
  match self {
    :largest => @finish(@add(0.0, share, ceiling)) > floor
    :norm(_) => share.fraction > 0.0
  }
}

// Returns how much each part is to blame for a mean that's short of 1, or if it's negated, for one
// that's over 0. That's the part's term in what the sum of powers lacks, or in what it has. A
// strict mean takes the limit of those proportions, where the largest term leaves the rest nothing.
pub fn Mean.blames(self, shares: [Share], scores: [Score], is_negated: Bool) -> List<F64> {
  require shares.size == scores.size

  terms = List.filled_by(shares.size, at => @add(0.0, shares[at], scores[at]))
  match self {
    :norm(_) if is_negated => terms.map(term => F64(term))
    :norm(_) => List.filled_by(shares.size, at => shares[at].fraction * 1e6 - terms[at])
    // Terms that should tie can differ by two roundings each, since a share such as 1/3 is inexact.
    :largest if is_negated => only_largest(terms, tolerance: 4.0 * F64.epsilon())
    :largest => only_largest(shares.map(share => share.fraction), tolerance: 0.0)
  }
}

// Gives the largest value to those that are within a fraction of it, and 0 to the rest.
fn only_largest(values: [F64], tolerance: F64) -> List<F64> {
  largest = values.max() else return []
  values.map(value => if value >= largest * (1.0 - tolerance) { largest } else { 0.0 })
}

fn Power.of(exponent: Exponent) -> Power {
  var digits = ((exponent.units % 100) << fraction_places) / 100, fraction = List<Bool>()
  for _ in 0..fraction_places {
    is_set = digits % 2 == 1
    if is_set or not fraction.is_empty() { fraction.push(is_set) }
    digits /= 2
  }

  Power { exponent: F64(exponent), multiplications: u8(exponent.units / 100 - 1), fraction }
}

fn Power.raise(self, halves: Halves) -> Total {
  claim identical(result, @raised(halves))

  // Each square root moves the digits that came before it one place further from the point.
  var fractional: Billionths = 1_000_000_000
  for at, is_set in @fraction {
    invariant fractional == fractional_power(@fraction[..at], halves)

    fractional = (fractional * if is_set { halves * 500 } else { 1_000_000_000 }).isqrt()
  }

  base = F64(halves) / 2e6

  // A whole p can skip this division, and gets the same result.
  scale = if @fraction.is_empty() { 1.0 } else { F64(fractional) / 1e9 }
  prove identical(scale, F64(fractional) / 1e9)
  var product: Total = F64(halves) / 2.0 * scale
  spec start = product
  for done in 0..Int(@multiplications) {
    invariant identical(product, multiplied(start, base, done))

    product *= base
  }

  product
}

// Undoes `raise`. F64.pow only makes the first guess, which is seldom off by more than one.
fn Power.root(self, total: Total) -> Score {
  claim result == @root_up_to(total, 1_000_000)

  // The default p is 2, and a square root is much quicker than a power.
  guess = if @exponent == 2.0 { (total / 1e6).sqrt() } else { (total / 1e6).pow(1.0 / @exponent) }
  var units = (guess * 1e6).round().to_int_clamped(0, 1_000_000)
  while units < 1_000_000 and @edge(2 * units + 1) <= total { units += 1 }
  while units > 0 and total < @edge(2 * units - 1) { units -= 1 }

  proof root_is_unique(self, total, units, 1_000_000)
  Score.units(units)
}

// Raises the point between two scores. At the default p, setting up `raise` is most of the work.
fn Power.edge(self, halves: Halves) -> Total {
  claim identical(result, @raised(halves))

  if @multiplications != 1 or not @fraction.is_empty() { return @raise(halves) }

  // This is `raise`'s product step for step, since the prover can't drop a factor of 1.
  scale = 1.0
  proof whole_has_no_scale(fractional_power(@fraction, halves))
  start: Total = F64(halves) / 2.0 * scale
  base = F64(halves) / 2e6
  start * base
}
