// Random queries and items, for the tests that compare a search with a model.
import nearmiss { Exponent, Query, Score, Strictness, Weight, all_of, any_of, search, want }
import random { Rng }

// So few that a query often names one twice.
pub const condition_count = 5

// A query in a form that the model can read.
pub data Sketch { shape: Shape, weight: Weight, pass_mark: Score?, is_lenient: Bool = false }

pub type Shape =
  | condition(Int)
  | negation(Sketch)
  | all_of(Strictness, List<Sketch>)
  | any_of(Strictness, List<Sketch>)

// A Boolean query is strict, with equal weights and nothing mandatory. A graded one has a few round
// weights and exponents, and an extreme one has any that their types allow.
pub type Style = boolean | graded | extreme

pub fn pick<T: Copy + Owned>(edit rng: Rng, choices: [T]) -> T { choices[rng.below(choices.size)] }

// Most are round, so that ties are common.
pub fn random_score(edit rng: Rng) -> Score {
  pick<Score>(edit rng, [0, 0, 0.5, 1, 1, 0.000001, 0.999999, Score.units(rng.below(1_000_001))])
}

pub fn random_items(edit rng: Rng) -> List<List<Score>> {
  List.filled_by(rng.below(12), _ => List.filled_by(condition_count, _ => random_score(edit rng)))
}

// It's in no order, and may repeat a position or have one from beyond either end of the list.
pub fn random_shortlist(edit rng: Rng, item_count: Size) -> List<Int> {
  List.filled_by(rng.below(item_count + 4), _ => rng.below(item_count + 2) - 1)
}

pub fn random_sketch(
  edit rng: Rng,
  style: Style,
  depth: Int = 3,
  is_negated: Bool = false,
) -> Sketch {
  shape = random_shape(edit rng, style, depth, is_negated)
  if style == :boolean { return Sketch { shape, weight: 2.5, pass_mark: none } }

  Sketch {
    shape,
    weight: random_weight(edit rng, style),
    pass_mark: if rng.below(12) == 0 { random_score(edit rng) } else { none },
    is_lenient: rng.below(2) == 0,
  }
}

fn random_weight(edit rng: Rng, style: Style) -> Weight {
  if style != :extreme {
    return pick<Weight>(edit rng, [0, 0.001, 0.3, 1, 1, 1, 2, 7])
  }

  small = rng.below(4)
  any_size = rng.below(2 << rng.below(62))
  Weight.units(pick(edit rng, [small, any_size, Int.max_value() - small]))
}

fn random_shape(edit rng: Rng, style: Style, depth: Int, is_negated: Bool) -> Shape {
  kind = if depth == 0 { 0 } else { rng.below(6) }
  if kind == 0 { return :condition(rng.below(condition_count)) }
  if kind == 1 {
    return :negation(random_sketch(edit rng, style, depth - 1, not is_negated))
  }

  strictness: Strictness = match style {
    :boolean => :strict
    :graded => pick<Strictness>(edit rng, [:average, :p(1.37), :p(2), :p(50), :strict, :strict])
    :extreme => if rng.below(4) == 0 { :strict } else { :p(Exponent.units(100 + rng.below(4901))) }
  }

  var parts =
    List.filled_by(rng.below(4), _ => random_sketch(edit rng, style, depth - 1, is_negated))

  // A search refuses a group that nothing could meet.
  is_all = kind % 2 == 0
  if is_all == is_negated and parts.all(part => part.weight == 0) {
    parts.push(Sketch { shape: :condition(0), weight: 1, pass_mark: none })
  }

  if is_all { :all_of(strictness, parts) } else { :any_of(strictness, parts) }
}

// A tower of mandatory parts, with small parts on either side of each level. Marks are set so that
// one item passes them all, since few would pass so many by chance.
pub fn random_nest(edit rng: Rng, passing: [Score]) -> Sketch {
  var nest = random_side(edit rng)
  for _ in 0..30 {
    var parts = List.filled_by(rng.below(3), _ => random_side(edit rng))
    parts.insert(rng.below(parts.size + 1), nest)
    shape: Shape = match rng.below(5) {
      0 => :negation(nest)
      1 | 2 => :all_of(:strict, parts)
      else => :any_of(:strict, parts)
    }

    nest = Sketch { shape, weight: 1, pass_mark: none, is_lenient: rng.below(8) > 0 }
    most = logic(nest, passing).units
    if rng.below(5) > 0 {
      nest.pass_mark = Score.units(pick(edit rng, [most, rng.below(most + 1)]))
    }
  }

  nest
}

fn random_side(edit rng: Rng) -> Sketch {
  side = Sketch { shape: :condition(rng.below(condition_count)), weight: 1, pass_mark: none }
  if rng.below(2) == 0 {
    side
  } else {
    Sketch { shape: :negation(side), weight: 1, pass_mark: none }
  }
}

pub fn parts_of(sketch: Sketch) -> List<Sketch> {
  match sketch.shape {
    :condition(_) => []
    :negation(inner) => [inner]
    :all_of(_, parts) | :any_of(_, parts) => parts
  }
}

pub fn with_nothing_mandatory(sketch: Sketch) -> Sketch {
  shape: Shape = match sketch.shape {
    :condition(at) => :condition(at)
    :negation(inner) => :negation(with_nothing_mandatory(inner))
    :all_of(strictness, parts) => :all_of(strictness, parts.map(with_nothing_mandatory))
    :any_of(strictness, parts) => :any_of(strictness, parts.map(with_nothing_mandatory))
  }

  Sketch { shape, weight: sketch.weight, pass_mark: none }
}

pub fn query_of(sketch: Sketch, costs: [Size]) -> Query<Int> {
  query = match sketch.shape {
    :condition(at) => want(at, costs[at])
    :negation(inner) => query_of(inner, costs).negated()
    :all_of(strictness, parts) => all_of(parts.map(part => query_of(part, costs)), strictness)
    :any_of(strictness, parts) => any_of(parts.map(part => query_of(part, costs)), strictness)
  }

  weighted = query.weighted(sketch.weight)
  mark = sketch.pass_mark else return weighted
  if sketch.is_lenient { weighted.mandatory_leniently(mark) } else { weighted.mandatory(mark) }
}

pub const all_free: [Size; condition_count] = [0; condition_count]

pub fn random_costs(edit rng: Rng) -> List<Size> {
  unit = pick(edit rng, [1, 1 << 50])
  List.filled_by(condition_count, _ => rng.below(4) * unit)
}

pub fn look_up(item: List<Score>, at: Int) -> Score { item[at] }

// What a part scores on its own, or what its negation does. This asks the package, since a model of
// blame or of skipping needs the same roundings, and model.tests checks those scores.
pub fn credit_of(sketch: Sketch, is_negated: Bool, item: [Score]) -> Score {
  query = query_of(with_nothing_mandatory(sketch), all_free)
  wanted = if is_negated { query.negated() } else { query }
  matches = search([0], wanted, (_, at) => item[at], minimum: 0) catch _ {
    panic("a sketch has no group that can't be met")
  }

  matches[0].score
}

// Fuzzy logic, which is Boolean logic on 0 and 1.
pub fn logic(sketch: Sketch, item: [Score]) -> Score {
  match sketch.shape {
    :condition(at) => item[at]
    :negation(inner) => 1 - logic(inner, item)
    :all_of(_, parts) => parts.map(part => logic(part, item)).min() else 1
    :any_of(_, parts) => parts.map(part => logic(part, item)).max() else 0
  }
}

pub fn is_excluded(sketch: Sketch, item: [Score]) -> Bool {
  if sketch.pass_mark is some(mark) and logic(sketch, item) < mark { return true }
  match sketch.shape {
    :condition(_) => false
    :negation(inner) => is_excluded(inner, item)
    :all_of(_, parts) | :any_of(_, parts) => parts.any(part => is_excluded(part, item))
  }
}

// Whether a condition appears under an odd number of negations, or else under an even number.
pub fn appears(sketch: Sketch, at: Int, is_negated: Bool) -> Bool {
  match sketch.shape {
    :condition(named) => named == at and not is_negated
    :negation(inner) => appears(inner, at, not is_negated)
    :all_of(_, parts) | :any_of(_, parts) => parts.any(part => appears(part, at, is_negated))
  }
}
