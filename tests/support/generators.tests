// Makes random queries and items.
import nearmiss { Exponent, Score, Strictness, Weight }
import random { Rng }
import ./plain_model { logic }
import ./sketches { Shape, Sketch, condition_count }

// A Boolean query is strict, with equal weights and nothing mandatory. A graded one has a few round
// weights and exponents, and an extreme one has any that their types allow.
pub type Style = boolean | graded | extreme

pub fn pick<T: Copy + Owned>(edit rng: Rng, choices: [T]) -> T { choices[rng.below(choices.size)] }

// Most are round, so that ties are common.
pub fn random_score(edit rng: Rng) -> Score {
  pick<Score>(edit rng, [0, 0, 0.5, 1, 1, 0.000001, 0.999999, Score.units(rng.below(1_000_001))])
}

pub fn random_items(edit rng: Rng) -> List<List<Score>> {
  List.filled_by(rng.below(12), _ => List.filled_by(condition_count, _ => random_score(edit rng)))
}

pub fn random_partial_items(edit rng: Rng) -> List<List<Score?>> {
  random_items(edit rng)
    .map(item => item.map(grade => if rng.below(3) == 0 { none } else { some(grade) }))
}

pub fn random_costs(edit rng: Rng) -> List<Size> {
  unit = pick(edit rng, [1, 1 << 50])
  List.filled_by(condition_count, _ => rng.below(4) * unit)
}

// It's in no order, and may repeat a position or have one from beyond either end of the list.
pub fn random_shortlist(edit rng: Rng, item_count: Size) -> List<Int> {
  List.filled_by(rng.below(item_count + 4), _ => rng.below(item_count + 2) - 1)
}

pub fn random_sketch(
  edit rng: Rng,
  style: Style,
  depth: Int = 3,
  is_negated: Bool = false,
) -> Sketch {
  shape = random_shape(edit rng, style, depth, is_negated)
  if style == :boolean { return Sketch { shape, weight: 2.5, pass_mark: none } }

  Sketch {
    shape,
    weight: random_weight(edit rng, style),
    pass_mark: if rng.below(12) == 0 { random_score(edit rng) } else { none },
    is_lenient: rng.below(2) == 0,
  }
}

fn random_weight(edit rng: Rng, style: Style) -> Weight {
  if style != :extreme {
    return pick<Weight>(edit rng, [0, 0.001, 0.3, 1, 1, 1, 2, 7])
  }

  small = rng.below(4)
  any_size = rng.below(2 << rng.below(62))
  Weight.units(pick(edit rng, [small, any_size, Int.max_value() - small]))
}

fn random_shape(edit rng: Rng, style: Style, depth: Int, is_negated: Bool) -> Shape {
  kind = if depth == 0 { 0 } else { rng.below(6) }
  if kind == 0 { return :condition(rng.below(condition_count)) }
  if kind == 1 {
    return :negation(random_sketch(edit rng, style, depth - 1, not is_negated))
  }

  strictness: Strictness = match style {
    :boolean => :strict
    :graded => pick<Strictness>(edit rng, [:average, :p(1.37), :p(2), :p(50), :strict, :strict])
    :extreme => if rng.below(4) == 0 { :strict } else { :p(Exponent.units(100 + rng.below(4901))) }
  }

  var parts =
    List.filled_by(rng.below(4), _ => random_sketch(edit rng, style, depth - 1, is_negated))

  // A search refuses a group that nothing could meet.
  is_all = kind % 2 == 0
  if is_all == is_negated and parts.all(part => part.weight == 0) {
    parts.push(Sketch { shape: :condition(0), weight: 1, pass_mark: none })
  }

  if is_all { :all_of(strictness, parts) } else { :any_of(strictness, parts) }
}

// Half of these have a lenient filter too, since few random parts are both lenient and large.
pub fn random_filtered_sketch(edit rng: Rng, style: Style) -> Sketch {
  sketch = random_sketch(edit rng, style)
  if rng.below(2) == 0 { return sketch }

  shape = random_sketch(edit rng, style, depth: 2).shape
  filter = Sketch { shape, weight: 0, pass_mark: random_score(edit rng), is_lenient: true }
  Sketch { shape: :all_of(:average, [sketch, filter]), weight: 1, pass_mark: none }
}

// A tower of mandatory parts, with small parts on either side of each level. Marks are set so that
// one item passes them all, since few would pass so many by chance.
pub fn random_nest(edit rng: Rng, passing: [Score]) -> Sketch {
  var nest = random_side(edit rng)
  for _ in 0..30 {
    var parts = List.filled_by(rng.below(3), _ => random_side(edit rng))
    parts.insert(rng.below(parts.size + 1), nest)
    shape: Shape = match rng.below(5) {
      0 => :negation(nest)
      1 | 2 => :all_of(:strict, parts)
      else => :any_of(:strict, parts)
    }

    nest = Sketch { shape, weight: 1, pass_mark: none, is_lenient: rng.below(8) > 0 }
    most = logic(nest, passing).units
    if rng.below(5) > 0 {
      nest.pass_mark = Score.units(pick(edit rng, [most, rng.below(most + 1)]))
    }
  }

  nest
}

fn random_side(edit rng: Rng) -> Sketch {
  side = Sketch { shape: :condition(rng.below(condition_count)), weight: 1, pass_mark: none }
  if rng.below(2) == 0 {
    side
  } else {
    Sketch { shape: :negation(side), weight: 1, pass_mark: none }
  }
}
