// Tries random queries against the spec's rules, and against a slow model that shares no code with
// the package.
import nearmiss { Query, Score, Strictness, Weight, all_of, any_of, search, want, yes_if }
import random { Rng }

// So few that a query often names one twice.
const condition_count = 5

// A query in a form that the model can read.
data Sketch { shape: Shape, weight: Weight, pass_mark: Score? }

type Shape =
  | condition(Int)
  | negation(Sketch)
  | all_of(Strictness, List<Sketch>)
  | any_of(Strictness, List<Sketch>)

// A Boolean query is strict, with equal weights and nothing mandatory.
type Style = boolean | graded

fn pick<T: Copy + Owned>(edit rng: Rng, choices: [T]) -> T { choices[rng.below(choices.size)] }

// Most are round, so that ties are common.
fn random_score(edit rng: Rng) -> Score {
  pick<Score>(edit rng, [0, 0, 0.5, 1, 1, 0.000001, 0.999999, Score.units(rng.below(1_000_001))])
}

fn random_items(edit rng: Rng) -> List<List<Score>> {
  List.filled_by(rng.below(12), _ => List.filled_by(condition_count, _ => random_score(edit rng)))
}

fn random_sketch(edit rng: Rng, style: Style, depth: Int = 3, is_negated: Bool = false) -> Sketch {
  shape = random_shape(edit rng, style, depth, is_negated)
  if style == :boolean { return Sketch { shape, weight: 2.5, pass_mark: none } }

  Sketch {
    shape,
    weight: pick<Weight>(edit rng, [0, 0.001, 0.3, 1, 1, 1, 2, 7]),
    pass_mark: if rng.below(12) == 0 { random_score(edit rng) } else { none },
  }
}

fn random_shape(edit rng: Rng, style: Style, depth: Int, is_negated: Bool) -> Shape {
  kind = if depth == 0 { 0 } else { rng.below(6) }
  if kind == 0 { return :condition(rng.below(condition_count)) }
  if kind == 1 {
    return :negation(random_sketch(edit rng, style, depth - 1, not is_negated))
  }

  strictness: Strictness = match style {
    :boolean => :strict
    :graded => pick<Strictness>(edit rng, [:average, :p(1.37), :p(2), :p(50), :strict, :strict])
  }

  var parts =
    List.filled_by(rng.below(4), _ => random_sketch(edit rng, style, depth - 1, is_negated))

  // A search refuses a group that nothing could meet.
  is_all = kind % 2 == 0
  if is_all == is_negated and parts.all(part => part.weight == 0) {
    parts.push(Sketch { shape: :condition(0), weight: 1, pass_mark: none })
  }

  if is_all { :all_of(strictness, parts) } else { :any_of(strictness, parts) }
}

fn query_of(sketch: Sketch, costs: [Size]) -> Query<Int> {
  query = match sketch.shape {
    :condition(at) => want(at, costs[at])
    :negation(inner) => query_of(inner, costs).negated()
    :all_of(strictness, parts) => all_of(parts.map(part => query_of(part, costs)), strictness)
    :any_of(strictness, parts) => any_of(parts.map(part => query_of(part, costs)), strictness)
  }

  weighted = query.weighted(sketch.weight)
  if sketch.pass_mark is some(mark) { weighted.mandatory(mark) } else { weighted }
}

const all_free: [Size; condition_count] = [0; condition_count]

fn random_costs(edit rng: Rng) -> List<Size> { List.filled_by(condition_count, _ => rng.below(4)) }

fn look_up(item: List<Score>, at: Int) -> Score { item[at] }

fn model_score(sketch: Sketch, item: [Score]) -> F64 {
  match sketch.shape {
    :condition(at) => F64(item[at])
    :negation(inner) => 1.0 - model_score(inner, item)
    :all_of(strictness, parts) =>
      1.0 - model_norm(strictness, parts, parts.map(part => 1.0 - model_score(part, item)))
    :any_of(strictness, parts) =>
      model_norm(strictness, parts, parts.map(part => model_score(part, item)))
  }
}

fn model_norm(strictness: Strictness, parts: [Sketch], values: [F64]) -> F64 {
  weights = parts.map(part => F64(part.weight))
  heaviest = weights.max() else 0.0
  if heaviest == 0.0 { return 0.0 }

  terms = List.filled_by(parts.size, at => weights[at] * values[at].abs())
  p = match strictness {
    :average => 1.0
    :p(exponent) => F64(exponent)
    :strict => return (terms.max() else 0.0) / heaviest
  }

  (terms.sum(term => (term / heaviest).pow(p)) / weights.sum(w => (w / heaviest).pow(p))).pow(
    1.0 / p
  )
}

// Fuzzy logic, which is Boolean logic on 0 and 1.
fn logic(sketch: Sketch, item: [Score]) -> Score {
  match sketch.shape {
    :condition(at) => item[at]
    :negation(inner) => 1 - logic(inner, item)
    :all_of(_, parts) => parts.map(part => logic(part, item)).min() else 1
    :any_of(_, parts) => parts.map(part => logic(part, item)).max() else 0
  }
}

fn is_excluded(sketch: Sketch, item: [Score]) -> Bool {
  if sketch.pass_mark is some(mark) and logic(sketch, item) < mark { return true }
  match sketch.shape {
    :condition(_) => false
    :negation(inner) => is_excluded(inner, item)
    :all_of(_, parts) | :any_of(_, parts) => parts.any(part => is_excluded(part, item))
  }
}

// Whether a condition appears under an odd number of negations, or else under an even number.
fn appears(sketch: Sketch, at: Int, is_negated: Bool) -> Bool {
  match sketch.shape {
    :condition(named) => named == at and not is_negated
    :negation(inner) => appears(inner, at, not is_negated)
    :all_of(_, parts) | :any_of(_, parts) => parts.any(part => appears(part, at, is_negated))
  }
}

test "the items and their scores are the model's" (seed: u64) {
  var rng = random.new(seed)
  sketch = random_sketch(edit rng, :graded)
  items = random_items(edit rng)
  matches = search(items, query_of(sketch, random_costs(edit rng)), look_up, items.size, 0)
  for index, item in items {
    expect matches.count(found => found.index == index)
      == if is_excluded(sketch, item) { 0 } else { 1 }
  }

  // Each of the three levels rounds to six places.
  for found in matches {
    expect (F64(found.score) - model_score(sketch, found.item)).abs() <= 3e-6
  }

  expect matches.map(found => (-found.score.units, found.index)).is_sorted()
}

test "a strict search of yes-or-no conditions is a Boolean one" (seed: u64) {
  var rng = random.new(seed)
  sketch = random_sketch(edit rng, :boolean)
  items = List.filled_by(1 << condition_count, bits => {
    List.filled_by(condition_count, at => yes_if((bits >> at) % 2 == 1))
  })

  matches = search(items, query_of(sketch, random_costs(edit rng)), look_up, items.size)
  expect matches.map(found => copy found.item) == items.filter(item => logic(sketch, item) == 1)
  expect matches.all(found => found.score == 1)
}

test "doing better on a condition that isn't negated never lowers a score" (seed: u64) {
  var rng = random.new(seed)
  sketch = random_sketch(edit rng, :graded)
  at = rng.below(condition_count)
  if appears(sketch, at, true) { return }

  for item in random_items(edit rng) {
    var better = copy item
    better[at] = max(item[at], random_score(edit rng))
    pair = [better, item]
    matches = search(pair, query_of(sketch, all_free), look_up, minimum: 0)
    if matches.size == 2 { expect matches[0].index == 0 }
  }
}

test "skipping evaluations never changes the top results" (seed: u64) {
  var rng = random.new(seed)
  sketch = random_sketch(edit rng, :graded)
  items = random_items(edit rng)
  (top, minimum) = (rng.below(6), pick<Score>(edit rng, [0, 0.000001, 0.5, 1]))
  everything = search(items, query_of(sketch, all_free), look_up, items.size, 0)
  expected = everything.filter(found => found.score >= minimum)

  var asked = Set<(Int, Int)>()
  indexes = List.filled_by(items.size, index => index)
  matches = search(indexes, query_of(sketch, random_costs(edit rng)), (index, at) => {
    expect not asked.has((index, at))
    asked.add((index, at))
    items[index][at]
  }, top, minimum)

  expect matches.map(found => (found.index, found.score, found.losses))
    == expected.first_items(top).map(found => (found.index, found.score, found.losses))
}

test "all that's lost is traced to conditions that fell short" (seed: u64) {
  var rng = random.new(seed)
  sketch = random_sketch(edit rng, :graded)
  items = random_items(edit rng)
  for found in search(items, query_of(sketch, random_costs(edit rng)), look_up, items.size, 0) {
    expect found.losses.sum(loss => loss.amount.units) + found.score.units == 1_000_000
    expect found.losses.map(loss => -loss.amount.units).is_sorted()
    for loss in found.losses {
      expect loss.amount > 0 and appears(sketch, loss.condition, loss.is_negated)
      expect loss.grade == found.item[loss.condition]
      expect loss.grade != yes_if(not loss.is_negated)
    }
  }
}
