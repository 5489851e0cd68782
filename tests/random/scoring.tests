// Tries random queries against the spec's rules, and against a slow model that shares no code with
// the package.
import nearmiss { Score, Strictness, search, yes_if }
import random
import ../support/generators {
  Style, pick, random_costs, random_items, random_score, random_sketch,
}
import ../support/helpers { look_up }
import ../support/plain_model { appears, is_excluded, logic }
import ../support/recording { record }
import ../support/sketches { Sketch, all_free, condition_count, query_of, with_nothing_mandatory }

fn model_score(sketch: Sketch, item: [Score]) -> F64 {
  match sketch.shape {
    :condition(at) => F64(item[at])
    :negation(inner) => 1.0 - model_score(inner, item)
    :all_of(strictness, parts) =>
      1.0 - model_norm(strictness, parts, parts.map(part => 1.0 - model_score(part, item)))
    :any_of(strictness, parts) =>
      model_norm(strictness, parts, parts.map(part => model_score(part, item)))
  }
}

fn model_norm(strictness: Strictness, parts: [Sketch], values: [F64]) -> F64 {
  weights = parts.map(part => F64(part.weight))
  heaviest = weights.max() else 0.0
  if heaviest == 0.0 { return 0.0 }

  terms = List.filled_by(parts.size, at => weights[at] * values[at].abs())
  p = match strictness {
    :average => 1.0
    :p(exponent) => F64(exponent)
    :strict => return (terms.max() else 0.0) / heaviest
  }

  (terms.sum(term => (term / heaviest).pow(p)) / weights.sum(w => (w / heaviest).pow(p))).pow(
    1.0 / p
  )
}

test "the items and their scores are the model's" (seed: u64) {
  var rng = random.new(seed)
  sketch = random_sketch(edit rng, each(Style.graded, :extreme))
  items = random_items(edit rng)
  matches = search(items, query_of(sketch, random_costs(edit rng)), look_up, items.size, 0)
  for index, item in items {
    expect matches.count(found => found.index == index)
      == if is_excluded(sketch, item) { 0 } else { 1 }
  }

  // Each of the three levels rounds to six places.
  for found in matches {
    expect (F64(found.score) - model_score(sketch, found.item)).abs() <= 3e-6
  }

  expect matches.map(found => (-found.score.units, found.index)).is_sorted()
}

test "a strict search of yes-or-no conditions is a Boolean one" (seed: u64) {
  var rng = random.new(seed)
  sketch = random_sketch(edit rng, :boolean)
  items = List.filled_by(1 << condition_count, bits => {
    List.filled_by(condition_count, at => yes_if((bits >> at) % 2 == 1))
  })

  matches = search(items, query_of(sketch, random_costs(edit rng)), look_up, items.size)
  expect matches.map(found => copy found.item) == items.filter(item => logic(sketch, item) == 1)
  expect matches.all(found => found.score == 1)
}

// Whether a mandatory part asks for a condition to be false. A negation further out doesn't undo
// that, so the query as a whole may still want the condition.
fn is_ruled_out(sketch: Sketch, at: Int) -> Bool {
  if sketch.pass_mark is not none and appears(sketch, at, true) { return true }
  match sketch.shape {
    :condition(_) => false
    :negation(inner) => is_ruled_out(inner, at)
    :all_of(_, parts) | :any_of(_, parts) => parts.any(part => is_ruled_out(part, at))
  }
}

test "doing better on a condition that isn't negated never lowers a score" (seed: u64) {
  var rng = random.new(seed)
  sketch = random_sketch(edit rng, each(Style.graded, :extreme))
  costs = random_costs(edit rng)
  (query, unfiltered) = (query_of(sketch, costs), query_of(with_nothing_mandatory(sketch), costs))
  for item in random_items(edit rng) {
    for at in 0..condition_count {
      if appears(sketch, at, true) { continue }
      var better = copy item
      better[at] = max(item[at], random_score(edit rng))

      // The earlier of two that tie comes first, so the better one only loses with a lower score.
      pair = [better, item]
      expect search(pair, unfiltered, look_up, minimum: 0).map(found => found.index) == [0, 1]

      // Wherever the worse one is found, the better one is too, and ahead of it.
      if not is_ruled_out(sketch, at) {
        minimum = pick<Score>(edit rng, [0, 0.000001, 0.5, 1])
        indexes = search(pair, query, look_up, minimum: minimum).map(found => found.index)
        expect indexes == [0, 1][..indexes.size]
      }
    }
  }
}

test "skipping evaluations never changes the top results" (seed: u64) {
  var rng = random.new(seed)
  sketch = random_sketch(edit rng, each(Style.graded, :extreme))
  items = random_items(edit rng)
  (top, minimum) = (rng.below(6), pick<Score>(edit rng, [0, 0.000001, 0.5, 1]))
  everything = record(items, query_of(sketch, all_free), look_up, items.size, 0).entries
  expected = everything.filter(entry => entry.score >= minimum)
  query = query_of(sketch, random_costs(edit rng))
  expect record(items, query, look_up, top, minimum).entries == expected.first_items(top)
}

test "all that's lost is traced to conditions that fell short" (seed: u64) {
  var rng = random.new(seed)
  sketch = random_sketch(edit rng, each(Style.graded, :extreme))
  items = random_items(edit rng)
  for found in search(items, query_of(sketch, random_costs(edit rng)), look_up, items.size, 0) {
    expect found.losses.sum(loss => loss.amount.units) + found.score.units == 1_000_000
    expect found.losses.map(loss => -loss.amount.units).is_sorted()
    for loss in found.losses {
      expect loss.amount > 0 and appears(sketch, loss.condition, loss.is_negated)
      expect loss.grade == found.item[loss.condition]
      expect loss.grade != yes_if(not loss.is_negated)
    }
  }
}
