// Compares how a search divides an item's loss with a plain model, on random queries.
import nearmiss { Score, Strictness, search }
import random
import ../support/generators { random_costs, random_items, random_sketch }
import ../support/helpers { look_up }
import ../support/plain_model { credit_of }
import ../support/sketches { Sketch, condition_count, query_of }

// What one mention of a condition cost an item.
data Piece { condition: Int, is_negated: Bool, amount: F64 }

fn model_pieces(sketch: Sketch, is_negated: Bool, loss: F64, item: [Score]) -> List<Piece> {
  match sketch.shape {
    :condition(condition) => [Piece { condition, is_negated, amount: loss }]
    :negation(inner) => model_pieces(inner, not is_negated, loss, item)
    :all_of(strictness, parts) | :any_of(strictness, parts) => {
      if loss == 0.0 { return [] }

      // A negated "or" is an "and" of the negated parts, and the other way around.
      credits = parts.map(part => credit_of(part, is_negated, item))
      blames = if (sketch.shape is :all_of(_, _)) != is_negated {
        blames_in_and(strictness, parts, credits)
      } else {
        blames_in_or(strictness, parts, credits)
      }

      var pieces = List<Piece>()
      for at, part in parts {
        pieces.append(model_pieces(part, is_negated, loss * blames[at] / blames.sum(), item))
      }

      pieces
    }
  }
}

// Each part gets (w(1 - x))^p.
fn blames_in_and(strictness: Strictness, parts: [Sketch], credits: [Score]) -> List<F64> {
  lacks = List.filled_by(parts.size, at => parts[at].weight.units * (1 - credits[at]).units)
  powers(lacks, strictness)
}

// Each part gets w^p (1 - x^p).
fn blames_in_or(strictness: Strictness, parts: [Sketch], credits: [Score]) -> List<F64> {
  weights = powers(parts.map(part => part.weight.units), strictness)
  List.filled_by(parts.size, at => weights[at] * (1.0 - F64(credits[at]).pow(p_of(strictness))))
}

// These are scaled so that the largest is 1. With an infinite p, all that are smaller come to 0.
fn powers(values: [Int], strictness: Strictness) -> List<F64> {
  largest = values.max() else panic("a group that lost something has a part")
  values.map(value => (F64(value) / F64(largest)).pow(p_of(strictness)))
}

fn p_of(strictness: Strictness) -> F64 {
  match strictness {
    :average => 1.0
    :p(exponent) => F64(exponent)
    :strict => F64.infinity()
  }
}

test "each condition's share of a loss is the model's" (seed: u64) {
  var rng = random.new(seed)
  sketch = random_sketch(edit rng, :graded)
  items = random_items(edit rng)
  for found in search(items, query_of(sketch, random_costs(edit rng)), look_up, items.size, 0) {
    pieces = model_pieces(sketch, false, 1.0 - F64(found.score), found.item)
    for condition in 0..condition_count {
      for is_negated in [false, true] {
        expected =
          pieces.filter(piece => piece.condition == condition and piece.is_negated == is_negated)
        listed =
          found.losses.filter(loss => loss.condition == condition and loss.is_negated == is_negated)

        // A piece is rounded to a millionth at each of three levels.
        error = listed.sum(loss => F64(loss.amount)) - expected.sum(piece => piece.amount)
        expect error.abs() <= 3e-6 * F64(expected.count(piece => piece.amount > 0.0))
      }
    }
  }
}
