// Slow models of what a query means for an item whose grades are all known.
import nearmiss { Score, search }
import ./helpers { look_up }
import ./sketches { Sketch, all_free, query_of, with_nothing_mandatory }

// What a part scores on its own, or what its negation does. This asks the package, since a model of
// blame or of skipping needs the same roundings, and model.tests checks those scores.
pub fn credit_of(sketch: Sketch, is_negated: Bool, item: [Score]) -> Score {
  query = query_of(with_nothing_mandatory(sketch), all_free)
  wanted = if is_negated { query.negated() } else { query }
  matches = search([copy item], wanted, look_up, minimum: 0) catch _ {
    panic("a sketch has no group that can't be met")
  }

  matches[0].score
}

// Fuzzy logic, which is Boolean logic on 0 and 1.
pub fn logic(sketch: Sketch, item: [Score]) -> Score {
  match sketch.shape {
    :condition(at) => item[at]
    :negation(inner) => 1 - logic(inner, item)
    :all_of(_, parts) => parts.map(part => logic(part, item)).min() else 1
    :any_of(_, parts) => parts.map(part => logic(part, item)).max() else 0
  }
}

pub fn is_excluded(sketch: Sketch, item: [Score]) -> Bool {
  if sketch.pass_mark is some(mark) and logic(sketch, item) < mark { return true }
  match sketch.shape {
    :condition(_) => false
    :negation(inner) => is_excluded(inner, item)
    :all_of(_, parts) | :any_of(_, parts) => parts.any(part => is_excluded(part, item))
  }
}

// Whether a condition appears under an odd number of negations, or else under an even number.
pub fn appears(sketch: Sketch, at: Int, is_negated: Bool) -> Bool {
  match sketch.shape {
    :condition(named) => named == at and not is_negated
    :negation(inner) => appears(inner, at, not is_negated)
    :all_of(_, parts) | :any_of(_, parts) => parts.any(part => appears(part, at, is_negated))
  }
}
