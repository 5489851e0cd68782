// Queries in a form that a model can read, since a Query's fields are hidden.
import nearmiss { Query, Score, Strictness, Weight, all_of, any_of, want }

// So few that a query often names one twice.
pub const condition_count = 5

pub data Sketch { shape: Shape, weight: Weight, pass_mark: Score?, is_lenient: Bool = false }

pub type Shape =
  | condition(Int)
  | negation(Sketch)
  | all_of(Strictness, List<Sketch>)
  | any_of(Strictness, List<Sketch>)

pub fn parts_of(sketch: Sketch) -> List<Sketch> {
  match sketch.shape {
    :condition(_) => []
    :negation(inner) => [inner]
    :all_of(_, parts) | :any_of(_, parts) => parts
  }
}

pub fn with_nothing_mandatory(sketch: Sketch) -> Sketch {
  shape: Shape = match sketch.shape {
    :condition(at) => :condition(at)
    :negation(inner) => :negation(with_nothing_mandatory(inner))
    :all_of(strictness, parts) => :all_of(strictness, parts.map(with_nothing_mandatory))
    :any_of(strictness, parts) => :any_of(strictness, parts.map(with_nothing_mandatory))
  }

  Sketch { shape, weight: sketch.weight, pass_mark: none }
}

pub fn query_of(sketch: Sketch, costs: [Size]) -> Query<Int> {
  query = match sketch.shape {
    :condition(at) => want(at, costs[at])
    :negation(inner) => query_of(inner, costs).negated()
    :all_of(strictness, parts) => all_of(parts.map(part => query_of(part, costs)), strictness)
    :any_of(strictness, parts) => any_of(parts.map(part => query_of(part, costs)), strictness)
  }

  weighted = query.weighted(sketch.weight)
  mark = sketch.pass_mark else return weighted
  if sketch.is_lenient { weighted.mandatory_leniently(mark) } else { weighted.mandatory(mark) }
}

pub const all_free: [Size; condition_count] = [0; condition_count]
