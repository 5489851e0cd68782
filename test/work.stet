// Scoring and explaining an item should take a few passes over the query, and a few more for each
// costly grade. This times deep and wide queries against one pass on the same machine.
import nearmiss { Query, Score, Strictness, all_of, any_of, search, search_with_unknowns, want }

const size = 2000

// The most that was measured is about 20. Work that grew faster than the query would take hundreds.
const most_passes = 100.0

// Whether every hundredth condition is costly, and if so, which of those are cheapest.
type Costs = free | inner_first | outer_first

// A query that's built one level at a time, around condition 0. Each level adds some conditions.
data Shape { is_and: Bool, strictness: Strictness, per_level: Size, costs: Costs }

fn query_of(shape: Shape) -> Query<Int> {
  var query = want(0)
  for first in 1..=size by shape.per_level {
    var parts = List.filled_by(shape.per_level, at => want(first + at, cost_of(first + at, shape)))
    parts.push(query)
    query = if shape.is_and {
      all_of(parts, shape.strictness)
    } else {
      any_of(parts, shape.strictness)
    }
  }

  query
}

fn cost_of(condition: Int, shape: Shape) -> Size {
  if condition % 100 != 0 { return 0 }
  match shape.costs {
    :free => 0
    :inner_first => condition
    :outer_first => size + 1 - condition
  }
}

// An item is its grade for condition 0, and its grade for all of the others.
fn grade(item: (Score, Score), condition: Int) -> Score {
  if condition == 0 { item.0 } else { item.1 }
}

// No item that lost anything reaches this minimum, so each is just scored, once.
fn seconds_per_pass(shape: Shape, item: (Score, Score)) -> F64 {
  query = query_of(Shape { ..shape, costs: :free })
  items = List.filled(50, item)
  started = Clock.monotonic()
  _ = search(items, query, grade, top: 1, minimum: 1)
  (Clock.monotonic() - started).float_seconds() / F64(items.size)
}

// An item's free conditions count as one grade between them.
fn passes_per_grade(shape: Shape, item: (Score, Score), has_unknowns: Bool) -> F64 {
  query = query_of(shape)
  items = List.filled(2, item)
  var grades = items.size
  started = Clock.monotonic()
  if has_unknowns {
    _ = search_with_unknowns(items, query, (graded, condition) => {
      if cost_of(condition, shape) > 0 { grades += 1 }
      if condition % 3 == 1 { none } else { grade(graded, condition) }
    }, minimum: 0)
  } else {
    _ = search(items, query, (graded, condition) => {
      if cost_of(condition, shape) > 0 { grades += 1 }
      grade(graded, condition)
    }, minimum: 0)
  }

  seconds = (Clock.monotonic() - started).float_seconds()
  seconds / F64(grades) / seconds_per_pass(shape, item)
}

// A busy machine can slow any one run, so the fastest of five counts.
fn check(shape: Shape, item: (Score, Score), has_unknowns: Bool) {
  var passes = F64.infinity()
  for _ in 0..5 {
    passes = min(passes, passes_per_grade(shape, item, has_unknowns))
    if passes <= most_passes { return }
  }

  panic(
    "{passes.to_fixed(0)} passes for each grade of {item} under {shape}, with unknowns: {has_unknowns}"
  )
}

fn main() {
  items: List<(Score, Score)> = [(0, 0), (0, 1), (1, 0), (0.5, 0.5)]
  for is_and in [true, false] {
    for strictness in [Strictness.average, :p(2), :strict] {
      for per_level in [1, 40, size] {
        for costs in Costs.all {
          shape = Shape { is_and, strictness, per_level, costs }
          for item in items {
            check(shape, item, has_unknowns: false)
            check(shape, item, has_unknowns: true)
          }
        }
      }
    }
  }
}
