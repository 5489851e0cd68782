// A grade is asked for at the start, during the ranking, for the shortlist or for an explanation,
// and any may fail. One that fails mustn't be taken for an unknown one.
import nearmiss { Order, Query, Score, search, search_with_unknowns }
import random
import ../support/generators {
  random_costs, random_filtered_sketch, random_items, random_partial_items, random_shortlist,
  random_sketch,
}
import ../support/sketches { query_of }

data Offline {}

// With no order it's a plain search, and every grade is known.
data Search {
  items: List<List<Score?>>,
  query: Query<Int>,
  top: Size,
  minimum: Score,
  order: Order?,
  shortlist: List<Int>,
}

fn Search.run(self, grade: fn(List<Score?>, Int) -> Score? fails Offline) {
  if @order is some(order) {
    _ = search_with_unknowns(@items, @query, grade, @top, @minimum, order, @shortlist)
  } else {
    _ = search(@items, @query, (item, at) => {
      grade(item, at) else panic("every grade is known")
    }, @top, @minimum, @shortlist)
  }
}

test "whichever grade fails, the search stops there and fails in the same way" (seed: u64) {
  var rng = random.new(seed)
  sketch = if each(false, true) {
    random_filtered_sketch(edit rng, :graded)
  } else {
    random_sketch(edit rng, :graded)
  }

  (order, has_unknowns): (Order?, Bool) =
    each((none, false), (:cautious, false), (:cautious, true), (:hopeful, true))
  items = if has_unknowns {
    random_partial_items(edit rng)
  } else {
    random_items(edit rng).map(item => item.map(grade => some(grade)))
  }

  // A short top leaves some grades that only the shortlist needs.
  (top, minimum, shortlist): (Size, Score, List<Int>) =
    each((10, 0, []), (rng.below(2), 0.000001, random_shortlist(edit rng, items.size)))
  query = query_of(sketch, random_costs(edit rng))
  tried = Search { items, query, top, minimum, order, shortlist }

  var call_count = 0
  tried.run((item, at) => {
    call_count += 1
    item[at]
  })

  for failing in 1..=call_count {
    var call = 0
    expect tried.run((item, at) => {
      call += 1
      if call == failing { fail Offline {} }
      item[at]
    }) fails Offline {}

    expect call == failing
  }
}
