// A grade is asked for at the start, during the ranking, or for an explanation, and any may fail.
import nearmiss { Order, search, search_with_unknowns }
import random
import ../support/generators {
  random_costs, random_filtered_sketch, random_items, random_partial_items, random_shortlist,
  random_sketch,
}
import ../support/sketches { query_of }

data Offline {}

test "whichever grade fails, the search stops there and fails in the same way" (seed: u64) {
  var rng = random.new(seed)
  query = query_of(random_sketch(edit rng, :graded), random_costs(edit rng))
  items = random_items(edit rng)

  var call_count = 0
  _ = search(items, query, (item, at) => {
    call_count += 1
    item[at]
  }, minimum: 0)

  for failing in 1..=call_count {
    var call = 0
    expect search(items, query, (item, at) => {
      call += 1
      if call == failing { fail Offline {} }
      item[at]
    }, minimum: 0) fails Offline {}

    expect call == failing
  }
}

test "a grade that fails isn't taken for an unknown one, whatever it was asked for" (seed: u64) {
  var rng = random.new(seed)
  query = query_of(random_filtered_sketch(edit rng, :graded), random_costs(edit rng))
  (items, order) = (random_partial_items(edit rng), each(Order.all))

  var call_count = 0
  _ = search_with_unknowns(items, query, (item, at) => {
    call_count += 1
    item[at]
  }, 10, 0, order)

  for failing in 1..=call_count {
    var call = 0
    expect search_with_unknowns(items, query, (item, at) => {
      call += 1
      if call == failing { fail Offline {} }
      item[at]
    }, 10, 0, order) fails Offline {}

    expect call == failing
  }
}

test "a grade that fails stops both searches, even if only the shortlist needed it" (seed: u64) {
  var rng = random.new(seed)
  query = query_of(random_filtered_sketch(edit rng, :graded), random_costs(edit rng))
  items = random_items(edit rng)
  (top, shortlist) = (rng.below(2), random_shortlist(edit rng, items.size))

  var call_count = 0
  _ = search(items, query, (item, at) => {
    call_count += 1
    item[at]
  }, top, shortlist: shortlist)

  for failing in 1..=call_count {
    var call = 0
    expect search(items, query, (item, at) => {
      call += 1
      if call == failing { fail Offline {} }
      item[at]
    }, top, shortlist: shortlist) fails Offline {}

    expect search_with_unknowns(items, query, (item, at) => {
      call += 1
      if call == 2 * failing { fail Offline {} }
      item[at]
    }, top, shortlist: shortlist) fails Offline {}

    expect call == 2 * failing
  }
}
