// Tries random queries on items with unknown grades, against a model and against the rules that
// must always hold.
import nearmiss { Order, Score, search, search_with_unknowns, yes_if }
import random
import ../support/generators {
  Style, pick, random_costs, random_filtered_sketch, random_items, random_partial_items,
  random_score,
}
import ../support/helpers { look_up }
import ../support/plain_model { is_excluded }
import ../support/recording { record, record_with_unknowns }
import ../support/sketches { all_free, query_of, with_nothing_mandatory }
import ../support/unknowns_model { model_search }

test "whatever is skipped, all that's returned is the model's" (seed: u64) {
  var rng = random.new(seed)
  sketch = random_filtered_sketch(edit rng, each(Style.graded, :extreme))
  (items, order) = (random_partial_items(edit rng), each(Order.all))
  minimum = pick<Score>(edit rng, [0, 0, 0.000001, 0.5, 1])
  expected = model_search(sketch, items, minimum, order)

  for costs in [copy all_free[..], random_costs(edit rng), random_costs(edit rng)] {
    for top in [rng.below(4), items.size] {
      query = query_of(sketch, costs)
      expect record_with_unknowns(items, query, look_up, top, minimum, order).entries
        == expected.first_items(top)
    }
  }
}

test "whatever the unknown grades are, a match scores in its range, and passes unless marked" (
  seed: u64,
) {
  var rng = random.new(seed)
  sketch = random_filtered_sketch(edit rng, each(Style.graded, :extreme))
  (query, items) = (query_of(sketch, random_costs(edit rng)), random_partial_items(edit rng))
  unfiltered = query_of(with_nothing_mandatory(sketch), all_free)
  for found in search_with_unknowns(items, query, look_up, items.size, 0, each(Order.all)) {
    for _ in 0..4 {
      truth = found.item.map(grade => grade else random_score(edit rng))
      expect found.low <= search([truth], unfiltered, look_up, minimum: 0)[0].score <= found.high
      expect found.is_unconfirmed or not is_excluded(sketch, truth)
    }
  }
}

test "learning a grade never widens a range, and learning all that's listed closes it" (seed: u64) {
  var rng = random.new(seed)
  sketch = random_filtered_sketch(edit rng, each(Style.graded, :extreme))
  (query, items) = (query_of(sketch, random_costs(edit rng)), random_partial_items(edit rng))
  unfiltered = query_of(with_nothing_mandatory(sketch), all_free)
  for found in search_with_unknowns(items, query, look_up, items.size, 0) {
    var item = copy found.item, low = found.low, high = found.high
    for at in found.to_find_out {
      item[at] = random_score(edit rng)
      learned = record_with_unknowns([item], unfiltered, look_up, minimum: 0).entries[0]
      expect low <= learned.low <= learned.high <= high
      low = learned.low
      high = learned.high
    }

    expect low == high
    expect search_with_unknowns([item], query, look_up, minimum: 0)
      .all(again => not again.is_unconfirmed)
  }
}

test "no loss goes to a condition that was met, or to an unknown in a hopeful search" (seed: u64) {
  var rng = random.new(seed)
  query =
    query_of(random_filtered_sketch(edit rng, each(Style.graded, :extreme)), random_costs(edit rng))
  (items, order) = (random_partial_items(edit rng), each(Order.all))
  for found in search_with_unknowns(items, query, look_up, items.size, 0, order) {
    expect found.losses.sum(loss => loss.amount.units) + found.score.units == 1_000_000
    for loss in found.losses {
      expect loss.grade != yes_if(not loss.is_negated)
      expect order == :cautious or loss.grade is not none
    }
  }
}

test "with nothing unknown, both orders ask and answer just as the plain search does" (seed: u64) {
  var rng = random.new(seed)
  query =
    query_of(random_filtered_sketch(edit rng, each(Style.graded, :extreme)), random_costs(edit rng))
  items = random_items(edit rng)
  (top, minimum) = (rng.below(12), pick<Score>(edit rng, [0, 0.000001, 0.5, 1]))
  expect record_with_unknowns(items, query, look_up<Score>, top, minimum, each(Order.all))
    == record(items, query, look_up, top, minimum)
}
