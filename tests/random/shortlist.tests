// Tries random shortlists against a search that asks for everything, and one with no shortlist.
import nearmiss { Order, Score, search, search_with_unknowns }
import random { Rng }
import ../support/generators {
  Style, pick, random_costs, random_filtered_sketch, random_items, random_partial_items,
  random_shortlist,
}
import ../support/plain_model { is_excluded }
import ../support/sketches { query_of }
import ../support/unknowns_model { entries_of, model_with_shortlist }

fn random_limits(edit rng: Rng) -> (Size, Score) {
  (rng.below(5), pick<Score>(edit rng, [0, 0.000001, 0.5, 1]))
}

// Each shortlisted item is asked just what a search for everything asks it, and any other just what
// it's asked without the shortlist. A call is the positions of an item and a condition.
fn expect_same_calls(
  item_count: Size,
  shortlist: [Int],
  calls: [(Int, Int)],
  without: [(Int, Int)],
  for_everything: [(Int, Int)],
) {
  expect Set.of(calls).size == calls.size
  for index in 0..item_count {
    expected = if shortlist.has(index) { for_everything } else { without }
    expect calls.filter(call => call.0 == index) == expected.filter(call => call.0 == index)
  }
}

test "the usual matches are followed by the rest of the shortlist, at no cost to others" (
  seed: u64,
) {
  var rng = random.new(seed)
  sketch = random_filtered_sketch(edit rng, each(Style.graded, :extreme))
  (query, items) = (query_of(sketch, random_costs(edit rng)), random_items(edit rng))
  (top, minimum) = random_limits(edit rng)
  shortlist = random_shortlist(edit rng, items.size)
  indexes = List.filled_by(items.size, index => index)

  searches: List<(Size, Score, List<Int>)> = [
    (top, minimum, shortlist),
    (top, minimum, shortlist.reversed()),
    (top, minimum, []),
    (items.size, 0, []),
  ]

  [(matches, calls), reversed, (usual, usual_calls), (everything, all_calls)] = searches.map(
    ((count, least, kept)) => {
      var asked = List<(Int, Int)>()
      results = search(indexes, query, (index, at) => {
        asked.push((index, at))
        items[index][at]
      }, count, least, kept)

      expect results.all(found => found.item == found.index)
      (results.map(found => (found.index, found.score, copy found.losses)), asked)
    }
  ) else panic("there are four searches")

  expect matches
    == usual + everything.filter(found => shortlist.has(found.0) and not usual.has(found))
  expect matches.all(found => not is_excluded(sketch, items[found.0]))
  expect reversed == (matches, calls)
  expect_same_calls(items.size, shortlist, calls, usual_calls, all_calls)
}

test "with unknown grades too, and all that's returned is the model's" (seed: u64) {
  var rng = random.new(seed)
  sketch = random_filtered_sketch(edit rng, each(Style.graded, :extreme))
  (query, items) = (query_of(sketch, random_costs(edit rng)), random_partial_items(edit rng))
  (top, minimum) = random_limits(edit rng)
  (shortlist, order) = (random_shortlist(edit rng, items.size), each(Order.all))
  indexes = List.filled_by(items.size, index => index)

  searches: List<(Size, Score, List<Int>)> = [
    (top, minimum, shortlist),
    (top, minimum, []),
    (items.size, 0, []),
  ]
  [(entries, calls), (usual, usual_calls), (_, all_calls)] = searches.map(
    ((count, least, kept)) => {
      var asked = List<(Int, Int)>()
      results = search_with_unknowns(indexes, query, (index, at) => {
        asked.push((index, at))
        items[index][at]
      }, count, least, order, kept)

      (entries_of(results), asked)
    }
  ) else panic("there are three searches")

  expect entries == model_with_shortlist(sketch, items, top, minimum, order, shortlist)
  expect entries.first_items(usual.size) == usual
  expect_same_calls(items.size, shortlist, calls, usual_calls, all_calls)
}
