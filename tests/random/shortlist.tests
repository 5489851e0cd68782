// Tries random shortlists against a search that asks for everything, and one with no shortlist.
import nearmiss { Order, Score }
import random { Rng }
import ../support/generators {
  Style, pick, random_costs, random_filtered_sketch, random_items, random_partial_items,
  random_shortlist,
}
import ../support/helpers { look_up }
import ../support/plain_model { is_excluded }
import ../support/recording { record, record_with_unknowns }
import ../support/sketches { query_of }
import ../support/unknowns_model { model_with_shortlist }

fn random_limits(edit rng: Rng) -> (Size, Score) {
  (rng.below(5), pick<Score>(edit rng, [0, 0.000001, 0.5, 1]))
}

// Each shortlisted item is asked just what a search for everything asks it, and any other just what
// it's asked without the shortlist. A call is the positions of an item and a condition.
fn expect_same_calls(
  item_count: Size,
  shortlist: [Int],
  calls: [(Int, Int)],
  without: [(Int, Int)],
  for_everything: [(Int, Int)],
) {
  for index in 0..item_count {
    expected = if shortlist.has(index) { for_everything } else { without }
    expect calls.filter(call => call.0 == index) == expected.filter(call => call.0 == index)
  }
}

test "the usual matches are followed by the rest of the shortlist, at no cost to others" (
  seed: u64,
) {
  var rng = random.new(seed)
  sketch = random_filtered_sketch(edit rng, each(Style.graded, :extreme))
  (query, items) = (query_of(sketch, random_costs(edit rng)), random_items(edit rng))
  (top, minimum) = random_limits(edit rng)
  shortlist = random_shortlist(edit rng, items.size)

  listed = record(items, query, look_up, top, minimum, shortlist)
  usual = record(items, query, look_up, top, minimum)
  everything = record(items, query, look_up, items.size, 0)
  others =
    everything.entries.filter(entry => shortlist.has(entry.index) and not usual.entries.has(entry))

  expect listed.entries == usual.entries + others
  expect listed.entries.all(entry => not is_excluded(sketch, items[entry.index]))
  expect record(items, query, look_up, top, minimum, shortlist.reversed()) == listed
  expect_same_calls(items.size, shortlist, listed.asked, usual.asked, everything.asked)
}

test "with unknown grades too, and all that's returned is the model's" (seed: u64) {
  var rng = random.new(seed)
  sketch = random_filtered_sketch(edit rng, each(Style.graded, :extreme))
  (query, items) = (query_of(sketch, random_costs(edit rng)), random_partial_items(edit rng))
  (top, minimum) = random_limits(edit rng)
  (shortlist, order) = (random_shortlist(edit rng, items.size), each(Order.all))

  listed = record_with_unknowns(items, query, look_up, top, minimum, order, shortlist)
  usual = record_with_unknowns(items, query, look_up, top, minimum, order)
  everything = record_with_unknowns(items, query, look_up, items.size, 0, order)

  expect listed.entries == model_with_shortlist(sketch, items, top, minimum, order, shortlist)
  expect listed.entries.first_items(usual.entries.size) == usual.entries
  expect_same_calls(items.size, shortlist, listed.asked, usual.asked, everything.asked)
}
