// Counts the bytes that a shortlist costs as the list gets longer. On a long list, those decide the
// time that it takes too, and unlike a time they're the same in every run.
import nearmiss { Order, Score, search, search_with_unknowns }
import random
import sim
import ../support/generators {
  random_costs, random_filtered_sketch, random_items, random_score, random_shortlist,
}
import ../support/helpers { look_up }
import ../support/sketches { condition_count, query_of }

const flag_bytes = 1
const empty_row_bytes = 24

// Returns how many bytes a random search asks for because it has a shortlist. Its list ends with
// some copies of one item. With no order, it's a plain search.
fn shortlist_bytes(seed: u64, top: Size, order: Order?, copies: Size) -> Int {
  var rng = random.new(seed)
  query = query_of(random_filtered_sketch(edit rng, :graded), random_costs(edit rng))
  var items = random_items(edit rng)
  shortlist = random_shortlist(edit rng, items.size)
  items.grow_by(copies, List<Score>.filled_by(condition_count, _ => random_score(edit rng)))

  bytes = [shortlist, []].map(listed => sim.bytes_allocated(() => {
    if order is some(chosen) {
      _ = search_with_unknowns(items, query, look_up, top, order: chosen, shortlist: listed)
    } else {
      _ = search(items, query, look_up, top, shortlist: listed)
    }
  }))

  bytes[0] - bytes[1]
}

test "a shortlist costs each other item a flag, and an empty row if it has none" (seed: u64) {
  top: Size = each(0, 1, 3)
  order: Order? = each(none, Order.cautious, Order.hopeful)
  allowed = if top == 0 { flag_bytes + empty_row_bytes } else { flag_bytes }

  // Copies tie, so the extra ones can't win, and they're beyond the shortlist.
  (few, extra) = (8, 64)
  expect shortlist_bytes(seed, top, order, few + extra) - shortlist_bytes(seed, top, order, few)
    <= extra * allowed
}
