import nearmiss { Query, Score, Strictness, all_of, any_of, search, want }
import ../support/helpers { look_up }

fn is_found(query: Query<Int>, item: List<Score>) -> Bool {
  not search([item], query, look_up, minimum: 0).is_empty()
}

test "nothing makes up for a mandatory condition" (strictness: Strictness) {
  parts = [want(0).mandatory().weighted(each(0, 1)), want(1).weighted(1000)]
  query = each(all_of(parts, strictness), any_of(parts, strictness))
  expect is_found(query, [1, 0])
  expect not is_found(query, [0.999999, 1])
}

test "a pass mark lets near misses in" {
  expect is_found(want(0).mandatory(0.7), [0.7])
  expect not is_found(want(0).mandatory(0.7), [0.699999])
  expect not is_found(want(0).mandatory(0.7).mandatory(0.2), [0.5])
}

test "a pass mark of 0 excludes nothing, even on an empty \"or\"" {
  expect is_found(want(0).mandatory(0), [0])
  expect is_found(any_of<Int>([]).mandatory(0).negated(), [])
}

test "a mandatory negation rules something out" {
  expect is_found(want(0).negated().mandatory(), [0])
  expect not is_found(want(0).negated().mandatory(), [0.000001])
  expect is_found(want(0).negated().mandatory(0.7), [0.3])
  expect not is_found(want(0).negated().mandatory(0.7), [0.300001])
}

test "a mandatory condition counts as it's written inside a negation" {
  expect is_found(want(0).mandatory().negated(), [1])
  expect not is_found(want(0).mandatory().negated(), [0])
}

test "a mandatory group goes by plain logic at any strictness" (strictness: Strictness) {
  parts = [want(0).weighted(9), want(1)]
  expect is_found(any_of(parts, strictness).mandatory(), [0, 1])
  expect not is_found(any_of(parts, strictness).mandatory(), [0.9, 0.9])
  expect is_found(all_of(parts, strictness).mandatory(0.5), [0.5, 0.5])
  expect not is_found(all_of(parts, strictness).mandatory(0.5), [1, 0.4])
}

test "with nothing unknown, a lenient part is like any other" {
  expect is_found(want(0).mandatory_leniently(0.7), [0.7])
  expect not is_found(want(0).mandatory_leniently(0.7), [0.699999])
}

test "an \"and\" of nothing but filters gives full credit, unless it has no weight either" {
  filters = all_of([want(1).mandatory().weighted(0)])
  items: List<List<Score>> = [[0, 1], [0, 0]]
  matches = search(items, all_of([want(0), filters], :average), look_up)
  expect matches.map(found => (found.index, found.score)) == [(0, 0.5)]
  expect matches[0].losses.map(loss => (loss.condition, loss.amount)) == [(0, 0.5)]
  expect search(items, all_of([want(0), filters.weighted(0)], :average), look_up).is_empty()
}
