// Mandatory parts inside mandatory parts should take no more than a few passes over the query for
// each costly grade.
import nearmiss { Query, Score, all_of, search, want }

const depth = 1000

fn strict_chain(is_lenient: Bool) -> Query<Int> {
  var query = want(0, cost: 1)
  for at in 1..depth {
    both = all_of([query, want(at, cost: 1)], :strict)
    query = if is_lenient { both.mandatory_leniently(0.000001) } else { both.mandatory(0.000001) }
  }

  query
}

// Returns the scores and the conditions that were graded.
fn search_chain(is_lenient: Bool, failed: Int?) -> (List<Score>, List<Int>) {
  var asked = List<Int>()
  started = Clock.monotonic()
  matches = search([0], strict_chain(is_lenient), (_, at) => {
    if Clock.monotonic() - started > 5s { panic("a deep nest took over 5 s") }
    asked.push(at)
    if at == failed { 0 } else { 0.5 }
  }, minimum: 0)

  (matches.map(found => found.score), asked)
}

fn main() {
  in_order = List.filled_by(depth, at => Int(at))
  for is_lenient in [true, false] {
    if search_chain(is_lenient, none) != ([0.5], copy in_order) { panic("a deep nest went wrong") }
    if search_chain(is_lenient, 499) != ([], copy in_order[..500]) {
      panic("a failure in a deep nest went wrong")
    }
  }
}
