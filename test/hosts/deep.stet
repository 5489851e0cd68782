// A library for test/hosts.sh to call from other languages.
import nearmiss {
  NothingToMeet, Query, Strictness, all_of, any_of, search, search_with_unknowns, want,
}

type Mandatory = nothing | outermost | every_level

// Whether both searches get every kind of query right at this depth.
export fn works(depth: Size) -> Bool fails NothingToMeet {
  for strictness in [Strictness.average, :p(1.37), :p(2), :strict] {
    for is_negated in [false, true] {
      for mandatory in Mandatory.all {
        if not is_searched(query_of(depth, strictness, is_negated, mandatory)) { return false }
      }
    }
  }

  true
}

// The innermost condition is costly, so that asking about it and blaming it go all the way down.
fn query_of(
  depth: Size,
  strictness: Strictness,
  is_negated: Bool,
  mandatory: Mandatory,
) -> Query<Int> {
  var query = want(0, cost: 1)
  for level in 1..=depth {
    parts: List<Query<Int>> = [query, want(1)]
    query = if level % 2 == 0 { all_of(parts, strictness) } else { any_of(parts, strictness) }
    if is_negated { query = query.negated() }
    if mandatory == :every_level or (mandatory == :outermost and level == depth) {
      query = query.mandatory_leniently(0.5)
    }
  }

  query
}

// A group of equal scores has that score, however deep it is.
fn is_searched(query: Query<Int>) -> Bool {
  scored = search([0], query, (_, _) => 0.5)
  ranged = search_with_unknowns([0], query, (_, _) => none, minimum: 0)
  scored.map(found => found.score) == [0.5]
    and ranged.map(found => (found.low, found.high)) == [(0, 1)]
    and ranged[0].to_find_out == [0, 1]
}
