// A library for test/hosts.sh to call from other languages.
import nearmiss { NothingToMeet, all_of, any_of, search, want }

// A group of equal scores has that score, however deep it is.
export fn works(depth: Size) -> Bool fails NothingToMeet {
  var query = want(0)
  for level in 0..depth {
    query = if level % 2 == 0 { all_of([query, want(1)]) } else { any_of([query, want(1)]) }
  }

  search([0], query, (_, _) => 0.5).map(found => found.score) == [0.5]
}
