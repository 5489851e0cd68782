import sim

test "100 shortlisted, top 0, needs just an empty row and a flag for each other item" {
  items = List.filled_by(1_000_000, index => index)
  (query, hundred) = (typical(:p(2), 1), List.filled_by(100, at => at * 10_000))
  var calls = 0, best: Score = 0
  bytes = sim.bytes_allocated(() => {
    best = search(items, query, (item, condition) => {
      calls += 1
      grade(item, condition)
    }, top: 0, shortlist: hundred)[0].score
  })

  expect calls == 782 and best == 0.742195

  // Those take 25 MB, which leaves 1 MB for the query and the hundred.
  expect bytes < 26_000_000
}
