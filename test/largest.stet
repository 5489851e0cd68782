// Runs the largest searches that README.md speaks of.
import nearmiss { Score, all_of, any_of, search, search_with_unknowns, want, yes_if }

// A group of equal scores has that score, however deep it is.
fn is_deep_query_scored(depth: Size, grade: Score) -> Bool {
  var query = want(0)
  for level in 1..depth {
    query = if level % 2 == 0 { all_of([query, want(0)]) } else { any_of([query, want(0)]) }
  }

  [found] = search([0], query.mandatory(grade), (_, _) => grade) else return false
  found.score == grade and found.losses.sum(loss => loss.amount.units) == 1_000_000 - grade.units
}

// The first condition settles the score, so all of the others are graded just to explain it.
fn is_deep_costly_query_explained(depth: Size) -> Bool {
  var query = want(0)
  for at in 1..depth { query = all_of([query, want(at, cost: 1)], :strict) }

  items = List.filled_by(10, index => index)
  matches = search(items, query, (_, at) => yes_if(at != 0), minimum: 0)
  matches.size == 10 and matches.all(found => found.losses.map(loss => loss.condition) == [0])
}

// Each item's grades are its number in millionths, so the best come last.
fn are_the_best_of_a_million_found() -> Bool {
  items = List.filled_by(1_000_000, index => index)
  query = all_of(List.filled_by(8, at => want(at, cost: at / 6)))
  matches = search(items, query, (item, _) => Score.units(item), top: 3)
  matches.map(found => (found.index, found.score))
    == [(999_999, 0.999999), (999_998, 0.999998), (999_997, 0.999997)]
}

fn is_deep_unknown_listed(depth: Size) -> Bool {
  var query = want(0, cost: 1)
  for level in 1..depth {
    query = if level % 2 == 0 { all_of([query, want(1)]) } else { any_of([query, want(1)]) }
  }

  [found] = search_with_unknowns([0], query.mandatory_leniently(), (_, _) => none, minimum: 0)
    else return false
  (found.low, found.high) == (0, 1) and found.is_unconfirmed and found.to_find_out == [0, 1]
}

// Every level is a negated group that's mandatory.
fn is_deep_nest_judged(depth: Size) -> Bool {
  var query = want(0, cost: 1)
  for level in 1..=depth {
    group = if level % 2 == 0 { all_of([query, want(1)]) } else { any_of([query, want(1)]) }
    query = group.negated().mandatory_leniently(0.5)
  }

  items: List<Score?> = [0.5, none, 0]
  [known, unknown] =
    search_with_unknowns(items, query, (item, _) => item, minimum: 0) else return false
  known.score == 0.5
    and not known.is_unconfirmed
    and unknown.is_unconfirmed
    and unknown.to_find_out == [0, 1]
}

// Each item's high is 1, so the order comes from its low, where the best are last.
fn are_a_million_ties_broken() -> Bool {
  items = List.filled_by(1_000_000, index => index)
  query = any_of(List.filled_by(8, at => want(at, cost: at / 6)), :strict)
  matches = search_with_unknowns(items, query, (item, at) => {
    if at == 0 { none } else { Score.units(item) }
  }, top: 2, order: :hopeful)

  matches.map(found => (found.index, found.low, found.high))
    == [(999_999, 0.999999, 1), (999_998, 0.999998, 1)]
}

// The shortlist names every item twice, and the odd ones pass the mandatory condition.
fn is_a_shortlist_of_a_million_ranked(top: Size) -> Bool {
  items = List.filled_by(1_000_000, index => index)
  parts = List.filled_by(7, at => want(at, cost: at / 5)) + [want(7).mandatory().weighted(0)]
  matches = search(items, all_of(parts), (item, at) => {
    if at == 7 { yes_if(item % 2 == 1) } else { Score.units(item) }
  }, top, shortlist: items + items)

  matches.map(found => (Int(found.index), found.score.units))
    == items.filter(item => item % 2 == 1).reversed().map(item => (item, item))
}

fn is_a_shortlist_of_a_million_ranged() -> Bool {
  items = List.filled_by(1_000_000, index => index)
  query = any_of([want(0), want(1, cost: 1)], :strict)
  matches = search_with_unknowns(items, query, (item, at) => {
    if at == 0 { none } else { Score.units(item) }
  }, shortlist: items)

  matches.map(found => (Int(found.index), found.low.units, found.high.units))
    == items.reversed().map(item => (item, item, 1_000_000))
}

fn main() {
  if not is_deep_query_scored(20_000, 1) { panic("a query 20,000 levels deep went wrong") }
  if not is_deep_query_scored(20_000, 0.25) { panic("a loss 20,000 levels deep went wrong") }
  if not are_the_best_of_a_million_found() { panic("a search of a million items went wrong") }
  if not is_deep_unknown_listed(20_000) { panic("an unknown 20,000 levels deep went wrong") }
  if not is_deep_nest_judged(20_000) { panic("mandatory parts 20,000 levels deep went wrong") }
  if not are_a_million_ties_broken() { panic("a hopeful search of a million items went wrong") }
  if not is_a_shortlist_of_a_million_ranked(0) { panic("a long shortlist alone went wrong") }
  if not is_a_shortlist_of_a_million_ranked(10) { panic("a long shortlist went wrong") }
  if not is_a_shortlist_of_a_million_ranged() { panic("a long shortlist's ranges went wrong") }

  started = Clock.monotonic()
  if not is_deep_costly_query_explained(1000) { panic("a costly query's loss went wrong") }
  elapsed = Clock.monotonic() - started
  if elapsed > 20s {
    panic("explaining ten items 1,000 levels deep took {elapsed}")
  }
}
