// Looks for a wasted grade by trying every answer, with no model of how a search skips them. That's
// only exact for simple queries, as NOTES.md says.
import nearmiss { Loss, Query, Score, Strictness, Weight, all_of, any_of, search, want }
import random { Rng }
import ../support/generators { pick }
import ../support/helpers { look_up }

// Every way to fill in an item's unknown grades from some choices.
fn completions(known: [Score?], choices: [Score]) -> List<List<Score>> {
  last = known.last() else return [[]]
  endings: List<Score> = if last is some(grade) { [grade] } else { choices }
  completions(known[..known.size - 1], choices).flat_map(start => endings.map(end => start + [end]))
}

fn outcome(query: Query<Int>, item: List<Score>, minimum: Score) -> List<(Score, List<Loss<Int>>)> {
  search([item], query, look_up, minimum: minimum).map(found => (found.score, found.losses))
}

// Whether the answer to one condition changes the result for some answers to the other unknown
// ones.
fn could_matter(
  query: Query<Int>,
  known: [Score?],
  at: Int,
  choices: [Score],
  minimum: Score,
) -> Bool {
  var failing = copy known
  failing[at] = 0
  completions(failing, choices).any(item => {
    var meeting = copy item
    meeting[at] = 1
    outcome(query, item, minimum) != outcome(query, meeting, minimum)
  })
}

fn expect_no_waste(edit rng: Rng, query: Query<Int>, condition_count: Size, choices: [Score]) {
  minimum = pick<Score>(edit rng, [0, 0.000001])
  var known = List<Score?>.filled(condition_count, none)
  _ = search([0], query, (_, at) => {
    expect could_matter(query, known, at, choices, minimum)
    grade = pick(edit rng, choices)
    known[at] = grade
    grade
  }, minimum: minimum)
}

fn sometimes_negated(edit rng: Rng, take query: Query<Int>) -> Query<Int> {
  if rng.below(3) == 0 { query.negated() } else { query }
}

fn random_group(edit rng: Rng, take parts: List<Query<Int>>, strictness: Strictness) -> Query<Int> {
  group = if rng.below(2) == 0 { all_of(parts, strictness) } else { any_of(parts, strictness) }
  sometimes_negated(edit rng, group)
}

fn random_condition(edit rng: Rng, at: Int) -> Query<Int> {
  cost = 1 + rng.below(4)
  sometimes_negated(edit rng, want(at, cost))
}

// A strict query that names each condition from `first` up to `end` once.
fn random_boolean(edit rng: Rng, first: Int, end: Int) -> Query<Int> {
  if end - first == 1 { return random_condition(edit rng, first) }
  middle = first + 1 + rng.below(end - first - 1)
  parts = [random_boolean(edit rng, first, middle), random_boolean(edit rng, middle, end)]
  random_group(edit rng, parts, :strict)
}

test "a Boolean query that names each condition once wastes no grade" (seed: u64) {
  var rng = random.new(seed)
  condition_count = 1 + rng.below(6)
  query = random_boolean(edit rng, 0, condition_count)
  expect_no_waste(edit rng, query, condition_count, [0, 1])
}

test "one group of weighted conditions wastes no grade" (seed: u64) {
  var rng = random.new(seed)
  condition_count = 1 + rng.below(4)
  weighted_at = rng.below(condition_count)
  parts = List.filled_by(condition_count, at => {
    weight: Weight = if at == weighted_at { 1 } else { pick<Weight>(edit rng, [0, 0.5, 1, 3]) }
    random_condition(edit rng, at).weighted(weight)
  })

  strictness = pick<Strictness>(edit rng, [:average, :p(2), :strict, :strict])
  query = random_group(edit rng, parts, strictness)
  expect_no_waste(edit rng, query, condition_count, [0, 0.25, 0.5, 1])
}
