// Mandatory parts inside mandatory parts should take no more than a few passes over the query for
// each costly grade.
import nearmiss { Query, Score, all_of, any_of, search, search_with_unknowns, want }

const depth = 1000

fn strict_chain(is_lenient: Bool) -> Query<Int> {
  var query = want(0, cost: 1)
  for at in 1..depth {
    both = all_of([query, want(at, cost: 1)], :strict)
    query = if is_lenient { both.mandatory_leniently(0.000001) } else { both.mandatory(0.000001) }
  }

  query
}

// Returns the scores and the conditions that were graded.
fn search_chain(is_lenient: Bool, failed: Int?) -> (List<Score>, List<Int>) {
  var asked = List<Int>()
  started = Clock.monotonic()
  matches = search([0], strict_chain(is_lenient), (_, at) => {
    if Clock.monotonic() - started > 5s { panic("a deep nest took over 5 s") }
    asked.push(at)
    if at == failed { 0 } else { 0.5 }
  }, minimum: 0)

  (matches.map(found => found.score), asked)
}

// Each level of a nest is a group of the level below and a new costly condition.
data Nest {
  groups: Groups,
  is_negated: Bool,
  marks: Marks,
  leniency: Leniency,
  is_outer_first: Bool,
}

type Groups = ands | ors | in_turn
type Marks = no_marks | equal | rising | falling | scattered
type Leniency = lenient | ordinary | mixed

const nest_depth = 300

// The most that was measured is about 3. Judging each mandatory part on its own would take
// hundreds.
const most_slowdown = 30.0

fn query_of(nest: Nest) -> Query<Int> {
  var query = want(0, cost: nest_depth)
  for at in 1..nest_depth {
    parts = [query, want(at, cost: if nest.is_outer_first { nest_depth - at } else { nest_depth })]
    is_and = nest.groups == :ands or (nest.groups == :in_turn and at % 2 == 0)
    query = if is_and { all_of(parts, :strict) } else { any_of(parts, :strict) }
    if nest.is_negated { query = query.negated() }

    mark = Score.units(match nest.marks {
      :no_marks => 0
      :equal => 1
      :rising => at
      :falling => nest_depth - at
      :scattered => 1 + at * 7919 % 400_000
    })

    is_lenient = nest.leniency == :lenient or (nest.leniency == :mixed and at % 3 == 0)
    query = if is_lenient { query.mandatory_leniently(mark) } else { query.mandatory(mark) }
  }

  query
}

// Every grade passes every mark, negated or not.
fn seconds_for(nest: Nest, has_unknowns: Bool) -> F64 {
  query = query_of(nest)
  started = Clock.monotonic()
  _ = search_with_unknowns([0], query, (_, at) => {
    if has_unknowns and at % 5 == 1 { none } else { Score.units(400_000 + at * 7919 % 200_000) }
  }, minimum: 0)

  (Clock.monotonic() - started).float_seconds()
}

// This nest needs all of its grades, and has nothing mandatory.
const plain = Nest {
  groups: :ands,
  is_negated: false,
  marks: :no_marks,
  leniency: :ordinary,
  is_outer_first: false,
}

// A busy machine can slow any one run, so the fastest of five counts.
fn check(nest: Nest, has_unknowns: Bool) {
  var slowdown = F64.infinity()
  for _ in 0..5 {
    slowdown = min(slowdown, seconds_for(nest, has_unknowns) / seconds_for(plain, false))
    if slowdown <= most_slowdown { return }
  }

  Log.line("{nest} is {slowdown.to_fixed(0)} times slower, with unknowns: {has_unknowns}")
  panic("a nest of mandatory parts is too slow")
}

fn main() {
  for groups in Groups.all {
    for marks in Marks.all[1..] {
      for leniency in Leniency.all {
        for (is_negated, is_outer_first) in [
          (false, false),
          (false, true),
          (true, false),
          (true, true),
        ] {
          nest = Nest { groups, is_negated, marks, leniency, is_outer_first }
          check(nest, has_unknowns: false)
          check(nest, has_unknowns: true)
        }
      }
    }
  }

  in_order = List.filled_by(depth, at => Int(at))
  for is_lenient in [true, false] {
    if search_chain(is_lenient, none) != ([0.5], copy in_order) { panic("a deep nest went wrong") }
    if search_chain(is_lenient, 499) != ([], copy in_order[..500]) {
      panic("a failure in a deep nest went wrong")
    }
  }
}
