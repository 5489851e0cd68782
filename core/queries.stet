// A query as its author builds it.
import ./means { Mean, Strictness, Weight }
import ./scores { Score, end_of }

part proofs/averages, proofs/queries, proofs/ranges

// A Condition is the user's own description of something to look for, usually a variant.
pub type Query<Condition: Owned> {
  internal readonly shape: Shape<Condition>,
  internal readonly weight: Weight = 1,
  demand: Demand = :optional,
}

// Whether a part is mandatory, and in which way. An ordinary part stays so, even at a mark of 0.
type Demand = optional | ordinary(pass_mark: Score) | lenient(pass_mark: Score)

pub type Shape<Condition: Owned> =
  | condition(Condition, cost: Size)
  | negation(Query<Condition>)
  | all_of(Strictness, List<Query<Condition>>)
  | any_of(Strictness, List<Query<Condition>>)

pub fn of_shape<Condition: Owned>(take shape: Shape<Condition>) -> Query<Condition> {
  Query { shape }
}

// Sets how much this counts beside the other parts of its group. The default is 1.
pub fn Query.weighted(take self, weight: Weight) -> Query<Condition> { Query { ..self, weight } }

// Asks for the opposite, which scores 1 minus what this does. It keeps its weight.
pub fn Query.negated(take self) -> Query<Condition> {
  Query { weight: @weight, shape: :negation(self) }
}

// Excludes every item that fails this, wherever it stands in the query. It still counts toward the
// score, unless its weight is 0.
//
// A condition passes if its grade is `at_least` this much, and a negated one if 1 minus its grade
// is. An "and" passes if all of its parts do, and an "or" if any does. A grade that's unknown
// is taken at its worst for passing this part.
pub fn Query.mandatory(take self, at_least: Score = 1) -> Query<Condition> {
  Query { ..self, demand: :ordinary(max(at_least, @pass_mark())) }
}

// The same as `mandatory`, except that a grade that's unknown is taken at its best. A match that
// passes only in that way is marked unconfirmed. This doesn't loosen any other mandatory part, or
// this one if it's also made mandatory in the ordinary way.
pub fn Query.mandatory_leniently(take self, at_least: Score = 1) -> Query<Condition> {
  mark = max(at_least, @pass_mark())
  Query { ..self, demand: if @demand is :ordinary(_) { :ordinary(mark) } else { :lenient(mark) } }
}

// It's 0 for an optional part, since everything reaches that.
internal fn Query.pass_mark(self) -> Score {
  match @demand {
    :optional => 0
    :ordinary(mark) | :lenient(mark) => mark
  }
}

internal fn Query.is_lenient(self) -> Bool { @demand is :lenient(_) }

// A query has an "or" with no weighted part, or the negation of such an "and". Every item would
// lose credit there, and no condition could be named as the reason.
pub data NothingToMeet {}

pub NothingToMeet is Shown {
  fn text(self) -> Text {
    "the query has a group that can't be met, since it has no weighted part"
  }
}

internal fn Query.has_nothing_to_meet(self, is_negated: Bool) -> Bool {
  claim result == not @can_be_met(is_negated)

  match @shape {
    :condition(_, _) => false
    :negation(inner) => inner.has_nothing_to_meet(not is_negated)
    :all_of(_, parts) | :any_of(_, parts) => {
      is_or = (@shape is :any_of(_, _)) != is_negated
      (is_or and parts.all(part => part.weight == 0))
        or parts.any(part => part.has_nothing_to_meet(is_negated))
    }
  }
}
