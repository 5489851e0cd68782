// A query as its author builds it, and its translation into a plan.
import ./formulas { Formula, Part }
import ./means { Mean, Strictness, Weight }
import ./ranking { Plan }
import ./requirements { Requirement }
import ./scores { Score, end_of }

part proofs/queries, proofs/ranges, proofs/translation

// A Condition is the user's own description of something to look for, usually a variant.
pub type Query<Condition: Owned> {
  shape: Shape<Condition>,
  weight: Weight = 1,
  // Everything reaches a mark of 0, so that stands for a part that isn't mandatory.
  pass_mark: Score = 0,
  // This holds until the part is made mandatory in the ordinary way.
  is_lenient: Bool = true,
}

pub type Shape<Condition: Owned> =
  | condition(Condition, cost: Size)
  | negation(Query<Condition>)
  | all_of(Strictness, List<Query<Condition>>)
  | any_of(Strictness, List<Query<Condition>>)

pub fn of_shape<Condition: Owned>(take shape: Shape<Condition>) -> Query<Condition> {
  Query { shape }
}

// Sets how much this counts beside the other parts of its group. The default is 1.
pub fn Query.weighted(take self, weight: Weight) -> Query<Condition> { Query { ..self, weight } }

// Asks for the opposite, which scores 1 minus what this does. It keeps its weight.
pub fn Query.negated(take self) -> Query<Condition> {
  Query { weight: @weight, shape: :negation(self) }
}

// Excludes every item that fails this, wherever it stands in the query. It still counts toward the
// score, unless its weight is 0.
//
// A condition passes if its grade is `at_least` this much, and a negated one if 1 minus its grade
// is. An "and" passes if all of its parts do, and an "or" if any does. A grade that's unknown
// is taken at its worst for passing this part.
pub fn Query.mandatory(take self, at_least: Score = 1) -> Query<Condition> {
  Query { ..self, pass_mark: max(at_least, @pass_mark), is_lenient: false }
}

// The same as `mandatory`, except that a grade that's unknown is taken at its best. A match that
// passes only in that way is marked unconfirmed. This doesn't loosen any other mandatory part, or
// this one if it's also made mandatory in the ordinary way.
pub fn Query.mandatory_leniently(take self, at_least: Score = 1) -> Query<Condition> {
  Query { ..self, pass_mark: max(at_least, @pass_mark) }
}

// A query has an "or" with no weighted part, or the negation of such an "and". Every item would
// lose credit there, and no condition could be named as the reason.
pub data NothingToMeet {}

pub NothingToMeet is Shown {
  fn text(self) -> Text {
    "the query has a group that can't be met, since it has no weighted part"
  }
}

// The plan refers to the conditions by position, and each is listed once.
pub data Translation<Condition: Owned> { conditions: List<Condition>, plan: Plan }

pub fn translate<Condition: Owned + Copy + Equal>(query: Query<Condition>) -> Translation<Condition>
    fails NothingToMeet {
  claim fails == not query.can_be_met(false)
  claim if succeeds { is_plan_of(result.plan, query, result.conditions) }
  claim if succeeds { result.plan.costs.size == result.conditions.size }

  if query.has_nothing_to_meet(false) { fail NothingToMeet {} }

  var translator = Translator<Condition> {}
  formula = translator.formula_of(query)
  Translator { conditions, costs, requirements } = take translator
  Translation { conditions, plan: Plan { formula, requirements, costs } }
}

type Translator<Condition: Owned> {
  conditions: List<Condition> = [],
  costs: List<Size> = [],
  requirements: List<Requirement> = [],
}
  claim @costs.size == @conditions.size

fn Translator.formula_of<Condition: Owned + Copy + Equal>(
  edit self,
  query: Query<Condition>,
) -> Formula {
  claim translates_to(query, result, @conditions)
  claim adds(old self, self, query.mandatory_parts())

  formula: Formula = match query.shape {
    :condition(condition, cost) => :condition(@position_of(condition, cost))
    :negation(inner) => negate(@formula_of(inner))
    :any_of(strictness, parts) => :any_of(Mean.of(strictness), @parts_of(strictness, parts))
    :all_of(strictness, parts) => {
      var opposites = @parts_of(strictness, parts)
      spec plain = opposites
      for done, edit part in opposites {
        invariant every at in 0..plain.size {
          identical(opposites[at].share, plain[at].share)
            and identical(
              opposites[at].formula,
              if at < done { flipped(plain[at].formula) } else { plain[at].formula },
            )
        }

        part.formula = negate(part.formula)
      }

      :opposite(:any_of(Mean.of(strictness), opposites))
    }
  }

  if query.pass_mark > 0 {
    @requirements.push(Requirement {
      formula,
      pass_mark: query.pass_mark,
      is_lenient: query.is_lenient,
    })
  }

  formula
}

fn Translator.parts_of<Condition: Owned + Copy + Equal>(
  edit self,
  strictness: Strictness,
  parts: [Query<Condition>],
) -> List<Part> {
  claim result.size == parts.size
  claim has_shares(result, strictness, parts)
  claim every at in 0..parts.size { translates_to(parts[at], result[at].formula, @conditions) }
  claim adds(old self, self, parts.flat_map(part => part.mandatory_parts()))

  shares = Mean.of(strictness).shares(parts.map(part => part.weight))
  var translated = List<Part>()
  for done, part in parts {
    invariant translated.size == done
    invariant every at in 0..done { identical(translated[at].share, shares[at]) }

    // The parts so far keep their meaning as later ones add conditions and requirements.
    invariant every at in 0..done {
      translates_to(parts[at], translated[at].formula, @conditions)
    } and adds(old self, self, parts[..done].flat_map(earlier => earlier.mandatory_parts()))

    spec before = self
    formula = @formula_of(part)
    prove every at in 0..done {
      translates_to(parts[at], translated[at].formula, @conditions)
    } by {
      formula_survives(parts[at], translated[at].formula, before.conditions, @conditions)
    }

    translated.push(Part { share: shares[done], formula })
  }

  translated
}

fn Translator.position_of<Condition: Owned + Copy + Equal>(
  edit self,
  condition: Condition,
  cost: Size,
) -> Size {
  if @conditions.find(condition) is some(at) {
    @costs[at] = max(@costs[at], cost)
    return at
  }

  @conditions.push(condition)
  @costs.push(cost)
  @conditions.size - 1
}

fn Query.has_nothing_to_meet(self, is_negated: Bool) -> Bool {
  claim result == not @can_be_met(is_negated)

  match @shape {
    :condition(_, _) => false
    :negation(inner) => inner.has_nothing_to_meet(not is_negated)
    :all_of(_, parts) | :any_of(_, parts) => {
      is_or = (@shape is :any_of(_, _)) != is_negated
      (is_or and parts.all(part => part.weight == 0))
        or parts.any(part => part.has_nothing_to_meet(is_negated))
    }
  }
}

fn negate(take formula: Formula) -> Formula {
  claim identical(result, flipped(formula))

  match take formula {
    :opposite(inner) => inner
    other => :opposite(other)
  }
}
