// A query as its author builds it, and its translation into a formula.
import ./formulas { Formula, Part }
import ./means { Mean, Strictness, Weight }

// A Condition is the user's own description of something to look for, usually a variant.
pub type Query<Condition: Owned> { shape: Shape<Condition>, weight: Weight = 1 }

pub type Shape<Condition: Owned> =
  | condition(Condition)
  | negation(Query<Condition>)
  | all_of(Strictness, List<Query<Condition>>)
  | any_of(Strictness, List<Query<Condition>>)

pub fn of_shape<Condition: Owned>(take shape: Shape<Condition>) -> Query<Condition> {
  Query { shape }
}

// Sets how much this counts beside the other parts of its group. The default is 1.
pub fn Query.weighted(take self, weight: Weight) -> Query<Condition> { Query { ..self, weight } }

// Asks for the opposite, which scores 1 minus what this does. It keeps its weight.
pub fn Query.negated(take self) -> Query<Condition> {
  Query { weight: @weight, shape: :negation(self) }
}

// The formula refers to the conditions by position, and each is listed once.
pub data Translation<Condition: Owned> { conditions: List<Condition>, formula: Formula }

pub fn translate<Condition: Owned + Copy + Equal>(
  query: Query<Condition>,
) -> Translation<Condition> {
  var translator = Translator<Condition> {}
  formula = translator.formula_of(query)
  Translation { conditions: translator.conditions, formula }
}

type Translator<Condition: Owned> { conditions: List<Condition> = [] }

fn Translator.formula_of<Condition: Owned + Copy + Equal>(
  edit self,
  query: Query<Condition>,
) -> Formula {
  match query.shape {
    :condition(condition) => :condition(@position_of(condition))
    :negation(inner) => negate(@formula_of(inner))
    :any_of(strictness, parts) | :all_of(strictness, parts) => {
      mean = Mean.of(strictness)
      is_all = query.shape is :all_of(_, _)
      var translated = List<Part>()
      for at, share in mean.shares(parts.map(part => part.weight)) {
        formula = @formula_of(parts[at])
        translated.push(Part { share, formula: if is_all { negate(formula) } else { formula } })
      }

      group = Formula.any_of(mean, translated)
      if is_all { negate(group) } else { group }
    }
  }
}

fn Translator.position_of<Condition: Owned + Copy + Equal>(
  edit self,
  condition: Condition,
) -> Size {
  if @conditions.find(condition) is some(at) { return at }
  @conditions.push(condition)
  @conditions.size - 1
}

fn negate(take formula: Formula) -> Formula {
  match take formula {
    :opposite(inner) => inner
    other => :opposite(other)
  }
}
