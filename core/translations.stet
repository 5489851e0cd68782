// Turns a query into a plan.
import ./formulas { Formula, Part }
import ./mandatory { Mandatory }
import ./means { Mean, Strictness }
import ./plans { Plan }
import ./queries {
  NothingToMeet, Query, is_unconfirmed, keeps_out, passes_at, range_end, shares_for,
}
import ./requirements { Logic, Requirement }
import ./scores { Score }

part proofs/translations

// The plan refers to the conditions by position, and each is listed once.
pub data Translation<Condition: Owned> { conditions: List<Condition>, plan: Plan }
  where plan.costs.size == conditions.size

pub fn translate<Condition: Owned + Copy + Equal>(query: Query<Condition>) -> Translation<Condition>
    fails NothingToMeet {
  claim fails == not query.can_be_met(false)
  claim if succeeds { is_plan_of(result.plan, query, result.conditions) }

  if query.has_nothing_to_meet(false) { fail NothingToMeet {} }

  var translator = Translator<Condition> {}
  formula = translator.formula_of(query)
  translator.add_mandatory(query, formula, false)
  Translator { conditions, costs, logic, requirements } = take translator
  Translation {
    conditions,
    plan: Plan { formula, mandatory: Mandatory(logic, requirements), costs },
  }
}

type Translator<Condition: Owned> {
  conditions: List<Condition> = [],
  costs: List<Size> = [],
  logic: Logic = Logic.new(),
  requirements: List<Requirement> = [],
}
  claim @costs.size == @conditions.size

fn Translator.formula_of<Condition: Owned + Copy + Equal>(
  edit self,
  query: Query<Condition>,
) -> Formula {
  claim translates_to(query, result, @conditions)
  claim begins(old @conditions, @conditions) and @requirements == old @requirements

  match query.shape {
    :condition(condition, cost) => :condition(@position_of(condition, cost))
    :negation(inner) => negate(@formula_of(inner))
    :all_of(strictness, parts) | :any_of(strictness, parts) =>
      group_of(query.shape is :all_of(_, _), strictness, @parts_of(strictness, parts))
  }
}

// This is kept out of `formula_of`, whose frame limits how deep a query can go in JavaScript.
fn group_of(is_and: Bool, strictness: Strictness, take parts: List<Part>) -> Formula {
  if not is_and { return :any_of(Mean.of(strictness), parts) }

  spec plain = parts
  for done, edit part in parts {
    invariant every at in 0..plain.size {
      identical(parts[at].share, plain[at].share)
        and identical(
          parts[at].formula,
          if at < done { flipped(plain[at].formula) } else { plain[at].formula },
        )
    }

    part.formula = negate(part.formula)
  }

  :opposite(:any_of(Mean.of(strictness), parts))
}

fn Translator.parts_of<Condition: Owned + Copy + Equal>(
  edit self,
  strictness: Strictness,
  parts: [Query<Condition>],
) -> List<Part> {
  claim result.size == parts.size
  claim has_shares(result, strictness, parts)
  claim every at in 0..parts.size { translates_to(parts[at], result[at].formula, @conditions) }
  claim begins(old @conditions, @conditions) and @requirements == old @requirements

  shares = Mean.of(strictness).shares(parts.map(part => part.weight))
  var translated = List<Part>()
  for done, part in parts {
    invariant every at in 0..done { identical(translated[at].share, shares[at]) }

    // The parts so far keep their meaning as later ones add conditions.
    invariant every at in 0..done {
      translates_to(parts[at], translated[at].formula, @conditions)
    } and begins(old @conditions, @conditions)

    spec before = self
    formula = @formula_of(part)
    prove every at in 0..done {
      translates_to(parts[at], translated[at].formula, @conditions)
    } by {
      formula_survives(parts[at], translated[at].formula, before.conditions, @conditions)
    }

    translated.push(Part { share: shares[done], formula })
  }

  translated
}

fn Translator.position_of<Condition: Owned + Copy + Equal>(
  edit self,
  condition: Condition,
  cost: Size,
) -> Size {
  if @conditions.find(condition) is some(at) {
    @costs[at] = max(@costs[at], cost)
    return at
  }

  @conditions.push(condition)
  @costs.push(cost)
  @conditions.size - 1
}

fn negate(take formula: Formula) -> Formula {
  claim identical(result, flipped(formula))

  match take formula {
    :opposite(inner) => inner
    other => :opposite(other)
  }
}

// Adds a requirement for each mandatory part of a query. It's given the query's formula or the
// opposite, for the positions of its conditions. A query that's mandatory, or inside a mandatory
// part, also becomes the last clause.
fn Translator.add_mandatory<Condition: Owned + Copy + Equal>(
  edit self,
  query: Query<Condition>,
  formula: Formula,
  is_inside: Bool,
) {
  proved require translates_to(query, formula, @conditions)
    or translates_to(query, flipped(formula), @conditions)
  claim adds(old self, self, query.mandatory_parts())
  claim if is_inside {
    stands_for(query, @logic.clauses.size - 1, @logic, @conditions)
  }

  first = @logic.clauses.size
  has_clause = is_inside or query.pass_mark() > 0
  bare = if formula is :opposite(inner) { inner } else { formula }
  match query.shape {
    :condition(_, _) => {
      :condition(at) = bare else panic("a condition's formula is a condition")
      if has_clause { @logic.add(:condition(at)) }
    }
    :negation(inner) => {
      @add_mandatory(inner, bare, has_clause)
      spec inside = @logic
      if has_clause { @logic.add(:opposite(@logic.clauses.size - 1)) }
      proof clauses_survive(inside, @logic, @conditions)
    }
    :all_of(_, parts) | :any_of(_, parts) => {
      :any_of(_, translated) = bare else panic("a group's formula is a group")
      var roots = List<Size>()
      for done, part in parts {
        invariant adds(old self, self, parts[..done].flat_map(earlier => earlier.mandatory_parts()))
        invariant if has_clause { all_stand_for(parts[..done], roots, @logic, @conditions) }

        spec before = self
        @add_mandatory(part, translated[done].formula, has_clause)
        proof clauses_survive(before.logic, @logic, @conditions)
        if has_clause { roots.push(@logic.clauses.size - 1) }
      }

      spec inside = @logic
      if has_clause {
        @logic.add(if query.shape is :all_of(_, _) { :all_of(roots) } else { :any_of(roots) })
      }

      proof clauses_survive(inside, @logic, @conditions)
    }
  }

  prove if has_clause {
    stands_for(query, @logic.clauses.size - 1, @logic, @conditions)
  }

  if query.pass_mark() > 0 {
    @requirements.push(Requirement {
      first,
      root: @logic.clauses.size - 1,
      pass_mark: query.pass_mark(),
      is_lenient: query.is_lenient(),
    })
  }
}
