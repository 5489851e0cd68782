// Turns a query into a plan. One pass lists its conditions and makes its formula, and a second
// gathers its mandatory parts. A single pass would need larger frames, which would lower the depth
// that a Wasm host can reach.
import ./formulas { Formula, Part }
import ./mandatory { Mandatory }
import ./means { Mean, Strictness }
import ./plans { Plan }
import ./queries {
  NothingToMeet, Query, is_unconfirmed, keeps_out, passes_at, range_end, shares_for,
}
import ./requirements { Clause, Logic, Requirement }
import ./scores { Score }

part proofs/translations

// The plan refers to the conditions by position, and each is listed once.
pub data Translation<Condition: Owned> { conditions: List<Condition>, plan: Plan }
  where plan.costs.size == conditions.size

pub fn translate<Condition: Owned + Copy + Equal>(query: Query<Condition>) -> Translation<Condition>
    fails NothingToMeet {
  claim fails == not query.can_be_met(false)
  claim if succeeds { is_plan_of(result.plan, query, result.conditions) }

  if query.has_nothing_to_meet(false) { fail NothingToMeet {} }

  var translator = Translator<Condition> {}
  formula = translator.formula_of(query)
  Translator { conditions, costs } = take translator

  var gatherer = Gatherer<Condition> { conditions: proof_only(conditions) }
  gatherer.find_mandatory(query, formula)
  Gatherer { logic, requirements, .. } = take gatherer
  plan = Plan { formula, mandatory: Mandatory(logic, requirements), costs }
  Translation { conditions, plan }
}

// The first pass.
type Translator<Condition: Owned> { conditions: List<Condition> = [], costs: List<Size> = [] }
  claim @costs.size == @conditions.size

fn Translator.formula_of<Condition: Owned + Copy + Equal>(
  edit self,
  query: Query<Condition>,
) -> Formula {
  claim translates_to(query, result, @conditions)
  claim begins(old @conditions, @conditions)

  match query.shape {
    :condition(condition, cost) => :condition(@position_of(condition, cost))
    :negation(inner) => negate(@formula_of(inner))
    :all_of(strictness, parts) | :any_of(strictness, parts) =>
      group_of(query.shape is :all_of(_, _), strictness, @parts_of(strictness, parts))
  }
}

// This is kept out of `formula_of`, whose frame limits how deep a query can go in JavaScript.
fn group_of(is_and: Bool, strictness: Strictness, take parts: List<Part>) -> Formula {
  if not is_and { return :any_of(Mean.of(strictness), parts) }

  spec plain = parts
  for done, edit part in parts {
    invariant every at in 0..plain.size {
      identical(parts[at].share, plain[at].share)
        and identical(
          parts[at].formula,
          if at < done { flipped(plain[at].formula) } else { plain[at].formula },
        )
    }

    part.formula = negate(part.formula)
  }

  :opposite(:any_of(Mean.of(strictness), parts))
}

fn Translator.parts_of<Condition: Owned + Copy + Equal>(
  edit self,
  strictness: Strictness,
  parts: [Query<Condition>],
) -> List<Part> {
  claim result.size == parts.size
  claim has_shares(result, strictness, parts)
  claim every at in 0..parts.size { translates_to(parts[at], result[at].formula, @conditions) }
  claim begins(old @conditions, @conditions)

  shares = Mean.of(strictness).shares(parts.map(part => part.weight))
  var translated = List<Part>()
  for done, part in parts {
    invariant every at in 0..done { identical(translated[at].share, shares[at]) }

    // The parts so far keep their meaning as later ones add conditions.
    invariant every at in 0..done {
      translates_to(parts[at], translated[at].formula, @conditions)
    } and begins(old @conditions, @conditions)

    spec before = self
    formula = @formula_of(part)
    prove every at in 0..done {
      translates_to(parts[at], translated[at].formula, @conditions)
    } by {
      formula_survives(parts[at], translated[at].formula, before.conditions, @conditions)
    }

    translated.push(Part { share: shares[done], formula })
  }

  translated
}

fn Translator.position_of<Condition: Owned + Copy + Equal>(
  edit self,
  condition: Condition,
  cost: Size,
) -> Size {
  if @conditions.find(condition) is some(at) {
    @costs[at] = max(@costs[at], cost)
    return at
  }

  @conditions.push(condition)
  @costs.push(cost)
  @conditions.size - 1
}

fn negate(take formula: Formula) -> Formula {
  claim identical(result, flipped(formula))

  match take formula {
    :opposite(inner) => inner
    other => :opposite(other)
  }
}

// The second pass. It follows the query's formula, or the opposite, for the position of each
// condition. Looking those up again would be slower, and would miss one that holds a NaN.
type Gatherer<Condition: Owned> {
  logic: Logic = Logic.new(),
  requirements: List<Requirement> = [],
  conditions: ProofOnly<List<Condition>>,
}

// Goes down to the outermost mandatory parts, and adds each.
fn Gatherer.find_mandatory<Condition: Owned + Copy + Equal>(
  edit self,
  query: Query<Condition>,
  formula: Formula,
) {
  proved require is_formula_for(query, formula, @conditions)
  claim adds(old self, self, query.mandatory_parts())

  if query.pass_mark() > 0 {
    _ = @add_part(query, formula)
    return
  }

  match query.shape {
    :condition(_, _) => {}
    :negation(inner) => @find_mandatory(inner, bare(formula))
    :all_of(_, parts) | :any_of(_, parts) => {
      translated = parts_in(formula)
      for done, part in parts {
        invariant adds(old self, self, parts[..done].flat_map(earlier => earlier.mandatory_parts()))

        spec before = self
        @find_mandatory(part, translated[done].formula)
        proof clauses_survive(before.logic, @logic, @conditions)
      }
    }
  }
}

// Adds a part that's mandatory, or is inside one that is, and returns the position of its clause.
fn Gatherer.add_part<Condition: Owned + Copy + Equal>(
  edit self,
  query: Query<Condition>,
  formula: Formula,
) -> Size {
  proved require is_formula_for(query, formula, @conditions)
  claim adds(old self, self, query.mandatory_parts())
  claim stands_for(query, result, @logic, @conditions)

  first = @logic.clauses.size
  clause: Clause = match query.shape {
    :condition(_, _) => :condition(position_in(formula))
    :negation(inner) => :opposite(@add_part(inner, bare(formula)))
    :all_of(_, parts) | :any_of(_, parts) => {
      translated = parts_in(formula)
      var roots = List<Size>()
      for done, part in parts {
        invariant adds(old self, self, parts[..done].flat_map(earlier => earlier.mandatory_parts()))
        invariant all_stand_for(parts[..done], roots, @logic, @conditions)

        spec before = self
        roots.push(@add_part(part, translated[done].formula))
        proof clauses_survive(before.logic, @logic, @conditions)
      }

      if query.shape is :all_of(_, _) { :all_of(roots) } else { :any_of(roots) }
    }
  }

  spec inside = @logic
  root = @logic.clauses.size
  @logic.add(clause)
  proof clauses_survive(inside, @logic, @conditions)
  prove stands_for(query, root, @logic, @conditions)
  @add_requirement(query, first, root)
  root
}

// Only a mandatory part gets one. Its clauses go from `first` up to `root`.
inline fn Gatherer.add_requirement(edit self, query: Query<Condition>, first: Size, root: Size) {
  pass_mark = query.pass_mark()
  if pass_mark > 0 {
    @requirements.push(Requirement { first, root, pass_mark, is_lenient: query.is_lenient() })
  }
}

fn bare(formula: Formula) -> read Formula {
  if formula is :opposite(inner) { inner } else { formula }
}

fn position_in(formula: Formula) -> Size {
  :condition(at) = bare(formula) else panic("a condition's formula is a condition")
  at
}

fn parts_in(formula: Formula) -> [Part] {
  :any_of(_, parts) = bare(formula) else panic("a group's formula is a group")
  parts
}
