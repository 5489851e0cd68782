// What it takes for a plan to be a query's translation, and why it then means the same.
part of translations

// The plan has the query's formula, and a requirement for each mandatory part and for no other.
pub spec fn is_plan_of<Condition: Owned + Equal>(
  plan: Plan,
  query: Query<Condition>,
  conditions: [Condition],
) -> Bool {
  required = query.mandatory_parts()
  translates_to(query, plan.formula, conditions)
    and plan.mandatory.requirements.size == required.size
    and every at in 0..required.size {
      enforces(plan.mandatory.requirements[at], required[at], plan.mandatory.logic, conditions)
    }
}

spec fn enforces<Condition: Owned + Equal>(
  requirement: Requirement,
  part: Query<Condition>,
  logic: Logic,
  conditions: [Condition],
) -> Bool {
  requirement.pass_mark == part.pass_mark()
    and requirement.is_lenient == part.is_lenient()
    and stands_for(part, requirement.root, logic, conditions)
}

// Whether a clause has a query's conditions, negations and groups, in the same places.
spec fn stands_for<Condition: Owned + Equal>(
  query: Query<Condition>,
  root: Int,
  logic: Logic,
  conditions: [Condition],
) -> Bool {
  decreases query.node_count()
  claim if result { 0 <= root < logic.clauses.size }

  if not (0 <= root < logic.clauses.size) { return false }
  clause = logic.clauses[root]
  match query.shape {
    :condition(condition, _) => clause is :condition(at)
      and at < conditions.size
      and (conditions[at] == condition or identical(conditions[at], condition))
    :negation(inner) => clause is :opposite(at) and stands_for(inner, at, logic, conditions)
    :all_of(_, parts) => clause is :all_of(roots)
      and roots.size == parts.size
      and every at in 0..parts.size { stands_for(parts[at], roots[at], logic, conditions) }
    :any_of(_, parts) => clause is :any_of(roots)
      and roots.size == parts.size
      and every at in 0..parts.size { stands_for(parts[at], roots[at], logic, conditions) }
  }
}

spec fn all_stand_for<Condition: Owned + Equal>(
  parts: [Query<Condition>],
  roots: [Size],
  logic: Logic,
  conditions: [Condition],
) -> Bool {
  roots.size == parts.size
    and every at in 0..parts.size { stands_for(parts[at], roots[at], logic, conditions) }
}

// Each group keeps its strictness and its parts' weights, and an "and" becomes the opposite of an
// "or" of opposites. Two opposites in a row cancel out.
spec fn translates_to<Condition: Owned + Equal>(
  query: Query<Condition>,
  formula: Formula,
  conditions: [Condition],
) -> Bool {
  decreases query.node_count()
  claim if result { not (formula is :opposite(:opposite(_))) }

  match query.shape {
    // A condition that holds a NaN isn't equal to itself.
    :condition(condition, _) => formula is :condition(at)
      and at < conditions.size
      and (conditions[at] == condition or identical(conditions[at], condition))
    :negation(inner) => not (formula is :opposite(:opposite(_)))
      and translates_to(inner, flipped(formula), conditions)
    :any_of(strictness, parts) => formula is :any_of(mean, translated)
      and identical(mean, Mean.of(strictness))
      and translated.size == parts.size
      and has_shares(translated, strictness, parts)
      and every at in 0..parts.size { translates_to(parts[at], translated[at].formula, conditions) }
    :all_of(strictness, parts) => formula is :opposite(:any_of(mean, opposites))
      and identical(mean, Mean.of(strictness))
      and opposites.size == parts.size
      and has_shares(opposites, strictness, parts)
      and every at in 0..parts.size {
        translates_to(parts[at], flipped(opposites[at].formula), conditions)
      }
  }
}

// Whether it's the query's formula or the opposite, which have their conditions in the same places.
spec fn is_formula_for<Condition: Owned + Equal>(
  query: Query<Condition>,
  formula: Formula,
  conditions: [Condition],
) -> Bool {
  translates_to(query, formula, conditions) or translates_to(query, flipped(formula), conditions)
}

spec fn has_shares<Condition: Owned>(
  translated: [Part],
  strictness: Strictness,
  parts: [Query<Condition>],
) -> Bool {
  identical(translated.map(part => part.share), shares_for(strictness, parts))
}

// What `negate` returns.
spec fn flipped(formula: Formula) -> Formula {
  if formula is :opposite(inner) { inner } else { :opposite(formula) }
}

// Whether a gatherer has kept all that it had, and gained just the requirements for these parts.
spec fn adds<Condition: Owned + Equal>(
  before: Gatherer<Condition>,
  after: Gatherer<Condition>,
  required: [Query<Condition>],
) -> Bool {
  count = before.requirements.size
  identical(before.conditions, after.conditions)
    and begins(before.logic.clauses, after.logic.clauses)
    and after.requirements.size == count + required.size
    and every at in 0..after.requirements.size {
      if at < count {
        identical(after.requirements[at], before.requirements[at])
      } else {
        enforces(after.requirements[at], required[at - count], after.logic, after.conditions)
      }
    }
}

spec fn begins<Condition: Owned>(earlier: [Condition], later: [Condition]) -> Bool {
  earlier.size <= later.size and every at in 0..earlier.size { identical(earlier[at], later[at]) }
}

// A formula keeps its meaning as more conditions are listed.
proof fn formula_survives<Condition: Owned + Equal>(
  query: Query<Condition>,
  formula: Formula,
  earlier: [Condition],
  later: [Condition],
) {
  require translates_to(query, formula, earlier), begins(earlier, later)
  decreases query.node_count()
  claim translates_to(query, formula, later)

  match query.shape {
    :condition(_, _) => {}
    :negation(inner) => formula_survives(inner, flipped(formula), earlier, later)
    :any_of(_, parts) => if formula is :any_of(_, translated) {
      prove every at in 0..parts.size {
        translates_to(parts[at], translated[at].formula, later)
      } by {
        formula_survives(parts[at], translated[at].formula, earlier, later)
      }
    }
    :all_of(_, parts) => if formula is :opposite(:any_of(_, opposites)) {
      prove every at in 0..parts.size {
        translates_to(parts[at], flipped(opposites[at].formula), later)
      } by {
        formula_survives(parts[at], flipped(opposites[at].formula), earlier, later)
      }
    }
  }
}

// Every clause keeps its meaning as more are added.
proof fn clauses_survive<Condition: Owned + Equal>(
  logic: Logic,
  later: Logic,
  conditions: [Condition],
) {
  require begins(logic.clauses, later.clauses)
  claim every query: Query<Condition> {
    every root in 0..logic.clauses.size {
      if stands_for(query, root, logic, conditions) { stands_for(query, root, later, conditions) }
    }
  } by {
    clause_survives(query, root, logic, later, conditions)
  }
}

proof fn clause_survives<Condition: Owned + Equal>(
  query: Query<Condition>,
  root: Int,
  logic: Logic,
  later: Logic,
  conditions: [Condition],
) {
  require stands_for(query, root, logic, conditions)
  require begins(logic.clauses, later.clauses)
  decreases query.node_count()
  claim stands_for(query, root, later, conditions)

  match query.shape {
    :condition(_, _) => {}
    :negation(inner) => if logic.clauses[root] is :opposite(at) {
      clause_survives(inner, at, logic, later, conditions)
    }
    :all_of(_, parts) | :any_of(_, parts) => if logic.clauses[root] is :all_of(roots)
        | :any_of(roots) {
      prove every at in 0..parts.size { stands_for(parts[at], roots[at], later, conditions) } by {
        clause_survives(parts[at], roots[at], logic, later, conditions)
      }
    }
  }
}

// An item's grades, in the order that a plan lists the conditions.
pub spec fn row_of(conditions: [Int], grades: [Score?]) -> [Score?] {
  conditions.map(condition => if 0 <= condition < grades.size {
    grades[condition]
  } else {
    some(Score(0))
  })
}

// A plan gives each item the query's range, and excludes just the items that the query does.
pub proof fn plan_means_the_same(
  plan: Plan,
  query: Query<Int>,
  conditions: [Int],
  grades: [Score?],
) {
  require is_plan_of(plan, query, conditions)

  spec row = row_of(conditions, grades)

  claim plan.formula.score(row, false) == range_end(query, grades, false)
  claim plan.formula.score(row, true) == range_end(query, grades, true)
  claim keeps_out(query, grades) == not plan.mandatory.admits(row)
  claim keeps_out(query, grades)
    or is_unconfirmed(query, grades) == plan.mandatory.needs_confirming(row)

  scores_the_same(query, plan.formula, conditions, grades, false)  // The low is the same.
  scores_the_same(query, plan.formula, conditions, grades, true)   // And so is the high.
  required = query.mandatory_parts()
  prove every at in 0..required.size {
    every is_at_best: Bool {
      plan.mandatory.requirements[at].is_met(plan.mandatory.logic, row, is_at_best)
        == passes_at(required[at], false, required[at].pass_mark(), grades, is_at_best)
    }
  } by {
    passes_the_same(
      required[at],
      plan.mandatory.requirements[at].root,
      plan.mandatory.logic,
      conditions,
      false,
      required[at].pass_mark(),
      grades,
      is_at_best,
    )
  }
}

proof fn scores_the_same(
  query: Query<Int>,
  formula: Formula,
  conditions: [Int],
  grades: [Score?],
  is_high: Bool,
) {
  require translates_to(query, formula, conditions)
  decreases query.node_count()

  spec row = row_of(conditions, grades)

  claim formula.score(row, is_high) == range_end(query, grades, is_high)

  match query.shape {
    :condition(_, _) => {}
    :negation(inner) => scores_the_same(inner, flipped(formula), conditions, grades, not is_high)
    :any_of(_, parts) => if formula is :any_of(_, translated) {
      prove every at in 0..parts.size {
        translated[at].formula.score(row, is_high) == range_end(parts[at], grades, is_high)
      } by {
        scores_the_same(parts[at], translated[at].formula, conditions, grades, is_high)
      }

      prove translated.map(part => part.formula.score(row, is_high))
        == parts.map(part => range_end(part, grades, is_high))
    }
    :all_of(_, parts) => if formula is :opposite(:any_of(_, opposites)) {
      prove every at in 0..parts.size {
        opposites[at].formula.score(row, not is_high) == 1 - range_end(parts[at], grades, is_high)
      } by {
        scores_the_same(parts[at], flipped(opposites[at].formula), conditions, grades, is_high)
      }

      prove opposites.map(part => part.formula.score(row, not is_high))
        == parts.map(part => Score(1 - range_end(part, grades, is_high)))
    }
  }
}

proof fn passes_the_same(
  query: Query<Int>,
  root: Size,
  logic: Logic,
  conditions: [Int],
  is_negated: Bool,
  mark: Score,
  grades: [Score?],
  is_at_best: Bool,
) {
  require stands_for(query, root, logic, conditions)
  decreases query.node_count()

  spec row = row_of(conditions, grades)

  claim logic.passes(root, is_negated, mark, row, is_at_best)
    == passes_at(query, is_negated, mark, grades, is_at_best)

  match query.shape {
    :condition(_, _) => {}
    :negation(inner) => if logic.clauses[root] is :opposite(at) {
      passes_the_same(inner, at, logic, conditions, not is_negated, mark, grades, is_at_best)
    }
    :all_of(_, parts) | :any_of(_, parts) => if logic.clauses[root] is :all_of(roots)
        | :any_of(roots) {
      prove every at in 0..parts.size {
        logic.passes(roots[at], is_negated, mark, row, is_at_best)
          == passes_at(parts[at], is_negated, mark, grades, is_at_best)
      } by {
        passes_the_same(
          parts[at],
          roots[at],
          logic,
          conditions,
          is_negated,
          mark,
          grades,
          is_at_best,
        )
      }
    }
  }
}
