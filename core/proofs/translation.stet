// What it takes for a plan to be a query's translation.
part of queries

// The plan has the query's formula, and a requirement for each mandatory part and for no other.
pub spec fn is_plan_of<Condition: Owned + Equal>(
  plan: Plan,
  query: Query<Condition>,
  conditions: [Condition],
) -> Bool {
  mandatory = query.mandatory_parts()
  translates_to(query, plan.formula, conditions)
    and plan.requirements.size == mandatory.size
    and every at in 0..mandatory.size { enforces(plan.requirements[at], mandatory[at], conditions) }
}

// Every mandatory part, however deep it is, which may include the whole query.
pub spec fn Query.mandatory_parts(self) -> [Query<Condition>] {
  within = match @shape {
    :condition(_, _) => []
    :negation(inner) => inner.mandatory_parts()
    :all_of(_, parts) | :any_of(_, parts) => parts.flat_map(part => part.mandatory_parts())
  }

  if @pass_mark > 0 { within + [self] } else { within }
}

spec fn enforces<Condition: Owned + Equal>(
  requirement: Requirement,
  part: Query<Condition>,
  conditions: [Condition],
) -> Bool {
  requirement.pass_mark == part.pass_mark and translates_to(part, requirement.formula, conditions)
}

// Each group keeps its strictness and its parts' weights, and an "and" becomes the opposite of an
// "or" of opposites. Two opposites in a row cancel out.
spec fn translates_to<Condition: Owned + Equal>(
  query: Query<Condition>,
  formula: Formula,
  conditions: [Condition],
) -> Bool {
  decreases query.node_count()
  claim if result { not (formula is :opposite(:opposite(_))) }

  match query.shape {
    // A condition that holds a NaN isn't equal to itself.
    :condition(condition, _) => formula is :condition(at)
      and at < conditions.size
      and (conditions[at] == condition or identical(conditions[at], condition))
    :negation(inner) => not (formula is :opposite(:opposite(_)))
      and translates_to(inner, flipped(formula), conditions)
    :any_of(strictness, parts) => formula is :any_of(mean, translated)
      and identical(mean, Mean.of(strictness))
      and translated.size == parts.size
      and has_shares(translated, strictness, parts)
      and every at in 0..parts.size { translates_to(parts[at], translated[at].formula, conditions) }
    :all_of(strictness, parts) => formula is :opposite(:any_of(mean, opposites))
      and identical(mean, Mean.of(strictness))
      and opposites.size == parts.size
      and has_shares(opposites, strictness, parts)
      and every at in 0..parts.size {
        translates_to(parts[at], flipped(opposites[at].formula), conditions)
      }
  }
}

spec fn has_shares<Condition: Owned>(
  translated: [Part],
  strictness: Strictness,
  parts: [Query<Condition>],
) -> Bool {
  identical(
    translated.map(part => part.share),
    Mean.of(strictness).shares_for(parts.map(part => part.weight)),
  )
}

spec fn Query.node_count(self) -> Int {
  claim result > 0

  match @shape {
    :condition(_, _) => 1
    :negation(inner) => 1 + inner.node_count()
    :all_of(_, parts) | :any_of(_, parts) => 1 + parts.sum(part => part.node_count())
  }
}

// What `negate` returns.
spec fn flipped(formula: Formula) -> Formula {
  if formula is :opposite(inner) { inner } else { :opposite(formula) }
}

// Whether a translator has kept all that it had, and gained just the requirements for these parts.
spec fn adds<Condition: Owned + Equal>(
  before: Translator<Condition>,
  after: Translator<Condition>,
  mandatory: [Query<Condition>],
) -> Bool {
  count = before.requirements.size
  begins(before.conditions, after.conditions)
    and after.requirements.size == count + mandatory.size
    and every at in 0..after.requirements.size {
      if at < count {
        identical(after.requirements[at], before.requirements[at])
      } else {
        enforces(after.requirements[at], mandatory[at - count], after.conditions)
      }
    }
}

spec fn begins<Condition: Owned>(earlier: [Condition], later: [Condition]) -> Bool {
  earlier.size <= later.size and every at in 0..earlier.size { identical(earlier[at], later[at]) }
}

// A formula keeps its meaning as more conditions are listed.
proof fn formula_survives<Condition: Owned + Equal>(
  query: Query<Condition>,
  formula: Formula,
  earlier: [Condition],
  later: [Condition],
) {
  require translates_to(query, formula, earlier), begins(earlier, later)
  decreases query.node_count()
  claim translates_to(query, formula, later)

  match query.shape {
    :condition(_, _) => {}
    :negation(inner) => formula_survives(inner, flipped(formula), earlier, later)
    :any_of(_, parts) => if formula is :any_of(_, translated) {
      prove every at in 0..parts.size {
        translates_to(parts[at], translated[at].formula, later)
      } by {
        formula_survives(parts[at], translated[at].formula, earlier, later)
      }
    }
    :all_of(_, parts) => if formula is :opposite(:any_of(_, opposites)) {
      prove every at in 0..parts.size {
        translates_to(parts[at], flipped(opposites[at].formula), later)
      } by {
        formula_survives(parts[at], flipped(opposites[at].formula), earlier, later)
      }
    }
  }
}

proof fn adds_more<Condition: Owned + Equal>(
  start: Translator<Condition>,
  middle: Translator<Condition>,
  end: Translator<Condition>,
  first: [Query<Condition>],
  second: [Query<Condition>],
) {
  require adds(start, middle, first), adds(middle, end, second)
  claim adds(start, end, first + second)

  count = start.requirements.size
  prove every at in count..middle.requirements.size {
    enforces(middle.requirements[at], first[at - count], end.conditions)
  } by {
    formula_survives(
      first[at - count],
      middle.requirements[at].formula,
      middle.conditions,
      end.conditions,
    )
  }
}
