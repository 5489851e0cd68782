// Judges nested mandatory parts all together, and gives the answers that judging each on its own
// would. mandatory.stet says when that's worth it.
//
// In plain logic an "and" has the credit of its worst part, and an "or" of its best. A clause's
// credit doesn't depend on a pass mark, so it's worked out once, and settles its verdict at any.
import ./requirements { Clause, Logic, Purpose, Requirement }
import ./scores { Answer, Score, bound_of, opposite }

part proofs/nesting

// Whether an item is known to fail a requirement. `credits` keeps the work for its next one.
pub inline fn has_failed(
  requirement: Requirement,
  logic: Logic,
  known: [Answer],
  purpose: Purpose,
  edit credits: List<Credit>,
) -> Bool {
  proved require are_credits(credits, logic, known)
  claim are_credits(credits, logic, known)
  claim result == requirement.is_decided(logic, known, purpose, false)

  credit = credit_at(requirement.root, logic, known, edit credits)
  credit.span_for(requirement, purpose).ceiling < requirement.pass_mark
}

// Returns the cheapest condition that the requirements are waiting for.
pub fn next_condition(
  requirements: [Requirement],
  logic: Logic,
  known: [Answer],
  costs: [Size],
  purpose: Purpose,
) -> Size? {
  claim if result is some(at) {
    at < known.size and known[at] == :unasked
  } else {
    every requirement in requirements { requirement.is_settled(logic, known, purpose) }
  }

  var credits = List<Credit>(), open = List<Requirement>()
  for requirement in requirements {
    credit = credit_at(requirement.root, logic, known, edit credits)
    if credit.is_open(requirement, purpose) { open.push(requirement) }
  }

  if open.is_empty() { return none }

  var unasked = List<Mention>()
  for clause in 0..credits.size {
    if logic.clauses[clause] is :condition(condition) and known[condition] == :unasked {
      unasked.push(Mention { clause, condition, cost: costs[condition] })
    }
  }

  unasked.sort_by_int(mention => mention.cost)
  unasked[first_needed(unasked, logic, credits, open, purpose)].condition
}

// A clause that's a condition.
data Mention { clause: Size, condition: Size, cost: Size }

// Returns the position of the cheapest mention that an open requirement is waiting for. Of two that
// cost the same, it's the one with the earlier requirement, and then the earlier one.
//
// A requirement waits for a mention if every clause between them is open at its pass mark. So each
// mention climbs outward, and keeps just the marks that are still open.
fn first_needed(
  cheapest_first: [Mention],
  logic: Logic,
  credits: [Credit],
  open: [Requirement],
  purpose: Purpose,
) -> Size {
  parents = parents_of(logic)
  var open_at = List<Requirement?>.filled(credits.size, none)
  for requirement in open { open_at[requirement.root] = requirement }

  // The marks that the last climb past each clause had. A later climb that has no other marks
  // can't find an earlier requirement, so it stops there.
  var tried = List.filled(credits.size, exactly(0))
  var best: Size? = none, best_root = credits.size
  for at, mention in cheapest_first {
    if best is some(found) and cheapest_first[found].cost < mention.cost { break }

    var clause = mention.clause, marks = credits[clause]
    while clause < best_root {
      is_opposite = logic.clauses[clause] is :opposite(_)
      marks = if is_opposite { marks.opposite() } else { marks.within(credits[clause]) }
      if tried[clause].covers(marks) { break }

      tried[clause] = marks
      if open_at[clause] is some(requirement) and marks.is_open(requirement, purpose) {
        best = at
        best_root = clause
        break
      }

      clause = parents[clause] else break
    }
  }

  best else panic("an open requirement is waiting for some condition")
}

fn parents_of(logic: Logic) -> List<Size?> {
  var parents = List<Size?>.filled(logic.clauses.size, none)
  for at, clause in logic.clauses {
    match clause {
      :condition(_) => {}
      :opposite(inner) => parents[inner] = at
      :all_of(parts) | :any_of(parts) => for part in parts { parents[part] = at }
    }
  }

  parents
}

// Returns a clause's credit. `credits` keeps those of the first few clauses for the next call.
fn credit_at(root: Size, logic: Logic, known: [Answer], edit credits: List<Credit>) -> Credit {
  proved require are_credits(credits, logic, known)
  claim are_credits(credits, logic, known) and result.describes(root, logic, known)

  while credits.size <= root { credits.push(next_credit(logic, known, credits)) }

  credits[root]
}

fn next_credit(logic: Logic, known: [Answer], earlier: [Credit]) -> Credit {
  proved require are_credits(earlier, logic, known)
  claim result.describes(earlier.size, logic, known)

  match logic.clauses[earlier.size] {
    :condition(at) => Credit {
      at_worst: span_of(known[at], false),
      at_best: span_of(known[at], true),
    }
    :opposite(inner) => earlier[inner].opposite()
    :all_of(parts) => {
      var credit = exactly(1)
      for done, part in parts {
        invariant credit.describes_group(true, parts[..done], logic, known)

        credit = credit.both(earlier[part])
      }

      credit
    }
    :any_of(parts) => {
      var credit = exactly(0)
      for done, part in parts {
        invariant credit.describes_group(false, parts[..done], logic, known)

        credit = credit.either(earlier[part])
      }

      credit
    }
  }
}

// The least and the most that a clause can come to, once the rest of its grades are asked for. It's
// open at the marks that are over its floor, up to its ceiling.
data Span { floor: Score, ceiling: Score }

// A clause's span with its unknown grades at their worst for it, and at their best.
pub data Credit { at_worst: Span, at_best: Span }

fn span_of(answer: Answer, is_at_best: Bool) -> Span {
  Span { floor: bound_of(answer, false, is_at_best), ceiling: bound_of(answer, true, is_at_best) }
}

fn exactly(score: Score) -> Credit {
  span = Span { floor: score, ceiling: score }
  Credit { at_worst: span, at_best: span }
}

fn Credit.span_for(self, requirement: Requirement, purpose: Purpose) -> Span {
  if requirement.is_at_best(purpose) { @at_best } else { @at_worst }
}

fn Credit.is_open(self, requirement: Requirement, purpose: Purpose) -> Bool {
  span = @span_for(requirement, purpose)
  span.floor < requirement.pass_mark <= span.ceiling
}

fn Credit.opposite(self) -> Credit {
  Credit { at_worst: @at_best.opposite(), at_best: @at_worst.opposite() }
}

fn Credit.both(self, other: Credit) -> Credit {
  Credit { at_worst: @at_worst.both(other.at_worst), at_best: @at_best.both(other.at_best) }
}

fn Credit.either(self, other: Credit) -> Credit {
  Credit { at_worst: @at_worst.either(other.at_worst), at_best: @at_best.either(other.at_best) }
}

// The marks at which this and the other are open.
fn Credit.within(self, other: Credit) -> Credit {
  Credit { at_worst: @at_worst.within(other.at_worst), at_best: @at_best.within(other.at_best) }
}

// Whether this is open at every mark that the other is.
fn Credit.covers(self, other: Credit) -> Bool {
  @at_worst.covers(other.at_worst) and @at_best.covers(other.at_best)
}

fn Span.opposite(self) -> Span {
  Span { floor: opposite(@ceiling), ceiling: opposite(@floor) }
}

fn Span.both(self, other: Span) -> Span {
  Span { floor: min(@floor, other.floor), ceiling: min(@ceiling, other.ceiling) }
}

fn Span.either(self, other: Span) -> Span {
  Span { floor: max(@floor, other.floor), ceiling: max(@ceiling, other.ceiling) }
}

fn Span.within(self, other: Span) -> Span {
  Span { floor: max(@floor, other.floor), ceiling: min(@ceiling, other.ceiling) }
}

fn Span.covers(self, other: Span) -> Bool {
  other.floor >= other.ceiling or (@floor <= other.floor and other.ceiling <= @ceiling)
}
