// A mandatory part of a query, and how to judge it on its own. That goes by plain logic, so no
// strictness or weight can let in an item that fails it, or keep out one that passes.
import ./formulas { cheaper }
import ./scores { Answer, Score, agrees, end_of, opposite }

part proofs/requirements

// A mandatory part, or anything inside one. It names its own parts by their positions in a Logic.
pub type Clause = condition(Size) | opposite(Size) | all_of(List<Size>) | any_of(List<Size>)

// Each clause is kept once, however many mandatory parts it's in, and comes after its own parts.
pub type Logic { pub readonly clauses: List<Clause> }
  claim every at, clause in @clauses { clause.has_parts_before(at) }

pub fn Logic.new() -> Logic { Logic { clauses: [] } }

pub fn Logic.add(edit self, take clause: Clause) {
  proved require clause.has_parts_before(@clauses.size)
  claim @clauses == old @clauses + [clause]

  @clauses.push(clause)
}

// A mandatory part is the clause at `root`, and those from `first` up to it are inside it.
// Each of its conditions counts as met if it gets the pass mark.
pub data Requirement { first: Size, root: Size, pass_mark: Score, is_lenient: Bool }
  where pass_mark > 0

// An item is judged once to admit it. If it wins, it's judged again to confirm it.
pub type Purpose = admitting | confirming

// Whether an item's unknown grades are taken at their best for it, or else at their worst.
pub inline fn Requirement.is_at_best(self, purpose: Purpose) -> Bool {
  purpose == :admitting and @is_lenient
}

// How many clauses it has.
pub fn Requirement.size(self) -> Int { @root - @first + 1 }

// Whether an item would meet it, if every one of its conditions were asked for. Each mention of an
// unknown one is at its best for that, or else at its worst.
pub spec fn Requirement.is_met(self, logic: Logic, grades: [Score?], is_at_best: Bool) -> Bool {
  logic.passes(@root, false, @pass_mark, grades, is_at_best)
}

pub spec fn Logic.passes(
  self,
  clause: Size,
  is_negated: Bool,
  mark: Score,
  grades: [Score?],
  is_at_best: Bool,
) -> Bool {
  decreases clause

  if clause >= @clauses.size { return false }
  match @clauses[clause] {
    :condition(at) if is_negated => 1 - end_of(grades, at, not is_at_best) >= mark
    :condition(at) => end_of(grades, at, is_at_best) >= mark
    :opposite(inner) => @passes(inner, not is_negated, mark, grades, is_at_best)
    :all_of(parts) | :any_of(parts) => if @clauses[clause].is_and(is_negated) {
      every part in parts { @passes(part, is_negated, mark, grades, is_at_best) }
    } else {
      any part in parts { @passes(part, is_negated, mark, grades, is_at_best) }
    }
  }
}

// A negated "or" is an "and" of the negated parts, and the other way around.
pub fn Clause.is_and(self, is_negated: Bool) -> Bool { (self is :all_of(_)) != is_negated }

// An open verdict has the cheapest condition that it's waiting for.
pub type Verdict = met | failed | open(Size)

pub fn Requirement.verdict(
  self,
  logic: Logic,
  known: [Answer],
  costs: [Size],
  purpose: Purpose,
) -> Verdict {
  claim (result == :met) == @is_decided(logic, known, purpose, true)
  claim (result == :failed) == @is_decided(logic, known, purpose, false)
  claim if result is :open(at) { at < known.size and known[at] == :unasked }

  logic.judge_quickly(@root, false, @pass_mark, known, costs, @is_at_best(purpose))
}

fn Logic.judge(
  self,
  clause: Size,
  is_negated: Bool,
  mark: Score,
  known: [Answer],
  costs: [Size],
  is_at_best: Bool,
) -> Verdict {
  decreases 2 * clause
  claim terminates
  claim (result == :met) == @must_end(clause, is_negated, mark, known, is_at_best, true)
  claim (result == :failed) == @must_end(clause, is_negated, mark, known, is_at_best, false)
  claim if result is :open(at) { at < known.size and known[at] == :unasked }

  match @clauses[clause] {
    :condition(at) => judge_condition(at, is_negated, mark, known, is_at_best)
    :opposite(inner) => @judge_quickly(inner, not is_negated, mark, known, costs, is_at_best)
    :all_of(parts) | :any_of(parts) => {
      is_and = @clauses[clause].is_and(is_negated)
      var next: Size? = none
      for done, part in parts {
        invariant every at in 0..done {
          not @must_end(parts[at], is_negated, mark, known, is_at_best, not is_and)
        }

        match @judge_quickly(part, is_negated, mark, known, costs, is_at_best) {
          :met => if not is_and { return :met }
          :failed => if is_and { return :failed }
          :open(at) => next = cheaper(next, at, costs)
        }
      }

      if next is some(at) { :open(at) } else if is_and { :met } else { :failed }
    }
  }
}

// Most clauses are a condition, and a call for each would be most of the work.
inline fn Logic.judge_quickly(
  self,
  clause: Size,
  is_negated: Bool,
  mark: Score,
  known: [Answer],
  costs: [Size],
  is_at_best: Bool,
) -> Verdict {
  decreases 2 * clause + 1
  claim terminates

  match @clauses[clause] {
    :condition(at) => judge_condition(at, is_negated, mark, known, is_at_best)
    // allow(deep-input): It goes no deeper than the query, and README.md says what depth is safe.
    else => @judge(clause, is_negated, mark, known, costs, is_at_best)
  }
}

inline fn judge_condition(
  at: Size,
  is_negated: Bool,
  mark: Score,
  known: [Answer],
  is_at_best: Bool,
) -> Verdict {
  credit: Score = match known[at] {
    :unasked => return :open(at)
    :unknown => if is_at_best { 1 } else { 0 }
    :graded(grade) => if is_negated { opposite(grade) } else { grade }
  }

  if credit >= mark { :met } else { :failed }
}
