// Judges an item against all of a query's mandatory parts, and is the only place that chooses how.
//
// There are two ways, which give the same answers. requirements.stet judges one part on its own.
// That allocates nothing and often stops early, but it goes over a clause again for each mandatory
// part around it. nesting.stet judges the parts together, in one slower pass. So the two
// thresholds below only change how long a search takes.
import ./formulas { cheaper }
import ./nesting { Credit }
import ./requirements { Logic, Purpose, Requirement }
import ./scores { Answer, Score, agrees }

part proofs/mandatory

// A nest is deep if judging its parts on their own would make more than this many passes over the
// clauses. The two ways break even at about 4 if nothing fails, and this allows for stopping early.
const most_passes = 8

// Even in a deep nest, a part with no more clauses than this is tested for failure on its own. Most
// items that fail do so at the innermost parts, which then needn't wait for an allocation.
const most_clauses_alone = 16

// A requirement comes after those that are inside it.
pub type Mandatory {
  pub readonly logic: Logic,
  pub readonly requirements: List<Requirement>,
  is_deep: Bool,
}

pub fn Mandatory.new(take logic: Logic, take requirements: List<Requirement>) -> Mandatory {
  clauses_judged = requirements.sum(requirement => requirement.size())
  Mandatory { is_deep: clauses_judged > most_passes * logic.clauses.size, logic, requirements }
}

// Whether an item would pass them all, if every one of its conditions were asked for.
pub spec fn Mandatory.admits(self, grades: [Score?]) -> Bool {
  every requirement in @requirements { requirement.is_met(@logic, grades, requirement.is_lenient) }
}

// Whether it would fail one with its unknown grades at their worst.
pub spec fn Mandatory.needs_confirming(self, grades: [Score?]) -> Bool {
  any requirement in @requirements { not requirement.is_met(@logic, grades, false) }
}

// Whether an item is known to fail some part. A winner that fails when confirming is unconfirmed.
pub inline fn Mandatory.has_failed(self, known: [Answer], costs: [Size], purpose: Purpose) -> Bool {
  claim result == @is_failed(known, purpose)

  if @is_deep { return @has_failed_in_nest(known, costs, purpose) }
  @requirements.any(requirement => requirement.verdict(@logic, known, costs, purpose) == :failed)
}

// This has a loop of its own, since setting up `credits` for every item would slow a small query by
// up to a third.
fn Mandatory.has_failed_in_nest(self, known: [Answer], costs: [Size], purpose: Purpose) -> Bool {
  claim result == @is_failed(known, purpose)

  var credits = List<Credit>()
  for requirement in @requirements {
    is_failed = if requirement.size() <= most_clauses_alone {
      requirement.verdict(@logic, known, costs, purpose) == :failed
    } else {
      nesting.has_failed(requirement, @logic, known, purpose, edit credits)
    }

    if is_failed { return true }
  }

  false
}

// Returns the cheapest condition that the parts are waiting for.
pub fn Mandatory.next_condition(self, known: [Answer], costs: [Size], purpose: Purpose) -> Size? {
  claim if result is some(at) {
    at < known.size and known[at] == :unasked
  } else {
    @is_settled(known, purpose)
  }

  if @is_deep {
    return nesting.next_condition(@requirements, @logic, known, costs, purpose)
  }

  var next: Size? = none
  for requirement in @requirements {
    verdict = requirement.verdict(@logic, known, costs, purpose)
    if verdict is :open(at) { next = cheaper(next, at, costs) }
  }

  next
}

// Sets the flag of each condition in a lenient part that a winner passes only at its best.
//
// It judges the parts together even in a shallow nest. It can't stop at the first failure, so
// that's quicker from a few levels on.
pub fn Mandatory.flag_unconfirmed(self, known: [Answer], edit flags: List<Bool>) {
  // Outer parts go first, since one that's unconfirmed has all that those inside it would flag.
  var flagged_from = @logic.clauses.size, credits = List<Credit>()
  for requirement in reverse @requirements {
    if not requirement.is_lenient or requirement.root >= flagged_from { continue }
    if nesting.has_failed(requirement, @logic, known, :confirming, edit credits) {
      for clause in @logic.clauses[requirement.first..=requirement.root] {
        if clause is :condition(at) { flags[at] = true }
      }

      flagged_from = requirement.first
    }
  }
}
