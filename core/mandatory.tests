// Compares judging the requirements together with judging each on its own, on any nest at all.
import random { Rng }
import ./requirements { Clause }

const condition_count = 12

// They're coarse, so that a grade is often just at a mark.
fn random_tenths(edit rng: Rng, least: Int) -> Score {
  Score.units((least + rng.below(11 - least)) * 100_000)
}

// Adds about `size` clauses, and returns the outermost.
fn grow(edit rng: Rng, size: Int, edit logic: Logic, edit requirements: List<Requirement>) -> Size {
  first = logic.clauses.size
  clause: Clause = if size <= 1 {
    :condition(rng.below(condition_count))
  } else if rng.below(4) == 0 {
    :opposite(grow(edit rng, size - 1, edit logic, edit requirements))
  } else {
    var parts = List<Size>()
    count = if rng.below(20) == 0 { 0 } else { 1 + rng.below(3) }
    largest = rng.below(3)
    for at in 0..count {
      parts.push(
        grow(
          edit rng,
          if at == largest % count { size - 2 } else { rng.below(5) },
          edit logic,
          edit requirements,
        )
      )
    }

    if rng.below(2) == 0 { :all_of(parts) } else { :any_of(parts) }
  }

  root = logic.clauses.size
  logic.add(clause)
  if rng.below(3) == 0 {
    requirements.push(Requirement {
      first,
      root,
      pass_mark: random_tenths(edit rng, 1),
      is_lenient: rng.below(2) == 0,
    })
  }

  root
}

test "together or apart, the requirements fail alike and wait for the same condition" (seed: u64) {
  var rng = random.new(seed), logic = Logic.new(), requirements = List<Requirement>()
  for _ in 0..=rng.below(2) {
    _ = grow(edit rng, rng.below(30), edit logic, edit requirements)
  }

  costs = List.filled_by(condition_count, _ => Size(rng.below(3)))
  purpose = each(Purpose.all)
  parts = Mandatory { logic, requirements, is_deep: each(false, true) }

  var known = List<Answer>.filled(condition_count, :unasked)
  for _ in 0..2 * condition_count {
    var next: Size? = none, is_failed = false
    for requirement in requirements {
      match requirement.verdict(logic, known, costs, purpose) {
        :met => {}
        :failed => is_failed = true
        :open(at) => next = cheaper(next, at, costs)
      }
    }

    expect parts.has_failed(known, costs, purpose) == is_failed
    expect parts.next_condition(known, costs, purpose) == next

    at = if next is some(needed) and rng.below(2) == 0 {
      needed
    } else {
      rng.below(condition_count)
    }

    known[at] = if rng.below(4) == 0 { :unknown } else { :graded(random_tenths(edit rng, 0)) }
  }
}
