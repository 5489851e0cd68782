// This file is only here for its proofs, and the package's users can't import it.
import ./core/ranking { Candidate, Plan }
import ./core/scores { Score }

// A function that takes a closure is only proved for those that it's given. A table of grades
// stands for every closure that gives the same answer each time.
pub fn rank_table(plan: Plan, grades: [List<Score>], top: Size, minimum: Score) -> List<Candidate> {
  // Skipping evaluations never changes the top results.
  claim ranking.is_true_top(plan, grades, top, minimum, result)

  // An item that fails a mandatory condition is never returned.
  claim every winner in result {
    every requirement in plan.requirements { requirement.is_met(grades[winner.index]) }
  }

  ranked = ranking.rank(plan, grades.size, top, minimum, (index, at) => grades[index][at])
  prove ranking.all_agree(ranked.known, grades)
  ranked.winners
}
