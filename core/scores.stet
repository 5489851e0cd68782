// Scores are exact decimals, so that ties are real ties and losses add up to the last digit.

// How well something is met, from 0 for not at all to 1 for fully.
pub type Score = Decimal(6) where 0 <= it <= 1

pub fn opposite(score: Score) -> Score { 1 - score }

// The best or the worst that a grade could be, where none is one that hasn't been asked for.
pub fn bound_of(grade: Score?, is_upper: Bool) -> Score {
  grade else if is_upper { 1 } else { 0 }
}
