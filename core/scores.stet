// Scores are exact decimals, so that ties are real ties and losses add up to the last digit.

// How well something is met, from 0 for not at all to 1 for fully.
pub type Score = AnyScore where 0 <= it <= 1
pub type AnyScore = Decimal(6)

pub fn opposite(score: Score) -> Score { 1 - score }

// The best or the worst that a grade could be, where none is one that hasn't been asked for.
pub fn bound_of(grade: Score?, is_upper: Bool) -> Score {
  grade else if is_upper { 1 } else { 0 }
}

// Whether these could be an item's grades, given those that are known.
pub spec fn agrees(known: [Score?], grades: [Score]) -> Bool {
  every at in 0..known.size { known[at] is none or grades.get(at) == known[at] }
}

// Whether `later` knows all that `earlier` does.
pub spec fn extends(earlier: [Score?], later: [Score?]) -> Bool {
  earlier.size == later.size
    and every at in 0..earlier.size { earlier[at] is none or later[at] == earlier[at] }
}
