// Scores are exact decimals, so that ties are real ties and losses add up to the last digit.

// How well something is met, from 0 for not at all to 1 for fully.
pub type Score = AnyScore where 0 <= it <= 1
pub type AnyScore = Decimal(6)

pub fn opposite(score: Score) -> Score { 1 - score }

// What a search has been told about one of an item's conditions.
pub type Answer = unasked | unknown | graded(Score)

// A grade of none is unknown.
pub fn answer_of(grade: Score?) -> Answer {
  if grade is some(score) { :graded(score) } else { :unknown }
}

// There are two kinds of doubt, and so two flags wherever a score is worked out. `is_high` picks an
// end of the range that the unknown grades leave. `is_upper` picks the most or the least that this
// end could come to, once the rest are asked for.
pub fn bound_of(answer: Answer, is_upper: Bool, is_high: Bool) -> Score {
  if answer is :graded(grade) { return grade }
  is_full = if answer is :unasked { is_upper } else { is_high }
  if is_full { 1 } else { 0 }
}

// One end of a condition's range, if it were asked for.
pub spec fn end_of(grades: [Score?], at: Int, is_high: Bool) -> Score {
  if 0 <= at < grades.size {
    grades[at] else if is_high { 1 } else { 0 }
  } else {
    0
  }
}

// Whether these could be an item's grades, given the answers so far. As in `end_of`, a grade past
// the end of the list is 0.
pub spec fn agrees(known: [Answer], grades: [Score?]) -> Bool {
  every at in 0..known.size {
    known[at] == :unasked or known[at] == answer_of(if at < grades.size { grades[at] } else { 0 })
  }
}

// Whether `later` knows all that `earlier` does.
pub spec fn extends(earlier: [Answer], later: [Answer]) -> Bool {
  earlier.size <= later.size
    and every at in 0..earlier.size { earlier[at] == :unasked or later[at] == earlier[at] }
}
