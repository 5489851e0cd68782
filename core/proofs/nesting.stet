// What it takes for a credit to give the verdicts that judging its clause would.
part of nesting

pub spec fn are_credits(credits: [Credit], logic: Logic, known: [Answer]) -> Bool {
  every clause, credit in credits { credit.describes(clause, logic, known) }
}

spec fn Credit.describes(self, clause: Size, logic: Logic, known: [Answer]) -> Bool {
  every question: Question {
    @decides(question) == question.is_decided(clause, logic, known)
  }
}

// The same for an "and" or an "or" of these parts.
spec fn Credit.describes_group(
  self,
  is_all: Bool,
  parts: [Size],
  logic: Logic,
  known: [Answer],
) -> Bool {
  every question: Question {
    @decides(question)
      == if (is_all != question.is_negated) == question.is_met {
        every part in parts { question.is_decided(part, logic, known) }
      } else {
        any part in parts { question.is_decided(part, logic, known) }
      }
  }
}

// Whether a clause, or its negation, is sure to meet a mark, or else sure to fail it.
data Question { is_negated: Bool, mark: Score, is_at_best: Bool, is_met: Bool } where mark > 0

spec fn Question.is_decided(self, clause: Size, logic: Logic, known: [Answer]) -> Bool {
  logic.must_end(clause, @is_negated, @mark, known, @is_at_best, @is_met)
}

spec fn Credit.decides(self, question: Question) -> Bool {
  credit = if question.is_negated { @opposite() } else { self }
  span = if question.is_at_best { credit.at_best } else { credit.at_worst }
  if question.is_met { span.floor >= question.mark } else { span.ceiling < question.mark }
}
