// The tree that scores an item. It needs no "and", since that's the opposite of an "or" of
// opposites.
import ./means { Mean, Share, Total }
import ./scores { Score, bound_of, opposite }

// A condition is named by its position in an item's list of grades.
pub type Formula = condition(Size) | opposite(Formula) | any_of(Mean, List<Part>)

pub data Part { share: Share, formula: Formula }

// No grades that are still unknown could lift the score above this.
pub fn Formula.ceiling(self, known: [Score?]) -> Score { @bound(known, true) }

// Nor could they drop it below this.
pub fn Formula.floor(self, known: [Score?]) -> Score { @bound(known, false) }

pub fn Formula.is_settled(self, known: [Score?]) -> Bool { @floor(known) == @ceiling(known) }

pub fn Formula.bound(self, known: [Score?], is_upper: Bool) -> Score {
  match self {
    :condition(at) => bound_of(known[at], is_upper)
    :opposite(inner) => opposite(inner.bound(known, not is_upper))
    :any_of(mean, parts) => {
      var total: Total = 0.0
      for part in parts {
        total = mean.add(total, part.share, part.formula.bound(known, is_upper))
      }

      mean.finish(total)
    }
  }
}

// Lists the conditions that the score is waiting for. There's at least one, unless it's settled.
pub fn Formula.list_open(self, known: [Score?], edit open: List<Size>) {
  match self {
    :condition(at) => if known[at] is none { open.push(at) }
    :opposite(inner) => inner.list_open(known, edit open)
    :any_of(mean, parts) => {
      floor = @floor(known)
      if floor == @ceiling(known) { return }
      for part in parts {
        if mean.can_lift(floor, part.share, part.formula.ceiling(known)) {
          part.formula.list_open(known, edit open)
        }
      }
    }
  }
}
