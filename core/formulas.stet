// The tree that scores an item. It needs no "and", since that's the opposite of an "or" of
// opposites.
import ./means { Mean, Share, Total }
import ./scores { Score, opposite }

// A condition is named by its position in an item's list of grades.
pub type Formula = condition(Size) | opposite(Formula) | any_of(Mean, List<Part>)

pub data Part { share: Share, formula: Formula }

pub fn Formula.score(self, grades: [Score]) -> Score {
  match self {
    :condition(at) => grades[at]
    :opposite(inner) => opposite(inner.score(grades))
    :any_of(mean, parts) => {
      var total: Total = 0.0
      for part in parts {
        total = mean.add(total, part.share, part.formula.score(grades))
      }

      mean.finish(total)
    }
  }
}
