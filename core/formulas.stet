// The tree that scores an item. It needs no "and", since that's the opposite of an "or" of
// opposites.
import ./means { Average, Mean, Share, Total }
import ./scores { Answer, Score, agrees, bound_of, end_of, extends, opposite }

part proofs/formulas

// A condition is named by its position in an item's list of grades.
pub type Formula = condition(Size) | opposite(Formula) | any_of(Mean, List<Part>)

pub data Part { share: Share, formula: Formula }

// One end of an item's range, if every one of its conditions were asked for.
pub spec fn Formula.score(self, grades: [Score?], is_high: Bool) -> Score {
  match self {
    :condition(at) => end_of(grades, at, is_high)
    :opposite(inner) => 1 - inner.score(grades, not is_high)
    :any_of(mean, parts) =>
      mean.of_parts(shares_of(parts), parts.map(part => part.formula.score(grades, is_high)))
  }
}

// Where one end of a range can still end up, and the cheapest condition that it's waiting for.
// There's none once the floor has met the ceiling.
pub data Outlook {
  floor: Score,
  ceiling: Score,
  next: Size?,
  // The same for each part of a group, or of the group that this is the opposite of.
  parts: List<Outlook> = [],
}

// Whether this and all of its parts only wait for grades that haven't been asked for.
pub spec fn Outlook.waits_for_unasked(self, known: [Answer]) -> Bool {
  (if @next is some(at) { at < known.size and known[at] == :unasked } else { true })
    and every part in @parts { part.waits_for_unasked(known) }
}

// The most or the least that one end of a range could come to. This gives what `outlook` does
// without allocating, and is all that most items need.
pub fn Formula.bound(self, known: [Answer], is_upper: Bool, is_high: Bool) -> Score {
  claim result == @bounded(known, is_upper, is_high)

  match self {
    :condition(at) => bound_of(known[at], is_upper, is_high)
    :opposite(inner) => opposite(inner.bound(known, not is_upper, not is_high))
    :any_of(mean, parts) if mean.is_average() => {
      var average = Average {}
      for at, part in parts {
        invariant average.holds(shares_of(parts), bounds_of(parts, known, is_upper, is_high), at)

        average.add(part.share, part.bound(known, is_upper, is_high))
      }

      average.finish()
    }
    :any_of(mean, parts) => {
      var total: Total = 0.0
      for at, part in parts {
        invariant identical(
          total,
          mean.total_of(shares_of(parts), bounds_of(parts, known, is_upper, is_high), at),
        )

        total = mean.add(total, part.share, part.bound(known, is_upper, is_high))
      }

      mean.finish(total)
    }
  }
}

// Most parts are a condition or its opposite, and a call for each would be most of the work.
inline fn Part.bound(self, known: [Answer], is_upper: Bool, is_high: Bool) -> Score {
  claim result == @formula.bounded(known, is_upper, is_high)

  match @formula {
    :condition(at) => bound_of(known[at], is_upper, is_high)
    :opposite(:condition(at)) => opposite(bound_of(known[at], not is_upper, not is_high))
    else => @formula.bound(known, is_upper, is_high)
  }
}

pub fn Formula.outlook(self, known: [Answer], costs: [Size], is_high: Bool) -> Outlook {
  claim result.floor == @bounded(known, false, is_high)
    and result.ceiling == @bounded(known, true, is_high)
  claim (result.next is none) == (result.floor == result.ceiling)
  claim result.waits_for_unasked(known)

  match self {
    :condition(at) if known[at] is :unasked => Outlook { floor: 0, ceiling: 1, next: at }
    :condition(at) => {
      grade = bound_of(known[at], false, is_high)
      Outlook { floor: grade, ceiling: grade, next: none }
    }
    :opposite(inner) => {
      Outlook { floor, ceiling, next, parts } = inner.outlook(known, costs, not is_high)
      Outlook { floor: opposite(ceiling), ceiling: opposite(floor), next, parts }
    }
    :any_of(mean, parts) => {
      outlooks = parts.map(part => part.formula.outlook(known, costs, is_high))
      group_outlook(mean, parts, outlooks, costs)
    }
  }
}

fn group_outlook(
  mean: Mean,
  parts: [Part],
  take outlooks: List<Outlook>,
  costs: [Size],
) -> Outlook {
  require outlooks.size == parts.size

  spec floors = (old outlooks).map(outlook => outlook.floor)
  spec ceilings = (old outlooks).map(outlook => outlook.ceiling)

  claim result.floor == mean.of_parts(shares_of(parts), floors)
  claim result.ceiling == mean.of_parts(shares_of(parts), ceilings)
  claim (result.next is none) == (result.floor == result.ceiling)
  claim result.parts == old outlooks
  claim result.next is none or any part in result.parts { part.next == result.next }

  (floor, ceiling) = if mean.is_average() {
    var least = Average {}, most = Average {}
    for at, part in parts {
      invariant least.holds(shares_of(parts), floors, at)
      invariant most.holds(shares_of(parts), ceilings, at)

      least.add(part.share, outlooks[at].floor)
      most.add(part.share, outlooks[at].ceiling)
    }

    (least.finish(), most.finish())
  } else {
    var least: Total = 0.0, most: Total = 0.0
    for at, part in parts {
      invariant identical(least, mean.total_of(shares_of(parts), floors, at))
      invariant identical(most, mean.total_of(shares_of(parts), ceilings, at))

      least = mean.add(least, part.share, outlooks[at].floor)
      most = mean.add(most, part.share, outlooks[at].ceiling)
    }

    (mean.finish(least), mean.finish(most))
  }

  if floor == ceiling {
    return Outlook { floor, ceiling, next: none, parts: outlooks }
  }

  var next: Size? = none
  for at, part in parts {
    if mean.can_lift(floor, part.share, outlooks[at].ceiling) {
      next = cheaper(next, outlooks[at].next, costs)
    }
  }

  if next is none {
    panic("an unsettled group has an unsettled part that can lift it")
  }

  Outlook { floor, ceiling, next, parts: outlooks }
}

// Of two conditions that cost the same, this returns the first.
pub fn cheaper(first: Size?, second: Size?, costs: [Size]) -> Size? {
  a = first else return second
  b = second else return first
  if costs[b] < costs[a] { b } else { a }
}
