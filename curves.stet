// Grades a number or a date by how close it comes to what was wanted. What's in range gets 1, and
// the grade fades with the distance outside it.

pub module

import time { Date }
import ./core/scores

// These are the same types as in nearmiss.
pub type Score = scores.Score
pub type AnyScore = scores.AnyScore

// It's in the number's own units, or in days for a date. 0 makes a sharp edge, where every miss
// gets no credit. Check a computed one with `Distance.of`, since a fade panics on any other float.
pub type Distance = F64 where 0.0 <= it <= F64.max_value()

// How fast a miss loses credit. Each case holds the distance at which the grade is one half.
pub type Fade =
  // A straight line, which reaches 0 at twice that distance.
  | linear(Distance)
  // Halves again with each such distance, and rounds to 0 at about 21 times it.
  | exponential(Distance)
  // A Gaussian curve, which forgives small misses, and rounds to 0 at about 4.6 times it.
  | bell(Distance)

// Any grade for these would be a guess, and a low one would count in an item's favor if negated.
pub type Ungradable = not_a_number | backward_range

pub Ungradable is Shown {
  fn text(self) -> Text {
    match self {
      :not_a_number => "can't grade closeness to or from NaN"
      :backward_range => "the range ends before it starts"
    }
  }
}

// The range includes its ends, which may be infinite.
pub fn between(value: F64, low: F64, high: F64, fade: Fade) -> Score fails Ungradable {
  claim fails == (value.is_nan() or not (low <= high))
  claim if succeeds { is_grade_for(low <= value <= high, fade, result) }
  claim never panics

  if value.is_nan() or low.is_nan() or high.is_nan() { fail :not_a_number }
  if low > high { fail :backward_range }

  if value < low {
    grade_miss(low - value, fade)
  } else if value > high {
    grade_miss(value - high, fade)
  } else {
    1
  }
}

pub fn at_most(value: F64, limit: F64, fade: Fade) -> Score fails Ungradable {
  claim fails == (value.is_nan() or limit.is_nan())
  claim if succeeds { is_grade_for(value <= limit, fade, result) }
  claim never panics

  between(value, -F64.infinity(), limit, fade)
}

pub fn at_least(value: F64, limit: F64, fade: Fade) -> Score fails Ungradable {
  claim fails == (value.is_nan() or limit.is_nan())
  claim if succeeds { is_grade_for(value >= limit, fade, result) }
  claim never panics

  between(value, limit, F64.infinity(), fade)
}

pub fn near(value: F64, target: F64, fade: Fade) -> Score fails Ungradable {
  claim fails == (value.is_nan() or target.is_nan())
  claim if succeeds { is_grade_for(value == target, fade, result) }
  claim never panics

  between(value, target, target, fade)
}

// The range includes both of its days.
pub fn between_dates(date: Date, first: Date, last: Date, fade: Fade) -> Score fails Ungradable {
  claim fails == (first > last)
  claim if succeeds { is_grade_for(first <= date <= last, fade, result) }
  claim never panics

  if first > last { fail :backward_range }

  min(on_or_after(date, first, fade), on_or_before(date, last, fade))
}

pub fn on_or_before(date: Date, last: Date, fade: Fade) -> Score {
  claim is_grade_for(date <= last, fade, result)
  claim never panics

  if date <= last { 1 } else { grade_miss(F64(time.days_between(last, date)), fade) }
}

pub fn on_or_after(date: Date, first: Date, fade: Fade) -> Score {
  claim is_grade_for(date >= first, fade, result)
  claim never panics

  on_or_before(first, date, fade)
}

pub fn near_date(date: Date, target: Date, fade: Fade) -> Score {
  claim is_grade_for(date == target, fade, result)
  claim never panics

  min(on_or_after(date, target, fade), on_or_before(date, target, fade))
}

// No miss is rounded up to 1, or it would pass as a mandatory condition.
fn grade_miss(miss: F64, fade: Fade) -> Score {
  credit = match fade {
    :linear(half) | :exponential(half) | :bell(half) if half == 0.0 => return 0
    :linear(half) => 1.0 - miss / half / 2.0
    :exponential(half) => (-miss / half).exp2()
    :bell(half) => (-(miss / half).powi(2)).exp2()
  }

  Score.units((credit * 1e6).round().to_int_clamped(0, 999_999))
}

// Full credit goes to just what's in range, and a distance of 0 gives the rest none.
spec fn is_grade_for(is_in_range: Bool, fade: Fade, grade: Score) -> Bool {
  is_sharp = match fade {
    :linear(half) | :exponential(half) | :bell(half) => half == 0.0
  }

  if is_in_range { grade == 1 } else if is_sharp { grade == 0 } else { grade < 1 }
}
