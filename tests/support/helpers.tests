// Small helpers that several files share.
import nearmiss/curves { Fade }

// In most tests an item is a list of grades, and a condition is a position in it. It suits both
// searches, since a Grade may be optional.
pub fn look_up<Grade: Copy + Owned>(item: List<Grade>, at: Int) -> Grade { item[at] }

pub fn each_fade(distance: F64) -> Fade {
  each(Fade.linear(distance), :exponential(distance), :bell(distance))
}
