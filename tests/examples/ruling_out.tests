// What a mandatory negation of a curve keeps. An item is a number, and it's near if it's at
// most 10.
import nearmiss { Score, search, want }
import nearmiss/curves { Fade }
import ../support/helpers { each_fade }

fn kept(items: [F64], fade: Fade, pass_mark: Score = 1) -> List<(F64, Score)> {
  query = want(0).negated().mandatory(pass_mark)
  search(items, query, (item, _) => curves.at_most(item, 10.0, fade), items.size)
    .map(found => (found.item, found.score))
}

const flats = [5.0, 15.0, 20.0, 30.0, 120.0]

test "the default mark needs a grade of exactly 0, and a lower one doesn't" {
  expect flats.map(minutes => curves.at_most(minutes, 10.0, :exponential(10.0)))
    == [1, 0.707107, 0.5, 0.25, 0.000488]
  expect kept(flats, :exponential(10.0)) == []
  expect kept(flats, :exponential(10.0), 0.5) == [(120.0, 0.999512), (30.0, 0.75), (20.0, 0.5)]
}

test "a sharp edge keeps every miss, with full credit" {
  expect kept(flats, each_fade(0.0)) == [(15.0, 1), (20.0, 1), (30.0, 1), (120.0, 1)]
}

// The misses are whole numbers, so that rounding can't move one across the distance.
test "a mark of 0.5 keeps just the misses that reach the fade's distance" (
  distance: u8,
  misses: List<i16>,
) {
  items = (misses.map(miss => Int(miss)) + [distance - 1, distance]).map(miss => 10.0 + F64(miss))
  far = items.filter(item => item > 10.0 and item >= 10.0 + F64(distance))
  expect kept(items, each_fade(F64(distance)), 0.5).map(found => found.0).sorted() == far.sorted()
}

test "each fade reaches 0 where README.md says, and all misses beyond that tie" (drawn: u16) {
  distance = F64(drawn) + 0.25
  (fade, short, enough) = each(
    (Fade.linear(distance), 1.99, 2.0),
    (Fade.exponential(distance), 20.9, 21.0),
    (Fade.bell(distance), 4.5, 4.6),
  )

  items = [short, 100.0, enough, 1e9].map(distances => 10.0 + distances * distance)
  expect kept(items, fade) == items[1..].map(item => (item, Score(1)))
}
