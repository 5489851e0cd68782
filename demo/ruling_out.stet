// README.md's example of ruling out a graded condition.
import nearmiss { Score, search, want }
import nearmiss/curves

type Wish = near_motorway

// A flat is just its minutes from the motorway.
fn grade(minutes: F64, _wish: Wish) -> Score { curves.at_most(minutes, 10.0, :exponential(10.0)) }

fn main() {
  flats = [5.0, 15.0, 20.0, 30.0, 120.0]
  query = want(Wish.near_motorway).negated().mandatory(0.5)
  for found in search(flats, query, grade) { Console.print("{found.score} {found.item} minutes") }
}
