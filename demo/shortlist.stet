// README.md's example of a shortlist.
import nearmiss { Score, all_of, search, want }

data Flat { name: Text, cheap: Score, quiet: Score }

type Wish = cheap | quiet

fn grade(flat: Flat, wish: Wish) -> Score {
  match wish {
    :cheap => flat.cheap
    :quiet => flat.quiet
  }
}

fn main() {
  flats = [
    Flat { name: "Mill Lane", cheap: 1, quiet: 0.8 },
    Flat { name: "Park View", cheap: 0.4, quiet: 0.2 },
    Flat { name: "Elm Street", cheap: 0.6, quiet: 0.8 },
  ]

  query = all_of([want(Wish.cheap), want(Wish.quiet)], :average)
  for found in search(flats, query, grade, top: 1, shortlist: [1]) {
    Console.print("{found.score} {found.item.name}")
    for loss in found.losses { Console.print("  lost {loss.amount} on {loss.condition}") }
  }
}
