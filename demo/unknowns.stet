// README.md's example of a search with unknown grades.
import nearmiss { Order, Score, all_of, search_with_unknowns, want, yes_if }
import nearmiss/curves

data Flat { name: Text, rent: F64, decibels: F64?, allows_pets: Bool? }

type Wish = in_budget | quiet | allows_pets

// Where the listing doesn't say, `try` returns none.
fn grade(flat: Flat, wish: Wish) -> Score? {
  match wish {
    :in_budget => curves.at_most(flat.rent, 1500.0, :linear(200.0))
    :quiet => curves.at_most(try flat.decibels, 45.0, :linear(10.0))
    :allows_pets => yes_if(try flat.allows_pets)
  }
}

fn main() {
  flats = [
    Flat { name: "Mill Lane", rent: 1400.0, decibels: none, allows_pets: true },
    Flat { name: "Park View", rent: 1450.0, decibels: 40.0, allows_pets: false },
    Flat { name: "Elm Street", rent: 1500.0, decibels: 49.0, allows_pets: none },
  ]

  pets = want(Wish.allows_pets).mandatory_leniently().weighted(0)
  query = all_of([want(Wish.in_budget), want(Wish.quiet), pets], :average)

  for order in [Order.cautious, :hopeful] {
    Console.print("{order}:")
    for found in search_with_unknowns(flats, query, grade, order: order) {
      mark = if found.is_unconfirmed { ", unconfirmed" } else { "" }
      Console.print("  {found.low} to {found.high} {found.item.name}{mark}")
      for loss in found.losses {
        reason = if loss.grade is some(given) { "graded {given}" } else { "unknown" }
        Console.print("    lost {loss.amount} on {loss.condition}, {reason}")
      }

      for wish in found.to_find_out { Console.print("    find out: {wish}") }
    }
  }
}
