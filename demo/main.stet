// Looks for a quiet flat near a park and under budget, first strictly and then with partial credit.
import nearmiss { Query, Score, Strictness, all_of, any_of, search, want, yes_if }
import time { Date }
import nearmiss/curves

data Flat {
  name: Text,
  rent: F64,
  decibels: F64,
  minutes_to_park: F64,
  free_from: Date,
  features: List<Feature>,
}

type Feature = pets_allowed | garden | balcony | basement

type Wish = quiet | near_park | rent_up_to(F64) | free_by(Date) | has(Feature)

fn grade(flat: Flat, wish: Wish) -> Score {
  match wish {
    :quiet => curves.at_most(flat.decibels, 45.0, :bell(10.0))
    :near_park => curves.at_most(minutes_to_park(flat), 10.0, :exponential(10.0))
    :rent_up_to(budget) => curves.at_most(flat.rent, budget, :linear(200.0))
    :free_by(date) => curves.on_or_before(flat.free_from, date, :linear(14.0))
    :has(feature) => yes_if(flat.features.has(feature))
  }
}

// This stands in for a slow call to a route planner.
fn minutes_to_park(flat: Flat) -> F64 {
  Console.print("  (planning a walk from {flat.name})")
  flat.minutes_to_park
}

fn wishes(strictness: Strictness) -> Query<Wish> {
  all_of(
    [
      want(Wish.quiet),
      want(Wish.near_park, cost: 100),
      want(Wish.rent_up_to(1500.0)).weighted(2),
      want(Wish.free_by(march(1))),
      any_of([want(Wish.has(:garden)), want(Wish.has(:balcony))], :strict).weighted(0.5),
      want(Wish.has(:basement)).negated(),
      want(Wish.has(:pets_allowed)).mandatory().weighted(0),
    ],
    strictness,
  )
}

fn march(day: Int) -> Date { Date.of(2027, 3, day) else panic("that's a day in March") }

fn flat(
  name: Str,
  rent: F64,
  decibels: F64,
  minutes_to_park: F64,
  day: Int,
  features: [Feature],
) -> Flat {
  Flat { name, rent, decibels, minutes_to_park, free_from: march(day), features }
}

fn main() {
  flats = [
    flat("Elm Street", 1520.0, 42.0, 6.0, 1, [:pets_allowed, :balcony]),
    flat("Station Road", 1100.0, 68.0, 4.0, 1, [:pets_allowed]),
    flat("Park View", 1450.0, 40.0, 2.0, 1, [:garden]),
    flat("Mill Lane", 1400.0, 48.0, 13.0, 8, [:pets_allowed, :garden]),
    flat("The Vaults", 1250.0, 38.0, 9.0, 1, [:pets_allowed, :basement]),
    flat("Harbor Lofts", 2100.0, 44.0, 5.0, 20, [:pets_allowed, :balcony]),
  ]

  Console.print("Flats that meet every wish:")
  perfect = search(flats, wishes(:strict), grade, minimum: 1)
  Console.print("  {perfect.size} found")

  Console.print("The two that come closest:")
  for found in search(flats, wishes(:p(2)), grade, top: 2) {
    Console.print("  {found.score} {found.item.name}")
    for loss in found.losses {
      wish = if loss.is_negated { "not {loss.condition}" } else { "{loss.condition}" }
      Console.print("    -{loss.amount} {wish}, graded {loss.grade}")
    }
  }
}
