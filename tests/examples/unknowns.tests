// Examples of searches in which a grade may be unknown, which is none.
import nearmiss {
  Order, Query, RangedLoss, RangedMatch, Score, Weight, all_of, any_of, search_with_unknowns, want,
}
import ../support/recording { record_with_unknowns }

// A flat's grades go with the query's conditions, which are numbered from 0.
data Flat { name: Text, grades: List<Score?> }

fn flat(name: Str, take grades: List<Score?>) -> Flat { Flat { name, grades } }

fn grade_of(item: Flat, condition: Int) -> Score? { item.grades[condition] }

fn names(matches: [RangedMatch<Flat, Int>]) -> List<Text> {
  matches.map(found => copy found.item.name)
}

fn ranges(matches: [RangedMatch<Flat, Int>]) -> List<(Text, Score, Score)> {
  matches.map(found => (copy found.item.name, found.low, found.high))
}

fn lists(matches: [RangedMatch<Flat, Int>]) -> List<List<Int>> {
  matches.map(found => copy found.to_find_out)
}

fn loss(condition: Int, grade: Score?, amount: Score, is_negated: Bool = false) -> RangedLoss<Int> {
  RangedLoss { condition, is_negated, grade, amount }
}

// Returns the name and the condition of each grade that a search asked for, in order.
fn asked(flats: [Flat], query: Query<Int>, order: Order, top: Size = 10) -> List<(Text, Int)> {
  recording = record_with_unknowns(flats, query, grade_of, top, 0, order)
  recording.asked.map(((index, condition)) => (copy flats[index].name, condition))
}

const cheap = 0
const quiet = 1
const basement = 2

fn cheap_and_quiet() -> Query<Int> {
  all_of([want(cheap).weighted(2), want(quiet), want(basement).negated()], :average)
}

fn six_flats() -> List<Flat> {
  [
    flat("Blank", [none, none, none]),
    flat("Elm", [1, 0, 0]),
    flat("Ash", [1, none, 0]),
    flat("Cedar", [1, 0.6, none]),
    flat("Birch", [0.9, 0.8, 0]),
    flat("Dale", [1, 1, 0]),
  ]
}

test "by default, a search goes by the low, and then by the high" {
  flats = six_flats()
  matches = search_with_unknowns(flats, cheap_and_quiet(), grade_of)
  expect ranges(matches) == [
    ("Dale", 1, 1),
    ("Birch", 0.9, 0.9),
    ("Ash", 0.75, 1),
    ("Elm", 0.75, 0.75),
    ("Cedar", 0.65, 0.9),
  ]

  expect matches.all(found => found.score == found.low)
  expect matches[4].losses == [loss(basement, none, 0.25, is_negated: true), loss(quiet, 0.6, 0.1)]
  expect lists(matches) == [[], [], [quiet], [], [basement]]
}

test "a hopeful search goes by the high, and then by the low" {
  flats = six_flats()
  matches = search_with_unknowns(flats, cheap_and_quiet(), grade_of, order: :hopeful)
  expect names(matches) == ["Dale", "Ash", "Blank", "Birch", "Cedar", "Elm"]
  expect matches.all(found => found.score == found.high)
  expect matches[2].low == 0 and matches[2].high == 1
  expect matches[1].losses == []
  expect matches[4].losses == [loss(quiet, 0.6, 0.1)]
  expect lists(matches) == [[], [quiet], [cheap, quiet, basement], [], [basement], []]
}

test "the minimum applies to the end that the order picks" {
  (flats, query) = (six_flats(), cheap_and_quiet())
  expect names(search_with_unknowns(flats, query, grade_of, 10, 0.95, :hopeful))
    == ["Dale", "Ash", "Blank"]
  expect names(search_with_unknowns(flats, query, grade_of, 10, 0.95, :cautious)) == ["Dale"]
}

test "by default, a search returns the ten best, and the least credit is enough" {
  flats = List.filled_by(12, index => flat("{index}", [Score.units(index)]))
  expect search_with_unknowns(flats, want(0), grade_of).size == 10
  expect names(search_with_unknowns(flats[..2], want(0), grade_of)) == ["1"]
}

test "a loss is divided with the unknowns at the score's end" {
  (flats, query) = ([flat("A", [0.8, none])], all_of([want(cheap), want(quiet)], :p(2)))
  cautious = search_with_unknowns(flats, query, grade_of)
  hopeful = search_with_unknowns(flats, query, grade_of, order: :hopeful)
  expect ranges(cautious) == [("A", 0.278890, 0.858579)] and ranges(hopeful) == ranges(cautious)
  expect cautious[0].losses == [loss(quiet, none, 0.693375), loss(cheap, 0.8, 0.027735)]
  expect hopeful[0].losses == [loss(cheap, 0.8, 0.141421)]
}

test "strict logic can settle a score that has unknowns" {
  (garden, balcony) = (0, 1)
  query =
    all_of([any_of([want(garden), want(balcony)], :strict), want(basement).negated()], :strict)
  flats = [flat("A", [0, none, 0]), flat("B", [1, none, 0]), flat("C", [none, none, 1])]
  expect ranges(search_with_unknowns(flats, query, grade_of)) == [("B", 1, 1)]
  expect lists(search_with_unknowns(flats, query, grade_of)) == [[]]

  hopeful = search_with_unknowns(flats, query, grade_of, order: :hopeful)
  expect ranges(hopeful) == [("B", 1, 1), ("A", 0, 1)]
  expect lists(hopeful) == [[], [balcony]]
}

const pets = 1
const flooded = 2

fn with_filters(take allows_pets: Query<Int>) -> Query<Int> {
  is_dry = want(flooded).negated().mandatory()
  all_of([want(cheap), allows_pets.weighted(0), is_dry.weighted(0)], :average)
}

fn four_flats() -> List<Flat> {
  [flat("A", [1, none, 0]), flat("B", [0.8, 1, 0]), flat("C", [1, 0, 0]), flat("D", [1, 1, none])]
}

test "in both orders, an unknown fails a mandatory part" {
  (flats, query) = (four_flats(), with_filters(want(pets).mandatory()))
  expect names(search_with_unknowns(flats, query, grade_of, order: each(Order.all))) == ["B"]
}

test "a mandatory part's unknowns are at their worst for it, whatever is around it" {
  (flats, query) = ([flat("A", [none])], want(0).mandatory().negated())
  expect search_with_unknowns(flats, query, grade_of, 10, 0, each(Order.all)).is_empty()
}

test "each mention of an unknown is at its own worst, and it's graded once" {
  furnished = want(0, cost: each(0, 1))
  (flats, query) = ([flat("A", [none])], any_of([furnished, furnished.negated()], :average))
  matches = search_with_unknowns(flats, query, grade_of, minimum: 0)
  expect ranges(matches) == [("A", 0, 1)]
  expect matches[0].losses == [loss(0, none, 0.5), loss(0, none, 0.5, is_negated: true)]
  expect lists(matches) == [[0]]
  expect asked(flats, query, :cautious) == [("A", 0)]
}

test "a costly condition is only asked about for the items that the order may return" {
  park = 1
  query = all_of([want(cheap), want(park, cost: 100)], :average)
  flats = [flat("A", [1, none]), flat("B", [0.8, 1]), flat("C", [0.2, 1])]
  expect ranges(search_with_unknowns(flats, query, grade_of, top: 1)) == [("B", 0.9, 0.9)]
  expect asked(flats, query, :cautious, top: 1).filter(call => call.1 == park)
    == [("A", park), ("B", park)]

  expect ranges(search_with_unknowns(flats, query, grade_of, top: 1, order: :hopeful))
    == [("A", 0.5, 1)]
  expect asked(flats, query, :hopeful, top: 1).filter(call => call.1 == park) == [("A", park)]
  expect asked(flats, query, :hopeful, top: 0) == []
}

test "a costly condition that only moves the other end can break a tie" {
  query = any_of([want(0), want(1, cost: 1)], :strict)
  flats = [flat("A", [none, 0.2]), flat("B", [none, 0.7])]
  expect ranges(search_with_unknowns(flats, query, grade_of, top: 1, order: :hopeful))
    == [("B", 0.7, 1)]
}

fn marks(matches: [RangedMatch<Flat, Int>]) -> List<Bool> {
  matches.map(found => found.is_unconfirmed)
}

// Returns whether a flat with these grades is marked unconfirmed, or none if it's excluded.
fn mark_of(query: Query<Int>, grades: List<Score?>) -> Bool? {
  marks(search_with_unknowns([flat("A", grades)], query, grade_of, 10, 0, each(Order.all))).first()
}

test "a lenient part lets an unknown through, as unconfirmed" {
  (flats, query) = (four_flats(), with_filters(want(pets).mandatory_leniently()))
  matches = search_with_unknowns(flats, query, grade_of, order: each(Order.all))
  expect ranges(matches) == [("A", 1, 1), ("B", 0.8, 0.8)]
  expect marks(matches) == [true, false]
  expect matches[0].losses == []
  expect lists(matches) == [[pets], []]
}

test "a part that's made mandatory twice is lenient only if it was both times" {
  (flats, part) = (four_flats(), want(pets))
  query = with_filters(
    each(
      part.mandatory_leniently().mandatory(),
      part.mandatory().mandatory_leniently(),
      part.mandatory(0).mandatory_leniently(),
    )
  )

  expect names(search_with_unknowns(flats, query, grade_of, order: each(Order.all))) == ["B"]
}

test "a part that's made lenient twice keeps the higher mark" {
  (first, second): (Score, Score) = each((0.7, 0.2), (0.2, 0.7))
  query = want(0).mandatory_leniently(first).mandatory_leniently(second)
  (grade, mark): (Score?, Bool?) = each((none, true), (0.7, false), (0.699999, none))
  expect mark_of(query, [grade]) == mark
}

test "by default, a lenient part needs full credit" {
  expect mark_of(want(0).mandatory_leniently(), [0.999999]) is none
}

test "leniency doesn't loosen a mandatory part inside or around it" {
  query = each(
    all_of([want(0).mandatory(), want(1)]).mandatory_leniently(),
    all_of([want(0).mandatory_leniently(), want(1)]).mandatory(),
    want(0).mandatory_leniently().negated().negated().mandatory(),
  )

  expect mark_of(query, [none, 1]) is none
}

test "a costly condition is graded to settle a match's mark" {
  (cats, dogs) = (0, 1)
  query = any_of([want(cats), want(dogs, cost: 100)], :strict).mandatory_leniently()
  flats = [flat("A", [0, 0]), flat("B", [none, 0]), flat("C", [none, 1])]
  matches = search_with_unknowns(flats, query, grade_of, 10, 0, each(Order.all))
  expect ranges(matches) == [("C", 1, 1), ("B", 0, 1)]
  expect marks(matches) == [false, true]
  expect lists(matches) == [[], [cats]]

  // Here the range doesn't need it.
  filtered = all_of([query.weighted(0)])
  expect marks(search_with_unknowns(flats, filtered, grade_of)) == [true, false]
}

fn list_of(query: Query<Int>, grades: List<Score?>) -> List<Int> {
  lists(search_with_unknowns([flat("A", grades)], query, grade_of, 10, 0, each(Order.all)))[0]
}

test "conditions are listed in the order that the query first names them" {
  query = all_of([want(2).weighted(0), want(1).mandatory_leniently().weighted(0), want(0), want(2)])
  expect list_of(query, [none, none, none]) == [2, 1, 0]
}

test "a part isn't followed if it has no weight, or if its range is closed" {
  query = all_of([want(0), want(1).weighted(0), any_of([want(2), want(3)], :strict)])
  expect list_of(query, [none, none, none, 1]) == [0]
}

test "a weight counts however small it is" {
  parts = [
    want(0).weighted(Weight.units(Int.max_value())),
    want(1, cost: each(0, 1)).weighted(0.000001),
  ]
  expect list_of(all_of(parts, :p(50)), [none, none]) == [0, 1]
}

test "a weight that isn't in a group doesn't count" {
  expect list_of(want(0).weighted(0), [none]) == [0]
  expect list_of(all_of([want(0).weighted(0).negated().weighted(1)]), [none]) == [0]
}

test "a costly condition that can't move the range is still graded for the list" {
  query = any_of([want(0), want(1), want(2, cost: 5).weighted(0.5)], :strict)
  expect list_of(query, [none, 0.6, none]) == [0, 2]
  expect list_of(query, [none, 0.6, 1]) == [0]
}

test "every unknown in a lenient part is listed, if it's passed only at its best" {
  part = all_of([want(0), any_of([want(1), want(2, cost: 5)], :strict)]).mandatory_leniently()
  query = all_of([part.weighted(0)])
  expect list_of(query, [none, 1, none]) == [0, 2]
  expect list_of(query, [1, 1, none]) == []
}

test "for the list too, cheaper conditions go first, and the earlier of two that tie" {
  costs: [Size; 3] = [each(1..=3), each(1..=3), each(1..=3)]
  parts = [want(0)] + [1, 2, 3].map(at => want(at, costs[at - 1]))

  // The first part settles the range and the mark, so the others are only asked about for the list.
  query = all_of([all_of([want(0), any_of(parts)]).mandatory_leniently().weighted(0)])
  expected = [0] + [1, 2, 3].sorted_by(at => costs[at - 1])
  expect asked([flat("A", [none, 1, 1, 1])], query, each(Order.all)).map(call => call.1) == expected
}

test "a mandatory part is judged one mention at a time" {
  (flats, order) = ([flat("A", [none])], each(Order.all))
  parts = [want(0), want(0).negated()]
  impossible = all_of(parts, :strict).mandatory_leniently()
  matches = search_with_unknowns(flats, impossible, grade_of, 10, 0, order)
  expect ranges(matches) == [("A", 0, 1)]
  expect marks(matches) == [true]
  expect lists(matches) == [[0]]

  certain = any_of(parts, :strict).mandatory(0.5)
  expect search_with_unknowns(flats, certain, grade_of, 10, 0, order).is_empty()
}
