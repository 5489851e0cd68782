// Examples of searches with a shortlist.
import nearmiss {
  Loss, Match, Order, Query, RangedLoss, Score, all_of, any_of, search, search_with_unknowns, want,
}
import ../support/helpers { look_up }
import ../support/recording { record }

data Flat { name: Text, cheap: Score, quiet: Score? }

type Wish = cheap | quiet

data Offline {}

fn flat(name: Str, cheap: Score, quiet: Score?) -> Flat { Flat { name, cheap, quiet } }

fn grade_if_known(item: Flat, wish: Wish) -> Score? {
  if wish == :cheap { item.cheap } else { item.quiet }
}

fn grade(item: Flat, wish: Wish) -> Score { grade_if_known(item, wish) else panic("it's known") }

const ash = 0
const birch = 1
const cedar = 2
const dale = 3
const elm = 4
const fir = 5

const flats: List<Flat> = [
  flat("Ash", 1, 0.8),
  flat("Birch", 0.4, 0.2),
  flat("Cedar", 1, 1),
  flat("Dale", 0.6, 0.8),
  flat("Elm", 0, 0),
  flat("Fir", 0.2, 0.4),
]

fn cheap_and_quiet(quiet_cost: Size = 0) -> Query<Wish> {
  all_of([want(Wish.cheap), want(Wish.quiet, quiet_cost)], :average)
}

fn scores(matches: [Match<Flat, Wish>]) -> List<(Text, Score)> {
  matches.map(found => (copy found.item.name, found.score))
}

fn loss(condition: Wish, given: Score, amount: Score) -> Loss<Wish> {
  Loss { condition, is_negated: false, grade: given, amount }
}

// Returns the name and the condition of each grade that a search asked for, in order.
fn asked(query: Query<Wish>, top: Size, shortlist: [Int]) -> List<(Text, Wish)> {
  recording = record(flats, query, grade, top, shortlist: shortlist)
  recording.asked.map(((index, wish)) => (copy flats[index].name, wish))
}

test "a shortlisted item follows the top, and is explained" {
  matches = search(flats, cheap_and_quiet(), grade, top: 2, shortlist: [birch])
  expect scores(matches) == [("Cedar", 1), ("Ash", 0.9), ("Birch", 0.3)]
  expect matches[2].index == birch
  expect matches[2].losses == [loss(:quiet, 0.2, 0.4), loss(:cheap, 0.4, 0.3)]
  expect scores(search(flats, cheap_and_quiet(), grade, top: 2, shortlist: []))
    == [("Cedar", 1), ("Ash", 0.9)]
}

test "the rest of a shortlist comes best first, and each item once" {
  shortlist = [fir, ash, birch, fir, 99, dale]
  expect scores(search(flats, cheap_and_quiet(), grade, top: 2, shortlist: shortlist))
    == [("Cedar", 1), ("Ash", 0.9), ("Dale", 0.7), ("Birch", 0.3), ("Fir", 0.3)]
}

test "a position that the list doesn't have is ignored" {
  shortlist = [each(-1, flats.size, Int.min_value(), Int.max_value())]
  expect scores(search(flats, cheap_and_quiet(), grade, 1, shortlist: shortlist)) == [("Cedar", 1)]
  expect asked(cheap_and_quiet(), 0, shortlist) == []
  expect search(flats[..0], cheap_and_quiet(), grade, each(0, 1), shortlist: [0]).is_empty()
}

test "a shortlisted item is returned under the minimum, even with no credit" {
  matches = search(flats, cheap_and_quiet(), grade, 10, minimum: 0.8, shortlist: [elm])
  expect scores(matches) == [("Cedar", 1), ("Ash", 0.9), ("Elm", 0)]
  expect matches[2].losses == [loss(:cheap, 0, 0.5), loss(:quiet, 0, 0.5)]
}

test "the top 0 is just the shortlist, and no other item is graded" {
  query = cheap_and_quiet(each(0, 100))
  expect scores(search(flats, query, grade, top: 0, shortlist: [dale])) == [("Dale", 0.7)]
  expect asked(query, 0, [dale]) == [("Dale", :cheap), ("Dale", :quiet)]
}

test "a costly condition is graded once for a shortlisted item, and for no more of the others" {
  query = cheap_and_quiet(100)
  expect scores(search(flats, query, grade, top: 1, shortlist: [birch, cedar]))
    == [("Cedar", 1), ("Birch", 0.3)]
  expect asked(query, 1, [birch, cedar]).filter(call => call.1 == :quiet).map(call => copy call.0)
    == ["Ash", "Cedar", "Birch"]

  // Ash was already asked about, before it lost.
  expect asked(query, 1, [ash]) == asked(query, 1, [])
}

fn grade_all_but_birch(item: Flat, wish: Wish) -> Score {
  if item.name == "Birch" and wish == :quiet { fail Offline {} }
  grade(item, wish)
}

test "a grading that fails for a shortlisted item fails the search" {
  query = cheap_and_quiet(100)
  expect scores(search(flats, query, grade_all_but_birch, top: 1)) == [("Cedar", 1)]
  expect search(flats, query, grade_all_but_birch, top: 1, shortlist: [birch]) fails Offline {}
}

test "a shortlisted item that fails a mandatory part is left out, and isn't graded further" {
  query = all_of([want(Wish.cheap).mandatory(0.5), want(Wish.quiet, cost: 100)], :average)
  top: Size = each(0, 1)
  expect scores(search(flats, query, grade, top, shortlist: [birch, cedar, dale]))
    == [("Cedar", 1), ("Dale", 0.7)]
  expect not asked(query, top, [birch]).has(("Birch", :quiet))
}

test "a query that can't be met is refused with a shortlist too" {
  expect search(flats, any_of<Wish>([]), grade, each(0, 1), shortlist: [ash]) fails _
}

test "with unknown grades, a shortlist follows the search's order" {
  items = [
    flat("Ash", 1, 1),
    flat("Birch", 0.2, none),
    flat("Cedar", 0.4, 0.4),
    flat("Dale", 0.8, 0.8),
  ]
  on_cheap = RangedLoss { condition: Wish.cheap, is_negated: false, grade: 0.2, amount: 0.4 }
  on_quiet = RangedLoss { condition: Wish.quiet, is_negated: false, grade: none, amount: 0.5 }

  cautious =
    search_with_unknowns(items, cheap_and_quiet(), grade_if_known, 1, shortlist: [birch, cedar])
  expect cautious.map(found => (found.index, found.low, found.high))
    == [(ash, 1, 1), (cedar, 0.4, 0.4), (birch, 0.1, 0.6)]
  expect cautious[2].losses == [on_quiet, on_cheap]
  expect cautious[2].to_find_out == [:quiet]

  hopeful = search_with_unknowns(
    items,
    cheap_and_quiet(),
    grade_if_known,
    1,
    order: :hopeful,
    shortlist: [birch, cedar],
  )

  expect hopeful.map(found => found.index) == [ash, birch, cedar]
  expect hopeful[1].losses == [on_cheap]
}

test "a shortlisted item's unknown fails a mandatory part, and is unconfirmed in a lenient one" {
  (items, order) = ([flat("Ash", 1, none)], each(Order.all))
  (strict, lenient) = (want(Wish.quiet).mandatory(), want(Wish.quiet).mandatory_leniently())
  expect search_with_unknowns(items, strict, grade_if_known, 0, 1, order, [ash]).is_empty()
  expect search_with_unknowns(items, lenient, grade_if_known, 0, 1, order, [ash])
      .map(found => found.is_unconfirmed)
    == [true]
}

const pairs: List<List<Score>> = [[0.2, 1], [1, 1], [0.4, 0], [0, 0]]

test "the rest of a shortlist is graded after the top, in the list's order" {
  query = all_of([want(0), want(1, cost: 5)], :average)
  recording = record(pairs, query, look_up, top: 1, shortlist: [3, 0])
  expect recording.entries.map(entry => (entry.index, entry.score)) == [(1, 1), (0, 0.6), (3, 0)]
  expect recording.asked == [(0, 0), (1, 0), (2, 0), (3, 0), (1, 1), (0, 1), (3, 1)]
}

test "for the top 0, each shortlisted item is settled before the next is graded at all" {
  expect asked(cheap_and_quiet(100), 0, [dale, birch])
    == [("Birch", :cheap), ("Birch", :quiet), ("Dale", :cheap), ("Dale", :quiet)]
}

test "the top 0 returns the shortlist best first, and grades it in the list's order" {
  query = all_of([want(0), want(1, cost: 5)], :average)
  recording = record(pairs, query, look_up, top: 0, shortlist: [3, 0])
  expect recording.entries.map(entry => (entry.index, entry.score)) == [(0, 0.6), (3, 0)]
  expect recording.asked == [(0, 0), (0, 1), (3, 0), (3, 1)]
}

test "for the top 0, an item that fails a free mandatory part gets no costly grade" {
  query = all_of([want(0).mandatory(0.1), want(1, cost: 5)], :average)
  recording = record(pairs, query, look_up, top: 0, shortlist: [3, 0])
  expect recording.entries.map(entry => (entry.index, entry.score)) == [(0, 0.6)]
  expect recording.asked == [(0, 0), (0, 1), (3, 0)]
}

test "for the top 0, a repeated or missing position adds nothing, and no shortlist gives nothing" {
  query = all_of([want(0), want(1, cost: 5)], :average)
  recording = record(pairs, query, look_up, top: 0, shortlist: [3, 3, 4, -1])
  expect recording.entries.map(entry => (entry.index, entry.score)) == [(3, 0)]
  expect recording.asked == [(3, 0), (3, 1)]

  without = record(pairs, query, look_up, top: 0)
  expect without.entries == [] and without.asked == []
}

test "for the top 0, a shortlist with an unknown grade follows the search's order" {
  items: List<List<Score?>> = [[0.2, none], [1, 1], [0.4, 0], [0, 0]]
  query = all_of([want(0), want(1, cost: 5)], :average)

  cautious = search_with_unknowns(items, query, look_up, top: 0, shortlist: [0, 2])
  expect cautious.map(found => (found.index, found.low, found.high, copy found.to_find_out))
    == [(2, 0.2, 0.2, []), (0, 0.1, 0.6, [1])]

  hopeful = search_with_unknowns(items, query, look_up, top: 0, order: :hopeful, shortlist: [0, 2])
  expect hopeful.map(found => (found.index, found.low, found.high, copy found.to_find_out))
    == [(0, 0.1, 0.6, [1]), (2, 0.2, 0.2, [])]
}
