// Times searches of many items, and of wide and deep queries.
import nearmiss {
  Order, Query, Score, Strictness, all_of, any_of, search, search_with_unknowns, want,
}

// An item is a number, and its grades are a hash of that and the condition.
fn grade(item: Int, condition: Int) -> Score {
  var mixed =
    (u64.wrap(item) *% 0x9e37_79b9_7f4a_7c15) +% (u64.wrap(condition) *% 0xc2b2_ae3d_27d4_eb4f)
  mixed = (mixed ^ (mixed >> 31)) *% 0xbf58_476d_1ce4_e5b9
  Score.units(Int((mixed >> 20) % 1_000_001))
}

// Eight conditions, of which the last two have the given cost.
fn typical(strictness: Strictness, cost: Size) -> Query<Int> {
  all_of(
    [
      want(0).weighted(2),
      want(1).mandatory(0.1),
      any_of([want(2), want(3), want(4)], strictness),
      want(5).negated(),
      want(6, cost),
      want(7, cost),
    ],
    strictness,
  )
}

fn wide(count: Size, cost: Size, strictness: Strictness = :p(2)) -> Query<Int> {
  all_of(List.filled_by(count, at => want(at, cost)), strictness)
}

// An "and" of two-part "or"s, whose conditions are all costly.
fn pairs(count: Size, strictness: Strictness) -> Query<Int> {
  parts = List.filled_by(count, at => any_of([want(2 * at, 1), want(2 * at + 1, 1)], strictness))
  all_of(parts, strictness)
}

fn deep(depth: Size, cost: Size) -> Query<Int> {
  var query = want(0, cost)
  for at in 1..depth {
    query = if at % 2 == 0 {
      all_of([query, want(at, cost)])
    } else {
      any_of([query, want(at, cost)])
    }
  }

  query
}

// If it's given an order, a tenth of the grades are unknown.
fn measure(
  name: Str,
  item_count: Size,
  query: Query<Int>,
  top: Size = 10,
  shortlist: [Int] = [],
  order: Order? = none,
) {
  items = List.filled_by(item_count, index => index)
  var calls = 0
  started = Clock.monotonic()
  best = if order is some(chosen) {
    search_with_unknowns(
      items,
      query,
      (item, condition) => {
        calls += 1
        score = grade(item, condition)
        if score.units % 10 == 0 { none } else { score }
      },
      top,
      order: chosen,
      shortlist: shortlist,
    )[0].score
  } else {
    search(items, query, (item, condition) => {
      calls += 1
      grade(item, condition)
    }, top, shortlist: shortlist)[0].score
  }

  elapsed = Clock.monotonic() - started
  Console.print("{name}: {item_count} items, {calls} grades, {elapsed.ms()} ms, best {best}")
}

fn main() {
  measure("average", 1_000_000, typical(:average, 0))
  measure("p = 2", 1_000_000, typical(:p(2), 0))
  measure("p = 2, two costly", 1_000_000, typical(:p(2), 1))
  measure("p = 1.37", 1_000_000, typical(:p(1.37), 0))
  measure("p = 50", 1_000_000, typical(:p(50), 0))
  measure("strict", 1_000_000, typical(:strict, 0))
  measure("1000 wide", 1000, wide(1000, 0))
  measure("1000 wide, all costly", 20, wide(1000, 1))
  measure("1000 wide, all costly, p = 1.37", 1, wide(1000, 1, :p(1.37)))
  measure("500 pairs, all costly", 1, pairs(500, :p(2)))
  measure("500 pairs, all costly, p = 1.37", 1, pairs(500, :p(1.37)))
  measure("100,000 wide", 1, wide(100_000, 0))
  measure("1000 deep", 1000, deep(1000, 0))
  measure("100 deep, all costly", 100, deep(100, 1))
  hundred = List.filled_by(100, at => at * 10_000)
  measure("100 shortlisted", 1_000_000, typical(:p(2), 1), 10, hundred)
  measure("100 shortlisted, top 0", 1_000_000, typical(:p(2), 1), 0, hundred)
  measure("cautious", 1_000_000, typical(:p(2), 0), order: :cautious)
  measure("hopeful, two costly", 1_000_000, typical(:p(2), 1), order: :hopeful)
  measure("cautious, 1000 wide, all costly", 20, wide(1000, 1), order: :cautious)
}
