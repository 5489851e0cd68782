// What a query's averaging groups promise. rounding.stet has the arithmetic behind it.
part of queries

// Each end of an averaging group's range is the exact average of its parts', to the nearest
// millionth. A half goes to the even one.
pub proof fn average_is_exact(query: Query<Int>, grades: [Score?], is_high: Bool) {
  require averaged_weight(query) > 0
  claim means.is_nearest(
    range_end(query, grades, is_high).units,
    weighted_sum(query, grades, is_high),
    averaged_weight(query),
  )

  match query.shape {
    :all_of(strictness, parts) | :any_of(strictness, parts) => {
      shares = shares_for(strictness, parts)
      (ends, lacks) = (ends_of(parts, grades, is_high), end_lacks_of(parts, grades, is_high))
      prove Mean.of(strictness).is_average()
      sums_match(parts, shares, grades, is_high, parts.size)
      means.average_is_nearest(shares, ends)
      means.average_of_lacks(shares, ends, lacks)
    }
    else => {}
  }
}

// So the same exact average gives the same score, in any two averaging groups and at either end.
pub proof fn equal_averages_tie(
  queries: [Query<Int>; 2],
  grades: [List<Score?>; 2],
  is_high: [Bool; 2],
) {
  require averaged_weight(queries[0]) > 0, averaged_weight(queries[1]) > 0
  require weighted_sum(queries[0], grades[0], is_high[0]) * averaged_weight(queries[1])
    == weighted_sum(queries[1], grades[1], is_high[1]) * averaged_weight(queries[0])
  claim range_end(queries[0], grades[0], is_high[0]) == range_end(queries[1], grades[1], is_high[1])

  // Each is nearest to the same fraction, so neither is over the other.
  average_is_exact(queries[0], grades[0], is_high[0])
  average_is_exact(queries[1], grades[1], is_high[1])
  means.nearest_rises(
    range_end(queries[0], grades[0], is_high[0]).units,
    weighted_sum(queries[0], grades[0], is_high[0]),
    averaged_weight(queries[0]),
    range_end(queries[1], grades[1], is_high[1]).units,
    weighted_sum(queries[1], grades[1], is_high[1]),
    averaged_weight(queries[1]),
  )
  means.nearest_rises(
    range_end(queries[1], grades[1], is_high[1]).units,
    weighted_sum(queries[1], grades[1], is_high[1]),
    averaged_weight(queries[1]),
    range_end(queries[0], grades[0], is_high[0]).units,
    weighted_sum(queries[0], grades[0], is_high[0]),
    averaged_weight(queries[0]),
  )
}

proof fn sums_match(
  parts: [Query<Int>],
  shares: [means.Share],
  grades: [Score?],
  is_high: Bool,
  count: Int,
) {
  require 0 <= count <= parts.size == shares.size
  require every at in 0..parts.size { shares[at].weight == parts[at].weight }
  claim means.weight_of(shares, count) == parts[..count].sum(part => part.weight.units)
  claim means.sum_of(shares, ends_of(parts, grades, is_high), count)
    == parts[..count].sum(part => part.weight.units * range_end(part, grades, is_high).units)

  if count > 0 { sums_match(parts, shares, grades, is_high, count - 1) }
}

// The parts of an averaging group. Any other query has none.
spec fn averaged_parts(query: Query<Int>) -> [Query<Int>] {
  match query.shape {
    :all_of(strictness, parts) | :any_of(strictness, parts) => if strictness == :average
        or strictness == :p(1) {
      parts
    } else {
      []
    }
    else => []
  }
}

spec fn averaged_weight(query: Query<Int>) -> Int {
  averaged_parts(query).sum(part => part.weight.units)
}

spec fn weighted_sum(query: Query<Int>, grades: [Score?], is_high: Bool) -> Int {
  averaged_parts(query).sum(part => part.weight.units * range_end(part, grades, is_high).units)
}
