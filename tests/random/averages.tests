// Compares an averaging group's score with the exact average, on random weights and grades.
import nearmiss { Score, Strictness, Weight, all_of, any_of, search_with_unknowns, want }
import random { Rng }
import ../support/generators { pick }

data Part { weight: Weight, grade: Score? }

// A few small weights put many averages on a half-millionth. They're scaled to any size, and one
// may be a little off, which puts the average closer to the half than a float can tell.
fn random_parts(edit rng: Rng) -> List<Part> {
  scale = 1 + rng.below(1 << rng.below(60))
  var parts = List.filled_by(1 + rng.below(7), at => Part {
    weight: Weight.units(scale * (rng.below(8) + if at == 0 { 1 } else { 0 })),
    grade: if rng.below(6) == 0 { none } else { Score.units(rng.below(1_000_001)) },
  })

  if rng.below(4) == 0 { parts[0].weight += 0.000001 }
  parts
}

fn range_of(parts: [Part], is_and: Bool, strictness: Strictness) -> List<Score> {
  wanted = List.filled_by(parts.size, at => want(at, cost: at % 2).weighted(parts[at].weight))
  query = if is_and { all_of(wanted, strictness) } else { any_of(wanted, strictness) }
  matches = search_with_unknowns([0], query, (_, at) => parts[at].grade, minimum: 0)
  [matches[0].low, matches[0].high]
}

test "an average goes to the nearest millionth, whatever the order or the connective" (seed: u64) {
  var rng = random.new(seed)
  for _ in 0..20 {
    var parts = random_parts(edit rng)
    ends = range_of(parts, true, :average)
    weight = parts.sum(part => i128(part.weight.units))
    for end, score in ends {
      sum = parts.sum(part => i128(part.weight.units) * (part.grade?.units else (end * 1_000_000)))
      expect 2 * (weight * score.units - sum).abs() <= weight
    }

    rng.shuffle(edit parts)
    strictness = pick<Strictness>(edit rng, [:average, :p(1)])
    expect range_of(parts, rng.below(2) == 0, strictness) == ends
  }
}
