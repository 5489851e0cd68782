// A slow model of a search with unknown grades. It guesses each mention of one, and leaves the rest
// to the plain search, which the other models check.
import nearmiss { Order, RangedLoss, Score, search, yes_if }
import ./helpers { look_up }
import ./plain_model { logic }
import ./recording { Entry }
import ./sketches { Shape, Sketch, condition_count, parts_of, query_of }

// Gives a condition's negated mentions a number of their own, and makes nothing mandatory.
pub fn by_mention(sketch: Sketch, is_negated: Bool = false) -> Sketch {
  shape: Shape = match sketch.shape {
    :condition(at) => :condition(if is_negated { condition_count + at } else { at })
    :negation(inner) => :negation(by_mention(inner, not is_negated))
    :all_of(strictness, parts) =>
      :all_of(strictness, parts.map(part => by_mention(part, is_negated)))
    :any_of(strictness, parts) =>
      :any_of(strictness, parts.map(part => by_mention(part, is_negated)))
  }

  Sketch { shape, weight: sketch.weight, pass_mark: none }
}

// An item's grades under those numbers.
pub fn guesses(item: [Score?], is_at_best: Bool) -> List<Score> {
  item.map(grade => grade else yes_if(is_at_best))
    + item.map(grade => grade else yes_if(not is_at_best))
}

// The score and the losses of a part, or of its negation, at one end of its range.
fn guessed(
  sketch: Sketch,
  is_negated: Bool,
  item: [Score?],
  is_at_best: Bool,
) -> (Score, List<RangedLoss<Int>>) {
  query = query_of(by_mention(sketch, is_negated), List<Size>.filled(2 * condition_count, 0))
  wanted = if is_negated { query.negated() } else { query }
  items = [guesses(item, is_at_best)]
  matches = search(items, wanted, look_up, minimum: 0) catch _ {
    panic("a sketch has no group that can't be met")
  }

  (
    matches[0].score,
    matches[0].losses.map(loss => RangedLoss {
      condition: loss.condition % condition_count,
      is_negated: loss.is_negated,
      grade: item[loss.condition % condition_count],
      amount: loss.amount,
    }),
  )
}

// An inner part comes before an outer one.
pub fn mandatory_parts(sketch: Sketch) -> List<Sketch> {
  inner = parts_of(sketch).flat_map(mandatory_parts)
  if sketch.pass_mark is none { inner } else { inner + [sketch] }
}

fn passes(part: Sketch, item: [Score?], is_at_best: Bool) -> Bool {
  logic(by_mention(part), guesses(item, is_at_best)) >= (part.pass_mark else 0)
}

fn unconfirmed_parts(sketch: Sketch, item: [Score?]) -> List<Sketch> {
  mandatory_parts(sketch).filter(part => part.is_lenient and not passes(part, item, false))
}

fn mentions(sketch: Sketch) -> List<Int> {
  if sketch.shape is :condition(at) { [at] } else { parts_of(sketch).flat_map(mentions) }
}

fn followed(sketch: Sketch, is_negated: Bool, item: [Score?]) -> List<Int> {
  if guessed(sketch, is_negated, item, false).0 == guessed(sketch, is_negated, item, true).0 {
    return []
  }

  match sketch.shape {
    :condition(at) => [at]
    :negation(inner) => followed(inner, not is_negated, item)
    :all_of(_, parts) | :any_of(_, parts) =>
      parts.filter(part => part.weight > 0).flat_map(part => followed(part, is_negated, item))
  }
}

pub fn model_list(sketch: Sketch, item: [Score?]) -> List<Int> {
  reached = followed(sketch, false, item) + unconfirmed_parts(sketch, item).flat_map(mentions)
  var listed = List<Int>()
  for at in mentions(sketch) {
    if item[at] is none and reached.has(at) { listed.push_unique(at) }
  }

  listed
}

// Every item that qualifies, best first.
pub fn model_search(
  sketch: Sketch,
  items: [List<Score?>],
  minimum: Score,
  order: Order,
) -> List<Entry<Int>> {
  var entries = List<Entry<Int>>()
  for index, item in items {
    (score, losses) = guessed(sketch, false, item, order == :hopeful)
    if score < minimum { continue }
    if mandatory_parts(sketch).any(part => not passes(part, item, part.is_lenient)) { continue }

    entries.push(Entry {
      index,
      score,
      low: guessed(sketch, false, item, false).0,
      high: guessed(sketch, false, item, true).0,
      is_unconfirmed: not unconfirmed_parts(sketch, item).is_empty(),
      losses,
      to_find_out: model_list(sketch, item),
    })
  }

  // Where one end ties, the sum of the two orders them by the other.
  entries.sorted_by(entry => (-entry.score.units, -entry.low.units - entry.high.units))
}

// The top, and then the other shortlisted items as a search for everything has them.
pub fn model_with_shortlist(
  sketch: Sketch,
  items: [List<Score?>],
  top: Size,
  minimum: Score,
  order: Order,
  shortlist: [Int],
) -> List<Entry<Int>> {
  best = copy model_search(sketch, items, minimum, order).first_items(top)
  everything = model_search(sketch, items, 0, order)
  best + everything.filter(entry => shortlist.has(entry.index) and not best.has(entry))
}
