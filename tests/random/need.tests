// Checks each grade that a search asks for against a plain model of what it's still waiting for.
import nearmiss { Order, Score, all_of, any_of, search, want, yes_if }
import random
import ../support/generators {
  pick, random_costs, random_filtered_sketch, random_items, random_nest, random_partial_items,
  random_score, random_sketch,
}
import ../support/helpers { look_up }
import ../support/recording { record, record_with_unknowns }
import ../support/sketches { Sketch, all_free, condition_count, parts_of, query_of }
import ../support/unknowns_model { by_mention, guesses, mandatory_parts, model_list, model_search }

// A group's score if its parts had these. This asks the package, to get the same rounding.
fn group_score(group: Sketch, scores: [Score]) -> Score {
  parts = parts_of(group)
  flat = List.filled_by(parts.size, at => want(at).weighted(parts[at].weight))
  query = match group.shape {
    :all_of(strictness, _) => all_of(flat, strictness)
    :any_of(strictness, _) => any_of(flat, strictness)
    else => panic("that's a group")
  }

  // Only an "or" with no weighted part is refused.
  matches = search([copy scores], query, look_up, minimum: 0) catch _ { return 0 }
  matches[0].score
}

// The highest or the lowest that a part can still score.
fn score_bound(sketch: Sketch, known: [Score?], is_upper: Bool) -> Score {
  match sketch.shape {
    :condition(at) => known[at] else yes_if(is_upper)
    :negation(inner) => 1 - score_bound(inner, known, not is_upper)
    :all_of(_, parts) | :any_of(_, parts) =>
      group_score(sketch, parts.map(part => score_bound(part, known, is_upper)))
  }
}

// The same by the plain logic that a mandatory part goes by.
fn logic_bound(sketch: Sketch, known: [Score?], is_upper: Bool) -> Score {
  match sketch.shape {
    :condition(at) => known[at] else yes_if(is_upper)
    :negation(inner) => 1 - logic_bound(inner, known, not is_upper)
    :all_of(_, parts) => parts.map(part => logic_bound(part, known, is_upper)).min() else 1
    :any_of(_, parts) => parts.map(part => logic_bound(part, known, is_upper)).max() else 0
  }
}

fn is_settled(sketch: Sketch, known: [Score?]) -> Bool {
  score_bound(sketch, known, false) == score_bound(sketch, known, true)
}

// The conditions that a score is waiting for, in the order that they're written.
fn needed_for_score(sketch: Sketch, known: [Score?]) -> List<Int> {
  if is_settled(sketch, known) { return [] }
  if sketch.shape is :condition(at) { return [at] }

  var needed = List<Int>()
  for at, part in parts_of(sketch) {
    can_move_it = match sketch.shape {
      :all_of(:strict, _) => moves_group_alone(sketch, at, known, false)
      :any_of(:strict, _) => moves_group_alone(sketch, at, known, true)
      :all_of(_, _) | :any_of(_, _) => part.weight > 0
      else => true
    }

    if can_move_it { needed.append(needed_for_score(part, known)) }
  }

  needed
}

// Whether a group's score changes if one part goes up, or else down, as far as it can.
fn moves_group_alone(group: Sketch, at: Int, known: [Score?], is_up: Bool) -> Bool {
  parts = parts_of(group)
  var scores = parts.map(part => score_bound(part, known, not is_up))
  before = group_score(group, scores)
  scores[at] = score_bound(parts[at], known, is_up)
  group_score(group, scores) != before
}

// The conditions that the mandatory parts are waiting for, with an inner part's before an outer's.
fn needed_to_admit(sketch: Sketch, known: [Score?]) -> List<Int> {
  inner = parts_of(sketch).flat_map(part => needed_to_admit(part, known))
  mark = sketch.pass_mark else return inner
  inner + needed_to_pass(sketch, false, mark, known)
}

fn needed_to_pass(sketch: Sketch, is_negated: Bool, mark: Score, known: [Score?]) -> List<Int> {
  passes = [false, true].map(is_upper => {
    credit(logic_bound(sketch, known, is_upper), is_negated) >= mark
  })

  if passes[0] == passes[1] { return [] }
  match sketch.shape {
    :condition(at) => [at]
    :negation(inner) => needed_to_pass(inner, not is_negated, mark, known)
    :all_of(_, parts) | :any_of(_, parts) =>
      parts.flat_map(part => needed_to_pass(part, is_negated, mark, known))
  }
}

fn credit(score: Score, is_negated: Bool) -> Score {
  if is_negated { 1 - score } else { score }
}

// The conditions that an explanation may be waiting for, which are in parts that may be blamed.
fn needed_to_explain(sketch: Sketch, is_negated: Bool, known: [Score?]) -> List<Int> {
  if lack_at_worst(sketch, is_negated, known) == 0 { return [] }
  if not is_settled(sketch, known) { return needed_for_score(sketch, known) }
  match sketch.shape {
    :condition(_) => []
    :negation(inner) => needed_to_explain(inner, not is_negated, known)
    :all_of(strictness, parts) | :any_of(strictness, parts) => {
      // A strict "and" only blames its worst parts, and a strict "or" its heaviest.
      is_and = (sketch.shape is :all_of(_, _)) != is_negated
      faults = parts.map(part => {
        part.weight.units * if is_and { lack_at_worst(part, is_negated, known).units } else { 1 }
      })

      var needed = List<Int>()
      for at, part in parts {
        if faults[at] > 0 and (strictness != :strict or faults[at] == faults.max()) {
          needed.append(needed_to_explain(part, is_negated, known))
        }
      }

      needed
    }
  }
}

fn lack_at_worst(sketch: Sketch, is_negated: Bool, known: [Score?]) -> Score {
  1 - credit(score_bound(sketch, known, is_negated), is_negated)
}

fn has_failed(sketch: Sketch, known: [Score?]) -> Bool {
  (sketch.pass_mark is some(mark) and logic_bound(sketch, known, true) < mark)
    or parts_of(sketch).any(part => has_failed(part, known))
}

test "a costly condition is only graded while it may be needed, cheapest first" (seed: u64) {
  var rng = random.new(seed)
  sketch = random_sketch(edit rng, :graded)
  (items, costs) = (random_items(edit rng), random_costs(edit rng))
  (top, minimum) = (1 + rng.below(6), pick<Score>(edit rng, [0, 0.000001, 0.5, 1]))
  winners = search(items, query_of(sketch, all_free), look_up, top, minimum)
  calls = record(items, query_of(sketch, costs), look_up, top, minimum).asked

  // The free conditions count as known from the start.
  var known = items.map(item => List.filled_by<Score?>(condition_count, at => {
    if costs[at] == 0 { item[at] } else { none }
  }))

  for (index, at) in calls.filter(call => costs[call.1] > 0) {
    row = known[index]

    // The item could still be returned, even by someone who knew how all of the others end up.
    ceiling = score_bound(sketch, row, true)
    ahead = winners.count(winner => (winner.score, -winner.index) > (ceiling, -index))
    expect not has_failed(sketch, row) and ceiling >= minimum and ahead < top

    needed = needed_to_admit(sketch, row) + needed_for_score(sketch, row)
    if needed.is_empty() {
      expect winners.any(winner => winner.index == index)
      expect needed_to_explain(sketch, false, row).has(at)
    } else {
      expect at == needed.sorted_by(condition => costs[condition])[0]
    }

    known[index][at] = items[index][at]
  }
}

// An item that may have unknown grades, part of the way through a search.
data Progress { item: List<Score?>, is_asked: List<Bool> }

// What's known of each mention, with the unknowns at one end.
fn Progress.at_end(self, is_at_best: Bool) -> List<Score?> {
  grades = guesses(@item, is_at_best)
  List.filled_by<Score?>(grades.size, at => if @is_asked[at % condition_count] {
    grades[at]
  } else {
    none
  })
}

// The conditions that the mandatory parts are waiting for, to admit an item or else to mark it.
fn Progress.needed_for_parts(self, sketch: Sketch, is_admitting: Bool) -> List<Int> {
  mandatory_parts(sketch).flat_map(part => {
    known = @at_end(is_admitting and part.is_lenient)
    needed_to_pass(by_mention(part), false, part.pass_mark else 0, known)
  })
}

// The conditions that would be listed if all of the answers to come were "unknown".
fn Progress.needed_for_list(self, sketch: Sketch) -> List<Int> {
  vague =
    List.filled_by<Score?>(condition_count, at => if @is_asked[at] { @item[at] } else { none })
  model_list(sketch, vague).filter(at => not @is_asked[at])
}

test "with unknowns too, a costly condition is only graded while it may be needed" (seed: u64) {
  var rng = random.new(seed)
  sketch = random_filtered_sketch(edit rng, :graded)
  (items, costs) = (random_partial_items(edit rng), random_costs(edit rng))
  (top, minimum) = (1 + rng.below(6), pick<Score>(edit rng, [0, 0.000001, 0.5, 1]))
  expect_needed(sketch, items, costs, top, minimum, each(Order.all))
}

test "a deep nest of mandatory parts asks for what the model does, and gives its results" (
  seed: u64,
) {
  set_time_limit(120s)
  var rng = random.new(seed)
  passing = List.filled_by(condition_count, _ => Score.units(rng.below(11) * 100_000))
  nest = Sketch { ..random_nest(edit rng, passing), weight: 0 }
  sketch = Sketch { shape: :all_of(:average, [nest]), weight: 1, pass_mark: none }
  items = List.filled_by(3, _ => passing.map(grade => match rng.below(6) {
    0 => none
    1 => some(random_score(edit rng))
    else => some(grade)
  }))

  (costs, order) = (random_costs(edit rng), pick(edit rng, Order.all))
  expect_needed(sketch, items, costs, items.size, 0, order)
  expect record_with_unknowns(items, query_of(sketch, costs), look_up, order: order).entries
    == model_search(sketch, items, 0, order)
}

fn expect_needed(
  sketch: Sketch,
  items: [List<Score?>],
  costs: [Size],
  top: Size,
  minimum: Score,
  order: Order,
) {
  (mentions, is_hopeful) = (by_mention(sketch), order == :hopeful)
  everything = model_search(sketch, items, minimum, order)
  winners = everything.first_items(top)
  calls = record_with_unknowns(items, query_of(sketch, costs), look_up, top, minimum, order).asked

  var rows = items.map(item => Progress { item, is_asked: costs.map(cost => cost == 0) })
  for (index, at) in calls.filter(call => costs[call.1] > 0) {
    row = rows[index]
    (for_score, for_other_end) = (row.at_end(is_hopeful), row.at_end(not is_hopeful))

    // The item could still be returned, even by someone who knew how all of the others end up.
    best =
      (score_bound(mentions, for_score, true), score_bound(mentions, for_other_end, true), -index)
    ahead = winners.count(winner => {
      (winner.score, if is_hopeful { winner.low } else { winner.high }, -winner.index) > best
    })

    expect best.0 >= minimum and ahead < top
    for part in mandatory_parts(sketch) {
      expect logic_bound(by_mention(part), row.at_end(part.is_lenient), true)
        >= (part.pass_mark else 0)
    }

    stages = [
      row.needed_for_parts(sketch, is_admitting: true) + needed_for_score(mentions, for_score),
      needed_for_score(mentions, for_other_end),
      row.needed_for_parts(sketch, is_admitting: false),
      row.needed_for_list(sketch),
    ]

    if stages[0].is_empty() and stages[1].is_empty() {
      expect winners.any(winner => winner.index == index)
    }

    if stages.first_where(stage => not stage.is_empty()) is some(needed) {
      expect at
        == needed.map(mention => mention % condition_count).min_by(condition => costs[condition])
    } else {
      expect needed_to_explain(mentions, false, for_score)
        .any(mention => mention % condition_count == at)
    }

    rows[index].is_asked[at] = true
  }
}
