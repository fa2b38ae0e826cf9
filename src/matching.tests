import ./helpers/samples { between }
import ./helpers/weights { weight_at, WeightStep }

expect best_matching([], [12]) == [none]
expect best_matching([between(10, 12)], []) == []

test "both ends of a range count, and nothing beyond them" {
  expect best_matching([between(10, 12); 4], [9.99, 10, 12, 12.01])
    == [none, some(0), some(1), none]
}

test "easygoing orders move up to make room for a fussy one" {
  ranges = [between(12, 20), between(10, 14), between(10, 11)]
  expect best_matching(ranges, [10.5, 13, 19]) == [some(2), some(1), some(0)]
}

test "the last bird goes to the older order, however narrow the newer one is" {
  expect best_matching([between(10, 20), between(12, 12)], [12]) == [some(0)]
}

// ## Against a slow model

type WeightSteps = List<WeightStep> where it.size <= 6
type Spans = List<(WeightStep, WeightStep)> where it.size <= 6

fn ranges_of(spans: Spans) -> List<WeightRange> {
  spans.map(((a, b)) => between(weight_at(min(a, b)), weight_at(max(a, b))))
}

// Tries every matching, and returns which orders the best one fills. That's the one that fills the
// most, and among those the oldest.
fn filled_at_best(ranges: [WeightRange], weights: [Weight]) -> List<Bool> {
  range = ranges.first() else return []
  var outcomes: List<List<Bool>> = [[false] + filled_at_best(ranges[1..], weights)]
  for bird, weight in weights {
    if weight < range.lightest or weight > range.heaviest { continue }
    outcomes.push([true] + filled_at_best(ranges[1..], weights[..bird] + weights[bird + 1..]))
  }

  outcomes.max_by(filled => (filled.count(it => it), copy filled)) else never
}

test "it fills the same orders as trying every matching" (spans: Spans, steps: WeightSteps) {
  (ranges, weights) = (ranges_of(spans), steps.map(weight_at).sorted())
  takers = best_matching(ranges, weights)
  expect List.filled_by(ranges.size, order => takers.has(order)) == filled_at_best(ranges, weights)
}

test "the quick count is that of trying every matching" (spans: Spans, steps: WeightSteps) {
  (ranges, weights) = (ranges_of(spans), steps.map(weight_at).sorted())
  expect most_filled(ranges, weights) == filled_at_best(ranges, weights).count(it => it)
}

// Matches what's left once `order` has `bird`. The other orders keep their numbers.
fn matching_without(ranges: [WeightRange], weights: [Weight], order: Int, bird: Int) -> List<Int?> {
  rest = best_matching(ranges[..order] + ranges[order + 1..], weights[..bird] + weights[bird + 1..])
  rest.map(taker => taker.map(other => if other < order { other } else { other + 1 }))
}

test "confirming one pair leaves the others as they were" (spans: Spans, steps: WeightSteps) {
  (ranges, weights) = (ranges_of(spans), steps.map(weight_at).sorted())
  takers = best_matching(ranges, weights)
  for bird, taker in takers {
    order = taker else continue
    expect matching_without(ranges, weights, order, bird) == takers[..bird] + takers[bird + 1..]
  }
}

test "giving someone a spare bird costs nobody else theirs" (spans: Spans, steps: WeightSteps) {
  (ranges, weights) = (ranges_of(spans), steps.map(weight_at).sorted())
  takers = best_matching(ranges, weights)
  for bird, taker in takers {
    if taker is not none { continue }
    for order in 0..ranges.size {
      rest = matching_without(ranges, weights, order, bird)
      expect takers.all(other => other is none or other == order or rest.has(other))
    }
  }
}
