import ./helpers/samples { between }
import ./helpers/weights { weight_at, WeightStep }

expect needed_yeses([], [], [], [12]) == Needed { ranges: [], filled: 0 }

test "a whole chain of yeses is needed, so that everyone can move up a bird" {
  (own, wider) = ([between(10, 12), between(12, 14)], [between(10, 13), between(12, 15)])
  expect needed_yeses(own, wider, [1, 0], [12.5, 14.8]) == Needed { ranges: wider, filled: 2 }
}

test "of two yeses that would each do, the one whose turn is first is left out" {
  (own, wider) = ([between(14, 16); 2], [between(13, 16); 2])
  expect needed_yeses(own, wider, [0, 1], [13.5]).ranges == [own[0], wider[1]]
  expect needed_yeses(own, wider, [1, 0], [13.5]).ranges == [wider[0], own[1]]
}

data Wish {
  from: WeightStep,
  width: WeightStep,
  lighter: WeightStep,
  heavier: WeightStep,
  turn: WeightStep,
}

type Wishes = List<Wish> where it.size <= 8
type WeightSteps = List<WeightStep> where it.size <= 8

fn proposed_count(ranges: [WeightRange], weights: [Weight]) -> Int {
  matching.best_matching(ranges, weights).count(taker => taker is not none)
}

test "the yeses that are kept fill as many as all would, and each is needed for that" (
  wishes: Wishes,
  steps: WeightSteps,
) {
  weights = steps.map(step => weight_at(step * 2)).sorted()
  own = wishes.map(it => between(weight_at(it.from), weight_at(it.from + it.width)))
  wider = wishes.map(it => {
    between(weight_at(it.from - it.lighter), weight_at(it.from + it.width + it.heavier))
  })

  turns = List.filled_by(wishes.size, order => order).sorted_by(order => wishes[order].turn)
  found = needed_yeses(own, wider, turns, weights)
  expect found.filled == proposed_count(wider, weights)
  expect found.filled == proposed_count(found.ranges, weights)
  for order, range in found.ranges {
    if range == own[order] { continue }
    var after_no = copy found.ranges
    after_no[order] = own[order]
    expect proposed_count(after_no, weights) < found.filled
  }
}
