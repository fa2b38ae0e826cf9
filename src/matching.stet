// Matches birds to orders. An order is its place in `ranges`, which has the oldest first, and a
// bird is its place in `weights`, which has the lightest first.
import ../share/measures { Weight, WeightRange }

// Returns the order that takes each bird, or none for a bird that's spare.
//
// Orders join one at a time, oldest first. A newcomer may move others to heavier birds, but never
// leaves one of them without. That fills as many orders as any matching could.
pub fn best_matching(ranges: [WeightRange], weights: [Weight]) -> List<Int?> {
  var takers = List<Int?>.filled(weights.size, none)
  for order in 0..ranges.size {
    if make_room(ranges, weights, takers, order) is some(moved) { takers = moved }
  }

  takers
}

// Returns the matching with `newcomer` in it too, or none if someone would have to lose their bird.
//
// The seeker is whoever has no bird yet. It goes up the weights, and swaps with any taker that can
// better afford to go on, until it finds a spare bird.
fn make_room(
  ranges: [WeightRange],
  weights: [Weight],
  takers: [Int?],
  newcomer: Int,
) -> List<Int?>? {
  var moved: List<Int?> = takers, seeker = newcomer
  for bird, weight in weights {
    if not ranges[seeker].accepts(weight) { continue }
    taker = takers[bird] else {
      moved[bird] = seeker
      return moved
    }

    if chooses_first(ranges, seeker, taker) {
      moved[bird] = seeker
      seeker = taker
    }
  }

  none
}

// Ties go by age, so that confirming one proposed bird doesn't reshuffle the others.
fn chooses_first(ranges: [WeightRange], order: Int, other: Int) -> Bool {
  (limit, other_limit) = (ranges[order].heaviest, ranges[other].heaviest)
  limit < other_limit or (limit == other_limit and order < other)
}
