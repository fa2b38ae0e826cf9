// Matches birds to orders. An order is its place in `ranges`, which has the oldest first, and a
// bird is its place in `weights`, which has the lightest first.
part matching_proofs

import ../share/measures { Weight, WeightRange }

// Returns the order that takes each bird, or none for a bird that's spare.
//
// Orders join one at a time, oldest first. A newcomer may move others to heavier birds, but never
// leaves one of them without. That fills as many orders as any matching could.
pub fn best_matching(ranges: [WeightRange], weights: [Weight]) -> List<Int?> {
  proved require is_lightest_first(weights)
  claim is_matching(ranges, weights, result)

  // No other matching fills more orders.
  claim every rival: List<Int?> {
    if is_matching(ranges, weights, rival) { taken_birds(rival).size <= taken_birds(result).size }
  } by {
    no_rival_fills_more(ranges, weights, result, rival)
  }

  // If an order is left over, every bird that suits it has gone to an older order.
  claim every order in 0..ranges.size {
    every bird in 0..weights.size {
      if not result.has(some(order)) and ranges[order].accepts(weights[bird]) {
        result[bird] is some(older) and older < order
      }
    }
  }

  // And it couldn't be filled without leaving an older order over.
  claim every order in 0..ranges.size {
    result.has(some(order)) or is_crowded_out(ranges, weights, result, order)
  }

  // No order passes over a lighter bird that suits it and ends up spare.
  claim every bird in 0..weights.size {
    every lighter in 0..bird {
      if result[bird] is some(order) and result[lighter] is none {
        not ranges[order].accepts(weights[lighter])
      }
    }
  }

  var takers = List<Int?>.filled(weights.size, none)
  for order in 0..ranges.size {
    // This is why one pass up the weights is enough to place a newcomer.
    invariant is_settled(ranges, weights, takers)
    invariant every taker in takers {
      if taker is some(older) { older < order }
    }

    invariant every older in 0..order {
      takers.has(some(older))
        or any limit: Weight { is_shut_out(ranges, weights, takers, older, limit) }
    }

    invariant every older in 0..order {
      takers.has(some(older)) or is_crowded_out(ranges, weights, takers, older)
    }

    if make_room(ranges, weights, takers, order) is some(moved) {
      takers = moved
    } else {
      prove every rival: List<Int?> {
        if is_matching(ranges, weights, rival) and rival.has(some(order)) {
          drops_older(takers, rival, order)
        }
      } by {
        rival_drops_someone(ranges, weights, takers, order, rival)
      }
    }
  }

  takers
}

// Returns the matching with `newcomer` in it too, or none if someone would have to lose their bird.
//
// The seeker is whoever has no bird yet. It goes up the weights, and swaps with any taker that can
// better afford to go on, until it finds a spare bird.
fn make_room(
  ranges: [WeightRange],
  weights: [Weight],
  takers: [Int?],
  newcomer: Int,
) -> List<Int?>? {
  proved require is_lightest_first(weights) and is_settled(ranges, weights, takers)
  proved require 0 <= newcomer < ranges.size
  proved require every taker in takers {
    if taker is some(older) { older < newcomer }
  }

  claim if result is none {
    any limit: Weight { is_shut_out(ranges, weights, takers, newcomer, limit) }
  }

  claim if result is some(after) { is_settled(ranges, weights, after) }
  claim if result is some(after) {
    every order: Int {
      after.has(some(order)) == (takers.has(some(order)) or order == newcomer)
    }
  }

  claim if result is some(after) {
    every limit: Weight { keeps_full_spans(ranges, weights, takers, after, limit) }
  }

  var moved: List<Int?> = takers, seeker = newcomer
  for bird, weight in weights {
    invariant 0 <= seeker < ranges.size and ranges[newcomer].heaviest <= ranges[seeker].heaviest
    invariant is_settled(ranges, weights, moved) and not moved.has(some(seeker))

    // The birds that the seeker hasn't reached are as they were.
    invariant every later in bird..weights.size { moved[later] == takers[later] }
    invariant every order: Int {
      (moved.has(some(order)) or order == seeker) == (takers.has(some(order)) or order == newcomer)
    }

    invariant every passed in 0..bird {
      if ranges[seeker].accepts(weights[passed]) {
        is_capped(ranges, moved[passed], ranges[seeker].heaviest)
      }
    }

    invariant every passed in 0..bird {
      if ranges[newcomer].lightest <= weights[passed] <= ranges[seeker].heaviest {
        is_capped(ranges, takers[passed], ranges[seeker].heaviest)
      }
    }

    invariant every limit: Weight {
      ranges[seeker].heaviest <= limit or keeps_full_spans(ranges, weights, takers, moved, limit)
    }

    if not ranges[seeker].accepts(weight) { continue }
    taker = takers[bird] else {
      moved[bird] = seeker
      return moved
    }

    if chooses_first(ranges, seeker, taker) {
      moved[bird] = seeker
      seeker = taker
    }
  }

  none
}

// Ties go by age, so that confirming one proposed bird doesn't reshuffle the others.
fn chooses_first(ranges: [WeightRange], order: Int, other: Int) -> Bool {
  (limit, other_limit) = (ranges[order].heaviest, ranges[other].heaviest)
  limit < other_limit or (limit == other_limit and order < other)
}

// Returns how many orders `best_matching` would fill. It's much quicker, since it needn't care
// which. The order with the lowest limit goes first, and takes the lightest free bird that suits
// it.
pub fn most_filled(ranges: [WeightRange], weights: [Weight]) -> Int {
  proved require is_lightest_first(weights)
  claim any takers: List<Int?> {
    is_matching(ranges, weights, takers) and taken_birds(takers).size == result
  }

  claim every rival: List<Int?> {
    if is_matching(ranges, weights, rival) { taken_birds(rival).size <= result }
  }

  var takers = List<Int?>.filled(weights.size, none)
  var skips = List.filled_by(weights.size + 1, bird => bird)
  turns = List.filled_by(ranges.size, order => order).sorted_by(order => ranges[order].heaviest)
  for done, order in turns {
    invariant is_settled(ranges, weights, takers) and are_skips(skips)
    invariant skips.size == takers.size + 1
    invariant every bird in 0..takers.size { (skips[bird] == bird) == (takers[bird] is none) }
    invariant every taker in takers {
      if taker is some(earlier) { turns[..done].has(earlier) }
    }

    invariant every earlier in turns[..done] {
      takers.has(some(earlier))
        or is_full(ranges, weights, takers, ranges[earlier].lightest, ranges[earlier].heaviest)
    }

    lightest = weights.partition_point(weight => weight < ranges[order].lightest)
    bird = first_free(edit skips, lightest)
    if bird < weights.size and weights[bird] <= ranges[order].heaviest {
      takers[bird] = order
      skips[bird] = bird + 1
    }
  }

  prove every rival: List<Int?> {
    if is_matching(ranges, weights, rival) { taken_birds(rival).size <= taken_birds(takers).size }
  } by {
    no_rival_fills_more(ranges, weights, takers, rival)
  }

  takers.count(taker => taker is not none)
}

// A free bird's skip is its own place, and a taken one's leads past some birds that are all taken.
// Each search lengthens the skips that it follows.
fn first_free(edit skips: List<Int>, from: Int) -> Int {
  proved require are_skips(skips) and 0 <= from < skips.size
  claim are_skips(skips) and skips.size == (old skips).size
  claim every bird in 0..skips.size { (skips[bird] == bird) == ((old skips)[bird] == bird) }
  claim from <= result < skips.size and skips[result] == result
  claim every passed in from..result { skips[passed] != passed }

  var bird = from
  while skips[bird] != bird {
    invariant are_skips(skips) and skips.size == (old skips).size and from <= bird < skips.size
    invariant every it in 0..skips.size { (skips[it] == it) == ((old skips)[it] == it) }
    invariant every passed in from..bird { skips[passed] != passed }

    skips[bird] = skips[skips[bird]]
    bird = skips[bird]
  }

  bird
}
