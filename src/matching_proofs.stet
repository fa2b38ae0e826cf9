// What the claims in matching.stet mean, and why no matching can beat the one that it finds.
part of matching

pub spec fn is_lightest_first(weights: [Weight]) -> Bool {
  every a in 0..weights.size {
    every b in a..weights.size { weights[a] <= weights[b] }
  }
}

// Each bird that's taken is within its order's range, and no order takes two.
pub spec fn is_matching(ranges: [WeightRange], weights: [Weight], takers: [Int?]) -> Bool {
  takers.size == weights.size and every bird in 0..takers.size {
    if takers[bird] is some(order) {
      0 <= order < ranges.size
        and ranges[order].lightest <= weights[bird] <= ranges[order].heaviest
        and every other in 0..takers.size { other == bird or takers[other] != some(order) }
    }
  }
}

pub spec fn taken_birds(takers: [Int?]) -> [Int] {
  range_list(0, takers.size).filter(bird => 0 <= bird < takers.size and takers[bird] is not none)
}

// No matching fills more than `count` orders.
pub spec fn fills_at_most(ranges: [WeightRange], weights: [Weight], count: Int) -> Bool {
  every rival: List<Int?> {
    if is_matching(ranges, weights, rival) { taken_birds(rival).size <= count }
  }
}

// Each order's range lies within its range in `wider`.
pub spec fn is_within(ranges: [WeightRange], wider: [WeightRange]) -> Bool {
  ranges.size == wider.size and every order, range in ranges {
    wider[order].lightest <= range.lightest and range.heaviest <= wider[order].heaviest
  }
}

// ## Why an order is left over

// The rival leaves over someone who is older than this order, and whom `takers` fills.
pub spec fn drops_older(takers: [Int?], rival: [Int?], order: Int) -> Bool {
  any older in 0..order { takers.has(some(older)) and not rival.has(some(older)) }
}

// This order could only be filled in place of an older one.
pub spec fn is_crowded_out(
  ranges: [WeightRange],
  weights: [Weight],
  takers: [Int?],
  order: Int,
) -> Bool {
  every rival: List<Int?> {
    if is_matching(ranges, weights, rival) and rival.has(some(order)) {
      drops_older(takers, rival, order)
    }
  }
}

// There is a taker, and it wouldn't accept anything over `limit`.
spec fn is_capped(ranges: [WeightRange], taker: Int?, limit: Weight) -> Bool {
  taker is some(order) and 0 <= order < ranges.size and ranges[order].heaviest <= limit
}

// An order only passes over a lighter bird for someone whose limit is no higher than its own.
spec fn is_settled(ranges: [WeightRange], weights: [Weight], takers: [Int?]) -> Bool {
  is_matching(ranges, weights, takers) and every bird in 0..takers.size {
    every lighter in 0..bird {
      if takers[bird] is some(order) and weights[lighter] >= ranges[order].lightest {
        is_capped(ranges, takers[lighter], ranges[order].heaviest)
      }
    }
  }
}

// Every bird from `low` to `limit` is taken, by an order that can't move up out of that span.
spec fn is_full(
  ranges: [WeightRange],
  weights: [Weight],
  takers: [Int?],
  low: Weight,
  limit: Weight,
) -> Bool {
  takers.size == weights.size and every bird in 0..weights.size {
    if low <= weights[bird] <= limit { is_capped(ranges, takers[bird], limit) }
  }
}

// No bird has changed hands in any full span that ends at `limit`.
spec fn keeps_full_spans(
  ranges: [WeightRange],
  weights: [Weight],
  before: [Int?],
  after: [Int?],
  limit: Weight,
) -> Bool {
  after.size == weights.size and every low: Weight {
    every bird in 0..weights.size {
      if is_full(ranges, weights, before, low, limit) and low <= weights[bird] <= limit {
        after[bird] == before[bird]
      }
    }
  }
}

// The order's whole range lies in a full span.
spec fn is_hemmed_in(ranges: [WeightRange], weights: [Weight], takers: [Int?], order: Int) -> Bool {
  0 <= order < ranges.size and any limit: Weight {
    ranges[order].heaviest <= limit
      and is_full(ranges, weights, takers, ranges[order].lightest, limit)
  }
}

// The order's whole range lies in a span up to `limit` that older orders have filled.
spec fn is_shut_out(
  ranges: [WeightRange],
  weights: [Weight],
  takers: [Int?],
  order: Int,
  limit: Weight,
) -> Bool {
  0 <= order < ranges.size
    and ranges[order].heaviest <= limit
    and is_full(ranges, weights, takers, ranges[order].lightest, limit)
    and every bird in 0..weights.size {
      if ranges[order].lightest <= weights[bird] <= limit {
        takers[bird] is some(older) and older < order
      }
    }
}

// ## No rival fills more

// Any bird that suits a hemmed-in order is taken by an order that's hemmed in too.
proof fn hemming_spreads(
  ranges: [WeightRange],
  weights: [Weight],
  takers: [Int?],
  order: Int,
  bird: Int,
) {
  require is_lightest_first(weights), is_settled(ranges, weights, takers)
  require is_hemmed_in(ranges, weights, takers, order)
  require 0 <= bird < weights.size, ranges[order].accepts(weights[bird])
  claim takers[bird] is some(taker) and is_hemmed_in(ranges, weights, takers, taker)
}

// Pairs a bird that the rival hands out with one that `takers` does. That's the same bird if the
// rival gives it to a hemmed-in order, and otherwise the bird that its order has in `takers`.
spec fn counterpart(
  ranges: [WeightRange],
  weights: [Weight],
  takers: [Int?],
  rival: [Int?],
  bird: Int,
) -> Int {
  if 0 <= bird < rival.size
      and rival[bird] is some(order)
      and not is_hemmed_in(ranges, weights, takers, order) {
    takers.find(some(order)) else bird
  } else {
    bird
  }
}

proof fn no_rival_fills_more(
  ranges: [WeightRange],
  weights: [Weight],
  takers: [Int?],
  rival: [Int?],
) {
  require is_lightest_first(weights), is_settled(ranges, weights, takers)
  require every order in 0..ranges.size {
    takers.has(some(order)) or is_hemmed_in(ranges, weights, takers, order)
  }

  require is_matching(ranges, weights, rival)
  claim taken_birds(rival).size <= taken_birds(takers).size

  prove every bird in 0..rival.size {
    if rival[bird] is some(order) and is_hemmed_in(ranges, weights, takers, order) {
      takers[bird] is some(taker) and is_hemmed_in(ranges, weights, takers, taker)
    }
  } by {
    // Hemmed-in orders compete only with each other.
    hemming_spreads(ranges, weights, takers, rival[bird] else 0, bird)
  }

  pigeonhole(
    taken_birds(rival),
    bird => counterpart(ranges, weights, takers, rival, bird),
    taken_birds(takers),
  )
}

// ## No rival fills a newcomer too

// The hemmed-in orders can only have each other's birds, and the newcomer is one too many for
// those.
proof fn rival_drops_someone(
  ranges: [WeightRange],
  weights: [Weight],
  takers: [Int?],
  newcomer: Int,
  rival: [Int?],
) {
  require is_lightest_first(weights), is_settled(ranges, weights, takers)
  require is_hemmed_in(ranges, weights, takers, newcomer)
  require every taker in takers {
    if taker is some(older) { older < newcomer }
  }

  require is_matching(ranges, weights, rival), rival.has(some(newcomer))
  claim drops_older(takers, rival, newcomer)

  if not drops_older(takers, rival, newcomer) {
    hemmed = range_list(0, newcomer + 1)
      .filter(order => rival.has(some(order)) and is_hemmed_in(ranges, weights, takers, order))
    prove every order in hemmed {
      displaced_by(takers, rival, order) < newcomer
        and hemmed.has(displaced_by(takers, rival, order))
    } by {
      bird = rival.find(some(order)) else 0
      other = displaced_by(takers, rival, order)
      hemming_spreads(ranges, weights, takers, order, bird)
      prove takers[bird] == some(other) and 0 <= other < newcomer
      prove rival.has(some(other)) and is_hemmed_in(ranges, weights, takers, other)
      prove range_list(0, newcomer + 1)[other] == other
    }

    pigeonhole(hemmed, order => displaced_by(takers, rival, order), hemmed)
    prove hemmed.has(newcomer)
  }
}

// Who has, in `takers`, the bird that the rival gives to this order.
spec fn displaced_by(takers: [Int?], rival: [Int?], order: Int) -> Int {
  bird = rival.find(some(order)) else return order
  if bird < takers.size { takers[bird] else order } else { order }
}

// ## The quick count

// No skip leads back, off the end, or past a free bird.
spec fn are_skips(skips: [Int]) -> Bool {
  every bird in 0..skips.size {
    bird <= skips[bird] < skips.size
      and every passed in bird..skips[bird] { skips[passed] != passed }
  }
}
