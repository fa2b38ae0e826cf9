// Treats an order's extra room as a fallback. As in matching.stet, an order is its place in a list
// of ranges, and a bird is its place in `weights`, which has the lightest first.
part preferring_proofs

import ../share/measures { Weight, WeightRange }
import ./matching {
  best_matching, drops_older, fills_at_most, is_crowded_out, is_lightest_first, is_matching,
  is_within, most_filled, taken_birds,
}

// Returns the order that takes each bird, or none for a bird that's spare. `firsts` has each
// order's first range, or its whole range if it has none.
//
// The whole ranges settle who is filled. Then, oldest first, each of those orders is narrowed to
// its first range, if they can all still be filled.
pub fn first_range_matching(
  ranges: [WeightRange],
  firsts: [WeightRange],
  weights: [Weight],
) -> List<Int?> {
  proved require is_lightest_first(weights) and is_within(firsts, ranges)
  claim is_matching(ranges, weights, result)

  // First ranges cost nobody a bird, or their turn.
  claim fills_at_most(ranges, weights, taken_birds(result).size)
  claim every order in 0..ranges.size {
    result.has(some(order)) or is_crowded_out(ranges, weights, result, order)
  }

  claim every order in 0..ranges.size {
    every bird in 0..weights.size {
      if not result.has(some(order)) and ranges[order].accepts(weights[bird]) {
        result[bird] is some(older) and older < order
      }
    }
  }

  claim uses_extra_room_last(ranges, firsts, weights, result)

  // No order would rather have a spare bird, whether for its first range or for being lighter.
  claim every bird in 0..weights.size {
    every spare in 0..weights.size {
      if result[bird] is some(order) and result[spare] is none {
        if firsts[order].accepts(weights[bird]) {
          not (spare < bird and firsts[order].accepts(weights[spare]))
        } else {
          not firsts[order].accepts(weights[spare])
            and not (spare < bird and ranges[order].accepts(weights[spare]))
        }
      }
    }
  }

  plain = best_matching(ranges, weights)
  narrowed = narrow(ranges, firsts, weights, plain)
  takers = if narrowed == ranges { copy plain } else { best_matching(narrowed, weights) }

  proof same_orders_are_filled(ranges, narrowed, weights, plain, takers, ranges.size)
  proof same_orders_fill_as_many(ranges, weights, plain, takers)
  prove every order in 0..ranges.size {
    every bird in 0..weights.size {
      if not takers.has(some(order)) and ranges[order].accepts(weights[bird]) {
        takers[bird] is some(older) and older < order
      }
    }
  } by {
    crowding_takes_every_bird(ranges, weights, takers, order, bird)
  }

  prove every bird in 0..weights.size {
    every spare in 0..weights.size {
      if takers[bird] is some(order)
          and takers[spare] is none
          and not firsts[order].accepts(weights[bird]) {
        not firsts[order].accepts(weights[spare])
      }
    }
  } by {
    spare_birds_are_no_help(ranges, firsts, weights, takers, takers[bird] else 0, spare)
  }

  takers
}

// Returns each order's first range if it can be held to that, and otherwise its whole range.
fn narrow(
  ranges: [WeightRange],
  firsts: [WeightRange],
  weights: [Weight],
  plain: [Int?],
) -> List<WeightRange> {
  proved require is_lightest_first(weights) and is_within(firsts, ranges)
  proved require is_matching(ranges, weights, plain)
  claim result.size == ranges.size and could_fill_same(result, weights, plain)
  claim every order, range in result { range == firsts[order] or range == ranges[order] }
  claim every order, range in result {
    if plain.has(some(order)) and range != firsts[order] {
      is_held_back(ranges, firsts, result, weights, plain, order)
    }
  }

  filled = plain.filter_map(taker => taker)
  prove are_orders(filled, ranges.size)
    and every order: Int { filled.has(order) == plain.has(some(order)) }
  var narrowed: List<WeightRange> = ranges
  for order, first in firsts {
    invariant narrowed.size == ranges.size and could_fill(narrowed, filled, weights)
    invariant every it, range in narrowed {
      range == ranges[it] or (it < order and range == firsts[it] and plain.has(some(it)))
    }

    invariant every it in 0..order {
      if plain.has(some(it)) and narrowed[it] != firsts[it] {
        is_held_back(ranges, firsts, narrowed, weights, plain, it)
      }
    }

    if first == ranges[order] or not filled.has(order) { continue }
    narrowed[order] = first
    if not can_fill(narrowed, filled, weights) { narrowed[order] = ranges[order] }
  }

  narrowed
}

// Whether all of `orders` could have a bird at once.
fn can_fill(ranges: [WeightRange], orders: [Int], weights: [Weight]) -> Bool {
  proved require is_lightest_first(weights) and are_orders(orders, ranges.size)
  claim result == could_fill(ranges, orders, weights)

  their_ranges = orders.map(order => ranges[order])
  prove every own: List<Int?> {
    if fills_every_order(their_ranges, weights, own) { could_fill(ranges, orders, weights) }
  } by {
    full_count_fills_them(ranges, orders, weights, own)
  }

  prove every rival: List<Int?> {
    if is_matching(ranges, weights, rival) and every order in orders { rival.has(some(order)) } {
      any own: List<Int?> { fills_every_order(their_ranges, weights, own) }
    }
  } by {
    filling_them_has_full_count(ranges, orders, weights, rival)
  }

  most_filled(their_ranges, weights) >= orders.size
}
