// Treats an order's extra room as a fallback. As in matching.stet, an order is its place in a list
// of ranges, and a bird is its place in `weights`, which has the lightest first.
import ../share/measures { Weight, WeightRange }
import ./matching { best_matching, is_lightest_first, most_filled }

// Returns the order that takes each bird, or none for a bird that's spare. `firsts` has each
// order's first range, or its whole range if it has none.
//
// The whole ranges settle who is filled. Then, oldest first, each of those orders is narrowed to
// its first range, if they can all still be filled.
pub fn preferred_matching(
  ranges: [WeightRange],
  firsts: [WeightRange],
  weights: [Weight],
) -> List<Int?> {
  proved require is_lightest_first(weights)

  plain = best_matching(ranges, weights)
  filled = plain.filter_map(taker => taker)
  var narrowed: List<WeightRange> = ranges
  for order, first in firsts {
    if first == ranges[order] or not filled.has(order) { continue }
    narrowed[order] = first
    if not can_fill(narrowed, filled, weights) { narrowed[order] = ranges[order] }
  }

  if narrowed == ranges { plain } else { best_matching(narrowed, weights) }
}

// Whether all of `orders` could have a bird at once.
fn can_fill(ranges: [WeightRange], orders: [Int], weights: [Weight]) -> Bool {
  proved require is_lightest_first(weights)

  most_filled(orders.map(order => ranges[order]), weights) == orders.size
}
