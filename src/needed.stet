// Works out which orders have to widen their ranges. As in matching.stet, an order is its place in
// a list of ranges, and a bird is its place in `weights`, which has the lightest first.
import ../share/measures { Weight, WeightRange }
import ./matching { most_filled }

// `orders` are those whose yes is needed, and `filled` is how many orders can be filled with them.
pub data Needed { orders: List<Int>, filled: Int }

// `own` has each order's range if it isn't asked, and `wider` has it after a yes. The two are the
// same for an order that can't be asked.
//
// It starts with every yes, and leaves out each of `turns` that it can do without.
pub fn needed_yeses(
  own: [WeightRange],
  wider: [WeightRange],
  turns: [Int],
  weights: [Weight],
) -> Needed {
  var ranges: List<WeightRange> = wider, orders = List<Int>()
  filled = most_filled(ranges, weights)
  for order in turns {
    ranges[order] = own[order]
    if most_filled(ranges, weights) < filled {
      ranges[order] = wider[order]
      orders.push(order)
    }
  }

  Needed { orders, filled }
}
