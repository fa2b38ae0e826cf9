// Works out which orders have to widen their ranges. As in matching.stet, an order is its place in
// a list of ranges, and a bird is its place in `weights`, which has the lightest first.
import ../share/measures { Weight, WeightRange }
import ./matching {
  fills_at_most, is_lightest_first, is_matching, is_within, most_filled, taken_birds,
}

// `ranges` has an order's wider range if its yes is needed, and otherwise its own. `filled` is how
// many orders can be filled with those.
pub data Needed { ranges: List<WeightRange>, filled: Int }

// `own` has each order's range if it isn't asked, and `wider` has it after a yes. The two are the
// same for an order that can't be asked.
//
// It starts with every yes, and goes through `turns`, leaving out each that it can do without.
pub fn needed_yeses(
  own: [WeightRange],
  wider: [WeightRange],
  turns: [Int],
  weights: [Weight],
) -> Needed {
  proved require is_lightest_first(weights) and is_within(own, wider)
  proved require turns.all_distinct(order => order)
    and every order: Int { turns.has(order) == (0 <= order < own.size) }

  claim result.ranges.size == own.size
  claim every order, range in result.ranges { range == own[order] or range == wider[order] }

  // The yeses that are kept fill as many orders as all of them would.
  claim any takers: List<Int?> {
    is_matching(result.ranges, weights, takers) and taken_birds(takers).size == result.filled
  }

  claim fills_at_most(wider, weights, result.filled)

  // Without any one of them, fewer would be filled.
  claim every order in 0..own.size {
    result.ranges[order] == own[order] or is_needed(result, own, weights, order)
  }

  var found = Needed { ranges: wider, filled: most_filled(wider, weights) }
  for done, order in turns {
    invariant found.ranges.size == own.size and fills_at_most(wider, weights, found.filled)
    invariant every it, range in found.ranges { range == own[it] or range == wider[it] }
    invariant every later in turns[done..] { found.ranges[later] == wider[later] }
    invariant any takers: List<Int?> {
      is_matching(found.ranges, weights, takers) and taken_birds(takers).size == found.filled
    }

    invariant every it in turns[..done] {
      found.ranges[it] == own[it] or is_needed(found, own, weights, it)
    }

    if own[order] == wider[order] { continue }
    found.ranges[order] = own[order]
    if most_filled(found.ranges, weights) < found.filled { found.ranges[order] = wider[order] }
  }

  found
}

// ## What the claims mean

// A matching fills fewer orders unless it gives this one a bird that's outside its own range.
pub spec fn is_needed(found: Needed, own: [WeightRange], weights: [Weight], order: Int) -> Bool {
  require 0 <= order < own.size

  every rival: List<Int?> {
    keeps_to_own = every bird in 0..weights.size {
      if rival.get(bird) == some(some(order)) { own[order].accepts(weights[bird]) }
    }

    if is_matching(found.ranges, weights, rival) and keeps_to_own {
      taken_birds(rival).size < found.filled
    }
  }
}
