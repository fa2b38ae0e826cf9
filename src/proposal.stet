// The proposal: who would get which bird, and who would be left over. It's worked out afresh
// whenever it's needed and never saved, so it can't fall behind the book.
part proposal_proofs

import ../share/measures { Weight, WeightRange }
import ./matching
import ./preferring

// An order that has said yes to more room would still rather have a bird in its `first_range`.
pub data Request { order_id: Text, range: WeightRange, first_range: WeightRange? = none }

pub fn Request.first_or_whole_range(self) -> WeightRange { @first_range else @range }

pub data FreeBird { tag: Text, weight: Weight }

pub data Proposal {
  pairs: List<(Request, FreeBird)> = [],
  left_over: List<Request> = [],
  spare: List<FreeBird> = [],
}

pub spec fn Proposal.fills(self, order_id: Str) -> Bool {
  any pair in @pairs { pair.0.order_id == order_id }
}

pub spec fn Proposal.hands_out(self, tag: Str) -> Bool {
  any pair in @pairs { pair.1.tag == tag }
}

// Each bird is within its order's range, and no bird or order is used twice.
pub spec fn is_possible(
  pairs: [(Request, FreeBird)],
  requests: [Request],
  free: [FreeBird],
) -> Bool {
  pairs.all_distinct(pair => pair.0.order_id)
    and pairs.all_distinct(pair => pair.1.tag)
    and every (request, bird) in pairs {
      requests.has(request)
        and free.has(bird)
        and request.range.lightest <= bird.weight <= request.range.heaviest
    }
}

// The order has a bird, which is in its first range if it has one.
pub spec fn gives_first_range(pairs: [(Request, FreeBird)], request: Request) -> Bool {
  any (it, bird) in pairs {
    it == request and if request.first_range is some(first) { first.accepts(bird.weight) }
  }
}

// The rival fills all the same orders, and brings one into its first range without taking an older
// one out of its own.
pub spec fn improves_on(rival: [(Request, FreeBird)], pairs: [(Request, FreeBird)]) -> Bool {
  fills_same = every (request, _) in pairs {
    any (it, _) in rival { it == request }
  }

  fills_same and any (request, _) in pairs {
    gives_first_range(rival, request)
      and not gives_first_range(pairs, request)
      and every (older, _) in pairs {
        if older.order_id < request.order_id and gives_first_range(pairs, older) {
          gives_first_range(rival, older)
        }
      }
  }
}

// An older order has a lower id.
pub spec fn is_oldest_first(requests: [Request]) -> Bool {
  every later in 0..requests.size {
    every earlier in 0..later { requests[earlier].order_id < requests[later].order_id }
  }
}

pub fn propose(requests: [Request], free: [FreeBird]) -> Proposal {
  proved require is_oldest_first(requests) and free.all_distinct(bird => bird.tag)

  // A question only ever widens a range.
  require requests.all(it => {
    first = it.first_or_whole_range()
    it.range.accepts(first.lightest) and it.range.accepts(first.heaviest)
  })

  claim is_possible(result.pairs, requests, free)

  // No other matching fills more orders.
  claim every rival: List<(Request, FreeBird)> {
    if is_possible(rival, requests, free) { rival.size <= result.pairs.size }
  }

  // The orders that are left over are exactly those that got no bird, and each is listed once.
  claim every request in requests {
    result.fills(request.order_id) or result.left_over.has(request)
  }

  claim every left in result.left_over { requests.has(left) and not result.fills(left.order_id) }
  claim is_oldest_first(result.left_over)

  // The spare birds are exactly those that nobody was given, and each is listed once.
  claim every bird in free { result.hands_out(bird.tag) or result.spare.has(bird) }
  claim every bird in result.spare { free.has(bird) and not result.hands_out(bird.tag) }
  claim result.pairs.size + result.spare.size == free.size

  // If an order is left over, every bird that suits it has gone to an older order.
  claim every left in result.left_over {
    every bird in result.spare { not left.range.accepts(bird.weight) }
  }

  claim every left in result.left_over {
    every (request, bird) in result.pairs {
      if left.range.accepts(bird.weight) { request.order_id < left.order_id }
    }
  }

  // Nobody is proposed a bird in their extra room while one in their first range is spare.
  claim every (request, bird) in result.pairs {
    every other in result.spare {
      if request.first_range is some(first) and first.accepts(other.weight) {
        first.accepts(bird.weight)
      }
    }
  }

  // Nor if moving others would do, unless that cost someone their bird or an older order its first
  // range.
  claim every rival: List<(Request, FreeBird)> {
    if is_possible(rival, requests, free) { not improves_on(rival, result.pairs) }
  }

  // Nobody is proposed a heavier bird, which costs more, while a lighter one that suits is spare,
  // unless the lighter one would take them out of their first range.
  claim every (request, bird) in result.pairs {
    every other in result.spare {
      if request.range.accepts(other.weight) and other.weight < bird.weight {
        request.first_range is some(first)
          and first.accepts(bird.weight)
          and not first.accepts(other.weight)
      }
    }
  }

  birds = free.sorted_by(bird => bird.weight)
  (ranges, weights) = (requests.map(it => it.range), birds.map(it => it.weight))
  takers =
    preferring.first_range_matching(ranges, requests.map(it => it.first_or_whole_range()), weights)
  prove every rival: List<(Request, FreeBird)> {
    if is_possible(rival, requests, free) { rival.size <= matching.taken_birds(takers).size }
  } by {
    rival_has_takers(rival, requests, birds, ranges, weights)
  }

  plan = list_out(requests, birds, takers)
  prove every rival: List<(Request, FreeBird)> {
    if is_possible(rival, requests, free) { not improves_on(rival, plan.pairs) }
  } by {
    no_rival_improves(rival, plan.pairs, requests, birds, takers)
  }

  plan
}

// `takers` has the place in `requests` of the order that takes each bird.
fn list_out(requests: [Request], birds: [FreeBird], takers: [Int?]) -> Proposal {
  proved require is_oldest_first(requests) and birds.all_distinct(bird => bird.tag)
  proved require matching.is_matching(
    requests.map(it => it.range),
    birds.map(it => it.weight),
    takers,
  )
  claim lists_birds(result, requests, birds, takers)
  claim lists_left_over(result, requests, takers) and is_oldest_first(result.left_over)
  claim result.pairs.all_distinct(pair => pair.0.order_id)
  claim result.pairs.all_distinct(pair => pair.1.tag)
  claim result.pairs.size == takers.count(taker => taker is not none)
  claim result.pairs.size + result.spare.size == birds.size

  var proposal = Proposal {}
  for index, bird in birds {
    match takers[index] {
      some(order) => proposal.pairs.push((requests[order], bird))
      none => proposal.spare.push(bird)
    }
  }

  for order, request in requests {
    if not takers.has(order) { proposal.left_over.push(request) }
  }

  proposal
}

pub fn nearest_below(spare: [FreeBird], limit: Weight) -> FreeBird? {
  claim if result is some(found) { spare.has(found) and found.weight < limit }
  claim every bird in spare {
    if bird.weight < limit { result is some(found) and found.weight >= bird.weight }
  }

  spare.filter(bird => bird.weight < limit).max_by(bird => bird.weight)
}

pub fn nearest_above(spare: [FreeBird], limit: Weight) -> FreeBird? {
  claim if result is some(found) { spare.has(found) and found.weight > limit }
  claim every bird in spare {
    if bird.weight > limit { result is some(found) and found.weight <= bird.weight }
  }

  spare.filter(bird => bird.weight > limit).min_by(bird => bird.weight)
}
