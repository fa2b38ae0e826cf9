// Carries the claims of matching.stet, which are about places in lists, over to orders and birds.
part of proposal

// Each bird is paired or spare as `takers` says, and the two lists have nothing else.
spec fn lists_birds(
  plan: Proposal,
  requests: [Request],
  birds: [FreeBird],
  takers: [Int?],
) -> Bool {
  require takers.size == birds.size
  require every taker in takers {
    if taker is some(order) { 0 <= order < requests.size }
  }

  has_each = every index, bird in birds {
    if takers[index] is some(order) {
      plan.pairs.has((requests[order], bird))
    } else {
      plan.spare.has(bird)
    }
  }

  has_no_other_pair = every pair in plan.pairs {
    any index, bird in birds {
      takers[index] is some(order) and pair == (requests[order], bird)
    }
  }

  has_no_other_spare = every spare in plan.spare {
    any index, bird in birds { takers[index] is none and spare == bird }
  }

  has_each and has_no_other_pair and has_no_other_spare
}

// `left_over` has the orders that aren't among `takers`, and nothing else.
spec fn lists_left_over(plan: Proposal, requests: [Request], takers: [Int?]) -> Bool {
  has_each = every order, request in requests {
    takers.has(some(order)) or plan.left_over.has(request)
  }

  has_each and every left in plan.left_over {
    any order, request in requests { not takers.has(some(order)) and left == request }
  }
}

// The place of the order that `pairs` gives this bird to.
spec fn taker_of(pairs: [(Request, FreeBird)], requests: [Request], bird: FreeBird) -> Int? {
  pair = try pairs.first_where(it => it.1 == bird)
  requests.find(pair.0)
}

// Any rival can be written as `best_matching` writes its answer, and fills no fewer orders that
// way.
pub proof fn rival_has_takers(
  rival: [(Request, FreeBird)],
  requests: [Request],
  birds: [FreeBird],
  ranges: [WeightRange],
  weights: [Weight],
) {
  require ranges == requests.map(it => it.range), weights == birds.map(it => it.weight)
  require is_possible(rival, requests, birds), birds.all_distinct(bird => bird.tag)
  claim any takers: List<Int?> {
    matching.is_matching(ranges, weights, takers)
      and rival.size <= matching.taken_birds(takers).size
  }

  takers = birds.map(bird => taker_of(rival, requests, bird))
  prove matching.is_matching(ranges, weights, takers)
  pigeonhole(rival, pair => birds.find(pair.1) else 0, matching.taken_birds(takers))
}

// And the other way round, any such answer can be written as pairs.
pub proof fn takers_have_pairs(takers: [Int?], requests: [Request], birds: [FreeBird]) {
  require requests.all_distinct(it => it.order_id), birds.all_distinct(bird => bird.tag)
  require matching.is_matching(requests.map(it => it.range), birds.map(it => it.weight), takers)
  claim any pairs: List<(Request, FreeBird)> {
    is_possible(pairs, requests, birds) and pairs.size == matching.taken_birds(takers).size
  }

  pairs = matching.taken_birds(takers).map(bird => (requests[takers[bird] else 0], birds[bird]))
  prove is_possible(pairs, requests, birds)
}

// ## First ranges

// `pairs` and `takers` are the same matching.
spec fn are_same_matching(
  pairs: [(Request, FreeBird)],
  takers: [Int?],
  requests: [Request],
  birds: [FreeBird],
) -> Bool {
  matching.is_matching(requests.map(it => it.range), birds.map(it => it.weight), takers)
    and (every index, bird in birds {
      if takers[index] is some(order) { pairs.has((requests[order], bird)) }
    })
    and every pair in pairs {
      any index, bird in birds {
        takers[index] is some(order) and pair == (requests[order], bird)
      }
    }
}

// The two ways to write a matching agree on whether an order is filled, and in its first range.
proof fn both_ways_agree(
  pairs: [(Request, FreeBird)],
  takers: [Int?],
  requests: [Request],
  birds: [FreeBird],
  order: Int,
) {
  require are_same_matching(pairs, takers, requests, birds),
    is_oldest_first(requests),
    0 <= order < requests.size
  claim takers.has(some(order)) == any (it, _) in pairs { it == requests[order] }
  claim gives_first_range(pairs, requests[order])
    == (takers.has(some(order))
      and preferring.keeps_to(
        requests.map(it => it.first_or_whole_range()),
        birds.map(it => it.weight),
        takers,
        order,
      ))
}

proof fn no_rival_improves(
  rival: [(Request, FreeBird)],
  pairs: [(Request, FreeBird)],
  requests: [Request],
  birds: [FreeBird],
  takers: [Int?],
) {
  require is_oldest_first(requests), birds.all_distinct(bird => bird.tag)
  require is_possible(rival, requests, birds), are_same_matching(pairs, takers, requests, birds)
  require preferring.uses_extra_room_last(
    requests.map(it => it.range),
    requests.map(it => it.first_or_whole_range()),
    birds.map(it => it.weight),
    takers,
  )
  claim not improves_on(rival, pairs)

  (firsts, weights) = (requests.map(it => it.first_or_whole_range()), birds.map(it => it.weight))
  others = birds.map(bird => taker_of(rival, requests, bird))
  prove are_same_matching(rival, others, requests, birds)
  prove every order, request in requests {
    takers.has(some(order)) == (any (it, _) in pairs { it == request })
      and others.has(some(order)) == (any (it, _) in rival { it == request })
      and gives_first_range(pairs, request)
        == (takers.has(some(order)) and preferring.keeps_to(firsts, weights, takers, order))
      and gives_first_range(rival, request)
        == (others.has(some(order)) and preferring.keeps_to(firsts, weights, others, order))
  } by {
    both_ways_agree(pairs, takers, requests, birds, order)
    both_ways_agree(rival, others, requests, birds, order)
  }

  prove if improves_on(rival, pairs) { preferring.fills_same(takers, others) }
}
