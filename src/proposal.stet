// The proposal: who would get which bird, and who would be left over. It's worked out afresh
// whenever it's needed and never saved, so it can't fall behind the book.
import ../share/measures { Weight, WeightRange }
import ./matching

pub data Request { order_id: Text, range: WeightRange }
pub data FreeBird { tag: Text, weight: Weight }

pub data Proposal {
  pairs: List<(Request, FreeBird)> = [],
  left_over: List<Request> = [],
  spare: List<FreeBird> = [],
}

// An older order has a lower id.
pub spec fn is_oldest_first(requests: [Request]) -> Bool {
  every later in 0..requests.size {
    every earlier in 0..later { requests[earlier].order_id < requests[later].order_id }
  }
}

// `requests` has the oldest order first.
pub fn propose(requests: [Request], free: [FreeBird]) -> Proposal {
  claim every pair in result.pairs { pair.0.range.accepts(pair.1.weight) }
  claim if free.all_distinct(bird => bird.tag) { result.pairs.all_distinct(pair => pair.1.tag) }
  claim if requests.all_distinct(request => request.order_id) {
    result.pairs.all_distinct(pair => pair.0.order_id)
  }

  birds = free.sorted_by(bird => bird.weight)
  takers = matching.best_matching(requests.map(it => it.range), birds.map(it => it.weight))
  var proposal = Proposal {}
  for index, bird in birds {
    match takers[index] {
      some(order) => proposal.pairs.push((requests[order], bird))
      none => proposal.spare.push(bird)
    }
  }

  for order, request in requests {
    if not takers.has(order) { proposal.left_over.push(request) }
  }

  proposal
}

pub fn nearest_below(spare: [FreeBird], limit: Weight) -> FreeBird? {
  claim if result is some(found) { spare.has(found) and found.weight < limit }
  claim every bird in spare {
    if bird.weight < limit { result is some(found) and found.weight >= bird.weight }
  }

  spare.filter(bird => bird.weight < limit).max_by(bird => bird.weight)
}

pub fn nearest_above(spare: [FreeBird], limit: Weight) -> FreeBird? {
  claim if result is some(found) { spare.has(found) and found.weight > limit }
  claim every bird in spare {
    if bird.weight > limit { result is some(found) and found.weight <= bird.weight }
  }

  spare.filter(bird => bird.weight > limit).min_by(bird => bird.weight)
}
