// What the claims in preferring.stet mean, and why narrowing doesn't change who is filled.
part of preferring

// The rival fills every order that `takers` does.
pub spec fn fills_same(takers: [Int?], rival: [Int?]) -> Bool {
  every order: Int {
    if takers.has(some(order)) { rival.has(some(order)) }
  }
}

// Any bird that the order takes is in its first range.
pub spec fn keeps_to(firsts: [WeightRange], weights: [Weight], takers: [Int?], order: Int) -> Bool {
  0 <= order < firsts.size and takers.size == weights.size and every bird in 0..weights.size {
    if takers[bird] == some(order) { firsts[order].accepts(weights[bird]) }
  }
}

// To give this order its first range, and fill the same orders, an older one would have to lose its
// own.
pub spec fn needs_extra_room(
  ranges: [WeightRange],
  firsts: [WeightRange],
  weights: [Weight],
  takers: [Int?],
  order: Int,
) -> Bool {
  every rival: List<Int?> {
    if is_matching(ranges, weights, rival)
        and fills_same(takers, rival)
        and keeps_to(firsts, weights, rival, order) {
      any older in 0..order {
        takers.has(some(older))
          and keeps_to(firsts, weights, takers, older)
          and not keeps_to(firsts, weights, rival, older)
      }
    }
  }
}

// No order is given a bird in its extra room unless it has to be.
pub spec fn uses_extra_room_last(
  ranges: [WeightRange],
  firsts: [WeightRange],
  weights: [Weight],
  takers: [Int?],
) -> Bool {
  every order in 0..ranges.size {
    keeps_to(firsts, weights, takers, order)
      or needs_extra_room(ranges, firsts, weights, takers, order)
  }
}

// ## Narrowing

spec fn could_fill_same(ranges: [WeightRange], weights: [Weight], takers: [Int?]) -> Bool {
  any rival: List<Int?> {
    is_matching(ranges, weights, rival) and fills_same(takers, rival)
  }
}

// It can't have its first range along with the older orders that were narrowed.
spec fn is_held_back(
  ranges: [WeightRange],
  firsts: [WeightRange],
  narrowed: [WeightRange],
  weights: [Weight],
  takers: [Int?],
  order: Int,
) -> Bool {
  order <= narrowed.size and order <= ranges.size and every rival: List<Int?> {
    if is_matching(ranges, weights, rival)
        and fills_same(takers, rival)
        and keeps_to(firsts, weights, rival, order) {
      any older in 0..order {
        takers.has(some(older))
          and narrowed[older] != ranges[older]
          and not keeps_to(firsts, weights, rival, older)
      }
    }
  }
}

// ## Counting only some of the orders

spec fn are_orders(orders: [Int], count: Int) -> Bool {
  orders.all_distinct(order => order) and every order in orders { 0 <= order < count }
}

spec fn could_fill(ranges: [WeightRange], orders: [Int], weights: [Weight]) -> Bool {
  any rival: List<Int?> {
    is_matching(ranges, weights, rival) and every order in orders { rival.has(some(order)) }
  }
}

spec fn fills_every_order(ranges: [WeightRange], weights: [Weight], takers: [Int?]) -> Bool {
  is_matching(ranges, weights, takers) and taken_birds(takers).size >= ranges.size
}

// In these two, `own` numbers each order by its place in `orders`.
proof fn full_count_fills_them(
  ranges: [WeightRange],
  orders: [Int],
  weights: [Weight],
  own: [Int?],
) {
  require are_orders(orders, ranges.size)
  require fills_every_order(orders.map(order => ranges[order]), weights, own)
  claim could_fill(ranges, orders, weights)

  rival = own.map(taker => orders.get(try taker))
  prove is_matching(ranges, weights, rival)
  prove every bird in taken_birds(own) { rival[bird] is some(order) and orders.has(order) }
  pigeonhole(
    taken_birds(own),
    bird => if 0 <= bird < rival.size { rival[bird] else 0 } else { 0 },
    orders,
  )
  prove every order in orders { rival.has(some(order)) }
}

proof fn filling_them_has_full_count(
  ranges: [WeightRange],
  orders: [Int],
  weights: [Weight],
  rival: [Int?],
) {
  require are_orders(orders, ranges.size), is_matching(ranges, weights, rival)
  require every order in orders { rival.has(some(order)) }
  claim any own: List<Int?> {
    fills_every_order(orders.map(order => ranges[order]), weights, own)
  }

  own = rival.map(taker => orders.find(try taker))
  prove is_matching(orders.map(order => ranges[order]), weights, own)
  prove every order in orders {
    rival.find(some(order)) is some(bird) and own[bird] is not none and taken_birds(own).has(bird)
  }

  pigeonhole(orders, order => rival.find(some(order)) else 0, taken_birds(own))
}

// ## What narrowing leaves alone

// The two matchings agree on the `count` oldest orders, since each fills whoever it can.
proof fn same_orders_are_filled(
  ranges: [WeightRange],
  narrowed: [WeightRange],
  weights: [Weight],
  plain: [Int?],
  takers: [Int?],
  count: Int,
) {
  require is_within(narrowed, ranges),
    could_fill_same(narrowed, weights, plain),
    0 <= count <= ranges.size
  require is_matching(narrowed, weights, takers)
  require every order in 0..ranges.size {
    plain.has(some(order)) or is_crowded_out(ranges, weights, plain, order)
  }

  require every order in 0..ranges.size {
    takers.has(some(order)) or is_crowded_out(narrowed, weights, takers, order)
  }

  claim every order in 0..count { takers.has(some(order)) == plain.has(some(order)) }

  prove is_matching(ranges, weights, takers)

  if count > 0 {
    same_orders_are_filled(ranges, narrowed, weights, plain, takers, count - 1)
  }
}

proof fn same_orders_fill_as_many(
  ranges: [WeightRange],
  weights: [Weight],
  plain: [Int?],
  takers: [Int?],
) {
  require is_matching(ranges, weights, plain),
    is_matching(ranges, weights, takers),
    fills_same(plain, takers)
  claim taken_birds(plain).size <= taken_birds(takers).size

  prove every bird in taken_birds(plain) {
    takers.find(plain[bird]) is some(other)
      and takers[other] is not none
      and taken_birds(takers).has(other)
  }

  pigeonhole(taken_birds(plain), bird => takers.find(plain[bird]) else 0, taken_birds(takers))
}

// ## Moving one order

// `order` has `bird` in place of any that it had, and whoever had that bird has none.
spec fn with_bird(takers: [Int?], order: Int, bird: Int) -> [Int?] {
  range_list(0, takers.size).map(it => {
    if it == bird {
      some(order)
    } else if 0 <= it < takers.size and takers[it] != some(order) {
      takers[it]
    } else {
      none
    }
  })
}

proof fn crowding_takes_every_bird(
  ranges: [WeightRange],
  weights: [Weight],
  takers: [Int?],
  order: Int,
  bird: Int,
) {
  require is_matching(ranges, weights, takers), is_crowded_out(ranges, weights, takers, order)
  require 0 <= order < ranges.size, 0 <= bird < weights.size, ranges[order].accepts(weights[bird])
  claim takers[bird] is some(older) and older < order

  rival = with_bird(takers, order, bird)
  prove rival[bird] == some(order) and is_matching(ranges, weights, rival)
  prove every other in 0..takers.size {
    other == bird or takers[other] == some(order) or rival[other] == takers[other]
  }

  prove drops_older(takers, rival, order)
}

proof fn spare_birds_are_no_help(
  ranges: [WeightRange],
  firsts: [WeightRange],
  weights: [Weight],
  takers: [Int?],
  order: Int,
  spare: Int,
) {
  require is_within(firsts, ranges), is_matching(ranges, weights, takers)
  require needs_extra_room(ranges, firsts, weights, takers, order)
  require 0 <= order < ranges.size, 0 <= spare < weights.size, takers[spare] is none
  claim not firsts[order].accepts(weights[spare])

  if firsts[order].accepts(weights[spare]) {
    rival = with_bird(takers, order, spare)
    prove rival[spare] == some(order) and is_matching(ranges, weights, rival)
    prove every other in 0..takers.size {
      other == spare or takers[other] == some(order) or rival[other] == takers[other]
    }

    prove fills_same(takers, rival) and keeps_to(firsts, weights, rival, order)
  }
}
