// The proposal as a butcher sees it, with names and prices.
import fields
import server/backend { Staff, User }
import ../share/measures { Dollars, next_price_per_pound, price_of, Weight }
import ../share/room
import ./proposal { FreeBird, improves_on, nearest_above, nearest_below, Request }
import ./shown_orders { ShownOrder }
import ./state { State }

// A bird, and what it would cost one order if it were confirmed now.
pub data Offer { key tag: Text, delivery_id: Text, weight: Weight, price: Dollars }

pub data Proposed { order: ShownOrder, offer: Offer }
pub Proposed is fields.Fields

// `lighter` and `heavier` are the nearest birds that are neither confirmed nor proposed.
pub data LeftOver { order: ShownOrder, lighter: Offer?, heavier: Offer? }
pub LeftOver is fields.Fields

pub data Board { proposed: List<Proposed> = [], left_over: List<LeftOver> = [], spare_count: Int }

pub fn offer(db: State, order_id: Str, bird: FreeBird) -> Offer {
  claim succeeds == (db.shop is not none)
  claim if succeeds { result.bird() == bird and result.is_priced_for(db, order_id) }

  price = price_of(bird.weight, db.price_per_pound_for(order_id))
  delivery_id = db.birds.get(bird.tag)?.delivery_id else panic("a free bird is in the book")
  Offer { tag: bird.tag, delivery_id, weight: bird.weight, price }
}

export query current(butcher: Staff, db: State) -> Board {
  // What's proposed could all be confirmed, and no other matching fills more orders.
  claim if succeeds { db.could_confirm(result.pairs()) }
  claim if succeeds {
    every rival: List<(Request, FreeBird)> {
      if db.could_confirm(rival) { rival.size <= result.proposed.size }
    }
  }

  // Each waiting order is either proposed a bird or left over, and no other order is left over.
  claim if succeeds {
    every request: Request {
      result.left_over_requests().has(request)
        == (db.is_waiting(request) and not result.fills(request.order_id))
    }
  }

  // If an order is left over, every free bird that suits it is proposed to an older order.
  claim if succeeds {
    every left in result.left_over_requests() {
      every bird: FreeBird {
        if db.is_free(bird) and left.range.accepts(bird.weight) {
          any (request, given) in result.pairs() {
            given == bird and request.order_id < left.order_id
          }
        }
      }
    }
  }

  // Nobody is proposed a bird in their extra room while one in their first range is spare.
  claim if succeeds {
    every (request, given) in result.pairs() {
      every bird: FreeBird {
        if request.first_range is some(first)
            and is_spare(db, result, bird)
            and first.accepts(bird.weight) {
          first.accepts(given.weight)
        }
      }
    }
  }

  // Nor if moving others would do, unless that cost someone their bird or an older order its first
  // range.
  claim if succeeds {
    every rival: List<(Request, FreeBird)> {
      if db.could_confirm(rival) { not improves_on(rival, result.pairs()) }
    }
  }

  // Beside each order that's left over are the spare birds nearest to either end of its range.
  claim if succeeds {
    every left in result.left_over {
      is_nearest_below(db, result, left.lighter, left.order.details.range.lightest)
        and is_nearest_above(db, result, left.heavier, left.order.details.range.heaviest)
    }
  }

  // Each bird is priced for the order that it's shown beside.
  claim if succeeds {
    every row in result.proposed { row.offer.is_priced_for(db, row.order.id) }
  }

  claim if succeeds {
    every left in result.left_over {
      (if left.lighter is some(it) { it.is_priced_for(db, left.order.id) })
        and if left.heavier is some(it) { it.is_priced_for(db, left.order.id) }
    }
  }

  (user, plan) = (User.of_staff(butcher), db.proposal())
  var board = Board { spare_count: plan.spare.size }
  for (request, bird) in plan.pairs {
    order = shown_orders.find(db, user, request.order_id)
    board.proposed.push(Proposed { order, offer: offer(db, request.order_id, bird) })
  }

  for done, request in plan.left_over {
    invariant board.left_over.size == done
    invariant every i, left in board.left_over { request_of(left.order) == plan.left_over[i] }
    invariant every left in board.left_over {
      left.lighter.map(it => it.bird())
          == nearest_below(plan.spare, left.order.details.range.lightest)
        and left.heavier.map(it => it.bird())
          == nearest_above(plan.spare, left.order.details.range.heaviest)
    }

    id = request.order_id
    board.left_over.push(LeftOver {
      order: shown_orders.find(db, user, id),
      lighter: nearest_below(plan.spare, request.range.lightest).map(bird => offer(db, id, bird)),
      heavier: nearest_above(plan.spare, request.range.heaviest).map(bird => offer(db, id, bird)),
    })
  }

  // The board lists just what the proposal does, so the proposal's claims carry over.
  prove board.proposed.size == plan.pairs.size
  prove every i, row in board.proposed {
    request_of(row.order) == plan.pairs[i].0 and row.offer.bird() == plan.pairs[i].1
  }

  prove identical(board.pairs(), plan.pairs)
  prove identical(board.left_over_requests(), plan.left_over)
  prove every bird: FreeBird { is_spare(db, board, bird) == plan.spare.has(bird) }
  board
}

// ## What the claims mean

spec fn request_of(order: ShownOrder) -> Request {
  range = order.details.range
  Request { order_id: order.id, range, first_range: room.first_range(range, order.question) }
}

spec fn Offer.bird(self) -> FreeBird { FreeBird { tag: @tag, weight: @weight } }

pub spec fn Offer.is_priced_for(self, db: State, order_id: Str) -> Bool {
  promised = db.orders.row(order_id)?.last_release?.price_per_pound
  db.shop is some(shop)
    and @price == price_of(@weight, next_price_per_pound(shop.price_per_pound, promised))
}

spec fn Board.pairs(self) -> [(Request, FreeBird)] {
  @proposed.map(it => (request_of(it.order), it.offer.bird()))
}

spec fn Board.left_over_requests(self) -> [Request] { @left_over.map(it => request_of(it.order)) }

spec fn Board.fills(self, order_id: Str) -> Bool {
  any (request, _) in @pairs() { request.order_id == order_id }
}

// The bird is in the book, and is neither confirmed nor proposed.
spec fn is_spare(db: State, board: Board, bird: FreeBird) -> Bool {
  db.is_free(bird) and every (_, given) in board.pairs() { given.tag != bird.tag }
}

// `found` is the heaviest spare bird under `limit`, and is none only if there isn't one.
spec fn is_nearest_below(db: State, board: Board, found: Offer?, limit: Weight) -> Bool {
  is_below = if found is some(it) { is_spare(db, board, it.bird()) and it.weight < limit }
  is_below and every bird: FreeBird {
    if is_spare(db, board, bird) and bird.weight < limit {
      found is some(it) and it.weight >= bird.weight
    }
  }
}

// `found` is the lightest spare bird over `limit`, and is none only if there isn't one.
spec fn is_nearest_above(db: State, board: Board, found: Offer?, limit: Weight) -> Bool {
  is_above = if found is some(it) { is_spare(db, board, it.bird()) and it.weight > limit }
  is_above and every bird: FreeBird {
    if is_spare(db, board, bird) and bird.weight > limit {
      found is some(it) and it.weight <= bird.weight
    }
  }
}
