// The proposal as a butcher sees it, with names and prices.
import fields
import server/backend { Staff, User }
import ../share/measures { Dollars, price_of, Weight }
import ./orders { ShownOrder }
import ./proposal { FreeBird, nearest_above, nearest_below, propose }
import ./state { State }

// A bird, and what it would cost if it were confirmed now.
pub data Offer { key tag: Text, weight: Weight, price: Dollars }

pub data Proposed { order: ShownOrder, offer: Offer }
pub Proposed is fields.Fields

// `lighter` and `heavier` are the nearest birds that are neither confirmed nor proposed.
pub data LeftOver { order: ShownOrder, lighter: Offer?, heavier: Offer? }
pub LeftOver is fields.Fields

pub data Board { proposed: List<Proposed> = [], left_over: List<LeftOver> = [], spare_count: Int }

pub fn offer(db: State, bird: FreeBird) -> Offer {
  price = price_of(bird.weight, db.required_shop().price_per_pound)
  Offer { tag: bird.tag, weight: bird.weight, price }
}

export query current(staff: Staff, db: State) -> Board {
  (user, plan) = (User.of_staff(staff), propose(db.requests(), db.free_birds()))
  var board = Board { spare_count: plan.spare.size }
  for (request, bird) in plan.pairs {
    order = orders.find(db, user, request.order_id)
    board.proposed.push(Proposed { order, offer: offer(db, bird) })
  }

  for request in plan.left_over {
    board.left_over.push(LeftOver {
      order: orders.find(db, user, request.order_id),
      lighter: nearest_below(plan.spare, request.range.lightest).map(bird => offer(db, bird)),
      heavier: nearest_above(plan.spare, request.range.heaviest).map(bird => offer(db, bird)),
    })
  }

  board
}
