// The refusals that calls share, when an order is in no state for them.
import calls
import ./rows { Order }
import ./state { State }

// Returns the order if it's waiting, and otherwise refuses the call with the reason.
pub fn waiting_order(db: State, id: Str) -> Order {
  order = db.orders.get(id) else fail calls.not_found("There's no such order.")
  check_not_past_sale(order)
  if order.canceled_by is not none { fail calls.invalid("This order has been canceled.") }
  if db.bird_for(id) is not none { fail calls.invalid("This order already has a bird.") }
  order
}

pub fn check_not_past_sale(order: Order) {
  if order.past_sale is not none {
    fail calls.invalid("This sale's holiday has been closed, so it can't be changed.")
  }
}
