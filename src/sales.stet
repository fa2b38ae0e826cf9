// Confirming birds.
import calls { Seen }
import server/backend { Staff }
import ../share/measures { price_of }
import ./birds
import ./board { Offer, offer }
import ./orders
import ./proposal { propose }
import ./rows { Bird, Sale }
import ./state { State }

pub data Pairing { order_id: Text, offer: Offer }

// Confirms some or all of the proposal. Each pair has to be in it still, at the price that the
// butcher saw, since a pair from an old proposal could leave someone without who needn't be.
export mutation confirm(_: Staff, edit db: State, seen: Seen<List<Pairing>>) {
  plan = propose(db.requests(), db.free_birds())
  offers = Map.of(plan.pairs, ((request, bird)) => (request.order_id, offer(db, bird)))
  seen.check_unchanged(
    seen.value.filter(pairing => offers.get(pairing.order_id) == pairing.offer),
    message: "The proposal has changed, so nothing was confirmed. Please look at it again.",
  )
  for pairing in seen.value { sell(edit db, pairing.order_id, pairing.offer.tag) }
}

pub fn sell(edit db: State, order_id: Str, tag: Str) {
  (order, bird) = (orders.waiting(db, order_id), birds.unsold(db, tag))
  if not order.range.accepts(bird.weight) {
    fail calls.invalid("Bird {tag} is outside this order's range.")
  }

  price_per_pound = db.open_shop().price_per_pound
  price = price_of(bird.weight, price_per_pound)
  db.birds.put(tag, Bird { ..bird, sale: Sale { order_id, price_per_pound, price } })
}
