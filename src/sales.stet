// Confirming birds.
import calls { Seen }
import server/backend { Staff, Tx }
import ../share/measures { next_price_per_pound, price_of, WeightRange }
import ./birds
import ./board { Offer, offer }
import ./order_checks
import ./order_mail
import ./rows { Bird, Sale }
import ./state { State }

pub data Pairing { order_id: Text, offer: Offer }

// The bird is confirmed for this order, at the weight and price that were offered.
spec fn is_sold_as_offered(db: State, order_id: Str, offered: Offer) -> Bool {
  db.birds.row(offered.tag) is some(bird)
    and bird.delivery_id == offered.delivery_id
    and bird.weight == offered.weight
    and bird.sale is some(sale)
    and sale.order_id == order_id
    and sale.price == offered.price
}

// Any bird that has changed was unconfirmed. It has only gained a sale, to an open order that it
// suits, at that order's price.
spec fn only_sells(before: State, after: State) -> Bool {
  every tag: Text {
    after.birds.row(tag) == before.birds.row(tag)
      or (before.birds.row(tag) is some(bird)
        and bird.sale is none
        and after.birds.row(tag)?.sale is some(sale)
        and after.birds.row(tag) == Bird { ..bird, sale }
        and before.orders.row(sale.order_id) is some(order)
        and order.is_open()
        and order.range.accepts(bird.weight)
        and before.shop is some(shop)
        and sale.price_per_pound
          == next_price_per_pound(shop.price_per_pound, order.promised_per_pound())
        and sale.price == price_of(bird.weight, sale.price_per_pound))
  }
}

// No order has changed, except that each which has gained a bird has had any open question ended.
spec fn only_ends_questions(before: State, after: State) -> Bool {
  every id: Text {
    order = before.orders.row(id)
    after.orders.row(id)
      == if after.has_bird(id) and not before.has_bird(id) {
        order.map(it => it.with_question_ended(:bird_confirmed))
      } else {
        order
      }
  }
}

// Confirms some or all of the proposal. Each pair has to be in it still, at the price that the
// butcher saw, since a pair from an old proposal could leave someone without who needn't be.
export mutation confirm(_: Staff, edit db: State, edit tx: Tx, seen: Seen<List<Pairing>>) {
  claim if succeeds {
    every pairing in seen.value { is_sold_as_offered(db, pairing.order_id, pairing.offer) }
  }

  claim only_sells(old db, db) and only_ends_questions(old db, db)
  claim identical(db, State { ..old db, orders: db.orders, birds: db.birds })

  // A bird that the butcher didn't send isn't confirmed.
  claim every tag: Text {
    db.buyer_of(tag) == (old db).buyer_of(tag) or seen.value.any(it => it.offer.tag == tag)
  }

  // Nobody has been asked to agree to anything, so no range is stretched.
  claim every id: Text { db.orders.row(id)?.range == (old db).orders.row(id)?.range }

  plan = db.proposal()
  offers = Map.of(plan.pairs, ((request, bird)) => {
    (request.order_id, offer(db, request.order_id, bird))
  })

  seen.check_unchanged(
    seen.value.filter(pairing => offers.get(pairing.order_id) == pairing.offer),
    message: "The proposal has changed, so nothing was confirmed. Please look at it again.",
  )
  prove every pairing in seen.value { offers.get(pairing.order_id) == pairing.offer }
  for done, pairing in seen.value {
    invariant only_sells(old db, db) and only_ends_questions(old db, db)
    invariant db.shop == (old db).shop
    invariant every tag: Text { db.birds.row(tag)?.weight == (old db).birds.row(tag)?.weight }
    invariant every sold in seen.value[..done] { is_sold_as_offered(db, sold.order_id, sold.offer) }
    invariant every tag: Text {
      if (old db).birds.row(tag)?.sale is not none {
        identical(db.birds.row(tag), (old db).birds.row(tag))
      }
    }

    sell(edit db, edit tx, pairing.order_id, pairing.offer)
  }
}

// A spare bird that an order could have, beside the range that it asked for.
pub data Pick { order_id: Text, range: WeightRange, offer: Offer }

export query picks(_: Staff, db: State, order_id: Text) -> List<Pick> { picks_for(db, order_id) }

// The closest come first. Only spare birds are offered, so a pick never costs anyone else theirs.
fn picks_for(db: State, order_id: Str) -> List<Pick> {
  range = db.orders.get(order_id)?.range else fail calls.not_found("There's no such order.")
  var spare = db.proposal().spare
  spare.sort_by(bird => range.distance_to(bird.weight))
  spare.map(bird => Pick { order_id, range, offer: offer(db, order_id, bird) })
}

// If the customer has agreed to a bird that's outside their range, the range is stretched to it.
export mutation confirm_spare(
  _: Staff,
  edit db: State,
  edit tx: Tx,
  seen: Seen<Pick>,
  is_agreed: Bool,
) {
  claim if succeeds {
    is_sold_as_offered(db, seen.value.order_id, seen.value.offer)
  }

  claim db.birds.differs_only_at(old db.birds, seen.value.offer.tag)

  // No range is stretched but this order's, and that only if the customer has agreed.
  claim every id: Text {
    db.orders.row(id)?.range == (old db).orders.row(id)?.range
      or (is_agreed and id == seen.value.order_id)
  }

  (order_id, tag) = (seen.value.order_id, seen.value.offer.tag)
  var order = order_checks.waiting_order(db, order_id)
  pick = picks_for(db, order_id).first_where(it => it.offer.tag == tag)
    else fail calls.invalid("That bird is no longer spare.")
  seen.check_unchanged(pick)
  if not is_agreed and not order.range.accepts(pick.offer.weight) {
    fail calls.invalid("That bird is outside their range, so they have to agree to it first.")
  }

  order.unstretched_range = order.range
  order.range = order.range.stretched_to(pick.offer.weight)
  db.orders.put(order_id, order)
  sell(edit db, edit tx, order_id, pick.offer)
}

fn sell(edit db: State, edit tx: Tx, order_id: Str, offered: Offer) {
  tag = offered.tag
  var order = order_checks.waiting_order(db, order_id)
  bird = birds.unsold(db, tag, offered.delivery_id)
  if not order.range.accepts(bird.weight) {
    fail calls.invalid("Bird {tag} is outside this order's range.")
  }

  price_per_pound = db.price_per_pound_for(order_id)
  price = price_of(bird.weight, price_per_pound)
  db.birds.put(tag, Bird { ..bird, sale: Sale { order_id, price_per_pound, price } })
  order.end_question(:bird_confirmed)
  db.orders.put(order_id, order)
  order_mail.queue_confirmation_or_cancellation(edit tx, order_id)
}
