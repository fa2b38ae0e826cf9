// What happens to a bird after it's confirmed.
import calls { Seen }
import server/backend { Staff, Tx, User }
import ../share/releases { Reason }
import ./access
import ./order_checks
import ./order_mail
import ./rows { Release }
import ./shown_orders { ShownOrder, Ticket }
import ./state { State }

// No other order has changed, and no bird but this order's.
spec fn changes_only_order_and_bird(order_id: Str, before: State, after: State) -> Bool {
  after.orders.differs_only_at(before.orders, order_id) and every tag: Text {
    before.buyer_of(tag) == order_id or after.birds.row(tag) == before.birds.row(tag)
  }
}

export mutation collect(butcher: Staff, edit db: State, edit tx: Tx, seen: Seen<ShownOrder>) {
  claim changes_only_order_and_bird(seen.value.id, old db, db)
  claim if succeeds {
    seen.value.ticket is some(shown) and db.birds.row(shown.tag)?.sale?.collected_at is not none
  }

  ticket = uncollected_ticket(db, butcher, seen)
  set_collected(edit db, ticket.tag, tx.now)
}

// For a bird that was marked by mistake. It stays its customer's, at the same price.
export mutation undo_collect(butcher: Staff, edit db: State, seen: Seen<ShownOrder>) {
  claim changes_only_order_and_bird(seen.value.id, old db, db)
  claim every tag: Text { db.buyer_of(tag) == (old db).buyer_of(tag) }

  (user, id) = (User.of_staff(butcher), seen.value.id)
  order_checks.check_not_past_sale(access.order(db, user, id))
  order = shown_orders.find(db, user, id)
  if order.ticket is some(ticket) and order.stage == :collected {
    seen.check_unchanged(order)
    set_collected(edit db, ticket.tag, none)
  }
}

// This is the only way that a customer can lose a confirmed bird.
export mutation release(
  butcher: Staff,
  edit db: State,
  edit tx: Tx,
  seen: Seen<ShownOrder>,
  reason: Reason,
) {
  claim changes_only_order_and_bird(seen.value.id, old db, db)

  // Someone who's told that they keep their place does, and an unfit bird can't be sold again.
  claim if succeeds {
    (db.orders.row(seen.value.id)?.canceled_by is none)
      == ((old db).orders.row(seen.value.id)?.canceled_by is none and reason != :not_wanted)
  }

  claim if succeeds {
    seen.value.ticket is some(shown)
      and db.buyer_of(shown.tag) is none
      and (db.birds.row(shown.tag) is none) == (reason == :unfit)
  }

  tag = uncollected_ticket(db, butcher, seen).tag
  var bird = db.birds.get(tag) else panic("a ticket is made from its bird")
  sale = bird.sale.take() else panic("a ticket is made from its sale")
  var order = db.orders.get(sale.order_id) else panic("orders are never removed")
  order.last_release = Release { tag, reason, at: tx.now, price_per_pound: sale.price_per_pound }
  if reason == :not_wanted { order.canceled_by = :shop }

  // If the range was stretched, the customer only agreed to this one bird.
  if order.unstretched_range.take() is some(unstretched) { order.range = unstretched }

  if reason == :unfit { db.birds.remove(tag) } else { db.birds.put(tag, bird) }
  db.orders.put(sale.order_id, order)
  order_mail.queue_release(edit tx, sale.order_id, tag, reason)
}

fn uncollected_ticket(db: State, butcher: Staff, seen: Seen<ShownOrder>) -> Ticket {
  order = shown_orders.find(db, User.of_staff(butcher), seen.value.id)
  ticket = order.ticket else fail calls.invalid("This order has no confirmed bird.")
  if ticket.collected_at is not none {
    fail calls.invalid("Bird {ticket.tag} has already been collected.")
  }

  seen.check_unchanged(order)
  ticket
}

fn set_collected(edit db: State, tag: Str, at: Moment?) {
  _ = db.birds.update(tag, bird => {
    if edit bird.sale is some(sale) { sale.collected_at = at }
  })
}
