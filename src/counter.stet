// What happens to a bird after it's confirmed.
import calls { Seen }
import server/backend { Staff, Tx, User }
import ./orders { ShownOrder, Ticket }
import ./state { State }

export mutation collect(staff: Staff, edit db: State, edit tx: Tx, seen: Seen<ShownOrder>) {
  ticket = uncollected_ticket(db, staff, seen)
  set_collected(edit db, ticket.tag, tx.now)
}

// For a bird that was marked by mistake. It stays its customer's, at the same price.
export mutation undo_collect(staff: Staff, edit db: State, seen: Seen<ShownOrder>) {
  order = orders.find(db, User.of_staff(staff), seen.value.id)
  if order.ticket is some(ticket) and order.stage == :collected {
    seen.check_unchanged(order)
    set_collected(edit db, ticket.tag, none)
  }
}

fn uncollected_ticket(db: State, staff: Staff, seen: Seen<ShownOrder>) -> Ticket {
  order = orders.find(db, User.of_staff(staff), seen.value.id)
  ticket = order.ticket else fail calls.invalid("This order has no confirmed bird.")
  if order.stage == :collected {
    fail calls.invalid("Bird {ticket.tag} has already been collected.")
  }

  seen.check_unchanged(order)
  ticket
}

fn set_collected(edit db: State, tag: Str, at: Moment?) {
  _ = db.birds.update(tag, bird => {
    if edit bird.sale is some(sale) { sale.collected_at = at }
  })
}
