// The calls that list orders, and that place, change or cancel one.
import calls { Edit, Seen }
import time
import server/backend { Staff, Tx, User }
import server/private_rows { Private }
import ../share/shop_details { Shop }
import ./access
import ./calendar { earliest_today }
import ./order_checks { check_not_past_sale }
import ./order_mail
import ./rows { Contact, Order }
import ./shown_orders { OrderForm, shown, shown_to_customer, ShownOrder }
import ./state { database, State }

const max_waiting_per_customer = 5

// Canceled orders stay in the book, so without this one customer could bury it in them.
const max_placed_per_day = 20

export query mine(user: User, db: State) -> List<ShownOrder> {
  claim if succeeds {
    every order in result { order.is_true_to(db) }
  }

  // A customer is sent all of their own orders, and nobody else's.
  claim if succeeds {
    every id: Text {
      result.any(order => order.id == id) == (db.orders.row(id)?.customer_id == user.id)
    }
  }

  shown_to_customer(db, user)
}

export query book(butcher: Staff, db: State) -> List<ShownOrder> {
  // So the counter asks for the price that the customer was told.
  claim if succeeds {
    every order in result { order.is_true_to(db) }
  }

  claim if succeeds {
    every id: Text {
      result.any(order => order.id == id) == (db.orders.row(id) is not none)
    }
  }

  db.orders.all().to_list().map(((id, order)) => shown(db, User.of_staff(butcher), id, order))
}

// The ids of the orders whose customer is disabled, and so can neither sign in nor be mailed.
export query locked_out(_: Staff) -> List<Text> {
  db = database.state()
  disabled = database.members().list().items.filter(member => member.disabled)
  disabled.flat_map(member => db.orders.all_with_key(it => it.customer, member.id).keys())
}

// The order has these details, and the private ones are saved under its own customer.
spec fn has_details(db: State, id: Str, details: OrderForm) -> Bool {
  OrderForm { range, pickup_day, name, phone, note } = details
  db.orders.row(id) is some(saved)
    and (saved.range, saved.pickup_day) == (range, pickup_day)
    and db.contacts.row(id) == Private(saved.customer_id else "", Contact { name, phone, note })
}

// No bird has changed, and no order but this one.
spec fn changes_only_order(id: Str, before: State, after: State) -> Bool {
  identical(after.birds, before.birds)
    and after.orders.differs_only_at(before.orders, id)
    and after.contacts.differs_only_at(before.contacts, id)
}

export mutation reserve(user: User, edit db: State, edit tx: Tx, details: OrderForm) -> Text {
  claim if succeeds {
    has_details(db, result, details) and changes_only_order(result, old db, db)
  }

  claim if succeeds {
    db.orders.row(result) is some(saved)
      and saved.customer_id == user.id
      and saved.canceled_by is none
  }

  if not db.required_shop().is_taking_orders {
    fail calls.invalid("We've stopped taking orders online. Please call the shop.")
  }

  check_limits(db, user, tx.now)
  add_order(edit db, edit tx, user.id, details)
}

fn check_limits(db: State, user: User, now: Moment) {
  waiting_count = shown_to_customer(db, user).count(order => order.stage == :waiting)
  if waiting_count >= max_waiting_per_customer {
    fail calls.invalid("You have {waiting_count} orders waiting. For more, please call the shop.")
  }

  recent_count = access.own_orders(db, user).count(((_, order)) => now - order.placed_at < 24h)
  if recent_count >= max_placed_per_day {
    fail calls.invalid("That's too many orders for one day. Please call the shop.")
  }
}

// Adds an order for someone who has no account.
export mutation write_in(_: Staff, edit db: State, edit tx: Tx, details: OrderForm) -> Text {
  claim if succeeds {
    has_details(db, result, details) and changes_only_order(result, old db, db)
  }

  claim if succeeds {
    db.orders.row(result) is some(saved) and saved.customer_id is none and saved.canceled_by is none
  }

  add_order(edit db, edit tx, none, details)
}

fn add_order(edit db: State, edit tx: Tx, customer_id: Text?, details: OrderForm) -> Text {
  check_pickup_day(db.required_shop(), details.pickup_day, tx.now)
  id = tx.new_id()
  order = Order {
    customer_id,
    range: details.range,
    pickup_day: details.pickup_day,
    placed_at: tx.now,
  }

  db.orders.insert(id, order)
  db.contacts.insert(id, contact_row(order, details))
  id
}

export mutation change(
  user: User,
  edit db: State,
  edit tx: Tx,
  id: Text,
  edited: Edit<OrderForm>,
) -> OrderForm {
  claim changes_only_order(id, old db, db)
  claim db.orders.row(id)?.canceled_by == (old db).orders.row(id)?.canceled_by

  // What's saved is what was typed.
  claim if succeeds { has_details(db, id, result) }
  claim if succeeds {
    any earlier: OrderForm { edited.over(earlier) returns typed and typed == result }
  }

  order = access.order(db, user, id)
  check_not_past_sale(order)
  current = shown(db, user, id, order)
  if current.stage is :canceled | :collected {
    fail calls.invalid("This order has been {current.stage.name}.")
  }

  details = edited.over(current.details)
  if details.range != order.range and current.ticket is not none {
    fail calls.invalid("A bird has been confirmed for this order, so its range can't change.")
  }

  if details.pickup_day != order.pickup_day {
    check_pickup_day(db.required_shop(), details.pickup_day, tx.now)
  }

  var changed = Order { ..order, range: details.range, pickup_day: details.pickup_day }
  if details.range != order.range { changed.end_question(:range_changed) }
  db.orders.put(id, changed)
  db.contacts.put(id, contact_row(order, details))
  details
}

export mutation cancel(user: User, edit db: State, edit tx: Tx, seen: Seen<ShownOrder>) {
  claim changes_only_order(seen.value.id, old db, db)
  claim if succeeds { db.orders.row(seen.value.id)?.canceled_by is not none }

  id = seen.value.id
  var order = access.order(db, user, id)
  check_not_past_sale(order)
  if order.canceled_by is not none { return }
  if db.bird_for(id) is not none {
    fail calls.invalid(
      "A bird has been confirmed for this order. The shop has to release it first."
    )
  }

  // A question that has come since the screen was drawn is no reason to stop them.
  seen.check_unchanged(ShownOrder { ..shown(db, user, id, order), question: seen.value.question })
  order.canceled_by = if order.customer_id == user.id { :customer } else { :shop }
  order.end_question(:canceled)
  db.orders.put(id, order)
  if order.canceled_by == :shop { order_mail.queue_confirmation_or_cancellation(edit tx, id) }
}

// No account has the id "", so only a butcher can read the contact of an order that has none.
fn contact_row(order: Order, details: OrderForm) -> Private<Contact> {
  OrderForm { name, phone, note, .. } = details
  Private(order.customer_id else "", Contact { name, phone, note })
}

fn check_pickup_day(shop: Shop, day: time.Date, now: Moment) {
  if not shop.pickup.left_on(earliest_today(now)).has(day) {
    fail calls.invalid("That isn't one of the pickup days that are left. Please choose another.")
  }
}
