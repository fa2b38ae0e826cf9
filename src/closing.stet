// Closing a holiday's book, so that what's left of it can't get in the way of the next.
import calls { Seen }
import server/backend { Now, Staff, Tx }
import ../share/measures { Dollars }
import ./calendar { earliest_today }
import ./roles
import ./rows { Order, PastSale, Sale }
import ./rules
import ./state { State }

// What an owner is shown before they close.
pub data Figures {
  sale_count: Int,
  sales_total: Dollars,
  overdue_count: Int,
  unconfirmed_count: Int,
  uncollected_count: Int,
}

export query figures(butcher: Staff, db: State, now: Now) -> Figures {
  roles.check_at_least(butcher.role, :owner)
  figures_at(db, now)
}

fn figures_at(db: State, now: Moment) -> Figures {
  birds = db.birds.all().values()
  collected = birds.filter_map(bird => bird.sale).filter(sale => sale.collected_at is not none)
  Figures {
    sale_count: collected.size,
    sales_total: collected.sum(sale => sale.price),
    overdue_count: overdue_orders(db, now).size,
    unconfirmed_count: birds.count(bird => bird.sale is none),
    uncollected_count: birds.count(bird => bird.sale is some(sale) and sale.collected_at is none),
  }
}

// The order is waiting, and its pickup day has passed.
spec fn is_overdue(db: State, id: Str, now: Moment) -> Bool {
  db.orders.row(id) is some(order)
    and order.canceled_by is none
    and order.past_sale is none
    and not db.has_bird(id)
    and order.pickup_day < earliest_today(now)
}

fn overdue_orders(db: State, now: Moment) -> List<Text> {
  claim every id: Text { result.has(id) == is_overdue(db, id, now) }

  db.orders.all().to_list().filter_map(((id, order)) => {
    if db.awaits_bird(id, order) and order.is_past_its_day(now) { copy id } else { none }
  })
}

export mutation close(
  butcher: Staff,
  edit db: State,
  edit tx: Tx,
  seen: Seen<Figures>,
  removes_unconfirmed: Bool,
) {
  // Nobody loses a confirmed bird. It's as it was if it's still to be collected, and otherwise it's
  // its order's past sale, and its tag is free.
  claim if succeeds {
    every tag: Text {
      if (old db).birds.row(tag) is some(bird) and bird.sale is some(sale) {
        if sale.collected_at is none {
          db.birds.row(tag) == bird
        } else {
          db.birds.row(tag) is none
            and rules.is_record_of(db.orders.row(sale.order_id)?.past_sale, tag, bird)
        }
      }
    }
  }

  // The unconfirmed birds all go, or all stay.
  claim if succeeds {
    every tag: Text {
      if (old db).buyer_of(tag) is none {
        db.birds.row(tag) == if removes_unconfirmed { none } else { (old db).birds.row(tag) }
      }
    }
  }

  // Just the overdue orders are canceled, which ends their open questions. Apart from that and the
  // past sales, no order changes.
  claim if succeeds {
    every id: Text {
      if (old db).orders.row(id) is some(earlier) {
        db.orders.row(id) is some(later)
          and later == canceled_if(is_overdue(old db, id, tx.now), Order {
            ..earlier,
            past_sale: later.past_sale,
          })
      }
    }
  }

  claim db.shop == old db.shop and identical(db.contacts, old db.contacts)

  roles.check_at_least(butcher.role, :owner)
  seen.check_unchanged(
    figures_at(db, tx.now),
    message: "The figures have changed, so nothing was closed. Please look at them again.",
  )

  cancel_unmailed(edit db, overdue_orders(db, tx.now))
  close_sales(edit db)
  if removes_unconfirmed { remove_unconfirmed(edit db) }
}

// These customers aren't mailed, since they might take it for their new order.
fn cancel_unmailed(edit db: State, ids: [Text]) {
  claim identical(db, State { ..old db, orders: db.orders })
  claim every id: Text {
    db.orders.row(id) == canceled_if(ids.has(id), (old db).orders.row(id))
  }

  for done, id in ids {
    invariant every it: Text {
      db.orders.row(it) == canceled_if(ids[..done].has(it), (old db).orders.row(it))
    }

    _ = db.orders.update(id, order => {
      order.canceled_by = :closing
      order.end_question(:canceled)
    })
  }
}

spec fn canceled_if(is_canceled: Bool, order: Order?) -> Order? {
  if not is_canceled { return order }
  Order { ..try order, canceled_by: :closing }.with_question_ended(:canceled)
}

fn close_sales(edit db: State) {
  claim identical(db, State { ..old db, orders: db.orders, birds: db.birds })
  claim has_closed((old db).birds.all().keys(), old db, db)

  tags = db.birds.all().keys()
  for done, tag in tags {
    invariant has_closed(tags[..done], old db, db)

    bird = db.birds.get(tag) else panic("each tag comes once")
    sale = bird.sale else continue
    Sale { order_id, price_per_pound, price, collected_at: some(collected_at) } = sale else continue
    var order = db.orders.get(order_id) else panic("orders are never removed")
    if not order.is_open() { panic("an order that has a bird is open") }
    order.past_sale = PastSale { tag, weight: bird.weight, price_per_pound, price, collected_at }
    db.orders.put(order_id, order)
    db.birds.remove(tag)
    if db.bird_for(order_id) is not none { panic("the store refuses a second bird for an order") }
  }
}

// Each of these birds that was collected has become its order's past sale, and no other bird or
// order has changed.
spec fn has_closed(tags: [Text], before: State, after: State) -> Bool {
  are_birds_right = every tag: Text {
    bird = before.birds.row(tag)
    if tags.has(tag) and bird?.sale is some(sale) and sale.collected_at is not none {
      after.birds.row(tag) is none
        and rules.is_record_of(after.orders.row(sale.order_id)?.past_sale, tag, bird)
    } else {
      after.birds.row(tag) == bird
    }
  }

  are_birds_right and every id: Text {
    after.orders.row(id) == before.orders.row(id)
      or (before.orders.row(id) is some(earlier)
        and earlier.is_open()
        and after.orders.row(id)?.past_sale is some(past_sale)
        and after.orders.row(id) == Order { ..earlier, past_sale }
        and before.buyer_of(past_sale.tag) == id
        and not after.has_bird(id))
  }
}

fn remove_unconfirmed(edit db: State) {
  claim identical(db, State { ..old db, birds: db.birds })
  claim every tag: Text {
    db.birds.row(tag) == if (old db).buyer_of(tag) is none { none } else { (old db).birds.row(tag) }
  }

  tags = db.birds.all().keys()
  for done, tag in tags {
    invariant every it: Text {
      is_removed = tags[..done].has(it) and (old db).buyer_of(it) is none
      db.birds.row(it) == if is_removed { none } else { (old db).birds.row(it) }
    }

    if db.birds.get(tag)?.sale is none { db.birds.remove(tag) }
  }
}
