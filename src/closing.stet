// Closing a holiday's book, so that what's left of it can't get in the way of the next.
import calls { Seen }
import server/backend { Now, Staff, Tx }
import ../share/measures { Dollars, Weight }
import ./orders { earliest_today }
import ./roles
import ./rows { PastSale, Sale }
import ./state { State }

// What an owner is shown before they close.
pub data Figures {
  sale_count: Int,
  sales_total: Dollars,
  overdue_count: Int,
  unconfirmed_count: Int,
  uncollected_count: Int,
}

export query figures(staff: Staff, db: State, now: Now) -> Figures {
  roles.check_at_least(staff.role, :owner)
  figures_at(db, now)
}

fn figures_at(db: State, now: Moment) -> Figures {
  birds = db.birds.all().values()
  collected = birds.filter_map(bird => bird.sale).filter(sale => sale.collected_at is not none)
  Figures {
    sale_count: collected.size,
    sales_total: collected.sum(sale => sale.price),
    overdue_count: overdue_orders(db, now).size,
    unconfirmed_count: birds.count(bird => bird.sale is none),
    uncollected_count: birds.count(bird => bird.sale is some(sale) and sale.collected_at is none),
  }
}

// The ids of the waiting orders whose pickup day has passed.
fn overdue_orders(db: State, now: Moment) -> List<Text> {
  today = earliest_today(now)
  db.orders.all().to_list().filter_map(((id, order)) => {
    is_overdue = order.is_open() and order.pickup_day < today and db.bird_for(id) is none
    if is_overdue { copy id } else { none }
  })
}

export mutation close(
  staff: Staff,
  edit db: State,
  edit tx: Tx,
  seen: Seen<Figures>,
  removes_unconfirmed: Bool,
) {
  roles.check_at_least(staff.role, :owner)
  seen.check_unchanged(
    figures_at(db, tx.now),
    message: "The figures have changed, so nothing was closed. Please look at them again.",
  )

  // These customers aren't mailed, since they might take it for their new order.
  for id in overdue_orders(db, tx.now) {
    _ = db.orders.update(id, order => { order.canceled_by = :closing })
  }

  for (tag, bird) in db.birds.all().to_list() {
    match bird.sale {
      some(sale) => close_if_collected(edit db, tag, bird.weight, sale)
      none => if removes_unconfirmed { db.birds.remove(tag) }
    }
  }
}

fn close_if_collected(edit db: State, tag: Str, weight: Weight, sale: Sale) {
  Sale { order_id, price_per_pound, price, collected_at: some(collected_at) } = sale else return
  var order = db.orders.get(order_id) else panic("orders are never removed")
  if not order.is_open() { panic("an order that has a bird is open") }
  order.past_sale = PastSale { tag, weight, price_per_pound, price, collected_at }
  db.orders.put(order_id, order)
  db.birds.remove(tag)
}
