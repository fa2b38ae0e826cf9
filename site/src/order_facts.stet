// What several screens work out about an order.
import ../../share/measures { next_price_per_pound, PricePerPound }
import ../../share/shop_details { Shop }
import ../../src/shown_orders { ShownOrder, Stage }

// What it would pay for each pound of a bird that was confirmed now.
pub fn price_per_pound_for(order: ShownOrder, shop: Shop) -> PricePerPound {
  next_price_per_pound(shop.price_per_pound, order.promised_per_pound)
}

// Its customer can't be mailed, since they have no account or it's disabled.
pub fn needs_call(order: ShownOrder, locked_out: [Text]) -> Bool {
  not order.has_account or locked_out.has(order.id)
}

// The current orders come first, then the past sales, and then the canceled orders. Each group
// stays in the order that it was given in.
pub fn current_first(orders: [ShownOrder]) -> List<ShownOrder> {
  orders.sorted_by(order => group_of(order.stage))
}

table group_of(stage: Stage) -> Int {
  :waiting or :confirmed or :collected => 0
  :past_sale                           => 1
  :canceled                            => 2
}
