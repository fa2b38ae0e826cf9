// These tests break each rule on purpose. The mutations never do, so nothing else would notice if
// a rule were weakened or removed.
import ../share/measures { Weight }
import ./orders { between }
import ./shop { march, sample_shop }

fn order_for(customer_id: Str) -> Order {
  Order { customer_id, range: between(12, 15), pickup_day: march(4), placed_at: Moment.epoch() }
}

fn spare(weight: Weight) -> Bird { Bird { weight, arrived_at: Moment.epoch() } }

// Ann and Bo each have an order, whose id is their name.
fn sample_state() -> State {
  var db = State { shop: sample_shop() }
  for name in ["ann", "bo"] { db.orders.insert(name, order_for(name)) }
  db
}

// Returns whether the rules let `user_id` make this edit. Only "butcher" is on the staff.
fn is_allowed(user_id: Str, make_edit: fn(edit State)) -> Bool {
  role = if user_id == "butcher" { Role.butcher } else { Role.customer }
  before = sample_state()
  var after = copy before, tx = saved_state.fake_tx(user_id, Moment.epoch(), role.rank())
  make_edit(edit after)
  saved_state.run_rules(before, after, edit tx)
  tx.broken_rule is none
}

test "only a butcher can set someone else's name" {
  expect is_allowed(each("ann", "butcher"), db => db.names.put("ann", "Ann"))
  expect not is_allowed("bo", db => db.names.put("ann", "Ann"))
}

test "only a butcher changes the shop" {
  cheap = Shop { ..sample_shop(), price_per_pound: 0.01 }
  expect is_allowed("butcher", db => { db.shop = cheap })
  expect not is_allowed("ann", db => { db.shop = cheap })
}

test "a customer changes only their own orders" {
  wider = Order { ..order_for("bo"), range: between(10, 20) }
  expect is_allowed(each("bo", "butcher"), db => db.orders.put("bo", wider))
  expect not is_allowed("ann", db => db.orders.put(each("bo", "new"), wider))

  contact = Private("bo", Contact { name: "Bo", phone: "555-0100", note: "" })
  expect is_allowed("bo", db => db.contacts.put("bo", contact))
  expect not is_allowed("ann", db => db.contacts.put("bo", contact))
}

test "an order stays in the book, with the same customer" {
  expect not is_allowed("butcher", db => db.orders.put("bo", order_for("ann")))
  expect not is_allowed("butcher", db => db.orders.remove("bo"))
}

test "only a butcher enters or changes a bird" {
  expect is_allowed("butcher", db => db.birds.put("NEW", spare(14)))
  expect not is_allowed("ann", db => db.birds.put("NEW", spare(14)))
}
