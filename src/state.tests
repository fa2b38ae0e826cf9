// These tests break each rule on purpose. The mutations never do, so nothing else would notice if
// a rule were weakened or removed.
import time
import ../share/measures { Dollars, PricePerPound, Weight, WeightRange }
import ../share/room { Ending, Question }
import ./helpers/samples { between, march, sample_shop }
import ./rows { PastSale, Release, Sale }

fn order_for(customer_id: Str) -> Order {
  Order { customer_id, range: between(12, 15), pickup_day: march(4), placed_at: Moment.epoch() }
}

fn spare(weight: Weight) -> Bird { Bird { weight, arrived_at: Moment.epoch() } }

// A 14 lb bird, at the sample shop's price.
fn sold_to(order_id: Str) -> Bird {
  Bird { ..spare(14), sale: Sale { order_id, price_per_pound: 4.25, price: 59.50 } }
}

fn collected_by(order_id: Str) -> Bird {
  var bird = sold_to(order_id)
  if edit bird.sale is some(sale) { sale.collected_at = Moment.epoch() }
  bird
}

// An order that asked for 10 to 12 lb, and now has this range.
fn stretched(customer_id: Str, range: WeightRange) -> Order {
  Order { ..order_for(customer_id), range, unstretched_range: between(10, 12) }
}

// An order that has lost bird A1, which had this price.
fn promised(customer_id: Str, price_per_pound: PricePerPound?) -> Order {
  last_release = Release { tag: "A1", reason: :mistake, at: Moment.epoch(), price_per_pound }
  Order { ..order_for(customer_id), last_release }
}

// The bird of `collected_by`, once its holiday is closed.
fn past_sale_of(tag: Str) -> PastSale {
  PastSale { tag, weight: 14, price_per_pound: 4.25, price: 59.50, collected_at: Moment.epoch() }
}

fn closed(customer_id: Str, past_sale: PastSale) -> Order {
  Order { ..order_for(customer_id), past_sale }
}

// An order that was asked to go from 12–15 lb to 12–16 lb.
fn asked(customer_id: Str, ending: Ending?) -> Order {
  question = Question { range: between(12, 15), wider: between(12, 16), ending }
  Order { ..order_for(customer_id), question }
}

// Each order's id is its customer's name. Bird A1 is confirmed for Cy, and Di has collected hers.
// Ed has canceled, and Flo's range was stretched to reach bird BIG. Gus wants a small one.
// Hal has lost a bird that was $4 a pound, and Ivy's is a past sale.
// Jo has yet to answer a question, and Kit has said no to one.
fn sample_state() -> State {
  var db = State { shop: sample_shop() }
  for name in ["ann", "bo", "cy", "di"] { db.orders.insert(name, order_for(name)) }
  db.contacts.insert("cy", Private("cy", Contact { name: "Cy", phone: "555-0100", note: "" }))
  db.birds.insert("A1", sold_to("cy"))
  db.birds.insert("GONE", collected_by("di"))
  db.orders.insert("ed", Order { ..order_for("ed"), canceled_by: :customer })
  db.orders.insert("flo", stretched("flo", between(10, 14)))
  db.birds.insert("BIG", sold_to("flo"))
  db.orders.insert("gus", Order { ..order_for("gus"), range: between(10, 12) })
  db.orders.insert("hal", promised("hal", 4))
  db.orders.insert("ivy", closed("ivy", past_sale_of("A1")))
  db.orders.insert("jo", asked("jo", none))
  db.orders.insert("kit", asked("kit", :no(:customer)))
  db
}

// Returns whether the rules let `user_id` make this edit. Any but "butcher" and "owner" is a
// customer.
fn is_allowed(user_id: Str, make_edit: fn(edit State)) -> Bool {
  is_allowed_at(Moment.epoch(), user_id, make_edit)
}

fn is_allowed_at(now: Moment, user_id: Str, make_edit: fn(edit State)) -> Bool {
  role = Role.from_name(user_id) else Role.customer
  before = sample_state()
  var after = copy before, tx = saved_state.fake_tx(user_id, now, role.rank())
  make_edit(edit after)
  saved_state.run_rules(before, after, edit tx)
  tx.broken_rule is none
}

test "only a butcher can set someone else's name" {
  expect is_allowed(each("ann", "butcher"), db => db.names.put("ann", "Ann"))
  expect not is_allowed("bo", db => db.names.put("ann", "Ann"))
}

test "only a butcher changes the shop" {
  cheap = Shop { ..sample_shop(), price_per_pound: 0.01 }
  expect is_allowed("butcher", db => { db.shop = cheap })
  expect not is_allowed("ann", db => { db.shop = cheap })
}

test "a customer changes only their own orders" {
  wider = Order { ..order_for("bo"), range: between(10, 20) }
  expect is_allowed(each("bo", "butcher"), db => db.orders.put("bo", wider))
  expect not is_allowed("ann", db => db.orders.put(each("bo", "new"), wider))

  contact = Private("bo", Contact { name: "Bo", phone: "555-0100", note: "" })
  expect is_allowed("bo", db => db.contacts.put("bo", contact))
  expect not is_allowed("ann", db => db.contacts.put("bo", contact))
  expect not is_allowed("bo", db => db.contacts.put("cy", contact))
}

test "an order stays in the book, with the same customer" {
  expect not is_allowed("butcher", db => db.orders.put("bo", order_for("ann")))
  expect not is_allowed("butcher", db => db.orders.remove("bo"))
}

test "only a butcher enters or changes a bird" {
  expect is_allowed("butcher", db => db.birds.put("NEW", spare(14)))
  expect not is_allowed("ann", db => db.birds.put("NEW", spare(14)))
  expect is_allowed("butcher", db => db.birds.put("A1", collected_by("cy")))
  expect not is_allowed("cy", db => db.birds.put("A1", collected_by("cy")))
}

test "a bird is priced by its weight and the day's price per pound" {
  expect is_allowed("butcher", db => db.birds.put("A2", sold_to("ann")))
  sale = Sale { order_id: "ann", price_per_pound: each(4.25, 5), price: 70 }
  expect not is_allowed("butcher", db => db.birds.put("A2", Bird { ..spare(14), sale }))
}

test "a confirmed bird keeps its customer, weight and price" {
  dearer = Bird { ..spare(14), sale: Sale { order_id: "cy", price_per_pound: 4.25, price: 59.51 } }
  changed = each(spare(14), sold_to("ann"), Bird { ..sold_to("cy"), weight: 13 }, dearer)
  expect not is_allowed("butcher", db => db.birds.put("A1", changed))
  expect not is_allowed("butcher", db => db.birds.remove("A1"))
}

test "a bird is confirmed only for an open order whose range it's in" {
  heavy = Bird { ..spare(20), sale: Sale { order_id: "ann", price_per_pound: 4.25, price: 85 } }
  expect not is_allowed("butcher", db => db.birds.put("A2", each(heavy, sold_to("nobody"))))
}

test "an order that has a bird stays open, with that bird in its range" {
  order = order_for("cy")
  expect is_allowed("cy", db => db.orders.put("cy", Order { ..order, pickup_day: march(5) }))
  changed = each(Order { ..order, canceled_by: :customer }, Order { ..order, range: between(8, 9) })
  expect not is_allowed(each("cy", "butcher"), db => db.orders.put("cy", changed))
}

fn release(edit db: State, tag: Str, order_id: Str, at: Moment) {
  db.birds.put(tag, spare(14))
  last_release = Release { tag, reason: :mistake, at, price_per_pound: 4.25 }
  db.orders.put(order_id, Order { ..order_for(order_id), last_release })
}

test "a release is recorded on its order, and isn't part of a delivery or after collection" {
  now = Moment.epoch()
  expect is_allowed("butcher", db => release(edit db, "A1", "cy", now))
  expect not is_allowed("cy", db => release(edit db, "A1", "cy", now))
  expect not is_allowed("butcher", db => release(edit db, "A1", "ann", now))
  expect not is_allowed("butcher", db => release(edit db, "A1", "cy", now - 1h))
  expect not is_allowed("butcher", db => release(edit db, "GONE", "di", now))
  expect not is_allowed("butcher", db => {
    release(edit db, "A1", "cy", now)
    db.birds.put("NEW", spare(14))
  })
}

test "a canceled order can't be brought back, or given a bird" {
  expect is_allowed("bo", db => db.orders.put("bo", Order {
    ..order_for("bo"),
    canceled_by: :customer,
  }))

  expect not is_allowed(each("ed", "butcher"), db => db.orders.put("ed", order_for("ed")))
  expect not is_allowed("butcher", db => db.birds.put("A2", sold_to("ed")))
}

// Gives Gus a 14 lb bird, and saves his order like this.
fn sell_to_gus(edit db: State, order: Order) {
  db.birds.put("A2", sold_to("gus"))
  db.orders.put("gus", order)
}

test "a range is stretched only as its bird is confirmed, just far enough, and on record" {
  right = stretched("gus", between(10, 14))
  expect is_allowed("butcher", db => sell_to_gus(edit db, right))
  expect not is_allowed("butcher", db => db.orders.put("gus", right))

  wrong = each(
    Order { ..right, range: between(10, 14.01) },
    Order { ..right, range: between(11, 14) },
    Order { ..right, unstretched_range: none },
    Order { ..right, unstretched_range: between(10, 14) },
  )
  expect not is_allowed("butcher", db => sell_to_gus(edit db, wrong))
}

test "an order that has a bird keeps its range, even if another would suit the bird" {
  (id, changed) = each(
    ("cy", Order { ..order_for("cy"), range: between(10, 20) }),
    ("flo", stretched("flo", between(10, 20))),
    ("flo", Order { ..order_for("flo"), range: between(10, 14) }),
  )
  expect not is_allowed(each(id, "butcher"), db => db.orders.put(id, changed))
}

fn release_from_flo(edit db: State, range: WeightRange, unstretched_range: WeightRange?) {
  db.birds.put("BIG", spare(14))
  last_release = Release { tag: "BIG", reason: :mistake, at: Moment.epoch(), price_per_pound: 4.25 }
  db.orders.put("flo", Order { ..order_for("flo"), range, unstretched_range, last_release })
}

test "a release puts a stretched range back" {
  (own, wider) = (between(10, 12), between(10, 14))
  expect is_allowed("butcher", db => release_from_flo(edit db, own, none))
  expect not is_allowed("butcher", db => release_from_flo(edit db, wider, none))
  expect not is_allowed("butcher", db => release_from_flo(edit db, each(own, wider), own))
}

// Confirms a new 14 lb bird.
fn sell_at(edit db: State, order_id: Str, price_per_pound: PricePerPound) {
  price: Dollars = price_per_pound * 14
  db.birds.put("A2", Bird { ..spare(14), sale: Sale { order_id, price_per_pound, price } })
}

test "a release records its bird's price" {
  recorded: PricePerPound? = each(none, some(4.25), some(4.26))
  is_accepted = is_allowed("butcher", db => {
    db.birds.put("A1", spare(14))
    db.orders.put("cy", promised("cy", recorded))
  })

  expect is_accepted == (recorded == 4.25)
}

test "a promised price can't be exceeded, lost, raised or made up" {
  expect is_allowed("butcher", db => sell_at(edit db, "hal", 4))
  expect not is_allowed("butcher", db => sell_at(edit db, "hal", each(3.99, 4.25)))
  expect not is_allowed("butcher", db => sell_at(edit db, "ann", 4))
  changed = each(order_for("hal"), promised("hal", none), promised("hal", 4.25))
  expect not is_allowed(each("hal", "butcher"), db => db.orders.put("hal", changed))
  expect not is_allowed("ann", db => db.orders.put("ann", promised("ann", 4.25)))
}

// ## Closing a holiday

fn close_sale(edit db: State, order: Order, tag: Str) {
  db.birds.remove(tag)
  db.orders.put(order.customer_id else "", order)
}

test "only an owner makes a past sale, and only by moving a collected bird to its own order" {
  right = past_sale_of("GONE")
  expect is_allowed("owner", db => close_sale(edit db, closed("di", right), "GONE"))
  expect not is_allowed("butcher", db => close_sale(edit db, closed("di", right), "GONE"))
  expect not is_allowed("owner", db => db.birds.remove("GONE"))
  expect not is_allowed("owner", db => db.orders.put("di", closed("di", right)))
  expect not is_allowed("owner", db => db.orders.put("ann", closed("ann", right)))
  expect not is_allowed("owner", db => close_sale(edit db, closed("cy", past_sale_of("A1")), "A1"))

  wrong = each(
    closed("ann", right),
    closed("di", past_sale_of("A1")),
    closed("di", PastSale { ..right, weight: 13 }),
    closed("di", PastSale { ..right, price: 59.51 }),
    Order { ..closed("di", right), range: between(10, 20) },
  )
  expect not is_allowed("owner", db => close_sale(edit db, wrong, "GONE"))
}

test "a past sale and its order never change, and it gets no second bird" {
  past_sale = past_sale_of("A1")
  changed = each(
    order_for("ivy"),
    closed("ivy", PastSale { ..past_sale, price: 60 }),
    Order { ..closed("ivy", past_sale), pickup_day: march(5) },
    Order { ..closed("ivy", past_sale), canceled_by: :shop },
  )
  expect not is_allowed("owner", db => db.orders.put("ivy", changed))
  expect not is_allowed("owner", db => db.birds.put("A2", sold_to("ivy")))

  contact = Private("ivy", Contact { name: "Eve", phone: "555-0100", note: "" })
  expect not is_allowed("owner", db => db.contacts.put("ivy", contact))
}

test "a closing cancels an order only once its day has ended everywhere, and only for an owner" {
  day_end = time.parse("2027-03-05T12:00:00Z") else panic("it's a time")
  canceled = Order { ..order_for("bo"), canceled_by: :closing }
  expect is_allowed_at(day_end, "owner", db => db.orders.put("bo", canceled))
  expect not is_allowed_at(day_end - 1ms, "owner", db => db.orders.put("bo", canceled))
  expect not is_allowed_at(day_end, each("bo", "butcher"), db => db.orders.put("bo", canceled))
}

// ## Asking for more room

fn with_wider_range(order: Order) -> Order { Order { ..order, range: between(12, 16) } }

test "only a butcher asks, of a waiting order that isn't past its day, and nothing else changes" {
  day_end = time.parse("2027-03-05T12:00:00Z") else panic("it's a time")
  expect is_allowed_at(day_end - 1ms, "butcher", db => db.orders.put("bo", asked("bo", none)))
  expect not is_allowed_at(day_end, "butcher", db => db.orders.put("bo", asked("bo", none)))
  expect not is_allowed("bo", db => db.orders.put("bo", asked("bo", none)))

  (id, wrong) = each(
    ("bo", with_wider_range(asked("bo", none))),
    ("bo", asked("bo", :range_changed)),
    ("cy", asked("cy", none)),
    ("ed", Order { ..asked("ed", none), canceled_by: :customer }),
    ("new", asked("new", none)),
  )
  expect not is_allowed("butcher", db => db.orders.put(id, wrong))
}

test "no order is asked twice, and a question that has ended never changes" {
  other = Question { range: between(12, 15), wider: between(11, 15) }
  (id, wrong) = each(
    ("jo", order_for("jo")),
    ("jo", Order { ..order_for("jo"), question: other }),
    ("kit", order_for("kit")),
    ("kit", asked("kit", none)),
    ("kit", with_wider_range(asked("kit", :yes(:shop)))),
  )
  expect not is_allowed("butcher", db => db.orders.put(id, wrong))
}

test "a yes gives just the range that was asked, and an answer says truly who gave it" {
  (user_id, ending) = each(("jo", Ending.yes(:customer)), ("butcher", Ending.yes(:shop)))
  right = with_wider_range(asked("jo", ending))
  expect is_allowed(user_id, db => db.orders.put("jo", right))
  for other in ["jo", "bo", "butcher"] {
    expect is_allowed(other, db => db.orders.put("jo", right)) == (other == user_id)
  }

  expect is_allowed("jo", db => db.orders.put("jo", asked("jo", :no(:customer))))
  wrong = each(
    asked("jo", :yes(:customer)),
    Order { ..asked("jo", :yes(:customer)), range: between(12, 17) },
    with_wider_range(asked("jo", :no(:customer))),
    Order { ..asked("jo", :no(:customer)), canceled_by: :customer },
  )
  expect not is_allowed("jo", db => db.orders.put("jo", wrong))
}

test "a question ends just when the range changes, a bird is confirmed or the order is canceled" {
  ending: Ending? = each(none, some(:range_changed), some(:bird_confirmed), some(:canceled))
  order = asked("jo", ending)
  (moved, canceled) =
    (Order { ..order, pickup_day: march(5) }, Order { ..order, canceled_by: :customer })
  expect is_allowed("jo", db => db.orders.put("jo", moved)) == (ending is none)
  expect is_allowed("jo", db => db.orders.put("jo", canceled)) == (ending == :canceled)
  expect is_allowed("jo", db => db.orders.put("jo", with_wider_range(order)))
    == (ending == :range_changed)
  is_sold = is_allowed("butcher", db => {
    db.orders.put("jo", order)
    db.birds.put("A2", sold_to("jo"))
  })

  expect is_sold == (ending == :bird_confirmed)
}

test "no question or answer comes with a change to a bird" {
  (id, order) = each(("bo", asked("bo", none)), ("jo", asked("jo", :no(:shop))))
  expect is_allowed("butcher", db => db.orders.put(id, order))
  expect not is_allowed("butcher", db => {
    db.orders.put(id, order)
    db.birds.put("A1", collected_by("cy"))
  })
}
