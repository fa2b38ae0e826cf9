// Reserving a turkey, and changing or canceling an order.
import calls { Edit, Seen }
import fields
import time
import server/backend { Staff, Tx, User }
import server/private_rows { Private }
import ../share/measures { Dollars, PricePerPound, Weight, WeightRange }
import ../share/releases
import ../share/room { Question }
import ../share/shop_details { Shop }
import ./access
import ./calendar { earliest_today }
import ./order_mail
import ./rows { Contact, Note, Order, PastSale, Phone, PickupName, Sale }
import ./state { database, State }

const max_waiting_per_customer = 5

// Canceled orders stay in the book, so without this one customer could bury it in them.
const max_placed_per_day = 20

// What a customer fills in.
pub data OrderForm {
  range: WeightRange,
  pickup_day: time.Date,
  name: PickupName,
  phone: Phone,
  note: Note = "",
}

pub type Stage = waiting | confirmed | collected | past_sale | canceled

// What a customer is told of their confirmed bird.
pub data Ticket {
  tag: Text,
  weight: Weight,
  price_per_pound: Dollars,
  price: Dollars,
  collected_at: Moment? = none,
}

pub data ShownOrder {
  key id: Text,
  details: OrderForm,
  stage: Stage,
  ticket: Ticket?,
  has_account: Bool,
  is_canceled_by_shop: Bool,
  release_notice: Text?,  // why it has lost its bird, until it gets another
  promised_per_pound: PricePerPound?,
  question: Question?,
}

pub ShownOrder is fields.Fields

// There's a ticket just when the order has a past sale or a confirmed bird, and it tells of that.
spec fn is_ticket_for(db: State, order_id: Str, ticket: Ticket?) -> Bool {
  if db.orders.row(order_id)?.past_sale is some(past) {
    return ticket is some(told)
      and (told.tag, told.weight, told.price) == (past.tag, past.weight, past.price)
      and told.price_per_pound == past.price_per_pound
      and told.collected_at == past.collected_at
  }

  (ticket is not none) == db.has_bird(order_id) and every tag: Text {
    if db.birds.row(tag) is some(bird) and bird.sale is some(sale) and sale.order_id == order_id {
      ticket is some(told)
        and told.tag == tag
        and told.weight == bird.weight
        and told.price_per_pound == sale.price_per_pound
        and told.price == sale.price
        and told.collected_at == sale.collected_at
    }
  }
}

// Every field tells what's saved.
spec fn ShownOrder.is_true_to(self, db: State) -> Bool {
  (some(saved), some(contact)) = (db.orders.row(@id), db.contacts.row(@id)) else return false
  OrderForm { range, pickup_day, name, phone, note } = @details
  is_open = saved.canceled_by is none and saved.past_sale is none
  is_right_stage = match @stage {
    :waiting => is_open and @ticket is none
    :confirmed => is_open and @ticket is some(ticket) and ticket.collected_at is none
    :collected => is_open and @ticket?.collected_at is not none
    :past_sale => saved.past_sale is not none
    :canceled => saved.past_sale is none and not is_open
  }

  is_ticket_for(db, @id, @ticket)
    and is_right_stage
    and (range, pickup_day) == (saved.range, saved.pickup_day)
    and contact == Private(contact.owner, Contact { name, phone, note })
    and @has_account == (saved.customer_id is not none)
    and @is_canceled_by_shop == (saved.canceled_by is some(who) and who != :customer)
    and @promised_per_pound == saved.last_release?.price_per_pound
    and @question == saved.question
    and @release_notice == if @ticket is none { release_notice(saved) } else { none }
}

fn shown(db: State, user: User, id: Str, order: Order) -> ShownOrder {
  proved require db.orders.row(id) == order
  claim if succeeds { result.id == id and result.is_true_to(db) }

  Contact { name, phone, note } = access.contact(db, user, id)
  ticket = ticket_for(db, id)
  ShownOrder {
    id,
    details: OrderForm { range: order.range, pickup_day: order.pickup_day, name, phone, note },
    stage: stage_of(order, ticket),
    ticket,
    has_account: order.customer_id is not none,
    is_canceled_by_shop: order.canceled_by is some(:shop | :closing),
    release_notice: if ticket is none { release_notice(order) } else { none },
    promised_per_pound: order.promised_per_pound(),
    question: order.question,
  }
}

fn release_notice(order: Order) -> Text? {
  last = try order.last_release

  // The other reasons say that the order keeps its place, which isn't so once it's canceled.
  if order.canceled_by is not none and last.reason != :not_wanted { return none }
  releases.explain(last.reason, last.tag)
}

pub fn ticket_for(db: State, order_id: Str) -> Ticket? {
  claim is_ticket_for(db, order_id, result)

  if db.orders.get(order_id)?.past_sale is some(past) {
    PastSale { tag, weight, price_per_pound, price, collected_at } = past
    return Ticket { tag, weight, price_per_pound, price, collected_at }
  }

  (tag, bird) = try db.bird_for(order_id)
  Sale { price_per_pound, price, collected_at, .. } = try bird.sale
  Ticket { tag, weight: bird.weight, price_per_pound, price, collected_at }
}

fn stage_of(order: Order, ticket: Ticket?) -> Stage {
  if order.past_sale is not none { return :past_sale }
  if order.canceled_by is not none { return :canceled }
  bird = ticket else return :waiting
  if bird.collected_at is none { :confirmed } else { :collected }
}

pub fn find(db: State, user: User, id: Str) -> ShownOrder {
  shown(db, user, id, access.order(db, user, id))
}

pub spec fn count_waiting(db: State, orders: [(Text, Order)]) -> Int {
  orders.count(((id, order)) => order.is_open() and not db.has_bird(id))
}

fn shown_to_customer(db: State, user: User) -> List<ShownOrder> {
  // These say all that it does, so that privacy.stet can compare two calls.
  spec own = access.own_orders(db, user)
  claim succeeds == every (id, _) in own { access.contact(db, user, id) returns _ }
  claim if fails refusal {
    identical(refusal, calls.not_found("There's no such order."))
  }

  claim if succeeds {
    result.size == own.size
      and every i, order in result { order.id == own[i].0 and order.is_true_to(db) }
  }

  claim if succeeds {
    result.count(order => order.stage == :waiting) == count_waiting(db, own)
  }

  access.own_orders(db, user).map(((id, order)) => shown(db, user, id, order))
}

export query mine(user: User, db: State) -> List<ShownOrder> {
  claim if succeeds {
    every order in result { order.is_true_to(db) }
  }

  // A customer is sent all of their own orders, and nobody else's.
  claim if succeeds {
    every id: Text {
      result.any(order => order.id == id) == (db.orders.row(id)?.customer_id == user.id)
    }
  }

  shown_to_customer(db, user)
}

export query book(staff: Staff, db: State) -> List<ShownOrder> {
  // So the counter asks for the price that the customer was told.
  claim if succeeds {
    every order in result { order.is_true_to(db) }
  }

  claim if succeeds {
    every id: Text {
      result.any(order => order.id == id) == (db.orders.row(id) is not none)
    }
  }

  db.orders.all().to_list().map(((id, order)) => shown(db, User.of_staff(staff), id, order))
}

// The ids of the orders whose customer is disabled, and so can neither sign in nor be mailed.
export query locked_out(_: Staff) -> List<Text> {
  db = database.state()
  disabled = database.members().list().items.filter(member => member.disabled)
  disabled.flat_map(member => db.orders.all_with_key(it => it.customer, member.id).keys())
}

// The order has these details, and the private ones are saved under its own customer.
spec fn has_details(db: State, id: Str, details: OrderForm) -> Bool {
  OrderForm { range, pickup_day, name, phone, note } = details
  db.orders.row(id) is some(saved)
    and (saved.range, saved.pickup_day) == (range, pickup_day)
    and db.contacts.row(id) == Private(saved.customer_id else "", Contact { name, phone, note })
}

// No bird has changed, and no order but this one.
spec fn changes_only(id: Str, before: State, after: State) -> Bool {
  identical(after.birds, before.birds)
    and after.orders.differs_only_at(before.orders, id)
    and after.contacts.differs_only_at(before.contacts, id)
}

export mutation reserve(user: User, edit db: State, edit tx: Tx, details: OrderForm) -> Text {
  claim if succeeds {
    has_details(db, result, details) and changes_only(result, old db, db)
  }

  claim if succeeds {
    db.orders.row(result) is some(saved)
      and saved.customer_id == user.id
      and saved.canceled_by is none
  }

  if not db.required_shop().is_taking_orders {
    fail calls.invalid("We've stopped taking orders online. Please call the shop.")
  }

  check_limits(db, user, tx.now)
  add_order(edit db, edit tx, user.id, details)
}

fn check_limits(db: State, user: User, now: Moment) {
  waiting_count = shown_to_customer(db, user).count(order => order.stage == :waiting)
  if waiting_count >= max_waiting_per_customer {
    fail calls.invalid("You have {waiting_count} orders waiting. For more, please call the shop.")
  }

  recent_count = access.own_orders(db, user).count(((_, order)) => now - order.placed_at < 24h)
  if recent_count >= max_placed_per_day {
    fail calls.invalid("That's too many orders for one day. Please call the shop.")
  }
}

// Adds an order for someone who has no account.
export mutation write_in(_: Staff, edit db: State, edit tx: Tx, details: OrderForm) -> Text {
  claim if succeeds {
    has_details(db, result, details) and changes_only(result, old db, db)
  }

  claim if succeeds {
    db.orders.row(result) is some(saved) and saved.customer_id is none and saved.canceled_by is none
  }

  add_order(edit db, edit tx, none, details)
}

fn add_order(edit db: State, edit tx: Tx, customer_id: Text?, details: OrderForm) -> Text {
  check_pickup_day(db.required_shop(), details.pickup_day, tx.now)
  id = tx.new_id()
  order = Order {
    customer_id,
    range: details.range,
    pickup_day: details.pickup_day,
    placed_at: tx.now,
  }

  db.orders.insert(id, order)
  db.contacts.insert(id, contact_row(order, details))
  id
}

export mutation change(
  user: User,
  edit db: State,
  edit tx: Tx,
  id: Text,
  edited: Edit<OrderForm>,
) -> OrderForm {
  claim changes_only(id, old db, db)
  claim db.orders.row(id)?.canceled_by == (old db).orders.row(id)?.canceled_by

  // What's saved is what was typed.
  claim if succeeds { has_details(db, id, result) }
  claim if succeeds {
    any earlier: OrderForm { edited.over(earlier) returns typed and typed == result }
  }

  order = access.order(db, user, id)
  check_not_past_sale(order)
  current = shown(db, user, id, order)
  if current.stage is :canceled | :collected {
    fail calls.invalid("This order has been {current.stage.name}.")
  }

  details = edited.over(current.details)
  if details.range != order.range and current.ticket is not none {
    fail calls.invalid("A bird has been confirmed for this order, so its range can't change.")
  }

  if details.pickup_day != order.pickup_day {
    check_pickup_day(db.required_shop(), details.pickup_day, tx.now)
  }

  var changed = Order { ..order, range: details.range, pickup_day: details.pickup_day }
  if details.range != order.range { changed.end_question(:range_changed) }
  db.orders.put(id, changed)
  db.contacts.put(id, contact_row(order, details))
  details
}

export mutation cancel(user: User, edit db: State, edit tx: Tx, seen: Seen<ShownOrder>) {
  claim changes_only(seen.value.id, old db, db)
  claim if succeeds { db.orders.row(seen.value.id)?.canceled_by is not none }

  id = seen.value.id
  var order = access.order(db, user, id)
  check_not_past_sale(order)
  if order.canceled_by is not none { return }
  if db.bird_for(id) is not none {
    fail calls.invalid(
      "A bird has been confirmed for this order. The shop has to release it first."
    )
  }

  // A question that has come since the screen was drawn is no reason to stop them.
  seen.check_unchanged(ShownOrder { ..shown(db, user, id, order), question: seen.value.question })
  order.canceled_by = if order.customer_id == user.id { :customer } else { :shop }
  order.end_question(:canceled)
  db.orders.put(id, order)
  if order.canceled_by == :shop { order_mail.queue(edit tx, id) }
}

pub fn waiting(db: State, id: Str) -> Order {
  order = db.orders.get(id) else fail calls.not_found("There's no such order.")
  check_not_past_sale(order)
  if order.canceled_by is not none { fail calls.invalid("This order has been canceled.") }
  if db.bird_for(id) is not none { fail calls.invalid("This order already has a bird.") }
  order
}

pub fn check_not_past_sale(order: Order) {
  if order.past_sale is not none {
    fail calls.invalid("This sale's holiday has been closed, so it can't be changed.")
  }
}

// No account has the id "", so only a butcher can read the contact of an order that has none.
fn contact_row(order: Order, details: OrderForm) -> Private<Contact> {
  OrderForm { name, phone, note, .. } = details
  Private(order.customer_id else "", Contact { name, phone, note })
}

fn check_pickup_day(shop: Shop, day: time.Date, now: Moment) {
  if not shop.pickup.left_on(earliest_today(now)).has(day) {
    fail calls.invalid("That isn't one of the pickup days that are left. Please choose another.")
  }
}
