// What people are shown of an order.
import calls
import fields
import time
import server/backend { User }
import server/private_rows { Private }
import ../share/measures { Dollars, PricePerPound, Weight, WeightRange }
import ../share/releases
import ../share/room { Question }
import ./access
import ./rows { Contact, Note, Order, PastSale, Phone, PickupName, Sale }
import ./state { State }

// What a customer fills in.
pub data OrderForm {
  range: WeightRange,
  pickup_day: time.Date,
  name: PickupName,
  phone: Phone,
  note: Note = "",
}

pub type Stage = waiting | confirmed | collected | past_sale | canceled

// What a customer is told of their confirmed bird.
pub data Ticket {
  tag: Text,
  weight: Weight,
  price_per_pound: Dollars,
  price: Dollars,
  collected_at: Moment? = none,
}

pub data ShownOrder {
  key id: Text,
  details: OrderForm,
  stage: Stage,
  ticket: Ticket?,
  has_account: Bool,
  is_canceled_by_shop: Bool,
  release_notice: Text?,  // why it has lost its bird, until it gets another
  promised_per_pound: PricePerPound?,
  question: Question?,
}

pub ShownOrder is fields.Fields

pub fn find(db: State, user: User, id: Str) -> ShownOrder {
  shown(db, user, id, access.order(db, user, id))
}

pub fn shown_to_customer(db: State, user: User) -> List<ShownOrder> {
  // These say all that it does, so that privacy.stet can compare two calls.
  spec own = access.own_orders(db, user)
  claim succeeds == every (id, _) in own { access.contact(db, user, id) returns _ }
  claim if fails refusal {
    identical(refusal, calls.not_found("There's no such order."))
  }

  claim if succeeds {
    result.size == own.size
      and every i, order in result { order.id == own[i].0 and order.is_true_to(db) }
  }

  claim if succeeds {
    result.count(order => order.stage == :waiting) == count_waiting(db, own)
  }

  access.own_orders(db, user).map(((id, order)) => shown(db, user, id, order))
}

pub fn shown(db: State, user: User, id: Str, order: Order) -> ShownOrder {
  proved require db.orders.row(id) == order
  claim if succeeds { result.id == id and result.is_true_to(db) }

  Contact { name, phone, note } = access.contact(db, user, id)
  ticket = ticket_for(db, id)
  ShownOrder {
    id,
    details: OrderForm { range: order.range, pickup_day: order.pickup_day, name, phone, note },
    stage: stage_of(order, ticket),
    ticket,
    has_account: order.customer_id is not none,
    is_canceled_by_shop: order.canceled_by is some(:shop | :closing),
    release_notice: if ticket is none { release_notice(order) } else { none },
    promised_per_pound: order.promised_per_pound(),
    question: order.question,
  }
}

pub fn ticket_for(db: State, order_id: Str) -> Ticket? {
  claim is_ticket_for(db, order_id, result)

  if db.orders.get(order_id)?.past_sale is some(past) {
    PastSale { tag, weight, price_per_pound, price, collected_at } = past
    return Ticket { tag, weight, price_per_pound, price, collected_at }
  }

  (tag, bird) = try db.bird_for(order_id)
  Sale { price_per_pound, price, collected_at, .. } = try bird.sale
  Ticket { tag, weight: bird.weight, price_per_pound, price, collected_at }
}

fn stage_of(order: Order, ticket: Ticket?) -> Stage {
  if order.past_sale is not none { return :past_sale }
  if order.canceled_by is not none { return :canceled }
  bird = ticket else return :waiting
  if bird.collected_at is none { :confirmed } else { :collected }
}

fn release_notice(order: Order) -> Text? {
  last = try order.last_release

  // The other reasons say that the order keeps its place, which isn't so once it's canceled.
  if order.canceled_by is not none and last.reason != :not_wanted { return none }
  releases.explain(last.reason, last.tag)
}

// ## What the claims mean

// Every field tells what's saved.
pub spec fn ShownOrder.is_true_to(self, db: State) -> Bool {
  (some(saved), some(contact)) = (db.orders.row(@id), db.contacts.row(@id)) else return false
  OrderForm { range, pickup_day, name, phone, note } = @details
  is_open = saved.canceled_by is none and saved.past_sale is none
  is_right_stage = match @stage {
    :waiting => is_open and @ticket is none
    :confirmed => is_open and @ticket is some(ticket) and ticket.collected_at is none
    :collected => is_open and @ticket?.collected_at is not none
    :past_sale => saved.past_sale is not none
    :canceled => saved.past_sale is none and not is_open
  }

  is_ticket_for(db, @id, @ticket)
    and is_right_stage
    and (range, pickup_day) == (saved.range, saved.pickup_day)
    and contact == Private(contact.owner, Contact { name, phone, note })
    and @has_account == (saved.customer_id is not none)
    and @is_canceled_by_shop == (saved.canceled_by is some(who) and who != :customer)
    and @promised_per_pound == saved.last_release?.price_per_pound
    and @question == saved.question
    and @release_notice == if @ticket is none { release_notice(saved) } else { none }
}

// There's a ticket just when the order has a past sale or a confirmed bird, and it tells of that.
spec fn is_ticket_for(db: State, order_id: Str, ticket: Ticket?) -> Bool {
  if db.orders.row(order_id)?.past_sale is some(past) {
    return ticket is some(told)
      and (told.tag, told.weight, told.price) == (past.tag, past.weight, past.price)
      and told.price_per_pound == past.price_per_pound
      and told.collected_at == past.collected_at
  }

  (ticket is not none) == db.has_bird(order_id) and every tag: Text {
    if db.birds.row(tag) is some(bird) and bird.sale is some(sale) and sale.order_id == order_id {
      ticket is some(told)
        and told.tag == tag
        and told.weight == bird.weight
        and told.price_per_pound == sale.price_per_pound
        and told.price == sale.price
        and told.collected_at == sale.collected_at
    }
  }
}

pub spec fn count_waiting(db: State, orders: [(Text, Order)]) -> Int {
  orders.count(((id, order)) => order.is_open() and not db.has_bird(id))
}
