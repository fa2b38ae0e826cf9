// The rows that the server saves. A form shows the message that follows each `where`.
import time
import server/store
import ../share/measures { Dollars, price_of, PricePerPound, Weight, WeightRange }
import ../share/releases { Reason }
import ../share/room { Ending, Question }
import ./calendar { earliest_today }

// ## Orders

// A closing cancels an order in the shop's name, but its customer isn't mailed.
pub type Canceler = customer | shop | closing

pub data Release {
  tag: Text,
  reason: Reason,
  at: Moment,
  price_per_pound: PricePerPound? = none,  // the bird's, or none if it's from before that was saved
}

// What an order keeps of its collected bird once their holiday is closed. The bird has left the
// book by then, so another may have this tag.
pub data PastSale {
  tag: Text,
  weight: Weight,
  price_per_pound: PricePerPound,
  price: Dollars,
  collected_at: Moment,
}

pub data Order {
  customer_id: Text?,  // none for an order that a butcher took by phone or at the counter
  range: WeightRange,
  pickup_day: time.Date,
  placed_at: Moment,
  canceled_by: Canceler? = none,
  unstretched_range: WeightRange? = none,  // what `range` was before a bird was picked by hand
  last_release: Release? = none,
  past_sale: PastSale? = none,
  question: Question? = none,  // It stays once it has ended, so that no order is asked twice.
}

// An open order is either waiting, or has a bird that's in the book.
pub fn Order.is_open(self) -> Bool { @canceled_by is none and @past_sale is none }

pub fn Order.is_past_its_day(self, now: Moment) -> Bool { @pickup_day < earliest_today(now) }

// The most that its next bird may cost for each pound.
pub fn Order.promised_per_pound(self) -> PricePerPound? { @last_release?.price_per_pound }

pub fn Order.open_question(self) -> Question? {
  if room.is_open(@question) { @question } else { none }
}

// What the claims mean by an order whose question, if it's open, has been given this ending.
pub spec fn Order.with_question_ended(self, ending: Ending) -> Order {
  Order { ..self, question: @question.map(it => Question { ..it, ending: it.ending else ending }) }
}

// A question that has already ended keeps the ending that it has.
pub fn Order.end_question(edit self, ending: Ending) {
  if edit @question is some(question) and question.ending is none { question.ending = ending }
}

pub data OrderIndexes { customer: store.Index<Text> }

pub OrderIndexes is store.Indexes<Text, Order> {
  fn add_keys(edit self, _id: Text, order: Order) {
    if order.customer_id is some(id) { @customer.add(id) }
  }
}

pub type PickupName = Text
  where not it.is_blank() and it.char_count() <= 100, "Enter a name of up to 100 characters."

pub type Phone = Text
  where it.char_count() <= 30 and it.bytes.count(byte => byte.is_digit()) >= 7,
    "Enter a phone number that we can call."

pub type Note = Text where it.char_count() <= 200, "Keep the note to 200 characters."

// The personal part of an order, which is saved apart so that it can be private.
pub data Contact { name: PickupName, phone: Phone, note: Note }

// ## Birds

// A bird gets a sale when it's confirmed.
pub data Sale {
  order_id: Text,
  price_per_pound: PricePerPound,
  price: Dollars,
  collected_at: Moment? = none,
}

// A bird has room for only one sale, so it can't go to two people.
pub data Bird {
  weight: Weight,
  arrived_at: Moment,
  sale: Sale? = none,
  // This tells it from any other bird that has had its tag. It's "" if it came before that was
  // saved.
  delivery_id: Text = "",
}

pub data BirdIndexes { order: store.Index<Text> }

// The key is unique, so the store refuses to give an order a second bird.
pub BirdIndexes is store.Indexes<Text, Bird> {
  fn add_keys(edit self, _tag: Text, bird: Bird) {
    if bird.sale is some(sale) { @order.add_unique(sale.order_id) }
  }
}
