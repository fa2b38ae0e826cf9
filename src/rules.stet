// The tests behind `State.rules` and `State.invariants`. Each compares the data before a change
// with the data after it, and reads only the rows that differ.
import ../share/measures { next_price_per_pound, price_of, Weight }
import ../share/room { Answerer, Question }
import ./calendar { earliest_today }
import ./rows { Bird, Order, PastSale, Sale }
import ./state { State }

pub fn only_changes_orders_of(user_id: Str, before: State, after: State) -> Bool {
  after.orders.all_changes(before.orders, (_, _, order) => order?.customer_id == user_id)
    and after.contacts.all_old_rows(before.contacts, contact => contact.owner == user_id)
    and after.contacts.all_new_values(
      before.contacts,
      contact => contact.owner,
      id => id == user_id,
    )
}

pub fn orders_keep_their_customers(before: State, after: State) -> Bool {
  after.orders.all_changes(before.orders, (_, old_order, new_order) => {
    earlier = old_order else return true
    new_order is some(later) and later.customer_id == earlier.customer_id
  })
}

pub fn cancellations_are_final(before: State, after: State) -> Bool {
  after.orders.all_changes(before.orders, (_, old_order, new_order) => {
    old_order?.canceled_by is none or new_order?.canceled_by is not none
  })
}

// An order with no bird may be given any range. One that has a bird keeps its range, except that it
// may be stretched just far enough as that bird is confirmed.
pub fn ranges_stretch_only_to_new_birds(before: State, after: State) -> Bool {
  after.orders.all_changes(before.orders, (id, old_order, new_order) => {
    later = new_order else return true
    is_record_kept = later.unstretched_range == old_order?.unstretched_range
    (_, bird) = after.bird_for(id) else return is_record_kept or later.unstretched_range is none
    earlier = old_order else return is_record_kept
    if is_record_kept and later.range == earlier.range { return true }
    before.bird_for(id) is none
      and later.unstretched_range == earlier.range
      and later.range == earlier.range.stretched_to(bird.weight)
  })
}

pub fn releases_put_ranges_back(before: State, after: State) -> Bool {
  after.birds.all_changes(before.birds, (_, old_bird, new_bird) => {
    ended = old_bird?.sale else return true
    if new_bird?.sale is not none or ended.collected_at is not none { return true }
    earlier = before.orders.get(ended.order_id) else return true
    later = after.orders.get(ended.order_id) else return true
    later.unstretched_range is none
      and later.range == (earlier.unstretched_range else earlier.range)
  })
}

pub fn new_sales_are_priced_right(before: State, after: State) -> Bool {
  after.birds.all_changes(before.birds, (_, old_bird, new_bird) => {
    bird = new_bird else return true
    sale = bird.sale else return true
    if old_bird?.sale is not none { return true }
    shop = before.shop else return false
    promised = before.orders.get(sale.order_id)?.promised_per_pound()
    sale.price_per_pound == next_price_per_pound(shop.price_per_pound, promised)
      and sale.price == price_of(bird.weight, sale.price_per_pound)
  })
}

// A promise passes from a sale to its release, and from that to the order's next sale. So however
// many birds an order has in turn, none costs more for each pound than the one before.
pub fn promised_prices_are_kept(before: State, after: State) -> Bool {
  releases_record_their_prices(before, after)
    and only_a_release_changes_a_promise(before, after)
    and new_sales_keep_to_promises(before, after)
}

fn releases_record_their_prices(before: State, after: State) -> Bool {
  after.birds.all_changes(before.birds, (_, old_bird, new_bird) => {
    ended = old_bird?.sale else return true
    if new_bird?.sale is not none or ended.collected_at is not none { return true }
    after.orders.get(ended.order_id)?.last_release?.price_per_pound == ended.price_per_pound
  })
}

fn only_a_release_changes_a_promise(before: State, after: State) -> Bool {
  after.orders.all_changes(before.orders, (id, old_order, new_order) => {
    if new_order?.last_release == old_order?.last_release { return true }
    release = new_order?.last_release else return false
    ended = before.birds.get(release.tag)?.sale else return false
    ended.order_id == id and release.price_per_pound == ended.price_per_pound
  })
}

fn new_sales_keep_to_promises(before: State, after: State) -> Bool {
  after.birds.all_changes(before.birds, (_, old_bird, new_bird) => {
    sale = new_bird?.sale else return true
    if old_bird?.sale is not none { return true }
    promised = after.orders.get(sale.order_id)?.last_release?.price_per_pound else return true
    sale.price_per_pound <= promised
  })
}

pub fn sales_are_fixed(before: State, after: State) -> Bool {
  after.birds.all_changes(before.birds, (_, old_bird, new_bird) => {
    (some(earlier), some(later)) = (old_bird, new_bird) else return true
    (some(promised), some(sale)) = (earlier.sale, later.sale) else return true
    later.weight == earlier.weight and sale == Sale { ..promised, collected_at: sale.collected_at }
  })
}

pub fn sales_end_only_by_release_or_closing(before: State, after: State, now: Moment) -> Bool {
  after.birds.all_changes(before.birds, (tag, old_bird, new_bird) => {
    ended = old_bird?.sale else return true
    if new_bird?.sale is not none { return true }
    order = after.orders.get(ended.order_id) else return false
    if ended.collected_at is not none {
      return new_bird is none and is_record_of(order.past_sale, tag, old_bird)
    }

    release = order.last_release else return false
    release.tag == tag and release.at == now
  })
}

pub fn is_record_of(past_sale: PastSale?, tag: Str, sold: Bird?) -> Bool {
  (some(past), some(bird)) = (past_sale, sold) else return false
  bird.sale is some(sale)
    and past.tag == tag
    and past.weight == bird.weight
    and past.price_per_pound == sale.price_per_pound
    and past.price == sale.price
    and past.collected_at == sale.collected_at
}

pub fn closes_no_order(before: State, after: State) -> Bool {
  after.orders.all_new_values(before.orders, it => it.past_sale is none, is_current => is_current)
    and after.orders.all_new_values(before.orders, it => it.canceled_by, who => who != :closing)
}

pub fn closings_cancel_only_overdue_orders(before: State, after: State, now: Moment) -> Bool {
  after.orders.all_changes(before.orders, (_, old_order, new_order) => {
    if new_order?.canceled_by != :closing or old_order?.canceled_by == :closing { return true }
    old_order is some(earlier) and earlier.pickup_day < earliest_today(now)
  })
}

pub fn past_sales_come_from_collected_birds(before: State, after: State) -> Bool {
  after.orders.all_changes(before.orders, (id, old_order, new_order) => {
    past_sale = new_order?.past_sale else return true
    earlier = old_order else return false
    bird = before.birds.get(past_sale.tag)
    bird?.sale?.order_id == id
      and is_record_of(past_sale, past_sale.tag, bird)
      and new_order == Order { ..earlier, past_sale }
  })
}

pub fn past_sales_are_fixed(before: State, after: State) -> Bool {
  after.orders.all_old_rows(before.orders, order => order.past_sale is none)
    and after.contacts.all_changes(before.contacts, (id, _, _) => {
      before.orders.get(id)?.past_sale is none
    })
}

// This is the harm that the brief names, so it makes no exception for a release.
pub fn deliveries_leave_sales_alone(before: State, after: State) -> Bool {
  adds_no_bird = after.birds.all_changes(before.birds, (_, old_bird, _) => old_bird is not none)
  adds_no_bird or after.birds.all_old_rows(before.birds, bird => bird.sale is none)
}

pub fn sold_birds_suit_their_orders(before: State, after: State) -> Bool {
  after.birds.all_new_values(
    before.birds,
    bird => (bird.sale.map(sale => copy sale.order_id), bird.weight),
    ((order_id, weight)) => suits(after.orders.get(order_id else return true), weight),
  )
}

// The rule above makes a bird suit its order to begin with, and this one keeps it so.
pub fn orders_suit_their_birds(before: State, after: State) -> Bool {
  after.orders.all_changes(before.orders, (id, old_order, new_order) => {
    (_, bird) = after.bird_for(id) else return true
    suits(new_order, bird.weight) or not suits(old_order, bird.weight)
  })
}

fn suits(order: Order?, weight: Weight) -> Bool {
  order is some(found)
    and found.canceled_by is none
    and found.past_sale is none
    and found.range.accepts(weight)
}

// ## Asking for more room

pub fn questions_are_asked_once(before: State, after: State) -> Bool {
  after.orders.all_changes(before.orders, (_, old_order, new_order) => {
    earlier = old_order?.question else return true
    later = new_order?.question else return false
    later == Question { ..earlier, ending: earlier.ending else later.ending }
  })
}

pub fn questions_begin_on_waiting_orders(
  before: State,
  after: State,
  is_butcher: Bool,
  now: Moment,
) -> Bool {
  after.orders.all_changes(before.orders, (_, old_order, new_order) => {
    if old_order?.question is not none { return true }
    wider = new_order?.question?.wider else return true
    earlier = old_order else return false
    is_butcher
      and earlier.is_open()
      and earlier.pickup_day >= earliest_today(now)
      and new_order == Order { ..earlier, question: Question { range: earlier.range, wider } }
  })
}

pub fn answers_change_only_what_was_asked(
  before: State,
  after: State,
  user_id: Str,
  is_butcher: Bool,
) -> Bool {
  after.orders.all_changes(before.orders, (_, old_order, new_order) => {
    (some(earlier), some(later)) = (old_order, new_order) else return true
    answerer = new_answerer(old_order, new_order) else return true
    asked = earlier.question else return false
    range = if later.question?.ending is some(:yes(_)) { asked.wider } else { earlier.range }
    is_theirs = earlier.customer_id == user_id
    asked.ending is none
      and (is_theirs or is_butcher)
      and is_theirs == (answerer == :customer)
      and later == Order { ..earlier, range, question: later.question }
  })
}

// Who gave the order's answer, if this change is the one that saves it.
fn new_answerer(old_order: Order?, new_order: Order?) -> Answerer? {
  if new_order?.question == old_order?.question { return none }
  if new_order?.question?.ending is some(:yes(who) | :no(who)) { who } else { none }
}

pub fn questions_end_when_overtaken(before: State, after: State) -> Bool {
  are_endings_true = after.orders.all_changes(before.orders, (id, old_order, new_order) => {
    (some(earlier), some(later)) = (old_order, new_order) else return true
    if not room.is_open(earlier.question) or before.bird_for(id) is not none { return true }
    match later.question?.ending {
      none => later.range == earlier.range and later.canceled_by == earlier.canceled_by
      some(:yes(_) | :no(_)) => true
      some(:range_changed) => later.range != earlier.range
      some(:bird_confirmed) => after.bird_for(id) is not none
      some(:canceled) => later.canceled_by is not none
    }
  })

  are_endings_true and after.birds.all_changes(before.birds, (_, old_bird, new_bird) => {
    sale = new_bird?.sale else return true
    old_bird?.sale is not none or not room.is_open(after.orders.get(sale.order_id)?.question)
  })
}

pub fn questions_leave_birds_alone(before: State, after: State) -> Bool {
  changes_no_bird = after.birds.all_changes(before.birds, (_, _, _) => false)
  after.orders.all_changes(before.orders, (id, old_order, new_order) => {
    is_asked = old_order?.question is none and new_order?.question is not none
    if not is_asked and new_answerer(old_order, new_order) is none { return true }
    changes_no_bird and before.bird_for(id) is none
  })
}
