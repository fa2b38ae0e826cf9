// What the server saves, and the rules that it follows. Rows are held in memory, and each change is
// synced to a log on disk before the reply is sent.
import calls
import server/members
import server/private_rows { Private }
import server/saved_state
import server/store
import ../share/measures { next_price_per_pound, PricePerPound }
import ../share/room
import ../share/shop_details { Shop }
import ./proposal { FreeBird, is_oldest_first, Proposal, propose, Request }
import ./roles { Role }
import ./rows { Bird, BirdIndexes, Contact, Order, OrderIndexes }
import ./rules

// A form shows the message that follows each `where`.
pub type UserName = Text
  where not it.is_blank() and it.char_count() <= 100, "Enter a name of up to 100 characters."

pub type State {
  // By user id. Show these to others, and not email addresses.
  pub names: store.Table<Text, UserName> = store.Table(),
  pub shop: Shop? = none,  // none until a butcher has set it up

  // Both are by the order's id. Ids sort by age, so this is also the order of the queue.
  pub orders: store.Table<Text, Order, store.InMemory, OrderIndexes> = store.Table(),
  pub contacts: store.Table<Text, Private<Contact>> = store.Table(),

  pub birds: store.Table<Text, Bird, store.InMemory, BirdIndexes> = store.Table(),  // by tag
}

pub State is store.Tables

pub const database = saved_state.Database<State>.new()

// Users sign in with an email address that they've shown is theirs. Their session is in a cookie.
pub const store_options: saved_state.Options = saved_state.Options {
  members: members.Options {
    token_transport: :cookie,
    names: :confirmed_emails,
    // Any owner can demote or disable the rest, so that one who leaves can be removed.
    top_role: Role.owner.rank(),
  },
}

pub State is saved_state.Stored {
  keeps_members = true
  keeps_jobs = true
  staff_role = Role.butcher.rank()  // The lowest rank for an export that takes `Staff`.

  // This runs after every change, whichever mutation, job or sign-up made it. If a rule is broken,
  // nothing is saved. Each `proved require` shows that no mutation can break its rule.
  fn rules(before: State, after: State, edit tx: saved_state.Tx) {
    State { names, shop, orders: _, contacts: _, birds } = after
    is_butcher = tx.role >= Role.butcher.rank()

    only_own_name = names.all_changes(before.names, (member_id, _, _) => member_id == tx.user_id)
    tx.guard_rule("only a butcher can set someone else's name", only_own_name or is_butcher)

    kept_shop = tx.keeps_rule("only a butcher changes the shop", is_butcher or shop == before.shop)
    proved require kept_shop

    kept_birds = tx.keeps_rule(
      "only a butcher enters or changes a bird",
      birds.all_changes(before.birds, (_, _, _) => is_butcher),
    )
    proved require kept_birds

    kept_own_orders = tx.keeps_rule(
      "a customer changes only their own orders",
      is_butcher or rules.only_changes_orders_of(tx.user_id, before, after),
    )
    proved require kept_own_orders

    kept_customers = tx.keeps_rule(
      "an order stays in the book, with the same customer",
      rules.orders_keep_their_customers(before, after),
    )
    proved require kept_customers

    kept_cancellations = tx.keeps_rule(
      "a canceled order can't be brought back",
      rules.cancellations_are_final(before, after),
    )
    proved require kept_cancellations

    kept_ranges = tx.keeps_rule(
      "an order with a bird keeps its range, which is only stretched to reach that bird",
      rules.ranges_stretch_only_to_new_birds(before, after),
    )
    proved require kept_ranges

    kept_unstretched_ranges = tx.keeps_rule(
      "a release puts a stretched range back",
      rules.releases_put_ranges_back(before, after),
    )
    proved require kept_unstretched_ranges

    kept_pricing = tx.keeps_rule(
      "a bird is priced by its weight and the day's price per pound, or a lower one that was promised",
      rules.new_sales_are_priced_right(before, after),
    )
    proved require kept_pricing

    kept_promises = tx.keeps_rule(
      "after a release, an order never pays more per pound than it was promised",
      rules.promised_prices_are_kept(before, after),
    )
    proved require kept_promises

    kept_sales = tx.keeps_rule(
      "a confirmed bird keeps its customer, weight and price",
      rules.sales_are_fixed(before, after),
    )
    proved require kept_sales

    kept_releases = tx.keeps_rule(
      "a bird stays confirmed until it's released uncollected, or becomes a past sale",
      rules.sales_end_only_by_release_or_closing(before, after, tx.now),
    )
    proved require kept_releases

    kept_deliveries = tx.keeps_rule(
      "a delivery never touches a confirmed bird",
      rules.deliveries_leave_sales_alone(before, after),
    )
    proved require kept_deliveries

    kept_closers = tx.keeps_rule(
      "only an owner closes a holiday",
      tx.role >= Role.owner.rank() or rules.closes_no_order(before, after),
    )
    proved require kept_closers

    kept_current_orders = tx.keeps_rule(
      "a closing cancels no order whose pickup day hasn't passed",
      rules.closings_cancel_only_overdue_orders(before, after, tx.now),
    )
    proved require kept_current_orders

    kept_closed_sales = tx.keeps_rule(
      "a past sale is made from its order's collected bird",
      rules.past_sales_come_from_collected_birds(before, after),
    )
    proved require kept_closed_sales

    kept_past_sales = tx.keeps_rule(
      "a past sale and its order never change",
      rules.past_sales_are_fixed(before, after),
    )
    proved require kept_past_sales

    kept_questions = tx.keeps_rule(
      "no order is asked twice, and a question that has ended never changes",
      rules.questions_are_asked_once(before, after),
    )
    proved require kept_questions

    kept_asking = tx.keeps_rule(
      "only a butcher asks, of a waiting order that isn't past its day, and that's all that changes",
      rules.questions_begin_on_waiting_orders(before, after, is_butcher, tx.now),
    )
    proved require kept_asking

    kept_answers = tx.keeps_rule(
      "a yes gives the range that was asked, and an answer changes nothing else",
      rules.answers_change_only_what_was_asked(before, after, tx.user_id, is_butcher),
    )
    proved require kept_answers

    kept_endings = tx.keeps_rule(
      "an unanswered question ends just when the range changes, or the order is filled or canceled",
      rules.questions_end_when_overtaken(before, after),
    )
    proved require kept_endings

    kept_filled_orders = tx.keeps_rule(
      "no question or answer touches a bird, or an order that has one",
      rules.questions_leave_birds_alone(before, after),
    )
    proved require kept_filled_orders
  }

  // These are also tested on all the saved rows when a new release starts.
  fn invariants(before: State, after: State, edit checks: saved_state.Checks) {
    kept_fit = checks.keeps_rule(
      "a bird is confirmed only for an open order whose range it's in",
      rules.sold_birds_suit_their_orders(before, after),
    )
    proved require kept_fit

    kept_orders = checks.keeps_rule(
      "an order that has a bird stays open, with that bird in its range",
      rules.orders_suit_their_birds(before, after),
    )
    proved require kept_orders
  }
}

pub fn State.required_shop(self) -> Shop {
  @shop else fail calls.invalid("The shop's price and pickup days haven't been set yet.")
}

// Whether the order is waiting: it's still open, and no bird is confirmed for it.
pub fn State.awaits_bird(self, order_id: Str, order: Order) -> Bool {
  order.is_open() and @bird_for(order_id) is none
}

// What this order would pay for each pound of a bird that was confirmed now.
pub fn State.price_per_pound_for(self, order_id: Str) -> PricePerPound {
  promised = @orders.get(order_id)?.promised_per_pound()
  next_price_per_pound(@required_shop().price_per_pound, promised)
}

// ## What the claims mean
// These read the rows themselves, and not the index that the code uses.

// The order that a bird is confirmed for.
pub spec fn State.buyer_of(self, tag: Str) -> Text? { @birds.row(tag)?.sale?.order_id }

pub spec fn State.has_bird(self, order_id: Str) -> Bool {
  any tag: Text { @buyer_of(tag) == order_id }
}

// The book has this order, with these ranges, and it's neither canceled nor filled.
pub spec fn State.is_waiting(self, request: Request) -> Bool {
  @orders.row(request.order_id) is some(order)
    and order.range == request.range
    and room.first_range(order.range, order.question) == request.first_range
    and order.canceled_by is none
    and order.past_sale is none
    and not @has_bird(request.order_id)
}

// The book has this bird, at this weight, and it isn't confirmed for anyone.
pub spec fn State.is_free(self, bird: FreeBird) -> Bool {
  @birds.row(bird.tag) is some(saved) and saved.weight == bird.weight and saved.sale is none
}

// These pairs could all be confirmed. Each has a waiting order and a free bird in its range, and no
// bird or order is used twice.
pub spec fn State.could_confirm(self, pairs: [(Request, FreeBird)]) -> Bool {
  pairs.all_distinct(pair => pair.0.order_id)
    and pairs.all_distinct(pair => pair.1.tag)
    and every (request, bird) in pairs {
      @is_waiting(request) and @is_free(bird) and request.range.accepts(bird.weight)
    }
}

// ## The proposal

pub fn State.proposal(self) -> Proposal {
  // A confirmed bird is never offered again, in a pair or as a spare.
  claim @could_confirm(result.pairs)
  claim every bird in result.spare { @buyer_of(bird.tag) is none }

  propose(@requests(), @free_birds())
}

pub fn State.requests(self) -> List<Request> {
  claim every request: Request { result.has(request) == @is_waiting(request) }
  claim is_oldest_first(result)

  @orders.all().to_list().filter_map(((order_id, order)) => {
    is_waiting = @awaits_bird(order_id, order)
    first_range = room.first_range(order.range, order.question)
    if is_waiting { Request { order_id, range: order.range, first_range } } else { none }
  })
}

pub fn State.free_birds(self) -> List<FreeBird> {
  claim every bird: FreeBird { result.has(bird) == @is_free(bird) }
  claim result.all_distinct(bird => bird.tag)

  @birds.all().to_list().filter_map(((tag, bird)) => {
    if bird.sale is none { FreeBird { tag, weight: bird.weight } } else { none }
  })
}

// The bird that's been confirmed for an order, after its tag.
pub fn State.bird_for(self, order_id: Str) -> (Text, Bird)? {
  claim (result is not none) == @has_bird(order_id)
  claim if result is some((tag, bird)) { @birds.row(tag) == bird and @buyer_of(tag) == order_id }

  @birds.find(it => it.order, order_id)
}
