// A slow, plain model of the shop, which day.tests compares the server with. It's written from
// NOTES.md, and calls none of the server's code. Weights are in hundredths of a pound, and money is
// in cents.
import ../share/releases { Reason }

pub type Person = butcher | ann | bo

// The numbers are small, so that deeds often meet the same order, bird or weight.
pub type Small = Int where 0 <= it <= 5

// `order` counts back from the newest in the book, and `bird` is the number on a tag.
pub type Deed =
  | order(who: Person, from: Small, to: Small)
  | move(who: Person, order: Small, from: Small, to: Small)
  | add_note(who: Person, order: Small)
  | cancel(who: Person, order: Small)
  | deliver(bird: Small, size: Small)
  | reweigh(bird: Small, size: Small)
  | remove(bird: Small)
  | reprice(Small)
  | switch_online_orders
  | confirm_all
  | confirm_one(order: Small, bird: Small)
  | pick(order: Small, bird: Small, is_agreed: Bool)
  | collect(order: Small)
  | undo_collect(order: Small)
  | release(order: Small, reason: Reason)
  | ask(is_heavier: Bool, amount: Small)
  | answer(who: Person, order: Small, is_yes: Bool)
  | restart
  | await_next_holiday  // Every pickup day passes, and the shop sets new ones.
  | close(removes_unconfirmed: Bool)

pub data Span { low: Int, high: Int }

pub fn Span.has(self, weight: Int) -> Bool { @low <= weight <= @high }

pub fn weight_of(size: Small) -> Int { 1000 + size * 110 }

pub fn span_of(from: Small, to: Small) -> Span {
  Span { low: weight_of(min(from, to)), high: weight_of(max(from, to)) }
}

pub fn tag_of(bird: Small) -> Text { "T{bird}" }

pub fn cents_per_pound_of(level: Small) -> Int { 425 + level * 37 }

pub fn amount_of(level: Small) -> Int { [50, 100, 150, 250, 350, 400][level] }

pub data Held {
  tag: Text,
  weight: Int,
  cents_per_pound: Int,
  price: Int,
  is_collected: Bool = false,
}

// `outcome` is "open", or says how it ended.
pub data PlainQuestion { from: Span, to: Span, outcome: Text = "open" }

pub data PlainOrder {
  placed_by: Person,
  holiday: Int,
  asked: Span,
  note: Text = "",
  is_canceled: Bool = false,
  is_past_sale: Bool = false,
  held: Held? = none,
  released_at_prices: List<Int> = [],  // the cents per pound of each bird that it has lost
  question: PlainQuestion? = none,
}

pub fn PlainOrder.stage(self) -> Text {
  if @is_canceled { return "canceled" }
  if @is_past_sale { return "past_sale" }
  bird = @held else return "waiting"
  if bird.is_collected { "collected" } else { "confirmed" }
}

// It's stretched for only as long as the order holds a bird that's outside it.
pub fn PlainOrder.range(self) -> Span {
  weight = @held?.weight else return @asked
  Span { low: min(@asked.low, weight), high: max(@asked.high, weight) }
}

pub data PlainBook {
  orders: List<PlainOrder> = [],  // oldest first
  free: Map<Text, Int> = Map(),   // the weight of each bird that no order holds, by tag
  cents_per_pound: Int = 425,
  is_online: Bool = true,
  holiday: Int = 0,  // how many have gone by, whether or not they were closed
}

pub data Refused { message: Text }

fn refuse_if(is_wrong: Bool, message: Str) {
  if is_wrong { fail Refused { message } }
}

pub fn PlainBook.place_of(self, order: Small) -> Int { @orders.size - 1 - order % @orders.size }

fn PlainBook.cents_per_pound_for(self, place: Int) -> Int {
  var lowest = @cents_per_pound
  for promised in @orders[place].released_at_prices { lowest = min(lowest, promised) }
  lowest
}

pub fn PlainBook.price_for(self, place: Int, weight: Int) -> Int {
  exact = weight * @cents_per_pound_for(place)
  exact / 100 + if exact % 100 >= 50 { 1 } else { 0 }
}

// Several proposals can be equally right, so the model is told the server's, as the place of each
// tag's order. day.tests has checked it by then.
pub fn PlainBook.apply(edit self, deed: Deed, proposed: Map<Text, Int>) {
  @carry_out(deed, proposed)

  // Whichever deed it was, a question doesn't outlast what it was about.
  for edit order in @orders {
    if edit order.question is some(question) and question.outcome == "open" {
      if order.asked != question.from { question.outcome = "the order's range was changed" }
      if order.held is not none { question.outcome = "a bird was confirmed for the order" }
      if order.is_canceled { question.outcome = "the order was canceled" }
    }
  }
}

fn PlainBook.carry_out(edit self, deed: Deed, proposed: Map<Text, Int>) {
  match deed {
    :order(who, from, to) => @add_order(who, span_of(from, to))
    :move(who, order, from, to) => {
      place = @editable(who, order)
      if @orders[place].held is none { @orders[place].asked = span_of(from, to) }
      refuse_if(
        @orders[place].range() != span_of(from, to),
        "A bird has been confirmed for this order, so its range can't change.",
      )
    }
    :add_note(who, order) => {
      place = @editable(who, order)
      @orders[place].note = who.name
    }
    :cancel(who, order) => {
      place = @unclosed(@visible(who, order))
      refuse_if(
        @orders[place].held is not none,
        "A bird has been confirmed for this order. The shop has to release it first.",
      )
      @orders[place].is_canceled = true
    }
    :deliver(bird, size) => {
      tag = tag_of(bird)
      refuse_if(
        @free.has(tag) or @is_held(tag),
        "Tag {tag} is already in the book, so nothing was added.",
      )
      @free[tag] = weight_of(size)
    }
    :reweigh(bird, size) => {
      tag = @unheld(bird)
      refuse_if(not @free.has(tag), "That bird is no longer in the book.")
      @free[tag] = weight_of(size)
    }
    :remove(bird) => {
      tag = @unheld(bird)
      _ = @free.swap_remove(tag)
    }
    :reprice(level) => @cents_per_pound = cents_per_pound_of(level)
    :switch_online_orders => @is_online = not @is_online
    :confirm_all => for tag, place in proposed { @hand_over(place, tag) }
    :confirm_one(order, bird) => {
      refuse_if(
        proposed.get(tag_of(bird)) != @place_of(order),
        "The proposal has changed, so nothing was confirmed. Please look at it again.",
      )
      @hand_over(@place_of(order), tag_of(bird))
    }
    :pick(order, bird, is_agreed) =>
      @pick(@unclosed(@place_of(order)), tag_of(bird), is_agreed, proposed)
    :collect(order) => {
      place = @place_of(order)
      @orders[place].held = Held { ..@uncollected(place), is_collected: true }
    }
    :undo_collect(order) => {
      place = @unclosed(@place_of(order))
      if edit @orders[place].held is some(bird) { bird.is_collected = false }
    }
    :release(order, reason) => {
      place = @place_of(order)
      bird = @uncollected(place)
      @orders[place].held = none
      @orders[place].released_at_prices.push(bird.cents_per_pound)
      @orders[place].is_canceled = reason == :not_wanted
      if reason != :unfit { @free[bird.tag] = bird.weight }
    }
    :ask(is_heavier, amount) => for (place, to) in @plan(is_heavier, amount).asks {
      @orders[place].question = PlainQuestion { from: @orders[place].asked, to }
    }
    :answer(who, order, is_yes) => @answer(who, @visible(who, order), is_yes)
    :restart => {}
    :await_next_holiday => @holiday += 1
    :close(removes_unconfirmed) => {
      for edit order in @orders {
        if order.stage() == "collected" { order.is_past_sale = true }
        if order.stage() == "waiting" and order.holiday < @holiday { order.is_canceled = true }
      }

      if removes_unconfirmed { @free = Map() }
    }
  }
}

fn PlainBook.add_order(edit self, who: Person, asked: Span) {
  if who != :butcher {
    own = @orders.filter(it => it.placed_by == who)
    refuse_if(not @is_online, "We've stopped taking orders online. Please call the shop.")
    refuse_if(
      own.count(it => it.stage() == "waiting") >= 5,
      "You have {own.count(it => it.stage() == "waiting")} orders waiting. For more, please call the shop.",
    )
    refuse_if(
      own.count(it => it.holiday == @holiday) >= 20,
      "That's too many orders for one day. Please call the shop.",
    )
  }

  @orders.push(PlainOrder { placed_by: who, holiday: @holiday, asked })
}

fn PlainBook.pick(edit self, place: Int, tag: Str, is_agreed: Bool, proposed: Map<Text, Int>) {
  order = @orders[place]
  refuse_if(order.is_canceled, "This order has been canceled.")
  refuse_if(order.held is not none, "This order already has a bird.")
  refuse_if(not @free.has(tag) or proposed.has(tag), "That bird is no longer spare.")
  refuse_if(
    not is_agreed and not order.asked.has(@free[tag]),
    "That bird is outside their range, so they have to agree to it first.",
  )
  @hand_over(place, tag)
}

fn PlainBook.answer(edit self, who: Person, place: Int, is_yes: Bool) {
  question = copy @orders[place].question
    else fail Refused { message: "This order hasn't been asked anything." }
  for word in ["yes", "no"] {
    refuse_if(question.outcome.starts_with(word), "This question has already been answered {word}.")
  }

  refuse_if(question.outcome != "open", "This question ended when {question.outcome}.")
  outcome =
    "{if is_yes { "yes" } else { "no" }} by {if who == :butcher { "shop" } else { "customer" }}"
  @orders[place].question = PlainQuestion { ..question, outcome }
  if is_yes { @orders[place].asked = question.to }
}

fn PlainBook.hand_over(edit self, place: Int, tag: Str) {
  weight = @free.swap_remove(tag) else panic("only a free bird is handed over")
  @orders[place].held = Held {
    tag,
    weight,
    cents_per_pound: @cents_per_pound_for(place),
    price: @price_for(place, weight),
  }
}

fn PlainBook.visible(self, who: Person, order: Small) -> Int {
  place = @place_of(order)
  refuse_if(who != :butcher and @orders[place].placed_by != who, "There's no such order.")
  place
}

fn PlainBook.unclosed(self, place: Int) -> Int {
  refuse_if(
    @orders[place].is_past_sale,
    "This sale's holiday has been closed, so it can't be changed.",
  )
  place
}

fn PlainBook.editable(self, who: Person, order: Small) -> Int {
  place = @unclosed(@visible(who, order))
  stage = @orders[place].stage()
  refuse_if(stage is "canceled" | "collected", "This order has been {stage}.")
  place
}

fn PlainBook.is_held(self, tag: Str) -> Bool {
  @orders.any(it => it.held?.tag == tag and not it.is_past_sale)
}

fn PlainBook.unheld(self, bird: Small) -> Text {
  tag = tag_of(bird)
  refuse_if(@is_held(tag), "Bird {tag} has been confirmed for a customer.")
  tag
}

fn PlainBook.uncollected(self, place: Int) -> Held {
  bird = @orders[place].held else fail Refused { message: "This order has no confirmed bird." }
  refuse_if(bird.is_collected, "Bird {bird.tag} has already been collected.")
  bird
}

// The places of the orders that a proposal has to fill. Oldest first, each is let in unless some
// span of weights would then have more orders than birds, which is Hall's test for a matching.
pub fn PlainBook.fillable(self) -> List<Int> {
  var filled = List<Int>()
  for place, order in @orders {
    if order.stage() != "waiting" { continue }
    wanted = (filled + [place]).map(it => @orders[it].asked)
    has_room = wanted.all(first => wanted.all(last => {
      span = Span { low: first.low, high: last.high }
      wanted.count(it => span.has(it.low) and span.has(it.high))
        <= @free.count((_, weight) => span.has(weight))
    }))

    if has_room { filled.push(place) }
  }

  filled
}

// What it had when it was asked, while its range is the one that it said yes to.
pub fn PlainOrder.first_span(self) -> Span? {
  question = try @question
  if question.outcome.starts_with("yes") and @asked == question.to { question.from } else { none }
}

// The places of the orders whose bird has to be in their first range. Oldest first, each is held to
// that range in a copy of the book, unless that changes who is filled.
pub fn PlainBook.given_first_range(self) -> List<Int> {
  filled = @fillable()
  var supposed = copy self, given = List<Int>()
  for place in filled {
    first = @orders[place].first_span() else continue
    var narrowed = copy supposed
    narrowed.orders[place].asked = first
    if narrowed.fillable() == filled {
      supposed = narrowed
      given.push(place)
    }
  }

  given
}

// `asks` has the place of each order that's asked, and its wider span.
pub data PlainPlan { asks: List<(Int, Span)>, left_over_now: Int, left_over_after: Int }

// This follows NOTES.md a sentence at a time, in a copy of the book where people have said yes.
pub fn PlainBook.plan(self, is_heavier: Bool, amount: Small) -> PlainPlan {
  waiting = List.filled_by(@orders.size, it => it).filter(it => @orders[it].stage() == "waiting")
  may_be_asked =
    waiting.filter(it => @orders[it].question is none and @orders[it].holiday == @holiday)
  var supposed = copy self
  for place in waiting {
    edit order = supposed.orders[place]
    if order.question is some(question) and question.outcome == "open" { order.asked = question.to }
    if not may_be_asked.has(place) { continue }
    if is_heavier {
      order.asked.high = min(order.asked.high + amount_of(amount), 6000)
    } else {
      order.asked.low = max(order.asked.low - amount_of(amount), 200)
    }
  }

  (proposed, most) = (@fillable(), supposed.fillable().size)
  left_over = waiting.filter(it => not proposed.has(it))
  var remaining = copy may_be_asked
  for place in proposed + left_over.reversed() {
    if not may_be_asked.has(place) { continue }
    var without = copy supposed
    without.orders[place].asked = @orders[place].asked
    if without.fillable().size == most {
      supposed = without
      remaining.retain(it => it != place)
    }
  }

  PlainPlan {
    asks: remaining.map(it => (it, supposed.orders[it].asked)),
    left_over_now: left_over.size,
    left_over_after: waiting.size - most,
  }
}
