// Days in the shop, in which a butcher and two customers take turns. Each deed has to be accepted
// or refused just as plain_book.tests says, and then everyone's screens have to agree with that
// book.
import calls { Edit, ExportCall, Seen }
import time
import server/scenarios { TestClient, kill, move_clock, start }
import ../share/delivery { Arrival }
import ../share/measures { Dollars, Pounds, Weight }
import ../share/room { Ending, Room }
import ../share/shop_details { PickupDays, Shop }
import ./asking { Ask, Plan }
import ./birds { ListedBird }
import ./board { Board, Offer }
import ./closing { Figures }
import ./counter
import ./helpers/accounts { joined, signed_in }
import ./helpers/actions { change_order, closing_now, confirming_all, open_shop }
import ./helpers/samples { form_for, march }
import ./helpers/weights { pounds, range_of }
import ./main { play }
import ./orders
import ./plain_book {
  amount_of, cents_per_pound_of, Deed, Held, Person, PlainBook, Small, span_of, tag_of, weight_of,
}
import ./sales { Pairing, Pick }
import ./shop
import ./shown_orders { OrderForm, ShownOrder }

// `book`, `stock` and `board` are the butcher's screens, as they were after the last deed.
type Day {
  clients: List<TestClient>,
  model: PlainBook,
  book: List<ShownOrder> = [],
  stock: List<ListedBird> = [],
  board: Board,
}

fn Day.client(self, who: Person) -> TestClient { @clients[Int(who)] }

const days_between_holidays = 5

// The first holiday's pickup days are March 3 to 5.
fn day_in(holiday: Int, day_in_first: Int) -> time.Date {
  march(day_in_first).plus_days(holiday * days_between_holidays) else panic("no such day")
}

// ## Doing a deed

fn Day.act(edit self, deed: Deed) {
  var got = "accepted", wanted = "accepted"
  @send(deed) catch refusal { got = refusal.message }
  proposed = Map.of(@board.proposed, it => (it.offer.tag, @place_of(it.order)))
  @model.apply(deed, proposed) catch refusal { wanted = refusal.message }
  expect got == wanted

  later = @client(:butcher).send(Server.orders.book())
  @expect_no_bird_taken_away(deed, later)
  @book = later
  @stock = @client(:butcher).send(Server.birds.list())
  @board = @client(:butcher).send(Server.board.current())
  @expect_all_accounted_for()
  @expect_right_orders()
  @expect_right_proposal()
}

fn Day.send(edit self, deed: Deed) {
  match deed {
    :order(who, from, to) => {
      range = range_of(span_of(from, to))
      details = OrderForm {
        ..form_for(who.name, range.lightest, range.heaviest),
        pickup_day: day_in(@model.holiday, 4),
      }

      if who == :butcher { return @send_as_butcher(Server.orders.write_in(details)) }
      _ = @client(who).send(Server.orders.reserve(details))
    }
    :move(who, order, from, to) =>
      change_order(@client(who), @order(order), it => { it.range = range_of(span_of(from, to)) })
    :add_note(who, order) => change_order(@client(who), @order(order), it => { it.note = who.name })
    :cancel(who, order) => @client(who).send(Server.orders.cancel(Seen.of(@order(order))))
    :deliver(bird, size) => @send_as_butcher(Server.birds.receive([
      Arrival { tag: tag_of(bird), weight: pounds(weight_of(size)) },
    ]))
    :reweigh(bird, size) => {
      tag = tag_of(bird)
      weights = Edit<Weight>.of(@weight(tag), pounds(weight_of(size)))
      @send_as_butcher(Server.birds.reweigh(tag, @delivery_id(tag), weights))
    }
    :remove(bird) => {
      tag = tag_of(bird)
      @send_as_butcher(Server.birds.remove(tag, @delivery_id(tag), Seen<Weight>.of(@weight(tag))))
    }
    :reprice(level) => @change_shop(it => {
      it.price_per_pound = Dollars.units(cents_per_pound_of(level))
    })
    :switch_online_orders => @change_shop(it => { it.is_taking_orders = not @model.is_online })
    :confirm_all => @send_as_butcher(confirming_all(@client(:butcher)))
    :confirm_one(order, bird) => {
      shown = @order(order)
      pairing = Pairing { order_id: shown.id, offer: @offer(shown, tag_of(bird)) }
      @send_as_butcher(Server.sales.confirm(Seen<List<Pairing>>.of([pairing])))
    }
    :pick(order, bird, is_agreed) => {
      shown = @order(order)
      offer = @offer(shown, tag_of(bird))
      pick = Pick { order_id: shown.id, range: shown.details.range, offer }
      @send_as_butcher(Server.sales.confirm_spare(Seen.of(pick), is_agreed))
    }
    :collect(order) => @send_as_butcher(Server.counter.collect(Seen.of(@order(order))))
    :undo_collect(order) => @send_as_butcher(Server.counter.undo_collect(Seen.of(@order(order))))
    :release(order, reason) =>
      @send_as_butcher(Server.counter.release(Seen.of(@order(order)), reason))
    :ask(is_heavier, amount) => {
      plan = @plan(is_heavier, amount)
      expect @client(:butcher).send(Server.asking.preview(plan.room)).plan == plan
      @send_as_butcher(Server.asking.send(Seen.of(plan)))
    }
    :answer(who, order, is_yes) => @client(who).send(Server.asking.answer(@order(order).id, is_yes))
    :restart => {
      kill()
      start([])
    }
    :await_next_holiday => {
      @pass_pickup_days()
      next = @model.holiday + 1
      @change_shop(it => {
        it.pickup = PickupDays { first: day_in(next, 3), last: day_in(next, 5) }
      })
    }
    :close(removes_unconfirmed) =>
      @send_as_butcher(Server.closing.close(Seen.of(@figures()), removes_unconfirmed))
  }
}

// A customer tries the very same call first.
fn Day.send_as_butcher<T: Owned>(self, call: ExportCall<T>) {
  expect @client(:ann).post_call(call).status() == 403
  _ = @client(:butcher).send(call)
}

// Everyone signs in again, or their sessions would run out after a few holidays.
fn Day.pass_pickup_days(edit self) {
  move_clock(24h * days_between_holidays)
  @clients = ["owner", "Ann", "Bo"].map(name => signed_in(name))
}

// These are the model's, so a closing is refused unless the server's agree.
fn Day.figures(self) -> Figures {
  sold = @model.orders.filter(it => it.stage() == "collected").filter_map(it => it.held)
  Figures {
    sale_count: sold.size,
    sales_total: Dollars.units(sold.sum(it => it.price)),
    overdue_count: @model.orders.count(
      it => it.stage() == "waiting" and it.holiday < @model.holiday
    ),
    unconfirmed_count: @model.free.size,
    uncollected_count: @model.orders.count(it => it.stage() == "confirmed"),
  }
}

fn Day.plan(self, is_heavier: Bool, amount: Small) -> Plan {
  plain = @model.plan(is_heavier, amount)
  Plan {
    room: Room {
      direction: if is_heavier { :heavier } else { :lighter },
      amount: Pounds.units(amount_of(amount)),
    },
    asks: plain.asks.map(((place, to)) => {
      Ask {
        order_id: @book[place].id,
        range: range_of(@model.orders[place].asked),
        wider: range_of(to),
      }
    }),
    left_over_now: plain.left_over_now,
    left_over_after: plain.left_over_after,
  }
}

fn Day.change_shop(self, make_edit: fn(edit Shop)) {
  current = @client(:butcher).send(Server.shop.details())
  var wanted = current else panic("the shop is set up")
  make_edit(edit wanted)
  @send_as_butcher(Server.shop.save(Edit.of(current, some(wanted))))
}

fn Day.order(self, order: Small) -> ShownOrder { @book[@model.place_of(order)] }

fn Day.place_of(self, order: ShownOrder) -> Int {
  @book.find_where(it => it.id == order.id) else panic("the book has every order")
}

// This has a bird's true weight even if it's sold, so that only its being sold can get a call
// refused.
fn Day.weight(self, tag: Str) -> Weight {
  current = @model.orders.filter(it => not it.is_past_sale)
  sold = current.filter_map(it => it.held).first_where(it => it.tag == tag)
  pounds(@model.free.get(tag) else sold?.weight else weight_of(0))
}

fn Day.delivery_id(self, tag: Str) -> Text {
  @stock.first_where(it => it.tag == tag)?.delivery_id else "no such bird"
}

fn Day.offer(self, order: ShownOrder, tag: Str) -> Offer {
  weight = @weight(tag)
  price = Dollars.units(@model.price_for(@place_of(order), weight.units))
  Offer { tag, delivery_id: @delivery_id(tag), weight, price }
}

// ## What has to be true afterwards
// The first two don't use the model, so they would notice a mistake that it shared with the server.

fn Day.expect_no_bird_taken_away(self, deed: Deed, later: [ShownOrder]) {
  for i, earlier in @book {
    if earlier.ticket is none { continue }
    if deed is :release(order, _) and @order(order).id == earlier.id { continue }
    expect later[i].ticket?.tag == earlier.ticket?.tag
    expect later[i].ticket?.weight == earlier.ticket?.weight
    expect later[i].ticket?.price == earlier.ticket?.price
  }
}

// Each order and each bird is in exactly one place.
fn Day.expect_all_accounted_for(self) {
  listed = @board.proposed.map(it => it.order.id) + @board.left_over.map(it => it.order.id)
  expect listed.sorted() == @book.filter(it => it.stage == :waiting).map(it => it.id)

  tickets = @book.filter(it => it.stage != :past_sale).filter_map(it => it.ticket)
  tags = @board.proposed.map(it => it.offer.tag) + tickets.map(it => it.tag)
  expect Set.of(tags).size == tags.size
  expect tags.size + @board.spare_count == @stock.size
}

fn Day.expect_right_orders(self) {
  expect @book.size == @model.orders.size
  for place, wanted in @model.orders {
    shown = @book[place]
    expect shown.stage.name == wanted.stage()
    expect shown.details.range == range_of(wanted.range()) and shown.details.note == wanted.note
    held = shown.ticket.map(it => Held {
      tag: it.tag,
      weight: it.weight.units,
      cents_per_pound: it.price_per_pound.units,
      price: it.price.units,
      is_collected: it.collected_at is not none,
    })

    expect held == wanted.held
    expect shown.question.map(it => (it.range, it.wider, outcome_of(it.ending)))
      == wanted.question.map(it => (range_of(it.from), range_of(it.to), copy it.outcome))
  }

  for who in [Person.ann, :bo] {
    own = @book.filter(it => @model.orders[@place_of(it)].placed_by == who)
    expect @client(who).send(Server.orders.mine()) == own
  }
}

fn outcome_of(ending: Ending?) -> Text {
  match ending else return "open" {
    :yes(who) => "yes by {who.name}"
    :no(who) => "no by {who.name}"
    :range_changed => "the order's range was changed"
    :bird_confirmed => "a bird was confirmed for the order"
    :canceled => "the order was canceled"
  }
}

fn Day.expect_right_proposal(self) {
  expect @board.proposed.map(it => @place_of(it.order)).sorted() == @model.fillable()
  var spare = copy @model.free
  for pair in @board.proposed {
    expect pair.offer == @offer(pair.order, pair.offer.tag)
    weight = spare.swap_remove(pair.offer.tag)
    expect weight is some(free) and @model.orders[@place_of(pair.order)].asked.has(free)
  }

  var given_first_range = List<Int>()
  for pair in @board.proposed {
    (place, weight) = (@place_of(pair.order), pair.offer.weight.units)
    var wanted = @model.orders[place].asked
    if @model.orders[place].first_span() is some(first) and first.has(weight) {
      given_first_range.push(place)
      wanted = first
    }

    expect not spare.any((_, other) => wanted.has(other) and other < weight)
  }

  expect given_first_range.sorted() == @model.given_first_range()
  for left in @board.left_over {
    asked = @model.orders[@place_of(left.order)].asked
    expect left.lighter?.weight.units == spare.values().filter(it => it < asked.low).max()
    expect left.heavier?.weight.units == spare.values().filter(it => it > asked.high).min()
    for nearest in [left.lighter, left.heavier] {
      if nearest is some(offer) {
        expect spare.has(offer.tag) and offer == @offer(left.order, offer.tag)
      }
    }
  }
}

// ## The days

// Returns a day that already has an order at each stage. Counting back from the newest:
// - 0 is a phone order that's left over, and 1 is Bo's, which is proposed bird 3.
// - 2 is Ann's, and canceled.
// - 3 is Ann's, and was stretched to reach bird 2.
// - 4 is Bo's, who has collected bird 1.
// - 5 is Ann's, and has bird 0.
// Bird 4 is spare, and there's no bird 5.
fn morning() -> Day {
  clients: List<TestClient> = [open_shop(), joined("Ann"), joined("Bo")]
  var day = Day { clients, model: PlainBook {}, board: Board { spare_count: 0 } }
  deeds: List<Deed> = [
    :order(:ann, 0, 2), :order(:bo, 2, 4), :deliver(0, 1), :deliver(1, 3), :confirm_all,
    :collect(0),
    :order(:ann, 0, 1), :deliver(2, 4), :pick(0, 2, true),
    :order(:ann, 0, 5), :cancel(:ann, 0),
    :order(:bo, 2, 5), :order(:butcher, 0, 1), :deliver(3, 2), :deliver(4, 5), :reprice(1),
  ]

  for deed in deeds { day.act(deed) }
  expect day.book.map(it => it.stage.name).join(" ")
    == "confirmed collected confirmed canceled waiting waiting"
  day
}

// The morning goes on until Ann (0), Bo (1) and the phone order (2) each have an open question.
// Bo is proposed bird 3, and the other two are left over.
fn morning_with_questions() -> Day {
  var day = morning()
  deeds: List<Deed> = [
    :cancel(:bo, 1), :order(:bo, 2, 2), :order(:ann, 1, 1), :deliver(5, 3), :reweigh(4, 4),
    :ask(true, 3),
  ]

  for deed in deeds { day.act(deed) }
  expect day.book.count(it => room.is_open(it.question)) == 3
  day
}

// The morning goes on until Bo (0) and Ann (1) have both said yes to a lighter bird. Bird 5 is then
// the only one in their first ranges, and Ann is proposed it.
fn morning_with_yeses() -> Day {
  var day = morning()
  deeds: List<Deed> = [
    :cancel(:butcher, 0), :cancel(:bo, 1), :order(:ann, 3, 5), :order(:bo, 3, 4), :reweigh(4, 1),
    :ask(false, 3), :answer(:bo, 0, true), :answer(:butcher, 1, true), :deliver(5, 4),
  ]

  for deed in deeds { day.act(deed) }
  expect day.board.proposed.map(it => "{it.order.details.name} {it.offer.tag}")
    == ["bo T4", "ann T5"]
  day
}

type Deeds = List<Deed> where it.size <= 25

test "whatever anyone does, the server agrees with a plain book" (deeds: Deeds) with scenarios {
  set_time_limit(2m)
  play(() => {
    var day = morning()
    for deed in deeds { day.act(deed) }
  })
}

test "whatever follows some questions, the server agrees with a plain book" (deeds: Deeds)
    with scenarios {
  set_time_limit(2m)
  play(() => {
    var day = morning_with_questions()
    for deed in deeds { day.act(deed) }

    // By now each question is either open or has ended for good.
    for order in 0..=5 { day.act(:answer(:butcher, order, true)) }
  })
}

test "whatever follows some yeses, the server agrees with a plain book" (deeds: Deeds)
    with scenarios {
  set_time_limit(2m)
  play(() => {
    var day = morning_with_yeses()
    for deed in deeds { day.act(deed) }
  })
}

test "however a holiday went, the next inherits only the birds that are still to be collected" (
  deeds: Deeds,
) with scenarios {
  set_time_limit(2m)
  play(() => {
    var day = morning()
    for deed in deeds { day.act(deed) }
    day.pass_pickup_days()
    butcher = day.client(:butcher)
    butcher.send(closing_now(butcher))

    // Nothing competes with the next holiday's orders and birds, and nobody has lost a ticket.
    expect butcher.send(Server.board.current()) == Board { spare_count: 0 }
    for bird in 0..=5 {
      tag = tag_of(bird)
      is_held = day.book.any(it => it.stage == :confirmed and it.ticket?.tag == tag)
      reply = butcher.post_call(Server.birds.receive([Arrival { tag, weight: 30 }]))
      expect reply.status() == if is_held { 400 } else { 200 }
    }

    later = butcher.send(Server.orders.book())
    expect later.map(it => it.ticket) == day.book.map(it => it.ticket)
    expect not later.any(it => it.stage == :collected)
  })
}

// A generated day might miss one of these.
test "each deed is tried on an order at each stage, and on each kind of bird" with scenarios {
  set_time_limit(2m)
  which: Small = each(0..=5)
  deeds: List<List<Deed>> = [
    [
      :add_note(:ann, which),
      :add_note(:bo, which),
      :move(:ann, which, 1, 1),
      :move(:bo, which, 1, 1),
      :move(:butcher, which, 0, 4),
    ],
    [:cancel(:ann, which), :cancel(:bo, which), :cancel(:butcher, which), :pick(which, 4, true)],
    [:reweigh(which, 0), :deliver(which, 1), :remove(which), :confirm_all],
    [:confirm_one(which, 4), :confirm_one(0, which), :confirm_one(which, 3)],
    [:pick(which, 4, false), :pick(which, 4, true), :release(which, :mistake), :confirm_all],
    [:pick(0, which, true), :release(which, :not_wanted), :confirm_all],
    [:collect(which), :restart, :undo_collect(which), :release(which, :unfit)],
    [:ask(true, 2), :answer(:ann, which, true), :answer(:butcher, which, true), :confirm_all],
    [:ask(true, 2), :pick(which, 4, true), :release(which, :mistake), :answer(:butcher, 0, true)],
    [:close(false), :undo_collect(which), :add_note(:bo, which), :deliver(which, 1), :confirm_all],
    [
      :await_next_holiday,
      :release(which, :mistake),
      :order(:bo, 0, 5),
      :close(true),
      :deliver(which, 1),
    ],
  ]

  chosen = deeds[each(0..deeds.size)]
  play(() => {
    var day = morning()
    for deed in chosen { day.act(deed) }
  })
}
