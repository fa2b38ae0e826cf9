import test_tabs { css }
import server/scenarios { TestClient, anonymous, kill, move_clock, start, wait }
import ../share/measures { Pounds }
import ../share/room { Amount }
import ../share/shop_details { Shop }
import ../share/wording
import ./board
import ./helpers/accounts { invited, signed_in }
import ./helpers/actions {
  asking_for, change_order, closing_now, confirming_all, customer, deliver, give_answer, open_shop,
  release_from, set_price, set_shop,
}
import ./helpers/books { asked_book, promised_book, usual_book }
import ./helpers/readings { bird_of, column, left_over, order_of, proposed }
import ./helpers/samples { between, form_for, heavier, lighter, march, sample_shop }
import ./helpers/weights { range_of }
import ./main { play }
import ./orders
import ./people
import ./plain_book {
  amount_of, PlainBook, PlainOrder, PlainQuestion, Small, Span, span_of, weight_of,
}
import ./rows { Bird, Order }
import ./shown_orders { OrderForm }

// Each order that would be asked, as in "Ann 10–13 lb".
fn listed(butcher: TestClient, room: Room) -> List<Text> {
  butcher.send(Server.asking.preview(room)).listed
    .map(it => "{it.order.details.name} {wording.range(it.wider)}")
}

// How many are left over now, and how many would be after every yes.
fn left_over_counts(butcher: TestClient, room: Room) -> (Int, Int) {
  plan = butcher.send(Server.asking.preview(room)).plan
  (plan.left_over_now, plan.left_over_after)
}

test "one end of a range moves, and stops at 2 or 60 lb" {
  expect heavier(1.5).widen(between(10, 12.25)) == between(10, 13.75)
  expect lighter(1.5).widen(between(10, 12.25)) == between(8.5, 12.25)
  expect heavier(4).widen(between(57, 59)) == between(57, 60)
  expect lighter(4).widen(between(3, 5)) == between(2, 5)
}

test "only those whose yes is needed are listed" with scenarios {
  play(() => {
    (butcher, _, _, _) = usual_book()
    expect listed(butcher, heavier(0.5)) == [] and left_over_counts(butcher, heavier(0.5)) == (1, 1)
    expect listed(butcher, heavier(3)) == ["Ann 10–15 lb"]
    expect listed(butcher, heavier(1)) == ["Ann 10–13 lb", "Bo 12–15 lb"]
    expect left_over_counts(butcher, heavier(1)) == (1, 0)
    expect listed(butcher, lighter(4)) == []
  })
}

test "of those proposed a bird, the newest is the one that's asked" with scenarios {
  play(() => {
    butcher = open_shop()
    for (name, heaviest) in [("Di", 14), ("Ed", 14), ("Flo", 12)] {
      _ = butcher.send(Server.orders.write_in(form_for(name, 10, Pounds.units(heaviest * 100))))
    }

    deliver(butcher, "A 11 / B 11.5 / C 15")
    expect proposed(butcher) == ["Di A", "Ed B"] and listed(butcher, heavier(1)) == ["Ed 10–15 lb"]
  })
}

test "nobody is listed once their pickup day has ended everywhere" with scenarios {
  play(() => {
    (butcher, _, _, _) = usual_book()
    move_clock(98h + 59m)  // to 11:59 UTC on March 5
    expect listed(butcher, heavier(1)).size == 2
    move_clock(1m)
    expect listed(butcher, heavier(1)) == []
  })
}

test "only a butcher sees a list, and only for 0.5 to 4 lb in half pounds" with scenarios {
  play(() => {
    (butcher, ann, _, _) = usual_book()
    expect ann.post_call(Server.asking.preview(heavier(1))).status() == 403
    expect anonymous().post_call(Server.asking.preview(heavier(1))).status() == 401
    for (amount, status) in [("0", 400), ("0.75", 400), ("4.5", 400), ("0.5", 200), ("4", 200)] {
      body = `{"room": {"direction": "heavier", "amount": ` + amount + "}}"
      expect butcher.post("/_calls/asking/preview", body).status() == status
    }
  })
}

// ## Against the plain book
// These books are fuller than day.tests can afford, so they have longer chains and more ties.

type History = not_asked | past_its_day | yet_to_answer | said_no
data Drawn { from: Small, to: Small, history: History }
type DrawnOrders = List<Drawn> where it.size <= 9
type DrawnBirds = List<Small> where it.size <= 9

// Adds the same order to both books.
fn add_drawn(edit db: State, edit model: PlainBook, drawn: Drawn) {
  from = span_of(drawn.from, drawn.to)
  var plain = PlainOrder { placed_by: :butcher, holiday: 0, asked: from }
  var order = Order {
    customer_id: none,
    range: range_of(from),
    pickup_day: march(4),
    placed_at: Moment.epoch(),
  }

  if drawn.history == :past_its_day { (plain.holiday, order.pickup_day) = (-1, march(1)) }
  if drawn.history is :yet_to_answer | :said_no {
    (to, is_open) = (Span { ..from, high: from.high + 150 }, drawn.history == :yet_to_answer)
    plain.question = PlainQuestion {
      from,
      to,
      outcome: if is_open { "open" } else { "no by shop" },
    }

    order.question = Question { range: order.range, wider: range_of(to) }
    if not is_open { order.end_question(:no(:shop)) }
  }

  db.orders.insert("{model.orders.size}", order)
  model.orders.push(plain)
}

test "the list is the one that a plain book would give" (
  drawn: DrawnOrders,
  sizes: DrawnBirds,
  is_heavier: Bool,
  level: Small,
) {
  var db = State {}, model = PlainBook {}
  for order in drawn { add_drawn(edit db, edit model, order) }
  for tag, size in sizes {
    // The birds spread beyond the orders at both ends.
    weight = weight_of(size) + (size - 2) * 55
    db.birds.insert("{tag}", Bird { weight: Pounds.units(weight), arrived_at: Moment.epoch() })
    model.free["{tag}"] = weight
  }

  amount: Amount = Pounds.units(amount_of(level))
  room = if is_heavier { heavier(amount) } else { lighter(amount) }
  (plan, wanted) = (plan_for(db, room, march(3).start_of_day()), model.plan(is_heavier, level))
  expect plan.asks.map(it => (it.order_id, it.wider))
    == wanted.asks.map(((place, to)) => ("{place}", range_of(to)))
  expect (plan.left_over_now, plan.left_over_after)
    == (wanted.left_over_now, wanted.left_over_after)
}

// ## Questions and answers

fn range_shown_to(client: TestClient) -> Text { wording.range(order_of(client).details.range) }

test "a question changes no proposal, and counts as a yes in the next list" with scenarios {
  play(() => {
    (butcher, ann, bo, cy) = usual_book()
    cy_before = order_of(cy)
    butcher.send(asking_for(butcher, heavier(1)))
    expect order_of(ann).question == Question { range: between(10, 12), wider: between(10, 13) }
    expect order_of(bo).question == Question { range: between(12, 14), wider: between(12, 15) }
    expect order_of(cy) == cy_before
    expect proposed(butcher) == ["Bo A", "Cy C"] and left_over(butcher) == ["- Ann B"]
    expect listed(butcher, heavier(1)) == [] and left_over_counts(butcher, heavier(1)) == (1, 0)
  })
}

test "each yes widens a range, even with online orders off, and a release doesn't undo it"
    with scenarios {
  play(() => {
    (butcher, ann, bo, cy) = asked_book()
    set_shop(butcher, Shop { ..sample_shop(), is_taking_orders: false })
    give_answer(bo, is_yes: true)
    expect proposed(butcher) == ["Bo A", "Cy C"]
    kill()
    start([])
    give_answer(ann, is_yes: true)
    butcher.send(confirming_all(butcher))
    expect [ann, bo, cy].map(bird_of)
      == ["A 12.50 lb $53.13", "B 14.80 lb $62.90", "C 21.00 lb $89.25"]
    release_from(bo, butcher, :mistake)
    expect range_shown_to(bo) == "12–15 lb" and order_of(bo).question?.ending == :yes(:customer)
  })
}

test "a no is final and keeps the order's place, but an older yes may take its bird"
    with scenarios {
  play(() => {
    (butcher, ann, bo, _) = asked_book()
    give_answer(ann, is_yes: true)
    give_answer(bo, is_yes: false)
    expect proposed(butcher) == ["Ann A", "Cy C"] and left_over(butcher) == ["- Bo B"]
    expect give_answer(bo, is_yes: true) fails e and e.message.contains("already been answered no")
    expect give_answer(ann, is_yes: false) fails e
      and e.message.contains("already been answered yes")
    expect range_shown_to(bo) == "12–14 lb" and listed(butcher, heavier(1)) == []
    deliver(butcher, "D 13")
    expect proposed(butcher) == ["Ann A", "Bo D", "Cy C"]
    expect butcher.send(Server.board.current()).proposed[1].offer.price == 55.25
  })
}

test "a new range or a confirmed bird ends a question for good, and other edits don't"
    with scenarios {
  play(() => {
    (butcher, ann, bo, _) = asked_book()
    change_order(bo, order_of(bo), it => { it.note = "Boned" })
    change_order(bo, order_of(bo), it => { it.pickup_day = march(5) })
    expect room.is_open(order_of(bo).question)

    change_order(ann, order_of(ann), it => { it.range = between(9, 12) })
    change_order(ann, order_of(ann), it => { it.range = between(10, 12) })
    expect give_answer(ann, is_yes: true) fails e and e.message.contains("range was changed")

    butcher.send(confirming_all(butcher))
    expect bird_of(bo) == "A 12.50 lb $53.13"
    expect give_answer(bo, is_yes: true) fails e and e.message.contains("a bird was confirmed")
    release_from(bo, butcher, :mistake)
    expect give_answer(bo, is_yes: true) fails e and e.message.contains("a bird was confirmed")
    expect range_shown_to(bo) == "12–14 lb" and listed(butcher, heavier(1)) == []
  })
}

test "after a no the next in line is asked, and a butcher records her yes" with scenarios {
  play(() => {
    (butcher, _, ed) = (open_shop(), customer("Di", 14, 16), customer("Ed", 14, 16))
    flo_id = butcher.send(Server.orders.write_in(form_for("Flo", 14, 16)))
    deliver(butcher, "E 15 / F 13.5")
    expect listed(butcher, lighter(1)) == ["Ed 13–16 lb"]
    expect left_over_counts(butcher, lighter(1)) == (2, 1)
    butcher.send(asking_for(butcher, lighter(1)))
    give_answer(ed, is_yes: false)

    expect listed(butcher, lighter(1)) == ["Flo 13–16 lb"]
    butcher.send(asking_for(butcher, lighter(1)))
    butcher.send(Server.asking.answer(flo_id, true))
    expect butcher.send(Server.orders.book()).map(it => it.question?.ending)
      == [none, some(:no(:customer)), some(:yes(:shop))]
    expect proposed(butcher) == ["Flo F", "Di E"]
    expect butcher.send(Server.board.current()).proposed.map(it => it.offer.price) == [57.38, 63.75]
  })
}

test "a list that's out of date, made up or not a butcher's asks nobody" with scenarios {
  play(() => {
    (butcher, ann, _, _) = usual_book()
    (sending, plan) =
      (asking_for(butcher, heavier(1)), butcher.send(Server.asking.preview(heavier(1))).plan)
    expect ann.post_call(sending).status() == 403 and anonymous().post_call(sending).status() == 401

    first_only = Server.asking.send(Seen.of(Plan { ..plan, asks: plan.asks[..1] }))
    expect butcher.send(first_only) fails e and e.message.starts_with("The list has changed")
    deliver(butcher, "D 11")
    expect butcher.send(sending) fails e and e.message.starts_with("The list has changed")
    expect butcher.send(Server.orders.book()).all(it => it.question is none)
  })
}

test "an answer for someone else's order is refused as if it didn't exist" with scenarios {
  play(() => {
    (_, ann, _, cy) = asked_book()
    [real, made_up] = [order_of(ann).id, "none"].map(id => {
      cy.post_call(Server.asking.answer(id, true))
    }) else never

    expect real.status() == 404 and made_up.status() == 404 and real.body == made_up.body
    expect room.is_open(order_of(ann).question)
    expect give_answer(cy, is_yes: true) fails e
      and e.message == "This order hasn't been asked anything."
  })
}

test "a yes keeps a promised price" with scenarios {
  play(() => {
    (butcher, gus) = promised_book()
    expect listed(butcher, heavier(4)) == ["Gus 57–60 lb"]
    butcher.send(asking_for(butcher, heavier(4)))
    give_answer(gus, is_yes: true)
    butcher.send(confirming_all(butcher))
    expect bird_of(gus) == "G 60.00 lb $255.00"
  })
}

test "a question outlasts its pickup day, but not a closing" with scenarios {
  play(() => {
    (owner, ann, bo, _) = asked_book()
    move_clock(240h)
    expect [ann, bo].all(it => room.is_open(order_of(it).question))
    owner.send(closing_now(owner))
    for client in [ann, bo] {
      expect give_answer(client, is_yes: true) fails e
        and e.message.contains("the order was canceled")
    }
  })
}

test "a customer can cancel from a screen that was drawn before they were asked" with scenarios {
  play(() => {
    (butcher, ann, _, _) = usual_book()
    seen = Seen.of(order_of(ann))
    butcher.send(asking_for(butcher, heavier(1)))
    ann.send(Server.orders.cancel(seen))
    expect give_answer(ann, is_yes: true) fails e and e.message.contains("the order was canceled")
  })
}

// ## Through the customer's page

test "those who are asked read the question and answer it, and nobody else sees one"
    with scenarios, test_tabs {
  play(() => {
    (butcher, ann, bo, cy) = usual_book()
    cy_before = cy.open_tab("/").screen()
    butcher.send(asking_for(butcher, heavier(1)))
    set_shop(butcher, Shop { ..sample_shop(), is_taking_orders: false })
    tab = ann.open_tab("/")
    expect tab.texts(css(".question p")) == [
      "You asked for 10–12 lb. Could you take 10–13 lb? At your price today, that would cost up to $55.25.",
      "Neither answer promises you a bird, and you keep your place in the queue either way.",
    ]

    expect tab.texts(css(".question .one-line")) == ["10–12 lb", "10–13 lb"]
    tab.click("Yes, make it 10–13 lb")
    expect tab.is_visible("Thank you. Your order is for 10–13 lb.")
    expect tab.count(css(".question")) == 0 and tab.texts(css(".order dd"))[0] == "10–13 lb"

    other = bo.open_tab("/")
    expect other.has_text(css(".question"), "up to $63.75.")
    other.click("No, keep 12–14 lb")
    expect other.count(css(".question")) == 0 and order_of(bo).question?.ending == :no(:customer)

    set_shop(butcher, sample_shop())
    expect cy.open_tab("/").screen() == cy_before
  })
}

test "a question gives its order's price as it is today" with scenarios, test_tabs {
  play(() => {
    (butcher, gus) = promised_book()
    butcher.send(asking_for(butcher, heavier(4)))
    tab = gus.open_tab("/")
    expect tab.has_text(
      css(".question"),
      "57–60 lb? At your price today, that would cost up to $255.00.",
    )
    set_price(butcher, 4)
    tab.reload()
    expect tab.has_text(css(".question"), "up to $240.00.")
  })
}

test "a yes that arrives after its question has ended is refused, with the reason"
    with scenarios, test_tabs {
  play(() => {
    (butcher, _, bo, _) = asked_book()
    tab = bo.open_tab("/")
    tab.set_network(:late_request(5s))
    tab.click("Yes, make it 12–15 lb")
    butcher.send(confirming_all(butcher))
    wait(7s)
    expect tab.screen().contains("This question ended when a bird was confirmed for the order.")
    expect range_shown_to(bo) == "12–14 lb"
  })
}

// ## Through the butcher's page

test "a butcher tries some amounts, reads the list and sends it" with scenarios, test_tabs {
  play(() => {
    (butcher, ann, _, _) = usual_book()
    tab = butcher.open_tab("/matching")
    tab.click("Ask for more room")
    tab.type("By up to", "0.5 lb")
    expect tab.texts(css(".outlook > *"))
      == ["Asking for that would help nobody.", "Left over: 1 now, and 1 after every yes."]
    tab.type("By up to", "3 lb")
    expect tab.texts(css("dialog .customer")) == ["Ann"] and tab.is_visible("Send 1 question")

    tab.type("By up to", "1 lb")
    expect tab.texts(css(".outlook > *")) == ["Left over: 1 now, and 0 after every yes."]
    expect tab.texts(css("dialog .customer")) == ["Ann", "Bo"]
    expect tab.texts(css("dialog td:nth-child(2)")) == ["10–12 lb", "12–14 lb"]
    expect tab.texts(css("dialog td:nth-child(3)")) == ["10–13 lb", "12–15 lb"]
    expect tab.has_text(css(".telling"), "Each customer will be asked on their page and by mail.")
    expect order_of(ann).question is none
    tab.click("Send 2 questions")
    expect tab.is_visible("Sent 2 questions.") and tab.count(css("dialog")) == 0
    expect order_of(ann).question?.wider == between(10, 13)

    tab.click("Ask for more room")
    expect tab.texts(css(".outlook > *")) == [
      "Asking for that would help nobody.",
      "Left over: 1 now, and 0 after every yes.",
      "That counts a yes to 2 open questions.",
    ]
  })
}

// Returns the butcher. Di, Ed and Flo are each left over, and would each have a bird if they took
// 1 lb less. Ed's account is disabled, and Flo has none.
fn book_with_calls() -> TestClient {
  (butcher, _, (ed, ed_id)) = (open_shop(), customer("Di", 14, 16), invited("ed"))
  _ = ed.send(Server.orders.reserve(form_for("Ed", 14, 17)))
  butcher.send(Server.people.set_disabled(ed_id, true))
  _ = butcher.send(Server.orders.write_in(OrderForm {
    ..form_for("Flo", 14, 18),
    phone: "555-0142",
  }))

  deliver(butcher, "A 13 / B 13.2 / C 13.5")
  butcher
}

const phones_with_calls: List<Text> = [
  "555-0100",
  "555-0100 (phone only: account disabled)",
  "555-0142 (phone only)",
]

test "the list says who needs a call" with scenarios, test_tabs {
  play(() => {
    tab = book_with_calls().open_tab("/matching")
    tab.click("Ask for more room")
    tab.type("Ask them to go", "lighter")
    expect tab.texts(css("dialog tbody small")) == phones_with_calls
    expect tab.has_text(css(".telling"), "You'll have to call the 2 marked “phone only”.")
  })
}

test "if the list changes under the dialog, the butcher is stopped and shown the new one"
    with scenarios, test_tabs {
  play(() => {
    (butcher, ann, bo, _) = usual_book()
    tab = butcher.open_tab("/matching")
    tab.click("Ask for more room")
    change_order(bo, order_of(bo), it => { it.range = between(12, 15) })
    wait(2s)
    tab.click("Send 1 question")
    expect tab.screen().contains("changed") and order_of(ann).question is none
    wait(2s)
    tab.click("Send 1 question")
    expect room.is_open(order_of(ann).question) and order_of(bo).question is none
  })
}

test "Matching lists the open questions, and Orders shows who gave each answer"
    with scenarios, test_tabs {
  play(() => {
    butcher = book_with_calls()
    butcher.send(asking_for(butcher, lighter(1)))
    tab = butcher.open_tab("/matching")
    tab.click("Asked (3)")
    expect tab.texts(css("tbody small")) == phones_with_calls
    expect column(tab, 2) == ["14–16 lb", "14–17 lb", "14–18 lb"]
    expect column(tab, 3) == ["13–16 lb", "13–17 lb", "13–18 lb"]
    expect column(tab, 4) == ["$68.00", "$72.25", "$76.50"]

    give_answer(signed_in("Di"), is_yes: true)
    tab.click("Flo said yes")
    expect tab.is_visible("Flo said yes to 13–18 lb?")
    tab.click("Record it")
    wait(2s)
    tab.click("Ed said no")
    tab.click("Record it")
    expect tab.is_visible("Asked (0)") and tab.is_visible("No questions are open.")
    expect proposed(butcher) == ["Di A", "Flo B"]

    tab.visit("/orders")
    expect tab.texts(css(".asked"))[1] == "Asked to go from 14–17 lb to 13–17 lb"
    expect tab.texts(css(".answer"))
      == ["Yes, given by the customer", "No, given by the shop", "Yes, given by the shop"]
  })
}

test "the Asked tab has each order's own price, and Orders says what ended a question"
    with scenarios, test_tabs {
  play(() => {
    (butcher, al) = (open_shop(), customer("Al", 10, 14))
    deliver(butcher, "A 12")
    butcher.send(confirming_all(butcher))
    release_from(al, butcher, :unfit)
    set_price(butcher, 5)
    bo = customer("Bo", 20, 22)
    deliver(butcher, "B 14.5 / C 22.5")
    butcher.send(asking_for(butcher, heavier(1)))
    tab = butcher.open_tab("/matching")
    tab.click("Asked (2)")
    expect tab.texts(css(".customer")) == ["Al", "Bo"]
    expect column(tab, 3) == ["10–15 lb", "20–23 lb"] and column(tab, 4) == ["$63.75", "$115.00"]

    change_order(al, order_of(al), it => { it.range = between(9, 14) })
    bo.send(Server.orders.cancel(Seen.of(order_of(bo))))
    tab.visit("/orders")
    expect tab.texts(css(".customer")) == ["Al", "Bo"]
    expect tab.texts(css(".answer"))
      == ["Unanswered: the range was changed", "Unanswered: the order was canceled"]
  })
}

test "Confirm all counts just its own orders that have yet to answer" with scenarios, test_tabs {
  play(() => {
    (butcher, ann, _, _) = asked_book()
    tab = butcher.open_tab("/matching")
    tab.click("Confirm all")
    expect tab.has_text(css("dialog"), "1 of these orders has yet to answer")
    tab.click("Yes, confirm")
    tab.visit("/orders")
    expect tab.texts(css(".answer")) == ["No answer yet", "Unanswered: a bird was confirmed"]

    give_answer(ann, is_yes: false)
    deliver(butcher, "D 11")
    tab.visit("/matching")
    tab.click("Confirm all")
    expect not tab.has_text(css("dialog"), "yet to answer")
  })
}
