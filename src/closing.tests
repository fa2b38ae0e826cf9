import test_tabs { BrowserTab, css }
import time
import server/scenarios { TestClient, anonymous, checkpoint, kill, move_clock, start, wait }
import ../share/measures { Weight }
import ../share/shop_details { PickupDays, Shop }
import ./birds { ListedBird }
import ./board
import ./counter
import ./helpers/accounts { invited, joined, signed_in }
import ./helpers/actions {
  change_order, closing_now, collect_for, confirming_all, customer, deliver, open_shop, set_shop,
}
import ./helpers/books { one_sale }
import ./helpers/readings { bird_of, column, left_over, order_of, proposed, stock }
import ./helpers/samples { between, form_for, sample_shop }
import ./main { play }
import ./orders
import ./sales
import ./shop
import ./shown_orders { OrderForm, ShownOrder }

fn november(day: Int) -> time.Date { time.Date.of(2027, 11, day) else panic("no such day") }
fn december(day: Int) -> time.Date { time.Date.of(2027, 12, day) else panic("no such day") }

fn set_pickup(owner: TestClient, first: time.Date, last: time.Date) {
  set_shop(owner, Shop { ..sample_shop(), pickup: PickupDays { first, last } })
}

fn customer_for(
  pickup_day: time.Date,
  name: Str,
  lightest: Weight,
  heaviest: Weight,
) -> TestClient {
  client = joined(name)
  details = OrderForm { ..form_for(name, lightest, heaviest), pickup_day }
  _ = client.send(Server.orders.reserve(details))
  client
}

// Returns the shop's owner, on November 20.
fn open_in_november() -> TestClient {
  move_clock(24h * 264)
  owner = signed_in("owner")
  set_pickup(owner, november(22), november(24))
  owner
}

// Goes on to December 1, and returns Ann, Bo and Cy. Ann has collected bird 1, bird 2 is spare, Bo
// went without, and Cy has ordered for the next holiday.
fn run_first_holiday(owner: TestClient) -> (TestClient, TestClient, TestClient) {
  (ann, bo) = (customer_for(november(24), "Ann", 10, 12), customer_for(november(24), "Bo", 20, 22))
  deliver(owner, "1 11 / 2 15")
  owner.send(confirming_all(owner))
  collect_for(ann, owner)
  move_clock(24h * 11)
  set_pickup(owner, december(22), december(24))
  (ann, bo, customer_for(december(23), "Cy", 20, 22))
}

fn whole_book(butcher: TestClient) -> (List<ShownOrder>, List<ListedBird>) {
  (butcher.send(Server.orders.book()), butcher.send(Server.birds.list()))
}

test "the last holiday doesn't spoil the next" with scenarios {
  play(() => {
    owner = open_in_november()
    (ann, bo, _) = run_first_holiday(owner)
    expect owner.send(Server.closing.figures()) == Figures {
      sale_count: 1,
      sales_total: 46.75,
      overdue_count: 1,
      unconfirmed_count: 1,
      uncollected_count: 0,
    }

    (since, settings) = (checkpoint(), owner.send(Server.shop.settings()))
    owner.send(closing_now(owner))
    wait(1m)
    expect order_of(bo).is_canceled_by_shop and since.outgoing_calls("MAIL").is_empty()
    expect stock(owner).is_empty() and owner.send(Server.shop.settings()) == settings

    deliver(owner, "1 21 / 2 13")
    expect proposed(owner) == ["Cy 1"] and bird_of(ann) == "1 11.00 lb $46.75"
    expect owner.send(Server.board.current()).proposed[0].offer.price == 89.25
  })
}

test "unconfirmed birds stay unless the owner asks, and their tags stay taken" with scenarios {
  play(() => {
    owner = open_in_november()
    _ = run_first_holiday(owner)
    owner.send(closing_now(owner, removes_unconfirmed: false))
    expect deliver(owner, "1 21 / 2 13") fails e and e.message.starts_with("Tag 2 is already")
    expect stock(owner) == ["2 15.00"]
    deliver(owner, "1 21")
  })
}

// Returns Di, who has bird 3 confirmed for November 24.
fn slow_customer(owner: TestClient) -> TestClient {
  di = customer_for(november(24), "Di", 13, 14)
  deliver(owner, "3 14")
  owner.send(confirming_all(owner))
  di
}

test "a bird that's still to be collected stays its customer's" with scenarios, test_tabs {
  play(() => {
    owner = open_in_november()
    (di, _) = (slow_customer(owner), run_first_holiday(owner))
    owner.send(closing_now(owner))
    expect order_of(di).stage == :confirmed and bird_of(di) == "3 14.00 lb $59.50"
    expect deliver(owner, "3 20") fails e and e.message.starts_with("Tag 3 is already")
    collect_for(di, owner)
    expect owner.open_tab("/counter").texts(css(".stats dd")) == ["0", "$0.00", "1", "$59.50"]
  })
}

test "past sales with one tag outlast old screens, another closing and a restart" with scenarios {
  play(() => {
    owner = open_in_november()
    (ann, _, cy) = run_first_holiday(owner)
    before_closing = order_of(ann)
    owner.send(closing_now(owner))
    deliver(owner, "1 21 / 2 13")
    owner.send(confirming_all(owner))
    collect_for(cy, owner)

    (book, shown) = (whole_book(owner), each(before_closing, order_of(ann)))
    (seen, closed) =
      (Seen.of(shown), "This sale's holiday has been closed, so it can't be changed.")
    spare = Seen.of(owner.send(Server.sales.picks(shown.id))[0])
    expect owner.send(Server.counter.undo_collect(seen)) fails e and e.message == closed
    expect ann.send(Server.orders.cancel(seen)) fails e and e.message == closed
    expect change_order(owner, shown, it => { it.name = "Amy" }) fails e and e.message == closed
    expect owner.send(Server.sales.confirm_spare(spare, true)) fails e and e.message == closed
    for call in [Server.counter.collect(seen), Server.counter.release(seen, :unfit)] {
      expect owner.send(call) fails e and e.message == "Bird 1 has already been collected."
    }

    expect whole_book(owner) == book

    owner.send(closing_now(owner))
    kill()
    start([])
    deliver(owner, "1 30")
    expect bird_of(ann) == "1 11.00 lb $46.75" and bird_of(cy) == "1 21.00 lb $89.25"
  })
}

test "only an owner closes a holiday, and only with figures that are up to date" with scenarios {
  play(() => {
    owner = open_in_november()
    (di, _) = (slow_customer(owner), run_first_holiday(owner))
    (closing, book) = (closing_now(owner), whole_book(owner))
    for (other, status) in [(invited("ed", :butcher).0, 403), (di, 403), (anonymous(), 401)] {
      expect other.post_call(closing).status() == status
      expect other.post_call(Server.closing.figures()).status() == status
    }

    expect whole_book(owner) == book

    collect_for(di, owner)
    later_book = whole_book(owner)
    expect owner.send(closing) fails e and e.message.starts_with("The figures have changed")
    expect whole_book(owner) == later_book
  })
}

test "an order is canceled only once its day has ended everywhere, and the rest keep their places"
    with scenarios {
  play(() => {
    owner = open_in_november()
    for (name, day) in [("Ann", 24), ("Bo", 22), ("Cy", 23)] {
      _ = customer_for(november(day), name, 10, 12)
    }

    move_clock(74h + 59m)  // to 11:59 UTC on November 23
    owner.send(closing_now(owner))
    expect left_over(owner) == ["- Ann -", "- Bo -", "- Cy -"]

    closing = closing_now(owner)
    move_clock(1m)
    expect owner.send(closing) fails e and e.message.starts_with("The figures have changed")
    owner.send(closing_now(owner))
    expect left_over(owner) == ["- Ann -", "- Cy -"]
  })
}

// ## Through the page

fn figures_in(tab: BrowserTab) -> Text { tab.texts(css("dialog strong")).join(" / ") }

test "an owner closes a holiday, and its sale stays only under Orders and on its customer's page"
    with scenarios, test_tabs {
  play(() => {
    owner = open_in_november()
    (ann, bo, _) = run_first_holiday(owner)
    expect not invited("ed", :butcher).0.open_tab("/shop").is_visible("Close this holiday")

    tab = owner.open_tab("/shop")
    for answer in ["Not now", "Yes, close it"] {
      tab.click("Close this holiday")
      expect figures_in(tab)
        == "1 sale to close, for $46.75 / 1 order to cancel / 0 birds still to be collected / 1 unconfirmed bird"
      expect not tab.is_checked("Remove all unconfirmed birds")
      tab.click("Remove all unconfirmed birds")
      tab.click(answer)
    }

    expect tab.is_visible("The holiday is closed.") and tab.count(css("dialog")) == 0
    tab.visit("/birds")
    expect tab.is_visible("No birds have arrived yet.")
    tab.visit("/counter")
    tab.click("Collected")
    expect tab.texts(css(".stats dd")) == ["0", "$0.00", "0", "$0.00"]
    expect tab.is_visible("Nothing has been collected yet.")
    tab.visit("/orders")
    expect column(tab, 2) == ["Waiting", "Past sale", "Canceled"]
    expect column(tab, 4) == ["Thu, Dec 23", "Wed, Nov 24, 2027", "Wed, Nov 24"]
    tab.type("Search", "Ann")
    expect column(tab, 5) + column(tab, 6) + column(tab, 7) == ["1", "11.00 lb", "$46.75"]
    expect not tab.is_visible("More for Ann")

    expect bo.open_tab("/").is_visible("The shop canceled this order")
    _ = ann.send(Server.orders.reserve(OrderForm {
      ..form_for("Ann", 8, 9),
      pickup_day: december(23),
    }))

    home = ann.open_tab("/")
    expect home.texts(css(".order h2")) == ["You're in the book", "Collected for a past holiday"]
    expect home.texts(css(".order dd"))
      == ["8–9 lb", "Thu, Dec 23", "Ann", "10–12 lb", "Wed, Nov 24, 2027", "Ann"]
    expect home.texts(css(".ticket > *"))
      == ["Your tag", "1", "11.00 lb at $4.25 a pound", "$46.75"]
    expect home.count(css("button", text: "Change")) == 1
  })
}

// An open page hears of a collection, but only the server notices that a day has passed.
test "if the figures change under the dialog, the owner is stopped and shown the new ones"
    with scenarios, test_tabs {
  (has_day_passed, new_figure) = each((false, "1 sale to close"), (true, "1 order to cancel"))
  play(() => {
    ((owner, ann), _) = (one_sale(), customer("Bo", 8, 9))
    deliver(owner, "A2 30 / A3 31")
    tab = owner.open_tab("/shop")
    tab.click("Close this holiday")
    expect figures_in(tab)
      == "0 sales to close, for $0.00 / 0 orders to cancel / 1 bird still to be collected / 2 unconfirmed birds"
    if has_day_passed { move_clock(120h) } else { collect_for(ann, owner) }
    wait(2s)
    book = whole_book(owner)
    tab.click("Yes, close it")
    expect whole_book(owner) == book
    expect tab.has_text(css("dialog"), "changed") and figures_in(tab).contains(new_figure)

    wait(2s)
    tab.click("Yes, close it")
    expect tab.is_visible("The holiday is closed.")
    expect stock(owner).filter(it => it != "A1 12.34") == ["A2 30.00", "A3 31.00"]
  })
}

// ## Screens that still show a past sale's bird as unconfirmed

// Ann collects bird 1, the holiday is closed, and a bird with the same tag and weight arrives.
fn replace_bird_1(owner: TestClient, ann: TestClient) {
  change_order(ann, order_of(ann), it => { it.range = between(10, 12) })
  owner.send(confirming_all(owner))
  collect_for(ann, owner)
  owner.send(closing_now(owner))
  deliver(owner, "1 11")
}

type Use = reweigh | remove | confirm | pick

test "what's meant for a past sale's bird isn't done to a new one that looks the same"
    with scenarios, test_tabs {
  meant = Use.all[each(0..Use.all.size)]
  play(() => {
    (owner, ann) = (open_shop(), customer("Ann", 8, 9))
    _ = customer("Bo", if meant == :confirm { 10 } else { 12 }, 14)
    deliver(owner, "1 11")
    tab = owner.open_tab(if meant is :reweigh | :remove { "/birds" } else { "/matching" })
    if meant is :reweigh | :remove { tab.click("Correct 1") }
    if meant == :reweigh { tab.type("Right weight (lb)", "15") }
    if meant == :pick {
      tab.click("11.00 lb 1 1 lb under")
      tab.click("Bo has agreed to 11.00 lb")
    }

    tab.set_network(:late_request(5s))
    tab.click(match meant {
      :reweigh => "Save"
      :remove => "Remove this bird"
      :confirm => "Confirm 1 for Bo"
      :pick => "Confirm this bird"
    })

    replace_bird_1(owner, ann)
    book = whole_book(owner)
    wait(1m)
    expect bird_of(ann) == "1 11.00 lb $46.75" and whole_book(owner) == book
  })
}

test "a dialog that was open for a past sale's bird doesn't carry over to the new one"
    with scenarios, test_tabs {
  play(() => {
    (owner, ann, _) = (open_shop(), customer("Ann", 8, 9), customer("Bo", 12, 14))
    deliver(owner, "1 11")
    (scale, office) = (owner.open_tab("/birds"), owner.open_tab("/matching"))
    scale.click("Correct 1")
    scale.type("Right weight (lb)", "15")
    office.click("11.00 lb 1 1 lb under")
    office.click("Bo has agreed to 11.00 lb")
    replace_bird_1(owner, ann)
    wait(15s)
    expect not office.is_checked("Bo has agreed to 11.00 lb")
    expect scale.count(css("dialog")) == 0
    scale.click("Correct 1")
    expect scale.value("Right weight (lb)") == "11.00"
  })
}
