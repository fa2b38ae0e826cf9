import test_tabs { css }
import server/scenarios { wait }
import ./helpers/actions {
  change_order, collect_for, confirming_all, customer, deliver, open_shop, release_from,
}
import ./helpers/books { one_sale }
import ./helpers/readings { column, order_of, proposed }
import ./helpers/samples { between, march }
import ./main { play }
import ./orders
import ./sales

test "only a butcher marks a bird collected, and only once" with scenarios {
  play(() => {
    ((butcher, ann), bo) = (one_sale(), customer("Bo", 8, 9))
    expect collect_for(bo, butcher) fails e and e.message == "This order has no confirmed bird."

    collecting = Server.counter.collect(Seen.of(order_of(ann)))
    expect ann.send(collecting) fails e and e.kind is :forbidden
    butcher.send(collecting)
    expect butcher.send(collecting) fails e and e.message == "Bird A1 has already been collected."
    expect change_order(ann, order_of(ann), it => { it.name = "Amy" }) fails e
      and e.message == "This order has been collected."
  })
}

test "a late Undo doesn't undo a newer collection" with scenarios {
  play(() => {
    (butcher, ann) = one_sale()
    collect_for(ann, butcher)
    undoing = Server.counter.undo_collect(Seen.of(order_of(ann)))
    butcher.send(undoing)
    wait(1m)
    collect_for(ann, butcher)
    expect butcher.send(undoing) fails e and e.code == "changed_elsewhere"
  })
}

test "the reason for a release decides what becomes of the bird and the order" with scenarios {
  play(() => {
    ((butcher, ann), _) = (one_sale(), customer("Bo", 12, 13))
    deliver(butcher, "B1 19")
    (reason, wanted) = each(
      (Reason.mistake, "Bo A1, Ann B1"),
      (Reason.unfit, "Ann B1"),
      (Reason.not_wanted, "Bo A1"),
    )
    release_from(ann, butcher, reason)
    expect proposed(butcher).join(", ") == wanted
    expect order_of(ann).is_canceled_by_shop == (reason == :not_wanted)
  })
}

test "a bird can't be released by its customer, or once it's collected" with scenarios {
  play(() => {
    (butcher, ann) = one_sale()
    releasing = Server.counter.release(Seen.of(order_of(ann)), :not_wanted)
    expect ann.send(releasing) fails e and e.kind is :forbidden
    collect_for(ann, butcher)
    expect butcher.send(releasing) fails e and e.message == "Bird A1 has already been collected."
  })
}

test "a release undoes a stretched range, and its notice goes if the order is canceled"
    with scenarios {
  play(() => {
    (butcher, ann) = (open_shop(), customer("Ann", 10, 12))
    deliver(butcher, "A1 20")
    picks = butcher.send(Server.sales.picks(order_of(ann).id))
    butcher.send(Server.sales.confirm_spare(Seen.of(picks[0]), true))
    release_from(ann, butcher, :mistake)
    expect order_of(ann).details.range == between(10, 12) and proposed(butcher).is_empty()
    ann.send(Server.orders.cancel(Seen.of(order_of(ann))))
    expect order_of(ann).release_notice is none
  })
}

// ## Through the page

test "the counter lists confirmed birds by pickup day, and adds up the money"
    with scenarios, test_tabs {
  play(() => {
    (butcher, ann) = one_sale()
    (_, cy, _) = (customer("Bo", 8, 9), customer("Cy", 20, 22), customer("Di", 30, 31))
    change_order(cy, order_of(cy), it => { it.pickup_day = march(3) })
    deliver(butcher, "B1 8 / B2 20")
    butcher.send(confirming_all(butcher))

    tab = butcher.open_tab("/counter")
    expect tab.texts(css(".customer")) == ["Cy", "Ann", "Bo"]
      and column(tab, 2) == ["B2", "A1", "B1"]
    expect column(tab, 4) == ["20.00 lb", "12.34 lb", "8.00 lb"]
    expect column(tab, 5) == ["$85.00", "$52.45", "$34.00"]
    tab.type("Search", "a1")
    expect tab.texts(css(".customer")) == ["Ann"]
    tab.click("Mark collected: A1")
    expect tab.is_visible("Ann has collected A1.")
    expect tab.texts(css(".stats dd")) == ["2", "$119.00", "1", "$52.45"]
    expect ann.open_tab("/").is_visible("Collected. Happy holidays!")
    expect column(butcher.open_tab("/birds"), 3).count(it => it == "Collected") == 1

    wait(1m)
    tab.type("Search", "")
    tab.click("Mark collected: B1")
    tab.click("Collected")
    expect column(tab, 2) == ["B1", "A1"]
    tab.click("Undo B1")
    tab.click("Undo A1")
    expect tab.texts(css(".stats dd")) == ["3", "$171.45", "0", "$0.00"]
  })
}

test "a customer reads why their bird was released, until they have another"
    with scenarios, test_tabs {
  play(() => {
    (butcher, ann) = one_sale()
    office = butcher.open_tab("/orders")
    office.click("More for Ann")
    office.click("Release the bird")
    office.type("Reason", "unfit")
    office.click("Release")
    expect column(office, 2) == ["Waiting"]

    tab = ann.open_tab("/")
    expect tab.texts(css(".order .alert"))
      == ["We're sorry, but bird A1 wasn't fit to sell. You keep your place in the queue."]
    deliver(butcher, "B1 19")
    butcher.send(confirming_all(butcher))
    tab.reload()
    expect tab.texts(css(".ticket-tag")) == ["B1"] and tab.count(css(".order .alert")) == 0
  })
}

test "a release is stopped once if the order changes meanwhile, and for good if its bird does"
    with scenarios, test_tabs {
  is_bird_replaced = each(false, true)
  play(() => {
    (butcher, ann) = one_sale()
    office = butcher.open_tab("/orders")
    office.click("More for Ann")
    office.click("Release the bird")
    change_order(ann, order_of(ann), it => { it.name = "Amy" })
    if is_bird_replaced {
      release_from(ann, butcher, :unfit)
      deliver(butcher, "B1 19")
      butcher.send(confirming_all(butcher))
    }

    wait(2s)
    office.click("Release")
    expect order_of(ann).ticket is not none
    wait(2s)
    office.click("Release")
    expect (order_of(ann).ticket is not none) == is_bird_replaced
    expect office.count(css("dialog")) == if is_bird_replaced { 1 } else { 0 }
  })
}
