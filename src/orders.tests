import test_tabs { css }
import server/scenarios { anonymous, wait }
import ./helpers/accounts { joined }
import ./helpers/actions { change_order, customer, open_shop, set_shop }
import ./helpers/books { one_sale }
import ./helpers/readings { column, order_of }
import ./helpers/samples { between, form_for, march, sample_shop }
import ./main { play }

test "only its customer or a butcher can touch an order" with scenarios {
  play(() => {
    (butcher, ann, bo) = (open_shop(), customer("Ann", 12, 15), joined("Bo"))
    seen = order_of(ann)
    expect bo.send(Server.orders.mine()).is_empty()
    expect anonymous().send(Server.orders.mine()) fails e and e.kind is :signed_out
    expect change_order(bo, seen, it => { it.name = "Bo" }) fails e and e.kind is :not_found
    expect bo.send(Server.orders.cancel(Seen.of(seen))) fails e and e.kind is :not_found

    change_order(butcher, seen, it => { it.range = between(10, 11) })
    expect order_of(ann).details == form_for("Ann", 10, 11)
    butcher.send(Server.orders.cancel(Seen.of(order_of(ann))))
    expect order_of(ann).stage == :canceled and order_of(ann).is_canceled_by_shop
  })
}

test "a screen that's out of date can't change or cancel an order" with scenarios {
  play(() => {
    (butcher, ann) = (open_shop(), customer("Ann", 12, 15))
    seen = order_of(ann)
    change_order(butcher, seen, it => { it.note = "Boned" })
    expect change_order(ann, seen, it => { it.note = "Whole" }) fails e
      and e.code == "changed_elsewhere"
    expect ann.send(Server.orders.cancel(Seen.of(seen))) fails e and e.code == "changed_elsewhere"

    ann.send(Server.orders.cancel(Seen.of(order_of(ann))))
    expect not order_of(ann).is_canceled_by_shop
    expect change_order(ann, order_of(ann), it => { it.note = "Whole" }) fails e
      and e.message == "This order has been canceled."
  })
}

test "new orders need a shop that's taking them, but old ones can still change" with scenarios {
  play(() => {
    (ann, reserving) = (joined("Ann"), Server.orders.reserve(form_for("Ann", 12, 15)))
    expect ann.send(reserving) fails e and e.message.contains("haven't been set yet")
    butcher = open_shop()
    _ = ann.send(reserving)
    set_shop(butcher, Shop { ..sample_shop(), is_taking_orders: false })
    expect ann.send(reserving) fails e and e.message.contains("stopped taking orders")
    change_order(ann, order_of(ann), it => { it.range = between(12, 16) })
  })
}

test "a customer can have five orders waiting, and a canceled one doesn't count" with scenarios {
  play(() => {
    (_, ann, reserving) =
      (open_shop(), joined("Ann"), Server.orders.reserve(form_for("Ann", 12, 15)))
    for _ in 0..5 { _ = ann.send(reserving) }
    expect ann.send(reserving) fails e and e.message.contains("You have 5 orders waiting.")
    ann.send(Server.orders.cancel(Seen.of(order_of(ann))))
    _ = ann.send(reserving)
  })
}

test "a customer can't fill the book with canceled orders" with scenarios {
  play(() => {
    (_, ann) = (open_shop(), joined("Ann"))
    reserving = Server.orders.reserve(form_for("Ann", 12, 15))
    for i in 0..20 {
      _ = ann.send(reserving)
      ann.send(Server.orders.cancel(Seen.of(ann.send(Server.orders.mine())[i])))
    }

    expect ann.send(reserving) fails e and e.message.contains("too many orders for one day")
    wait(24h)
    _ = ann.send(reserving)
  })
}

test "a pickup day has to be one of the shop's, and not have passed" with scenarios {
  play(() => {
    (_, ann) = (open_shop(), customer("Ann", 12, 15))
    for day in [2, 6] {
      expect change_order(ann, order_of(ann), it => { it.pickup_day = march(day) }) fails e
        and e.message.contains("isn't one of the pickup days")
    }

    // It's now 02:00 UTC on March 6, which is still the evening of March 5 in America.
    wait(113h)
    expect ann.send(Server.orders.reserve(form_for("Ann", 12, 15))) fails e
      and e.message.contains("isn't one of the pickup days")
    change_order(ann, order_of(ann), it => { it.note = "Sorry, I'm late" })
    change_order(ann, order_of(ann), it => { it.pickup_day = march(5) })
  })
}

// ## Through the page

test "a customer reserves a turkey, changes the range, and cancels" with scenarios, test_tabs {
  play(() => {
    (_, tab) = (open_shop(), joined("Ann").open_tab("/"))
    tab.type("Lightest (lb)", "12.5")
    tab.type("Maximum", "20")
    expect tab.value("Lightest (lb)") == "12.5"
    expect tab.is_visible("Feeds about 10 to 16, for $53.13 to $85.00.")
    tab.type("Pickup day", "2027-03-04")
    tab.type("Phone", "555-0100")
    tab.click("Reserve")
    expect tab.texts(css(".order dd")) == ["12.5–20 lb", "Thu, Mar 4", "Ann"]

    tab.click("Change")
    tab.type("Heaviest (lb)", "14")
    expect tab.value("Maximum") == "14"
    expect tab.has_text(css(".estimate"), "That's a narrow range")
    tab.click("Save")
    expect tab.has_text(css(".order"), "expect $53.13 to $59.50.")

    tab.click("Cancel order")
    tab.click("Yes, cancel it")
    expect tab.is_visible("You canceled this order") and not tab.is_visible("Change")
  })
}

test "each mistake in the form is explained" with scenarios, test_tabs {
  play(() => {
    (_, tab) = (open_shop(), joined("Ann").open_tab("/"))
    tab.type("Pickup day", "2027-03-04")
    tab.type("Phone", "ask Bo")
    tab.type("Heaviest (lb)", "160")
    tab.click("Reserve")
    expect tab.is_visible("Enter a phone number that we can call.")
    expect tab.is_visible("Enter a weight from 2 to 60 lb.")
    tab.type("Heaviest (lb)", "11")
    tab.click("Reserve")
    expect tab.is_visible("The lightest can't be more than the heaviest.")
  })
}

test "the form offers only the days that are left, and goes after the last"
    with scenarios, test_tabs {
  play(() => {
    (_, ann) = (open_shop(), joined("Ann"))
    wait(72h)
    tab = ann.open_tab("/")
    expect tab.texts(css("option")) == ["Choose a day", "Thu, Mar 4", "Fri, Mar 5"]
    tab.close()
    wait(48h)
    expect ann.open_tab("/").has_text(css("main"), "The order book has closed.")
  })
}

test "a day that ends while the form is open has to be chosen again, and the rest is kept"
    with scenarios, test_tabs {
  play(() => {
    (_, ann) = (open_shop(), joined("Ann"))
    wait(62h + 59m)  // to 23:59 on March 3
    tab = ann.open_tab("/")
    tab.type("Lightest (lb)", "12.5")
    tab.type("Pickup day", "2027-03-03")
    tab.type("Phone", "555-0100")
    wait(2m)
    tab.click("Reserve")
    expect tab.is_visible("Choose one of the options.")
    tab.type("Pickup day", "2027-03-04")
    tab.click("Reserve")
    expect order_of(ann).details == form_for("Ann", 12.5, 16)
  })
}

test "a butcher takes an order by phone, changes it and cancels it" with scenarios, test_tabs {
  play(() => {
    (butcher, _) = one_sale()
    set_shop(butcher, Shop { ..sample_shop(), is_taking_orders: false })
    tab = butcher.open_tab("/orders")
    tab.click("Take an order")
    tab.type("Pickup day", "2027-03-05")
    tab.type("Name for pickup", "Bo")
    tab.type("Phone", "555-0142")
    tab.click("Reserve")
    expect tab.texts(css("tbody small")) == ["555-0100", "555-0142 (phone only)"]
    expect column(tab, 2) == ["Confirmed", "Waiting"]
    expect column(tab, 3) == ["10–20 lb", "12–16 lb"]
    expect column(tab, 4) == ["Thu, Mar 4", "Fri, Mar 5"]
    expect column(tab, 5) == ["A1", ""] and column(tab, 6) == ["12.34 lb", ""]
    expect column(tab, 7) == ["$52.45", ""]

    // The next caller's form starts empty.
    tab.click("Take an order")
    expect tab.value("Name for pickup") == ""
    tab.click("Close")

    tab.type("Search", "0142")
    tab.click("More for Bo")
    tab.click("Change")
    tab.type("Heaviest (lb)", "18")
    tab.click("Save")
    tab.click("More for Bo")
    tab.click("Cancel order")
    tab.click("Yes, cancel it")
    expect column(tab, 2) == ["Canceled"] and column(tab, 3) == ["12–18 lb"]
  })
}

test "a customer orders again, and can still edit after the shop's settings change"
    with scenarios, test_tabs {
  play(() => {
    (butcher, ann) = (open_shop(), customer("Ann", 8, 9))
    ann.send(Server.orders.cancel(Seen.of(order_of(ann))))
    tab = ann.open_tab("/")
    tab.click("Reserve another turkey")
    tab.type("Pickup day", "2027-03-03")
    tab.type("Phone", "555-0100")
    tab.click("Reserve")
    expect tab.texts(css("h2")) == ["You're in the book", "You canceled this order"]

    var closed = Shop { ..sample_shop(), is_taking_orders: false }
    closed.pickup.first = march(4)
    set_shop(butcher, closed)
    tab.reload()
    expect not tab.is_visible("Reserve another turkey")
    tab.click("Change")
    tab.type("Note for the butcher (optional)", "Boned")
    tab.click("Save")
    expect tab.is_visible("Your note: Boned") and tab.is_visible("Wed, Mar 3")
  })
}
