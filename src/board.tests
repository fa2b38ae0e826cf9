import calls { Seen }
import test_tabs { BrowserTab, css }
import server/scenarios { TestClient, checkpoint, wait }
import ../share/shop_details { PickupDays }
import ./helpers/accounts { invited, joined, signed_in }
import ./helpers/actions {
  asking_for, change_order, confirming_all, customer, deliver, open_shop, set_shop,
}
import ./helpers/readings { column, left_over, order_of, proposed }
import ./helpers/samples { between, form_for, heavier, march, sample_shop }
import ./main { play }
import ./orders
import ./people
import ./shown_orders { OrderForm }

test "the nearest weights leave out the birds that are proposed to others" with scenarios {
  play(() => {
    butcher = open_shop()
    _ = (customer("Ann", 10, 12), customer("Bo", 13, 15), customer("Cy", 22, 24))
    expect left_over(butcher) == ["- Ann -", "- Bo -", "- Cy -"]
    deliver(butcher, "A1 20 / A2 11.9 / A3 8 / A4 9.5 / A5 15.01")
    expect proposed(butcher) == ["Ann A2"]
    expect left_over(butcher) == ["A4 Bo A5", "A1 Cy -"]
  })
}

test "an order keeps its place when it's changed, and gives it up when it's canceled"
    with scenarios {
  play(() => {
    (butcher, ann, _) = (open_shop(), customer("Ann", 10, 12), customer("Bo", 13, 15))
    deliver(butcher, "A1 14")
    expect proposed(butcher) == ["Bo A1"]
    change_order(ann, order_of(ann), it => { it.range = between(10, 20) })
    expect proposed(butcher) == ["Ann A1"]
    ann.send(Server.orders.cancel(Seen.of(order_of(ann))))
    expect proposed(butcher) == ["Bo A1"] and left_over(butcher).is_empty()
  })
}

// ## Through the page

test "a butcher starts at the proposal, which a customer can't open" with scenarios, test_tabs {
  play(() => {
    expect signed_in("owner").open_tab("/").address() == "/shop"
    tab = open_shop().open_tab("/")
    expect tab.address() == "/matching" and tab.texts(css(".stats dd")) == ["0", "0", "0", "0"]
    expect not tab.is_visible("Confirm all")
    expect joined("Ann").open_tab("/matching").is_visible("You don't have permission to do that.")
  })
}

test "a butcher reads the proposal, and confirms one bird and then the rest"
    with scenarios, test_tabs {
  play(() => {
    (butcher, ann) = (open_shop(), customer("Ann", 10, 20))
    _ = (customer("Bo", 10, 12), customer("Cy", 22, 24), customer("Di", 7, 9))
    deliver(butcher, "A1 11 / A2 16 / A3 8 / A4 21.5 / A5 25")
    tab = butcher.open_tab("/matching")
    expect tab.texts(css(".stats dd")) == ["4", "3", "1", "2"]
    expect tab.texts(css("[role=tab]")) == ["Proposed (3)", "Left over (1)", "Asked (0)"]
    expect tab.texts(css(".customer")) == ["Di", "Bo", "Ann"]
    expect column(tab, 2) == ["7–9 lb", "10–12 lb", "10–20 lb"]
    expect column(tab, 3) == ["A3", "A1", "A2"]
    expect column(tab, 4) == ["8.00 lb", "11.00 lb", "16.00 lb"]
    expect column(tab, 5) == ["$34.00", "$46.75", "$68.00"]

    tab.click("Confirm A2 for Ann")
    expect order_of(ann).ticket?.tag == "A2" and column(tab, 3) == ["A3", "A1"]
    tab.click("Confirm all")
    expect tab.is_visible("Confirm 2 birds?") and tab.has_text(css("dialog"), "$80.75 in all")
    tab.click("Yes, confirm")

    expect tab.texts(css(".stats dd")) == ["1", "0", "1", "2"]
    expect tab.texts(css(".customer")) == ["Cy"]
    expect column(tab, 3) == ["21.50 lb A4 0.5 lb under"]
    expect column(tab, 4) == ["25.00 lb A5 1 lb over"]
  })
}

test "a range and its bird are drawn to scale" with scenarios, test_tabs {
  play(() => {
    (butcher, _, _) = (open_shop(), customer("Ann", 11, 15), customer("Bo", 16, 17))
    deliver(butcher, "A1 12.5 / A2 19")

    // The scale runs from 10 to 20 lb.
    tab = butcher.open_tab("/matching")
    expect tab.attribute(css(".band"), "style") == "left: 10%; width: 40%;"
    expect tab.attribute(css(".dot"), "style") == "left: 25%;"
    tab.click("Left over (1)")
    expect tab.attribute(css(".dot.outside"), "style") == "left: 90%;"
  })
}

test "Confirm all doesn't confirm a bird that arrived while it was asking"
    with scenarios, test_tabs {
  play(() => {
    (butcher, _, _) = (open_shop(), customer("Ann", 11, 15), customer("Bo", 16, 17))
    deliver(butcher, "A1 12")
    tab = butcher.open_tab("/matching")
    tab.click("Confirm all")
    deliver(butcher, "A2 16")
    wait(15s)
    tab.click("Yes, confirm")
    expect tab.is_visible("Confirmed 1 bird.") and proposed(butcher) == ["Bo A2"]
  })
}

// ## Who has to be called

test "Confirm all doesn't promise to tell someone who can't be mailed" with scenarios, test_tabs {
  play(() => {
    (butcher, (ann, ann_id)) = (open_shop(), invited("ann"))
    _ = ann.send(Server.orders.reserve(form_for("Ann", 10, 20)))
    butcher.send(Server.people.set_disabled(ann_id, true))
    deliver(butcher, "A1 12")
    tab = butcher.open_tab("/matching")
    tab.click("Confirm all")
    expect not tab.has_text(css("dialog"), "Each customer will be told")
    expect tab.texts(css("tbody small")) == ["555-0100 (phone only: account disabled)"]
  })
}

type Account = active | disabled | enabled_again | absent
type Accounts = List<Account> where 1 <= it.size <= 3

test "a butcher is asked to call exactly those who then get no mail" (accounts: Accounts)
    with scenarios, test_tabs {
  set_time_limit(2m)
  play(() => {
    butcher = open_shop()
    tab = butcher.open_tab("/matching")
    for i, kind in accounts {
      deliver(butcher, "A{i} 12")
      details = form_for("c{i}", 10, 20)
      if kind == :absent {
        _ = butcher.send(Server.orders.write_in(details))
        continue
      }

      (client, id) = invited(details.name)
      _ = client.send(Server.orders.reserve(details))
      if kind != :active { butcher.send(Server.people.set_disabled(id, true)) }
      if kind == :enabled_again { butcher.send(Server.people.set_disabled(id, false)) }
    }

    wait(5s)
    (marked, since) = (marked_phone_only(tab), checkpoint())
    tab.click("Confirm all")
    question = tab.texts(css("dialog")).join("")
    tab.click("Yes, confirm")
    wait(10s)

    unmailed = List.filled_by(accounts.size, i => since.outgoing_calls("MAIL c{i}").is_empty())
    count = unmailed.count(it => it)
    expect marked == unmailed
    expect question.contains("Each customer will be told") == (count == 0)
    expect question.contains("call the {count} marked") == (count > 0)

    // They can still be found once they've left the proposal.
    for screen in ["Orders", "Counter"] {
      tab.click(screen)
      expect marked_phone_only(tab) == unmailed
    }
  })
}

fn marked_phone_only(tab: BrowserTab) -> List<Bool> {
  column(tab, 1).map(cell => cell.contains("phone only"))
}

// ## Orders that are past their day

test "an order from the last holiday isn't passed off as a current one" with scenarios, test_tabs {
  play(() => {
    (butcher, _) = (open_shop(), customer("Ann", 10, 20))
    wait(240h)
    var next_holiday = sample_shop()
    next_holiday.pickup = PickupDays { first: march(25), last: march(27) }
    set_shop(butcher, next_holiday)
    deliver(butcher, "A1 12")
    (screen, since) = (butcher.open_tab("/matching").screen(), checkpoint())
    butcher.send(confirming_all(butcher))
    wait(10s)
    expect not since.outgoing_calls("MAIL Ann")[0].contains("collect it, on")
    expect screen.contains("Was due Thu, Mar 4")
  })
}

type Hours = Int where 0 <= it <= 168

test "at any hour, just the orders whose day has passed are flagged, and not sent that day" (
  hours: Hours,
) with scenarios, test_tabs {
  set_time_limit(2m)
  play(() => {
    (butcher, ann, days) = (open_shop(), joined("Ann"), [3, 4, 5])

    // For each day, one order will be filled and one left over.
    for day in days {
      deliver(butcher, "A{day} 12")
      for details in [form_for("Ann", 10, 20), form_for("Bo", 30, 31)] {
        dated = OrderForm { ..details, pickup_day: march(day) }
        _ = (if details.name == "Ann" { ann } else { butcher }).send(Server.orders.reserve(dated))
      }
    }

    // The scene began at 09:00 on March 1. A day ends everywhere 12 hours after it does here.
    wait(1h * hours)
    (today, earliest_today) = (1 + (9 + hours) / 24, 1 + (9 + hours - 12).floor_div(24))
    is_late = days.map(day => day < today)

    (tab, since) = (butcher.open_tab("/matching"), checkpoint())
    for part in ["Proposed (3)", "Left over (3)"] {
      tab.click(part)
      expect column(tab, 1).map(cell => cell.contains("Was due")) == is_late
    }

    tab.click("Confirm all")
    expect tab.has_text(css("dialog"), "has passed for {is_late.count(it => it)} of them")
      == is_late.has(true)
    tab.click("Yes, confirm")
    wait(10s)
    for day in days {
      sent = since.outgoing_calls("MAIL Ann").filter(it => it.contains("tagged A{day}"))
      written = ["Wed, Mar 3", "Thu, Mar 4", "Fri, Mar 5"][day - 3]
      expect sent[0].contains("collect it, on {written}.") == (day >= earliest_today)
      expect sent[0].contains("pickup day has passed") == (day < earliest_today)
    }
  })
}

test "tables that are left open overnight mark an order within a minute of midnight"
    with scenarios, test_tabs {
  play(() => {
    (butcher, _) = (open_shop(), customer("Ann", 10, 20))
    for_friday = OrderForm { ..form_for("Cy", 10, 20), pickup_day: march(5) }
    _ = butcher.send(Server.orders.write_in(for_friday))
    wait(80h)  // to 17:00 on March 4
    tabs = ["/matching", "/orders"].map(address => butcher.open_tab(address))
    wait(6h + 59m, jumps: 10)
    for tab in tabs { expect not tab.screen().contains("Was due") }
    wait(110s)
    for tab in tabs {
      [ann, cy] = column(tab, 1) else panic("there are two orders")
      expect ann.contains("Was due Thu, Mar 4") and not cy.contains("Was due")
    }
  })
}

type Screen = proposed | left_over | asked | list_to_ask | orders | phone_order | own_order

fn open_screen(client: TestClient, screen: Screen, device: Str) -> BrowserTab {
  address = match screen {
    :orders | :phone_order => "/orders"
    :own_order => "/"
    else => "/matching"
  }

  tab = client.open_tab(address, browser: device)
  match screen {
    :left_over => tab.click("Left over (3)")
    :asked => tab.click("Asked (1)")
    :list_to_ask => tab.click("Ask for more room")
    :phone_order => tab.click("Take an order")
    else => {}
  }

  tab
}

test "a minute after any midnight, any open screen shows what a new one does"
    with scenarios, test_tabs {
  set_time_limit(2m)

  // The shop's days are March 3 to 5, and these orders are for March 4.
  (screen, day) = (each(Screen.all), each(3..=5))
  play(() => {
    (butcher, _, _) = (open_shop(), customer("Ann", 10, 12), customer("Bo", 20, 22))
    deliver(butcher, "A 11 / B 22.5")
    butcher.send(asking_for(butcher, heavier(1)))
    _ = (customer("Cy", 30, 32), customer("Di", 40, 42))
    deliver(butcher, "C 32.5")
    client = if screen == :own_order { joined("Ed") } else { copy butcher }

    wait(24h * day - 9h - 1m, jumps: 5)  // to 23:59 on that day
    left_open = open_screen(client, screen, "counter")
    wait(110s)
    expect left_open.screen() == open_screen(client, screen, "phone").screen()
    if screen != :own_order { expect left_open.screen().contains("Was due") == (day >= 4) }
  })
}
