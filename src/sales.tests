import calls { Edit, ExportCall }
import test_tabs { css }
import server/scenarios { TestClient, becomes_true }
import ../share/measures { Weight }
import ../share/shop_details { Shop }
import ./birds { deliver }
import ./board { left_over, proposed }
import ./main { play }
import ./orders { between, change_order, customer, order_of, Ticket }
import ./shop { march, open_shop, sample_shop, set_shop }

// The call that confirms the whole proposal, as it stands now.
pub fn confirming_all(butcher: TestClient) -> ExportCall<()> {
  pairs = butcher.send(Server.board.current()).proposed
  Server.sales.confirm(Seen.of(pairs.map(it => Pairing { order_id: it.order.id, offer: it.offer })))
}

// Returns the butcher and Ann, for whom bird A1 has been confirmed.
pub fn one_sale() -> (TestClient, TestClient) {
  (butcher, ann) = (open_shop(), customer("Ann", 10, 20))
  deliver(butcher, "A1 12.34")
  butcher.send(confirming_all(butcher))
  (butcher, ann)
}

test "a confirmed bird outlasts a delivery, another's edit and a new price" with scenarios {
  play(() => {
    ((butcher, ann), bo) = (one_sale(), customer("Bo", 8, 9))

    // Moving Ann to B1 would now fill both orders.
    deliver(butcher, "B1 19")
    change_order(bo, order_of(bo), it => { it.range = between(12, 13) })
    set_shop(butcher, Shop { ..sample_shop(), price_per_pound: 9 })

    expect proposed(butcher).is_empty() and left_over(butcher) == ["- Bo B1"]
    expect order_of(ann).ticket
      == Ticket { tag: "A1", weight: 12.34, price_per_pound: 4.25, price: 52.45 }
  })
}

test "nobody can change a confirmed bird, or its order's range" with scenarios {
  play(() => {
    ((butcher, ann), taken) = (one_sale(), "Bird A1 has been confirmed for a customer.")
    expect butcher.send(Server.birds.reweigh("A1", Edit<Weight>.of(12.34, 15))) fails e
      and e.message == taken
    expect butcher.send(Server.birds.remove("A1", Seen<Weight>.of(12.34))) fails e
      and e.message == taken
    expect deliver(butcher, "A1 15") fails e and e.message.contains("already in the book")

    seen = order_of(ann)
    expect change_order(ann, seen, it => { it.range = between(15, 20) }) fails e
      and e.message.contains("its range can't change")
    expect ann.send(Server.orders.cancel(Seen.of(seen))) fails e
      and e.message.contains("release it first")
    change_order(ann, seen, it => { it.pickup_day = march(5) })
    expect order_of(ann).ticket == seen.ticket
  })
}

test "nothing is confirmed from a proposal that has since changed" with scenarios {
  play(() => {
    (butcher, ann, bo) = (open_shop(), customer("Ann", 10, 20), customer("Bo", 8, 9))
    deliver(butcher, "A1 8.5 / A2 12 / A3 19")
    stale = confirming_all(butcher)
    match each(0..5) {
      0 => set_shop(butcher, Shop { ..sample_shop(), price_per_pound: 9 })
      1 => change_order(ann, order_of(ann), it => { it.range = between(15, 20) })
      2 => ann.send(Server.orders.cancel(Seen.of(order_of(ann))))
      3 => _ = butcher.send(Server.birds.reweigh("A2", Edit<Weight>.of(12, 13)))
      else => _ = customer("Cy", 12, 13)
    }

    expect butcher.send(stale) fails e and e.message.contains("The proposal has changed")
    expect order_of(ann).ticket is none and order_of(bo).ticket is none
  })
}

test "a customer sees their tag and price once it's confirmed, even in mid-edit"
    with scenarios, test_tabs {
  play(() => {
    (butcher, ann) = (open_shop(), customer("Ann", 10, 20))
    deliver(butcher, "A1 12.34")
    tab = ann.open_tab("/")
    expect not tab.screen().contains("A1")
    tab.click("Change")
    tab.type("Lightest (lb)", "15")
    tab.type("Pickup day", "2027-03-05")

    butcher.send(confirming_all(butcher))
    expect becomes_true(
      15s,
      () => tab.is_visible("Bird A1 is confirmed, so the weight can't change."),
    )
    tab.click("Save")
    expect tab.texts(css(".ticket > *"))
      == ["Your tag", "A1", "12.34 lb at $4.25 a pound", "$52.45"]
    expect tab.texts(css(".order dd")) == ["10–20 lb", "Fri, Mar 5", "Ann"]
    expect not tab.is_visible("Cancel order")
  })
}
