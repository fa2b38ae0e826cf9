import calls { Edit }
import test_tabs { css }
import server/scenarios { becomes_true, checkpoint, wait }
import ../share/delivery { Arrival }
import ../share/measures { Pounds, PricePerPound, Weight }
import ../share/shop_details { Shop }
import ./birds
import ./board
import ./helpers/actions {
  change_order, confirming_all, customer, deliver, open_shop, release_from, set_price, set_shop,
}
import ./helpers/books { one_sale }
import ./helpers/readings { bird_of, column, delivery_of, left_over, order_of, proposed }
import ./helpers/samples { between, form_for, march, sample_shop }
import ./main { play }
import ./orders
import ./shown_orders { Ticket }

test "a confirmed bird outlasts a delivery, another's edit and a new price" with scenarios {
  play(() => {
    ((butcher, ann), bo) = (one_sale(), customer("Bo", 8, 9))

    // Moving Ann to B1 would now fill both orders.
    deliver(butcher, "B1 19")
    change_order(bo, order_of(bo), it => { it.range = between(12, 13) })
    set_shop(butcher, Shop { ..sample_shop(), price_per_pound: 9 })

    expect proposed(butcher).is_empty() and left_over(butcher) == ["- Bo B1"]
    expect order_of(ann).ticket
      == Ticket { tag: "A1", weight: 12.34, price_per_pound: 4.25, price: 52.45 }
  })
}

test "nobody can change a confirmed bird, or its order's range" with scenarios {
  play(() => {
    ((butcher, ann), taken) = (one_sale(), "Bird A1 has been confirmed for a customer.")
    delivery_id = delivery_of(butcher, "A1")
    expect butcher.send(Server.birds.reweigh("A1", delivery_id, Edit<Weight>.of(12.34, 15))) fails e
      and e.message == taken
    expect butcher.send(Server.birds.remove("A1", delivery_id, Seen<Weight>.of(12.34))) fails e
      and e.message == taken
    expect deliver(butcher, "A1 15") fails e and e.message.contains("already in the book")

    seen = order_of(ann)
    expect change_order(ann, seen, it => { it.range = between(15, 20) }) fails e
      and e.message.contains("its range can't change")
    expect ann.send(Server.orders.cancel(Seen.of(seen))) fails e
      and e.message.contains("release it first")
    change_order(ann, seen, it => { it.pickup_day = march(5) })
    expect order_of(ann).ticket == seen.ticket
  })
}

test "nothing is confirmed from a proposal that has since changed" with scenarios {
  play(() => {
    (butcher, ann, bo) = (open_shop(), customer("Ann", 10, 20), customer("Bo", 8, 9))
    deliver(butcher, "A1 8.5 / A2 12 / A3 19")
    (stale, delivery_id) = (confirming_all(butcher), delivery_of(butcher, "A2"))
    match each(0..5) {
      0 => set_shop(butcher, Shop { ..sample_shop(), price_per_pound: 9 })
      1 => change_order(ann, order_of(ann), it => { it.range = between(15, 20) })
      2 => ann.send(Server.orders.cancel(Seen.of(order_of(ann))))
      3 => _ = butcher.send(Server.birds.reweigh("A2", delivery_id, Edit<Weight>.of(12, 13)))
      else => _ = customer("Cy", 12, 13)
    }

    expect butcher.send(stale) fails e and e.message.contains("The proposal has changed")
    expect order_of(ann).ticket is none and order_of(bo).ticket is none
  })
}

test "a spare bird is confirmed only as it was seen, and while it's spare" with scenarios {
  play(() => {
    (butcher, ann) = (open_shop(), customer("Ann", 10, 12))
    deliver(butcher, "A1 13")
    picks = butcher.send(Server.sales.picks(order_of(ann).id))
    confirming = Server.sales.confirm_spare(Seen.of(picks[0]), true)
    expect ann.send(confirming) fails e and e.kind is :forbidden

    change_order(ann, order_of(ann), it => { it.range = between(8, 9) })
    expect butcher.send(confirming) fails e and e.code == "changed_elsewhere"
    _ = customer("Bo", 13, 14)
    expect butcher.send(confirming) fails e and e.message == "That bird is no longer spare."
    ann.send(Server.orders.cancel(Seen.of(order_of(ann))))
    expect butcher.send(confirming) fails e and e.message == "This order has been canceled."
  })
}

// ## The price after a release

test "an order keeps its price through each release, and others pay the shop's" with scenarios {
  play(() => {
    (butcher, ann, bo) = (open_shop(), customer("Ann", 10, 14), customer("Bo", 14, 16))
    deliver(butcher, "A1 12.34")
    butcher.send(confirming_all(butcher))
    set_price(butcher, 9)
    release_from(ann, butcher, :mistake)
    expect butcher.send(Server.board.current()).proposed[0].offer.price == 52.45
    butcher.send(confirming_all(butcher))
    expect bird_of(ann) == "A1 12.34 lb $52.45"

    release_from(ann, butcher, :unfit)
    deliver(butcher, "A2 13 / A3 15")
    butcher.send(confirming_all(butcher))
    expect bird_of(ann) == "A2 13.00 lb $55.25" and bird_of(bo) == "A3 15.00 lb $135.00"
  })
}

test "a released order gets a price that has fallen, and then keeps that one" with scenarios {
  play(() => {
    (butcher, ann) = one_sale()
    prices: List<PricePerPound> = [4, 9]
    for price in prices {
      set_price(butcher, price)
      release_from(ann, butcher, :mistake)
      butcher.send(confirming_all(butcher))
      expect bird_of(ann) == "A1 12.34 lb $49.36"
    }
  })
}

test "the price goes with the order through an edit, and not with the bird" with scenarios {
  play(() => {
    ((butcher, ann), ed) = (one_sale(), customer("Ed", 12, 13))
    set_price(butcher, 9)
    release_from(ann, butcher, :mistake)
    change_order(ann, order_of(ann), it => { it.range = between(16, 18) })
    butcher.send(confirming_all(butcher))
    expect bird_of(ed) == "A1 12.34 lb $111.06"

    deliver(butcher, "A4 18.5")
    expect butcher.send(Server.board.current()).left_over[0].heavier?.price == 78.63
    picks = butcher.send(Server.sales.picks(order_of(ann).id))
    expect picks[0].offer.price == 78.63
    butcher.send(Server.sales.confirm_spare(Seen.of(picks[0]), true))
    expect bird_of(ann) == "A4 18.50 lb $78.63"
  })
}

test "each screen and the mail give a released order's own price" with scenarios, test_tabs {
  play(() => {
    (butcher, ann) = one_sale()
    _ = ann.send(Server.orders.reserve(form_for("Ann", 30, 31)))
    set_price(butcher, 9)
    release_from(ann, butcher, :mistake)

    tab = ann.open_tab("/")
    estimates = tab.texts(css(".order hgroup p"))
    expect estimates[0].ends_with("At the $4.25 a pound that we promised, expect $42.50 to $85.00.")
    expect estimates[1].ends_with("At today's price, expect $270.00 to $279.00.")
    tab.click(css(".order:first-child button", text: "Change"))
    expect tab.has_text(css(".estimate"), "$42.50 to $85.00")

    wait(1m)
    (office, since) = (butcher.open_tab("/matching"), checkpoint())
    expect column(office, 5) == ["$52.45"]
    office.click("Confirm A1 for Ann")
    wait(1m)
    expect since.outgoing_calls("MAIL Ann")[0].contains("costs $52.45")
  })
}

// ## Through the page

test "someone left over gets the nearest bird once they agree to it" with scenarios, test_tabs {
  play(() => {
    (butcher, ann) = (open_shop(), customer("Ann", 10, 12))
    deliver(butcher, "A1 8 / A2 12.4")
    tab = butcher.open_tab("/matching")
    tab.click("8.00 lb A1 2 lb under")
    expect tab.texts(css("dialog option"))
      == ["A2: 12.40 lb, $52.70 (0.4 lb over)", "A1: 8.00 lb, $34.00 (2 lb under)"]
    tab.click("Ann has agreed to 8.00 lb")
    tab.type("Spare bird", "A2")
    tab.click("Confirm this bird")
    expect tab.has_text(css("dialog"), "they have to agree to it first")

    tab.click("Ann has agreed to 12.40 lb")
    tab.click("Confirm this bird")
    expect order_of(ann).ticket?.tag == "A2" and order_of(ann).details.range == between(10, 12.4)
    expect tab.is_visible("Confirmed A2 for Ann.") and tab.count(css("dialog")) == 0
  })
}

test "agreeing to a bird isn't agreeing to what it weighs once it's corrected"
    with scenarios, test_tabs {
  play(() => {
    (butcher, _) = (open_shop(), customer("Ann", 10, 12))
    deliver(butcher, "A1 12.4")
    tab = butcher.open_tab("/matching")
    tab.click("12.40 lb A1 0.4 lb over")
    tab.click("Ann has agreed to 12.40 lb")
    delivery_id = delivery_of(butcher, "A1")
    _ = butcher.send(Server.birds.reweigh("A1", delivery_id, Edit<Weight>.of(12.4, 21.4)))
    wait(15s)
    expect not tab.is_checked("Ann has agreed to 21.40 lb")
  })
}

test "a butcher swaps a proposed bird for a spare one" with scenarios, test_tabs {
  play(() => {
    (butcher, ann, _) = (open_shop(), customer("Ann", 10, 20), customer("Bo", 14, 15))
    deliver(butcher, "A1 10 / A2 14 / A3 18")
    tab = butcher.open_tab("/matching")
    tab.click("Swap the bird for Ann")
    expect tab.texts(css("dialog option")) == ["A3: 18.00 lb, $76.50 (in range)"]
    tab.click("Confirm this bird")
    expect order_of(ann).ticket?.tag == "A3" and proposed(butcher) == ["Bo A2"]
  })
}

test "a customer sees their tag and price once it's confirmed, even in mid-edit"
    with scenarios, test_tabs {
  play(() => {
    (butcher, ann) = (open_shop(), customer("Ann", 10, 20))
    deliver(butcher, "A1 12.34")
    tab = ann.open_tab("/")
    expect not tab.screen().contains("A1")
    tab.click("Change")
    tab.type("Lightest (lb)", "15")
    tab.type("Pickup day", "2027-03-05")

    butcher.send(confirming_all(butcher))
    expect becomes_true(
      15s,
      () => tab.is_visible("Bird A1 is confirmed, so the weight can't change."),
    )
    tab.click("Save")
    expect tab.texts(css(".ticket > *"))
      == ["Your tag", "A1", "12.34 lb at $4.25 a pound", "$52.45"]
    expect tab.texts(css(".order dd")) == ["10–20 lb", "Fri, Mar 5", "Ann"]
    expect not tab.is_visible("Cancel order")
  })
}

// ## While a spare bird is being picked

type WholePounds = Int where 10 <= it <= 14

fn exactly(pounds: WholePounds) -> Weight { Pounds.units(pounds * 100) }

// The butcher does the first two in the dialog, and other people do the rest.
type Meanwhile =
  | toggle_agreement
  | choose_other_bird
  | reweigh(WholePounds)
  | set_heaviest(WholePounds)
  | set_phone(u8)

type Meanwhiles = List<Meanwhile> where it.size <= 6

test "whatever changes under it, the dialog says what's so, and what was really agreed" (
  events: Meanwhiles,
) with scenarios, test_tabs {
  set_time_limit(2m)
  play(() => {
    (butcher, ann) = (open_shop(), customer("Ann", 10, 12))

    // Ann is always proposed the lightest of these, so the other two stay spare.
    deliver(butcher, "A0 10 / A1 13 / A2 13")
    tab = butcher.open_tab("/matching")
    tab.click("Swap the bird for Ann")
    tab.click("Ann has agreed to 13.00 lb")

    var chosen = Arrival { tag: "A1", weight: 13 }, other = Arrival { tag: "A2", weight: 13 }
    var is_agreed = true
    for event in events {
      match event {
        :toggle_agreement => if tab.count(css("dialog input")) == 1 {
          tab.click("Ann has agreed to {chosen.weight} lb")
          is_agreed = not is_agreed
        }
        :choose_other_bird => {
          other = replace(edit chosen, other)
          tab.type("Spare bird", chosen.tag)
          is_agreed = false
        }
        :reweigh(pounds) => if exactly(pounds) != chosen.weight {
          weights = Edit.of(chosen.weight, exactly(pounds))
          reweighing = Server.birds.reweigh(chosen.tag, delivery_of(butcher, chosen.tag), weights)
          chosen.weight = butcher.send(reweighing)
          is_agreed = false
        }
        :set_heaviest(pounds) =>
          change_order(ann, order_of(ann), it => { it.range = between(10, exactly(pounds)) })
        :set_phone(number) =>
          change_order(ann, order_of(ann), it => { it.phone = "555-{number.zero_pad(4)}" })
      }

      wait(2s)
      details = order_of(ann).details
      heaviest = details.range.heaviest.to_int(:down)
      expect tab.is_visible("Asked for 10–{heaviest} lb · {details.phone}")
      if chosen.weight > details.range.heaviest {
        expect tab.is_checked("Ann has agreed to {chosen.weight} lb") == is_agreed
      }
    }
  })
}
