// Scenes run the real main on a simulated network, disk and clock. Those here are about what
// happens between people, and when the network or the server fails.
import calls { Edit, Seen }
import tasks
import test_tabs { css }
import server/scenarios { checkpoint, kill, move_clock, power_loss, start, wait }
import ../share/delivery { Arrival }
import ../share/shop_details { Shop }
import ./asking
import ./birds
import ./counter
import ./helpers/accounts { invited, joined }
import ./helpers/actions {
  asking_for, closing_now, collect_for, confirming_all, customer, deliver, open_shop,
}
import ./helpers/books { asked_book, one_sale, usual_book }
import ./helpers/readings { bird_of, left_over, order_of, proposed, stock }
import ./helpers/samples { between, form_for, heavier, sample_shop }
import ./orders
import ./sales
import ./shop
import ./shown_orders { Ticket }

// Starts the server and runs a scene. It's not in helpers/, since only this file can see `main`.
pub fn play(scene: fn()) {
  settings: [Str] = [
    "ADMIN_EMAIL=owner@example.com",
    "ADMIN_PASSWORD=a-password",
    "SMTP={scenarios.mail_relay_address("smtp")}",
    "MAIL_FROM=app@example.com",
    "SITE_URL=https://app.example",
  ]

  scenarios.run(main, settings: settings, scene)
}

test "of two butchers who promise the same spare bird at once, one is refused" with scenarios {
  play(() => {
    butchers = [open_shop(), invited("cy", :butcher).0]
    customers = [customer("Ann", 10, 11), customer("Bo", 13, 14)]
    deliver(butchers[0], "A1 12")
    picks = customers.map(it => copy butchers[0].send(Server.sales.picks(order_of(it).id))[0])
    simulate(only: [], () => {
      replies = tasks.map_index(
        2,
        i => butchers[i].post_call(Server.sales.confirm_spare(Seen.of(picks[i]), true)),
      )
      expect replies.count(reply => reply.contains("That bird is no longer spare.")) == 1
    })

    expect customers.count(it => order_of(it).ticket is not none) == 1
  })
}

test "if a customer edits or cancels just as the butcher confirms, only one of them succeeds"
    with scenarios {
  play(() => {
    (butcher, ann) = (open_shop(), customer("Ann", 10, 14))
    deliver(butcher, "A1 12")
    seen = order_of(ann)
    editing =
      ann.new_call(Server.orders.change(seen.id, Edit.of(seen.details, form_for("Ann", 18, 20))))
    canceling = ann.new_call(Server.orders.cancel(Seen.of(seen)))
    racing = [butcher.new_call(confirming_all(butcher)), each(editing, canceling)]
    simulate(only: [], () => {
      statuses = tasks.map_index(2, i => racing[i].send().status())
      expect statuses == if order_of(ann).ticket is none { [400, 200] } else { [200, 400] }
    })
  })
}

test "a confirmation that races another's edit, a delivery or a new price is as it was seen, or is refused"
    with scenarios {
  play(() => {
    (butcher, bo, ann) = (open_shop(), customer("Bo", 8, 9), customer("Ann", 10, 14))
    deliver(butcher, "A1 12")
    (older, dearer) = (order_of(bo), Shop { ..sample_shop(), price_per_pound: 9 })

    // If it comes first, each of these changes what's proposed for Ann.
    rivals = [
      bo.new_call(Server.orders.change(older.id, Edit.of(older.details, form_for("Bo", 12, 13)))),
      butcher.new_call(Server.birds.receive([Arrival { tag: "B1", weight: 11 }])),
      butcher.new_call(Server.shop.save(Edit.of(some(sample_shop()), some(dearer)))),
    ]

    racing = [butcher.new_call(confirming_all(butcher)), rivals[each(0..3)]]
    simulate(only: [], () => {
      replies = tasks.map_index(2, i => racing[i].send())
      expect replies[1].status() == 200
      if replies[0].status() == 200 {
        expect order_of(ann).ticket
          == Ticket { tag: "A1", weight: 12, price_per_pound: 4.25, price: 51 }
      } else {
        expect replies[0].contains("The proposal has changed") and order_of(ann).ticket is none
      }
    })
  })
}

test "an order is placed once, whatever the network does" with scenarios, test_tabs {
  play(() => {
    (_, ann) = (open_shop(), joined("Ann"))
    tab = ann.open_tab("/")
    tab.type("Pickup day", "2027-03-04")
    tab.type("Phone", "555-0100")
    tab.set_network(each(:lost_request(1), :lost_reply(1), :repeat(5s)))
    tab.click("Reserve")
    wait(45s)
    expect ann.send(Server.orders.mine()).size == 1 and tab.count(css(".order")) == 1
  })
}

test "a butcher whose reply is lost is still told that the birds are confirmed"
    with scenarios, test_tabs {
  play(() => {
    (butcher, _) = (open_shop(), customer("Ann", 10, 14))
    deliver(butcher, "A1 12")
    tab = butcher.open_tab("/matching")
    tab.click("Confirm all")
    tab.set_network(:lost_reply(1))
    tab.click("Yes, confirm")
    expect scenarios.becomes_true(30s, () => tab.is_visible("Confirmed 1 bird."))
  })
}

test "a proposal is confirmed whole or not at all, even in a crash" with scenarios {
  set_time_limit(2m)
  play(() => {
    (butcher, ann, bo) = (open_shop(), customer("Ann", 10, 14), customer("Bo", 15, 20))
    deliver(butcher, "A1 12 / A2 16")
    (retrying, confirming) =
      (butcher.with_header("idempotency-key", "all"), confirming_all(butcher))
    _ = simulate(() => retrying.post_call(confirming))
    expect order_of(ann).stage == order_of(bo).stage
    retrying.send(confirming)
    expect order_of(ann).ticket?.tag == "A1" and order_of(bo).ticket?.tag == "A2"
  })
}

test "a holiday is closed whole or not at all, even in a crash" with scenarios {
  set_time_limit(2m)
  play(() => {
    ((owner, ann), bo) = (one_sale(), customer("Bo", 8, 9))
    collect_for(ann, owner)
    deliver(owner, "A2 16")
    move_clock(240h)
    (retrying, closing) = (owner.with_header("idempotency-key", "close"), closing_now(owner))
    _ = simulate(() => retrying.post_call(closing))
    outcome = (order_of(ann).stage, order_of(bo).stage, stock(owner).size)
    expect outcome is (:collected, :waiting, 2) | (:past_sale, :canceled, 0)
    retrying.send(closing)
    expect stock(owner).is_empty() and bird_of(ann) == "A1 12.34 lb $52.45"
  })
}

test "of a closing and an undo, a confirmation or another closing, only one succeeds"
    with scenarios {
  play(() => {
    ((owner, ann), bo) = (one_sale(), customer("Bo", 8, 9))
    collect_for(ann, owner)
    deliver(owner, "A2 8")
    move_clock(240h)
    rivals = [
      Server.counter.undo_collect(Seen.of(order_of(ann))),
      confirming_all(owner),
      closing_now(owner),
    ]

    racing = [owner.new_call(closing_now(owner)), owner.new_call(rivals[each(0..3)])]
    simulate(only: [], () => {
      is_accepted = tasks.map_index(2, i => racing[i].send().status() == 200)
      expect is_accepted[0] != is_accepted[1] and bird_of(ann) == "A1 12.34 lb $52.45"
      if is_accepted[0] {
        expect order_of(ann).stage == :past_sale and order_of(bo).stage == :canceled
      }
    })
  })
}

test "the questions are saved all together or not at all, even in a crash" with scenarios {
  set_time_limit(2m)
  play(() => {
    (butcher, ann, bo, _) = usual_book()
    (retrying, sending) =
      (butcher.with_header("idempotency-key", "ask"), asking_for(butcher, heavier(1)))
    _ = simulate(() => retrying.post_call(sending))
    expect (order_of(ann).question is none) == (order_of(bo).question is none)
    retrying.send(sending)
    expect order_of(ann).question?.wider == between(10, 13)
    expect order_of(bo).question?.wider == between(12, 15)
  })
}

test "of two lists that are sent at once, only one asks or mails anyone" with scenarios {
  play(() => {
    (butcher, ann, _, _) = usual_book()
    racing = [heavier(1), heavier(3)].map(room => butcher.new_call(asking_for(butcher, room)))
    since = checkpoint()
    simulate(only: [], () => {
      is_accepted = tasks.map_index(2, i => racing[i].send().status() == 200)
      expect is_accepted[0] != is_accepted[1]
      expect order_of(ann).question?.wider == between(10, if is_accepted[0] { 13 } else { 15 })
      wait(10s)
      expect since.outgoing_calls("MAIL").size == if is_accepted[0] { 2 } else { 1 }
    })
  })
}

test "a yes that races a no, an edit or a confirmation changes the range only if it's first"
    with scenarios {
  play(() => {
    (butcher, _, bo, _) = asked_book()
    (seen, which) = (order_of(bo), each(0..3))
    rivals = [
      butcher.new_call(Server.asking.answer(seen.id, false)),
      butcher.new_call(
        Server.orders.change(seen.id, Edit.of(seen.details, form_for("Bo", 12, 13)))
      ),
      butcher.new_call(confirming_all(butcher)),
    ]

    racing = [bo.new_call(Server.asking.answer(seen.id, true)), rivals[which]]
    simulate(only: [], () => {
      is_accepted = tasks.map_index(2, i => racing[i].send().status() == 200)

      // Bo is still proposed A after his yes, so only the confirmation can follow it.
      expect is_accepted[1] == (which == 2 or not is_accepted[0])
      expect order_of(bo).details.range
        == between(12, if is_accepted[0] { 15 } else if which == 1 { 13 } else { 14 })
    })
  })
}

test "a restart keeps each confirmed bird, and everyone's place in the queue" with scenarios {
  play(() => {
    ((butcher, ann), bo) = (one_sale(), customer("Bo", 10, 20))
    ticket = order_of(ann).ticket
    kill()
    start([])
    cy = customer("Cy", 10, 20)
    deliver(butcher, "B1 15")
    butcher.send(confirming_all(butcher))
    expect order_of(ann).ticket == ticket
    expect order_of(bo).ticket?.tag == "B1" and order_of(cy).ticket is none
  })
}

type Outage = no_stop | crash | power_cut

// The proofs take the order with the lower id to be the older one, and only this checks that.
test "nobody jumps the queue when the clock is set back, even over a restart" with scenarios {
  (outage, step_back) = (each(Outage.no_stop, :crash, :power_cut), each(5s, 72h))
  play(() => {
    (butcher, customers) = (open_shop(), ["Ann", "Bo", "Cy"].map(name => (name, joined(name))))
    for (name, client) in customers {
      _ = client.send(Server.orders.reserve(form_for(name, 10, 20)))
      _ = butcher.send(Server.orders.write_in(form_for("{name}'s aunt", 10, 20)))
      if outage == :crash { kill() }
      if outage == :power_cut { power_loss() }
      move_clock(-step_back)
      if outage != :no_stop { start([]) }
    }

    deliver(butcher, "A1 11 / A2 12 / A3 13")
    expect proposed(butcher) == ["Ann A1", "Ann's aunt A2", "Bo A3"]
    expect left_over(butcher) == ["- Bo's aunt -", "- Cy -", "- Cy's aunt -"]
  })
}
